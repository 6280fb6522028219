// These type keys into the view, and read the flocks back from the screen.
import ./games { Game, play }
import ./model
import ./samples { small_glen }

// What the map shows in the last lane of a path that starts at the horse.
fn Game.lane(self, path: [Direction]) -> Text {
  var from = Int(@night().horse), to = from
  for direction in path { (from, to) = (to, model.step(to, direction)) }
  @screen().lane(from, to)
}

// Checks that `refused` changes nothing on the screen but the news, and returns that.
fn refusal(night: u32, typed: Str, refused: Str) -> Text {
  (before, after) = (play(night, typed).screen(), play(night, typed + refused).screen())
  expect after.above_news() == before.above_news() and after.bottom_line() == before.bottom_line()
  after.news()
}

test "a bleat turns a flock to follow, and it closes the lane behind the horse" {
  game = play(1, "sdb")
  expect game.lane([:north]) == "BAA↓" and game.shows("Dawn in 147")
  expect game.shows("starts to follow")
  expect play(1, "sdba").lane([:east]) == "←BAA" and play(1, "sdba").shows("→ sheep")
  expect refusal(1, "sdba", "d")
    == "That lane is full of sheep. They'll follow you till b lets them go."
}

test "a follower stays put when the other flocks move" {
  (before, after) = (play(1, "sdba"), play(1, "sdbag"))
  expect after.lane([:east]) == "←BAA"
  expect after.night().glen.flocks.count(flock => before.night().glen.flocks.has(flock)) == 1
}

test "a follower is left behind at the loch" {
  game = play(1, "sdbagw")
  expect game.night().horse == game.night().glen.loch
  expect game.lane([:south, :east]) == "←baa" and game.shows("left behind")
}

test "a follower is left behind at a gate" {
  expect play(1, "sdbd").lane([:west]) == "BA2→" and play(1, "sdbd").shows("Dawn in 145")
  expect play(1, "sdbd ").lane([:west]) == "BA2→"
  expect play(1, "sdbd d").lane([:west, :west]) == "ba2→" and play(1, "sdbd d").shows("left behind")
}

test "a second bleat only lets the follower go, and it wanders when the sheep next move" {
  game = play(1, "sdbb")
  expect game.lane([:north]) == "baa↓" and game.shows("Dawn in 146") and game.shows("let go")
  expect not play(1, "sdbbg").lane([:north]).contains("ba")
}

test "a flock that's let go or left behind may wander during that same action" {
  expect not play(1, "sdbgb").lane([:north]).lower_ascii().contains("ba")
  expect not play(1, "sdbaw").lane([:south, :east]).lower_ascii().contains("←ba")
  expect play(1, "sdbaw").shows("left behind")
}

test "a follower makes the way to the loch look honest to Davina" {
  game = play(196, "abwddsa")
  davina = game.night().villagers[3]
  expect davina.status == :gone(:ducked) and davina.suspicion == 0 and game.shows("Dawn in 142")
  expect game.shows("SPLASH! In went Davina, boots and all. Your flock was left behind.")
  expect play(196, "agwd").shows("♞ Davina")
  expect play(196, "agwdd").shows("Davina smelled pondweed and hopped off.")
}

test "of flocks to the west and the south, the western one follows" {
  (before, after) = (play(4, "asa"), play(4, "asab"))
  expect before.lane([:west]).contains("ba2") and before.lane([:south]).contains("ba3")
  expect after.lane([:west]) == "BA2→" and after.lane([:south]) == before.lane([:south])
}

const none_in_earshot = "There's no flock within earshot. A bleat only carries one gallop."

test "with no flock near the horse, b and c are refused, and don't begin the night" {
  expect refusal(1, "", "b") == none_in_earshot
  expect refusal(1, "", "c") == "There's no flock beside you."
  expect play(1, each("bq", "cq")).has_quit()
}

test "a flock within earshot comes into the lane between, and is a follower like any other" {
  game = play(1, "sb")
  expect play(1, "s").lane([:east, :north]).contains("baa")
  expect game.lane([:east]) == "←BAA" and game.lane([:east, :north]).trim() == "│"
  expect game.shows("Dawn in 148") and game.shows("A flock has come to your call")
  expect refusal(1, "sb", "d").contains("They'll follow you till b lets them go.")

  in_loch = play(1, "sbw")
  expect in_loch.night().horse == in_loch.night().glen.loch and in_loch.shows("left behind")
}

test "a flock that's only within earshot can't be chased" {
  expect refusal(1, "s", "c") == "There's no flock beside you."
  expect play(1, "sc").shows("Dawn in 149") and not play(1, "sc").shows("which way")
}

test "a called flock makes the way to the loch look honest to Ewan" {
  (before, after) = (play(151, "ss"), play(151, "ssb"))
  expect before.screen().distance(4) == "6" and before.screen().forecast(4, :north) == "+2 off!"
  expect before.lane([:east]) == "─2──"
  expect after.lane([:east]) == "←BA2" and after.shows("Dawn in 147")
  expect after.screen().forecast(4, :north) == "+0" and after.night().villagers[4].suspicion == 0
  expect play(151, "ssbww").shows("In went Ewan") and play(151, "ssbww").shows("Dawn in 145")

  // His route now takes the flock's old lane, which is three furlongs.
  expect after.screen().distance(4) == "9" and after.lane([:east, :north]).trim() == "3"
}

test "a flock shows its lane's length, whether it wanders, follows or dozes" {
  (before, called, chased) = (play(151, "ss"), play(151, "ssb"), play(151, "ssbca"))
  expect before.screen().lane_south(1, 5) == "ba3↓" and before.screen().lane_south(3, 5) == "ba3↓"
  expect before.screen().lane_south(2, 8) == "ba2↓"
  expect called.lane([:east]) == "←BA2" and called.screen().lane_south(3, 5).trim() == "3"
  expect called.screen().distance(4) == "9"
  expect chased.lane([:west]) == "←zz2" and chased.shows("Dawn in 146")
}

test "a flock in a lane of 1 shows no number" {
  dusk = play(1)
  expect dusk.screen().lane_south(2, 2) == "ba2↓"
  expect dusk.screen().lane_south(2, 8) == "baa↓" and dusk.screen().lane_south(4, 3) == "baa↓"
}

test "of flocks within earshot to the north and the south, the northern one comes" {
  (before, after) = (play(77, "a"), play(77, "ab"))
  expect before.lane([:north, :west]) == "ba3→" and before.lane([:south, :east]) == "ba2→"
  expect after.lane([:north]) == "BAA↓" and after.lane([:south, :east]) == "ba2→"
  expect after.shows("Dawn in 148")
}

test "of flocks to the west and the south of Conall's junction, the western one comes" {
  (before, after) = (play(4, "as"), play(4, "asb"))
  expect before.lane([:west, :west]) == "ba2→" and before.lane([:west, :south]) == "ba3↓"
  expect after.lane([:west]) == "BAA→" and after.lane([:west, :west]) == "─2──"
  expect after.lane([:west, :south]) == "ba3↓" and after.shows("Dawn in 147")
}

test "a flock that's dozing and facing away comes too, and stays when the others move" {
  (before, after) = (play(1, "sdcwb"), play(1, "sdcwbg"))
  expect play(1, "sdcw").lane([:north, :east]) == "zzz→"
  expect before.lane([:north]) == "BAA↓" and before.shows("Dawn in 146")
  expect after.lane([:north]) == "BAA↓"
  expect after.night().glen.flocks.count(flock => before.night().glen.flocks.has(flock)) == 1
}

test "with a flock beside the horse, one that's within earshot isn't called" {
  (before, after) = (play(13, "ss"), play(13, "ssb"))
  expect before.lane([:east]) == "baa→" and before.lane([:south, :east]) == "ba2→"
  expect after.lane([:east]) == "←BAA" and after.lane([:south, :east]) == "ba2→"
  expect after.shows("You bleat, as any horse might. The flock starts to follow you.")
  expect after.shows("Dawn in 147")
}

test "a bleat doesn't carry two gallops" {
  expect refusal(1, "a", "b") == none_in_earshot and play(1, "ab").shows("Dawn in 149")
}

test "a bleat doesn't carry to a neighboring junction that no lane leads to" {
  lanes = small_glen().lanes.filter(lane => lane.ends != (0, 1))
  glen = Glen { ..small_glen(), lanes, flocks: [Flock { from: 10, to: 1 }] }
  expect after_bleat(glen, 0) fails :out_of_earshot
}

test "a flock won't come through a gate or down to the loch, and the news says so" {
  expect play(13, "s").lane([:south]) == "[ ] " and play(13, "s ").lane([:south]) == "[X] "
  expect refusal(13, each("s", "s "), "b").contains("a gate, open or shut")
  expect refusal(6, "", "b") == "Sheep won't go down to the loch."
}

test "a flock that's beyond a gate doesn't keep the next one from coming" {
  (beyond_gate, next) = (Flock { from: 0, to: 1 }, Flock { from: 11, to: 12 })
  glen = Glen { ..small_glen(), flocks: [beyond_gate, next] }
  expect after_bleat(glen, 2) == [beyond_gate, Flock { from: 11, to: 2, mood: :following }]
}

test "a chased flock makes the way to the loch look honest to Eachann" {
  (before, after) = (play(160, "sd"), play(160, "sdcs"))
  expect before.screen().distance(4) == "6" and before.screen().forecast(4, :west) == "+2 off!"
  expect after.lane([:south]) == "zzz↓" and after.shows("chased")
  expect after.screen().distance(4) == "8" and after.screen().forecast(4, :west) == "+0"
  expect play(160, "sdcsaw").shows("In went Eachann") and play(160, "sdcsaw").shows("Dawn in 145")
}

test "a chased flock dozes, only wakes when the sheep next move, and then wanders" {
  expect play(1, "sdcd").lane([:east]) == "zz2→" and play(1, "sdcd").shows("Dawn in 147")
  expect refusal(1, "sdcd", "d") == "That lane is full of sheep. Go round, or graze till they pass."
  expect play(1, "sdcdgg").lane([:east]) == "ba2→"
  expect play(1, "sdcdggggggg").lane([:east, :north]) == "baa↑"
}

test "a dozing flock can be led, or chased again" {
  expect play(1, "sdcdb").lane([:east]) == "←BA2"
  expect play(1, "sdcdcw").lane([:north]) == "zzz↑"
}

test "a driven flock turns if it can't run straight on, and leaves its lane open" {
  expect play(1, "sdcw").lane([:north, :east]) == "zzz→"
  expect play(1, "sdcww").night().horse == model.step(play(1, "sd").night().horse, :north)
}

test "a driven follower runs straight on, and wakes if the sheep move in that minute" {
  game = play(1, "sdbacd")
  expect game.lane([:east, :east]) == "ba2→" and game.shows("Dawn in 145")
}

test "chasing another flock leaves the follower as it is" {
  game = play(4, "asabcs")
  expect game.lane([:west]) == "BA2→" and game.lane([:south, :south]) == "baa↓"
  expect game.shows("Dawn in 145")
}

test "with no follower, the first flock beside the horse is chased into a free lane" {
  game = play(4, "asacw")
  expect game.lane([:north]) == "zz2↑" and not game.lane([:west]).contains("ba")
  expect game.lane([:south]) == play(4, "asa").lane([:south]) and game.screen().distance(2) == "8"
}

test "a chase that's refused says why, takes no time, and closes the question" {
  expect refusal(1, "sd", "cs") == "There's no lane that way."
  expect refusal(1, each("sdbd", "sdbd "), "cd").contains("a gate, open or shut")
  expect refusal(1, "sdba", "cw") == "Sheep won't go down to the loch."
}

test "a flock with nowhere to run isn't chased, and the news says so" {
  expect refusal(118, "dw", "ca") == "That flock has nowhere to run."
  expect play(118, "dwca").shows("Dawn in 148") and not play(118, "dwca").shows("which way")
}

test "a flock can't be driven out of a dead end, through a gate or into another flock" {
  flocks: List<Flock> = [
    Flock { from: 12, to: 13 },
    Flock { from: 0, to: 1 },
    Flock { from: 10, to: 1 },
  ]
  glen = Glen { ..small_glen(), flocks }
  expect after_chase(glen, each(12, 0), :east) fails :nowhere_to_run
}
