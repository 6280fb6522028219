import extra/term_ui as ui
import ./games { play }
import ./model
import ./players { Player, Step }
import ./samples { kirk, rider }

fn listed(names: [Str]) -> Text { names_of(names.map(name => rider(name, kirk(), 1))) }

expect listed(["Ailsa"]) == "Ailsa"
expect listed(["Ailsa", "Blair"]) == "Ailsa and Blair"
expect listed(["Ailsa", "Blair", "Calum"]) == "Ailsa, Blair and Calum"

test "the news says why a key did nothing" {
  expect play(1, "w").shows("There's no lane that way.")
  expect play(1, " ").shows("There's no gate here to kick.")
  expect play(1, "sddd").shows("That gate is shut.")
  expect play(1, "sdd ").shows("The gate swings.")
}

test "a grumble goes by how near the rider is to their limit" {
  (number, keys, meter, remark) = each(
    (26, "dsda", "2/6", `Dougal: "It's a bonny way round to the Mill, I suppose."`),
    (22, "aws", "6/9", `Catriona: "This is never the road to the Manse."`),
    (66, "sd", "2/3", `Agnes: "Why is this horse's mane so wet?"`),
  )
  screen = play(u32(number), keys).screen()
  expect screen.news() == remark
  expect screen.table().any(row => row.contains(remark.cut(':').0) and row.contains(meter))
}

test "of two riders who doubt a turn, only the one who is nearer their limit speaks" {
  (before, after) = (play(84, "sawa"), play(84, "sawad"))
  for (slot, meter) in [(1, "2/5"), (2, "4/4")] {
    expect not before.screen().villager_row(slot).contains(meter)
    expect after.screen().villager_row(slot).contains(meter)
  }

  expect after.screen().news() == `Conall: "One more wrong turn and I'm walking."`
  expect not after.shows("Bridie:")
}

// Whether one sentence of the news names this villager and has these words.
fn tells(news: Str, villager: Villager, words: Str) -> Bool {
  news.split_in(ascii_set(".!")).any(part => part.contains(villager.name) and part.contains(words))
}

test "the news tells what happened to each villager, and nothing that didn't" (seed: u32) {
  for step in Player.keen.steps(seed) {
    Step { before, action, after, refusal: none } = step else continue
    news = of_action(action, before, after)
    for slot, now in after.villagers {
      was = before.villagers[slot]
      has_mounted = was.status is :waiting(_) and now.status is :aboard
      expect tells(news, now, "climbs up: \"To the {now.destination.name}") == has_mounted
      expect tells(news, now, "arrived") == (now.status == :gone(:delivered))
      expect tells(news, now, "hopped off") == (now.status == :gone(:hopped_off))
      expect tells(news, now, "In went") == (now.status == :gone(:ducked))
      if news.starts_with("{now.name}:") { expect now.suspicion > was.suspicion }
    }
  }
}

fn has_follower(night: Night) -> Bool { night.glen.flocks.any(flock => flock.mood is :following) }

// Whether the news can be read in full in the two lines that the screen has for it.
fn fits(news: Str) -> Bool {
  var session = ui.Session.new((78, 2))
  shown = session.render((edit provider) => with ui.View = edit provider { ui.text(news) }).text()
  shown.words().list() == news.words().list()
}

test "the news tells what the horse did to a flock, and still fits" (seed: u32) {
  for step in Player.keen.steps(seed) {
    Step { before, action, after, refusal: none } = step else continue
    news = of_action(action, before, after)
    (had, has) = (has_follower(before), has_follower(after))
    was_alone = model.flocks_beside(before.glen, before.horse).is_empty()
    expect news.contains("starts to follow") == (has and not had)
    expect news.contains("come to your call") == (was_alone and action is :bleat)
    expect news.contains("let go") == (had and action is :bleat)
    expect news.contains("chased") == (action is :chase(_))
    expect news.contains("left behind") == (had and not has and action is :gallop(_))
    if action is :gallop(_) { expect news.starts_with(of_gallop(before, after)) }
    expect fits(news)
  }
}

test "a flock that's left behind never crowds out news of villagers" {
  // These are the longest names. Nobody waits at a place, so a turn brings two kinds of news at
  // most.
  names: List<Str> = ["Archie", "Bridie", "Catriona", "Dougal", "Elspeth"]
  split = each(1..=4)
  hopped = of_parting(:hopped_off, listed(names[..split]))
  arrived = of_parting(:delivered, listed(names[split..]))
  expect fits("{arrived} {hopped} {left_behind}")
  expect fits("{hopped} Elspeth climbs up: \"To the Forge!\" {left_behind}")
  expect not fits(hopped.repeat(4))
}
