// Puts what has just happened into words.
import ./glen { Obstacle }
import ./herding
import ./night { Action, Night }
import ./villager { Parting, Villager }

pub const dusk = "You rise from the loch, shake the weed from your mane, and try to look ordinary."

// This is short, so that it fits on two lines with the longest news of villagers.
const left_behind = "Your flock was left behind."

pub table of_obstacle(obstacle: Obstacle) -> Str {
  :no_lane          => "There's no lane that way."
  :shut_gate        => "That gate is shut. Space kicks it open."
  :flock            => "That lane is full of sheep. Go round, or graze till they pass."
  :follower         => "That lane is full of sheep. They'll follow you till b lets them go."
  :no_gate          => "There's no gate here to kick."
  :no_flock         => "There's no flock beside you."
  :out_of_earshot   => "There's no flock within earshot. A bleat only carries one gallop."
  :sheep_shun_gates => "Sheep won't go into a lane with a gate, open or shut."
  :sheep_shun_water => "Sheep won't go down to the loch."
  :nowhere_to_run   => "That flock has nowhere to run."
}

// What the village makes of a night's score.
pub table verdict(score: Size) -> Str {
  0       => "A perfectly ordinary horse, to your lasting shame."
  1..=4   => "There's some talk of damp stockings."
  5..=9   => "Every washing line in the glen is full."
  10..=14 => "The minister is writing a sermon about you."
  15..=19 => "There will be ballads, with a chorus of sneezes."
  else    => "They're naming the loch after you."
}

pub fn of_action(action: Action, before: Night, after: Night) -> Text {
  is_let_go = before.glen.follower() is not none and after.glen.follower() is none
  had_flock_beside = herding.first_flock_beside(before.glen, before.horse) is not none
  match action {
    :gallop(_) if is_let_go => "{of_gallop(before, after)} {left_behind}".trim()
    :gallop(_) => of_gallop(before, after)
    :kick_gate if after.gates_fall_short() =>
      "The gate swings. Few folk can be ducked while the gates stand so."
    :kick_gate => "The gate swings. It must have been the wind."
    :graze => "You eat some grass, as any horse would. It's revolting."
    :bleat if is_let_go => "You bleat a farewell. The flock is let go."
    :bleat if had_flock_beside => "You bleat, as any horse might. The flock starts to follow you."
    :bleat => "You bleat. A flock has come to your call, and starts to follow you."
    :chase(_) => "You show rather too many teeth, and the flock is chased down the lane."
  }
}

fn of_gallop(before: Night, after: Night) -> Text {
  var sentences = List<Text>()
  for parting in Parting.all {
    leavers = after.villagers.filter(villager => villager.status == :gone(parting))
    if not leavers.is_empty() { sentences.push(of_parting(parting, names_of(leavers))) }
  }

  for slot, rider in after.villagers {
    if rider.status is :aboard and before.villagers[slot].status is :waiting(_) {
      sentences.push("{rider.name} climbs up: \"To the {rider.destination.name}!\"")
    }
  }

  // Grumbles only fill a silence, so that the news fits on two lines.
  if sentences.is_empty() { grumble(before, after) } else { sentences.join(" ") }
}

fn of_parting(parting: Parting, names: Str) -> Text {
  match parting {
    :delivered => "{names} arrived bone dry. Bah."
    :hopped_off => "{names} smelled pondweed and hopped off."
    :ducked => "SPLASH! In went {names}, boots and all."
  }
}

// The rider who is nearest their limit speaks, of those who doubted the turn.
fn grumble(before: Night, after: Night) -> Text {
  var doubters = List<Villager>()
  for slot, rider in after.villagers {
    if rider.suspicion > before.villagers[slot].suspicion { doubters.push(rider) }
  }

  speaker = doubters.min_by(rider => rider.limit - rider.suspicion) else return ""
  place = speaker.destination.name
  remark = match speaker.limit - speaker.suspicion {
    0 => "One more wrong turn and I'm walking."
    1 => "Why is this horse's mane so wet?"
    2..=3 => "This is never the road to the {place}."
    else => "It's a bonny way round to the {place}, I suppose."
  }

  "{speaker.name}: \"{remark}\""
}

fn names_of(villagers: [Villager]) -> Text {
  require not villagers.is_empty()

  names = villagers.map(villager => villager.name)
  last = names.size - 1
  if last == 0 { names[0] } else { "{names[..last].join(", ")} and {names[last]}" }
}
