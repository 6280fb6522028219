import random
import ./players { Player }
import ./samples { kirk, rider }

fn listed(names: [Str]) -> Text { names_of(names.map(name => rider(name, kirk(), 1))) }

expect listed(["Ailsa"]) == "Ailsa"
expect listed(["Ailsa", "Blair"]) == "Ailsa and Blair"
expect listed(["Ailsa", "Blair", "Calum"]) == "Ailsa, Blair and Calum"

// Whether one sentence of the news names this villager and has these words.
fn tells(news: Str, villager: Villager, words: Str) -> Bool {
  news.split_in(ascii_set(".!")).any(part => part.contains(villager.name) and part.contains(words))
}

test "the news tells what happened to each villager, and nothing that didn't" (seed: u32) {
  var night = Night.new(seed), rng = random.stream(seed, 1)
  while not night.is_over() {
    before = copy night
    action = Player.keen.choose(night, edit rng)
    night.act(action) catch _ { continue }
    news = of_action(action, before, night)
    for slot, now in night.villagers {
      was = before.villagers[slot]
      has_mounted = was.status is :waiting(_) and now.status is :aboard
      expect tells(news, now, "climbs up: \"To the {now.destination.name}") == has_mounted
      expect tells(news, now, "arrived") == (now.status == :gone(:delivered))
      expect tells(news, now, "hopped off") == (now.status == :gone(:hopped_off))
      expect tells(news, now, "In went") == (now.status == :gone(:ducked))
      if news.starts_with("{now.name}:") { expect now.suspicion > was.suspicion }
    }
  }
}
