// Players pass a night's number on, so it has to go on giving the same game. These tests hold what
// some numbers gave when they were recorded. If one fails, mend the code and not the record.
import crc
import ./games { screens_of_random_keys }
import ./night { Night }

// The record leaves out the flocks' moods, which are all the same at dusk.
fn checksum_of_glen(number: Int) -> Int {
  crc.crc32(0, "{Night.new(number).glen}".replace(", mood: wandering", ""))
}

test "nights 1, 2, 4 and 8 keep their glens" {
  expect [1, 2, 4, 8].map(number => checksum_of_glen(number))
    == [2528464184, 463803496, 1911188019, 133827440]
}

fn villagers_at_dusk(number: Int) -> List<Text> {
  Night.new(number).villagers.map(villager => {
    :waiting(at) = villager.status else panic("they all wait at dusk")
    "{villager.name} {at} {villager.destination.name} {villager.limit}"
  })
}

test "nights 1, 2, 4 and 8 keep their villagers' names, junctions, destinations and limits" {
  // Night 1's fifth villager isn't recorded, and has a test in newcomers.tests.
  expect villagers_at_dusk(1)[..4].join(", ")
    == "Angus 17 Mill 8, Bridie 18 Kirk 3, Chrissie 27 Kirk 1, Duncan 22 Mill 7"
  expect villagers_at_dusk(2).join(", ")
    == "Angus 14 Mill 3, Bridie 35 Forge 7, Chrissie 39 Kirk 4, Duncan 25 Forge 4, Ewan 4 Inn 1"
  expect villagers_at_dusk(4).join(", ")
    == "Agnes 34 Kirk 4, Bridie 43 Kirk 3, Conall 22 Manse 4, Dolina 33 Forge 4, Eachann 12 Manse 5"
  expect villagers_at_dusk(8).join(", ")
    == "Angus 12 Kirk 4, Bridie 20 Kirk 8, Catriona 17 Mill 9, Davina 40 Mill 2, Eachann 32 Inn 1"
}

// Covers every screen of a night of random keys, with no bleat or chase. The record leaves out the
// bottom line, the length that a flock shows, and the table's columns for turns at dawn.
fn checksum_of_screens(number: u32) -> Int {
  shown = screens_of_random_keys(number, ["w", "a", "s", "d", " ", "g", "\t"])
  var checksum: u32 = 0
  for index, screen in shown {
    is_dawn = index == shown.size - 1
    recorded = if is_dawn { screen.without_turns() } else { screen }
    text = recorded.above_bottom_line().join("\n")
    checksum = crc.crc32(checksum, text.replace("ba2", "baa").replace("ba3", "baa"))
  }

  checksum
}

test "nights 1, 4, 160 and 196 keep their screens, from dusk to dawn" {
  expect [1, 4, 160, 196].map(number => checksum_of_screens(u32(number)))
    == [1421569910, 1767205649, 2233878146, 3132432693]
}
