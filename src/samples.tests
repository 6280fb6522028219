// A small glen that the tests share. Unmarked lanes are one furlong long.
//
//     0 ───── 1 ─gate─ 2 Kirk
//     │       │        │
//     │       │        2
//     9 ───── 10 ───── 11 ───── 12 ───── 13
//     Mill    │
//             19 loch
import ./glen { Glen, Lane, Place }
import ./villager { Villager }

pub fn kirk() -> Place { Place { name: "Kirk", at: 2 } }

pub fn mill() -> Place { Place { name: "Mill", at: 9 } }

pub fn small_glen() -> Glen {
  Glen {
    lanes: [
      Lane { ends: (0, 1), length: 1 },
      Lane { ends: (1, 2), length: 1, gate: :open },
      Lane { ends: (0, 9), length: 1 },
      Lane { ends: (1, 10), length: 1 },
      Lane { ends: (2, 11), length: 2 },
      Lane { ends: (9, 10), length: 1 },
      Lane { ends: (10, 11), length: 1 },
      Lane { ends: (10, 19), length: 1 },
      Lane { ends: (11, 12), length: 1 },
      Lane { ends: (12, 13), length: 1 },
    ],
    loch: 19,
    places: [kirk(), mill()],
  }
}

pub fn rider(name: Str, destination: Place, limit: Size) -> Villager {
  Villager { name, destination, limit, status: :aboard }
}
