// The mornings, families and entries that tests share.
import time
import ./antiques { Antique }
import ./book { Entry }
import ./checksum { checksum_of }
import ./clay { lump }
import ./morning { Family, Link, Morning }
import ./names { Name }
import ./vase { Vase, cylinder }

// The first customer's pear comes back with the fourth, and the second's moon jar with the fifth.
pub fn small_morning(seed: u32 = 0) -> Morning {
  Morning(seed, [:pear, :moon, :drum, :pear, :moon])
}

// The pear comes with the first, fourth and seventh customers.
pub fn three_pears(seed: u32 = 0) -> Morning {
  Morning(seed, [:pear, :moon, :drum, :pear, :moon, :plum, :pear])
}

// With seed 0, the customers arrive as Odile, Kwame, Mei, Anselm, Priya and so on.
pub fn thistle_first(seed: u32 = 0) -> Morning {
  Morning(seed, [
    :thistle, :pear, :moon, :krater, :decanter, :pear, :moon, :krater, :pear, :moon, :krater, :plum,
  ])
}

pub fn pear_first() -> Morning {
  Morning(0, [
    :pear, :moon, :krater, :thistle, :pear, :krater, :moon, :decanter, :pear, :krater, :moon, :plum,
  ])
}

// Each turn's copy can be told by its height.
pub fn copy_for(turn: Int) -> Vase { cylinder(2000 + turn, 500) }

// Plays on until this many customers have been served, each with `made` or else their turn's copy.
pub fn morning_after(served: Int, take morning: Morning, made: Vase? = none) -> Morning {
  for turn in morning.turn()..served { _ = morning.hand_over(turn, made else copy_for(turn)) }
  morning
}

// Each copy is what six presses of Shift+↑ make.
pub fn all_tall(served: Int) -> Morning {
  morning_after(served, thistle_first(), made: Vase { ..lump, height: 3500 })
}

// The same morning, but the last customer but one was sent away, and the last two copies differ.
pub fn other_ending() -> Morning {
  var morning = all_tall(10)
  expect morning.send_away()
  morning_after(12, morning, made: Vase { ..lump, height: 2000 })
}

// Unless it's given, the middle generation is extreme, to show that only the two ends count.
pub fn family_of(original: Vase, last: Vase, middle: Vase = cylinder(4000, 1500)) -> Family {
  links: List<Link> = [
    Link { turn: 0, shown: original, made: middle },
    Link { turn: 3, shown: middle, made: last },
  ]

  Family { antique: :moon, links }
}

pub const taller = 200
pub const steady = 0
pub const shorter = -200

const returning: List<Antique> = [:pear, :moon, :krater, :trumpet, :plum]
const strays: List<Antique> = [:drum, :gourd, :thistle, :bottle]

// A finished morning, which is short for three changes, or full for five. Each family's last copy
// is its antique with that change in height, and every other copy is perfect.
pub fn morning_of(seed: u32, changes: [Int]) -> Morning {
  families = returning[..changes.size]
  rounds = if changes.size == 3 { 3 } else { 4 }
  var morning = Morning(seed, strays[..rounds].flat_map(stray => [stray] + families.list()))
  for turn in 0..morning.customers() - families.size {
    _ = morning.hand_over(turn, morning.shown_at(turn))
  }

  for i, antique in families {
    last = Vase { ..antique.vase(), height: antique.vase().height + changes[i] }
    _ = morning.hand_over(morning.turn(), last)
  }

  morning
}

pub fn short_morning(seed: u32, change: Int) -> Morning { morning_of(seed, [change; 3]) }
pub fn full_morning(seed: u32, change: Int) -> Morning { morning_of(seed, [change; 5]) }

// The morning that has just ended, in the tests of signing. Earlier ones have lower seeds.
pub fn todays_noon() -> Morning { short_morning(9, taller) }

// Day 1 is the first of October 2026.
pub fn entry_of(name: Name, day: Int, morning: Morning) -> Entry {
  eve = time.parse("2026-09-30T12:00:00Z") else panic("that's a moment")
  Entry { id: checksum_of(morning), name, signed_at: eve + 24h * day, morning }
}
