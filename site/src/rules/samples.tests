// Finished mornings for the book's tests.
import time
import ./antiques { Antique }
import ./book { Entry, id_of }
import ./morning { Morning }
import ./names { Name }
import ./vase { Vase }

pub const taller = 200
pub const steady = 0
pub const shorter = -200

const returning: List<Antique> = [:pear, :moon, :krater, :trumpet, :plum]
const strays: List<Antique> = [:drum, :gourd, :thistle, :bottle]

// A short morning for three changes, or a full one for five. Each family's last copy is its antique
// with that change in height, and every other copy is perfect.
pub fn morning_of(seed: u32, changes: [Int]) -> Morning {
  families = returning[..changes.size]
  rounds = if changes.size == 3 { 3 } else { 4 }
  var morning = Morning(seed, strays[..rounds].flat_map(stray => [stray] + families.list()))
  for turn in 0..morning.customers() - families.size {
    _ = morning.hand_over(turn, morning.shown_at(turn))
  }

  for i, antique in families {
    last = Vase { ..antique.vase(), height: antique.vase().height + changes[i] }
    _ = morning.hand_over(morning.turn(), last)
  }

  morning
}

pub fn short_morning(seed: u32, change: Int) -> Morning { morning_of(seed, [change; 3]) }
pub fn full_morning(seed: u32, change: Int) -> Morning { morning_of(seed, [change; 5]) }

// Day 1 is the first of October 2026.
pub fn entry_of(name: Name, day: Int, morning: Morning) -> Entry {
  eve = time.parse("2026-09-30T12:00:00Z") else panic("that's a moment")
  Entry { id: id_of(morning), name, signed_at: eve + 24h * day, morning }
}
