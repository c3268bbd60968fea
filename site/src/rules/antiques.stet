// The vases that the player didn't make. They're tall and short, plain and bumpy, so that every
// trait has room to drift either way.
import json { Json }
import ./vase { Vase, cylinder, millimeter, min_radius, ring_count }

// The sizes are in millimeters, and a profile has the radius of every other ring from the foot up.
pub table Antique | title: Str     | height: Int | profile: [Int; 13] {
  amphora         | "Amphora"      | 370         | [44, 30, 46, 68, 86, 99, 106, 104, 84, 46, 33, 35, 52]
  gourd           | "Double gourd" | 340         | [50, 88, 103, 101, 80, 46, 56, 69, 62, 36, 21, 19, 24]
  bottle          | "Onion bottle" | 350         | [56, 102, 118, 112, 82, 42, 25, 20, 19, 20, 31, 33, 21]
  moon            | "Moon jar"     | 240         | [52, 82, 106, 121, 130, 134, 133, 127, 116, 99, 75, 56, 62]
  plum            | "Plum vase"    | 330         | [58, 52, 53, 60, 70, 82, 94, 104, 109, 104, 80, 28, 30]
  trumpet         | "Trumpet"      | 360         | [72, 56, 42, 38, 58, 66, 58, 37, 34, 39, 51, 72, 104]
  krater          | "Krater"       | 250         | [68, 42, 26, 44, 82, 102, 107, 101, 94, 94, 102, 117, 138]
  pagoda          | "Pagoda"       | 380         | [62, 96, 96, 60, 76, 78, 47, 58, 60, 33, 24, 26, 40]
  decanter        | "Decanter"     | 220         | [112, 132, 130, 116, 94, 68, 46, 33, 27, 26, 29, 38, 54]
  drum            | "Hourglass"    | 280         | [70, 94, 99, 88, 66, 47, 41, 48, 68, 87, 93, 84, 64]
  pear            | "Pear"         | 300         | [50, 72, 92, 100, 97, 84, 64, 44, 30, 24, 25, 35, 56]
  thistle         | "Thistle"      | 260         | [58, 44, 72, 92, 98, 91, 70, 43, 40, 52, 65, 77, 88]
}

pub Antique is Json

pub fn Antique.vase(self) -> Vase { from_profile(@height, @profile) }

pub fn from_profile(height: Int, profile: [Int; 13]) -> Vase {
  var made = cylinder(height * millimeter, min_radius)
  for ring in 0..ring_count { made.radii[ring] = radius_at(profile, ring) }
  made
}

// A ring that the profile skips lies on the cubic through the four radii around it.
fn radius_at(profile: [Int], ring: Int) -> Int {
  at = ring / 2
  if ring % 2 == 0 { return profile[at] * millimeter }

  (below, above) = (profile[at], profile[at + 1])
  further_below = profile.get(at - 1) else (2 * below - above)
  further_above = profile.get(at + 2) else (2 * above - below)
  (9 * (below + above) - further_below - further_above) * millimeter / 16
}

expect [0, 1, 2, 3, 4, 5, 6].map(ring => radius_at([20, 40, 40, 20], ring))
  == [200, 312, 400, 425, 400, 312, 200]

test "every antique is a shape of its own that clay can take" {
  expect Set.of(Antique.all.map(antique => antique.vase())).size == 12
}
