// A vase is only a shape: a height, and a radius at each of its evenly spaced rings.
// Lengths are whole tenths of a millimeter, so saving a vase or passing it on never rounds it.
import json { Json }

pub const millimeter = 10
pub const centimeter = 100

// Ring 0 is the foot, and the last ring is the lip.
pub const ring_count = 25
pub const lip = ring_count - 1

pub const min_radius = 12 * millimeter
pub const max_radius = 150 * millimeter
pub const min_height = 160 * millimeter
pub const max_height = 400 * millimeter

pub type Ring = Int where 0 <= it <= lip
pub type Radius = Int where min_radius <= it <= max_radius
pub type Height = Int where min_height <= it <= max_height

pub data Vase { height: Height, radii: [Radius; ring_count] }
pub Vase is Json

pub fn nearest_ring(ring: Int) -> Ring { ring.clamp(0, lip) }
pub fn nearest_radius(length: Int) -> Radius { length.clamp(min_radius, max_radius) }
pub fn nearest_height(length: Int) -> Height { length.clamp(min_height, max_height) }

pub fn cylinder(height: Height, radius: Radius) -> Vase {
  Vase { height, radii: [radius; ring_count] }
}

// How far above the foot a ring is.
pub fn Vase.level_of(self, ring: Ring) -> Int { @height * ring / lip }

// The ring that's nearest to a level, which may be above or below the vase.
pub fn Vase.ring_at(self, level: Int) -> Ring {
  nearest_ring((level * lip + @height / 2) / @height)
}

expect cylinder(2400, 500).level_of(6) == 600

expect [-900, 49, 50, 2400, 9000].map(level => cylinder(2400, 500).ring_at(level))
  == [0, 0, 1, 24, 24]
