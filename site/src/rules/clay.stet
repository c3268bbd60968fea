// How clay answers a hand. A stroke is always worked out afresh from the clay as it was when the
// stroke began, so the result doesn't depend on how often the pointer is reported.
import ./vase {
  Ring, Vase, cylinder, lip, max_radius, millimeter, min_radius, nearest_height, nearest_radius,
  ring_count,
}

// Every copy begins as this, so the wheel gives no hint of what was shown.
pub const lump = cylinder(290 * millimeter, 66 * millimeter)

// A tool's reach is the distance, in rings, at which the clay no longer follows it.
pub table Tool | label: Str  | reach: Int | hint: Str {
  palm         | "Palm"      | 8          | "Drag the wall in or out for a broad curve."
  fingertip    | "Fingertip" | 3          | "Drag the wall in or out for a lip or a bump."
  trace        | "Trace"     | 3          | "Draw down one side, and the wall follows."
}

// A place beside the vase. Its radius is negative once a stroke has crossed the vase's middle.
pub data Spot { radius: Int, level: Int }

pub type Grip = wall(Tool) | top

// Moves one ring to a radius, and its neighbors part of the way.
pub fn pull(clay: Vase, ring: Ring, radius: Int, tool: Tool) -> Vase {
  claim result.radii[ring] == radius.clamp(min_radius, max_radius) and result.height == clay.height
  claim every other in 0..ring_count {
    if (other - ring).abs() >= tool.reach { result.radii[other] == clay.radii[other] }
  }

  held = clay.radii[ring]
  distance = nearest_radius(radius) - held
  var pulled = clay
  for other, before in clay.radii {
    // A ring that's narrower than the one held moves less, so a neck survives work on the belly.
    share = distance * min(before, held) / held
    pulled.radii[other] = nearest_radius(before + fade(share, (other - ring).abs(), tool.reach))
  }

  pulled
}

// Scales an amount by a bell curve that's 1 at no distance and 0 at the reach.
fn fade(amount: Int, distance: Int, reach: Int) -> Int {
  left = max(reach - distance, 0)
  amount * left * left * (3 * reach - 2 * left) / (reach * reach * reach)
}

pub fn stretch(clay: Vase, extra_height: Int) -> Vase {
  Vase { ..clay, height: nearest_height(clay.height + extra_height) }
}

// Evens out ripples, and leaves the foot and the lip where they are.
pub fn smooth(clay: Vase) -> Vase {
  var smoothed = clay
  for ring in 1..lip {
    smoothed.radii[ring] = (clay.radii[ring - 1] + 2 * clay.radii[ring] + clay.radii[ring + 1]) / 4
  }

  smoothed
}

// The clay after a hand has gripped it and moved along a path.
pub fn after_stroke(clay: Vase, grip: Grip, path: [Spot]) -> Vase {
  if path.all(spot => spot == path[0]) { return clay }

  (start, end) = (path[0], path[path.size - 1])
  match grip {
    :top => stretch(clay, end.level - start.level)
    :wall(:trace) => follow(clay, path)
    :wall(tool) => {
      // The wall keeps its distance from the hand, so it doesn't jump when a press misses it.
      gap = clay.radii[clay.ring_at(start.level)] - start.radius
      pull(clay, clay.ring_at(end.level), end.radius + gap, tool)
    }
  }
}

// Lays the wall along a path, and blends it into the clay above and below.
fn follow(clay: Vase, path: [Spot]) -> Vase {
  lowest = path.min_by(spot => spot.level) else return clay
  highest = path.max_by(spot => spot.level) else return clay
  (bottom, top) = (clay.ring_at(lowest.level), clay.ring_at(highest.level))

  var traced = pull(pull(clay, bottom, lowest.radius, :trace), top, highest.radius, :trace)
  for ring in bottom..=top {
    if last_crossing(path, clay.level_of(ring)) is some(radius) {
      traced.radii[ring] = nearest_radius(radius)
    }
  }

  traced
}

// The radius at which a path last went through a level.
fn last_crossing(path: [Spot], level: Int) -> Int? {
  for i in reverse 1..path.size {
    (from, to) = (path[i - 1], path[i])
    if from.level != to.level and min(from.level, to.level) <= level <= max(from.level, to.level) {
      return from.radius
        + (to.radius - from.radius) * (level - from.level) / (to.level - from.level)
    }
  }

  none
}
