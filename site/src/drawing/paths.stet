// SVG paths for a vase. They're in millimeters from the middle of its foot, so up is negative.
import ../rules/vase { Ring, Vase, lip, millimeter }

pub fn to_units(length: Int) -> F64 { F64(length) / F64(millimeter) }
pub fn x_of(vase: Vase, ring: Ring) -> F64 { to_units(vase.radii[ring]) }
pub fn y_of(vase: Vase, ring: Ring) -> F64 { to_units(-vase.level_of(ring)) }

pub fn outline(vase: Vase) -> Text { stripe(vase, -1.0, 1.0) }

// A stripe from foot to lip. Its edges are shares of the radius, where -1 is the left wall.
pub fn stripe(vase: Vase, left: F64, right: F64) -> Text {
  "M {wall(vase, 0, lip, right)} L {wall(vase, lip, 0, left)} Z"
}

// The whole width of the vase between two rings.
pub fn band(vase: Vase, bottom: Ring, top: Ring) -> Text {
  "M {wall(vase, bottom, top, 1.0)} L {wall(vase, top, bottom, -1.0)} Z"
}

// A smooth curve that passes exactly through each ring from `first` to `last`.
fn wall(vase: Vase, first: Ring, last: Ring, share: F64) -> Text {
  step = if last > first { 1 } else { -1 }
  var path = point(x_of(vase, first) * share, y_of(vase, first))
  for done in 0..(last - first).abs() {
    (from, to) = (first + done * step, first + (done + 1) * step)
    leaving = along_tangent(vase, from, F64(step) / 3.0, share)
    arriving = along_tangent(vase, to, F64(-step) / 3.0, share)
    path.add(" C {leaving} {arriving} {point(x_of(vase, to) * share, y_of(vase, to))}")
  }

  path
}

// The point that's `rings` further up the wall's tangent at a ring.
fn along_tangent(vase: Vase, ring: Ring, rings: F64, share: F64) -> Text {
  (below, above) = (max(ring - 1, 0), min(ring + 1, lip))
  amount = rings / F64(above - below)
  x = x_of(vase, ring) + (x_of(vase, above) - x_of(vase, below)) * amount
  y = y_of(vase, ring) + (y_of(vase, above) - y_of(vase, below)) * amount
  point(x * share, y)
}

fn point(x: F64, y: F64) -> Text { "{x.to_fixed(1)},{y.to_fixed(1)}" }
