// The frame in which noon and the book draw a vase, in the millimeters of paths.stet. Any vase
// fits, so vases that stand side by side are at one scale.
import ../rules/vase { max_height, max_radius, millimeter }

// The rim and the calipers' marks rise a little above the tallest vase.
const headroom = 15
pub const above_foot = max_height / millimeter + headroom

// This leaves room for a shadow on each side of the widest vase.
pub const width = 2 * (max_radius / millimeter + 20)

// A viewBox, with the vase's foot at the origin.
pub fn vase_frame(below_foot: Int = 0, across: Int = width) -> Text {
  "{-across / 2} {-above_foot} {across} {above_foot + below_foot}"
}

expect vase_frame() == "-170 -415 340 415"
expect vase_frame(below_foot: 10, across: 360) == "-180 -415 360 425"
