// The wheel, which turns the pointer and the keys into strokes.
import ../drawing/paths { to_units, x_of, y_of }
import ../drawing/pot { Pot }
import ../rules/clay { Grip, Spot }
import ../rules/vase { lip, millimeter }
import ./shaping

// A customer's vase is shown in this frame too, so that both are seen at the same scale.
const width = 380.0
const above_foot = 455.0
const below_foot = 45.0
pub const frame = "{-width / 2.0} {-above_foot} {width} {above_foot + below_foot}"

const knob_gap = 32 * millimeter
const knob_reach = 26 * millimeter
const key_step = 5 * millimeter

// The radius here is negative on the left of the vase.
fn spot_under(event: PointerEvent) -> Spot {
  scale = width / event.width
  Spot {
    radius: to_length(event.x * scale - width / 2.0),
    level: to_length(above_foot - event.y * scale),
  }
}

fn to_length(units: F64) -> Int {
  (units * F64(millimeter)).round().to_int_clamped(-99_999, 99_999)
}

fn grip_at(spot: Spot) -> Grip {
  from_knob = max(spot.radius.abs(), (spot.level - shaping.shape.height - knob_gap).abs())
  if from_knob <= knob_reach { :top } else { :wall(shaping.tool) }
}

// The page passes on every key while there's clay to shape, wherever the focus is.
pub fn press_key(event: KeyEvent) {
  if event.alt or event.ctrl or event.meta { return }

  match event.key {
    "ArrowUp" if event.shift => shaping.raise(2 * key_step)
    "ArrowDown" if event.shift => shaping.raise(-2 * key_step)
    "ArrowUp" => shaping.move_hand(shaping.hand + 1)
    "ArrowDown" => shaping.move_hand(shaping.hand - 1)
    "ArrowRight" => shaping.widen(key_step)
    "ArrowLeft" => shaping.widen(-key_step)
    else => return
  }

  event.prevent_default()
}

pub view Wheel() {
  // A stroke belongs to the pointer that began it, and to the wall that it began on.
  var pointer = 0
  var side = 1

  fn from_side(spot: Spot) -> Spot { Spot { ..spot, radius: spot.radius * @side } }

  fn press(event: PointerEvent) {
    if event.button != 0 or shaping.is_stroking { return }

    spot = spot_under(event)
    @pointer = event.id
    @side = if spot.radius < 0 { -1 } else { 1 }
    shaping.begin_stroke(grip_at(spot), from_side(spot))
  }

  fn move(event: PointerEvent) {
    if shaping.is_stroking and event.id != @pointer { return }

    spot = spot_under(event)
    shaping.continue_stroke(from_side(spot))
    shaping.move_hand(shaping.shape.ring_at(spot.level))
  }

  <svg
    class="wheel"
    class.stroking={shaping.is_stroking}
    viewBox={frame}
    role="application"
    aria-label="Clay on the wheel"
    aria-describedby="wheel-keys"
    tabindex="0"
    autofocus
    on.pointerdown={press(event)}
    on.pointermove={move(event)}
    on.pointerup={if event.id == @pointer { shaping.end_stroke() }}
    on.pointercancel={if event.id == @pointer { shaping.cancel_stroke() }}
  >
    <WheelHead/>
    <Pot vase={shaping.shape} glaze={:wet_clay}/>
    <Handles/>
  </svg>
}

pub view WheelHead() {
  <path d="M -22 14 h 44 v 14 l 52 9 v 8 h -148 v -8 l 52 -9 Z" fill="#4a4642"/>
  <path d="M -165 0 v 11 a 165 11 0 0 0 330 0 v -11 Z" fill="#6c6761"/>
  <ellipse rx="165" ry="11" fill="#a39d93"/>
  <ellipse class="spin" rx="150" ry="8.5" pathLength="100"/>
}

view Handles() {
  (x, y) = (x_of(shaping.shape, shaping.hand), y_of(shaping.shape, shaping.hand))

  for side in [-1, 1] {
    <g class="handle" transform="translate({x * F64(side)} {y})">
      <circle r="9"/>
      <path d="M -2.5 -3 l -3 3 l 3 3 M 2.5 -3 l 3 3 l -3 3"/>
    </g>
  }
  <g class="handle knob" transform="translate(0 {y_of(shaping.shape, lip) - to_units(knob_gap)})">
    <path d="M 0 14 v 14" stroke-dasharray="1 4"/>
    <circle r="14"/>
    <path d="M -4.5 -3 l 4.5 -4.5 l 4.5 4.5 M -4.5 3 l 4.5 4.5 l 4.5 -4.5"/>
  </g>
}
