// The clay that's on the wheel, and the hand that's shaping it.
import extra/undo
import ../rules/clay { Grip, Spot, Tool, after_stroke, lump, pull, smooth, stretch }
import ../rules/vase { Ring, Vase, lip, nearest_ring }

data Stroke { grip: Grip, path: List<Spot> }

// The clay as it was before any stroke that's under way.
pub var settled = lump
var stroke: Stroke? = none
var history = undo.History<Vase>.new()

// Whether the player has changed the clay since it was taken up.
pub var has_been_worked = false

pub var tool = Tool.palm

// The ring that the hand is beside, whether the pointer or the keys put it there.
pub var hand: Ring = lip / 2

pub live shape = match @stroke {
  some(stroke) => after_stroke(@settled, stroke.grip, stroke.path)
  none => @settled
}

pub live is_stroking = @stroke is not none
pub live is_untouched = @shape == lump
pub live can_undo = @history.can_undo()
pub live can_redo = @history.can_redo()

// Clay from another tab comes as one step, so Undo leads back to the lump.
pub fn take_up(clay: Vase) {
  @settled = lump
  @stroke = none
  @hand = lip / 2
  @history.clear()
  @history.change(edit @settled, it => it = clay)
  @has_been_worked = false
}

pub fn choose(chosen: Tool) { @tool = chosen }
pub fn move_hand(ring: Int) { @hand = nearest_ring(ring) }

pub fn begin_stroke(grip: Grip, spot: Spot) { @stroke = Stroke { grip, path: [spot] } }

pub fn continue_stroke(spot: Spot) {
  if edit @stroke is some(stroke) { stroke.path.push(spot) }
}

pub fn end_stroke() { settle(@shape) }
pub fn cancel_stroke() { @stroke = none }

pub fn widen(amount: Int) {
  settle(pull(@shape, @hand, @shape.radii[@hand] + amount, @tool))
}

pub fn raise(amount: Int) { settle(stretch(@shape, amount)) }
pub fn sponge() { settle(smooth(@shape)) }

// In the middle of a stroke, it's that stroke that gets undone.
pub fn step_back() {
  if @is_stroking {
    cancel_stroke()
  } else if @history.undo(edit @settled) {
    @has_been_worked = true
  }
}

pub fn step_forward() {
  if not @is_stroking { @history.redo(edit @settled) }
}

fn settle(next: Vase) {
  @stroke = none
  if next != @settled { @has_been_worked = true }
  @history.change(edit @settled, it => it = next)
}
