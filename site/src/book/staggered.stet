// A hundred glazed pots take half a second to draw. So the first screenful of a list comes at once,
// and the rest follow, a few to a frame.

const at_once = 8
const each_frame = 3

pub view Staggered(place: Int, children: view()) {
  var is_due = place < at_once

  task wait_turn {
    run while not @is_due

    for _ in at_once..=place by each_frame { _ = await Window.next_frame() }
    @is_due = true
  }

  if @is_due { children() }
}
