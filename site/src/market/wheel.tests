import test_tabs
import ../helpers { at_the_wheel, clay_in, drag, drawn_vase, wheel }
import ../rules/clay { lump }
import ../rules/vase { cylinder }

with test_tabs

// The pointer lands on a screen's pixels, which are about a millimeter wide.
fn is_near(length: Int, millimeters: Int) -> Bool { (length - millimeters * 10).abs() <= 10 }

test "either wall can be pulled, and the knob sets the height" {
  tab = at_the_wheel(none)
  drag(tab, (66.0, -145.0), (120.0, -145.0))
  expect is_near(clay_in(tab).radii[12], 120)
  drag(tab, (-66.0, -290.0), (-30.0, -290.0))
  expect is_near(clay_in(tab).radii[24], 30)
  drag(tab, (0.0, -322.0), (0.0, -382.0))
  expect is_near(clay_in(tab).height, 350)
}

test "the wall follows a trace" {
  tab = at_the_wheel(none)
  tab.click("Trace")
  drag(tab, (-40.0, -290.0), (-140.0, 0.0))
  radii = clay_in(tab).radii
  expect is_near(radii[24], 40) and is_near(radii[12], 90) and is_near(radii[0], 140)
}

test "the keys shape the clay, and each step can be undone and redone" {
  tab = at_the_wheel(none)
  expect tab.is_focused(wheel) and tab.is_disabled("Undo")
  tab.click("Fingertip")
  for key in ["shift+up", "up", "right"] { tab.press_in(wheel, key) }
  expect clay_in(tab).radii[10..17] == [660, 672, 697, 710, 697, 672, 660]
  tab.click("Undo")
  expect clay_in(tab) == cylinder(3000, 660)
  tab.click("Redo")
  tab.press_in(wheel, "ctrl+z")
  expect clay_in(tab) == cylinder(3000, 660)
  tab.press("ctrl+shift+z")
  tab.click("Smooth")
  expect clay_in(tab).radii[13] == 703
}

test "the down keys lower the hand and the lip" {
  tab = at_the_wheel(none)
  for key in ["shift+down", "down", "left"] { tab.press_in(wheel, key) }
  expect clay_in(tab).height == 2800 and clay_in(tab).radii[11] == 610
}

test "an arrow with Ctrl, Alt or Meta leaves the clay alone, and the hand stops at the lip" {
  tab = at_the_wheel(none)
  for key in ["ctrl+right", "alt+up", "meta+right", "ctrl+shift+up"] { tab.press(key) }
  expect clay_in(tab) == lump and tab.is_disabled("Undo")
  for key in List.filled(20, "up") + ["down", "right"] { tab.press(key) }
  expect clay_in(tab).radii[23..] == [710, 707]
}

test "the arrows still shape the clay after a tool is chosen" {
  tab = at_the_wheel(none)
  tab.press_in("Fingertip", "enter")
  tab.press("right")
  expect clay_in(tab).radii[12] == 710
}

test "an arrow moves the wall one step, whichever control has the focus" {
  tab = at_the_wheel(none)
  controls = [wheel, "Palm", "Fingertip", "Trace", "Smooth", "Undo", "Hand it over", "Start over"]
  for presses, control in controls {
    tab.press_in(control, "right")
    expect clay_in(tab).radii[12] == 710 + 50 * presses
  }

  // Neither a dialog's keys nor those pressed after the sale reach the clay.
  made = clay_in(tab)
  tab.click("Start over")
  tab.press("right")
  tab.click("Cancel")
  tab.click("Hand it over")
  tab.press_in("Start over", "right")
  expect drawn_vase(tab, ".sold .body") == made
}

test "a click or a passing pointer leaves the clay alone" {
  tab = at_the_wheel(none)
  drag(tab, (20.0, -100.0), (20.0, -100.0))
  tab.point_at(wheel, 140.0, -200.0)
  expect clay_in(tab) == lump and tab.is_disabled("Undo")
}

test "undo in the middle of a drag takes back just that drag" {
  tab = at_the_wheel(none)
  tab.press("shift+up")
  tab.point_at(wheel, 66.0, -100.0)
  tab.pointer_down()
  tab.point_at(wheel, 100.0, -100.0)
  tab.press("ctrl+z")
  tab.point_at(wheel, 120.0, -100.0)
  tab.pointer_up()
  expect clay_in(tab) == cylinder(3000, 660)
}

test "a second finger is ignored, and an interrupted touch is taken back" {
  tab = at_the_wheel(none)
  tab.finger_down(wheel, 66.0, -145.0)
  tab.finger_down(wheel, -66.0, -20.0, finger: 2)
  tab.finger_move(wheel, -140.0, -20.0, finger: 2)
  tab.finger_up(finger: 2)
  expect clay_in(tab) == lump
  tab.finger_move(wheel, 110.0, -145.0)
  expect is_near(clay_in(tab).radii[12], 110)
  tab.cancel_touch()
  expect clay_in(tab) == lump
}
