// The stall fits any window from 320 wide up, with scrolling up and down at most.
import test_tabs { BoundingBox, BrowserTab, css, wait }
import ../helpers { clay_in, drag, encloses, open_morning, take_a_look, wheel }
import ../rules/clay { lump }
import ../rules/samples { small_morning }
import ./customers { Customer }

with test_tabs

const panel_controls = [
  "Palm", "Fingertip", "Trace", "Smooth", "Undo", "Redo", "I missed it", "Hand it over",
]

// The customer is the one who has the most to say.
fn open_stall(across: Int, down: Int) -> BrowserTab {
  talker = Customer.all.max_by(customer => customer.request().size) else panic("there are some")
  tab = open_morning(small_morning(seed: u32(Int(talker))))
  tab.set_reduced_motion(true)
  tab.resize(across, down)
  tab
}

fn window_of(across: Int, down: Int) -> BoundingBox {
  BoundingBox { x: 0.0, y: 0.0, width: F64(across), height: F64(down) }
}

// The hints run from one side of the panel's padding to the other.
fn is_within_padding(tab: BrowserTab, control: Str) -> Bool {
  (room, box) = (tab.bounding_box(css("#wheel-keys")), tab.bounding_box(control))
  box.x >= room.x - 0.1 and box.x + box.width <= room.x + room.width + 0.1
}

test "a customer can be served by pointer on a laptop that's zoomed in a long way" {
  set_time_limit(120s)
  (across, down) = each((320, 200), (455, 217))
  tab = open_stall(across, down)
  window = window_of(across, down)
  tab.click("Show me")
  for _ in 0..2 {
    expect encloses(window, tab.bounding_box(css(".stand .body")))
    wait(1.4s)
  }

  stand = tab.bounding_box(css(".stand"))
  wait(0.2s)
  expect (tab.bounding_box(wheel).width - stand.width).abs() < 0.1
  expect not tab.bounding_box(css("blockquote")).overlaps(tab.bounding_box(wheel))
  for control in ["Start over"] + panel_controls.list() {
    box = tab.bounding_box(control)
    tab.scroll_by(css("html"), 0.0, box.y - 20.0)
    expect encloses(window, tab.bounding_box(control))
  }

  drag(tab, (66.0, -145.0), (120.0, -145.0))
  expect clay_in(tab) != lump
  tab.click("Hand it over")
  wait(2s)
  expect tab.has_text(css(".progress"), "Customer 2 of 5")
}

test "Redo is within the panel's padding in a small window" {
  tab = open_stall(700, 540)
  take_a_look(tab)
  expect is_within_padding(tab, "Redo")
}

// These lie on both sides of each size at which the layout changes.
const widths = [320, 390, 455, 567, 568, 652, 700, 760, 860, 861, 1280]
const heights = [200, 300, 400, 520, 521, 800]

test "in any window, each control is inside the panel and the words read as sentences" {
  set_time_limit(180s)
  tab = open_stall(1280, 800)
  take_a_look(tab)
  tab.click("Fingertip")
  (across, words) = (each(widths), tab.texts(css(".speech"))[0].words().list().size)
  for down in heights {
    tab.resize(across, down)
    (stall, panel) = (tab.bounding_box(css(".stall")), tab.bounding_box(css(".panel")))
    expect stall.width <= F64(across) and not tab.overflows_horizontally(css("html, .speech"))
    expect encloses(stall, panel) and not panel.overlaps(tab.bounding_box(css("header")))
    expect encloses(stall, tab.bounding_box("Start over"))
    for control in panel_controls {
      expect encloses(panel, tab.bounding_box(control)) and is_within_padding(tab, control)
    }

    expect not tab.overflows_horizontally(css(".panel button"))
    bubble = tab.bounding_box(css("blockquote"))
    expect encloses(tab.bounding_box(css(".visitor")), bubble)
    expect not bubble.overlaps(tab.bounding_box(wheel)) and not bubble.overlaps(panel)

    // A line is at least 18 pixels high, and has two words or more on average.
    expect tab.bounding_box(css(".speech")).height <= 19.0 * F64(words / 2)
  }
}

test "in any window, the whole stand is in view as a look begins or goes on, at the clay's scale" {
  set_time_limit(180s)
  (across, down) = (each(320, 567, 568, 1280), each(200, 300, 521))
  tab = open_stall(across, down)
  for buttons in [["Show me"].list(), ["Start over", "Cancel"].list()] {
    for button in buttons { tab.click(button) }
    expect tab.count(css(".stand .body")) == 1
    expect encloses(window_of(across, down), tab.bounding_box(css(".stand")))
  }

  stand = tab.bounding_box(css(".stand"))
  wait(3s)
  expect (tab.bounding_box(wheel).width - stand.width).abs() < 0.1
}
