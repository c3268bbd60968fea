// The stall fits any window from 320 wide up, with scrolling up and down at most.
import test_tabs { BoundingBox, BrowserTab, css, open_blank_tab, wait }
import ../helpers {
  at_the_wheel, clay_in, drag, encloses, open_morning, take_a_look, text_of, wheel,
}
import ../rules/clay { lump }
import ../rules/samples { small_morning, thistle_first, three_pears }
import ./customers { Customer }

with test_tabs

// Phones, tablets and laptops, held either way or zoomed in.
const devices: List<(Int, Int)> = [
  (320, 568), (360, 640), (640, 720), (820, 1180), (1000, 900), (568, 320), (667, 375), (853, 480),
  (700, 540), (800, 600), (1024, 768),
]

// These lie on both sides of each size at which the layout changes.
const widths = [320, 390, 455, 567, 568, 652, 700, 760, 860, 861, 1280]
const heights = [200, 300, 400, 520, 521, 800]

const windows = devices + widths.flat_map(across => heights.map(down => (across, down)))

const panel_controls = [
  "Palm", "Fingertip", "Trace", "Smooth", "Undo", "Redo", "I missed it", "Hand it over",
]

// The customer is the one who has the most to say.
fn open_talker(across: Int, down: Int) -> BrowserTab {
  talker = Customer.all.max_by(customer => customer.request().size) else panic("there are some")
  tab = open_morning(small_morning(seed: u32(Int(talker))))
  tab.set_reduced_motion(true)
  tab.resize(across, down)
  tab
}

fn window_of(across: Int, down: Int) -> BoundingBox {
  BoundingBox { x: 0.0, y: 0.0, width: F64(across), height: F64(down) }
}

// The hints run from one side of the panel's padding to the other.
fn is_within_padding(tab: BrowserTab, control: Str) -> Bool {
  (room, box) = (tab.bounding_box(css("#wheel-keys")), tab.bounding_box(control))
  box.x >= room.x - 0.1 and box.x + box.width <= room.x + room.width + 0.1
}

test "a customer can be served by pointer on a laptop that's zoomed in a long way" {
  set_time_limit(120s)
  (across, down) = each((320, 200), (455, 217))
  tab = open_talker(across, down)
  window = window_of(across, down)
  tab.click("Show me")
  for _ in 0..2 {
    expect encloses(window, tab.bounding_box(css(".stand .body")))
    wait(1.4s)
  }

  stand = tab.bounding_box(css(".stand"))
  wait(0.2s)
  expect (tab.bounding_box(wheel).width - stand.width).abs() < 0.1
  expect not tab.bounding_box(css("blockquote")).overlaps(tab.bounding_box(wheel))
  for control in ["Start over"] + panel_controls.list() {
    box = tab.bounding_box(control)
    tab.scroll_by(css("html"), 0.0, box.y - 20.0)
    expect encloses(window, tab.bounding_box(control))
  }

  drag(tab, (66.0, -145.0), (120.0, -145.0))
  expect clay_in(tab) != lump
  tab.click("Hand it over")
  wait(2s)
  expect tab.has_text(css(".progress"), "Customer 2 of 5")
}

test "Redo is within the panel's padding in a small window" {
  tab = open_talker(700, 540)
  take_a_look(tab)
  expect is_within_padding(tab, "Redo")
}

test "in any window, each control is inside the panel and the words read as sentences" {
  set_time_limit(180s)
  tab = open_talker(1280, 800)
  take_a_look(tab)
  tab.click("Fingertip")
  words = text_of(tab, ".speech").words().list().size
  for (across, down) in each(windows.chunks(7).map(group => group.list())) {
    tab.resize(across, down)
    (stall, panel) = (tab.bounding_box(css(".stall")), tab.bounding_box(css(".panel")))
    expect stall.width <= F64(across) and not tab.overflows_horizontally(css("html, .speech"))
    expect encloses(stall, panel) and not panel.overlaps(tab.bounding_box(css("header")))
    expect encloses(stall, tab.bounding_box("Start over"))
    for control in panel_controls {
      expect encloses(panel, tab.bounding_box(control)) and is_within_padding(tab, control)
    }

    expect not tab.overflows_horizontally(css(".panel button"))
    bubble = tab.bounding_box(css("blockquote"))
    expect encloses(tab.bounding_box(css(".visitor")), bubble)
    expect not bubble.overlaps(tab.bounding_box(wheel)) and not bubble.overlaps(panel)

    // A line is at least 18 pixels high, and has two words or more on average.
    expect tab.bounding_box(css(".speech")).height <= 19.0 * F64(words / 2)
  }
}

test "in any window, the whole stand is in view as a look begins or goes on, at the clay's scale" {
  set_time_limit(180s)
  (across, down) = (each(320, 567, 568, 1280), each(200, 300, 521))
  tab = open_talker(across, down)
  for buttons in [["Show me"].list(), ["Start over", "Cancel"].list()] {
    for button in buttons { tab.click(button) }
    expect tab.count(css(".stand .body")) == 1
    expect encloses(window_of(across, down), tab.bounding_box(css(".stand")))
  }

  stand = tab.bounding_box(css(".stand"))
  wait(3s)
  expect (tab.bounding_box(wheel).width - stand.width).abs() < 0.1
}

test "on any screen, the vase and the clay are at one scale, and the last button is in view" {
  (width, height) = each((1280, 800), (360, 640), (800, 370))
  tab = open_morning(small_morning())
  tab.resize(width, height)
  stand = tab.bounding_box(css(".stand"))
  take_a_look(tab)
  clay = tab.bounding_box(wheel)
  expect (clay.width - stand.width).abs() < 0.1 and (clay.y - stand.y).abs() < 0.1
  button = tab.bounding_box("Hand it over")
  expect button.x + button.width <= F64(width) and button.y + button.height <= F64(height)
}

test "the clay stays at the vase's scale when a customer says that they can't come back" {
  by_length = Customer.all.sorted_by(customer => customer.request().size)
  seed = u32(Int(by_length[each(0, 23)]))
  tab = open_morning(three_pears(seed: seed))
  tab.resize(each(320, 360), 640)
  stand = tab.bounding_box(css(".stand"))
  take_a_look(tab)
  tab.click("I missed it")
  expect tab.has_text(css(".speech"), "I can't come back")
  expect (tab.bounding_box(wheel).width - stand.width).abs() < 0.1
}

test "a customer's words can be read on a small phone that's on its side" {
  tab = open_morning(small_morning())
  tab.resize(568, 320)
  expect not tab.overflows_horizontally(css(".speech"))
}

test "in a window of any size, the customer with the most to say is seen and can be read" {
  set_time_limit(120s)
  tab = open_talker(1280, 800)
  for (across, down) in windows {
    tab.resize(across, down)
    expect not tab.overflows_horizontally(css("html, .speech"))
    expect encloses(tab.bounding_box(css(".visitor")), tab.bounding_box(css("blockquote")))
    figure = tab.bounding_box(css(".figure"))
    expect min(figure.width, figure.height) >= 60.0
  }
}

test "I missed it is in view on a phone, and fits the panel in a window of any size" {
  set_time_limit(120s)
  tab = at_the_wheel(thistle_first())
  tab.resize(390, 800)
  screen = window_of(390, 800)
  for part in ["I missed it", wheel, "Hand it over"] {
    expect encloses(screen, tab.bounding_box(part))
  }

  for (across, down) in windows {
    tab.resize(across, down)
    expect encloses(tab.bounding_box(css(".panel")), tab.bounding_box("I missed it"))
    expect not tab.overflows_horizontally(css(".endings, .endings button"))
  }
}

test "the keys are still explained on a laptop that's zoomed to 150%" {
  tab = at_the_wheel(none)
  tab.resize(853, 480)
  expect tab.is_visible(css("#wheel-keys"))
}

test "the keys are explained in a window of any size, and the panel has room for them" {
  set_time_limit(120s)
  tab = at_the_wheel(none)
  tab.click("Fingertip")
  for (across, down) in windows {
    tab.resize(across, down)
    expect tab.is_visible(css("#wheel-keys"))
    panel = tab.bounding_box(css(".panel"))
    expect encloses(panel, tab.bounding_box("Hand it over"))
    expect encloses(tab.bounding_box(css(".stall")), panel)
    expect not panel.overlaps(tab.bounding_box(css("header")))
  }
}

test "a phone has no hint about the keys, and its panel fits either way up" {
  tab = open_blank_tab()
  tab.add_touch_screen()
  tab.visit("/")
  tab.click("Open the stall")
  take_a_look(tab)
  for (across, down) in [(360, 640), (568, 320)] {
    tab.resize(across, down)
    panel = tab.bounding_box(css(".panel"))
    expect not tab.is_visible(css("#wheel-keys"))
    expect encloses(panel, tab.bounding_box("Hand it over")) and panel.y + panel.height <= F64(down)
  }
}
