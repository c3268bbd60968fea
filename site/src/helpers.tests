// The steps and readings that the page's tests share. The book's own are in book/steps.tests.
import json
import test_tabs { BoundingBox, BrowserTab, css, open_blank_tab, open_tab, wait }
import ./rules/clay { lump }
import ./rules/morning { Morning }
import ./rules/vase { Vase }

// Reads a vase back from the points that the right wall of its outline passes through.
pub fn drawn_vase(tab: BrowserTab, selector: Str) -> Vase {
  path = tab.attribute(css(selector), "d") else panic("{selector} has no outline")
  (right_wall, _) = path.cut_text(" L ")
  var vase = lump
  for ring, curve in right_wall.split_text(" C ").list() {
    (_, some(end)) = curve.cut_last(' ') else panic("a curve has an end")
    (x, some(y)) = end.cut(',') else panic("a point has two numbers")
    vase.radii[ring] = tenths(x)
    if ring == 24 { vase.height = -tenths(y) }
  }

  vase
}

pub fn tenths(number: Str) -> Int { number.replace(".", "").to_int() else panic("not a number") }

pub data Sight { vase: Vase, glaze: Text? }

pub fn sight_of(tab: BrowserTab, place: Str) -> Sight {
  Sight {
    vase: drawn_vase(tab, "{place} .body"),
    glaze: tab.attribute(css("{place} .body"), "fill"),
  }
}

pub fn text_of(tab: BrowserTab, selector: Str) -> Text { tab.texts(css(selector)).join("") }
pub fn customer_in(tab: BrowserTab) -> Text { text_of(tab, ".visitor .eyebrow") }
pub fn progress(tab: BrowserTab) -> Text { text_of(tab, ".progress") }

// A test has to run every frame of a look's bar, so most get by with fewer.
const few_frames = 2

// Looks at the customer's vase, which has to stay for three whole seconds, and returns what was
// seen.
pub fn take_a_look(tab: BrowserTab) -> ignorable Sight {
  tab.set_frame_rate(few_frames)
  tab.click("Show me")
  seen = sight_of(tab, ".stand")
  wait(2.9s)
  expect sight_of(tab, ".stand") == seen
  wait(0.1s)
  seen
}

// The lump is 290 mm tall with a radius of 66 mm, so ring 12 is at y = -145.
pub const wheel = "Clay on the wheel"

pub fn clay_in(tab: BrowserTab) -> Vase { drawn_vase(tab, ".wheel .body") }

pub fn drag(tab: BrowserTab, from: (F64, F64), to: (F64, F64)) {
  tab.point_at(wheel, from.0, from.1)
  tab.pointer_down()
  tab.point_at(wheel, to.0, to.1)
  tab.pointer_up()
}

// Returns the clay after a drag, which has to have changed it.
pub fn reshape(tab: BrowserTab, from: (F64, F64), to: (F64, F64)) -> ignorable Vase {
  before = clay_in(tab)
  drag(tab, from, to)
  expect clay_in(tab) != before
  clay_in(tab)
}

pub fn pull_bump(tab: BrowserTab) -> ignorable Vase {
  tab.click("Fingertip")
  reshape(tab, (66.0, -100.0), (131.0, -100.0))
}

// Shapes the clay by these keys, hands it over, and returns it as it was on the wheel.
pub fn make_copy(tab: BrowserTab, keys: [Str]) -> ignorable Vase {
  for key in keys { tab.press_in(wheel, key) }
  made = clay_in(tab)
  tab.click("Hand it over")
  wait(2s)
  made
}

pub fn open_saved(saved: Str) -> BrowserTab {
  tab = open_blank_tab()
  tab.store(:local, "morning", saved)
  tab.visit("/")
  tab.set_frame_rate(few_frames)
  tab
}

pub fn saved_text(morning: Morning) -> Text { "\{\"morning\":{json.encode(morning)}}" }
pub fn open_morning(morning: Morning) -> BrowserTab { open_saved(saved_text(morning)) }

// Opens this morning, or else deals a short one, and takes the next customer's look.
pub fn at_the_wheel(saved: Morning?) -> BrowserTab {
  tab = if saved is some(morning) { open_morning(morning) } else { open_tab("/") }
  if saved is none { tab.click("Open the stall") }
  take_a_look(tab)
  tab
}

// A tab in a browser of its own, so that a test decides when the others hear of its saves.
pub fn open_distant_tab(saved: Morning?) -> BrowserTab {
  tab = open_tab("/", browser: "distant")
  if saved is some(morning) { tab.store(:local, "morning", saved_text(morning)) }
  tab
}

pub fn saves_of(tab: BrowserTab) -> List<(Text, Text?)> {
  tab.stored_keys(:local).sorted().map(key => (key, tab.stored(:local, key)))
}

pub fn pass_saves(from: BrowserTab, to: BrowserTab, is_heard: Bool) {
  for (key, text) in saves_of(from) { to.store(:local, key, text, is_heard: is_heard) }
}

pub fn encloses(outer: BoundingBox, inner: BoundingBox) -> Bool {
  outer.x <= inner.x
    and inner.x + inner.width <= outer.x + outer.width
    and outer.y <= inner.y
    and inner.y + inner.height <= outer.y + outer.height
}
