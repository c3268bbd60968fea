import json
import test_tabs { BrowserTab, css, open_blank_tab, open_tab }
import ../helpers { drawn_vase, make_copy, saved_text, take_a_look }
import ../rules/samples { entry_of, full_morning, short_morning, steady, taller }
import ../rules/vase { cylinder }
import ./steps {
  cards_in, heading, key_of, open_kiln, open_noon, open_with, saved_entries, sign_as, signer,
  turn_to,
}

with test_tabs

test "a potter's mornings are newest first, each with its vase, length and day" {
  tab = open_kiln([short_morning(2, taller), full_morning(3, taller), short_morning(1, steady)])
  expect tab.texts(css(".mornings :is(h3, p)")) == [
    "Morning 3", "A short morning of 12 customers", "Signed on Oct 3, 2026",
    "Morning 2", "A full morning of 24 customers", "Signed on Oct 2, 2026",
    "Morning 1", "A short morning of 12 customers", "Signed on Oct 1, 2026",
  ]

  expect [1, 2, 3].map(
    place => Int(drawn_vase(tab, ".mornings li:nth-child({place}) .body").height)
  ) == [2633, 3160, 2833]
}

test "the day of signing is the reader's own" {
  entry = entry_of("Kiln", 1, short_morning(1, taller))
  tab = open_blank_tab()
  tab.set_time_zone("Pacific/Auckland")
  tab.store(:local, key_of(entry), json.encode(entry))
  tab.visit("/")
  for button in ["Open the book", "Open it"] { tab.click(button) }
  turn_to(tab, "Kiln")
  expect tab.is_visible("Signed on Oct 2, 2026")
}

// Noon's words, the vases in its parade, and its postcard.
fn record_of(tab: BrowserTab) -> List<Text> {
  tab.click("Save a postcard")
  postcard = tab.downloads().last() else panic("one was just saved")
  tab.texts(css(".secret, section"))
    + List.filled_by(12, turn => json.encode(drawn_vase(tab, "#parade-{turn} .body")))
    + [postcard.text()]
}

test "after a new start and a reload, a noon opens from the book just as it was" {
  var morning = Morning.deal(:short, 5)
  for turn in 0..12 {
    _ = morning.hand_over(turn, cylinder(2001 + 97 * turn, 333 + 41 * turn))
  }

  tab = open_with([], morning)
  before = record_of(tab)
  sign_as(tab, "Kiln")
  tab.click("Start another morning")
  tab.reload()
  for button in ["Open the book", "Open it"] { tab.click(button) }
  turn_to(tab, "Kiln")
  open_noon(tab, 1)
  expect record_of(tab) == before and signer(tab) == "Kiln"
}

test "a past noon has its marks, and leaves the current morning alone" {
  today = short_morning(9, steady)
  tab = open_with([1, 2].map(day => entry_of("Kiln", day, short_morning(u32(day), taller))), today)
  tab.click("Open the book")
  turn_to(tab, "Kiln")
  for number in [1, 2] {
    open_noon(tab, number)
    expect cards_in(tab) == ["You build taller", "In 3 of 3 families, by 2.0 cm on average."]
    expect tab.is_visible("Lasting") and not tab.is_visible("Start another morning")
    tab.click(if number == 1 { "Back to the book" } else { "The potter's page" })
  }

  tab.click("Back to noon")
  expect cards_in(tab).is_empty() and tab.is_visible("Sign the book")
  expect tab.stored(:local, "morning") == saved_text(today)
}

test "the keys lead through the book, and each page opens at its top" {
  tab = open_with([entry_of("Kiln", 1, short_morning(1, taller))], short_morning(2, taller))
  tab.resize(390, 800)
  tab.press_in("Open the book", "enter")
  for title in ["The stall's book", "Kiln", "You've been copying yourself."] {
    expect heading(tab) == title and tab.is_focused(css("h1"))
    expect tab.bounding_box(css("nav")).y == 0.0
    for key in ["tab", "enter"] { tab.press(key) }
  }
}

test "a tab leaves the book when another opens the stall, and a cleared morning changes nothing" {
  set_time_limit(120s)
  first = open_kiln([short_morning(1, taller)])
  open_noon(first, 1)
  before = saved_entries(first)
  second = open_tab("/")
  second.click("Open the stall")
  expect first.is_visible("Show me")
  for _ in 0..5 {
    take_a_look(second)
    make_copy(second, ["left"])
  }

  for button in ["Start over", "Clear it"] { second.click(button) }
  expect first.is_visible("Open the stall") and saved_entries(first) == before
}
