import test_tabs { css, open_tab }
import ../helpers { drawn_vase, encloses, open_distant_tab, saved_text }
import ../rules/book { Entry }
import ../rules/morning { Morning }
import ../rules/samples { entry_of, full_morning, short_morning, steady, taller }
import ./steps { heading, open_book, open_with, potters_in, sign_as }

with test_tabs

const title = "The stall's book"

fn kilns() -> Entry { entry_of("Kiln", 1, short_morning(1, taller)) }

test "the book is offered once it holds a morning, and leads back to noon" {
  expect open_tab("/").count(css("button")) == 3
  tab = open_with([], short_morning(1, taller))
  expect not tab.is_visible("Open the book")
  sign_as(tab, " Kiln ")
  tab.click("Open the book")
  expect potters_in(tab) == ["Kiln 1 morning · 28.3 cm"] and tab.is_focused(css("h1"))
  tab.click("Back to noon")
  expect tab.is_visible("Start another morning")
}

test "the first screen shows nothing from the book, and warns without telling the ending" {
  tab = open_with([kilns()], none)
  plain = open_distant_tab(none)
  expect tab.texts(css("main")) == ["{plain.texts(css("main"))[0]} Open the book"]
  expect tab.count(css(".pot")) == plain.count(css(".pot"))
  tab.click("Open the book")
  expect tab.texts(css("dialog")) == [
    "Open the book? It gives away the ending. If you haven't played yet, see a morning through first. Cancel Open it",
  ]
  tab.click("Cancel")
  expect tab.is_visible("Open the stall")
  for button in ["Open the book", "Open it"] { tab.click(button) }
  expect heading(tab) == title
  tab.click("Back to the market")
  expect tab.is_visible("Open the stall")
}

test "the front has each potter's vase in alphabetical order, at one scale, and fits a phone" {
  widest = "W".repeat(20)
  tab = open_book([
    kilns(),
    entry_of(widest, 2, short_morning(2, steady)),
    entry_of("Émile", 3, short_morning(3, taller)),
    entry_of("ash", 4, full_morning(4, taller)),
    entry_of("Kiln", 5, full_morning(5, taller)),
  ])

  expect potters_in(tab) == [
    "ash 1 morning · 31.6 cm",
    "Émile 1 morning · 28.3 cm",
    "Kiln 2 mornings · 30.4 cm",
    "{widest} 1 morning · 26.3 cm",
  ]

  // The feet are 50, 52 and 68 mm twice over, and then 72 and 58.
  kiln = drawn_vase(tab, "li:nth-child(3) .body")
  expect kiln.height == 3037 and kiln.radii[0] == 587
  for width in [1280, 390] {
    tab.resize(width, 800)
    frames = tab.bounding_boxes(css(".potter svg"))
    expect frames.all(frame => (frame.height - frames[0].height).abs() < 0.1)
    expect encloses(
      tab.bounding_box(css("li:last-child")),
      tab.bounding_box(css("li:last-child bdi")),
    )
    expect not tab.overflows_horizontally(css("html, .tag"))
  }
}

test "the warning goes when another tab opens the stall" {
  first = open_with([kilns()], none)
  first.click("Open the book")
  open_tab("/").click("Open the stall")
  expect first.is_visible("Show me") and not first.is_visible("Open it")
}

test "a tab that hasn't heard that a morning is under way goes to the stall, and not the book" {
  is_at_noon = each(true, false)
  tab = open_with([kilns()], if is_at_noon { some(kilns().morning) } else { none })
  if not is_at_noon { tab.click("Open the book") }
  tab.store(:local, "morning", saved_text(Morning.deal(:short, 2)), is_heard: false)
  tab.click(if is_at_noon { "Open the book" } else { "Open it" })
  expect tab.is_visible("Show me")
  for button in ["Start over", "Clear it"] { tab.click(button) }
  expect tab.is_visible("Open the stall")
}

test "a tab that slept in the book wakes up at the stall" {
  tab = open_book([kilns()])
  tab.hide()
  tab.store(:local, "morning", saved_text(Morning.deal(:short, 2)), is_heard: false)
  tab.show()
  expect tab.is_visible("Show me")
}
