import test_tabs { css, open_tab }
import ../rules/samples { entry_of, full_morning, short_morning, steady, taller }
import ./steps {
  cards_in, heading, key_of, move_morning, open_kiln, open_noon, open_with, potters_in,
  remove_morning, saved_entries, saved_names, sign_as, signer, turn_to,
}

with test_tabs

test "removing a morning takes a confirmation, and then the figures follow in every tab" {
  tab = open_kiln([
    short_morning(1, taller),
    short_morning(2, taller),
    short_morning(3, steady),
    short_morning(4, steady),
  ])
  other = open_kiln([])
  before = saved_entries(tab)
  for button in ["Remove morning 3", "Cancel"] { tab.click(button) }
  expect tab.texts(css("#not-habits li")).has("Height: 6 taller, 6 steady")
  expect saved_entries(tab) == before and tab.is_focused("Remove morning 3")
  remove_morning(tab, 3)
  expect saved_entries(tab) == [before[0], before[1], before[3]]
  expect tab.is_focused(css(".mornings"))
  for reader in [tab, other] {
    expect cards_in(reader) == ["You build taller", "In 6 of 9 families, by 2.0 cm on average."]
    expect reader.has_text(css(".summary"), "27.7 cm") and reader.count(css(".average .line")) == 3
  }
}

test "a moved morning keeps its date and vases, and a potter with no mornings goes" {
  tab = open_kiln([short_morning(1, taller), full_morning(2, taller)])
  expect cards_in(tab) == ["You build taller", "In 8 of 8 families, by 2.0 cm on average."]
  move_morning(tab, 2, "ash")
  expect saved_entries(tab)[1] == entry_of("ash", 2, full_morning(2, taller))
  for name in ["ash", "Kiln"] {
    tab.click("All potters")
    expect potters_in(tab) == ["ash 1 morning · 31.6 cm", "Kiln 1 morning · 28.3 cm"]
    turn_to(tab, name)
    expect tab.is_visible("No habit has lasted yet.")
  }

  remove_morning(tab, 1)
  expect potters_in(tab) == ["ash 1 morning · 31.6 cm"] and tab.is_focused(css("h1"))
}

test "a move to a bad name, or with storage full, says why and changes nothing" {
  tab = open_kiln([short_morning(1, taller)])
  (name, reason) = each((" ", "at least one"), ("Wedgwood", "couldn't save"))
  tab.set_storage_full(true)
  move_morning(tab, 1, name)
  expect tab.has_text(css(".refusal"), reason)
  tab.press("escape")
  expect heading(tab) == "Kiln" and saved_names(tab) == ["Kiln"]
}

test "a tab that hasn't heard of a removal doesn't bring the morning back by moving it" {
  tab = open_kiln([short_morning(1, taller)])
  tab.store(:local, key_of(saved_entries(tab)[0]), none, is_heard: false)
  move_morning(tab, 1, "ash")
  expect saved_entries(tab).is_empty() and tab.has_text(css("main"), "The book has no mornings.")
}

test "the current noon follows a move in every tab, and is unsigned after a removal" {
  first = open_with([], short_morning(1, taller))
  second = open_tab("/")
  sign_as(first, "Kiln")
  first.click("Open the book")
  turn_to(first, "Kiln")
  move_morning(first, 1, "ash")
  expect signer(second) == "ash"
  turn_to(first, "ash")
  remove_morning(first, 1)
  first.click("Back to noon")
  expect first.is_visible("Sign the book") and second.is_visible("Sign the book")
  second.click("Start another morning")
  expect second.is_visible("Clear the stall?")
}

test "a past noon that's removed elsewhere closes, and signing it again doesn't reopen it" {
  today = short_morning(1, taller)
  first = open_with([entry_of("Kiln", 1, today)], today)
  second = open_tab("/")
  for tab in [first, second] {
    tab.click("Open the book")
    turn_to(tab, "Kiln")
  }

  open_noon(second, 1)
  remove_morning(first, 1)
  first.click("Back to noon")
  sign_as(first, "Kiln")
  expect potters_in(second) == ["Kiln 1 morning · 28.3 cm"]
}

test "a question about a morning goes when another tab removes it, or opens the stall" {
  tab = open_kiln([short_morning(1, taller), short_morning(2, taller)])
  tab.click(each("Move morning 1", "Remove morning 1"))
  expect tab.count(css("dialog")) == 1
  if each(true, false) {
    remove_morning(open_kiln([]), 1)
  } else {
    open_tab("/").click("Open the stall")
  }

  expect tab.count(css("dialog")) == 0
}

test "a name of twenty wide letters is taken, and every page and question fits a phone" {
  set_time_limit(120s)
  tab = open_with([], short_morning(1, taller))
  tab.resize(390, 800)
  sign_as(tab, "W".repeat(20))
  expect signer(tab) == "W".repeat(20)
  for button in ["Open the book", css(".potter")] { tab.click(button) }
  expect tab.bounding_box("Remove morning 1").y == tab.bounding_box(css(".open")).y
  for button in [
    "Move morning 1", "Cancel", "Remove morning 1", "Cancel", css(".open"), "Back to noon",
  ] {
    tab.click(button)
    expect not tab.overflows_horizontally(css("html, dialog, h1, .signature, .mornings li"))
  }
}

test "random clicks, keys and reloads in the book break nothing" {
  set_time_limit(180s)
  open_kiln([short_morning(1, taller), full_morning(2, taller)]).run_random_steps(40)
}
