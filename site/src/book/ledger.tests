import test_tabs { css }
import ../helpers { make_copy, saved_text, take_a_look }
import ../rules/samples { entry_of, full_morning, short_morning, taller }
import ./steps {
  cards_in, key_of, open_noon, open_with, potters_in, remove_morning, saved_entries, sign_as,
  signer, tags_in, turn_to,
}

with test_tabs

type Damage = cut_short | emptied | reshaped | unnamed | repeated

test "a damaged morning is left out and left alone, the others open, and another can be signed" {
  set_time_limit(120s)
  entries = [1, 2, 3].map(day => entry_of("Kiln", day, short_morning(u32(day), taller)))
  whole = json.encode(entries[1])
  broken: Text = match each(Damage.all) {
    :cut_short => whole.first_bytes(300)
    :emptied => ""
    :reshaped => whole.replace(`"height":3200`, `"height":3300`)
    :unnamed => whole.replace("Kiln", "")
    :repeated => json.encode(entries[0])
  }

  tab = open_with(entries, short_morning(4, taller))
  tab.store(:local, key_of(entries[1]), broken, is_heard: false)
  tab.reload()
  tab.click("Open the book")
  expect tab.is_visible("1 damaged morning has been left out of the book.")
  expect potters_in(tab) == ["Kiln 2 mornings · 28.3 cm"]
  turn_to(tab, "Kiln")
  for (number, day) in [(1, 1), (2, 3)] {
    open_noon(tab, number)
    expect tab.has_text(css(".signature"), "Oct {day},") and tab.count(css(".shelf")) == 3
    tab.click("The potter's page")
  }

  tab.click("Back to noon")
  sign_as(tab, "ash")
  expect saved_entries(tab).map(entry => entry.morning.seed) == [1, 3, 4]
  expect tab.stored(:local, key_of(entries[1])) == broken
}

test "a book with nothing but damage says so, and doesn't stop play" {
  tab = open_with([], none)
  for key in ["book/", "book/1-1"] { tab.store(:local, key, "[null") }
  tab.reload()
  for button in ["Open the book", "Open it"] { tab.click(button) }
  expect tab.is_visible("2 damaged mornings have been left out of the book.")
  for button in ["Back to the market", "Open the stall"] { tab.click(button) }
  take_a_look(tab)
  make_copy(tab, ["left"])
  expect tab.has_text(css(".progress"), "Customer 2 of 12")
}

test "a book of 100 full mornings opens, and refuses another until one has been removed" {
  set_time_limit(180s)
  entries = List.filled_by(100, day => entry_of("Kiln", day, full_morning(u32(day), taller)))
  tab = open_with(entries[..99], full_morning(100, taller))
  tab.store(:local, key_of(entries[99]), json.encode(entries[99]), is_heard: false)
  sign_as(tab, "ash")
  expect tab.has_text(css(".refusal"), "The book is full") and saved_entries(tab) == entries
  for button in ["Cancel", "Open the book"] { tab.click(button) }
  turn_to(tab, "Kiln")
  expect cards_in(tab) == ["You build taller", "In 500 of 500 families, by 2.0 cm on average."]
  remove_morning(tab, 100)
  tab.click("Back to noon")
  sign_as(tab, "ash")
  expect signer(tab) == "ash" and saved_entries(tab)[..99] == entries[..99]
}

test "a damaged morning isn't one of the 100, and keeps its notice in a full book" {
  set_time_limit(180s)
  entries = List.filled_by(99, day => entry_of("Kiln", day, short_morning(u32(day), taller)))
  tab = open_with(entries, short_morning(99, taller))
  tab.store(:local, "book/1-1", "[null")
  sign_as(tab, "ash")
  expect signer(tab) == "ash"
  tab.store(:local, "morning", saved_text(short_morning(100, taller)))
  sign_as(tab, "ash")
  expect tab.has_text(css(".refusal"), "The book is full")
  for button in ["Cancel", "Open the book"] { tab.click(button) }
  expect tags_in(tab) == ["ash 1", "Kiln 99"]
  expect tab.is_visible("1 damaged morning has been left out of the book.")
}
