// What earlier versions of the page saved still opens. They're in order here, the oldest first.
import json
import test_tabs { css, open_blank_tab, role }
import ./book/steps {
  cards_in, move_morning, name_field, open_book, open_noon, open_with, potters_in, saved_entries,
  saved_names, sign_as, signer, tags_in, turn_to,
}
import ./helpers {
  clay_in, customer_in, drawn_vase, open_morning, progress, saved_text, saves_of, take_a_look,
}
import ./rules/antiques { Antique }
import ./rules/clay { lump }
import ./rules/morning { Morning }
import ./rules/names { Name }
import ./rules/samples {
  all_tall, entry_of, morning_after, other_ending, pear_first, short_morning, small_morning, taller,
  thistle_first,
}
import ./rules/vase { cylinder }

with test_tabs

test "clay from before looks were saved still opens, and opening it saves nothing" {
  tab = open_morning(small_morning())
  clay = Antique.gourd.vase()
  tab.store(
    :local,
    "draft",
    `{"draft": {"seed": 0, "turn": 0, "clay": ` + json.encode(clay) + "}}",
    is_heard: false,
  )
  saves = saves_of(tab)
  tab.reload()
  expect clay_in(tab) == clay and saves_of(tab) == saves
  tab.click("Undo")
  tab.reload()
  expect clay_in(tab) == lump
}

// A morning as pages saved it before I missed it was added.
fn text_before_misses(morning: Morning) -> Text {
  (lineages, copies) = (json.encode(morning.lineages), json.encode(morning.copies))
  "\{\"seed\":{morning.seed},\"lineages\":{lineages},\"copies\":{copies}}"
}

test "a book from before I missed it opens whole" {
  tab = open_blank_tab()
  for seed in 1..=3 {
    id = "{seed}-2610846821"
    signature = `"name":"Kiln","signed_at":"2026-10-01T12:00:00.000Z"`
    morning = text_before_misses(short_morning(u32(seed), taller))
    tab.store(:local, "book/{id}", "\{\"id\":\"{id}\",{signature},\"morning\":{morning}}")
  }

  tab.visit("/")
  for button in ["Open the book", "Open it"] { tab.click(button) }
  expect potters_in(tab) == ["Kiln 3 mornings · 28.3 cm"]
  expect not tab.has_text(css("main"), "damaged")
}

test "a morning from before I missed it goes on with the same customer, who can be sent away" {
  tab = open_blank_tab()
  tab.store(
    :local,
    "morning",
    "\{\"morning\":{text_before_misses(morning_after(4, thistle_first()))}}",
  )
  has_looked = each(false, true)
  if has_looked {
    tab.store(:local, "last_look", `{"visit":{"seed":0,"turn":4}}`)
  }

  tab.visit("/")
  if not has_looked { expect take_a_look(tab).vase == Antique.decanter.vase() }
  expect customer_in(tab) == "Priya" and progress(tab) == "9:20 Customer 5 of 12"
  tab.click("I missed it")
  expect customer_in(tab) == "Tomas"
}

type Leftover = look | clay

test "a lost visit's look or clay, from before visits had checksums, counts for nobody else" {
  set_time_limit(120s)
  tab = open_morning(morning_after(4, pear_first()))
  clay = json.encode(cylinder(3000, 900))
  (look_turn, clay_turn) = if each(Leftover.all) == :look { (5, 4) } else { (4, 5) }
  tab.store(:local, "last_look", `{"visit":{"seed":0,"turn":` + "{look_turn}}}")
  tab.store(:local, "draft", `{"draft":{"seed":0,"turn":` + "{clay_turn},\"clay\":{clay}}}")
  if tab.is_enabled("Undo") { tab.click("Undo") }
  tab.click("I missed it")
  if each(false, true) { tab.reload() }
  expect take_a_look(tab).vase == morning_after(4, pear_first()).copies[1] and clay_in(tab) == lump
}

test "a morning from before second endings were refused keeps both, and each opens as it was" {
  entries = [entry_of("Ann", 1, all_tall(12)), entry_of("Ann", 2, other_ending())]
  today = entries[each(0, 1)]
  tab = open_with(entries, today.morning)
  expect tab.stored(:local, "morning") == saved_text(today.morning) and signer(tab) == "Ann"
  tab.click("Open the book")
  expect tab.count(css(".damage")) == 0
  turn_to(tab, "Ann")
  for (number, height) in [(1, 3500), (2, 2000)] {
    open_noon(tab, number)
    expect drawn_vase(tab, "#shelf-krater li:nth-child(4) .body").height == height
    tab.click("The potter's page")
  }

  move_morning(tab, 2, "Bo")
  expect saved_names(tab).sorted() == ["Ann", "Bo"]
}

test "potters from before look-alike names were joined are one, spelled as on the earliest morning" {
  set_time_limit(120s)

  // The earliest morning isn't the first in storage.
  earlier = [
    entry_of("YILDIZ", 1, short_morning(2, taller)),
    entry_of("Yıldız", 2, short_morning(1, taller)),
  ]
  tab = open_with(earlier, earlier[1].morning)
  expect signer(tab) == "YILDIZ"
  tab.click("Open the book")
  turn_to(tab, "YILDIZ")
  open_noon(tab, 2)
  expect tab.texts(css("bdi")) == ["YILDIZ", "YILDIZ"]
  tab.click("Back to noon")
  tab.store(:local, "morning", saved_text(short_morning(3, taller)))
  sign_as(tab, "Yıldız")
  expect saved_names(tab) == ["Yıldız", "YILDIZ", "YILDIZ"]
}

test "a book from before unseen names were refused opens whole, and its blank potter can be moved" {
  set_time_limit(120s)
  names: List<Name> = ["YILDIZ", "Yıldız", "\u{200b}", "Ann"]
  entries = List.filled_by(4, i => entry_of(names[i], i + 1, short_morning(u32(i), taller)))
  tab = open_book(entries)
  expect tags_in(tab).size == 3 and tags_in(tab)[1..] == ["Ann 1", "YILDIZ 2"]
  expect tab.count(css(".damage")) == 0 and saved_entries(tab) == entries
  turn_to(tab, "YILDIZ")
  expect cards_in(tab) == ["You build taller", "In 6 of 6 families, by 2.0 cm on average."]
  tab.click("All potters")
  tab.click(css("li:first-child .potter"))
  open_noon(tab, 1)
  expect tab.has_text(css(".signature"), "Oct 3,") and tab.count(css(".shelf")) == 3
  for button in ["The potter's page", "Move morning 1", name_field] { tab.click(button) }
  expect tab.texts(role(:option)) == ["Ann", "YILDIZ"]
  tab.click(role(:option, "Ann"))
  tab.click("Move it")
  expect tags_in(tab) == ["Ann 2", "YILDIZ 2"]
}
