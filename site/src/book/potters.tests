// Which names are one potter, in signing, in moving and in a book that was saved earlier.
import test_tabs { BrowserTab, css, role }
import ../helpers { saved_text }
import ../rules/names { Name }
import ../rules/samples { entry_of, short_morning, taller }
import ./steps {
  cards_in, move_morning, name_field, open_book, saved_entries, open_noon, open_with, saved_names,
  sign_as, signer, turn_to,
}

with test_tabs

// Signs a short morning under each name in turn, and opens the book.
fn sign_each(names: [Str]) -> BrowserTab {
  tab = open_with([], none)
  for seed, name in names {
    tab.store(:local, "morning", saved_text(short_morning(u32(seed), taller)))
    sign_as(tab, name)
  }

  tab.click("Open the book")
  tab
}

// Each potter's name, and how many mornings they have.
fn tags_in(tab: BrowserTab) -> List<Text> {
  tab.texts(css(".potter")).map(tag => Text(tag.cut_text(" morning").0))
}

test "a Turkish name in another case is the same potter" {
  set_time_limit(120s)
  tab = sign_each(["Yıldız", "YILDIZ", "İpek", "ipek", "Straße", "STRASSE", "Grès", "Gres"])
  expect tags_in(tab) == ["Gres 1", "Grès 1", "İpek 2", "Straße 2", "Yıldız 2"]
}

test "potters who were saved apart are one, under the spelling of their earliest morning" {
  set_time_limit(120s)

  // The earliest morning isn't the first in storage.
  earlier = [
    entry_of("YILDIZ", 1, short_morning(2, taller)),
    entry_of("Yıldız", 2, short_morning(1, taller)),
  ]
  tab = open_with(earlier, earlier[1].morning)
  expect signer(tab) == "YILDIZ"
  tab.click("Open the book")
  turn_to(tab, "YILDIZ")
  open_noon(tab, 2)
  expect tab.texts(css("bdi")) == ["YILDIZ", "YILDIZ"]
  tab.click("Back to noon")
  tab.store(:local, "morning", saved_text(short_morning(3, taller)))
  sign_as(tab, "Yıldız")
  expect saved_names(tab) == ["Yıldız", "YILDIZ", "YILDIZ"]
}

test "spaces, apostrophes and zero-width characters don't tell potters apart" {
  set_time_limit(120s)
  tab = sign_each([
    "Jo Ann",
    "Jo  Ann",
    "Jo\u{a0}Ann",
    "O'Neil",
    "Ann",
    "Ann\u{200b}",
    "JoAnn",
    "👩‍🎨",
  ])
  expect tags_in(tab) == ["👩‍🎨 1", "Ann 2", "Jo Ann 3", "JoAnn 1", "O'Neil 1"]
  turn_to(tab, "Jo Ann")
  move_morning(tab, 2, "o’neil")
  tab.click("All potters")
  expect tags_in(tab) == ["👩‍🎨 1", "Ann 2", "Jo Ann 2", "JoAnn 1", "O'Neil 2"]
}

test "a zero-width space is refused as an empty name is, in signing and in moving" {
  blank = each("\u{200b}", " \u{200b} ")
  tab = open_with([entry_of("Ann", 1, short_morning(1, taller))], short_morning(2, taller))
  sign_as(tab, blank)
  expect tab.has_text(css(".refusal"), "at least one")
  for button in ["Cancel", "Open the book"] { tab.click(button) }
  turn_to(tab, "Ann")
  move_morning(tab, 1, blank)
  expect tab.has_text(css(".refusal"), "at least one") and saved_names(tab) == ["Ann"]
}

test "an older book opens whole, and its blank potter's morning can be opened and moved" {
  set_time_limit(120s)
  names: List<Name> = ["YILDIZ", "Yıldız", "\u{200b}", "Ann"]
  entries = List.filled_by(4, i => entry_of(names[i], i + 1, short_morning(u32(i), taller)))
  tab = open_book(entries)
  expect tags_in(tab).size == 3 and tags_in(tab)[1..] == ["Ann 1", "YILDIZ 2"]
  expect tab.count(css(".damage")) == 0 and saved_entries(tab) == entries
  turn_to(tab, "YILDIZ")
  expect cards_in(tab) == ["You build taller", "In 6 of 6 families, by 2.0 cm on average."]
  tab.click("All potters")
  tab.click(css("li:first-child .potter"))
  open_noon(tab, 1)
  expect tab.has_text(css(".signature"), "Oct 3,") and tab.count(css(".shelf")) == 3
  for button in ["The potter's page", "Move morning 1", name_field] { tab.click(button) }
  expect tab.texts(role(:option)) == ["Ann", "YILDIZ"]
  tab.click(role(:option, "Ann"))
  tab.click("Move it")
  expect tags_in(tab) == ["Ann 2", "YILDIZ 2"]
}
