// Which names are allowed, and which are one potter, in signing and in moving.
import test_tabs { BrowserTab, css }
import ../helpers { saved_text }
import ../rules/samples { entry_of, short_morning, taller, todays_noon }
import ./steps {
  move_morning, open_book, open_with, potters_in, remove_morning, saved_entries, saved_names,
  sign_as, signer, tags_in, turn_to,
}

with test_tabs

// Signs a short morning under each name in turn, and opens the book.
fn sign_each(names: [Str]) -> BrowserTab {
  tab = open_with([], none)
  for seed, name in names {
    tab.store(:local, "morning", saved_text(short_morning(u32(seed), taller)))
    sign_as(tab, name)
  }

  tab.click("Open the book")
  tab
}

test "a name that's empty, blank or too long is refused, with the reason" {
  tab = open_with([], todays_noon())
  for (typed, reason) in [
    ("", "at least one"), ("   ", "at least one"), ("abcdefghijklmnopqrstu", "at most 20"),
  ] {
    sign_as(tab, typed)
    expect tab.has_text(css(".refusal"), reason) and saved_entries(tab).is_empty()
    tab.click("Cancel")
  }

  tab.click("Sign the book")
  expect tab.count(css(".refusal")) == 0
}

test "a name joins a potter who differs only in case, and is otherwise shown as it was typed" {
  (typed, shown) = each(("GRÈS", "Grès"), ("Gres", "Gres"), ("<b>x</b>", "<b>x</b>"))
  tab = open_with([entry_of("Grès", 1, short_morning(1, taller))], todays_noon())
  sign_as(tab, typed)
  expect signer(tab) == shown and saved_names(tab) == ["Grès", shown]
}

test "a Turkish name in another case is the same potter" {
  set_time_limit(120s)
  tab = sign_each(["Yıldız", "YILDIZ", "İpek", "ipek", "Straße", "STRASSE", "Grès", "Gres"])
  expect tags_in(tab) == ["Gres 1", "Grès 1", "İpek 2", "Straße 2", "Yıldız 2"]
}

test "spaces, apostrophes and zero-width characters don't tell potters apart" {
  set_time_limit(120s)
  tab = sign_each([
    "Jo Ann",
    "Jo  Ann",
    "Jo\u{a0}Ann",
    "O'Neil",
    "Ann",
    "Ann\u{200b}",
    "JoAnn",
    "👩‍🎨",
  ])
  expect tags_in(tab) == ["👩‍🎨 1", "Ann 2", "Jo Ann 3", "JoAnn 1", "O'Neil 1"]
  turn_to(tab, "Jo Ann")
  move_morning(tab, 2, "o’neil")
  tab.click("All potters")
  expect tags_in(tab) == ["👩‍🎨 1", "Ann 2", "Jo Ann 2", "JoAnn 1", "O'Neil 2"]
}

test "a zero-width space is refused as an empty name is, in signing and in moving" {
  blank = each("\u{200b}", " \u{200b} ")
  tab = open_with([entry_of("Ann", 1, short_morning(1, taller))], short_morning(2, taller))
  sign_as(tab, blank)
  expect tab.has_text(css(".refusal"), "at least one")
  for button in ["Cancel", "Open the book"] { tab.click(button) }
  turn_to(tab, "Ann")
  move_morning(tab, 1, blank)
  expect tab.has_text(css(".refusal"), "at least one") and saved_names(tab) == ["Ann"]
}

test "a moved morning takes the spelling of its potter's earliest, and keeps it once that's removed" {
  tab = open_book([
    entry_of("ash", 1, short_morning(1, taller)),
    entry_of("Kiln", 2, short_morning(2, taller)),
  ])
  turn_to(tab, "ash")
  move_morning(tab, 1, " KILN ")
  expect potters_in(tab) == ["Kiln 2 mornings · 28.3 cm"]
  turn_to(tab, "Kiln")
  remove_morning(tab, 2)
  move_morning(tab, 1, "kiln")
  expect saved_names(tab) == ["Kiln"] and tab.count(css("dialog")) == 0
}
