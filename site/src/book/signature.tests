import json
import test_tabs { css, open_tab, role }
import ../helpers { saved_text }
import ../rules/samples {
  entry_of, full_morning, morning_of, short_morning, shorter, steady, taller,
}
import ./steps { key_of, name_field, open_with, saved_entries, saved_names, sign_as, signer }

with test_tabs

fn today() -> Morning { short_morning(9, taller) }

test "a signed morning is kept as it was made, and starting another then asks nothing" {
  tab = open_with([], today())
  sign_as(tab, " Kiln ")
  if each(false, true) { tab.reload() }
  expect tab.texts(css(".signature")) == ["Signed by Kiln on Mar 1, 2027"]
  expect not tab.is_visible("Sign the book")
  tab.click("Start another morning")
  expect tab.is_visible("Open the stall")
  expect saved_entries(tab).map(entry => entry.morning) == [today()]
}

test "a name that's empty, blank or too long is refused, with the reason" {
  tab = open_with([], today())
  for (typed, reason) in [
    ("", "at least one"), ("   ", "at least one"), ("abcdefghijklmnopqrstu", "at most 20"),
  ] {
    sign_as(tab, typed)
    expect tab.has_text(css(".refusal"), reason) and saved_entries(tab).is_empty()
    tab.click("Cancel")
  }

  tab.click("Sign the book")
  expect tab.count(css(".refusal")) == 0
}

test "a name joins a potter who differs only in case, and is otherwise shown as it was typed" {
  (typed, shown) = each(("GRÈS", "Grès"), ("Gres", "Gres"), ("<b>x</b>", "<b>x</b>"))
  tab = open_with([entry_of("Grès", 1, short_morning(1, taller))], today())
  sign_as(tab, typed)
  expect signer(tab) == shown and saved_names(tab) == ["Grès", shown]
}

test "an earlier name can be picked by pointer or by keys, and none is chosen to begin with" {
  earlier = [
    entry_of("Kiln", 1, short_morning(1, taller)),
    entry_of("ash", 2, short_morning(2, taller)),
  ]
  tab = open_with(earlier, today())
  tab.press_in("Sign the book", "enter")
  expect tab.is_focused(name_field) and tab.value(name_field) == ""
  tab.press("enter")
  expect signer(tab) is none
  if each(true, false) {
    tab.click(name_field)
    expect tab.texts(role(:option)) == ["ash", "Kiln"]
    tab.click(role(:option, "Kiln"))
    tab.click("Sign")
  } else {
    for key in ["down", "down", "enter", "enter"] { tab.press(key) }
  }

  expect signer(tab) == "Kiln" and tab.is_focused(css(".signature"))
}

test "another tab at the same noon hears who signed, and stops asking" {
  first = open_with([], today())
  second = open_tab("/")
  second.click("Sign the book")
  sign_as(first, "Kiln")
  expect signer(second) == "Kiln" and not second.is_visible(name_field)
}

test "a tab that hasn't heard of a signature can't sign that morning again" {
  tab = open_with([], today())
  signed = entry_of("Kiln", 1, today())
  tab.store(:local, key_of(signed), json.encode(signed), is_heard: false)
  sign_as(tab, "ash")
  expect signer(tab) == "Kiln" and saved_entries(tab) == [signed]
}

test "signing keeps a morning that this tab hasn't heard of, and takes its potter's spelling" {
  tab = open_with([], today())
  unheard = entry_of("Kiln", 1, short_morning(1, taller))
  tab.store(:local, key_of(unheard), json.encode(unheard), is_heard: false)
  sign_as(tab, "KILN")
  expect saved_names(tab) == ["Kiln", "Kiln"]
}

test "with the browser's storage full, the morning stays unsigned until there's room" {
  earlier = entry_of("Kiln", 1, short_morning(1, taller))
  tab = open_with([earlier], today())
  tab.set_storage_full(true)
  sign_as(tab, "Kiln")
  expect tab.has_text(css(".refusal"), "couldn't save")
  tab.click("Cancel")
  expect signer(tab) is none and saved_entries(tab) == [earlier]
  tab.click("Start another morning")
  expect tab.is_visible("Clear the stall?")
  tab.click("Cancel")
  tab.set_storage_full(false)
  sign_as(tab, "Kiln")
  expect signer(tab) == "Kiln"
}

test "a noon's card is marked once signing makes its habit last, and not for another potter" {
  (name, marks) = each(("KILN", 1), ("ash", 0))
  tab = open_with([entry_of("Kiln", 1, short_morning(1, taller))], today())
  expect tab.count(css(".lasting")) == 0
  sign_as(tab, name)
  expect tab.count(css("#habit-height .lasting", text: "Lasting")) == marks
  expect tab.texts(css(".habit h3, .habit p"))
    == ["You build taller", "In 3 of 3 families, by 2.0 cm on average."]
}

test "a third morning keeps the mark with eight taller families to one shorter, but not seven" {
  (moon_jar, marks) = each((steady, 0), (taller, 1))
  earlier = [1, 2].map(day => entry_of("Kiln", day, short_morning(u32(day), taller)))
  tab = open_with(earlier, morning_of(3, [taller, moon_jar, shorter]))
  sign_as(tab, "Kiln")
  expect tab.count(css(".lasting")) == marks
  tab.store(:local, "morning", saved_text(earlier[0].morning))
  expect tab.is_visible("You build taller") and tab.count(css(".lasting")) == marks
}

test "a card that runs against its potter's lasting habit stays, unmarked" {
  earlier = [1, 2, 3].map(day => entry_of("Kiln", day, full_morning(u32(day), shorter)))
  tab = open_with(earlier, today())
  sign_as(tab, "Kiln")
  expect tab.is_visible("You build taller") and tab.count(css(".lasting")) == 0
  tab.store(:local, "morning", saved_text(earlier[0].morning))
  expect tab.is_visible("You build shorter") and tab.count(css(".lasting")) == 1
}
