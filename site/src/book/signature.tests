import json
import test_tabs { css, open_tab }
import ../rules/samples { entry_of, short_morning, taller, todays_noon }
import ./steps { key_of, name_field, open_with, saved_entries, saved_names, sign_as, signer }

with test_tabs

test "a signed morning is kept as it was made, and starting another then asks nothing" {
  tab = open_with([], todays_noon())
  sign_as(tab, " Kiln ")
  if each(false, true) { tab.reload() }
  expect tab.texts(css(".signature")) == ["Signed by Kiln on Mar 1, 2027"]
  expect not tab.is_visible("Sign the book")
  tab.click("Start another morning")
  expect tab.is_visible("Open the stall")
  expect saved_entries(tab).map(entry => entry.morning) == [todays_noon()]
}

test "another tab at the same noon hears who signed, and stops asking" {
  first = open_with([], todays_noon())
  second = open_tab("/")
  second.click("Sign the book")
  sign_as(first, "Kiln")
  expect signer(second) == "Kiln" and not second.is_visible(name_field)
}

test "signing keeps a morning that this tab hasn't heard of, and takes its potter's spelling" {
  tab = open_with([], todays_noon())
  unheard = entry_of("Kiln", 1, short_morning(1, taller))
  tab.store(:local, key_of(unheard), json.encode(unheard), is_heard: false)
  sign_as(tab, "KILN")
  expect saved_names(tab) == ["Kiln", "Kiln"]
}

test "with the browser's storage full, the morning stays unsigned until there's room" {
  earlier = entry_of("Kiln", 1, short_morning(1, taller))
  tab = open_with([earlier], todays_noon())
  tab.set_storage_full(true)
  sign_as(tab, "Kiln")
  expect tab.has_text(css(".refusal"), "couldn't save")
  tab.click("Cancel")
  expect signer(tab) is none and saved_entries(tab) == [earlier]
  tab.click("Start another morning")
  expect tab.is_visible("Clear the stall?")
  tab.click("Cancel")
  tab.set_storage_full(false)
  sign_as(tab, "Kiln")
  expect signer(tab) == "Kiln"
}
