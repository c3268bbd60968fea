// A morning goes into the book once, even if it's played to more than one ending.
import json
import test_tabs { BrowserTab, css, open_tab, wait }
import ../helpers { make_copy, open_distant_tab, open_morning, saved_text, take_a_look, wheel }
import ../rules/morning { Morning }
import ../rules/samples { all_tall, entry_of, other_ending, todays_noon }
import ./steps {
  key_of, open_with, remove_morning, saved_entries, saved_names, sign_as, signer, turn_to,
}

with test_tabs

fn saved_mornings(tab: BrowserTab) -> List<Morning> {
  saved_entries(tab).map(entry => entry.morning)
}

// Serves the last customer with storage full, makes room, and signs.
fn sign_unsaved_noon(tab: BrowserTab) {
  tab.set_storage_full(true)
  make_copy(tab, List.filled(6, "shift+up"))
  tab.set_storage_full(false)
  sign_as(tab, "Ann")
}

// Goes as far as the page allows toward signing another ending.
fn try_to_sign_again(tab: BrowserTab, name: Str) {
  while tab.is_visible(css(".stall")) {
    if tab.is_visible("Show me") { tab.click("Show me") }
    wait(3s)
    if tab.is_visible(wheel) { make_copy(tab, ["right"]) }
  }

  if tab.is_visible("Sign the book") { sign_as(tab, name) }
}

test "a noon that's signed after storage was full outlasts a reload, and counts once" {
  set_time_limit(120s)
  tab = open_morning(all_tall(11))
  take_a_look(tab)
  sign_unsaved_noon(tab)
  tab.reload()
  expect signer(tab) == "Ann" and tab.count(css(".parade .pot")) == 12
  expect saved_mornings(tab) == [all_tall(12)]
  tab.click("Open the book")
  turn_to(tab, "Ann")
  expect tab.has_text(css(".summary"), "of 3 families")
  expect tab.is_visible("No habit has lasted yet.")

  for button in ["Back to noon", "Start another morning", "Open the stall"] { tab.click(button) }
  try_to_sign_again(tab, "Ann")
  expect saved_names(tab) == ["Ann", "Ann"]
}

test "a tab that was left at the last customer's wheel can't sign another ending" {
  set_time_limit(120s)
  first = open_morning(all_tall(11))
  take_a_look(first)
  second = open_tab("/")
  expect second.is_visible(wheel)
  sign_unsaved_noon(first)
  try_to_sign_again(second, each("Ann", "Bo"))
  expect saved_names(first) == ["Ann"] and saved_mornings(first) == [all_tall(12)]
}

type News = heard | unheard | found_on_reload

test "wherever a tab has got to in a signed morning, it ends at that noon and adds nothing" {
  set_time_limit(180s)
  signed = entry_of("Ann", 1, other_ending())
  tab = open_morning(all_tall(each(10, 11, 12)))
  news = each(News.all)
  tab.store(:local, key_of(signed), json.encode(signed), is_heard: news == :heard)
  if news == :found_on_reload { tab.reload() }
  try_to_sign_again(tab, "Bo")
  expect saved_entries(tab) == [signed] and signer(tab) == "Ann"
  expect tab.stored(:local, "morning")
    == json.fill(`{"morning":?,"is_older_save":false}`, signed.morning)
}

test "of two endings that are signed before either tab hears of the other, one stays" {
  first = open_morning(all_tall(12))
  second = open_distant_tab(other_ending())
  sign_as(first, "Ann")
  wait(each(0ms, 2ms))
  sign_as(second, "Bo")
  (anns, bos) = (saved_entries(first)[0], saved_entries(second)[0])
  first.store(:local, key_of(bos), json.encode(bos))
  second.store(:local, key_of(anns), json.encode(anns))

  // In one browser, an entry that either tab has taken out is gone for both.
  expect saved_entries(first).count(entry => saved_entries(second).has(entry)) == 1
}

test "a signed noon opens even if its own save is still behind, and there's no room to mend it" {
  tab = open_morning(all_tall(11))
  tab.set_storage_full(true)
  signed = entry_of("Ann", 1, all_tall(12))
  tab.store(:local, key_of(signed), json.encode(signed), is_heard: false)
  tab.reload()
  expect signer(tab) == "Ann"
}

test "a noon that was signed after storage was full is still there once it has left the book" {
  tab = open_morning(all_tall(11))
  take_a_look(tab)
  sign_unsaved_noon(tab)
  tab.click("Open the book")
  turn_to(tab, "Ann")
  remove_morning(tab, 1)
  tab.reload()
  sign_as(tab, "Bo")
  expect saved_names(tab) == ["Bo"] and saved_mornings(tab) == [all_tall(12)]
}

test "a tab that hasn't heard that an ending has left the book doesn't bring it back" {
  removed = entry_of("Ann", 1, all_tall(12))
  tab = open_with([removed], removed.morning)
  tab.store(:local, key_of(removed), none, is_heard: false)
  tab.store(:local, "morning", saved_text(other_ending()))
  expect tab.stored(:local, "morning") == saved_text(other_ending())
  expect tab.is_visible("Sign the book")
}

test "a tab that hasn't heard of a signature can't sign that morning again" {
  tab = open_with([], todays_noon())
  signed = entry_of("Kiln", 1, todays_noon())
  tab.store(:local, key_of(signed), json.encode(signed), is_heard: false)
  sign_as(tab, "ash")
  expect signer(tab) == "Kiln" and saved_entries(tab) == [signed]
}
