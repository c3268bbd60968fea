// A morning goes into the book once, even if it's played to more than one ending.
import test_tabs { BrowserTab, css, open_tab, wait }
import ../helpers { make_copy, open_morning, take_a_look, wheel }
import ../rules/clay { lump }
import ../rules/morning { Morning }
import ../rules/vase { Vase }
import ./steps { saved_entries, saved_names, sign_as, signer, turn_to }

with test_tabs

// Each copy is what six presses of Shift+↑ make.
fn morning_after(served: Int) -> Morning {
  var morning = Morning(0, [
    :thistle, :pear, :moon, :krater, :decanter, :pear, :moon, :krater, :pear, :moon, :krater, :plum,
  ])

  for turn in 0..served { _ = morning.hand_over(turn, Vase { ..lump, height: 3500 }) }
  morning
}

fn saved_mornings(tab: BrowserTab) -> List<Morning> {
  saved_entries(tab).map(entry => entry.morning)
}

// Serves the last customer with storage full, makes room, and signs.
fn sign_unsaved_noon(tab: BrowserTab) {
  tab.set_storage_full(true)
  make_copy(tab, List.filled(6, "shift+up"))
  tab.set_storage_full(false)
  sign_as(tab, "Ann")
}

// Goes as far as the page allows toward signing another ending.
fn try_to_sign_again(tab: BrowserTab, name: Str) {
  while tab.is_visible(css(".stall")) {
    if tab.is_visible("Show me") { tab.click("Show me") }
    wait(3s)
    if tab.is_visible(wheel) { make_copy(tab, ["right"]) }
  }

  if tab.is_visible("Sign the book") { sign_as(tab, name) }
}

test "a noon that's signed after storage was full outlasts a reload, and counts once" {
  set_time_limit(120s)
  tab = open_morning(morning_after(11))
  take_a_look(tab)
  sign_unsaved_noon(tab)
  tab.reload()
  expect signer(tab) == "Ann" and tab.count(css(".parade .pot")) == 12
  expect saved_mornings(tab) == [morning_after(12)]
  tab.click("Open the book")
  turn_to(tab, "Ann")
  expect tab.has_text(css(".summary"), "of 3 families")
  expect tab.is_visible("No habit has lasted yet.")

  for button in ["Back to noon", "Start another morning", "Open the stall"] { tab.click(button) }
  try_to_sign_again(tab, "Ann")
  expect saved_names(tab) == ["Ann", "Ann"]
}

test "a tab that was left at the last customer's wheel can't sign another ending" {
  set_time_limit(120s)
  first = open_morning(morning_after(11))
  take_a_look(first)
  second = open_tab("/")
  expect second.is_visible(wheel)
  sign_unsaved_noon(first)
  try_to_sign_again(second, each("Ann", "Bo"))
  expect saved_names(first) == ["Ann"] and saved_mornings(first) == [morning_after(12)]
}
