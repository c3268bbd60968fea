import test_tabs { css, role }
import ../rules/samples { entry_of, short_morning, taller, todays_noon }
import ./steps { name_field, open_with, signer, turn_to }

with test_tabs

test "part of a name suggests the potters who have it, and a new question starts afresh" {
  earlier = [
    entry_of("Kiln", 1, short_morning(1, taller)),
    entry_of("ash", 2, short_morning(2, taller)),
    entry_of("Milo", 3, short_morning(3, taller)),
  ]
  tab = open_with(earlier, todays_noon())
  tab.click("Sign the book")
  tab.type(name_field, " IL")
  expect tab.texts(role(:option)) == ["Kiln", "Milo"]
  tab.press("escape")
  for button in ["Cancel", "Open the book"] { tab.click(button) }
  turn_to(tab, "Kiln")
  tab.click("Move morning 1")
  tab.press("enter")
  expect tab.has_text(css(".refusal"), "at least one")
  for button in ["Cancel", "Move morning 1"] { tab.click(button) }
  expect tab.value(name_field) == "" and tab.count(css(".refusal")) == 0
}

test "an earlier name can be picked by pointer or by keys, and none is chosen to begin with" {
  earlier = [
    entry_of("Kiln", 1, short_morning(1, taller)),
    entry_of("ash", 2, short_morning(2, taller)),
  ]
  tab = open_with(earlier, todays_noon())
  tab.press_in("Sign the book", "enter")
  expect tab.is_focused(name_field) and tab.value(name_field) == ""
  tab.press("enter")
  expect signer(tab) is none
  if each(true, false) {
    tab.click(name_field)
    expect tab.texts(role(:option)) == ["ash", "Kiln"]
    tab.click(role(:option, "Kiln"))
    tab.click("Sign")
  } else {
    for key in ["down", "down", "enter", "enter"] { tab.press(key) }
  }

  expect signer(tab) == "Kiln" and tab.is_focused(css(".signature"))
}
