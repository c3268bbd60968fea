// Starting over asks first, unless the morning is in the book.
import test_tabs { open_tab, wait }
import ./book/steps { key_of, open_with }
import ./helpers { at_the_wheel, open_morning, progress, saved_text }
import ./rules/morning { Morning }
import ./rules/samples { entry_of, small_morning, three_pears, todays_noon }

with test_tabs

test "starting over asks first, and cuts short a look that's under way" {
  tab = open_morning(small_morning())
  tab.click("Start over")
  tab.click("Cancel")
  tab.click("Show me")
  tab.click("Start over")
  tab.click("Clear it")
  tab.click("Open the stall")
  wait(5s)
  expect progress(tab) == "8:00 Customer 1 of 12" and tab.is_visible("Show me")
}

test "the question about starting over goes when another tab begins a new morning" {
  first = open_morning(small_morning())
  first.click("Start over")
  second = open_tab("/")
  for button in ["Start over", "Clear it", "Open the stall"] { second.click(button) }
  expect progress(first) == "8:00 Customer 1 of 12" and not first.is_visible("Clear it")
}

test "either tab can clear the stall while there's work on the wheel" {
  tab = at_the_wheel(three_pears())
  tab.press("left")
  clearing = if each(false, true) { open_tab("/") } else { tab }
  for button in ["Start over", "Clear it"] { clearing.click(button) }
  tab.click("Open the stall")
  tab.reload()
  expect tab.is_visible("Show me")
}

test "starting another morning warns if this one has left the book, even unheard" {
  signed = entry_of("Kiln", 1, todays_noon())
  tab = open_with([signed], signed.morning)
  tab.store(:local, key_of(signed), none, is_heard: false)
  tab.click("Start another morning")
  expect tab.is_visible("Clear the stall?")
}

test "a signed noon that has fallen behind doesn't clear the next morning" {
  signed = entry_of("Kiln", 1, todays_noon())
  tab = open_with([signed], signed.morning)
  next = saved_text(Morning.deal(:short, 1))
  tab.store(:local, "morning", next, is_heard: false)
  tab.click("Start another morning")
  expect tab.stored(:local, "morning") == next and tab.is_visible("Show me")
}
