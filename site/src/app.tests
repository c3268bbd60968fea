// The way through a morning. Each rule has its tests in a file of its own name.
import test_tabs { css, open_tab, wait }
import ./helpers { open_morning, progress, take_a_look }
import ./rules/samples { small_morning }

with test_tabs

test "a morning is as long as was chosen" {
  tab = open_tab("/")
  tab.click(css("button", showing: "A full morning"))
  tab.click("Open the stall")
  expect progress(tab) == "8:00 Customer 1 of 24"
}

test "a customer asks, says thanks, and makes way for the next" {
  tab = open_morning(small_morning())
  expect tab.texts(css(".speech"))
    == ["My sister has her eye on this one. Could you make one just like it?"]
  take_a_look(tab)
  tab.press("left")
  tab.double_click("Hand it over")
  expect tab.is_visible("Oh, that's the very one!") and progress(tab) == "8:00 Customer 1 of 5"
  wait(2s)
  expect tab.has_text(css(".speech"), "mantelpiece") and progress(tab) == "8:48 Customer 2 of 5"
}

test "random clicks, keys and reloads break nothing" {
  set_time_limit(120s)
  open_morning(small_morning()).run_random_steps(60)
}
