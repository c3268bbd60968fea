// The way through a morning. Each rule has its tests in a file of its own name.
import test_tabs { css, open_tab, wait }
import ./helpers { make_copy, open_morning, progress, take_a_look, text_of }
import ./rules/samples { small_morning }

with test_tabs

test "a morning is as long as was chosen" {
  tab = open_tab("/")
  tab.click(css("button", showing: "A full morning"))
  tab.click("Open the stall")
  expect progress(tab) == "8:00 Customer 1 of 24"
}

test "a customer asks, says thanks, and makes way for the next" {
  tab = open_morning(small_morning())
  expect tab.texts(css(".speech"))
    == ["My sister has her eye on this one. Could you make one just like it?"]
  take_a_look(tab)
  tab.press("left")
  tab.double_click("Hand it over")
  expect tab.is_visible("Oh, that's the very one!") and progress(tab) == "8:00 Customer 1 of 5"
  wait(2s)
  expect tab.has_text(css(".speech"), "mantelpiece") and progress(tab) == "8:48 Customer 2 of 5"
}

test "README.md's example: twelve tall copies make a habit, and one vase that's remembered" {
  set_time_limit(120s)
  tab = open_tab("/")
  tab.click("Open the stall")
  for _ in 0..12 {
    take_a_look(tab)
    make_copy(tab, List.filled(11, "shift+up"))
  }

  expect text_of(tab, ".secret").starts_with("6 of the 12 vases that you were shown were your own.")
  expect text_of(tab, "#habit-height h3") == "You build taller"
  expect text_of(tab, "#habit-height p").starts_with("In 3 of 3 families,")
  expect text_of(tab, ".trend") == "In your hands, the families drew 100% closer together."
  expect text_of(tab, ".ideal figcaption")
    == "It's 40.0 cm tall, and its nearest relative is the pagoda."
}

test "random clicks, keys and reloads break nothing" {
  set_time_limit(120s)
  open_morning(small_morning()).run_random_steps(60)
}
