// The morning is saved after each customer, and all tabs share it.
import json
import test_tabs { BrowserTab, open_tab }
import ./helpers { make_copy, open_morning, open_saved, progress, saved_text, take_a_look }
import ./rules/antiques { Antique }
import ./rules/clay { lump }
import ./rules/morning { Morning }
import ./rules/samples { morning_after, small_morning }

with test_tabs

test "a copy is kept if the page is reloaded during the thanks" {
  tab = open_morning(small_morning())
  take_a_look(tab)
  tab.press("left")
  tab.click("Hand it over")
  tab.reload()
  expect progress(tab) == "8:48 Customer 2 of 5"
}

test "when two tabs work for one customer, the slower moves on to the next" {
  first = open_morning(small_morning())
  second = open_tab("/")
  take_a_look(first)
  second.press("right")
  make_copy(first, ["left"])
  expect progress(second) == "8:48 Customer 2 of 5"
  expect take_a_look(second).vase == Antique.moon.vase()
}

test "a copy isn't added to a new morning that this tab hasn't heard of yet" {
  tab = open_morning(small_morning())
  take_a_look(tab)
  other = saved_text(Morning(7, [:gourd, :plum, :drum, :gourd, :plum]))
  tab.store(:local, "morning", other, is_heard: false)
  make_copy(tab, ["left"])
  expect tab.stored(:local, "morning") == other
  expect take_a_look(tab).vase == Antique.gourd.vase()
}

test "a copy that another tab has handed over is kept, even if this tab hasn't heard of it" {
  tab = open_morning(small_morning())
  take_a_look(tab)
  ahead = morning_after(1, small_morning(), made: Antique.gourd.vase())
  tab.store(:local, "morning", saved_text(ahead), is_heard: false)
  make_copy(tab, ["left"])
  expect tab.stored(:local, "morning") == saved_text(ahead)
  expect take_a_look(tab).vase == Antique.moon.vase()
}

test "a tab that slept on the first screen joins the morning that another has begun" {
  tab = open_tab("/")
  var begun = Morning(7, [:gourd, :plum, :drum, :gourd, :plum])
  _ = begun.hand_over(0, Antique.krater.vase())
  tab.store(:local, "morning", saved_text(begun), is_heard: false)
  tab.click("Open the stall")
  expect progress(tab) == "8:48 Customer 2 of 5"
}

type Save = open | hand_over | clear | clear_at_noon

// Returns a tab that's one click from saving, and the button to click.
fn about_to(save: Save) -> (BrowserTab, Text) {
  match save {
    :open => (open_tab("/"), "Open the stall")
    :hand_over => {
      tab = open_morning(small_morning())
      take_a_look(tab)
      tab.press("left")
      (tab, "Hand it over")
    }
    :clear => {
      tab = open_morning(small_morning())
      tab.click("Start over")
      (tab, "Clear it")
    }
    :clear_at_noon => {
      tab = open_morning(morning_after(5, small_morning(), made: Antique.krater.vase()))
      tab.click("Start another morning")
      (tab, "Clear it")
    }
  }
}

test "nothing that a tab saves replaces a copy that it hasn't heard of" {
  set_time_limit(180s)
  (tab, button) = about_to(each(Save.all))
  (served, seed) = (each(1, 4), u32(each(0, 7)))
  unheard =
    saved_text(morning_after(served, small_morning(seed: seed), made: Antique.krater.vase()))
  tab.store(:local, "morning", unheard, is_heard: false)
  tab.click(button)
  expect tab.stored(:local, "morning") == unheard
  expect tab.is_visible("Show me")
}

test "the morning goes on when nothing more can be saved" {
  tab = open_morning(small_morning())
  tab.set_storage_full(true)
  for _ in 0..2 {
    take_a_look(tab)
    make_copy(tab, ["left"])
  }

  expect progress(tab) == "9:36 Customer 3 of 5"
  for button in ["Start over", "Clear it", "Open the stall"] { tab.click(button) }
  expect progress(tab) == "8:00 Customer 1 of 12"
}

test "a damaged save leads to the first screen" {
  expect open_saved(`{"morning":{"seed":`).is_visible("Open the stall")
}

test "a finished morning with one family or none leads to the first screen, and is set aside" {
  lineages: List<Antique> = [:pear, :moon, :drum, :pear]
  customers = each(4, 2, 0)
  (queue, copies) =
    (json.encode(lineages[..customers].list()), json.encode(List.filled(customers, lump)))
  text = "\{\"morning\":\{\"seed\":0,\"lineages\":{queue},\"copies\":{copies}}}"
  tab = open_saved(text)
  tab.click("Open the stall")
  expect progress(tab) == "8:00 Customer 1 of 12"
  expect tab.stored(:local, "morning.unread") == text
}
