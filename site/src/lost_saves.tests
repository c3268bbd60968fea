// The clay on the wheel is for the vase that was shown, even when the morning's saves are lost.
import test_tabs { BrowserTab, css, wait }
import ./helpers { clay_in, drawn_vase, make_copy, open_morning, saved_text, take_a_look }
import ./rules/clay { lump }
import ./rules/morning { Morning }
import ./rules/vase { cylinder }

with test_tabs

fn morning_after(served: Int) -> Morning {
  var morning = Morning(0, [
    :pear, :moon, :krater, :thistle, :pear, :krater, :moon, :decanter, :pear, :krater, :moon, :plum,
  ])

  for turn in 0..served { _ = morning.hand_over(turn, cylinder(2000 + turn, 500)) }
  morning
}

// Storage that's nearly full has no room for a longer morning, but still takes the look and the
// clay, which replace others of their size. So a reload finds those, and an earlier morning.
fn reload_at(tab: BrowserTab, last_saved: Str) {
  tab.store(:local, "morning", last_saved, is_heard: false)
  tab.reload()
}

test "after a reload has gone back a customer, I missed it brings a whole look and fresh clay" {
  tab = open_morning(morning_after(4))
  take_a_look(tab)
  make_copy(tab, ["left"])
  take_a_look(tab)
  tab.press("right")
  reload_at(tab, saved_text(morning_after(4)))
  expect tab.has_text(css(".progress"), "Customer 5 of 12")
  take_a_look(tab)
  tab.click("I missed it")
  expect tab.is_visible("Ready to look?")
  tab.click("Show me")
  wait(2.9s)
  expect drawn_vase(tab, ".stand .body") == morning_after(4).copies[1]
  wait(0.1s)
  expect clay_in(tab) == lump and tab.is_disabled("Hand it over")
}
