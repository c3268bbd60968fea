// Each customer gives one look, of three whole seconds.
import test_tabs { BrowserTab, css, wait }
import ./helpers { drawn_vase, open_morning, wheel }
import ./rules/antiques { Antique }
import ./rules/morning { Morning }

with test_tabs

const small_morning = Morning(0, [:pear, :moon, :drum, :pear, :moon])

fn has_vase(tab: BrowserTab) -> Bool { tab.count(css(".stand .body")) == 1 }

// The vase is on show now, and gives way to the wheel within a tenth of a second of this time.
fn expect_look_of(tab: BrowserTab, time: Duration) {
  expect has_vase(tab)
  wait(time - 0.1s)
  expect has_vase(tab) and not tab.is_visible(wheel)
  wait(0.2s)
  expect tab.is_visible(wheel) and not has_vase(tab)
}

test "a look waits while its tab is hidden" {
  tab = open_morning(small_morning)
  tab.click("Show me")
  wait(0.5s)
  tab.hide()
  wait(10s)
  tab.show()
  expect_look_of(tab, 2.5s)
}

test "a look waits, with the vase covered, while the player thinks about starting over" {
  tab = open_morning(small_morning)
  tab.click("Show me")
  wait(1s)
  tab.click("Start over")
  expect not has_vase(tab)
  wait(10s)
  if each(true, false) { tab.click("Cancel") } else { tab.press("escape") }
  expect drawn_vase(tab, ".stand .body") == Antique.pear.vase()
  expect_look_of(tab, 2s)
}

test "if the stall is cleared during a look, the next morning's first look is whole" {
  tab = open_morning(small_morning)
  tab.click("Show me")
  wait(1s)
  tab.click("Start over")
  wait(10s)
  for button in ["Clear it", "Open the stall", "Show me"] { tab.click(button) }
  expect_look_of(tab, 3s)
}
