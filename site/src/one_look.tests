// Each customer gives one look, of three whole seconds.
import random
import test_tabs { BrowserTab, css, open_tab, wait }
import ./helpers {
  clay_in, drawn_vase, make_copy, open_distant_tab, open_morning, pass_saves, saves_of, take_a_look,
  wheel,
}
import ./rules/antiques { Antique }
import ./rules/clay { lump }
import ./rules/samples { small_morning }

with test_tabs

fn has_vase(tab: BrowserTab) -> Bool { tab.count(css(".stand .body")) == 1 }

// The vase is on show now, and gives way to the wheel within a tenth of a second of this time.
fn expect_look_of(tab: BrowserTab, time: Duration) {
  expect has_vase(tab)
  wait(time - 0.1s)
  expect has_vase(tab) and not tab.is_visible(wheel)
  wait(0.2s)
  expect tab.is_visible(wheel) and not has_vase(tab)
}

test "a vase is in the page for three seconds, and neither before nor after" {
  tab = open_morning(small_morning())
  expect tab.count(css(".stage .body")) == 0
  tab.click("Show me")
  wait(2.8s)
  expect drawn_vase(tab, ".stage .body") == Antique.pear.vase()
  wait(0.2s)
  expect drawn_vase(tab, ".stage .body") == lump
  expect tab.is_disabled("Hand it over") and not tab.is_visible("Show me")
}

test "a look waits while its tab is hidden" {
  tab = open_morning(small_morning())
  tab.click("Show me")
  wait(0.5s)
  tab.hide()
  wait(10s)
  tab.show()
  expect_look_of(tab, 2.5s)
}

test "a look waits, with the vase covered, while the player thinks about starting over" {
  tab = open_morning(small_morning())
  tab.click("Show me")
  wait(1s)
  tab.click("Start over")
  expect not has_vase(tab)
  wait(10s)
  if each(true, false) { tab.click("Cancel") } else { tab.press("escape") }
  expect drawn_vase(tab, ".stand .body") == Antique.pear.vase()
  expect_look_of(tab, 2s)
}

test "if the stall is cleared during a look, the next morning's first look is whole" {
  tab = open_morning(small_morning())
  tab.click("Show me")
  wait(1s)
  tab.click("Start over")
  wait(10s)
  for button in ["Clear it", "Open the stall", "Show me"] { tab.click(button) }
  expect_look_of(tab, 3s)
}

// How many milliseconds the bar says are left.
fn left_on_bar(tab: BrowserTab) -> F64 {
  3000.0 * tab.bounding_box(css(".fuse div")).width / tab.bounding_box(css(".fuse")).width
}

test "however a look is interrupted, the clay comes after three seconds of it, as the bar says" {
  set_time_limit(180s)
  var rng = random.new(each(0..6))
  var is_hidden = false, is_asked = false, left = 3s
  tab = open_morning(small_morning())
  tab.set_frame_rate(25)
  tab.click("Show me")
  while left > 0s {
    match rng.below(if is_hidden or is_asked { 2 } else { 3 }) {
      0 => {
        if is_hidden { tab.show() } else { tab.hide() }
        is_hidden = not is_hidden
      }
      1 if not is_hidden => {
        tab.click(if is_asked { "Cancel" } else { "Start over" })
        is_asked = not is_asked
      }
      else => {}
    }

    can_see = not is_hidden and not is_asked
    expect has_vase(tab) == can_see

    // These never add up to within 80 ms of three seconds.
    time = 280ms * (1 + rng.below(if can_see { 3 } else { 20 }))
    wait(time)
    if can_see { left -= time }
    expect tab.is_visible(css(".wheel")) == (left < 0s)
    expect has_vase(tab) == (can_see and left > 0s)
    if left > 0s and not is_hidden { expect (left_on_bar(tab) - F64(left.ms())).abs() < 50.0 }
  }
}

test "the bar burns down for a player who has asked for less motion too" {
  tab = open_morning(small_morning())
  tab.set_frame_rate(25)
  tab.set_reduced_motion(true)
  tab.click("Show me")
  wait(2s)
  expect (left_on_bar(tab) - 1000.0).abs() < 50.0
}

test "after a whole look, a reload opens on fresh clay, and the next customer gives a look" {
  tab = open_morning(small_morning())
  take_a_look(tab)
  tab.reload()
  expect not tab.is_visible("Show me")
  expect clay_in(tab) == lump and tab.is_disabled("Hand it over")
  make_copy(tab, ["right"])
  expect tab.is_visible("Show me")
  tab.reload()
  expect take_a_look(tab).vase == Antique.moon.vase()
}

test "a look that's cut short by a reload or a closed tab is given again in full" {
  var tab = open_morning(small_morning())
  tab.click("Show me")
  wait(each(1s, 2.9s))
  if each(true, false) {
    tab.reload()
  } else {
    tab.close()
    tab = open_tab("/")
  }

  tab.click("Show me")
  expect drawn_vase(tab, ".stand .body") == Antique.pear.vase()
  expect_look_of(tab, 3s)
}

test "of two tabs that wait at Show me, only one gives the look, and it keeps its clay" {
  first = open_morning(small_morning())
  second = open_tab("/")
  take_a_look(first)
  first.press("right")
  made = clay_in(first)
  expect not second.is_visible("Show me")
  expect made != lump and clay_in(second) == made
  first.reload()
  expect clay_in(first) == made
}

type Place = at_show_me | hidden_in_look | asked_in_look | in_look

fn tab_left(place: Place) -> BrowserTab {
  tab = open_morning(small_morning())
  if place == :at_show_me { return tab }

  tab.click("Show me")
  wait(1s)
  if place == :hidden_in_look { tab.hide() }
  if place == :asked_in_look { tab.click("Start over") }
  tab
}

// Does what a player would to see the vase, or to see it out.
fn go_on_from(tab: BrowserTab, place: Place) {
  match place {
    :at_show_me => if tab.is_visible("Show me") { tab.click("Show me") }
    :hidden_in_look => tab.show()
    :asked_in_look => if tab.is_visible("Cancel") { tab.click("Cancel") }
    :in_look => wait(2s)
  }
}

test "wherever a tab was left, awake or asleep, it goes to the wheel after another's look" {
  set_time_limit(180s)
  (place, is_heard) = (each(Place.all), each(true, false))
  other = open_distant_tab(small_morning())
  take_a_look(other)
  if each(false, true) { other.press("right") }
  tab = tab_left(place)
  pass_saves(other, tab, is_heard)
  if is_heard { expect not has_vase(tab) }
  go_on_from(tab, place)
  expect not has_vase(tab) and not tab.is_visible("Show me")
  wait(4s)
  expect clay_in(tab) == clay_in(other)
  expect saves_of(tab) == saves_of(other)
}

test "a tab that slept through a whole visit undoes none of the next one's look, clay or copies" {
  set_time_limit(120s)
  place = each(Place.all)
  other = open_distant_tab(small_morning())
  take_a_look(other)
  make_copy(other, ["left"])
  take_a_look(other)
  if each(false, true) { other.press("right") }
  tab = tab_left(place)
  pass_saves(other, tab, false)
  go_on_from(tab, place)
  expect not has_vase(tab) and not tab.is_visible("Show me")
  wait(4s)
  expect tab.has_text(css(".progress"), "Customer 2 of 5") and clay_in(tab) == clay_in(other)
  expect saves_of(tab) == saves_of(other)
}

test "a tab that slept through a whole visit takes nothing from a look that's still to come" {
  set_time_limit(120s)
  place = each(Place.all)
  other = open_distant_tab(small_morning())
  take_a_look(other)
  make_copy(other, ["left"])
  tab = tab_left(place)
  pass_saves(other, tab, false)
  go_on_from(tab, place)
  expect not has_vase(tab)
  tab.click("Show me")
  expect drawn_vase(tab, ".stand .body") == Antique.moon.vase()
  expect_look_of(tab, 3s)
}

test "two windows that look at once both go to the wheel when the first look is over" {
  first = open_morning(small_morning())
  second = open_morning(small_morning())
  lead = each(0s, 1s)
  first.click("Show me")
  wait(lead)
  second.click("Show me")
  expect_look_of(second, 3s - lead)
  expect first.is_visible(wheel)
}

test "a whole look in a morning that's then cleared doesn't count for the next morning" {
  tab = open_tab("/")
  tab.click("Open the stall")
  take_a_look(tab)
  tab.reload()
  for button in ["Start over", "Clear it", "Open the stall", "Show me"] { tab.click(button) }
  expect_look_of(tab, 3s)
}
