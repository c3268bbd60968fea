// The clay outlasts its tab. It and the look count only for the vase that was shown, even when the
// morning's own saves are lost.
import test_tabs { BrowserTab, css, open_tab, wait }
import ./helpers {
  at_the_wheel, clay_in, drawn_vase, make_copy, open_distant_tab, open_morning, pull_bump, reshape,
  saved_text, saves_of, take_a_look, wheel,
}
import ./rules/clay { lump }
import ./rules/morning { Morning }
import ./rules/samples { morning_after, pear_first, thistle_first, three_pears }
import ./rules/vase { Vase, cylinder }

with test_tabs

test "the look, the clay and the morning are saved in the words that other versions read" {
  tab = at_the_wheel(thistle_first(seed: 1))
  tab.click("I missed it")
  take_a_look(tab)
  tab.press("shift+up")
  [("draft", some(draft)), ("last_look", some(look)), ("morning", some(morning))] =
    saves_of(tab) else panic("there are three saves")
  expect look == `{"visit":{"seed":1,"turn":1,"morning_id":"1-2647204123"}}`
  expect draft.starts_with(
    `{"draft":{"seed":1,"turn":1,"morning_id":"1-2647204123","clay":{"height":3000,`
  )
  expect morning.ends_with(`"copies":[],"miss":{"left_at":0,"back_at":2}},"is_older_save":false}`)
}

type Work = pull | trace | knob | keys | smooth | undo | redo

test "whatever was last done to the clay is there in the next tab to be opened" {
  set_time_limit(120s)
  var tab = at_the_wheel(three_pears())
  for work in Work.all {
    match work {
      :pull => pull_bump(tab)
      :trace => {
        tab.click("Trace")
        reshape(tab, (30.0, -290.0), (50.0, -200.0))
      }
      :knob => reshape(tab, (0.0, -322.0), (0.0, -359.0))
      :keys => tab.press("left")
      :smooth => tab.click("Smooth")
      :undo => for key in ["left", "left", "ctrl+z"] { tab.press(key) }
      :redo => for key in ["left", "ctrl+z", "ctrl+shift+z"] { tab.press(key) }
    }

    left = clay_in(tab)
    tab.close()
    tab = open_tab("/")
    expect tab.is_visible(wheel) and clay_in(tab) == left
  }
}

test "a second tab that isn't touched leaves the first one's clay alone" {
  first = at_the_wheel(three_pears())
  second = open_tab("/")
  made = pull_bump(first)
  expect clay_in(second) == made
  first.reload()
  expect first.is_visible(wheel) and clay_in(first) == made
}

test "clay that was left on the wheel isn't offered to another customer, or in another morning" {
  tab = at_the_wheel(three_pears())
  make_copy(tab, ["left"])
  tab.reload()
  expect tab.is_visible("Show me")
  tab.store(:local, "morning", saved_text(Morning(7, [:gourd, :plum, :drum, :gourd, :plum])))
  tab.reload()
  take_a_look(tab)
  expect clay_in(tab) == lump
}

// Storage that's nearly full has no room for a longer morning, but still takes the look and the
// clay, which replace others of their size. So a reload finds those, and an earlier morning.
fn reload_at(tab: BrowserTab, last_saved: Str) {
  tab.store(:local, "morning", last_saved, is_heard: false)
  tab.reload()
}

test "after a reload has gone back a customer, I missed it brings a whole look and fresh clay" {
  tab = open_morning(morning_after(4, pear_first()))
  take_a_look(tab)
  make_copy(tab, ["left"])
  take_a_look(tab)
  tab.press("right")
  reload_at(tab, saved_text(morning_after(4, pear_first())))
  expect tab.has_text(css(".progress"), "Customer 5 of 12")
  take_a_look(tab)
  tab.click("I missed it")
  expect tab.is_visible("Ready to look?")
  tab.click("Show me")
  wait(2.9s)
  expect drawn_vase(tab, ".stand .body") == morning_after(4, pear_first()).copies[1]
  wait(0.1s)
  expect clay_in(tab) == lump and tab.is_disabled("Hand it over")
}

// The ways that one morning might have gone: how far, with which copies, and who was sent away.
fn histories() -> List<Morning> {
  var found = List<Morning>()
  for radius in [500, 600] {
    for missed_at in [none, some(2), some(4)] {
      var morning = pear_first()
      for turn in 0..=5 {
        if missed_at == turn { expect morning.send_away() }
        if turn >= 4 { found.push(morning) }
        _ = morning.hand_over(turn, cylinder(2000 + turn, radius))
      }
    }
  }

  found
}

// Who is at the stall, and with which vase.
fn request_in(morning: Morning) -> (Size, Vase) {
  (morning.arrival_at(morning.turn()), morning.shown_at(morning.turn()))
}

test "however else the morning goes, a look and its clay count only for that customer and vase" {
  set_time_limit(180s)
  lost = each(histories())
  tab = open_morning(lost)
  take_a_look(tab)
  tab.press("right")
  made = clay_in(tab)
  for other in histories().filter(it => request_in(it) != request_in(lost)) {
    tab.store(:local, "morning", saved_text(other))
    expect tab.is_visible("Ready to look?")
  }

  reload_at(tab, saved_text(lost))
  expect tab.is_visible(wheel) and clay_in(tab) == made
}

test "I missed it still works when a tab that's ahead, and unsaved, has saved its own look" {
  tab = open_morning(morning_after(4, pear_first()))
  take_a_look(tab)
  ahead = open_distant_tab(morning_after(5, pear_first()))
  take_a_look(ahead)
  tab.store(:local, "last_look", ahead.stored(:local, "last_look"))
  tab.click("I missed it")
  expect tab.is_visible("Ready to look?")
}
