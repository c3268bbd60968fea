// A copy is followed from the wheel to its return, however it was shaped.
import test_tabs { BrowserTab, css, wait }
import ./drawing/pot { Glaze }
import ./helpers {
  at_the_wheel, clay_in, drawn_vase, make_copy, open_morning, progress, pull_bump, reshape,
  take_a_look, wheel,
}
import ./rules/antiques { Antique }
import ./rules/clay { lump }
import ./rules/morning { Morning }
import ./rules/samples { morning_after, small_morning, three_pears }
import ./rules/vase { Vase }

with test_tabs

fn serve_two(tab: BrowserTab) {
  for _ in 0..2 {
    take_a_look(tab)
    expect clay_in(tab) == lump
    make_copy(tab, ["left"])
  }
}

// Serves the two customers in between, and returns what the next one shows.
fn next_pear(tab: BrowserTab) -> Vase {
  serve_two(tab)
  take_a_look(tab).vase
}

fn hand_over_and_see_again(tab: BrowserTab) -> Vase {
  make_copy(tab, [])
  next_pear(tab)
}

test "a copy comes back exactly as it left the wheel, even after a reload" {
  tab = open_morning(small_morning())
  take_a_look(tab)
  made = make_copy(tab, ["right", "up", "up", "left", "left", "shift+up"])
  for antique in [Antique.moon, Antique.drum] {
    expect take_a_look(tab).vase == antique.vase()
    expect drawn_vase(tab, ".wheel .body") == lump and tab.is_disabled("Undo")
    make_copy(tab, ["left"])
  }

  tab.reload()
  expect progress(tab) == "10:24 Customer 4 of 5"
  expect take_a_look(tab).vase == made
}

test "copies that were made by pointer come back in turn, and end up on their shelf" {
  set_time_limit(120s)
  tab = at_the_wheel(three_pears())
  reshape(tab, (-66.0, -200.0), (-31.0, -200.0))
  pull_bump(tab)
  first = reshape(tab, (0.0, -322.0), (0.0, -359.0))
  expect hand_over_and_see_again(tab) == first

  tab.click("Trace")
  second = reshape(tab, (23.0, -290.0), (137.0, 0.0))
  make_copy(tab, [])
  serve_two(tab)
  tab.click("Show me")
  expect drawn_vase(tab, ".stand .body") == second
  tab.reload()
  expect take_a_look(tab).vase == second

  tab.finger_down(wheel, 66.0, -145.0)
  tab.finger_move(wheel, 113.0, -145.0)
  tab.finger_up()
  third = make_copy(tab, [])
  shelf = [2, 3, 4].map(place => drawn_vase(tab, "#shelf-pear li:nth-child({place}) .body"))
  expect shelf == [first, second, third]
}

test "a smoothed copy comes back smoothed" {
  tab = at_the_wheel(three_pears())
  rough = pull_bump(tab)
  tab.click("Smooth")
  smoothed = clay_in(tab)
  expect smoothed != rough
  expect hand_over_and_see_again(tab) == smoothed
}

test "a copy comes back without the steps that were undone" {
  tab = at_the_wheel(three_pears())
  kept = pull_bump(tab)
  reshape(tab, (66.0, -250.0), (20.0, -250.0))
  tab.click("Smooth")
  tab.click("Undo")
  tab.press("ctrl+z")
  expect clay_in(tab) == kept
  expect hand_over_and_see_again(tab) == kept
}

test "clay that's all undone can't be handed over, and once it's redone it comes back" {
  tab = at_the_wheel(three_pears())
  made = pull_bump(tab)
  tab.click("Undo")
  expect clay_in(tab) == lump and tab.is_disabled("Hand it over")
  tab.click("Redo")
  expect hand_over_and_see_again(tab) == made
}

test "a copy that's handed over in the middle of a drag comes back as it was at that moment" {
  tab = at_the_wheel(three_pears())
  tab.point_at(wheel, 66.0, -100.0)
  tab.pointer_down()
  tab.point_at(wheel, 121.0, -100.0)
  made = clay_in(tab)
  tab.press_in("Hand it over", "enter")
  tab.pointer_up()

  // It's too late to undo.
  tab.press_in("Start over", "ctrl+z")
  expect drawn_vase(tab, ".sold .body") == made
  wait(2s)
  expect next_pear(tab) == made
}

test "a half-made copy outlasts a reload, with no second look, and comes back" {
  tab = at_the_wheel(three_pears())
  made = pull_bump(tab)
  tab.reload()
  expect not tab.is_visible("Show me")
  expect hand_over_and_see_again(tab) == made
}

test "a copy comes back even if it couldn't be saved" {
  tab = at_the_wheel(three_pears())
  tab.set_storage_full(true)
  made = pull_bump(tab)
  expect hand_over_and_see_again(tab) == made
}

test "neither the glaze nor the customer gives a returning vase away" {
  // The fourth customer brings back the pear in one morning, and a new vase in the other.
  mornings = [small_morning(), Morning(0, [:moon, :drum, :pear, :plum, :moon, :drum])]
  looks = mornings.map(morning => {
    tab = open_morning(morning_after(3, morning, made: lump))
    tab.click("Show me")
    look = (tab.attribute(css(".stand .body"), "fill"), tab.texts(css(".visitor")))
    tab.close()
    look
  })

  expect looks[0] == looks[1]
  expect looks[0].0 == Glaze.delft.body
}
