// A customer whose vase was missed is sent away, and comes back.
import test_tabs { BrowserTab, css, open_tab, wait }
import ./book/steps { open_noon, sign_as, turn_to }
import ./helpers {
  Sight, at_the_wheel, clay_in, customer_in, drag, make_copy, open_distant_tab, open_morning,
  pass_saves, progress, saved_text, saves_of, sight_of, take_a_look, text_of, wheel,
}
import ./rules/antiques { Antique }
import ./rules/clay { lump }
import ./rules/samples { morning_after, thistle_first, three_pears }
import ./rules/vase { Vase, cylinder }

with test_tabs

const missed_it = "I missed it"

fn is_back(tab: BrowserTab) -> Bool { tab.has_text(css(".speech"), "I'm back") }

data Sale { customer: Text, is_back: Bool, seen: Sight, made: Vase }

// Each copy differs from the others.
fn serve(tab: BrowserTab, count: Size) -> List<Sale> {
  List.filled_by(count, i => {
    Sale {
      customer: customer_in(tab),
      is_back: is_back(tab),
      seen: take_a_look(tab),
      made: make_copy(
        tab,
        List.filled(i / 4 + 1, ["left", "right", "shift+up", "shift+down"][i % 4]),
      ),
    }
  })
}

// The parade has these sales in order, and each shelf has its own with their glazes and customers.
fn expect_noon_of(tab: BrowserTab, sales: [Sale]) {
  expect tab.has_text(css(".secret"), "6 of the 12 vases") and tab.count(css(".parade .pot")) == 12
  for turn, sale in sales { expect sight_of(tab, "#parade-{turn}") == sale.seen }
  expect tab.count(css(".shelf")) == 3 and tab.count(css(".shelf li")) == 12
  for family in ["pear", "moon", "krater"] {
    for place in 1..=3 {
      made = "#shelf-{family} li:nth-child({place + 1})"
      vase = sight_of(tab, made).vase
      turn = sales.find_where(sale => sale.made == vase) else panic("nobody was given that")
      expect sight_of(tab, "#shelf-{family} li:nth-child({place})") == sales[turn].seen
      expect text_of(tab, "{made} small")
        == "{8 + turn / 3}:{(turn % 3 * 20).zero_pad(2)} for {sales[turn].customer}"
    }
  }
}

fn expect_kwame_to_be_first(tab: BrowserTab) {
  expect customer_in(tab) == "Kwame" and tab.is_visible("Ready to look?")
  expect progress(tab) == "8:00 Customer 1 of 12"
}

test "another customer steps up at the same time, with a whole look and fresh clay" {
  tab = at_the_wheel(thistle_first())
  if each(false, true) {
    for key in ["left", "ctrl+z"] { tab.press(key) }
  }

  tab.click(missed_it)
  expect_kwame_to_be_first(tab)
  expect take_a_look(tab).vase == Antique.pear.vase()
  expect clay_in(tab) == lump and tab.is_disabled("Redo") and not tab.is_visible(missed_it)
}

test "the customer comes back once, with the same vase and glaze, and noon counts it once" {
  set_time_limit(120s)
  tab = open_morning(thistle_first())
  thistle = take_a_look(tab)
  tab.click(missed_it)
  sales = serve(tab, 12)
  [back] = sales.filter(sale => sale.is_back) else panic("just one customer comes back")
  expect back.customer == "Odile"
    and back.seen == thistle
    and thistle.vase == Antique.thistle.vase()
  expect Set.of(sales.map(sale => sale.customer)).size == 12
  expect_noon_of(tab, sales)
  expect tab.texts(css(".strays figcaption")) == ["Thistle", "Decanter", "Plum vase"]
  expect sight_of(tab, ".strays figure:first-of-type").vase == back.made
}

test "the last customer but one comes back last, with the same copy of the player's" {
  tab = open_morning(morning_after(10, thistle_first()))
  krater = take_a_look(tab)
  tab.click(missed_it)
  sales = serve(tab, 2)
  expect sales.map(sale => (sale.customer, sale.is_back)) == [("Idris", false), ("Greta", true)]
  expect sales[1].seen == krater and krater.vase == cylinder(2007, 500)
}

test "the button is only at the wheel, and works only on untouched clay, by keyboard too" {
  tab = open_morning(thistle_first())
  expect not tab.is_visible(missed_it)
  tab.click("Show me")
  expect not tab.is_visible(missed_it)
  wait(3s)
  drag(tab, (66.0, -145.0), (120.0, -145.0))
  expect tab.is_disabled(missed_it)
  tab.click("Undo")
  tab.press_in("Redo", "tab")
  expect tab.is_focused(missed_it)
  tab.press(each("enter", "space"))
  expect_kwame_to_be_first(tab)
  expect tab.is_focused("Show me")
}

test "a double click doesn't start the next customer's look" {
  tab = at_the_wheel(thistle_first())
  tab.resize(390, 800)
  tab.double_click(missed_it)
  expect_kwame_to_be_first(tab)
}

test "a reload keeps the new customer, the used chance and the return, until a new morning" {
  tab = at_the_wheel(thistle_first())
  tab.click(missed_it)
  tab.reload()
  expect_kwame_to_be_first(tab)
  always(() => not tab.is_visible(missed_it), () => { _ = serve(tab, 2) })
  tab.reload()
  expect customer_in(tab) == "Odile"
    and is_back(tab)
    and take_a_look(tab).vase == Antique.thistle.vase()
  tab.reload()
  expect clay_in(tab) == lump and not tab.is_visible(missed_it)
  for button in ["Start over", "Clear it", "Open the stall"] { tab.click(button) }
  take_a_look(tab)
  expect not tab.is_disabled(missed_it)
}

test "the last customer can't come back, and is served as usual" {
  tab = at_the_wheel(morning_after(11, thistle_first()))
  tab.click(missed_it)
  expect tab.has_text(css(".speech"), "I can't come back")
  expect clay_in(tab) == lump and not tab.is_visible("Show me") and not tab.is_disabled(missed_it)
  expect tab.stored(:local, "morning") == saved_text(morning_after(11, thistle_first()))
  make_copy(tab, ["left"])
  expect tab.is_visible("You've been copying yourself.")
}

test "a customer's refusal stands until a reload or their thanks, and can be had again" {
  refusal = "I'm sorry, I can't come back today."
  tab = at_the_wheel(morning_after(11, thistle_first(seed: 1)))
  tab.click(missed_it)
  expect text_of(tab, ".speech") == refusal
  tab.press("shift+up")
  expect text_of(tab, ".speech") == refusal
  tab.reload()
  expect tab.is_visible(wheel)
  expect text_of(tab, ".speech") == "I'm taking up juggling. Could you make one just like it?"
  for button in ["Undo", missed_it] { tab.click(button) }
  expect text_of(tab, ".speech") == refusal
  tab.press("left")
  tab.click("Hand it over")
  expect text_of(tab, ".speech") == "Splendid. Keep the change."
}

test "after a customer who can't come back, the next can still be sent away" {
  tab = open_morning(three_pears())
  take_a_look(tab)
  tab.click(missed_it)
  expect tab.has_text(css(".speech"), "I can't come back")
  make_copy(tab, ["left"])
  expect tab.has_text(css(".speech"), "mantelpiece")
  take_a_look(tab)
  tab.click(missed_it)
  expect customer_in(tab) == "Mei"
}

test "a customer is sent away and comes back even if that couldn't be saved" {
  tab = open_morning(thistle_first())
  tab.set_storage_full(true)
  take_a_look(tab)
  tab.click(missed_it)
  expect serve(tab, 3).map(sale => sale.customer) == ["Kwame", "Mei", "Odile"]
}

test "noon and the book show a morning as it was served, with the glazes that were seen" {
  set_time_limit(120s)
  var morning = thistle_first()
  expect morning.send_away()
  tab = open_morning(morning)
  sales = serve(tab, 12)
  expect sales[..4].map(sale => sale.customer) == ["Kwame", "Mei", "Odile", "Anselm"]
  expect sales.filter(sale => sale.is_back) == [sales[2]]
  expect_noon_of(tab, sales)

  sign_as(tab, "Kiln")
  tab.click("Start another morning")
  tab.reload()
  for button in ["Open the book", "Open it"] { tab.click(button) }
  turn_to(tab, "Kiln")
  open_noon(tab, 1)
  expect_noon_of(tab, sales)
}

test "another tab follows to the new customer, and has no second chance" {
  first = at_the_wheel(thistle_first())
  second = open_tab("/")
  first.click(missed_it)
  for tab in [first, second] { expect_kwame_to_be_first(tab) }
  take_a_look(first)
  expect clay_in(second) == lump and not second.is_visible(missed_it)
}

type Ending = miss | undo_and_miss | hand_over

test "a tab that hasn't heard can't send a second customer away, or serve the one who left" {
  set_time_limit(120s)
  tab = at_the_wheel(thistle_first())
  other = open_distant_tab(none)
  pass_saves(tab, other, true)
  other.click(missed_it)
  pass_saves(other, tab, false)
  ending = each(Ending.all)
  if ending != :miss { tab.press("left") }
  if ending == :undo_and_miss { tab.click("Undo") }
  tab.click(if ending == :hand_over { "Hand it over" } else { missed_it })
  for either in [tab, other] { expect_kwame_to_be_first(either) }
  expect tab.stored(:local, "morning") == other.stored(:local, "morning")
}

test "a tab that hasn't heard of another's clay or copy catches up, and sends nobody away" {
  set_time_limit(120s)
  tab = at_the_wheel(thistle_first())
  other = open_distant_tab(none)
  pass_saves(tab, other, true)
  other.press("left")
  if each(false, true) {
    make_copy(other, [])
    take_a_look(other)
  }

  pass_saves(other, tab, false)
  tab.click(missed_it)
  expect customer_in(tab) == customer_in(other) and clay_in(tab) == clay_in(other)
  expect saves_of(tab) == saves_of(other)
}
