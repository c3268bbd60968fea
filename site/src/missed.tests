// A customer whose vase was missed is sent away, and comes back.
import test_tabs { BrowserTab, css, wait }
import ./book/steps { open_noon, sign_as, turn_to }
import ./helpers { drawn_vase, make_copy, open_morning }
import ./rules/morning { Morning }
import ./rules/vase { Vase, cylinder }

with test_tabs

// The customers arrive as Odile, Kwame, Mei, Anselm, Priya and so on.
fn morning_after(served: Int) -> Morning {
  var morning = Morning(0, [
    :thistle, :pear, :moon, :krater, :decanter, :pear, :moon, :krater, :pear, :moon, :krater, :plum,
  ])

  for turn in 0..served { _ = morning.hand_over(turn, cylinder(2000 + turn, 500)) }
  morning
}

fn text_of(tab: BrowserTab, selector: Str) -> Text { tab.texts(css(selector)).join("") }
fn customer_in(tab: BrowserTab) -> Text { text_of(tab, ".visitor .eyebrow") }
fn is_back(tab: BrowserTab) -> Bool { tab.has_text(css(".speech"), "I'm back") }

data Sight { vase: Vase, glaze: Text? }

fn sight_of(tab: BrowserTab, place: Str) -> Sight {
  Sight {
    vase: drawn_vase(tab, "{place} .body"),
    glaze: tab.attribute(css("{place} .body"), "fill"),
  }
}

// Takes a look, which has to last three whole seconds.
fn look(tab: BrowserTab) -> ignorable Sight {
  tab.click("Show me")
  wait(2.9s)
  seen = sight_of(tab, ".stand")
  wait(0.1s)
  seen
}

data Visit { customer: Text, is_back: Bool, seen: Sight, made: Vase }

// Each copy differs from the others.
fn serve(tab: BrowserTab, count: Size) -> List<Visit> {
  List.filled_by(count, i => {
    Visit {
      customer: customer_in(tab),
      is_back: is_back(tab),
      seen: look(tab),
      made: make_copy(
        tab,
        List.filled(i / 4 + 1, ["left", "right", "shift+up", "shift+down"][i % 4]),
      ),
    }
  })
}

// The parade has these visits in order, and each shelf has its own with their glazes and customers.
fn expect_noon_of(tab: BrowserTab, visits: [Visit]) {
  expect tab.has_text(css(".secret"), "6 of the 12 vases") and tab.count(css(".parade .pot")) == 12
  for turn, visit in visits { expect sight_of(tab, "#parade-{turn}") == visit.seen }
  expect tab.count(css(".shelf")) == 3 and tab.count(css(".shelf li")) == 12
  for family in ["pear", "moon", "krater"] {
    for place in 1..=3 {
      made = "#shelf-{family} li:nth-child({place + 1})"
      vase = sight_of(tab, made).vase
      turn = visits.find_where(visit => visit.made == vase) else panic("nobody was given that")
      expect sight_of(tab, "#shelf-{family} li:nth-child({place})") == visits[turn].seen
      expect text_of(tab, "{made} small")
        == "{8 + turn / 3}:{(turn % 3 * 20).zero_pad(2)} for {visits[turn].customer}"
    }
  }
}

test "noon and the book show a morning as it was served, with the glazes that were seen" {
  set_time_limit(120s)
  var morning = morning_after(0)
  expect morning.send_away()
  tab = open_morning(morning)
  visits = serve(tab, 12)
  expect visits[..4].map(visit => visit.customer) == ["Kwame", "Mei", "Odile", "Anselm"]
  expect visits.filter(visit => visit.is_back) == [visits[2]]
  expect_noon_of(tab, visits)

  sign_as(tab, "Kiln")
  tab.click("Start another morning")
  tab.reload()
  for button in ["Open the book", "Open it"] { tab.click(button) }
  turn_to(tab, "Kiln")
  open_noon(tab, 1)
  expect_noon_of(tab, visits)
}
