// Every habit is followed from shapes that plainly have it to the words that the player reads.
import test_tabs { BrowserTab, css, role }
import ../helpers { open_morning }
import ../rules/antiques { Antique }
import ../rules/morning { Morning }
import ../rules/vase { Vase, cylinder }

with test_tabs

// In millimeters:
//            neck  bumps  height  belly  mouth  foot  balance
//   amphora    93      1     370    213    104    88      49%
//   plum       41      1     330    218     60   116      51%
//   grand     117      2     400    300    180   130      55%
//   slight      0      0     240     70     48    70      45%
fn grand() -> Vase {
  var vase = cylinder(4000, 650)
  vase.radii[4] = 700
  for ring in 12..=16 { vase.radii[ring] = 1500 }
  for ring in 17..=24 { vase.radii[ring] = 900 }
  vase
}

fn slight() -> Vase {
  var vase = cylinder(2400, 350)
  for ring in 13..=24 { vase.radii[ring] = 240 }
  vase
}

fn open_ending_with(last_amphora: Vase, last_plum: Vase) -> BrowserTab {
  var morning = Morning(0, [:amphora, :plum, :drum, :amphora, :plum])
  for turn in 0..3 { _ = morning.hand_over(turn, morning.shown_at(turn)) }
  _ = morning.hand_over(3, last_amphora)
  _ = morning.hand_over(4, last_plum)
  open_morning(morning)
}

// Each row has a measure, its headline, and the changes in the amphora and the plum vase.
fn expect_habits(tab: BrowserTab, rows: [(Measure, Str, Str, Str)]) {
  tab.click("Save a postcard")
  postcard = tab.downloads()[0].text()
  expect rows.map(row => row.0) == Measure.all
  for (measure, headline, amphora, plum) in rows {
    expect tab.texts(css("#habit-{measure.name} :is(h3, li)"))
      == [headline, "Amphora {amphora}", "Plum vase {plum}"]
    expect postcard.contains(">{headline}<")
    tab.click(role(:tab, measure.label))
    expect tab.texts(css(".verdict")) == ["{measure.label}: {amphora}", "{measure.label}: {plum}"]
  }
}

test "a player who adds to every measure is told so on the cards, the shelves and the postcard" {
  tab = open_ending_with(grand(), grand())
  expect_habits(tab, [
    (:neck, "You lengthen necks", "2.4 cm longer", "7.6 cm longer"),
    (:bumps, "You add bumps", "1 bump gained", "1 bump gained"),
    (:height, "You build taller", "3.0 cm taller", "7.0 cm taller"),
    (:belly, "You fatten bellies", "8.7 cm wider", "8.2 cm wider"),
    (:mouth, "You widen mouths", "7.6 cm wider", "12.0 cm wider"),
    (:foot, "You broaden feet", "4.2 cm wider", "1.4 cm wider"),
    (:balance, "You lift the weight", "6 points higher", "4 points higher"),
  ])
  expect tab.texts(css("#shelf-plum b")) == ["51%", "51%", "55%"]
}

test "a player who takes from every measure is told the opposite" {
  tab = open_ending_with(slight(), slight())
  expect_habits(tab, [
    (:neck, "You shorten necks", "9.3 cm shorter", "4.1 cm shorter"),
    (:bumps, "You smooth bumps away", "1 bump lost", "1 bump lost"),
    (:height, "You build shorter", "13.0 cm shorter", "9.0 cm shorter"),
    (:belly, "You slim bellies", "14.3 cm narrower", "14.8 cm narrower"),
    (:mouth, "You narrow mouths", "5.6 cm narrower", "1.2 cm narrower"),
    (:foot, "You narrow feet", "1.8 cm narrower", "4.6 cm narrower"),
    (:balance, "You let the weight sink", "4 points lower", "6 points lower"),
  ])
  expect tab.texts(css("#habit-balance p")) == ["In 2 of 2 families, by 5 points on average."]
}

test "a drift in just half of the families is no habit, and is tallied the way that it ran" {
  tab = open_ending_with(grand(), Antique.plum.vase())
  expect tab.count(css(".habit")) == 0
  expect tab.texts(css(".no-habits li")) == [
    "Neck: 1 longer, 1 steady", "Bumps: 1 gained, 1 steady", "Height: 1 taller, 1 steady",
    "Belly: 1 wider, 1 steady", "Mouth: 1 wider, 1 steady", "Foot: 1 wider, 1 steady",
    "Balance: 1 higher, 1 steady",
  ]
}

test "the shelves say what each measure is, and state its threshold" {
  tab = open_ending_with(grand(), slight())
  rows = [
    (
      "Neck",
      "above a lobe or the belly, that's at most three fifths as wide as the belly. A lobe is a bump that's wider than that, and at least an eighth of the way up.",
      "2.0 cm",
    ),
    ("Height", "From the foot to the lip.", "1.5 cm"),
    ("Belly", "leaving out the foot and rim.", "1.0 cm"),
    ("Mouth", "The width at the lip.", "1.0 cm"),
    ("Foot", "The width at the bottom.", "1.0 cm"),
    ("Balance", "would balance.", "3 points"),
  ]

  for (label, meaning, threshold) in rows {
    tab.click(role(:tab, label))
    expect tab.has_text(
      css(".definition"),
      "{meaning} A change of under {threshold} counts as steady.",
    )
  }
}
