// A potter's lasting habits, on their page and as marks on a signed noon.
import test_tabs { css }
import ../helpers { saved_text }
import ../rules/samples {
  entry_of, full_morning, morning_of, short_morning, shorter, steady, taller, todays_noon,
}
import ./steps { cards_in, heading, open_book, open_kiln, open_with, sign_as, turn_to }

with test_tabs

test "after one morning, it's too soon to say" {
  tab = open_kiln([short_morning(1, taller)])
  expect heading(tab) == "Kiln" and tab.is_focused(css("h1"))
  expect cards_in(tab).is_empty() and tab.is_visible("No habit has lasted yet.")
  expect tab.texts(css("#too-soon")) == ["Too soon to say Height: 3 taller"]
  expect tab.texts(css("#not-habits li"))
    == ["Neck", "Bumps", "Belly", "Mouth", "Foot", "Balance"].map(label => "{label}: 3 steady")
  tab.click("All potters")
  expect heading(tab) == "The stall's book"
}

test "six families make a lasting habit, whatever another potter's did" {
  tab = open_book([
    entry_of("Kiln", 1, short_morning(1, taller)),
    entry_of("ash", 2, full_morning(2, shorter)),
    entry_of("Kiln", 3, short_morning(3, taller)),
    entry_of("ash", 4, full_morning(4, 2 * shorter)),
  ])

  turn_to(tab, "Kiln")
  expect cards_in(tab) == ["You build taller", "In 6 of 6 families, by 2.0 cm on average."]
  expect tab.count(css("#too-soon, .none-found")) == 0
  tab.click("All potters")
  turn_to(tab, "ash")
  expect cards_in(tab) == ["You build shorter", "In 10 of 10 families, by 3.0 cm on average."]
}

test "seven taller families are too few against one shorter" {
  third = morning_of(3, [taller, steady, shorter])
  tab = open_kiln([short_morning(1, taller), short_morning(2, taller), third])
  expect cards_in(tab).is_empty()
  expect tab.texts(css("#too-soon li")) == ["Height: 7 taller, 1 shorter, 1 steady"]
}

test "eight are enough, and the card shows how each morning's families went" {
  third = morning_of(3, [taller, taller, shorter])
  tab = open_kiln([short_morning(1, taller), short_morning(2, taller), third])
  expect cards_in(tab) == ["You build taller", "In 8 of 9 families, by 2.0 cm on average."]
  expect tab.texts(css(".by-morning li"))
    == ["Morning 3 2 taller, 1 shorter", "Morning 2 3 taller", "Morning 1 3 taller"]
  expect tab.count(css(".marks .way-up")) == 8
  expect tab.attribute(css(".marks .way-down"), "title") == "Krater: 2.0 cm shorter"
}

test "a noon's card is marked once signing makes its habit last, and not for another potter" {
  (name, marks) = each(("KILN", 1), ("ash", 0))
  tab = open_with([entry_of("Kiln", 1, short_morning(1, taller))], todays_noon())
  expect tab.count(css(".lasting")) == 0
  sign_as(tab, name)
  expect tab.count(css("#habit-height .lasting", text: "Lasting")) == marks
  expect tab.texts(css(".habit h3, .habit p"))
    == ["You build taller", "In 3 of 3 families, by 2.0 cm on average."]
}

test "a third morning keeps the mark with eight taller families to one shorter, but not seven" {
  (moon_jar, marks) = each((steady, 0), (taller, 1))
  earlier = [1, 2].map(day => entry_of("Kiln", day, short_morning(u32(day), taller)))
  tab = open_with(earlier, morning_of(3, [taller, moon_jar, shorter]))
  sign_as(tab, "Kiln")
  expect tab.count(css(".lasting")) == marks
  tab.store(:local, "morning", saved_text(earlier[0].morning))
  expect tab.is_visible("You build taller") and tab.count(css(".lasting")) == marks
}

test "a card that runs against its potter's lasting habit stays, unmarked" {
  earlier = [1, 2, 3].map(day => entry_of("Kiln", day, full_morning(u32(day), shorter)))
  tab = open_with(earlier, todays_noon())
  sign_as(tab, "Kiln")
  expect tab.is_visible("You build taller") and tab.count(css(".lasting")) == 0
  tab.store(:local, "morning", saved_text(earlier[0].morning))
  expect tab.is_visible("You build shorter") and tab.count(css(".lasting")) == 1
}
