import test_tabs { BrowserTab, css, open_tab, role, wait }
import ../helpers { drawn_vase, make_copy, open_morning, saved_text, sight_of, take_a_look }
import ../rules/antiques { Antique }
import ../rules/clay { lump }
import ../rules/queue { Length }
import ../rules/samples { morning_after, small_morning, thistle_first, three_pears }
import ../rules/vase { Vase, cylinder }

with test_tabs

// Every copy is a cylinder, so its figures are easy to work out. In millimeters, the originals are:
//   pear    300 tall, mouth 112, foot 100, belly 200, 1 bump
//   moon    240 tall, mouth 124, foot 104, belly 268, 1 bump
//   pagoda  380 tall, mouth  80, foot 124, belly 201, 3 bumps
fn open_cylinder_noon() -> BrowserTab {
  var morning = Morning(0, [:pear, :moon, :drum, :pagoda, :pear, :plum, :moon, :pagoda])
  sizes = [(320, 70), (250, 90), (200, 30), (370, 40), (340, 57), (210, 30), (300, 72), (380, 30)]
  for turn, size in sizes {
    _ = morning.hand_over(turn, cylinder(size.0 * 10, size.1 * 10))
  }

  open_morning(morning)
}

// Every copy is perfect.
fn flawless_morning(length: Length, seed: u32) -> Morning {
  var morning = Morning.deal(length, seed)
  for turn in 0..length.customers() { _ = morning.hand_over(turn, morning.shown_at(turn)) }

  morning
}

fn open_flawless_noon() -> BrowserTab { open_morning(flawless_morning(:full, 1)) }

test "each shelf has a family in order, with each copy's parent dashed over it" {
  tab = open_cylinder_noon()
  expect tab.has_text(css(".secret"), "3 of the 8 vases")
  expect tab.texts(css(".shelf h3"))
    == ["The pear family", "The moon jar family", "The pagoda family"]
  expect tab.texts(css("#shelf-moon small")) == ["Original", "8:30 for Kwame", "11:00 for Inés"]
  expect drawn_vase(tab, "#shelf-moon li:nth-child(1) .body") == Antique.moon.vase()
  expect drawn_vase(tab, "#shelf-moon li:nth-child(2) .body") == cylinder(2500, 900)
  expect drawn_vase(tab, "#shelf-moon li:nth-child(3) .parent") == cylinder(2500, 900)
  expect drawn_vase(tab, "#shelf-moon li:nth-child(3) .body") == cylinder(3000, 720)
  expect tab.texts(css(".strays figcaption")) == ["Hourglass", "Plum vase"]
  expect drawn_vase(tab, ".strays figure:first-of-type .body") == cylinder(2000, 300)
  expect drawn_vase(tab, ".strays figure:first-of-type .parent") == Antique.drum.vase()
}

test "a vase on a shelf has the glaze that it was shown in" {
  tab = open_cylinder_noon()
  expect tab.attribute(css("#shelf-moon li:nth-child(2) .body"), "fill")
    == tab.attribute(css("#parade-6 .body"), "fill")
}

test "the parade has what was shown, and an arrow to each return" {
  tab = open_cylinder_noon()
  expect drawn_vase(tab, "#parade-3 .body") == Antique.pagoda.vase()
  expect drawn_vase(tab, "#parade-4 .body") == cylinder(3200, 700)
  expect tab.count(css(".arrow")) == 3

  // The moon jar's goes from the second vase, at 320, to the seventh, at 1920.
  arrow = tab.attribute(css(".arrow:nth-of-type(2)"), "d") else ""
  expect arrow.starts_with("M 360 -430 ") and arrow.contains(" 1880 -430 ")
}

test "each family's arrows have a color, and only the first and twelfth vases share a glaze" {
  tab = open_morning(morning_after(12, thistle_first(seed: 1)))
  colors = List.filled_by(6, i => tab.attribute(css(".arrow:nth-of-type({i + 1})"), "stroke"))
  expect colors == ["#f2957f", "#f2957f", "#7fcfd0", "#7fcfd0", "#ffd977", "#ffd977"]
  glazes = List.filled_by(12, turn => sight_of(tab, "#parade-{turn}").glaze)
  expect glazes[0] == "#2f5d9e" and glazes[11] == "#2f5d9e" and Set.of(glazes).size == 11
}

test "the parade has room for the arrow to a vase that came back late" {
  morning = Morning(0, Antique.all.list() + [:gourd, :amphora])
  tab = open_morning(morning_after(14, morning, made: lump))
  top = tab.bounding_box(css(".parade svg")).y
  expect tab.bounding_boxes(css(".parade .arrow")).map(arrow => arrow.y >= top) == [true, true]
}

test "the shelves give the strongest habit's measure, until another is chosen" {
  tab = open_cylinder_noon()
  expect tab.texts(css("#shelf-pear .verdict")) == ["Belly: 8.6 cm narrower"]
  tab.click(role(:tab, "Mouth"))
  expect tab.texts(css("#shelf-moon b")) == ["12.4 cm", "18.0 cm", "14.4 cm"]
  expect tab.texts(css(".verdict"))
    == ["Mouth: held steady", "Mouth: 2.0 cm wider", "Mouth: 2.0 cm narrower"]
  expect tab.attribute(css("#shelf-moon li:nth-child(3) .calipers"), "d")
    == "M -72 -300 m 0 -10 v 20 m 0 -10 H 72 m 0 -10 v 20"
  tab.click(role(:tab, "Bumps"))
  expect tab.texts(css("#shelf-pagoda b")) == ["3 bumps", "0 bumps", "0 bumps"]
}

test "only a drift that most families share is called a habit" {
  tab = open_cylinder_noon()
  expect tab.texts(css("#habit-height h3, #habit-height p"))
    == ["You build taller", "In 2 of 3 families, by 5.0 cm on average."]
  expect tab.texts(css("#habit-height li"))
    == ["Pear 4.0 cm taller", "Moon jar 6.0 cm taller", "Pagoda steady"]
  expect tab.texts(css("#habit-bumps h3, #habit-bumps p"))
    == ["You smooth bumps away", "In 3 of 3 families, with 5 bumps lost in all."]
  expect tab.count(css("#habit-mouth")) == 0
  expect tab.texts(css(".no-habits li")) == ["Mouth: 1 wider, 1 narrower, 1 steady"]
}

test "a habit's bars are in proportion, and point the way that it runs" {
  tab = open_cylinder_noon()
  bar = css("#habit-height li:nth-child(1) .bar")
  expect tab.attribute(bar, "x2") == "66"
  expect tab.attribute(css("#habit-bumps li:nth-child(3) .bar"), "x2") == "-100"
}

test "a habit leads to its measure on the shelves" {
  tab = open_cylinder_noon()
  tab.click(css("#habit-height button"))
  expect tab.texts(css("#shelf-pear b")) == ["30.0 cm", "32.0 cm", "34.0 cm"]
  expect tab.bounding_box(css("#shelves")).y.abs() < 100.0
}

test "a flawless memory has no habits" {
  tab = open_flawless_noon()
  expect tab.count(css(".habit")) == 0 and tab.has_text(css(".none-found"), "No habit")
  expect tab.texts(css(".no-habits li"))[0] == "Neck: 5 steady"
  expect tab.texts(css(".trend")) == ["The families stayed about as different as they began."]
}

test "the ideal is the average of the last copies, and each generation has its spread" {
  tab = open_cylinder_noon()
  expect drawn_vase(tab, ".ideal .body") == cylinder(3400, 530)
  expect tab.has_text(css(".ideal"), "34.0 cm tall, and its nearest relative is the trumpet.")
  expect tab.texts(css(".spread"))[1..] == ["Copy 1 5.5 cm", "Copy 2 4.1 cm"]
}

test "the legend names each outline in its own color" {
  tab = open_cylinder_noon()
  expect tab.texts(css(".legend b")) == ["Pear", "Moon jar", "Pagoda"]
  expect drawn_vase(tab, ".overlay .line:last-child") == cylinder(3800, 300)
  expect tab.attribute(css(".overlay .line:last-child"), "stroke") == "#b07d12"
  expect tab.attribute(css(".legend b:last-child"), "style") == "color: rgb(176, 125, 18);"
}

test "the replay runs through the generations, until one is chosen" {
  tab = open_cylinder_noon()
  pear = ".overlay path:nth-child(2)"
  expect drawn_vase(tab, pear) == cylinder(3400, 570)
  tab.click("Watch them drift")
  expect drawn_vase(tab, pear) == Antique.pear.vase()
  wait(1.5s)
  expect drawn_vase(tab, pear) == cylinder(3200, 700)
  tab.click(css(".spread", showing: "Originals"))
  wait(5s)
  expect drawn_vase(tab, pear) == Antique.pear.vase()
}

test "the postcard has the ideal and the habits" {
  tab = open_cylinder_noon()
  tab.click("Save a postcard")
  picture = tab.downloads()[0].text()
  expect picture.contains(tab.attribute(css(".ideal .body"), "d") else panic("it has an outline"))
  expect picture.contains("You build taller") and not picture.contains("mouths")
}

test "a full morning's shelves fit a small phone" {
  tab = open_flawless_noon()
  tab.resize(340, 640)
  expect not tab.overflows_horizontally(css("html, .shelf, .tag"))
}

test "in a whole morning, the vases that noon calls the player's own really were" {
  set_time_limit(120s)
  tab = open_tab("/")
  tab.click("Open the stall")
  var made = List<Vase>()
  var returns = 0
  for turn in 0..12 {
    if made.find(take_a_look(tab).vase) is some(earlier) {
      expect turn - earlier >= 3
      returns += 1
    }

    made.push(make_copy(tab, List.filled(turn, "up") + ["right"]))
  }

  expect returns == 6 and tab.has_text(css(".secret"), "6 of the 12 vases")
  expect tab.count(css(".shelf")) == 3 and tab.count(css(".shelf li")) == 12
  tab.click("Start another morning")
  tab.click("Clear it")
  expect tab.is_visible("Open the stall")
}

test "the smallest morning that's accepted has a whole noon" {
  tab = open_morning(morning_after(5, small_morning(), made: cylinder(3000, 500)))
  expect tab.texts(css(".secret"))[0].starts_with("2 of the 5 vases")
  expect tab.texts(css(".trend")) == ["In your hands, the families drew 100% closer together."]
}

test "the trend runs to the last copies, even if one family is longer than another" {
  var morning = three_pears()
  for turn in 0..6 { _ = morning.hand_over(turn, morning.shown_at(turn)) }
  _ = morning.hand_over(6, Antique.moon.vase())

  expect open_morning(morning).texts(css(".trend"))
    == ["In your hands, the families drew 100% closer together."]
}

test "a tab that slept at noon wakes up to a shorter morning that another has finished" {
  tab = open_flawless_noon()
  tab.store(:local, "morning", saved_text(flawless_morning(:short, 2)))
  expect tab.count(css(".shelf")) == 3
  expect tab.has_text(css(".spread[aria-pressed=true]"), "Copy 3")
}

// Opens the shelves at the necks, after a morning in which each copy of this antique was `made`.
fn open_necks(antique: Antique, made: Vase) -> BrowserTab {
  var morning = Morning(0, [antique, :moon, :pear, antique, :moon])
  for turn in 0..5 {
    _ = morning.hand_over(turn, if turn % 3 == 0 { made } else { morning.shown_at(turn) })
  }

  tab = open_morning(morning)
  tab.click(role(:tab, "Neck"))
  tab
}

test "an hourglass whose upper lobe has become its belly keeps its neck" {
  var made = Antique.drum.vase()
  for ring in 18..=22 { made.radii[ring] += 100 }

  tab = open_necks(:drum, made)
  expect tab.texts(css("#shelf-drum b")) == ["7.0 cm", "7.0 cm", "7.0 cm"]
  expect tab.texts(css("#shelf-drum .verdict")) == ["Neck: held steady"]

  // It's 280 mm tall, so ring 9 is at 105 mm and ring 15 at 175 mm.
  expect tab.attribute(css("#shelf-drum li:nth-child(3) .calipers"), "d")
    == "M 66.2 -105 h 18 m -9 0 V -175 m -9 0 h 18"
  tab.click(role(:tab, "Belly"))
  expect tab.texts(css("#shelf-drum b")) == ["19.8 cm", "20.6 cm", "20.6 cm"]
}

test "a bead on a krater's foot doesn't turn its stem into a neck" {
  var made = Antique.krater.vase()
  made.radii[1] = 740

  tab = open_necks(:krater, made)
  expect tab.texts(css("#shelf-krater b")) == ["0.0 cm", "0.0 cm", "0.0 cm"]
  tab.click(role(:tab, "Bumps"))
  expect tab.texts(css("#shelf-krater b")) == ["1 bump", "2 bumps", "2 bumps"]
}
