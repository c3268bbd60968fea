import ./antiques { Antique }
import ./vase { cylinder }

fn measured(vase: Vase) -> List<Int> { Measure.all.map(measure => measure.of(vase)) }

test "a cylinder has no neck or bumps, and balances at its middle" {
  expect measured(cylinder(2404, 603)) == [0, 0, 2400, 1210, 1210, 1210, 50]
}

test "a bottle whose rings are a centimeter apart" {
  var bottle = cylinder(2400, 200)
  for ring, radius in [500, 800, 1000, 800, 601, 600] { bottle.radii[ring] = radius }

  // Its neck runs from ring 5 to the lip, and its balance is 65,254 / 7,751 / 24.
  expect measured(bottle) == [1900, 1, 2400, 2000, 400, 1000, 35]
}

test "a bump has to stand four millimeters proud on both sides" {
  var vase = cylinder(2400, 600)
  vase.radii[4] = 639
  vase.radii[10] = 640
  vase.radii[23] = 900
  vase.radii[24] = 861
  expect bumps_of(vase) == [10]
}

// The most times that the wall can be followed 4 mm out and then 4 mm in, by any choice of rings.
fn most_swells(vase: Vase) -> Int {
  // The most that are over by each ring.
  var most = [0; 25]
  for end in 0..25 {
    for crest in 0..end {
      most[end] = max(most[end], most[crest])
      for start in 0..crest {
        if vase.radii[crest] - 40 >= max(vase.radii[start], vase.radii[end]) {
          most[end] = max(most[end], most[start] + 1)
        }
      }
    }
  }

  most[24]
}

test "the bumps agree with a search of every choice of rings" (vase: Vase, ripples: [u8; 25]) {
  expect bumps_of(vase).size == most_swells(vase)

  // These swells are all within a few millimeters of counting.
  var rippled = cylinder(2400, 600)
  for ring, ripple in ripples { rippled.radii[ring] += 10 * Int(ripple % 8) }
  expect bumps_of(rippled).size == most_swells(rippled)
}

test "a vase with no bump has its belly at the widest ring of its lower body" {
  var cone = cylinder(2400, 200)
  for ring in 0..25 { cone.radii[ring] = 1000 - 25 * ring }

  // The body begins at ring 3, and ring 18 is the first that's under three fifths as wide.
  expect measured(cone) == [600, 0, 2400, 1850, 800, 2000, 43]
}

test "the antiques have the bumps that one can see" {
  expect Antique.all.map(antique => bumps_of(antique.vase()).size)
    == [1, 2, 2, 1, 1, 1, 1, 3, 1, 2, 1, 1]
}

test "the antiques' figures" {
  expect Antique.all.map(antique => measured(antique.vase())) == [
    [930, 1, 3700, 2130, 1040, 880, 49],
    [1130, 2, 3400, 2080, 480, 1000, 39],
    [2190, 2, 3500, 2360, 420, 1120, 34],
    [400, 1, 2400, 2680, 1240, 1040, 48],
    [410, 1, 3300, 2180, 600, 1160, 51],
    [600, 1, 3600, 1320, 2080, 1440, 52],
    [0, 1, 2500, 2140, 2760, 1360, 59],
    [1270, 3, 3800, 2010, 800, 1240, 40],
    [1280, 1, 2200, 2660, 1080, 2240, 35],
    [700, 2, 2800, 1980, 1280, 1400, 49],
    [1380, 1, 3000, 2000, 1120, 1000, 40],
    [650, 1, 2600, 1960, 1760, 1160, 49],
  ]
}

test "a flared lip isn't taken for the belly" {
  expect Measure.belly.of(Antique.trumpet.vase()) == 1320
}

test "a bottle that's given a flat base keeps its belly and its neck" {
  var bottle = Antique.bottle.vase()
  for ring in 0..4 { bottle.radii[ring] = 1160 }

  expect (Measure.belly.of(bottle), Measure.neck.of(bottle)) == (2360, 2190)
}

test "a trumpet's belly isn't found at its rim, or at its foot once it's been flattened" {
  var rolled = Antique.trumpet.vase()
  rolled.radii[24] = 800
  var flattened = Antique.trumpet.vase()
  for ring in 3..=13 { flattened.radii[ring] = 400 }

  expect (Measure.belly.of(rolled), Measure.belly.of(flattened)) == (1320, 800)
}

test "a copy that has only its foot and rim wrong has a steady belly" (
  antique: Antique,
  other: Vase,
) {
  var made = antique.vase()
  for ring in 22..25 { made.radii[ring] = other.radii[ring] }

  // The foot is straight or flared. One that swelled and turned back in would be a low belly.
  for ring, radius in other.radii[..3].sorted().reversed() { made.radii[ring] = radius }

  change = Measure.belly.of(made) - Measure.belly.of(antique.vase())
  expect change.abs() < Measure.belly.least_change
}

test "a neck is above the belly or the foot, and narrower than the belly" (vase: Vase) {
  (bottom, top) = neck_of(vase) else return
  expect min(belly_of(vase), 3) < bottom < top
  expect vase.radii[bottom..top + 1].all(radius => radius < vase.radii[belly_of(vase)])
}

test "a waist is a neck, whichever lobe is wider" (lower: u8, upper: u8) {
  var vase = cylinder(2400, 700)
  for ring in 9..=15 { vase.radii[ring] = 400 }
  vase.radii[4] = 800 + Int(lower)
  vase.radii[20] = 800 + Int(upper)

  expect neck_of(vase) == some((9, 15))
}

test "a lobe is over three fifths as wide as the belly, and at least an eighth of the way up" {
  necks = [(3, 601), (3, 600), (2, 601)].map(((ring, radius)) => {
    var vase = cylinder(2400, 700)
    for below in 0..=15 { vase.radii[below] = 400 }
    vase.radii[20] = 1000
    vase.radii[ring] = radius
    neck_of(vase)
  })

  expect necks == [some((4, 15)), none, none]
}

test "a wall that's very near three fifths makes the pagoda's neck jump" {
  var made = Antique.pagoda.vase()
  made.radii[15] -= 12

  expect Measure.neck.of(made) == 1900
}

test "a cone balances where its trapezoid does" {
  var cone = cylinder(2400, 120)
  for ring in 0..25 { cone.radii[ring] = 1320 - 50 * ring }

  // That's (1320 + 2 × 120) / (3 × (1320 + 120)) of the way up.
  expect Measure.balance.of(cone) == 36
}

test "the balance agrees with a cutout that's weighed in thin strips" (vase: Vase) {
  var weight = 0.0, moment = 0.0
  for strip in 0..2400 {
    (below, above) = (F64(vase.radii[strip / 100]), F64(vase.radii[strip / 100 + 1]))
    width = below + (above - below) * (F64(strip % 100) + 0.5) / 100.0
    weight += width
    moment += width * (F64(strip) + 0.5) / 2400.0
  }

  // The figure is rounded to a whole percent.
  expect (F64(Measure.balance.of(vase)) - 100.0 * moment / weight).abs() < 0.501
}

expect [14, 15, -14, -15].map(total => rounded_quotient(total, 10)) == [1, 2, -1, -2]
