import ./antiques { Antique }
import ./vase { cylinder }

fn measured(vase: Vase) -> List<Int> { Measure.all.map(measure => measure.of(vase)) }

test "a cylinder has no neck or bumps, and balances at its middle" {
  expect measured(cylinder(2404, 603)) == [0, 0, 2400, 1210, 1210, 1210, 50]
}

test "a bottle whose rings are a centimeter apart" {
  var bottle = cylinder(2400, 200)
  for ring, radius in [500, 800, 1000, 800, 601, 600] { bottle.radii[ring] = radius }

  // Its neck runs from ring 5 to the lip, and its balance is 67,604 / 8,101 / 24.
  expect measured(bottle) == [1900, 1, 2400, 2000, 400, 1000, 35]
}

test "a bump has to stand four millimeters proud on both sides" {
  var vase = cylinder(2400, 600)
  vase.radii[4] = 639
  vase.radii[10] = 640
  vase.radii[23] = 900
  vase.radii[24] = 861
  expect bumps_of(vase) == [10]
}

test "the antiques have the bumps that one can see" {
  expect Antique.all.map(antique => bumps_of(antique.vase()).size)
    == [1, 2, 2, 1, 1, 1, 1, 3, 1, 2, 1, 1]
}

test "a flared lip isn't taken for the belly" {
  expect Measure.belly.of(Antique.trumpet.vase()) == 1320
}

test "a neck is above the belly, and narrower" (vase: Vase) {
  (bottom, top) = neck_of(vase) else return
  expect belly_of(vase) < bottom < top
  expect vase.radii[bottom..top + 1].all(radius => radius < vase.radii[belly_of(vase)])
}

expect [14, 15, -14, -15].map(total => rounded_quotient(total, 10)) == [1, 2, -1, -2]
