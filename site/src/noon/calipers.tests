import ../rules/vase { cylinder }

test "the marks are where the measures are taken" {
  // Its rings are 10 mm apart, its belly is ring 2, its neck starts at ring 5, and its balance is
  // 35%.
  var bottle = cylinder(2400, 200)
  for ring, radius in [500, 800, 1000, 800, 610, 600] { bottle.radii[ring] = radius }

  expect marks(bottle, :neck) == "M 69 -50 h 18 m -9 0 V -240 m -9 0 h 18"
  expect marks(bottle, :height) == "M 109 0 h 18 m -9 0 V -240 m -9 0 h 18"
  expect marks(bottle, :bumps).starts_with("M 109 -20 ")
  expect marks(bottle, :belly).starts_with("M -100 -20 ")
  expect marks(bottle, :foot).starts_with("M -50 0 ")
  expect marks(bottle, :balance).starts_with("M -22 -84 ")
}
