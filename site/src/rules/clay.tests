// Its rings are a centimeter apart.
const tube = cylinder(2400, 600)

fn stroke(grip: Grip, spots: [(Int, Int)]) -> Vase {
  after_stroke(tube, grip, spots.map(((radius, level)) => Spot { radius, level }))
}

test "a fingertip raises a small bump, and a palm a broad one" {
  expect stroke(:wall(:fingertip), [(600, 1000), (870, 1000)]).radii[7..14]
    == [600, 670, 800, 870, 800, 670, 600]
  expect stroke(:wall(:palm), [(600, 1000), (870, 1000)]).radii.count(r => r > 600) == 15
}

test "a pull that starts off the wall moves it only as far as the hand moves" {
  expect stroke(:wall(:palm), [(1200, 1000), (1100, 1000)]).radii[10] == 500
}

test "a press that doesn't move, or a pull that comes back, changes nothing" {
  expect stroke(:wall(each(Tool.all)), [(100, 900), (100, 900)]) == tube
  expect stroke(:wall(:palm), [(600, 900), (1400, 300), (600, 900)]) == tube
}

test "the clay stops at its limits" {
  expect stroke(:wall(:palm), [(600, 1000), (-5000, 1000)]).radii[10] == 120
  expect stroke(:wall(:palm), [(600, 1000), (5000, 9000)]).radii[lip] == 1500
  expect stroke(:top, [(0, 2600), (0, 9000)]) == cylinder(4000, 600)
  expect stroke(:top, [(0, 2600), (0, -900)]) == cylinder(1600, 600)
}

test "a quick trace sets each ring that it passes, and the later of two passes wins" {
  expect stroke(:wall(:trace), [(300, 800), (700, 400)]).radii[4..9] == [700, 600, 500, 400, 300]
  expect stroke(:wall(:trace), [(300, 800), (700, 400), (700, 600)]).radii[4..9]
    == [700, 700, 700, 400, 300]
}

test "smoothing spreads a spike" {
  var spiked = tube
  spiked.radii[1] = 1000
  expect smooth(spiked).radii[..4] == [600, 800, 700, 600]
}

test "the wall and the height are shaped apart" (clay: Vase, tool: Tool, spots: [(i16, i16)]) {
  path = spots.map(((radius, level)) => Spot { radius, level })
  expect after_stroke(clay, :wall(tool), path).height == clay.height
  expect after_stroke(clay, :top, path).radii == clay.radii
}
