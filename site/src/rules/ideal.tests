import ./samples { family_of }
import ./vase { cylinder }

test "the ideal is the average of the last copies alone" {
  families = [
    family_of(lump, cylinder(2000, 300), middle: lump),
    family_of(lump, cylinder(3000, 900), middle: lump),
  ]
  expect ideal_of(families) == cylinder(2500, 600)
  expect generations_of(families).map(vases => vases.map(vase => Int(vase.height)))
    == [[2900, 2900], [2900, 2900], [2000, 3000]]
}

expect ideal_of([]) is none and generations_of([]).is_empty()

expect distance(cylinder(2400, 300), cylinder(2400, 500)) == 200
expect distance(cylinder(2400, 300), cylinder(3600, 300)) == 600

// The gap is 300 across, and runs from 0 to 1200 up. The straight lines average 700.
expect distance(cylinder(2400, 300), cylinder(3600, 600)) == 700
expect spread([300, 400, 900].map(radius => cylinder(2400, radius))) == 400
expect spread([lump]) == 0

expect [100, 360, 361, 439, 440].map(last => trend(400, last))
  == [:closer(75), :closer(10), :level, :level, :further(10)]

test "an antique is nearest to itself" (antique: Antique) {
  expect nearest_antique(antique.vase()) == antique
}

// A spread is an average of these distances, so any two families or more meet trend's `require`.
test "any two antiques start apart" {
  (one, other) = (each(Antique.all), each(Antique.all))
  expect (spread([one.vase(), other.vase()]) > 0) == (one != other)
}
