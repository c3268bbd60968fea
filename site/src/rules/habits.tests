import ./morning { Link }
import ./vase { Vase, cylinder }

// The middle generation is extreme, to show that only the two ends count.
fn family_of(original: Vase, last: Vase) -> Family {
  middle = cylinder(4000, 1500)
  links: List<Link> = [
    Link { turn: 0, shown: original, made: middle },
    Link { turn: 3, shown: middle, made: last },
  ]

  Family { antique: :moon, links }
}

fn height_drift(changes: [Int]) -> Drift {
  drift_of(
    :height,
    changes.map(change => family_of(cylinder(2800, 500), cylinder(2800 + change, 500))),
  )
}

test "most means more than half" {
  expect height_drift([200, 200, -200]).habit == :up
  expect height_drift([-200, 0, -200, 200, -200]).habit == :down
  expect height_drift([200, 200, -200, -200]).habit is none
  expect height_drift([]).habit is none
}

test "steady families count against a habit, however far the others go" {
  expect height_drift([1200, 1200, 0, 0, 0]).habit is none
}

test "a change counts from its measure's least change" {
  expect height_drift([140, 140, 140]).habit is none
  expect height_drift([150, 150, 0]).habit == :up
}

test "the typical change leaves out the families that disagree" {
  expect height_drift([200, 400, -1200]).typical_change() == 300
  expect height_drift([200, 0, -200]).typical_change() is none
}

test "the habit that most families share comes first" {
  lasts = [cylinder(3000, 900), cylinder(3000, 900), cylinder(3000, 500)]
  families = lasts.map(last => family_of(cylinder(2800, 500), last))
  drifts = strongest_first(Measure.all.map(measure => drift_of(measure, families)))
  expect drifts.map(drift => drift.measure)
    == [:height, :belly, :mouth, :foot, :neck, :bumps, :balance]
}
