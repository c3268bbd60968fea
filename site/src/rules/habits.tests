import json
import ./ideal { generations_of, ideal_of, spread }
import ./samples { family_of }
import ./vase { Height, Radius, Ring, Vase, cylinder }

fn height_drift(changes: [Int]) -> Drift {
  drift_of(
    :height,
    changes.map(change => family_of(cylinder(2800, 500), cylinder(2800 + change, 500))),
  )
}

test "most means more than half" {
  expect height_drift([200, 200, -200]).habit == :up
  expect height_drift([-200, 0, -200, 200, -200]).habit == :down
  expect height_drift([200, 200, -200, -200]).habit is none
  expect height_drift([]).habit is none
}

test "steady families count against a habit, however far the others go" {
  expect height_drift([1200, 1200, 0, 0, 0]).habit is none
}

test "a change counts from its measure's least change" {
  expect height_drift([140, 140, 140]).habit is none
  expect height_drift([150, 150, 0]).habit == :up
}

// The rings from `first` to `last` are given another radius.
fn with_band(take vase: Vase, first: Ring, last: Ring, radius: Radius) -> Vase {
  for ring in first..=last { vase.radii[ring] = radius }
  vase
}

const tube = cylinder(2400, 500)

// Its neck is the upper half.
fn flask(height: Height) -> Vase { with_band(cylinder(height, 500), 12, 24, 200) }

// A vase, one that falls just short of the threshold beside it, and one that just reaches it.
table edge_of(measure: Measure) -> (Vase, Vase, Vase) {
  :neck    => (flask(2400), flask(2780), flask(2800))
  :bumps   => (tube, with_band(tube, 6, 6, 539), with_band(tube, 6, 6, 540))
  :height  => (tube, cylinder(2540, 500), cylinder(2550, 500))
  :belly   => (tube, with_band(tube, 6, 6, 545), with_band(tube, 6, 6, 550))
  :mouth   => (tube, with_band(tube, 24, 24, 545), with_band(tube, 24, 24, 550))
  :foot    => (tube, with_band(tube, 0, 0, 545), with_band(tube, 0, 0, 550))
  :balance => (tube, with_band(tube, 13, 24, 600), with_band(tube, 13, 24, 630))
}

fn habit_of(measure: Measure, original: Vase, last: Vase) -> Way? {
  drift_of(measure, List.filled(3, family_of(original, last))).habit
}

test "every measure becomes a habit exactly at its threshold, either way" {
  measure = each(Measure.all)
  (base, nearly, enough) = edge_of(measure)
  expect habit_of(measure, base, nearly) is none
  expect habit_of(measure, nearly, base) is none
  expect habit_of(measure, base, enough) == :up
  expect habit_of(measure, enough, base) == :down
}

test "vases that come once count neither for a habit nor against it" {
  var morning = Morning(0, [:pear, :moon, :drum, :plum, :thistle, :pear, :moon])
  for turn in 0..7 {
    shown = morning.shown_at(turn)
    made = if 2 <= turn <= 4 { with_band(shown, 0, 0, 200) } else { Vase { ..shown, height: 4000 } }
    _ = morning.hand_over(turn, made)
  }

  habits = Map.of(
    drifts_of(morning).filter(drift => drift.habit is not none),
    drift => (drift.measure, drift.changes),
  )
  expect habits.get(:height) == [1000, 1600] and not habits.has(:foot)
}

test "the typical change leaves out the families that disagree" {
  expect height_drift([200, 400, -1200]).typical_change() == 300
  expect height_drift([200, 0, -200]).typical_change() is none
}

test "the habit that most families share comes first" {
  lasts = [cylinder(3000, 900), cylinder(3000, 900), cylinder(3000, 500)]
  families = lasts.map(last => family_of(cylinder(2800, 500), last))
  drifts = strongest_first(Measure.all.map(measure => drift_of(measure, families)))
  expect drifts.map(drift => drift.measure)
    == [:height, :belly, :mouth, :foot, :neck, :bumps, :balance]
}

test "habits that as many families share are ordered by how many thresholds they span" {
  // The height grows by 60 mm, or four thresholds, and each width by 50 mm, or five.
  families = List.filled(3, family_of(tube, cylinder(3000, 750)))
  drifts = strongest_first(Measure.all.map(measure => drift_of(measure, families)))
  expect drifts[..4].map(drift => drift.measure) == [:belly, :mouth, :foot, :height]
}

test "a finished morning with a damaged byte is either refused or can be measured" (
  seed: u32,
  made: [Vase; 12],
  at: u16,
  digit: u8,
) {
  var morning = Morning.deal(:short, seed)
  for turn, vase in made { _ = morning.hand_over(turn, vase) }
  var saved = json.encode(morning).into_bytes()
  saved[Int(at) % saved.size] = '0' + digit % 10

  damaged = json.try_decode<Morning>(saved.utf8_lossy()) else return
  expect drifts_of(damaged).all(drift => drift.changes.size == 3)
  expect ideal_of(damaged.families()) is not none
  expect spread(generations_of(damaged.families())[0]) > 0
}
