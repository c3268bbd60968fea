// How often a player with no bias is told of a habit. README.md quotes these figures.
import random
import ./habits { drifts_of }
import ./lasting { findings_of }
import ./morning { Morning }
import ./queue { Length }
import ./vase { millimeter, nearest_height, nearest_radius }

// Each copy is off by up to 15 mm in height, and by up to 8 mm at every sixth ring, from which the
// error runs evenly to the next.
fn unbiased_morning(length: Length, seed: u32) -> Morning {
  var rng = random.new(1000 + Int(seed))
  var morning = Morning.deal(length, seed)
  for turn in 0..length.customers() {
    var made = morning.shown_at(turn)
    made.height = nearest_height(made.height + (rng.below(31) - 15) * millimeter)
    errors = List.filled_by(6, _ => (rng.below(17) - 8) * millimeter)
    for ring in 0..25 {
      error = (errors[ring / 6] * (6 - ring % 6) + errors[ring / 6 + 1] * (ring % 6)) / 6
      made.radii[ring] = nearest_radius(made.radii[ring] + error)
    }

    _ = morning.hand_over(turn, made)
  }

  morning
}

test "chance alone names a habit in most of a thousand mornings" {
  with_habits = Length.all.map(length => {
    List
      .filled_by(1000, seed => drifts_of(unbiased_morning(length, u32(seed))))
      .count(drifts => drifts.any(drift => drift.habit is not none))
  })

  expect with_habits == [805, 792]
}

// Of a thousand potters, how many have a lasting habit after three mornings, and after ten.
fn with_lasting_habits(length: Length) -> List<Int> {
  var counts: List<Int> = [0, 0]
  for potter in 0..1000 {
    mornings = List.filled_by(10, day => unbiased_morning(length, u32(10 * potter + day)))
    for i, played in [3, 10] {
      findings = findings_of(mornings[..played].flat_map(morning => morning.families()))
      if findings.any(finding => finding.verdict is :lasting(_)) { counts[i] += 1 }
    }
  }

  counts
}

test "chance alone gives few of a thousand potters a lasting habit" {
  set_time_limit(120s)
  expect Length.all.map(with_lasting_habits) == [[39, 21], [79, 9]]
}
