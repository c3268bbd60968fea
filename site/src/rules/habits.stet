// How each measure drifted over the morning, and whether that amounts to a habit.
import ./measures { Measure, rounded_quotient }
import ./morning { Family }

pub type Way = up | down

// From a family's original to its last copy.
pub fn change_in(family: Family, measure: Measure) -> Int {
  measure.of(family.last_copy()) - measure.of(family.original())
}

// This is none for a change that's too small to count.
pub fn way_of(change: Int, measure: Measure) -> Way? {
  if change >= measure.least_change { return :up }
  if change <= -measure.least_change { return :down }
  none
}

// `changes` has an entry for each family.
pub data Drift { key measure: Measure, changes: List<Int>, habit: Way? }

spec fn runs(family: Family, measure: Measure, way: Way) -> Bool {
  first = measure.of(family.links[0].shown)
  last = measure.of(family.links[family.links.size - 1].made)
  (if way == :up { last - first } else { first - last }) >= measure.least_change
}

pub fn drift_of(measure: Measure, families: [Family]) -> Drift {
  // A drift is a habit exactly when it runs the same way in more than half of the families.
  claim (result.habit == :up) == (2 * families.count(f => runs(f, measure, :up)) > families.size)
  claim (result.habit == :down)
    == (2 * families.count(f => runs(f, measure, :down)) > families.size)

  // Nobody is told of a habit if their families all ended as they began.
  claim if families.all(f => f.last_copy() == f.original()) { result.habit is none }

  habit = if runs_in_most(families, measure, :up) {
    some(Way.up)
  } else if runs_in_most(families, measure, :down) {
    some(Way.down)
  } else {
    none
  }

  Drift { measure, changes: families.map(family => change_in(family, measure)), habit }
}

// A family that held steady counts against a habit, just as one that went the other way does.
fn runs_in_most(families: [Family], measure: Measure, way: Way) -> Bool {
  agreeing = families.count(family => way_of(change_in(family, measure), measure) == way)
  agreeing > families.size - agreeing
}

// The changes of the families that went one way, or with none, of those that held steady.
pub fn Drift.going(self, way: Way?) -> List<Int> {
  @changes.filter(change => way_of(change, @measure) == way)
}

// The average change among the families that share the habit.
pub fn Drift.typical_change(self) -> Int? {
  agreeing = @going(try @habit)
  rounded_quotient(agreeing.sum(), agreeing.size)
}

// The habits come first, led by the one that most families share, and then by the largest.
pub fn drifts_of(families: [Family]) -> List<Drift> {
  Measure.all.map(measure => drift_of(measure, families)).sorted_by(drift => {
    change = drift.typical_change() else return (0, 0)
    (-drift.going(drift.habit).size, -100 * change.abs() / drift.measure.least_change)
  })
}
