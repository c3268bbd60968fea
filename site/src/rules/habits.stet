// How each measure drifted over the morning, and whether that amounts to a habit.
import ./antiques { Antique }
import ./measures { Measure, rounded_quotient }
import ./morning { Family, Morning }

pub type Way = up | down

// From a family's original to its last copy.
pub fn change_in(family: Family, measure: Measure) -> Int {
  measure.of(family.last_copy()) - measure.of(family.original())
}

// This is none for a change that's too small to count.
pub fn way_of(change: Int, measure: Measure) -> Way? {
  // Whatever the thresholds are, no change is ever said to run the opposite way.
  claim if result == :up { change > 0 }
  claim if result == :down { change < 0 }
  claim (result is none) == (-measure.least_change < change < measure.least_change)

  if change >= measure.least_change { return :up }
  if change <= -measure.least_change { return :down }
  none
}

// `changes` has an entry for each family.
pub data Drift { key measure: Measure, changes: List<Int>, habit: Way? }

pub spec fn runs(family: Family, measure: Measure, way: Way) -> Bool {
  first = measure.of(family.links[0].shown)
  last = measure.of(family.links[family.links.size - 1].made)
  (if way == :up { last - first } else { first - last }) >= measure.least_change
}

pub fn drift_of(measure: Measure, families: [Family]) -> Drift {
  // A drift is a habit exactly when it runs the same way in more than half of the families.
  claim (result.habit == :up) == (2 * families.count(f => runs(f, measure, :up)) > families.size)
  claim (result.habit == :down)
    == (2 * families.count(f => runs(f, measure, :down)) > families.size)

  // Nobody is told of a habit if their families all ended as they began.
  claim if families.all(f => f.last_copy() == f.original()) { result.habit is none }

  // The evidence is each family's own change, in the families' order.
  claim result.measure == measure and result.changes.size == families.size
  claim every i, f in families {
    result.changes[i] == measure.of(f.last_copy()) - measure.of(f.original())
  }

  claim result.going(:up).size == families.count(f => runs(f, measure, :up))
    and result.going(:down).size == families.count(f => runs(f, measure, :down))

  habit = if runs_in_most(families, measure, :up) {
    some(Way.up)
  } else if runs_in_most(families, measure, :down) {
    some(Way.down)
  } else {
    none
  }

  Drift { measure, changes: families.map(family => change_in(family, measure)), habit }
}

// A family that held steady counts against a habit, just as one that went the other way does.
fn runs_in_most(families: [Family], measure: Measure, way: Way) -> Bool {
  agreeing = families.count(family => way_of(change_in(family, measure), measure) == way)
  agreeing > families.size - agreeing
}

// The changes of the families that went one way, or with none, of those that held steady.
pub fn Drift.going(self, way: Way?) -> List<Int> {
  @changes.filter(change => way_of(change, @measure) == way)
}

// The average change among the families that share the habit.
pub fn Drift.typical_change(self) -> Int? {
  agreeing = @going(try @habit)
  rounded_quotient(agreeing.sum(), agreeing.size)
}

// The rule again, in terms of the morning's queue and copies alone, with no list of families.
spec fn runs_in_most_lineages(morning: Morning, measure: Measure, way: Way) -> Bool {
  returned = Antique.all.filter(antique => morning.times_copied(antique) >= 2)
  2 * returned.count(antique => lineage_runs(morning, antique, measure, way)) > returned.size
}

spec fn lineage_runs(morning: Morning, antique: Antique, measure: Measure, way: Way) -> Bool {
  (first, last) = (measure.of(antique.vase()), measure.of(morning.latest_of(antique)))
  (if way == :up { last - first } else { first - last }) >= measure.least_change
}

// What noon reports: a drift for each measure.
pub fn drifts_of(morning: Morning) -> List<Drift> {
  claim is_permutation(result.map(drift => drift.measure), Measure.all)
  claim every drift in result {
    every way: Way {
      (drift.habit == way) == runs_in_most_lineages(morning, drift.measure, way)
    }
  }

  families = morning.families()
  prove every measure: Measure {
    every way: Way {
      (2 * families.count(f => runs(f, measure, way)) > families.size)
        == runs_in_most_lineages(morning, measure, way)
    }
  } by {
    families_stand_for_lineages(morning, families, measure, way)
  }

  drifts = Measure.all.map(measure => drift_of(measure, families))
  prove every drift in drifts {
    every way: Way {
      (drift.habit == way) == runs_in_most_lineages(morning, drift.measure, way)
    }
  }

  prove drifts.map(drift => drift.measure) == Measure.all
  proof permutation_map(strongest_first(drifts), drifts, drift => drift.measure)
  strongest_first(drifts)
}

// The habits come first, led by the one that most families share, and then by the largest.
fn strongest_first(drifts: [Drift]) -> List<Drift> {
  claim is_permutation(result, drifts)

  drifts.sorted_by(drift => {
    change = drift.typical_change() else return (0, 0)
    (-drift.going(drift.habit).size, -100 * change.abs() / drift.measure.least_change)
  })
}

// Counting the families is the same as counting the lineages that came back.
proof fn families_stand_for_lineages(
  morning: Morning,
  families: [Family],
  measure: Measure,
  way: Way,
) {
  require every antique: Antique {
    families.count(family => family.antique == antique) == Int(morning.times_copied(antique) >= 2)
  }

  require every family in families {
    family.original() == family.antique.vase()
      and family.last_copy() == morning.latest_of(family.antique)
  }

  claim (2 * families.count(f => runs(f, measure, way)) > families.size)
    == runs_in_most_lineages(morning, measure, way)

  listed = families.map(family => family.antique)
  returned = Antique.all.filter(antique => morning.times_copied(antique) >= 2)
  prove every antique: Antique {
    listed.count_of(antique) == families.count(family => family.antique == antique)
  }

  prove every antique: Antique {
    returned.count_of(antique) == Int(morning.times_copied(antique) >= 2)
  }

  prove is_permutation(listed, returned)
  prove every f in families {
    runs(f, measure, way) == lineage_runs(morning, f.antique, measure, way)
  }

  prove families.count(f => runs(f, measure, way))
    == listed.count(antique => lineage_runs(morning, antique, measure, way))
}
