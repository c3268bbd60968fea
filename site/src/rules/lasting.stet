// Whether a habit lasts, judged over the families of all of a potter's mornings.
import ./habits { Drift, Way, drift_of, runs }
import ./measures { Measure }
import ./morning { Family }

const least_families = 6
const families_per_opposite = 2

pub type Verdict = lasting(Way) | too_soon | no_habit

pub data Finding { drift: Drift, verdict: Verdict }

pub spec fn going(families: [Family], measure: Measure, way: Way) -> Int {
  families.count(family => runs(family, measure, way))
}

pub spec fn is_due(verdict: Verdict, measure: Measure, families: [Family]) -> Bool {
  (ups, downs) = (going(families, measure, :up), going(families, measure, :down))
  (verdict == :lasting(:up)) == (2 * ups > families.size and ups >= 6 + 2 * downs)
    and (verdict == :lasting(:down)) == (2 * downs > families.size and downs >= 6 + 2 * ups)
    and (verdict == :no_habit) == (2 * ups <= families.size and 2 * downs <= families.size)
}

fn finding_of(measure: Measure, families: [Family]) -> Finding {
  claim result.drift.measure == measure and is_due(result.verdict, measure, families)

  drift = drift_of(measure, families)
  way = drift.habit else return Finding { drift, verdict: :no_habit }
  opposite: Way = if way == :up { :down } else { :up }
  needed = least_families + families_per_opposite * drift.going(opposite).size
  Finding {
    drift,
    verdict: if drift.going(way).size >= needed { :lasting(way) } else { :too_soon },
  }
}

// A finding for each measure.
pub fn findings_of(families: [Family]) -> List<Finding> {
  claim result.map(finding => finding.drift.measure) == Measure.all
  claim every finding in result { is_due(finding.verdict, finding.drift.measure, families) }

  // No habit lasts on the word of a minority, or of a single morning's five families.
  claim every finding in result {
    if finding.verdict is :lasting(way) {
      2 * going(families, finding.drift.measure, way) > families.size and families.size > 5
    }
  }

  Measure.all.map(measure => finding_of(measure, families))
}
