// A card for each of a potter's lasting habits, and a line for each drift that isn't one.
import ../noon/findings { Tallies, evidence, family_change, tally }
import ../noon/words
import ../rules/book { Potter }
import ../rules/habits { Drift, drift_of, way_of }
import ../rules/lasting { Finding, Verdict }
import ../rules/measures { Measure }
import ../rules/morning { Family }
import ./staggered { Staggered }

pub view LastingHabits(potter: Potter) {
  live found = potter.findings()

  if not @found.any(finding => finding.verdict is :lasting(_)) {
    <p class="none-found">"No habit has lasted yet."</p>
  }
  <div class="habits">
    for finding in @found key finding.drift.measure {
      :lasting(way) = finding.verdict else continue
      measure = finding.drift.measure
      <article class="habit way-{way.name}" id="habit-{measure.name}">
        <h3>{words.headline(measure, way)}</h3>
        <p>{evidence(finding.drift, way)}</p>
        // A long list scrolls, so the keys have to reach it.
        <ul class="by-morning" tabindex="0" aria-label="{measure.label}, morning by morning">
          for i, entry in potter.entries {
            <Staggered place={i}>
              <Row
                number={potter.entries.size - i}
                families={entry.morning.families()}
                measure={measure}
              />
            </Staggered>
          }
        </ul>
      </article>
    }
  </div>
  <Tallies id="too-soon" heading="Too soon to say" drifts={judged(@found, :too_soon)}/>
  <Tallies id="not-habits" heading="Not habits" drifts={judged(@found, :no_habit)}/>
}

fn judged(found: [Finding], verdict: Verdict) -> List<Drift> {
  found.filter(finding => finding.verdict == verdict).map(finding => finding.drift)
}

// One morning, with a mark for each of its families.
view Row(number: Int, families: List<Family>, measure: Measure) {
  drift = drift_of(measure, families)

  <li>
    <span>"Morning {number}"</span>
    <span class="marks" aria-hidden="true">
      for i, family in families {
        way = way_of(drift.changes[i], measure)
        <i
          class.way-up={way == :up}
          class.way-down={way == :down}
          title="{family.antique.title}: {family_change(measure, drift.changes[i])}"
        ></i>
      }
    </span>
    <span class="counts">{tally(drift)}</span>
  </li>
}
