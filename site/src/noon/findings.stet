// A card for each habit, and a line for each drift that isn't one.
import ../rules/habits { Drift, Way, way_of }
import ../rules/lasting { Finding }
import ../rules/measures { Measure }
import ../rules/morning { Family }
import ./words

// `long_run` has what the book found in all of the signer's mornings, if this one is signed.
pub view Findings(
  families: List<Family>,
  drifts: List<Drift>,
  long_run: List<Finding>,
  on.show: Measure,
) {
  live others = drifts.filter(drift => drift.habit is none)

  if @others.size == drifts.size {
    <p class="none-found">"No habit showed itself this morning."</p>
  }
  <div class="habits">
    for drift in drifts {
      way = drift.habit else continue
      <article class="habit way-{way.name}" id="habit-{drift.measure.name}">
        <h3>{words.headline(drift.measure, way)}</h3>
        if long_run.any(it => it.drift.measure == drift.measure and it.verdict == :lasting(way)) {
          <strong class="lasting">"Lasting"</strong>
        }
        <p>{evidence(drift, way)}</p>
        <Bars drift={drift} families={families}/>
        <button class="link" on.click={on.show(drift.measure)}>
          "See the {drift.measure.name} on the shelves"
        </button>
      </article>
    }
  </div>
  <Tallies heading="Not habits" drifts={@others}/>
}

pub view Tallies(heading: Str, drifts: List<Drift>, ...div) {
  if not drifts.is_empty() {
    <div class="no-habits" ...>
      <h3>{heading}</h3>
      <ul>
        for drift in drifts { <li><b>"{drift.measure.label}: "</b>{tally(drift)}</li> }
      </ul>
    </div>
  }
}

pub fn evidence(drift: Drift, way: Way) -> Text {
  agreeing = drift.going(way)
  typical = drift.typical_change() else panic("a habit has a typical change")
  size = match drift.measure.unit {
    :count => "with {words.change_text(drift.measure, way, agreeing.sum())} in all"
    :length | :percent => "by {words.difference(drift.measure, typical)} on average"
  }

  "In {agreeing.size} of {drift.changes.size} families, {size}."
}

// Such as "1 wider, 2 steady".
pub fn tally(drift: Drift) -> Text {
  var counts = Way.all.map(way => (drift.going(way).size, words.comparison(drift.measure, way)))
  counts.push((drift.going(none).size, "steady"))
  counts.filter(count => count.0 > 0).map(((families, word)) => "{families} {word}").join(", ")
}

pub fn family_change(measure: Measure, change: Int) -> Text {
  way_of(change, measure).map(way => words.change_text(measure, way, change)) else "steady"
}

view Bars(drift: Drift, families: List<Family>) {
  largest = drift.changes.map(change => change.abs()).max() else return

  <ul class="bars">
    for i, family in families {
      change = drift.changes[i]
      way = way_of(change, drift.measure)
      <li class.way-up={way == :up} class.way-down={way == :down} class.steady={way is none}>
        <span>{family.antique.title}</span>
        <svg viewBox="-100 -10 200 20" preserveAspectRatio="none" aria-hidden="true">
          <line class="bar" x2={100 * change / largest}/>
          <line class="axis" y1="-10" y2="10"/>
        </svg>
        <span>{family_change(drift.measure, change)}</span>
      </li>
    }
  </ul>
}
