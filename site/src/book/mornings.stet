// A potter's mornings, newest first.
import locale
import ../drawing/frame { vase_frame }
import ../drawing/paths { outline }
import ../drawing/pot { Glaze, Pot }
import ../noon/words
import ../rules/book { Entry, Potter }
import ../rules/morning { Morning }
import ../rules/queue { Length }
import ./bookmark
import ./colors { morning_color, potter_glaze }
import ./corrections { Move, Remove }
import ./staggered { Staggered }

pub view Mornings(potter: Potter) {
  <ul class="mornings" tabindex="-1">
    for i, entry in potter.entries {
      // allow(old-index): A card only draws by its index, and makes its changes by the entry's id.
      <Card entry={entry} place={i} number={potter.entries.size - i} glaze={potter_glaze(potter)}/>
    }
  </ul>
}

view Card(entry: Entry, place: Int, number: Int, glaze: Glaze) {
  live vase = entry.vase()

  <li>
    <svg
      viewBox={vase_frame(below_foot: 25)}
      role="img"
      aria-label="Its average vase, {words.centimeters(@vase.height)} tall"
    >
      <Staggered place={place}><Pot vase={@vase} glaze={glaze}/></Staggered>
      <path class="line" d={outline(@vase)} stroke={morning_color(number)}/>
    </svg>
    <div class="about">
      <h3>"Morning {number}"</h3>
      <p>{length_of(entry.morning)}</p>
      <p>"Signed on {locale.moment_date(entry.signed_at)}"</p>
      <div class="choices">
        <button
          class="small open"
          aria-label="Open its noon: morning {number}"
          on.click={bookmark.open_noon(entry)}
        >
          "Open its noon"
        </button>
        <Move entry={entry} number={number}/>
        <Remove entry={entry} number={number}/>
      </div>
    </div>
  </li>
}

fn length_of(morning: Morning) -> Text {
  length = Length.all.first_where(it => it.customers() == morning.customers())
  "{length?.label else "A morning"} of {morning.customers()} customers"
}
