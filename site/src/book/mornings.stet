// A potter's mornings, newest first.
import locale
import ../drawing/paths { outline }
import ../drawing/pot { Glaze, Pot }
import ../noon/words
import ../rules/book { Entry, Potter }
import ../rules/morning { Morning }
import ../rules/queue { Length }
import ./bookmark
import ./corrections { Move, Remove }
import ./front { glaze_of }
import ./staggered { Staggered }

const colors: List<Literal> = ["#ffd977", "#7fcfd0", "#f2957f", "#c9abe0", "#aad58c"]

// A potter's first morning is number 1.
pub fn color_of(number: Int) -> Literal { colors[(number - 1) % colors.size] }

pub view Mornings(potter: Potter) {
  <ul class="mornings" tabindex="-1">
    for i, entry in potter.entries {
      // allow(old-index): A card only draws by its index, and makes its changes by the entry's id.
      <Card entry={entry} place={i} number={potter.entries.size - i} glaze={glaze_of(potter)}/>
    }
  </ul>
}

view Card(entry: Entry, place: Int, number: Int, glaze: Glaze) {
  live vase = entry.vase()

  <li>
    <svg
      viewBox="-170 -415 340 440"
      role="img"
      aria-label="Its average vase, {words.centimeters(@vase.height)} tall"
    >
      <Staggered place={place}><Pot vase={@vase} glaze={glaze}/></Staggered>
      <path class="line" d={outline(@vase)} stroke={color_of(number)}/>
    </svg>
    <div class="about">
      <h3>"Morning {number}"</h3>
      <p>{length_of(entry.morning)}</p>
      <p>"Signed on {locale.moment_date(entry.signed_at)}"</p>
      <div class="choices">
        <button
          class="small open"
          aria-label="Open its noon: morning {number}"
          on.click={bookmark.open_noon(entry)}
        >
          "Open its noon"
        </button>
        <Move entry={entry} number={number}/>
        <Remove entry={entry} number={number}/>
      </div>
    </div>
  </li>
}

fn length_of(morning: Morning) -> Text {
  length = Length.all.first_where(it => it.customers() == morning.customers())
  "{length?.label else "A morning"} of {morning.customers()} customers"
}
