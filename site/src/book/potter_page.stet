// One potter's page of the book.
import ../drawing/frame { vase_frame }
import ../drawing/paths { outline }
import ../drawing/pot { Pot }
import ../noon/words
import ../rules/book { Potter }
import ./colors { morning_color, potter_glaze }
import ./lasting_habits { LastingHabits }
import ./mornings { Mornings }

pub view PotterPage(potter: Potter) {
  live vase = potter.vase()
  live count = potter.entries.size

  <main>
    <header class="banner">
      <div>
        <p class="eyebrow">"The stall's book · {@count.with_noun("morning", "mornings")}"</p>
        <h1 tabindex="-1" autofocus><bdi>{potter.name}</bdi></h1>
        <p class="summary">
          "This vase is {words.centimeters(@vase.height)} tall, and is the average of "
          "{potter.families().size} families' last copies. Each line over it is one morning's own average."
        </p>
      </div>
      <svg
        class="average"
        viewBox={vase_frame(below_foot: 15)}
        role="img"
        aria-label="The potter's vase, with each morning's average outlined over it"
      >
        <rect x="-160" width="320" height="10" rx="5" fill="#a9703f"/>
        <Pot vase={@vase} glaze={potter_glaze(potter)}/>
        <g stroke-width={if @count > 10 { "0.6" } else { "1.6" }}>
          for i, entry in potter.entries {
            <path class="line" d={outline(entry.vase())} stroke={morning_color(@count - i)}/>
          }
        </g>
      </svg>
    </header>
    <section class="chapter">
      <h2>"Lasting habits"</h2>
      <p>
        "A habit lasts if more than half of all the families went that way, and they number at "
        "least six, plus two for each that went the opposite way."
      </p>
      <LastingHabits potter={potter}/>
    </section>
    <section class="chapter">
      <h2>"Mornings"</h2>
      <p>"The newest comes first. Each has the average of its own families' last copies."</p>
      <Mornings potter={potter}/>
    </section>
  </main>
}
