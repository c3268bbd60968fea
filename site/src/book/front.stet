// The book's front, where the potters' vases stand side by side.
import ../drawing/frame { vase_frame }
import ../drawing/pot { Pot }
import ../noon/words
import ../rules/book { Potter }
import ./bookmark
import ./colors { potter_glaze }
import ./ledger
import ./staggered { Staggered }

pub view Front() {
  <main class="front">
    <header class="banner centered">
      <p class="eyebrow">"Kept under the counter"</p>
      <h1 tabindex="-1" autofocus>"The stall's book"</h1>
      <p>"The vase that each potter remembers: the average of all their families' last copies."</p>
    </header>
    <section class="chapter">
      if ledger.potters.is_empty() {
        <p class="bare">"The book has no mornings. Sign it at noon to add one."</p>
      } else {
        <ul style.--frame-width={frame.width} style.--frame-height={frame.above_foot}>
          for i, potter in ledger.potters { <Exhibit potter={potter} place={i}/> }
        </ul>
      }
    </section>
  </main>
}

view Exhibit(potter: Potter, place: Int) {
  live vase = potter.vase()

  <li>
    <button class="plain potter" on.click={bookmark.open_potter(potter.name)}>
      <svg viewBox={vase_frame()} aria-hidden="true">
        <Staggered place={place}><Pot vase={@vase} glaze={potter_glaze(potter)}/></Staggered>
      </svg>
      <span class="tag">
        <bdi>{potter.name}</bdi>
        <small>
          "{potter.entries.size.with_noun("morning", "mornings")} · {words.centimeters(@vase.height)}"
        </small>
      </span>
    </button>
  </li>
}
