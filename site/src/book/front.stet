// The book's front, where the potters' vases stand side by side.
import fnv
import ../drawing/pot { Glaze, Pot }
import ../noon/words
import ../rules/book { Potter }
import ./bookmark
import ./ledger
import ./staggered { Staggered }

const glazes: List<Glaze> = [:cobalt, :oxblood, :lagoon, :heather, :moss]

// It goes by the name, so it stays the same as other potters come and go.
pub fn glaze_of(potter: Potter) -> Glaze { glazes[Int(fnv.hash_32(potter.name)) % glazes.size] }

pub view Front() {
  <main class="front">
    <header>
      <p class="eyebrow">"Kept under the counter"</p>
      <h1 tabindex="-1" autofocus>"The stall's book"</h1>
      <p>"The vase that each potter remembers: the average of all their families' last copies."</p>
    </header>
    <section>
      if ledger.potters.is_empty() {
        <p class="bare">"The book has no mornings. Sign it at noon to add one."</p>
      } else {
        <ul>
          for i, potter in ledger.potters { <Exhibit potter={potter} place={i}/> }
        </ul>
      }
    </section>
  </main>
}

view Exhibit(potter: Potter, place: Int) {
  live vase = potter.vase()

  <li>
    <button class="plain potter" on.click={bookmark.open_potter(potter.name)}>
      <svg viewBox="-170 -415 340 415" aria-hidden="true">
        <Staggered place={place}><Pot vase={@vase} glaze={glaze_of(potter)}/></Staggered>
      </svg>
      <span class="tag">
        <bdi>{potter.name}</bdi>
        <small>
          "{potter.entries.size.with_noun("morning", "mornings")} · {words.centimeters(@vase.height)}"
        </small>
      </span>
    </button>
  </li>
}
