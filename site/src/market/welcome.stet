// The first screen. It mustn't let on that the player's copies will come back.
import icons { Icon }
import ../book/bookmark
import ../book/ledger
import ../drawing/pot { glaze_at }
import ../drawing/scenery { Scenery }
import ../game
import ../rules/queue { Length }
import ./wares { Ware, WarePot }

// The pots on the counter, and where each one stands.
const stock: List<(Ware, Int)> = [
  (:biscuit_jar, 0), (:cup, -255), (:stein, 210), (:tureen, 510), (:spice_jar, -455), (:mug, 765),
  (:mixing_bowl, -705), (:crock, -1000), (:noodle_bowl, 1030),
]

pub view Welcome() {
  var length = Length.short

  <main class="welcome">
    <Scenery progress={0.0}/>
    <form on.submit={game.open_stall(@length)}>
      <p class="eyebrow">"Saturday flea market · Eight till noon"</p>
      <h1>"The Vase You Remember"</h1>
      <p class="pitch">
        "Each customer shows you a vase for a moment, and wants one just like it. "
        "Pull the clay into the shape you remember. At noon, see how you did."
      </p>
      <div class="lengths" role="group" aria-label="Length of the morning">
        for choice in Length.all {
          <button
            type="button"
            class="plain"
            aria-pressed={choice == @length}
            on.click={@length = choice}
          >
            <b>{choice.label}</b>
            <small>"{choice.customers()} customers"</small>
          </button>
        }
      </div>
      <button class="primary" autofocus>"Open the stall"</button>
      if not ledger.is_empty {
        <button type="button" class="ghost" on.click={bookmark.ask_to_open()}>
          <Icon name={icons.book_open}/>"Open the book"
        </button>
      }
    </form>
    <svg viewBox="-1200 -400 2400 410" preserveAspectRatio="xMidYMax meet" aria-hidden="true">
      for i, ware in stock key i {
        <g class="ware" transform="translate({ware.1} 0) scale(0.9)">
          <WarePot ware={ware.0} glaze={glaze_at(i)}/>
        </g>
      }
    </svg>
    <div class="counter"></div>
  </main>
}
