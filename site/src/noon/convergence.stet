// The families' outlines laid over each other, beside the vase that they average out to.
import browser
import icons { Icon }
import ../drawing/frame { vase_frame }
import ../drawing/paths { outline }
import ../drawing/pot { Pot }
import ../rules/habits { Drift }
import ../rules/ideal { generations_of, nearest_antique, spread, trend }
import ../rules/morning { Family }
import ../rules/vase { Vase }
import ./postcard { postcard }
import ./words

const view_box = vase_frame(below_foot: 15)
const colors: List<Literal> = ["#b9432f", "#176a70", "#b07d12", "#73558a", "#4f7a36"]

pub view Convergence(families: List<Family>, drifts: List<Drift>, ideal: Vase) {
  live generations = generations_of(families)
  live spreads = @generations.map(vases => spread(vases))
  var shown: Size = @generations.size - 1

  action replay() {
    restart if running

    for generation in 0..@generations.size {
      @shown = generation
      await sleep(1.4s)
    }
  }

  fn choose(generation: Size) {
    replay.stop()
    @shown = generation
  }

  fn save_postcard() {
    Files.download(File([postcard(ideal, drifts)], "the-vase-you-remember.svg"))
  }

  <div class="convergence">
    <figure>
      <svg
        class="overlay"
        viewBox={view_box}
        role="img"
        aria-label="The families' outlines: {label(@shown)}"
      >
        <path d={outline(ideal)} fill="#e9dcc2"/>
        for i, vase in @generations[@shown] key i {
          <path class="line" d={outline(vase)} stroke={colors[i % colors.size]}/>
        }
      </svg>
      <figcaption class="legend">
        for i, family in families {
          <b style.color={colors[i % colors.size]}>{family.antique.title}</b>
        }
      </figcaption>
    </figure>
    <div class="spreads">
      <h3 class="trend">{conclusion(@spreads)}</h3>
      <p>"The average gap between their outlines:"</p>
      widest = @spreads.max() else 1
      for generation, gap in @spreads key generation {
        <button
          class="plain spread"
          aria-pressed={generation == @shown}
          on.click={choose(generation)}
        >
          <span>{label(generation)}</span>
          <span class="gap" style.width="{100 * gap / widest}%"></span>
          <span>{words.centimeters(gap)}</span>
        </button>
      }
      <button on.click={replay()}><Icon name={icons.play}/>"Watch them drift"</button>
    </div>
    <figure class="ideal">
      <svg viewBox={view_box} role="img" aria-label="The average of your last copies">
        <Pot vase={ideal} glaze={:mustard}/>
      </svg>
      <figcaption>
        "It's {words.centimeters(ideal.height)} tall, and its nearest relative is the "
        "{nearest_antique(ideal).title.lower_ascii()}."
      </figcaption>
      <button on.click={save_postcard()}><Icon name={icons.download}/>"Save a postcard"</button>
    </figure>
  </div>
}

fn label(generation: Size) -> Text {
  if generation == 0 { "Originals" } else { "Copy {generation}" }
}

fn conclusion(spreads: [Size]) -> Text {
  match trend(spreads[0], spreads[spreads.size - 1]) {
    :closer(percent) => "In your hands, the families drew {percent}% closer together."
    :level => "The families stayed about as different as they began."
    :further(percent) => "No one shape drew them in. The families moved {percent}% further apart."
  }
}

expect conclusion([400, 900, 100]) == "In your hands, the families drew 75% closer together."
expect conclusion([400, 100, 600]).ends_with("moved 50% further apart.")
