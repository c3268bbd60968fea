// The vases in the order that they were shown, with an arrow from each to where its copy came back.
import ../drawing/accents { Accent }
import ../drawing/pot { Pot, glaze_at }
import ../rules/morning { Morning }

const spacing = 320
const arrow_level = -430
const family_accents: List<Accent> = [:coral, :aqua, :gold, :lilac, :leaf]

pub view Parade(morning: Morning) {
  <div class="parade">
    <svg
      style.min-width="{28 * morning.customers()}px"
      viewBox="{-spacing / 2} -800 {spacing * morning.customers()} 820"
      role="img"
      aria-label="The morning's vases, with an arrow to each one that was your own copy"
    >
      for turn in 0..morning.customers() {
        <g id="parade-{turn}" transform="translate({turn * spacing} 0)">
          <Pot vase={morning.shown_at(turn)} glaze={glaze_at(morning.arrival_at(turn))}/>
        </g>
      }
      for number, family in morning.families() {
        for i in 1..family.links.size {
          <Arrow
            from={family.links[i - 1].turn}
            to={family.links[i].turn}
            color={family_accents[number % family_accents.size].color}
          />
        }
      }
      <rect x={-spacing / 2} width="100%" height="20" rx="10" fill="#a9703f"/>
    </svg>
  </div>
}

view Arrow(from: Int, to: Int, color: Literal) {
  (start, end) = (from * spacing + 40, to * spacing - 40)

  // An arrow that spans more than 11 vases rises no higher, or it would leave the picture.
  top = arrow_level - 120 - 30 * min(to - from, 11)

  <path
    class="arrow"
    d="M {start} {arrow_level} C {start} {top} {end} {top} {end} {arrow_level} l -36 -32 l 36 32 l 24 -42"
    pathLength="1"
    stroke={color}
    style.animation-delay="{400 + 150 * from}ms"
  />
}
