// The market square behind the stall, and the awning over it.

const house_heights: List<Int> = [300, 380, 330, 410, 290, 350, 270]
const cloth_colors: List<Literal> = ["#d98a76", "#e8c477", "#86b3ad", "#b7a0c2"]

// `progress` goes from 0 at opening time to 1 at noon, as the sun climbs and the dawn fades.
pub view Scenery(progress: F64) {
  <div class="scenery" aria-hidden="true">
    <div class="dawn" style.opacity={1.0 - progress}></div>
    <svg viewBox="0 0 1600 800" preserveAspectRatio="xMidYMax slice">
      <g class="sun" transform="translate({1330.0 - 260.0 * progress} {260.0 - 130.0 * progress})">
        <circle r="85" opacity="0.3"/>
        <circle r="52"/>
      </g>
      for house in 0..11 { <House number={house}/> }
      for tent in 0..6 { <Tent number={tent}/> }
      <Bunting/>
    </svg>
    <div class="haze"></div>
    <div class="awning"></div>
  </div>
}

view House(number: Int) {
  height = house_heights[number % house_heights.size]

  <g transform="translate({number * 150 - 20} {800 - height})">
    <path
      d="M 0 0 l 75 -64 l 75 64 v {height} h -150 Z"
      fill={if number % 2 == 0 { "#e3c3a3" } else { "#d8b79f" }}
    />
    for window in 0..6 {
      <rect
        x={24 + window % 3 * 40}
        y={22 + window / 3 * 64}
        width="22"
        height="38"
        rx="3"
        fill="#f7e9d2"
      />
    }
  </g>
}

view Tent(number: Int) {
  <g transform="translate({number * 290 + 70} 640)" fill={cloth_colors[number % cloth_colors.size]}>
    <path d="M -104 0 h 6 v 110 h 196 v -110 h 6 v 160 h -208 Z" fill="#b8977a"/>
    <path d="M -120 0 l 40 -56 h 160 l 40 56 Z"/>
    for scallop in 0..6 { <circle cx={scallop * 40 - 100} r="20"/> }
    <path d="M -76 110 v -30 h 44 v 30 M -6 110 v -24 h -14 l 8 -28 h 18 l 8 28 h -14 v 24 M 56 110 a 19 19 0 1 1 1 0"/>
  </g>
}

view Bunting() {
  for swag in 0..2 {
    <g transform="translate({swag * 800} 30)">
      <path d="M 0 0 Q 400 160 800 0" fill="none" stroke="#b8977a" stroke-width="2"/>
      for flag in 1..14 {
        along = F64(flag) / 14.0
        <path
          d="M -18 0 h 36 l -18 40 Z"
          transform="translate({800.0 * along} {320.0 * along * (1.0 - along)}) rotate({22.0 - 44.0 * along})"
          fill={cloth_colors[flag % cloth_colors.size]}
        />
      }
    </g>
  }
}
