// The stand on which a customer shows a vase.
import ../drawing/pot { Glaze, Pot }
import ../rules/vase { Vase }
import ./wheel { frame }

// The cloth has one shape, whatever is under it.
const cloth =
  "M 0 -420 C 70 -420 112 -404 126 -340 C 142 -260 146 -110 172 0 Q 140 16 112 4 Q 84 20 52 7"
    + " Q 18 22 -16 7 Q -50 20 -84 5 Q -130 18 -172 0 C -146 -110 -142 -260 -126 -340 C -112 -404 -70 -420 0 -420 Z"

const folds = "M 84 -380 Q 92 -160 112 4 L 92 11 Q 92 -180 84 -380 M 30 -330 Q 44 -140 52 7 L 34 13 Q 38 -160 30 -330"
  + " M -14 -390 Q -8 -160 -16 7 L -34 12 Q -16 -180 -14 -390 M -74 -350 Q -72 -150 -84 5 L -104 10 Q -80 -170 -74 -350"

// While it's covered, the vase is none, and isn't in the page at all.
pub view Stand(vase: Vase?, glaze: Glaze) {
  // A low window may have been scrolled to a button that's far from the vase.
  task come_into_view {
    run while vase is not none

    Window.scroll_to("stand")
  }

  <svg
    id="stand"
    class="stand"
    viewBox={frame}
    role="img"
    aria-label={if vase is none { "A vase under a cloth" } else { "The customer's vase" }}
  >
    <pattern
      id="gingham"
      width="36"
      height="36"
      patternUnits="userSpaceOnUse"
      patternTransform="rotate(40)"
    >
      <rect width="36" height="36" fill="#fbf5e6"/>
      <rect width="18" height="36" fill="#2f7d86" opacity="0.4"/>
      <rect width="36" height="18" fill="#2f7d86" opacity="0.4"/>
    </pattern>
    <path d="M -140 12 h 34 l -6 33 h -22 Z M 140 12 h -34 l 6 33 h 22 Z" fill="#5d371c"/>
    <path d="M -165 0 v 14 a 165 11 0 0 0 330 0 v -14 Z" fill="#7b4a26"/>
    <ellipse rx="165" ry="11" fill="#b57c48"/>
    <g class="cloth" class.lifted={vase is not none}>
      <path d={cloth} fill="url(#gingham)"/>
      <path d={folds} fill="#12393f" opacity="0.2"/>
    </g>
    // The cloth flies off behind the vase, so that it takes nothing from the look.
    if vase is some(shown) { <Pot vase={shown} glaze={glaze}/> }
  </svg>
}
