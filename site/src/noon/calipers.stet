// Marks on a vase that show where a measure was taken.
import ../drawing/paths { x_of, y_of }
import ../rules/measures { Measure, belly_of, bumps_of, neck_of }
import ../rules/vase { Ring, Vase, lip }

pub view Calipers(vase: Vase, measure: Measure) {
  path = marks(vase, measure)

  <g fill="none" stroke-linecap="round" stroke-linejoin="round">
    <path d={path} stroke="#fffaf0" stroke-width="9"/>
    <path class="calipers" d={path} stroke="#38251b" stroke-width="4"/>
  </g>
}

fn marks(vase: Vase, measure: Measure) -> Text {
  match measure {
    :neck => neck_of(vase).map(((bottom, top)) => beside(vase, bottom, top)) else ""
    :bumps => bumps_of(vase).map(ring => pointers(vase, ring)).join(" ")
    :height => beside(vase, 0, lip)
    :belly => across(vase, belly_of(vase))
    :mouth => across(vase, lip)
    :foot => across(vase, 0)
    :balance => "M -22 {y_of(vase, lip) * F64(measure.of(vase)) / 100.0} h 44 m -22 -22 v 44"
  }
}

fn beside(vase: Vase, bottom: Ring, top: Ring) -> Text {
  var x = 0.0
  for ring in bottom..=top { x = max(x, x_of(vase, ring) + 18.0) }

  "M {x - 9.0} {y_of(vase, bottom)} h 18 m -9 0 V {y_of(vase, top)} m -9 0 h 18"
}

fn across(vase: Vase, ring: Ring) -> Text {
  "M {-x_of(vase, ring)} {y_of(vase, ring)} m 0 -10 v 20 m 0 -10 H {x_of(vase, ring)} m 0 -10 v 20"
}

fn pointers(vase: Vase, ring: Ring) -> Text {
  (x, y) = (x_of(vase, ring) + 9.0, y_of(vase, ring))
  "M {x} {y} m 13 -11 l -13 11 l 13 11 M {-x} {y} m -13 -11 l 13 11 l -13 11"
}
