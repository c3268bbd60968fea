// What can be measured about one vase.
import ./vase { Ring, Vase, centimeter, lip, millimeter, ring_count }

pub type Unit = length | percent | count

// A change that's smaller than a measure's `least_change` is put down to an unsteady hand.
pub table Measure | label: Str | unit: Unit | least_change: Int {
  neck            | "Neck"     | :length    | 20 * millimeter
  bumps           | "Bumps"    | :count     | 1
  height          | "Height"   | :length    | 15 * millimeter
  belly           | "Belly"    | :length    | centimeter
  mouth           | "Mouth"    | :length    | centimeter
  foot            | "Foot"     | :length    | centimeter
  balance         | "Balance"  | :percent   | 3
}

// Lengths are to the nearest millimeter, so that the figures on a shelf add up as they're printed.
pub fn Measure.of(self, vase: Vase) -> Int {
  exact = match self {
    :neck => neck_of(vase).map(((bottom, top)) => vase.level_of(top - bottom)) else 0
    :bumps => bumps_of(vase).size
    :height => vase.height
    :belly => 2 * vase.radii[belly_of(vase)]
    :mouth => 2 * vase.radii[lip]
    :foot => 2 * vase.radii[0]
    :balance => balance_of(vase)
  }

  if @unit == :length { rounded_quotient(exact, millimeter) * millimeter } else { exact }
}

const least_bump = 4 * millimeter

// The rings at which the wall has swelled out and then turns back in, from the foot up.
pub fn bumps_of(vase: Vase) -> List<Ring> {
  var bumps = List<Ring>()
  var hollow = vase.radii[0]
  var crest: Ring? = none
  for ring, radius in vase.radii {
    match crest {
      none if radius >= hollow + least_bump => crest = ring
      none => hollow = min(hollow, radius)
      some(widest) if radius > vase.radii[widest] => crest = ring
      some(widest) if radius <= vase.radii[widest] - least_bump => {
        bumps.push(widest)
        (crest, hollow) = (none, radius)
      }
      some(_) => {}
    }
  }

  bumps
}

// The body is all but the bottom and top eighths, which belong to the foot and the rim.
const body_bottom = lip / 8
const body_top = lip - lip / 8

// The widest bump below the rim, unless the body's lower half is wider. Higher up only a bump
// counts, as a flared mouth is no belly.
pub fn belly_of(vase: Vase) -> Ring {
  claim body_bottom <= result <= lip / 2 or bumps_of(vase).has(result)
  claim every ring in bumps_of(vase) { ring > body_top or vase.radii[ring] <= vase.radii[result] }

  // The rim is never taken for the belly, and nor is a ripple on a wider body.
  claim result <= body_top
  claim every ring in body_bottom..=lip / 2 { vase.radii[ring] <= vase.radii[result] }

  var widest: Ring = lip / 2
  for ring in bumps_of(vase) {
    if ring <= body_top and vase.radii[ring] > vase.radii[widest] { widest = ring }
  }

  for ring in reverse body_bottom..lip / 2 {
    if vase.radii[ring] > vase.radii[widest] { widest = ring }
  }

  widest
}

// A bump that's more than three fifths as wide as the belly, and at least an eighth of the way up.
spec fn is_lobe(vase: Vase, bump: Ring) -> Bool {
  5 * vase.radii[bump] > 3 * vase.radii[belly_of(vase)] and 8 * bump >= lip
}

fn lowest_lobe_or_belly(vase: Vase) -> Ring {
  claim result == belly_of(vase) or (bumps_of(vase).has(result) and is_lobe(vase, result))
  claim result <= belly_of(vase)
  claim every bump in bumps_of(vase) {
    if is_lobe(vase, bump) { result <= bump }
  }

  belly = belly_of(vase)
  var lowest = belly
  for bump in bumps_of(vase) {
    if body_bottom <= bump < lowest and 5 * vase.radii[bump] > 3 * vase.radii[belly] {
      lowest = bump
    }
  }

  lowest
}

spec fn could_be_neck(vase: Vase, bottom: Int, top: Int) -> Bool {
  (belly_of(vase) < bottom or any bump in bumps_of(vase) { is_lobe(vase, bump) and bump < bottom })
    and 0 <= bottom < top <= lip
    and every ring in bottom..=top { 5 * vase.radii[ring] <= 3 * vase.radii[belly_of(vase)] }
}

// The ends of the longest stretch that's above a lobe or the belly, and at most three fifths as
// wide as the belly.
pub fn neck_of(vase: Vase) -> (Ring, Ring)? {
  claim if result is some(neck) { could_be_neck(vase, neck.0, neck.1) }
  claim every low in 0..=lip {
    every high in 0..=lip {
      if could_be_neck(vase, low, high) { result is some(neck) and neck.1 - neck.0 >= high - low }
    }
  }

  // A stem is no neck: below a neck there's the belly, or a wider place that's above the foot.
  claim if result is some(neck) {
    belly_of(vase) < neck.0
      or any ring in body_bottom..neck.0 { vase.radii[ring] > vase.radii[neck.0] }
  }

  belly = belly_of(vase)
  lowest = lowest_lobe_or_belly(vase)
  var stretches = List<(Ring, Ring)>()
  var bottom = lowest + 1
  for ring in lowest + 1..ring_count {
    invariant lowest < bottom <= ring
    invariant bottom == lowest + 1 or 5 * vase.radii[bottom - 1] > 3 * vase.radii[belly]
    invariant every below in bottom..ring { 5 * vase.radii[below] <= 3 * vase.radii[belly] }
    invariant every stretch in stretches { could_be_neck(vase, stretch.0, stretch.1) }
    invariant every low in 0..=lip {
      every high in 0..ring {
        if could_be_neck(vase, low, high) {
          any stretch in stretches { stretch.1 - stretch.0 >= high - low }
        }
      }
    }

    if 5 * vase.radii[ring] > 3 * vase.radii[belly] {
      bottom = ring + 1
    } else if ring > bottom {
      stretches.push((bottom, ring))
    }
  }

  stretches.max_by(stretch => stretch.1 - stretch.0)
}

// How high the middle of the silhouette's area is, as a percentage of the height.
fn balance_of(vase: Vase) -> Int {
  // There's a trapezoid between each two rings. Both sums are six times too large, to stay whole.
  var area = 0, moment = 0
  for ring in 0..lip {
    (below, above) = (vase.radii[ring], vase.radii[ring + 1])
    area += 3 * (below + above)
    moment += 3 * (below + above) * ring + below + 2 * above
  }

  rounded_quotient(100 * moment, lip * area)
}

// Halves are rounded away from zero.
pub fn rounded_quotient(total: Int, parts: Int) -> Int {
  (2 * total + (if total < 0 { -parts } else { parts })) / (2 * parts)
}
