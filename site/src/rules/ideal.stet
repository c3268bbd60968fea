// Whether the families grew alike, and the shape that they ended around.
import ./antiques { Antique }
import ./clay { lump }
import ./morning { Family }
import ./vase { Vase, ring_count }

// Each family's vase in each generation, beginning with the originals. A family that ends sooner
// than the others stays at its last copy.
pub fn generations_of(families: [Family]) -> List<List<Vase>> {
  claim if not families.is_empty() {
    result.first() == families.map(family => family.original())
      and result.last() == families.map(family => family.last_copy())
  }

  lines = families.map(family => family.vases())
  depth = lines.map(line => line.size).max() else 0
  List.filled_by(depth, generation => lines.map(line => line[min(generation, line.size - 1)]))
}

// The average of the families' last copies.
pub fn ideal_of(families: [Family]) -> Vase? {
  claim (result is none) == families.is_empty()
  claim if result is some(average) {
    average.height == families.sum(f => Int(f.last_copy().height)) / families.size
      and every ring in 0..ring_count {
        average.radii[ring] == families.sum(f => Int(f.last_copy().radii[ring])) / families.size
      }
  }

  if families.is_empty() { return none }

  lasts = families.map(family => family.last_copy())
  var ideal = Vase { ..lump, height: lasts.sum(last => Int(last.height)) / lasts.size }
  for ring in 0..ring_count {
    ideal.radii[ring] = lasts.sum(last => Int(last.radii[ring])) / lasts.size
  }

  ideal
}

// The average gap between matching points of two outlines that stand in the same place.
pub fn distance(a: Vase, b: Vase) -> Size {
  var total = 0.0
  for ring in 0..ring_count {
    (across, up) = (a.radii[ring] - b.radii[ring], a.level_of(ring) - b.level_of(ring))
    total += F64(across * across + up * up).sqrt()
  }

  (total / F64(ring_count)).round().to_int() else panic("a vase is finite")
}

// The average distance between two of these vases.
pub fn spread(vases: [Vase]) -> Size {
  var distances = List<Int>()
  for i, vase in vases {
    for other in vases[..i] { distances.push(distance(vase, other)) }
  }

  if distances.is_empty() { 0 } else { distances.sum() / distances.size }
}

// Closer and further hold the percentage by which the spread changed.
pub type Trend = closer(Int) | level | further(Int)

const least_percent = 10

pub fn trend(first_spread: Size, last_spread: Size) -> Trend {
  require first_spread > 0

  // The families drew together, or moved apart, exactly when their spread changed by a tenth.
  claim (result is :closer(_)) == (10 * last_spread <= 9 * first_spread)
  claim (result is :further(_)) == (10 * last_spread >= 11 * first_spread)

  // The figure is the share of the first spread that was lost or gained, rounded down.
  claim if result is :closer(share) | :further(share) {
    0 <= 100 * (last_spread - first_spread).abs() - share * first_spread < first_spread
  }

  percent = 100 * (last_spread - first_spread) / first_spread
  if percent <= -least_percent { return :closer(-percent) }
  if percent >= least_percent { return :further(percent) }
  :level
}

pub fn nearest_antique(vase: Vase) -> Antique {
  Antique.all.min_by(antique => distance(vase, antique.vase())) else panic("there are antiques")
}
