// How the noon's findings are put into words.
import ../rules/habits { Way }
import ../rules/measures { Measure, rounded_quotient }
import ../rules/vase { millimeter }

pub table definition(measure: Measure) -> Str {
  :neck    => "The longest stretch, above a lobe or the belly, that's at most three fifths as wide as the belly. A lobe is a bump that's wider than that, and at least an eighth of the way up."
  :bumps   => "The places where the wall swells out and turns back in, including the belly."
  :height  => "From the foot to the lip."
  :belly   => "The widest bump, or the lower half if that's wider, leaving out the foot and rim."
  :mouth   => "The width at the lip."
  :foot    => "The width at the bottom."
  :balance => "How far up its height a paper cutout of the vase would balance."
}

pub table comparison(measure: Measure, way: Way) -> Str {
  :neck                     | :up   => "longer"
  :height                   | :up   => "taller"
  :neck or :height          | :down => "shorter"
  :bumps                    | :up   => "gained"
  :bumps                    | :down => "lost"
  :belly or :mouth or :foot | :up   => "wider"
  :belly or :mouth or :foot | :down => "narrower"
  :balance                  | :up   => "higher"
  :balance                  | :down => "lower"
}

pub table headline(measure: Measure, way: Way) -> Str {
  :neck    | :up   => "You lengthen necks"
  :neck    | :down => "You shorten necks"
  :bumps   | :up   => "You add bumps"
  :bumps   | :down => "You smooth bumps away"
  :height  | :up   => "You build taller"
  :height  | :down => "You build shorter"
  :belly   | :up   => "You fatten bellies"
  :belly   | :down => "You slim bellies"
  :mouth   | :up   => "You widen mouths"
  :mouth   | :down => "You narrow mouths"
  :foot    | :up   => "You broaden feet"
  :foot    | :down => "You narrow feet"
  :balance | :up   => "You lift the weight"
  :balance | :down => "You let the weight sink"
}

pub fn centimeters(length: Size) -> Text {
  millimeters = rounded_quotient(length, millimeter)
  "{millimeters / 10}.{millimeters % 10} cm"
}

pub fn amount(measure: Measure, value: Size) -> Text {
  match measure.unit {
    :length => centimeters(value)
    :percent => "{value}%"
    :count => value.with_noun("bump", "bumps")
  }
}

// The size of a change, without its direction.
pub fn difference(measure: Measure, change: Int) -> Text {
  if measure.unit == :percent { "{change.abs()} points" } else { amount(measure, change.abs()) }
}

pub fn change_text(measure: Measure, way: Way, change: Int) -> Text {
  "{difference(measure, change)} {comparison(measure, way)}"
}

pub fn allowance(measure: Measure) -> Text {
  if measure.unit == :count { return "" }
  "A change of under {difference(measure, measure.least_change)} counts as steady."
}

expect allowance(:height) == "A change of under 1.5 cm counts as steady."
expect change_text(:neck, :up, 415) == "4.2 cm longer"
expect change_text(:bumps, :down, -1) == "1 bump lost"
expect change_text(:balance, :down, -7) == "7 points lower"
