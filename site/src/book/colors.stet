// The colors that a potter and their mornings have on every page of the book.
import fnv
import ../drawing/accents { Accent }
import ../drawing/pot { Glaze }
import ../rules/book { Potter }

const glazes: List<Glaze> = [:cobalt, :oxblood, :lagoon, :heather, :moss]

// It goes by the name, so it stays the same as other potters come and go.
pub fn potter_glaze(potter: Potter) -> Glaze { glazes[Int(fnv.hash_32(potter.name)) % glazes.size] }

// A potter's first morning is number 1.
pub fn morning_color(number: Int) -> Literal { Accent.all[(number - 1) % Accent.all.size].color }
