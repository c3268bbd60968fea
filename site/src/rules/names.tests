test "a name has 1 to 20 characters once it's trimmed" {
  character = each("k", "è", "e\u{300}", "陶", "👩‍🎨")
  expect read_name(character) == character
  expect read_name("  {character.repeat(20)}\u{a0}") == character.repeat(20)
  expect read_name(character.repeat(21)) fails Refusal.long_name
  expect read_name(each("", "   ", "\u{3000}")) fails Refusal.blank_name
}

test "case doesn't tell potters apart, but an accent does" {
  expect is_same_potter("Grès", each("GRÈS", "grès", "GRE\u{300}S"))
  expect not is_same_potter("Grès", "Gres")
}

test "a name is the same potter in any case, whatever its alphabet" {
  for code in 0..0x20000 {
    letter = "{Char.of(code) else continue}"
    for other in [unicode.upper(letter), unicode.lower(letter)] {
      if other != letter { expect is_same_potter("A{letter}a", "A{other}a") }
    }
  }
}

test "I, i, İ and ı are one letter, and any other accent on it counts" {
  letters = ["I", "i", "İ", "ı", "I\u{307}", "i\u{307}"]
  (one, other) = (each(letters), each(letters))
  for accent in ["\u{301}", "\u{308}", "\u{323}", "\u{328}"] {
    expect is_same_potter("S{one}l{one}{accent}", "S{other}l{other}{accent}")
    expect not is_same_potter("S{one}{accent}la", "S{other}la")
  }

  expect not is_same_potter("{one}ż", "{other}z")
}

// What a reader sees of a name, and the ways in which each part of it can be typed.
type Part = letter | accented | apostrophe | gap

fn typings_of(part: Part) -> List<Text> {
  match part {
    :letter => ["e", "E"]
    :accented => ["è", "E\u{300}", "e\u{200d}\u{300}"]
    :apostrophe => ["'", "’", "‘"]
    :gap => [" ", "  ", "\u{a0}", " \u{200b} ", "\u{2009}\u{3000}\t"]
  }
}

const unseen: List<Text> = ["", "\u{200b}", "\u{200c}", "\u{200d}", "\u{2060}", "\u{feff}"]

fn typed_as(parts: [(Part, u8)]) -> Text {
  parts
    .map(((part, way)) => {
      typings_of(part)[Int(way) % typings_of(part).size] + unseen[Int(way) / 5 % unseen.size]
    })
    .join("")
}

fn as_seen(parts: [(Part, u8)]) -> List<Text> {
  parts
    .map(it => if it.0 == :gap { " " } else { "{Int(it.0)}" })
    .join("")
    .words()
    .list()
    .map(word => Text(word))
}

test "names are one potter exactly when they look the same, and blank when nothing shows" (
  one: [(Part, u8); 4],
  other: [(Part, u8); 4],
) {
  retyped = List.filled_by(4, i => (one[i].0, other[i].1))
  expect is_same_potter(typed_as(one), typed_as(retyped))
  for size in 0..=4 {
    for other_size in 0..=4 {
      (left, right) = (one[..size], other[..other_size])
      expect is_same_potter(typed_as(left), typed_as(right)) == (as_seen(left) == as_seen(right))
    }
  }

  expect read_name(typed_as(one.map(it => (Part.gap, it.1)))) fails Refusal.blank_name
  if not as_seen(one).is_empty() { expect read_name(typed_as(one)) succeeds }
}

test "zero-width characters alone are blank, and other look-alikes stay apart" {
  expect read_name(each(unseen).repeat(each(1, 21))) fails Refusal.blank_name
  expect not is_same_potter("O'Neil", each("\u{41e}'Neil", "O`Neil", "ONeil", "O' Neil"))
}
