// The names that potters sign with.
import unicode
import ./refusal { Refusal }

const longest_name = 20

// A character is what a person sees as one, such as a letter along with its accent.
pub type Name = Text where 1 <= unicode.grapheme_count(it) <= longest_name

pub fn read_name(typed: Str) -> Name {
  trimmed = unicode.trim(typed)
  if trimmed.is_empty() { fail Refusal.blank_name }
  Name.of(trimmed) else fail Refusal.long_name
}

pub fn is_same_potter(one: Str, other: Str) -> Bool { key_of(one) == key_of(other) }

const dot_above = '\u{307}'

// What tells one potter from another. Case doesn't, and since a name's language isn't known, nor
// does the dot on an I.
fn key_of(name: Str) -> Text {
  var key = "", is_on_i = false
  for character in unicode.nfd(unicode.name_key(name)).chars {
    if unicode.mark_category(character) is none { is_on_i = character is 'i' | 'ı' }
    match character {
      'ı' => key.push('i')
      _ if character == dot_above and is_on_i => {}
      else => key.push_char(character)
    }
  }

  key
}

test "a name has 1 to 20 characters once it's trimmed" {
  character = each("k", "è", "e\u{300}", "陶", "👩‍🎨")
  expect read_name(character) == character
  expect read_name("  {character.repeat(20)}\u{a0}") == character.repeat(20)
  expect read_name(character.repeat(21)) fails Refusal.long_name
  expect read_name(each("", "   ", "\u{3000}")) fails Refusal.blank_name
}

test "case doesn't tell potters apart, but an accent does" {
  expect is_same_potter("Grès", each("GRÈS", "grès", "GRE\u{300}S"))
  expect not is_same_potter("Grès", "Gres")
}

test "a name is the same potter in any case, whatever its alphabet" {
  for code in 0..0x20000 {
    letter = "{Char.of(code) else continue}"
    for other in [unicode.upper(letter), unicode.lower(letter)] {
      if other != letter { expect is_same_potter("A{letter}a", "A{other}a") }
    }
  }
}

test "I, i, İ and ı are one letter, and any other accent on it counts" {
  letters = ["I", "i", "İ", "ı", "I\u{307}", "i\u{307}"]
  (one, other) = (each(letters), each(letters))
  for accent in ["\u{301}", "\u{308}", "\u{323}", "\u{328}"] {
    expect is_same_potter("S{one}l{one}{accent}", "S{other}l{other}{accent}")
    expect not is_same_potter("S{one}{accent}la", "S{other}la")
  }

  expect not is_same_potter("{one}ż", "{other}z")
}
