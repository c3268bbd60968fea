// The names that potters sign with.
import unicode
import ./refusal { Refusal }

const longest_name = 20

// A character is what a person sees as one, such as a letter along with its accent.
pub type Name = Text where 1 <= unicode.grapheme_count(it) <= longest_name

pub fn read_name(typed: Str) -> Name {
  trimmed = unicode.trim(typed)
  if trimmed.is_empty() { fail Refusal.blank_name }
  Name.of(trimmed) else fail Refusal.long_name
}

pub fn is_same_potter(one: Str, other: Str) -> Bool { key_of(one) == key_of(other) }

const dot_above = '\u{307}'

// What tells one potter from another. Case doesn't, and since a name's language isn't known, nor
// does the dot on an I.
fn key_of(name: Str) -> Text {
  var key = "", is_on_i = false
  for character in unicode.nfd(unicode.name_key(name)).chars {
    if unicode.mark_category(character) is none { is_on_i = character is 'i' | 'ı' }
    match character {
      'ı' => key.push('i')
      _ if character == dot_above and is_on_i => {}
      else => key.push_char(character)
    }
  }

  key
}
