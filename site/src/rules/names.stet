// The names that potters sign with.
import unicode
import ./refusal { Refusal }

const longest_name = 20

// A character is what a person sees as one, such as a letter along with its accent. Pages from
// before unseen names were refused saved some that are all zero-width, so only `read_name` refuses
// those.
pub type Name = Text where 1 <= unicode.grapheme_count(it) <= longest_name

pub fn read_name(typed: Str) -> Name {
  trimmed = unicode.trim(typed)
  if is_blank(trimmed) { fail Refusal.blank_name }
  Name.of(trimmed) else fail Refusal.long_name
}

pub fn is_blank(name: Str) -> Bool { potter_key(name).is_empty() }
pub fn is_same_potter(one: Str, other: Str) -> Bool { potter_key(one) == potter_key(other) }

const dot_above = '\u{307}'

// The zero-width space, non-joiner and joiner, the word joiner, and the zero-width no-break space.
const zero_width = ['\u{200b}', '\u{200c}', '\u{200d}', '\u{2060}', '\u{feff}']

// What tells one potter from another. That leaves out case, the kind of apostrophe or space, and
// whatever has no width. A name's language isn't known, so it leaves out the dot on an I too.
pub fn potter_key(name: Str) -> Text {
  var key = "", is_on_i = false
  for character in unicode.nfd(unicode.name_key(name)).chars {
    if zero_width.has(character) or (character == dot_above and is_on_i) { continue }

    if unicode.mark_category(character) is none { is_on_i = character is 'i' | 'ı' }
    match character {
      'ı' => key.push('i')
      '‘' | '’' => key.push('\'')
      else => key.push_char(character)
    }
  }

  unicode.words(key).join(" ")
}
