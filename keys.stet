// Says when two names are the same ingredient, which is when they have the same key.

import unicode
import ./rules { stem_of }

const printable = ascii_set_where(c => c is ' '..='~')

// Returns what a name shares with its other spellings, and with its singular or plural. A blank
// name's key is empty.
pub fn ingredient_key(name: Str) -> Text {
  claim result.bytes == stem_of(folded(name).bytes)

  // The rule for plurals makes no name blank, not even "s".
  claim result.is_empty() == folded(name).is_empty()

  stem(folded(name))
}

// A name's `ingredient_key`, for claims.
pub spec fn key_of(name: Str) -> [u8] {
  opaque

  if name.size <= Size.max_items() and known_key(name) is some(key) { key.bytes } else { [] }
}

// To a proof, this is none if the call doesn't return.
pub fn known_key(name: Str) -> Text? { ingredient_key(name) }

// Returns what a folded name shares with its singular or plural, as "berri" for "berry" and
// "berries". It's a guess at English, from the end of the name alone.
fn stem(take name: Text) -> Text {
  claim result.bytes == stem_of((old name).bytes)

  if name.size > 1 and name.ends_with("s") and not name.ends_with("ss") { _ = name.pop() }
  if name.strip_suffix("e") is some(rest) and drops_an_e(rest) { _ = name.pop() }
  if name.ends_with("y") {
    _ = name.pop()
    name.push('i')
  }

  name
}

inline fn drops_an_e(before: [u8]) -> Bool {
  before is [.., 'i' | 'o' | 'x'] | [.., 'c' | 's', 'h'] | [.., 's', 's']
}

// Returns a name without its case, its outer space, or the differences that nobody can see.
fn folded(name: Str) -> Text {
  // These two cases are only for speed. Between them they take nearly every name.
  if not name.contains("  ") {
    if name.bytes.skip(0, printable) == name.size { return name.trim().lower_ascii() }
    if name.chars.all(c => read_as(c) == c) { return unicode.name_key(name) }
  }

  // Tidying comes first, since dropping a character can bring a letter and its accent together.
  unicode.name_key(tidied(name))
}

// Returns what a character is read as, or none if it's dropped.
inline fn read_as(c: Char) -> Char? {
  match c {
    // A byte-order mark, a zero-width space, a word joiner and a soft hyphen.
    '\u{feff}' | '\u{200b}' | '\u{2060}' | '\u{ad}' => none
    '\u{2018}' | '\u{2019}' => '\''
    else => if c.is_space() { ' ' } else { c }
  }
}

// Reads each character, and keeps one space of each run.
fn tidied(name: Str) -> Text {
  // In JavaScript, looking at the end of `text` would copy all of it each time.
  var text = "", is_after_space = false
  for written in name.chars {
    c = read_as(written) else continue
    if c != ' ' or not is_after_space { text.push_char(c) }
    is_after_space = c == ' '
  }

  text
}
