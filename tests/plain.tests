// The package's rules, written plainly and slowly for the tests to compare it with. This shares no
// code with what it checks.

import leftovers { Kitchen, Recipe, Suggestion }
import unicode

pub const invisibles = "\u{feff}\u{200b}\u{2060}\u{ad}"
pub const apostrophes = "'\u{2018}\u{2019}"

// The steps that make two names the same ingredient, one after another.
pub fn plain_key(name: Str) -> Text {
  var text: Text = name
  for c in invisibles.chars { text = text.replace("{c}", "") }
  text = unicode.words(text).join(" ")
  for c in apostrophes.chars { text = text.replace("{c}", "'") }
  text = unicode.name_key(text)

  if text != "s" and not text.ends_with("ss") { text = "{text.trim_suffix("s")}" }
  if ["i", "o", "x", "ch", "sh", "ss"].any(before => text.ends_with("{before}e")) {
    text = "{text.trim_suffix("e")}"
  }

  if text.ends_with("y") { "{text.trim_suffix("y")}i" } else { text }
}

// The spec's words, with no index: look at every recipe, and sort them all.
pub fn plain_suggest(
  recipes: [Recipe],
  leftovers: [Text],
  limit: Size,
  kitchen: Kitchen = Kitchen {},
) -> List<Suggestion> {
  must_use = kitchen.must_use.map(name => plain_key(name)).filter(key => not key.is_empty())
  left_over = leftovers.map(name => plain_key(name)) + must_use
  cupboard = kitchen.cupboard.map(name => plain_key(name))
  ruled_out = kitchen.ruled_out.map(name => plain_key(name))
  var all = List<Suggestion>()
  for position, each in recipes {
    var seen = List<Text>()
    var uses = List<Text>(), from_cupboard = List<Text>(), missing = List<Text>()
    for written in each.ingredients {
      name = unicode.trim(written)
      key = plain_key(written)
      if key.is_empty() or seen.has(key) { continue }
      seen.push(key)
      if left_over.has(key) {
        uses.push(name)
      } else if cupboard.has(key) {
        from_cupboard.push(name)
      } else {
        missing.push(name)
      }
    }

    if ruled_out.any(key => seen.has(key)) { continue }
    if not must_use.all(key => seen.has(key)) { continue }
    if kitchen.most_to_buy is some(most) and missing.size > most { continue }
    if not uses.is_empty() {
      all.push(Suggestion { position, name: each.name, uses, from_cupboard, missing })
    }
  }

  all.sort_by(each => (-each.uses.size, each.missing.size, each.position))
  all.truncate(limit)
  all
}
