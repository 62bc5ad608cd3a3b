// Says what the suggestions should be, in terms of the caller's recipes, leftovers and kitchen
// alone. Two names are the same ingredient if keys.stet gives them the same key. The claims of
// `Cookbook.suggest` are in these terms, and none of this is built.

import unicode
import ./keys { key_of }
import ./leftovers { Kitchen, Recipe, Suggestion }

// The rule for singulars and plurals, on a name that has been through the other steps.
pub spec fn stem_of(name: [u8]) -> [u8] { with_y_as_i(without_e(without_s(name))) }

spec fn without_s(name: [u8]) -> [u8] {
  if name is [.., before, 's'] and before != 's' { name[..name.size - 1] } else { name }
}

spec fn without_e(name: [u8]) -> [u8] {
  if name.ends_with("ie")
      or name.ends_with("oe")
      or name.ends_with("xe")
      or name.ends_with("che")
      or name.ends_with("she")
      or name.ends_with("sse") {
    name[..name.size - 1]
  } else {
    name
  }
}

spec fn with_y_as_i(name: [u8]) -> [u8] {
  if name is [.., 'y'] { name[..name.size - 1] + ['i'] } else { name }
}

pub spec fn is_named(names: [Text], name: Str) -> Bool {
  any each in names { key_of(each) == key_of(name) }
}

// The first mention of each ingredient, leaving out blanks.
pub spec fn needs(names: [Text]) -> [Text] {
  claim every j in 0..result.size {
    every i in 0..j { key_of(result[i]) != key_of(result[j]) }
  }

  last = names.last() else return []
  before = needs(names[..names.size - 1])
  if key_of(last).is_empty() or is_named(before, last) { before } else { before + [last] }
}

// A blank name isn't an ingredient, so no recipe lists it.
pub spec fn is_listed_in(recipe: Recipe, name: Str) -> Bool {
  not key_of(name).is_empty() and is_named(recipe.ingredients, name)
}

// What must be used counts as a leftover.
pub spec fn used_by(recipe: Recipe, leftovers: [Text], kitchen: Kitchen) -> [Text] {
  needs(recipe.ingredients).filter(name => is_named(leftovers + kitchen.must_use, name))
}

pub spec fn rest_of(recipe: Recipe, leftovers: [Text], kitchen: Kitchen) -> [Text] {
  needs(recipe.ingredients).filter(name => not is_named(leftovers + kitchen.must_use, name))
}

pub spec fn taken_by(recipe: Recipe, leftovers: [Text], kitchen: Kitchen) -> [Text] {
  rest_of(recipe, leftovers, kitchen).filter(name => is_named(kitchen.cupboard, name))
}

pub spec fn missing_from(recipe: Recipe, leftovers: [Text], kitchen: Kitchen) -> [Text] {
  rest_of(recipe, leftovers, kitchen).filter(name => not is_named(kitchen.cupboard, name))
}

// A recipe lists nothing that's ruled out, and all that must be used.
pub spec fn is_welcome(recipe: Recipe, kitchen: Kitchen) -> Bool {
  (every name in kitchen.ruled_out { not is_listed_in(recipe, name) })
    and every name in kitchen.must_use { key_of(name).is_empty() or is_listed_in(recipe, name) }
}

pub spec fn does_fit(recipe: Recipe, leftovers: [Text], kitchen: Kitchen) -> Bool {
  used_by(recipe, leftovers, kitchen).size > 0
    and is_welcome(recipe, kitchen)
    and if kitchen.most_to_buy is some(most) {
      missing_from(recipe, leftovers, kitchen).size <= most
    } else {
      true
    }
}

// A name without its outer space.
pub spec fn trimmed(name: Str) -> [u8] {
  opaque

  if name.size <= Size.max_items() and known_trim(name) is some(text) { text.bytes } else { [] }
}

// To a proof, this is none if the call doesn't return.
fn known_trim(name: Str) -> Str? { unicode.trim(name) }

pub spec fn are_trimmed(texts: [Text], names: [Text]) -> Bool {
  texts.size == names.size and every at, name in names { texts[at].bytes == trimmed(name) }
}

// A suggestion names a recipe that fits, and says just what it uses, takes and is missing.
pub spec fn is_true_of(
  recipes: [Recipe],
  leftovers: [Text],
  kitchen: Kitchen,
  suggestion: Suggestion,
) -> Bool {
  recipes.get(suggestion.position) is some(recipe)
    and does_fit(recipe, leftovers, kitchen)
    and suggestion.name == recipe.name
    and suggestion.uses.size > 0
    and are_trimmed(suggestion.uses, used_by(recipe, leftovers, kitchen))
    and are_trimmed(suggestion.from_cupboard, taken_by(recipe, leftovers, kitchen))
    and are_trimmed(suggestion.missing, missing_from(recipe, leftovers, kitchen))
}

// A recipe is better if it uses more leftovers, then if it's missing less, and then if it's
// earlier.
pub spec fn is_better(
  recipes: [Recipe],
  leftovers: [Text],
  kitchen: Kitchen,
  this: Int,
  that: Int,
) -> Bool {
  if not (0 <= this < recipes.size and 0 <= that < recipes.size) { return false }

  more_used = used_by(recipes[this], leftovers, kitchen).size
    - used_by(recipes[that], leftovers, kitchen).size
  more_missing = missing_from(recipes[this], leftovers, kitchen).size
    - missing_from(recipes[that], leftovers, kitchen).size
  if more_used != 0 {
    more_used > 0
  } else if more_missing != 0 {
    more_missing < 0
  } else {
    this < that
  }
}
