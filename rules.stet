// Says what the suggestions should be, in terms of the caller's recipes and leftovers alone. The
// claims of `Cookbook.suggest` are in these terms, and none of this is built.

import ./leftovers { Recipe, Suggestion }
import ./vocabulary { key_of, trimmed }

pub spec fn is_named(names: [Text], name: Str) -> Bool {
  any each in names { key_of(each) == key_of(name) }
}

// The first mention of each ingredient, leaving out blanks.
pub spec fn needs(names: [Text]) -> [Text] {
  claim every j in 0..result.size {
    every i in 0..j { key_of(result[i]) != key_of(result[j]) }
  }

  last = names.last() else return []
  before = needs(names[..names.size - 1])
  if key_of(last).is_empty() or is_named(before, last) { before } else { before + [last] }
}

pub spec fn used_by(recipe: Recipe, leftovers: [Text]) -> [Text] {
  needs(recipe.ingredients).filter(name => is_named(leftovers, name))
}

pub spec fn missing_from(recipe: Recipe, leftovers: [Text]) -> [Text] {
  needs(recipe.ingredients).filter(name => not is_named(leftovers, name))
}

pub spec fn are_trimmed(texts: [Text], names: [Text]) -> Bool {
  texts.size == names.size and every at, name in names { texts[at].bytes == trimmed(name) }
}

// A suggestion names a recipe that uses some leftover, and says just what it uses and is missing.
pub spec fn is_true_of(recipes: [Recipe], leftovers: [Text], suggestion: Suggestion) -> Bool {
  recipes.get(suggestion.position) is some(recipe)
    and suggestion.name == recipe.name
    and suggestion.uses.size > 0
    and are_trimmed(suggestion.uses, used_by(recipe, leftovers))
    and are_trimmed(suggestion.missing, missing_from(recipe, leftovers))
}

// A recipe is better if it uses more leftovers, then if it's missing less, and then if it's
// earlier.
pub spec fn is_better(recipes: [Recipe], leftovers: [Text], this: Int, that: Int) -> Bool {
  if not (0 <= this < recipes.size and 0 <= that < recipes.size) { return false }

  more_used = used_by(recipes[this], leftovers).size - used_by(recipes[that], leftovers).size
  more_missing =
    missing_from(recipes[this], leftovers).size - missing_from(recipes[that], leftovers).size
  if more_used != 0 {
    more_used > 0
  } else if more_missing != 0 {
    more_missing < 0
  } else {
    this < that
  }
}
