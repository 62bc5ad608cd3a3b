// Finds and ranks the recipes that best use up someone's leftovers.
//
//     cookbook = Cookbook.new(recipes)
//     for dinner in cookbook.suggest(["cabbage", "egg", "rice"]) {
//       Console.print("{dinner.name} also needs {dinner.missing.join(", ")}")
//     }

pub module

// Every index, sum and range has to be proved safe, in all of the package.
must only panic explicitly

part proofs/leftovers

import ./drafts
import ./index { Index }
import ./keys { ingredient_key, key_of }
import ./kitchen_search
import ./kitchen_search_spec {
  are_the_best_fits, count_missing, have_lists, is_a_fit, is_allowed, numbers_break_ties, outranks,
  stock_of,
}
import ./leftover_search
import ./lists { Lists, are_indexed, count_listed }
import ./queries { Query, are_ingredients_of }
import ./records { Entry, Records, are_entries }
import ./rules {
  does_fit, is_better, is_listed_in, is_named, is_true_of, missing_from, needs, taken_by, used_by,
}
import ./suggestions { are_known, is_written_from, spells_one_of, those_among, those_outside }
import ./vocabulary { Ingredient, Spelling, Vocabulary, are_spelled }

// The index numbers recipes with u32s.
pub const max_recipes = 1 << 32

// The ingredients have to be bare names. Ruling out "egg" doesn't hide "2 eggs" or "eggs, beaten".
pub data Recipe { name: Text, ingredients: List<Text> }

// What a search should know besides the leftovers. Each part can be left out.
pub data Kitchen {
  // What I have, but needn't use up. One that's also a leftover is a leftover.
  cupboard: List<Text> = [],

  // What I can't eat. Only whole names match, so "peanut" rules out "peanuts", but not "peanut
  // butter".
  ruled_out: List<Text> = [],

  // What every suggestion has to use. Each counts as a leftover.
  must_use: List<Text> = [],

  // How many ingredients may be missing. With none, there's no cap.
  most_to_buy: Size? = none,
}

// The three lists share out the recipe's ingredients, in its own order and spelling.
pub data Suggestion {
  position: Size,  // Where the recipe was in the list that the cookbook was made from.
  name: Text,
  uses: List<Text>,
  from_cupboard: List<Text> = [],
  missing: List<Text>,
}

// An index of a recipe collection, which doesn't change once it's made.
pub type Cookbook {
  pub readonly recipes: ProofOnly<List<Recipe>>,  // This is for claims, and takes no memory.
  internal readonly vocabulary: Vocabulary,
  records: Records,
  index: Index,
}
  claim are_entries(@vocabulary, @records.entries, @recipes)
  claim are_lists_of(@vocabulary, @records.entries, @index.lists)

// Indexes a collection. An ingredient that a recipe lists twice counts once, even as "egg" and
// "eggs", and a blank one is ignored.
pub fn Cookbook.new(recipes: [Recipe]) -> Cookbook {
  require recipes.size <= max_recipes
  claim result.recipes == recipes

  (words, stored) = store(recipes)
  recipe_index = index_of(stored, words)
  Cookbook { recipes: proof_only(recipes), vocabulary: words, records: stored, index: recipe_index }
}

// This is a function of its own so that the drafts are freed before the index is made.
fn store(recipes: [Recipe]) -> (Vocabulary, Records) {
  require recipes.size <= max_recipes
  claim are_entries(result.0, result.1.entries, recipes)

  (words, all_drafts) = drafts.read_all(recipes)
  stored = Records.new(recipes, all_drafts, words)
  (words, stored)
}

fn index_of(stored: Records, words: Vocabulary) -> Index {
  require stored.count <= max_recipes
  claim are_lists_of(words, stored.entries, result.lists)

  Index.new(stored.count, words.ingredient_count(), (number, edit ingredients) => {
    add_ingredients(stored, words, number, edit ingredients)
  })
}

inline fn add_ingredients(
  stored: Records,
  words: Vocabulary,
  number: Size,
  edit out: List<Ingredient>,
) {
  claim number < stored.count and out == old out + meanings(words, stored.entries[number].spellings)

  if number >= stored.count { panic("the index only asks about recipes that are stored") }

  record = stored.get(number)
  for at in 0..record.count {
    invariant out == old out + meanings(words, record.entry.spellings[..at])

    spelling = record.spelling(at)
    if u32(spelling) >= words.spelling_count() { panic("records are written with this vocabulary") }
    out.push(words.ingredient(spelling))
  }
}

// Whether a name has nothing but white space and the invisible characters that are dropped. Such a
// name is ignored, in a recipe or in a search.
pub fn is_blank(name: Str) -> Bool {
  claim result == key_of(name).is_empty()

  ingredient_key(name).is_empty()
}

// Returns each ingredient once, in the first spelling given, and leaves out blanks.
pub fn without_repeats(names: [Text]) -> List<Text> {
  claim result == needs(names)

  var seen = Set<Text>(), firsts = List<Text>()
  for at, name in names {
    invariant firsts == needs(names[..at])
    invariant every other: Text {
      seen.has(other) == any first in firsts { key_of(first) == other.bytes }
    }

    key = ingredient_key(name)
    prove key.bytes == key_of(name)
    if not key.is_empty() and seen.add(key) { firsts.push(name) }
  }

  firsts
}

// Whether any recipe uses this ingredient, in the singular or the plural. `suggest` can do nothing
// with a leftover that none does.
pub fn Cookbook.has_ingredient(self, name: Str) -> Bool {
  claim never panics
  claim terminates
  claim result or every recipe in @recipes { not is_named(needs(recipe.ingredients), name) }

  proof knows_what_is_needed(self, name)
  @vocabulary.find(name) is not none
}

// Returns the best `limit` of the recipes that use any of the leftovers and fit the kitchen. Those
// that use the most come first, then those with the fewest ingredients missing, and then those that
// came earlier in the collection.
pub fn Cookbook.suggest(
  self,
  leftovers: [Text],
  limit: Size = 10,
  kitchen: Kitchen = Kitchen {},
) -> List<Suggestion> {
  claim never panics
  claim terminates
  claim result.size <= limit

  // Each suggestion fits, and says just what it uses, takes from the cupboard and is missing.
  claim every each in result { is_true_of(@recipes, leftovers, kitchen, each) }

  // Nobody is shown what they can't eat, wherever else they named it.
  claim every each in result {
    every name in @recipes[each.position].ingredients {
      key_of(name).is_empty() or not is_named(kitchen.ruled_out, name)
    }
  }

  // Nobody is sent to buy more than they would, and no ingredient is lost or listed twice.
  claim every each in result {
    each.missing.size <= (kitchen.most_to_buy else each.missing.size)
      and each.uses.size + each.from_cupboard.size + each.missing.size
        == needs(@recipes[each.position].ingredients).size
  }

  // No recipe appears twice.
  claim every j in 0..result.size {
    every i in 0..j { result[i].position != result[j].position }
  }

  // Better recipes come first.
  claim every j in 0..result.size {
    every i in 0..j {
      is_better(@recipes, leftovers, kitchen, result[i].position, result[j].position)
    }
  }

  // A recipe that fits is only left out if better ones take all of the places.
  claim every position, recipe in @recipes {
    not does_fit(recipe, leftovers, kitchen)
      or (any each in result { each.position == position })
      or result.size == limit and every each in result {
        is_better(@recipes, leftovers, kitchen, each.position, position)
      }
  }

  query = Query.new(@vocabulary, leftovers, kitchen) else {
    proof nothing_fits(self, kitchen)
    return []
  }

  best = @best_recipes(query, limit)
  found = suggestions.describe(best, query.leftovers, query.cupboard, @records, @vocabulary)
  proof keeps_the_rules(self, leftovers, kitchen, query, limit, best, found)
  found
}

// Returns the numbers of the recipes to suggest. Leftovers alone have a much quicker search.
fn Cookbook.best_recipes(self, query: Query, limit: Size) -> List<u32> {
  proved require have_lists(@index.lists, query)
  claim never panics
  claim terminates
  claim are_the_best_fits(@index.lists, @records.entries, query, limit, result)

  if not query.is_plain() {
    return kitchen_search.best_recipes(@index.lists, @records, query, limit)
  }

  best = leftover_search.best_matches(@index, query.leftovers, limit)
  proof numbers_break_ties(@index.lists, @records.entries, query, limit, best)
  best.map(each => each.recipe)
}
