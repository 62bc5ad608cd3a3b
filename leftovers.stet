// Finds and ranks the recipes that best use up someone's leftovers.
//
//     cookbook = Cookbook.new(recipes)
//     for dinner in cookbook.suggest(["cabbage", "egg", "rice"]) {
//       Console.print("{dinner.name} also needs {dinner.missing.join(", ")}")
//     }

pub module

import ./drafts
import ./index { Index }
import ./ranking
import ./records { Record, Records }
import ./vocabulary { Ingredient, Vocabulary }

// The index numbers recipes with u32s.
pub const max_recipes = 1 << 32

pub data Recipe { name: Text, ingredients: List<Text> }

// `uses` and `missing` share out the recipe's ingredients, in its own order and spelling.
pub data Suggestion {
  position: Size,  // Where the recipe was in the list that the cookbook was made from.
  name: Text,
  uses: List<Text>,
  missing: List<Text>,
}

// An index of a recipe collection, which doesn't change once it's made.
pub type Cookbook { internal vocabulary: Vocabulary, records: Records, index: Index }

// Indexes a collection. An ingredient that a recipe lists twice counts once, and a blank one is
// ignored.
pub fn Cookbook.new(recipes: [Recipe]) -> Cookbook {
  require recipes.size <= max_recipes

  (words, stored) = store(recipes)
  recipe_index = Index.new(recipes.size, words.ingredient_count(), (number, edit ingredients) => {
    record = stored.get(number)
    for at in 0..record.count { ingredients.push(words.ingredient(record.spelling(at))) }
  })

  Cookbook { vocabulary: words, records: stored, index: recipe_index }
}

// This is a function of its own so that the drafts are freed before the index is made.
fn store(recipes: [Recipe]) -> (Vocabulary, Records) {
  (words, all_drafts) = drafts.read_all(recipes)
  stored = Records.new(recipes, all_drafts, words.spelling_count())
  (words, stored)
}

// Whether any recipe uses this ingredient. `suggest` can do nothing with a leftover that none does.
pub fn Cookbook.has_ingredient(self, name: Str) -> Bool { @vocabulary.find(name) is not none }

// Returns the best `limit` of the recipes that use any of the leftovers. Those that use the most
// come first, then those with the fewest ingredients missing, and then those that came earlier in
// the collection.
pub fn Cookbook.suggest(self, leftovers: [Text], limit: Size = 10) -> List<Suggestion> {
  ingredients = @vocabulary.find_all(leftovers)
  best = ranking.best_matches(@index, ingredients, limit).map(each => each.recipe)

  var suggestions = List<Suggestion>(), on_hand = OnHand.new(ingredients)
  suggestions.reserve_exact(best.size)
  for group in best.chunks(32) {
    @records.prefetch(group)
    for number in group { suggestions.push(@describe(@records.get(number), on_hand)) }
  }

  suggestions
}

// The leftovers, in rising order, and a filter that rules out most other ingredients at a glance.
type OnHand { leftovers: [Ingredient], filter: [u64; 64] }

fn OnHand.new(leftovers: [Ingredient]) -> OnHand {
  var filter = [u64(0); 64]
  for each in leftovers { filter[each / 64 % 64] |= u64(1) << (each % 64) }
  OnHand { leftovers, filter }
}

inline fn OnHand.has(self, ingredient: Ingredient) -> Bool {
  ((@filter[ingredient / 64 % 64] >> (ingredient % 64)) & 1) == 1 and @leftovers.has(ingredient)
}

fn Cookbook.describe(self, record: Record, on_hand: OnHand) -> Suggestion {
  var uses = List<Text>(), missing = List<Text>()
  uses.reserve_exact(min(record.count, on_hand.leftovers.size))
  missing.reserve_exact(record.count - 1)
  for at in 0..record.count {
    spelling = record.spelling(at)
    edit side = if on_hand.has(@vocabulary.ingredient(spelling)) { uses } else { missing }
    side.push(@vocabulary.text(spelling))
  }

  Suggestion { position: record.position, name: record.name(), uses, missing }
}
