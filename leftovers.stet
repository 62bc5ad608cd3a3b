// Finds and ranks the recipes that best use up someone's leftovers.
//
//     cookbook = Cookbook.new(recipes)
//     for dinner in cookbook.suggest(["cabbage", "egg", "rice"]) {
//       Console.print("{dinner.name} also needs {dinner.missing.join(", ")}")
//     }

pub module

import ./drafts
import ./index { Index }
import ./ranking
import ./records { Records }
import ./suggestions
import ./vocabulary { Vocabulary }

// The index numbers recipes with u32s.
pub const max_recipes = 1 << 32

pub data Recipe { name: Text, ingredients: List<Text> }

// `uses` and `missing` share out the recipe's ingredients, in its own order and spelling.
pub data Suggestion {
  position: Size,  // Where the recipe was in the list that the cookbook was made from.
  name: Text,
  uses: List<Text>,
  missing: List<Text>,
}

// An index of a recipe collection, which doesn't change once it's made.
pub type Cookbook { internal readonly vocabulary: Vocabulary, records: Records, index: Index }
  claim @index.lists.ingredient_count == @vocabulary.ingredient_count()

// Indexes a collection. An ingredient that a recipe lists twice counts once, and a blank one is
// ignored.
pub fn Cookbook.new(recipes: [Recipe]) -> Cookbook {
  require recipes.size <= max_recipes

  (words, stored) = store(recipes)
  recipe_index = Index.new(recipes.size, words.ingredient_count(), (number, edit ingredients) => {
    record = stored.get(number)
    for at in 0..record.count { ingredients.push(words.ingredient(record.spelling(at))) }
  })

  Cookbook { vocabulary: words, records: stored, index: recipe_index }
}

// This is a function of its own so that the drafts are freed before the index is made.
fn store(recipes: [Recipe]) -> (Vocabulary, Records) {
  (words, all_drafts) = drafts.read_all(recipes)
  stored = Records.new(recipes, all_drafts, words)
  (words, stored)
}

// Whether any recipe uses this ingredient. `suggest` can do nothing with a leftover that none does.
pub fn Cookbook.has_ingredient(self, name: Str) -> Bool { @vocabulary.find(name) is not none }

// Returns the best `limit` of the recipes that use any of the leftovers. Those that use the most
// come first, then those with the fewest ingredients missing, and then those that came earlier in
// the collection.
pub fn Cookbook.suggest(self, leftovers: [Text], limit: Size = 10) -> List<Suggestion> {
  @vocabulary.prefetch(leftovers)
  ingredients = @vocabulary.find_all(leftovers)
  best = ranking.best_matches(@index, ingredients, limit).map(each => each.recipe)
  suggestions.describe(best, ingredients, @records, @vocabulary)
}
