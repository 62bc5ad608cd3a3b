// Finds and ranks the recipes that best use up someone's leftovers.
//
//     cookbook = Cookbook.new(recipes)
//     for dinner in cookbook.suggest(["cabbage", "egg", "rice"]) {
//       Console.print("{dinner.name} also needs {dinner.missing.join(", ")}")
//     }

pub module

import ./index { Index }
import ./ranking
import ./vocabulary { Ingredient, Spelling, Vocabulary }

// The index numbers recipes with u32s.
pub const max_recipes = 1 << 32

pub data Recipe { name: Text, ingredients: List<Text> }

// `uses` and `missing` share out the recipe's ingredients, in its own order and spelling.
pub data Suggestion {
  position: Size,  // Where the recipe was in the list that the cookbook was made from.
  name: Text,
  uses: List<Text>,
  missing: List<Text>,
}

// A recipe as it's stored, with no ingredient twice.
type Entry { position: Size, name: Text, spellings: List<Spelling> }

// An index of a recipe collection, which doesn't change once it's made.
pub type Cookbook {
  internal vocabulary: Vocabulary,

  // A recipe's number is its place here. Recipes with fewer ingredients come first, so of two that
  // use as many leftovers, the one with the lower number never needs more besides. The search
  // relies on that, and never looks at a recipe's size.
  entries: List<Entry>,

  index: Index,
}

// Indexes a collection. An ingredient that a recipe lists twice counts once, and a blank one is
// ignored.
pub fn Cookbook.new(recipes: [Recipe]) -> Cookbook {
  require recipes.size <= max_recipes

  var vocabulary = Vocabulary.new(), entries = List<Entry>()
  for position, recipe in recipes {
    spellings = vocabulary.add_distinct(recipe.ingredients)
    entries.push(Entry { position, name: recipe.name, spellings })
  }

  // The sort is stable, so recipes of the same size stay in the collection's order.
  entries.sort_by_int(entry => entry.spellings.size)

  var counts = List<Size>.filled(vocabulary.ingredient_count(), 0)
  for entry in entries {
    for spelling in entry.spellings { counts[vocabulary.ingredient(spelling)] += 1 }
  }

  vocabulary.number_by_count(counts)

  recipe_index = Index.new(recipes.size, counts.size, (number, edit ingredients) => {
    for spelling in entries[number].spellings { ingredients.push(vocabulary.ingredient(spelling)) }
  })

  Cookbook { vocabulary, entries, index: recipe_index }
}

// Whether any recipe uses this ingredient. `suggest` can do nothing with a leftover that none does.
pub fn Cookbook.has_ingredient(self, name: Str) -> Bool { @vocabulary.find(name) is not none }

// Returns the best `limit` of the recipes that use any of the leftovers. Those that use the most
// come first, then those with the fewest ingredients missing, and then those that came earlier in
// the collection.
pub fn Cookbook.suggest(self, leftovers: [Text], limit: Size = 10) -> List<Suggestion> {
  ingredients = @vocabulary.find_all(leftovers)
  on_hand = Set.of(ingredients)
  ranking.best_matches(@index, ingredients, limit)
    .map(best => @describe(@entries[best.recipe], on_hand))
}

fn Cookbook.describe(self, entry: Entry, on_hand: Set<Ingredient>) -> Suggestion {
  var uses = List<Text>(), missing = List<Text>()
  for spelling in entry.spellings {
    edit side = if on_hand.has(@vocabulary.ingredient(spelling)) { uses } else { missing }
    side.push(@vocabulary.text(spelling))
  }

  Suggestion { position: entry.position, name: entry.name, uses, missing }
}
