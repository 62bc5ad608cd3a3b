// Helps the tests to write recipes, and to read suggestions.

import leftovers { Cookbook, Recipe, Suggestion }

pub fn recipe(name: Str, ingredients: [Text]) -> Recipe { Recipe { name, ingredients } }

pub fn names(suggestions: [Suggestion]) -> List<Text> { suggestions.map(each => each.name) }

// What a suggestion uses, takes from the cupboard and is missing.
pub fn shares(found: Suggestion) -> Text {
  "{found.uses.join(", ")} | {found.from_cupboard.join(", ")} | {found.missing.join(", ")}"
}

pub fn summaries(found: [Suggestion]) -> List<Text> {
  found.map(each => "{each.name}: {shares(each)}")
}

pub fn leek_dishes() -> Cookbook {
  Cookbook.new([
    recipe("  Soup ", [" leek ", "Salt", "stock"]),
    recipe("", ["leeks"]),
    recipe("Pie", ["leek", "flour", "butter", "salt", "egg"]),
  ])
}
