// Suggests dinner from a small cookbook. Give it leftovers as arguments, or it picks three itself.

import leftovers { Cookbook, Recipe, is_blank }

const collection = """
  Okonomiyaki: cabbage, egg, flour, dashi, scallion
  Egg fried rice: rice, egg, cabbage, soy sauce
  Cabbage rolls: cabbage, rice, minced pork, onion, tomato
  Omurice: rice, egg, chicken, onion, ketchup
  Egg on rice: rice, egg, soy sauce
  Bubble and squeak: potato, cabbage, butter
  Coleslaw: cabbage, carrot, mayonnaise
  Spanish omelette: egg, potato, onion, olive oil
  French toast: bread, egg, milk, butter
  Rice pudding: rice, milk, sugar
  Panzanella: bread, tomato, onion, basil, olive oil
  Cheese on toast: bread, cheese
  """

fn parse_recipe(line: Str) -> Recipe {
  (name, rest) = line.cut(':')
  ingredients = rest else panic("each line of the collection has a colon")
  Recipe { name, ingredients: ingredients.split(',').map(each => "{each}") }
}

fn print_suggestions(on_hand: [Text]) {
  cookbook = Cookbook.new(collection.lines().map(line => parse_recipe(line)))
  for name in on_hand {
    if not cookbook.has_ingredient(name) { Console.print("No recipe uses {name}.") }
  }

  for dinner in cookbook.suggest(on_hand, limit: 5) {
    missing = if dinner.missing.is_empty() { "nothing else" } else { dinner.missing.join(", ") }
    Console.print("{dinner.name}: uses {dinner.uses.join(", ")}; needs {missing}")
  }
}

fn main() {
  named = Env.args().map(arg => "{arg}").filter(name => not is_blank(name))
  print_suggestions(if named.is_empty() { ["cabbage", "egg", "rice"] } else { named })
}
