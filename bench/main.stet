// Times searches of half a million made-up recipes. It checks every suggestion against a plain
// version, with the leftovers in both the singular and the plural, and fails if one differs or if
// the searches are too slow.

import leftovers { Cookbook, Recipe }
import random
import ./made_up { Food }

const recipe_count = 500_000

// SPEC.md allows seconds for a few hundred searches. Each load takes a small part of this.
const time_allowed = 5s

// A kind of search, and how many of them to time.
data Load { searches: Size, fewest_leftovers: Size, most_leftovers: Size, limit: Size }

const loads = [
  Load { searches: 300, fewest_leftovers: 2, most_leftovers: 8, limit: 10 },
  Load { searches: 100, fewest_leftovers: 15, most_leftovers: 40, limit: 10 },
  Load { searches: 100, fewest_leftovers: 2, most_leftovers: 8, limit: 200 },
  Load { searches: 30, fewest_leftovers: 30, most_leftovers: 50, limit: 10 },
  Load { searches: 30, fewest_leftovers: 2, most_leftovers: 8, limit: 1000 },
  Load { searches: 30, fewest_leftovers: 1, most_leftovers: 1, limit: 10 },
  Load { searches: 10, fewest_leftovers: 60, most_leftovers: 200, limit: 10 },
  Load { searches: 3, fewest_leftovers: 30, most_leftovers: 50, limit: 20_000 },
  Load { searches: 1, fewest_leftovers: 50, most_leftovers: 50, limit: recipe_count },
  Load { searches: 1, fewest_leftovers: 5000, most_leftovers: 5000, limit: 10 },
  Load { searches: 1, fewest_leftovers: 5000, most_leftovers: 5000, limit: recipe_count },
]

data WrongAnswer { leftovers: List<Food> }
data TooSlow { load: Load }

fn time_searches(
  cookbook: Cookbook,
  recipes: [Recipe],
  dishes: [List<Food>],
  load: Load,
  edit rng: random.Rng,
) {
  fridges = List.filled_by(load.searches, _ => {
    made_up.foods(edit rng, rng.between(load.fewest_leftovers, load.most_leftovers))
  })

  searches = fridges.map(fridge => made_up.names(edit rng, fridge))
  start = Clock.monotonic()
  answers = searches.map(names => cookbook.suggest(names, load.limit))
  elapsed = Clock.monotonic() - start

  for at, fridge in fridges {
    expected = made_up.plain_suggest(recipes, dishes, fridge, load.limit)
    other_forms = searches[at].map(name => made_up.other_form(name))
    if answers[at] != expected or cookbook.suggest(other_forms, load.limit) != expected {
      fail WrongAnswer { leftovers: fridge }
    }
  }

  kind = "best {load.limit} for up to {load.most_leftovers} leftovers"
  Console.print("{load.searches.with_noun("search", "searches")}, {kind}: {elapsed}")
  if elapsed > time_allowed { fail TooSlow { load } }
}

fn main() {
  var rng = random.new(1)
  dishes = List.filled_by(recipe_count, _ => made_up.usual.dish(edit rng))
  recipes = List.filled_by(recipe_count, at => made_up.recipe(edit rng, at, dishes[at]))

  start = Clock.monotonic()
  cookbook = Cookbook.new(recipes)
  Console.print("indexing {recipe_count} recipes: {Clock.monotonic() - start}")

  for load in loads { time_searches(cookbook, recipes, dishes, load, edit rng) }
}
