// Times searches of collections that aren't shaped like main.stet's, each of half a million made-up
// recipes. It fails if a kind of search is too slow, or if its first answer is wrong.

import leftovers { Cookbook }
import random
import ./made_up { Food, Shape }

const recipe_count = 500_000

// SPEC.md allows seconds for a few hundred searches.
const time_allowed = 5s / 300

// A kind of search is timed by its quickest round, so that a busy machine doesn't fail it.
const rounds = 3
const searches_per_round = 10

const shapes = [
  Shape { fewest: 3, most: 15, spread: :even(100) },
  Shape { fewest: 10, most: 30, spread: :even(500) },
  Shape { fewest: 30, most: 50, spread: :even(1000) },
  Shape { fewest: 1, most: 80, spread: :even(1000) },
  Shape { fewest: 30, most: 50, spread: :even(5000) },
]

const leftover_counts = [2, 4, 8, 12, 16, 20, 23, 32, 64]
const limits = [10, 200]

data WrongAnswer { leftovers: List<Food> }
data TooSlow { kinds: Size }

// Returns how many kinds of search were too slow.
fn time_searches(shape: Shape, edit rng: random.Rng) -> Size {
  dishes = List.filled_by(recipe_count, _ => shape.dish(edit rng))
  recipes = List.filled_by(recipe_count, at => made_up.recipe(edit rng, at, dishes[at]))
  cookbook = Cookbook.new(recipes)
  Console.print(shape.title())

  var too_slow: Size = 0
  for count in leftover_counts {
    for limit in limits {
      fridges = List.filled_by(searches_per_round, _ => shape.foods(edit rng, count))
      searches = fridges.map(fridge => made_up.names(edit rng, fridge))
      expected = made_up.plain_suggest(recipes, dishes, fridges[0], limit)
      var quickest = 1h
      for _ in 0..rounds {
        start = Clock.monotonic()
        answers = searches.map(names => cookbook.suggest(names, limit))
        quickest = min(quickest, (Clock.monotonic() - start) / searches_per_round)
        if answers[0] != expected { fail WrongAnswer { leftovers: fridges[0] } }
      }

      Console.print("  best {limit} for {count} leftovers: {quickest} each")
      if quickest > time_allowed { too_slow += 1 }
    }
  }

  too_slow
}

fn main() {
  var rng = random.new(1), too_slow: Size = 0
  for shape in shapes { too_slow += time_searches(shape, edit rng) }
  if too_slow > 0 { fail TooSlow { kinds: too_slow } }
}
