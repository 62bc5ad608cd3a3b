// Times searches in made-up kitchens, of collections that each have half a million made-up recipes.
// It fails if a kind of search is too slow, or if one of its first answers is wrong.

import leftovers { Cookbook }
import random
import ./made_up { Food, Household, Shape, food_count, usual }

const recipe_count = 500_000

// A few hundred searches may take seconds.
const time_allowed = 5s / 300

// Each search is timed by its quickest round, so that a busy machine doesn't fail it.
const rounds = 3
const searches_per_round = 30
const searches_checked = 3

const shapes = [
  usual,
  Shape { ..usual, spread: :salted },
  Shape { fewest: 3, most: 15, spread: :even(100) },
  Shape { fewest: 30, most: 50, spread: :even(1000) },
]

table Kind      | title: Str {
  everyday      | "a cupboard of the 15 commonest"
  stocked       | "a cupboard of 100, common and rare"
  commonest     | "a cupboard of the 100 commonest"
  no_salt       | "the commonest ruled out"
  must_use      | "one that must be used"
  must_use_many | "four that must be used"
  shops_shut    | "nothing to buy, and no cupboard"
  all_four      | "all four, with a cupboard of 100"
  full_fridge   | "40 leftovers, a cupboard of 100 and nothing to buy"
  long_list     | "the best 200, with a cupboard of 100"
}

fn commonest(count: Size) -> List<Food> {
  require count <= food_count

  List.filled_by(count, food => Food(food))
}

fn Kind.household(self, shape: Shape, edit rng: random.Rng) -> Household {
  match self {
    :everyday => Household { cupboard: commonest(15) }
    :stocked | :long_list => Household { cupboard: shape.foods(edit rng, 100) }
    :commonest => Household { cupboard: commonest(100) }
    :no_salt => Household { ruled_out: [0] }
    :must_use => Household { must_use: shape.foods(edit rng, 1) }
    :must_use_many => Household { must_use: shape.foods(edit rng, 4) }
    :shops_shut => Household { most_to_buy: 0 }
    :full_fridge => Household { cupboard: shape.foods(edit rng, 100), most_to_buy: 0 }
    :all_four => Household {
      cupboard: shape.foods(edit rng, 100),
      ruled_out: [0],
      must_use: shape.foods(edit rng, 1),
      most_to_buy: 1,
    }
  }
}

data Search { fridge: List<Food>, limit: Size, home: Household }

fn Kind.search(self, shape: Shape, edit rng: random.Rng) -> Search {
  count = if self is :full_fridge { 40 } else { rng.between(1, 8) }
  Search {
    fridge: shape.foods(edit rng, count),
    limit: if self is :long_list { 200 } else { 10 },
    home: @household(shape, edit rng),
  }
}

data Collection { dishes: List<List<Food>>, recipes: List<leftovers.Recipe>, cookbook: Cookbook }

fn Collection.new(shape: Shape, edit rng: random.Rng) -> Collection {
  dishes = List.filled_by(recipe_count, _ => shape.dish(edit rng))
  recipes = List.filled_by(recipe_count, at => made_up.recipe(edit rng, at, dishes[at]))
  cookbook = Cookbook.new(recipes)
  Collection { dishes, recipes, cookbook }
}

data WrongAnswer { search: Search }
data TooSlow { kinds: Size }

// Returns the time that each search takes.
fn Collection.time(self, searches: [Search], edit rng: random.Rng) -> Duration {
  require searches.size > 0

  named = searches.map(each => {
    (made_up.names(edit rng, each.fridge), each.limit, each.home.kitchen(edit rng))
  })

  expected = searches.first_items(searches_checked).map(each => {
    made_up.plain_suggest(@recipes, @dishes, each.fridge, each.limit, each.home)
  })

  var quickest = List.filled(searches.size, 1h)
  for _ in 0..rounds {
    for at, (names, limit, kitchen) in named {
      start = Clock.monotonic()
      answer = @cookbook.suggest(names, limit, kitchen)
      quickest[at] = min(quickest[at], Clock.monotonic() - start)
      if at < expected.size and answer != expected[at] { fail WrongAnswer { search: searches[at] } }
    }
  }

  var total = 0s
  for each in quickest { total += each }
  total / searches.size
}

// Nobody makes hundreds of these, so only a wrong answer fails them.
fn time_the_largest(collection: Collection, edit rng: random.Rng) {
  all = commonest(food_count)
  (common, rare) = (all[..food_count / 2], all[food_count / 2..])
  for (title, home) in [
    ("every food in the cupboard", Household { cupboard: all }),
    ("the other half ruled out", Household { ruled_out: rare }),
    ("every food must be used", Household { must_use: all }),
  ] {
    elapsed = collection.time([Search { fridge: copy common, limit: recipe_count, home }], edit rng)
    Console.print("  all that fit, with half of the foods left over and {title}: {elapsed}")
  }
}

fn main() {
  var rng = random.new(1), too_slow: Size = 0
  for shape in shapes {
    collection = Collection.new(shape, edit rng)
    Console.print(shape.title())
    for kind in Kind.all {
      searches = List.filled_by(searches_per_round, _ => kind.search(shape, edit rng))
      elapsed = collection.time(searches, edit rng)
      Console.print("  {kind.title}: {elapsed} each")
      if elapsed > time_allowed { too_slow += 1 }
    }

    if shape == usual { time_the_largest(collection, edit rng) }
  }

  if too_slow > 0 { fail TooSlow { kinds: too_slow } }
}
