// Times searches in made-up kitchens, of collections that each have half a million made-up recipes.
// It fails if a kind of search is too slow, or if one of its first answers is wrong.

import random
import ./made_up { Food, Household, Shape, food_count, usual }
import ./timing { Collection, Plan, Report, Search, recipe_count }

const plan = Plan { rounds: 3, searches_checked: 3 }
const searches_per_round = 30

const shapes = [
  usual,
  Shape { ..usual, spread: :salted },
  Shape { fewest: 3, most: 15, spread: :even(100) },
  Shape { fewest: 30, most: 50, spread: :even(1000) },
]

table Kind      | title: Str {
  everyday      | "a cupboard of the 15 commonest"
  stocked       | "a cupboard of 100, common and rare"
  commonest     | "a cupboard of the 100 commonest"
  no_salt       | "the commonest ruled out"
  must_use      | "one that must be used"
  must_use_many | "four that must be used"
  shops_shut    | "nothing to buy, and no cupboard"
  all_four      | "all four, with a cupboard of 100"
  full_fridge   | "40 leftovers, a cupboard of 100 and nothing to buy"
  long_list     | "the best 200, with a cupboard of 100"
}

fn commonest(count: Size) -> List<Food> {
  require count <= food_count

  List.filled_by(count, food => Food(food))
}

fn Kind.household(self, shape: Shape, edit rng: random.Rng) -> Household {
  match self {
    :everyday => Household { cupboard: commonest(15) }
    :stocked | :long_list => Household { cupboard: shape.foods(edit rng, 100) }
    :commonest => Household { cupboard: commonest(100) }
    :no_salt => Household { ruled_out: [0] }
    :must_use => Household { must_use: shape.foods(edit rng, 1) }
    :must_use_many => Household { must_use: shape.foods(edit rng, 4) }
    :shops_shut => Household { most_to_buy: 0 }
    :full_fridge => Household { cupboard: shape.foods(edit rng, 100), most_to_buy: 0 }
    :all_four => Household {
      cupboard: shape.foods(edit rng, 100),
      ruled_out: [0],
      must_use: shape.foods(edit rng, 1),
      most_to_buy: 1,
    }
  }
}

fn Kind.search(self, shape: Shape, edit rng: random.Rng) -> Search {
  count = if self is :full_fridge { 40 } else { rng.between(1, 8) }
  Search {
    fridge: shape.foods(edit rng, count),
    limit: if self is :long_list { 200 } else { 10 },
    home: @household(shape, edit rng),
  }
}

// Nobody makes hundreds of these, so only a wrong answer fails them.
fn time_the_largest(collection: Collection, edit rng: random.Rng) {
  all = commonest(food_count)
  (common, rare) = (all[..food_count / 2], all[food_count / 2..])
  for (title, home) in [
    ("every food in the cupboard", Household { cupboard: all }),
    ("the other half ruled out", Household { ruled_out: rare }),
    ("every food must be used", Household { must_use: all }),
  ] {
    search = Search { fridge: copy common, limit: recipe_count, home }
    elapsed = collection.time([search], plan, edit rng).each_at_its_quickest()
    Console.print("  all that fit, with half of the foods left over and {title}: {elapsed}")
  }
}

fn main() {
  var rng = random.new(1), report = Report.new()
  for shape in shapes {
    collection = Collection.new(shape, edit rng)
    Console.print(shape.title())
    for kind in Kind.all {
      searches = List.filled_by(searches_per_round, _ => kind.search(shape, edit rng))
      elapsed = collection.time(searches, plan, edit rng).each_at_its_quickest()
      report.add_average(kind.title, elapsed / searches_per_round)
    }

    if shape == usual { time_the_largest(collection, edit rng) }
  }

  report.finish()
}
