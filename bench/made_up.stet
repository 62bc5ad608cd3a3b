// Makes up recipes and leftovers. A food is a number, and the low ones are far more common: food 0
// is in about a third of the recipes, as salt would be, and the rarest is in one of 4,000.

import leftovers { Kitchen, Recipe, Suggestion }
import random
import sorted

pub const food_count = 5000

pub type Food = Int where 0 <= it < food_count

// Returns `count` different foods.
pub fn foods(edit rng: random.Rng, count: Size) -> List<Food> {
  require count <= food_count

  var chosen = List<Food>()
  while chosen.size < count {
    // A food's chance is about proportional to 1 / (food + 3).
    spread = 3.0 * (F64(food_count + 3) / 3.0).pow(rng.float()) - 3.0
    chosen.push_unique(spread.to_int_clamped(0, food_count - 1))
  }

  chosen
}

// Returns `count` different foods out of the first `among`, each as likely as any other.
fn even_foods(edit rng: random.Rng, count: Size, among: Size) -> List<Food> {
  require count <= among <= food_count

  var chosen = List<Food>()
  while chosen.size < count { chosen.push_unique(rng.below(among)) }
  chosen
}

// How common each food is. Food 0 is always as common as any.
pub type Spread =
  | skewed      // As `foods` draws them.
  | salted      // The same, but food 0 is in nearly every recipe.
  | even(Size)  // Just this many foods, each as common as any other.

// What a collection is like. Each recipe has from `fewest` to `most` foods.
pub data Shape { fewest: Size, most: Size, spread: Spread }

pub const usual = Shape { fewest: 3, most: 15, spread: :skewed }

pub fn Shape.title(self) -> Text {
  choice: Text = match @spread {
    :skewed => "{food_count} foods, a few of them far more common"
    :salted => "{food_count} foods, and salt in all but one in 10,000"
    :even(among) => "{among} foods"
  }

  "recipes with {@fewest} to {@most} of {choice}"
}

pub fn Shape.foods(self, edit rng: random.Rng, count: Size) -> List<Food> {
  match @spread {
    :skewed | :salted => foods(edit rng, count)
    :even(among) => even_foods(edit rng, count, among)
  }
}

pub fn Shape.dish(self, edit rng: random.Rng) -> List<Food> {
  var dish = @foods(edit rng, rng.between(@fewest, @most))
  if @spread is :salted and rng.below(10_000) > 0 { dish.push_unique(0) }
  dish
}

const styles: List<Text> = [
  "", "red ", "dried ", "fresh ", "smoked ", "pickled ", "unsalted ", "wild ", "baby ", "ground ",
]

const plants: List<Text> = [
  "salt", "onion", "egg", "garlic", "butter", "rice", "tomato", "pepper", "lemon", "cabbage",
  "carrot", "chicken", "potato", "almond", "cauliflower", "ginger", "pea", "mushroom", "lentil",
  "coriander", "fig", "aubergine", "walnut", "celery", "mustard",
]

const forms: List<Text> = [
  "", " oil", " paste", " stock", " juice", " powder", " leaves", " seeds", " sauce", " flour",
  " jam", " zest", " chips", " vinegar", " cream", " flakes", " puree", " root", " tops", " relish",
]

// Each food has its own name, of 3 to 28 bytes.
fn name_of(food: Food) -> Text {
  kind = food / plants.size
  "{styles[kind % styles.size]}{plants[food % plants.size]}{forms[kind / styles.size]}"
}

// One name in ten starts with a capital.
pub fn names(edit rng: random.Rng, chosen: [Food]) -> List<Text> {
  chosen.map(food => {
    name = name_of(food)
    if rng.below(10) == 0 { name[..1].upper_ascii() + name[1..] } else { name }
  })
}

// The plural of a made-up name, or its singular if it's a plural already.
pub fn other_form(name: Str) -> Text {
  if name.strip_suffix("s") is some(singular) { singular } else { "{name}s" }
}

pub fn recipe(edit rng: random.Rng, position: Size, chosen: [Food]) -> Recipe {
  Recipe { name: "Dish {position} with {name_of(chosen[0])}", ingredients: names(edit rng, chosen) }
}

// A Kitchen, with foods in place of names.
pub data Household {
  cupboard: List<Food> = [],
  ruled_out: List<Food> = [],
  must_use: List<Food> = [],
  most_to_buy: Size? = none,
}

pub fn Household.kitchen(self, edit rng: random.Rng) -> Kitchen {
  Kitchen {
    cupboard: names(edit rng, @cupboard),
    ruled_out: names(edit rng, @ruled_out),
    must_use: names(edit rng, @must_use),
    most_to_buy: @most_to_buy,
  }
}

type Place = fridge | cupboard | shop

// Returns the best suggestions, found by looking at every dish. Each recipe names its dish's foods.
pub fn plain_suggest(
  recipes: [Recipe],
  dishes: [List<Food>],
  fridge: [Food],
  limit: Size,
  home: Household = Household {},
) -> List<Suggestion> {
  var places = [Place.shop; food_count], is_ruled_out = [false; food_count]
  for food in home.cupboard { places[food] = :cupboard }
  for food in fridge + home.must_use { places[food] = :fridge }
  for food in home.ruled_out { is_ruled_out[food] = true }

  var keys = List<(Int, Int, Int)>()
  for position, dish in dishes {
    uses = dish.count(food => places[food] == :fridge)
    if uses == 0 or dish.any(food => is_ruled_out[food]) { continue }
    if not home.must_use.all(food => dish.has(food)) { continue }

    missing = dish.count(food => places[food] == :shop)
    if missing <= (home.most_to_buy else missing) { keys.push((-uses, missing, position)) }
  }

  sorted.smallest(keys, limit, (a, b) => a < b).map(((_, _, position)) => {
    var found = Suggestion { position, name: recipes[position].name, uses: [], missing: [] }
    for at, name in recipes[position].ingredients {
      match places[dishes[position][at]] {
        :fridge => found.uses.push(name)
        :cupboard => found.from_cupboard.push(name)
        :shop => found.missing.push(name)
      }
    }

    found
  })
}
