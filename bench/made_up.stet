// Makes up recipes and leftovers. A food is a number, and the low ones are far more common: food 0
// is in about a third of the recipes, as salt would be, and the rarest is in one of 1,500.

import leftovers { Recipe }
import random
import sorted

pub const food_count = 2000

pub type Food = Int where 0 <= it < food_count

// Returns `count` different foods.
pub fn foods(edit rng: random.Rng, count: Size) -> List<Food> {
  require count <= food_count

  var chosen = List<Food>()
  while chosen.size < count {
    // A food's chance is about proportional to 1 / (food + 3).
    spread = 3.0 * (F64(food_count + 3) / 3.0).pow(rng.float()) - 3.0
    chosen.push_unique(spread.to_int_clamped(0, food_count - 1))
  }

  chosen
}

pub fn names(chosen: [Food]) -> List<Text> { chosen.map(food => "food {food}") }

pub fn recipes(dishes: [List<Food>]) -> List<Recipe> {
  List.filled_by(dishes.size, at => Recipe { name: "dish {at}", ingredients: names(dishes[at]) })
}

// Returns the positions of the best dishes, found by looking at every one.
pub fn plain_ranking(dishes: [List<Food>], on_hand: [Food], limit: Size) -> List<Int> {
  var is_on_hand = [false; food_count]
  for food in on_hand { is_on_hand[food] = true }

  var keys = List<(Int, Int, Int)>()
  for position, dish in dishes {
    uses = dish.count(food => is_on_hand[food])
    if uses > 0 { keys.push((-uses, dish.size - uses, position)) }
  }

  sorted.smallest(keys, limit, (a, b) => a < b).map(key => key.2)
}
