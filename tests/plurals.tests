// Searches that mix singulars and plurals. keys.tests has which names match.

import leftovers { Cookbook, Kitchen, is_blank }
import random
import ./generators { pairs }
import ./helpers { names, recipe, shares, summaries }
import ./plain { plain_suggest }

fn mixed_forms() -> Cookbook {
  Cookbook.new([
    recipe("Fried rice", ["rice", "egg", "cabbage", "soy sauce"]),
    recipe("Shakshuka", ["Eggs", "tomatoes", "chillies", "onion"]),
    recipe("Salsa", ["tomato", "onions", "chilli"]),
    recipe("Crumble", ["peaches", "blackberries", "flour"]),
    recipe("Chow mein", ["egg noodles", "cabbage"]),
    recipe("Stock", ["bay leaves", "onion", "bones"]),
    recipe("Toast", ["pate", "bread"]),
    recipe("Trifle", ["cookies", "peach", "cream"]),
  ])
}

test "I'm not sent out for an egg when I have eggs" {
  expect summaries(mixed_forms().suggest(["eggs", "cabbage", "rice"])) == [
    "Fried rice: rice, egg, cabbage |  | soy sauce",
    "Chow mein: cabbage |  | egg noodles",
    "Shakshuka: Eggs |  | tomatoes, chillies, onion",
  ]
}

test "either form of a leftover finds both, in the recipe's own spelling" {
  found = mixed_forms().suggest(["TOMATOES ", "chilli"])
  expect summaries(found)
    == ["Salsa: tomato, chilli |  | onions", "Shakshuka: tomatoes, chillies |  | Eggs, onion"]
  expect mixed_forms().suggest(["tomato", "chillies"]) == found
}

test "a singular finds a plural that ends in -es or -ies" {
  expect summaries(mixed_forms().suggest(["peach", "blackberry", "cookie"]))
    == ["Crumble: peaches, blackberries |  | flour", "Trifle: cookies, peach |  | cream"]
}

test "what's in my cupboard matches in either form" {
  kitchen = Kitchen { cupboard: ["tomato", "chilli", "onions"], most_to_buy: 0 }
  expect summaries(mixed_forms().suggest(["egg"], kitchen: kitchen))
    == ["Shakshuka: Eggs | tomatoes, chillies, onion | "]
}

test "what must be used matches in either form" {
  found = mixed_forms().suggest(["bone"], kitchen: Kitchen { must_use: ["onions"] })
  expect names(found) == ["Stock", "Salsa", "Shakshuka"]
  expect shares(found[0]) == "onion, bones |  | bay leaves"
}

test "only the end of a name is read as a plural, and only by the rule" {
  cookbook = mixed_forms()
  unused: List<Text> = ["bay leaf", "pat", "eggs noodles", "s"]
  expect cookbook.suggest(unused).is_empty()
  expect not unused.any(name => cookbook.has_ingredient(name)) and not is_blank("s")
  expect cookbook.has_ingredient("cabbages") and cookbook.has_ingredient("egg noodle")
}

test "ruling out either form rules out both, even if I have it" {
  ruled_out: List<Text> = [each("egg", "eggs")]
  have: List<Text> = [each("", "egg", "eggs")]
  kitchen = Kitchen { ruled_out, cupboard: have }
  expect names(mixed_forms().suggest(have + ["cabbage", "tomato"], kitchen: kitchen))
    == ["Chow mein", "Salsa"]
}

test "both forms count once, in a recipe or among my leftovers" {
  cookbook = Cookbook.new([
    recipe("Stuffed peppers", ["peppers", "rice", "pepper"]),
    recipe("Pilaf", ["rice", "peas"]),
  ])

  expect summaries(cookbook.suggest(["pepper", "peppers", "rice", "pea"]))
    == ["Stuffed peppers: peppers, rice |  | ", "Pilaf: rice, peas |  | "]
  expect cookbook.suggest(["rice"])[0].missing == ["peppers"]
  expect names(cookbook.suggest(["rice"], kitchen: Kitchen { ruled_out: ["pepper"] })) == ["Pilaf"]
}

// README.md gives this as a limit.
test "with pepper in my cupboard, a recipe's peppers aren't missing" {
  cookbook = Cookbook.new([recipe("Stuffed peppers", ["peppers", "rice"])])
  found = cookbook.suggest(["rice"], kitchen: Kitchen { cupboard: ["pepper"], most_to_buy: 0 })
  expect summaries(found) == ["Stuffed peppers: rice | peppers | "]
}

fn random_foods(edit rng: random.Rng, most: Size) -> List<Size> {
  List.filled_by(rng.below(most + 1), _ => rng.below(pairs.size))
}

fn in_either_form(edit rng: random.Rng, foods: [Size]) -> List<Text> {
  foods.map(food => if rng.chance(0.5) { pairs[food].0 } else { pairs[food].1 })
}

fn has_either_form(list: [Text], food: Size) -> Bool {
  list.has(pairs[food].0) or list.has(pairs[food].1)
}

test "either form gives the same suggestions, with nothing missing that I have" (seed: u64) {
  var rng = random.new(seed)
  recipes = List.filled_by(rng.below(40), at => {
    recipe("dish {at}", in_either_form(edit rng, random_foods(edit rng, 6)))
  })

  cookbook = Cookbook.new(recipes)
  left = random_foods(edit rng, 4)
  stock = random_foods(edit rng, 4)
  urgent = random_foods(edit rng, 1)
  banned = random_foods(edit rng, 1)
  answers = List.filled_by(2, _ => {
    leftovers = in_either_form(edit rng, left)
    kitchen = Kitchen {
      cupboard: in_either_form(edit rng, stock),
      must_use: in_either_form(edit rng, urgent),
      ruled_out: in_either_form(edit rng, banned),
    }

    found = cookbook.suggest(leftovers, 40, kitchen)
    expect found == plain_suggest(recipes, leftovers, 40, kitchen)
    found
  })

  expect answers[0] == answers[1]
  for found in answers[0] {
    for food in left + stock + urgent { expect not has_either_form(found.missing, food) }
    for food in banned {
      expect not has_either_form(recipes[found.position].ingredients, food)
    }
  }
}
