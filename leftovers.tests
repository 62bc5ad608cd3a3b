// What a search of leftovers alone suggests, and in what order. The other rules each have a file in
// tests/.

import random
import ./tests/generators { random_names, random_recipes }
import ./tests/helpers { names, recipe }
import ./tests/plain { plain_suggest }

fn dinners() -> Cookbook {
  Cookbook.new([
    recipe("Okonomiyaki", ["flour", "egg", "cabbage", "dashi", "scallion"]),
    recipe("Fried rice", ["rice", "soy sauce", "Egg", "cabbage"]),
    recipe("Toast", ["bread"]),
    recipe("Rice pudding", ["rice", "milk", "sugar"]),
    recipe("Egg on rice", ["egg", "rice", "soy sauce"]),
    recipe("Coleslaw", ["cabbage", "carrot", "mayonnaise"]),
    recipe("Boiled egg", ["egg"]),
  ])
}

test "recipes rank by leftovers used, then by what's missing, then by position" {
  expect names(dinners().suggest(["cabbage", "egg", "rice"]))
    == ["Fried rice", "Egg on rice", "Okonomiyaki", "Boiled egg", "Rice pudding", "Coleslaw"]
}

test "a suggestion says what it uses and what's missing, in the recipe's words" {
  expect dinners().suggest(["CABBAGE", "egg ", "rice"], limit: 1) == [
    Suggestion {
      position: 1,
      name: "Fried rice",
      uses: ["rice", "Egg", "cabbage"],
      missing: ["soy sauce"],
    },
  ]
}

test "if no recipe combines two leftovers, those that use one are offered" {
  expect names(dinners().suggest(["milk", "bread"])) == ["Toast", "Rice pudding"]
}

test "a leftover that no recipe uses changes nothing" {
  cookbook = dinners()
  expect cookbook.suggest(["durian", "egg"]) == cookbook.suggest(["egg"])
  expect cookbook.suggest(["durian"]).is_empty()
  expect cookbook.has_ingredient("Egg") and not cookbook.has_ingredient("durian")
}

test "no leftovers, no recipes or a limit of 0 give no suggestions" {
  expect dinners().suggest([]).is_empty()
  expect Cookbook.new([]).suggest(["egg"]).is_empty()
  expect Cookbook.new([recipe("Air", [])]).suggest([""]).is_empty()
  expect dinners().suggest(["egg", "rice"], limit: 0).is_empty()
}

test "ten recipes are suggested unless a limit is given" {
  expect Cookbook.new(List.filled(11, recipe("Toast", ["bread"]))).suggest(["bread"]).size == 10
}

test "the largest limit gives every match" {
  expect dinners().suggest(["egg", "rice"], limit: 1 << 56).size == 5
}

test "any search gives what looking at every recipe gives" (seed: u64) {
  var rng = random.new(seed)
  recipes = random_recipes(edit rng, rng.below(200), most: 8, food_count: 30)
  leftovers = random_names(edit rng, most: 8, food_count: 30)
  limit = rng.below(1 << rng.below(9))
  expect Cookbook.new(recipes).suggest(leftovers, limit) == plain_suggest(recipes, leftovers, limit)
}

test "a leftover is used however rare it is" {
  foods = List.filled_by(9000, at => "food {at}")
  cookbook = Cookbook.new([recipe("Everything", foods)])
  leftovers: List<Text> = ["food 0", "food 8191", "food 8192", "food 8999"]
  expect cookbook.suggest(leftovers) == [
    Suggestion {
      position: 0,
      name: "Everything",
      uses: leftovers,
      missing: foods.filter(food => not leftovers.has(food)),
    },
  ]
}

// Most of these aren't staples, and so have to be intersected.
test "a search among many ingredients gives what looking at every recipe gives" (seed: u64) {
  var rng = random.new(seed)
  recipes = random_recipes(edit rng, rng.below(300), most: 15, food_count: 400)
  leftovers = random_names(edit rng, most: 1 << rng.below(8), food_count: 400)
  limit = rng.below(1 << rng.below(9))
  expect Cookbook.new(recipes).suggest(leftovers, limit) == plain_suggest(recipes, leftovers, limit)
}

// Each core numbers the names in its own share of the recipes. So the second share here meets them
// in another order and other spellings, and has some that the first never saw.
test "past one core's share of recipes, each suggestion says what's used and missing" {
  set_time_limit(120s)
  var rng = random.new(1)
  recipes = List.filled_by(drafts.draft_size + 300, at => {
    if 300 <= at < drafts.draft_size - 100 { return recipe("filler", ["food {at % 60}"]) }

    var ingredients = random_names(edit rng, most: 12, food_count: 400)
    if at >= drafts.draft_size {
      ingredients.extend([" FOOD {at % 7} ", "", "food {at % 7}", "novelty {at % 5}"])
    }

    recipe("dish {at}", ingredients)
  })

  cookbook = Cookbook.new(recipes)
  for count in [8, 40, 100] {
    leftovers = List.filled_by(count, at => "food {3 * at}") + ["novelty 1"]
    found = cookbook.suggest(leftovers, limit: 400)
    expect found == plain_suggest(recipes, leftovers, 400)
    expect found.any(each => each.position >= drafts.draft_size)
  }
}
