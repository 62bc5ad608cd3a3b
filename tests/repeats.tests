// Names that come twice or in another order, and recipes that look alike.

import leftovers { Cookbook, Kitchen, without_repeats }
import random
import ./generators { Trial, random_names, random_recipes, random_trial, respelled }
import ./helpers { names, recipe }

test "an ingredient or a leftover that's named twice counts once" {
  cookbook = Cookbook.new([
    recipe("Soup", ["egg", "stock", "salt"]),
    recipe("Custard", ["egg", "milk", "Egg", "", "milk"]),
  ])

  found = cookbook.suggest(["egg", "EGG"])
  expect names(found) == ["Custard", "Soup"]
  expect found[0].uses == ["egg"] and found[0].missing == ["milk"]
}

test "entries that look alike are told apart by position" {
  toast = recipe("Toast", ["bread"])
  expect Cookbook.new([toast, toast]).suggest(["bread"]).map(each => each.position) == [0, 1]
}

test "no recipe appears twice, and the leftovers' order doesn't matter" (seed: u64) {
  var rng = random.new(seed)
  cookbook = Cookbook.new(random_recipes(edit rng, rng.below(200), most: 8, food_count: 30))
  var leftovers = random_names(edit rng, most: 8, food_count: 30)
  limit = rng.below(1 << rng.below(9))

  found = cookbook.suggest(leftovers, limit)
  expect Set.of(found.map(each => each.position)).size == found.size

  rng.shuffle(edit leftovers)
  expect cookbook.suggest(leftovers, limit) == found
}

// The same ingredients in another order, respelled, and with some repeated.
fn jumbled(edit rng: random.Rng, list: [Text]) -> List<Text> {
  var again = (list + list.filter(_ => rng.chance(0.3))).map(name => respelled(edit rng, name))
  rng.shuffle(edit again)
  again
}

test "order, repeats and spelling don't matter in any of a search's lists" (seed: u64) {
  var rng = random.new(seed)
  Trial { recipes, leftovers, limit, kitchen } = random_trial(edit rng)
  same = Kitchen {
    ..kitchen,
    cupboard: jumbled(edit rng, kitchen.cupboard),
    ruled_out: jumbled(edit rng, kitchen.ruled_out),
    must_use: jumbled(edit rng, kitchen.must_use),
  }

  cookbook = Cookbook.new(recipes)
  expect cookbook.suggest(jumbled(edit rng, leftovers), limit, same)
    == cookbook.suggest(leftovers, limit, kitchen)
}

test "without repeats, each ingredient is in its first spelling, and blanks are gone" {
  expect without_repeats(["Eggs ", "\u{200b}", "rice", "egg", "egg noodles", "RICE", ""])
    == ["Eggs ", "rice", "egg noodles"]
}

test "without repeats, just the plurals that the rule matches are gone" {
  expect without_repeats(["pepper", "Peppers", "leaf", "leaves", "s", "S"])
    == ["pepper", "leaf", "leaves", "s"]
}
