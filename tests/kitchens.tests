// Searches with a cupboard, with names that are ruled out or must be used, and with a most to buy.

import leftovers { Cookbook, Kitchen }
import random
import ./generators { Trial, random_trial }
import ./helpers { leek_dishes, names, recipe, shares, summaries }
import ./plain { plain_suggest }

fn suppers() -> Cookbook {
  Cookbook.new([
    recipe("Fried rice", ["rice", "egg", "cabbage", "soy sauce", "oil", "salt"]),
    recipe("Rice bowl", ["rice", "egg", "cabbage", "kimchi"]),
    recipe("Satay slaw", ["cabbage", "peanut", "oil"]),
    recipe("Omelette", ["egg", "oil", "salt"]),
    recipe("Boiled egg", ["egg"]),
    recipe("Flatbread", ["flour", "oil", "salt"]),
    recipe("Fish supper", ["fish", "rice", "lemon"]),
    recipe("Nutty rice", ["rice", "peanut butter"]),
  ])
}

const fridge: List<Text> = ["cabbage", "egg", "rice"]
const stocked = Kitchen { cupboard: ["salt", "oil", "flour", "soy sauce"] }
const for_pastry = Kitchen { cupboard: ["flour", "butter", "salts"] }

// The cupboard.

test "what's in my cupboard is never missing, and isn't a leftover" {
  found = suppers().suggest(fridge, kitchen: stocked)
  expect names(found) == [
    "Fried rice", "Rice bowl", "Omelette", "Boiled egg", "Satay slaw", "Nutty rice", "Fish supper",
  ]

  expect shares(found[0]) == "rice, egg, cabbage | soy sauce, oil, salt | "
  expect shares(found[4]) == "cabbage | oil | peanut"
}

test "an empty cupboard is the same as none" {
  found = suppers().suggest(fridge, kitchen: Kitchen { cupboard: [] })
  expect names(found) == [
    "Rice bowl", "Fried rice", "Boiled egg", "Nutty rice", "Satay slaw", "Omelette", "Fish supper",
  ]

  expect found == suppers().suggest(fridge) and found.all(each => each.from_cupboard.is_empty())
}

test "a leftover that's in my cupboard too is a leftover" {
  cupboard: List<Text> = ["EGG", " Oil ", "oil", "", "saffron"]
  found = suppers().suggest(["egg"], kitchen: Kitchen { cupboard })
  expect names(found) == ["Boiled egg", "Omelette", "Rice bowl", "Fried rice"]
  expect shares(found[1]) == "egg | oil | salt"
}

test "taking more from my cupboard doesn't put a recipe ahead" {
  found = leek_dishes().suggest(["leek"], kitchen: for_pastry)
  expect found.map(each => each.position) == [1, 0, 2]
  expect shares(found[1]) == "leek | Salt | stock"
  expect shares(found[2]) == "leek | flour, butter, salt | egg"
}

// The index has Boiled egg first, since it's shorter.
test "a tie for the last place goes to the earlier recipe, whatever it takes from my cupboard" {
  expect names(suppers().suggest(["egg"], 1, stocked)) == ["Omelette"]
}

// Ruling out.

test "recipes that are ruled out take none of the places" {
  kitchen = Kitchen { ..stocked, ruled_out: ["Egg", "peanut"] }
  expect names(suppers().suggest(fridge, 2, kitchen)) == ["Nutty rice", "Fish supper"]
}

test "what's in my cupboard can be ruled out, and an unknown or blank name rules out nothing" {
  kitchen = Kitchen { ..stocked, ruled_out: ["saffron", "\u{feff}OIL", ""] }
  expect names(suppers().suggest(fridge, kitchen: kitchen))
    == ["Rice bowl", "Boiled egg", "Nutty rice", "Fish supper"]
}

// README.md warns of this.
test "an amount or a note gets past ruling out, and asking about the name doesn't show it" {
  cookbook = Cookbook.new([
    recipe("A", ["rice", "eggs"]),
    recipe("B", ["rice", "eggs, beaten"]),
    recipe("C", ["rice", "2 eggs"]),
  ])

  expect names(cookbook.suggest(["rice"], kitchen: Kitchen { ruled_out: ["egg"] })) == ["B", "C"]
  expect cookbook.has_ingredient("egg") and not cookbook.has_ingredient("egs")
}

// What must be used, and the most to buy.

test "what must be used counts as a leftover, once" {
  must_use = each("fish", "fish,RICE,").split(',').map(name => "{name}")
  found = suppers().suggest(fridge, 1, Kitchen { ..stocked, must_use })
  expect names(found) == ["Fish supper"] and shares(found[0]) == "fish, rice |  | lemon"
}

test "what must be used can be my only leftover, even if it's in my cupboard" {
  found = suppers().suggest([], kitchen: Kitchen { ..stocked, must_use: ["flour"] })
  expect names(found) == ["Flatbread"] and shares(found[0]) == "flour | oil, salt | "
}

test "nothing is suggested if no recipe can use all that must be used" {
  kitchen = each(
    Kitchen { ..stocked, must_use: ["fish", "egg"] },
    Kitchen { ..stocked, must_use: ["saffron"] },
    Kitchen { ..stocked, must_use: ["fish"], ruled_out: ["fish"] },
  )

  expect suppers().suggest(fridge, kitchen: kitchen).is_empty()
}

test "if I'll buy nothing, I only get what I can cook now" {
  expect names(suppers().suggest(fridge, kitchen: Kitchen { ..stocked, most_to_buy: 0 }))
    == ["Fried rice", "Omelette", "Boiled egg"]
  expect names(suppers().suggest(fridge, kitchen: Kitchen { most_to_buy: 0 })) == ["Boiled egg"]
}

test "what must be used is never missing, but the rest of my leftovers have to be named" {
  kitchen = Kitchen { ..for_pastry, must_use: ["egg", "EGGS"], most_to_buy: 0 }
  expect summaries(leek_dishes().suggest(["leek"], kitchen: kitchen))
    == ["Pie: leek, egg | flour, butter, salt | "]
  expect leek_dishes().suggest([], kitchen: kitchen).is_empty()
}

// The whole kitchen.

test "all four parts of a kitchen work together" {
  kitchen = Kitchen { ..stocked, must_use: ["cabbage"], ruled_out: ["soy sauce"], most_to_buy: 1 }
  found = suppers().suggest(fridge, kitchen: kitchen)
  expect names(found) == ["Rice bowl", "Satay slaw"]
  expect found[0].missing == ["kimchi"] and found[1].missing == ["peanut"]
}

test "blank names, and a cap that no recipe reaches, change nothing" {
  blanks: List<Text> = ["", " \u{200b}"]
  kitchen = each(
    Kitchen { cupboard: blanks, ruled_out: blanks, must_use: blanks },
    Kitchen { most_to_buy: 1 << 56 },
  )

  expect suppers().suggest(fridge, kitchen: kitchen) == suppers().suggest(fridge)
}

test "a kitchen of names that no recipe lists changes nothing" {
  kitchen = Kitchen { cupboard: ["saffron"], ruled_out: ["durian"] }
  expect leek_dishes().suggest(["leek"], kitchen: kitchen) == leek_dishes().suggest(["leek"])
}

test "a kitchen's lists can be longer than a byte can count" {
  foods = List.filled_by(each(255, 256, 9000), at => "food {at}")
  cookbook =
    Cookbook.new([recipe("Everything", foods + ["egg"]), recipe("Toast", ["egg", "bread"])])
  expect names(cookbook.suggest(["egg"], kitchen: Kitchen { cupboard: foods, most_to_buy: 0 }))
    == ["Everything"]
  expect names(cookbook.suggest(["egg"], kitchen: Kitchen { must_use: foods })) == ["Everything"]
  expect names(cookbook.suggest(["egg"], kitchen: Kitchen { ruled_out: foods })) == ["Toast"]
}

test "in a kitchen too, no leftovers, no recipes or a limit of 0 give no suggestions" {
  expect suppers().suggest([], kitchen: stocked).is_empty()
  expect Cookbook.new([]).suggest(fridge, kitchen: stocked).is_empty()
  expect suppers().suggest(fridge, 0, stocked).is_empty()
}

test "the largest limit gives every recipe that fits" {
  expect suppers().suggest(fridge, 1 << 56, stocked).size == 7
}

test "a search in any kitchen gives what looking at every recipe gives" (seed: u64) {
  var rng = random.new(seed)
  Trial { recipes, leftovers, limit, kitchen } = random_trial(edit rng)
  expect Cookbook.new(recipes).suggest(leftovers, limit, kitchen)
    == plain_suggest(recipes, leftovers, limit, kitchen)
}
