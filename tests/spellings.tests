// Searches in which a name is spelled in more than one way. keys.tests has which names match.

import leftovers { Cookbook, Recipe, Suggestion, is_blank }
import random
import ./generators { respelled }
import ./helpers { leek_dishes, names, recipe, shares }
import ./plain { plain_key, plain_suggest }

test "a no-break space in a recipe is the space that I type" {
  cookbook = Cookbook.new([
    recipe("Tomato toast", ["bread", "tomato", "butter"]),
    recipe("Bruschetta", ["bread", "tomato", "olive\u{a0}oil"]),
  ])

  expect cookbook.suggest(["bread", "tomato", "olive oil"]) == [
    Suggestion {
      position: 1,
      name: "Bruschetta",
      uses: ["bread", "tomato", "olive\u{a0}oil"],
      missing: [],
    },
    Suggestion {
      position: 0,
      name: "Tomato toast",
      uses: ["bread", "tomato"],
      missing: ["butter"],
    },
  ]
}

test "a curly apostrophe and a doubled space in a leftover don't matter" {
  cookbook = Cookbook.new([recipe("Tart", ["pastry", "goat's cheese"])])
  typed = "Goat\u{2019}s  cheese"
  expect cookbook.has_ingredient(typed)
  expect cookbook.suggest([typed])
    == [Suggestion { position: 0, name: "Tart", uses: ["goat's cheese"], missing: ["pastry"] }]
}

test "invisible characters don't matter, and stay in the recipe's spelling" {
  cookbook = Cookbook.new([recipe("Pilaf", ["\u{feff}rice", "cauli\u{ad}flower", "stock"])])
  expect cookbook.suggest(["rice", "\u{200b} cauliflower"]) == [
    Suggestion {
      position: 0,
      name: "Pilaf",
      uses: ["\u{feff}rice", "cauli\u{ad}flower"],
      missing: ["stock"],
    },
  ]
}

test "a recipe needs names that look the same once, and an invisible one not at all" {
  cookbook = Cookbook.new([
    recipe("Noodles", ["soy  sauce", "noodles", "soy sauce", "\u{200b}"]),
    recipe("Broth", ["noodles", "stock"]),
  ])

  expect not cookbook.has_ingredient("\u{200b}")
  expect cookbook.suggest(["noodles"]) == [
    Suggestion { position: 0, name: "Noodles", uses: ["noodles"], missing: ["soy  sauce"] },
    Suggestion { position: 1, name: "Broth", uses: ["noodles"], missing: ["stock"] },
  ]
}

test "a recipe's name is kept as it is, and an ingredient loses only its outer space" {
  found = leek_dishes().suggest(["leek"])
  expect found.map(each => each.position) == [1, 0, 2] and names(found) == ["", "  Soup ", "Pie"]
  expect shares(found[1]) == "leek |  | Salt, stock"
}

test "any text can be indexed, and just the names that a recipe lists are known" (
  recipes: List<Recipe>,
  others: List<Text>,
) {
  cookbook = Cookbook.new(recipes)
  listed = recipes.flat_map(each => each.ingredients)
  keys = Set.of(listed.map(name => plain_key(name)))
  for name in listed + others {
    key = plain_key(name)
    is_used = not key.is_empty() and keys.has(key)
    expect is_blank(name) == key.is_empty()
    expect cookbook.has_ingredient(name) == is_used
    expect cookbook.suggest([name], limit: 1).size == Int(is_used)
  }
}

// Each of these is a different ingredient, but for the blank one.
const pantry: List<Text> = [
  "",
  "egg",
  "olive oil",
  "oliveoil",
  "olive-oil",
  "extra virgin olive oil",
  "goat's cheese",
  "goats cheese",
  "'nduja",
  "pâté",
  "pate",
  "crème fraîche",
  "bánh phở",
  "αρακάς",
  "木綿 豆腐",
]

fn pantry_names(edit rng: random.Rng) -> List<Text> {
  List.filled_by(rng.below(7), _ => pantry[rng.below(pantry.size)])
}

test "respelling names never changes what I'm shown, or what's missing" (seed: u64) {
  var rng = random.new(seed)
  recipes = List.filled_by(rng.below(15), at => recipe("dish {at}", pantry_names(edit rng)))
  leftovers = pantry_names(edit rng)
  written =
    recipes.map(each => recipe(each.name, each.ingredients.map(name => respelled(edit rng, name))))
  typed = leftovers.map(name => respelled(edit rng, name))

  cookbook = Cookbook.new(written)
  found = cookbook.suggest(typed)
  expect names(found) == names(Cookbook.new(recipes).suggest(leftovers))
  expect found == plain_suggest(written, typed, 10)

  for name in pantry {
    is_used = not name.is_empty() and recipes.any(each => each.ingredients.has(name))
    spelling = respelled(edit rng, name)
    expect cookbook.has_ingredient(spelling) == is_used and is_blank(spelling) == name.is_empty()
  }
}
