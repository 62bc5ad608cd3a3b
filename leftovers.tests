import random
import ./tests/generators { Trial, pairs, random_names, random_recipes, random_trial, respelled }
import ./tests/helpers { leek_dishes, names, recipe, shares, summaries }
import ./tests/plain { plain_key, plain_suggest }

fn dinners() -> Cookbook {
  Cookbook.new([
    recipe("Okonomiyaki", ["flour", "egg", "cabbage", "dashi", "scallion"]),
    recipe("Fried rice", ["rice", "soy sauce", "Egg", "cabbage"]),
    recipe("Toast", ["bread"]),
    recipe("Rice pudding", ["rice", "milk", "sugar"]),
    recipe("Egg on rice", ["egg", "rice", "soy sauce"]),
    recipe("Coleslaw", ["cabbage", "carrot", "mayonnaise"]),
    recipe("Boiled egg", ["egg"]),
  ])
}

test "recipes rank by leftovers used, then by what's missing, then by position" {
  expect names(dinners().suggest(["cabbage", "egg", "rice"]))
    == ["Fried rice", "Egg on rice", "Okonomiyaki", "Boiled egg", "Rice pudding", "Coleslaw"]
}

test "a suggestion says what it uses and what's missing, in the recipe's words" {
  expect dinners().suggest(["CABBAGE", "egg ", "rice"], limit: 1) == [
    Suggestion {
      position: 1,
      name: "Fried rice",
      uses: ["rice", "Egg", "cabbage"],
      missing: ["soy sauce"],
    },
  ]
}

test "if no recipe combines two leftovers, those that use one are offered" {
  expect names(dinners().suggest(["milk", "bread"])) == ["Toast", "Rice pudding"]
}

test "a leftover that no recipe uses changes nothing" {
  cookbook = dinners()
  expect cookbook.suggest(["durian", "egg"]) == cookbook.suggest(["egg"])
  expect cookbook.suggest(["durian"]).is_empty()
  expect cookbook.has_ingredient("Egg") and not cookbook.has_ingredient("durian")
}

test "no leftovers, no recipes or a limit of 0 give no suggestions" {
  expect dinners().suggest([]).is_empty()
  expect Cookbook.new([]).suggest(["egg"]).is_empty()
  expect Cookbook.new([recipe("Air", [])]).suggest([""]).is_empty()
  expect dinners().suggest(["egg", "rice"], limit: 0).is_empty()
}

test "ten recipes are suggested unless a limit is given" {
  expect Cookbook.new(List.filled(11, recipe("Toast", ["bread"]))).suggest(["bread"]).size == 10
}

test "the largest limit gives every match" {
  expect dinners().suggest(["egg", "rice"], limit: 1 << 56).size == 5
}

test "an ingredient or a leftover that's named twice counts once" {
  cookbook = Cookbook.new([
    recipe("Soup", ["egg", "stock", "salt"]),
    recipe("Custard", ["egg", "milk", "Egg", "", "milk"]),
  ])

  found = cookbook.suggest(["egg", "EGG"])
  expect names(found) == ["Custard", "Soup"]
  expect found[0].uses == ["egg"] and found[0].missing == ["milk"]
}

test "entries that look alike are told apart by position" {
  toast = recipe("Toast", ["bread"])
  expect Cookbook.new([toast, toast]).suggest(["bread"]).map(each => each.position) == [0, 1]
}

test "a no-break space in a recipe is the space that I type" {
  cookbook = Cookbook.new([
    recipe("Tomato toast", ["bread", "tomato", "butter"]),
    recipe("Bruschetta", ["bread", "tomato", "olive\u{a0}oil"]),
  ])

  expect cookbook.suggest(["bread", "tomato", "olive oil"]) == [
    Suggestion {
      position: 1,
      name: "Bruschetta",
      uses: ["bread", "tomato", "olive\u{a0}oil"],
      missing: [],
    },
    Suggestion {
      position: 0,
      name: "Tomato toast",
      uses: ["bread", "tomato"],
      missing: ["butter"],
    },
  ]
}

test "a curly apostrophe and a doubled space in a leftover don't matter" {
  cookbook = Cookbook.new([recipe("Tart", ["pastry", "goat's cheese"])])
  typed = "Goat\u{2019}s  cheese"
  expect cookbook.has_ingredient(typed)
  expect cookbook.suggest([typed])
    == [Suggestion { position: 0, name: "Tart", uses: ["goat's cheese"], missing: ["pastry"] }]
}

test "invisible characters don't matter, and stay in the recipe's spelling" {
  cookbook = Cookbook.new([recipe("Pilaf", ["\u{feff}rice", "cauli\u{ad}flower", "stock"])])
  expect cookbook.suggest(["rice", "\u{200b} cauliflower"]) == [
    Suggestion {
      position: 0,
      name: "Pilaf",
      uses: ["\u{feff}rice", "cauli\u{ad}flower"],
      missing: ["stock"],
    },
  ]
}

test "a recipe needs names that look the same once, and an invisible one not at all" {
  cookbook = Cookbook.new([
    recipe("Noodles", ["soy  sauce", "noodles", "soy sauce", "\u{200b}"]),
    recipe("Broth", ["noodles", "stock"]),
  ])

  expect not cookbook.has_ingredient("\u{200b}")
  expect cookbook.suggest(["noodles"]) == [
    Suggestion { position: 0, name: "Noodles", uses: ["noodles"], missing: ["soy  sauce"] },
    Suggestion { position: 1, name: "Broth", uses: ["noodles"], missing: ["stock"] },
  ]
}

test "any search gives what looking at every recipe gives" (seed: u64) {
  var rng = random.new(seed)
  recipes = random_recipes(edit rng, rng.below(200), most: 8, food_count: 30)
  leftovers = random_names(edit rng, most: 8, food_count: 30)
  limit = rng.below(1 << rng.below(9))
  expect Cookbook.new(recipes).suggest(leftovers, limit) == plain_suggest(recipes, leftovers, limit)
}

test "no recipe appears twice, and the leftovers' order doesn't matter" (seed: u64) {
  var rng = random.new(seed)
  cookbook = Cookbook.new(random_recipes(edit rng, rng.below(200), most: 8, food_count: 30))
  var leftovers = random_names(edit rng, most: 8, food_count: 30)
  limit = rng.below(1 << rng.below(9))

  found = cookbook.suggest(leftovers, limit)
  expect Set.of(found.map(each => each.position)).size == found.size

  rng.shuffle(edit leftovers)
  expect cookbook.suggest(leftovers, limit) == found
}

test "any text can be indexed, and just the names that a recipe lists are known" (
  recipes: List<Recipe>,
  others: List<Text>,
) {
  cookbook = Cookbook.new(recipes)
  listed = recipes.flat_map(each => each.ingredients)
  keys = Set.of(listed.map(name => plain_key(name)))
  for name in listed + others {
    key = plain_key(name)
    is_used = not key.is_empty() and keys.has(key)
    expect is_blank(name) == key.is_empty()
    expect cookbook.has_ingredient(name) == is_used
    expect cookbook.suggest([name], limit: 1).size == Int(is_used)
  }
}

// Each of these is a different ingredient, but for the blank one.
const pantry: List<Text> = [
  "",
  "egg",
  "olive oil",
  "oliveoil",
  "olive-oil",
  "extra virgin olive oil",
  "goat's cheese",
  "goats cheese",
  "'nduja",
  "pâté",
  "pate",
  "crème fraîche",
  "bánh phở",
  "αρακάς",
  "木綿 豆腐",
]

fn pantry_names(edit rng: random.Rng) -> List<Text> {
  List.filled_by(rng.below(7), _ => pantry[rng.below(pantry.size)])
}

test "respelling names never changes what I'm shown, or what's missing" (seed: u64) {
  var rng = random.new(seed)
  recipes = List.filled_by(rng.below(15), at => recipe("dish {at}", pantry_names(edit rng)))
  leftovers = pantry_names(edit rng)
  written =
    recipes.map(each => recipe(each.name, each.ingredients.map(name => respelled(edit rng, name))))
  typed = leftovers.map(name => respelled(edit rng, name))

  cookbook = Cookbook.new(written)
  found = cookbook.suggest(typed)
  expect names(found) == names(Cookbook.new(recipes).suggest(leftovers))
  expect found == plain_suggest(written, typed, 10)

  for name in pantry {
    is_used = not name.is_empty() and recipes.any(each => each.ingredients.has(name))
    spelling = respelled(edit rng, name)
    expect cookbook.has_ingredient(spelling) == is_used and is_blank(spelling) == name.is_empty()
  }
}

test "a leftover is used however rare it is" {
  foods = List.filled_by(9000, at => "food {at}")
  cookbook = Cookbook.new([recipe("Everything", foods)])
  leftovers: List<Text> = ["food 0", "food 8191", "food 8192", "food 8999"]
  expect cookbook.suggest(leftovers) == [
    Suggestion {
      position: 0,
      name: "Everything",
      uses: leftovers,
      missing: foods.filter(food => not leftovers.has(food)),
    },
  ]
}

// Most of these aren't staples, and so have to be intersected.
test "a search among many ingredients gives what looking at every recipe gives" (seed: u64) {
  var rng = random.new(seed)
  recipes = random_recipes(edit rng, rng.below(300), most: 15, food_count: 400)
  leftovers = random_names(edit rng, most: 1 << rng.below(8), food_count: 400)
  limit = rng.below(1 << rng.below(9))
  expect Cookbook.new(recipes).suggest(leftovers, limit) == plain_suggest(recipes, leftovers, limit)
}

// Each core numbers the names in its own share of the recipes. So the second share here meets them
// in another order and other spellings, and has some that the first never saw.
test "past one core's share of recipes, each suggestion says what's used and missing" {
  set_time_limit(120s)
  var rng = random.new(1)
  recipes = List.filled_by(drafts.draft_size + 300, at => {
    if 300 <= at < drafts.draft_size - 100 { return recipe("filler", ["food {at % 60}"]) }

    var ingredients = random_names(edit rng, most: 12, food_count: 400)
    if at >= drafts.draft_size {
      ingredients.extend([" FOOD {at % 7} ", "", "food {at % 7}", "novelty {at % 5}"])
    }

    recipe("dish {at}", ingredients)
  })

  cookbook = Cookbook.new(recipes)
  for count in [8, 40, 100] {
    leftovers = List.filled_by(count, at => "food {3 * at}") + ["novelty 1"]
    found = cookbook.suggest(leftovers, limit: 400)
    expect found == plain_suggest(recipes, leftovers, 400)
    expect found.any(each => each.position >= drafts.draft_size)
  }
}

// The same ingredients in another order, respelled, and with some repeated.
fn jumbled(edit rng: random.Rng, list: [Text]) -> List<Text> {
  var again = (list + list.filter(_ => rng.chance(0.3))).map(name => respelled(edit rng, name))
  rng.shuffle(edit again)
  again
}

test "order, repeats and spelling don't matter in any of a search's lists" (seed: u64) {
  var rng = random.new(seed)
  Trial { recipes, leftovers, limit, kitchen } = random_trial(edit rng)
  same = Kitchen {
    ..kitchen,
    cupboard: jumbled(edit rng, kitchen.cupboard),
    ruled_out: jumbled(edit rng, kitchen.ruled_out),
    must_use: jumbled(edit rng, kitchen.must_use),
  }

  cookbook = Cookbook.new(recipes)
  expect cookbook.suggest(jumbled(edit rng, leftovers), limit, same)
    == cookbook.suggest(leftovers, limit, kitchen)
}

fn mixed_forms() -> Cookbook {
  Cookbook.new([
    recipe("Fried rice", ["rice", "egg", "cabbage", "soy sauce"]),
    recipe("Shakshuka", ["Eggs", "tomatoes", "chillies", "onion"]),
    recipe("Salsa", ["tomato", "onions", "chilli"]),
    recipe("Crumble", ["peaches", "blackberries", "flour"]),
    recipe("Chow mein", ["egg noodles", "cabbage"]),
    recipe("Stock", ["bay leaves", "onion", "bones"]),
    recipe("Toast", ["pate", "bread"]),
    recipe("Trifle", ["cookies", "peach", "cream"]),
  ])
}

test "I'm not sent out for an egg when I have eggs" {
  expect summaries(mixed_forms().suggest(["eggs", "cabbage", "rice"])) == [
    "Fried rice: rice, egg, cabbage |  | soy sauce",
    "Chow mein: cabbage |  | egg noodles",
    "Shakshuka: Eggs |  | tomatoes, chillies, onion",
  ]
}

test "either form of a leftover finds both, in the recipe's own spelling" {
  found = mixed_forms().suggest(["TOMATOES ", "chilli"])
  expect summaries(found)
    == ["Salsa: tomato, chilli |  | onions", "Shakshuka: tomatoes, chillies |  | Eggs, onion"]
  expect mixed_forms().suggest(["tomato", "chillies"]) == found
}

test "a singular finds a plural that ends in -es or -ies" {
  expect summaries(mixed_forms().suggest(["peach", "blackberry", "cookie"]))
    == ["Crumble: peaches, blackberries |  | flour", "Trifle: cookies, peach |  | cream"]
}

test "what's in my cupboard matches in either form" {
  kitchen = Kitchen { cupboard: ["tomato", "chilli", "onions"], most_to_buy: 0 }
  expect summaries(mixed_forms().suggest(["egg"], kitchen: kitchen))
    == ["Shakshuka: Eggs | tomatoes, chillies, onion | "]
}

test "what must be used matches in either form" {
  found = mixed_forms().suggest(["bone"], kitchen: Kitchen { must_use: ["onions"] })
  expect names(found) == ["Stock", "Salsa", "Shakshuka"]
  expect shares(found[0]) == "onion, bones |  | bay leaves"
}

test "only the end of a name is read as a plural, and only by the rule" {
  cookbook = mixed_forms()
  unused: List<Text> = ["bay leaf", "pat", "eggs noodles", "s"]
  expect cookbook.suggest(unused).is_empty()
  expect not unused.any(name => cookbook.has_ingredient(name)) and not is_blank("s")
  expect cookbook.has_ingredient("cabbages") and cookbook.has_ingredient("egg noodle")
}

test "ruling out either form rules out both, even if I have it" {
  ruled_out: List<Text> = [each("egg", "eggs")]
  have: List<Text> = [each("", "egg", "eggs")]
  kitchen = Kitchen { ruled_out, cupboard: have }
  expect names(mixed_forms().suggest(have + ["cabbage", "tomato"], kitchen: kitchen))
    == ["Chow mein", "Salsa"]
}

test "both forms count once, in a recipe or among my leftovers" {
  cookbook = Cookbook.new([
    recipe("Stuffed peppers", ["peppers", "rice", "pepper"]),
    recipe("Pilaf", ["rice", "peas"]),
  ])

  expect summaries(cookbook.suggest(["pepper", "peppers", "rice", "pea"]))
    == ["Stuffed peppers: peppers, rice |  | ", "Pilaf: rice, peas |  | "]
  expect cookbook.suggest(["rice"])[0].missing == ["peppers"]
  expect names(cookbook.suggest(["rice"], kitchen: Kitchen { ruled_out: ["pepper"] })) == ["Pilaf"]
}

test "without repeats, each ingredient is in its first spelling, and blanks are gone" {
  expect without_repeats(["Eggs ", "\u{200b}", "rice", "egg", "egg noodles", "RICE", ""])
    == ["Eggs ", "rice", "egg noodles"]
}

fn in_either_form(edit rng: random.Rng, foods: [Size]) -> List<Text> {
  foods.map(food => if rng.chance(0.5) { pairs[food].0 } else { pairs[food].1 })
}

fn random_foods(edit rng: random.Rng, most: Size) -> List<Size> {
  List.filled_by(rng.below(most + 1), _ => rng.below(pairs.size))
}

test "either form gives the same suggestions, with nothing missing that I have" (seed: u64) {
  var rng = random.new(seed)
  recipes = List.filled_by(rng.below(40), at => {
    recipe("dish {at}", in_either_form(edit rng, random_foods(edit rng, 6)))
  })

  cookbook = Cookbook.new(recipes)
  left = random_foods(edit rng, 4)
  stock = random_foods(edit rng, 4)
  urgent = random_foods(edit rng, 1)
  banned = random_foods(edit rng, 1)
  answers = List.filled_by(2, _ => {
    leftovers = in_either_form(edit rng, left)
    kitchen = Kitchen {
      cupboard: in_either_form(edit rng, stock),
      must_use: in_either_form(edit rng, urgent),
      ruled_out: in_either_form(edit rng, banned),
    }

    found = cookbook.suggest(leftovers, 40, kitchen)
    expect found == plain_suggest(recipes, leftovers, 40, kitchen)
    found
  })

  expect answers[0] == answers[1]
  for found in answers[0] {
    for food in left + stock + urgent { expect not has_either_form(found.missing, food) }
    for food in banned {
      expect not has_either_form(recipes[found.position].ingredients, food)
    }
  }
}

fn has_either_form(list: [Text], food: Size) -> Bool {
  list.has(pairs[food].0) or list.has(pairs[food].1)
}

test "a recipe's name is kept as it is, and an ingredient loses only its outer space" {
  found = leek_dishes().suggest(["leek"])
  expect found.map(each => each.position) == [1, 0, 2] and names(found) == ["", "  Soup ", "Pie"]
  expect shares(found[1]) == "leek |  | Salt, stock"
}

test "without repeats, just the plurals that the rule matches are gone" {
  expect without_repeats(["pepper", "Peppers", "leaf", "leaves", "s", "S"])
    == ["pepper", "leaf", "leaves", "s"]
}
