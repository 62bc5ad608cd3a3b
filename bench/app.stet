// Times a cooking app's load: it indexes half a million recipes, and then answers 20,000 different
// searches and reads each suggestion. It ends with a checksum of all that it read.

import leftovers { Cookbook, Suggestion }
import random
import ./made_up { Food }

const recipe_count = 500_000
const search_count = 20_000

data Search { leftovers: List<Text>, limit: Size }

// One search in twenty names a whole fridge, and one in twenty wants a long list.
fn made_up_searches(edit rng: random.Rng) -> List<Search> {
  var searches = List<Search>(), seen = Set<List<Food>>()
  while searches.size < search_count {
    kind = searches.size % 20
    count = if kind == 0 { rng.between(15, 40) } else { rng.between(2, 8) }
    fridge = made_up.foods(edit rng, count)
    if not seen.add(fridge.sorted()) { continue }

    limit = if kind == 10 { 200 } else { 10 }
    searches.push(Search { leftovers: made_up.names(edit rng, fridge), limit })
  }

  searches
}

fn glance_at(text: Str) -> u64 { u64(text.size) + u64(text[0]) }

fn add_to_checksum(edit checksum: u64, dinner: Suggestion) {
  checksum = checksum *% 31 +% u64(dinner.position) +% glance_at(dinner.name)
  for name in dinner.uses { checksum = checksum *% 33 +% glance_at(name) }
  for name in dinner.missing { checksum = checksum *% 37 +% glance_at(name) }
}

fn main() {
  var rng = random.new(1), checksum: u64 = 0
  recipes =
    List.filled_by(recipe_count, at => made_up.recipe(edit rng, at, made_up.usual.dish(edit rng)))
  searches = made_up_searches(edit rng)

  start = Clock.monotonic()
  cookbook = Cookbook.new(recipes)
  indexed = Clock.monotonic()
  for search in searches {
    for dinner in cookbook.suggest(search.leftovers, search.limit) {
      add_to_checksum(edit checksum, dinner)
    }
  }

  // Naming `recipes` here keeps the time that it takes to free them out of the figures.
  searched = Clock.monotonic()
  Log.line("indexing {recipes.size} recipes: {indexed - start}, searching: {searched - indexed}")
  Console.print(checksum.hex(16))
}
