// Finds the best of the recipes that fit a kitchen.
//
// ranking.stet can't, since it takes a lower number to mean that no more is missing, and with a
// cupboard a long recipe may be missing less than a short one. So this tallies the query's lists,
// which takes as long however few recipes fit.

import ./blocks { is_in_rising }
import ./lists { Lists }
import ./picks { Pick, Picks }
import ./queries { Query }
import ./records { Records }
import ./tally { count_uses, first_above }
import ./vocabulary { Ingredient }

// Returns the numbers of the best `limit` recipes that fit, from the best down.
internal fn best_recipes(lists: Lists, records: Records, query: Query, limit: Size) -> List<u32> {
  claim never panics
  claim terminates

  if limit == 0 { return [] }

  used = count_allowed_uses(lists, query)
  taken = count_uses(lists, query.cupboard.filter(each => not is_in_rising(query.leftovers, each)))

  var best = Picks.new(limit), at: Size = 0
  while first_above(used, at, best.fewest_uses() - 1) is some(recipe) {
    decreases used.size - at

    at = recipe + 1
    record = records.get(recipe)
    missing = record.count - used[recipe] - taken[recipe]
    if query.most_to_buy is some(most) and missing > most { continue }

    best.offer(Pick { recipe: u32(recipe), uses: used[recipe], missing, position: record.position })
  }

  best.best_first().map(each => each.recipe)
}

// Returns how many leftovers each recipe uses, or 0 for one that isn't allowed.
fn count_allowed_uses(lists: Lists, query: Query) -> List<u32> {
  var counts = count_uses(lists, query.leftovers)
  if not query.ruled_out.is_empty() { keep_those_with(0, query.ruled_out, lists, edit counts) }
  if not query.must_use.is_empty() {
    keep_those_with(u32(query.must_use.size), query.must_use, lists, edit counts)
  }

  counts
}

// Clears the count of each recipe that doesn't have just `wanted` of some ingredients.
simd fn keep_those_with(wanted: u32, ingredients: [Ingredient], lists: Lists, edit counts: [u32]) {
  found = count_uses(lists, ingredients)
  for recipe in 0..counts.size {
    counts[recipe] = if found[recipe] == wanted { counts[recipe] } else { 0 }
  }
}
