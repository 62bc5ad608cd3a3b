// Finds the best of the recipes that fit a kitchen.
//
// ranking.stet can't, since it takes a lower number to mean that no more is missing, and with a
// cupboard a long recipe may be missing less than a short one. So this tallies the query's lists,
// which takes as long however few recipes fit.

import ./blocks { is_in_rising }
import ./lists { Lists }
import ./picks { Pick, Picks }
import ./queries { Query }
import ./records { Records }
import ./tally { count_uses, first_above }

// Returns the numbers of the best `limit` recipes that fit, from the best down.
internal fn best_recipes(lists: Lists, records: Records, query: Query, limit: Size) -> List<u32> {
  claim never panics
  claim terminates

  if limit == 0 { return [] }

  used = count_uses(lists, query.leftovers)
  taken = count_uses(lists, query.cupboard.filter(each => not is_in_rising(query.leftovers, each)))

  var best = Picks.new(limit), at: Size = 0
  while first_above(used, at, best.fewest_uses() - 1) is some(recipe) {
    decreases used.size - at

    at = recipe + 1
    record = records.get(recipe)
    missing = record.count - used[recipe] - taken[recipe]
    best.offer(Pick { recipe: u32(recipe), uses: used[recipe], missing, position: record.position })
  }

  best.best_first().map(each => each.recipe)
}
