// Finds the best of the recipes that fit a kitchen.
//
// ranking.stet can't, since it takes a lower number to mean that no more is missing, and with a
// cupboard a long recipe may be missing less than a short one. So this tallies the query's lists,
// which takes as long however few recipes fit.

import ./blocks { is_in_rising }
import ./lists { Lists }
import ./picks { Pick, Picks }
import ./queries { Query }
import ./records { Records }
import ./tally { count_uses }
import ./vocabulary { Ingredient }

// Returns the numbers of the best `limit` recipes that fit, from the best down.
internal fn best_recipes(lists: Lists, records: Records, query: Query, limit: Size) -> List<u32> {
  claim never panics
  claim terminates

  if limit == 0 { return [] }

  used = count_allowed_uses(lists, query)
  taken = count_uses(lists, query.cupboard.filter(each => not is_in_rising(query.leftovers, each)))
  pick_the_best(records, Counts { used, taken }, query.most_to_buy, limit).map(each => each.recipe)
}

// By recipe, the leftovers that it uses and the other things that it takes from the cupboard.
data Counts { used: [u32], taken: [u32] } where used.size == taken.size

fn pick_the_best(records: Records, counts: Counts, most_to_buy: Size?, limit: Size) -> List<Pick> {
  require limit > 0

  // No recipe is shorter than the last that was read, so most are passed over unread.
  var best = Picks.new(limit), at: Size = 0, size: Size = 0
  while first_to_clear(Hurdle.new(best, most_to_buy, size), counts, at) is some(recipe) {
    decreases counts.used.size - at

    record = records.get(recipe)
    uses = counts.used[recipe]
    missing = record.count - uses - counts.taken[recipe]
    if missing <= (most_to_buy else missing) {
      best.offer(Pick { recipe: u32(recipe), uses, missing, position: record.position })
    }

    at = recipe + 1
    size = record.count
  }

  best.best_first()
}

// To be worth reading, a recipe has to use this many leftovers, and I have to have this many of its
// ingredients. If it uses no more than that, I have to have `at_hand_to_tie`.
data Hurdle { uses: u32, at_hand: Int, at_hand_to_tie: Int }

// Returns the hurdle for recipes with at least `size` ingredients.
inline fn Hurdle.new(best: Picks, most_to_buy: Size?, size: Size) -> Hurdle {
  at_hand = size - (most_to_buy else size)
  worst = best.last_place() else return Hurdle { uses: 1, at_hand, at_hand_to_tie: at_hand }
  Hurdle { uses: worst.uses, at_hand, at_hand_to_tie: size - worst.missing }
}

inline fn Hurdle.is_cleared(self, used: u32, taken: u32) -> Bool {
  needed = if used == @uses { @at_hand_to_tie } else { @at_hand }
  (used >= @uses) & (Int(used) + taken >= needed)
}

simd fn first_to_clear(hurdle: Hurdle, counts: Counts, from: Size) -> Size? {
  for recipe in from..counts.used.size {
    if hurdle.is_cleared(counts.used[recipe], counts.taken[recipe]) { return recipe }
  }

  none
}

// Returns how many leftovers each recipe uses, or 0 for one that isn't allowed.
fn count_allowed_uses(lists: Lists, query: Query) -> List<u32> {
  var counts = count_uses(lists, query.leftovers)
  if not query.ruled_out.is_empty() { keep_those_with(0, query.ruled_out, lists, edit counts) }
  if not query.must_use.is_empty() {
    keep_those_with(u32(query.must_use.size), query.must_use, lists, edit counts)
  }

  counts
}

// Clears the count of each recipe that doesn't have just `wanted` of some ingredients.
simd fn keep_those_with(wanted: u32, ingredients: [Ingredient], lists: Lists, edit counts: [u32]) {
  found = count_uses(lists, ingredients)
  for recipe in 0..counts.size {
    counts[recipe] = if found[recipe] == wanted { counts[recipe] } else { 0 }
  }
}
