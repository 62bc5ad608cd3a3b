// Carries out a search with a kitchen, as kitchen_search_spec.stet states it.
//
// leftover_search.stet can't, since it takes a lower number to mean that no more is missing, and
// with a cupboard a long recipe may be missing less than a short one. So this tallies the query's
// lists, and that's no slower if hardly any recipe fits.

import ./blocks { is_in_rising }
import ./kitchen_search_spec {
  are_the_best_fits, can_search, have_lists, is_allowed, is_within, stock_of,
}
import ./kitchen_shortlist { KitchenMatch, KitchenShortlist, are_fully_ranked, covers }
import ./lists { Lists, are_few_enough, are_indexed, count_listed }
import ./queries { Query }
import ./records { Entry, Records, are_arranged }
import ./tally { tally_of }
import ./vocabulary { Ingredient }

// Returns the numbers of the best `limit` recipes that fit, from the best down.
internal fn best_recipes(lists: Lists, records: Records, query: Query, limit: Size) -> List<u32> {
  proved require can_search(lists, records.entries, query)
  claim never panics
  claim terminates
  claim are_the_best_fits(lists, records.entries, query, limit, result)

  if limit == 0 { return [] }

  used = count_allowed_uses(lists, query)
  stock = query.cupboard.filter(each => not is_in_rising(query.leftovers, each))
  prove stock == stock_of(query)
  taken = tally_of(lists, stock)
  best = choose_the_best(records, Tallies { used, taken }, query.most_to_buy, limit)
  best.map(each => each.recipe)
}

// By recipe, how many leftovers it uses, and how many other things it takes from the cupboard.
data Tallies { used: [u32], taken: [u32] } where used.size == taken.size

spec fn Tallies.missing(self, entries: [Entry], recipe: Int) -> Int {
  require 0 <= recipe < entries.size == @used.size

  entries[recipe].spellings.size - @used[recipe] - @taken[recipe]
}

// Each match fits, and is true of its recipe, whose number is below `end`.
spec fn are_exact(
  matches: [KitchenMatch],
  entries: [Entry],
  counts: Tallies,
  most_to_buy: Size?,
  end: Int,
) -> Bool {
  end <= entries.size == counts.used.size and every each in matches {
    each.recipe < end
      and each.uses == counts.used[each.recipe]
      and each.missing == counts.missing(entries, each.recipe)
      and each.position == entries[each.recipe].position
      and is_within(most_to_buy, each.missing)
  }
}

// The matches have taken account of each recipe below `end` that fits.
spec fn are_complete(
  matches: [KitchenMatch],
  limit: Int,
  entries: [Entry],
  counts: Tallies,
  most_to_buy: Size?,
  end: Int,
) -> Bool {
  end <= entries.size == counts.used.size and every recipe in 0..end {
    spec missing = counts.missing(entries, recipe)
    if counts.used[recipe] > 0 and is_within(most_to_buy, missing) {
      covers(matches, limit, counts.used[recipe], missing, entries[recipe].position)
    }
  }
}

fn choose_the_best(
  records: Records,
  counts: Tallies,
  most_to_buy: Size?,
  limit: Size,
) -> List<KitchenMatch> {
  spec entries = records.entries

  require limit > 0
  proved require counts.used.size == entries.size <= 1 << 32 and are_arranged(entries)
  claim never panics
  claim terminates
  claim result.size <= limit and are_fully_ranked(result)
  claim are_exact(result, entries, counts, most_to_buy, entries.size)
  claim are_complete(result, limit, entries, counts, most_to_buy, entries.size)

  // No recipe is shorter than the last that was read, so most are passed over unread.
  var best = KitchenShortlist.new(limit), at: Size = 0, size: Size = 0
  while first_to_clear(KitchenBar.new(best, most_to_buy, size), counts, at) is some(recipe) {
    invariant best.limit == limit and are_exact(best.items(), entries, counts, most_to_buy, at)
    invariant are_complete(best.items(), limit, entries, counts, most_to_buy, at)
    invariant every later in at..entries.size { entries[later].spellings.size >= size }
    decreases counts.used.size - at

    prove are_complete(best.items(), limit, entries, counts, most_to_buy, recipe)
    record = records.get(recipe)
    uses = counts.used[recipe]
    missing = record.count - uses - counts.taken[recipe]
    if missing <= (most_to_buy else missing) {
      best.offer(KitchenMatch { recipe: u32(recipe), uses, missing, position: record.position })
    }

    at = recipe + 1
    size = record.count
  }

  best.best_first()
}

// To be worth reading, a recipe has to use `uses` leftovers, and `not_missing` of its ingredients
// have to be left over or in the cupboard. If it uses just that many leftovers,
// `not_missing_to_tie` of them have to be.
data KitchenBar { uses: u32, not_missing: Int, not_missing_to_tie: Int }

// Returns the bar for recipes with at least `size` ingredients.
inline fn KitchenBar.new(best: KitchenShortlist, most_to_buy: Size?, size: Size) -> KitchenBar {
  not_missing = size - (most_to_buy else size)
  worst = best.last_place()
    else return KitchenBar { uses: 1, not_missing, not_missing_to_tie: not_missing }
  KitchenBar { uses: worst.uses, not_missing, not_missing_to_tie: size - worst.missing }
}

inline fn KitchenBar.is_cleared(self, used: u32, taken: u32) -> Bool {
  needed = if used == @uses { @not_missing_to_tie } else { @not_missing }
  (used >= @uses) & (Int(used) + taken >= needed)
}

simd fn first_to_clear(bar: KitchenBar, counts: Tallies, from: Size) -> Size? {
  claim if result is some(at) {
    from <= at < counts.used.size and counts.used[at] >= bar.uses
  }

  claim every at in from..(result else counts.used.size) {
    not bar.is_cleared(counts.used[at], counts.taken[at])
  }

  for recipe in from..counts.used.size {
    if bar.is_cleared(counts.used[recipe], counts.taken[recipe]) { return recipe }
  }

  none
}

// Returns how many leftovers each recipe uses, or 0 for one that isn't allowed.
fn count_allowed_uses(lists: Lists, query: Query) -> List<u32> {
  proved require have_lists(lists, query)
  claim never panics
  claim result.size == lists.recipe_count and every recipe, count in result {
    count
      == if is_allowed(lists, query, recipe) {
        count_listed(lists, query.leftovers, recipe)
      } else {
        0
      }
  }

  proof are_few_enough(lists, query.must_use)
  var counts = tally_of(lists, query.leftovers)
  if not query.ruled_out.is_empty() { keep_those_with(0, query.ruled_out, lists, edit counts) }
  if not query.must_use.is_empty() {
    keep_those_with(u32(query.must_use.size), query.must_use, lists, edit counts)
  }

  counts
}

// Clears the count of each recipe that doesn't have just `wanted` of some ingredients.
simd fn keep_those_with(wanted: u32, ingredients: [Ingredient], lists: Lists, edit counts: [u32]) {
  proved require are_indexed(lists, ingredients) and counts.size == lists.recipe_count
  claim never panics
  claim every recipe, count in counts {
    count
      == if count_listed(lists, ingredients, recipe) == wanted { (old counts)[recipe] } else { 0 }
  }

  found = tally_of(lists, ingredients)
  for recipe in 0..counts.size {
    counts[recipe] = if found[recipe] == wanted { counts[recipe] } else { 0 }
  }
}
