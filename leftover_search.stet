// Carries out a search of leftovers alone, as leftover_search_spec.stet states it.
//
// With no kitchen, all that a recipe doesn't use is missing. So of two that use as many leftovers,
// the one with the lower number is the better, and this search never has to read a record.

import ./blocks { BlockList, block_size }
import ./combinations
import ./index { Index }
import ./leftover_search_spec {
  are_the_best, are_not_overcounted, covers_as_much, sorting_gives_the_best,
}
import ./lists { Lists, are_indexed, count_listed }
import ./marks { staple_count }
import ./shortlist { Match, Shortlist, are_in_order, count_beating, smallest_batch }
import ./tally { tally_of }
import ./vocabulary { Ingredient }

// With fewer leftovers than this, apart from staples, sifting the lists always beats a tally.
const fewest_tallied = 24

// This many marks that say "maybe" are settled in about the time that a tally takes for a block.
const maybes_per_block = 2.0

// Returns the best `limit` of the recipes that use any of the leftovers, which are in rising order.
// Those that use more come first, and then those with lower numbers.
internal fn best_matches(index: Index, leftovers: [Ingredient], limit: Size) -> List<Match> {
  proved require are_indexed(index.lists, leftovers)
  claim never panics
  claim terminates
  claim are_the_best(index.lists, leftovers, limit, result)

  if limit == 0 { return [] }
  if has_too_many_pairs(index, leftovers) { return best_by_tallying(index.lists, leftovers, limit) }

  best_by_intersecting(index, leftovers, limit)
}

fn best_by_intersecting(index: Index, leftovers: [Ingredient], limit: Size) -> List<Match> {
  require limit > 0, leftovers.size <= combinations.max_leftovers
  proved require are_indexed(index.lists, leftovers)
  claim never panics
  claim terminates
  claim are_the_best(index.lists, leftovers, limit, result)

  var best = Shortlist.new(limit, fewest_uses: 2)
  combinations.offer_all(index, leftovers, edit best)

  // If there's room, every recipe that uses two is in, and those that use one take what's left.
  if not best.is_full() { offer_singles(index.lists, leftovers, edit best) }
  spec complete = best
  ranked = best.best_first()
  proof sorting_gives_the_best(index.lists, leftovers, complete, ranked)
  ranked
}

// Offers the first few recipes of each list, since no later one that uses just one can get in.
fn offer_singles(lists: Lists, leftovers: [Ingredient], edit best: Shortlist) {
  proved require are_indexed(lists, leftovers)
    and are_not_overcounted(lists, leftovers, best.matches)
  proved require best.fewest_uses == 2
  claim never panics
  claim terminates
  claim are_not_overcounted(lists, leftovers, best.matches) and covers_as_much(best, old best)
  claim every recipe in 0..lists.recipe_count {
    count_listed(lists, leftovers, recipe) == 0 or best.covers(recipe, 1)
  }

  for leftover in leftovers {
    singles = first_singles(lists.of(leftover), best.limit)
    prove every each in singles {
      lists.has(leftover, each.recipe) and each.recipe < lists.recipe_count
    }

    best.offer(singles)
    prove every recipe in 0..lists.recipe_count {
      if lists.has(leftover, recipe) { best.covers(recipe, 1) }
    }
  }
}

// Returns the first `limit` of a list's recipes, each with one use.
fn first_singles(list: BlockList, limit: Size) -> List<Match> {
  proved require list.is_well_formed()
  claim are_in_order(result) and every each in result { each.uses == 1 and list.has(each.recipe) }
  claim every recipe in 0..1 << 32 {
    if list.has(recipe) {
      (any each in result { each.recipe == recipe }) or count_beating(result, recipe, 1) >= limit
    }
  }

  var singles = List<Match>(), place: Size = 0
  while place < list.lane_count() and singles.size < limit {
    invariant every each in singles {
      each.uses == 1 and list.has(each.recipe) and each.recipe < list.next_from(place)
    }

    invariant every recipe in 0..list.next_from(place) {
      if list.has(recipe) {
        any each in singles { each.recipe == recipe }
      }
    }

    singles.push(Match { recipe: list.read_next(edit place), uses: 1 })
  }

  singles
}

// Counts every recipe's uses, which beats intersecting if there are too many pairs of lists.
fn best_by_tallying(lists: Lists, leftovers: [Ingredient], limit: Size) -> List<Match> {
  require limit > 0
  proved require are_indexed(lists, leftovers)
  claim never panics
  claim terminates
  claim are_the_best(lists, leftovers, limit, result)

  counts = tally_of(lists, leftovers)

  // Recipes come in rising order, so none gets in by a tie.
  var best = Shortlist.new(limit, fewest_uses: 1), found = List<Match>(), at: Size = 0
  while first_above(counts, at, best.bar.uses) is some(recipe) {
    invariant are_not_overcounted(lists, leftovers, best.matches)
      and are_not_overcounted(lists, leftovers, found)
    invariant are_in_order(found) and every each in found { each.recipe < at }
    invariant every each in best.matches { each.recipe < at }
    invariant every done in 0..at { is_counted(best, found, done, counts[done]) }
    decreases counts.size - at

    found.push(Match { recipe: u32(recipe), uses: counts[recipe] })
    at = recipe + 1
    if found.size >= max(limit, smallest_batch) {
      best.offer(found)
      found.clear()
    }
  }

  proof skips_only_the_worse(best, counts, at, counts.size)
  best.offer(found)
  spec complete = best
  ranked = best.best_first()
  proof sorting_gives_the_best(lists, leftovers, complete, ranked)
  ranked
}

spec fn is_counted(best: Shortlist, found: [Match], recipe: Int, count: Int) -> Bool {
  count == 0
    or best.covers(recipe, count)
    or any each in found { each.recipe == recipe and each.uses == count }
}

proof fn skips_only_the_worse(best: Shortlist, counts: [u32], from: Int, to: Int) {
  require 0 <= from <= to <= counts.size <= 1 << 32, best.fewest_uses == 1
  require every each in best.matches { each.recipe < from }
  require every recipe in from..to { counts[recipe] <= best.bar.uses }
  claim every recipe in from..to { counts[recipe] == 0 or best.covers(recipe, counts[recipe]) }
}

simd fn first_above(counts: [u32], from: Size, count: u32) -> Size? {
  require from <= counts.size
  claim if result is some(at) { from <= at < counts.size and counts[at] > count }
  claim every at in from..(result else counts.size) { counts[at] <= count }

  from + try counts[from..].find_where(each => each > count)
}

// The work of intersecting grows with the pairs of leftovers that aren't staples, and that of a
// tally with the collection and the lists. Both are reckoned in blocks, with measured weights.
fn has_too_many_pairs(index: Index, leftovers: [Ingredient]) -> Bool {
  proved require are_indexed(index.lists, leftovers)
  claim never panics
  claim result or leftovers.size <= combinations.max_leftovers

  if leftovers.size > combinations.max_leftovers { return true }

  rare = leftovers[leftovers.count(leftover => leftover < staple_count)..]
  var pair_work = 0, block_count = 0
  for earlier, leftover in rare { pair_work += earlier * index.lists.block_count(leftover) }
  for leftover in leftovers { block_count += index.lists.block_count(leftover) }
  tally_work = index.lists.recipe_count / 64 + 4 * block_count
  if rare.size >= fewest_tallied and pair_work > tally_work { return true }

  // Long recipes fill the marks up, and then sifting leaves most of each list to be intersected.
  // The marks are only sampled if full ones would be too many.
  most_maybes = maybes_per_block * F64(tally_work)
  F64(block_size) * F64(pair_work) > most_maybes and estimate_maybes(index, rare) > most_maybes
}

// About how many "maybe"s the leftovers' lists have for the earlier leftovers. The one just before
// a list's own stands for all of those.
fn estimate_maybes(index: Index, rare: [Ingredient]) -> F64 {
  proved require are_indexed(index.lists, rare)
  claim never panics

  var maybes = 0.0
  for at in 1..rare.size {
    maybes += F64(at) * index.estimate_marked(rare[at], rare[at - 1])
  }

  maybes
}
