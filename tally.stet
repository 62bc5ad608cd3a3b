// Ranks recipes by counting every recipe's uses, for searches with too many lists to intersect.

import ./blocks { BlockList, block_size }
import ./leftover_search_spec { are_the_best, are_true, sorting_gives_the_best }
import ./lists { Lists, are_few_enough, are_indexed, count_listed }
import ./shortlist { Match, Shortlist, are_in_order, smallest_batch }
import ./vocabulary { Ingredient }

internal fn best_matches(lists: Lists, leftovers: [Ingredient], limit: Size) -> List<Match> {
  require limit > 0
  proved require are_indexed(lists, leftovers)
  claim never panics
  claim terminates
  claim are_the_best(lists, leftovers, limit, result)

  counts = count_uses(lists, leftovers)

  // Recipes come in rising order, so none gets in by a tie.
  var best = Shortlist.new(limit, fewest_uses: 1), found = List<Match>(), at: Size = 0
  while first_above(counts, at, best.bar.uses) is some(recipe) {
    invariant are_true(lists, leftovers, best.matches) and are_true(lists, leftovers, found)
    invariant are_in_order(found) and every each in found { each.recipe < at }
    invariant every each in best.matches { each.recipe < at }
    invariant every done in 0..at { is_counted(best, found, done, counts[done]) }
    decreases counts.size - at

    found.push(Match { recipe: u32(recipe), uses: counts[recipe] })
    at = recipe + 1
    if found.size >= max(limit, smallest_batch) {
      best.offer(found)
      found.clear()
    }
  }

  proof skips_only_the_worse(best, counts, at, counts.size)
  best.offer(found)
  spec complete = best
  ranked = best.best_first()
  proof sorting_gives_the_best(lists, leftovers, complete, ranked)
  ranked
}

spec fn is_counted(best: Shortlist, found: [Match], recipe: Int, count: Int) -> Bool {
  count == 0
    or best.covers(recipe, count)
    or any each in found { each.recipe == recipe and each.uses == count }
}

proof fn skips_only_the_worse(best: Shortlist, counts: [u32], from: Int, to: Int) {
  require 0 <= from <= to <= counts.size <= 1 << 32, best.fewest_uses == 1
  require every each in best.matches { each.recipe < from }
  require every recipe in from..to { counts[recipe] <= best.bar.uses }
  claim every recipe in from..to { counts[recipe] == 0 or best.covers(recipe, counts[recipe]) }
}

// Returns how many of some ingredients each recipe has.
internal fn count_uses(lists: Lists, leftovers: [Ingredient]) -> List<u32> {
  proved require are_indexed(lists, leftovers)
  claim never panics
  claim result.size == lists.recipe_count
  claim every recipe, count in result { count == count_listed(lists, leftovers, recipe) }

  if is_quicker_in_bytes(lists, leftovers) { return widened(count_in_bytes(lists, leftovers)) }

  proof are_few_enough(lists, leftovers)
  var counts = List.filled(lists.recipe_count, u32(0))
  for at, leftover in leftovers {
    invariant every recipe, count in counts {
      count == count_listed(lists, leftovers[..at], recipe)
    }

    count_list(lists.of(leftover), edit counts, count => count +% 1)
  }

  counts
}

// Bytes stay in the processor's cache, which pays for widening them if the lists are long.
fn is_quicker_in_bytes(lists: Lists, leftovers: [Ingredient]) -> Bool {
  proved require are_indexed(lists, leftovers)
  claim never panics
  claim if result { leftovers.size <= u8.max_value() }

  leftovers.size <= u8.max_value()
    and leftovers.sum(leftover => lists.block_count(leftover)) > lists.recipe_count / 64
}

fn count_in_bytes(lists: Lists, leftovers: [Ingredient]) -> List<u8> {
  proved require are_indexed(lists, leftovers) and leftovers.size <= u8.max_value()
  claim never panics
  claim result.size == lists.recipe_count
  claim every recipe, count in result { count == count_listed(lists, leftovers, recipe) }

  var counts = List.filled(lists.recipe_count, u8(0))
  for at, leftover in leftovers {
    invariant every recipe, count in counts {
      count == count_listed(lists, leftovers[..at], recipe)
    }

    count_list(lists.of(leftover), edit counts, count => count +% 1)
  }

  counts
}

simd fn widened(bytes: [u8]) -> List<u32> { bytes.map(count => u32(count)) }

// `plus_one` has to take any count, so it wraps. The callers' claims show that no count does.
inline fn count_list<Count: Plain + Equal>(
  list: BlockList,
  edit counts: [Count],
  plus_one: pure fn(Count) -> Count,
) {
  proved require list.is_well_formed() and every last in list.lasts { last < counts.size }
  proved require counts.size <= 1 << 32
  claim never panics
  claim is_counted_until(list, old counts, counts, list.lane_count(), plus_one)

  spec var place = 0
  for block, last in list.lasts {
    invariant place == block * block_size
      and is_counted_until(list, old counts, counts, place, plus_one)

    for lane in 0..block_size {
      invariant lane < block_size and place == block * block_size + lane
      invariant is_counted_until(list, old counts, counts, place, plus_one)

      number = list.number_at(block, lane)
      spec place = if number == last { (block + 1) * block_size } else { place + 1 }
      proof list.skips_none(block, lane, place)
      counts[number] = plus_one(counts[number])
      if number == last { break }
    }
  }
}

spec fn is_counted_until<Count: Plain + Equal>(
  list: BlockList,
  before: [Count],
  counts: [Count],
  place: Int,
  plus_one: pure fn(Count) -> Count,
) -> Bool {
  counts.size == before.size and every recipe, count in counts {
    spec is_done = list.has(recipe) and recipe < list.next_from(place)
    count == if is_done { plus_one(before[recipe]) } else { before[recipe] }
  }
}

simd fn first_above(counts: [u32], from: Size, count: u32) -> Size? {
  require from <= counts.size
  claim if result is some(at) { from <= at < counts.size and counts[at] > count }
  claim every at in from..(result else counts.size) { counts[at] <= count }

  from + try counts[from..].find_where(each => each > count)
}
