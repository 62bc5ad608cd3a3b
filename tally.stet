// Counts how many of some ingredients each recipe lists, by reading the whole of their lists.
//
// A search with a kitchen always does that, for the leftovers and for each of the kitchen's lists.
// A search of leftovers alone only does if it has too many pairs of lists to intersect.

import ./blocks { BlockList, block_size }
import ./lists { Lists, are_few_enough, are_indexed, count_listed }
import ./vocabulary { Ingredient }

// Returns a count for each recipe, by its number.
internal fn tally_of(lists: Lists, ingredients: [Ingredient]) -> List<u32> {
  proved require are_indexed(lists, ingredients)
  claim never panics
  claim result.size == lists.recipe_count
  claim every recipe, count in result { count == count_listed(lists, ingredients, recipe) }

  if is_quicker_in_bytes(lists, ingredients) { return widened(count_in_bytes(lists, ingredients)) }

  proof are_few_enough(lists, ingredients)
  var counts = List.filled(lists.recipe_count, u32(0))
  for at, ingredient in ingredients {
    invariant every recipe, count in counts {
      count == count_listed(lists, ingredients[..at], recipe)
    }

    count_list(lists.of(ingredient), edit counts, count => count +% 1)
  }

  counts
}

// Bytes stay in the processor's cache, which pays for widening them if the lists are long.
fn is_quicker_in_bytes(lists: Lists, ingredients: [Ingredient]) -> Bool {
  proved require are_indexed(lists, ingredients)
  claim never panics
  claim if result { ingredients.size <= u8.max_value() }

  ingredients.size <= u8.max_value()
    and ingredients.sum(ingredient => lists.block_count(ingredient)) > lists.recipe_count / 64
}

fn count_in_bytes(lists: Lists, ingredients: [Ingredient]) -> List<u8> {
  proved require are_indexed(lists, ingredients) and ingredients.size <= u8.max_value()
  claim never panics
  claim result.size == lists.recipe_count
  claim every recipe, count in result { count == count_listed(lists, ingredients, recipe) }

  var counts = List.filled(lists.recipe_count, u8(0))
  for at, ingredient in ingredients {
    invariant every recipe, count in counts {
      count == count_listed(lists, ingredients[..at], recipe)
    }

    count_list(lists.of(ingredient), edit counts, count => count +% 1)
  }

  counts
}

simd fn widened(bytes: [u8]) -> List<u32> { bytes.map(count => u32(count)) }

// `plus_one` has to take any count, so it wraps. The callers' claims show that no count does.
inline fn count_list<Count: Plain + Equal>(
  list: BlockList,
  edit counts: [Count],
  plus_one: pure fn(Count) -> Count,
) {
  proved require list.is_well_formed() and every last in list.lasts { last < counts.size }
  proved require counts.size <= 1 << 32
  claim never panics
  claim is_counted_until(list, old counts, counts, list.lane_count(), plus_one)

  spec var place = 0
  for block, last in list.lasts {
    invariant place == block * block_size
      and is_counted_until(list, old counts, counts, place, plus_one)

    for lane in 0..block_size {
      invariant lane < block_size and place == block * block_size + lane
      invariant is_counted_until(list, old counts, counts, place, plus_one)

      number = list.number_at(block, lane)
      spec place = if number == last { (block + 1) * block_size } else { place + 1 }
      proof list.skips_none(block, lane, place)
      counts[number] = plus_one(counts[number])
      if number == last { break }
    }
  }
}

spec fn is_counted_until<Count: Plain + Equal>(
  list: BlockList,
  before: [Count],
  counts: [Count],
  place: Int,
  plus_one: pure fn(Count) -> Count,
) -> Bool {
  counts.size == before.size and every recipe, count in counts {
    spec is_done = list.has(recipe) and recipe < list.next_from(place)
    count == if is_done { plus_one(before[recipe]) } else { before[recipe] }
  }
}
