// Writes out the suggestions for the recipes that a search found.

import ./leftovers { Suggestion }
import ./records { Records }
import ./vocabulary { Ingredient, Spelling, Vocabulary }

// Recipes are dealt with this many at a time, a stage at a time, so that their waits for memory
// overlap.
const group_size = 32

// `leftovers` are in rising order.
pub fn describe(
  recipes: [u32],
  leftovers: [Ingredient],
  records: Records,
  words: Vocabulary,
) -> List<Suggestion> {
  on_hand = OnHand.new(leftovers)
  var all = List<Suggestion>(), used = List<Spelling>(), missed = List<Spelling>()
  all.reserve_exact(recipes.size)
  for group in recipes.chunks(group_size) {
    records.prefetch(group)
    for recipe in group {
      record = records.get(recipe)
      for at in 0..record.count { words.prefetch_meaning(record.spelling(at)) }
    }

    for recipe in group {
      record = records.get(recipe)
      if used.size < record.count {
        used.grow_to(max(record.count, 32), Spelling(0))
        missed.grow_to(used.size, Spelling(0))
      }

      // Each spelling is stored on both sides, and is only kept where the count moves past it.
      var used_count: Size = 0
      for at in 0..record.count {
        spelling = record.spelling(at)
        words.prefetch_text(spelling)
        used[used_count] = spelling
        missed[at - used_count] = spelling
        used_count += Int(on_hand.has(words.ingredient(spelling)))
      }

      all.push(Suggestion {
        position: record.position,
        name: record.name(),
        uses: used[..used_count].map(spelling => copy words.text(spelling)),
        missing: missed[..record.count - used_count].map(spelling => copy words.text(spelling)),
      })
    }
  }

  all
}

const bit_count = 8192

// The leftovers, with a bit for each of the most common ingredients.
type OnHand { leftovers: [Ingredient], bits: [u64; bit_count / 64] }

inline fn OnHand.new(leftovers: [Ingredient]) -> OnHand {
  var bits = [u64(0); bit_count / 64]
  for each in leftovers {
    if each < bit_count { bits[each / 64] |= u64(1) << (each % 64) }
  }

  OnHand { leftovers, bits }
}

inline fn OnHand.has(self, ingredient: Ingredient) -> Bool {
  if ingredient < bit_count {
    return ((@bits[ingredient / 64] >> (ingredient % 64)) & 1) == 1
  }

  @leftovers.get(@leftovers.partition_point(each => each < ingredient)) == ingredient
}
