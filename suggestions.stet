// Writes out the suggestions for the recipes that a search found.

import ./blocks { is_in_rising, is_rising }
import ./leftovers { Suggestion }
import ./records { Entry, Record, Records }
import ./vocabulary { Ingredient, Spelling, Vocabulary }

// Recipes are dealt with this many at a time, a stage at a time, so that their waits for memory
// overlap.
const group_size = 32

pub spec fn are_known(words: Vocabulary, spellings: [u32]) -> Bool {
  every spelling in spellings { spelling < words.spelling_count() }
}

pub spec fn is_on_hand(words: Vocabulary, leftovers: [Ingredient], spelling: u32) -> Bool {
  spelling < words.spelling_count() and leftovers.has(words.ingredient(Spelling(spelling)))
}

// The spellings that are on hand, or else those that aren't.
pub spec fn side_of(
  words: Vocabulary,
  leftovers: [Ingredient],
  spellings: [u32],
  on_hand: Bool,
) -> [u32] {
  spellings.filter(spelling => is_on_hand(words, leftovers, spelling) == on_hand)
}

pub spec fn are_texts(words: Vocabulary, texts: [Text], spellings: [u32]) -> Bool {
  texts.size == spellings.size and every at, spelling in spellings {
    spelling < words.spelling_count() and texts[at] == words.text(Spelling(spelling))
  }
}

// A suggestion says what a record does, and shares out its spellings.
pub spec fn is_written_from(
  words: Vocabulary,
  leftovers: [Ingredient],
  cupboard: [Ingredient],
  entry: Entry,
  written: Suggestion,
) -> Bool {
  opaque

  rest = side_of(words, leftovers, entry.spellings, false)
  written.position == entry.position
    and written.name.bytes == entry.title
    and are_texts(words, written.uses, side_of(words, leftovers, entry.spellings, true))
    and are_texts(words, written.from_cupboard, side_of(words, cupboard, rest, true))
    and are_texts(words, written.missing, side_of(words, cupboard, rest, false))
}

internal fn describe(
  recipes: [u32],
  leftovers: [Ingredient],
  cupboard: [Ingredient],
  records: Records,
  words: Vocabulary,
) -> List<Suggestion> {
  proved require is_rising(leftovers)
    and is_rising(cupboard)
    and are_stored(recipes, records, words)
  claim never panics
  claim terminates
  claim result.size == recipes.size and every at, each in result {
    is_written_from(words, leftovers, cupboard, records.entries[recipes[at]], each)
  }

  on_hand = OnHand.new(leftovers)
  var all = List<Suggestion>(), used = List<u32>(), missed = List<u32>()
  all.reserve_exact(recipes.size)
  for at, recipe in recipes {
    invariant all.size == at and every done, each in all {
      is_written_from(words, leftovers, cupboard, records.entries[recipes[done]], each)
    }

    if at % group_size == 0 {
      prefetch_all(recipes[at..].first_items(group_size), records, words)
    }

    record = records.get(recipe)
    if min(used.size, missed.size) < record.count {
      used.grow_to(max(record.count, 32), 0)
      missed.grow_to(used.size, 0)
    }

    used_count = share_out(record, on_hand, words, edit used, edit missed)
    (from_cupboard, missing) = look_in(cupboard, missed[..record.count - used_count], words)
    suggestion = Suggestion {
      position: record.position,
      name: record.name(),
      uses: texts_of(used[..used_count], words),
      from_cupboard,
      missing,
    }

    prove is_written_from(words, leftovers, cupboard, records.entries[recipe], suggestion)
    all.push(suggestion)
  }

  all
}

pub spec fn are_stored(recipes: [u32], records: Records, words: Vocabulary) -> Bool {
  every recipe in recipes {
    recipe < records.count and are_known(words, records.entries[recipe].spellings)
  }
}

inline fn prefetch_all(recipes: [u32], records: Records, words: Vocabulary) {
  proved require every recipe in recipes { recipe < records.count }
  claim never panics

  records.prefetch(recipes)
  for recipe in recipes {
    record = records.get(recipe)
    for at in 0..record.count { words.prefetch_meaning(record.spelling(at)) }
  }
}

// Writes a record's spellings to the start of `used` or `missed`, and returns how many are used.
inline fn share_out(
  record: Record,
  on_hand: OnHand,
  words: Vocabulary,
  edit used: [u32],
  edit missed: [u32],
) -> Size {
  spec spellings = record.entry.spellings

  require record.count <= used.size, record.count <= missed.size
  proved require are_known(words, spellings)
  claim never panics
  claim result <= record.count
  claim used[..result] == side_of(words, on_hand.leftovers, spellings, true)
  claim missed[..record.count - result] == side_of(words, on_hand.leftovers, spellings, false)

  // Each spelling is stored on both sides, and is only kept where the count moves past it.
  var count: Size = 0
  for at in 0..record.count {
    invariant count <= at
    invariant used[..count] == side_of(words, on_hand.leftovers, spellings[..at], true)
    invariant missed[..at - count] == side_of(words, on_hand.leftovers, spellings[..at], false)

    spelling = record.spelling(at)
    prove spellings[..at + 1] == spellings[..at] + [u32(spelling)]
    words.prefetch_text(spelling)
    used[count] = u32(spelling)
    missed[at - count] = u32(spelling)
    count += Int(on_hand.has(words.ingredient(spelling)))
  }

  count
}

// Returns the texts of the spellings that are in the cupboard, and of those that aren't.
inline fn look_in(
  cupboard: [Ingredient],
  spellings: [u32],
  words: Vocabulary,
) -> (List<Text>, List<Text>) {
  proved require is_rising(cupboard) and are_known(words, spellings)
  claim never panics
  claim are_texts(words, result.0, side_of(words, cupboard, spellings, true))
  claim are_texts(words, result.1, side_of(words, cupboard, spellings, false))

  if cupboard.is_empty() { return ([], texts_of(spellings, words)) }

  var inside = List<u32>(), outside = List<u32>()
  for at, spelling in spellings {
    invariant inside == side_of(words, cupboard, spellings[..at], true)
    invariant outside == side_of(words, cupboard, spellings[..at], false)

    is_inside = is_in_rising(cupboard, words.ingredient(Spelling(spelling)))
    if is_inside { inside.push(spelling) } else { outside.push(spelling) }
  }

  (texts_of(inside, words), texts_of(outside, words))
}

inline fn texts_of(spellings: [u32], words: Vocabulary) -> List<Text> {
  proved require are_known(words, spellings)
  claim never panics
  claim are_texts(words, result, spellings)

  spellings.map(spelling => copy words.text(Spelling(spelling)))
}

const bit_count = 8192

// The leftovers, with a bit for each of the most common ingredients.
type OnHand { leftovers: [Ingredient], bits: Bits }
  claim is_rising(@leftovers) and are_bits(@bits, @leftovers)

type Bits = [u64; bit_count / 64]

spec fn are_bits(bits: Bits, leftovers: [Ingredient]) -> Bool {
  every ingredient in 0..bit_count {
    has_bit(bits[ingredient / 64], ingredient % 64) == any each in leftovers { each == ingredient }
  }
}

inline fn OnHand.new(leftovers: [Ingredient]) -> OnHand {
  proved require is_rising(leftovers)
  claim result.leftovers == leftovers

  var bits = [u64(0); bit_count / 64]
  for at, each in leftovers {
    invariant are_bits(bits, leftovers[..at])

    if each < bit_count {
      proof set_bit_if(bits[each / 64], each % 64, true)
      bits[each / 64] |= u64(1) << (each % 64)
    }
  }

  OnHand { leftovers, bits }
}

inline fn OnHand.has(self, ingredient: Ingredient) -> Bool {
  claim result == @leftovers.has(ingredient)

  if ingredient < bit_count {
    return ((@bits[ingredient / 64] >> (ingredient % 64)) & 1) == 1
  }

  is_in_rising(@leftovers, ingredient)
}
