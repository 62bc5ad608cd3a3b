// Writes out the suggestions for the recipes that a search found.

import ./blocks { is_in_rising, is_rising }
import ./leftovers { Suggestion }
import ./records { Entry, Record, Records }
import ./vocabulary { Ingredient, Spelling, Vocabulary }

// Recipes are dealt with this many at a time, a stage at a time, so that their waits for memory
// overlap.
const group_size = 32

pub spec fn are_known(words: Vocabulary, spellings: [u32]) -> Bool {
  every spelling in spellings { spelling < words.spelling_count() }
}

pub spec fn spells_one_of(words: Vocabulary, ingredients: [Ingredient], spelling: u32) -> Bool {
  spelling < words.spelling_count() and ingredients.has(words.ingredient(Spelling(spelling)))
}

// These two share out some spellings, by whether each spells one of the ingredients.
pub spec fn those_among(words: Vocabulary, ingredients: [Ingredient], spellings: [u32]) -> [u32] {
  spellings.filter(spelling => spells_one_of(words, ingredients, spelling))
}

pub spec fn those_outside(words: Vocabulary, ingredients: [Ingredient], spellings: [u32]) -> [u32] {
  spellings.filter(spelling => not spells_one_of(words, ingredients, spelling))
}

pub spec fn are_texts(words: Vocabulary, texts: [Text], spellings: [u32]) -> Bool {
  texts.size == spellings.size and every at, spelling in spellings {
    spelling < words.spelling_count() and texts[at] == words.text(Spelling(spelling))
  }
}

// A suggestion says what a record does, and shares out its spellings.
pub spec fn is_written_from(
  words: Vocabulary,
  leftovers: [Ingredient],
  cupboard: [Ingredient],
  entry: Entry,
  written: Suggestion,
) -> Bool {
  opaque

  rest = those_outside(words, leftovers, entry.spellings)
  written.position == entry.position
    and written.name.bytes == entry.title
    and are_texts(words, written.uses, those_among(words, leftovers, entry.spellings))
    and are_texts(words, written.from_cupboard, those_among(words, cupboard, rest))
    and are_texts(words, written.missing, those_outside(words, cupboard, rest))
}

internal fn describe(
  recipes: [u32],
  leftovers: [Ingredient],
  cupboard: [Ingredient],
  records: Records,
  words: Vocabulary,
) -> List<Suggestion> {
  proved require is_rising(leftovers)
    and is_rising(cupboard)
    and are_stored(recipes, records, words)
  claim never panics
  claim terminates
  claim result.size == recipes.size and every at, each in result {
    is_written_from(words, leftovers, cupboard, records.entries[recipes[at]], each)
  }

  leftover_set = IngredientSet.new(leftovers)
  var all = List<Suggestion>(), used = List<u32>(), rest = List<u32>()
  all.reserve_exact(recipes.size)
  for at, recipe in recipes {
    invariant all.size == at and every done, each in all {
      is_written_from(words, leftovers, cupboard, records.entries[recipes[done]], each)
    }

    if at % group_size == 0 {
      prefetch_all(recipes[at..].first_items(group_size), records, words)
    }

    record = records.get(recipe)
    if min(used.size, rest.size) < record.count {
      used.grow_to(max(record.count, 32), 0)
      rest.grow_to(used.size, 0)
    }

    used_count = share_out(record, leftover_set, words, edit used, edit rest)
    (from_cupboard, missing) = look_in(cupboard, rest[..record.count - used_count], words)
    suggestion = Suggestion {
      position: record.position,
      name: record.name(),
      uses: texts_of(used[..used_count], words),
      from_cupboard,
      missing,
    }

    prove is_written_from(words, leftovers, cupboard, records.entries[recipe], suggestion)
    all.push(suggestion)
  }

  all
}

pub spec fn are_stored(recipes: [u32], records: Records, words: Vocabulary) -> Bool {
  every recipe in recipes {
    recipe < records.count and are_known(words, records.entries[recipe].spellings)
  }
}

inline fn prefetch_all(recipes: [u32], records: Records, words: Vocabulary) {
  proved require every recipe in recipes { recipe < records.count }
  claim never panics

  records.prefetch(recipes)
  for recipe in recipes {
    record = records.get(recipe)
    for at in 0..record.count { words.prefetch_meaning(record.spelling(at)) }
  }
}

// Writes a record's spellings to the start of `used` if they're leftovers, or else of `rest`, and
// returns how many are used.
inline fn share_out(
  record: Record,
  leftovers: IngredientSet,
  words: Vocabulary,
  edit used: [u32],
  edit rest: [u32],
) -> Size {
  spec spellings = record.entry.spellings

  require record.count <= used.size, record.count <= rest.size
  proved require are_known(words, spellings)
  claim never panics
  claim result <= record.count
  claim used[..result] == those_among(words, leftovers.ingredients, spellings)
  claim rest[..record.count - result] == those_outside(words, leftovers.ingredients, spellings)

  // Each spelling is stored on both sides, and is only kept where the count moves past it.
  var count: Size = 0
  for at in 0..record.count {
    invariant count <= at
    invariant used[..count] == those_among(words, leftovers.ingredients, spellings[..at])
    invariant rest[..at - count] == those_outside(words, leftovers.ingredients, spellings[..at])

    spelling = record.spelling(at)
    prove spellings[..at + 1] == spellings[..at] + [u32(spelling)]
    words.prefetch_text(spelling)
    used[count] = u32(spelling)
    rest[at - count] = u32(spelling)
    count += Int(leftovers.has(words.ingredient(spelling)))
  }

  count
}

// Returns the texts of the spellings that are in the cupboard, and of those that aren't.
inline fn look_in(
  cupboard: [Ingredient],
  spellings: [u32],
  words: Vocabulary,
) -> (List<Text>, List<Text>) {
  proved require is_rising(cupboard) and are_known(words, spellings)
  claim never panics
  claim are_texts(words, result.0, those_among(words, cupboard, spellings))
  claim are_texts(words, result.1, those_outside(words, cupboard, spellings))

  if cupboard.is_empty() { return ([], texts_of(spellings, words)) }

  var inside = List<u32>(), outside = List<u32>()
  for at, spelling in spellings {
    invariant inside == those_among(words, cupboard, spellings[..at])
    invariant outside == those_outside(words, cupboard, spellings[..at])

    is_inside = is_in_rising(cupboard, words.ingredient(Spelling(spelling)))
    if is_inside { inside.push(spelling) } else { outside.push(spelling) }
  }

  (texts_of(inside, words), texts_of(outside, words))
}

inline fn texts_of(spellings: [u32], words: Vocabulary) -> List<Text> {
  proved require are_known(words, spellings)
  claim never panics
  claim are_texts(words, result, spellings)

  spellings.map(spelling => copy words.text(Spelling(spelling)))
}

const bit_count = 8192

// Some ingredients, with a bit for each of the most common.
type IngredientSet { ingredients: [Ingredient], bits: Bits }
  claim is_rising(@ingredients) and are_bits(@bits, @ingredients)

type Bits = [u64; bit_count / 64]

spec fn are_bits(bits: Bits, ingredients: [Ingredient]) -> Bool {
  every ingredient in 0..bit_count {
    has_bit(bits[ingredient / 64], ingredient % 64)
      == any each in ingredients { each == ingredient }
  }
}

inline fn IngredientSet.new(ingredients: [Ingredient]) -> IngredientSet {
  proved require is_rising(ingredients)
  claim result.ingredients == ingredients

  var bits = [u64(0); bit_count / 64]
  for at, each in ingredients {
    invariant are_bits(bits, ingredients[..at])

    if each < bit_count {
      proof set_bit_if(bits[each / 64], each % 64, true)
      bits[each / 64] |= u64(1) << (each % 64)
    }
  }

  IngredientSet { ingredients, bits }
}

inline fn IngredientSet.has(self, ingredient: Ingredient) -> Bool {
  claim result == @ingredients.has(ingredient)

  if ingredient < bit_count {
    return ((@bits[ingredient / 64] >> (ingredient % 64)) & 1) == 1
  }

  is_in_rising(@ingredients, ingredient)
}
