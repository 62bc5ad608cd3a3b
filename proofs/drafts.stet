// The terms and lemmas that the proofs in drafts.stet use.

part of drafts

spec fn are_outlines(outlines: [Outline], recipes: [Recipe], total: Int) -> Bool {
  outlines.size == recipes.size and every at, outline in outlines {
    outline.count == recipes[at].ingredients.size
      and outline.title_size == recipes[at].name.size
      and outline.start + outline.count <= total
      and every earlier in 0..at {
        outlines[earlier].start + outlines[earlier].count <= outline.start
      }
  }
}

// The numbers from `start` on are those of some names.
spec fn are_numbers(seen: Names, numbers: [u32], start: Int, written: [Text]) -> Bool {
  0 <= start
    and start + written.size <= numbers.size
    and every at, name in written { seen.has(numbers[start + at], name) }
}

spec fn is_read(draft: Draft, seen: Names, recipes: [Recipe]) -> Bool {
  opaque

  are_outlines(draft.outlines, recipes, draft.spellings.size) and every at, recipe in recipes {
    are_numbers(seen, draft.spellings, draft.outlines[at].start, recipe.ingredients)
  }
}

spec fn are_added(words: Vocabulary, seen: Names, meanings: [Spelling?]) -> Bool {
  meanings.size == seen.count()
    and every at, meaning in meanings { is_added(words, seen.name(at), meaning) }
}

spec fn is_added(words: Vocabulary, name: Str, meaning: Spelling?) -> Bool {
  if meaning is some(spelling) {
    words.spells(u32(spelling), name)
  } else {
    key_of(name).is_empty()
  }
}

spec fn is_translated(words: Vocabulary, draft: Draft, recipes: [Recipe]) -> Bool {
  draft.outlines.size == recipes.size
    and every at, recipe in recipes { draft.has(words, at, recipe) }
}

spec fn are_senses(words: Vocabulary, seen: Names, senses: [Sense?]) -> Bool {
  senses.size == seen.count() and every at, each in senses {
    if each is some(sense) {
      words.spells(u32(sense.spelling), seen.name(at))
        and sense.ingredient == words.ingredient(sense.spelling)
    } else {
      key_of(seen.name(at)).is_empty()
    }
  }
}

spec fn first_mentions(senses: [Sense?], numbers: [u32]) -> [Sense] {
  last = numbers.last() else return []
  before = first_mentions(senses, numbers[..numbers.size - 1])
  if last < senses.size
      and senses[last] is some(sense)
      and not any each in before { each.ingredient == sense.ingredient } {
    before + [sense]
  } else {
    before
  }
}

proof fn first_mentions_are_needs(
  words: Vocabulary,
  seen: Names,
  senses: [Sense?],
  numbers: [u32],
  written: [Text],
) {
  require are_senses(words, seen, senses),
    numbers.size == written.size,
    are_numbers(seen, numbers, 0, written)

  spec kept = first_mentions(senses, numbers)

  decreases numbers.size

  claim kept.size == needs(written).size and every at, sense in kept {
    words.spells(u32(sense.spelling), needs(written)[at])
      and sense.ingredient == words.ingredient(sense.spelling)
  }

  if numbers.size > 0 {
    spec last = numbers.size - 1
    first_mentions_are_needs(words, seen, senses, numbers[..last], written[..last])
    spec before = first_mentions(senses, numbers[..last])
    spec needed = needs(written[..last])
    if senses[numbers[last]] is some(sense) {
      prove every at, each in before {
        (each.ingredient == sense.ingredient) == (key_of(needed[at]) == key_of(written[last]))
      } by {
        words.knows(u32(each.spelling), needed[at], written[last])
      }
    }
  }
}
