// The terms that the proofs in vocabulary.stet use.

part of vocabulary

spec fn look_up(ingredients: Map<Text, Ingredient>, name: Str) -> Ingredient? {
  if name.size <= Size.max_items() and known_key(name) is some(key) {
    ingredients.get(key)
  } else {
    none
  }
}

spec fn are_meanings(
  spellings: Names,
  meanings: [Ingredient],
  ingredients: Map<Text, Ingredient>,
) -> Bool {
  meanings.size == spellings.count() and every at, meaning in meanings {
    key_of(spellings.name(at)).size > 0 and look_up(ingredients, spellings.name(at)) == meaning
  }
}

spec fn are_stored_texts(spellings: Names, texts: Str, starts: [Size]) -> Bool {
  starts.size == spellings.count() + 1 and every at in 0..spellings.count() {
    is_stored_text(texts, starts[at], starts[at + 1], spellings.name(at))
  }
}

spec fn is_stored_text(texts: Str, start: Int, end: Int, name: Str) -> Bool {
  0 <= start <= end <= texts.size
    and texts.is_boundary(start)
    and texts.is_boundary(end)
    and texts.bytes[start..end] == trimmed(name)
}

// Each key has a number of its own.
spec fn are_numbered(ingredients: Map<Text, Ingredient>) -> Bool {
  spec entries = ingredients.entry_list()
  every j in 0..entries.size {
    entries[j].value < entries.size and every i in 0..j { entries[i].value != entries[j].value }
  }
}

spec fn are_shuffled(numbers: [u32]) -> Bool {
  every j in 0..numbers.size {
    numbers[j] < numbers.size and every i in 0..j { numbers[i] != numbers[j] }
  }
}
