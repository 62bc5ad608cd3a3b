// Says what a recipe needs, in terms of the names that it lists. Only claims use this.

import ./vocabulary { Vocabulary, key_of }

pub spec fn is_named(names: [Text], name: Str) -> Bool {
  any each in names { key_of(each) == key_of(name) }
}

// The first mention of each ingredient, leaving out blanks.
pub spec fn needs(names: [Text]) -> [Text] {
  claim every j in 0..result.size {
    every i in 0..j { key_of(result[i]) != key_of(result[j]) }
  }

  last = names.last() else return []
  before = needs(names[..names.size - 1])
  if key_of(last).is_empty() or is_named(before, last) { before } else { before + [last] }
}

// The spellings are those of the names, one for one.
pub spec fn are_spelled(words: Vocabulary, spellings: [u32], names: [Text]) -> Bool {
  spellings.size == names.size and every at, name in names { words.spells(spellings[at], name) }
}
