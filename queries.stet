// Turns the names in a search into ingredients. The rest of a search never sees a name, or the
// order that they came in.

import ./leftovers { Kitchen }
import ./vocabulary { Ingredient, Vocabulary }

// Each list is in rising order, and leaves out the names that no recipe has.
pub data Query {
  leftovers: List<Ingredient>,
  cupboard: List<Ingredient>,  // This may have leftovers too.
  ruled_out: List<Ingredient>,
}

pub fn Query.new(words: Vocabulary, leftovers: [Text], kitchen: Kitchen) -> Query {
  claim never panics
  claim terminates

  words.prefetch(leftovers)
  Query {
    leftovers: words.find_all(leftovers),
    cupboard: words.find_all(kitchen.cupboard),
    ruled_out: words.find_all(kitchen.ruled_out),
  }
}

// Whether only the leftovers matter.
pub fn Query.is_plain(self) -> Bool { @cupboard.is_empty() and @ruled_out.is_empty() }
