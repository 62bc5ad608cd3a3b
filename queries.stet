// Turns the names in a search into ingredients. The rest of a search never sees a name, or the
// order that they came in.

import ./leftovers { Kitchen, is_blank }
import ./vocabulary { Ingredient, Vocabulary }

// Each list is in rising order, and leaves out the names that no recipe has.
pub data Query {
  leftovers: List<Ingredient>,
  cupboard: List<Ingredient>,  // This may have leftovers too.
  ruled_out: List<Ingredient>,
  must_use: List<Ingredient>,  // These are among the leftovers too.
  most_to_buy: Size?,
}

// Returns none if something must be used that no recipe lists.
pub fn Query.new(words: Vocabulary, leftovers: [Text], kitchen: Kitchen) -> Query? {
  claim never panics
  claim terminates

  words.prefetch(leftovers)
  if kitchen.must_use.any(name => words.find(name) is none and not is_blank(name)) { return none }

  Query {
    // Joining the lists copies their names, which a search of leftovers alone shouldn't pay for.
    leftovers: if kitchen.must_use.is_empty() {
      words.find_all(leftovers)
    } else {
      words.find_all(leftovers + kitchen.must_use)
    },
    cupboard: words.find_all(kitchen.cupboard),
    ruled_out: words.find_all(kitchen.ruled_out),
    must_use: words.find_all(kitchen.must_use),
    most_to_buy: kitchen.most_to_buy,
  }
}

// Whether only the leftovers matter.
pub fn Query.is_plain(self) -> Bool {
  @cupboard.is_empty() and @ruled_out.is_empty() and @must_use.is_empty() and @most_to_buy is none
}
