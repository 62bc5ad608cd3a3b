// This file is only here for its proofs. The package's users can't import it.

import ./leftovers { Cookbook, Kitchen }
import ./queries { Query }
import ./vocabulary { Vocabulary }

// Naming the same leftovers in another order, or some of them twice, gives the same suggestions.
pub fn order_never_matters(cookbook: Cookbook, a: [Text], b: [Text], limit: Size) -> Bool {
  require every name in a { b.has(name) }
  require every name in b { a.has(name) }

  claim never panics
  claim terminates
  claim result

  proof queries_agree(cookbook.vocabulary, a, b, Kitchen {}, Kitchen {})
  cookbook.suggest(a, limit) == cookbook.suggest(b, limit)
}

// The same goes for each of a kitchen's lists.
pub fn order_never_matters_in_a_kitchen(
  cookbook: Cookbook,
  a: [Text],
  b: [Text],
  limit: Size,
  mine: Kitchen,
  yours: Kitchen,
) -> Bool {
  require have_the_same_names(a, b), are_alike(mine, yours)

  claim never panics
  claim terminates
  claim result

  proof queries_agree(cookbook.vocabulary, a, b, mine, yours)
  cookbook.suggest(a, limit, mine) == cookbook.suggest(b, limit, yours)
}

fn have_the_same_names(a: [Text], b: [Text]) -> Bool {
  a.all(name => b.has(name)) and b.all(name => a.has(name))
}

fn are_alike(mine: Kitchen, yours: Kitchen) -> Bool {
  have_the_same_names(mine.cupboard, yours.cupboard)
    and have_the_same_names(mine.ruled_out, yours.ruled_out)
    and have_the_same_names(mine.must_use, yours.must_use)
    and mine.most_to_buy == yours.most_to_buy
}

// A search only sees its query, whose lists are sorted and have no repeats.
proof fn queries_agree(words: Vocabulary, a: [Text], b: [Text], mine: Kitchen, yours: Kitchen) {
  require have_the_same_names(a, b), are_alike(mine, yours)

  claim if Query.new(words, a, mine) returns from_a and Query.new(words, b, yours) returns from_b {
    from_a == from_b
  }

  if Query.new(words, a, mine) returns some(first)
      and Query.new(words, b, yours) returns some(second) {
    same_members_sorted(first.leftovers, second.leftovers, (x, y) => x < y)
    same_members_sorted(first.cupboard, second.cupboard, (x, y) => x < y)
    same_members_sorted(first.ruled_out, second.ruled_out, (x, y) => x < y)
    same_members_sorted(first.must_use, second.must_use, (x, y) => x < y)
  }
}
