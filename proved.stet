// This file is only here for its proofs. The package's users can't import it.

import ./leftovers { Cookbook, Kitchen }
import ./queries { Query, are_ingredients_of }
import ./rules { is_named, needs, trimmed }
import ./vocabulary { Ingredient, Vocabulary }

// Naming the leftovers in a different order never changes the ranking, as SPEC.md asks. The same
// goes for each of a kitchen's lists. Nor does it matter if a list names an ingredient twice, or
// which of its names it has, such as its singular or its plural.
pub fn order_and_form_never_matter(
  cookbook: Cookbook,
  a: [Text],
  b: [Text],
  limit: Size,
  mine: Kitchen,
  yours: Kitchen,
) -> Bool {
  proved require mean_the_same(a, b) and mean_the_same_kitchen(mine, yours)
  claim never panics
  claim terminates
  claim result

  proof queries_agree(cookbook.vocabulary, a, b, mine, yours)
  cookbook.suggest(a, limit, mine) == cookbook.suggest(b, limit, yours)
}

// Any two lists of the same names mean the same, so the rule above covers every order of them.
pub proof fn any_order_means_the_same(a: [Text], b: [Text]) {
  require every name in a { b.has(name) }
  require every name in b { a.has(name) }
  claim mean_the_same(a, b)
}

// Nobody is sent out for what they have, under any of its names.
pub proof fn nothing_i_have_is_missing(
  cookbook: Cookbook,
  leftovers: [Text],
  limit: Size,
  kitchen: Kitchen,
) {
  claim every each in cookbook.suggest(leftovers, limit, kitchen) {
    every missing in each.missing {
      any name in needs(cookbook.recipes[each.position].ingredients) {
        missing.bytes == trimmed(name)
          and not is_named(leftovers + kitchen.must_use + kitchen.cupboard, name)
      }
    }
  }
}

spec fn mean_the_same(a: [Text], b: [Text]) -> Bool {
  (every name in a { is_named(b, name) }) and every name in b { is_named(a, name) }
}

spec fn mean_the_same_kitchen(mine: Kitchen, yours: Kitchen) -> Bool {
  mean_the_same(mine.cupboard, yours.cupboard)
    and mean_the_same(mine.ruled_out, yours.ruled_out)
    and mean_the_same(mine.must_use, yours.must_use)
    and mine.most_to_buy == yours.most_to_buy
}

// A search only sees its query, whose lists are sorted and have no repeats.
proof fn queries_agree(words: Vocabulary, a: [Text], b: [Text], mine: Kitchen, yours: Kitchen) {
  require mean_the_same(a, b), mean_the_same_kitchen(mine, yours)

  claim if Query.new(words, a, mine) returns from_a and Query.new(words, b, yours) returns from_b {
    from_a == from_b
  }

  if Query.new(words, a, mine) returns some(first)
      and Query.new(words, b, yours) returns some(second) {
    meanings_agree(words, first.leftovers, a + mine.must_use, second.leftovers, b + yours.must_use)
    meanings_agree(words, first.cupboard, mine.cupboard, second.cupboard, yours.cupboard)
    meanings_agree(words, first.ruled_out, mine.ruled_out, second.ruled_out, yours.ruled_out)
    meanings_agree(words, first.must_use, mine.must_use, second.must_use, yours.must_use)
  }
}

proof fn meanings_agree(
  words: Vocabulary,
  from_a: [Ingredient],
  a: [Text],
  from_b: [Ingredient],
  b: [Text],
) {
  require mean_the_same(a, b),
    are_ingredients_of(words, from_a, a),
    are_ingredients_of(words, from_b, b)
  claim from_a == from_b

  same_members_sorted(from_a, from_b, (x, y) => x < y)
}
