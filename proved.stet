// This file is only here for its proof. The package's users can't import it.

import ./leftovers { Cookbook }
import ./vocabulary

// Naming the same leftovers in another order, or some of them twice, gives the same suggestions.
pub fn order_never_matters(cookbook: Cookbook, a: [Text], b: [Text], limit: Size) -> Bool {
  require every name in a { b.has(name) }
  require every name in b { a.has(name) }

  claim never panics
  claim terminates
  claim result

  proof vocabulary.same_names_find_the_same(cookbook.vocabulary, a, b)
  cookbook.suggest(a, limit) == cookbook.suggest(b, limit)
}
