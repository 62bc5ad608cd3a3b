// The terms and lemmas that the proofs in shortlist.stet use.

part of shortlist

// Each recipe of either list is there once, with the higher of its counts.
spec fn is_merged(out: [Match], a: [Match], b: [Match]) -> Bool {
  are_in_order(out)
    and (every each in out { a.has(each) or b.has(each) })
    and (every each in a { has_at_least(out, each.recipe, each.uses) })
    and (every each in b { has_at_least(out, each.recipe, each.uses) })
    and is_as_strong(out, a)
    and is_as_strong(out, b)
}

// Any match is beaten by at least as many of `these` as of `those`.
spec fn is_as_strong(these: [Match], those: [Match]) -> Bool {
  every recipe: Int {
    every uses: Int {
      count_beating(these, recipe, uses) >= count_beating(those, recipe, uses)
    }
  }
}

proof fn heads_merge(next: Match, x: Match, y: Match, a: [Match], b: [Match]) {
  require a == (if x.recipe <= y.recipe { [x][..] } else { [x][..0] })
  require b == (if y.recipe <= x.recipe { [y][..] } else { [y][..0] })
  require next
    == if x.recipe < y.recipe or x.recipe == y.recipe and x.uses >= y.uses { x } else { y }
  claim is_merged([next], a, b)
}

proof fn merges_join(out: [Match], a: [Match], b: [Match], at: Int, a_at: Int, b_at: Int) {
  require 0 <= at <= out.size, 0 <= a_at <= a.size, 0 <= b_at <= b.size
  require is_merged(out[..at], a[..a_at], b[..b_at]), is_merged(out[at..], a[a_at..], b[b_at..])
  require at == 0 or at == out.size or out[at - 1].recipe < out[at].recipe
  claim is_merged(out, a, b)
}

spec fn count_with(matches: [Match], uses: Int) -> Int { matches.count(each => each.uses == uses) }

spec fn count_tied_before(matches: [Match], uses: Int, recipe: Int) -> Int {
  matches.count(each => each.uses == uses and each.recipe < recipe)
}

proof fn fewer_beat_the_worst(all: [Match], limit: Int, worst: Int, fewest: Int) {
  require count_beating(all, 0, fewest) + count_tied_before(all, fewest, worst) < limit
  claim every recipe: Int {
    every uses: Int {
      if count_beating(all, recipe, uses) >= limit {
        fewest > uses or fewest == uses and worst < recipe
      }
    }
  }
}
