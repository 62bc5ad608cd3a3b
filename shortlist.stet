// Keeps the best matches that a search of leftovers alone has found so far, and says what it takes
// to join them. kitchen_shortlist.stet says why a search with a kitchen has its own.
//
// A match is better if it uses more leftovers, and then if its recipe has a lower number.

part proofs/shortlist

// The bar is raised after each batch of matches, which is worth filling with at least this many.
pub const smallest_batch = 24

// A recipe's number, and how many leftovers it's known to use.
pub data Match { recipe: u32, uses: u32 }

pub spec fn Match.beats(self, recipe: Int, uses: Int) -> Bool {
  @uses > uses or @uses == uses and @recipe < recipe
}

pub spec fn count_beating(matches: [Match], recipe: Int, uses: Int) -> Int {
  matches.count(each => each.beats(recipe, uses))
}

// The recipes rise, so none is there twice.
pub spec fn are_in_order(matches: [Match]) -> Bool {
  every j in 0..matches.size {
    every i in 0..j { matches[i].recipe < matches[j].recipe }
  }
}

// Each beats all that follow it, and no recipe is there twice.
pub spec fn are_ranked_by_uses(matches: [Match]) -> Bool {
  every j in 0..matches.size {
    every i in 0..j {
      matches[i].beats(matches[j].recipe, matches[j].uses)
        and matches[i].recipe != matches[j].recipe
    }
  }
}

// A match is worth offering if it has at least `uses`, or one more from recipe `rises_at` on.
pub data Bar { uses: u32, rises_at: u32 }

pub inline fn Bar.uses_needed(self, recipe: u32) -> Int { Int(@uses) + Int(recipe >= @rises_at) }

pub type Shortlist {
  pub readonly limit: Size where it > 0,
  pub readonly fewest_uses: u32 where it > 0,
  pub readonly bar: Bar,

  // In rising order of recipe, which makes it cheap to spot one that's found twice.
  pub readonly matches: List<Match> = [],

  merged: List<Match> = [],  // Scratch space.
}
  // No recipe is here twice.
  claim @matches.size <= @limit and are_in_order(@matches)
  claim @fewest_uses - 1 <= @bar.uses and every each in @matches { each.uses >= @bar.uses }
  claim if @is_full() {
    is_the_worst(@bar, @matches)
  } else {
    @bar.uses == @fewest_uses - 1 and @bar.rises_at == 0
  }

spec fn is_the_worst(bar: Bar, matches: [Match]) -> Bool {
  (any each in matches { each.recipe == bar.rises_at and each.uses == bar.uses })
    and every each in matches { each.beats(bar.rises_at + 1, bar.uses) }
}

// Offering this match would change nothing: it's here already, or a full list beats it.
pub spec fn Shortlist.covers(self, recipe: Int, uses: Int) -> Bool {
  opaque

  has_at_least(@matches, recipe, uses)
    or @is_full() and every each in @matches { each.beats(recipe, uses) }
}

spec fn has_at_least(matches: [Match], recipe: Int, uses: Int) -> Bool {
  any each in matches { each.recipe == recipe and each.uses >= uses }
}

// It's safe to skip a match that's below the bar.
pub proof fn covers_all_below_the_bar(best: Shortlist, recipe: Int, uses: Int) {
  require 0 <= recipe < 1 << 32, best.fewest_uses <= uses < best.bar.uses_needed(u32(recipe))
  claim best.covers(recipe, uses)
}

// Until the shortlist is full, its bar asks for `fewest_uses`.
pub fn Shortlist.new(limit: Size, fewest_uses: u32) -> Shortlist {
  require limit > 0, fewest_uses > 0
  claim result.limit == limit and result.fewest_uses == fewest_uses and result.matches.is_empty()

  bar = Bar { uses: fewest_uses - 1, rises_at: 0 }
  Shortlist { limit, fewest_uses, bar }
}

pub fn Shortlist.is_full(self) -> Bool { @matches.size == @limit }

// Adds matches that are in rising order of recipe, and then keeps the best. A recipe that's here
// already keeps the higher of its two counts.
internal fn Shortlist.offer(edit self, found: [Match]) {
  proved require are_in_order(found) and every each in found { each.uses >= @fewest_uses - 1 }
  claim never panics
  claim terminates
  claim @limit == old @limit and @fewest_uses == old @fewest_uses
  claim every each in @matches { (old @matches).has(each) or found.has(each) }
  claim every each in found { @covers(each.recipe, each.uses) }
  claim every recipe: Int {
    every uses: Int {
      if (old self).covers(recipe, uses) or count_beating(found, recipe, uses) >= @limit {
        @covers(recipe, uses)
      }
    }
  }

  if found.is_empty() { return }

  spec before = @matches
  @merged.grow_to(@matches.size + found.size, found[0])
  @merged.truncate(merge(@matches, found, edit @merged))
  swap(edit @matches, edit @merged)
  spec all = @matches
  if @matches.size >= @limit { @bar = drop_the_worst(edit @matches, @limit, @bar.uses) }

  prove every recipe: Int {
    every uses: Int {
      if has_at_least(all, recipe, uses) or count_beating(all, recipe, uses) >= @limit {
        has_at_least(@matches, recipe, uses)
          or @matches.size == @limit and every each in @matches { each.beats(recipe, uses) }
      }
    }
  }

  prove every recipe: Int {
    every uses: Int {
      if every each in before { each.beats(recipe, uses) } {
        count_beating(before, recipe, uses) == before.size
      }
    }
  }
}

pub fn Shortlist.best_first(take self) -> List<Match> {
  claim is_permutation(result, old @matches) and are_ranked_by_uses(result)

  var best = take @matches
  best.sort_by_int(each => -Int(each.uses))  // This is stable, so the numbers break ties.
  best
}

// Writes both lists to the start of `out`, with no recipe twice, and returns how many there are.
fn merge(a: [Match], b: [Match], edit out: [Match]) -> Size {
  require out.size >= a.size + b.size
  proved require are_in_order(a) and are_in_order(b)
  claim result <= out.size and is_merged(out[..result], a, b)

  var a_at: Size = 0, b_at: Size = 0, count: Size = 0
  while a_at < a.size and b_at < b.size {
    invariant is_merged(out[..count], a[..a_at], b[..b_at])
    invariant every each in out[..count] {
      (a_at == a.size or each.recipe < a[a_at].recipe)
        and (b_at == b.size or each.recipe < b[b_at].recipe)
    }

    decreases a.size + b.size - a_at - b_at

    (x, y) = (a[a_at], b[b_at])
    (from_a, from_b) = (u32(x.recipe <= y.recipe), u32(y.recipe <= x.recipe))
    next = Match { recipe: min(x.recipe, y.recipe), uses: max(x.uses * from_a, y.uses * from_b) }
    out[count] = next
    prove is_merged([next], a[a_at..a_at + from_a], b[b_at..b_at + from_b]) by {
      heads_merge(next, x, y, a[a_at..a_at + from_a], b[b_at..b_at + from_b])
    }

    proof merges_join(out[..count + 1], a[..a_at + from_a], b[..b_at + from_b], count, a_at, b_at)
    a_at += from_a
    b_at += from_b
    count += 1
  }

  spec before = out[..count]
  rest = if a_at < a.size { a[a_at..] } else { b[b_at..] }
  out[count..count + rest.size].copy_from(rest)
  prove out[..count + rest.size] == before + rest
  proof merges_join(out[..count + rest.size], a, b, count, a_at, b_at)
  count + rest.size
}

// Keeps the best `limit`, and returns the worst of those as a bar. That many have `least` uses.
fn drop_the_worst(edit matches: List<Match>, limit: Size, least: u32) -> Bar {
  proved require are_in_order(matches) and 0 < limit <= count_beating(matches, 0, least - 1)
  claim matches.size == limit and are_in_order(matches)
  claim result.uses >= least and is_the_worst(result, matches)
  claim every each in matches { (old matches).has(each) }
  claim every each in old matches {
    matches.has(each) or not each.beats(result.rises_at + 1, result.uses)
  }

  claim every recipe: Int {
    every uses: Int {
      if count_beating(old matches, recipe, uses) >= limit {
        every each in matches { each.beats(recipe, uses) }
      }
    }
  }

  spec all = matches
  (uses, spare) = last_places(matches, limit, least)

  // Of the matches with just that many uses, the first few take the places that are left.
  var places = spare, count: Size = 0, worst: u32 = 0
  for at in 0..matches.size {
    invariant matches.size == all.size and count <= at and 0 <= places <= spare
    invariant every i in at..all.size { matches[i] == all[i] }
    invariant count + places == spare + count_beating(all[..at], 0, uses)
    invariant are_in_order(matches[..count])
    invariant every each in matches[..count] { all[..at].has(each) and each.beats(worst + 1, uses) }
    invariant every each in all[..at] {
      matches[..count].has(each)
        or each.uses < uses
        or each.uses == uses and places == 0 and each.recipe > worst
    }

    invariant if places == spare {
      worst == 0
    } else {
      any each in matches[..count] { each.recipe == worst and each.uses == uses }
    }

    invariant count_tied_before(all[..at], uses, worst) <= max(spare - places - 1, 0)
    invariant places == 0 or count_with(all[..at], uses) == spare - places

    each = matches[at]
    prove worst <= each.recipe and (places == spare or worst < each.recipe)
    takes_a_place = (each.uses == uses) & (places > 0)
    worst = max(worst, each.recipe * u32(takes_a_place))
    places -= Int(takes_a_place)
    matches[count] = each
    count += Int(takes_a_place | (each.uses > uses))
  }

  matches.truncate(count)
  proof fewer_beat_the_worst(all, limit, worst, uses)
  Bar { uses, rises_at: worst }
}

// Returns the uses of the worst of the best `limit`, and how many of those have just that many.
inline fn last_places(matches: [Match], limit: Size, least: u32) -> (u32, Int) {
  proved require 0 < limit <= count_beating(matches, 0, least - 1)
  claim result.0 >= least and 0 < result.1 <= count_with(matches, result.0)
  claim result.1 == limit - count_beating(matches, 0, result.0)

  var uses = least, places = limit - count_above(matches, least)
  while places <= 0 {
    invariant uses >= least and limit <= count_beating(matches, 0, uses - 1)
    invariant places == limit - count_beating(matches, 0, uses)
    decreases u32.max_value() - uses

    next = fewest_above(matches, uses)
    if next <= uses { never }  // This shows `stet add`, which reads no claims, that the loop ends.
    uses = next
    places = limit - count_above(matches, uses)
  }

  (uses, places)
}

simd fn count_above(matches: [Match], uses: u32) -> Size {
  claim result == count_beating(matches, 0, uses)

  matches.count(each => each.uses > uses)
}

simd fn fewest_above(matches: [Match], uses: u32) -> u32 {
  claim result > uses or result == u32.max_value()
  claim every each in matches { each.uses <= uses or each.uses >= result }

  var fewest = u32.max_value()
  for each in matches {
    fewest = min(fewest, if each.uses > uses { each.uses } else { u32.max_value() })
  }

  fewest
}
