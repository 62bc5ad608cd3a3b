// Keeps the best matches that a search has found so far, and says what it takes to join them.
//
// A match is better if it uses more leftovers, and then if its recipe has a lower number.

// A recipe's number, and how many leftovers it's known to use.
pub data Match { recipe: u32, uses: u32 }

// A match is worth offering if it has at least `uses`, or one more from recipe `rises_at` on.
pub data Bar { uses: u32, rises_at: u32 }

pub inline fn Bar.uses_needed(self, recipe: u32) -> Int { Int(@uses) + Int(recipe >= @rises_at) }

pub type Shortlist {
  pub readonly limit: Size,
  pub readonly bar: Bar,

  // At most `limit`, in rising order of recipe, which makes it cheap to spot one that's found
  // twice.
  matches: List<Match> = [],

  merged: List<Match> = [],  // Scratch space.
}

// Until the shortlist is full, its bar asks for `fewest_uses`.
pub fn Shortlist.new(limit: Size, fewest_uses: u32) -> Shortlist {
  require limit > 0, fewest_uses > 0

  bar = Bar { uses: fewest_uses - 1, rises_at: 0 }
  Shortlist { limit, bar }
}

pub fn Shortlist.is_full(self) -> Bool { @matches.size == @limit }

// Adds matches that are in rising order of recipe, and then keeps the best. A recipe that's here
// already keeps the higher of its two counts.
pub fn Shortlist.offer(edit self, found: [Match]) {
  if found.is_empty() { return }

  @merged.grow_to(@matches.size + found.size, found[0])
  @merged.truncate(merge(@matches, found, edit @merged))
  swap(edit @matches, edit @merged)
  if @matches.size >= @limit { @drop_the_worst() }
}

pub fn Shortlist.best_first(take self) -> List<Match> {
  var best = take @matches
  best.sort_by_int(each => -Int(each.uses))  // This is stable, so the numbers break ties.
  best
}

// Writes both lists to the start of `out`, with no recipe twice, and returns how many there are.
fn merge(a: [Match], b: [Match], edit out: [Match]) -> Size {
  var a_at: Size = 0, b_at: Size = 0, count: Size = 0
  while a_at < a.size and b_at < b.size {
    (x, y) = (a[a_at], b[b_at])
    (from_a, from_b) = (u32(x.recipe <= y.recipe), u32(y.recipe <= x.recipe))
    out[count] = Match {
      recipe: min(x.recipe, y.recipe),
      uses: max(x.uses * from_a, y.uses * from_b),
    }

    a_at += from_a
    b_at += from_b
    count += 1
  }

  rest = if a_at < a.size { a[a_at..] } else { b[b_at..] }
  out[count..count + rest.size].copy_from(rest)
  count + rest.size
}

// Keeps the best `limit`, and raises the bar to the worst of those.
fn Shortlist.drop_the_worst(edit self) {
  var uses = @bar.uses, places = @limit - count_above(@matches, @bar.uses)
  while places <= 0 {
    uses = fewest_above(@matches, uses)
    places = @limit - count_above(@matches, uses)
  }

  // Of the matches with just that many uses, the first few take the places that are left.
  var count: Size = 0, worst: u32 = 0
  for at in 0..@matches.size {
    each = @matches[at]
    takes_a_place = (each.uses == uses) & (places > 0)
    worst = max(worst, each.recipe * u32(takes_a_place))
    places -= Int(takes_a_place)
    @matches[count] = each
    count += Int(takes_a_place | (each.uses > uses))
  }

  @matches.truncate(count)
  @bar = Bar { uses, rises_at: worst }
}

simd fn count_above(matches: [Match], uses: u32) -> Size { matches.count(each => each.uses > uses) }

simd fn fewest_above(matches: [Match], uses: u32) -> u32 {
  var fewest = u32.max_value()
  for each in matches {
    fewest = min(fewest, if each.uses > uses { each.uses } else { u32.max_value() })
  }

  fewest
}
