// Finds the recipes that use the most of some leftovers.
//
// Ingredients are numbered from the most common, and a recipe is counted in the list of its rarest
// leftover. So each list is searched in turn, for recipes that are also in enough of the lists
// before it. Its marks rule out most of them, and the rest are intersected with those lists.

import ./blocks { BlockList }
import ./index { Index }
import ./intersection { intersect }
import ./marks { Marked, RowStarts, staple_count }
import ./shortlist { Match, Shortlist }
import ./vocabulary { Ingredient }

// A recipe that may be good enough. Both masks have a bit for each earlier leftover.
type Candidate { recipe: u32, most_uses: u32, maybe_uses: u64 }

// The bar is raised after each batch of candidates, which has at least this many.
const smallest_batch = 16

// Returns the best `limit` of the recipes that use any of the leftovers, which are in rising order.
// Those that use more come first, and then those with lower numbers.
pub fn best_matches(index: Index, leftovers: [Ingredient], limit: Size) -> List<Match> {
  if limit == 0 { return [] }

  var best = Shortlist.new(limit, fewest_uses: 2)
  if leftovers.size <= marks.max_sifted + 1 {
    offer_combinations(index, leftovers, edit best)
  } else {
    offer_by_tally(index, leftovers, edit best)
  }

  // If there's room, every recipe that uses two is in, and those that use one take what's left.
  if not best.is_full() {
    for leftover in leftovers {
      var singles = List<Match>()
      index.lists.of(leftover)
        .each_of_first(limit, recipe => singles.push(Match { recipe, uses: 1 }))
      best.offer(singles)
    }
  }

  best.best_first()
}

// The staples go first, since they raise the bar with no intersections. The rarest of them can
// raise it the most, and then the longest lists often needn't be searched at all.
fn offer_combinations(index: Index, leftovers: [Ingredient], edit best: Shortlist) {
  staples = max(1, leftovers.count(leftover => leftover < staple_count))
  for at in 1..leftovers.size {
    list = index.lists.of(leftovers[at])
    list.blocks.prefetch(0)
    for block in 0..min(list.lasts.size, 256) by 16 { list.lasts.prefetch(block) }
    for other in leftovers[..at] {
      starts = index.row_starts(leftovers[at], other)
      for start in starts[..if other < staple_count { 1 } else { starts.size }] {
        for block in 0..min(list.lasts.size + 31, 128) by 32 { index.marks.prefetch(start + block) }
      }
    }
  }

  var search = Search {}
  for at in reverse 1..staples { search.run(index, leftovers[at], leftovers[..at], edit best) }
  for at in staples..leftovers.size { search.run(index, leftovers[at], leftovers[..at], edit best) }
}

// The scratch space for searching one list after another.
type Search {
  row_starts: List<RowStarts> = [],
  marked: List<Marked> = [],
  candidates: List<Candidate> = [],
  asked: List<u32> = [],
  common: List<u32> = [],
  found: List<Match> = [],
}

// Offers the recipes that use `leftover` and enough of the `earlier` leftovers.
fn Search.run(
  edit self,
  index: Index,
  leftover: Ingredient,
  earlier: [Ingredient],
  edit best: Shortlist,
) {
  list = index.lists.of(leftover)
  block_count = list.lasts.size
  batch = max(best.limit, smallest_batch)
  @row_starts.clear()
  for other in earlier { @row_starts.push(index.row_starts(leftover, other)) }

  var at: Size = 0
  while at < block_count {
    // The list's own leftover is one of the uses, so a recipe needs one mark fewer.
    needed = best.bar.uses_needed(list.number_at(at, 0)) - 1
    if needed > earlier.size { break }

    end = if needed == best.bar.uses {
      block_count
    } else {
      min(block_count, list.seek(at, best.bar.rises_at) + 1)
    }

    @marked.clear()
    at = marks.sift(index.marks, @row_starts, at, end, needed, batch, edit @marked)
    @list_candidates(index, list, best.bar)
    @confirm_candidates(index, earlier, best.bar)
    best.offer(@found)
  }
}

fn Search.list_candidates(edit self, index: Index, list: BlockList, bar: shortlist.Bar) {
  for each in @marked {
    list.blocks.prefetch(each.block)
    list.lasts.prefetch(each.block)
  }

  @candidates.clear()
  for each in @marked {
    list.each_in_lanes(each.block, each.lanes, (lane, recipe) => {
      maybe_uses = marks.marked_for(index.marks, @row_starts, each.block, lane)
      most_uses = u32(1 + maybe_uses.count_ones())
      if most_uses >= bar.uses_needed(recipe) {
        @candidates.push(Candidate { recipe, most_uses, maybe_uses })
      }
    })
  }
}

// Settles each mark that only says "maybe", by intersecting the candidates that have it with that
// leftover's list. Those that still clear the bar go in `found`.
fn Search.confirm_candidates(edit self, index: Index, earlier: [Ingredient], bar: shortlist.Bar) {
  for bit, other in reverse earlier {
    if other < staple_count { break }

    @asked.clear()
    for edit each in @candidates {
      if ((each.maybe_uses >> bit) & 1) == 1 and each.most_uses >= bar.uses_needed(each.recipe) {
        @asked.push(each.recipe)
        each.most_uses -= 1
      }
    }

    if @asked.is_empty() { continue }
    intersect(@asked, index.lists.of(other), edit @common)
    var at = 0
    for recipe in @common {
      while @candidates[at].recipe != recipe { at += 1 }
      @candidates[at].most_uses += 1
    }
  }

  @found.clear()
  for each in @candidates {
    if each.most_uses >= bar.uses_needed(each.recipe) {
      @found.push(Match { recipe: each.recipe, uses: each.most_uses })
    }
  }
}

// Many leftovers have too many pairs of lists to intersect, so this counts every recipe's uses.
fn offer_by_tally(index: Index, leftovers: [Ingredient], edit best: Shortlist) {
  var tally = List.filled(index.recipe_count, u32(0))
  for leftover in leftovers {
    index.lists.of(leftover).each_of_first(index.recipe_count, recipe => { tally[recipe] += 1 })
  }

  // A shortlist's work for each batch grows with the number of leftovers too.
  batch = max(best.limit, leftovers.size)
  var found = List<Match>()
  for recipe, uses in tally {
    if uses < best.bar.uses_needed(u32(recipe)) { continue }

    found.push(Match { recipe: u32(recipe), uses })
    if found.size >= batch { best.offer(found.take()) }
  }

  best.offer(found)
}
