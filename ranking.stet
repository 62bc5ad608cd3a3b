// Finds the recipes that use the most of some leftovers.
//
// Ingredients are numbered from the most common, and a recipe is counted in the list of its rarest
// leftover. So each list is searched in turn, for recipes that are also in enough of the lists
// before it. Its marks rule out most of them, and the rest are intersected with those lists.

import ./blocks { BlockList }
import ./index { Index }
import ./intersection { intersect }
import ./lists { Lists }
import ./marks { Marked, RowStarts, staple_count }
import ./shortlist { Match, Shortlist, are_in_order, count_beating, smallest_batch }
import ./tally
import ./uses { are_leftovers, are_true, covers_as_much, is_complete, uses_of }
import ./vocabulary { Ingredient }

// A recipe that may be good enough. `maybe_uses` has a bit for each earlier leftover that it's
// marked for, and `most_uses` falls as those are ruled out.
type Candidate { recipe: u32, most_uses: u32, maybe_uses: u64 }

// With fewer leftovers than this, apart from staples, intersecting always beats a tally.
const fewest_tallied = 24

// Returns the best `limit` of the recipes that use any of the leftovers, which are in rising order.
// Those that use more come first, and then those with lower numbers.
pub fn best_matches(index: Index, leftovers: [Ingredient], limit: Size) -> List<Match> {
  if limit == 0 { return [] }
  if has_too_many_pairs(index, leftovers) {
    return tally.best_matches(index.lists, leftovers, limit)
  }

  var best = Shortlist.new(limit, fewest_uses: 2)
  offer_combinations(index, leftovers, edit best)

  // If there's room, every recipe that uses two is in, and those that use one take what's left.
  if not best.is_full() { offer_singles(index.lists, leftovers, edit best) }
  best.best_first()
}

// Offers the first few recipes of each list, since no later one that uses just one can get in.
fn offer_singles(lists: Lists, leftovers: [Ingredient], edit best: Shortlist) {
  proved require are_leftovers(lists, leftovers) and are_true(lists, leftovers, best.matches)
  proved require best.fewest_uses == 2
  claim never panics
  claim terminates
  claim are_true(lists, leftovers, best.matches) and covers_as_much(best, old best)
  claim every recipe in 0..lists.recipe_count {
    uses_of(lists, leftovers, recipe) == 0 or best.covers(recipe, 1)
  }

  for at, leftover in leftovers {
    invariant are_true(lists, leftovers, best.matches) and covers_as_much(best, old best)
    invariant every recipe in 0..lists.recipe_count {
      uses_of(lists, leftovers[..at], recipe) == 0 or best.covers(recipe, 1)
    }

    singles = first_singles(lists.of(leftover), best.limit)
    proof lists.of(leftover).bounds_its_numbers()
    prove every each in singles {
      lists.has(leftover, each.recipe) and each.recipe < lists.recipe_count
    }

    prove are_true(lists, leftovers, singles)
    best.offer(singles)
    prove every recipe in 0..lists.recipe_count {
      if lists.has(leftover, recipe) { best.covers(recipe, 1) }
    }
  }
}

// Returns the first `limit` of a list's recipes, each with one use.
fn first_singles(list: BlockList, limit: Size) -> List<Match> {
  proved require list.is_well_formed()
  claim are_in_order(result) and every each in result { each.uses == 1 and list.has(each.recipe) }
  claim every recipe in 0..1 << 32 {
    if list.has(recipe) {
      (any each in result { each.recipe == recipe }) or count_beating(result, recipe, 1) >= limit
    }
  }

  proof list.bounds_its_numbers()
  var singles = List<Match>(), place: Size = 0
  while place < list.lane_count() and singles.size < limit {
    invariant are_in_order(singles)
    invariant every each in singles {
      each.uses == 1 and list.has(each.recipe) and each.recipe < list.next_from(place)
    }

    invariant every recipe in 0..list.next_from(place) {
      if list.has(recipe) {
        any each in singles { each.recipe == recipe }
      }
    }

    singles.push(Match { recipe: list.read_next(edit place), uses: 1 })
  }

  prove every recipe in list.next_from(place)..1 << 32 {
    count_beating(singles, recipe, 1) == singles.size
  }

  singles
}

// The staples go first, since they raise the bar with no intersections. The rarest of them can
// raise it the most, and then the longest lists often needn't be searched at all.
fn offer_combinations(index: Index, leftovers: [Ingredient], edit best: Shortlist) {
  if leftovers.size < 2 { return }

  var search = Search.new(index, leftovers, max(best.limit, smallest_batch))
  staples = max(1, leftovers.count(leftover => leftover < staple_count))
  for at in reverse 1..staples {
    search.sift(index, at, edit best)
    search.settle(index, edit best)
  }

  for at in staples..leftovers.size { search.sift(index, at, edit best) }
  search.settle(index, edit best)
}

// Where one leftover's share of a batch ends, first in `marked` and then in `candidates`. A
// leftover goes by its place among the leftovers.
data Share { leftover: Size, end: Size }

// Candidates are gathered from one list after another, and settled a batch at a time. Each stage
// prefetches for the next, so that a whole batch waits for memory together.
type Search {
  leftovers: [Ingredient],
  row_starts: List<RowStarts>,  // For each leftover's list, those of each earlier leftover.

  batch_size: Size,
  room: Int,  // How many more candidates the batch can take.
  marked: List<Marked> = [],
  shares: List<Share> = [],

  // Scratch space.
  candidates: List<Candidate> = [],
  asked: List<u32> = [],
  common: List<u32> = [],
  found: List<Match> = [],
}

fn Search.new(index: Index, leftovers: [Ingredient], batch_size: Size) -> Search {
  var row_starts = List<RowStarts>()
  row_starts.reserve(pairs_among(leftovers.size))
  for at, leftover in leftovers {
    list = index.lists.of(leftover)
    list.prefetch_lasts()
    for other in leftovers[..at] {
      starts = index.row_starts(leftover, other)
      row_starts.push(starts)
      marks.prefetch_fronts(index.marks, starts, list.lasts.size)
    }
  }

  var search = Search { leftovers, row_starts, batch_size, room: batch_size }
  search.marked.reserve(2 * smallest_batch)
  search.candidates.reserve(2 * smallest_batch)
  search.asked.reserve(2 * smallest_batch)
  search.found.reserve(2 * smallest_batch)
  search
}

inline fn pairs_among(count: Size) -> Size { count * (count - 1) / 2 }

inline fn rows_before(row_starts: [RowStarts], at: Size) -> [RowStarts] {
  row_starts[pairs_among(at)..pairs_among(at + 1)]
}

// Gathers the recipes of one leftover's list that are marked for enough of the earlier leftovers.
fn Search.sift(edit self, index: Index, at: Size, edit best: Shortlist) {
  list = index.lists.of(@leftovers[at])
  var block: Size = 0

  // The list's own leftover is one of a recipe's uses, and its marks are the rest.
  while best.bar.uses <= at + 1 {
    bar = best.bar
    lenient_until = if bar.rises_at == 0 { 0 } else { list.seek(0, bar.rises_at) + 1 }
    end = if bar.uses <= at { list.lasts.size } else { min(list.lasts.size, lenient_until) }
    if block >= end { return }

    first = @marked.size
    mesh = marks.Mesh { needed: bar.uses, lenient_until }
    block = marks.sift(
      index.marks,
      rows_before(@row_starts, at),
      block,
      end,
      mesh,
      edit @room,
      edit @marked,
    )
    for each in @marked[first..] {
      list.blocks.prefetch(each.block)
      list.lasts.prefetch(each.block)
    }

    if @marked.size > first { @shares.push(Share { leftover: at, end: @marked.size }) }
    if @room > 0 { return }
    @settle(index, edit best)
  }
}

// Offers those of the batch that clear the bar, and starts a new batch.
fn Search.settle(edit self, index: Index, edit best: Shortlist) {
  @candidates.clear()
  var start: Size = 0
  for edit share in @shares {
    list = index.lists.of(@leftovers[share.leftover])
    row_starts = rows_before(@row_starts, share.leftover)
    for each in @marked[start..share.end] {
      var lanes = each.lanes
      while lanes != 0 {
        lane = list.take_lane(each.block, edit lanes)
        recipe = list.number_at(each.block, lane)
        maybe_uses = marks.marked_for(index.marks, row_starts, each.block, lane)
        most_uses = u32(1 + maybe_uses.count_ones())
        if most_uses >= best.bar.uses_needed(recipe) {
          @candidates.push(Candidate { recipe, most_uses, maybe_uses })
        }
      }
    }

    (start, share.end) = (share.end, @candidates.size)
  }

  start = 0
  for share in @shares {
    edit candidates = @candidates[start..share.end]
    confirm(
      index,
      @leftovers[..share.leftover],
      best.bar,
      edit candidates,
      edit @asked,
      edit @common,
    )
    @found.clear()
    for each in candidates {
      if each.most_uses >= best.bar.uses_needed(each.recipe) {
        @found.push(Match { recipe: each.recipe, uses: each.most_uses })
      }
    }

    best.offer(@found)
    start = share.end
  }

  @shares.clear()
  @marked.clear()
  @room = @batch_size
}

// Settles each mark that only says "maybe", by intersecting the candidates that have it with that
// leftover's list. A candidate that falls below the bar isn't looked into any further.
fn confirm(
  index: Index,
  earlier: [Ingredient],
  bar: shortlist.Bar,
  edit candidates: [Candidate],
  edit asked: List<u32>,
  edit common: List<u32>,
) {
  for bit, other in reverse earlier {
    if other < staple_count { break }

    asked.grow_to(candidates.size, 0)
    var count: Size = 0
    for edit each in candidates {
      is_asked =
        u32((each.maybe_uses >> bit) & 1) & u32(each.most_uses >= bar.uses_needed(each.recipe))
      asked[count] = each.recipe
      count += is_asked
      each.most_uses -= is_asked
    }

    if count == 0 { continue }
    intersect(asked[..count], index.lists.of(other), edit common)
    var at = 0
    for recipe in common {
      while candidates[at].recipe != recipe { at += 1 }
      candidates[at].most_uses += 1
    }
  }
}

// The work of intersecting grows with the pairs of leftovers that aren't staples, and that of a
// tally with the collection and the lists. Both are reckoned in blocks, with measured weights.
fn has_too_many_pairs(index: Index, leftovers: [Ingredient]) -> Bool {
  if leftovers.size > marks.max_sifted + 1 { return true }

  rare = leftovers[leftovers.count(leftover => leftover < staple_count)..]
  if rare.size < fewest_tallied { return false }

  var pair_work = 0
  for earlier, leftover in rare { pair_work += earlier * index.lists.block_count(leftover) }
  block_count = leftovers.sum(leftover => index.lists.block_count(leftover))
  pair_work > index.lists.recipe_count / 64 + 4 * block_count
}
