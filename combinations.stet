// Finds the recipes that use two or more leftovers.
//
// Ingredients are numbered from the most common, and a recipe is counted in the list of its rarest
// leftover. So each list is searched in turn, for recipes that are also in enough of the lists
// before it. Its marks rule out most of them, and the rest are intersected with those lists.

part proofs/combinations

import ./blocks { BlockList, block_size }
import ./candidates { Judge, Turn, are_blocks_of, is_chosen }
import ./index { Index }
import ./leftover_search_spec { are_not_overcounted, covers_as_much, is_complete }
import ./lists { Lists, are_indexed, count_listed }
import ./marks { Marked, Mesh, RowStarts, staple_count }
import ./shortlist { Bar, Shortlist, smallest_batch }
import ./vocabulary { Ingredient }

// One leftover is the list's own, and the marks count the rest.
pub const max_leftovers = marks.max_sifted + 1

// The staples go first, since they raise the bar with no intersections. The rarest of them can
// raise it the most, and then the longest lists often needn't be searched at all.
internal fn offer_all(index: Index, leftovers: [Ingredient], edit best: Shortlist) {
  proved require can_combine(index, leftovers, best)
  claim never panics
  claim terminates
  claim can_combine(index, leftovers, best) and best.limit == old best.limit
  claim is_complete(index.lists, leftovers, 2, best)

  if leftovers.size < 2 { return }

  var search = Search.new(index, leftovers, max(best.limit, smallest_batch))
  staples = max(1, leftovers.count(leftover => leftover < staple_count))
  for at in reverse 1..staples {
    invariant every done in at..staples {
      has_seen(index.lists, leftovers, search.batch, best, done)
    }

    search.sift(index, leftovers, at, edit best)
    search.settle(index, leftovers, edit best)
  }

  for at in staples..leftovers.size {
    invariant search.is_valid(index, leftovers)
      and can_combine(index, leftovers, best)
      and best.limit == old best.limit

    search.sift(index, leftovers, at, edit best)
  }

  search.settle(index, leftovers, edit best)
  prove every recipe in 0..index.lists.recipe_count {
    count_listed(index.lists, leftovers, recipe) < 2
      or best.covers(recipe, count_listed(index.lists, leftovers, recipe))
  } by {
    found_in_its_rarest_list(index.lists, leftovers, search.batch, best, recipe, leftovers.size)
  }
}

pub spec fn can_combine(index: Index, leftovers: [Ingredient], best: Shortlist) -> Bool {
  are_indexed(index.lists, leftovers)
    and leftovers.size <= max_leftovers
    and best.fewest_uses == 2
    and are_not_overcounted(index.lists, leftovers, best.matches)
    and every each in best.matches { each.uses >= 2 }
}

// One leftover's share of a batch's blocks. A leftover goes by its place among the leftovers.
data Share { leftover: Size, start: Size, end: Size }

data Batch { marked: List<Marked> = [], shares: List<Share> = [] }

// Candidates are gathered from one list after another, and settled a batch at a time. Sifting
// prefetches for settling, so that a whole batch waits for memory together.
type Search {
  row_starts: List<RowStarts>,  // For each leftover's list, those of each earlier leftover.
  batch: Batch = Batch {},
  batch_size: Size where it > 0,
  room: Int,  // How many more candidates the batch can take.
  judge: Judge,
}

fn Search.new(index: Index, leftovers: [Ingredient], batch_size: Size) -> Search {
  require leftovers.size <= max_leftovers, batch_size > 0
  proved require are_indexed(index.lists, leftovers)
  claim never panics
  claim result.is_valid(index, leftovers)

  var row_starts = List<RowStarts>()
  row_starts.reserve(pairs_among(leftovers.size))
  for at, leftover in leftovers {
    invariant row_starts.size == pairs_among(at)
    invariant every done in 0..at { has_turn(index, leftovers, row_starts, done) }

    list = index.lists.of(leftover)
    list.prefetch_lasts()
    spec before = row_starts
    for earlier, other in leftovers[..at] {
      invariant row_starts.size == pairs_among(at) + earlier and before.is_prefix_of(row_starts)
      invariant every done in 0..earlier {
        index.are_rows_for(leftover, leftovers[done], row_starts[pairs_among(at) + done])
      }

      starts = index.row_starts(leftover, other)
      row_starts.push(starts)
      marks.prefetch_fronts(index.marks, starts, list.lasts.size)
    }
  }

  var search = Search {
    row_starts,
    batch_size,
    room: batch_size,
    judge: Judge.new(2 * smallest_batch),
  }

  search.batch.marked.reserve(2 * smallest_batch)
  search
}

inline fn pairs_among(count: Size) -> Size {
  require count <= max_leftovers

  count * (count - 1) / 2
}

inline fn turn_of(
  _index: Index,
  leftovers: [Ingredient],
  row_starts: [RowStarts],
  at: Size,
) -> Turn {
  proved require are_indexed(_index.lists, leftovers)
    and are_row_starts(_index, leftovers, row_starts)
  proved require at < leftovers.size
  claim never panics
  claim result.is_valid(_index)
    and result.own == leftovers[at]
    and result.earlier == leftovers[..at]

  Turn {
    own: leftovers[at],
    earlier: leftovers[..at],
    row_starts: row_starts[pairs_among(at)..][..at],
  }
}

// Gathers the recipes of one leftover's list that are marked for enough of the earlier leftovers.
fn Search.sift(edit self, index: Index, leftovers: [Ingredient], at: Size, edit best: Shortlist) {
  proved require @is_valid(index, leftovers)
    and can_combine(index, leftovers, best)
    and at < leftovers.size
  claim never panics
  claim terminates
  claim @is_valid(index, leftovers) and can_combine(index, leftovers, best)
  claim loses_none(index.lists, leftovers, old @batch, old best, @batch, best)
  claim has_seen(index.lists, leftovers, @batch, best, at)

  list = index.lists.of(leftovers[at])
  var block: Size = 0
  loop {
    invariant are_seen(index.lists, leftovers, @batch, best, at, 0, block)
    decreases list.lasts.size - block

    (mesh, end) = mesh_for(list, best.bar, at)
    if block >= end {
      proof the_rest_fall_short(index.lists, leftovers, @batch, best, at, end)
      proof whole_list_is_seen(index.lists, leftovers, @batch, best, at)
      return
    }

    turn = turn_of(index, leftovers, @row_starts, at)
    spec from = block
    spec before = @batch
    block = @batch.add(index, leftovers, turn, at, block, end, mesh, edit @room)
    proof sifted_blocks_are_seen(
      index, leftovers, turn, before, @batch, best, at, mesh, from, block,
    )
    proof adding_loses_none(index.lists, leftovers, before, @batch, best)
    if @room <= 0 { @settle(index, leftovers, edit best) }
  }
}

// Returns the marks that a recipe needs to clear the bar, and the block from which none can have so
// many. The list's own leftover is one of a recipe's uses, and its marks are the rest.
inline fn mesh_for(list: BlockList, bar: Bar, most_marks: Size) -> (Mesh, Size) {
  proved require list.is_well_formed()
  claim never panics
  claim result.0.needed == bar.uses and result.1 <= list.lasts.size
  claim is_fair(list, bar, result.0) and ends_fairly(list, bar, most_marks, result.1)
  claim result.1 == 0 or bar.uses <= most_marks + 1

  if bar.uses > most_marks + 1 {
    return (Mesh { needed: bar.uses, lenient_until: list.lasts.size }, 0)
  }

  lenient_until = if bar.rises_at == 0 { 0 } else { list.seek(0, bar.rises_at) + 1 }

  end = if bar.uses <= most_marks { list.lasts.size } else { min(list.lasts.size, lenient_until) }
  (Mesh { needed: bar.uses, lenient_until }, end)
}

// Adds the lanes that pass, from as many of some blocks as there's room for, and returns the first
// block that's left.
inline fn Batch.add(
  edit self,
  index: Index,
  _leftovers: [Ingredient],
  turn: Turn,
  at: Size,
  from: Size,
  to: Size,
  mesh: Mesh,
  edit room: Int,
) -> Size {
  proved require @is_valid(index.lists, _leftovers)
    and turn.is_valid(index)
    and _leftovers.get(at) == turn.own
  proved require from < to <= index.lists.of(turn.own).lasts.size
    and 1 <= mesh.needed <= max_leftovers
    and room > 0
  claim never panics
  claim terminates
  claim from < result <= to and @is_valid(index.lists, _leftovers) and @extends(old self, at)
  claim marks.is_sifted(
    @marked[old @marked.size..],
    index.marks,
    turn.row_starts,
    mesh,
    from,
    result,
  )

  start = @marked.size
  next = marks.sift(index.marks, turn.row_starts, from, to, mesh, edit room, edit @marked)
  list = index.lists.of(turn.own)
  for each in @marked[start..] {
    list.blocks.prefetch(each.block)
    list.lasts.prefetch(each.block)
  }

  if @marked.size > start {
    @shares.push(Share { leftover: at, start, end: @marked.size })
  }

  next
}

// Offers those of the batch that clear the bar, and starts a new batch.
fn Search.settle(edit self, index: Index, leftovers: [Ingredient], edit best: Shortlist) {
  proved require are_row_starts(index, leftovers, @row_starts)
    and @batch.is_valid(index.lists, leftovers)
  proved require can_combine(index, leftovers, best)
  claim never panics
  claim terminates
  claim @is_valid(index, leftovers)
    and can_combine(index, leftovers, best)
    and @batch.shares.is_empty()
  claim loses_none(index.lists, leftovers, old @batch, old best, @batch, best)

  for at, share in @batch.shares {
    invariant can_combine(index, leftovers, best) and covers_as_much(best, old best)
    invariant every done in 0..at {
      every recipe in 0..1 << 32 {
        if @batch.shares[done].holds(index.lists, leftovers, @batch.marked, recipe) {
          is_done(index.lists, leftovers, best, @batch.shares[done].leftover, recipe)
        }
      }
    }

    turn = turn_of(index, leftovers, @row_starts, share.leftover)
    offer_share(
      index,
      leftovers,
      turn,
      @batch.marked[share.start..share.end],
      edit @judge,
      edit best,
    )
  }

  @batch.shares.clear()
  @batch.marked.clear()
  @room = @batch_size
}

inline fn offer_share(
  index: Index,
  _leftovers: [Ingredient],
  turn: Turn,
  marked: [Marked],
  edit judge: Judge,
  edit best: Shortlist,
) {
  spec at = turn.earlier.size

  proved require turn.is_valid(index)
    and _leftovers.get(at) == turn.own
    and turn.earlier == _leftovers[..at]
  proved require can_combine(index, _leftovers, best)
    and are_blocks_of(index.lists.of(turn.own), marked)
  claim never panics
  claim terminates
  claim can_combine(index, _leftovers, best) and covers_as_much(best, old best)
  claim every recipe in 0..1 << 32 {
    if is_chosen(index.lists.of(turn.own), marked, recipe) {
      is_done(index.lists, _leftovers, best, at, recipe)
    }
  }

  judge.weigh(index, turn, marked, best.bar)
  prove every recipe in 0..1 << 32 {
    if candidates.falls_short(index.lists, turn.earlier, best.bar, recipe) {
      is_done(index.lists, _leftovers, best, at, recipe)
    }
  }

  prove every each in judge.found {
    each.recipe < index.lists.recipe_count
      and each.uses <= count_listed(index.lists, _leftovers, each.recipe)
  } by {
    prove count_listed(index.lists, _leftovers[..at + 1], each.recipe) == each.uses
  }

  best.offer(judge.found)
}
