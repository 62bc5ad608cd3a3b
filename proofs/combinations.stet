// The terms and lemmas that the proofs in combinations.stet use.
//
// The idea is that every recipe of a list that has been sifted is *seen*: it is either waiting in
// the batch, or *done*, which means that offering it would change nothing.

part of combinations

spec fn Search.is_valid(self, index: Index, leftovers: [Ingredient]) -> Bool {
  @room > 0
    and are_row_starts(index, leftovers, @row_starts)
    and @batch.is_valid(index.lists, leftovers)
}

spec fn are_row_starts(index: Index, leftovers: [Ingredient], row_starts: [RowStarts]) -> Bool {
  opaque

  leftovers.size <= max_leftovers
    and every at in 0..leftovers.size { has_turn(index, leftovers, row_starts, at) }
}

spec fn has_turn(index: Index, leftovers: [Ingredient], row_starts: [RowStarts], at: Int) -> Bool {
  0 <= at < min(leftovers.size, max_leftovers)
    and pairs_among(at) + at <= row_starts.size
    and every other in 0..at {
      index.are_rows_for(leftovers[at], leftovers[other], row_starts[pairs_among(at) + other])
    }
}

spec fn Batch.is_valid(self, lists: Lists, leftovers: [Ingredient]) -> Bool {
  opaque

  every share in @shares { share.is_valid(lists, leftovers, @marked) }
}

spec fn Share.is_valid(self, lists: Lists, leftovers: [Ingredient], marked: [Marked]) -> Bool {
  @leftover < leftovers.size
    and leftovers[@leftover] < lists.ingredient_count
    and @start <= @end <= marked.size
    and are_blocks_of(lists.of(leftovers[@leftover]), marked[@start..@end])
}

// All that's new in the batch is one leftover's share.
spec fn Batch.extends(self, before: Batch, at: Int) -> Bool {
  before.marked.is_prefix_of(@marked)
    and before.shares.is_prefix_of(@shares)
    and (@marked.size == before.marked.size or any share in @shares {
      share.leftover == at and share.start == before.marked.size and share.end == @marked.size
    })
}

spec fn Share.holds(
  self,
  lists: Lists,
  leftovers: [Ingredient],
  marked: [Marked],
  recipe: Int,
) -> Bool {
  opaque

  @leftover < leftovers.size
    and leftovers[@leftover] < lists.ingredient_count
    and @start <= @end <= marked.size
    and is_chosen(lists.of(leftovers[@leftover]), marked[@start..@end], recipe)
}

// The shortlist has taken account of a recipe, as far as one leftover's list can tell.
spec fn is_done(
  lists: Lists,
  leftovers: [Ingredient],
  best: Shortlist,
  at: Int,
  recipe: Int,
) -> Bool {
  0 <= at < leftovers.size
    and (count_listed(lists, leftovers[..at], recipe) == 0
      or best.covers(recipe, 1 + count_listed(lists, leftovers[..at], recipe)))
}

// A recipe of one leftover's list is done, or is waiting in the batch.
spec fn is_seen(
  lists: Lists,
  leftovers: [Ingredient],
  batch: Batch,
  best: Shortlist,
  at: Int,
  recipe: Int,
) -> Bool {
  opaque

  is_done(lists, leftovers, best, at, recipe) or any share in batch.shares {
    share.leftover == at and share.holds(lists, leftovers, batch.marked, recipe)
  }
}

// The recipes in some blocks of one leftover's list have all been seen.
spec fn are_seen(
  lists: Lists,
  leftovers: [Ingredient],
  batch: Batch,
  best: Shortlist,
  at: Int,
  from: Int,
  to: Int,
) -> Bool {
  require 0 <= at < leftovers.size, leftovers[at] < lists.ingredient_count

  spec list = lists.of(leftovers[at])
  every block in max(from, 0)..min(to, list.lasts.size) {
    every lane in 0..block_size {
      is_seen(lists, leftovers, batch, best, at, list.number(block, lane))
    }
  }
}

spec fn has_seen(
  lists: Lists,
  leftovers: [Ingredient],
  batch: Batch,
  best: Shortlist,
  at: Int,
) -> Bool {
  0 <= at < leftovers.size and every recipe in 0..lists.recipe_count {
    if lists.has(leftovers[at], recipe) { is_seen(lists, leftovers, batch, best, at, recipe) }
  }
}

// Every recipe that had been seen still has.
spec fn loses_none(
  lists: Lists,
  leftovers: [Ingredient],
  old_batch: Batch,
  old_best: Shortlist,
  batch: Batch,
  best: Shortlist,
) -> Bool {
  best.limit == old_best.limit and every at in 0..leftovers.size {
    every recipe in 0..1 << 32 {
      if is_seen(lists, leftovers, old_batch, old_best, at, recipe) {
        is_seen(lists, leftovers, batch, best, at, recipe)
      }
    }
  }
}

// The mesh is lenient wherever the bar is.
spec fn is_fair(list: BlockList, bar: Bar, mesh: Mesh) -> Bool {
  mesh.needed == bar.uses and every block in mesh.lenient_until..list.lasts.size {
    every lane in 0..block_size { list.number(block, lane) >= bar.rises_at }
  }
}

spec fn ends_fairly(list: BlockList, bar: Bar, most_marks: Int, end: Int) -> Bool {
  every block in max(end, 0)..list.lasts.size {
    every lane in 0..block_size {
      1 + most_marks < bar.uses + Int(list.number(block, lane) >= bar.rises_at)
    }
  }
}

proof fn short_is_done(
  lists: Lists,
  leftovers: [Ingredient],
  best: Shortlist,
  at: Int,
  recipe: Int,
) {
  require 0 <= at < leftovers.size, 0 <= recipe < 1 << 32, best.fewest_uses == 2
  require candidates.falls_short(lists, leftovers[..at], best.bar, recipe)
  claim is_done(lists, leftovers, best, at, recipe)

  spec others = count_listed(lists, leftovers[..at], recipe)
  if others > 0 { shortlist.covers_all_below_the_bar(best, recipe, 1 + others) }
}

proof fn the_rest_fall_short(
  lists: Lists,
  leftovers: [Ingredient],
  batch: Batch,
  best: Shortlist,
  at: Int,
  end: Int,
) {
  require 0 <= at < leftovers.size, leftovers[at] < lists.ingredient_count, best.fewest_uses == 2

  spec list = lists.of(leftovers[at])

  require end >= 0, ends_fairly(list, best.bar, at, end)

  claim are_seen(lists, leftovers, batch, best, at, end, list.lasts.size)
}

proof fn sifted_blocks_are_seen(
  index: Index,
  leftovers: [Ingredient],
  turn: Turn,
  before: Batch,
  after: Batch,
  best: Shortlist,
  at: Int,
  mesh: Mesh,
  from: Int,
  to: Int,
) {
  require turn.is_valid(index), leftovers.get(at) == turn.own, turn.earlier == leftovers[..at]

  spec list = index.lists.of(turn.own)

  require best.fewest_uses == 2, is_fair(list, best.bar, mesh), 0 <= from <= to <= list.lasts.size
  require after.extends(before, at)

  spec added = after.marked[before.marked.size..]

  require marks.is_sifted(added, index.marks, turn.row_starts, mesh, from, to)

  claim are_seen(index.lists, leftovers, after, best, at, from, to)

  prove every block in from..to {
    every lane in 0..block_size {
      is_seen(index.lists, leftovers, after, best, at, list.number(block, lane))
    }
  } by {
    spec recipe = list.number(block, lane)

    // A lane that passes waits in the batch. Any other has too few marks, and so too few uses.
    if marks.passes(index.marks, turn.row_starts, mesh, block, lane) {
      prove is_chosen(list, added, recipe)
      prove any share in after.shares {
        share.leftover == at and share.holds(index.lists, leftovers, after.marked, recipe)
      }
    } else {
      candidates.marks_miss_no_use(index, turn, block, lane, at)
      short_is_done(index.lists, leftovers, best, at, recipe)
    }
  }
}

proof fn adding_loses_none(
  lists: Lists,
  leftovers: [Ingredient],
  before: Batch,
  after: Batch,
  best: Shortlist,
) {
  require before.marked.is_prefix_of(after.marked), before.shares.is_prefix_of(after.shares)
  claim loses_none(lists, leftovers, before, best, after, best)
}

proof fn whole_list_is_seen(
  lists: Lists,
  leftovers: [Ingredient],
  batch: Batch,
  best: Shortlist,
  at: Int,
) {
  require 0 <= at < leftovers.size, leftovers[at] < lists.ingredient_count
  require are_seen(lists, leftovers, batch, best, at, 0, lists.of(leftovers[at]).lasts.size)
  claim has_seen(lists, leftovers, batch, best, at)
}

proof fn found_in_its_rarest_list(
  lists: Lists,
  leftovers: [Ingredient],
  batch: Batch,
  best: Shortlist,
  recipe: Int,
  count: Int,
) {
  require 0 <= count <= leftovers.size, 0 <= recipe < lists.recipe_count, batch.shares.is_empty()
  require every at in 1..leftovers.size { has_seen(lists, leftovers, batch, best, at) }
  decreases count
  claim count_listed(lists, leftovers[..count], recipe) < 2
    or best.covers(recipe, count_listed(lists, leftovers[..count], recipe))

  if count > 1 {
    found_in_its_rarest_list(lists, leftovers, batch, best, recipe, count - 1)
  }
}
