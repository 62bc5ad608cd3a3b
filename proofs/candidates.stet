// The terms and lemmas that the proofs in candidates.stet use.

part of candidates

spec fn Candidate.clears(self, bar: Bar) -> Bool { @most_uses >= bar.uses_needed(@recipe) }

spec fn Candidate.is_asked(self, bit: Int, bar: Bar) -> Bool {
  has_bit(@maybe_uses, bit) and @clears(bar)
}

spec fn are_rising(all: [Candidate]) -> Bool {
  every j in 0..all.size {
    every i in 0..j { all[i].recipe < all[j].recipe }
  }
}

// How many of the first few earlier leftovers a recipe is marked for and doesn't use.
spec fn false_marks(
  lists: Lists,
  earlier: [Ingredient],
  recipe: Int,
  maybe_uses: u64,
  count: Int,
) -> Int {
  claim result >= 0

  if count <= 0 or count > earlier.size { return 0 }
  false_marks(lists, earlier, recipe, maybe_uses, count - 1)
    + Int(has_bit(maybe_uses, count - 1) and not lists.has(earlier[count - 1], recipe))
}

// A candidate's count is only too high by its false marks for the first `open` earlier leftovers,
// unless it has fallen below the bar.
spec fn Candidate.is_counted(
  self,
  lists: Lists,
  earlier: [Ingredient],
  bar: Bar,
  open: Int,
) -> Bool {
  opaque

  spec exact = 1 + count_listed(lists, earlier, @recipe)
  (every at in 0..earlier.size {
    if earlier[at] < staple_count and has_bit(@maybe_uses, at) { lists.has(earlier[at], @recipe) }
  })
    and exact <= @most_uses
    and (not @clears(bar)
      or @most_uses == exact + false_marks(lists, earlier, @recipe, @maybe_uses, open))
}

spec fn are_gathered(index: Index, turn: Turn, bar: Bar, all: [Candidate]) -> Bool {
  turn.own < index.lists.ingredient_count and are_rising(all) and every each in all {
    index.lists.of(turn.own).has(each.recipe)
      and each.is_counted(index.lists, turn.earlier, bar, turn.earlier.size)
  }
}

spec fn is_weighed(
  lists: Lists,
  earlier: [Ingredient],
  bar: Bar,
  all: [Candidate],
  recipe: Int,
) -> Bool {
  (any each in all { each.recipe == recipe }) or falls_short(lists, earlier, bar, recipe)
}

spec fn are_asked(asked: [u32], all: [Candidate], bit: Int, bar: Bar) -> Bool {
  is_rising(asked)
    and (every recipe in asked {
      any each in all { each.recipe == recipe and each.is_asked(bit, bar) }
    })
    and every each in all {
      if each.is_asked(bit, bar) { asked.has(each.recipe) }
    }
}

spec fn are_kept(found: [Match], all: [Candidate], bar: Bar) -> Bool {
  (every kept in found {
    any each in all {
      each.recipe == kept.recipe and each.most_uses == kept.uses and each.clears(bar)
    }
  })
    and every each in all {
      if each.clears(bar) {
        any kept in found { kept.recipe == each.recipe }
      }
    }
}

// A recipe's marks count each earlier leftover that it uses, and its false marks besides.
proof fn marks_count_uses(
  index: Index,
  turn: Turn,
  block: Int,
  lane: Int,
  maybe_uses: u64,
  count: Int,
) {
  require turn.is_valid(index), 0 <= count <= turn.earlier.size
  require 0 <= block < index.lists.of(turn.own).lasts.size, 0 <= lane < block_size
  require every at, starts in turn.row_starts {
    has_bit(maybe_uses, at) == is_marked(index.marks, starts, block, lane)
  }

  spec recipe = index.lists.of(turn.own).number(block, lane)

  decreases count

  claim marks.mark_count(index.marks, turn.row_starts[..count], block, lane)
    == count_listed(index.lists, turn.earlier[..count], recipe)
      + false_marks(index.lists, turn.earlier, recipe, maybe_uses, count)

  if count > 0 {
    marks_count_uses(index, turn, block, lane, maybe_uses, count - 1)
  }
}

// A recipe is marked for at least as many leftovers as it uses.
pub proof fn marks_miss_no_use(index: Index, turn: Turn, block: Int, lane: Int, count: Int) {
  require turn.is_valid(index), 0 <= count <= turn.earlier.size
  require 0 <= block < index.lists.of(turn.own).lasts.size, 0 <= lane < block_size
  decreases count
  claim marks.mark_count(index.marks, turn.row_starts[..count], block, lane) >= count_listed(
    index.lists,
    turn.earlier[..count],
    index.lists.of(turn.own).number(block, lane),
  )

  if count > 0 { marks_miss_no_use(index, turn, block, lane, count - 1) }
}
