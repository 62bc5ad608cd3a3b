// Numbers the recipes, from the fewest ingredients to the most. Recipes of one size keep the
// collection's order.

import ./bounds { are_bounds, in_memory, lies_in_a_range }
import ./drafts { Draft, draft_size, have_outlines }

// How many ingredients the recipe at a position has.
pub spec fn size_at(all: [Draft], position: Int) -> Int {
  opaque

  claim result >= 0

  if position >= 0
      and all.get(position / draft_size) is some(draft)
      and draft.outlines.get(position % draft_size) is some(outline) {
    outline.count
  } else {
    0
  }
}

pub spec fn comes_first(all: [Draft], a: Int, b: Int) -> Bool {
  size_at(all, a) < size_at(all, b) or size_at(all, a) == size_at(all, b) and a < b
}

// Returns each number's position in the collection.
internal fn positions_by_size(all: [Draft], recipe_count: Size) -> List<u32> {
  require recipe_count <= 1 << 32
  proved require have_outlines(all, recipe_count)
  claim result.size == recipe_count
  claim every number, position in result {
    position < recipe_count
      and every lower in 0..number { comes_first(all, result[lower], position) }
  }

  claim every position in 0..recipe_count {
    any each in result { each == position }
  }

  starts = starts_by_size(all, recipe_count)
  var next = copy starts, positions = List.filled(recipe_count, u32(0))
  for position in 0..recipe_count {
    invariant every size in 0..starts.size - 1 {
      next[size] == starts[size] + count_of_size(all, position, size)
    }

    invariant every size in 0..starts.size - 1 {
      starts[size] <= next[size] <= starts[size + 1] <= recipe_count
        and every at in starts[size]..next[size] {
          positions[at] < position
            and size_at(all, positions[at]) == size
            and every lower in starts[size]..at { positions[lower] < positions[at] }
        }
    }

    invariant every done in 0..position {
      spec size = size_at(all, done)
      any at in starts[size]..next[size] { positions[at] == done }
    }

    size = size_of(all, position)
    proof counts_grow(all, position + 1, recipe_count, size)
    positions[next[size]] = u32(position)
    next[size] += 1
  }

  prove every at in 0..recipe_count {
    spec size = size_at(all, positions[at])
    positions[at] < recipe_count
      and size < starts.size - 1
      and starts[size] <= at < starts[size + 1]
  } by {
    lies_in_a_range(starts, at)
  }

  positions
}

inline fn size_of(all: [Draft], position: Size) -> Size {
  proved require all.get(position / draft_size) is some(draft)
    and position % draft_size < draft.outlines.size
  claim result == size_at(all, position)

  all[position / draft_size].outlines[position % draft_size].count
}

// How many of the first few recipes have some size.
spec fn count_of_size(all: [Draft], until: Int, size: Int) -> Int {
  claim result >= 0

  if until <= 0 {
    0
  } else {
    count_of_size(all, until - 1, size) + Int(size_at(all, until - 1) == size)
  }
}

spec fn count_smaller(all: [Draft], until: Int, size: Int) -> Int {
  claim 0 <= result <= max(until, 0)

  if until <= 0 {
    0
  } else {
    count_smaller(all, until - 1, size) + Int(size_at(all, until - 1) < size)
  }
}

proof fn counts_grow(all: [Draft], from: Int, to: Int, size: Int) {
  require from <= to
  decreases to - from
  claim count_of_size(all, from, size) <= count_of_size(all, to, size)

  if from < to { counts_grow(all, from, to - 1, size) }
}

// Returns the first number of each size of recipe, and then the count of recipes.
fn starts_by_size(all: [Draft], recipe_count: Size) -> List<Size> {
  proved require have_outlines(all, recipe_count)
  claim result.size > 0 and result[0] == 0 and result[result.size - 1] == recipe_count
  claim are_bounds(result, recipe_count)
  claim every position in 0..recipe_count { size_at(all, position) < result.size - 1 }
  claim every size in 0..result.size - 1 {
    result[size + 1] == result[size] + count_of_size(all, recipe_count, size)
  }

  var starts: List<Size> = [0]
  for position in 0..recipe_count {
    invariant every done in 0..position { size_at(all, done) < starts.size - 1 }
    invariant every size: Size {
      (starts.get(size + 1) else 0) == count_of_size(all, position, size)
    }

    size = size_of(all, position)
    if size + 1 >= starts.size { starts.grow_to(size + 2, 0) }
    starts[size + 1] = in_memory(starts[size + 1] + 1)
  }

  for at in 1..starts.size {
    invariant starts[0] == 0 and starts[at - 1] == count_smaller(all, recipe_count, at - 1)
    invariant are_bounds(starts[..at], starts[at - 1])
    invariant every size in 0..at - 1 {
      starts[size + 1] == starts[size] + count_of_size(all, recipe_count, size)
    }

    starts[at] += starts[at - 1]
  }

  starts
}
