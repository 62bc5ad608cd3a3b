// For each ingredient, the rising list of the recipes that use it, and that list's marks.

import ./blocks { block_size }
import ./counters { stride }
import ./lists { Lists }
import ./marking { is_mark, is_signed }
import ./marks { RowStarts, Rows, is_marked, staple_count }
import ./segments { has_answered, is_listed }
import ./transposing
import ./vocabulary { Ingredient }

// An estimate reads this many of a list's blocks.
const sample_size = 8

pub type Index {
  pub readonly lists: Lists,
  rows: List<Rows>,
  mark_starts: List<Size>,
  pub readonly marks: List<u16>,
} where rows.size == lists.ingredient_count and mark_starts.size == rows.size + 1
  claim is_fully_marked(@lists, @rows, @mark_starts, @marks)

spec fn is_fully_marked(lists: Lists, rows: [Rows], starts: [Size], all: [u16]) -> Bool {
  opaque

  marks.are_assigned(rows)
    and marking.are_starts(lists, rows, starts)
    and all.size == starts[rows.size] + stride
    and every ingredient in 0..rows.size {
      every at in starts[ingredient]..starts[ingredient + 1] {
        is_mark(lists, rows, lists.of(u32(ingredient)), at - starts[ingredient], all[at])
      }
    }
}

// `ingredients_of` is as for `Lists.new`. A search of leftovers alone is fastest if the most common
// ingredients have the lowest numbers.
pub fn Index.new(
  recipe_count: Size,
  ingredient_count: Size,
  ingredients_of: pure fn(Size, edit List<Ingredient>),
) -> Index {
  require recipe_count <= 1 << 32, ingredient_count < 1 << 32
  claim result.lists.recipe_count == recipe_count
  claim result.lists.ingredient_count == ingredient_count
  claim every recipe in 0..recipe_count { has_answered(ingredients_of, recipe) }
  claim every ingredient in 0..ingredient_count {
    every recipe in 0..recipe_count {
      result.lists.has(ingredient, recipe) == is_listed(ingredients_of, ingredient, recipe)
    }
  }

  all_lists = Lists.new(recipe_count, ingredient_count, ingredients_of)
  rows = marks.assign_rows(List.filled_by(ingredient_count, at => all_lists.block_count(u32(at))))
  (mark_starts, all_marks) = marking.mark_all(all_lists, rows)
  Index { lists: all_lists, rows, mark_starts, marks: all_marks }
}

// The rows that begin at `starts` never rule out a recipe of `list` that has `other` too. If that's
// a staple, they rule out all the rest.
pub spec fn Index.are_rows_for(
  self,
  list: Ingredient,
  other: Ingredient,
  starts: RowStarts,
) -> Bool {
  list < @lists.ingredient_count
    and (every at in 0..marks.rows_each {
      starts[at] + @lists.of(list).lasts.size + stride <= @marks.size
    })
    and every block in 0..@lists.of(list).lasts.size {
      every lane in 0..block_size {
        if @lists.has(other, @lists.of(list).number(block, lane)) {
          is_marked(@marks, starts, block, lane)
        } else {
          other >= staple_count or not is_marked(@marks, starts, block, lane)
        }
      }
    }
}

// Where in `marks` the rows begin that say which of a list's recipes may have a more common
// ingredient.
pub inline fn Index.row_starts(self, list: Ingredient, more_common: Ingredient) -> RowStarts {
  require more_common < list < @lists.ingredient_count
  claim @are_rows_for(list, more_common, result)

  proof row_is_signed(self, list, more_common, 0)
  proof row_is_signed(self, list, more_common, 1)
  var starts: RowStarts = [@mark_starts[list]; marks.rows_each]
  for at, row in @rows[more_common] { starts[at] += row * @lists.block_count(list) }

  starts
}

// About how many of a list's lanes are marked for a more common ingredient. The sample is spread
// over the whole list, since its later recipes are longer and have more marks.
pub fn Index.estimate_marked(self, list: Ingredient, more_common: Ingredient) -> F64 {
  require more_common < list < @lists.ingredient_count
  claim never panics

  starts = @row_starts(list, more_common)
  block_count = @lists.block_count(list)
  step = block_count / sample_size + 1
  var marked = 0.0
  for block in step / 2..block_count by step {
    var lanes: u16 = 0xffff
    for at in 0..marks.rows_each { lanes &= @marks[starts[at] + block] }
    marked += F64(lanes.count_ones())
  }

  marked * F64(step)
}

// One of an ingredient's rows is all there, and has a bit for each recipe with that ingredient.
proof fn row_is_signed(index: Index, list: Ingredient, other: Ingredient, at: Int) {
  require other < list < index.lists.ingredient_count, 0 <= at < marks.rows_each

  spec own = index.lists.of(list)
  spec row = index.rows[other][at]
  spec start = index.mark_starts[list] + row * own.lasts.size
  claim start + own.lasts.size + stride <= index.marks.size
  claim every block in 0..own.lasts.size {
    every lane in 0..block_size {
      if index.lists.has(other, own.number(block, lane)) {
        has_bit(index.marks[start + block], lane)
      } else {
        other >= staple_count or not has_bit(index.marks[start + block], lane)
      }
    }
  }

  prove start + own.lasts.size <= index.mark_starts[list + 1]
  prove every block in 0..own.lasts.size {
    every lane in 0..block_size {
      has_bit(index.marks[start + block], lane)
        == is_signed(index.lists, index.rows, row, own.number(block, lane))
    }
  } by {
    prove is_mark(
      index.lists,
      index.rows,
      own,
      row * own.lasts.size + block,
      index.marks[start + block],
    )
  }
}
