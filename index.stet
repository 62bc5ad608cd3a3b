// For each ingredient, the rising list of the recipes that use it, and that list's marks.

import ./marks { block_size }
import ./vocabulary { Ingredient }

pub type Index {
  pub readonly recipe_count: Size,
  lists: List<List<u32>>,
  rows: List<u8>,
  mark_starts: List<Size>,
  pub readonly marks: List<u16>,
}

// `lists` has each ingredient's recipes. The search is fastest if the longest come first.
pub fn Index.new(take lists: List<List<u32>>, recipe_count: Size) -> Index {
  rows = marks.assign_rows(lists.map(list => list.size))

  var signatures = List.filled(recipe_count, [u64(0); 2])
  var mark_starts = List<Size>(), all_marks = List<u16>()
  for ingredient, list in lists {
    row = rows[ingredient]
    block_count = list.size.ceil_div(block_size)
    start = all_marks.size
    mark_starts.push(start)
    all_marks.grow_by((row + 1) * block_count, 0)
    for at, recipe in list {
      signatures[recipe][row / 64] |= u64(1) << (row % 64)
      for half in 0..2 {
        var left = signatures[recipe][half]
        while left != 0 {
          place = start + (half * 64 + left.trailing_zeros()) * block_count + at / block_size
          all_marks[place] |= u16(1) << (at % block_size)
          left &= left - 1
        }
      }
    }
  }

  all_marks.grow_by(marks.stride, 0)
  Index { recipe_count, lists, rows, mark_starts, marks: all_marks }
}

pub fn Index.list(self, ingredient: Ingredient) -> [u32] { @lists[ingredient] }

// Where in `marks` the row begins that says which of a list's recipes have a more common
// ingredient.
pub fn Index.row_start(self, list: Ingredient, more_common: Ingredient) -> Size {
  require more_common < list

  @mark_starts[list] + @rows[more_common] * @lists[list].size.ceil_div(block_size)
}
