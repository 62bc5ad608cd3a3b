// For each ingredient, the rising list of the recipes that use it, and that list's marks.

import ./blocks { block_size }
import ./lists { Lists }
import ./marks
import ./vocabulary { Ingredient }

pub type Index {
  pub readonly recipe_count: Size,
  pub readonly lists: Lists,
  rows: List<u8>,
  mark_starts: List<Size>,
  pub readonly marks: List<u16>,
}

// `ingredients_of` is as for `Lists.new`. The search is fastest if the most common ingredients have
// the lowest numbers.
pub fn Index.new(
  recipe_count: Size,
  ingredient_count: Size,
  ingredients_of: pure fn(Size, edit List<Ingredient>),
) -> Index {
  all_lists = Lists.new(recipe_count, ingredient_count, ingredients_of)
  rows = marks.assign_rows(List.filled_by(ingredient_count, at => all_lists.block_count(u32(at))))

  var signatures = List.filled(recipe_count, [u64(0); 2])
  var mark_starts = List<Size>(), all_marks = List<u16>()
  for ingredient in 0..ingredient_count {
    list = all_lists.of(u32(ingredient))
    row = rows[ingredient]
    block_count = list.lasts.size
    start = all_marks.size
    mark_starts.push(start)
    all_marks.grow_by((row + 1) * block_count, 0)
    for at in 0..block_count * block_size {
      recipe = list.number_at(at / block_size, at % block_size)
      signatures[recipe][row / 64] |= u64(1) << (row % 64)
      for half in 0..2 {
        var left = signatures[recipe][half]
        while left != 0 {
          place = start + (half * 64 + left.trailing_zeros()) * block_count + at / block_size
          all_marks[place] |= u16(1) << (at % block_size)
          left &= left - 1
        }
      }
    }
  }

  all_marks.grow_by(marks.stride, 0)
  Index { recipe_count, lists: all_lists, rows, mark_starts, marks: all_marks }
}

// Where in `marks` the row begins that says which of a list's recipes have a more common
// ingredient.
pub fn Index.row_start(self, list: Ingredient, more_common: Ingredient) -> Size {
  require more_common < list

  @mark_starts[list] + @rows[more_common] * @lists.block_count(list)
}
