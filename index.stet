// For each ingredient, the rising list of the recipes that use it, and that list's marks.

import ./lists { Lists }
import ./marking
import ./marks { RowStarts, Rows }
import ./vocabulary { Ingredient }

pub type Index {
  pub readonly recipe_count: Size,
  pub readonly lists: Lists,
  rows: List<Rows>,
  mark_starts: List<Size>,
  pub readonly marks: List<u16>,
}

// `ingredients_of` is as for `Lists.new`. The search is fastest if the most common ingredients have
// the lowest numbers.
pub fn Index.new(
  recipe_count: Size,
  ingredient_count: Size,
  ingredients_of: pure fn(Size, edit List<Ingredient>),
) -> Index {
  all_lists = Lists.new(recipe_count, ingredient_count, ingredients_of)
  rows = marks.assign_rows(List.filled_by(ingredient_count, at => all_lists.block_count(u32(at))))
  (mark_starts, all_marks) = marking.mark_all(all_lists, rows, recipe_count)
  Index { recipe_count, lists: all_lists, rows, mark_starts, marks: all_marks }
}

// Where in `marks` the rows begin that say which of a list's recipes may have a more common
// ingredient.
pub inline fn Index.row_starts(self, list: Ingredient, more_common: Ingredient) -> RowStarts {
  require more_common < list

  var starts: RowStarts = [@mark_starts[list]; marks.rows_each]
  for at, row in @rows[more_common] { starts[at] += row * @lists.block_count(list) }
  starts
}
