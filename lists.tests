fn numbers_in(list: BlockList, limit: Size) -> List<Int> {
  var numbers = List<Int>()
  var place: Size = 0
  while place < list.lane_count() and numbers.size < limit {
    numbers.push(list.read_next(edit place))
  }

  numbers
}

test "a list has just its own recipes, wherever it ends in a block or a segment" {
  recipe_count = each(0, 1, 15, 16, 17, 33, segment_size, segment_size + 1, 2 * segment_size + 20)
  steps = [7, 1, 40_000, segment_size]
  lists = Lists.new(recipe_count, steps.size + 1, (recipe, edit ingredients) => {
    for ingredient, step in steps {
      if recipe % step == 0 { ingredients.push(u32(ingredient)) }
    }
  })

  for ingredient, step in steps {
    expected = List.filled_by(recipe_count.ceil_div(step), at => at * step)
    expect numbers_in(lists.of(u32(ingredient)), recipe_count) == expected
    expect numbers_in(lists.of(u32(ingredient)), 3) == expected.first_items(3)
  }

  expect lists.block_count(u32(steps.size)) == 0
}

test "an ingredient that a recipe gives twice counts once, even at a block's edge" {
  lists = Lists.new(block_size + 2, 1, (_, edit ingredients) => ingredients.extend([0, 0]))
  expect numbers_in(lists.of(0), 99) == List.filled_by(block_size + 2, recipe => recipe)
  expect lists.block_count(0) == 2
}
