import random
import ./blocks { block_size }

test "a recipe is marked for an ingredient just if its own ingredients cover that one's rows" (
  seed: u8,
) {
  var rng = random.new(seed)
  ingredient_count = 1 + rng.below(200)
  recipes = List.filled_by(rng.below(600), _ => {
    Set.of(List.filled_by(rng.below(8), _ => u32(rng.below(1 + rng.below(ingredient_count)))))
      .keys()
  })

  index = Index.new(recipes.size, ingredient_count, (at, edit its) => its.extend(recipes[at]))
  for _ in 0..min(10, ingredient_count - 1) {
    own = u32(1 + rng.below(1 + rng.below(ingredient_count - 1)))
    other = u32(rng.below(own))
    list = index.lists.of(own)
    for block in 0..list.lasts.size {
      for lane in 0..block_size {
        recipe = list.number_at(block, lane)
        marked = marks.marked_for(index.marks, [index.row_starts(own, other)], block, lane) == 1
        expect marked
          == index.rows[other].all(row => recipes[recipe].any(each => index.rows[each].has(row)))
      }
    }
  }
}
