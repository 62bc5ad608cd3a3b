fn matches(pairs: [(Int, Int)]) -> List<Match> {
  pairs.map(((recipe, uses)) => Match { recipe: u32(recipe), uses: u32(uses) })
}

test "more uses come first, and then lower numbers" {
  var best = Shortlist.new(3, fewest_uses: 1)
  best.offer(matches([(2, 1), (7, 2), (9, 4)]))
  best.offer(matches([(1, 1), (5, 2), (8, 2)]))
  expect best.best_first() == matches([(9, 4), (5, 2), (7, 2)])
}

test "a recipe that's found twice takes one place, with its higher count" {
  var best = Shortlist.new(3, fewest_uses: 1)
  best.offer(matches([(2, 3), (7, 2)]))
  best.offer(matches([(2, 2), (7, 4)]))
  expect not best.is_full()
  expect best.best_first() == matches([(7, 4), (2, 3)])
}

test "once it's full, only an earlier recipe gets in by a tie" {
  var best = Shortlist.new(2, fewest_uses: 2)
  best.offer(matches([(5, 4)]))
  expect best.bar.uses_needed(each(0, 9)) == 2

  best.offer(matches([(8, 3)]))
  expect best.bar.uses_needed(7) == 3 and best.bar.uses_needed(8) == 4
}
