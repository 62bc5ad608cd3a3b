import random

// Counts every number of every list, and sorts them all.
fn plain_best_matches(lists: [List<u32>], limit: Size) -> List<Match> {
  var counts = Map<u32, Int>()
  for list in lists {
    for recipe in list { counts.increment(recipe) }
  }

  var all = counts.map((recipe, uses) => Match { recipe, uses: u32(uses) })
  all.sort_by(each => (-Int(each.uses), each.recipe))
  all.truncate(limit)
  all
}

// Returns each match as (recipe, uses), once it has agreed with the plain version.
fn ranked(lists: [List<u32>], limit: Size) -> List<(Int, Int)> {
  var borrowed = List<[u32]>()
  for list in lists { borrowed.push(list[..]) }
  matches = best_matches(borrowed, limit)
  expect matches == plain_best_matches(lists, limit)
  matches.map(each => (Int(each.recipe), Int(each.uses)))
}

test "recipes in more lists come first, and then lower numbers" {
  expect ranked([[1, 4, 7, 9], [2, 4, 7], [4, 7, 9], [7]], 9)
    == [(7, 4), (4, 3), (9, 2), (1, 1), (2, 1)]
}

test "with no combination, the lowest numbers are offered alone" {
  expect ranked([[5, 6], [], [2, 8]], 3) == [(2, 1), (5, 1), (6, 1)]
  expect ranked([[5, 6]], 1) == [(5, 1)]
}

test "no lists, empty lists and a limit of 0 find nothing" {
  expect ranked([], 5) == []
  expect ranked([[], []], 5) == []
  expect ranked([[1], [1]], 0) == []
}

test "a recipe in a later window gets in by using more, and not by a tie" {
  expect ranked([[1, 20_000], [1, 20_000], [30_000]], 1) == [(1, 2)]
  expect ranked([[1, 20_000], [1, 20_000], [20_000]], 1) == [(20_000, 3)]
}

test "a full window loses nothing at its edges" {
  all = List.filled_by(window_size + 2, i => u32(i))
  edges: List<u32> = [0, window_size - 1, window_size]
  expect ranked([all, all, edges], 4) == [(0, 3), (window_size - 1, 3), (window_size, 3), (1, 2)]
}

test "the largest recipe number is found" {
  top = u32.max_value()
  expect ranked([[0, top - 1, top], [top]], 2) == [(Int(top), 2), (0, 1)]
}

// The lists are drawn from 300 numbers, which are spread over one window or up to a dozen.
test "any lists and limit match the plain version" (seed: u64) {
  var rng = random.new(seed)
  gap = 1 + rng.below(330)
  numbers = List.filled_by(300, i => u32(i * gap))
  lists = List.filled_by(rng.below(9), _ => {
    one_in = 1 << rng.below(8)
    numbers.filter(_ => rng.below(one_in) == 0)
  })

  _ = ranked(lists, rng.below(1 << rng.below(10)))
}
