import random
import ./blocks { block_size }
import ./counters { stride }

fn index_of(lists: [List<u32>], recipe_count: Size) -> Index {
  var recipes = Map<Int, List<Ingredient>>()
  for ingredient, list in lists {
    for recipe in list { recipes.get_or_insert(Int(recipe), []).push(u32(ingredient)) }
  }

  Index.new(recipe_count, lists.size, (recipe, edit ingredients) => {
    if recipes.get(recipe) is some(its) { ingredients.extend(its) }
  })
}

// Counts every number of every list, and sorts them all.
fn plain_best_matches(lists: [List<u32>], limit: Size) -> List<Match> {
  var counts = Map<u32, Int>()
  for list in lists {
    for recipe in list { counts.increment(recipe) }
  }

  var all = counts.map((recipe, uses) => Match { recipe, uses: u32(uses) })
  all.sort_by(each => (-Int(each.uses), each.recipe))
  all.truncate(limit)
  all
}

// Returns each match as (recipe, uses), once it has agreed with the plain version. The lists are
// searched as staples, as rarer ingredients that share rows of marks, and as some of each.
fn ranked(lists: [List<u32>], limit: Size) -> List<(Int, Int)> {
  expected = plain_best_matches(lists, limit)
  recipe_count = 1 + Int(lists.filter_map(list => list.last()).max() else 0)
  for first in [0, staple_count - 2, staple_count] {
    leftovers = List.filled_by(lists.size, at => u32(first + at))

    // Without a long list at the end, short lists would each get a row to themselves.
    var all = List.filled(first, List<u32>()) + lists.list()
    all.push(List.filled_by(min(recipe_count, 300), recipe => u32(recipe)))
    index = index_of(all, recipe_count)
    expect best_matches(index, leftovers, limit) == expected

    // Lists as crowded as these are often tallied, and intersecting them has to work too.
    if limit > 0 and leftovers.size <= combinations.max_leftovers {
      expect best_by_intersecting(index, leftovers, limit) == expected
    }
  }

  expected.map(each => (Int(each.recipe), Int(each.uses)))
}

test "recipes in more lists come first, and then lower numbers" {
  expect ranked([[1, 4, 7, 9], [2, 4, 7], [4, 7, 9], [7]], 9)
    == [(7, 4), (4, 3), (9, 2), (1, 1), (2, 1)]
}

test "with no combination, the lowest numbers are offered alone" {
  expect ranked([[5, 6], [], [2, 8]], 3) == [(2, 1), (5, 1), (6, 1)]
  expect ranked([[5, 6]], 1) == [(5, 1)]
}

// Recipe 3 is found in three lists, with a higher count each time, and then again as a filler.
test "a recipe that's found in several lists and as a filler takes one place" {
  expect ranked([[3, 5], [3], [3, 6], [3]], each(3, 4, 99)) == [(3, 4), (5, 1), (6, 1)]
}

test "no lists, empty lists and a limit of 0 find nothing" {
  expect ranked([], 5) == []
  expect ranked([[], []], 5) == []
  expect ranked([[1], [1]], 0) == []
}

test "a later recipe gets in by using more, and not by a tie" {
  expect ranked([[1, 20_000], [1, 20_000], [30_000]], 1) == [(1, 2)]
  expect ranked([[1, 20_000], [1, 20_000], [20_000]], 1) == [(20_000, 3)]
}

test "a full stride of blocks loses nothing at its edges" {
  size = stride * block_size
  all = List.filled_by(size + 2, i => u32(i))
  edges = [0, size - 1, size].map(recipe => u32(recipe))
  expect ranked([all, all, edges], 4) == [(0, 3), (size - 1, 3), (size, 3), (1, 2)]
  expect ranked([edges, all, all], 4) == [(0, 3), (size - 1, 3), (size, 3), (1, 2)]
}

test "the last recipe is found" {
  top: u32 = 200_000
  expect ranked([[0, top - 1, top], [top]], 2) == [(Int(top), 2), (0, 1)]
}

// The lists are drawn from 300 numbers, which may be close together or far apart.
test "any lists and limit match the plain version" (seed: u64) {
  var rng = random.new(seed)
  gap = 1 + rng.below(330)
  numbers = List.filled_by(300, i => u32(i * gap))
  lists = List.filled_by(rng.below(9), _ => {
    one_in = 1 << rng.below(8)
    numbers.filter(_ => rng.below(one_in) == 0)
  })

  _ = ranked(lists, rng.below(1 << rng.below(10)))
}

test "any number of leftovers can be counted, by marks or by a tally" {
  count = combinations.max_leftovers + each(-1, 0, 1, 39)
  lists = List.filled_by(count, at => [u32(0), u32(1 + at % 3), u32(10 + at)].list())
  expect ranked(lists, each(1, 6))[0] == (0, count)
}

test "many leftovers that aren't staples are ranked the same way" (seed: u64) {
  var rng = random.new(seed)
  lists = List.filled_by(rng.between(fewest_tallied - 4, fewest_tallied + 4), _ => {
    List.filled_by(100, i => u32(i)).filter(_ => rng.below(8) == 0)
  })

  _ = ranked(lists, rng.below(40))
}

// Both ways give the same answers, so no other test would notice if nothing were ever intersected.
test "rare leftovers are intersected, unless long recipes have filled the marks up" {
  (recipe_size, is_tallied) = each((8, false), (60, true))
  var rng = random.new(1)
  recipes = List.filled_by(2000, _ => List.filled_by(recipe_size, _ => u32(rng.below(500))))
  index = Index.new(recipes.size, 500, (at, edit its) => its.extend(recipes[at]))
  leftovers = List.filled_by(each(8, 16), at => u32(staple_count + 25 * at))
  expect has_too_many_pairs(index, leftovers) == is_tallied
}
