// Finds the recipes that are in the most of some lists. Each list is rising, and has the numbers of
// the recipes that use one leftover.
//
// The search goes through the numbers a window at a time, and keeps the best matches so far. A
// later recipe loses a tie, so once there are enough matches, it has to be in more lists than the
// worst of them. The higher that bar gets, the fewer recipes are worth intersecting.

import ./blocks { block_size }
import ./intersection { intersect }

// A window's tally takes 32 KB, so it stays in the processor's fastest cache.
const window_size = 8192

// A recipe's number, and how many of the lists have it.
pub data Match { recipe: u32, uses: u32 }

// Returns the best `limit` of the recipes that are in any list. Those in more lists come first, and
// then those with lower numbers.
pub fn best_matches(lists: [[u32]], limit: Size) -> List<Match> {
  var best = best_combinations(lists, limit)
  if best.size < limit { best.append(first_singles(lists, best, limit)) }
  best.truncate(limit)
  best
}

// Returns the best `limit` of the recipes that are in two lists or more, in order.
fn best_combinations(lists: [[u32]], limit: Size) -> List<Match> {
  last = lists.filter_map(list => list.last()).max() else return []

  var best = List<Match>(), needed: Size = 2
  var unread = copy lists, tally = List.filled(window_size, u32(0))
  for window in 0..=last / window_size {
    if needed > lists.size { break }

    start = u32(window * window_size)
    parts = cut_window(edit unread, start)
    if parts.size < needed { continue }

    found = match_window(parts, start, needed, edit tally)
    if found.is_empty() { continue }

    best.append(found)
    if best.size >= limit {
      keep_best(edit best, limit)
      worst = best.last() else break
      needed = Int(worst.uses) + 1
    }
  }

  keep_best(edit best, limit)
  best
}

// Matches arrive in order of their numbers, and the sort is stable, so that order breaks ties.
fn keep_best(edit matches: List<Match>, limit: Size) {
  matches.sort_by_int(each => -Int(each.uses))
  matches.truncate(limit)
}

// Cuts the window that begins at `start` off the front of each list. Returns the parts that were
// cut off and aren't empty, shortest first.
fn cut_window(edit lists: List<[u32]>, start: u32) -> List<[u32]> {
  var parts = List<[u32]>()
  for at in 0..lists.size {
    list = lists[at]
    end = list.first_items(window_size).partition_point(recipe => recipe - start < window_size)
    if end > 0 { parts.push(list[..end]) }
    lists[at] = list[end..]
  }

  parts.sort_by_int(part => part.size)
  parts
}

// Returns the recipes that are in at least `needed` of a window's parts, in order of their numbers.
// `tally` is scratch space, with a count for each recipe of the window.
fn match_window(parts: [[u32]], start: u32, needed: Size, edit tally: [u32]) -> List<Match> {
  require 2 <= needed <= parts.size

  // The longest `needed - 1` parts aren't enough alone, so every match is in one of the others.
  short_count = parts.size - (needed - 1)
  tally.fill(0)
  for part in parts[..short_count] { add_to_tally(edit tally, start, part) }
  var candidates = if short_count == 1 { copy parts[0] } else { tallied_recipes(tally, start) }

  // After each intersection, drop the candidates that would fall short even if they were in all the
  // parts that remain.
  for done, part in parts[short_count..] {
    add_to_tally(edit tally, start, intersect(candidates, part))
    keep_tallied(edit candidates, tally, start, at_least: done + 2)
    if candidates.is_empty() { break }
  }

  candidates.map(recipe => Match { recipe, uses: tally[recipe - start] })
}

fn add_to_tally(edit tally: [u32], start: u32, recipes: [u32]) {
  for recipe in recipes { tally[recipe - start] += 1 }
}

// Returns the recipes whose tally isn't zero, in order.
simd fn tallied_recipes(tally: [u32], start: u32) -> List<u32> {
  require tally.size == window_size, start <= (1 << 32) - window_size

  var recipes = List.filled(window_size, u32(0)), count: Size = 0
  for at in 0..window_size by block_size {
    var numbers = [u32(0); block_size]
    for lane in 0..block_size { numbers[lane] = start + u32(at + lane) }

    tallied = blocks.nonzero_lanes(blocks.load(tally, at))
    blocks.store_lanes(numbers, tallied, edit recipes[count..count + block_size])
    count += tallied.count_ones()
  }

  recipes.truncate(count)
  recipes
}

// This is `retain` without its branch, which would be mispredicted about half of the time.
fn keep_tallied(edit recipes: List<u32>, tally: [u32], start: u32, at_least: Size) {
  var count = 0
  for at in 0..recipes.size {
    recipe = recipes[at]
    recipes[count] = recipe
    count += Int(tally[recipe - start] >= at_least)
  }

  recipes.truncate(count)
}

// Returns the lowest-numbered recipes that are in just one list, in order: enough of them to bring
// `combinations` up to `limit`, if there are that many. `combinations` has to have every recipe
// that's in more than one.
fn first_singles(lists: [[u32]], combinations: [Match], limit: Size) -> List<Match> {
  combined = Set.of(combinations.map(each => each.recipe))
  var singles = List<u32>()
  for list in lists {
    singles.append(list.first_items(limit).filter(recipe => not combined.has(recipe)))
  }

  singles.sort()
  singles.map(recipe => Match { recipe, uses: 1 })
}
