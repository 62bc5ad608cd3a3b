import random

test "staples have rows to themselves, and the rest share the others in order" {
  rows = assign_rows(List.filled_by(1000, ingredient => 100_000 / (ingredient + 3)))
  expect rows.is_sorted() and rows.last() == row_count - 1
  for staple in 0..staple_count { expect rows.count(row => row == staple) == 1 }
  expect assign_rows([]) == [] and assign_rows([5, 1]) == [0, 1]
}

test "sifting finds just the lanes with enough marks" (seed: u64) {
  var rng = random.new(seed)
  block_count = rng.below(2 * stride + 2)
  row_starts: List<Size> = List.filled_by(1 + rng.below(max_rows_sifted), row => row * block_count)
  marks = List.filled_by(row_starts.size * block_count + stride, _ => u16(rng.below(1 << 16)))
  needed = rng.between(1, row_starts.size)

  var expected = List<Marked>()
  for block in 0..block_count {
    lanes =
      masks.bitmask_x16(lane => rows_marked(marks, row_starts, block, lane).count_ones() >= needed)
    if lanes != 0 { expected.push(Marked { block, lanes }) }
  }

  var found = List<Marked>(), at: Size = 0
  while at < block_count {
    at = sift(marks, row_starts, at, block_count, needed, enough: 1 + rng.below(300), edit found)
  }

  expect found == expected
}
