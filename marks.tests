import random

test "staples have rows to themselves, and a list keeps the rows of all that come before it" {
  assigned = assign_rows(List.filled_by(1000, ingredient => 100_000 / (ingredient + 3)))
  for staple in 0..staple_count { expect assigned.count(rows => rows.has(u8(staple))) == 1 }

  var highest = -1
  for rows in assigned {
    expect highest < rows_kept(rows) <= row_count
    for row in rows { highest = max(highest, row) }
  }

  expect highest == row_count - 1
  expect assign_rows([]) == [] and assign_rows([5, 1]) == [[0; rows_each], [1; rows_each]]
}

test "sifting finds just the lanes with enough marks" (seed: u64) {
  var rng = random.new(seed)
  block_count = rng.below(2 * stride + 2)
  marks = List.filled_by(row_count * block_count + stride, _ => u16(rng.below(1 << 16)))
  row_starts = List.filled_by(1 + rng.below(max_sifted), _ => {
    var starts: RowStarts = [rng.below(row_count) * block_count; rows_each]
    if rng.chance(0.5) { starts[1] = rng.below(row_count) * block_count }
    starts
  })

  mesh = Mesh {
    needed: rng.between(1, row_starts.size + 1),
    lenient_until: rng.below(block_count + 2),
  }

  var expected = List<Marked>()
  for block in 0..block_count {
    needed = mesh.needed - Int(block < mesh.lenient_until)
    lanes =
      masks.bitmask_x16(lane => marked_for(marks, row_starts, block, lane).count_ones() >= needed)
    if lanes != 0 { expected.push(Marked { block, lanes }) }
  }

  var found = List<Marked>(), at: Size = 0
  while at < block_count {
    var room = 1 + rng.below(300)
    at = sift(marks, row_starts, at, block_count, mesh, edit room, edit found)
  }

  expect found == expected
}
