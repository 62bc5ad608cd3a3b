// Beside each list of recipes are its marks: rows of bits that say which more common ingredients
// each recipe may also have. A row has a u16 for each block of the list, with a bit for each lane.
// A search reads only its own leftovers' rows, and so rules out nearly all of a list unread.
//
// Ingredients are numbered from the most common. Each staple has a row to itself, so its marks are
// exact. The others share rows, so their marks only say "maybe".

import masks

pub const staple_count = 32
pub const row_count = 96

// `sift` takes this many blocks at once, which fill an AVX2 vector. It may read that far past the
// end of a row.
pub const stride = 16

// `sift` counts in six bits.
const count_bits = 6
pub const max_rows_sifted = (1 << count_bits) - 1

type Stride = [u16; stride]

// The lanes of a block that have enough marks.
pub data Marked { block: Size, lanes: u16 }

// Returns each ingredient's row, given the size of its list. Rows never fall as the ingredients
// go on, so a list needs none after its own. The shared rows get about as many marks each.
pub fn assign_rows(list_sizes: [Size]) -> List<u8> {
  shared_total = list_sizes[min(staple_count, list_sizes.size)..].sum()
  share = shared_total / (row_count - staple_count) + 1

  var rows = List<u8>(), so_far = 0
  for ingredient, count in list_sizes {
    if ingredient < staple_count {
      rows.push(u8(ingredient))
    } else {
      rows.push(u8(staple_count + so_far / share))
      so_far += count
    }
  }

  rows
}

// Adds to `found` the blocks in `from..to` that have a lane with at least `needed` marks, in the
// rows that begin at `row_starts`. It stops once it has found `enough` lanes, and returns the first
// block that it hasn't dealt with.
pub simd fn sift(
  marks: [u16],
  row_starts: [Size],
  from: Size,
  to: Size,
  needed: Size,
  enough: Size,
  edit found: List<Marked>,
) -> Size {
  require 1 <= needed <= row_starts.size <= max_rows_sifted

  // Every count starts this far below overflowing, so those that overflow have enough.
  var start = [u16(0); count_bits]
  for bit in 0..count_bits {
    start[bit] = if ((((1 << count_bits) - needed) >> bit) & 1) == 1 { 0xffff } else { 0 }
  }

  var lane_count: Size = 0
  for first in from..to by stride {
    passed = overflows(marks, row_starts, first, start)
    var blocks = u64(masks.bitmask_x16(k => passed[k] != 0))
    while blocks != 0 {
      k = masks.first_set_bit(blocks)
      if first + k >= to { break }

      found.push(Marked { block: first + k, lanes: passed[k] })
      lane_count += passed[k].count_ones()
      if lane_count >= enough { return first + k + 1 }
      blocks = masks.clear_first_set_bit(blocks)
    }
  }

  to
}

// Counts the marks of 256 recipes at once, with a vector for each bit of their counts, and returns
// the lanes whose counts overflow.
inline fn overflows(
  marks: [u16],
  row_starts: [Size],
  first: Size,
  start: [u16; count_bits],
) -> Stride {
  var counts = [[u16(0); stride]; count_bits], overflowed = [u16(0); stride]
  for bit in 0..count_bits {
    for k in 0..stride { counts[bit][k] = start[bit] }
  }

  for row_start in row_starts {
    marks.prefetch(row_start + first + 8 * stride)
    row = marks[row_start + first..][..stride]
    var carry = [u16(0); stride]
    for k in 0..stride { carry[k] = row[k] }
    for bit in 0..count_bits {
      for k in 0..stride {
        (counts[bit][k], carry[k]) = (counts[bit][k] ^ carry[k], counts[bit][k] & carry[k])
      }
    }

    for k in 0..stride { overflowed[k] |= carry[k] }
  }

  overflowed
}

// Returns a mask with a bit for each of the rows in which a lane is marked.
pub inline fn rows_marked(
  marks: [u16],
  row_starts: [Size],
  block: Size,
  lane: masks.Lane16,
) -> u64 {
  var rows: u64 = 0
  for row_start in reverse row_starts {
    rows = (rows <<% 1) | u64((marks[row_start + block] >> lane) & 1)
  }

  rows
}
