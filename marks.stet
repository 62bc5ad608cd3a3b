// Beside each list of recipes are its marks: rows of bits that say which more common ingredients
// each recipe may also have. A row has a u16 for each block of the list, with a bit for each lane.
// A search reads only its own leftovers' rows, and so rules out nearly all of a list unread.
//
// Ingredients are numbered from the most common. Each staple has a row to itself, so its marks are
// exact. The others are divided into bands, and each marks two of its band's rows, as in a Bloom
// filter. So their marks only say "maybe".

import masks
import random

pub const staple_count = 48
const band_count = 7
const band_size = 16
pub const rows_each = 2
pub const row_count = staple_count + band_count * band_size

// The rows that an ingredient marks. A staple's are all the same.
pub type Rows = [u8; rows_each]

// Where an ingredient's rows begin, among some list's marks.
pub type RowStarts = [Size; rows_each]

// `sift` takes this many blocks at once, which fill two AVX2 vectors or one of AVX-512. It may read
// that far past the end of a row.
pub const stride = 32

// A row is fetched this many blocks before it's read. A stride of it is one cache line.
const lookahead = 4 * stride

// `sift` counts in six bits.
const count_bits = 6
pub const max_sifted = (1 << count_bits) - 1

type Stride = [u16; stride]

// The lanes of a block that have enough marks.
pub data Marked { block: Size, lanes: u16 }

// Returns each ingredient's rows, given the size of its list. The bands get about as many marks
// each.
pub fn assign_rows(list_sizes: [Size]) -> List<Rows> {
  staples = min(staple_count, list_sizes.size)
  band_share = list_sizes[staples..].sum() / band_count + 1

  var assigned = List.filled_by(staples, staple => [u8(staple); rows_each])
  var rng = random.new(0), so_far = 0
  var order = [u8(0); band_size]
  for at in 0..band_size { order[at] = u8(at) }
  for size in list_sizes[staples..] {
    var rows = [u8(staple_count + so_far / band_share * band_size); rows_each]
    for at in 0..rows_each {
      order.swap(at, at + rng.below(band_size - at))
      rows[at] += order[at]
    }

    assigned.push(rows)
    so_far += size
  }

  assigned
}

// How many rows a list needs, to have those of every ingredient that's more common than its own.
pub fn rows_kept(own: Rows) -> Size {
  if own[0] < staple_count { return own[0] }

  staple_count + (own[0] - staple_count + 1).round_up(band_size)
}

// Starts fetching the fronts of an ingredient's rows. `sift` fetches the rest as it goes.
pub inline fn prefetch_fronts(marks: [u16], starts: RowStarts, block_count: Size) {
  for block in 0..min(block_count + stride - 1, lookahead) by stride {
    for start in starts { marks.prefetch(start + block) }
  }
}

// What a lane needs: to be marked for this many ingredients, which means in all of their rows. In
// the blocks before `lenient_until`, one fewer will do.
pub data Mesh { needed: Size, lenient_until: Size }

// Adds to `found` the blocks in `from..to` that have a lane that passes. It takes those lanes off
// `room`, stops once there's none left, and returns the first block that it hasn't dealt with.
pub simd fn sift(
  marks: [u16],
  row_starts: [RowStarts],
  from: Size,
  to: Size,
  mesh: Mesh,
  edit room: Int,
  edit found: List<Marked>,
) -> Size {
  require row_starts.size <= max_sifted, 1 <= mesh.needed <= max_sifted + 1

  // Every count starts this far below overflowing, so those that overflow have enough.
  var start = [u16(0); count_bits]
  for bit in 0..count_bits {
    start[bit] = if ((((1 << count_bits) - mesh.needed) >> bit) & 1) == 1 { 0xffff } else { 0 }
  }

  for first in from..to by stride {
    lenient = u16((mesh.lenient_until - first).clamp(0, stride))
    passed = passing_lanes(marks, row_starts, first, start, lenient)
    in_range = (u64(1) << min(to - first, stride)) - 1
    var blocks = u64(masks.bitmask_x32(k => passed[k] != 0)) & in_range
    while blocks != 0 {
      k = masks.first_set_bit(blocks)
      found.push(Marked { block: first + k, lanes: passed[k] })
      room -= passed[k].count_ones()
      if room <= 0 { return first + k + 1 }
      blocks = masks.clear_first_set_bit(blocks)
    }
  }

  to
}

// Counts the marks of 512 recipes at once, with a vector for each bit of their counts. Returns the
// lanes whose counts overflow, and in the first `lenient` blocks, those that are one short.
inline fn passing_lanes(
  marks: [u16],
  row_starts: [RowStarts],
  first: Size,
  start: [u16; count_bits],
  lenient: u16,
) -> Stride {
  var counts = [[u16(0); stride]; count_bits], overflowed = [u16(0); stride]
  for bit in 0..count_bits {
    for k in 0..stride { counts[bit][k] = start[bit] }
  }

  for starts in row_starts {
    var carry = [u16(0xffff); stride]
    for at in 0..rows_each {
      marks.prefetch(starts[at] + first + lookahead)
      row = marks[starts[at] + first..][..stride]
      for k in 0..stride { carry[k] &= row[k] }
    }

    for bit in 0..count_bits {
      for k in 0..stride {
        (counts[bit][k], carry[k]) = (counts[bit][k] ^ carry[k], counts[bit][k] & carry[k])
      }
    }

    for k in 0..stride { overflowed[k] |= carry[k] }
  }

  var one_short = [u16(0); stride]
  for k in 0..stride {
    one_short[k] = if u16(k) < lenient { 0xffff } else { 0 }
  }

  for bit in 0..count_bits {
    for k in 0..stride { one_short[k] &= counts[bit][k] }
  }

  for k in 0..stride { overflowed[k] |= one_short[k] }
  overflowed
}

// Returns a mask with a bit for each of the ingredients for which a lane is marked.
pub inline fn marked_for(
  marks: [u16],
  row_starts: [RowStarts],
  block: Size,
  lane: masks.Lane16,
) -> u64 {
  var ingredients: u64 = 0
  for starts in reverse row_starts {
    var lanes: u16 = 0xffff
    for at in 0..rows_each { lanes &= marks[starts[at] + block] }
    ingredients = (ingredients <<% 1) | u64((lanes >> lane) & 1)
  }

  ingredients
}
