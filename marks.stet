// Beside each list of recipes are its marks: rows of bits that say which more common ingredients
// each recipe may also have. A row has a u16 for each block of the list, with a bit for each lane.
// A search of leftovers alone reads only their rows, and so passes over nearly all of a list
// unread. A search with a kitchen doesn't use the marks.
//
// Ingredients are numbered from the most common. Each staple has a row to itself, so its marks are
// exact. The others are divided into bands, and each marks two of its band's rows, as in a Bloom
// filter. So their marks only say "maybe".

import masks
import random
import ./bounds { in_memory }
import ./counters { Planes, Stride, bit_of, count_at, stride, value_in }

pub const staple_count = 48
const band_count = 7
const band_size = 16
pub const rows_each = 2
pub const row_count = staple_count + band_count * band_size

// The rows that an ingredient marks. A staple's are all the same.
pub type Rows = [u8; rows_each]

// Where an ingredient's rows begin, among some list's marks.
pub type RowStarts = [Size; rows_each]

// A row is fetched this many blocks before it's read. A stride of it is one cache line.
const lookahead = 4 * stride

// `sift` can count the marks for this many ingredients.
pub const max_sifted = counters.max_count

// The lanes of a block that have enough marks.
pub data Marked { block: Size, lanes: u16 }

pub spec fn is_among(rows: Rows, row: Int) -> Bool {
  any at in 0..rows_each { rows[at] == row }
}

// A staple has a row to itself, and every list keeps the rows of the ingredients before it.
pub spec fn are_assigned(all: [Rows]) -> Bool {
  every ingredient, rows in all {
    every at in 0..rows_each {
      (if ingredient < staple_count { rows[at] == ingredient } else { rows[at] >= staple_count })
        and every later in ingredient + 1..all.size { rows[at] < rows_kept(all[later]) }
    }
  }
}

// A lane is marked for an ingredient if its bit is set in all of that ingredient's rows.
pub spec fn is_marked(marks: [u16], starts: RowStarts, block: Int, lane: Int) -> Bool {
  every at in 0..rows_each {
    0 <= starts[at] + block < marks.size and has_bit(marks[starts[at] + block], lane)
  }
}

// Each of the rows can be read for this many blocks.
pub spec fn have_room(marks: [u16], row_starts: [RowStarts], block_count: Int) -> Bool {
  every starts in row_starts {
    every at in 0..rows_each { starts[at] + block_count <= marks.size }
  }
}

pub spec fn mark_count(marks: [u16], row_starts: [RowStarts], block: Int, lane: Int) -> Int {
  row_starts.count(starts => is_marked(marks, starts, block, lane))
}

// Returns each ingredient's rows, given the size of its list. The bands get about as many marks
// each.
pub fn assign_rows(list_sizes: [Size]) -> List<Rows> {
  claim result.size == list_sizes.size and are_assigned(result)

  staples = min(staple_count, list_sizes.size)
  band_share = total_of(list_sizes[staples..]) / band_count + 1

  var assigned = List.filled_by(staples, staple => [u8(staple); rows_each])
  var rng = random.new(0), so_far = 0
  var order = [u8(0); band_size]
  for at in 0..band_size { order[at] = u8(at) }
  for done, size in list_sizes[staples..] {
    invariant so_far == list_sizes[staples..][..done].sum()
      and every each in order { each < band_size }
    invariant assigned.size == staples + done and are_assigned(assigned)
    invariant every rows in assigned {
      every at in 0..rows_each {
        rows[at] < staple_count + (so_far / band_share + 1) * band_size
      }
    }

    band = so_far / band_share
    rows = draw_rows(u8(staple_count + band * band_size), edit order, edit rng)
    prove rows_kept(rows) == staple_count + (band + 1) * band_size
    assigned.push(rows)
    so_far += size
  }

  assigned
}

fn total_of(sizes: [Size]) -> Size {
  claim result == sizes.sum()

  var total: Size = 0
  for size in sizes { total = in_memory(total + size) }
  total
}

// Returns different rows of the band that begins at `first`, by shuffling the front of `order`.
inline fn draw_rows(first: u8, edit order: [u8; band_size], edit rng: random.Rng) -> Rows {
  proved require every each in order { each < band_size }
  claim every each in order { each < band_size }
  claim every at in 0..rows_each { first <= result[at] < first + band_size }

  var rows = [first; rows_each]
  for at in 0..rows_each {
    order.swap(at, at + rng.below(band_size - at))
    rows[at] += order[at]
  }

  rows
}

// How many rows a list needs, to have those of every ingredient that's more common than its own.
pub fn rows_kept(own: Rows) -> Size {
  claim result <= 256 + band_size

  if own[0] < staple_count { return own[0] }

  staple_count + (own[0] - staple_count + 1).round_up(band_size)
}

// Starts fetching the fronts of an ingredient's rows. `sift` fetches the rest as it goes.
pub inline fn prefetch_fronts(marks: [u16], starts: RowStarts, block_count: Size) {
  for block in 0..min(block_count + stride - 1, lookahead) by stride {
    for start in starts { marks.prefetch(start + block) }
  }
}

// What a lane needs: to be marked for this many ingredients, which means in all of their rows. In
// the blocks before `lenient_until`, one fewer will do.
pub data Mesh { needed: Size, lenient_until: Size }

pub spec fn passes(
  marks: [u16],
  row_starts: [RowStarts],
  mesh: Mesh,
  block: Int,
  lane: Int,
) -> Bool {
  opaque

  mark_count(marks, row_starts, block, lane) >= mesh.needed - Int(block < mesh.lenient_until)
}

// `found` has the blocks of `from..to` in rising order, and leaves out no lane that passes.
pub spec fn is_sifted(
  found: [Marked],
  marks: [u16],
  row_starts: [RowStarts],
  mesh: Mesh,
  from: Int,
  to: Int,
) -> Bool {
  (every at, each in found {
    from <= each.block < to and every earlier in 0..at { found[earlier].block < each.block }
  })
    and every block in from..to {
      every lane in 0..16 {
        if passes(marks, row_starts, mesh, block, lane) {
          any each in found { each.block == block and has_bit(each.lanes, lane) }
        }
      }
    }
}

// Adds to `found` the blocks in `from..to` that have a lane that passes. It takes those lanes off
// `room`, stops once there's none left, and returns the first block that it hasn't dealt with. It
// may read a stride past the end of a row.
internal simd fn sift(
  marks: [u16],
  row_starts: [RowStarts],
  from: Size,
  to: Size,
  mesh: Mesh,
  edit room: Int,
  edit found: List<Marked>,
) -> Size {
  require row_starts.size <= max_sifted, 1 <= mesh.needed <= max_sifted + 1, from < to
  proved require room > 0 and have_room(marks, row_starts, to + stride)
  claim never panics
  claim terminates
  claim from < result <= to and (room <= 0 or result == to)
  claim (old found).is_prefix_of(found)
  claim is_sifted(found[old found.size..], marks, row_starts, mesh, from, result)

  // Every count starts this far below overflowing, so those that overflow have enough.
  start = counters.planes_of(max_sifted + 1 - mesh.needed)
  for first in from..to by stride {
    lenient = u16((mesh.lenient_until - first).clamp(0, stride))
    passed = passing_lanes(marks, row_starts, first, start, lenient)
    prove every block in first..first + stride {
      every lane in 0..16 {
        passes(marks, row_starts, mesh, block, lane) == has_bit(passed[block - first], lane)
      }
    }

    var blocks = blocks_with_lanes(passed, to - first)
    spec var next = first
    while blocks != 0 {
      invariant room > 0
        and first <= next <= min(first + stride, to)
        and (old found).is_prefix_of(found)
      invariant is_sifted(found[old found.size..], marks, row_starts, mesh, from, next)
      invariant every k in 0..64 {
        has_bit(blocks, k) == (next <= first + k < min(first + stride, to) and passed[k] != 0)
      }

      k = masks.first_set_bit(blocks)
      prove every block in next..first + k { passed[block - first] == 0 }
      found.push(Marked { block: first + k, lanes: passed[k] })
      spec next = first + k + 1
      prove is_sifted(found[old found.size..], marks, row_starts, mesh, from, next)
      room -= passed[k].count_ones()
      if room <= 0 { return first + k + 1 }
      blocks = masks.clear_first_set_bit(blocks)
    }

    prove every block in next..min(first + stride, to) { passed[block - first] == 0 }
  }

  to
}

// Returns a mask with a bit for each of the first `count` blocks that has any lane.
inline fn blocks_with_lanes(lanes: Stride, count: Size) -> u64 {
  claim every k in 0..64 {
    has_bit(result, k) == (k < min(count, stride) and lanes[k] != 0)
  }

  u64(masks.bitmask_x32(k => lanes[k] != 0)) & ((u64(1) << min(count, stride)) - 1)
}

// Counts the marks of a stride of blocks. Returns the lanes whose counts overflow, and in the first
// `lenient` blocks, those that are one short.
inline fn passing_lanes(
  marks: [u16],
  row_starts: [RowStarts],
  first: Size,
  start: Planes,
  lenient: u16,
) -> Stride {
  proved require have_room(marks, row_starts, first + stride)
  claim never panics
  claim every k in 0..stride {
    every lane in 0..16 {
      has_bit(result[k], lane)
        == (value_in(start, lane)
            + mark_count(marks, row_starts, first + k, lane)
            + Int(k < lenient)
          > max_sifted)
    }
  }

  var counts = counters.starting_counts(start), overflowed = [u16(0); stride]
  for done, starts in row_starts {
    invariant every k in 0..stride {
      every lane in 0..16 {
        spec total = value_in(start, lane) + mark_count(marks, row_starts[..done], first + k, lane)
        if has_bit(overflowed[k], lane) {
          total > max_sifted
        } else {
          total == count_at(counts, k, lane)
        }
      }
    }

    var carry = marked_lanes(marks, starts, first)
    counters.add_one(edit counts, edit carry)
    counters.include(edit overflowed, carry)
  }

  counters.include(edit overflowed, counters.one_short(counts, lenient))
  overflowed
}

inline fn marked_lanes(marks: [u16], starts: RowStarts, first: Size) -> Stride {
  claim every k in 0..stride {
    every lane in 0..16 {
      has_bit(result[k], lane) == is_marked(marks, starts, first + k, lane)
    }
  }

  var lanes = [u16(0xffff); stride]
  for at in 0..rows_each {
    marks.prefetch(starts[at] + first + lookahead)
    counters.keep_common(edit lanes, marks[starts[at] + first..][..stride])
  }

  lanes
}

// Returns a mask with a bit for each of the ingredients for which a lane is marked.
internal inline fn marked_for(
  marks: [u16],
  row_starts: [RowStarts],
  block: Size,
  lane: masks.Lane16,
) -> u64 {
  require row_starts.size <= max_sifted
  proved require have_room(marks, row_starts, block + 1)
  claim never panics
  claim every at, starts in row_starts {
    has_bit(result, at) == is_marked(marks, starts, block, lane)
  }

  claim result.count_ones() == mark_count(marks, row_starts, block, lane)

  var ingredients: u64 = 0
  for left, starts in reverse row_starts {
    invariant every k in 0..64 {
      has_bit(ingredients, k)
        == (left + k < row_starts.size and is_marked(marks, row_starts[left + k], block, lane))
    }

    invariant ingredients.count_ones() == mark_count(marks, row_starts[left..], block, lane)

    var lanes: u16 = 0xffff
    for at in 0..rows_each { lanes &= marks[starts[at] + block] }
    prove has_bit(lanes, lane) == is_marked(marks, starts, block, lane)
    ingredients = shift_in(ingredients, lanes, lane)
  }

  ingredients
}

// Moves a mask's bits up a place, and puts a lane's bit below them.
inline fn shift_in(mask: u64, lanes: u16, lane: masks.Lane16) -> u64 {
  claim every k in 0..64 {
    has_bit(result, k) == if k == 0 { has_bit(lanes, lane) } else { has_bit(mask, k - 1) }
  }

  claim if not has_bit(mask, 63) {
    result.count_ones() == mask.count_ones() + bit_of(lanes, lane)
  }

  (mask <<% 1) | u64((lanes >> lane) & 1)
}
