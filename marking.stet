// Makes the marks that marks.stet describes.
//
// They're made a word of 32 rows at a time. A recipe's signature has a bit for each of those rows
// that any of its ingredients marks. A list's marks are then its recipes' signatures, turned on
// their side.

import parallel
import ./blocks { BlockList, block_size, segment_size }
import ./counters { stride }
import ./lists { Lists }
import ./marks { Rows }

const rows_per_word = 32

// The signatures of a stride of blocks, by lane and then by block.
type Square = [[u32; stride]; block_size]

// A core takes about this many blocks at a time.
const blocks_per_job = 4096

// Returns where each list's marks start, and all of the marks. `rows` has each ingredient's.
pub fn mark_all(lists: Lists, rows: [Rows], recipe_count: Size) -> (List<Size>, List<u16>) {
  var starts: List<Size> = [0], first_lists = [0].list(), job_blocks = 0
  for ingredient, own in rows {
    block_count = lists.block_count(u32(ingredient))
    starts.push(starts[ingredient] + marks.rows_kept(own) * block_count)
    job_blocks += block_count
    if job_blocks >= blocks_per_job or ingredient + 1 == rows.size {
      first_lists.push(ingredient + 1)
      job_blocks = 0
    }
  }

  total = starts[rows.size]
  bounds = first_lists.map(first => Int(starts[first]))
  most_rows = rows.last().map(own => marks.rows_kept(own)) else 0
  var all = List.filled(total + stride, u16(0)), signatures = List.filled(recipe_count, u32(0))
  for first_row in 0..most_rows by rows_per_word {
    sign_recipes(lists, rows, first_row, edit signatures)
    parallel.parts(edit all[..total], bounds, (job, edit part) => {
      for at in first_lists[job]..first_lists[job + 1] {
        row_count = min(rows_per_word, marks.rows_kept(rows[at]) - first_row)
        if row_count <= 0 { continue }

        list = lists.of(u32(at))
        start = starts[at] - bounds[job] + first_row * list.lasts.size
        mark_list(
          list,
          signatures,
          row_count,
          edit part[start..start + row_count * list.lasts.size],
        )
      }
    })
  }

  (starts, all)
}

// Sets each recipe's signature, for the word of rows that begins at `first_row`.
fn sign_recipes(lists: Lists, rows: [Rows], first_row: Size, edit signatures: [u32]) {
  signatures.parallel_chunks(segment_size, (first, edit segment) => {
    segment.fill(0)
    for ingredient, own in rows {
      var bits: u32 = 0
      for row in own {
        if 0 <= row - first_row < rows_per_word { bits |= u32(1) << (row - first_row) }
      }

      if bits == 0 { continue }

      list = lists.of(u32(ingredient))
      for block in list.seek(0, u32(first))..list.lasts.size {
        if list.high_half(block) != first { break }
        for low in list.blocks[block] { segment[low] |= bits }
      }
    }
  })
}

// Writes a list's marks for the first `rows` bits of the signatures, one row after another.
simd fn mark_list(list: BlockList, signatures: [u32], rows: Size, edit out: [u16]) {
  require rows <= rows_per_word, out.size == rows * list.lasts.size

  block_count = list.lasts.size
  var square = [[u32(0); stride]; block_size]
  for first in 0..block_count by stride {
    width = min(stride, block_count - first)
    for k in 0..width {
      segment = signatures[list.high_half(first + k)..]
      for lane in 0..block_size { square[lane][k] = segment[list.blocks[first + k][lane]] }
    }

    transpose(edit square)
    for row in 0..rows {
      (pair, shift) = (square[row % block_size], row & block_size)
      var bits = [u16(0); stride]
      for k in 0..stride { bits[k] = u16.wrap(pair[k] >> shift) }

      at = row * block_count + first
      if width == stride {
        out[at..at + stride].copy_from(bits)
      } else {
        out[at..at + width].copy_from(bits[..width])
      }
    }
  }
}

// Each block's sixteen words are two squares of 16 by 16 bits, side by side. This flips them all
// about their diagonals, by swapping ever smaller corners.
inline fn transpose(edit square: Square) {
  swap_corners(edit square, 8, 0x00ff_00ff)
  swap_corners(edit square, 4, 0x0f0f_0f0f)
  swap_corners(edit square, 2, 0x3333_3333)
  swap_corners(edit square, 1, 0x5555_5555)
}

inline fn swap_corners(edit square: Square, size: Int, low_bits: u32) {
  require 1 <= size <= 8

  for upper in 0..block_size {
    if (upper & size) != 0 { continue }

    lower = upper + size
    for k in 0..stride {
      difference = ((square[upper][k] >> size) ^ square[lower][k]) & low_bits
      square[upper][k] ^= difference <<% size
      square[lower][k] ^= difference
    }
  }
}
