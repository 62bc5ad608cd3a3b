// Turns the signatures of a list's recipes on their side, to make rows of its marks.

part proofs/transposing

import ./blocks { BlockList, block_size }
import ./counters { Stride, stride }

pub const rows_per_word = 32

// The signatures of a stride of blocks, by lane and then by block.
type Square = [[u32; stride]; block_size]

// Whether a word has, for each lane of a block, a row's bit of that recipe's signature.
pub spec fn is_row_of(list: BlockList, signatures: [u32], row: Int, block: Int, word: u16) -> Bool {
  opaque

  0 <= block < list.lasts.size and every lane in 0..block_size {
    list.number(block, lane) < signatures.size
      and has_bit(word, lane) == has_bit(signatures[list.number(block, lane)], row)
  }
}

// The same, for a word's place among rows that lie end to end.
pub spec fn is_turned(list: BlockList, signatures: [u32], at: Int, word: u16) -> Bool {
  list.lasts.size > 0
    and is_row_of(list, signatures, at / list.lasts.size, at % list.lasts.size, word)
}

pub spec fn are_all_signed(list: BlockList, signatures: [u32]) -> Bool {
  every block in 0..list.lasts.size {
    every lane in 0..block_size { list.number(block, lane) < signatures.size }
  }
}

// Writes a list's marks for the first `rows` bits of the signatures, one row after another.
internal simd fn mark_list(list: BlockList, signatures: [u32], rows: Size, edit out: [u16]) {
  require rows <= rows_per_word, out.size == rows * list.lasts.size
  proved require are_all_signed(list, signatures)
  claim every at in 0..out.size { is_turned(list, signatures, at, out[at]) }

  block_count = list.lasts.size
  var square = [[u32(0); stride]; block_size]
  for first in 0..block_count by stride {
    invariant every at in 0..out.size {
      if block_at(at, block_count) < first { is_turned(list, signatures, at, out[at]) }
    }

    width = min(stride, block_count - first)
    gather(list, signatures, first, width, edit square)
    transpose(edit square)
    for row in 0..rows {
      invariant every at in 0..out.size {
        spec block = block_at(at, block_count)
        if block < first or block < first + width and row_at(at, block_count) < row {
          is_turned(list, signatures, at, out[at])
        }
      }

      bits = row_from(square, row)
      prove every k in 0..width { is_row_of(list, signatures, row, first + k, bits[k]) }
      start = row * block_count + first
      if width == stride {
        out[start..start + stride].copy_from(bits)
      } else {
        out[start..start + width].copy_from(bits[..width])
      }

      proof stretch_of_a_row(out.size, block_count, row, first, width)
    }

    prove every at in 0..out.size { row_at(at, block_count) < rows }
  }
}

// Fetches the signatures of `width` blocks.
inline fn gather(
  list: BlockList,
  signatures: [u32],
  first: Size,
  width: Size,
  edit square: Square,
) {
  require width <= stride, first + width <= list.lasts.size
  proved require are_all_signed(list, signatures)
  claim every k in 0..width {
    every lane in 0..block_size {
      signatures.get(list.number(first + k, lane)) == square[lane][k]
    }
  }

  for k in 0..width {
    segment = signatures[list.high_half(first + k)..]
    for lane in 0..block_size { square[lane][k] = segment[list.blocks[first + k][lane]] }
  }
}

// Once a square is transposed, each half of a word is a row.
inline fn row_from(square: Square, row: Size) -> Stride {
  require row < rows_per_word
  claim every k in 0..stride {
    every lane in 0..block_size {
      has_bit(result[k], lane)
        == has_bit(square[row % block_size][k], row / block_size * block_size + lane)
    }
  }

  (pair, shift) = (square[row % block_size], row / block_size * block_size)
  var bits = [u16(0); stride]
  for k in 0..stride { bits[k] = u16.wrap(pair[k] >> shift) }
  bits
}

// Each block's sixteen words are two squares of 16 by 16 bits, side by side. This flips them all
// about their diagonals, by swapping ever smaller corners.
inline fn transpose(edit square: Square) {
  claim every k in 0..stride { is_flipped(old square, square, k) }

  spec a = square
  swap_corners(edit square, 8, 0x00ff_00ff)
  spec b = square
  swap_corners(edit square, 4, 0x0f0f_0f0f)
  spec c = square
  swap_corners(edit square, 2, 0x3333_3333)
  spec d = square
  swap_corners(edit square, 1, 0x5555_5555)
  prove every k in 0..stride { is_flipped(a, square, k) } by {
    four_swaps_flip(a, b, c, d, square, k)
  }
}

inline fn swap_corners(edit square: Square, size: Int, low_bits: u32) {
  require 1 <= size <= 8
  proved require is_corner(size, low_bits)
  claim every k in 0..stride { is_swapped(old square, square, size, low_bits, k) }

  for upper in 0..block_size {
    invariant every lane in 0..block_size {
      every k in 0..stride {
        square[lane][k]
          == if lane - (lane & size) < upper {
            swapped(old square, size, low_bits, lane, k)
          } else {
            (old square)[lane][k]
          }
      }
    }

    prove every lane in 0..block_size {
      (lane - (lane & size) == upper)
        == ((upper & size) == 0 and (lane == upper or lane == upper + size))
    } by bits

    if (upper & size) != 0 { continue }

    lower = upper + size
    prove lower < block_size and (lower & size) == size by bits
    spec before = square
    for k in 0..stride {
      invariant every lane in 0..block_size {
        every each in 0..stride {
          square[lane][each]
            == if each < k and (lane == upper or lane == lower) {
              swapped(old square, size, low_bits, lane, each)
            } else {
              before[lane][each]
            }
        }
      }

      difference = ((square[upper][k] >> size) ^ square[lower][k]) & low_bits
      square[upper][k] ^= difference <<% size
      square[lower][k] ^= difference
    }
  }
}
