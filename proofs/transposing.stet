// The terms and lemmas that the proofs in transposing.stet use.

part of transposing

spec fn row_at(at: Int, size: Int) -> Int {
  opaque

  if size > 0 { at / size } else { 0 }
}

spec fn block_at(at: Int, size: Int) -> Int {
  opaque

  if size > 0 { at % size } else { 0 }
}

// The places of some blocks of one row are next to each other.
proof fn stretch_of_a_row(total: Int, size: Int, row: Int, first: Int, width: Int) {
  require 0 <= row, 0 <= first < first + width <= size

  spec start = row * size + first
  claim every at in 0..total {
    (start <= at < start + width)
      == (row_at(at, size) == row and first <= block_at(at, size) < first + width)
  }

  claim every at in start..start + width { at / size == row and at % size == first + at - start }
}

spec fn is_flipped(before: Square, after: Square, k: Int) -> Bool {
  require 0 <= k < stride

  every row in 0..rows_per_word {
    every lane in 0..block_size {
      has_bit(after[row % block_size][k], row / block_size * block_size + lane)
        == has_bit(before[lane][k], row)
    }
  }
}

// `low_bits` has the bits of the corners that stay in an upper word.
spec fn is_corner(size: Int, low_bits: u32) -> Bool {
  (size, low_bits) is (8, 0x00ff_00ff) | (4, 0x0f0f_0f0f) | (2, 0x3333_3333) | (1, 0x5555_5555)
}

// A word of a square, once the corners of some size are swapped.
spec fn swapped(square: Square, size: Int, low_bits: u32, lane: Int, k: Int) -> u32 {
  require is_corner(size, low_bits), 0 <= lane < block_size, 0 <= k < stride

  if (lane & size) == 0 {
    square[lane][k] ^ ((((square[lane][k] >> size) ^ square[lane + size][k]) & low_bits) <<% size)
  } else {
    square[lane][k] ^ (((square[lane - size][k] >> size) ^ square[lane][k]) & low_bits)
  }
}

spec fn is_swapped(before: Square, after: Square, size: Int, low_bits: u32, k: Int) -> Bool {
  require is_corner(size, low_bits), 0 <= k < stride

  every lane in 0..block_size { after[lane][k] == swapped(before, size, low_bits, lane, k) }
}

proof fn four_swaps_flip(a: Square, b: Square, c: Square, d: Square, e: Square, k: Int) {
  require 0 <= k < stride
  require is_swapped(a, b, 8, 0x00ff_00ff, k), is_swapped(b, c, 4, 0x0f0f_0f0f, k)
  require is_swapped(c, d, 2, 0x3333_3333, k), is_swapped(d, e, 1, 0x5555_5555, k)
  claim is_flipped(a, e, k)

  prove every row in 0..rows_per_word {
    every lane in 0..block_size {
      has_bit(e[row % block_size][k], row / block_size * block_size + lane)
        == has_bit(a[lane][k], row)
    }
  } by {
    spec (l1, r1) = (traded(lane, row, 8), traded(row, lane, 8))
    spec (l2, r2) = (traded(l1, r1, 4), traded(r1, l1, 4))
    spec (l3, r3) = (traded(l2, r2, 2), traded(r2, l2, 2))
    spec (l4, r4) = (traded(l3, r3, 1), traded(r3, l3, 1))
    a_bit_moves(a, b, 8, 0x00ff_00ff, k, lane, row)
    a_bit_moves(b, c, 4, 0x0f0f_0f0f, k, l1, r1)
    a_bit_moves(c, d, 2, 0x3333_3333, k, l2, r2)
    a_bit_moves(d, e, 1, 0x5555_5555, k, l3, r3)
    prove l4 == row % block_size and r4 == row / block_size * block_size + lane by bits
  }
}

// An index, with one of its bits taken from another.
spec fn traded(index: Int, other: Int, size: Int) -> Int { index - (index & size) + (other & size) }

// A swap of corners trades one bit of a bit's lane with the same bit of its place in the word.
proof fn a_bit_moves(
  before: Square,
  after: Square,
  size: Int,
  low_bits: u32,
  k: Int,
  lane: Int,
  bit: Int,
) {
  require is_corner(size, low_bits),
    0 <= k < stride,
    0 <= lane < block_size,
    0 <= bit < rows_per_word
  require is_swapped(before, after, size, low_bits, k)
  claim 0 <= traded(lane, bit, size) < block_size and 0 <= traded(bit, lane, size) < rows_per_word
  claim has_bit(after[traded(lane, bit, size)][k], traded(bit, lane, size))
    == has_bit(before[lane][k], bit)

  spec upper = lane - (lane & size)
  prove 0 <= upper
    and upper + size < block_size
    and (upper & size) == 0
    and ((upper + size) & size) == size by bits
  prove (lane & size) == 0 or (lane & size) == size by bits
  prove (bit & size) == 0 or (bit & size) == size by bits
  spec (x, y) = (before[upper][k], before[upper + size][k])
  corners_trade(x, y, size, low_bits, bit)
}

proof fn corners_trade(x: u32, y: u32, size: Int, low_bits: u32, bit: Int) {
  require is_corner(size, low_bits), 0 <= bit < rows_per_word

  spec difference = ((x >> size) ^ y) & low_bits
  claim if (bit & size) == 0 {
    has_bit(x ^ (difference <<% size), bit) == has_bit(x, bit)
      and has_bit(x ^ (difference <<% size), bit + size) == has_bit(y, bit)
  } else {
    has_bit(y ^ difference, bit - size) == has_bit(x, bit)
      and has_bit(y ^ difference, bit) == has_bit(y, bit)
  } by bits
}
