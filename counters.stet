// Counts something for 512 recipes at once, with a vector for each bit of their counts.

// This many blocks are counted at once, which fill two AVX2 vectors or one of AVX-512.
pub const stride = 32

const count_bits = 6
pub const max_count = (1 << count_bits) - 1

// A bit for each lane of a stride of blocks.
pub type Stride = [u16; stride]

// Sixteen counts, with a word for each of their bits.
pub type Planes = [u16; count_bits]

// The counts of a stride of blocks.
pub type Counts = [Stride; count_bits]

pub spec fn bit_of(word: u16, lane: Int) -> Int { Int(has_bit(word, lane)) }

pub spec fn value_in(planes: Planes, lane: Int) -> Int {
  bit_of(planes[0], lane)
    + 2 * bit_of(planes[1], lane)
    + 4 * bit_of(planes[2], lane)
    + 8 * bit_of(planes[3], lane)
    + 16 * bit_of(planes[4], lane)
    + 32 * bit_of(planes[5], lane)
}

spec fn planes_at(counts: Counts, k: Int) -> Planes {
  require 0 <= k < stride

  [counts[0][k], counts[1][k], counts[2][k], counts[3][k], counts[4][k], counts[5][k]]
}

pub spec fn count_at(counts: Counts, k: Int, lane: Int) -> Int {
  opaque

  require 0 <= k < stride
  claim 0 <= result <= max_count

  value_in(planes_at(counts, k), lane)
}

pub inline fn planes_of(count: Size) -> Planes {
  require count <= max_count
  claim every lane in 0..16 { value_in(result, lane) == count }

  var planes = [u16(0); count_bits]
  for bit in 0..count_bits {
    planes[bit] = if ((count >> bit) & 1) == 1 { 0xffff } else { 0 }
  }

  planes
}

pub inline fn starting_counts(start: Planes) -> Counts {
  claim every k in 0..stride {
    every lane in 0..16 { count_at(result, k, lane) == value_in(start, lane) }
  }

  var counts = [[u16(0); stride]; count_bits]
  for bit in 0..count_bits {
    for k in 0..stride { counts[bit][k] = start[bit] }
  }

  counts
}

// Adds one to the counts of the lanes in `carry`, and leaves there those that overflow.
pub inline fn add_one(edit counts: Counts, edit carry: Stride) {
  claim every k in 0..stride {
    every lane in 0..16 {
      count_at(counts, k, lane) + (max_count + 1) * bit_of(carry[k], lane)
        == count_at(old counts, k, lane) + bit_of((old carry)[k], lane)
    }
  }

  for bit in 0..count_bits {
    invariant every k in 0..stride {
      every lane in 0..16 {
        count_at(counts, k, lane) + (if has_bit(carry[k], lane) { 1 << bit } else { 0 })
          == count_at(old counts, k, lane) + bit_of((old carry)[k], lane)
      }
    }

    spec before = counts
    spec carried = carry
    half_add(edit counts[bit], edit carry)
    prove every k in 0..stride {
      every lane in 0..16 {
        count_at(counts, k, lane) + (if has_bit(carry[k], lane) { 1 << (bit + 1) } else { 0 })
          == count_at(before, k, lane) + (if has_bit(carried[k], lane) { 1 << bit } else { 0 })
      }
    } by {
      one_plane_changes(before, counts, bit, k)
    }
  }
}

inline fn half_add(edit plane: Stride, edit carry: Stride) {
  claim every k in 0..stride {
    every lane in 0..16 {
      bit_of(plane[k], lane) + 2 * bit_of(carry[k], lane)
        == bit_of((old plane)[k], lane) + bit_of((old carry)[k], lane)
    }
  }

  for k in 0..stride {
    (plane[k], carry[k]) = (plane[k] ^ carry[k], plane[k] & carry[k])
  }
}

// Returns the lanes of the first `block_count` blocks whose counts are about to overflow.
pub inline fn one_short(counts: Counts, block_count: u16) -> Stride {
  claim every k in 0..stride {
    every lane in 0..16 {
      has_bit(result[k], lane) == (k < block_count and count_at(counts, k, lane) == max_count)
    }
  }

  var lanes = [u16(0); stride]
  for k in 0..stride {
    lanes[k] = if u16(k) < block_count { 0xffff } else { 0 }
  }

  for bit in 0..count_bits { keep_common(edit lanes, counts[bit]) }
  lanes
}

pub inline fn keep_common(edit lanes: Stride, others: [u16]) {
  require others.size == stride
  claim every k in 0..stride { lanes[k] == (old lanes)[k] & others[k] }

  for k in 0..stride { lanes[k] &= others[k] }
}

pub inline fn include(edit lanes: Stride, more: Stride) {
  claim every k in 0..stride {
    every lane in 0..16 {
      has_bit(lanes[k], lane) == (has_bit((old lanes)[k], lane) or has_bit(more[k], lane))
    }
  }

  for k in 0..stride { lanes[k] |= more[k] }
}

proof fn one_plane_changes(before: Counts, after: Counts, bit: Int, k: Int) {
  require 0 <= bit < count_bits, 0 <= k < stride
  require every other in 0..count_bits { other == bit or after[other][k] == before[other][k] }
  claim every lane in 0..16 {
    count_at(after, k, lane) + (if has_bit(before[bit][k], lane) { 1 << bit } else { 0 })
      == count_at(before, k, lane) + (if has_bit(after[bit][k], lane) { 1 << bit } else { 0 })
  }
}
