// Intersects lists of numbers a block at a time, with vector instructions.
//
// Every list here is rising: sorted, with no number twice. That isn't checked, since the check
// would cost about as much as the intersection.

import ./blocks { Block, block_size }

// A long list is stepped through this many numbers at a time, when the other list is far shorter.
const stride = 32

// Measured: once one list is this many times longer, skipping through it beats comparing blocks.
const lopsided_ratio = 64

// Returns the numbers that are in both of two rising lists, in rising order.
pub fn intersect(a: [u32], b: [u32]) -> List<u32> {
  tested claim if is_rising(a) and is_rising(b) { result == plain_merge(a, b) }

  // A whole block is stored even if only some of its lanes matched, so there's one to spare.
  var common = List.filled(min(a.size, b.size) + block_size, u32(0))
  count = if min(a.size, b.size) < max(a.size, b.size) / lopsided_ratio {
    look_up_each(a, b, edit common)
  } else {
    compare_blocks(a, b, edit common)
  }

  common.truncate(count)
  common
}

// The slow and obvious version, which `intersect` is tested against.
fn plain_merge(a: [u32], b: [u32]) -> List<u32> {
  var common = List<u32>(), i = 0, j = 0
  while i < a.size and j < b.size {
    if a[i] < b[j] {
      i += 1
    } else if a[i] > b[j] {
      j += 1
    } else {
      common.push(a[i])
      i += 1
      j += 1
    }
  }

  common
}

spec fn is_rising(numbers: [u32]) -> Bool {
  every i in 1..numbers.size { numbers[i - 1] < numbers[i] }
}

// Merges the lists by blocks. Writes the common numbers to the start of `out`, and returns how many
// there are. No branch in the loop depends on the numbers, so none is mispredicted.
simd fn compare_blocks(a: [u32], b: [u32], edit out: [u32]) -> Size {
  var a_at: Size = 0, b_at: Size = 0, count: Size = 0
  while a_at + block_size <= a.size and b_at + block_size <= b.size {
    a_block = blocks.load(a, a_at)
    matched = matching_lanes(a_block, b, b_at)
    blocks.store_lanes(a_block, matched, edit out[count..count + block_size])
    count += matched.count_ones()

    // The block that ends first can't match anything further on. On a tie, neither can.
    a_last = a[a_at + block_size - 1]
    b_last = b[b_at + block_size - 1]
    a_at += block_size * Int(a_last <= b_last)
    b_at += block_size * Int(b_last <= a_last)
  }

  // One list now has less than a block left.
  count + look_up_each(a[a_at..], b[b_at..], edit out[count..])
}

// Compares a block with the one at `others[at]`, all against all. Returns a mask with a bit for
// each lane of `block` that's in both.
inline fn matching_lanes(block: Block, others: [u32], at: Size) -> u8 {
  require at + block_size <= others.size

  var hits = [u32(0); block_size]
  for offset in 0..block_size {
    other = others[at + offset]
    for lane in 0..block_size {
      hits[lane] |= if block[lane] == other { 0xffff_ffff } else { 0 }
    }
  }

  blocks.nonzero_lanes(hits)
}

// Looks for each number of the shorter list in the one stride of the longer list that could hold
// it. Writes the common numbers to the start of `out`, and returns how many there are.
simd fn look_up_each(a: [u32], b: [u32], edit out: [u32]) -> Size {
  short = if a.size <= b.size { a } else { b }
  long = if a.size <= b.size { b } else { a }

  var at: Size = 0, count: Size = 0
  for number in short {
    while at + stride <= long.size and long[at + stride - 1] < number { at += stride }
    is_common = if at + stride <= long.size {
      stride_has(long, at, number)
    } else {
      long[at..].has(number)
    }

    // The number is always stored, and is only kept if the count moves past it.
    out[count] = number
    count += Int(is_common)
  }

  count
}

inline fn stride_has(numbers: [u32], at: Size, wanted: u32) -> Bool {
  require at + stride <= numbers.size

  var hits: u32 = 0
  for lane in 0..stride {
    hits |= if numbers[at + lane] == wanted { 0xffff_ffff } else { 0 }
  }

  hits != 0
}
