// Intersects lists of numbers a block at a time, with vector instructions.
//
// Every list here is rising: sorted, with no number twice. That isn't checked, since the check
// would cost more than the intersection.

import masks
import ./blocks { BlockList, block_size, is_rising }

// This many of the plain list's numbers are compared with a block at once.
const group_size = 8

// Sets `common` to the numbers that are in both lists, in rising order.
pub simd fn intersect(a: [u32], b: BlockList, edit common: List<u32>) {
  tested claim if is_rising(a) and b.is_well_formed() { common == plain_merge(a, numbers_in(b)) }

  common.clear()
  var at: Size = 0, block: Size = 0
  while at < a.size {
    block = b.seek(block, a[at])
    if block == b.lasts.size { break }

    // At the end of the list, the group is filled up by repeating the last number.
    var group = [u32(0); group_size]
    for k in 0..group_size { group[k] = a[min(at + k, a.size - 1)] }
    b.each_in_lanes(block, matching_lanes(group, b, block), (_, number) => common.push(number))

    // The numbers up to the block's last can't match anything further on.
    last = b.lasts[block]
    at += group.count(number => number <= last)
  }
}

// Compares a group with a block, all against all. Returns a mask with a bit for each lane of the
// block that's in both.
inline fn matching_lanes(group: [u32; group_size], list: BlockList, block: Size) -> u16 {
  (high, lows) = (list.high_half(block), list.blocks[block])
  var numbers = [u32(0); block_size], hits = [u32(0); block_size]
  for lane in 0..block_size { numbers[lane] = high | u32(lows[lane]) }
  for k in 0..group_size {
    for lane in 0..block_size {
      hits[lane] |= if numbers[lane] == group[k] { 0xffff_ffff } else { 0 }
    }
  }

  masks.bitmask_x16(lane => hits[lane] != 0)
}

// The slow and obvious version, which `intersect` is tested against.
fn plain_merge(a: [u32], b: [u32]) -> List<u32> {
  var common = List<u32>(), i = 0, j = 0
  while i < a.size and j < b.size {
    if a[i] < b[j] {
      i += 1
    } else if a[i] > b[j] {
      j += 1
    } else {
      common.push(a[i])
      i += 1
      j += 1
    }
  }

  common
}

// The numbers that a list of blocks stands for, without the repeats that fill its blocks up.
fn numbers_in(list: BlockList) -> List<u32> {
  var numbers = List<u32>()
  for at, block in list.blocks {
    for low in block { numbers.push(list.lasts[at] / 65_536 * 65_536 + u32(low)) }
  }

  numbers.dedup()
  numbers
}
