// Intersects lists of numbers a block at a time, with vector instructions.
//
// Every list here is rising: sorted, with no number twice. Each caller has to prove that, since a
// check would cost more than the intersection.

part proofs/intersection

import masks
import ./blocks { BlockList, block_size, is_rising }

// This many of the plain list's numbers are compared with a block at once.
const group_size = 8

// Sets `common` to the numbers that are in both lists, in rising order.
internal simd fn intersect(a: [u32], b: BlockList, edit common: List<u32>) {
  proved require is_rising(a) and b.is_well_formed()
  claim never panics
  claim terminates
  claim common == plain_merge(a, numbers_in(b))
  claim is_intersection(common, a, b)

  common.clear()
  var at: Size = 0, block: Size = 0
  while at < a.size {
    invariant is_intersection(common, a[..min(at, a.size)], b)
    invariant at >= a.size or every earlier in 0..block { b.lasts[earlier] < a[at] }
    decreases a.size + group_size - at

    block = b.seek(block, a[at])
    if block == b.lasts.size { break }

    // At the end of the list, the group is filled up by repeating the last number.
    var group = [u32(0); group_size]
    for k in 0..group_size { group[k] = a[min(at + k, a.size - 1)] }
    prove every k in 0..group_size { group[k] == a[min(at + k, a.size - 1)] }
    spec before = common
    push_lanes(b, block, matching_lanes(group, b, block), edit common)

    // The numbers up to the block's last can't match anything further on.
    last = b.lasts[block]
    passed = count_up_to(group, last)
    proof one_block_at_a_time(a, b, at, block, group, passed, before, common)
    if passed == 0 { never }  // This shows `stet add`, which reads no claims, that the loop ends.
    at += passed
  }

  proof equals_plain_merge(common, a, b)
}

inline fn count_up_to(group: [u32; group_size], last: u32) -> Size {
  claim result <= group_size
  claim if every k in 1..group_size { group[k - 1] <= group[k] } {
    every k in 0..group_size { (k < result) == (group[k] <= last) }
  }

  group.count(number => number <= last)
}

// Compares a group with a block, all against all. Returns a mask with a bit for each lane of the
// block that's in both. test/vectors.sh checks that this is done by vector instructions.
inline fn matching_lanes(group: [u32; group_size], list: BlockList, block: Size) -> u16 {
  require block < list.lasts.size
  claim every lane in 0..block_size {
    has_bit(result, lane) == any k in 0..group_size { group[k] == list.number(block, lane) }
  }

  (high, lows) = (list.high_half(block), list.blocks[block])
  var numbers = [u32(0); block_size], hits = [u32(0); block_size]
  for lane in 0..block_size { numbers[lane] = high | u32(lows[lane]) }
  for k in 0..group_size {
    for lane in 0..block_size {
      hits[lane] |= if numbers[lane] == group[k] { 0xffff_ffff } else { 0 }
    }
  }

  masks.bitmask_x16(lane => hits[lane] != 0)
}

// Adds the numbers in the lanes that a mask chooses, each once.
inline fn push_lanes(list: BlockList, block: Size, lanes: u16, edit out: List<u32>) {
  require block < list.lasts.size
  claim (old out).is_prefix_of(out)
  claim if list.is_well_formed() { are_lanes(out[old out.size..], list, block, lanes, 0) }

  spec start = out.size
  var left = lanes
  while left != 0 {
    // What's been added is the chosen lanes that aren't left.
    invariant (old out).is_prefix_of(out)
    invariant if list.is_well_formed() { are_lanes(out[start..], list, block, lanes, left) }
    decreases left

    out.push(list.number_at(block, list.take_lane(block, edit left)))
  }
}

// The numbers rise, are in both lists, and leave out none that is.
pub spec fn is_intersection(common: [u32], a: [u32], b: BlockList) -> Bool {
  is_rising(common)
    and (every number in common { a.has(number) and b.has(number) })
    and every number in a {
      if b.has(number) { common.has(number) }
    }
}

// The slow and obvious version, which `intersect` is proved to match.
fn plain_merge(a: [u32], b: [u32]) -> List<u32> {
  spec are_rising = is_rising(a) and is_rising(b)

  claim if are_rising { is_rising(result) }
  claim if are_rising {
    every number in result { a.has(number) and b.has(number) }
  }

  claim if are_rising {
    every number in a {
      if b.has(number) { result.has(number) }
    }
  }

  var common = List<u32>(), i = 0, j = 0
  while i < a.size and j < b.size {
    if a[i] < b[j] {
      i += 1
    } else if a[i] > b[j] {
      j += 1
    } else {
      common.push(a[i])
      i += 1
      j += 1
    }
  }

  common
}

// The numbers that a list of blocks stands for, without the repeats that fill its blocks up.
fn numbers_in(list: BlockList) -> List<u32> {
  claim if list.is_well_formed() { is_rising(result) }
  claim every number in result { list.has(number) }
  claim every block in 0..list.lasts.size {
    every lane in 0..block_size {
      any number in result { number == list.number(block, lane) }
    }
  }

  var numbers = List<u32>()
  for at, block in list.blocks {
    invariant reads_until(numbers, list, at, 0)

    for low in block { numbers.push(list.lasts[at] / 65_536 * 65_536 + u32(low)) }
  }

  prove if list.is_well_formed() { numbers.sorted((x, y) => x < y) }
  numbers.dedup()
  numbers
}
