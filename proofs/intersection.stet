// The terms and lemmas that the proofs in intersection.stet use.

part of intersection

// The numbers are those of some lanes of a block, apart from the higher lanes that are `left`.
spec fn are_lanes(numbers: [u32], list: BlockList, block: Int, lanes: u16, left: u16) -> Bool {
  0 <= block < list.lasts.size
    and is_rising(numbers)
    and (every number in numbers {
      any lane in 0..block_size { has_bit(lanes, lane) and list.number(block, lane) == number }
    })
    and every lane in 0..block_size {
      if has_bit(left, lane) {
        has_bit(lanes, lane) and every number in numbers { number < list.number(block, lane) }
      } else if has_bit(lanes, lane) {
        any number in numbers { number == list.number(block, lane) }
      } else {
        true
      }
    }
}

// A number can only be in the first block that doesn't end before it.
proof fn only_block(list: BlockList, block: Int, number: Int) {
  require list.is_well_formed(), 0 <= block < list.lasts.size, number <= list.lasts[block]
  require every earlier in 0..block { list.lasts[earlier] < number }
  claim list.has(number) == any lane in 0..block_size { list.number(block, lane) == number }
}

// One pass of `intersect` deals with all of the group's numbers up to the block's last.
proof fn one_block_at_a_time(
  a: [u32],
  b: BlockList,
  at: Int,
  block: Int,
  group: [u32; group_size],
  passed: Int,
  before: [u32],
  after: [u32],
) {
  require is_rising(a), b.is_well_formed(), 0 <= at < a.size, 0 <= block < b.lasts.size
  require every earlier in 0..block { b.lasts[earlier] < a[at] }
  require every k in 0..group_size { group[k] == a[min(at + k, a.size - 1)] }
  require 0 <= passed <= group_size
  require every k in 0..group_size { (k < passed) == (group[k] <= b.lasts[block]) }
  require is_intersection(before, a[..at], b), before.is_prefix_of(after)

  spec added = after[before.size..]

  require is_rising(added)
  require every number in added {
    group.has(number) and any lane in 0..block_size { b.number(block, lane) == number }
  }

  require every lane in 0..block_size {
    every k in 0..group_size {
      if group[k] == b.number(block, lane) { added.has(group[k]) }
    }
  }

  claim is_intersection(after, a[..min(at + passed, a.size)], b)

  spec end = min(at + passed, a.size)

  // What's added is in both lists.
  prove every number in added { number <= b.lasts[block] and b.has(number) }
  prove every number in added { a[at..end].has(number) }

  // No match is passed over, since no other block could have it.
  prove every i in at..end {
    if b.has(a[i]) { added.has(a[i]) }
  } by {
    prove group[i - at] == a[i]
    only_block(b, block, a[i])
  }

  prove after == before + added
}

proof fn equals_plain_merge(common: [u32], a: [u32], b: BlockList) {
  require is_rising(a), b.is_well_formed(), is_intersection(common, a, b)
  require a.size <= Size.max_items()
  claim if numbers_in(b) returns numbers and plain_merge(a, numbers) returns plain {
    common == plain
  }

  if numbers_in(b) returns numbers and plain_merge(a, numbers) returns plain {
    same_members_sorted(common, plain, (x, y) => x < y)
  }
}

// The numbers are those of all the lanes before one.
spec fn reads_until(numbers: [u32], list: BlockList, block: Int, lane: Int) -> Bool {
  numbers.size == block * block_size + lane <= list.lasts.size * block_size
    and (every at, number in numbers { number == list.number(at / block_size, at % block_size) })
    and every b in 0..list.lasts.size {
      every l in 0..block_size {
        if b * block_size + l < numbers.size { numbers[b * block_size + l] == list.number(b, l) }
      }
    }
}
