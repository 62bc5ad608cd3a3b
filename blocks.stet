// A rising list of recipe numbers, stored in blocks of sixteen, at little over two bytes a number.
//
// The numbers in a block have the same high half, so the block only holds their low halves. One
// that has fewer than sixteen is filled up by repeating its last.

import masks

// Sixteen u16s fill one AVX2 vector.
pub const block_size = 16

// This many numbers have the same high half.
pub const segment_size = 1 << 16

// Past this many blocks, a binary search is quicker than stepping through them.
const far = 2048

pub type Block = [u16; block_size]

// `lasts` has the whole of each block's last number. That gives the block's high half, and lets a
// search skip the block without reading it.
pub data BlockList { blocks: [Block], lasts: [u32] } where blocks.size == lasts.size

// The number that a lane stands for.
pub spec fn BlockList.number(self, block: Int, lane: Int) -> Int {
  require 0 <= block < @lasts.size, 0 <= lane < block_size

  @lasts[block] / segment_size * segment_size + @blocks[block][lane]
}

pub spec fn BlockList.has(self, number: Int) -> Bool {
  any block in 0..@lasts.size {
    any lane in 0..block_size { @number(block, lane) == number }
  }
}

// A block rises to its last number, and stays there.
pub spec fn rises_to_its_last(block: Block) -> Bool {
  every j in 0..block_size {
    every i in 0..j {
      block[i] < block[j] or block[i] == block[j] == block[block_size - 1]
    }
  }
}

// Each block rises to what `lasts` has for it, and begins above the blocks before it.
pub spec fn BlockList.is_well_formed(self) -> Bool {
  every block in 0..@lasts.size {
    rises_to_its_last(@blocks[block])
      and @number(block, block_size - 1) == @lasts[block]
      and every earlier in 0..block { @lasts[earlier] < @number(block, 0) }
  }
}

// Sorted, with no number twice.
pub spec fn is_rising(numbers: [u32]) -> Bool {
  every j in 0..numbers.size {
    every i in 0..j { numbers[i] < numbers[j] }
  }
}

internal inline fn is_in_rising(numbers: [u32], number: u32) -> Bool {
  proved require is_rising(numbers)
  claim result == numbers.has(number)

  numbers.get(numbers.partition_point(each => each < number)) == number
}

pub inline fn BlockList.high_half(self, block: Size) -> u32 {
  require block < @lasts.size
  claim result == @lasts[block] / segment_size * segment_size

  @lasts[block] & 0xffff_0000
}

pub inline fn BlockList.number_at(self, block: Size, lane: masks.Lane16) -> u32 {
  require block < @lasts.size
  claim result == @number(block, lane)

  @high_half(block) | u32(@blocks[block][lane])
}

// Takes the first lane off a mask of a block's lanes, along with any that repeat its number.
pub inline fn BlockList.take_lane(self, block: Size, edit lanes: u16) -> masks.Lane16 {
  require block < @lasts.size, lanes != 0
  claim has_bit(old lanes, result) and lanes < old lanes
  claim if @is_well_formed() {
    every lane in 0..block_size {
      if has_bit(old lanes, lane) {
        @number(block, lane) >= @number(block, result)
          and (has_bit(lanes, lane) or @number(block, lane) == @number(block, result))
      } else {
        not has_bit(lanes, lane)
      }
    }
  }

  claim if @is_well_formed() {
    every lane in 0..block_size {
      if has_bit(lanes, lane) { @number(block, lane) > @number(block, result) }
    }
  }

  lane = masks.first_set_bit(lanes)
  is_last = @number_at(block, lane) == @lasts[block]
  lanes = if is_last { 0 } else { u16(masks.clear_first_set_bit(lanes)) }
  lane
}

// The number that's read next from a place in the list, which counts in lanes.
pub spec fn BlockList.next_from(self, place: Int) -> Int {
  opaque

  if 0 <= place < @lane_count() { @number(place / block_size, place % block_size) } else { 1 << 32 }
}

pub inline fn BlockList.lane_count(self) -> Size { @lasts.size * block_size }

// Returns the number at a place, and moves on to the next number's. Reading starts from 0.
internal inline fn BlockList.read_next(self, edit place: Size) -> u32 {
  require place < @lane_count()
  proved require @is_well_formed()
  claim place > old place
  claim result == @next_from(old place) < @next_from(place) and @has(result)
  claim every skipped in result + 1..@next_from(place) { not @has(skipped) }

  (block, lane) = (place / block_size, place % block_size)
  number = @number_at(block, lane)
  place = if number == @lasts[block] { (block + 1) * block_size } else { place + 1 }
  number
}

// The number after a lane's is in the next lane, or after a block's last, in the next block.
pub proof fn BlockList.skips_none(self, block: Int, lane: Int, place: Int) {
  require @is_well_formed(), 0 <= block < @lasts.size, 0 <= lane < block_size

  spec number = @number(block, lane)

  require place
    == if number == @lasts[block] {
      (block + 1) * block_size
    } else {
      block * block_size + lane + 1
    }

  claim number == @next_from(block * block_size + lane) < @next_from(place) and @has(number)
  claim every skipped in number + 1..@next_from(place) { not @has(skipped) }
}

// Returns the first block from `from` on that ends at `number` or later, or else the block count.
pub inline fn BlockList.seek(self, from: Size, number: u32) -> Size {
  require from <= @lasts.size
  claim from <= result <= @lasts.size
  claim if @is_well_formed() {
    every block in from..@lasts.size { (block < result) == (@lasts[block] < number) }
  }

  prove if @is_well_formed() { is_rising(@lasts) }
  if from + far < @lasts.size and @lasts[from + far] < number {
    return from + @lasts[from..].partition_point(last => last < number)
  }

  var at = from
  while at + 16 <= @lasts.size and @lasts[at + 15] < number {
    invariant at == from or from < at <= @lasts.size and @lasts[at - 1] < number

    at += 16
  }

  if at + 16 > @lasts.size { return at + @lasts[at..].count(last => last < number) }

  nearby = @lasts[at..at + 16]
  at + masks.bitmask_x16(k => nearby[k] < number).count_ones()
}

// Starts fetching what `seek` reads first: up to sixteen cache lines, of sixteen numbers each.
pub inline fn BlockList.prefetch_lasts(self) {
  for block in 0..min(@lasts.size, 16 * 16) by 16 { @lasts.prefetch(block) }
}
