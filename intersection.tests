import random
import ./blocks { Block }

// Puts `b` in blocks, and intersects `a` with those.
fn common_to(a: [u32], b: [u32]) -> List<u32> {
  var b_blocks = List<Block>(), lasts = List<u32>(), common: List<u32> = [99]
  for segment in b.chunks_by(number => number >> 16) {
    for numbers in segment.chunks(block_size) {
      var block = [u16(0); block_size]
      for lane in 0..block_size { block[lane] = u16.wrap(numbers[min(lane, numbers.size - 1)]) }
      b_blocks.push(block)
      lasts.push(numbers[numbers.size - 1])
    }
  }

  intersect(a, BlockList { blocks: b_blocks, lasts }, edit common)
  common
}

fn expect_plain_result(a: [u32], b: [u32]) {
  expected = plain_merge(a, b)
  expect common_to(a, b) == expected
  expect common_to(b, a) == expected
}

fn multiples(step: Int, count: Size) -> List<u32> { List.filled_by(count, i => u32(i * step)) }

test common_to {
  [], []                                 => []
  [], [1, 2, 3, 4, 5, 6, 7, 8]           => []
  [2, 4, 9], [1, 2, 3, 4]                => [2, 4]
  [1, 2, 3, 4, 5, 6, 7, 8, 9], [0, 8, 9] => [8, 9]
}

test "lists can end anywhere in a block or a group" {
  for a_size in 0..=2 * block_size + group_size {
    for b_size in 0..=2 * block_size + group_size {
      for (a_step, b_step) in [(1, 1), (2, 3), (1, 7)] {
        expect_plain_result(multiples(a_step, a_size), multiples(b_step, b_size))
      }
    }
  }
}

test "any choice of a block's lanes can match" {
  evens = multiples(2, block_size)
  shift = each(0, 4, 8)
  for byte in 0..256 {
    mask = byte << shift
    expect_plain_result(evens, List.filled_by(block_size, i => evens[i] + u32((mask >> i) & 1)))
  }
}

test "any lane can match any lane of the other block" {
  for a_lane in 0..block_size {
    for b_lane in 0..block_size {
      a = List.filled_by(block_size, i => u32(300 + (block_size + 1) * (i - a_lane)))
      b = List.filled_by(block_size, i => u32(300 + i - b_lane))
      expect common_to(a, b) == [300]
    }
  }
}

test "a lone number is found wherever it is in a far longer list" {
  evens = multiples(2, 33 * block_size + 5)
  for number in 0..=2 * evens.size { expect_plain_result([u32(number)], evens) }
}

test "numbers are compared as unsigned, and none is special" {
  for start in [0, (1 << 31) - 10, (1 << 32) - 41] {
    a = List.filled_by(41, i => u32(start + i))
    expect_plain_result(a, a.filter(number => number % 3 == 0))
    expect_plain_result(a, a[1..])
  }
}

test "numbers with the same low half don't match" {
  expect_plain_result([5, 65_536 + 7, 131_072 + 5], [7, 65_536 + 5, 131_072 + 5, 196_608 + 7])
}

// Each of the first 2,000 multiples of `step` is in the list with a chance of 1 in 2^thinness.
fn random_list(edit rng: random.Rng, step: Int, thinness: Int) -> List<u32> {
  multiples(step, 2000).filter(_ => rng.below(1 << thinness) == 0)
}

test "lists of any two densities match a plain merge" (seed: u64) {
  var rng = random.new(seed)
  step = 1 << rng.below(17)
  a = random_list(edit rng, step, rng.below(10))
  b = random_list(edit rng, step, rng.below(10))
  expect_plain_result(a, b)
}

test "numbers are found thousands of blocks apart" {
  long = multiples(3, 5000 * block_size)
  expect_plain_result([3, 4, long[2500 * block_size], long[long.size - 1], 1 << 30], long)
}
