import random

fn expect_plain_result(a: [u32], b: [u32]) {
  expected = plain_merge(a, b)
  expect intersect(a, b) == expected
  expect intersect(b, a) == expected
}

fn multiples(step: Int, count: Size) -> List<u32> { List.filled_by(count, i => u32(i * step)) }

test intersect {
  [], []                                 => []
  [], [1, 2, 3, 4, 5, 6, 7, 8]           => []
  [2, 4, 9], [1, 2, 3, 4]                => [2, 4]
  [1, 2, 3, 4, 5, 6, 7, 8, 9], [0, 8, 9] => [8, 9]
}

test "lists can end anywhere in a block or a stride" {
  for a_size in 0..=stride + block_size {
    for b_size in 0..=stride + block_size {
      for (a_step, b_step) in [(1, 1), (2, 3), (1, 7)] {
        expect_plain_result(multiples(a_step, a_size), multiples(b_step, b_size))
      }
    }
  }
}

test "any choice of a block's lanes can match" {
  evens = multiples(2, block_size)
  for mask in 0..256 {
    expect_plain_result(evens, List.filled_by(block_size, i => evens[i] + u32((mask >> i) & 1)))
  }
}

test "any lane can match any lane of the other block" {
  for a_lane in 0..block_size {
    for b_lane in 0..block_size {
      a = List.filled_by(block_size, i => u32(100 + 9 * (i - a_lane)))
      b = List.filled_by(block_size, i => u32(100 + i - b_lane))
      expect intersect(a, b) == [100]
    }
  }
}

test "a lone number is found wherever it is in a far longer list" {
  evens = multiples(2, 2 * lopsided_ratio + 5)
  for number in 0..=2 * evens.size { expect_plain_result([u32(number)], evens) }
}

test "numbers are compared as unsigned, and none is special" {
  for start in [0, (1 << 31) - 10, (1 << 32) - 41] {
    a = List.filled_by(41, i => u32(start + i))
    expect_plain_result(a, a.filter(number => number % 3 == 0))
    expect_plain_result(a, a[1..])
  }
}

// Each of the first 2,000 numbers is in the list with a chance of 1 in 2^thinness.
fn random_list(edit rng: random.Rng, thinness: Int) -> List<u32> {
  multiples(1, 2000).filter(_ => rng.below(1 << thinness) == 0)
}

test "lists of any two densities match a plain merge" (seed: u64) {
  var rng = random.new(seed)
  a = random_list(edit rng, rng.below(10))
  b = random_list(edit rng, rng.below(10))
  expect_plain_result(a, b)
}
