// Makes the marks that marks.stet describes.
//
// A recipe's signature has a bit for each row that any of its ingredients has. A list's marks are
// then its recipes' signatures, turned on their side.

import parallel
import ./blocks { BlockList, block_size }
import ./lists { Lists }
import ./marks { Rows, row_count, stride }
import ./vocabulary { Ingredient }

const rows_per_word = 32
const word_count = (row_count + rows_per_word - 1) / rows_per_word

type Signature = [u32; word_count]

// One word of the signature of each recipe in a stride, by lane and then by block.
type Square = [[u32; stride]; block_size]

// A core takes about this many blocks at a time.
const blocks_per_job = 4096

// Returns where each list's marks start, and all of the marks. `rows` has each ingredient's.
pub fn mark_all(
  lists: Lists,
  rows: [Rows],
  recipe_count: Size,
  ingredients_of: pure fn(Size, edit List<Ingredient>),
) -> (List<Size>, List<u16>) {
  signatures = sign_recipes(rows, recipe_count, ingredients_of)

  var starts: List<Size> = [0], first_lists = [0].list(), job_blocks = 0
  for ingredient, own in rows {
    block_count = lists.block_count(u32(ingredient))
    starts.push(starts[ingredient] + marks.rows_kept(own) * block_count)
    job_blocks += block_count
    if job_blocks >= blocks_per_job or ingredient + 1 == rows.size {
      first_lists.push(ingredient + 1)
      job_blocks = 0
    }
  }

  total = starts[rows.size]
  var all = List.filled(total + stride, u16(0))
  parallel.parts(
    edit all[..total],
    first_lists.map(first => Int(starts[first])),
    (job, edit part) => {
      base = starts[first_lists[job]]
      for at in first_lists[job]..first_lists[job + 1] {
        edit out = part[starts[at] - base..starts[at + 1] - base]
        mark_list(lists.of(u32(at)), signatures, marks.rows_kept(rows[at]), edit out)
      }
    },
  )

  (starts, all)
}

fn sign_recipes(
  rows: [Rows],
  recipe_count: Size,
  ingredients_of: pure fn(Size, edit List<Ingredient>),
) -> List<Signature> {
  alone = rows.map(own => {
    var signature = [u32(0); word_count]
    for row in own {
      signature[row / rows_per_word] |= u32(1) << (row % rows_per_word)
    }

    signature
  })

  var signatures = List.filled(recipe_count, [u32(0); word_count])
  signatures.parallel_chunks(1 << 14, (first, edit chunk) => {
    var ingredients = List<Ingredient>()
    for at in 0..chunk.size {
      ingredients.clear()
      ingredients_of(first + at, edit ingredients)
      var signature = [u32(0); word_count]
      for ingredient in ingredients {
        for word in 0..word_count { signature[word] |= alone[ingredient][word] }
      }

      chunk[at] = signature
    }
  })

  signatures
}

// Writes a list's first `rows` rows of marks to `out`, one after another.
simd fn mark_list(list: BlockList, signatures: [Signature], rows: Size, edit out: [u16]) {
  require rows <= row_count, out.size == rows * list.lasts.size

  block_count = list.lasts.size
  var squares = [[[u32(0); stride]; block_size]; word_count]
  for first in 0..block_count by stride {
    width = min(stride, block_count - first)
    for k in 0..width {
      (high, lows) = (list.high_half(first + k), list.blocks[first + k])
      for lane in 0..block_size {
        signature = signatures[high | u32(lows[lane])]
        for word in 0..word_count { squares[word][lane][k] = signature[word] }
      }
    }

    for word in 0..rows.ceil_div(rows_per_word) { transpose(edit squares[word]) }
    for row in 0..rows {
      pair = squares[row / rows_per_word][row % block_size]
      shift = row & block_size
      var bits = [u16(0); stride]
      for k in 0..stride { bits[k] = u16.wrap(pair[k] >> shift) }

      at = row * block_count + first
      if width == stride {
        out[at..at + stride].copy_from(bits)
      } else {
        out[at..at + width].copy_from(bits[..width])
      }
    }
  }
}

// Each block's sixteen words are two squares of 16 by 16 bits, side by side. This flips them all
// about their diagonals, by swapping ever smaller corners.
inline fn transpose(edit square: Square) {
  swap_corners(edit square, 8, 0x00ff_00ff)
  swap_corners(edit square, 4, 0x0f0f_0f0f)
  swap_corners(edit square, 2, 0x3333_3333)
  swap_corners(edit square, 1, 0x5555_5555)
}

inline fn swap_corners(edit square: Square, size: Int, low_bits: u32) {
  require 1 <= size <= 8

  for upper in 0..block_size {
    if (upper & size) != 0 { continue }

    lower = upper + size
    for k in 0..stride {
      difference = ((square[upper][k] >> size) ^ square[lower][k]) & low_bits
      square[upper][k] ^= difference <<% size
      square[lower][k] ^= difference
    }
  }
}
