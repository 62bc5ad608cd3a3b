// Makes the marks that marks.stet describes.
//
// They're made a word of 32 rows at a time. A recipe's signature has a bit for each of those rows
// that any of its ingredients marks. A list's marks are then its recipes' signatures, turned on
// their side.

part proofs/marking

import parallel
import ./blocks { Block, BlockList, block_size, segment_size }
import ./bounds { are_bounds, in_memory }
import ./counters { stride }
import ./lists { Lists }
import ./marks { Rows, is_among }
import ./transposing { is_turned, mark_list, rows_per_word }
import ./vocabulary { Ingredient }

// A core takes about this many blocks at a time.
const blocks_per_job = 4096

// Whether any of a recipe's ingredients marks a row. `rows` has each ingredient's.
pub spec fn is_signed(lists: Lists, rows: [Rows], row: Int, recipe: Int) -> Bool {
  any ingredient in 0..rows.size {
    is_among(rows[ingredient], row) and lists.has(ingredient, recipe)
  }
}

// Whether a word is the right one for its place among a list's marks.
pub spec fn is_mark(lists: Lists, rows: [Rows], list: BlockList, at: Int, word: u16) -> Bool {
  opaque

  spec size = list.lasts.size
  at >= 0 and size > 0 and every lane in 0..block_size {
    has_bit(word, lane) == is_signed(lists, rows, at / size, list.number(at % size, lane))
  }
}

// Each list has room for the rows that it keeps, and the lists' marks lie end to end.
pub spec fn are_starts(lists: Lists, rows: [Rows], starts: [Size]) -> Bool {
  rows.size == lists.ingredient_count
    and starts.size == rows.size + 1
    and are_bounds(starts, starts[rows.size])
    and every at, own in rows {
      starts[at + 1] == starts[at] + marks.rows_kept(own) * lists.block_count(u32(at))
    }
}

// Returns where each list's marks start, and all of the marks. `rows` has each ingredient's.
pub fn mark_all(lists: Lists, rows: [Rows]) -> (List<Size>, List<u16>) {
  require rows.size == lists.ingredient_count
  claim are_starts(lists, rows, result.0) and result.1.size == result.0[rows.size] + stride
  claim every ingredient in 0..rows.size {
    every at in result.0[ingredient]..result.0[ingredient + 1] {
      is_mark(lists, rows, lists.of(u32(ingredient)), at - result.0[ingredient], result.1[at])
    }
  }

  starts = lay_out(lists, rows)
  first_lists = share_out(lists)
  total = starts[rows.size]
  most_rows = most_kept(rows)
  var all = List.filled(total + stride, u16(0))
  var signatures = List.filled(lists.recipe_count, u32(0))
  var first_row: Size = 0
  while first_row < most_rows {
    invariant every ingredient in 0..rows.size {
      every at in starts[ingredient]..starts[ingredient + 1] {
        is_ready(lists, rows, ingredient, first_row, at - starts[ingredient], all[at])
      }
    }

    sign_recipes(lists, rows, first_row, edit signatures)
    word = Word { lists, rows, first_row, signatures }
    word.mark_jobs(starts, first_lists, edit all[..total])
    first_row += rows_per_word
  }

  (starts, all)
}

fn most_kept(rows: [Rows]) -> Size {
  claim every own in rows { marks.rows_kept(own) <= result }

  var most: Size = 0
  for own in rows { most = max(most, marks.rows_kept(own)) }
  most
}

// Returns where each list's marks start, and then where they all end.
fn lay_out(lists: Lists, rows: [Rows]) -> List<Size> {
  require rows.size == lists.ingredient_count
  claim are_starts(lists, rows, result)

  var starts: List<Size> = [0]
  for ingredient, own in rows {
    own_size = marks.rows_kept(own) * lists.of(u32(ingredient)).lasts.size
    starts.push(in_memory(starts[ingredient] + own_size))
  }

  starts
}

// Shares the lists out into jobs. Returns the first list of each, and then the count of lists.
fn share_out(lists: Lists) -> List<Size> {
  claim result.size > 0 and result[0] == 0 and result[result.size - 1] == lists.ingredient_count
  claim are_bounds(result, lists.ingredient_count)

  var first_lists: List<Size> = [0], job_blocks = 0
  for ingredient in 0..lists.ingredient_count {
    invariant first_lists.size > 0 and first_lists[0] == 0 and are_bounds(first_lists, ingredient)

    if job_blocks >= blocks_per_job {
      first_lists.push(ingredient)
      job_blocks = 0
    }

    job_blocks += lists.block_count(u32(ingredient))
  }

  first_lists.push(lists.ingredient_count)
  first_lists
}

// The word of rows that begins at `first_row`, with each recipe's signature for it.
data Word { lists: read Lists, rows: [Rows], first_row: Size, signatures: [u32] }

// Writes these rows for every list, on all cores.
fn Word.mark_jobs(self, starts: [Size], first_lists: [Size], edit all: [u16]) {
  proved require @is_valid() and are_starts(@lists, @rows, starts)
  proved require all.size == starts[@rows.size] and are_bounds(first_lists, @rows.size)
  proved require first_lists.size > 0
    and first_lists[0] == 0
    and first_lists[first_lists.size - 1] == @rows.size
  claim every ingredient in 0..@rows.size {
    every at in starts[ingredient]..starts[ingredient + 1] {
      @advances(ingredient, at - starts[ingredient], (old all)[at], all[at])
    }
  }

  var edges = List<Int>()
  for job, first in first_lists {
    invariant edges.size == job
      and every done in 0..job { edges[done] == starts[first_lists[done]] }

    edges.push(starts[first])
  }

  prove every job in 0..first_lists.size { edges[job] == starts[first_lists[job]] }
  parallel.parts(edit all, edges, (job, edit part) => {
    invariant every at in edges[job]..all.size { all[at] == (old all)[at] }
    invariant every ingredient in 0..first_lists[job] {
      every at in starts[ingredient]..starts[ingredient + 1] {
        @advances(ingredient, at - starts[ingredient], (old all)[at], all[at])
      }
    }

    @mark_lists(starts, first_lists[job], first_lists[job + 1], edit part)
  })
}

// Writes these rows for the lists in `from..to`, whose marks are all of `part`.
fn Word.mark_lists(self, starts: [Size], from: Size, to: Size, edit part: [u16]) {
  proved require @is_valid() and are_starts(@lists, @rows, starts)
  proved require from <= to <= @rows.size and part.size == starts[to] - starts[from]
  claim every ingredient in from..to {
    every at in starts[ingredient] - starts[from]..starts[ingredient + 1] - starts[from] {
      @advances(ingredient, at + starts[from] - starts[ingredient], (old part)[at], part[at])
    }
  }

  for next in from..to {
    invariant every at in starts[next] - starts[from]..part.size { part[at] == (old part)[at] }

    @mark_one(u32(next), edit part[starts[next] - starts[from]..starts[next + 1] - starts[from]])
  }
}

// Writes those of these rows that a list keeps, among its own marks.
inline fn Word.mark_one(self, ingredient: Ingredient, edit own: [u16]) {
  proved require @is_valid() and ingredient < @rows.size == @lists.ingredient_count
  proved require own.size == marks.rows_kept(@rows[ingredient]) * @lists.block_count(ingredient)
  claim every at in 0..own.size { @advances(ingredient, at, (old own)[at], own[at]) }

  row_count = min(rows_per_word, marks.rows_kept(@rows[ingredient]) - @first_row)
  if row_count <= 0 { return }

  list = @lists.of(ingredient)
  start = @first_row * list.lasts.size
  end = start + row_count * list.lasts.size
  mark_list(list, @signatures, row_count, edit own[start..end])
  prove every at in start..end { is_mark(@lists, @rows, list, at, own[at]) } by {
    turned_is_mark(self, list, at - start, own[at])
  }
}

// Sets each recipe's signature, for the word of rows that begins at `first_row`.
fn sign_recipes(lists: Lists, rows: [Rows], first_row: Size, edit signatures: [u32]) {
  require rows.size == lists.ingredient_count, signatures.size == lists.recipe_count
  claim are_signatures(lists, rows, first_row, 0, signatures)

  signatures.parallel_chunks(segment_size, (first, edit segment) => {
    invariant every at in 0..min(first, signatures.size) {
      is_signature(lists, rows, first_row, at, signatures[at])
    }

    sign_segment(lists, rows, first_row, u32(first), edit segment)
  })
}

fn sign_segment(lists: Lists, rows: [Rows], first_row: Size, first: u32, edit segment: [u32]) {
  require rows.size == lists.ingredient_count
  proved require first % segment_size == 0
  proved require segment.size == min(segment_size, lists.recipe_count - first)
  claim are_signatures(lists, rows, first_row, first, segment)

  segment.fill(0)
  for ingredient, own in rows {
    invariant every at in 0..segment.size {
      is_signature(lists, rows[..ingredient], first_row, first + at, segment[at])
    }

    bits = bits_of(own, first_row)
    if bits != 0 {
      sign_list(lists.of(u32(ingredient)), first, bits, edit segment)
    }
  }
}

// An ingredient's share of a signature.
inline fn bits_of(own: Rows, first_row: Size) -> u32 {
  claim every bit in 0..rows_per_word { has_bit(result, bit) == is_among(own, first_row + bit) }

  var bits: u32 = 0
  for row in own {
    if 0 <= row - first_row < rows_per_word { bits |= u32(1) << (row - first_row) }
  }

  bits
}

// Adds bits to the signatures of those of a segment's recipes that are in a list.
inline fn sign_list(list: BlockList, first: u32, bits: u32, edit segment: [u32]) {
  proved require list.is_well_formed()
    and first % segment_size == 0
    and segment.size <= segment_size
  proved require segment.size == segment_size
    or every last in list.lasts { last < first + segment.size }
  claim every at in 0..segment.size {
    segment[at] == if list.has(first + at) { (old segment)[at] | bits } else { (old segment)[at] }
  }

  for block in list.seek(0, first)..list.lasts.size {
    invariant every at in 0..segment.size {
      spec is_in = any done in 0..block {
        any lane in 0..block_size { list.number(done, lane) == first + at }
      }

      segment[at] == if is_in { (old segment)[at] | bits } else { (old segment)[at] }
    }

    if list.high_half(block) != first { break }
    sign_block(list.blocks[block], bits, edit segment)
  }
}

inline fn sign_block(block: Block, bits: u32, edit segment: [u32]) {
  proved require every low in block { low < segment.size }
  claim every at in 0..segment.size {
    spec is_in = any lane in 0..block_size { block[lane] == at }
    segment[at] == if is_in { (old segment)[at] | bits } else { (old segment)[at] }
  }

  for low in block { segment[low] |= bits }
}
