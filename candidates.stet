// Works out how many leftovers some of a list's recipes use. Their marks give the most that each
// may use, and intersections settle the marks that only say "maybe".

part proofs/candidates

import masks
import ./blocks { BlockList, block_size, is_rising }
import ./index { Index }
import ./intersection { intersect }
import ./lists { Lists, are_indexed, count_listed }
import ./marks { Marked, RowStarts, is_marked, staple_count }
import ./shortlist { Bar, Match, are_in_order }
import ./vocabulary { Ingredient }

// A recipe that may be good enough. `maybe_uses` has a bit for each earlier leftover that it's
// marked for, and `most_uses` falls as those are ruled out.
type Candidate { recipe: u32, most_uses: u32, maybe_uses: u64 }

// One leftover's list, with the more common leftovers and their rows among its marks.
pub data Turn { own: Ingredient, earlier: [Ingredient], row_starts: [RowStarts] }

pub spec fn Turn.is_valid(self, index: Index) -> Bool {
  are_indexed(index.lists, @earlier)
    and @own < index.lists.ingredient_count
    and @row_starts.size == @earlier.size <= marks.max_sifted
    and every at, other in @earlier { index.are_rows_for(@own, other, @row_starts[at]) }
}

// Whether a recipe is in one of the lanes that were found.
pub spec fn is_chosen(list: BlockList, marked: [Marked], recipe: Int) -> Bool {
  any each in marked { is_in_lanes(list, each.block, each.lanes, recipe) }
}

pub spec fn is_in_lanes(list: BlockList, block: Int, lanes: u16, recipe: Int) -> Bool {
  0 <= block < list.lasts.size
    and any lane in 0..block_size { has_bit(lanes, lane) and list.number(block, lane) == recipe }
}

// The blocks are a list's own, and rise.
pub spec fn are_blocks_of(list: BlockList, marked: [Marked]) -> Bool {
  every at, each in marked {
    each.block < list.lasts.size and every earlier in 0..at { marked[earlier].block < each.block }
  }
}

// Scratch space, which is kept from one use to the next.
pub type Judge {
  candidates: List<Candidate> = [],
  asked: List<u32> = [],
  common: List<u32> = [],
  pub readonly found: List<Match> = [],
}

pub fn Judge.new(room: Size) -> Judge {
  var judge = Judge {}
  judge.candidates.reserve(room)
  judge.asked.reserve(room)
  judge.found.reserve(room)
  judge
}

// Sets `found` to the marked recipes that clear the bar, with their uses up to this turn's
// leftover.
internal inline fn Judge.weigh(edit self, index: Index, turn: Turn, marked: [Marked], bar: Bar) {
  proved require turn.is_valid(index) and are_blocks_of(index.lists.of(turn.own), marked)
  claim never panics
  claim terminates
  claim are_in_order(@found)
  claim every each in @found {
    index.lists.of(turn.own).has(each.recipe)
      and each.uses == 1 + count_listed(index.lists, turn.earlier, each.recipe)
      and each.uses >= bar.uses_needed(each.recipe)
  }

  claim every recipe in 0..1 << 32 {
    if is_chosen(index.lists.of(turn.own), marked, recipe) {
      (any each in @found { each.recipe == recipe })
        or falls_short(index.lists, turn.earlier, bar, recipe)
    }
  }

  gather(index, turn, marked, bar, edit @candidates)
  confirm(index.lists, turn.earlier, bar, edit @candidates, edit @asked, edit @common)
  keep_those_that_clear(@candidates, bar, edit @found)
}

pub spec fn falls_short(lists: Lists, earlier: [Ingredient], bar: Bar, recipe: Int) -> Bool {
  1 + count_listed(lists, earlier, recipe) < bar.uses + Int(recipe >= bar.rises_at)
}

// Sets `out` to the marked recipes that would clear the bar if all of their marks were true.
inline fn gather(index: Index, turn: Turn, marked: [Marked], bar: Bar, edit out: List<Candidate>) {
  proved require turn.is_valid(index) and are_blocks_of(index.lists.of(turn.own), marked)
  claim never panics
  claim terminates
  claim are_gathered(index, turn, bar, out)
  claim every recipe in 0..1 << 32 {
    if is_chosen(index.lists.of(turn.own), marked, recipe) {
      is_weighed(index.lists, turn.earlier, bar, out, recipe)
    }
  }

  out.clear()
  list = index.lists.of(turn.own)
  for at, each in marked {
    invariant every recipe in 0..1 << 32 {
      if is_chosen(list, marked[..at], recipe) {
        is_weighed(index.lists, turn.earlier, bar, out, recipe)
      }
    }

    prove every lane in 0..block_size {
      list.number(each.block, 0) <= list.number(each.block, lane) <= list.lasts[each.block]
    }

    prove every candidate in out { candidate.recipe < list.number(each.block, 0) }
    spec before = out
    var lanes = each.lanes
    while lanes != 0 {
      invariant are_gathered(index, turn, bar, out) and before.is_prefix_of(out)
      invariant every candidate in out { candidate.recipe <= list.lasts[each.block] }
      invariant every lane in 0..block_size {
        if has_bit(lanes, lane) {
          every candidate in out { candidate.recipe < list.number(each.block, lane) }
        }
      }

      invariant every lane in 0..block_size {
        if has_bit(each.lanes, lane) and not has_bit(lanes, lane) {
          is_weighed(index.lists, turn.earlier, bar, out, list.number(each.block, lane))
        }
      }

      decreases lanes

      lane = list.take_lane(each.block, edit lanes)
      candidate = Candidate.at(index, turn, list, each.block, lane, bar)
      if candidate.most_uses >= bar.uses_needed(candidate.recipe) { out.push(candidate) }
    }
  }
}

inline fn Candidate.at(
  index: Index,
  turn: Turn,
  list: BlockList,
  block: Size,
  lane: masks.Lane16,
  _bar: Bar,
) -> Candidate {
  proved require turn.is_valid(index)
    and identical(list, index.lists.of(turn.own))
    and block < list.lasts.size
  claim never panics
  claim result.recipe == list.number(block, lane) and list.has(result.recipe)
  claim result.most_uses >= 1 + count_listed(index.lists, turn.earlier, result.recipe)
  claim result.is_counted(index.lists, turn.earlier, _bar, turn.earlier.size)

  prove every at in 0..turn.earlier.size {
    index.are_rows_for(turn.own, turn.earlier[at], turn.row_starts[at])
  }

  maybe_uses = marks.marked_for(index.marks, turn.row_starts, block, lane)
  proof marks_count_uses(index, turn, block, lane, maybe_uses, turn.earlier.size)
  Candidate {
    recipe: list.number_at(block, lane),
    most_uses: u32(1 + maybe_uses.count_ones()),
    maybe_uses,
  }
}

// Settles each mark that only says "maybe", by intersecting the candidates that have it with that
// leftover's list. A candidate that falls below the bar isn't looked into any further.
fn confirm(
  lists: Lists,
  earlier: [Ingredient],
  bar: Bar,
  edit all: [Candidate],
  edit asked: List<u32>,
  edit common: List<u32>,
) {
  proved require are_indexed(lists, earlier)
    and earlier.size <= marks.max_sifted
    and are_rising(all)
  proved require every each in all { each.is_counted(lists, earlier, bar, earlier.size) }
  claim never panics
  claim terminates
  claim every at, each in all {
    spec exact = 1 + count_listed(lists, earlier, each.recipe)
    each.recipe == (old all)[at].recipe
      and exact <= each.most_uses
      and (not each.clears(bar) or each.most_uses == exact)
  }

  spec var open = earlier.size
  for bit, other in reverse earlier {
    invariant open == bit
    invariant every at, each in all {
      each.recipe == (old all)[at].recipe and each.is_counted(lists, earlier, bar, open)
    }

    if other < staple_count { break }

    spec before = all
    asked.grow_to(all.size, 0)
    count = ask(bit, bar, edit all, edit asked)
    spec doubted = all
    if count > 0 {
      intersect(asked[..count], lists.of(other), edit common)
      prove every recipe in common {
        any each in all { each.recipe == recipe }
      }

      credit(common, edit all)
      prove every at in 0..all.size {
        common.has(before[at].recipe)
          == (before[at].is_asked(bit, bar) and lists.has(other, before[at].recipe))
      }
    }

    spec open = bit
  }
}

// Writes the recipes that have one mark and clear the bar to the start of `asked`, and returns how
// many there are. Each loses that use, until it's confirmed.
inline fn ask(bit: Size, bar: Bar, edit all: [Candidate], edit asked: [u32]) -> Size {
  require bit < 64, all.size <= asked.size
  proved require are_rising(all) and every each in all { each.most_uses > 0 }
  claim never panics
  claim result <= all.size and are_asked(asked[..result], old all, bit, bar)
  claim every at, each in old all {
    all[at].recipe == each.recipe
      and all[at].maybe_uses == each.maybe_uses
      and all[at].most_uses == each.most_uses - Int(each.is_asked(bit, bar))
  }

  var count: Size = 0
  for edit candidate in all {
    is_asked = u32((candidate.maybe_uses >> bit) & 1)
      & u32(candidate.most_uses >= bar.uses_needed(candidate.recipe))
    asked[count] = candidate.recipe
    count += is_asked
    candidate.most_uses -= is_asked
  }

  count
}

// Gives a use back to each of the recipes that were confirmed.
inline fn credit(confirmed: [u32], edit all: [Candidate]) {
  proved require are_rising(all) and is_rising(confirmed)
  proved require every recipe in confirmed {
    any each in all { each.recipe == recipe }
  }

  proved require every each in all {
    if confirmed.has(each.recipe) { each.most_uses < u32.max_value() }
  }

  claim never panics
  claim terminates
  claim every at, each in old all {
    all[at].recipe == each.recipe
      and all[at].maybe_uses == each.maybe_uses
      and all[at].most_uses == each.most_uses + Int(confirmed.has(each.recipe))
  }

  var next: Size = 0
  for done, recipe in confirmed {
    invariant next == 0 or done > 0 and next < all.size and all[next].recipe == confirmed[done - 1]
    invariant every at, each in old all {
      all[at].recipe == each.recipe
        and all[at].maybe_uses == each.maybe_uses
        and all[at].most_uses == each.most_uses + Int(confirmed[..done].has(each.recipe))
    }

    spec target = (old all).find_where(each => each.recipe == recipe) else 0
    while all[next].recipe != recipe {
      invariant next <= target
      decreases target - next

      next += 1
    }

    all[next].most_uses += 1
  }
}

inline fn keep_those_that_clear(all: [Candidate], bar: Bar, edit found: List<Match>) {
  proved require are_rising(all)
  claim are_in_order(found) and are_kept(found, all, bar)

  found.clear()
  for each in all {
    if each.most_uses >= bar.uses_needed(each.recipe) {
      found.push(Match { recipe: each.recipe, uses: each.most_uses })
    }
  }
}
