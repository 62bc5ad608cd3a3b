// Keeps the best matches that a search with a kitchen has found so far.
//
// shortlist.stet does that job for a search of leftovers alone, and neither can do the other's.
// That one breaks a tie by the recipe's number, which says nothing of what's missing once there's a
// cupboard. This one is offered each recipe once, with all that it's ranked by. That takes reading
// the recipe's record, and a search of leftovers alone is quick because it reads none.

// A recipe's number, and all that it's ranked by.
pub data KitchenMatch { recipe: u32, uses: u32 where it > 0, missing: Int, position: Size }

pub spec fn KitchenMatch.is_above(self, uses: Int, missing: Int, position: Int) -> Bool {
  @uses > uses
    or @uses == uses and (@missing < missing or @missing == missing and @position < position)
}

inline fn KitchenMatch.beats(self, other: KitchenMatch) -> Bool {
  if @uses != other.uses { return @uses > other.uses }
  if @missing != other.missing { return @missing < other.missing }
  @position < other.position
}

inline fn is_worse(a: KitchenMatch, b: KitchenMatch) -> Bool { b.beats(a) }

pub type KitchenShortlist {
  pub readonly limit: Size where it > 0,
  kept: Heap<KitchenMatch>,  // The worst is on top.
}
  claim @kept.size <= @limit and is_heap(@kept.items(), is_worse)
  claim @kept.items().all_distinct(each => each.position)

pub spec fn KitchenShortlist.items(self) -> [KitchenMatch] { @kept.items() }

// A recipe is among the matches, or better ones take all of the places.
pub spec fn covers(
  matches: [KitchenMatch],
  limit: Int,
  uses: Int,
  missing: Int,
  position: Int,
) -> Bool {
  (any each in matches {
    each.uses == uses and each.missing == missing and each.position == position
  }) or matches.size == limit and every each in matches { each.is_above(uses, missing, position) }
}

pub spec fn are_fully_ranked(matches: [KitchenMatch]) -> Bool {
  every j in 0..matches.size {
    every i in 0..j {
      matches[i].is_above(matches[j].uses, matches[j].missing, matches[j].position)
    }
  }
}

pub fn KitchenShortlist.new(limit: Size) -> KitchenShortlist {
  require limit > 0
  claim result.limit == limit and result.items().is_empty()

  KitchenShortlist { limit, kept: Heap() }
}

// Returns the match that another has to beat, or none while there's a place free.
pub inline fn KitchenShortlist.last_place(self) -> KitchenMatch? {
  claim if result is some(worst) {
    @items().size == @limit
      and every each in @items() { each.is_above(worst.uses, worst.missing, worst.position + 1) }
  }

  // No match is worse than the one on top.
  proof heap_root_is_minimum(@kept.items(), is_worse)
  if @kept.size < @limit { none } else { @kept.peek() }
}

internal inline fn KitchenShortlist.offer(edit self, found: KitchenMatch) {
  proved require every each in @items() { each.position != found.position }
  claim never panics
  claim terminates
  claim @limit == old @limit
  claim every each in @items() { each == found or (old self).items().has(each) }
  claim covers(@items(), @limit, found.uses, found.missing, found.position)
  claim every uses: Int {
    every missing: Int {
      every position: Int {
        if covers((old self).items(), @limit, uses, missing, position) {
          covers(@items(), @limit, uses, missing, position)
        }
      }
    }
  }

  spec before = @kept.items()
  if @kept.size < @limit {
    @kept.push(found, is_worse)
  } else if @kept.peek() is some(worst) and found.beats(worst) {
    @kept.replace_first(found, is_worse)
    proof permutation_distinct(@kept.items(), before.with_item_at(0, found), each => each.position)
  }
}

pub fn KitchenShortlist.best_first(take self) -> List<KitchenMatch> {
  claim is_permutation(result, (old self).items()) and are_fully_ranked(result)

  var best = (take @kept).into_list()
  best.sort_with((a, b) => a.beats(b))
  best
}
