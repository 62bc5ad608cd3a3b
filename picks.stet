// Keeps the best of the recipes that fit a kitchen, as they're offered one at a time.

// A recipe's number, and all that it's ranked by.
pub data Pick { recipe: u32, uses: u32 where it > 0, missing: Int, position: Size }

pub spec fn Pick.is_above(self, uses: Int, missing: Int, position: Int) -> Bool {
  @uses > uses
    or @uses == uses and (@missing < missing or @missing == missing and @position < position)
}

inline fn Pick.beats(self, other: Pick) -> Bool {
  if @uses != other.uses { return @uses > other.uses }
  if @missing != other.missing { return @missing < other.missing }
  @position < other.position
}

inline fn is_worse(a: Pick, b: Pick) -> Bool { b.beats(a) }

pub type Picks {
  pub readonly limit: Size where it > 0,
  kept: Heap<Pick>,  // The worst is on top.
}
  claim @kept.size <= @limit and is_heap(@kept.items(), is_worse)
  claim @kept.items().all_distinct(each => each.position)

pub spec fn Picks.items(self) -> [Pick] { @kept.items() }

// A recipe is among the picks, or better ones take all of the places.
pub spec fn covers(picks: [Pick], limit: Int, uses: Int, missing: Int, position: Int) -> Bool {
  (any each in picks {
    each.uses == uses and each.missing == missing and each.position == position
  }) or picks.size == limit and every each in picks { each.is_above(uses, missing, position) }
}

pub spec fn are_ranked(picks: [Pick]) -> Bool {
  every j in 0..picks.size {
    every i in 0..j {
      picks[i].is_above(picks[j].uses, picks[j].missing, picks[j].position)
    }
  }
}

pub fn Picks.new(limit: Size) -> Picks {
  require limit > 0
  claim result.limit == limit and result.items().is_empty()

  Picks { limit, kept: Heap() }
}

// Returns the pick that another has to beat, or none while there's a place free.
pub inline fn Picks.last_place(self) -> Pick? {
  claim if result is some(worst) {
    @items().size == @limit
      and every each in @items() { each.is_above(worst.uses, worst.missing, worst.position + 1) }
  }

  // No pick is worse than the one on top.
  proof heap_root_is_minimum(@kept.items(), is_worse)
  if @kept.size < @limit { none } else { @kept.peek() }
}

internal inline fn Picks.offer(edit self, pick: Pick) {
  proved require every each in @items() { each.position != pick.position }
  claim never panics
  claim terminates
  claim @limit == old @limit
  claim every each in @items() { each == pick or (old self).items().has(each) }
  claim covers(@items(), @limit, pick.uses, pick.missing, pick.position)
  claim every uses: Int {
    every missing: Int {
      every position: Int {
        if covers((old self).items(), @limit, uses, missing, position) {
          covers(@items(), @limit, uses, missing, position)
        }
      }
    }
  }

  spec before = @kept.items()
  if @kept.size < @limit {
    @kept.push(pick, is_worse)
  } else if @kept.peek() is some(worst) and pick.beats(worst) {
    @kept.replace_first(pick, is_worse)
    proof permutation_distinct(@kept.items(), before.with_item_at(0, pick), each => each.position)
  }
}

pub fn Picks.best_first(take self) -> List<Pick> {
  claim is_permutation(result, (old self).items()) and are_ranked(result)

  var best = (take @kept).into_list()
  best.sort_with((a, b) => a.beats(b))
  best
}
