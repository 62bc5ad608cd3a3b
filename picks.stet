// Keeps the best of the recipes that fit a kitchen, as they're offered one at a time.

// A recipe's number, and all that it's ranked by.
pub data Pick { recipe: u32, uses: u32 where it > 0, missing: Int, position: Size }

pub inline fn Pick.beats(self, other: Pick) -> Bool {
  if @uses != other.uses { return @uses > other.uses }
  if @missing != other.missing { return @missing < other.missing }
  @position < other.position
}

pub type Picks {
  pub readonly limit: Size where it > 0,
  kept: Heap<Pick>,  // The worst is on top.
}

pub fn Picks.new(limit: Size) -> Picks {
  require limit > 0

  Picks { limit, kept: Heap() }
}

// Returns the pick that another has to beat, or none while there's a place free.
pub inline fn Picks.last_place(self) -> Pick? {
  if @kept.size < @limit { none } else { @kept.peek() }
}

pub inline fn Picks.offer(edit self, pick: Pick) {
  if @kept.size < @limit {
    @kept.push(pick, is_worse)
  } else if @kept.peek() is some(worst) and pick.beats(worst) {
    @kept.replace_first(pick, is_worse)
  }
}

pub fn Picks.best_first(take self) -> List<Pick> {
  var best = (take @kept).into_list()
  best.sort_with((a, b) => a.beats(b))
  best
}

inline fn is_worse(a: Pick, b: Pick) -> Bool { b.beats(a) }
