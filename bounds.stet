// Helps with a list of starts, which cuts another list into ranges that lie end to end.

// A total of things that are in memory, or are about to be. No machine has room for 2^56.
pub inline fn in_memory(total: Int) -> Size {
  claim result == total

  Size.of(total) else panic("the collection fits in memory")
}

// The starts never fall, and none is past the total.
pub spec fn are_bounds(starts: [Size], total: Int) -> Bool {
  every j in 0..starts.size {
    starts[j] <= total and every i in 0..j { starts[i] <= starts[j] }
  }
}

pub proof fn lies_in_a_range(starts: [Size], at: Int) {
  require starts.size > 0, starts[0] <= at < starts[starts.size - 1]
  claim any owner in 0..starts.size - 1 { starts[owner] <= at < starts[owner + 1] }
}
