// The terms and lemmas that the proofs in lists.stet use.

part of lists

spec fn are_segments(parts: [Segment], ingredient_count: Int) -> Bool {
  parts.size <= segment_size and every part in parts {
    part.is_well_formed() and every owner in part.owners { owner < ingredient_count }
  }
}

spec fn Origin.is_in(self, parts: [Segment]) -> Bool {
  @segment < parts.size
    and @block < parts[@segment].owners.size
    and @block < parts[@segment].blocks.size
}

spec fn Origin.is_before(self, other: Origin) -> Bool {
  @segment < other.segment or @segment == other.segment and @block < other.block
}

// A block and its last number are those of an origin.
spec fn is_copy(parts: [Segment], origin: Origin, block: Block, last: u32) -> Bool {
  origin.is_in(parts)
    and block == parts[origin.segment].blocks[origin.block]
    and last == origin.segment * segment_size + block[block_size - 1]
}

// The origins are those of all of an owner's blocks, in order.
spec fn are_origins_of(parts: [Segment], owner: Int, origins: [Origin]) -> Bool {
  (every at, origin in origins {
    origin.is_in(parts)
      and parts[origin.segment].owners[origin.block] == owner
      and every earlier in 0..at { origins[earlier].is_before(origin) }
  })
    and every number, part in parts {
      every block, each in part.owners {
        if each == owner {
          any origin in origins { origin.segment == number and origin.block == block }
        }
      }
    }
}

proof fn copies_make_a_list(parts: [Segment], owner: Int, origins: [Origin], list: BlockList) {
  require every part in parts { part.is_well_formed() }
  require are_origins_of(parts, owner, origins), list.lasts.size == origins.size
  require every at, origin in origins { is_copy(parts, origin, list.blocks[at], list.lasts[at]) }
  claim list.is_well_formed()
  claim every recipe in 0..parts.size * segment_size {
    list.has(recipe) == parts[recipe / segment_size].has(owner, recipe % segment_size)
  }
}

spec fn owned_among(owners: [Ingredient], owner: Int) -> Int { owners.count(each => each == owner) }

spec fn owned_in(parts: [Segment], owner: Int) -> Int {
  parts.sum(part => owned_among(part.owners, owner))
}

// Each owner's origins run from its start to `next`, and are those before a block of a segment.
spec fn is_sorted_until(
  parts: [Segment],
  segment: Int,
  block: Int,
  starts: [Size],
  next: [Size],
  origins: [Origin],
) -> Bool {
  next.size == starts.size
    and (every owner in 0..starts.size - 1 {
      starts[owner] <= next[owner] <= starts[owner + 1] <= origins.size
        and every at in starts[owner]..next[owner] {
          origins[at].is_in(parts)
            and parts[origins[at].segment].owners[origins[at].block] == owner
            and (origins[at].segment < segment
              or origins[at].segment == segment and origins[at].block < block)
            and every earlier in starts[owner]..at { origins[earlier].is_before(origins[at]) }
        }
    })
    and every number, part in parts {
      every each, owner in part.owners {
        if owner < starts.size - 1 and (number < segment or number == segment and each < block) {
          any at in starts[owner]..next[owner] {
            origins[at].segment == number and origins[at].block == each
          }
        }
      }
    }
}

// An owner's range isn't full while one of its blocks is still to come.
proof fn leaves_room(parts: [Segment], number: Int, block: Int) {
  require 0 <= number < parts.size, 0 <= block < parts[number].owners.size

  spec owners = parts[number].owners
  claim owned_in(parts[..number], owners[block]) + owned_among(owners[..block], owners[block])
    < owned_in(parts, owners[block])
}
