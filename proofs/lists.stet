// The terms and lemmas that the proofs in lists.stet use.

part of lists

spec fn are_segments(parts: [Segment], ingredient_count: Int) -> Bool {
  parts.size <= segment_size and every part in parts {
    part.is_well_formed() and every owner in part.owners { owner < ingredient_count }
  }
}

spec fn Source.is_in(self, parts: [Segment]) -> Bool {
  @segment < parts.size
    and @block < parts[@segment].owners.size
    and @block < parts[@segment].blocks.size
}

spec fn Source.is_before(self, other: Source) -> Bool {
  @segment < other.segment or @segment == other.segment and @block < other.block
}

// A block and its last number are those of a source.
spec fn is_copy(parts: [Segment], source: Source, block: Block, last: u32) -> Bool {
  source.is_in(parts)
    and block == parts[source.segment].blocks[source.block]
    and last == source.segment * segment_size + block[block_size - 1]
}

// The sources are those of all of an owner's blocks, in order.
spec fn are_sources_of(parts: [Segment], owner: Int, sources: [Source]) -> Bool {
  (every at, source in sources {
    source.is_in(parts)
      and parts[source.segment].owners[source.block] == owner
      and every earlier in 0..at { sources[earlier].is_before(source) }
  })
    and every number, part in parts {
      every block, each in part.owners {
        if each == owner {
          any source in sources { source.segment == number and source.block == block }
        }
      }
    }
}

proof fn copies_make_a_list(parts: [Segment], owner: Int, sources: [Source], list: BlockList) {
  require every part in parts { part.is_well_formed() }
  require are_sources_of(parts, owner, sources), list.lasts.size == sources.size
  require every at, source in sources { is_copy(parts, source, list.blocks[at], list.lasts[at]) }
  claim list.is_well_formed()
  claim every recipe in 0..parts.size * segment_size {
    list.has(recipe) == parts[recipe / segment_size].has(owner, recipe % segment_size)
  }
}

spec fn owned_among(owners: [Ingredient], owner: Int) -> Int { owners.count(each => each == owner) }

spec fn owned_in(parts: [Segment], owner: Int) -> Int {
  parts.sum(part => owned_among(part.owners, owner))
}

// Each owner's sources run from its start to `next`, and are those before a block of a segment.
spec fn is_sorted_until(
  parts: [Segment],
  segment: Int,
  block: Int,
  starts: [Size],
  next: [Size],
  sources: [Source],
) -> Bool {
  next.size == starts.size
    and (every owner in 0..starts.size - 1 {
      starts[owner] <= next[owner] <= starts[owner + 1] <= sources.size
        and every at in starts[owner]..next[owner] {
          sources[at].is_in(parts)
            and parts[sources[at].segment].owners[sources[at].block] == owner
            and (sources[at].segment < segment
              or sources[at].segment == segment and sources[at].block < block)
            and every earlier in starts[owner]..at { sources[earlier].is_before(sources[at]) }
        }
    })
    and every number, part in parts {
      every each, owner in part.owners {
        if owner < starts.size - 1 and (number < segment or number == segment and each < block) {
          any at in starts[owner]..next[owner] {
            sources[at].segment == number and sources[at].block == each
          }
        }
      }
    }
}

// An owner's range isn't full while one of its blocks is still to come.
proof fn leaves_room(parts: [Segment], number: Int, block: Int) {
  require 0 <= number < parts.size, 0 <= block < parts[number].owners.size

  spec owners = parts[number].owners
  claim owned_in(parts[..number], owners[block]) + owned_among(owners[..block], owners[block])
    < owned_in(parts, owners[block])
}
