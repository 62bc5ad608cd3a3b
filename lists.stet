// Makes and holds each ingredient's list of the recipes that use it.

import parallel
import ./blocks { Block, BlockList, block_size, segment_size }
import ./segments { Segment }
import ./vocabulary { Ingredient }

// The lists lie end to end, and an ingredient's blocks run from its start to the next one's.
pub type Lists { starts: List<Size>, blocks: List<Block>, lasts: List<u32> }

// Where a block is, among the segments.
data Source { segment: u32, block: u32 }

// `ingredients_of` is given an empty list, and adds a recipe's ingredients. One that it adds twice
// counts once.
pub fn Lists.new(
  recipe_count: Size,
  ingredient_count: Size,
  ingredients_of: pure fn(Size, edit List<Ingredient>),
) -> Lists {
  require recipe_count <= 1 << 32

  parts = parallel.filled_by(recipe_count.ceil_div(segment_size), number => {
    first = number * segment_size
    Segment.new(first, min(segment_size, recipe_count - first), ingredient_count, ingredients_of)
  })

  (starts, sources) = sort_by_owner(parts, ingredient_count)
  var all_blocks = List.filled(sources.size, [u16(0); block_size])
  var lasts = List.filled(sources.size, u32(0))
  chunk_size = 1 << 14
  parallel.each_index(sources.size.ceil_div(chunk_size), chunk => {
    edit chunk_blocks = all_blocks.chunk_up_to(chunk, chunk_size)
    edit chunk_lasts = lasts.chunk_up_to(chunk, chunk_size)
    for at, source in sources.chunk_up_to(chunk, chunk_size) {
      block = parts[source.segment].blocks[source.block]
      chunk_blocks[at] = block
      chunk_lasts[at] = (source.segment << 16) | u32(block[block_size - 1])
    }
  })

  Lists { starts, blocks: all_blocks, lasts }
}

pub inline fn Lists.block_count(self, ingredient: Ingredient) -> Size {
  @starts[ingredient + 1] - @starts[ingredient]
}

pub inline fn Lists.of(self, ingredient: Ingredient) -> BlockList {
  (start, end) = (@starts[ingredient], @starts[ingredient + 1])
  BlockList { blocks: @blocks[start..end], lasts: @lasts[start..end] }
}

// Returns where each ingredient's blocks start, and where to get each block. This counting sort is
// stable, so every list comes out rising.
fn sort_by_owner(parts: [Segment], ingredient_count: Size) -> (List<Size>, List<Source>) {
  var starts = List<Size>.filled(ingredient_count + 1, 0)
  for segment in parts {
    for owner in segment.owners { starts[owner + 1] += 1 }
  }

  for at in 1..starts.size { starts[at] += starts[at - 1] }

  var next = copy starts
  var sources = List.filled(starts[ingredient_count], Source { segment: 0, block: 0 })
  for number, segment in parts {
    for block, owner in segment.owners {
      sources[next[owner]] = Source { segment: u32(number), block: u32(block) }
      next[owner] += 1
    }
  }

  (starts, sources)
}
