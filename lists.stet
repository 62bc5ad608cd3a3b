// Makes and holds each ingredient's list of the recipes that use it.

import parallel
import ./blocks { Block, BlockList, block_size, segment_size }
import ./vocabulary { Ingredient }

// The lists lie end to end, and an ingredient's blocks run from its start to the next one's.
pub type Lists { starts: List<Size>, blocks: List<Block>, lasts: List<u32> }

// The blocks of one segment's recipes, in the order in which they were begun.
type Segment { blocks: List<Block> = [], owners: List<Ingredient> = [] }

// Where a block is, among the segments.
data Source { segment: u32, block: u32 }

// `ingredients_of` is given an empty list, and adds a recipe's ingredients, with none twice.
pub fn Lists.new(
  recipe_count: Size,
  ingredient_count: Size,
  ingredients_of: pure fn(Size, edit List<Ingredient>),
) -> Lists {
  segments = parallel.filled_by(recipe_count.ceil_div(segment_size), number => {
    first = number * segment_size
    Segment.new(
      min(segment_size, recipe_count - first),
      ingredient_count,
      (at, edit ingredients) => { ingredients_of(first + at, edit ingredients) },
    )
  })

  (starts, sources) = sort_by_owner(segments, ingredient_count)
  var all_blocks = List.filled(sources.size, [u16(0); block_size])
  var lasts = List.filled(sources.size, u32(0))
  chunk_size = 1 << 14
  parallel.each_index(sources.size.ceil_div(chunk_size), chunk => {
    edit chunk_blocks = all_blocks.chunk_up_to(chunk, chunk_size)
    edit chunk_lasts = lasts.chunk_up_to(chunk, chunk_size)
    for at, source in sources.chunk_up_to(chunk, chunk_size) {
      block = segments[source.segment].blocks[source.block]
      chunk_blocks[at] = block
      chunk_lasts[at] = (source.segment << 16) | u32(block[block_size - 1])
    }
  })

  Lists { starts, blocks: all_blocks, lasts }
}

pub inline fn Lists.block_count(self, ingredient: Ingredient) -> Size {
  @starts[ingredient + 1] - @starts[ingredient]
}

pub inline fn Lists.of(self, ingredient: Ingredient) -> BlockList {
  (start, end) = (@starts[ingredient], @starts[ingredient + 1])
  BlockList { blocks: @blocks[start..end], lasts: @lasts[start..end] }
}

inline fn Segment.new(
  recipe_count: Size,
  ingredient_count: Size,
  ingredients_of: fn(Size, edit List<Ingredient>),
) -> Segment {
  // Where each ingredient's next number goes, counting in lanes. At a block's edge it needs a new
  // one.
  var next = List<Size>.filled(ingredient_count, 0)
  var segment = Segment {}, ingredients = List<Ingredient>()
  for recipe in 0..recipe_count {
    ingredients.clear()
    ingredients_of(recipe, edit ingredients)
    for ingredient in ingredients {
      var at = next[ingredient]
      if at % block_size == 0 {
        at = segment.blocks.size * block_size
        segment.blocks.push([u16(0); block_size])
        segment.owners.push(ingredient)
      }

      segment.blocks[at / block_size][at % block_size] = u16(recipe)
      next[ingredient] = at + 1
    }
  }

  for at in next {
    if at % block_size == 0 { continue }

    edit block = segment.blocks[at / block_size]
    last = block[at % block_size - 1]
    block[at % block_size..].fill(last)
  }

  segment
}

// Returns where each ingredient's blocks start, and where to get each block. This counting sort is
// stable, so every list comes out rising.
fn sort_by_owner(segments: [Segment], ingredient_count: Size) -> (List<Size>, List<Source>) {
  var starts = List<Size>.filled(ingredient_count + 1, 0)
  for segment in segments {
    for owner in segment.owners { starts[owner + 1] += 1 }
  }

  for at in 1..starts.size { starts[at] += starts[at - 1] }

  var next = copy starts
  var sources = List.filled(starts[ingredient_count], Source { segment: 0, block: 0 })
  for number, segment in segments {
    for block, owner in segment.owners {
      sources[next[owner]] = Source { segment: u32(number), block: u32(block) }
      next[owner] += 1
    }
  }

  (starts, sources)
}
