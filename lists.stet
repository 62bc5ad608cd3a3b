// Makes and holds each ingredient's list of the recipes that use it.

part proofs/lists

import parallel
import ./blocks { Block, BlockList, block_size, is_rising, segment_size }
import ./bounds { are_bounds, in_memory, lies_in_a_range }
import ./segments { Segment, has_answered, is_listed }
import ./vocabulary { Ingredient }

// The lists lie end to end, and an ingredient's blocks run from its start to the next one's.
pub type Lists {
  pub readonly recipe_count: Size where it <= 1 << 32,
  pub readonly ingredient_count: Size where it < 1 << 32,
  starts: List<Size>,
  blocks: List<Block>,
  lasts: List<u32>,
} where starts.size == ingredient_count + 1 and blocks.size == lasts.size
  claim are_bounds(@starts, @blocks.size)
  // Every list rises, and has only numbers that belong to recipes.
  claim every ingredient in 0..@ingredient_count {
    is_list(@blocks, @lasts, @starts[ingredient], @starts[ingredient + 1], @recipe_count)
  }

spec fn is_list(all: [Block], lasts: [u32], start: Int, end: Int, recipe_count: Int) -> Bool {
  opaque

  0 <= start <= end <= all.size == lasts.size
    and BlockList { blocks: all[start..end], lasts: lasts[start..end] }.is_well_formed()
    and every block in start..end { lasts[block] < recipe_count }
}

pub spec fn Lists.has(self, ingredient: Int, recipe: Int) -> Bool {
  opaque

  0 <= ingredient < @ingredient_count and @of(u32(ingredient)).has(recipe)
}

// The ingredients rise, so none is there twice, and each has a list.
pub spec fn are_indexed(lists: Lists, ingredients: [Ingredient]) -> Bool {
  is_rising(ingredients) and every each in ingredients { each < lists.ingredient_count }
}

// How many of some ingredients a recipe lists. If they're the leftovers, that's its uses.
pub spec fn count_listed(lists: Lists, ingredients: [Ingredient], recipe: Int) -> Int {
  ingredients.count(each => lists.has(each, recipe))
}

// Rising ingredients can't outnumber the lists.
pub proof fn are_few_enough(lists: Lists, ingredients: [Ingredient]) {
  require are_indexed(lists, ingredients)
  claim ingredients.size <= lists.ingredient_count

  prove every at in 0..ingredients.size { ingredients[at] >= at }
}

// Where a block is, among the segments.
data Origin { segment: u16, block: Size }

// `ingredients_of` is given an empty list, and adds a recipe's ingredients. One that it adds twice
// counts once.
pub fn Lists.new(
  recipe_count: Size,
  ingredient_count: Size,
  ingredients_of: pure fn(Size, edit List<Ingredient>),
) -> Lists {
  require recipe_count <= 1 << 32, ingredient_count < 1 << 32
  claim result.recipe_count == recipe_count and result.ingredient_count == ingredient_count
  claim every recipe in 0..recipe_count { has_answered(ingredients_of, recipe) }

  // An ingredient's list has every recipe that uses it, and no other.
  claim every ingredient in 0..ingredient_count {
    every recipe in 0..recipe_count {
      result.has(ingredient, recipe) == is_listed(ingredients_of, ingredient, recipe)
    }
  }

  parts = parallel.filled_by(recipe_count.ceil_div(segment_size), number => {
    first = number * segment_size
    Segment.new(first, min(segment_size, recipe_count - first), ingredient_count, ingredients_of)
  })

  join(parts, recipe_count, ingredient_count)
}

pub inline fn Lists.block_count(self, ingredient: Ingredient) -> Size {
  require ingredient < @ingredient_count
  claim result == @of(ingredient).lasts.size

  @starts[ingredient + 1] - @starts[ingredient]
}

pub inline fn Lists.of(self, ingredient: Ingredient) -> BlockList {
  require ingredient < @ingredient_count
  claim never panics
  claim result.is_well_formed() and every last in result.lasts { last < @recipe_count }

  (start, end) = (@starts[ingredient], @starts[ingredient + 1])
  BlockList { blocks: @blocks[start..end], lasts: @lasts[start..end] }
}

fn join(parts: [Segment], recipe_count: Size, ingredient_count: Size) -> Lists {
  require recipe_count <= 1 << 32, ingredient_count < 1 << 32
  require parts.size == recipe_count.ceil_div(segment_size)
  proved require are_segments(parts, ingredient_count)
  proved require every number, part in parts {
    every block in part.blocks { number * segment_size + block[block_size - 1] < recipe_count }
  }

  claim result.recipe_count == recipe_count and result.ingredient_count == ingredient_count
  claim every ingredient in 0..ingredient_count {
    every recipe in 0..recipe_count {
      result.has(ingredient, recipe)
        == parts[recipe / segment_size].has(ingredient, recipe % segment_size)
    }
  }

  (starts, origins) = sort_by_owner(parts, ingredient_count)
  (all_blocks, lasts) = copy_blocks(parts, origins)
  prove every owner in 0..ingredient_count {
    is_list(all_blocks, lasts, starts[owner], starts[owner + 1], recipe_count)
      and every recipe in 0..recipe_count {
        BlockList {
          blocks: all_blocks[starts[owner]..starts[owner + 1]],
          lasts: lasts[starts[owner]..starts[owner + 1]],
        }.has(recipe) == parts[recipe / segment_size].has(owner, recipe % segment_size)
      }
  } by {
    spec start = starts[owner]
    spec end = starts[owner + 1]
    spec list = BlockList { blocks: all_blocks[start..end], lasts: lasts[start..end] }
    copies_make_a_list(parts, owner, origins[start..end], list)
  }

  Lists { recipe_count, ingredient_count, starts, blocks: all_blocks, lasts }
}

// Returns the blocks that the origins name, and the whole of each one's last number.
fn copy_blocks(parts: [Segment], origins: [Origin]) -> (List<Block>, List<u32>) {
  proved require every origin in origins { origin.is_in(parts) }
  claim result.0.size == result.1.size == origins.size
  claim every at, origin in origins { is_copy(parts, origin, result.0[at], result.1[at]) }

  var copies = List.filled(origins.size, [u16(0); block_size])
  var lasts = List.filled(origins.size, u32(0))
  chunk_size = 1 << 14
  parallel.each_index(origins.size.ceil_div(chunk_size), chunk => {
    edit chunk_blocks = copies.chunk_up_to(chunk, chunk_size)
    edit chunk_lasts = lasts.chunk_up_to(chunk, chunk_size)
    copy_chunk(parts, origins.chunk_up_to(chunk, chunk_size), edit chunk_blocks, edit chunk_lasts)
  })

  (copies, lasts)
}

fn copy_chunk(parts: [Segment], origins: [Origin], edit copies: [Block], edit lasts: [u32]) {
  require copies.size == lasts.size == origins.size
  proved require every origin in origins { origin.is_in(parts) }
  claim every at, origin in origins { is_copy(parts, origin, copies[at], lasts[at]) }

  for at, origin in origins {
    block = parts[origin.segment].blocks[origin.block]
    copies[at] = block
    lasts[at] = u32(origin.segment) * segment_size + u32(block[block_size - 1])
  }
}

// Returns where each ingredient's blocks start, and then where they all end.
fn starts_by_owner(parts: [Segment], ingredient_count: Size) -> List<Size> {
  require ingredient_count < 1 << 32
  proved require are_segments(parts, ingredient_count)
  claim result.size == ingredient_count + 1 and result[0] == 0
  claim are_bounds(result, result[ingredient_count])
  claim every owner in 0..ingredient_count {
    result[owner + 1] == result[owner] + owned_in(parts, owner)
  }

  var starts = List<Size>.filled(ingredient_count + 1, 0)
  for number, part in parts {
    for block, owner in part.owners {
      invariant every at in 1..starts.size {
        starts[at] == owned_in(parts[..number], at - 1) + owned_among(part.owners[..block], at - 1)
      }

      starts[owner + 1] = in_memory(starts[owner + 1] + 1)
    }
  }

  for at in 1..starts.size {
    invariant starts[0] == 0 and are_bounds(starts[..at], starts[at - 1])
    invariant every i in 1..at { starts[i] == starts[i - 1] + owned_in(parts, i - 1) }

    starts[at] = in_memory(starts[at] + starts[at - 1])
  }

  starts
}

// Returns where each ingredient's blocks start, and where to get each block. This counting sort is
// stable, so every list comes out rising.
fn sort_by_owner(parts: [Segment], ingredient_count: Size) -> (List<Size>, List<Origin>) {
  require ingredient_count < 1 << 32
  proved require are_segments(parts, ingredient_count)
  claim result.0.size == ingredient_count + 1 and are_bounds(result.0, result.1.size)
  claim every origin in result.1 { origin.is_in(parts) }
  claim every owner in 0..ingredient_count {
    are_origins_of(parts, owner, result.1[result.0[owner]..result.0[owner + 1]])
  }

  starts = starts_by_owner(parts, ingredient_count)
  var next = copy starts
  var origins = List.filled(starts[ingredient_count], Origin { segment: 0, block: 0 })
  for number, part in parts {
    for block, owner in part.owners {
      invariant every each in 0..ingredient_count {
        next[each]
          == starts[each]
            + owned_in(parts[..number], each)
            + owned_among(part.owners[..block], each)
      }

      invariant is_sorted_until(parts, number, block, starts, next, origins)

      proof leaves_room(parts, number, block)
      origins[next[owner]] = Origin { segment: u16(number), block }
      next[owner] += 1
    }
  }

  prove every at in 0..origins.size { origins[at].is_in(parts) } by { lies_in_a_range(starts, at) }
  (starts, origins)
}
