// Sorts one segment's recipes into blocks, by ingredient. lists.stet joins the segments up.

part proofs/segments

import ./blocks { Block, block_size, rises_to_its_last, segment_size }
import ./vocabulary { Ingredient }

// The blocks of one segment's recipes, in the order in which they were begun.
pub data Segment { blocks: List<Block> = [], owners: List<Ingredient> = [] }

// Each block rises, and begins above its owner's earlier blocks.
pub spec fn Segment.is_well_formed(self) -> Bool {
  @blocks.size == @owners.size and every block in 0..@blocks.size {
    rises_to_its_last(@blocks[block]) and @follows_the_earlier(block)
  }
}

pub spec fn Segment.follows_the_earlier(self, block: Int) -> Bool {
  require 0 <= block < @blocks.size == @owners.size

  every earlier in 0..block {
    if @owners[earlier] == @owners[block] { @blocks[earlier][block_size - 1] < @blocks[block][0] }
  }
}

pub spec fn Segment.has(self, ingredient: Int, recipe: Int) -> Bool {
  any block in 0..min(@blocks.size, @owners.size) {
    @owners[block] == ingredient and any lane in 0..block_size { @blocks[block][lane] == recipe }
  }
}

// What `ingredients_of` says of a recipe. To a proof, that's none if the call doesn't return.
fn listed(ingredients_of: pure fn(Size, edit List<Ingredient>), recipe: Size) -> List<Ingredient>? {
  var ingredients = List<Ingredient>()
  ingredients_of(recipe, edit ingredients)
  ingredients
}

pub spec fn has_answered(
  ingredients_of: pure fn(Size, edit List<Ingredient>),
  recipe: Int,
) -> Bool {
  opaque

  0 <= recipe <= 1 << 32 and listed(ingredients_of, recipe) is not none
}

pub spec fn is_listed(
  ingredients_of: pure fn(Size, edit List<Ingredient>),
  ingredient: Int,
  recipe: Int,
) -> Bool {
  opaque

  0 <= recipe <= 1 << 32
    and listed(ingredients_of, recipe) is some(its)
    and any each in its { each == ingredient }
}

// Makes the segment of the recipes from `first` on.
pub inline fn Segment.new(
  first: Size,
  recipe_count: Size,
  ingredient_count: Size,
  ingredients_of: pure fn(Size, edit List<Ingredient>),
) -> Segment {
  require recipe_count <= segment_size, first + recipe_count <= 1 << 32
  claim result.is_well_formed()
  claim every recipe in first..first + recipe_count { has_answered(ingredients_of, recipe) }
  claim every owner in result.owners { owner < ingredient_count }
  claim every block in result.blocks { block[block_size - 1] < recipe_count }
  claim every ingredient in 0..ingredient_count {
    every recipe in 0..segment_size {
      result.has(ingredient, recipe)
        == (recipe < recipe_count and is_listed(ingredients_of, ingredient, first + recipe))
    }
  }

  var filler = Filler { next: List.filled(ingredient_count, 0) }, ingredients = List<Ingredient>()
  for recipe in 0..recipe_count {
    invariant every ingredient in 0..ingredient_count {
      every other in 0..segment_size {
        filler.has(ingredient, other)
          == (other < recipe and is_listed(ingredients_of, ingredient, first + other))
      }
    }

    ingredients.clear()
    ingredients_of(first + recipe, edit ingredients)
    filler.add_all(u16(recipe), ingredients)
  }

  segment = filler.finish()
  prove every at, block in segment.blocks { segment.has(segment.owners[at], block[block_size - 1]) }
  segment
}

// A segment that's being made. `next` has where each ingredient's next number goes, counting in
// lanes. At a block's edge it needs a new one.
type Filler { blocks: List<Block> = [], owners: List<Ingredient> = [], next: List<Size> }

inline fn Filler.add_all(edit self, recipe: u16, ingredients: [Ingredient]) {
  proved require @is_in_order(recipe)
  claim @is_in_order(recipe) and @next.size == old @next.size
  claim every ingredient in 0..@next.size {
    every other in 0..segment_size {
      @has(ingredient, other)
        == ((old self).has(ingredient, other)
          or other == recipe and any each in ingredients { each == ingredient })
    }
  }

  for each in ingredients { @add(recipe, each) }
}

// Adds a recipe to an ingredient's blocks, unless it's there already.
inline fn Filler.add(edit self, recipe: u16, ingredient: Ingredient) {
  proved require @is_in_order(recipe)
  claim @is_in_order(recipe) and @next.size == old @next.size
  claim @has(ingredient, recipe)
  claim every owner in 0..@next.size {
    every other in 0..segment_size {
      if owner != ingredient or other != recipe {
        @has(owner, other) == (old self).has(owner, other)
      }
    }
  }

  var at = @next.get(ingredient) else panic("every ingredient has been counted")
  if at > 0 and @blocks[(at - 1) / block_size][(at - 1) % block_size] == recipe { return }

  if at % block_size == 0 {
    at = @blocks.size * block_size
    @blocks.push([u16(0); block_size])
    @owners.push(ingredient)
  }

  @blocks[at / block_size][at % block_size] = recipe
  @next[ingredient] = at + 1
}

// Fills up each ingredient's last block.
fn Filler.finish(take self) -> Segment {
  proved require @is_in_order(segment_size)
  claim result.is_well_formed() and result.owners == old @owners
  claim every ingredient in 0..old @next.size {
    every recipe in 0..segment_size {
      result.has(ingredient, recipe) == (old self).has(ingredient, recipe)
    }
  }

  spec before = self
  for ingredient, at in @next {
    invariant every block in 0..@blocks.size {
      every lane in 0..block_size {
        @blocks[block][lane]
          == if @owners[block] >= ingredient or before.is_written(block, lane) {
            before.blocks[block][lane]
          } else {
            before.blocks[block][(@next[@owners[block]] - 1) % block_size]
          }
      }
    }

    if at % block_size == 0 { continue }

    edit block = @blocks[at / block_size]
    last = block[at % block_size - 1]
    block[at % block_size..].fill(last)
  }

  Segment { blocks: take @blocks, owners: take @owners }
}
