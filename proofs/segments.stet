// The terms that the proofs in segments.stet use.

part of segments

spec fn Filler.is_written(self, block: Int, lane: Int) -> Bool {
  0 <= block < @owners.size
    and @owners[block] < @next.size
    and block * block_size + lane < @next[@owners[block]]
}

spec fn Filler.has(self, ingredient: Int, recipe: Int) -> Bool {
  any block in 0..min(@blocks.size, @owners.size) {
    @owners[block] == ingredient
      and any lane in 0..block_size { @is_written(block, lane) and @blocks[block][lane] == recipe }
  }
}

// Each ingredient's numbers rise, and none is above `latest`.
spec fn Filler.is_in_order(self, latest: Int) -> Bool {
  @blocks.size == @owners.size
    and (every block in 0..@blocks.size { @is_written(block, 0) })
    and (every ingredient, at in @next {
      at == 0 or (at <= @owners.size * block_size and @owners[(at - 1) / block_size] == ingredient)
    })
    and (every block in 0..@blocks.size {
      every lane in 0..block_size {
        if @is_written(block, lane) {
          @blocks[block][lane] <= latest
            and every i in 0..lane { @blocks[block][i] < @blocks[block][lane] }
        }
      }
    })
    and every block in 0..@blocks.size {
      every earlier in 0..block {
        if @owners[earlier] == @owners[block] {
          @blocks[earlier][block_size - 1] < @blocks[block][0]
        }
      }
    }
}
