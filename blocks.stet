// A block is eight numbers in a vector register, and a lane is one of them. Inside a `simd fn`,
// each function here becomes one to three instructions.

// Eight u32s fill one AVX2 vector.
pub const block_size = 8

pub type Block = [u32; block_size]

// For each mask of lanes, the positions of its set bits. One shuffle by a row of this table moves
// the chosen lanes of a block to its front.
const packing_orders: [Block; 256] = make_packing_orders()

pub inline fn load(numbers: [u32], at: Size) -> Block {
  require at + block_size <= numbers.size

  var block = [u32(0); block_size]
  for lane in 0..block_size { block[lane] = numbers[at + lane] }
  block
}

// Returns a mask with a bit for each lane that isn't zero. The first lane has the lowest bit.
pub inline fn nonzero_lanes(block: Block) -> u8 {
  var mask: u32 = 0
  for lane in 0..block_size {
    mask |= if block[lane] != 0 { u32(1) << lane } else { 0 }
  }

  u8(mask)
}

// Writes the lanes that `mask` chooses to the start of `out`. The rest of `out` gets filler.
pub inline fn store_lanes(block: Block, mask: u8, edit out: [u32]) {
  require out.size == block_size

  // Every position in the table is below 8. The `& 7` shows that, so that this is one shuffle.
  var packed = [u32(0); block_size]
  for lane in 0..block_size { packed[lane] = block[Int(packing_orders[mask][lane] & 7)] }
  for lane in 0..block_size { out[lane] = packed[lane] }
}

fn make_packing_orders() -> [Block; 256] {
  var orders = [[u32(0); block_size]; 256]
  for mask in 0..256 {
    var count = 0
    for lane in 0..block_size {
      if ((mask >> lane) & 1) == 1 {
        orders[mask][count] = u32(lane)
        count += 1
      }
    }
  }

  orders
}
