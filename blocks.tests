test "seeking finds the first block that doesn't end too soon, however far off it is" {
  lasts = List.filled_by(each(0, 15, 16, 40, far + 40), block => u32(2 * block + 1))
  list = BlockList { blocks: lasts.map(last => [u16(last); block_size]), lasts }
  from = min(each(0, 3), lasts.size)
  for number in 0..=2 * lasts.size + 1 {
    expect list.seek(from, u32(number)) == max(from, number / 2)
  }
}
