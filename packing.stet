// Keeps numbers in as few bytes as the largest of them needs.

// How many bytes each number of some kind takes.
pub type Width = Int where 1 <= it <= 8

// `load` always reads eight bytes, so each list of numbers ends with this many to spare.
pub const padding = 8

pub spec fn fits(number: Int, width: Int) -> Bool { 0 <= number < pow256(width) }

// Whether a number is stored at a place.
pub spec fn holds(bytes: [u8], at: Int, width: Int, number: Int) -> Bool {
  0 <= at <= at + width <= bytes.size and is_number(bytes[at..at + width], number)
}

pub spec fn is_number(bytes: [u8], number: Int) -> Bool {
  opaque

  little_endian(bytes) == number
}

pub fn width_for(largest: Size) -> Width {
  claim fits(largest, result)

  var width: Width = 1
  while width < 8 and largest >> (8 * width) != 0 { width += 1 }
  width
}

pub inline fn load(bytes: [u8], at: Size, width: Width) -> u64 {
  require at + padding <= bytes.size
  claim every number: Int {
    if holds(bytes, at, width, number) { result == number }
  }

  proof low_bytes(bytes[at..at + 8], width, bytes.load_le64(at))
  bytes.load_le64(at) & (u64.max_value() >> (64 - 8 * width))
}

// Writes a number. It may write zeros after it, where the next thing will go.
internal inline fn store(edit out: [u8], at: Size, width: Width, number: u64) {
  require at + width <= out.size
  proved require fits(number, width)
  claim holds(out, at, width, number) and out[..at] == (old out)[..at]

  if at + 8 <= out.size {
    out.store_le64(at, number)
  } else {
    bytes = number.le_bytes()
    out[at..at + width].copy_from(bytes[..width])
  }
}

proof fn low_bytes(bytes: [u8], width: Width, word: u64) {
  require bytes.size == 8, little_endian(bytes) == word
  claim little_endian(bytes[..width]) == word & (u64.max_value() >> (64 - 8 * width))

  splits(bytes, width)
  prove word & (u64.max_value() >> (64 - 8 * width)) == word % pow256(width)
}

proof fn splits(bytes: [u8], at: Int) {
  require 0 <= at <= bytes.size
  decreases at
  claim little_endian(bytes) == little_endian(bytes[..at]) + pow256(at) * little_endian(bytes[at..])

  if at > 0 { splits(bytes[1..], at - 1) }
}
