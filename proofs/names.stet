// The terms and lemmas that the proofs in names.stet use.

part of names

// A name that can't be cached has a key with no size, which matches no name that can.
spec fn is_key_of(key: Key, name: Str) -> Bool {
  opaque

  if is_cacheable(name) { key == key_of(name) } else { key[3] == 0 }
}

proof fn keys_are_unique(key: Key, name: Str, other: Str) {
  require is_cacheable(name), key == key_of(name), is_key_of(key, other)
  claim name == other

  prove key[3] >> 32 == name.size
  prove is_cacheable(other) and key == key_of(other)
  prove key[3] >> 32 == other.size

  if name.size >= 4 {
    prove every word in 0..7 { word_at(name, 4 * word) == word_at(other, 4 * word) } by {
      cases word
    }

    prove every at in 0..name.size { name[at] == other[at] } by {
      prove word_at(name, 4 * (at / 4)) == word_at(other, 4 * (at / 4))
      same_word_same_bytes(name, other, min(at / 4 * 4, name.size - 4))
    }
  } else {
    prove every at in 0..name.size { name[at] == other[at] }
  }
}

proof fn same_word_same_bytes(a: [u8], b: [u8], from: Int) {
  require 0 <= from, from + 4 <= a.size == b.size, a.load_le32(from) == b.load_le32(from)
  claim every at in from..from + 4 { a[at] == b[at] }

  loads_32(a, from)
  loads_32(b, from)
  little_endian_same(a[from..from + 4], b[from..from + 4])
}
