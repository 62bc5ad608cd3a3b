// The terms and lemmas that the proofs in names.stet use.

part of names

// A name that can't be cached has a key with no size, which matches no name that can.
spec fn is_key_of(key: Key, name: Str) -> Bool {
  opaque

  if is_cacheable(name) { key == key_of(name) } else { key[3] == 0 }
}

proof fn keys_are_unique(key: Key, name: Str, other: Str) {
  require is_cacheable(name), key == key_of(name), is_key_of(key, other)
  claim name == other

  prove key[3] >> 32 == name.size
  prove key[3] >> 32 == other.size

  if name.size >= 4 {
    prove every word in 0..7 { word_at(name, 4 * word) == word_at(other, 4 * word) }
  }
}
