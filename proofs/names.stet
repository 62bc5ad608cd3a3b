// The terms and lemmas that the proofs in names.stet use.

part of names

// A name that can't be cached has a tag with no size, which matches no name that can.
spec fn is_tag_of(tag: Tag, name: Str) -> Bool {
  opaque

  if is_cacheable(name) { tag == tag_of(name) } else { tag[3] == 0 }
}

proof fn tags_are_unique(tag: Tag, name: Str, other: Str) {
  require is_cacheable(name), tag == tag_of(name), is_tag_of(tag, other)
  claim name == other

  prove tag[3] >> 32 == name.size
  prove tag[3] >> 32 == other.size

  if name.size >= 4 {
    prove every word in 0..7 { word_at(name, 4 * word) == word_at(other, 4 * word) }
  }
}
