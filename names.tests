fn expect_numbered_like_a_list(added: [Text]) {
  var names = Names.new(), plain = List<Text>()
  for name in added + added {
    expect names.find(name) == plain.find(name).map(at => u32(at))
    plain.push_unique(name)
    number = names.add(name)
    expect plain[number] == name and names.name(number) == name
  }

  expect names.count() == plain.size
}

test "any names are numbered in the order in which they come" (added: List<Text>) {
  expect_numbered_like_a_list(added)
}

test "names that differ only in size are told apart" {
  byte = each("a", "\u{0}")
  expect_numbered_like_a_list(List.filled_by(2 * longest_cached, size => byte.repeat(size)))
}

test "every byte of a name is in its tag" {
  for size in 1..=longest_cached {
    for at in 0..size {
      expect tag_of("a".repeat(at) + "b" + "a".repeat(size - at - 1)) != tag_of("a".repeat(size))
    }
  }
}

test "more names than the cache holds are all found" {
  var names = Names.new()
  count = (1 << cache_bits) + 100
  for number in 0..count { expect names.add("food {number}") == number }
  for number in 0..count { expect names.find("food {number}") == u32(number) }
}
