// Numbers names from 0, in the order in which they're first added. Every byte of a name counts.
//
// A map has them all. In front of it is a cache, which finds a short name with no branch on its
// length. Names that collide there only fall back on the map, so they can't make it crawl.

part proofs/names

const cache_bits = 16
const longest_cached = 28

// The bytes and size of a name that's short enough. No two names have the same tag.
type Tag = [u64; 4]

pub type Names {
  numbers: Map<Text, u32> = Map(),
  tags: List<Tag> = [],    // By number.
  cache: List<u32> = [0],  // By the hash of a tag, the number that last had that hash.
} where tags.size == numbers.size and cache.size > 0
  claim every at, entry in @numbers.entry_list() {
    entry.value == at and is_tag_of(@tags[at], entry.key)
  }

pub spec fn Names.has(self, number: Int, name: Str) -> Bool {
  0 <= number < @count() and @name(number) == name
}

// These have all of the names that there were before, by the same numbers.
pub spec fn Names.extends(self, before: Names) -> Bool {
  every number in 0..before.count() { @has(number, before.name(number)) }
}

pub fn Names.new() -> Names {
  claim result.count() == 0

  Names {}
}

pub fn Names.count(self) -> Size { @tags.size }

pub fn Names.name(self, number: Size) -> Str {
  require number < @count()

  @numbers.key_at(number)
}

pub fn Names.find(self, name: Str) -> u32? {
  claim never panics
  claim every number in 0..@count() { @has(number, name) == (result == number) }
  claim if result is some(number) { number < @count() }

  @cached(name) else @numbers.get(name)
}

// Starts fetching what `find` will need for each name, so that their waits for memory overlap.
pub fn Names.prefetch(self, names: [Text]) {
  claim never panics

  for name in names { name.bytes.prefetch(0) }
  slots = names.filter_map(name => if is_cacheable(name) { @slot(tag_of(name)) } else { none })
  for slot in slots { @tags.prefetch(@cache[slot]) }
}

// Returns the name's number, adding it if it's new.
pub inline fn Names.add(edit self, name: Str) -> u32 {
  claim @has(result, name) and @extends(old self)
  claim @count() == max((old self).count(), result + 1) and result <= (old self).count()

  @cached(name) else @add_to_cache(name)
}

inline fn Names.cached(self, name: Str) -> u32? {
  claim never panics
  claim if result is some(number) { @has(number, name) }

  if not is_cacheable(name) { return none }

  tag = tag_of(name)
  number = @cache[@slot(tag)]
  known = try @tags.get(number)
  difference = (known[0] ^ tag[0]) | (known[1] ^ tag[1]) | (known[2] ^ tag[2]) | (known[3] ^ tag[3])
  prove if difference == 0 { known == tag }
  proof if difference == 0 { tags_are_unique(tag, name, @name(number)) }
  if difference == 0 { number } else { none }
}

fn Names.add_to_cache(edit self, name: Str) -> u32 {
  claim @has(result, name) and @extends(old self)
  claim @count() == max((old self).count(), result + 1) and result <= (old self).count()

  tag = if is_cacheable(name) { tag_of(name) } else { [u64(0); 4] }
  number = @numbers.get_or_insert(name, u32(@tags.size))
  if number == @tags.size { @tags.push(tag) }

  // A sparse cache seldom has collisions.
  if @cache.size < min(16 * @tags.size, 1 << cache_bits) {
    @cache = List.filled(@cache.size * 16, 0)
    for each_number, each in reverse @tags { @cache[@slot(each)] = u32(each_number) }
  }

  @cache[@slot(tag)] = number
  number
}

inline fn Names.slot(self, tag: Tag) -> Int {
  low = mix(tag[0] ^ 0x9e37_79b9_7f4a_7c15, tag[1] ^ 0xbf58_476d_1ce4_e5b9)
  high = mix(tag[2] ^ 0x94d0_49bb_1331_11eb, tag[3] ^ 0xd6e8_feb8_6659_fd93)
  Int((low ^ high) >> 32) & (@cache.size - 1)
}

inline fn mix(a: u64, b: u64) -> u64 { (a *% b) ^ a.mul_high(b) }

inline fn is_cacheable(name: Str) -> Bool { 1 <= name.size <= longest_cached }

inline fn tag_of(name: [u8]) -> Tag {
  require 1 <= name.size <= longest_cached

  size = u64(name.size) << 32
  if name.size < 4 {
    return [u64(name[0]), u64(name[name.size / 2]), u64(name[name.size - 1]), size]
  }

  [
    word_at(name, 0) | (word_at(name, 4) << 32),
    word_at(name, 8) | (word_at(name, 12) << 32),
    word_at(name, 16) | (word_at(name, 20) << 32),
    word_at(name, 24) | size,
  ]
}

// Returns the four bytes at `at`, or the last four if there aren't that many.
inline fn word_at(name: [u8], at: Size) -> u64 {
  require name.size >= 4

  u64(name.load_le32(min(at, name.size - 4)))
}
