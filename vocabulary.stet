// Gives each ingredient a number, and remembers the ways in which recipes spell it.
//
// Two names mean the same ingredient if they differ only in case, in space at either end, or in how
// an accent is encoded.

import unicode
import ./names { Names }

// Ingredients are numbered from 0, at first in the order in which they were added.
pub type Ingredient = u32

// One way to write an ingredient, such as "Egg" for "egg".
pub type Spelling = distinct u32

pub type Vocabulary {
  spellings: Names = Names.new(),

  // By spelling. These are small and close together, so that they stay in the processor's cache.
  meanings: List<Ingredient> = [],
  texts: Text = "",
  text_starts: List<Size> = [0],

  ingredients: Map<Text, Ingredient> = Map(),  // By `unicode.name_key`.
}
  claim every meaning in @meanings { meaning < @ingredients.size }
  claim every _, ingredient in @ingredients { ingredient < @ingredients.size }

pub fn Vocabulary.new() -> Vocabulary { Vocabulary {} }

// Returns the name's spelling, adding it if it's new. A blank name isn't an ingredient.
pub fn Vocabulary.add(edit self, name: Str) -> Spelling? {
  // Nearly every name has been seen before, and then its key needn't be worked out again.
  if @spellings.find(name) is some(known) { return Spelling(known) }

  key = unicode.name_key(name)
  if key.is_empty() { return none }
  @meanings.push(@ingredients.get_or_insert(key, u32(@ingredients.size)))
  @texts.add(unicode.trim(name))
  @text_starts.push(@texts.size)
  Spelling(@spellings.add(name))
}

// Numbers the ingredients again, from the highest count to the lowest.
pub fn Vocabulary.number_by_count(edit self, counts: [Size]) {
  require counts.size == @ingredient_count()
  claim @ingredient_count() == (old self).ingredient_count()

  var order = List.filled_by(counts.size, at => u32(at))
  order.sort_by_int(ingredient => -counts[ingredient])

  var numbers = List.filled(counts.size, u32(0))
  for number, ingredient in order { numbers[ingredient] = u32(number) }
  for edit meaning in @meanings { meaning = numbers[meaning] }
  for at in 0..@ingredients.size { @ingredients.value_at(at) = numbers[at] }
}

pub fn Vocabulary.spelling_count(self) -> Size { @meanings.size }

pub fn Vocabulary.ingredient_count(self) -> Size { @ingredients.size }

pub inline fn Vocabulary.text(self, spelling: Spelling) -> Str {
  @texts[@text_starts[u32(spelling)]..@text_starts[u32(spelling) + 1]]
}

pub fn Vocabulary.ingredient(self, spelling: Spelling) -> Ingredient { @meanings[u32(spelling)] }

pub inline fn Vocabulary.prefetch_meaning(self, spelling: Spelling) {
  @meanings.prefetch(u32(spelling))
  @text_starts.prefetch(u32(spelling))
}

pub inline fn Vocabulary.prefetch_text(self, spelling: Spelling) {
  @texts.bytes.prefetch(@text_starts[u32(spelling)])
}

// Starts fetching what `find` will need for each name.
pub fn Vocabulary.prefetch(self, names: [Text]) { @spellings.prefetch(names) }

pub fn Vocabulary.find(self, name: Str) -> Ingredient? {
  claim if result is some(ingredient) { ingredient < @ingredient_count() }

  if @spellings.find(name) is some(known) { return @ingredient(Spelling(known)) }

  @ingredients.get(unicode.name_key(name))
}

// Returns the ingredients that these names mean, in rising order, leaving out unknown names.
pub fn Vocabulary.find_all(self, names: [Text]) -> List<Ingredient> {
  claim result.strictly_sorted((a, b) => a < b)
  claim every ingredient in result { ingredient < @ingredient_count() }
  claim every ingredient in result {
    any name in names { @find(name) == ingredient }
  }

  claim every name in names {
    if @find(name) is some(ingredient) { result.has(ingredient) }
  }

  var found = names.filter_map(name => @find(name))
  found.sort()
  found.dedup()
  found
}

// This is why the order of someone's leftovers can't matter: a search only sees `find_all` of them.
pub proof fn same_names_find_the_same(vocabulary: Vocabulary, a: [Text], b: [Text]) {
  require every name in a { b.has(name) }
  require every name in b { a.has(name) }

  claim if vocabulary.find_all(a) returns from_a and vocabulary.find_all(b) returns from_b {
    from_a == from_b
  }

  if vocabulary.find_all(a) returns from_a and vocabulary.find_all(b) returns from_b {
    same_members_sorted(from_a, from_b, (x, y) => x < y)
  }
}
