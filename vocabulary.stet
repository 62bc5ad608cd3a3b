// Gives each ingredient a number, and remembers the ways in which recipes spell it.
//
// Two names mean the same ingredient if keys.stet gives them the same key.

part proofs/vocabulary

import unicode
import ./keys { ingredient_key, key_of, known_key }
import ./names { Names }
import ./rules { trimmed }

// Ingredients are numbered from 0, at first in the order in which they were added.
pub type Ingredient = u32

// One way to write an ingredient, such as "Egg" for "egg".
pub type Spelling = distinct u32

pub type Vocabulary {
  spellings: Names = Names.new(),

  // By spelling. These are small and close together, so that they stay in the processor's cache.
  meanings: List<Ingredient> = [],
  texts: Text = "",
  text_starts: List<Size> = [0],

  ingredients: Map<Text, Ingredient> = Map(),  // By `ingredient_key`.
}
  // Each spelling has its name's ingredient and text, and each key has an ingredient of its own.
  claim @meanings.size == @spellings.count() and @text_starts.size == @meanings.size + 1
  claim @text_starts[@meanings.size] == @texts.size
  claim are_meanings(@spellings, @meanings, @ingredients)
  claim are_stored_texts(@spellings, @texts, @text_starts)
  claim are_numbered(@ingredients) and not @ingredients.has("")

// Whether a spelling is the one for a name, exactly as it's written.
pub spec fn Vocabulary.spells(self, spelling: Int, name: Str) -> Bool {
  @spellings.has(spelling, name)
}

pub spec fn Vocabulary.keeps_spellings(self, before: Vocabulary) -> Bool {
  @spellings.extends(before.spellings)
}

// The spellings are those of the names, one for one.
pub spec fn are_spelled(words: Vocabulary, spellings: [u32], names: [Text]) -> Bool {
  spellings.size == names.size and every at, name in names { words.spells(spellings[at], name) }
}

pub spec fn Vocabulary.meaning_of(self, name: Str) -> Ingredient? { look_up(@ingredients, name) }

// A spelling stands for its name's ingredient, and only names with the same key share one.
pub proof fn Vocabulary.knows(self, spelling: u32, name: Str, other: Str) {
  require @spells(spelling, name)
  claim spelling < @spelling_count() and key_of(name).size > 0
  claim @meaning_of(name) == @ingredient(Spelling(spelling))
  claim (@meaning_of(name) == @meaning_of(other)) == (key_of(name) == key_of(other))
}

pub proof fn Vocabulary.knows_no_blank(self, name: Str) {
  claim if key_of(name).is_empty() { @meaning_of(name) is none }
}

pub fn Vocabulary.new() -> Vocabulary { Vocabulary {} }

// Returns the name's spelling, adding it if it's new. A blank name isn't an ingredient.
pub fn Vocabulary.add(edit self, name: Str) -> Spelling? {
  claim @keeps_spellings(old self)
  claim if result is some(spelling) {
    @spells(u32(spelling), name)
  } else {
    key_of(name).is_empty()
  }

  // Nearly every name has been seen before, and then its key needn't be worked out again.
  if @spellings.find(name) is some(known) { return Spelling(known) }

  key = ingredient_key(name)
  prove known_key(name) == key
  if key.is_empty() { return none }

  spec before = self
  meaning = number_for(edit @ingredients, key)
  @meanings.push(meaning)
  text = unicode.trim(name)
  @texts.add(text)
  @text_starts.push(@texts.size)
  spelling = @spellings.add(name)
  prove spelling == before.meanings.size
  prove every at in 0..before.meanings.size {
    is_stored_text(@texts, @text_starts[at], @text_starts[at + 1], before.spellings.name(at))
  }

  Spelling(spelling)
}

// Returns a key's number, giving it the next one if it's new.
inline fn number_for(edit ingredients: Map<Text, Ingredient>, key: Str) -> Ingredient {
  proved require are_numbered(ingredients)
  claim are_numbered(ingredients) and ingredients.get(key) == result
  claim key.is_empty() or ingredients.has("") == (old ingredients).has("")
  claim every other: Text {
    if (old ingredients).has(other) { ingredients.get(other) == (old ingredients).get(other) }
  }

  ingredients.get_or_insert(key, u32(ingredients.size))
}

// Numbers the ingredients again, from the highest count to the lowest.
pub fn Vocabulary.number_by_count(edit self, counts: [Size]) {
  require counts.size == @ingredient_count()
  claim @keeps_spellings(old self) and @spelling_count() == (old self).spelling_count()

  numbers = ranks_of(counts)
  for edit meaning in @meanings { meaning = numbers[meaning] }
  renumber(edit @ingredients, numbers)
}

// Returns each count's place, from the highest count to the lowest.
fn ranks_of(counts: [Size]) -> List<u32> {
  require counts.size <= 1 << 32
  claim result.size == counts.size and are_shuffled(result)

  var order = List.filled_by(counts.size, at => u32(at))
  order.sort_by_int(ingredient => -counts[ingredient])

  var ranks = List.filled(counts.size, u32(0))
  for rank, ingredient in order { ranks[ingredient] = u32(rank) }

  ranks
}

fn renumber(edit ingredients: Map<Text, Ingredient>, numbers: [u32]) {
  proved require are_numbered(ingredients)
    and numbers.size == ingredients.size
    and are_shuffled(numbers)
  claim are_numbered(ingredients) and ingredients.has("") == (old ingredients).has("")
  claim every key: Text {
    if (old ingredients).get(key) is some(was) { ingredients.get(key) == numbers[was] }
  }

  spec before = ingredients.entry_list()
  for at in 0..ingredients.size {
    invariant ingredients.size == before.size and every each, entry in ingredients.entry_list() {
      entry.key == before[each].key
        and entry.value == if each < at { numbers[before[each].value] } else { before[each].value }
    }

    ingredients.value_at(at) = numbers[ingredients.value_at(at)]
  }
}

pub fn Vocabulary.spelling_count(self) -> Size { @meanings.size }

pub fn Vocabulary.ingredient_count(self) -> Size { @ingredients.size }

pub inline fn Vocabulary.text(self, spelling: Spelling) -> Str {
  require u32(spelling) < @spelling_count()
  claim never panics
  claim every name: Text {
    if @spells(u32(spelling), name) { result.bytes == trimmed(name) }
  }

  @texts[@text_starts[u32(spelling)]..@text_starts[u32(spelling) + 1]]
}

pub fn Vocabulary.ingredient(self, spelling: Spelling) -> Ingredient {
  require u32(spelling) < @spelling_count()
  claim result < @ingredient_count()

  @meanings[u32(spelling)]
}

pub inline fn Vocabulary.prefetch_meaning(self, spelling: Spelling) {
  @meanings.prefetch(u32(spelling))
  @text_starts.prefetch(u32(spelling))
}

pub inline fn Vocabulary.prefetch_text(self, spelling: Spelling) {
  require u32(spelling) < @spelling_count()

  @texts.bytes.prefetch(@text_starts[u32(spelling)])
}

// Starts fetching what `find` will need for each name.
pub fn Vocabulary.prefetch(self, names: [Text]) { @spellings.prefetch(names) }

pub fn Vocabulary.find(self, name: Str) -> Ingredient? {
  claim never panics
  claim terminates
  claim result == @meaning_of(name)
  claim if result is some(ingredient) { ingredient < @ingredient_count() }

  if @spellings.find(name) is some(known) { return @ingredient(Spelling(known)) }

  @ingredients.get(ingredient_key(name))
}

// Returns the ingredients that these names mean, in rising order, leaving out unknown names.
pub fn Vocabulary.find_all(self, names: [Text]) -> List<Ingredient> {
  claim never panics
  claim terminates
  claim result.strictly_sorted((a, b) => a < b)
  claim every ingredient in result { ingredient < @ingredient_count() }
  claim every ingredient in result {
    any name in names { @find(name) == ingredient }
  }

  claim every name in names {
    if @find(name) is some(ingredient) { result.has(ingredient) }
  }

  var found = names.filter_map(name => @find(name))
  found.sort()
  found.dedup()
  found
}
