// Reads a collection's ingredients, on all cores, and turns their names into numbers.

part proofs/drafts

import parallel
import ./bounds { in_memory }
import ./keys { key_of }
import ./leftovers { Recipe }
import ./names { Names }
import ./rules { needs }
import ./vocabulary { Ingredient, Spelling, Vocabulary, are_spelled }

// Each core reads this many recipes at a time.
pub const draft_size = 1 << 16

// The spellings of a run of recipes, end to end, with no ingredient twice in a recipe.
pub type Draft { spellings: List<u32>, pub readonly outlines: List<Outline> }

// Where a recipe's spellings are in its draft, and the size of its title.
pub data Outline { start: Size, count: Size, title_size: Size }

// Whether a draft has what one of its recipes needs.
pub spec fn Draft.has(self, words: Vocabulary, at: Int, recipe: Recipe) -> Bool {
  0 <= at < @outlines.size and is_drafted(words, @spellings, @outlines[at], recipe)
}

pub spec fn Draft.can_list(self, at: Int) -> Bool {
  @outlines.get(at) is some(outline) and outline.start + outline.count <= @spellings.size
}

pub spec fn Draft.listed(self, at: Int) -> [u32] {
  outline = @outlines.get(at) else return []
  if outline.start + outline.count <= @spellings.size {
    @spellings[outline.start..outline.start + outline.count]
  } else {
    []
  }
}

spec fn is_drafted(words: Vocabulary, spellings: [u32], outline: Outline, recipe: Recipe) -> Bool {
  outline.start + outline.count <= spellings.size
    and outline.title_size == recipe.name.size
    and are_spelled(
      words,
      spellings[outline.start..outline.start + outline.count],
      needs(recipe.ingredients),
    )
}

// The drafts have an outline for each of this many recipes.
pub spec fn have_outlines(all: [Draft], recipe_count: Int) -> Bool {
  all.size == recipe_count.ceil_div(draft_size) and every run, draft in all {
    draft.outlines.size == min(draft_size, recipe_count - run * draft_size)
  }
}

// There's a draft for each `draft_size` recipes.
pub spec fn are_drafts(words: Vocabulary, all: [Draft], recipes: [Recipe]) -> Bool {
  have_outlines(all, recipes.size) and every position, recipe in recipes {
    all[position / draft_size].has(words, position % draft_size, recipe)
  }
}

internal inline fn Draft.spellings_of(self, recipe: Size) -> [u32] {
  proved require @can_list(recipe)

  outline = @outlines[recipe]
  @spellings[outline.start..outline.start + outline.count]
}

pub inline fn Draft.prefetch_outline(self, recipe: Size) { @outlines.prefetch(recipe) }

pub inline fn Draft.prefetch_spellings(self, recipe: Size) {
  require recipe < @outlines.size

  outline = @outlines[recipe]
  @spellings.prefetch(outline.start)
  @spellings.prefetch(outline.start + outline.count)
}

// Returns a vocabulary whose ingredients are numbered from the most used, and a draft for each
// `draft_size` recipes.
pub fn read_all(recipes: [Recipe]) -> (Vocabulary, List<Draft>) {
  claim are_drafts(result.0, result.1, recipes)

  // Cores can't share a vocabulary, so each numbers names by itself, and they're put right after.
  var readings =
    parallel.filled_by(recipes.size.ceil_div(draft_size), run => read_run(run_of(recipes, run)))
  var words = Vocabulary.new()
  for done, edit reading in readings {
    invariant every run in 0..done {
      are_added(words, readings[run].names, readings[run].meanings)
    }

    reading.meanings = add_names(reading.names, edit words)
  }

  readings.parallel_each((run, edit reading) => {
    invariant every done in 0..run {
      is_translated(words, readings[done].draft, run_of(recipes, done))
        and readings[done].uses.size == words.ingredient_count()
    }

    reading.translate(words, run_of(recipes, run))
  })

  spec translated = readings
  var counts = List<Size>.filled(words.ingredient_count(), 0), drafts = List<Draft>()
  for run, reading in take readings {
    invariant drafts.size == run
      and every done in 0..run { identical(drafts[done], translated[done].draft) }

    for ingredient, use in reading.uses {
      counts[ingredient] = in_memory(counts[ingredient] + use.count)
    }

    drafts.push(take reading.draft)
  }

  spec before = words
  words.number_by_count(counts)
  prove every position, recipe in recipes {
    drafts[position / draft_size].has(words, position % draft_size, recipe)
  } by {
    spec run = position / draft_size
    prove is_translated(before, drafts[run], run_of(recipes, run))
  }

  (words, drafts)
}

inline fn run_of(recipes: [Recipe], run: Size) -> [Recipe] {
  require run < recipes.size.ceil_div(draft_size)

  recipes[run * draft_size..min(recipes.size, (run + 1) * draft_size)]
}

// A draft whose spellings are at first just numbers in `names`.
type Reading {
  draft: Draft,
  names: Names,
  meanings: List<Spelling?> = [],  // For each of the names. A blank one has none.
  uses: List<Use> = [],            // For each ingredient.
}

// How many of the run's recipes use an ingredient, and the last that did, counting from 1.
data Use { count: u32, last: u32 }

fn read_run(recipes: [Recipe]) -> Reading {
  claim is_read(result.draft, result.names, recipes)

  (outlines, total) = outline_all(recipes)
  var seen = Names.new(), spellings = List.filled(total, u32(0))
  for at, recipe in recipes {
    invariant every done in 0..at {
      are_numbers(seen, spellings, outlines[done].start, recipes[done].ingredients)
    }

    if recipes.get(at + 8) is some(later) { prefetch_all(later.ingredients) }
    if recipes.get(at + 4) is some(soon) {
      for name in soon.ingredients { name.bytes.prefetch(0) }
    }

    number_names(recipe.ingredients, edit seen, outlines[at].start, edit spellings)
  }

  Reading { draft: Draft { spellings, outlines }, names: seen }
}

// Returns each recipe's outline, and how many names they list between them.
inline fn outline_all(recipes: [Recipe]) -> (List<Outline>, Size) {
  claim are_outlines(result.0, recipes, result.1)

  var outlines = List<Outline>(), total: Size = 0
  outlines.reserve_exact(recipes.size)
  for recipe in recipes {
    outlines.push(Outline {
      start: total,
      count: recipe.ingredients.size,
      title_size: recipe.name.size,
    })

    total = in_memory(total + recipe.ingredients.size)
  }

  (outlines, total)
}

// Writes the names' numbers, from `start` on.
inline fn number_names(written: [Text], edit seen: Names, start: Size, edit numbers: [u32]) {
  require start + written.size <= numbers.size
  claim seen.extends(old seen) and are_numbers(seen, numbers, start, written)
  claim every at in 0..start { numbers[at] == (old numbers)[at] }

  for at, name in written { numbers[start + at] = seen.add(name) }
}

inline fn prefetch_all(names: [Text]) {
  for at in 0..16 by 2 { names.prefetch(at) }
}

// Adds some names to the vocabulary, and returns their spellings.
fn add_names(seen: Names, edit words: Vocabulary) -> List<Spelling?> {
  claim words.keeps_spellings(old words) and are_added(words, seen, result)

  var meanings = List<Spelling?>()
  meanings.reserve_exact(seen.count())
  for at in 0..seen.count() {
    invariant words.keeps_spellings(old words) and meanings.size == at

    meanings.push(words.add(seen.name(at)))
  }

  meanings
}

// What one of a reading's names means to the vocabulary.
data Sense { spelling: Spelling, ingredient: Ingredient }

// Changes to the vocabulary's spellings. It drops blanks, and any ingredient's second mention.
fn Reading.translate(edit self, words: Vocabulary, _recipes: [Recipe]) {
  proved require is_read(@draft, @names, _recipes) and are_added(words, @names, @meanings)
  proved require _recipes.size <= draft_size
  claim is_translated(words, @draft, _recipes) and @uses.size == words.ingredient_count()

  senses = @meanings.map(meaning => meaning.map(spelling => Sense {
    spelling,
    ingredient: words.ingredient(spelling),
  }))

  spec before = @draft
  var uses = List.filled(words.ingredient_count(), Use { count: 0, last: 0 })
  for recipe, edit outline in @draft.outlines {
    invariant every later in recipe..before.outlines.size {
      are_numbers(
        @names,
        @draft.spellings,
        before.outlines[later].start,
        _recipes[later].ingredients,
      )
    }

    invariant every done in 0..recipe {
      @draft.outlines[done].start == before.outlines[done].start
        and @draft.outlines[done].count <= before.outlines[done].count
        and is_drafted(words, @draft.spellings, @draft.outlines[done], _recipes[done])
    }

    edit spellings = @draft.spellings[outline.start..outline.start + outline.count]
    spec numbers = spellings
    outline.count = keep_first_mentions(senses, u32(recipe + 1), edit spellings, edit uses)
    proof first_mentions_are_needs(words, @names, senses, numbers, _recipes[recipe].ingredients)
  }

  @uses = uses
}

// Turns the numbers of a recipe's names into spellings, and returns how many it kept at the start.
// `recipe` is higher than any that `uses` has seen.
inline fn keep_first_mentions(
  senses: [Sense?],
  recipe: u32,
  edit numbers: [u32],
  edit uses: [Use],
) -> Size {
  proved require every use in uses { use.count <= use.last < recipe }
  proved require every number in numbers { number < senses.size }
  proved require every each in senses {
    if each is some(sense) { sense.ingredient < uses.size }
  }

  claim every use in uses { use.count <= use.last <= recipe }
  claim result <= numbers.size and result == first_mentions(senses, old numbers).size
  claim every at, sense in first_mentions(senses, old numbers) {
    numbers[at] == u32(sense.spelling)
  }

  var count: Size = 0
  for at in 0..numbers.size {
    spec kept = first_mentions(senses, (old numbers)[..at])

    invariant count <= at and count == kept.size
    invariant every later in at..numbers.size { numbers[later] == (old numbers)[later] }
    invariant every ingredient, use in uses {
      use.count <= use.last <= recipe
        and (use.last == recipe) == any sense in kept { sense.ingredient == ingredient }
    }

    sense = senses[numbers[at]] else continue
    edit use = uses[sense.ingredient]
    if use.last == recipe { continue }

    use = Use { count: use.count + 1, last: recipe }
    numbers[count] = u32(sense.spelling)
    count += 1
  }

  count
}
