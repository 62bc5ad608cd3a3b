// Reads a collection's ingredients, on all cores, and turns their names into numbers.

import parallel
import ./leftovers { Recipe }
import ./names { Names }
import ./vocabulary { Spelling, Vocabulary }

// Each core reads this many recipes at a time.
pub const draft_size = 1 << 16

// The spellings of a run of recipes, end to end, with no ingredient twice in a recipe.
pub type Draft { spellings: List<u32>, pub readonly outlines: List<Outline> }

// Where a recipe's spellings are in its draft, and the size of its title.
pub data Outline { start: Size, count: Size, title_size: Size }

pub inline fn Draft.spellings_of(self, recipe: Size) -> [u32] {
  outline = @outlines[recipe]
  @spellings[outline.start..outline.start + outline.count]
}

pub inline fn Draft.prefetch_outline(self, recipe: Size) { @outlines.prefetch(recipe) }

pub inline fn Draft.prefetch_spellings(self, recipe: Size) {
  outline = @outlines[recipe]
  @spellings.prefetch(outline.start)
  @spellings.prefetch(outline.start + outline.count)
}

// Returns a vocabulary whose ingredients are numbered from the most used, and a draft for each
// `draft_size` recipes.
pub fn read_all(recipes: [Recipe]) -> (Vocabulary, List<Draft>) {
  // Cores can't share a vocabulary, so each numbers names by itself, and they're put right after.
  var readings = parallel.map(recipes.chunks(draft_size).list(), run => read_run(run))
  var words = Vocabulary.new()
  for edit reading in readings {
    reading.meanings =
      List.filled_by(reading.names.count(), at => words.add(reading.names.name(at)))
  }

  readings.parallel_each((_, edit reading) => reading.translate(words))

  var counts = List<Size>.filled(words.ingredient_count(), 0), drafts = List<Draft>()
  for reading in take readings {
    for ingredient, use in reading.uses { counts[ingredient] += use.count }
    drafts.push(take reading.draft)
  }

  words.number_by_count(counts)
  (words, drafts)
}

// A draft whose spellings are at first just numbers in `names`.
type Reading {
  draft: Draft,
  names: Names,
  meanings: List<Spelling?> = [],  // For each of the names. A blank one has none.
  uses: List<Use> = [],            // For each ingredient.
}

// How many of the run's recipes use an ingredient, and the last that did, counting from 1.
data Use { count: u32, last: u32 }

fn read_run(recipes: [Recipe]) -> Reading {
  var total: Size = 0
  outlines = recipes.map(recipe => {
    start = total
    total += recipe.ingredients.size
    Outline { start, count: recipe.ingredients.size, title_size: recipe.name.size }
  })

  var seen = Names.new(), spellings = List.filled(total, u32(0)), count: Size = 0
  for at, recipe in recipes {
    if recipes.get(at + 8) is some(later) { prefetch_all(later.ingredients) }
    if recipes.get(at + 4) is some(soon) {
      for name in soon.ingredients { name.bytes.prefetch(0) }
    }

    for name in recipe.ingredients {
      spellings[count] = seen.add(name)
      count += 1
    }
  }

  Reading { draft: Draft { spellings, outlines }, names: seen }
}

inline fn prefetch_all(names: [Text]) {
  for at in 0..16 by 2 { names.prefetch(at) }
}

// Changes to the vocabulary's spellings. It drops blanks, and any ingredient's second mention.
fn Reading.translate(edit self, words: Vocabulary) {
  meanings = @meanings.map(meaning => meaning.map(each => (each, words.ingredient(each))))
  var uses = List.filled(words.ingredient_count(), Use { count: 0, last: 0 })
  for recipe, edit outline in @draft.outlines {
    edit spellings = @draft.spellings[outline.start..outline.start + outline.count]
    var count: Size = 0
    for at in 0..spellings.size {
      (spelling, ingredient) = meanings[spellings[at]] else continue
      edit use = uses[ingredient]
      if use.last == recipe + 1 { continue }

      use = Use { count: use.count + 1, last: u32(recipe + 1) }
      spellings[count] = u32(spelling)
      count += 1
    }

    outline.count = count
  }

  @uses = uses
}
