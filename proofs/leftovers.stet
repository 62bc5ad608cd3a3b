// Ties what the index and the records are proved to do to the rules in rules.stet.

part of leftovers

spec fn meanings(words: Vocabulary, spellings: [u32]) -> [Ingredient] {
  spellings.map(spelling => meaning(words, spelling))
}

spec fn meaning(words: Vocabulary, spelling: u32) -> Ingredient {
  if spelling < words.spelling_count() { words.ingredient(Spelling(spelling)) } else { 0 }
}

// An ingredient's list has the numbers of just the entries that have a spelling of it.
spec fn are_lists_of(words: Vocabulary, entries: [Entry], lists: Lists) -> Bool {
  lists.recipe_count == entries.size
    and lists.ingredient_count == words.ingredient_count()
    and every ingredient in 0..lists.ingredient_count {
      every number, entry in entries {
        lists.has(ingredient, number)
          == any each in meanings(words, entry.spellings) { each == ingredient }
      }
    }
}

// The ingredients are those that the leftovers' names mean, in rising order.
spec fn are_meanings(words: Vocabulary, ingredients: [Ingredient], leftovers: [Text]) -> Bool {
  is_rising(ingredients)
    and (every ingredient in ingredients {
      ingredient < words.ingredient_count()
        and any name in leftovers { words.meaning_of(name) == ingredient }
    })
    and every name in leftovers {
      if words.meaning_of(name) is some(ingredient) { ingredients.has(ingredient) }
    }
}

proof fn entry_is_known(book: Cookbook, number: Int) {
  require 0 <= number < book.records.entries.size

  spec entry = book.records.entries[number]
  claim are_known(book.vocabulary, entry.spellings)
}

proof fn entries_are_arranged(book: Cookbook) { claim are_arranged(book.records.entries) }

proof fn knows_what_is_needed(book: Cookbook, name: Str) {
  claim book.vocabulary.meaning_of(name) is not none
    or every recipe in book.recipes { not is_named(needs(recipe.ingredients), name) }

  if book.recipes.find_where(recipe => is_named(needs(recipe.ingredients), name))
      is some(position) {
    spec entries = book.records.entries
    spec number = entries.find_where(entry => entry.position == position) else 0
    prove entries[number].is_for(book.vocabulary, book.recipes)
  }
}

proof fn on_hand_is_named(
  words: Vocabulary,
  ingredients: [Ingredient],
  leftovers: [Text],
  spelling: u32,
  name: Str,
) {
  require are_meanings(words, ingredients, leftovers), words.spells(spelling, name)
  claim is_on_hand(words, ingredients, spelling) == is_named(leftovers, name)
}

// Sharing out a recipe's spellings shares out its names.
proof fn sides_agree(
  words: Vocabulary,
  ingredients: [Ingredient],
  leftovers: [Text],
  spellings: [u32],
  names: [Text],
) {
  require are_meanings(words, ingredients, leftovers), are_spelled(words, spellings, names)
  decreases names.size
  claim are_spelled(
    words,
    side_of(words, ingredients, spellings, true),
    names.filter(name => is_named(leftovers, name)),
  )
  claim are_spelled(
    words,
    side_of(words, ingredients, spellings, false),
    names.filter(name => not is_named(leftovers, name)),
  )

  if names.size > 0 {
    spec last = names.size - 1
    sides_agree(words, ingredients, leftovers, spellings[..last], names[..last])
    on_hand_is_named(words, ingredients, leftovers, spellings[last], names[last])
  }
}

spec fn has_no_repeats(numbers: [u32]) -> Bool {
  every j in 0..numbers.size {
    every i in 0..j { numbers[i] != numbers[j] }
  }
}

spec fn count_shared(these: [u32], those: [u32]) -> Int { these.count(each => those.has(each)) }

// What two lists share can be counted from either side.
proof fn shared_either_way(these: [u32], those: [u32]) {
  require has_no_repeats(these), has_no_repeats(those)
  decreases those.size
  claim count_shared(these, those) == count_shared(those, these)

  if those.size > 0 {
    spec last = those.size - 1
    shared_either_way(these, those[..last])
  }
}

// The uses that the index counts are those of the rules, and the rest of a recipe is missing.
proof fn counts_agree(book: Cookbook, leftovers: [Text], ingredients: [Ingredient], number: Int) {
  require are_meanings(book.vocabulary, ingredients, leftovers),
    0 <= number < book.records.entries.size

  spec entry = book.records.entries[number]
  claim book.recipes.get(entry.position) is some(recipe)
    and uses_of(book.index.lists, ingredients, number) == used_by(recipe, leftovers).size
    and entry.spellings.size
      == used_by(recipe, leftovers).size + missing_from(recipe, leftovers).size

  spec words = book.vocabulary
  prove entry.is_for(words, book.recipes)
  spec names = needs(book.recipes[entry.position].ingredients)
  spec own = meanings(words, entry.spellings)
  entry_is_known(book, number)
  prove every j in 0..own.size {
    every i in 0..j { own[i] != own[j] }
  } by {
    words.knows(entry.spellings[i], names[i], names[j])
    words.knows(entry.spellings[j], names[j], names[j])
  }

  prove every each in ingredients { book.index.lists.has(each, number) == own.has(each) }
  prove uses_of(book.index.lists, ingredients, number) == count_shared(ingredients, own)
  shared_either_way(ingredients, own)
  prove count_shared(own, ingredients) == side_of(words, ingredients, entry.spellings, true).size
  sides_agree(words, ingredients, leftovers, entry.spellings, names)
}

proof fn beating_is_better(
  book: Cookbook,
  leftovers: [Text],
  ingredients: [Ingredient],
  this: Match,
  that: Int,
) {
  spec entries = book.records.entries

  require are_meanings(book.vocabulary, ingredients, leftovers),
    this.recipe < entries.size,
    0 <= that < entries.size
  require this.uses == uses_of(book.index.lists, ingredients, this.recipe)
  require this.beats(that, uses_of(book.index.lists, ingredients, that))

  claim is_better(book.recipes, leftovers, entries[this.recipe].position, entries[that].position)

  counts_agree(book, leftovers, ingredients, this.recipe)
  counts_agree(book, leftovers, ingredients, that)

  // The search breaks a tie by number, and a lower number has fewer ingredients or came earlier.
  prove if this.recipe < that { entries[this.recipe].is_before(entries[that]) }
}

proof fn written_is_true(
  book: Cookbook,
  leftovers: [Text],
  ingredients: [Ingredient],
  number: Int,
  written: Suggestion,
) {
  require are_meanings(book.vocabulary, ingredients, leftovers),
    0 <= number < book.records.entries.size

  spec entry = book.records.entries[number]

  require is_written_from(book.vocabulary, ingredients, entry, written),
    uses_of(book.index.lists, ingredients, number) > 0

  claim written.position == entry.position and is_true_of(book.recipes, leftovers, written)

  spec words = book.vocabulary
  counts_agree(book, leftovers, ingredients, number)
  spec recipe = book.recipes[entry.position]
  sides_agree(words, ingredients, leftovers, entry.spellings, needs(recipe.ingredients))
  texts_are_trimmed(
    words,
    written.uses,
    side_of(words, ingredients, entry.spellings, true),
    used_by(recipe, leftovers),
  )

  // What's missing goes the same way as what's used.
  texts_are_trimmed(
    words,
    written.missing,
    side_of(words, ingredients, entry.spellings, false),
    missing_from(recipe, leftovers),
  )
}

proof fn texts_are_trimmed(words: Vocabulary, texts: [Text], spellings: [u32], names: [Text]) {
  require suggestions.are_texts(words, texts, spellings), are_spelled(words, spellings, names)
  claim rules.are_trimmed(texts, names)
}

proof fn keeps_the_rules(
  book: Cookbook,
  leftovers: [Text],
  ingredients: [Ingredient],
  limit: Int,
  best: [Match],
  found: [Suggestion],
) {
  spec entries = book.records.entries

  require are_meanings(book.vocabulary, ingredients, leftovers)
  require are_the_best(book.index.lists, ingredients, limit, best), found.size == best.size
  require every at, each in found {
    is_written_from(book.vocabulary, ingredients, entries[best[at].recipe], each)
  }

  claim every each in found { is_true_of(book.recipes, leftovers, each) }
  claim every j in 0..found.size {
    every i in 0..j {
      is_better(book.recipes, leftovers, found[i].position, found[j].position)
    }
  }

  claim every position, recipe in book.recipes {
    used_by(recipe, leftovers).is_empty()
      or (any each in found { each.position == position })
      or found.size == limit
        and every each in found { is_better(book.recipes, leftovers, each.position, position) }
  }

  prove every at, each in found {
    each.position == entries[best[at].recipe].position and is_true_of(book.recipes, leftovers, each)
  } by {
    written_is_true(book, leftovers, ingredients, best[at].recipe, each)
  }

  prove every j in 0..found.size {
    every i in 0..j {
      is_better(book.recipes, leftovers, found[i].position, found[j].position)
    }
  } by {
    beating_is_better(book, leftovers, ingredients, best[i], best[j].recipe)
  }

  prove every position, recipe in book.recipes {
    used_by(recipe, leftovers).is_empty()
      or (any each in found { each.position == position })
      or found.size == limit
        and every each in found { is_better(book.recipes, leftovers, each.position, position) }
  } by {
    spec number = entries.find_where(entry => entry.position == position) else 0
    prove entries[number].position == position
    counts_agree(book, leftovers, ingredients, number)
    spec count = uses_of(book.index.lists, ingredients, number)

    // The recipe's entry is among the best, or has no uses, or is beaten by all of the best.
    if best.find_where(each => each.recipe == number) is some(at) {
      prove found[at].position == position
    } else if count > 0 {
      prove best.size == limit and every each in best { each.beats(number, count) }
      prove every at in 0..found.size {
        is_better(book.recipes, leftovers, found[at].position, position)
      } by {
        beating_is_better(book, leftovers, ingredients, best[at], number)
      }
    }
  }
}
