// Ties what the index and the records are proved to do to the rules in rules.stet.

part of leftovers

spec fn meanings(words: Vocabulary, spellings: [u32]) -> [Ingredient] {
  spellings.map(spelling => meaning(words, spelling))
}

spec fn meaning(words: Vocabulary, spelling: u32) -> Ingredient {
  if spelling < words.spelling_count() { words.ingredient(Spelling(spelling)) } else { 0 }
}

// An ingredient's list has the numbers of just the entries that have a spelling of it.
spec fn are_lists_of(words: Vocabulary, entries: [Entry], lists: Lists) -> Bool {
  lists.recipe_count == entries.size
    and lists.ingredient_count == words.ingredient_count()
    and every ingredient in 0..lists.ingredient_count {
      every number, entry in entries {
        lists.has(ingredient, number)
          == any each in meanings(words, entry.spellings) { each == ingredient }
      }
    }
}

proof fn entry_is_known(book: Cookbook, number: Int) {
  require 0 <= number < book.records.entries.size

  spec entry = book.records.entries[number]
  claim are_known(book.vocabulary, entry.spellings)
}

proof fn knows_what_is_needed(book: Cookbook, name: Str) {
  claim book.vocabulary.meaning_of(name) is not none
    or every recipe in book.recipes { not is_named(needs(recipe.ingredients), name) }

  if book.recipes.find_where(recipe => is_named(needs(recipe.ingredients), name))
      is some(position) {
    spec entries = book.records.entries
    spec number = entries.find_where(entry => entry.position == position) else 0
    prove entries[number].is_for(book.vocabulary, book.recipes)
  }
}

proof fn spelled_is_named(
  words: Vocabulary,
  ingredients: [Ingredient],
  given: [Text],
  spelling: u32,
  name: Str,
) {
  require are_ingredients_of(words, ingredients, given), words.spells(spelling, name)
  claim spells_one_of(words, ingredients, spelling) == is_named(given, name)
}

// Sharing out a recipe's spellings shares out its names.
proof fn sides_agree(
  words: Vocabulary,
  ingredients: [Ingredient],
  given: [Text],
  spellings: [u32],
  names: [Text],
) {
  require are_ingredients_of(words, ingredients, given), are_spelled(words, spellings, names)
  decreases names.size
  claim are_spelled(
    words,
    those_among(words, ingredients, spellings),
    names.filter(name => is_named(given, name)),
  )
  claim are_spelled(
    words,
    those_outside(words, ingredients, spellings),
    names.filter(name => not is_named(given, name)),
  )

  if names.size > 0 {
    spec last = names.size - 1
    sides_agree(words, ingredients, given, spellings[..last], names[..last])
    spelled_is_named(words, ingredients, given, spellings[last], names[last])
  }
}

spec fn has_no_repeats(numbers: [u32]) -> Bool {
  every j in 0..numbers.size {
    every i in 0..j { numbers[i] != numbers[j] }
  }
}

spec fn count_shared(these: [u32], those: [u32]) -> Int { these.count(each => those.has(each)) }

// What two lists share can be counted from either side.
proof fn shared_either_way(these: [u32], those: [u32]) {
  require has_no_repeats(these), has_no_repeats(those)
  decreases those.size
  claim count_shared(these, those) == count_shared(those, these)

  if those.size > 0 {
    spec last = those.size - 1
    shared_either_way(these, those[..last])
  }
}

// The index counts as many of some ingredients as the entry has spellings of.
proof fn listed_are_spellings(book: Cookbook, ingredients: [Ingredient], number: Int) {
  require are_indexed(book.index.lists, ingredients), 0 <= number < book.records.entries.size

  spec words = book.vocabulary
  spec entry = book.records.entries[number]
  claim count_listed(book.index.lists, ingredients, number)
    == those_among(words, ingredients, entry.spellings).size

  spec names = needs(book.recipes[entry.position].ingredients)
  spec own = meanings(words, entry.spellings)
  entry_is_known(book, number)
  prove every j in 0..own.size {
    every i in 0..j { own[i] != own[j] }
  } by {
    words.knows(entry.spellings[i], names[i], names[j])
    words.knows(entry.spellings[j], names[j], names[j])
  }

  prove every each in ingredients { book.index.lists.has(each, number) == own.has(each) }
  shared_either_way(ingredients, own)
  prove count_shared(own, ingredients) == those_among(words, ingredients, entry.spellings).size
}

// The search takes the leftovers out of the cupboard, and a suggestion takes them out of the
// recipe.
proof fn stock_is_taken(words: Vocabulary, query: Query, spellings: [u32]) {
  spec rest = those_outside(words, query.leftovers, spellings)

  decreases spellings.size

  claim those_among(words, stock_of(query), spellings).size
    == those_among(words, query.cupboard, rest).size

  if spellings.size > 0 {
    stock_is_taken(words, query, spellings[..spellings.size - 1])
  }
}

// Sharing out a recipe's spellings three ways gives the three lists of the rules.
proof fn shares_agree(
  words: Vocabulary,
  leftovers: [Text],
  kitchen: Kitchen,
  query: Query,
  spellings: [u32],
  recipe: Recipe,
) {
  require query.is_for(words, leftovers, kitchen),
    are_spelled(words, spellings, needs(recipe.ingredients))

  spec rest = those_outside(words, query.leftovers, spellings)
  claim are_spelled(
    words,
    those_among(words, query.leftovers, spellings),
    used_by(recipe, leftovers, kitchen),
  )
  claim are_spelled(
    words,
    those_among(words, query.cupboard, rest),
    taken_by(recipe, leftovers, kitchen),
  )
  claim are_spelled(
    words,
    those_outside(words, query.cupboard, rest),
    missing_from(recipe, leftovers, kitchen),
  )

  sides_agree(
    words,
    query.leftovers,
    leftovers + kitchen.must_use,
    spellings,
    needs(recipe.ingredients),
  )
  sides_agree(
    words,
    query.cupboard,
    kitchen.cupboard,
    rest,
    rules.rest_of(recipe, leftovers, kitchen),
  )
}

proof fn shares_add_up(recipe: Recipe, leftovers: [Text], kitchen: Kitchen) {
  claim needs(recipe.ingredients).size
    == used_by(recipe, leftovers, kitchen).size
      + taken_by(recipe, leftovers, kitchen).size
      + missing_from(recipe, leftovers, kitchen).size
}

// What the index counts as used and as missing is what the rules do.
proof fn counts_agree(
  book: Cookbook,
  leftovers: [Text],
  kitchen: Kitchen,
  query: Query,
  number: Int,
) {
  spec entries = book.records.entries

  require query.is_for(book.vocabulary, leftovers, kitchen), 0 <= number < entries.size

  claim book.recipes.get(entries[number].position) is some(recipe)
    and count_listed(book.index.lists, query.leftovers, number)
      == used_by(recipe, leftovers, kitchen).size
    and count_missing(book.index.lists, entries, query, number)
      == missing_from(recipe, leftovers, kitchen).size

  spec entry = entries[number]
  listed_are_spellings(book, query.leftovers, number)
  listed_are_spellings(book, stock_of(query), number)
  stock_is_taken(book.vocabulary, query, entry.spellings)
  shares_agree(
    book.vocabulary,
    leftovers,
    kitchen,
    query,
    entry.spellings,
    book.recipes[entry.position],
  )
  shares_add_up(book.recipes[entry.position], leftovers, kitchen)
}

proof fn needs_all_but_blanks(names: [Text], name: Str) {
  decreases names.size
  claim is_named(needs(names), name) == (not key_of(name).is_empty() and is_named(names, name))

  if names.size > 0 { needs_all_but_blanks(names[..names.size - 1], name) }
}

// A recipe lists a name just if it's in the list of that name's ingredient.
proof fn listings_agree(book: Cookbook, number: Int, name: Str) {
  require 0 <= number < book.records.entries.size

  spec words = book.vocabulary
  spec entry = book.records.entries[number]
  claim book.recipes.get(entry.position) is some(recipe)
    and is_listed_in(recipe, name)
      == (words.meaning_of(name) is some(ingredient) and book.index.lists.has(ingredient, number))

  prove entry.is_for(words, book.recipes)
  spec names = needs(book.recipes[entry.position].ingredients)
  spec own = meanings(words, entry.spellings)
  needs_all_but_blanks(book.recipes[entry.position].ingredients, name)
  prove every at in 0..names.size {
    own[at] < words.ingredient_count()
      and (words.meaning_of(name) == own[at]) == (key_of(names[at]) == key_of(name))
  } by {
    words.knows(entry.spellings[at], names[at], name)
  }
}

proof fn allowed_is_welcome(
  book: Cookbook,
  leftovers: [Text],
  kitchen: Kitchen,
  query: Query,
  number: Int,
) {
  spec words = book.vocabulary

  require query.is_for(words, leftovers, kitchen), 0 <= number < book.records.entries.size

  spec position = book.records.entries[number].position
  claim book.recipes.get(position) is some(recipe)
    and is_allowed(book.index.lists, query, number) == rules.is_welcome(recipe, kitchen)

  prove every name: Text {
    is_listed_in(book.recipes[position], name)
        == (words.meaning_of(name) is some(ingredient) and book.index.lists.has(ingredient, number))
      and (words.meaning_of(name) is none or not key_of(name).is_empty())
  } by {
    listings_agree(book, number, name)
    words.knows_no_blank(name)
  }
}

// No recipe lists a name that the vocabulary doesn't know.
proof fn nothing_fits(book: Cookbook, kitchen: Kitchen) {
  require not queries.are_known_or_blank(book.vocabulary, kitchen.must_use)
  claim every recipe in book.recipes { not rules.is_welcome(recipe, kitchen) }

  prove every name in kitchen.must_use {
    every recipe in book.recipes {
      book.vocabulary.meaning_of(name) is not none or not is_listed_in(recipe, name)
    }
  } by {
    knows_what_is_needed(book, name)
    needs_all_but_blanks(recipe.ingredients, name)
  }
}

proof fn fits_agree(
  book: Cookbook,
  leftovers: [Text],
  kitchen: Kitchen,
  query: Query,
  number: Int,
) {
  spec entries = book.records.entries

  require query.is_for(book.vocabulary, leftovers, kitchen), 0 <= number < entries.size

  claim book.recipes.get(entries[number].position) is some(recipe)
    and is_a_fit(book.index.lists, entries, query, number) == does_fit(recipe, leftovers, kitchen)

  counts_agree(book, leftovers, kitchen, query, number)
  allowed_is_welcome(book, leftovers, kitchen, query, number)
}

proof fn outranking_is_better(
  book: Cookbook,
  leftovers: [Text],
  kitchen: Kitchen,
  query: Query,
  this: Int,
  that: Int,
) {
  spec entries = book.records.entries

  require query.is_for(book.vocabulary, leftovers, kitchen)
  require outranks(book.index.lists, entries, query, this, that)

  claim is_better(book.recipes, leftovers, kitchen, entries[this].position, entries[that].position)

  counts_agree(book, leftovers, kitchen, query, this)
  counts_agree(book, leftovers, kitchen, query, that)  // Both recipes' counts are compared.
}

proof fn written_is_true(
  book: Cookbook,
  leftovers: [Text],
  kitchen: Kitchen,
  query: Query,
  number: Int,
  written: Suggestion,
) {
  spec words = book.vocabulary

  require query.is_for(words, leftovers, kitchen)
  require is_a_fit(book.index.lists, book.records.entries, query, number)

  spec entry = book.records.entries[number]

  require is_written_from(words, query.leftovers, query.cupboard, entry, written)

  claim written.position == entry.position and is_true_of(book.recipes, leftovers, kitchen, written)

  fits_agree(book, leftovers, kitchen, query, number)
  spec recipe = book.recipes[entry.position]
  spec rest = those_outside(words, query.leftovers, entry.spellings)
  shares_agree(words, leftovers, kitchen, query, entry.spellings, recipe)
  texts_are_trimmed(
    words,
    written.uses,
    those_among(words, query.leftovers, entry.spellings),
    used_by(recipe, leftovers, kitchen),
  )

  // What's taken goes the same way as what's used.
  texts_are_trimmed(
    words,
    written.from_cupboard,
    those_among(words, query.cupboard, rest),
    taken_by(recipe, leftovers, kitchen),
  )

  // So does what's missing.
  texts_are_trimmed(
    words,
    written.missing,
    those_outside(words, query.cupboard, rest),
    missing_from(recipe, leftovers, kitchen),
  )
}

proof fn texts_are_trimmed(words: Vocabulary, texts: [Text], spellings: [u32], names: [Text]) {
  require suggestions.are_texts(words, texts, spellings), are_spelled(words, spellings, names)
  claim rules.are_trimmed(texts, names)
}

proof fn keeps_the_rules(
  book: Cookbook,
  leftovers: [Text],
  kitchen: Kitchen,
  query: Query,
  limit: Int,
  best: [u32],
  found: [Suggestion],
) {
  spec entries = book.records.entries

  require query.is_for(book.vocabulary, leftovers, kitchen)
  require are_the_best_fits(book.index.lists, entries, query, limit, best), found.size == best.size
  require every at, each in found {
    is_written_from(book.vocabulary, query.leftovers, query.cupboard, entries[best[at]], each)
  }

  claim every each in found { is_true_of(book.recipes, leftovers, kitchen, each) }
  claim every j in 0..found.size {
    every i in 0..j {
      is_better(book.recipes, leftovers, kitchen, found[i].position, found[j].position)
    }
  }

  claim every position, recipe in book.recipes {
    not does_fit(recipe, leftovers, kitchen)
      or (any each in found { each.position == position })
      or found.size == limit and every each in found {
        is_better(book.recipes, leftovers, kitchen, each.position, position)
      }
  }

  prove every at, each in found {
    each.position == entries[best[at]].position
      and is_true_of(book.recipes, leftovers, kitchen, each)
  } by {
    written_is_true(book, leftovers, kitchen, query, best[at], each)
  }

  prove every j in 0..found.size {
    every i in 0..j {
      is_better(book.recipes, leftovers, kitchen, found[i].position, found[j].position)
    }
  }

  prove every position, recipe in book.recipes {
    not does_fit(recipe, leftovers, kitchen)
      or (any each in found { each.position == position })
      or found.size == limit and every each in found {
        is_better(book.recipes, leftovers, kitchen, each.position, position)
      }
  } by {
    spec number = entries.find_where(entry => entry.position == position) else 0
    prove entries[number].position == position
    fits_agree(book, leftovers, kitchen, query, number)

    // The recipe's entry is among the best, or doesn't fit, or is outranked by all of the best.
    if best.find_where(each => each == number) is some(at) {
      prove found[at].position == position
    } else if is_a_fit(book.index.lists, entries, query, number) {
      prove best.size == limit
        and every each in best { outranks(book.index.lists, entries, query, each, number) }
      prove every at in 0..found.size {
        is_better(book.recipes, leftovers, kitchen, found[at].position, position)
      } by {
        outranking_is_better(book, leftovers, kitchen, query, best[at], number)
      }
    }
  }
}
