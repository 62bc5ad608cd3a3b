// Turns the names in a search into ingredients. The rest of a search never sees a name, or the
// order that they came in.

import ./blocks { is_rising }
import ./keys { key_of }
import ./leftovers { Kitchen, is_blank }
import ./vocabulary { Ingredient, Vocabulary }

// Each list is in rising order, and leaves out the names that no recipe has.
pub data Query {
  leftovers: List<Ingredient>,
  cupboard: List<Ingredient>,  // This may have leftovers too.
  ruled_out: List<Ingredient>,
  must_use: List<Ingredient>,  // These are among the leftovers too.
  most_to_buy: Size?,
}

// The ingredients are those that the names mean, in rising order.
pub spec fn are_ingredients_of(
  words: Vocabulary,
  ingredients: [Ingredient],
  names: [Text],
) -> Bool {
  is_rising(ingredients)
    and (every ingredient in ingredients {
      ingredient < words.ingredient_count()
        and any name in names { words.meaning_of(name) == ingredient }
    })
    and every name in names {
      if words.meaning_of(name) is some(ingredient) { ingredients.has(ingredient) }
    }
}

pub spec fn are_known_or_blank(words: Vocabulary, names: [Text]) -> Bool {
  every name in names {
    words.meaning_of(name) is not none or key_of(name).is_empty()
  }
}

pub spec fn Query.is_for(self, words: Vocabulary, leftovers: [Text], kitchen: Kitchen) -> Bool {
  are_ingredients_of(words, @leftovers, leftovers + kitchen.must_use)
    and are_ingredients_of(words, @cupboard, kitchen.cupboard)
    and are_ingredients_of(words, @ruled_out, kitchen.ruled_out)
    and are_ingredients_of(words, @must_use, kitchen.must_use)
    and are_known_or_blank(words, kitchen.must_use)
    and @most_to_buy == kitchen.most_to_buy
}

// Returns none if something must be used that no recipe lists.
pub fn Query.new(words: Vocabulary, leftovers: [Text], kitchen: Kitchen) -> Query? {
  claim never panics
  claim terminates
  claim (result is not none) == are_known_or_blank(words, kitchen.must_use)
  claim if result is some(query) { query.is_for(words, leftovers, kitchen) }

  words.prefetch(leftovers)
  if kitchen.must_use.any(name => words.find(name) is none and not is_blank(name)) { return none }

  Query {
    // Joining the lists copies their names, which a search of leftovers alone shouldn't pay for.
    leftovers: if kitchen.must_use.is_empty() {
      words.find_all(leftovers)
    } else {
      words.find_all(leftovers + kitchen.must_use)
    },
    cupboard: words.find_all(kitchen.cupboard),
    ruled_out: words.find_all(kitchen.ruled_out),
    must_use: words.find_all(kitchen.must_use),
    most_to_buy: kitchen.most_to_buy,
  }
}

// Whether only the leftovers matter.
pub fn Query.is_plain(self) -> Bool {
  @cupboard.is_empty() and @ruled_out.is_empty() and @must_use.is_empty() and @most_to_buy is none
}
