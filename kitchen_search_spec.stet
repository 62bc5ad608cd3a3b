// States what a search with a kitchen has to find, in terms of the index's numbers.
// kitchen_search.stet carries it out. If the kitchen is empty, so does leftover_search.stet, as
// `numbers_break_ties` shows.

import ./leftover_search_spec { are_the_best }
import ./lists { Lists, are_indexed, count_listed }
import ./queries { Query }
import ./records { Entry, are_arranged }
import ./shortlist { Match }
import ./vocabulary { Ingredient }

pub spec fn have_lists(lists: Lists, query: Query) -> Bool {
  are_indexed(lists, query.leftovers)
    and are_indexed(lists, query.cupboard)
    and are_indexed(lists, query.ruled_out)
    and are_indexed(lists, query.must_use)
}

pub spec fn can_search(lists: Lists, entries: [Entry], query: Query) -> Bool {
  have_lists(lists, query) and entries.size == lists.recipe_count and are_arranged(entries)
}

// What's in the cupboard and isn't a leftover.
pub spec fn stock_of(query: Query) -> [Ingredient] {
  query.cupboard.filter(each => not query.leftovers.has(each))
}

pub spec fn count_missing(lists: Lists, entries: [Entry], query: Query, recipe: Int) -> Int {
  require 0 <= recipe < entries.size

  entries[recipe].spellings.size
    - count_listed(lists, query.leftovers, recipe)
    - count_listed(lists, stock_of(query), recipe)
}

// A recipe has nothing that's ruled out, and all that must be used.
pub spec fn is_allowed(lists: Lists, query: Query, recipe: Int) -> Bool {
  count_listed(lists, query.ruled_out, recipe) == 0
    and count_listed(lists, query.must_use, recipe) == query.must_use.size
}

pub spec fn is_within(most_to_buy: Size?, missing: Int) -> Bool {
  if most_to_buy is some(most) { missing <= most } else { true }
}

pub spec fn is_a_fit(lists: Lists, entries: [Entry], query: Query, recipe: Int) -> Bool {
  0 <= recipe < entries.size
    and count_listed(lists, query.leftovers, recipe) > 0
    and is_allowed(lists, query, recipe)
    and is_within(query.most_to_buy, count_missing(lists, entries, query, recipe))
}

pub spec fn outranks(lists: Lists, entries: [Entry], query: Query, this: Int, that: Int) -> Bool {
  if not (0 <= this < entries.size and 0 <= that < entries.size) { return false }

  more_used =
    count_listed(lists, query.leftovers, this) - count_listed(lists, query.leftovers, that)
  more_missing =
    count_missing(lists, entries, query, this) - count_missing(lists, entries, query, that)
  more_used > 0
    or more_used == 0 and more_missing < 0
    or more_used == 0 and more_missing == 0 and entries[this].position < entries[that].position
}

// The best `limit` of the recipes that fit, from the best down.
pub spec fn are_the_best_fits(
  lists: Lists,
  entries: [Entry],
  query: Query,
  limit: Int,
  best: [u32],
) -> Bool {
  best.size <= limit
    and (every each in best { is_a_fit(lists, entries, query, each) })
    and (every j in 0..best.size {
      every i in 0..j { outranks(lists, entries, query, best[i], best[j]) }
    })
    and every recipe in 0..entries.size {
      not is_a_fit(lists, entries, query, recipe)
        or (any each in best { each == recipe })
        or best.size == limit
          and every each in best { outranks(lists, entries, query, each, recipe) }
    }
}

// If only the leftovers matter, ranking by uses and then by number gives the same answer.
pub proof fn numbers_break_ties(
  lists: Lists,
  entries: [Entry],
  query: Query,
  limit: Int,
  best: [Match],
) {
  require can_search(lists, entries, query), query.is_plain()
  require are_the_best(lists, query.leftovers, limit, best)
  claim are_the_best_fits(lists, entries, query, limit, best.map(each => each.recipe))
}
