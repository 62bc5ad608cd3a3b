// States what a search of leftovers alone has to find, and what it has to keep true on the way.
// leftover_search.stet carries it out, and kitchen_search_spec.stet states the search with a
// kitchen.

import ./lists { Lists, count_listed }
import ./shortlist { Match, Shortlist }
import ./vocabulary { Ingredient }

// The best `limit` of the recipes that use any of the leftovers, from the best down.
pub spec fn are_the_best(lists: Lists, leftovers: [Ingredient], limit: Int, best: [Match]) -> Bool {
  best.size <= limit
    and (every each in best {
      each.recipe < lists.recipe_count
        and 0 < each.uses == count_listed(lists, leftovers, each.recipe)
    })
    and shortlist.are_ranked_by_uses(best)
    and every recipe in 0..lists.recipe_count {
      spec uses = count_listed(lists, leftovers, recipe)
      uses == 0
        or (any each in best { each.recipe == recipe })
        or best.size == limit and every each in best { each.beats(recipe, uses) }
    }
}

// No match claims more uses than its recipe has.
pub spec fn are_not_overcounted(lists: Lists, leftovers: [Ingredient], matches: [Match]) -> Bool {
  every each in matches {
    each.recipe < lists.recipe_count
      and 0 < each.uses <= count_listed(lists, leftovers, each.recipe)
  }
}

// The shortlist has taken account of every recipe that uses at least `fewest` of the leftovers.
pub spec fn is_complete(
  lists: Lists,
  leftovers: [Ingredient],
  fewest: Int,
  best: Shortlist,
) -> Bool {
  every recipe in 0..lists.recipe_count {
    spec uses = count_listed(lists, leftovers, recipe)
    uses < fewest or best.covers(recipe, uses)
  }
}

// A shortlist has forgotten nothing that it had taken account of.
pub spec fn covers_as_much(now: Shortlist, before: Shortlist) -> Bool {
  now.limit == before.limit and now.fewest_uses == before.fewest_uses and every recipe: Int {
    every uses: Int {
      if before.covers(recipe, uses) { now.covers(recipe, uses) }
    }
  }
}

// A complete shortlist has each recipe's full count, so putting it in order gives the answer.
pub proof fn sorting_gives_the_best(
  lists: Lists,
  leftovers: [Ingredient],
  best: Shortlist,
  sorted: [Match],
) {
  require are_not_overcounted(lists, leftovers, best.matches),
    is_complete(lists, leftovers, 1, best)
  require is_permutation(sorted, best.matches), shortlist.are_ranked_by_uses(sorted)
  claim are_the_best(lists, leftovers, best.limit, sorted)
}
