// Times searches of half a million made-up recipes. It checks every suggestion against a plain
// version, with the leftovers in both the singular and the plural, and fails if one differs or if
// the searches are too slow.

import random
import ./made_up { usual }
import ./timing { Collection, Plan, Report, Search, recipe_count }

// A kind of search, and how many of them to time.
data Load { searches: Size, fewest_leftovers: Size, most_leftovers: Size, limit: Size }

const loads = [
  Load { searches: 300, fewest_leftovers: 2, most_leftovers: 8, limit: 10 },
  Load { searches: 100, fewest_leftovers: 15, most_leftovers: 40, limit: 10 },
  Load { searches: 100, fewest_leftovers: 2, most_leftovers: 8, limit: 200 },
  Load { searches: 30, fewest_leftovers: 30, most_leftovers: 50, limit: 10 },
  Load { searches: 30, fewest_leftovers: 2, most_leftovers: 8, limit: 1000 },
  Load { searches: 30, fewest_leftovers: 1, most_leftovers: 1, limit: 10 },
  Load { searches: 10, fewest_leftovers: 60, most_leftovers: 200, limit: 10 },
  Load { searches: 3, fewest_leftovers: 30, most_leftovers: 50, limit: 20_000 },
  Load { searches: 1, fewest_leftovers: 50, most_leftovers: 50, limit: recipe_count },
  Load { searches: 1, fewest_leftovers: 5000, most_leftovers: 5000, limit: 10 },
  Load { searches: 1, fewest_leftovers: 5000, most_leftovers: 5000, limit: recipe_count },
]

fn Load.title(self) -> Text {
  kind = "best {@limit} for up to {@most_leftovers} leftovers"
  "{@searches.with_noun("search", "searches")}, {kind}"
}

fn Load.search(self, edit rng: random.Rng) -> Search {
  count = rng.between(@fewest_leftovers, @most_leftovers)
  Search { fridge: usual.foods(edit rng, count), limit: @limit }
}

fn main() {
  var rng = random.new(1), report = Report.new()
  collection = Collection.new(usual, edit rng)
  Console.print("indexing {recipe_count} recipes: {collection.time_to_index}")

  for load in loads {
    searches = List.filled_by(load.searches, _ => load.search(edit rng))
    plan = Plan { rounds: 1, searches_checked: searches.size, checks_other_forms: true }
    report.add_total(load.title(), collection.time(searches, plan, edit rng).quickest_round())
  }

  report.finish()
}
