// Times searches of collections that aren't shaped like main.stet's, each of half a million made-up
// recipes. It fails if a kind of search is too slow, or if its first answer is wrong.

import random
import ./made_up { Shape }
import ./timing { Collection, Plan, Report, Search }

const plan = Plan { rounds: 3, searches_checked: 1 }
const searches_per_round = 10

const shapes = [
  Shape { fewest: 3, most: 15, spread: :even(100) },
  Shape { fewest: 10, most: 30, spread: :even(500) },
  Shape { fewest: 30, most: 50, spread: :even(1000) },
  Shape { fewest: 1, most: 80, spread: :even(1000) },
  Shape { fewest: 30, most: 50, spread: :even(5000) },
]

const leftover_counts = [2, 4, 8, 12, 16, 20, 23, 32, 64]
const limits = [10, 200]

fn main() {
  var rng = random.new(1), report = Report.new()
  for shape in shapes {
    collection = Collection.new(shape, edit rng)
    Console.print(shape.title())
    for count in leftover_counts {
      for limit in limits {
        searches = List.filled_by(searches_per_round, _ => {
          Search { fridge: shape.foods(edit rng, count), limit }
        })

        elapsed = collection.time(searches, plan, edit rng).quickest_round()
        report.add_average("best {limit} for {count} leftovers", elapsed / searches_per_round)
      }
    }
  }

  report.finish()
}
