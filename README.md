# leftovers
A Stet package that finds and ranks the recipes that best use up someone's leftovers, and says what else each one needs.

Add it to your program with `stet add PATH/TO/THIS/FOLDER kitchen/leftovers`, and then:

```stet
import kitchen/leftovers { Cookbook, Recipe }

fn main() {
  cookbook = Cookbook.new([
    Recipe { name: "Coleslaw", ingredients: ["cabbage", "carrot", "mayonnaise"] },
    Recipe { name: "Fried rice", ingredients: ["rice", "egg", "cabbage", "soy sauce"] },
  ])

  for dinner in cookbook.suggest(["cabbage", "egg", "rice"]) {
    Console.print("{dinner.name} also needs {dinner.missing.join(", ")}")
  }
}
```
```text
Fried rice also needs soy sauce
Coleslaw also needs carrot, mayonnaise
```

| Call | What it does |
|-|-|
| `Cookbook.new(recipes)` | Indexes a collection of up to 2^32 recipes. Make it once, and search it many times. |
| `suggest(leftovers, limit: 10)` | Returns the best recipes. Each has its `name`, its `position` in the collection, the leftovers that it `uses`, and the ingredients that are `missing`. |
| `has_ingredient(name)` | Says whether any recipe uses a leftover. `suggest` ignores one that none does. |

Recipes that use more leftovers come first, then those with fewer ingredients missing, and then those that came earlier in the collection. Recipes that use just one leftover fill any places that remain, so there's something to offer even if none combines two.

Names match whatever their case and outer space, but "eggs" isn't "egg".

For a demo with a dozen recipes:

    stet build demo/main.stet -o tmp/demo && tmp/demo bread tomato "olive oil"

## How it works
Recipes are numbered from the fewest ingredients to the most, and each ingredient has a sorted list of those numbers. A search (ranking.stet) takes its candidates from the leftovers' shortest lists, intersects them with the longer ones, and drops those that can no longer make the top. An intersection (intersection.stet) compares eight numbers with eight, all against all, in vector registers. When one list is far shorter, or has less than a block left, it looks each of its numbers up in the other.

## Speed
    stet build bench/main.stet -o tmp/bench && tmp/bench

That makes up 500,000 recipes from 2,000 ingredients. On one core of an AMD EPYC:

| Job | Time |
|-|-|
| Indexing | 0.3 s |
| 300 searches for the best 10, with 2 to 8 leftovers | 45 ms in all |
| 30 searches for the best 10, with 30 to 50 leftovers | 40 ms in all |
| Ranking every recipe, with every ingredient as a leftover | 0.25 s |

## What's proved, and what's tested
**Proved:** naming the same leftovers in another order, or naming one twice, gives exactly the same suggestions (proved.stet).

**Only tested:**
- Every intersection matches a plain merge, including empty lists and lists that end anywhere in a block.
- No recipe appears twice.
- The ranking and the missing ingredients match a plain version that looks at every recipe. The benchmark checks each of its rankings too, at full size and with real vector instructions.
- Which spellings count as the same ingredient.

**Checked at run time:** the limit of 2^32 recipes, and any index or sum that the compiler couldn't prove safe. A failed check panics. It isn't proved that none can fail.
