# leftovers
A Stet package that finds and ranks the recipes that best use up someone's leftovers, and says what else each one needs.

Add it to your program with `stet add PATH/TO/THIS/FOLDER kitchen/leftovers`, and then:

```stet
import kitchen/leftovers { Cookbook, Recipe }

fn main() {
  cookbook = Cookbook.new([
    Recipe { name: "Coleslaw", ingredients: ["cabbage", "carrot", "mayonnaise"] },
    Recipe { name: "Fried rice", ingredients: ["rice", "egg", "cabbage", "soy sauce"] },
  ])

  for dinner in cookbook.suggest(["cabbage", "egg", "rice"]) {
    Console.print("{dinner.name} also needs {dinner.missing.join(", ")}")
  }
}
```
```text
Fried rice also needs soy sauce
Coleslaw also needs carrot, mayonnaise
```

| Call | What it does |
|-|-|
| `Cookbook.new(recipes)` | Indexes a collection of up to 2^32 recipes, on all cores. Make it once, and search it many times. |
| `suggest(leftovers, limit: 10)` | Returns the best recipes. Each has its `name`, its `position` in the collection, the leftovers that it `uses`, and the ingredients that are `missing`. |
| `has_ingredient(name)` | Says whether any recipe uses a leftover. `suggest` ignores one that none does. |

Recipes that use more leftovers come first, then those with fewer ingredients missing, and then those that came earlier in the collection. Recipes that use just one leftover fill any places that remain, so there's something to offer even if none combines two.

Names match whatever their case and outer space, but "eggs" isn't "egg".

For a demo with a dozen recipes:

    stet build demo/main.stet -o tmp/demo && tmp/demo bread tomato "olive oil"

## How it works
Recipes are numbered from the fewest ingredients to the most (records.stet), and ingredients from the most used to the least. Each ingredient has a sorted list of recipe numbers, in blocks of sixteen (blocks.stet).

Beside each list are its *marks* (marks.stet), which are rows of bits that say which more common ingredients each recipe may also have. They're exact for the 48 most common ingredients, the *staples*. For the rest they only say "no" or "maybe".

A search (ranking.stet) takes the leftovers' lists in turn:
1. It sifts a list by the marks of the more common leftovers, 512 recipes at a time, and keeps the recipes that could still make the top.
2. It intersects those with the list of each leftover that they "maybe" use. An intersection (intersection.stet) skips the blocks that can't match, and compares eight numbers with a block of sixteen, all against all, in vector registers.
3. It offers what's left to a shortlist, which raises the bar for the rest.

With more than 64 leftovers, or dozens of rare ones and little else, there are too many pairs of lists to intersect. The search then counts each recipe's uses directly.

## Speed
    stet build bench/app.stet -o tmp/app && tmp/app

That's a cooking app's load. It indexes 500,000 made-up recipes from 5,000 ingredients, and then makes 20,000 different searches and reads each suggestion. On a Xeon with four cores:

| Job | Time |
|-|-|
| Indexing | 0.075 s, or 0.22 s on one core |
| 18,000 searches for the best 10, with 2 to 8 leftovers | 8 µs each |
| 1,000 searches for the best 10, with 15 to 40 leftovers | 45 µs each |
| 1,000 searches for the best 200, with 2 to 8 leftovers | 70 µs each |
| All 20,000 searches, on one core | 0.25 s |

The cookbook adds about 105 MB to the program's peak memory. Nearly half of that is marks, and `band_count` in marks.stet trades those against speed.

bench/main.stet times some unusual searches too. Ranking every recipe, with every ingredient as a leftover, takes 0.15 s.

## What's proved, and what's tested
**Proved:** naming the same leftovers in another order, or naming one twice, gives exactly the same suggestions, provided that neither search panics (proved.stet).

**Only tested:**
- Every intersection matches a plain merge, including empty lists and lists that end anywhere in a block.
- The marks never rule out a recipe that has the ingredient, and a staple's are exact.
- No recipe appears twice.
- The ranking and the missing ingredients match a plain version that looks at every recipe. bench/main.stet checks each of its rankings too, at full size and with real vector instructions.
- Which spellings count as the same ingredient.

**Checked at run time:** the limit of 2^32 recipes, and any index or sum that the compiler couldn't prove safe. A failed check panics. It isn't proved that none can fail.
