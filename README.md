# leftovers
A Stet package that finds and ranks the recipes that best use up someone's leftovers, and says what else each one needs.

Add it to your program with `stet add PATH/TO/THIS/FOLDER kitchen/leftovers`, and then:

```stet
import kitchen/leftovers { Cookbook, Recipe }

fn main() {
  cookbook = Cookbook.new([
    Recipe { name: "Coleslaw", ingredients: ["cabbage", "carrot", "mayonnaise"] },
    Recipe { name: "Fried rice", ingredients: ["rice", "egg", "cabbage", "soy sauce"] },
  ])

  for dinner in cookbook.suggest(["cabbage", "egg", "rice"]) {
    Console.print("{dinner.name} also needs {dinner.missing.join(", ")}")
  }
}
```
```text
Fried rice also needs soy sauce
Coleslaw also needs carrot, mayonnaise
```

| Call | What it does |
|-|-|
| `Cookbook.new(recipes)` | Indexes a collection of up to 2^32 recipes, on all cores. Make it once, and search it many times. |
| `suggest(leftovers, limit: 10)` | Returns the best recipes. Each has its `name`, its `position` in the collection, the leftovers that it `uses`, and the ingredients that are `missing`. |
| `has_ingredient(name)` | Says whether any recipe uses a leftover. `suggest` ignores one that none does. |
| `is_blank(name)` | Says whether a name is blank, so that an app can pass over it too. This one is a plain function. |

Recipes that use more leftovers come first, then those with fewer ingredients missing, and then those that came earlier in the collection. Recipes that use just one leftover fill any places that remain, so there's something to offer even if none combines two.

Two names are the same ingredient, in a recipe, among the leftovers or in `has_ingredient`, if they match after these steps:
1. Drop every byte-order mark (U+FEFF), zero-width space (U+200B), word joiner (U+2060) and soft hyphen (U+00AD).
2. Drop Unicode's white space at both ends, and read each run of it inside as one plain space.
3. Read the curly apostrophes (U+2018 and U+2019) as the straight one.
4. Ignore case, and how accents are encoded.

A name with nothing left is blank, and is ignored. Every other character counts, even one that's invisible or looks like another, such as a zero-width joiner, a direction mark or a Cyrillic "о". So "olive-oil" isn't "olive oil", and "eggs" isn't "egg". `uses` and `missing` give the recipe's own spelling, with only its outer white space removed.

For a demo with a dozen recipes:

    stet build demo/main.stet -o tmp/demo && tmp/demo bread tomato "olive oil"

## How it works
Recipes are numbered from the fewest ingredients to the most (records.stet), and ingredients from the most used to the least. Each ingredient has a sorted list of recipe numbers, in blocks of sixteen (blocks.stet).

Beside each list are its *marks* (marks.stet), which are rows of bits that say which more common ingredients each recipe may also have. They're exact for the 48 most common ingredients, the *staples*. For the rest they only say "no" or "maybe".

A search (ranking.stet) takes the leftovers' lists in turn (combinations.stet):
1. It sifts a list by the marks of the more common leftovers, 512 recipes at a time, and keeps the recipes that could still make the top.
2. It intersects those with the list of each leftover that they "maybe" use (candidates.stet). An intersection (intersection.stet) skips the blocks that can't match, and compares eight numbers with a block of sixteen, all against all, in vector registers.
3. It offers what's left to a shortlist, which raises the bar for the rest.

With more than 64 leftovers, or dozens of rare ones and little else, there are too many pairs of lists to intersect. Even a few are too many if long recipes have filled the marks up, which the search finds out from a sample of them. It then counts each recipe's uses directly (tally.stet).

## Speed
    stet build bench/app.stet -o tmp/app && tmp/app

That's a cooking app's load. It indexes 500,000 made-up recipes from 5,000 ingredients, and then makes 20,000 different searches and reads each suggestion. On a Xeon with four cores:

| Job | Time |
|-|-|
| Indexing | 0.075 s, or 0.22 s on one core |
| 18,000 searches for the best 10, with 2 to 8 leftovers | 8 µs each |
| 1,000 searches for the best 10, with 15 to 40 leftovers | 45 µs each |
| 1,000 searches for the best 200, with 2 to 8 leftovers | 70 µs each |
| All 20,000 searches, on one core | 0.25 s |

The cookbook adds about 105 MB to the program's peak memory. Nearly half of that is marks, and `band_count` in marks.stet trades those against speed. Very rare ingredients cost the most, since each takes a whole block and its marks wherever it appears. Half a million recipes that each have three out of 125,000 names add about 230 MB.

bench/main.stet times some unusual searches too. Ranking every recipe, with every ingredient as a leftover, takes 0.15 s. bench/shapes.stet times other collections, with up to 80 ingredients in a recipe, where a search takes up to about 7 ms.

## What's proved, and what's tested
**Proved,** for any cookbook that `Cookbook.new` returns, and any leftovers and limit:
- No recipe appears twice.
- Better recipes come first. One that uses a leftover is only left out if better ones take all of the places, and one that uses none is never suggested.
- Each suggestion has its recipe's name and position, and says exactly what it uses and what's missing.
- Naming the same leftovers in another order, or naming one twice, gives exactly the same suggestions (proved.stet).
- `has_ingredient` is true of every ingredient that some recipe needs.
- `suggest` and `has_ingredient` never panic or loop forever.

Those claims are in leftovers.stet, and rules.stet defines their terms from your recipes alone. They rest on these, which are proved too:
- Every intersection gives exactly what a plain merge gives, even if a list is empty or ends partway through a block. Every list that a search hands it is rising and well formed (intersection.stet).
- An ingredient's list has just the recipes that use it, whichever core read them (lists.stet).
- The marks never rule out a recipe that has the ingredient, and a staple's rule out all the rest (index.stet).
- No index, sum or conversion in the package goes out of range.

**Where the proofs stop:**
- They take it that two names are the same ingredient if `ingredient_key` (keys.stet) says so, and that `unicode.trim` removes a name's outer space.
- They say what `Cookbook.new` has made if it returns, but not that it does.
- They assume that memory doesn't run out, that Stet's own libraries do what they say, and that work on several cores gives a plain loop's result.
- They assume that the ordinary functions which the claims call return, such as `listed` in segments.stet.

**Checked at run time,** by `Cookbook.new`, which panics if a check fails:
- There are at most 2^32 recipes, and no total of their sizes passes 2^56.
- Each recipe, spelling and ingredient that it indexes is one that it stored earlier. Only a bug in the package could fail that.

**Only tested:**
- Indexing finishes, whatever text it's given.
- Which spellings count as the same ingredient, and so that respelling a name changes no ranking. Random cookbooks and searches are respelled, and compared with a plain version of the four steps.
- `has_ingredient` is false of a name that no recipe lists, and `is_blank` is true of just the blank names.
- Speed. test/full_size.sh makes some 600 searches of half a million recipes, and fails if any one kind takes over five seconds in all. test/shapes.sh tries five other collections, and fails if 300 searches of any one kind would.
- The built program, with real vector instructions and cores, does what's proved. test/full_size.sh compares each whole suggestion with that of a plain version, which looks at every recipe.
- An intersection compares all against all by vector instructions. test/vectors.sh reads the built program's machine code, and fails unless it has vector compares for all 8 × 16 pairs. It covers x86-64, and judges the code for AVX-512, AVX2 and SSE on any such machine. On any other processor, such as arm64, it says that it can't judge, and is skipped. test/scalar_merge.sh shows that it fails a merge of one number at a time.

To check all of that:

    stet prove --thorough && stet test --thorough --scripts

`sh slow/as_a_user.sh` takes a few minutes. It adds the package to a new program, checks that `stet add` reports no unproved guard or loop, proves the package there, and runs the example above.
