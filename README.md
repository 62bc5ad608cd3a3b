# leftovers
This is a Stet package for cooking apps. You give it a collection of recipes and someone's leftovers, and it finds the recipes that best use them up, and says what else each one needs. It can also take account of what's in their cupboard, what they can't eat, what has to go today and how much they'll buy. **Before you rely on it for an allergy, read the [two warnings about ruling out](#two-warnings-about-ruling-out).**

Recipes that use more leftovers come first, then those with fewer ingredients missing, and then those that came earlier in the collection. Recipes that use just one leftover fill any places that remain, so there's something to offer even if none combines two.

## Try the demo
The demo searches a dozen recipes. Build it in this folder with `stet build demo/main.stet -o tmp/demo`, and then give it your leftovers:

```console
$ tmp/demo bread tomatoes "olive oil"
Panzanella: uses bread, tomato, olive oil; needs onion, basil
Cheese on toast: uses bread; needs cheese
Spanish omelette: uses olive oil; needs egg, potato, onion
French toast: uses bread; needs egg, milk, butter
Cabbage rolls: uses tomato; needs cabbage, rice, minced pork, onion
$ tmp/demo egg --cupboard milk,butter --ruled-out cheese --must-use bread --most-to-buy 1
French toast: uses bread, egg; takes milk, butter from the cupboard; needs nothing else
```

To give an option several names, put commas between them or repeat the option. Leftovers come before the first option, or after `--`. Anywhere else, a name that isn't an option's value is refused, and the demo exits with 2. So write `--ruled-out milk,cheese`, with no space after the comma. If no recipe lists a name that you rule out, the demo says so.

## Use it in your program
Add the package with `stet add PATH/TO/THIS/FOLDER kitchen/leftovers`. This program then prints the three lines below it.

```stet
import kitchen/leftovers { Cookbook, Kitchen, Recipe }

fn main() {
  cookbook = Cookbook.new([
    Recipe { name: "Coleslaw", ingredients: ["cabbage", "carrot", "mayonnaise"] },
    Recipe { name: "Fried rice", ingredients: ["rice", "egg", "cabbage", "soy sauce"] },
  ])

  for dinner in cookbook.suggest(["cabbage", "eggs", "rice"]) {
    Console.print("{dinner.name} also needs {dinner.missing.join(", ")}")
  }

  kitchen = Kitchen {
    cupboard: ["salt", "soy sauce"],
    ruled_out: ["mayonnaise"],
    must_use: ["cabbage"],
    most_to_buy: 0,
  }

  for dinner in cookbook.suggest(["egg", "rice"], kitchen: kitchen) {
    Console.print("{dinner.name} takes {dinner.from_cupboard.join(", ")} from my cupboard")
  }
}
```
```text
Fried rice also needs soy sauce
Coleslaw also needs carrot, mayonnaise
Fried rice takes soy sauce from my cupboard
```

| Call | What it does |
|-|-|
| `Cookbook.new(recipes)` | Indexes a collection of up to 2^32 recipes, on all cores. Make it once, and search it many times. |
| `suggest(leftovers, limit: 10, kitchen: Kitchen {})` | Returns the best recipes that fit. Each has its `name`, its `position` in the collection, the leftovers that it `uses`, what it takes `from_cupboard`, and the ingredients that are `missing`. |
| `has_ingredient(name)` | Says whether any recipe uses a leftover, in the singular or the plural. `suggest` ignores one that none does, unless it must be used. |
| `is_blank(name)` | Says whether a name is blank, so that an app can pass over it too. This one is a plain function. |
| `without_repeats(names)` | Returns each ingredient once, in the first spelling given, and leaves out blanks. It's a plain function too. |

A `Kitchen` belongs to one search, so one cookbook serves many households. Give it any of these, and only the recipes that fit count toward the limit:

| Field | What it means |
|-|-|
| `cupboard` | What you have, but needn't use up. It's never missing, and isn't a leftover unless you name it as one too. A recipe still has to use a leftover. |
| `ruled_out` | What you can't eat. A recipe that lists any of it is never suggested, even if it's also a leftover, is in the cupboard or must be used. |
| `must_use` | What has to go today. Every suggestion uses all of it, and it counts among the leftovers. If no recipe lists one of the names, nothing is suggested. |
| `most_to_buy` | How many ingredients may be missing. 0 means that you can cook it now. If it's left out, there's no cap. |

The lists may be of any length, and their order and repeats don't matter. Nothing is assumed to be in the cupboard, not even salt. `uses`, `from_cupboard` and `missing` give the recipe's own spelling, with only its outer white space removed.

## Two warnings about ruling out
**If you have an allergy: only whole names are ruled out.** "peanut" rules out "peanuts", but not "peanut butter" or "satay sauce". "bay leaf" doesn't rule out "bay leaves", and a misspelled name rules out nothing. The package doesn't know what an ingredient is made of. Name every form that you can't eat, and still read the recipe.

**An app has to index bare names, with no amounts or notes.** The package can't tell a note from a name. If three recipes list "eggs", "eggs, beaten" and "2 eggs", ruling out "egg" hides only the first, and the other two are still suggested. An app can ask `has_ingredient` whether any recipe uses a ruled-out name, and warn if none does. That catches a misspelling such as "egs", but not these amounts and notes, since the first recipe does use "egg".

## What's proved, and what's tested
The proofs count two names as one ingredient only if they match by [the steps below](#which-names-are-the-same-ingredient). So to them "leaf" isn't "leaves", "peanut" isn't "peanut butter", and "pepper" is "peppers". The rule for plurals is proved. The four steps before it, which handle invisible characters, spaces, apostrophes, case and accents, and so decide which names are blank, are only tested.

**Proved,** for any cookbook that `Cookbook.new` returns, and any leftovers, limit and kitchen:
- No suggestion's recipe lists a name that's ruled out.
- Every suggestion fits in the other ways too. It uses a leftover, lists all that must be used, and is missing no more than `most_to_buy`.
- No recipe appears twice.
- Better recipes come first. One that fits is only left out if better ones take all of the places.
- Each suggestion has its recipe's name and position, and says exactly what it uses, what it takes from the cupboard and what's missing. Each ingredient is in just one of those.
- Putting the names of any of a search's lists in another order, or naming one twice, gives exactly the same suggestions (proved.stet).
- If the rule for plurals matches a singular with its plural, searching by either gives the same suggestions. If you have one, you're never told that the other is missing (proved.stet).
- The rule for plurals is just its three steps, and it makes no name blank (keys.stet).
- `has_ingredient` is true of every ingredient that some recipe needs.
- `without_repeats` gives the first name of each ingredient, in order, and no blank.
- `suggest` and `has_ingredient` never panic or loop forever.

Unless another file is named, those claims are in leftovers.stet, and rules.stet defines their terms from your recipes alone. They rest on these, which are proved too:
- Every intersection gives exactly what a plain merge gives, even if a list is empty or ends partway through a block. Every list that a search hands it is rising and well formed (intersection.stet).
- An ingredient's list has just the recipes that use it, whichever core read them (lists.stet).
- The marks never rule out a recipe that has the ingredient, and a staple's rule out all the rest (index.stet).
- No index, sum or conversion in the package goes out of range.

**Where the proofs stop:**
- They don't show that `Cookbook.new` finishes, only that the cookbook is right when it does.
- They assume that memory doesn't run out, and that work on several cores gives a plain loop's result.
- They assume that Stet's own libraries do what they say, such as that `unicode.trim` removes a name's outer space.
- They assume that the helpers which the claims call, such as `listed` in segments.stet, finish without a panic.

**Checked at run time,** by `Cookbook.new`, which panics if a check fails:
- There are at most 2^32 recipes, and no total of their sizes passes 2^56.
- Each recipe, spelling and ingredient that it indexes is one that it stored earlier. Only a bug in the package could fail that.

**Only tested:**
- Indexing finishes, whatever text it's given.
- The first four steps count just the right spellings as the same, so respelling a name changes no ranking. Random cookbooks and searches are respelled, and compared with a plain version of the four steps.
- `has_ingredient` is false of a name that no recipe lists, and `is_blank` is true of just the blank names.
- Searches are quick. test/full_size.sh makes some 600 searches of half a million recipes, and fails if any one kind takes over five seconds in all. test/shapes.sh tries five other collections, and fails if 300 searches of any one kind would. test/kitchens.sh does the same for ten kinds of kitchen, on four collections.
- The time to read a name grows only in step with its length, even in a script for Node. test/long_names.sh times a long name of every two out of ten kinds of character there, and is skipped if there's no `node`.
- The built program, with real vector instructions and cores, does what's proved. test/full_size.sh compares each whole suggestion with that of a plain version, which looks at every recipe, and searches again by each leftover's other form. test/kitchens.sh makes that comparison for the first three searches of each kind.
- The demo reads its options as it should. Random command lines check which names it takes for leftovers, and which it points out. test/readme.sh runs the two above.
- An intersection compares all against all by vector instructions. test/vectors.sh reads the built program's machine code, and fails unless it has vector compares for all 8 × 16 pairs. It covers x86-64, and judges the code for AVX-512, AVX2 and SSE on any such machine. On any other processor, such as arm64, it says that it can't judge, and is skipped. test/scalar_merge.sh shows that it fails a merge of one number at a time.

To check all of that, run `stet prove --thorough && stet test --thorough --scripts`.

`sh slow/as_a_user.sh` takes a few minutes. It adds the package to a new program, checks that `stet add` reports no unproved guard or loop, proves the package there, and runs the example program above.

## Which names are the same ingredient
Two names are the same ingredient, in a recipe, in any of a search's lists or in `has_ingredient`, if they match after these steps and the rule for plurals:
1. Drop every byte-order mark (U+FEFF), zero-width space (U+200B), word joiner (U+2060) and soft hyphen (U+00AD).
2. Drop Unicode's white space at both ends, and read each run of it inside as one plain space.
3. Read the curly apostrophes (U+2018 and U+2019) as the straight one.
4. Ignore case, and how accents are encoded.

A name with nothing left is blank, and is ignored. Every other character counts, even one that's invisible or looks like another, such as a zero-width joiner, a direction mark or a Cyrillic "о". So "olive-oil" isn't "olive oil".

The rule for plurals comes next, and looks only at the end of the name:
1. Drop one final "s", unless it's the whole name or follows another "s".
2. Then drop one final "e" that follows "i", "o", "x", "ch", "sh" or "ss".
3. Then read a final "y" as "i".

So these pairs match: egg and eggs, tomato and tomatoes, peach and peaches, berry and berries, cookie and cookies, chilli and chillies. A letter with an accent is a different letter, so "pate" isn't "pâté". Whole names still have to match, so "egg" isn't "egg noodles".

## Limits
- **The rule for plurals is a guess at English, with no dictionary.** It misses "leaf" and "leaves", and "octopus" and "octopuses". It also takes "pepper" for "peppers". So with "pepper" in your cupboard, a recipe's "peppers" aren't missing, and a recipe that lists both is taken to need just the first.
- **Long recipes are slower with a cupboard than any time below.** With 500,000 recipes that each have 30 to 50 out of 100 ingredients, all in the cupboard, 300 searches took 6.6 s.
- **Under Node, indexing is slow if there are many different names.** Indexing 50,000 took 12 s, against 0.1 s natively, and 1,000 names of 20 KB took 16 s.

## Speed
To time a cooking app's load, run `stet build bench/app.stet -o tmp/app && tmp/app`. That indexes 500,000 made-up recipes from 5,000 ingredients, and then makes 20,000 different searches and reads each suggestion. These times are from a Xeon with four cores.

| Job | Time |
|-|-|
| Indexing | 0.075 s, or 0.22 s on one core |
| 18,000 searches for the best 10, with 2 to 8 leftovers | 8 µs each |
| 1,000 searches for the best 10, with 15 to 40 leftovers | 45 µs each |
| 1,000 searches for the best 200, with 2 to 8 leftovers | 70 µs each |
| All 20,000 searches, on one core | 0.25 s |

The cookbook adds about 105 MB to the program's peak memory. Nearly half of that is marks, and `band_count` in marks.stet trades those against speed. Very rare ingredients cost the most, since each takes a whole block and its marks wherever it appears. Half a million recipes that each have three out of 125,000 names add about 230 MB.

bench/main.stet times some unusual searches too. Ranking every recipe, with every ingredient as a leftover, takes 0.15 s. bench/shapes.stet times other collections, with up to 80 ingredients in a recipe, where a search takes up to about 7 ms.

`sh test/kitchens.sh` times searches with a kitchen. These are for the best 10 of 500,000 recipes like the app's, with 1 to 8 leftovers, on one core:

| Kitchen | Each search | So 300 take |
|-|-|-|
| A cupboard of the 15 commonest ingredients | 2.6 ms | 0.8 s |
| A cupboard of 100, common and rare | 3.8 ms | 1.1 s |
| A cupboard of the 100 commonest | 5.2 ms | 1.6 s |
| The commonest ingredient ruled out | 2.2 ms | 0.7 s |
| Four that must be used, which hardly any recipe fits | 2.0 ms | 0.6 s |
| Nothing to buy and no cupboard, which hardly any fits | 1.1 ms | 0.3 s |
| All four, with a cupboard of 100 | 2.8 ms | 0.8 s |

Its slowest kind takes 10 ms, in a collection of just 100 ingredients that are all in the cupboard. Ranking every recipe that fits, with 2,500 leftovers and a cupboard of 5,000, takes 0.3 s.

## How it works
Recipes are numbered from the fewest ingredients to the most (records.stet), and ingredients from the most used to the least. Each ingredient has a sorted list of recipe numbers, in blocks of sixteen (blocks.stet).

Beside each list are its *marks* (marks.stet), which are rows of bits that say which more common ingredients each recipe may also have. They're exact for the 48 most common ingredients, the *staples*. For the rest they only say "no" or "maybe".

A search of leftovers alone (leftover_search.stet) takes the leftovers' lists in turn (combinations.stet):
1. It sifts a list by the marks of the more common leftovers, 512 recipes at a time, and keeps the recipes that could still make the top.
2. It intersects those with the list of each leftover that they "maybe" use (candidates.stet). An intersection (intersection.stet) skips the blocks that can't match, and compares eight numbers with a block of sixteen, all against all, in vector registers.
3. It offers what's left to a shortlist, which raises the bar for the rest.

With more than 64 leftovers, or dozens of rare ones and little else, there are too many pairs of lists to intersect. Even a few are too many if long recipes have filled the marks up, which the search finds out from a sample of them. It then counts each recipe's uses directly (tally.stet).

A search with a kitchen always counts (kitchen_search.stet), since with a cupboard a long recipe may be missing less than a short one. It tallies the lists of all that it was given, and reads only the recipes whose counts could put them among the best so far (kitchen_shortlist.stet).

## The files
| Where | What's there |
|-|-|
| leftovers.stet | All that a caller can use, and the claims about it. Start here. |
| rules.stet, proved.stet | The terms of those claims, and the claims that compare two searches or follow from the others. |
| keys.stet | Which names are the same ingredient. |
| vocabulary.stet, names.stet | A number for each ingredient and each spelling. |
| drafts.stet, arranging.stet, records.stet | Reading the recipes, numbering them and storing them. |
| index.stet, lists.stet, segments.stet, blocks.stet | Each ingredient's list of recipes. |
| marks.stet, marking.stet, transposing.stet, counters.stet | The marks beside those lists. |
| queries.stet, suggestions.stet | Turning a search's names into numbers, and its answer back into names. |
| leftover_search.stet, combinations.stet, candidates.stet, intersection.stet, shortlist.stet | The search of leftovers alone. leftover_search_spec.stet states what it has to find. |
| kitchen_search.stet, kitchen_shortlist.stet | The search with a kitchen. kitchen_search_spec.stet states what it has to find. |
| tally.stet, packing.stet, bounds.stet | Counting for both searches, and small helpers. |
| proofs/ | The lemmas of the file with the same name, and the proofs that Stet has saved. |
| *.tests, tests/ | The tests of the file with the same name. tests/ has those of kitchens, spellings, plurals and repeats, and the helpers and plain versions that the tests share. |
| demo/, bench/ | The demo and the benchmarks. |
| test/, slow/ | Scripts that check the built programs. Those in slow/ are run by hand. |

SPEC.md is the brief, and NOTES.md has the rules that must always hold and a few finer points.
