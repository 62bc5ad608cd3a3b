# Reviews

## 2027-01-07, at 2be63be: no bug found

### What I tried
I called the built package from a program of my own, and compared it with a plain model written from README.md.
- 16,000 searches of 400 random cookbooks, with `has_ingredient` and `is_blank`. They had odd text, empty lists, sizes around a block's edge, 64 and 65 leftovers, limits and caps from 0 to 2^56, and the four parts of a kitchen alone and together. All agreed.
- Every character of Unicode 14 but the private ones, as a whole name, inside one and before a final "s", in each case and with its accents apart. All agreed.
- Eight collections of 500,000 recipes, among them all the same recipe, copies of 200, leftovers that never meet, and 2.5 million different names. The 21 answers that I compared in each were right. A search for the best 10 took at most 13 ms, or 25 ms with a kitchen when thousands of recipes tie. Ranking every recipe took at most 0.6 s, and indexing 2.4 s.
- A recipe with 300,000 ingredients, 65,536 that must be used, and names of several megabytes or a million accents. Each search took under 0.1 s.
- The demo, with malformed, blank, repeated and conflicting options, and bytes that aren't UTF-8.
- slow/as_a_user.sh, which passes.

### For the owner to decide
These follow the written rules, so they aren't bugs. But each could hurt a user, and I saw each happen.
1. **Ruling out misses near names, with no warning.** I'm still shown "peanut butter" or "peanuts." when I rule out "peanut", and so too "peanuts" followed by an invisible direction mark (U+200E). The same goes for "pecan halves" and "pecan half", "crème fraîche" and "creme fraiche", and "chilli" and "chili". README.md warns of this. Should a search say when a ruled-out name is in no recipe? An app can ask `has_ingredient`, but the demo doesn't: `demo bread --ruled-out chese` puts Cheese on toast first, and says nothing.
2. **In the demo, a space after a comma turns what I can't eat into a leftover.** `demo bread --ruled-out milk, cheese` prints "Cheese on toast: uses bread, cheese; needs nothing else" first, since the shell makes "cheese" an argument of its own. Should a list that ends in a comma be refused?
3. **The rule for plurals also misses "-uses".** "octopus" doesn't rule out "octopuses", nor "citrus" "citruses", and with "octopuses" left over I'm not shown a recipe with "octopus". README.md's only example of a miss is "leaf" and "leaves".
4. **"pepper" for "peppers" can say that I have all I need when I don't.** With rice left over, "pepper" in the cupboard and nothing to buy, I'm shown a recipe of peppers and rice, with nothing missing. And with only rice, a recipe of "pepper", "rice" and "peppers" is missing just "pepper", so the peppers are on none of its lists. The ticket accepts the first, and the second is an open question in NOTES.md.

## 2027-01-07, at 2fff911: no bug found

### What I tried
I looked where the review above didn't, with callers and plain models of my own.
- The edges of the index's layout: 121 cookbooks, with about 256, 8,192, 65,536 and 131,072 recipes, and about 48, 256, 8,192 and 65,536 ingredients. Leftovers, cupboards and ruled-out lists had up to 255 and 256 names. All 8,712 answers were right.
- Nine collections of 500,000 recipes, most with ingredients that go together: cuisines, one from each of twelve groups, fifty in every recipe, and each recipe better than the last. All 2,592 answers were right, with limits of 10, 200 and 10,000.
- Larger ones: 2^24 + 1 recipes, indexed in 2 s, and up to 4 million recipes with 8 million different names, indexed in 18 s. All 144 answers were right.
- Several callers at once. Each of those searches was made again while four cores shared the cookbook, and gave the same answer.
- Other builds: all of the edges without AVX-512, and nine of those cookbooks on one core, on three, as JavaScript and as Wasm. All agreed. `stet release` passes. I couldn't run arm64 or the code for SSE.
- 1.6 million names that mix characters which affect each other: stacked accents, "ß" and "İ" before a plural's ending, Greek, Vietnamese, Korean, Indic scripts, and spaces among invisible characters. Also names of up to 40 bytes that differ in one, and the 15,104 characters that are new in Unicode 15 to 17. All matched as README.md says.

### For the owner to decide
These carry on from the list above. None breaks a written rule, and I saw each happen.

5. **An amount or a note in a recipe's name gets past ruling out, and `has_ingredient` can't warn of it.** Take three recipes of rice, with "eggs", "eggs, beaten" and "2 eggs". With rice left over and "egg" ruled out, I'm shown the last two. `has_ingredient("egg")` is true, so the warning that item 1 suggests wouldn't appear. Nor does "clove of garlic" match "cloves of garlic". README.md says that only whole names match. Should it also tell an app to strip amounts and notes before it indexes?
6. **The demo's options don't need a stray comma to go wrong.** `demo bread --ruled-out cheese egg` takes egg as a leftover, and puts French toast first. `--ruled-out "cheese egg"` and `--ruled-out "cheese;egg"` rule out nothing, and say nothing. So refusing a final comma, as item 2 asks, wouldn't be enough. Should the demo print what it took as left over and as ruled out?
7. **Long recipes make a search with a cupboard slower than any time in README.md.** With 500,000 recipes that each have 30 to 50 of 100 ingredients, all in the cupboard, 300 searches for the best 10 take 9 s, against 0.09 s with no kitchen. With 15 to 25 ingredients they take 4.7 s. That's still seconds, but test/kitchens.sh allows its own collections five.
8. **Built as JavaScript, a huge name stalls a search.** A leftover that repeats "two eggs" and two spaces takes 0.02 s at 33 KB, 11 s at 333 KB and 89 s at 1 MB, where the native build takes 3 ms. `stet build --js` warns of it, at keys.stet:65. No cook would type that, and README.md doesn't promise JavaScript. It would matter to a server in Node that passes on a stranger's text.
