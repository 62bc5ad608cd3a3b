# Reviews

## 2027-01-07, at 2be63be: no bug found

### What I tried
I called the built package from a program of my own, and compared it with a plain model written from README.md.
- 16,000 searches of 400 random cookbooks, with `has_ingredient` and `is_blank`. They had odd text, empty lists, sizes around a block's edge, 64 and 65 leftovers, limits and caps from 0 to 2^56, and the four parts of a kitchen alone and together. All agreed.
- Every character of Unicode 14 but the private ones, as a whole name, inside one and before a final "s", in each case and with its accents apart. All agreed.
- Eight collections of 500,000 recipes, among them all the same recipe, copies of 200, leftovers that never meet, and 2.5 million different names. The 21 answers that I compared in each were right. A search for the best 10 took at most 13 ms, or 25 ms with a kitchen when thousands of recipes tie. Ranking every recipe took at most 0.6 s, and indexing 2.4 s.
- A recipe with 300,000 ingredients, 65,536 that must be used, and names of several megabytes or a million accents. Each search took under 0.1 s.
- The demo, with malformed, blank, repeated and conflicting options, and bytes that aren't UTF-8.
- slow/as_a_user.sh, which passes.

### For the owner to decide
These follow the written rules, so they aren't bugs. But each could hurt a user, and I saw each happen.
1. **Ruling out misses near names, with no warning.** I'm still shown "peanut butter" or "peanuts." when I rule out "peanut", and so too "peanuts" followed by an invisible direction mark (U+200E). The same goes for "pecan halves" and "pecan half", "crème fraîche" and "creme fraiche", and "chilli" and "chili". README.md warns of this. Should a search say when a ruled-out name is in no recipe? An app can ask `has_ingredient`, but the demo doesn't: `demo bread --ruled-out chese` puts Cheese on toast first, and says nothing.
2. **In the demo, a space after a comma turns what I can't eat into a leftover.** `demo bread --ruled-out milk, cheese` prints "Cheese on toast: uses bread, cheese; needs nothing else" first, since the shell makes "cheese" an argument of its own. Should a list that ends in a comma be refused?
3. **The rule for plurals also misses "-uses".** "octopus" doesn't rule out "octopuses", nor "citrus" "citruses", and with "octopuses" left over I'm not shown a recipe with "octopus". README.md's only example of a miss is "leaf" and "leaves".
4. **"pepper" for "peppers" can say that I have all I need when I don't.** With rice left over, "pepper" in the cupboard and nothing to buy, I'm shown a recipe of peppers and rice, with nothing missing. And with only rice, a recipe of "pepper", "rice" and "peppers" is missing just "pepper", so the peppers are on none of its lists. The ticket accepts the first, and the second is an open question in NOTES.md.
