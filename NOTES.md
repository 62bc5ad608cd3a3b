# Notes

## Open questions
None.

## Rules that must always hold
1. Intersecting two lists gives exactly what a plain merge gives, even if a list is empty or ends partway through a block.
2. I'm never shown the same recipe twice.
3. The order of the names in any of a search's lists, and any repeats, never change the ranking.
4. A recipe that uses more of my leftovers comes first, then one with fewer ingredients missing, and then the earlier one. What it takes from my cupboard never breaks a tie. No recipe that fits is left out for a worse one.
5. What I'm told is missing is exactly what the recipe needs and I have neither as a leftover nor in my cupboard.
6. Respelling a name in a way that README.md says doesn't matter, in a recipe or in any of a search's lists, never changes which recipes I'm shown, or their order.
7. A few hundred searches of half a million recipes take seconds at most, even with a cupboard of 100 ingredients, with the commonest one ruled out, or when hardly any recipe fits.
8. I'm never shown a recipe that lists an ingredient that I ruled out, in the singular or the plural, even one that's also a leftover, is in my cupboard, or must be used.
9. Every suggestion uses all that must be used, and is missing no more than the most that I'll buy.
10. I get the same suggestions whether I name what I have in the singular or the plural, if README.md's rule matches the two.
11. I'm never told that I'm missing something that I have in its other form.
12. The demo never takes a name that follows an option for a leftover, unless `--` comes between them.
13. Each ingredient that I rule out in the demo either is listed by some recipe or is pointed out, once.
14. The time to read a name grows only in step with its length, in a recipe or a search, and under Node too.

## Other rules
- Two identical entries are two recipes, and both may be suggested.
- The marks and the tally are part of the index's layout, so a search needn't intersect every pair of lists, or any. Its answers have to be a plain merge's, and each intersection that does run is block against block.
- An ingredient that a recipe lists twice counts once, and so does a leftover that's named twice, even as "egg" and "eggs". Amounts aren't known.
- Ruling out a name rules out its other form, so ruling out "pepper" hides the recipes with "peppers" too.
- A recipe that lists both forms needs the ingredient once, and it counts once toward the most that I'll buy.
- `uses`, `from_cupboard` and `missing` keep the recipe's own order. If it spells an ingredient in two ways, they give the first.
- Accents count, so "pate" isn't "pâté".
- Case follows Unicode's default rules and not Turkish ones, so "ISPANAK" isn't "ıspanak".
- No ingredient is assumed to be in the cupboard: salt is missing unless the search names it.
- A recipe that uses none of the leftovers is never suggested, even if the cupboard has all that it needs.
- The demo ignores blank names. If that leaves no leftover and nothing that must be used, it picks three leftovers itself.
- The demo points out each ingredient that no recipe lists once, in the first spelling given, taking the leftovers and then what must be used. It never points out what's only in the cupboard.
- Next, before the suggestions, it says in the order given which ruled-out names rule out nothing. That isn't an error. A name that's both a leftover and ruled out gets a line of each kind.
- The demo says that nothing fits only if an option gave it a name or a number. That isn't an error, but a malformed option exits with 2.
- The demo reads an argument that starts with a dash as an option, unless it comes after `--`. If `--most-to-buy` is given twice, the last counts.
- If several names follow an option, the demo's refusal gives the first. A blank that comes right after an option is its value, so `--ruled-out "" cheese` is refused too.
