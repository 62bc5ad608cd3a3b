# Notes

## Open questions
None.

## Rules that must always hold
1. Intersecting two lists gives exactly what a plain merge gives, even if a list is empty or ends partway through a block.
2. I'm never shown the same recipe twice.
3. The order in which I name my leftovers never changes the ranking.
4. A recipe that uses more of my leftovers comes first, and then one that needs less else. No better recipe is left out for a worse one.
5. What I'm told is missing is exactly what the recipe needs and I didn't name.
6. Respelling a name in a way that README.md says doesn't matter, in a recipe or among my leftovers, never changes which recipes I'm shown, or their order.
7. A few hundred searches of half a million recipes take seconds at most.

## Other rules
- Two identical entries are two recipes, and both may be suggested.
- The marks and the tally are part of the index's layout, so a search needn't intersect every pair of lists, or any. Its answers have to be a plain merge's, and each intersection that does run is block against block.
- An ingredient that a recipe lists twice counts once, and so does a leftover that's named twice. Amounts aren't known.
- `uses` and `missing` keep the recipe's own order. If it spells an ingredient in two ways, they give the first.
- Accents count, so "pate" isn't "pâté".
- Case follows Unicode's default rules and not Turkish ones, so "ISPANAK" isn't "ıspanak".
- No ingredient is assumed to be in the cupboard: salt is missing unless it's named, and then it counts as a leftover.
- A recipe that uses none of the leftovers is never suggested.
- The demo ignores blank arguments. If all of them are blank, it picks three leftovers itself, as it does with none.
