# Notes

## Open questions
- SPEC.md doesn't say what makes two recipes the same. Here a recipe is an entry of the collection, so two entries with the same name and ingredients are two recipes, and both can be suggested. Their methods may differ, and the package never sees those.
- SPEC.md calls for intersecting lists block against block, and leaves the index's layout to the builder. Here that layout includes bits that rule most recipes out before an intersection. For the 48 most common ingredients those bits are exact, so their lists needn't be intersected, and a search counts uses directly if it has very many leftovers, or if the recipes are so long that the bits rule little out. So a collection with no more than 48 ingredients, like the demo's, never has a list intersected. If every pair of lists has to go through the intersection, those shortcuts have to go, and searches will be slower.
- SPEC.md doesn't say when two names are the same ingredient. Here only case, outer space and the encoding of accents are ignored. So "olive oil" isn't matched if it's written with two spaces or a no-break one, or after a byte-order mark, though they look the same. Should the package tidy those, or is that the app's job?

## Rules that must always hold
1. Intersecting two lists gives exactly what a plain merge gives, even if a list is empty or ends partway through a block.
2. I'm never shown the same recipe twice.
3. The order in which I name my leftovers never changes the ranking.
4. A recipe that uses more of my leftovers comes first, and then one that needs less else. No better recipe is left out for a worse one.
5. What I'm told is missing is exactly what the recipe needs and I didn't name.
6. A few hundred searches of half a million recipes take seconds at most.

## Other rules
- An ingredient that a recipe lists twice counts once, and so does a leftover that's named twice. Amounts aren't known.
- A blank name is ignored, in a recipe or among the leftovers.
- `uses` and `missing` keep the recipe's own order and spelling, without outer space.
- Accents count, so "pate" isn't "pâté". How an accent is encoded doesn't.
- Case follows Unicode's default rules and not Turkish ones, so "ISPANAK" isn't "ıspanak".
- No ingredient is assumed to be in the cupboard: salt is missing unless it's named, and then it counts as a leftover.
- A recipe that uses none of the leftovers is never suggested.
