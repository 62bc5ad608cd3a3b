# Notes

## Rules that must always hold
1. Intersecting two lists gives exactly what a plain merge gives, even if a list is empty or ends partway through a block. A search needn't intersect every pair of lists, or any, but each intersection that does run is block against block.
2. I'm never shown the same recipe twice. Two identical entries are two recipes, and both may be suggested.
3. How I name my ingredients never changes which recipes I'm shown, or their order. That covers the order of the names in any of a search's lists, repeats, and any respelling that README.md says doesn't matter, in a search or in a recipe. A singular and a plural that its rule matches give the same suggestions.
4. A recipe that uses more of my leftovers comes first, then one with fewer ingredients missing, and then the earlier one. What it takes from my cupboard never breaks a tie. No recipe that fits is left out for a worse one.
5. What I'm told is missing is exactly what the recipe needs and I have neither as a leftover nor in my cupboard, in the singular or the plural.
6. I'm never shown a recipe that lists an ingredient that I ruled out, in the singular or the plural, even one that's also a leftover, is in my cupboard, or must be used.
7. Every suggestion uses all that must be used, and is missing no more than the most that I'll buy.
8. A few hundred searches of half a million recipes take seconds at most, even with a cupboard of 100 ingredients, with the commonest one ruled out, or when hardly any recipe fits.
9. The time to read a name grows only in step with its length, in a recipe or a search, and under Node too.
10. The demo never takes a name that follows an option for a leftover, unless `--` comes between them.
11. Each ingredient that I rule out in the demo either is listed by some recipe or is pointed out, once.

## Other rules
- An ingredient that a recipe lists twice counts once, even as "egg" and "eggs", and so once toward the most that I'll buy. Amounts aren't known.
- `uses`, `from_cupboard` and `missing` keep the recipe's own order. If it spells an ingredient in two ways, they give the first.
- Case follows Unicode's default rules and not Turkish ones, so "ISPANAK" isn't "ıspanak".
- The demo ignores blank names. If that leaves no leftover and nothing that must be used, it picks three leftovers itself.
- Before its suggestions, the demo points out the names that no recipe lists, each ingredient once, in the order and the first spelling given. It takes the leftovers and what must be used, and then what's ruled out, so a name that's both left over and ruled out gets a line of each kind. It never points out what's only in the cupboard. None of this is an error.
- The demo says that nothing fits only if an option gave it a name or a number. That isn't an error, but a malformed option exits with 2.
- Until `--`, the demo reads an argument that starts with a dash as an option, and refuses one that it doesn't know, such as `-x`. But a lone `-` is a name, and so is an argument that starts like a negative number, such as `-3`, or with a dash and a space.
- In the demo, commas only separate an option's names, so `egg,rice` is one leftover. If `--most-to-buy` is given twice, the last counts.
- If several names follow an option, the demo's refusal gives the first. A blank that comes right after an option is its value, so `--ruled-out "" cheese` is refused too.
