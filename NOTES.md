# Notes

## Open questions about the spec
- **May `:refuse` fail after a withdrawal?** SPEC.md says that a named replacement really is chosen. With one place and the scores 9, 7, 5, 5, the 7 is named to replace the 9. A new call without the 9 then fails, because the 5s tie to replace the 7. It never picks anyone else, and `:earlier_wins` would pick the 7. The alternative is to refuse the first call too, and so nearly any tie among items that could ever step in.
- **Should `:refuse` cover the order of the picks?** With two places and the scores 9, 9, 5, it succeeds, and the earlier 9 is listed first. That suits a front page, but not a first and a second prize. The alternative is to refuse whenever two picks tie.
- **Should an inconsistent comparison be an error?** With one place and the scores 1, 2, NaN, 9, 8, the 8 is picked and the 9 is left out, with no warning under `:earlier_wins` or `:refuse`. The alternative is to fail if an item beats a pick that kept it out. That costs a comparison for each item, and any call could then fail.
- **How deep may categories be?** They're taken to have a few levels. There's no limit, but hundreds of levels are slow, even with no caps on them (README.md, "Time and memory"). The alternative is for `select` to ignore the levels below the deepest cap, which callers can do for themselves today.
- **How few candidates are "only as many as necessary"?** The picks and their replacements come to at most two for each pick. Up to three are held, so that they needn't be sorted again for each newcomer.
- **Which tie policies?** SPEC.md names none. There are three: the earlier item wins, the later item wins, or the call refuses. "Keep all that tie" would exceed a cap, and "drop all that tie" would leave out an item that fits, so neither is offered. Nor is a lottery by position, since a withdrawal would redraw it and unseat the named replacement.
- **What is the waiting list?** It's taken to be the picks' replacements, best first, each listed once. So it covers any one withdrawal, and a second one needs a new call.
- **Which limit is named when several are full?** The innermost one: the author's before the section's, and the section's before the total.

## Rules that must always hold
1. No cap is ever exceeded.
2. I get the picks that I'd get by walking a stable sort of all my items and taking whatever fits, in that order.
3. Every item that's left out is told of a limit that it falls under, and that was filled by picks that come ahead of it.
4. If a pick withdraws and the rest keep their order, its named replacement is chosen, and no other pick loses its place. If none is named, nobody could have stepped in. Under `:refuse` the new call may fail instead, if a tie would decide the new replacements.
5. The number of candidates that are held depends on my caps, and not on how many items or categories I have.
6. Whatever my comparison answers, the call doesn't crash or hang.
7. Under `:refuse`, no tie decides who's picked or who replaces a pick, and I'm only refused if one would.

## Other rules
- Categories are compared exactly, so "Sport" and "sport" are two.
- An exception replaces the cap of that one category. The caps around it and inside it still apply.
- A limit that's named needn't be the only one in the way: lifting it may leave the item out under an outer one.
- With an inconsistent comparison, it's unspecified which items are picked, and which ties are refused.
