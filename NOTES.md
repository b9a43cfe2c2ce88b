# Notes

## Open questions about the spec
- **Which tie policies?** SPEC.md names none. There are three: the earlier item wins, the later item wins, or the call refuses. "Keep all that tie" would exceed a cap, and "drop all that tie" would leave out an item that fits, so neither is offered. Nor is a lottery by position, since a withdrawal would redraw it and unseat the named replacement.
- **What is the waiting list?** It's taken to be the picks' replacements, best first, each listed once. So it covers any one withdrawal, and a second one needs a new call.
- **Which limit is named when several are full?** The innermost one: the author's before the section's, and the section's before the total.

## Rules that must always hold
1. No cap is ever exceeded.
2. I get the picks that I'd get by walking a stable sort of all my items and taking whatever fits, in that order.
3. Every item that's left out is told of a limit that it falls under, and that was filled by picks that come ahead of it.
4. If a pick withdraws, its named replacement is chosen, and no other pick loses its place. If none is named, nobody could have stepped in.
5. The number of candidates that are held depends on my caps, and not on how many items or categories I have.
6. Whatever my comparison answers, the call doesn't crash or hang.
7. Under `:refuse`, no tie decides a pick or a replacement, and I'm only refused if one would.

## Other rules
- Categories are compared exactly, so "Sport" and "sport" are two.
- An exception replaces the cap of that one category. The caps around it and inside it still apply.
- A limit that's named needn't be the only one in the way: lifting it may leave the item out under an outer one.
- Under `:refuse`, a new call after a withdrawal never picks anyone but the named replacement. It may refuse, though, if a tie would decide the new replacements.
- With an inconsistent comparison, it's unspecified which items are picked, and which ties are refused.
