# Notes

## Open questions about the spec
- **Which tie policies?** SPEC.md names none. There are three: the earlier item wins, the later item wins, or the call refuses. "Keep all that tie" would exceed a cap, and "drop all that tie" would leave out an item that fits, so neither is offered. Nor is a lottery by position, since a withdrawal would redraw it and unseat the named replacement.
- **What is the waiting list?** It's taken to be the picks' replacements, best first, each listed once. So it covers any one withdrawal, and a second one needs a new call.
- **Which limit is named when several are full?** The innermost one: the author's before the section's, and the section's before the total.

## Rules that must always hold
1. No cap is ever exceeded.
2. I get the picks that I'd get by walking a stable sort of all my items and taking whatever fits, in that order.
3. Every item that's left out is told of a limit that it falls under, and that was filled by picks that come ahead of it.
4. If a pick withdraws, its named replacement is chosen, and no other pick loses its place. If none is named, nobody could have stepped in.
5. The number of candidates that are held depends on my caps, and not on how many items or categories I have.
