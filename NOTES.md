# Notes

## Rules that must always hold
1. No cap is ever exceeded.
2. Whatever my comparison answers, a shortlist begins with all of my pinned items, each once, in the order in which I first gave them. Wherever these rules say "ahead", they come before all the others. The rest of the picks are those that I'd get by walking a stable sort of my other items and taking each one that fits, unless some category could then no longer get its due. They're listed in that order.
3. Every category gets its due, which is its reserve or, if that's fewer, the most places that its items could fill within the caps. I get as many picks as I would without reserves.
4. Every item that's left out is told of the innermost of its limits that's full. Each pick in that limit either comes ahead of the item, or is needed by a category that the item isn't in. So without reserves, they all come ahead of it.
5. If a pick withdraws, pinned or not, and the rest keep their order, with the same reserves and the remaining items still pinned, its named replacement is chosen, and no other pick loses its place. If none is named, nobody could have stepped in. Under `:refuse` the new call may fail instead, if a tie would decide the new replacements.
6. The number of candidates that are held depends on my caps and reserves, and not on how many items or categories I have.
7. Whatever my comparison answers, and whatever numbers my reserves and pins are, the call doesn't crash or hang. Each refusal is a failure that my program can catch.
8. Under `:refuse`, no tie decides who's picked or who replaces a pick, and I'm only refused if one would. A pinned item ties with nothing.
9. Reserves that need more places than a cap allows are refused, whatever the items.
10. A pin can't be used if it isn't an index in my list, or if along with the pins before it, it would exceed a cap or leave a category short of its due. The first such pin is refused, with the reason, and no other pin is.
11. A refusal's text is always one line, and no category's name in it is blank, as far as U+0020 and the characters below it go. Its fields are exact and complete.

## Other rules
- An exception replaces the cap of that one category. The caps around it and inside it still apply.
- A limit that's named needn't be the only one in the way: lifting it may leave the item out under an outer one.
- With an inconsistent comparison, it's unspecified which items are picked, which ties are refused, and which of a limit's picks count as behind an item.
- If several categories are overbooked, one of the deepest is named, even if it's in another section.
- Under `:refuse`, a pick that ties with an item counts as ahead of it just if it's earlier in my list.
- If a pin would both exceed a cap and take a reserved place, the cap is the reason that's given.
