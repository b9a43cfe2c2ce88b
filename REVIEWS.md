# Reviews

## 2027-01-07, after pins (da15cfd)
**No bug found.**

### What was tried
All of it ran in a separate program that added the package with `stet add`.
- **Answers.** 150,000 random calls of `select_with_pins` were compared with a new model, which tries every subset for up to 8 items, and counts places for up to 150. They mixed nested caps and reserves, caps of 0, many ties, all three policies, `>` and `>=`, and pins that were repeated, negative or huge. The picks, replacements, waiting lists, limits, shortfalls and refusals all agreed. That includes what's only tested: a `BadPin`'s reason, the items that a `Tie` names, and what `Overbooked` says.
- **Inconsistent comparisons,** in a third of those calls. The caps held, the pins came first, and no usable pin was refused.
- **Kinds of item.** Numbers, borrowed text, slices, tuples, optionals and a `unique type` all work. So does pinning items that have no score yet, with a comparison that would panic on them.
- **A million items** in 28 setups, such as worst first, all tied, a million pins and 100,000 reserves. The slowest call took 3.2 s, and picked every item. A front page with a few pins took at most 1.4 times as long as `select`, and one with reserves up to about 5 times. Pins took 16 bytes an item, for items of 520 bytes.
- **`must only panic explicitly`.** Each of README.md's three examples passes it, after about two minutes of proving.

### For the owner to decide
These are as README.md or NOTES.md describes them, but could hurt a user.
1. **A pin that worked can be refused once another item arrives.** With a total of 2 and one place reserved for sport, two news pins are accepted while there's no sport. Add a sport item that scores 0, and the call fails with "pin 1 would take a place that's reserved for sport", so there's no shortlist at all. An editor who pins early may meet this late. It's the open question in NOTES.md.
2. **Pins that aren't renumbered after a withdrawal pin the wrong item, with no warning.** Take the scores 9, 8, 7, 2, 1 and a total of 2, and pin the 2, at index 3. Remove the 9 and call again with the same pins, and the item that scores 1 leads the list. README.md tells callers to renumber, but nothing does it for them.
3. **`:reserved_for` names only the innermost of nested reserves.** With a total of 1, and a reserve of 1 for both sport and sport/golf, a news pin is refused for sport/golf, which has an item. An editor who drops that reserve is refused again, for sport.

The owner has already accepted these, and they're still so.
- One NaN can leave out the best item. With one place and the scores 1, 2, NaN, 9, 8, the 8 is picked, even under `:refuse`. Pinning the NaN item is safe.
- Under `:refuse`, the call after a withdrawal can fail. With one place and the scores 9, 7, 5, 5, the 7 is named to replace a pinned 9, but the new call is refused over the 5s. And two picks that tie for first place aren't refused.
- A reserve for the whole shortlist stops the program.
- Deep categories are slow. With 100,000 items that arrive worst first, one pinned item takes the call to 0.6 s if it has 100 levels, and 9 s if it has 400.
