# Reviews

## 2027-01-07, after pins (da15cfd)
**No bug found.**

### What was tried
All of it ran in a separate program that added the package with `stet add`.
- **Answers.** 150,000 random calls of `select_with_pins` were compared with a new model, which tries every subset for up to 8 items, and counts places for up to 150. They mixed nested caps and reserves, caps of 0, many ties, all three policies, `>` and `>=`, and pins that were repeated, negative or huge. The picks, replacements, waiting lists, limits, shortfalls and refusals all agreed. That includes what's only tested: a `BadPin`'s reason, the items that a `Tie` names, and what `Overbooked` says.
- **Inconsistent comparisons,** in a third of those calls. The caps held, the pins came first, and no usable pin was refused.
- **Kinds of item.** Numbers, borrowed text, slices, tuples, optionals and a `unique type` all work. So does pinning items that have no score yet, with a comparison that would panic on them.
- **A million items** in 28 setups, such as worst first, all tied, a million pins and 100,000 reserves. The slowest call took 3.2 s, and picked every item. A front page with a few pins took at most 1.4 times as long as `select`, and one with reserves up to about 5 times. Pins took 16 bytes an item, for items of 520 bytes.
- **`must only panic explicitly`.** Each of README.md's three examples passes it, after about two minutes of proving.

### For the owner to decide
These are as README.md or NOTES.md describes them, but could hurt a user.
1. **A pin that worked can be refused once another item arrives.** With a total of 2 and one place reserved for sport, two news pins are accepted while there's no sport. Add a sport item that scores 0, and the call fails with "pin 1 would take a place that's reserved for sport", so there's no shortlist at all. An editor who pins early may meet this late. It's the open question in NOTES.md.
2. **Pins that aren't renumbered after a withdrawal pin the wrong item, with no warning.** Take the scores 9, 8, 7, 2, 1 and a total of 2, and pin the 2, at index 3. Remove the 9 and call again with the same pins, and the item that scores 1 leads the list. README.md tells callers to renumber, but nothing does it for them.
3. **`:reserved_for` names only the innermost of nested reserves.** With a total of 1, and a reserve of 1 for both sport and sport/golf, a news pin is refused for sport/golf, which has an item. An editor who drops that reserve is refused again, for sport.

The owner has already accepted these, and they're still so.
- One NaN can leave out the best item. With one place and the scores 1, 2, NaN, 9, 8, the 8 is picked, even under `:refuse`. Pinning the NaN item is safe.
- Under `:refuse`, the call after a withdrawal can fail. With one place and the scores 9, 7, 5, 5, the 7 is named to replace a pinned 9, but the new call is refused over the 5s. And two picks that tie for first place aren't refused.
- A reserve for the whole shortlist stops the program.
- Deep categories are slow. With 100,000 items that arrive worst first, one pinned item takes the call to 0.6 s if it has 100 levels, and 9 s if it has 400.

## 2027-01-07, a second look (212f324)
**No bug found.**

### What was tried
This looked where the review above didn't, again from separate programs that added the package.
- **Older callers.** One program was built against the package before pins (cfbaf3a) and as it is now. Its 360,000 calls, some with NaN scores, gave the same answers and refusals. In 12 setups, the instructions that a call takes differed by at most 0.2%.
- **One withdrawal after another,** until nothing was picked, with the pins renumbered each time. In all 572,000, the named replacement stepped in and no other pick was lost.
- **Changes that shouldn't matter,** to 40,000 setups of up to 1,500 items and five levels. None of these changed who's picked or who replaces a pick: shuffling the items under `:refuse`, reversing them along with the tie policy, reordering the reserves, pinning any of the picks in any order, and dropping items that are neither picked nor waiting. Nor did giving the categories odd names, such as "", "a/b", a NUL, or two spellings of "é".
- **Other builds.** A release, JavaScript and WebAssembly each passed 3,000 of those setups. `stet release` of the package passes, and so does slow/importer_with_claim.sh.
- **Odd callers.** These all work: items with no fields, infinite scores and -0, caps and reserves of 2^56, an answer that outlives its items, 16 tasks that share a list, and a program whose own modules are named `caps` or `pool`.
- **Other large inputs,** of a million items that arrive worst first. Asking for every item's reason took under 0.1 s, even with 300,000 picks. A call took under 2 s with 200,000 exceptions, 200,000 reserves that have no items, or a million pins that share their low bits. Twenty levels took 4 s, or 12 s with a pin, `:refuse` and a reserve at each level.

### For the owner to decide
None of these breaks a rule, but each could hurt a user.
1. **An exception that matches no item does nothing, with no warning.** Take a total of 1, and the items 9 opinion/Ann and 5 news/Bo. A cap of 0 on `["opinion"]` shuts the 9 out, but with one on `["Opinion"]`, `["Ann"]` or `["opinion/Ann"]` it's picked. The last is how refusals print a category, so an editor could well type it. A mistyped reserve at least shows up as a shortfall.
2. **A refusal prints categories just as they are.** An empty name gives "pin 2 is over the cap of 0 on ", and a name with a line break gives two lines. `:reserved_for` lists every category, so 20,000 reserves made a message of 267 KB. The fields are right, so a program can word its own.
3. **Under `must only panic explicitly`, a caller with pins may not be able to prove its own indexes.** With items and pins from input, `stet prove` rejects `list.excluded_by(i)` for `i in 0..items.size`. With reserves and `:refuse` as well, it also rejects `items[pick.index]`, even with `--thorough`. Both pass after `select` and `select_with_reserves`. Writing `0..list.item_count()` and `items.get(pick.index) else panic(…)` gets it through, but README.md doesn't say so.
4. **A level with a cap of 0 takes memory for each category in it.** A million items by different authors took 263 MB more with an author's cap of 0, and 9 MB more with a cap of 1. That's README.md's "a `Limit` for each category that's named", and anyone who allows only the authors in their exceptions would meet it.
