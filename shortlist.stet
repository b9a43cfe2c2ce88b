// Picks the best few items under nested caps, such as ten articles with at most three from any
// section, and one from any author within a section.
//
// The answer refers to each item by its index in the list that was passed in.

pub module

import ./caps as caps_module
import ./walk { Candidate, Walk }

pub type Caps = caps_module.Caps

pub data Pick { index: Size }

pub type Shortlist {
  // The items that were chosen, best first.
  pub readonly picks: List<Pick>,
}

// Goes through the items from the best downward, and picks each one that fits under the caps.
//
// `is_better(a, b)` says whether a beats b, and of two items that tie, the earlier comes first.
// `categories` lists the categories that an item is in, outermost first.
pub fn select<T>(
  items: [T],
  is_better: pure fn(T, T) -> Bool,
  categories: pure fn(T) -> List<Text>,
  caps: Caps,
) -> Shortlist {
  var ranked =
    List.filled_by(items.size, index => { Candidate { index, path: categories(items[index]) } })

  ranked.sort_with((a, b) => is_better(items[a.index], items[b.index]))
  walk = Walk.over(ranked, caps)
  Shortlist { picks: walk.picks.map(pick => Pick { index: pick.index }) }
}
