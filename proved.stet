// A generic function is proved for the types and closures that it's given. Any consistent
// comparison ranks a list as some scores would, so the items here have any score and any path.

import ./shortlist { Caps, Shortlist, Ties }

pub data Item { score: Int, path: List<Text> }

pub fn select_by_score(items: [Item], caps: Caps, ties: Ties) -> Shortlist {
  shortlist.select(items, (a, b) => a.score > b.score, item => item.path, caps, ties)
}
