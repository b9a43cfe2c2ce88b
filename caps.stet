// The limits on a shortlist.
//
// A category is named by its path from the outermost level inward. So ["sport", "Ann"] is Ann
// within sport, which has nothing to do with ["news", "Ann"], and [] is the whole shortlist.

import ./rules

pub data Caps {
  // The most items that the whole shortlist may have.
  total: Size,

  // The cap on each category at each level, outermost first. A level has no cap if its entry is
  // none, or if it's past the end of this list.
  per_level: List<Size?> = [],

  // Categories that have a cap of their own, in place of their level's.
  exceptions: Map<List<Text>, Size> = Map(),
} where not exceptions.has([]), "the cap on the whole shortlist goes in total"

// Returns the most items that a category may have, or none if it has no cap.
pub fn Caps.cap_on(self, category: [Text]) -> Size? {
  claim result == rules.cap_of(self, category)

  if category.is_empty() { return @total }
  if @exceptions.get(category) is some(cap) { return cap }
  if category.size <= @per_level.size { @per_level[category.size - 1] } else { none }
}
