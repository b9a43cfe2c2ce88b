// Finds the limit that kept each item off a finished shortlist.

import ./caps { Caps }
import ./walk { Walk }

// A category that's full, and so has kept items out.
pub data Limit {
  // Its path, outermost first, which is empty for the cap on the whole shortlist.
  category: List<Text>,
  cap: Size,

  // The indexes of the picks that took its places, best first.
  filled_by: List<Size>,
}

// Many items share a limit, so each limit is stored once, and an item has its position.
pub type Exclusions { limits: Map<List<Text>, Limit>, positions: List<Size?> }

// No items need to be compared. Nothing is picked from a category once it's full, so the innermost
// of an item's categories that's full in the end was already full when the item's turn came. That
// isn't so of the outer ones, which worse items may have filled later.
pub fn Exclusions.find(
  item_count: Size,
  path_of: fn(Size) -> List<Text>,
  walk: Walk,
  caps: Caps,
) -> Exclusions {
  var is_picked = List.filled(item_count, false)
  for pick in walk.picks { is_picked[pick.index] = true }

  var limits = Map<List<Text>, Limit>(), positions = List<Size?>()
  for index in 0..item_count {
    if is_picked[index] {
      positions.push(none)
      continue
    }

    path = path_of(index)
    depth = walk.innermost_full(path, caps) else panic("an item that fits was left out")
    positions.push(position_of(edit limits, path[..depth], walk))
  }

  Exclusions { limits, positions }
}

// Returns the position of a full category's limit, which is added if it's new.
fn position_of(edit limits: Map<List<Text>, Limit>, category: [Text], walk: Walk) -> Size {
  if limits.position(category) is some(position) { return position }
  filled_by = walk.picks_in(category)
  limits.position_or_insert(category, Limit { category, cap: filled_by.size, filled_by })
}

pub fn Exclusions.item_count(self) -> Size { @positions.size }

pub fn Exclusions.limit_on(self, index: Size) -> read Limit? {
  @limits.value_at(try @positions[index])
}
