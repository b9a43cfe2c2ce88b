// Finds the limit that kept each item off a finished shortlist.

import ./caps { Caps }
import ./rules { is_full }
import ./walk { Walk }

// A category that's full, and so has kept items out.
pub data Limit {
  // Its path, outermost first, which is empty for the cap on the whole shortlist.
  category: List<Text>,
  cap: Size,

  // The indexes of the picks that took its places, best first.
  filled_by: List<Size>,
}

// Many items share a limit, so each limit is stored once, and an item has its position.
pub type Exclusions { limits: Map<List<Text>, Limit>, positions: List<Size?> }
  claim every position in @positions {
    if position is some(at) { at < @limits.size }
  }

// No items need to be compared. Each is told of the innermost of its categories that's full in the
// end. The picks in there all come ahead of it, but for those that a reserve needs. That isn't so
// of the outer ones, which worse items may have filled later.
//
// Returns none if the walk left out an item that would fit.
pub fn Exclusions.find(
  item_count: Size,
  path_of: fn(Size) -> List<Text>,
  walk: Walk,
  caps: Caps,
) -> Exclusions? {
  require walk.picks.all(pick => pick.index < item_count)

  claim if walk.knows_members() and walk.explains(item_count, path_of, caps) { result is not none }
  claim if result is some(found) { found.item_count() == item_count }
  claim if result is some(found) {
    every index in 0..item_count {
      if found.limit_on(index) is some(limit) {
        not walk.picks.any(pick => pick.index == index)
          and if walk.knows_members() {
            is_innermost(limit, path_of(index), walk, caps) and describes(limit, walk)
          }
      } else {
        walk.picks.any(pick => pick.index == index)
      }
    }
  }

  var is_picked = List.filled(item_count, false)
  for done, pick in walk.picks {
    invariant every index in 0..item_count {
      is_picked[index] == walk.picks[..done].any(each => each.index == index)
    }

    is_picked[pick.index] = true
  }

  var limits = Map<List<Text>, Limit>(), positions = List<Size?>()
  positions.reserve(item_count)
  for index in 0..item_count {
    invariant every earlier in 0..index {
      if positions[earlier] is some(position) {
        not is_picked[earlier]
          and position < limits.size
          and if walk.knows_members() {
            is_innermost(limits.value_at(position), path_of(earlier), walk, caps)
          }
      } else {
        is_picked[earlier]
      }
    }

    if is_picked[index] {
      positions.push(none)
      continue
    }

    path = path_of(index)
    depth = try walk.innermost_full(path, caps)
    positions.push(position_of(edit limits, path[..depth], walk))
  }

  Exclusions { limits, positions }
}

// Returns the position of a full category's limit, which is added if it's new.
fn position_of(edit limits: Map<List<Text>, Limit>, category: [Text], walk: Walk) -> Size {
  claim result < limits.size and (old limits).size <= limits.size
  claim every position in 0..(old limits).size {
    limits.value_at(position) == (old limits).value_at(position)
  }

  claim if are_described(old limits, walk) {
    are_described(limits, walk) and limits.value_at(result).category == category
  }

  if limits.position(category) is some(position) { return position }
  filled_by = walk.picks_in(category)
  limits.position_or_insert(category, Limit { category, cap: filled_by.size, filled_by })
}

pub fn Exclusions.item_count(self) -> Size { @positions.size }

pub fn Exclusions.limit_on(self, index: Size) -> read Limit? {
  require index < @item_count()

  @limits.value_at(try @positions[index])
}

// Whether a limit is on the innermost of the categories on a path that are full.
pub spec fn is_innermost(limit: Limit, path: [Text], walk: Walk, caps: Caps) -> Bool {
  limit.category.is_prefix_of(path)
    and is_full(caps, walk.picks, limit.category)
    and every depth in limit.category.size + 1..=path.size {
      not is_full(caps, walk.picks, path[..depth])
    }
}

pub spec fn describes(limit: Limit, walk: Walk) -> Bool {
  limit.filled_by == walk.picks_in(limit.category) and limit.cap == limit.filled_by.size
}

spec fn are_described(limits: Map<List<Text>, Limit>, walk: Walk) -> Bool {
  every category, limit in limits { limit.category == category and describes(limit, walk) }
}
