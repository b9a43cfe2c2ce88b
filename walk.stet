// Goes through candidates from the best downward, and takes each one that fits.

import ./caps { Caps }

// An item's position in the caller's list, and the categories that it's in, outermost first.
pub data Candidate { index: Size, path: List<Text> }

pub type Walk {
  // The candidates that were taken, best first.
  pub readonly picks: List<Candidate> = [],

  // The indexes of the picks in each category that has any, best first.
  members: Map<List<Text>, List<Size>> = Map(),
}

// The candidates have to be in order, best first.
pub fn Walk.over(ranked: [Candidate], caps: Caps) -> Walk {
  var walk = Walk {}
  for candidate in ranked {
    if walk.innermost_full(candidate.path, caps) is none { walk.pick(candidate) }
  }

  walk
}

// Returns the depth of the innermost category on a path that has no room left, if there is one.
pub fn Walk.innermost_full(self, path: [Text], caps: Caps) -> Size? {
  for depth in reverse 0..path.size + 1 {
    category = path[..depth]
    if caps.cap_on(category) is some(cap) and @picks_in(category).size >= cap { return depth }
  }

  none
}

// Returns the indexes of the picks in a category, best first.
pub fn Walk.picks_in(self, category: [Text]) -> [Size] {
  from self

  if @members.get(category) is some(indexes) { indexes } else { [] }
}

fn Walk.pick(edit self, candidate: Candidate) {
  for depth in 0..candidate.path.size + 1 {
    @members.get_or_insert(candidate.path[..depth], []).push(candidate.index)
  }

  @picks.push(candidate)
}
