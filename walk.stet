// Goes through candidates from the best downward, takes each one that fits, and finds who would
// step in for each pick.

import ./caps { Caps }
import ./rules { fits, indexes_in, is_full, is_in, plain_picks }

// An item's position in the caller's list, and the categories that it's in, outermost first.
pub data Candidate { index: Size, path: List<Text> }

pub type Walk {
  // The candidates that were taken, best first.
  pub readonly picks: List<Candidate> = [],

  // The indexes of the picks in each category that has any, best first.
  members: Map<List<Text>, List<Size>> = Map(),

  // For a full category, the index of the best candidate that nothing further in had kept out.
  pub readonly runners_up: Map<List<Text>, Size> = Map(),

  // From the index of a pick to that of its replacement, if it has one.
  pub readonly replacements: Map<Size, Size> = Map(),

  // The indexes of the replacements, best first.
  pub readonly waiting: List<Size> = [],
}

pub fn Walk.empty() -> Walk { Walk {} }

// The candidates have to be in order, best first.
pub fn Walk.over(ranked: [Candidate], caps: Caps) -> Walk {
  claim result.picks == plain_picks(caps, ranked) and result.knows_members()

  var walk = Walk.empty()
  for done, candidate in ranked {
    invariant walk.picks == plain_picks(caps, ranked[..done]) and walk.knows_members()

    match walk.innermost_full(candidate.path, caps) {
      none => walk.pick(candidate)
      some(depth) => walk.turn_away(candidate.index, candidate.path[..depth])
    }
  }

  walk
}

// Returns the depth of the innermost category on a path that has no room left, if there is one.
pub fn Walk.innermost_full(self, path: [Text], caps: Caps) -> Size? {
  claim if result is some(depth) { depth <= path.size }
  claim if @knows_members() and result is some(depth) { is_full(caps, @picks, path[..depth]) }
  claim if @knows_members() {
    every depth in 0..=path.size {
      if is_full(caps, @picks, path[..depth]) { result is some(innermost) and depth <= innermost }
    }
  }

  for depth in reverse 0..path.size + 1 {
    category = path[..depth]
    if caps.cap_on(category) is some(cap) and @picks_in(category).size >= cap { return depth }
  }

  none
}

// Returns the indexes of the picks in a category, best first.
pub fn Walk.picks_in(self, category: [Text]) -> [Size] {
  from self

  if @members.get(category) is some(indexes) { indexes } else { [] }
}

fn Walk.pick(edit self, candidate: Candidate) {
  claim @picks == old @picks + [candidate]
  claim if (old self).knows_members() { @knows_members() }

  for depth in 0..candidate.path.size + 1 {
    invariant every category: List<Text> {
      @picks_in(category)
        == (old self).picks_in(category)
          + if category.size < depth and is_in(candidate, category) {
            [candidate.index]
          } else {
            []
          }
    }

    @members.get_or_insert(candidate.path[..depth], []).push(candidate.index)
  }

  @picks.push(candidate)
}

// If a pick withdraws from a candidate's innermost full category, that makes room in it and in all
// those around it. So the candidate can replace any pick in there, and no other.
fn Walk.turn_away(edit self, index: Size, category: [Text]) {
  if @runners_up.has(category) { return }
  @runners_up[category] = index

  uncovered = @picks_in(category).filter(pick => not @replacements.has(pick))
  for pick in uncovered { @replacements[pick] = index }
  if not uncovered.is_empty() { @waiting.push(index) }
}

pub spec fn Walk.knows_members(self) -> Bool {
  every category: List<Text> { @picks_in(category) == indexes_in(@picks, category) }
}
