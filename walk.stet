// Goes through candidates from the best downward, fills the reserved places and then the others,
// and finds who would step in for each pick.

import ./caps { Caps }
import ./reserves { Reserves }
import ./rules {
  follows_order, has_no_repeats, indexes_in, is_full, is_in, is_sealed, plain_picks, replacement_of,
}

// An item's position in the caller's list, and the categories that it's in, outermost first.
pub data Candidate { index: Size, path: List<Text> }

// A candidate that was left out, with its place among all those that were walked, from 0.
pub data RunnerUp { place: Size, index: Size }

pub type Walk {
  // The candidates that were taken, best first.
  pub readonly picks: List<Candidate> = [],

  // The indexes of the picks in each category that has any, best first.
  members: Map<List<Text>, List<Size>> = Map(),

  // For a category that's full or has a reserve, the best candidate in it that's left out, and that
  // no category further in keeps out. So that one would fit in place of any pick in the category.
  pub readonly runners_up: Map<List<Text>, RunnerUp> = Map(),

  // From the index of a pick to that of its replacement, if it has one.
  pub readonly replacements: Map<Size, Size> = Map(),

  // The indexes of the replacements, best first.
  pub readonly waiting: List<Size> = [],
}

pub fn Walk.empty() -> Walk { Walk {} }

// The candidates have to be in order, best first.
pub fn Walk.over(ranked: [Candidate], caps: Caps, reserves: Reserves) -> Walk {
  claim result.picks == plain_picks(caps, ranked) and result.is_sound(caps)
  claim if has_no_repeats(ranked) {
    result.knows_replacements(ranked, caps) and result.knows_runners_up(ranked, caps)
  }

  claim result.names_only(ranked)
  claim result.waiting.size <= result.picks.size and result.runners_up.size <= ranked.size
  claim if has_no_repeats(ranked) { follows_order(result.waiting, ranked) }

  var (walk, is_picked) = choose(ranked, caps, reserves)
  walk.runners_up = walk.find_runners_up(ranked, is_picked, caps, reserves)
  walk.name_replacements(reserves)
  walk
}

// Returns a walk that has just its picks, and whether each candidate is one of them.
//
// There's a round for each level of reserves, innermost first, since a pick counts toward all the
// reserves around it too. The last round, for the whole shortlist, takes whatever still fits.
fn choose(ranked: [Candidate], caps: Caps, reserves: Reserves) -> (Walk, List<Bool>) {
  var walk = Walk.empty(), is_picked = List.filled(ranked.size, false)
  for depth in reverse 0..reserves.deepest + 1 {
    walk.take_round(edit is_picked, ranked, depth, caps, reserves)
  }

  // A single round has already left the picks in order.
  if not reserves.is_empty() { walk = Walk.of_picks(ranked, is_picked) }
  (walk, is_picked)
}

fn Walk.take_round(
  edit self,
  edit is_picked: [Bool],
  ranked: [Candidate],
  depth: Size,
  caps: Caps,
  reserves: Reserves,
) {
  for place, candidate in ranked {
    if not is_picked[place]
        and @is_wanted(candidate.path, depth, reserves)
        and @has_room_for(candidate.path, caps) {
      @pick(candidate)
      is_picked[place] = true
    }
  }
}

// Whether the category at this depth is the whole shortlist, or has a reserved place left.
fn Walk.is_wanted(self, path: [Text], depth: Size, reserves: Reserves) -> Bool {
  depth == 0 or (depth <= path.size and @picks_in(path[..depth]).size < reserves.on(path[..depth]))
}

fn Walk.has_room_for(self, path: [Text], caps: Caps) -> Bool {
  // The total is the cheapest to test, and stops most candidates.
  @picks.size < caps.total and @innermost_full(path, caps) is none
}

fn Walk.of_picks(ranked: [Candidate], is_picked: [Bool]) -> Walk {
  var walk = Walk.empty()
  for place, candidate in ranked {
    if is_picked[place] { walk.pick(candidate) }
  }

  walk
}

// Returns the depth of the innermost category on a path that has no room left, if there is one.
pub fn Walk.innermost_full(self, path: [Text], caps: Caps) -> Size? {
  claim if result is some(depth) { depth <= path.size }
  claim if @knows_members() and result is some(depth) { is_full(caps, @picks, path[..depth]) }
  claim if @knows_members() {
    every depth in 0..=path.size {
      if is_full(caps, @picks, path[..depth]) { result is some(innermost) and depth <= innermost }
    }
  }

  for depth in reverse 0..path.size + 1 {
    category = path[..depth]
    if caps.cap_on(category) is some(cap) and @picks_in(category).size >= cap { return depth }
  }

  none
}

// Returns the indexes of the picks in a category, best first.
pub fn Walk.picks_in(self, category: [Text]) -> [Size] {
  from self

  if @members.get(category) is some(indexes) { indexes } else { [] }
}

fn Walk.pick(edit self, candidate: Candidate) {
  claim @picks == old @picks + [candidate]
  claim if (old self).knows_members() { @knows_members() }

  for depth in 0..candidate.path.size + 1 {
    invariant every category: List<Text> {
      @picks_in(category)
        == (old self).picks_in(category)
          + if category.size < depth and is_in(candidate, category) {
            [candidate.index]
          } else {
            []
          }
    }

    @members.get_or_insert(candidate.path[..depth], []).push(candidate.index)
  }

  @picks.push(candidate)
}

// If a pick withdraws from a candidate's innermost full category, that makes room in it and in all
// those around it. So the candidate could replace any pick in there, and no other.
fn Walk.find_runners_up(
  self,
  ranked: [Candidate],
  is_picked: [Bool],
  caps: Caps,
  reserves: Reserves,
) -> Map<List<Text>, RunnerUp> {
  var found = Map<List<Text>, RunnerUp>()
  for place, candidate in ranked {
    if is_picked[place] { continue }
    full = @innermost_full(candidate.path, caps) else continue
    for depth in full..candidate.path.size + 1 {
      category = candidate.path[..depth]
      if depth == full or reserves.on(category) > 0 {
        _ = found.get_or_insert(category, RunnerUp { place, index: candidate.index })
      }
    }
  }

  found
}

fn Walk.name_replacements(edit self, reserves: Reserves) {
  var pairs = List<(Size, RunnerUp)>()
  for pick in @picks {
    if @replacement_for(pick.path, reserves) is some(found) { pairs.push((pick.index, found)) }
  }

  // This orders the waiting list. It also decides which tie `:refuse` names, if there are several.
  pairs.sort_by_int(pair => pair.1.place)
  for (pick, replacement) in pairs {
    @replacements[pick] = replacement.index
    if @waiting.last() != replacement.index { @waiting.push(replacement.index) }
  }
}

// Returns the best of the runners-up in a pick's categories. If one of those categories needs the
// pick, its place stays in there so long as anyone can take it.
fn Walk.replacement_for(self, path: [Text], reserves: Reserves) -> RunnerUp? {
  var best: RunnerUp? = none
  for depth in reverse 0..path.size + 1 {
    if @runners_up.get(path[..depth]) is some(next) and next.place <= (best else next).place {
      best = next
    }

    if best is not none and @needs_its_picks(path[..depth], reserves) { break }
  }

  best
}

// Returns the depth of the innermost of a pick's categories that needs it, or 0 if none does.
pub fn Walk.innermost_needing(self, path: [Text], reserves: Reserves) -> Size {
  for depth in reverse 1..path.size + 1 {
    if @needs_its_picks(path[..depth], reserves) { return depth }
  }

  0
}

// Whether a category has a reserve, and no more picks than that.
fn Walk.needs_its_picks(self, category: [Text], reserves: Reserves) -> Bool {
  reserve = reserves.on(category)
  reserve > 0 and @picks_in(category).size <= reserve
}

// The rest of this file defines the terms of the claims above, and isn't compiled.

// Each category lists just the picks that are in it.
pub spec fn Walk.knows_members(self) -> Bool {
  every category: List<Text> { @picks_in(category) == indexes_in(@picks, category) }
}

// Each pick has the replacement that the rules give it, and nothing else has one.
pub spec fn Walk.knows_replacements(self, ranked: [Candidate], caps: Caps) -> Bool {
  (every candidate in ranked {
    @replacements.get(candidate.index) == rules.index_of(replacement_of(caps, ranked, candidate))
  })
    and every pick, _ in @replacements {
      any candidate in ranked { candidate.index == pick }
    }
}

// Each category that has a runner-up has been sealed since that candidate's turn.
pub spec fn Walk.knows_runners_up(self, ranked: [Candidate], caps: Caps) -> Bool {
  every category, runner_up in @runners_up {
    any at in 0..ranked.size {
      ranked[at].index == runner_up.index and is_sealed(caps, ranked[..at + 1], category)
    }
  }
}

// The waiting list has just the replacements.
pub spec fn Walk.knows_waiting(self) -> Bool {
  (every _, replacement in @replacements { @waiting.has(replacement) })
    and every index in @waiting {
      any _, replacement in @replacements { replacement == index }
    }
}

// Only picks have replacements, and each replacement and runner-up is one of these candidates.
pub spec fn Walk.names_only(self, candidates: [Candidate]) -> Bool {
  (every _, runner_up in @runners_up { candidates.any(each => each.index == runner_up.index) })
    and every pick, replacement in @replacements {
      @picks.any(each => each.index == pick) and candidates.any(each => each.index == replacement)
    }
}

// Every index that the walk has is that of an item.
pub spec fn Walk.is_in_range(self, item_count: Int) -> Bool {
  (every pick in @picks { pick.index < item_count })
    and (every _, runner_up in @runners_up { runner_up.index < item_count })
    and every pick, replacement in @replacements { pick < item_count and replacement < item_count }
}

pub spec fn Walk.has_runners_up_only_where_full(self, caps: Caps) -> Bool {
  every category, _ in @runners_up { is_full(caps, @picks, category) }
}

// What holds however the candidates were ranked.
pub spec fn Walk.is_sound(self, caps: Caps) -> Bool {
  @knows_members()
    and @picks.size <= caps.total
    and @knows_waiting()
    and @has_runners_up_only_where_full(caps)
    and every category: List<Text> { rules.is_within_cap(caps, @picks, category) }
}

// Whether this has the picks, the replacements and the waiting list of the plain walk down a
// ranking.
pub spec fn Walk.agrees_with(self, ranking: [Candidate], caps: Caps) -> Bool {
  @picks == plain_picks(caps, ranking)
    and @knows_replacements(ranking, caps)
    and follows_order(@waiting, ranking)
}

// Each item is a pick, or is in a category that's full.
pub spec fn Walk.explains(
  self,
  item_count: Int,
  path_of: fn(Size) -> List<Text>,
  caps: Caps,
) -> Bool {
  every index in 0..item_count {
    @picks.any(pick => pick.index == index) or rules.is_blocked(caps, @picks, path_of(index))
  }
}
