// Goes through candidates from the best downward, fills the reserved places and then the others,
// and finds who would step in for each pick.

part proofs/walking

import ./caps { Caps }
import ./reserve_rules {
  after_round, after_rounds, is_contender, is_contest, is_tight, limit_of, needy_category, picks_of,
  replacement_of, reserve_of,
}
import ./reserves { Reserves }
import ./rules { follows_order, has_no_repeats, indexes_in, is_full, is_in, only }

// An item's position in the caller's list, and the categories that it's in, outermost first.
pub data Candidate { index: Size, path: List<Text> }

// A candidate that was left out, with its rank among all those that were walked, from 0.
pub data RunnerUp { rank: Size, index: Size }

pub type Walk {
  // The candidates that were taken, best first.
  pub readonly picks: List<Candidate> = [],

  // The indexes of the picks in each category that has any, best first.
  members: Map<List<Text>, List<Size>> = Map(),

  // For a category that's full or has a reserve, the best candidate in it that's left out, and that
  // no category further in keeps out. So that one would fit in place of any pick in the category.
  pub readonly runners_up: Map<List<Text>, RunnerUp> = Map(),

  // From the index of a pick to that of its replacement, if it has one.
  pub readonly replacements: Map<Size, Size> = Map(),

  // The indexes of the replacements, best first.
  pub readonly waiting: List<Size> = [],
}

pub fn Walk.empty() -> Walk { Walk {} }

// The candidates have to be in order, best first.
pub fn Walk.over(ranked: [Candidate], caps: Caps, reserves: Reserves) -> Walk {
  claim if is_contest(caps, reserves, ranked) {
    result.agrees_with(ranked, caps, reserves)
      and result.is_sound(caps)
      and result.knows_runners_up(ranked, caps)
      and has_no_repeats(result.picks)
      and rules.is_complete(caps, result.picks, ranked)
  }

  claim result.names_only(ranked)
  claim result.waiting.size <= result.picks.size
  claim if reserves.is_empty() { result.runners_up.size <= ranked.size }

  var (walk, is_picked) = choose(ranked, caps, reserves)
  walk.runners_up = walk.find_runners_up(ranked, is_picked, caps, reserves)
  pairs = walk.pair_up(reserves)

  spec unpaired = walk
  walk.replacements = Map.of(pairs, pair => (pair.0, pair.1.index))
  line = in_line(pairs)
  walk.waiting = line.map(each => each.index)

  proof if is_contest(caps, reserves, ranked) {
    reserve_rules.picks_are_fair(caps, reserves, ranked)
    reserve_rules.fair_is_complete(caps, reserves, ranked, walk.picks)
    pairs_are_true(unpaired, pairs, ranked, caps, reserves)
    pairs_are_recorded(walk, pairs, line, ranked, caps, reserves)
    line_is_in_order(line, ranked)
    runners_up_are_blocked(walk, ranked, caps)
  }

  walk
}

// Returns a walk that has just its picks, and whether each candidate is one of them.
//
// There's a round for each level of reserves, innermost first, since a pick counts toward all the
// reserves around it too. The last round, for the whole shortlist, takes whatever still fits.
fn choose(ranked: [Candidate], caps: Caps, reserves: Reserves) -> (Walk, List<Bool>) {
  claim result.1.size == ranked.size and result.0.has_marked(result.1, ranked)
  claim if has_no_repeats(ranked) { result.0.picks == picks_of(caps, reserves, ranked) }

  var walk = Walk.empty(), is_picked = List.filled(ranked.size, false)
  for depth in reverse 0..reserves.deepest + 1 {
    invariant walk.has_marked(is_picked, ranked)
    invariant if has_no_repeats(ranked) {
      walk.picks == after_rounds(caps, reserves, ranked, depth)
    }

    walk.take_round(edit is_picked, ranked, depth, caps, reserves)
  }

  // A single round has already left the picks in order.
  spec taken = walk.picks
  if not reserves.is_empty() { walk = Walk.of_picks(ranked, is_picked, proof_only(taken)) }
  proof if has_no_repeats(ranked) and reserves.is_empty() {
    reserve_rules.picks_are_plain(caps, reserves, ranked)
  }

  (walk, is_picked)
}

fn Walk.take_round(
  edit self,
  edit is_picked: [Bool],
  ranked: [Candidate],
  depth: Size,
  caps: Caps,
  reserves: Reserves,
) {
  spec was_marked = (old self).has_marked(old is_picked, ranked)

  claim if was_marked { @has_marked(is_picked, ranked) }
  claim if was_marked and has_no_repeats(ranked) {
    @picks == after_round(caps, reserves, old @picks, ranked, depth)
  }

  for rank, candidate in ranked {
    if not is_picked[rank]
        and @is_wanted(candidate.path, depth, reserves)
        and @has_room_for(candidate.path, caps) {
      @pick(candidate)
      is_picked[rank] = true
    }
  }
}

// Whether the category at this depth is the whole shortlist, or has a reserved place left.
fn Walk.is_wanted(self, path: [Text], depth: Size, reserves: Reserves) -> Bool {
  claim if @knows_members() {
    result
      == (depth == 0
        or (depth <= path.size and reserve_rules.is_short(reserves, @picks, path[..depth])))
  }

  depth == 0 or (depth <= path.size and @picks_in(path[..depth]).size < reserves.on(path[..depth]))
}

fn Walk.has_room_for(self, path: [Text], caps: Caps) -> Bool {
  claim if @knows_members() { result == not rules.is_blocked(caps, @picks, path) }

  // The total is the cheapest to test, and stops most candidates.
  @picks.size < caps.total and @innermost_full(path, caps) is none
}

fn Walk.of_picks(
  ranked: [Candidate],
  is_picked: [Bool],
  taken: ProofOnly<List<Candidate>>,
) -> Walk {
  claim result.knows_members() and every pick in result.picks { ranked.has(pick) }
  claim if marks(is_picked, ranked, taken) { result.picks == only(ranked, taken) }

  var walk = Walk.empty()
  for rank, candidate in ranked {
    if is_picked[rank] { walk.pick(candidate) }
  }

  walk
}

// Returns the depth of the innermost category on a path that has no room left, if there is one.
pub fn Walk.innermost_full(self, path: [Text], caps: Caps) -> Size? {
  claim if result is some(depth) { depth <= path.size }
  claim if @knows_members() and result is some(depth) { is_full(caps, @picks, path[..depth]) }
  claim if @knows_members() {
    every depth in 0..=path.size {
      if is_full(caps, @picks, path[..depth]) { result is some(innermost) and depth <= innermost }
    }
  }

  for depth in reverse 0..path.size + 1 {
    category = path[..depth]
    if caps.cap_on(category) is some(cap) and @picks_in(category).size >= cap { return depth }
  }

  none
}

// Returns the indexes of the picks in a category, best first.
pub fn Walk.picks_in(self, category: [Text]) -> [Size] {
  from self

  if @members.get(category) is some(indexes) { indexes } else { [] }
}

fn Walk.pick(edit self, candidate: Candidate) {
  claim @picks == old @picks + [candidate]
  claim if (old self).knows_members() { @knows_members() }

  for depth in 0..candidate.path.size + 1 {
    invariant every category: List<Text> {
      @picks_in(category)
        == (old self).picks_in(category)
          + if category.size < depth and is_in(candidate, category) {
            [candidate.index]
          } else {
            []
          }
    }

    @members.get_or_insert(candidate.path[..depth], []).push(candidate.index)
  }

  @picks.push(candidate)
}

// If a pick withdraws from a candidate's innermost full category, that makes room in it and in all
// those around it. So the candidate could replace any pick in there, and no other.
fn Walk.find_runners_up(
  self,
  ranked: [Candidate],
  is_picked: [Bool],
  caps: Caps,
  reserves: Reserves,
) -> Map<List<Text>, RunnerUp> {
  spec is_marked = @has_marked(is_picked, ranked) and has_no_repeats(ranked)

  claim every _, runner_up in result { has_true_rank(runner_up, ranked) }
  claim if reserves.is_empty() { result.size <= ranked.size }
  claim if is_marked {
    are_contenders(result, ranked, @picks, caps)
      and every rank in 0..ranked.size { is_covered(result, ranked, rank, @picks, caps, reserves) }
  }

  var found = Map<List<Text>, RunnerUp>()
  for rank, candidate in ranked {
    invariant every _, runner_up in found {
      runner_up.rank < rank and has_true_rank(runner_up, ranked)
    }

    invariant if reserves.is_empty() { found.size <= rank }
    invariant if @has_marked(is_picked, ranked) and has_no_repeats(ranked) {
      are_contenders(found, ranked, @picks, caps)
        and every done in 0..rank { is_covered(found, ranked, done, @picks, caps, reserves) }
    }

    if is_picked[rank] { continue }
    proof reserve_rules.fits_unless_limited(caps, @picks, candidate)
    full = @innermost_full(candidate.path, caps) else continue
    prove if @knows_members() {
      full == limit_of(caps, @picks, candidate).size
        and is_full(caps, @picks, limit_of(caps, @picks, candidate))
    }

    enter(edit found, RunnerUp { rank, index: candidate.index }, candidate.path, full, reserves)
  }

  found
}

// Makes a candidate the runner-up of its innermost full category, and of those inside it that have
// a reserve, unless they have one already.
fn enter(
  edit found: Map<List<Text>, RunnerUp>,
  entrant: RunnerUp,
  path: [Text],
  full: Size,
  reserves: Reserves,
) {
  claim has_entered(old found, found, entrant, path, full, path.size + 1, reserves)
  claim if reserves.is_empty() { found.size <= (old found).size + 1 }

  for depth in full..path.size + 1 {
    if depth == full or reserves.on(path[..depth]) > 0 {
      _ = found.get_or_insert(path[..depth], entrant)
    }
  }
}

// Returns the index of each pick that has a replacement, along with that.
fn Walk.pair_up(self, reserves: Reserves) -> List<(Size, RunnerUp)> {
  claim result.size <= @picks.size and result.sorted((a, b) => a.1.rank < b.1.rank)
  claim every pair in result {
    @picks.any(pick => pick.index == pair.0)
      and any _, runner_up in @runners_up { runner_up == pair.1 }
  }

  claim if @knows_members() { @has_paired(result, @picks, reserves) }

  var pairs = List<(Size, RunnerUp)>()
  for done, pick in @picks {
    invariant pairs.size <= done and every pair in pairs {
      @picks.any(each => each.index == pair.0)
        and any _, runner_up in @runners_up { runner_up == pair.1 }
    }

    invariant if @knows_members() { @has_paired(pairs, @picks[..done], reserves) }

    if @replacement_for(pick, reserves) is some(found) { pairs.push((pick.index, found)) }
  }

  // This orders the waiting list. It also decides which tie `:refuse` names, if there are several.
  pairs.sort_by_int(pair => pair.1.rank)
  pairs
}

// Returns the replacements in these pairs, each once.
fn in_line(pairs: [(Size, RunnerUp)]) -> List<RunnerUp> {
  claim result.size <= pairs.size
  claim every pair in pairs { result.has(pair.1) }
  claim every each in result { pairs.any(pair => pair.1 == each) }
  claim every j in 1..result.size { result[j - 1] != result[j] }
  claim if pairs.sorted((a, b) => a.1.rank < b.1.rank) { result.sorted((a, b) => a.rank < b.rank) }

  var line = List<RunnerUp>()
  for done, pair in pairs {
    invariant every each in line { pairs[..done].any(earlier => earlier.1 == each) }

    if line.last() != pair.1 { line.push(pair.1) }
  }

  line
}

// Returns the best of the runners-up in a pick's categories. If one of those categories needs the
// pick, its place stays in there so long as anyone can take it.
fn Walk.replacement_for(self, pick: Candidate, reserves: Reserves) -> RunnerUp? {
  claim if result is some(found) {
    any _, runner_up in @runners_up { runner_up == found }
  }

  claim if result is none { @has_no_runner_up(pick, 0) }
  claim if @knows_members() and result is some(found) { @chooses(pick, found, reserves) }

  var best: RunnerUp? = none
  spec var source = 0
  for depth in reverse 0..pick.path.size + 1 {
    invariant if best is none { @has_no_runner_up(pick, depth) }
    invariant if best is some(found) {
      depth <= source <= pick.path.size
        and @runners_up.get(pick.path[..source]) == found
        and @is_best_from(pick, depth, found)
    }

    invariant if @knows_members() { @passes_no_needy_category(pick, depth, reserves) }

    if @runners_up.get(pick.path[..depth]) is some(next) and next.rank <= (best else next).rank {
      best = next
      spec source = depth
    }

    if best is some(found) and @needs_its_picks(pick.path[..depth], reserves) {
      prove if @knows_members() { @stops_at(pick, depth, found, reserves) }
      return found
    }
  }

  best
}

// Returns the innermost of a pick's categories that needs it, which is empty if none does.
pub fn Walk.needing(self, pick: Candidate, reserves: Reserves) -> [Text] {
  from pick

  claim if @knows_members() { result == needy_category(reserves, @picks, pick) }

  spec needy = needy_category(reserves, @picks, pick)
  prove identical(pick.path[..needy.size], needy)
  for depth in reverse 1..pick.path.size + 1 {
    if @needs_its_picks(pick.path[..depth], reserves) { return pick.path[..depth] }
  }

  []
}

// Whether a category has a reserve, and no more picks than that.
fn Walk.needs_its_picks(self, category: [Text], reserves: Reserves) -> Bool {
  claim if @knows_members() { result == is_tight(reserves, @picks, category) }

  reserve = reserves.on(category)
  reserve > 0 and @picks_in(category).size <= reserve
}

// The rest of this file defines the terms of the claims above, and isn't compiled.

// Each category lists just the picks that are in it.
pub spec fn Walk.knows_members(self) -> Bool {
  every category: List<Text> { @picks_in(category) == indexes_in(@picks, category) }
}

// Each pick has the replacement that the rules give it, and nothing else has one.
pub spec fn Walk.knows_replacements(
  self,
  ranked: [Candidate],
  caps: Caps,
  reserves: Reserves,
) -> Bool {
  (every candidate in ranked {
    @replacements.get(candidate.index)
      == rules.index_of(replacement_of(caps, reserves, ranked, candidate))
  })
    and every pick, _ in @replacements {
      any candidate in ranked { candidate.index == pick }
    }
}

// Each runner-up would fit in place of any pick in its category.
pub spec fn Walk.knows_runners_up(self, ranked: [Candidate], caps: Caps) -> Bool {
  are_contenders(@runners_up, ranked, @picks, caps)
}

pub spec fn are_contenders(
  runners_up: Map<List<Text>, RunnerUp>,
  ranked: [Candidate],
  picks: [Candidate],
  caps: Caps,
) -> Bool {
  every category, runner_up in runners_up {
    has_true_rank(runner_up, ranked)
      and is_contender(caps, picks, ranked[runner_up.rank], category)
      and is_full(caps, picks, limit_of(caps, picks, ranked[runner_up.rank]))
  }
}

pub spec fn has_true_rank(runner_up: RunnerUp, ranked: [Candidate]) -> Bool {
  runner_up.rank < ranked.size and ranked[runner_up.rank].index == runner_up.index
}

// The waiting list has just the replacements.
pub spec fn Walk.knows_waiting(self) -> Bool {
  (every _, replacement in @replacements { @waiting.has(replacement) })
    and every index in @waiting {
      any _, replacement in @replacements { replacement == index }
    }
}

// Only picks have replacements, and each replacement and runner-up is one of these candidates.
pub spec fn Walk.names_only(self, candidates: [Candidate]) -> Bool {
  (every _, runner_up in @runners_up { candidates.any(each => each.index == runner_up.index) })
    and every pick, replacement in @replacements {
      @picks.any(each => each.index == pick) and candidates.any(each => each.index == replacement)
    }
}

// Every index that the walk has is that of an item.
pub spec fn Walk.is_in_range(self, item_count: Int) -> Bool {
  (every pick in @picks { pick.index < item_count })
    and (every _, runner_up in @runners_up { runner_up.index < item_count })
    and every pick, replacement in @replacements { pick < item_count and replacement < item_count }
}

pub spec fn Walk.has_runners_up_only_where_blocked(self, caps: Caps) -> Bool {
  every category, _ in @runners_up { rules.is_blocked(caps, @picks, category) }
}

// What holds however the candidates were ranked.
pub spec fn Walk.is_sound(self, caps: Caps) -> Bool {
  @knows_members()
    and @picks.size <= caps.total
    and @knows_waiting()
    and @has_runners_up_only_where_blocked(caps)
    and every category: List<Text> { rules.is_within_cap(caps, @picks, category) }
}

// Whether this has the picks, the replacements and the waiting list that the rules give a ranking.
pub spec fn Walk.agrees_with(self, ranking: [Candidate], caps: Caps, reserves: Reserves) -> Bool {
  @picks == picks_of(caps, reserves, ranking)
    and @knows_replacements(ranking, caps, reserves)
    and follows_order(@waiting, ranking)
}

// Each item is a pick, or is in a category that's full.
pub spec fn Walk.explains(
  self,
  item_count: Int,
  path_of: fn(Size) -> List<Text>,
  caps: Caps,
) -> Bool {
  every index in 0..item_count {
    @picks.any(pick => pick.index == index) or rules.is_blocked(caps, @picks, path_of(index))
  }
}
