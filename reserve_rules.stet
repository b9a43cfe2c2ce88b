// The rules for reserves as slow, plain definitions, on top of those in rules.stet. None of this is
// compiled.

part proofs/nesting
part proofs/choosing
part proofs/dues
part proofs/withdrawal
part proofs/dropping
part proofs/reordering

import ./caps { Caps }
import ./reserves { Reserves }
import ./rules {
  count_in, fits, has_no_repeats, is_full, is_in, is_within_cap, only, plain_picks, without,
}
import ./walk { Candidate }

// This searches the entries for the same reason that `cap_of` does.
pub spec fn reserve_of(reserves: Reserves, category: [Text]) -> Int {
  claim result >= 0
  claim if result > 0 { 1 <= category.size <= reserves.deepest }

  entries = SpecMap.of(reserves.places).entry_list()
  if entries.first_where(entry => entry.key == category) is some(found) { found.value } else { 0 }
}

// Some made-up picks meet all the reserves within the caps, so nothing is overbooked.
pub spec fn has_room(caps: Caps, reserves: Reserves) -> Bool {
  opaque

  every category: List<Text> {
    reserve_of(reserves, category) <= count_in(reserves.stand_ins, category)
      and is_within_cap(caps, reserves.stand_ins, category)
  }
}

// A candidate's position in a ranking, from 0 for the best.
pub spec fn rank_of(ranked: [Candidate], candidate: Candidate) -> Int {
  opaque

  claim 0 <= result <= ranked.size
  claim if ranked.has(candidate) { result < ranked.size and ranked[result] == candidate }

  ranked.find(candidate) else ranked.size
}

pub spec fn precedes(ranked: [Candidate], a: Candidate, b: Candidate) -> Bool {
  rank_of(ranked, a) < rank_of(ranked, b)
}

// The innermost of a candidate's categories that's full, or else the whole shortlist.
pub spec fn limit_of(caps: Caps, picks: [Candidate], candidate: Candidate) -> [Text] {
  opaque

  claim is_in(candidate, result)
  claim result.size == 0 or is_full(caps, picks, result)
  claim every category: List<Text> {
    if is_in(candidate, category) and is_full(caps, picks, category) {
      category.size <= result.size and is_full(caps, picks, result)
    }
  }

  candidate.path[..full_depth(caps, picks, candidate.path, candidate.path.size)]
}

spec fn full_depth(caps: Caps, picks: [Candidate], path: [Text], depth: Int) -> Int {
  require 0 <= depth <= path.size

  claim 0 <= result <= depth
  claim result == 0 or is_full(caps, picks, path[..result])
  claim every inner in result + 1..=depth { not is_full(caps, picks, path[..inner]) }

  if depth == 0 or is_full(caps, picks, path[..depth]) { return depth }
  full_depth(caps, picks, path, depth - 1)
}

// Whether a category has no more picks than its reserve, so that it needs each of them.
pub spec fn is_tight(reserves: Reserves, picks: [Candidate], category: [Text]) -> Bool {
  reserve_of(reserves, category) > 0 and count_in(picks, category) <= reserve_of(reserves, category)
}

pub spec fn is_short(reserves: Reserves, picks: [Candidate], category: [Text]) -> Bool {
  count_in(picks, category) < reserve_of(reserves, category)
}

// The innermost tight category that has both of these, or else the whole shortlist.
pub spec fn shared_needy_category(
  reserves: Reserves,
  picks: [Candidate],
  a: Candidate,
  b: Candidate,
) -> [Text] {
  opaque

  claim is_in(a, result) and is_in(b, result)
  claim result.size == 0 or is_tight(reserves, picks, result)
  claim every category: List<Text> {
    if is_in(a, category) and is_in(b, category) and is_tight(reserves, picks, category) {
      category.size <= result.size
    }
  }

  a.path[..tight_depth(reserves, picks, a.path, b, a.path.size)]
}

spec fn tight_depth(
  reserves: Reserves,
  picks: [Candidate],
  path: [Text],
  other: Candidate,
  depth: Int,
) -> Int {
  require 0 <= depth <= path.size

  claim 0 <= result <= depth
  claim result == 0 or (is_in(other, path[..result]) and is_tight(reserves, picks, path[..result]))
  claim every inner in result + 1..=depth {
    not (is_in(other, path[..inner]) and is_tight(reserves, picks, path[..inner]))
  }

  if depth == 0 or (is_in(other, path[..depth]) and is_tight(reserves, picks, path[..depth])) {
    return depth
  }

  tight_depth(reserves, picks, path, other, depth - 1)
}

// The category that needs a pick, or else the whole shortlist.
pub spec fn needy_category(reserves: Reserves, picks: [Candidate], pick: Candidate) -> [Text] {
  shared_needy_category(reserves, picks, pick, pick)
}

// Whether these are some of the candidates, each once, within the caps.
pub spec fn is_allowed(caps: Caps, ranked: [Candidate], picks: [Candidate]) -> Bool {
  has_no_repeats(picks)
    and (every pick in picks { ranked.has(pick) })
    and every category: List<Text> { is_within_cap(caps, picks, category) }
}

// Each category has its reserve or, if that's fewer, as many as any choice within the caps gives
// it.
pub spec fn gives_dues(
  caps: Caps,
  reserves: Reserves,
  ranked: [Candidate],
  picks: [Candidate],
) -> Bool {
  opaque

  every rivals: List<Candidate> {
    every category: List<Text> {
      if is_allowed(caps, ranked, rivals) {
        count_in(picks, category) >= min(reserve_of(reserves, category), count_in(rivals, category))
      }
    }
  }
}

// Whether a candidate could join the picks that are ahead of it, and still leave a way to give
// every category its due within the caps.
pub spec fn can_join(
  caps: Caps,
  reserves: Reserves,
  ranked: [Candidate],
  picks: [Candidate],
  next: Candidate,
) -> Bool {
  any way: List<Candidate> {
    way.has(next)
      and (every pick in picks { way.has(pick) or not precedes(ranked, pick, next) })
      and is_allowed(caps, ranked, way)
      and gives_dues(caps, reserves, ranked, way)
  }
}

// These are the picks from walking a ranking and taking each candidate that fits, unless some
// category could then no longer get its due.
pub spec fn is_reserved_walk(
  caps: Caps,
  reserves: Reserves,
  ranked: [Candidate],
  picks: [Candidate],
) -> Bool {
  opaque

  picks == only(ranked, picks) and every next in ranked {
    picks.has(next) == can_join(caps, reserves, ranked, picks, next)
  }
}

// A candidate's limit is full, and none of its categories further in is short of its reserve.
pub spec fn is_shut_out(
  caps: Caps,
  reserves: Reserves,
  picks: [Candidate],
  other: Candidate,
) -> Bool {
  is_full(caps, picks, limit_of(caps, picks, other)) and every category: List<Text> {
    if is_in(other, category) and is_short(reserves, picks, category) {
      category.size <= limit_of(caps, picks, other).size
    }
  }
}

// Whether a candidate could take a pick's place without breaking a cap or a reserve.
pub spec fn can_unseat(
  caps: Caps,
  reserves: Reserves,
  picks: [Candidate],
  other: Candidate,
  pick: Candidate,
) -> Bool {
  is_in(pick, limit_of(caps, picks, other)) and is_in(other, needy_category(reserves, picks, pick))
}

// Nobody who's left out could take the place of a pick that's behind them.
pub spec fn passes_nobody(
  caps: Caps,
  reserves: Reserves,
  ranked: [Candidate],
  picks: [Candidate],
) -> Bool {
  every other in ranked {
    every pick in picks {
      if not picks.has(other) and precedes(ranked, other, pick) {
        not can_unseat(caps, reserves, picks, other, pick)
      }
    }
  }
}

// No single change would improve these picks. Only one set of picks is fair, so most of the proofs
// just show that some set is.
pub spec fn is_fair(
  caps: Caps,
  reserves: Reserves,
  ranked: [Candidate],
  picks: [Candidate],
) -> Bool {
  is_allowed(caps, ranked, picks)
    and (every other in ranked {
      picks.has(other) or is_shut_out(caps, reserves, picks, other)
    })
    and passes_nobody(caps, reserves, ranked, picks)
}

// What the rest of these definitions take for granted.
pub spec fn is_contest(caps: Caps, reserves: Reserves, ranked: [Candidate]) -> Bool {
  has_room(caps, reserves) and has_no_repeats(ranked)
}

// The fair picks, best first.
pub spec fn picks_of(caps: Caps, reserves: Reserves, ranked: [Candidate]) -> [Candidate] {
  opaque

  claim every pick in result { ranked.has(pick) }

  only(ranked, after_rounds(caps, reserves, ranked, 0))
}

// What's been taken by the rounds from the deepest reserve outward to this depth.
pub spec fn after_rounds(
  caps: Caps,
  reserves: Reserves,
  ranked: [Candidate],
  depth: Int,
) -> [Candidate] {
  require depth >= 0
  decreases max(reserves.deepest + 1 - depth, 0)

  if depth > reserves.deepest { return [] }
  after_round(caps, reserves, after_rounds(caps, reserves, ranked, depth + 1), ranked, depth)
}

pub spec fn after_round(
  caps: Caps,
  reserves: Reserves,
  before: [Candidate],
  ranked: [Candidate],
  depth: Int,
) -> [Candidate] {
  last = ranked.last() else return before
  picks = after_round(caps, reserves, before, ranked[..ranked.size - 1], depth)
  if not picks.has(last) and is_wanted(reserves, picks, last, depth) and fits(caps, picks, last) {
    picks + [last]
  } else {
    picks
  }
}

pub spec fn is_wanted(
  reserves: Reserves,
  picks: [Candidate],
  candidate: Candidate,
  depth: Int,
) -> Bool {
  depth == 0
    or (0 < depth <= candidate.path.size and is_short(reserves, picks, candidate.path[..depth]))
}

// Whether a candidate that's left out would fit in place of a pick.
pub spec fn is_rival(caps: Caps, picks: [Candidate], other: Candidate, pick: Candidate) -> Bool {
  picks.has(pick) and not picks.has(other) and is_in(pick, limit_of(caps, picks, other))
}

// How deep into the categories that need a pick a rival would keep its place.
pub spec fn kinship(
  reserves: Reserves,
  picks: [Candidate],
  other: Candidate,
  pick: Candidate,
) -> Int {
  shared_needy_category(reserves, picks, pick, other).size
}

// Whether a rival is as close to a pick as any is, and is the best of those.
pub spec fn is_first_rival(
  caps: Caps,
  reserves: Reserves,
  ranked: [Candidate],
  picks: [Candidate],
  first: Candidate,
  pick: Candidate,
) -> Bool {
  ranked.has(first) and is_rival(caps, picks, first, pick) and every other in ranked {
    if is_rival(caps, picks, other, pick) {
      kinship(reserves, picks, other, pick) < kinship(reserves, picks, first, pick)
        or (kinship(reserves, picks, other, pick) == kinship(reserves, picks, first, pick)
          and not precedes(ranked, other, first))
    }
  }
}

// A pick's first rival. `withdrawal` proves that it really is chosen.
pub spec fn replacement_of(
  caps: Caps,
  reserves: Reserves,
  ranked: [Candidate],
  pick: Candidate,
) -> Candidate? {
  opaque

  spec picks = picks_of(caps, reserves, ranked)

  claim if result is some(first) { is_first_rival(caps, reserves, ranked, picks, first, pick) }
  claim if result is none {
    every other in ranked { not is_rival(caps, picks, other, pick) }
  }

  chosen = picks_of(caps, reserves, ranked)
  rivals = ranked.filter(other => is_rival(caps, chosen, other, pick))
  first_among(reserves, ranked, chosen, rivals, pick)
}

spec fn first_among(
  reserves: Reserves,
  ranked: [Candidate],
  picks: [Candidate],
  rivals: [Candidate],
  pick: Candidate,
) -> Candidate? {
  claim (result is none) == rivals.is_empty()
  claim if result is some(first) {
    rivals.has(first) and every other in rivals {
      kinship(reserves, picks, other, pick) < kinship(reserves, picks, first, pick)
        or (kinship(reserves, picks, other, pick) == kinship(reserves, picks, first, pick)
          and not precedes(ranked, other, first))
    }
  }

  last = rivals.last() else return none
  first = first_among(reserves, ranked, picks, rivals[..rivals.size - 1], pick) else return last
  gain = kinship(reserves, picks, last, pick) - kinship(reserves, picks, first, pick)
  if gain > 0 or (gain == 0 and precedes(ranked, last, first)) { last } else { first }
}

// Whether a candidate is a pick or a replacement.
pub spec fn has_a_place(
  caps: Caps,
  reserves: Reserves,
  ranked: [Candidate],
  candidate: Candidate,
) -> Bool {
  picks_of(caps, reserves, ranked).has(candidate)
    or any pick in ranked { replacement_of(caps, reserves, ranked, pick) == candidate }
}

// Whether a candidate is left out, and is in a category that its limit isn't inside.
pub spec fn is_contender(
  caps: Caps,
  picks: [Candidate],
  other: Candidate,
  category: [Text],
) -> Bool {
  not picks.has(other)
    and is_in(other, category)
    and limit_of(caps, picks, other).size <= category.size
}

// Whether none of a candidate's categories inside this one has a reserve.
pub spec fn has_no_reserve_inside(
  reserves: Reserves,
  candidate: Candidate,
  category: [Text],
) -> Bool {
  is_in(candidate, category) and every depth in category.size + 1..=candidate.path.size {
    reserve_of(reserves, candidate.path[..depth]) == 0
  }
}

pub spec fn have_same_picks(
  caps: Caps,
  reserves: Reserves,
  one: [Candidate],
  two: [Candidate],
) -> Bool {
  every each: Candidate {
    picks_of(caps, reserves, one).has(each) == picks_of(caps, reserves, two).has(each)
  }
}

// Whether two orders lead to the same picks, each with the same replacement.
pub spec fn have_same_outcome(
  caps: Caps,
  reserves: Reserves,
  one: [Candidate],
  two: [Candidate],
) -> Bool {
  opaque

  have_same_picks(caps, reserves, one, two) and every pick in one {
    replacement_of(caps, reserves, one, pick) == replacement_of(caps, reserves, two, pick)
  }
}

// The most candidates that may be held between offers, for this many picks.
pub spec fn pool_bound(pick_count: Int, reserves: Reserves) -> Int {
  if reserves.places.size == 0 { 3 * pick_count } else { 10 * pick_count + reserves.places.size }
}
