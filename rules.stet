// The rules of SPEC.md as slow, plain definitions. The claims are written in these terms, and none
// of this is compiled.

part proofs/filling, proofs/exchange

import ./caps { Caps }
import ./walk { Candidate }

// The most items that a category may have, if it has a cap.
//
// This searches the entries, because a Map can only look up a list of limited size. Every term
// that's built on this one would inherit that limit, and then the proofs fail in an importer's
// program.
pub spec fn cap_of(caps: Caps, category: [Text]) -> Size? {
  exceptions = SpecMap.of(caps.exceptions).entry_list()
  if category.size == 0 {
    caps.total
  } else if exceptions.first_where(entry => entry.key == category) is some(exception) {
    exception.value
  } else if category.size > caps.per_level.size {
    none
  } else {
    caps.per_level[category.size - 1]
  }
}

pub spec fn is_in(candidate: Candidate, category: [Text]) -> Bool {
  category.is_prefix_of(candidate.path)
}

pub spec fn count_in(picks: [Candidate], category: [Text]) -> Int {
  picks.count(pick => is_in(pick, category))
}

// The indexes of the picks that are in a category, in order.
pub spec fn indexes_in(picks: [Candidate], category: [Text]) -> [Size] {
  claim result.size == count_in(picks, category)

  picks.filter(pick => is_in(pick, category)).map(pick => pick.index)
}

pub spec fn is_full(caps: Caps, picks: [Candidate], category: [Text]) -> Bool {
  cap_of(caps, category) is some(cap) and count_in(picks, category) >= cap
}

pub spec fn is_within_cap(caps: Caps, picks: [Candidate], category: [Text]) -> Bool {
  if cap_of(caps, category) is some(cap) { count_in(picks, category) <= cap } else { true }
}

// Whether every category that the candidate is in has room for it.
pub spec fn fits(caps: Caps, picks: [Candidate], candidate: Candidate) -> Bool {
  every depth in 0..=candidate.path.size { not is_full(caps, picks, candidate.path[..depth]) }
}

// Whether any category on a path is full.
pub spec fn is_blocked(caps: Caps, picks: [Candidate], path: [Text]) -> Bool {
  any depth in 0..=path.size { is_full(caps, picks, path[..depth]) }
}

// Whether the picks leave no room for any of these candidates that they lack.
pub spec fn is_complete(caps: Caps, picks: [Candidate], candidates: [Candidate]) -> Bool {
  every candidate in candidates {
    picks.has(candidate) or is_blocked(caps, picks, candidate.path)
  }
}

// The picks that come from walking a ranking and taking whatever fits.
pub spec fn plain_picks(caps: Caps, ranked: [Candidate]) -> [Candidate] {
  claim every pick in result { ranked.has(pick) }

  last = ranked.last() else return []
  picks = plain_picks(caps, ranked[..ranked.size - 1])
  if fits(caps, picks, last) { picks + [last] } else { picks }
}

pub proof fn caps_hold(caps: Caps, ranked: [Candidate], category: [Text]) {
  claim is_within_cap(caps, plain_picks(caps, ranked), category)

  if ranked.last() is some(last) {
    rest = ranked[..ranked.size - 1]
    caps_hold(caps, rest, category)
  }
}

// A ranking after one candidate has withdrawn.
pub spec fn without(ranked: [Candidate], gone: Candidate) -> [Candidate] {
  ranked.filter(candidate => candidate != gone)
}

pub spec fn has_no_repeats(ranked: [Candidate]) -> Bool {
  every j in 0..ranked.size {
    every i in 0..j { ranked[i].index != ranked[j].index }
  }
}

// Whether these are the indexes of some of the candidates, each once, in the ranking's order.
pub spec fn follows_order(indexes: [Size], ranked: [Candidate]) -> Bool {
  (every index in indexes {
    any candidate in ranked { candidate.index == index }
  })
    and every j in 0..indexes.size {
      every i in 0..j {
        every a in 0..ranked.size {
          every b in 0..ranked.size {
            if ranked[a].index == indexes[i] and ranked[b].index == indexes[j] { a < b }
          }
        }
      }
    }
}

// Whether two lists have the same candidates, each once.
pub spec fn is_reordering(one: [Candidate], two: [Candidate]) -> Bool {
  has_no_repeats(one)
    and has_no_repeats(two)
    and (every candidate in one { two.has(candidate) })
    and every candidate in two { one.has(candidate) }
}

pub spec fn index_of(candidate: Candidate?) -> Size? {
  if candidate is some(found) { found.index } else { none }
}

// A ranking with just some of its candidates.
pub spec fn only(ranked: [Candidate], kept: [Candidate]) -> [Candidate] {
  ranked.filter(candidate => kept.has(candidate))
}

// An item's turn is the position of its first pin, which is after the last if it has none.
pub spec fn turn_in(pins: [Int], index: Int) -> Int { pins.find(index) else pins.size }

// Whether the item at index a is strictly better than the one at index b.
pub spec fn is_above<T>(a: Int, b: Int, items: [T], is_better: pure fn(T, T) -> Bool) -> Bool {
  0 <= a < items.size
    and 0 <= b < items.size
    and is_better(items[a], items[b])
    and not is_better(items[b], items[a])
}

// Whether a list has each of the items once, in the order that `is_ahead` gives.
pub spec fn is_ranking(
  ranking: [Candidate],
  item_count: Size,
  is_ahead: fn(Size, Size) -> Bool,
  path_of: fn(Size) -> List<Text>,
) -> Bool {
  is_sorted_by(ranking, is_ahead)
    and (every candidate in ranking {
      candidate.index < item_count and candidate.path == path_of(candidate.index)
    })
    and every index in 0..item_count {
      any candidate in ranking { candidate.index == index }
    }
}

pub spec fn is_sorted_by(ranked: [Candidate], is_ahead: fn(Size, Size) -> Bool) -> Bool {
  every i in 0..ranked.size {
    every j in 0..ranked.size {
      is_before(ranked[i], ranked[j], is_ahead) returns _
        and is_ahead(ranked[i].index, ranked[j].index) == (i < j)
    }
  }
}

// A claim can't say that a closure returns, but it can say so of a function that calls it.
fn is_before(a: Candidate, b: Candidate, is_ahead: fn(Size, Size) -> Bool) -> Bool {
  is_ahead(a.index, b.index)
}
