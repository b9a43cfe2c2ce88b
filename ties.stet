// Turns the caller's comparison into a ranking, and finds the ties that matter.

import ./refusals { Tie }
import ./reserve_rules { needy_category }
import ./reserves { Reserves }
import ./rules { is_above }
import ./walk { Candidate, Walk }

// What to do about items that the comparison can't tell apart.
pub type Ties =
  | earlier_wins  // The one that's earlier in the list comes first, as in a stable sort.
  | later_wins    // The one that's later in the list comes first.
  | refuse        // Fail if a tie would decide a pick or a replacement. Otherwise as earlier_wins.

// Whether a is strictly better than b. Asking both ways lets a comparison use >= as well as >.
pub fn beats<T>(a: T, b: T, is_better: pure fn(T, T) -> Bool) -> Bool {
  is_better(a, b) and not is_better(b, a)
}

// Whether the item at index a ranks above the one at index b.
pub fn Ties.is_ahead<T>(
  self,
  items: [T],
  is_better: pure fn(T, T) -> Bool,
  a: Size,
  b: Size,
) -> Bool {
  require a < items.size, b < items.size

  wins_a_tie = if self is :later_wins { a > b } else { a < b }
  if wins_a_tie {
    not beats(items[b], items[a], is_better)
  } else {
    beats(items[a], items[b], is_better)
  }
}

// Returns how many of these picks, which are in order, rank above the item at this index.
pub inline fn Ties.count_ahead<T>(
  self,
  items: [T],
  is_better: pure fn(T, T) -> Bool,
  picks: [Size],
  index: Size,
) -> Size {
  claim @is_split_at(result, items, is_better, picks, index)

  count = picks.partition_point(pick => @is_ahead(items, is_better, pick, index))

  // The search has compared the item with the pick on each side of where it stopped.
  prove count == 0 or @ranks_above(items, is_better, picks[count - 1], index)
  prove count == picks.size or not @ranks_above(items, is_better, picks[count], index)
  count
}

// Returns a tie that decides a pick or a replacement, if there is one. It takes the walks in which
// the earlier and the later of two equal items win.
pub fn find_deciding<T>(
  items: [T],
  is_better: pure fn(T, T) -> Bool,
  categories: pure fn(T) -> List<Text>,
  reserves: Reserves,
  earlier_wins: Walk,
  later_wins: Walk,
) -> Tie? {
  require earlier_wins.replacements.all((pick, replacement) => max(pick, replacement) < items.size)

  claim if earlier_wins.knows_members() {
    if result is some(tie) {
      is_contested(tie, items, is_better, categories, reserves, earlier_wins, later_wins)
    } else {
      is_uncontested(items, is_better, categories, reserves, earlier_wins, later_wins)
    }
  }

  // Of all the items that could have had a pick's place, its replacement is the best. But if that's
  // outside the category that needs the pick, none of them could.
  for pick, replacement in earlier_wins.replacements {
    if beats(items[pick], items[replacement], is_better) { continue }
    holder = Candidate { index: pick, path: categories(items[pick]) }
    if categories(items[replacement]).starts_with(earlier_wins.needing(holder, reserves)) {
      return Tie { earlier: pick, later: replacement }
    }
  }

  // So the two walks have the same picks, and each names its own end of a run of equal rivals.
  for pick, replacement in earlier_wins.replacements {
    if later_wins.replacements.get(pick) is some(rival) and rival != replacement {
      return Tie { earlier: replacement, later: rival }
    }
  }

  none
}

// The rest of this file defines the terms of the claims above, and isn't compiled.

pub spec fn Ties.ranks_above<T>(
  self,
  items: [T],
  is_better: pure fn(T, T) -> Bool,
  a: Int,
  b: Int,
) -> Bool {
  wins_a_tie = if self is :later_wins { a > b } else { a < b }
  if wins_a_tie { not is_above(b, a, items, is_better) } else { is_above(a, b, items, is_better) }
}

// The pick before this position ranks above the item, and the one at it doesn't.
pub spec fn Ties.is_split_at<T>(
  self,
  at: Int,
  items: [T],
  is_better: pure fn(T, T) -> Bool,
  picks: [Size],
  index: Int,
) -> Bool {
  0 <= at <= picks.size
    and (at == 0 or @ranks_above(items, is_better, picks[at - 1], index))
    and (at == picks.size or not @ranks_above(items, is_better, picks[at], index))
}

// A pick beats its replacement, or is needed by a category that its replacement isn't in.
pub spec fn has_clear_lead<T>(
  pick: Size,
  replacement: Size,
  items: [T],
  is_better: pure fn(T, T) -> Bool,
  categories: pure fn(T) -> List<Text>,
  reserves: Reserves,
  walk: Walk,
) -> Bool {
  pick < items.size
    and replacement < items.size
    and (is_above(pick, replacement, items, is_better)
      or not needy_category(reserves, walk.picks, Candidate {
        index: pick,
        path: categories(items[pick]),
      }).is_prefix_of(categories(items[replacement])))
}

pub spec fn has_clear_leads<T>(
  items: [T],
  is_better: pure fn(T, T) -> Bool,
  categories: pure fn(T) -> List<Text>,
  reserves: Reserves,
  walk: Walk,
) -> Bool {
  every pick, replacement in walk.replacements {
    has_clear_lead(pick, replacement, items, is_better, categories, reserves, walk)
  }
}

// The tie is of a pick and its replacement, or else of the replacements that the two walks name.
pub spec fn is_contested<T>(
  tie: Tie,
  items: [T],
  is_better: pure fn(T, T) -> Bool,
  categories: pure fn(T) -> List<Text>,
  reserves: Reserves,
  earlier_wins: Walk,
  later_wins: Walk,
) -> Bool {
  (earlier_wins.replacements.get(tie.earlier) == tie.later
      and not has_clear_lead(
        tie.earlier, tie.later, items, is_better, categories, reserves, earlier_wins,
      ))
    or (has_clear_leads(items, is_better, categories, reserves, earlier_wins)
      and tie.earlier != tie.later
      and any pick, replacement in earlier_wins.replacements {
        replacement == tie.earlier and later_wins.replacements.get(pick) == tie.later
      })
}

pub spec fn is_uncontested<T>(
  items: [T],
  is_better: pure fn(T, T) -> Bool,
  categories: pure fn(T) -> List<Text>,
  reserves: Reserves,
  earlier_wins: Walk,
  later_wins: Walk,
) -> Bool {
  has_clear_leads(items, is_better, categories, reserves, earlier_wins)
    and every pick, replacement in earlier_wins.replacements {
      (later_wins.replacements.get(pick) else replacement) == replacement
    }
}
