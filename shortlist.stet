// Picks the best few items under nested caps, such as ten articles with at most three from any
// section, and one from any author within a section.
//
// The answer refers to each item by its index in the list that was passed in.

pub module

part selecting, answering, pinning, promises
part proofs/answering, proofs/refusing, proofs/pinning

import ./caps as caps_module
import ./exclusions { Exclusions }
import ./pins as pins_module { Pins, outranks }
import ./pool
import ./refusals
import ./reserve_rules {
  has_room, have_same_outcome, is_rival, kinship, limit_of, needy_category, picks_of, pool_bound,
  precedes, replacement_of, reserve_of,
}
import ./reserves { Reserves }
import ./rules {
  cap_of, count_in, follows_order, indexes_in, is_above, is_full, is_in, plain_picks, turn_in,
  without,
}
import ./ties as ties_module { find_deciding }
import ./walk { Candidate, Walk }

pub type BadPin = refusals.BadPin
pub type Caps = caps_module.Caps
pub type Limit = exclusions.Limit
pub type Overbooked = refusals.Overbooked
pub type PinProblem = refusals.PinProblem
pub type Ties = ties_module.Ties
pub type Tie = refusals.Tie

pub data Pick {
  index: Size,

  // The item that's chosen if this one withdraws, or none if no other item would fit even then.
  replacement: Size?,
}

// A category that got fewer picks than its reserve, since its items couldn't fill any more places.
pub data Shortfall { category: List<Text>, reserved: Size, picked: Size }

pub type Shortlist {
  // The items that were chosen, best first. Here and below, a pin counts as better than any score.
  pub readonly picks: List<Pick>,

  // The picks' replacements, best first. One that would replace several picks is listed once.
  pub readonly waiting: List<Size>,

  // In the order in which the reserves were given.
  pub readonly shortfalls: List<Shortfall>,

  // From the index of a pick to the category that needs it, if there is one.
  needy_categories: Map<Size, List<Text>>,

  exclusions: Exclusions,

  // How many of the picks in each item's limit come ahead of it. With no reserves they all do, so
  // this is left empty.
  ahead_counts: List<Size>,
}

// Goes through the items from the best downward, and picks each one that fits under the caps.
//
// `is_better(a, b)` says whether a beats b, and has to be consistent, as it does for a sort.
// `categories` lists the categories that an item is in, outermost first. The call can only fail
// if `ties` is `:refuse`.
pub fn select<T>(
  items: [T],
  is_better: pure fn(T, T) -> Bool,
  categories: pure fn(T) -> List<Text>,
  caps: Caps,
  ties: Ties = :earlier_wins,
) -> Shortlist fails Tie {
  spec refused = if fails Tie(tie) { some(tie) } else { none }

  claim if ties is not :refuse { succeeds }
  claim if succeeds {
    result.item_count() == items.size
      and result.keeps_caps(items, categories, caps)
      and result.accounts_for(items, categories, caps)
  }

  claim if succeeds {
    every ranking: List<Candidate> {
      if is_stable_sort(ranking, items, is_better, categories, ties) {
        result.has_plain_picks(ranking, caps)
          and result.is_true_to(ranking, caps, Reserves.empty())
          and result.has_true_reasons(ranking, caps)
      }
    }
  }

  claim if ties is :refuse {
    is_true_verdict(refused, items, is_better, categories, caps, Reserves.empty())
  }

  // The candidates that are held at any one time are never many more than the picks.
  claim before Walk.over(held, _, _) { held.size <= 3 * caps.total + 1 }
  claim if succeeds and ties is not :refuse {
    every Walk.over(held, _, _) returned _ { held.size <= 3 * result.picks.size + 1 }
  }

  select_within(items, is_better, categories, caps, Pins {}, Reserves.empty(), ties)
}

// Does what `select` does, but passes over an item if taking it would leave some category short of
// its due. That's its reserve or, if that's fewer, the most places that its items could fill.
//
// It fails with Overbooked, whatever the items, if the caps have no room for the reserves. The
// whole shortlist can't have a reserve.
pub fn select_with_reserves<T>(
  items: [T],
  is_better: pure fn(T, T) -> Bool,
  categories: pure fn(T) -> List<Text>,
  caps: Caps,
  reserves: Map<List<Text>, Size>,
  ties: Ties = :earlier_wins,
) -> Shortlist fails Overbooked | Tie {
  require (reserves.get([]) else 0) == 0

  spec refused = if fails Tie(tie) { some(tie) } else { none }

  claim if Reserves.within(caps, reserves) returns _ { succeeds or (ties is :refuse and fails Tie) }
  claim if succeeds {
    result.item_count() == items.size
      and result.keeps_caps(items, categories, caps)
      and result.accounts_for(items, categories, caps)
  }

  claim if succeeds and Reserves.within(caps, reserves) returns checked {
    every ranking: List<Candidate> {
      if is_stable_sort(ranking, items, is_better, categories, ties) {
        result.is_true_to(ranking, caps, checked)
      }
    }
  }

  claim if ties is :refuse and Reserves.within(caps, reserves) returns checked {
    is_true_verdict(refused, items, is_better, categories, caps, checked)
  }

  claim before Walk.over(held, _, _) { held.size <= 10 * caps.total + reserves.size + 1 }

  select_within(items, is_better, categories, caps, Pins {}, Reserves.within(caps, reserves), ties)
}

// Does what `select_with_reserves` does, but the items at the indexes in `pins` come ahead of all
// the others, in that order. A repeated pin changes nothing.
//
// It fails with BadPin for the first pin that isn't an index, or that along with those before it
// would exceed a cap or leave a category short of its due. Overbooked comes before that, and a Tie
// after it.
pub fn select_with_pins<T>(
  items: [T],
  is_better: pure fn(T, T) -> Bool,
  categories: pure fn(T) -> List<Text>,
  caps: Caps,
  pins: [Int],
  reserves: Map<List<Text>, Size> = Map(),
  ties: Ties = :earlier_wins,
) -> Shortlist fails BadPin | Overbooked | Tie {
  require (reserves.get([]) else 0) == 0

  claim if Reserves.within(caps, reserves) returns _ and ties is not :refuse {
    succeeds or fails BadPin
  }

  claim if succeeds {
    result.begins_with(pins)
      and result.item_count() == items.size
      and result.keeps_caps(items, categories, caps)
      and result.accounts_for(items, categories, caps)
  }

  claim if Reserves.within(caps, reserves) returns checked {
    every ranking: List<Candidate> {
      if is_pinned_sort(ranking, items, is_better, categories, pins, ties) {
        if fails BadPin { index, .. } {
          is_first_bad_pin(index, pins, ranking, caps, checked)
        } else {
          can_pin(pins, pins.size, ranking, caps, checked)
            and (fails or result.is_true_to(ranking, caps, checked))
        }
      }
    }
  }

  claim if Reserves.within(caps, reserves) returns checked and not (fails BadPin) {
    every first: List<Candidate> {
      every last: List<Candidate> {
        if ties is :refuse
            and are_both_pinned_sorts(first, last, items, is_better, categories, pins) {
          fails == not have_same_outcome(caps, checked, first, last)
        }
      }
    }
  }

  claim before Walk.over(held, _, _) { held.size <= 10 * caps.total + reserves.size + 1 }

  allowed = Reserves.within(caps, reserves)
  select_pinned(items, is_better, categories, caps, pins, allowed, ties) catch Tie(tie) {
    // A bad pin is named first, since the tie may be gone once that's mended.
    _ = select_pinned(items, is_better, categories, caps, pins, allowed, :earlier_wins)
    fail tie
  }
}

// Returns the limit that kept an item out, or none if the item was picked. If several of its
// categories are full, this is the innermost. With no reserves, its picks all come ahead of the
// item.
pub fn Shortlist.excluded_by(self, index: Size) -> read Limit? {
  require index < @item_count()

  @exclusions.limit_on(index)
}

// Returns the picks in an item's limit that come ahead of it, best first. It's empty for a pick.
pub fn Shortlist.filled_ahead_of(self, index: Size) -> [Size] {
  require index < @item_count()

  limit = @excluded_by(index) else return []
  if @ahead_counts.get(index) is some(count) {
    limit.filled_by.first_items(count)
  } else {
    limit.filled_by
  }
}

// Returns the rest of the picks in an item's limit, best first. Each comes behind the item, and is
// needed by a category that the item isn't in.
pub fn Shortlist.filled_behind(self, index: Size) -> [Size] {
  require index < @item_count()

  limit = @excluded_by(index) else return []
  limit.filled_by[@filled_ahead_of(index).size..]
}

// Returns the innermost of a pick's categories that has no more picks than its reserve. It's none
// if there's no such category, or if the item wasn't picked.
pub fn Shortlist.needed_by(self, index: Size) -> [Text]? {
  require index < @item_count()

  try @needy_categories.get(index)
}

// Returns how many items the shortlist was chosen from.
pub fn Shortlist.item_count(self) -> Size { @exclusions.item_count() }
