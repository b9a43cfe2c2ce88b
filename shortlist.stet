// Picks the best few items under nested caps, such as ten articles with at most three from any
// section, and one from any author within a section.
//
// The answer refers to each item by its index in the list that was passed in.

pub module

part promises, proofs/selecting, proofs/refusing

import ./caps as caps_module
import ./exclusions { Exclusions }
import ./pool
import ./reserves as reserves_module { Reserves }
import ./rules {
  cap_of, follows_order, have_same_outcome, indexes_in, is_above, is_full, is_in, is_rival,
  plain_picks, precedes, replacement_of, without,
}
import ./ties as ties_module { find_deciding }
import ./walk { Candidate, Walk }

pub type Caps = caps_module.Caps
pub type Limit = exclusions.Limit
pub type Overbooked = reserves_module.Overbooked
pub type Ties = ties_module.Ties
pub type Tie = ties_module.Tie

pub data Pick {
  index: Size,

  // The item that's chosen if this one withdraws, or none if no other item would fit even then.
  replacement: Size?,
}

// A category that got fewer picks than its reserve, since its items couldn't fill any more places.
pub data Shortfall { category: List<Text>, reserved: Size, picked: Size }

pub type Shortlist {
  // The items that were chosen, best first.
  pub readonly picks: List<Pick>,

  // The picks' replacements, best first. One that would replace several picks is listed once.
  pub readonly waiting: List<Size>,

  // In the order in which the reserves were given.
  pub readonly shortfalls: List<Shortfall>,

  // From the index of a pick to the category that needs it, if there is one.
  needs: Map<Size, List<Text>>,

  exclusions: Exclusions,

  // How many of the picks in each item's limit come ahead of it. With no reserves they all do, so
  // this is left empty.
  ahead_counts: List<Size>,
}

// Goes through the items from the best downward, and picks each one that fits under the caps.
//
// `is_better(a, b)` says whether a beats b, and has to be consistent, as it does for a sort.
// `categories` lists the categories that an item is in, outermost first. The call can only fail
// if `ties` is `:refuse`.
pub fn select<T>(
  items: [T],
  is_better: pure fn(T, T) -> Bool,
  categories: pure fn(T) -> List<Text>,
  caps: Caps,
  ties: Ties = :earlier_wins,
) -> Shortlist fails Tie {
  claim if ties is not :refuse { succeeds }
  claim if succeeds {
    result.item_count() == items.size
      and result.keeps_caps(items, categories, caps)
      and result.accounts_for(items, categories, caps)
  }

  claim if succeeds {
    every ranking: List<Candidate> {
      if is_stable_sort(ranking, items, is_better, categories, ties) {
        result.has_plain_picks(ranking, caps)
          and result.has_true_replacements(ranking, caps)
          and result.has_true_reasons(ranking, caps)
      }
    }
  }

  // A refusal names a tie that really changes the outcome. Otherwise no way of breaking ties would.
  claim every first: List<Candidate> {
    every last: List<Candidate> {
      if ties is :refuse and are_both_stable_sorts(first, last, items, is_better, categories) {
        if fails Tie { earlier, later } {
          is_deciding(Tie { earlier, later }, first, items, is_better, caps)
            and not have_same_outcome(caps, first, last)
        } else {
          no_tie_matters(first, items, is_better, categories, caps)
        }
      }
    }
  }

  // The candidates that are held at any one time are never many more than the picks.
  claim before Walk.over(held, _, _) { held.size <= 3 * caps.total + 1 }
  claim if succeeds and ties is not :refuse {
    every Walk.over(held, _, _) returned _ { held.size <= 3 * result.picks.size + 1 }
  }

  select_within(items, is_better, categories, caps, Reserves.empty(), ties)
}

// Does what `select` does, but passes over an item if taking it would leave some category short of
// its due. That's its reserve or, if that's fewer, the most places that its items could fill.
//
// It fails with Overbooked, whatever the items, if the caps have no room for the reserves. The
// whole shortlist can't have a reserve.
pub fn select_with_reserves<T>(
  items: [T],
  is_better: pure fn(T, T) -> Bool,
  categories: pure fn(T) -> List<Text>,
  caps: Caps,
  reserves: Map<List<Text>, Size>,
  ties: Ties = :earlier_wins,
) -> Shortlist fails Overbooked | Tie {
  require (reserves.get([]) else 0) == 0

  select_within(items, is_better, categories, caps, Reserves.within(caps, reserves), ties)
}

fn select_within<T>(
  items: [T],
  is_better: pure fn(T, T) -> Bool,
  categories: pure fn(T) -> List<Text>,
  caps: Caps,
  reserves: Reserves,
  ties: Ties,
) -> Shortlist fails Tie {
  walk = walk_items(items, is_better, categories, caps, reserves, ties)

  // So the `require` clauses of the calls below can't fail.
  prove walk.picks.all(pick => pick.index < items.size)
    and walk.replacements.all((pick, replacement) => max(pick, replacement) < items.size)

  if ties is :refuse {
    refuse_deciding_tie(walk, items, is_better, categories, caps, reserves)
  }

  found = Exclusions.find(items.size, index => categories(items[index]), walk, caps)
  prove found is not none  // So the panic can't be reached.
  limits = found else panic("an item that fits was left out")

  ahead_counts = if reserves.is_empty() {
    List<Size>()
  } else {
    limits.count_ahead((a, b) => ties.is_ahead(items, is_better, a, b))
  }

  spec final = walk
  list = Shortlist {
    picks: walk.picks.map(pick => {
      Pick { index: pick.index, replacement: walk.replacements.get(pick.index) }
    }),
    waiting: walk.waiting,
    shortfalls: shortfalls_of(walk, reserves),
    needs: needs_of(walk, reserves),
    exclusions: limits,
    ahead_counts,
  }

  proof caps_are_kept(list, final, items, categories, caps)
  prove every ranking: List<Candidate> {
    if is_stable_sort(ranking, items, is_better, categories, ties) {
      list.has_plain_picks(ranking, caps)
        and list.has_true_replacements(ranking, caps)
        and list.has_true_reasons(ranking, caps)
    }
  } by {
    replacements_are_true(list, final, ranking, caps)
    reasons_are_true(list, final, ranking, caps)
  }

  list
}

fn shortfalls_of(walk: Walk, reserves: Reserves) -> List<Shortfall> {
  var found = List<Shortfall>()
  for category, reserved in reserves.places {
    picked = walk.picks_in(category).size
    if picked < reserved { found.push(Shortfall { category, reserved, picked }) }
  }

  found
}

fn needs_of(walk: Walk, reserves: Reserves) -> Map<Size, List<Text>> {
  var needs = Map<Size, List<Text>>()
  for pick in walk.picks {
    depth = walk.innermost_needing(pick.path, reserves)
    if depth > 0 { needs[pick.index] = pick.path[..depth] }
  }

  needs
}

// Fails if a tie decided any of this walk's picks or replacements.
fn refuse_deciding_tie<T>(
  walk: Walk,
  items: [T],
  is_better: pure fn(T, T) -> Bool,
  categories: pure fn(T) -> List<Text>,
  caps: Caps,
  reserves: Reserves,
) fails Tie {
  require walk.replacements.all((pick, replacement) => max(pick, replacement) < items.size)

  claim before Walk.over(held, _, _) { held.size <= 3 * caps.total + reserves.places.size + 1 }
  claim every first: List<Candidate> {
    every last: List<Candidate> {
      if are_both_stable_sorts(first, last, items, is_better, categories)
          and walk.agrees_with(first, caps) {
        if fails Tie { earlier, later } {
          is_deciding(Tie { earlier, later }, first, items, is_better, caps)
            and not have_same_outcome(caps, first, last)
        } else {
          no_tie_matters(first, items, is_better, categories, caps)
        }
      }
    }
  }

  other_way = walk_items(items, is_better, categories, caps, reserves, :later_wins)
  deciding = find_deciding(items, is_better, categories, reserves, walk, other_way)
  proof verdict_is_true(deciding, walk, other_way, items, is_better, categories, caps)
  if deciding is some(tie) { fail tie }
}

fn walk_items<T>(
  items: [T],
  is_better: pure fn(T, T) -> Bool,
  categories: pure fn(T) -> List<Text>,
  caps: Caps,
  reserves: Reserves,
  ties: Ties,
) -> Walk {
  claim result.is_sound(caps) and rules.has_no_repeats(result.picks)
  claim result.is_in_range(items.size)
  claim before Walk.over(held, _, _) { held.size <= 3 * caps.total + reserves.places.size + 1 }
  claim every Walk.over(held, _, _) returned _ {
    held.size <= 3 * result.picks.size + reserves.places.size + 1
  }

  claim result.explains(items.size, index => categories(items[index]), caps)
  claim every pick in result.picks {
    pick.index < items.size and pick.path == categories(items[pick.index])
  }

  claim every ranking: List<Candidate> {
    if is_stable_sort(ranking, items, is_better, categories, ties) {
      rules.has_no_repeats(ranking) and result.agrees_with(ranking, caps)
    }
  }

  pool.walk_best(
    items.size,
    (a, b) => ties.is_ahead(items, is_better, a, b),
    index => categories(items[index]),
    caps,
    reserves,
  )
}

// Returns the limit that kept an item out, or none if the item was picked. If several of its
// categories are full, this is the innermost. With no reserves, its picks all come ahead of the
// item.
pub fn Shortlist.excluded_by(self, index: Size) -> read Limit? {
  require index < @item_count()

  @exclusions.limit_on(index)
}

// Returns the picks in an item's limit that come ahead of it, best first. It's empty for a pick.
pub fn Shortlist.filled_ahead_of(self, index: Size) -> [Size] {
  require index < @item_count()

  limit = @excluded_by(index) else return []
  if @ahead_counts.get(index) is some(count) {
    limit.filled_by.first_items(count)
  } else {
    limit.filled_by
  }
}

// Returns the rest of the picks in an item's limit, best first. Each comes behind the item, and is
// needed by a category that the item isn't in.
pub fn Shortlist.filled_behind(self, index: Size) -> [Size] {
  require index < @item_count()

  limit = @excluded_by(index) else return []
  limit.filled_by[@filled_ahead_of(index).size..]
}

// Returns the innermost of a pick's categories that has no more picks than its reserve. It's none
// if there's no such category, or if the item wasn't picked.
pub fn Shortlist.needed_by(self, index: Size) -> [Text]? {
  require index < @item_count()

  try @needs.get(index)
}

// Returns how many items the shortlist was chosen from.
pub fn Shortlist.item_count(self) -> Size { @exclusions.item_count() }
