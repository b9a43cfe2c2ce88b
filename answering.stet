// Builds the Shortlist that a caller gets, from a finished walk.

part of shortlist

fn Shortlist.of(
  take walk: Walk,
  reserves: Reserves,
  take limits: Exclusions,
  take ahead_counts: List<Size>,
) -> Shortlist {
  claim result.reports(walk)
  claim identical(result.exclusions, limits) and result.ahead_counts == ahead_counts
  claim if walk.knows_members() and rules.has_no_repeats(walk.picks) {
    are_shortfalls(result.shortfalls, walk.picks, reserves)
      and are_needy_categories(result.needy_categories, walk.picks, walk.picks, reserves)
  }

  Shortlist {
    picks: walk.picks.map(pick => {
      Pick { index: pick.index, replacement: walk.replacements.get(pick.index) }
    }),
    waiting: walk.waiting,
    shortfalls: shortfalls_of(walk, reserves),
    needy_categories: needy_categories_of(walk, reserves),
    exclusions: limits,
    ahead_counts,
  }
}

// This is inline so that the proof that nothing panics can use what the caller knows of the limits.
inline fn ahead_counts_of<T>(
  limits: Exclusions,
  items: [T],
  is_better: pure fn(T, T) -> Bool,
  ties: Ties,
) -> List<Size> {
  claim result.size == limits.item_count() and are_splits(result, limits, items, is_better, ties)

  var counts = List<Size>()
  counts.reserve(limits.item_count())
  for index in 0..limits.item_count() {
    // The proof that nothing panics is near its limit in this loop, so it isn't left to find this.
    invariant counts.size == index and are_splits(counts, limits, items, is_better, ties)

    if limits.limit_on(index) is some(limit) {
      counts.push(ties.count_ahead(items, is_better, limit.filled_by, index))
    } else {
      counts.push(0)
    }
  }

  counts
}

fn shortfalls_of(walk: Walk, reserves: Reserves) -> List<Shortfall> {
  claim if walk.knows_members() { are_shortfalls(result, walk.picks, reserves) }

  counts = reserves.places.map((category, reserved) => {
    Shortfall { category, reserved, picked: walk.picks_in(category).size }
  })

  counts.filter(each => each.picked < each.reserved)
}

fn needy_categories_of(walk: Walk, reserves: Reserves) -> Map<Size, List<Text>> {
  spec is_sound = walk.knows_members() and rules.has_no_repeats(walk.picks)

  claim if is_sound {
    are_needy_categories(result, walk.picks, walk.picks, reserves)
  }

  var needy_categories = Map<Size, List<Text>>()
  for done, pick in walk.picks {
    invariant if walk.knows_members() and rules.has_no_repeats(walk.picks) {
      are_needy_categories(needy_categories, walk.picks[..done], walk.picks, reserves)
    }

    category = walk.needing(pick, reserves)
    if not category.is_empty() { needy_categories[pick.index] = category }
  }

  needy_categories
}
