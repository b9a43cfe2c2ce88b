// The steps that all three calls share, once the reserves have been checked.

part of shortlist

fn select_within<T>(
  items: [T],
  is_better: pure fn(T, T) -> Bool,
  categories: pure fn(T) -> List<Text>,
  caps: Caps,
  pins: Pins,
  reserves: Reserves,
  ties: Ties,
) -> Shortlist fails Tie {
  spec is_booked = has_room(caps, reserves)
  spec refused = if fails Tie(tie) { some(tie) } else { none }

  claim if ties is not :refuse { succeeds }
  claim if is_booked and succeeds {
    result.item_count() == items.size
      and result.keeps_caps(items, categories, caps)
      and result.accounts_for(items, categories, caps)
  }

  claim if is_booked and succeeds {
    every ranking: List<Candidate> {
      if is_stable_sort(ranking, items, is_better, categories, ties) {
        result.is_true_to(ranking, caps, reserves)
          and (not reserves.is_empty()
            or (result.has_plain_picks(ranking, caps) and result.has_true_reasons(ranking, caps)))
      }
    }
  }

  claim if is_booked and ties is :refuse {
    is_true_verdict(refused, items, is_better, categories, caps, reserves)
  }

  claim before Walk.over(held, _, _) {
    not has_room(caps, reserves) or held.size <= pool_bound(caps.total, reserves) + 1
  }

  claim if is_booked and succeeds and ties is not :refuse {
    every Walk.over(held, _, _) returned _ {
      held.size <= pool_bound(result.picks.size, reserves) + 1
    }
  }

  walk = walk_items(items, is_better, categories, caps, pins, reserves, ties)

  // So the `require` clauses of the calls below can't fail.
  prove walk.picks.all(pick => pick.index < items.size)
    and walk.replacements.all((pick, replacement) => max(pick, replacement) < items.size)

  if ties is :refuse {
    refuse_deciding_tie(walk, items, is_better, categories, caps, pins, reserves)
  }

  found = Exclusions.find(items.size, index => categories(items[index]), walk, caps)
  prove if is_booked { found is not none }  // So the panic can't be reached.
  limits = found else panic("an item that fits was left out")

  // So the picks that are compared with each item are all in range.
  proof if is_booked { limits_are_in_range(limits, walk, items.size) }

  ahead_counts = if reserves.is_empty() {
    List<Size>()
  } else {
    ahead_counts_of(limits, items, is_better, ties)
  }

  spec final = walk
  list = Shortlist.of(walk, reserves, limits, ahead_counts)
  proof if is_booked {
    caps_are_kept(list, final, items, categories, caps)
    answer_fits_every_sort(list, final, items, is_better, categories, caps, reserves, ties)
  }

  list
}

// Fails if a tie decided any of this walk's picks or replacements.
fn refuse_deciding_tie<T>(
  walk: Walk,
  items: [T],
  is_better: pure fn(T, T) -> Bool,
  categories: pure fn(T) -> List<Text>,
  caps: Caps,
  pins: Pins,
  reserves: Reserves,
) fails Tie {
  require walk.replacements.all((pick, replacement) => max(pick, replacement) < items.size)

  spec refused = if fails Tie(tie) { some(tie) } else { none }
  spec is_true_walk = every first: List<Candidate> {
    if is_stable_sort(first, items, is_better, categories, :earlier_wins) {
      walk.agrees_with(first, caps, reserves)
    }
  }

  claim before Walk.over(held, _, _) {
    not has_room(caps, reserves) or held.size <= pool_bound(caps.total, reserves) + 1
  }

  claim if has_room(caps, reserves) and walk.knows_members() and is_true_walk {
    is_true_verdict(refused, items, is_better, categories, caps, reserves)
  }

  other_way = walk_items(items, is_better, categories, caps, pins, reserves, :later_wins)
  deciding = find_deciding(items, is_better, categories, reserves, walk, other_way)
  proof if has_room(caps, reserves) and walk.knows_members() {
    verdict_is_true(deciding, walk, other_way, items, is_better, categories, caps, reserves)
  }

  if deciding is some(found) { fail found }
}

fn walk_items<T>(
  items: [T],
  is_better: pure fn(T, T) -> Bool,
  categories: pure fn(T) -> List<Text>,
  caps: Caps,
  pins: Pins,
  reserves: Reserves,
  ties: Ties,
) -> Walk {
  spec is_booked = has_room(caps, reserves)

  claim result.is_in_range(items.size)
  claim before Walk.over(held, _, _) {
    not has_room(caps, reserves) or held.size <= pool_bound(caps.total, reserves) + 1
  }

  claim if is_booked {
    every Walk.over(held, _, _) returned _ {
      held.size <= pool_bound(result.picks.size, reserves) + 1
    }
  }

  claim if is_booked {
    result.is_sound(caps)
      and rules.has_no_repeats(result.picks)
      and result.explains(items.size, index => categories(items[index]), caps)
      and every pick in result.picks {
        pick.index < items.size and pick.path == categories(items[pick.index])
      }
  }

  claim every ranking: List<Candidate> {
    if is_booked and is_stable_sort(ranking, items, is_better, categories, ties) {
      rules.has_no_repeats(ranking) and result.agrees_with(ranking, caps, reserves)
    }
  }

  pool.walk_best(
    items.size,
    (a, b) => ties.is_ahead(items, is_better, a, b),
    index => categories(items[index]),
    caps,
    reserves,
    pins,
  )
}
