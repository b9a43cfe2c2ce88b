// What happens to the picks when one candidate withdraws.

part of reserve_rules

// When a candidate withdraws, its replacement is picked, and nothing else changes.
pub proof fn withdrawal(caps: Caps, reserves: Reserves, ranked: [Candidate], gone: Candidate) {
  require is_contest(caps, reserves, ranked)

  spec picks = picks_of(caps, reserves, ranked)
  spec rest = without(ranked, gone)

  claim every each: Candidate {
    picks_of(caps, reserves, rest).has(each)
      == ((picks.has(each) and each != gone)
        or replacement_of(caps, reserves, ranked, gone) == each)
  }

  picks_are_fair(caps, reserves, ranked)
  rules.counts_shrink(picks, gone)
  if not picks.has(gone) {
    fair_without(caps, reserves, ranked, picks, gone)
  } else if replacement_of(caps, reserves, ranked, gone) is some(added) {
    after = without(picks, gone) + [added]
    stays_distinct(ranked, without(picks, gone), added)
    swap_is_fair(caps, reserves, ranked, picks, after, gone, added)
    prove every other in rest { after.has(other) or not picks.has(other) }
    fair_without(caps, reserves, ranked, after, gone)
  } else {
    gap_is_fair(caps, reserves, ranked, picks, without(picks, gone), gone)
    prove every other in rest { without(picks, gone).has(other) or not picks.has(other) }
    fair_without(caps, reserves, ranked, without(picks, gone), gone)
  }
}

// Whether these picks are fair to a candidate that they leave out.
spec fn is_fair_to(
  caps: Caps,
  reserves: Reserves,
  ranked: [Candidate],
  picks: [Candidate],
  other: Candidate,
) -> Bool {
  is_shut_out(caps, reserves, picks, other) and every pick in picks {
    if precedes(ranked, other, pick) { not can_unseat(caps, reserves, picks, other, pick) }
  }
}

proof fn fair_without(
  caps: Caps,
  reserves: Reserves,
  ranked: [Candidate],
  picks: [Candidate],
  gone: Candidate,
) {
  spec rest = without(ranked, gone)

  require is_contest(caps, reserves, ranked), is_allowed(caps, ranked, picks), not picks.has(gone)
  require every other in rest {
    picks.has(other) or is_fair_to(caps, reserves, ranked, picks, other)
  }

  claim are_alike(picks, picks_of(caps, reserves, rest))

  rules.counts_shrink(ranked, gone)
  only_one_is_fair(caps, reserves, rest, picks)
}

// A pick that has no rival leaves a gap, which changes nobody's limit.
proof fn gap_is_fair(
  caps: Caps,
  reserves: Reserves,
  ranked: [Candidate],
  before: [Candidate],
  after: [Candidate],
  gone: Candidate,
) {
  require is_fair(caps, reserves, ranked, before), rules.is_one_short(before, after, gone)
  require before.has(gone), every other in ranked { not is_rival(caps, before, other, gone) }
  require every pick in after { before.has(pick) }

  claim every category: List<Text> { is_within_cap(caps, after, category) }
  claim every other in ranked {
    before.has(other) or is_fair_to(caps, reserves, ranked, after, other)
  }

  prove every pick in after {
    every other in ranked {
      if is_in(other, needy_category(reserves, after, pick)) {
        is_in(other, needy_category(reserves, before, pick))
      }
    }
  }

  prove every other in ranked {
    before.has(other) or is_fair_to(caps, reserves, ranked, after, other)
  } by {
    if not before.has(other) { stays_out_of_gap(caps, reserves, before, after, gone, other) }
  }
}

proof fn stays_out_of_gap(
  caps: Caps,
  reserves: Reserves,
  before: [Candidate],
  after: [Candidate],
  gone: Candidate,
  other: Candidate,
) {
  spec limit = limit_of(caps, before, other)

  require rules.is_one_short(before, after, gone), is_shut_out(caps, reserves, before, other)
  require not is_in(gone, limit)

  claim identical(limit_of(caps, after, other), limit)
  claim is_shut_out(caps, reserves, after, other)
}

// The picks in `after` count as those in `before` do, with one exchanged for another.
spec fn is_swap(
  before: [Candidate],
  after: [Candidate],
  gone: Candidate,
  added: Candidate,
) -> Bool {
  every category: List<Text> {
    count_in(after, category)
      == count_in(before, category) - Int(is_in(gone, category)) + Int(is_in(added, category))
  }
}

proof fn swap_is_fair(
  caps: Caps,
  reserves: Reserves,
  ranked: [Candidate],
  before: [Candidate],
  after: [Candidate],
  gone: Candidate,
  added: Candidate,
) {
  require is_fair(caps, reserves, ranked, before), is_swap(before, after, gone, added)
  require is_first_rival(caps, reserves, ranked, before, added, gone)
  require every pick in after { pick == added or before.has(pick) }

  claim every category: List<Text> { is_within_cap(caps, after, category) }
  claim every other in ranked {
    before.has(other) or is_fair_to(caps, reserves, ranked, after, other)
  }

  prove every other in ranked {
    before.has(other) or is_shut_out(caps, reserves, after, other)
  } by {
    if not before.has(other) {
      stays_out_of_swap(caps, reserves, before, after, gone, added, other)
    }
  }

  prove every other in ranked {
    every pick in after {
      if not before.has(other) and precedes(ranked, other, pick) {
        not can_unseat(caps, reserves, after, other, pick)
      }
    }
  } by {
    if pick == added {
      replacement_is_safe(caps, reserves, before, after, gone, added, other)
    } else {
      other_pick_is_safe(caps, reserves, ranked, before, after, gone, added, other, pick)
    }
  }
}

// A candidate's limit only opens up if it's a category that the swap took a place out of. Then it's
// inside the replacement's limit, which stays full.
proof fn limit_after_swap(
  caps: Caps,
  before: [Candidate],
  after: [Candidate],
  gone: Candidate,
  added: Candidate,
  other: Candidate,
) {
  spec limit = limit_of(caps, before, other)
  spec sealed = limit_of(caps, before, added)
  spec new_limit = limit_of(caps, after, other)

  require is_swap(before, after, gone, added), is_in(gone, sealed)
  require is_full(caps, before, limit), is_full(caps, before, sealed)

  claim is_full(caps, after, new_limit)
  claim if is_in(gone, limit) and not is_in(added, limit) {
    is_in(other, sealed) and sealed.size <= new_limit.size
  } else {
    limit.size <= new_limit.size
  }

  if is_in(gone, limit) and not is_in(added, limit) { nested(gone, sealed, limit) }
}

proof fn stays_out_of_swap(
  caps: Caps,
  reserves: Reserves,
  before: [Candidate],
  after: [Candidate],
  gone: Candidate,
  added: Candidate,
  other: Candidate,
) {
  spec limit = limit_of(caps, before, other)

  require is_swap(before, after, gone, added), is_in(gone, limit_of(caps, before, added))
  require is_shut_out(caps, reserves, before, other), is_shut_out(caps, reserves, before, added)
  require if is_in(gone, limit) {
    kinship(reserves, before, other, gone) <= kinship(reserves, before, added, gone)
  }

  claim is_shut_out(caps, reserves, after, other)

  limit_after_swap(caps, before, after, gone, added, other)
  prove every category: List<Text> {
    if is_in(other, category) and is_short(reserves, after, category) {
      category.size <= limit_of(caps, after, other).size
    }
  } by {
    if is_in(gone, limit) and is_in(gone, category) {
      // It's a rival in a tight category, so the replacement is in there too.
      prove is_tight(reserves, before, category)
      nested(gone, category, shared_needy_category(reserves, before, gone, added))
      prove is_in(added, category) and is_short(reserves, before, category)
    }
  }
}

proof fn replacement_is_safe(
  caps: Caps,
  reserves: Reserves,
  before: [Candidate],
  after: [Candidate],
  gone: Candidate,
  added: Candidate,
  other: Candidate,
) {
  spec limit = limit_of(caps, before, other)
  spec sealed = limit_of(caps, before, added)

  require is_swap(before, after, gone, added), is_in(gone, sealed)
  require is_full(caps, before, limit), is_full(caps, before, sealed)
  require if is_in(gone, limit) {
    kinship(reserves, before, other, gone) < kinship(reserves, before, added, gone)
  }

  claim not can_unseat(caps, reserves, after, other, added)

  if is_in(gone, limit) {
    shared = shared_needy_category(reserves, before, gone, added)
    prove is_tight(reserves, after, shared) and not is_in(other, shared)
  } else {
    nested(added, limit, sealed)
  }
}

proof fn other_pick_is_safe(
  caps: Caps,
  reserves: Reserves,
  ranked: [Candidate],
  before: [Candidate],
  after: [Candidate],
  gone: Candidate,
  added: Candidate,
  other: Candidate,
  pick: Candidate,
) {
  require is_fair(caps, reserves, ranked, before), is_swap(before, after, gone, added)
  require is_first_rival(caps, reserves, ranked, before, added, gone)
  require ranked.has(other), not before.has(other), before.has(pick), precedes(ranked, other, pick)

  claim not can_unseat(caps, reserves, after, other, pick)

  limit = limit_of(caps, before, other)
  sealed = limit_of(caps, before, added)
  new_limit = limit_of(caps, after, other)
  needy = needy_category(reserves, before, pick)
  new_needy = needy_category(reserves, after, pick)
  shared = shared_needy_category(reserves, before, gone, added)
  prove not can_unseat(caps, reserves, before, other, pick)
  limit_after_swap(caps, before, after, gone, added, other)
  if is_in(pick, limit) {
    prove not is_in(other, needy) and is_tight(reserves, before, needy)
    if is_in(added, needy) and not is_in(gone, needy) {
      // The replacement gives that category a pick to spare, but it was chosen for one further out.
      nested(added, needy, sealed)
      prove can_unseat(caps, reserves, before, added, pick)
      prove precedes(ranked, other, added)
      nested(pick, needy, limit)
      nested(pick, limit, needy)
      nested(added, limit, sealed)
      prove kinship(reserves, before, other, gone) < shared.size
      prove is_tight(reserves, after, shared) and not is_in(other, shared)
      nested(pick, shared, new_needy)
    } else {
      prove is_tight(reserves, after, needy)
    }
  } else if is_in(gone, limit) and not is_in(added, limit) {
    // Its limit has opened up, but the replacement was ahead of it, and couldn't unseat this pick.
    nested(other, sealed, new_limit)
    if is_in(pick, sealed) {
      prove is_in(other, shared)
      prove precedes(ranked, added, pick)
      prove not is_in(added, needy) and is_tight(reserves, before, needy)
      prove is_tight(reserves, after, needy)
      nested(other, needy, limit)
      prove not is_in(other, needy)
    }
  }
}
