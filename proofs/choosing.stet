// Why a round for each level of reserves, innermost first, ends with fair picks.

part of reserve_rules

// What holds in the round at this depth, once this many candidates have been walked.
spec fn is_on_course(
  caps: Caps,
  reserves: Reserves,
  ranked: [Candidate],
  picks: [Candidate],
  depth: Int,
  walked: Int,
) -> Bool {
  is_allowed(caps, ranked, picks)
    and are_all_needed(reserves, picks, depth)
    and (every other in ranked {
      picks.has(other)
        or is_blocked_from(
          caps,
          reserves,
          picks,
          other,
          if rank_of(ranked, other) < walked { depth } else { depth + 1 },
        )
    })
    and passes_nobody(caps, reserves, ranked, picks)
}

spec fn are_all_needed(reserves: Reserves, picks: [Candidate], depth: Int) -> Bool {
  every pick in picks { needy_category(reserves, picks, pick).size >= depth }
}

// A cap keeps the candidate out of each category that still wants picks, from this depth inward.
spec fn is_blocked_from(
  caps: Caps,
  reserves: Reserves,
  picks: [Candidate],
  other: Candidate,
  depth: Int,
) -> Bool {
  limit = limit_of(caps, picks, other)
  (depth > 0 or is_full(caps, picks, limit)) and every category: List<Text> {
    if category.size >= depth and is_in(other, category) and is_short(reserves, picks, category) {
      category.size <= limit.size
    }
  }
}

pub proof fn picks_are_fair(caps: Caps, reserves: Reserves, ranked: [Candidate]) {
  require is_contest(caps, reserves, ranked)

  claim is_fair(caps, reserves, ranked, picks_of(caps, reserves, ranked))

  taken = after_rounds(caps, reserves, ranked, 0)
  rounds_stay_on_course(caps, reserves, ranked, 0)
  stays_fair(caps, reserves, ranked, taken, only(ranked, taken))
}

proof fn rounds_stay_on_course(caps: Caps, reserves: Reserves, ranked: [Candidate], depth: Int) {
  require is_contest(caps, reserves, ranked), 0 <= depth <= reserves.deepest
  decreases reserves.deepest - depth

  claim is_on_course(
    caps,
    reserves,
    ranked,
    after_rounds(caps, reserves, ranked, depth),
    depth,
    ranked.size,
  )

  before = after_rounds(caps, reserves, ranked, depth + 1)
  if depth < reserves.deepest { rounds_stay_on_course(caps, reserves, ranked, depth + 1) }

  round_stays_on_course(caps, reserves, ranked, before, depth, ranked.size)
}

proof fn round_stays_on_course(
  caps: Caps,
  reserves: Reserves,
  ranked: [Candidate],
  before: [Candidate],
  depth: Int,
  walked: Int,
) {
  require is_contest(caps, reserves, ranked), depth >= 0, 0 <= walked <= ranked.size
  require is_on_course(caps, reserves, ranked, before, depth, 0)
  decreases walked

  claim is_on_course(
    caps,
    reserves,
    ranked,
    after_round(caps, reserves, before, ranked[..walked], depth),
    depth,
    walked,
  )

  if walked > 0 {
    next = ranked[walked - 1]
    picks = after_round(caps, reserves, before, ranked[..walked - 1], depth)
    round_stays_on_course(caps, reserves, ranked, before, depth, walked - 1)
    if not picks.has(next) and is_wanted(reserves, picks, next, depth) and fits(caps, picks, next) {
      taking_stays_on_course(caps, reserves, ranked, picks, next, depth)
    } else {
      passing_stays_on_course(caps, reserves, ranked, picks, next, depth)
    }
  }
}

proof fn passing_stays_on_course(
  caps: Caps,
  reserves: Reserves,
  ranked: [Candidate],
  picks: [Candidate],
  next: Candidate,
  depth: Int,
) {
  require is_contest(caps, reserves, ranked), depth >= 0, ranked.has(next)
  require is_on_course(caps, reserves, ranked, picks, depth, rank_of(ranked, next))
  require picks.has(next)
    or not is_wanted(reserves, picks, next, depth)
    or not fits(caps, picks, next)

  claim is_on_course(caps, reserves, ranked, picks, depth, rank_of(ranked, next) + 1)

  if not picks.has(next) {
    if depth > 0 and is_wanted(reserves, picks, next, depth) {
      only_inner_caps_block(caps, reserves, picks, next, depth)
    }
  }
}

pub proof fn stays_distinct(ranked: [Candidate], picks: [Candidate], next: Candidate) {
  require has_no_repeats(ranked), has_no_repeats(picks), every pick in picks { ranked.has(pick) }
  require ranked.has(next), not picks.has(next)

  claim has_no_repeats(picks + [next])
}

// While every pick has a reserved place, an outer cap can't be full, or it would be overbooked.
proof fn only_inner_caps_block(
  caps: Caps,
  reserves: Reserves,
  picks: [Candidate],
  next: Candidate,
  depth: Int,
) {
  require has_room(caps, reserves), has_no_repeats(picks + [next]), depth > 0
  require are_all_needed(reserves, picks, depth), is_wanted(reserves, picks, next, depth)

  spec limit = limit_of(caps, picks, next)

  claim if is_full(caps, picks, limit) { limit.size >= depth }

  after = picks + [next]
  if is_full(caps, picks, limit) and limit.size < depth {
    all_stay_needed(reserves, picks, next, depth)
    extra = rules.extra_of(after, reserves.stand_ins, limit)
    needy = needy_category(reserves, after, extra)
    prove needy.size >= depth
  }
}

proof fn all_stay_needed(reserves: Reserves, picks: [Candidate], next: Candidate, depth: Int) {
  require are_all_needed(reserves, picks, depth), is_wanted(reserves, picks, next, depth)

  spec after = picks + [next]

  claim are_all_needed(reserves, after, depth)

  if depth > 0 {
    wanted = next.path[..depth]
    prove every pick in picks { needy_category(reserves, after, pick).size >= depth } by {
      needy = needy_category(reserves, picks, pick)
      nested(next, wanted, needy)
    }
  }
}

proof fn taking_stays_on_course(
  caps: Caps,
  reserves: Reserves,
  ranked: [Candidate],
  picks: [Candidate],
  next: Candidate,
  depth: Int,
) {
  require has_no_repeats(ranked), depth >= 0, ranked.has(next)
  require is_on_course(caps, reserves, ranked, picks, depth, rank_of(ranked, next))
  require not picks.has(next), is_wanted(reserves, picks, next, depth), fits(caps, picks, next)

  spec after = picks + [next]

  claim is_on_course(caps, reserves, ranked, after, depth, rank_of(ranked, next) + 1)

  rules.counts_grow(picks, next)
  stays_distinct(ranked, picks, next)

  all_stay_needed(reserves, picks, next, depth)

  prove every other in ranked {
    every pick in after {
      if not after.has(other) and precedes(ranked, other, pick) {
        not can_unseat(caps, reserves, after, other, pick)
      }
    }
  } by {
    if pick == next {
      new_pick_is_safe(caps, reserves, picks, next, other, depth)
    } else {
      fits_unless_limited(caps, picks, next)

      // If the new pick is in the category that needs the old one, it comes behind it.
      prove if is_in(next, needy_category(reserves, picks, pick)) {
        not precedes(ranked, next, pick)
      }

      old_pick_is_safe(caps, reserves, picks, next, other, pick, depth)
    }
  }
}

proof fn new_pick_is_safe(
  caps: Caps,
  reserves: Reserves,
  picks: [Candidate],
  next: Candidate,
  other: Candidate,
  depth: Int,
) {
  require is_wanted(reserves, picks, next, depth), fits(caps, picks, next)
  require is_blocked_from(caps, reserves, picks, other, depth)

  spec after = picks + [next]

  claim not can_unseat(caps, reserves, after, other, next)

  limit = limit_of(caps, picks, other)
  rules.counts_grow(picks, next)
  rules.full_category_blocks(caps, picks, next, limit)
}

proof fn old_pick_is_safe(
  caps: Caps,
  reserves: Reserves,
  picks: [Candidate],
  next: Candidate,
  other: Candidate,
  pick: Candidate,
  depth: Int,
) {
  spec needy = needy_category(reserves, picks, pick)

  require is_wanted(reserves, picks, next, depth), fits(caps, picks, next), needy.size >= depth
  require not can_unseat(caps, reserves, picks, other, pick)
  require if is_in(next, needy) { is_blocked_from(caps, reserves, picks, other, depth) }

  spec after = picks + [next]

  claim not can_unseat(caps, reserves, after, other, pick)

  limit = limit_of(caps, picks, other)
  wanted = next.path[..depth]
  rules.counts_grow(picks, next)
  if is_in(pick, limit) {
    prove not is_in(other, needy)
    if is_in(next, needy) {
      nested(pick, limit, needy)
      rules.full_category_blocks(caps, picks, next, limit)
      nested(pick, wanted, needy_category(reserves, after, pick))
    }
  }
}
