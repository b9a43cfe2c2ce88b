// Why a candidate that has no place among some of the items can be dropped for good.

part of reserve_rules

// A pick is still a pick after any number of others have withdrawn, which they do one at a time.
proof fn stays_picked(
  caps: Caps,
  reserves: Reserves,
  ranked: [Candidate],
  kept: [Candidate],
  pick: Candidate,
) {
  require is_contest(caps, reserves, ranked),
    picks_of(caps, reserves, ranked).has(pick),
    kept.has(pick)
  decreases ranked.size

  claim picks_of(caps, reserves, only(ranked, kept)).has(pick)

  if ranked.first_where(candidate => not kept.has(candidate)) is some(gone) {
    withdrawal(caps, reserves, ranked, gone)
    filters_commute(ranked, kept, gone)
    rules.counts_shrink(ranked, gone)
    stays_picked(caps, reserves, without(ranked, gone), kept, pick)
  }
}

proof fn filters_commute(ranked: [Candidate], kept: [Candidate], gone: Candidate) {
  claim identical(only(without(ranked, gone), kept), without(only(ranked, kept), gone))
  claim if not kept.has(gone) {
    identical(only(without(ranked, gone), kept), only(ranked, kept))
  }

  if ranked.size > 0 { filters_commute(ranked[..ranked.size - 1], kept, gone) }
}

// A candidate that has a place among all the items has one among any of them that include it.
pub proof fn keeps_its_place(
  caps: Caps,
  reserves: Reserves,
  ranked: [Candidate],
  kept: [Candidate],
  candidate: Candidate,
) {
  require is_contest(caps, reserves, ranked),
    has_a_place(caps, reserves, ranked, candidate),
    kept.has(candidate)

  claim has_a_place(caps, reserves, only(ranked, kept), candidate)

  if picks_of(caps, reserves, ranked).has(candidate) {
    // A pick stays a pick. So does a replacement, once the pick that it replaces has gone.
    stays_picked(caps, reserves, ranked, kept, candidate)
  } else {
    part = only(ranked, kept)
    gone = ranked.first_where(pick => replacement_of(caps, reserves, ranked, pick) == candidate)
      else never
    withdrawal(caps, reserves, ranked, gone)
    rules.counts_shrink(ranked, gone)
    stays_picked(caps, reserves, without(ranked, gone), kept, candidate)
    filters_commute(ranked, kept, gone)
    filtering_keeps_order(ranked, kept)
    withdrawal(caps, reserves, part, gone)
  }
}

// Dropping candidates that have no place changes no pick and no replacement.
pub proof fn places_are_enough(
  caps: Caps,
  reserves: Reserves,
  ranked: [Candidate],
  kept: [Candidate],
  pick: Candidate,
) {
  require is_contest(caps, reserves, ranked),
    every candidate in ranked {
      kept.has(candidate) or not has_a_place(caps, reserves, ranked, candidate)
    }

  spec part = only(ranked, kept)
  spec picks = picks_of(caps, reserves, ranked)

  claim identical(picks_of(caps, reserves, part), picks)
  claim replacement_of(caps, reserves, part, pick) == replacement_of(caps, reserves, ranked, pick)

  picks_are_fair(caps, reserves, ranked)
  filtering_keeps_order(ranked, kept)
  only_one_is_fair(caps, reserves, part, picks)
  prove every each in part {
    after_rounds(caps, reserves, part, 0).has(each)
      == after_rounds(caps, reserves, ranked, 0).has(each)
  } by {
    prove picks_of(caps, reserves, part).has(each) == picks.has(each) and ranked.has(each)
  }

  filtering_again(
    part,
    after_rounds(caps, reserves, part, 0),
    after_rounds(caps, reserves, ranked, 0),
  )
  filtering_twice(ranked, kept, after_rounds(caps, reserves, ranked, 0))
  prove identical(picks_of(caps, reserves, part), picks)
  if replacement_of(caps, reserves, ranked, pick) is some(first) {
    prove has_a_place(caps, reserves, ranked, first) and part.has(first)
    found = replacement_of(caps, reserves, part, pick) else never
    prove not precedes(part, first, found) and not precedes(ranked, found, first)
  }
}

proof fn filtering_twice(ranked: [Candidate], outer: [Candidate], inner: [Candidate]) {
  require every each in ranked { outer.has(each) or not inner.has(each) }

  claim identical(only(only(ranked, outer), inner), only(ranked, inner))

  if ranked.size > 0 { filtering_twice(ranked[..ranked.size - 1], outer, inner) }
}

// A candidate has no place if it's behind one that would get any place first, among some of the
// items.
pub proof fn is_outdone(
  caps: Caps,
  reserves: Reserves,
  ranked: [Candidate],
  kept: [Candidate],
  ahead: Candidate,
  next: Candidate,
  category: [Text],
) {
  spec part = only(ranked, kept)
  spec picks = picks_of(caps, reserves, part)

  require is_contest(caps, reserves, ranked),
    part.has(ahead),
    is_contender(caps, picks, ahead, category)
  require ranked.has(next),
    precedes(ranked, ahead, next),
    has_no_reserve_inside(reserves, next, category)

  claim not has_a_place(caps, reserves, ranked, next)

  wider = only(ranked, kept + [next])
  filtering_keeps_order(ranked, kept)
  filtering_keeps_order(ranked, kept + [next])
  picks_are_fair(caps, reserves, part)
  does_no_better(caps, reserves, picks, ahead, next, category)
  prove if picks.has(next) { part.has(next) and precedes(part, ahead, next) }
  prove every each in part { wider.has(each) }
  prove every other in wider {
    every pick in picks {
      if not picks.has(other) and precedes(wider, other, pick) {
        not can_unseat(caps, reserves, picks, other, pick)
      }
    }
  } by {
    prove part.has(pick) and precedes(ranked, other, pick)
    if other == next {
      prove precedes(part, ahead, pick)
    } else {
      prove part.has(other) and precedes(part, other, pick)
    }
  }

  prove is_fair(caps, reserves, wider, picks)
  only_one_is_fair(caps, reserves, wider, picks)
  order_is_ignored(caps, reserves, picks, picks_of(caps, reserves, wider))
  prove every pick in wider { replacement_of(caps, reserves, wider, pick) != next } by {
    if replacement_of(caps, reserves, wider, pick) == next {
      prove is_rival(caps, picks, next, pick)
      prove precedes(wider, ahead, next)
    }
  }

  if has_a_place(caps, reserves, ranked, next) {
    keeps_its_place(caps, reserves, ranked, kept + [next], next)
  }
}

proof fn does_no_better(
  caps: Caps,
  reserves: Reserves,
  picks: [Candidate],
  ahead: Candidate,
  next: Candidate,
  category: [Text],
) {
  require is_shut_out(caps, reserves, picks, ahead), is_contender(caps, picks, ahead, category)
  require has_no_reserve_inside(reserves, next, category)

  spec limit = limit_of(caps, picks, ahead)

  claim is_shut_out(caps, reserves, picks, next) and can_unseat(caps, reserves, picks, ahead, next)
  claim every pick in picks {
    (not is_in(pick, limit_of(caps, picks, next)) or is_in(pick, limit))
      and (not is_in(next, needy_category(reserves, picks, pick))
        or is_in(ahead, needy_category(reserves, picks, pick)))
      and kinship(reserves, picks, next, pick) <= kinship(reserves, picks, ahead, pick)
  }

  prove every reserved: List<Text> {
    if is_in(next, reserved) and reserve_of(reserves, reserved) > 0 { is_in(ahead, reserved) }
  }
}
