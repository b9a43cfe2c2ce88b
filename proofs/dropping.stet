// Why a candidate that isn't needed among some of the items can be dropped for good.

part of rules

// A pick is still a pick after any number of others have withdrawn, which they do one at a time.
proof fn stays_picked(caps: Caps, ranked: [Candidate], kept: [Candidate], pick: Candidate) {
  require has_no_repeats(ranked), plain_picks(caps, ranked).has(pick), kept.has(pick)
  decreases ranked.size

  claim plain_picks(caps, only(ranked, kept)).has(pick)

  if ranked.first_where(candidate => not kept.has(candidate)) is some(gone) {
    withdrawal(caps, ranked, gone)
    filters_commute(ranked, kept, gone)
    prove without(ranked, gone).size < ranked.size
    stays_picked(caps, without(ranked, gone), kept, pick)
  }
}

proof fn filters_commute(ranked: [Candidate], kept: [Candidate], gone: Candidate) {
  claim identical(only(without(ranked, gone), kept), without(only(ranked, kept), gone))
  claim if not kept.has(gone) {
    identical(only(without(ranked, gone), kept), only(ranked, kept))
  }

  if ranked.size > 0 { filters_commute(ranked[..ranked.size - 1], kept, gone) }
}

// A candidate that's needed among all the items is needed among any of them that include it.
pub proof fn stays_needed(
  caps: Caps,
  ranked: [Candidate],
  kept: [Candidate],
  candidate: Candidate,
) {
  require has_no_repeats(ranked), is_needed(caps, ranked, candidate), kept.has(candidate)

  claim is_needed(caps, only(ranked, kept), candidate)

  if plain_picks(caps, ranked).has(candidate) {
    // A pick stays a pick. So does a replacement, once the pick that it replaces has gone.
    stays_picked(caps, ranked, kept, candidate)
  } else {
    prove every gone in ranked {
      if replacement_of(caps, ranked, gone) == candidate {
        is_needed(caps, only(ranked, kept), candidate)
      }
    } by {
      withdrawal(caps, ranked, gone)
      stays_picked(caps, without(ranked, gone), kept, candidate)
      filters_commute(ranked, kept, gone)
      withdrawal(caps, only(ranked, kept), gone)
    }
  }
}

// Dropping candidates that aren't needed changes no pick and no replacement.
pub proof fn needed_are_enough(
  caps: Caps,
  ranked: [Candidate],
  kept: [Candidate],
  pick: Candidate,
) {
  require every candidate in ranked {
    kept.has(candidate) or not is_needed(caps, ranked, candidate)
  }

  claim plain_picks(caps, only(ranked, kept)) == plain_picks(caps, ranked)
  claim replacement_of(caps, only(ranked, kept), pick) == replacement_of(caps, ranked, pick)

  if ranked.last() is some(last) {
    rest = ranked[..ranked.size - 1]

    needed_are_enough(caps, rest, kept, pick)
    if not kept.has(last) { prove replacement_of(caps, ranked, pick) != last }
  }
}

// A candidate isn't needed if one of its categories was sealed before its turn.
pub proof fn sealed_shuts_out(caps: Caps, ahead: [Candidate], next: Candidate, category: [Text]) {
  require is_sealed(caps, ahead, category), is_in(next, category), not ahead.has(next)

  claim not is_needed(caps, ahead + [next], next)

  picks = plain_picks(caps, ahead)
  prove identical((ahead + [next])[..ahead.size], ahead)
  prove next.path[..category.size] == category
  prove every pick in ahead + [next] { replacement_of(caps, ahead + [next], pick) != next } by {
    // The category is full, so it could only replace a pick in there, and each of those is covered.
    prove if can_replace(caps, picks, next, pick) { is_in(pick, category) }
  }
}
