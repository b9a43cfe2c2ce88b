// When two orders of the same candidates lead to the same picks and replacements.

part of reserve_rules

// Two orders have the same picks just if the second puts no candidate ahead of a pick that it could
// unseat. Then they have the same rivals.
pub proof fn compare_orders(
  caps: Caps,
  reserves: Reserves,
  ranked: [Candidate],
  order: [Candidate],
) {
  require has_room(caps, reserves), rules.is_reordering(ranked, order)

  spec picks = picks_of(caps, reserves, ranked)
  spec others = picks_of(caps, reserves, order)

  claim have_same_picks(caps, reserves, ranked, order)
    == passes_nobody(caps, reserves, order, picks)
  claim if have_same_picks(caps, reserves, ranked, order) {
    every pick: Candidate {
      every other: Candidate {
        is_rival(caps, picks, other, pick) == is_rival(caps, others, other, pick)
          and kinship(reserves, picks, other, pick) == kinship(reserves, others, other, pick)
      }
    }
  }

  picks_are_fair(caps, reserves, ranked)
  if passes_nobody(caps, reserves, order, picks) { only_one_is_fair(caps, reserves, order, picks) }
  if have_same_picks(caps, reserves, ranked, order) {
    order_is_ignored(caps, reserves, picks, others)
    stays_fair(caps, reserves, order, others, picks)
  }
}

// A replacement is in the category that needs its pick just if some rival is.
pub proof fn unseating_is_closest(
  caps: Caps,
  reserves: Reserves,
  picks: [Candidate],
  other: Candidate,
  pick: Candidate,
) {
  spec needy = needy_category(reserves, picks, pick)

  claim kinship(reserves, picks, other, pick) <= needy.size
  claim is_in(other, needy) == (kinship(reserves, picks, other, pick) == needy.size)
}

// With the same picks, a pick has a replacement in both orders or in neither, and each order has
// its own ahead of the other's.
pub proof fn compare_replacements(
  caps: Caps,
  reserves: Reserves,
  one: [Candidate],
  two: [Candidate],
  pick: Candidate,
) {
  require has_room(caps, reserves),
    rules.is_reordering(one, two),
    have_same_picks(caps, reserves, one, two)

  spec picks = picks_of(caps, reserves, one)

  claim (replacement_of(caps, reserves, one, pick) is none)
    == (replacement_of(caps, reserves, two, pick) is none)
  claim if replacement_of(caps, reserves, one, pick) is some(a)
      and replacement_of(caps, reserves, two, pick) is some(b) {
    one.has(b)
      and is_rival(caps, picks, b, pick)
      and kinship(reserves, picks, a, pick) == kinship(reserves, picks, b, pick)
      and (a == b or (precedes(one, a, b) and precedes(two, b, a)))
  }

  compare_orders(caps, reserves, one, two)
  if replacement_of(caps, reserves, one, pick) is some(first) {
    prove two.has(first) and is_rival(caps, picks_of(caps, reserves, two), first, pick)
  }

  if replacement_of(caps, reserves, two, pick) is some(second) {
    prove one.has(second) and is_rival(caps, picks, second, pick)
  }
}

// If two orders have the same outcome, so does any that follows them wherever they agree.
pub proof fn orders_between_agree(
  caps: Caps,
  reserves: Reserves,
  one: [Candidate],
  two: [Candidate],
  between: [Candidate],
) {
  require has_room(caps, reserves), rules.is_reordering(one, two), rules.is_reordering(one, between)
  require have_same_outcome(caps, reserves, one, two)
  require every a in one {
    every b in one {
      if precedes(one, a, b) and precedes(two, a, b) { precedes(between, a, b) }
    }
  }

  claim have_same_outcome(caps, reserves, one, between)

  picks = picks_of(caps, reserves, one)
  picks_are_fair(caps, reserves, one)
  compare_orders(caps, reserves, one, two)
  prove every other in between {
    every pick in picks {
      if not picks.has(other) and can_unseat(caps, reserves, picks, other, pick) {
        precedes(between, pick, other)
      }
    }
  } by {
    prove precedes(one, pick, other) and precedes(two, pick, other)
  }

  compare_orders(caps, reserves, one, between)
  prove every pick in one {
    replacement_of(caps, reserves, one, pick) == replacement_of(caps, reserves, between, pick)
  } by {
    compare_replacements(caps, reserves, one, between, pick)
    if replacement_of(caps, reserves, one, pick) is some(first)
        and replacement_of(caps, reserves, between, pick) is some(found)
        and found != first {
      prove replacement_of(caps, reserves, two, pick) == first
      prove precedes(two, first, found)
    }
  }
}
