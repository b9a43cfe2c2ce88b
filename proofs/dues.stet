// Why fair picks give every category its due, and why no other picks are fair.

part of reserve_rules

// These are the rules for the picks, in the owner's words.
pub proof fn picks_follow_the_rules(caps: Caps, reserves: Reserves, ranked: [Candidate]) {
  require is_contest(caps, reserves, ranked), ranked.size <= 1 << 48

  spec picks = picks_of(caps, reserves, ranked)

  claim is_reserved_walk(caps, reserves, ranked, picks)
  claim gives_dues(caps, reserves, ranked, picks)
  claim picks.size == plain_picks(caps, ranked).size

  picks_are_fair(caps, reserves, ranked)
  prove gives_dues(caps, reserves, ranked, picks) by {
    prove every rivals: List<Candidate> {
      every category: List<Text> {
        if is_allowed(caps, ranked, rivals) {
          count_in(picks, category)
            >= min(reserve_of(reserves, category), count_in(rivals, category))
        }
      }
    } by {
      due_is_given(caps, reserves, ranked, picks, rivals, category)
    }
  }

  prove picks.size <= ranked.size
  prove every next in picks { can_join(caps, reserves, ranked, picks, next) }
  prove every next in ranked {
    every way: List<Candidate> {
      if way.has(next)
          and (every pick in picks { way.has(pick) or not precedes(ranked, pick, next) })
          and is_allowed(caps, ranked, way)
          and gives_dues(caps, reserves, ranked, way) {
        picks.has(next)
      }
    }
  } by {
    if not picks.has(next) {
      lost = lost_due(caps, reserves, ranked, picks, way, next)
      prove count_in(way, lost) >= min(reserve_of(reserves, lost), count_in(picks, lost))
    }
  }

  filtering_again(ranked, after_rounds(caps, reserves, ranked, 0), picks)
  fills_as_many(caps, reserves, ranked, picks)
}

pub proof fn filtering_again(ranked: [Candidate], one: [Candidate], two: [Candidate]) {
  require every each in ranked { one.has(each) == two.has(each) }

  claim identical(only(ranked, one), only(ranked, two))
}

pub proof fn fair_is_complete(
  caps: Caps,
  reserves: Reserves,
  ranked: [Candidate],
  picks: [Candidate],
) {
  require is_fair(caps, reserves, ranked, picks)

  claim rules.is_complete(caps, picks, ranked)

  prove every other in ranked {
    picks.has(other) or rules.is_blocked(caps, picks, other.path)
  } by {
    fits_unless_limited(caps, picks, other)
  }
}

proof fn fills_as_many(caps: Caps, reserves: Reserves, ranked: [Candidate], picks: [Candidate]) {
  require has_no_repeats(ranked), is_fair(caps, reserves, ranked, picks)

  spec plain = plain_picks(caps, ranked)

  claim picks.size == plain.size

  fair_is_complete(caps, reserves, ranked, picks)
  rules.walk_is_complete(caps, ranked)
  prove every category: List<Text> { is_within_cap(caps, plain, category) } by {
    rules.caps_hold(caps, ranked, category)
  }

  rules.no_room_is_freed(caps, picks, plain)
  rules.no_room_is_freed(caps, plain, picks)
}

proof fn due_is_given(
  caps: Caps,
  reserves: Reserves,
  ranked: [Candidate],
  picks: [Candidate],
  rivals: [Candidate],
  category: [Text],
) {
  require is_fair(caps, reserves, ranked, picks), is_allowed(caps, ranked, rivals)

  claim count_in(picks, category) >= min(reserve_of(reserves, category), count_in(rivals, category))

  // Otherwise one of the rivals would have room from this category inward.
  if is_short(reserves, picks, category)
      and count_in(picks, category) < count_in(rivals, category) {
    extra = rules.extra_of(rivals, picks, category)
    limit = limit_of(caps, picks, extra)
    prove is_shut_out(caps, reserves, picks, extra)
    prove category.size <= limit.size
    prove count_in(picks, limit) < count_in(rivals, limit) and is_within_cap(caps, rivals, limit)
  }
}

// Taking a candidate that's left out, along with the picks ahead of it, costs this category its
// due.
spec fn lost_due(
  caps: Caps,
  reserves: Reserves,
  ranked: [Candidate],
  picks: [Candidate],
  way: [Candidate],
  next: Candidate,
) -> [Text] {
  opaque

  require is_fair(caps, reserves, ranked, picks), is_allowed(caps, ranked, way)
  require way.has(next), not picks.has(next)
  require every pick in picks { way.has(pick) or not precedes(ranked, pick, next) }

  claim count_in(way, result) < min(reserve_of(reserves, result), count_in(picks, result))
  claim result.size <= 1 << 48

  limit = limit_of(caps, picks, next)
  proof rules.counts_shrink(way, next)
  prove is_shut_out(caps, reserves, picks, next) and is_within_cap(caps, way, limit)
  ousted = rules.extra_of(picks, without(way, next), limit)
  needy = needy_category(reserves, picks, ousted)
  prove not way.has(ousted)
  prove precedes(ranked, next, ousted)
  prove not is_in(next, needy)
  proof nested(ousted, needy, limit)
  prove count_in(without(way, next), needy) < count_in(picks, needy)
  needy
}

// To show that some picks are the real ones, it's enough to show that they're fair.
pub proof fn only_one_is_fair(
  caps: Caps,
  reserves: Reserves,
  ranked: [Candidate],
  picks: [Candidate],
) {
  require is_contest(caps, reserves, ranked), is_fair(caps, reserves, ranked, picks)

  claim are_alike(picks, picks_of(caps, reserves, ranked))

  picks_are_fair(caps, reserves, ranked)
  fair_picks_agree(caps, reserves, ranked, picks, picks_of(caps, reserves, ranked), ranked.size)
}

proof fn fair_picks_agree(
  caps: Caps,
  reserves: Reserves,
  ranked: [Candidate],
  one: [Candidate],
  two: [Candidate],
  size: Int,
) {
  require is_fair(caps, reserves, ranked, one), is_fair(caps, reserves, ranked, two)
  require 0 <= size <= ranked.size, has_no_repeats(ranked)
  decreases size

  claim every each in ranked {
    rank_of(ranked, each) >= size or one.has(each) == two.has(each)
  }

  if size > 0 {
    next = ranked[size - 1]
    fair_picks_agree(caps, reserves, ranked, one, two, size - 1)
    if two.has(next) and not one.has(next) {
      due_is_given(
        caps,
        reserves,
        ranked,
        two,
        one,
        lost_due(caps, reserves, ranked, one, two, next),
      )
    } else if one.has(next) and not two.has(next) {
      due_is_given(
        caps,
        reserves,
        ranked,
        one,
        two,
        lost_due(caps, reserves, ranked, two, one, next),
      )
    }
  }
}

// With no reserves, the one round is the plain walk.
pub proof fn picks_are_plain(caps: Caps, reserves: Reserves, ranked: [Candidate]) {
  require has_no_repeats(ranked), reserves.deepest == 0

  claim identical(after_round(caps, reserves, [], ranked, 0), plain_picks(caps, ranked))
  claim identical(only(ranked, plain_picks(caps, ranked)), plain_picks(caps, ranked))
  claim identical(picks_of(caps, reserves, ranked), plain_picks(caps, ranked))

  if ranked.last() is some(last) {
    rest = ranked[..ranked.size - 1]
    picks_are_plain(caps, reserves, rest)
    prove not rest.has(last) and identical(ranked, rest + [last])
    filtering_again(rest, plain_picks(caps, rest), plain_picks(caps, ranked))
  }

  prove identical(after_rounds(caps, reserves, ranked, 1), [])
}
