// Small facts about categories and rankings, which the other proofs share.

part of reserve_rules

// Of two categories that share a candidate, the deeper is inside the other.
pub proof fn nested(shared: Candidate, outer: [Text], inner: [Text]) {
  claim if is_in(shared, outer) and is_in(shared, inner) and outer.size <= inner.size {
    (outer.size < inner.size or identical(outer, inner)) and every each: Candidate {
      if is_in(each, inner) { is_in(each, outer) }
    }
  }
}

pub proof fn fits_unless_limited(caps: Caps, picks: [Candidate], candidate: Candidate) {
  claim fits(caps, picks, candidate) == not is_full(caps, picks, limit_of(caps, picks, candidate))
}

pub proof fn ranks_are_positions(ranked: [Candidate]) {
  require has_no_repeats(ranked)

  claim every rank, candidate in ranked { rank_of(ranked, candidate) == rank }
}

pub proof fn filtering_keeps_order(ranked: [Candidate], kept: [Candidate]) {
  require has_no_repeats(ranked)

  spec part = only(ranked, kept)

  claim has_no_repeats(part)
  claim every a in part {
    every b in part { precedes(part, a, b) == precedes(ranked, a, b) }
  }
}

pub proof fn picks_are_in_order(caps: Caps, reserves: Reserves, ranked: [Candidate]) {
  require has_no_repeats(ranked)

  spec picks = picks_of(caps, reserves, ranked)

  claim every j in 0..picks.size {
    every i in 0..j { precedes(ranked, picks[i], picks[j]) }
  }

  filtering_keeps_order(ranked, after_rounds(caps, reserves, ranked, 0))
}

pub spec fn are_alike(one: [Candidate], two: [Candidate]) -> Bool {
  has_no_repeats(one)
    and has_no_repeats(two)
    and every each: Candidate { one.has(each) == two.has(each) }
}

// The order in which the picks are listed makes no difference.
pub proof fn order_is_ignored(caps: Caps, reserves: Reserves, one: [Candidate], two: [Candidate]) {
  require are_alike(one, two)

  claim every category: List<Text> { count_in(one, category) == count_in(two, category) }
  claim every each: Candidate {
    identical(limit_of(caps, one, each), limit_of(caps, two, each))
  }

  claim every a: Candidate {
    every b: Candidate {
      identical(
        shared_needy_category(reserves, one, a, b),
        shared_needy_category(reserves, two, a, b),
      )
    }
  }

  prove every category: List<Text> { count_in(one, category) == count_in(two, category) } by {
    rules.part_counts_no_more(one, two, category)
    rules.part_counts_no_more(two, one, category)
  }
}

pub proof fn stays_fair(
  caps: Caps,
  reserves: Reserves,
  ranked: [Candidate],
  one: [Candidate],
  two: [Candidate],
) {
  require are_alike(one, two), is_fair(caps, reserves, ranked, one)

  claim is_fair(caps, reserves, ranked, two)

  order_is_ignored(caps, reserves, one, two)
}
