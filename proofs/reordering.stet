// When two orders of the same candidates lead to the same picks and replacements.

part of rules

// A new pick doesn't change whom a candidate that's already kept out could replace.
proof fn rivals_stay(
  caps: Caps,
  picks: [Candidate],
  added: Candidate,
  other: Candidate,
  pick: Candidate,
) {
  require fits(caps, picks, added), is_blocked(caps, picks, other.path)

  claim can_replace(caps, picks + [added], other, pick) == can_replace(caps, picks, other, pick)
  claim not can_replace(caps, picks, other, added)

  counts_grow(picks, added)

  // The new pick is outside the innermost full category, so it only fills those around that one.
  full_category_blocks(
    caps,
    picks,
    added,
    other.path[..innermost_full(caps, picks, other.path, other.path.size)],
  )
}

// The depth of the innermost category on a path that's full, down to this depth.
spec fn innermost_full(caps: Caps, picks: [Candidate], path: [Text], depth: Int) -> Int {
  require 0 <= depth <= path.size

  claim 0 <= result <= depth
  claim result == 0 or is_full(caps, picks, path[..result])
  claim every inner in result + 1..=depth { not is_full(caps, picks, path[..inner]) }

  if depth == 0 or is_full(caps, picks, path[..depth]) { return depth }
  innermost_full(caps, picks, path, depth - 1)
}

proof fn precedes_step(done: [Candidate], next: Candidate) {
  claim every a: Candidate {
    every b: Candidate {
      precedes(done + [next], a, b) == (precedes(done, a, b) or (done.has(a) and b == next))
    }
  }
}

// A pick comes before all its rivals, and the first of them is its replacement.
pub proof fn replacement_is_first_rival(
  caps: Caps,
  ranked: [Candidate],
  pick: Candidate,
  other: Candidate,
) {
  require has_no_repeats(ranked)

  claim if replacement_of(caps, ranked, pick) == other { is_rival(caps, ranked, other, pick) }
  claim if is_rival(caps, ranked, other, pick) {
    precedes(ranked, pick, other)
      and replacement_of(caps, ranked, pick) is some(first)
      and (first == other or precedes(ranked, first, other))
  }

  if ranked.last() is some(last) {
    rest = ranked[..ranked.size - 1]
    picks = plain_picks(caps, rest)
    prove not rest.has(last) and identical(ranked, rest + [last])
    replacement_is_first_rival(caps, rest, pick, other)
    precedes_step(rest, last)
    walk_is_complete(caps, rest)
    if fits(caps, picks, last) and rest.has(other) and not picks.has(other) {
      rivals_stay(caps, picks, last, other, pick)
    }
  }
}

// Another order gives the same picks, so long as each of them still comes before its rivals.
proof fn picks_survive_reordering(caps: Caps, ranked: [Candidate], order: [Candidate], size: Int) {
  require is_reordering(ranked, order), 0 <= size <= order.size
  require keeps_picks_ahead(caps, ranked, order)

  spec picks = plain_picks(caps, ranked)

  claim every each: Candidate {
    plain_picks(caps, order[..size]).has(each) == (order[..size].has(each) and picks.has(each))
  }

  if size > 0 {
    next = order[size - 1]
    so_far = plain_picks(caps, order[..size - 1])
    picks_survive_reordering(caps, ranked, order, size - 1)
    walk_is_complete(caps, ranked)
    walk_is_complete(caps, order[..size - 1])
    prove every pick in so_far { pick.index != next.index }
    if picks.has(next) {
      prove every depth in 0..=next.path.size { not is_full(caps, so_far, next.path[..depth]) } by {
        part_counts_no_more(so_far + [next], picks, next.path[..depth])
        caps_hold(caps, ranked, next.path[..depth])
      }
    } else {
      depth = innermost_full(caps, picks, next.path, next.path.size)
      prove every pick in picks {
        if is_in(pick, next.path[..depth]) { so_far.has(pick) }
      } by {
        innermost_decides(caps, picks, next, depth, pick)
      }

      part_counts_no_more(picks, so_far, next.path[..depth])
      prove is_full(caps, so_far, next.path[..depth])
    }

    prove fits(caps, so_far, next) == picks.has(next)
  }
}

// Each pick in one order comes before its rivals in the other.
pub spec fn keeps_picks_ahead(caps: Caps, ranked: [Candidate], order: [Candidate]) -> Bool {
  every pick in ranked {
    every other in ranked {
      if is_rival(caps, ranked, other, pick) { precedes(order, pick, other) }
    }
  }
}

// Two orders have the same picks just if neither puts a rival first. Then they have the same
// rivals.
pub proof fn compare_orders(caps: Caps, ranked: [Candidate], order: [Candidate]) {
  require is_reordering(ranked, order)

  claim have_same_picks(caps, ranked, order) == keeps_picks_ahead(caps, ranked, order)
  claim if have_same_picks(caps, ranked, order) {
    every pick in ranked {
      every other in ranked {
        is_rival(caps, ranked, other, pick) == is_rival(caps, order, other, pick)
      }
    }
  }

  if keeps_picks_ahead(caps, ranked, order) {
    picks_survive_reordering(caps, ranked, order, order.size)
  }

  if have_same_picks(caps, ranked, order) {
    walk_is_complete(caps, ranked)
    walk_is_complete(caps, order)
    prove every category: List<Text> {
      count_in(plain_picks(caps, ranked), category) == count_in(plain_picks(caps, order), category)
    } by {
      part_counts_no_more(plain_picks(caps, ranked), plain_picks(caps, order), category)
      part_counts_no_more(plain_picks(caps, order), plain_picks(caps, ranked), category)
    }

    prove every pick in ranked {
      every other in ranked {
        is_rival(caps, ranked, other, pick) == is_rival(caps, order, other, pick)
          and (not is_rival(caps, ranked, other, pick) or precedes(order, pick, other))
      }
    } by {
      replacement_is_first_rival(caps, order, pick, other)
    }
  }
}

// If two orders have the same outcome, so does any that follows them wherever they agree.
pub proof fn orders_between_agree(
  caps: Caps,
  one: [Candidate],
  two: [Candidate],
  between: [Candidate],
) {
  require is_reordering(one, two), is_reordering(one, between), have_same_outcome(caps, one, two)
  require every a in one {
    every b in one {
      if precedes(one, a, b) and precedes(two, a, b) { precedes(between, a, b) }
    }
  }

  claim have_same_outcome(caps, one, between)

  compare_orders(caps, one, two)
  prove every pick in one {
    every other in one {
      if is_rival(caps, one, other, pick) { precedes(between, pick, other) }
    }
  } by {
    replacement_is_first_rival(caps, one, pick, other)
  }

  compare_orders(caps, one, between)
  prove every pick in one {
    replacement_of(caps, one, pick) == replacement_of(caps, between, pick)
  } by {
    if replacement_of(caps, one, pick) is some(first) {
      replacement_is_first_rival(caps, one, pick, first)
      replacement_is_first_rival(caps, between, pick, first)
    }

    if replacement_of(caps, between, pick) is some(found) {
      replacement_is_first_rival(caps, between, pick, found)
      replacement_is_first_rival(caps, one, pick, found)
      replacement_is_first_rival(caps, two, pick, found)
    }
  }
}
