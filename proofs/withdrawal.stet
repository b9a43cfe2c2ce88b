// What happens to the plain walk when one candidate withdraws.

part of rules

// When a candidate withdraws, its replacement is picked, and nothing else changes.
pub proof fn withdrawal(caps: Caps, ranked: [Candidate], gone: Candidate) {
  require has_no_repeats(ranked)

  spec before = plain_picks(caps, ranked)
  spec after = plain_picks(caps, without(ranked, gone))

  claim every each: Candidate {
    after.has(each)
      == ((before.has(each) and each != gone) or replacement_of(caps, ranked, gone) == each)
  }

  claim if not before.has(gone) { after == before }

  claim if replacement_of(caps, ranked, gone) is some(added) {
    is_swap(caps, before, after, gone, added)
  } else {
    not before.has(gone) or is_one_short(before, after, gone)
  }

  if ranked.last() is some(last) {
    rest = ranked[..ranked.size - 1]
    picks = plain_picks(caps, rest)
    others = plain_picks(caps, without(rest, gone))
    withdrawal(caps, rest, gone)
    prove not rest.has(last)
    without_last(caps, ranked, gone)
    counts_grow(picks, last)
    counts_grow(others, last)
    if last == gone {
      prove after == picks  // Nobody comes after it to take its place.
    } else if not picks.has(gone) {
      prove after == before  // It never had a place.
    } else if replacement_of(caps, rest, gone) is some(added) {
      swap_changes_nothing(caps, picks, others, gone, added, last)
      if fits(caps, picks, last) { swap_lasts(caps, picks, others, gone, added, last) }
    } else {
      prove every category: List<Text> { is_within_cap(caps, picks, category) } by {
        caps_hold(caps, rest, category)
      }

      one_short_makes_room(caps, picks, others, gone, last)
      if can_replace(caps, picks, last, gone) { swap_begins(caps, picks, others, gone, last) }
    }
  }
}

// The picks in `after` count as those in `before` do, less one that's gone.
pub spec fn is_one_short(before: [Candidate], after: [Candidate], gone: Candidate) -> Bool {
  every category: List<Text> {
    count_in(after, category) == count_in(before, category) - Int(is_in(gone, category))
  }
}

// One pick has been exchanged for another, within a category that's full.
pub spec fn is_swap(
  caps: Caps,
  before: [Candidate],
  after: [Candidate],
  gone: Candidate,
  added: Candidate,
) -> Bool {
  (every category: List<Text> {
    count_in(after, category)
      == count_in(before, category) - Int(is_in(gone, category)) + Int(is_in(added, category))
  })
    and any depth in 0..=added.path.size {
      is_in(gone, added.path[..depth]) and is_full(caps, before, added.path[..depth])
    }
}

proof fn without_last(caps: Caps, ranked: [Candidate], gone: Candidate) {
  require ranked.size > 0

  spec last = ranked[ranked.size - 1]
  spec others = plain_picks(caps, without(ranked[..ranked.size - 1], gone))

  claim plain_picks(caps, without(ranked, gone))
    == if last != gone and fits(caps, others, last) { others + [last] } else { others }
}

pub proof fn counts_grow(picks: [Candidate], added: Candidate) {
  claim every category: List<Text> {
    count_in(picks + [added], category) == count_in(picks, category) + Int(is_in(added, category))
  }
}

pub proof fn full_category_blocks(
  caps: Caps,
  picks: [Candidate],
  candidate: Candidate,
  category: [Text],
) {
  claim if is_in(candidate, category) and is_full(caps, picks, category) {
    not fits(caps, picks, candidate)
  }
}

pub proof fn one_short_makes_room(
  caps: Caps,
  before: [Candidate],
  after: [Candidate],
  gone: Candidate,
  next: Candidate,
) {
  require is_one_short(before, after, gone)
  require every category: List<Text> { is_within_cap(caps, before, category) }

  claim fits(caps, after, next)
    == (fits(caps, before, next) or can_replace(caps, before, next, gone))
}

proof fn swap_begins(
  caps: Caps,
  before: [Candidate],
  after: [Candidate],
  gone: Candidate,
  added: Candidate,
) {
  require is_one_short(before, after, gone), can_replace(caps, before, added, gone)

  claim is_swap(caps, before, after + [added], gone, added)
}

proof fn swap_lasts(
  caps: Caps,
  before: [Candidate],
  after: [Candidate],
  gone: Candidate,
  added: Candidate,
  next: Candidate,
) {
  require is_swap(caps, before, after, gone, added)

  claim is_swap(caps, before + [next], after + [next], gone, added)
}

// This is where the nesting matters. Only categories inside the full one have changed their counts,
// and whatever is in those is kept out either way.
pub proof fn swap_changes_nothing(
  caps: Caps,
  before: [Candidate],
  after: [Candidate],
  gone: Candidate,
  added: Candidate,
  next: Candidate,
) {
  require is_swap(caps, before, after, gone, added)

  claim fits(caps, after, next) == fits(caps, before, next)

  prove every depth in 0..=added.path.size {
    if is_in(gone, added.path[..depth]) and is_full(caps, before, added.path[..depth]) {
      fits(caps, after, next) == fits(caps, before, next)
    }
  } by {
    full = added.path[..depth]
    if is_in(next, full) {
      // It's kept out both before and after.
      full_category_blocks(caps, before, next, full)
      full_category_blocks(caps, after, next, full)  // The swap has kept it full.
    } else {
      prove every inner in 0..=next.path.size {
        is_full(caps, after, next.path[..inner]) == is_full(caps, before, next.path[..inner])
      } by {
        categories_nest(gone, added, next, full, next.path[..inner])
        categories_nest(added, gone, next, full, next.path[..inner])
      }
    }
  }
}

// If a category reaches outside another and has one of its members, it has all of them.
pub proof fn categories_nest(
  a: Candidate,
  b: Candidate,
  outsider: Candidate,
  inner: [Text],
  outer: [Text],
) {
  require is_in(a, inner), is_in(b, inner), not is_in(outsider, inner), is_in(outsider, outer)

  claim if is_in(a, outer) { is_in(b, outer) }
}

pub proof fn replacement_step(caps: Caps, done: [Candidate], next: Candidate, pick: Candidate) {
  spec picks = plain_picks(caps, done)

  claim replacement_of(caps, done + [next], pick)
    == if replacement_of(caps, done, pick) is none
        and picks.has(pick)
        and can_replace(caps, picks, next, pick) {
          some(next)
        } else {
          replacement_of(caps, done, pick)
        }
}

// A candidate can replace just the picks in its innermost full category.
pub proof fn innermost_decides(
  caps: Caps,
  picks: [Candidate],
  candidate: Candidate,
  depth: Int,
  pick: Candidate,
) {
  require 0 <= depth <= candidate.path.size, is_full(caps, picks, candidate.path[..depth])
  require every inner in depth + 1..=candidate.path.size {
    not is_full(caps, picks, candidate.path[..inner])
  }

  claim can_replace(caps, picks, candidate, pick) == is_in(pick, candidate.path[..depth])
}

pub proof fn stays_sealed(caps: Caps, ranked: [Candidate], size: Int, category: [Text]) {
  require 0 <= size <= ranked.size, is_sealed(caps, ranked[..size], category)

  claim is_sealed(caps, ranked, category)

  if size < ranked.size {
    rest = ranked[..ranked.size - 1]
    last = ranked[ranked.size - 1]
    stays_sealed(caps, rest, size, category)
    full_category_blocks(caps, plain_picks(caps, rest), last, category)
  }
}

pub proof fn replacement_is_new(caps: Caps, ranked: [Candidate], pick: Candidate) {
  require has_no_repeats(ranked)

  claim if replacement_of(caps, ranked, pick) is some(found) {
    not plain_picks(caps, ranked).has(found)
  }

  if ranked.last() is some(last) { replacement_is_new(caps, ranked[..ranked.size - 1], pick) }
}
