// How two sets of picks under the same caps compare. None of this depends on how they were ranked,
// so it holds even if the caller's comparison is inconsistent.

part of rules

// If one list has more in a category than another, it has an extra candidate in there, each of
// whose categories from there inward it also has more of.
pub proof fn exchange(more: [Candidate], fewer: [Candidate], category: [Text]) {
  require has_no_repeats(more), count_in(fewer, category) < count_in(more, category)
  decreases fewer.size

  claim any extra in more { is_extra(extra, more, fewer, category) }

  if fewer.last() is some(last) {
    rest = fewer[..fewer.size - 1]
    if is_in(last, category) {
      // Pair it off with the most similar candidate in the other list.
      partner = if more.has(last) { last } else { closest(more, last.path, last.path.size) }
      counts_shrink(more, partner)
      exchange(without(more, partner), rest, category)
      prove every extra in without(more, partner) {
        if is_extra(extra, without(more, partner), rest, category) {
          is_extra(extra, more, fewer, category)
        }
      } by {
        prove every depth in category.size..=extra.path.size {
          if is_in(last, extra.path[..depth]) { is_in(partner, extra.path[..depth]) }
        }
      }
    } else {
      exchange(more, rest, category)
    }
  }
}

// The candidate that `exchange` finds.
pub spec fn extra_of(more: [Candidate], fewer: [Candidate], category: [Text]) -> Candidate {
  opaque

  require has_no_repeats(more), count_in(fewer, category) < count_in(more, category)

  claim more.has(result) and not fewer.has(result) and is_in(result, category)
  claim every inner: List<Text> {
    if is_in(result, inner) and inner.size >= category.size {
      count_in(fewer, inner) < count_in(more, inner)
    }
  }

  proof exchange(more, fewer, category)

  more.first_where(extra => is_extra(extra, more, fewer, category)) else never
}

pub proof fn part_counts_no_more(part: [Candidate], whole: [Candidate], category: [Text]) {
  require has_no_repeats(part)
  require every candidate in part { whole.has(candidate) or not is_in(candidate, category) }

  claim count_in(part, category) <= count_in(whole, category)

  if count_in(whole, category) < count_in(part, category) { exchange(part, whole, category) }
}

pub spec fn is_extra(
  extra: Candidate,
  more: [Candidate],
  fewer: [Candidate],
  category: [Text],
) -> Bool {
  is_in(extra, category)
    and not fewer.has(extra)
    and every depth in category.size..=extra.path.size {
      count_in(fewer, extra.path[..depth]) < count_in(more, extra.path[..depth])
    }
}

// A candidate that's in as many of a path's categories as any is, down to this depth.
spec fn closest(candidates: [Candidate], path: [Text], depth: Int) -> Candidate {
  require candidates.size > 0, 0 <= depth <= path.size

  claim candidates.has(result)
  claim every shared in 0..=depth {
    every other in candidates {
      if is_in(other, path[..shared]) { is_in(result, path[..shared]) }
    }
  }

  if depth == 0 { return candidates[0] }
  candidates.first_where(each => is_in(each, path[..depth]))
    else closest(candidates, path, depth - 1)
}

// The picks in `after` count as those in `before` do, less one that's gone.
pub spec fn is_one_short(before: [Candidate], after: [Candidate], gone: Candidate) -> Bool {
  every category: List<Text> {
    count_in(after, category) == count_in(before, category) - Int(is_in(gone, category))
  }
}

pub proof fn counts_grow(picks: [Candidate], added: Candidate) {
  claim every category: List<Text> {
    count_in(picks + [added], category) == count_in(picks, category) + Int(is_in(added, category))
  }
}

pub proof fn counts_shrink(picks: [Candidate], gone: Candidate) {
  require has_no_repeats(picks)

  claim has_no_repeats(without(picks, gone))
  claim if picks.has(gone) {
    is_one_short(picks, without(picks, gone), gone)
  } else {
    without(picks, gone) == picks
  }

  if picks.last() is some(last) {
    rest = picks[..picks.size - 1]
    counts_shrink(rest, gone)
    prove not rest.has(last) and picks == rest + [last]
    counts_grow(rest, last)
  }
}

// A walk leaves out only what no longer fits when it ends, and picks nothing twice.
pub proof fn walk_is_complete(caps: Caps, ranked: [Candidate]) {
  claim is_complete(caps, plain_picks(caps, ranked), ranked)
  claim if has_no_repeats(ranked) { has_no_repeats(plain_picks(caps, ranked)) }

  if ranked.last() is some(last) {
    rest = ranked[..ranked.size - 1]
    walk_is_complete(caps, rest)
  }
}

// If new picks leave no room for any old pick that they lack, they're at least as many, and they
// shut out whatever the old ones did.
pub proof fn no_room_is_freed(caps: Caps, before: [Candidate], after: [Candidate]) {
  require has_no_repeats(before), is_complete(caps, after, before)
  require every category: List<Text> { is_within_cap(caps, before, category) }

  claim before.size <= after.size
  claim every path: List<Text> {
    if is_blocked(caps, before, path) { is_blocked(caps, after, path) }
  }

  category_is_refilled(caps, before, after, [])
  prove count_in(before, []) == before.size and count_in(after, []) == after.size

  // A category that was full is full again, or else one around it is.
  prove every path: List<Text> {
    every depth in 0..=path.size {
      if is_full(caps, before, path[..depth]) { is_blocked(caps, after, path) }
    }
  } by {
    // This is the same argument as for the whole shortlist.
    category_is_refilled(caps, before, after, path[..depth])
  }
}

proof fn category_is_refilled(
  caps: Caps,
  before: [Candidate],
  after: [Candidate],
  category: [Text],
) {
  require has_no_repeats(before), is_complete(caps, after, before)
  require every each: List<Text> { is_within_cap(caps, before, each) }

  claim count_in(before, category) <= count_in(after, category)
    or any depth in 0..category.size { is_full(caps, after, category[..depth]) }

  // Otherwise an old pick has room from this category inward, so an outer one must keep it out.
  if count_in(after, category) < count_in(before, category) { exchange(before, after, category) }
}
