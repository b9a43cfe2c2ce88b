// Why the limit that kept a candidate out can be read from the finished shortlist.

part of rules

pub proof fn full_category_blocks(
  caps: Caps,
  picks: [Candidate],
  candidate: Candidate,
  category: [Text],
) {
  claim if is_in(candidate, category) and is_full(caps, picks, category) {
    not fits(caps, picks, candidate)
  }
}

// Nothing is picked from a category once it, or one around it, is full.
proof fn full_is_final(caps: Caps, ranked: [Candidate], rank: Int, full: [Text], inner: [Text]) {
  require 0 <= rank <= ranked.size, full.is_prefix_of(inner)
  require is_full(caps, plain_picks(caps, ranked[..rank]), full)

  claim is_full(caps, plain_picks(caps, ranked), full)
  claim indexes_in(plain_picks(caps, ranked), inner)
    == indexes_in(plain_picks(caps, ranked[..rank]), inner)

  if rank < ranked.size {
    rest = ranked[..ranked.size - 1]
    last = ranked[ranked.size - 1]
    prove identical(rest[..rank], ranked[..rank])
    full_is_final(caps, rest, rank, full, inner)
    full_category_blocks(caps, plain_picks(caps, rest), last, full)
    prove if is_in(last, inner) { is_in(last, full) }
  }
}

proof fn fitting_is_picked(caps: Caps, ranked: [Candidate], rank: Int) {
  require 0 <= rank < ranked.size, fits(caps, plain_picks(caps, ranked[..rank]), ranked[rank])

  claim plain_picks(caps, ranked).has(ranked[rank])

  if rank < ranked.size - 1 { fitting_is_picked(caps, ranked[..ranked.size - 1], rank) }
}

// A candidate that's left out is in a full category, and the innermost of those has had the same
// picks since the candidate was passed over.
pub proof fn innermost_was_full(caps: Caps, ranked: [Candidate], rank: Int, depth: Int) {
  require 0 <= rank < ranked.size, 0 <= depth <= ranked[rank].path.size

  spec picks = plain_picks(caps, ranked)
  spec path = ranked[rank].path

  require not picks.has(ranked[rank])
  require every inner in depth + 1..=path.size { not is_full(caps, picks, path[..inner]) }

  claim not fits(caps, picks, ranked[rank])
  claim indexes_in(picks, path[..depth])
    == indexes_in(plain_picks(caps, ranked[..rank]), path[..depth])

  earlier = plain_picks(caps, ranked[..rank])
  if fits(caps, earlier, ranked[rank]) { fitting_is_picked(caps, ranked, rank) }
  prove every outer in 0..=path.size {
    if is_full(caps, earlier, path[..outer]) {
      is_full(caps, picks, path[..outer])
        and indexes_in(picks, path[..depth]) == indexes_in(earlier, path[..depth])
    }
  } by {
    full_is_final(caps, ranked, rank, path[..outer], path[..outer])
    full_is_final(caps, ranked, rank, path[..outer], path[..depth])
  }
}
