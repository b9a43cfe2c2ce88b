// What a Pool keeps true, with any comparison. If that's consistent, the pool can also be compared
// with a ranking of all the items, even those still to come.

part of pool

// What holds between offers, when there are at most three candidates for each pick so far.
spec fn Pool.is_ready(self, offered: Size, path_of: fn(Size) -> List<Text>, caps: Caps) -> Bool {
  @candidates.size <= 3 * @walk.picks.size
    and @is_sound(caps)
    and @holds_items(offered, path_of)
    and @accounts_for(offered, path_of, caps)
}

// No item is held twice, and the latest walk's picks are all still held.
spec fn Pool.is_sound(self, caps: Caps) -> Bool {
  @walk.is_sound(caps)
    and has_no_repeats(@candidates)
    and has_no_repeats(@walk.picks)
    and every pick in @walk.picks { @candidates.has(pick) }
}

// The candidates, and all that the walk names, are items that have been offered.
spec fn Pool.holds_items(self, offered: Size, path_of: fn(Size) -> List<Text>) -> Bool {
  @walk.is_in_range(offered) and every candidate in @candidates {
    candidate.index < offered and candidate.path == path_of(candidate.index)
  }
}

// Each item so far is still held, or is in a category that's full.
spec fn Pool.accounts_for(
  self,
  offered: Size,
  path_of: fn(Size) -> List<Text>,
  caps: Caps,
) -> Bool {
  every index in 0..offered {
    @candidates.any(candidate => candidate.index == index)
      or is_blocked(caps, @walk.picks, path_of(index))
  }
}

// The pool has every item so far that will be needed in the end, and won't turn one away later.
spec fn Pool.misses_nothing(
  self,
  offered: Size,
  ranking: [Candidate],
  is_ahead: fn(Size, Size) -> Bool,
  caps: Caps,
) -> Bool {
  is_drawn_from(@candidates, ranking)
    and @turns_away_safely(ranking, is_ahead, caps)
    and every candidate in ranking {
      candidate.index >= offered
        or @candidates.has(candidate)
        or not is_needed(caps, ranking, candidate)
    }
}

spec fn Pool.turns_away_safely(
  self,
  ranking: [Candidate],
  is_ahead: fn(Size, Size) -> Bool,
  caps: Caps,
) -> Bool {
  every category, runner_up in @walk.runners_up {
    every candidate in ranking {
      if is_in(candidate, category) and is_ahead(runner_up.index, candidate.index) {
        not is_needed(caps, ranking, candidate)
      }
    }
  }
}

// The pool has kept each of these candidates that will be needed in the end. And if no other item
// will be, its walk is the final one.
spec fn Pool.is_safe_trim_of(
  self,
  before: [Candidate],
  ranking: [Candidate],
  is_ahead: fn(Size, Size) -> Bool,
  caps: Caps,
) -> Bool {
  if not is_sorted_by(ranking, is_ahead) or not is_drawn_from(before, ranking) { return true }
  @turns_away_safely(ranking, is_ahead, caps)
    and (every candidate in before {
      @candidates.has(candidate) or not is_needed(caps, ranking, candidate)
    })
    and (not has_all_needed(before, ranking, caps) or @walk.agrees_with(ranking, caps))
}

// The ranking has the item at this index, under its own path.
spec fn has_paths(ranking: [Candidate], index: Size, path_of: fn(Size) -> List<Text>) -> Bool {
  (any candidate in ranking { candidate.index == index })
    and every candidate in ranking { candidate.path == path_of(candidate.index) }
}

spec fn is_drawn_from(candidates: [Candidate], ranking: [Candidate]) -> Bool {
  has_no_repeats(candidates) and every candidate in candidates { ranking.has(candidate) }
}

spec fn has_all_needed(candidates: [Candidate], ranking: [Candidate], caps: Caps) -> Bool {
  every candidate in ranking {
    candidates.has(candidate) or not is_needed(caps, ranking, candidate)
  }
}

proof fn trim_loses_no_item(
  before: Pool,
  after: Pool,
  offered: Size,
  path_of: fn(Size) -> List<Text>,
  caps: Caps,
) {
  require before.holds_items(offered, path_of), before.accounts_for(offered, path_of, caps)
  require after.is_sound(caps), is_complete(caps, after.walk.picks, before.candidates)
  require every path: List<Text> {
    if is_blocked(caps, before.walk.picks, path) { is_blocked(caps, after.walk.picks, path) }
  }

  claim after.accounts_for(offered, path_of, caps)
}

proof fn few_are_kept(kept: [Candidate], walk: Walk) {
  require has_no_repeats(kept)
  require every candidate in kept {
    walk.waiting.has(candidate.index) or walk.picks.any(pick => pick.index == candidate.index)
  }

  claim kept.size <= walk.picks.size + walk.waiting.size

  pigeonhole(kept, each => each.index, walk.picks.map(pick => pick.index) + walk.waiting)
}

// `ranked` is what the sort made of the candidates in `before`.
proof fn trim_is_safe(
  pool: Pool,
  before: [Candidate],
  ranked: [Candidate],
  ranking: [Candidate],
  is_ahead: fn(Size, Size) -> Bool,
  caps: Caps,
) {
  require is_sorted_by(ranking, is_ahead), is_drawn_from(ranked, ranking)
  require every candidate in before { ranked.has(candidate) }
  require ranked.sorted((a, b) => is_ahead(a.index, b.index))
  require pool.walk.agrees_with(ranked, caps), pool.walk.knows_runners_up(ranked, caps)
  require has_all_needed(pool.candidates, ranked, caps)

  claim pool.is_safe_trim_of(before, ranking, is_ahead, caps)

  is_part_of(ranked, ranking, is_ahead)
  runners_up_are_safe(pool, ranked, ranking, is_ahead, caps)
  prove every candidate in ranked {
    if is_needed(caps, ranking, candidate) { is_needed(caps, ranked, candidate) }
  } by {
    rules.stays_needed(caps, ranking, ranked, candidate)
  }

  if has_all_needed(before, ranking, caps) { walk_agrees(pool.walk, ranked, ranking, caps) }
}

proof fn can_be_sorted(
  candidates: [Candidate],
  ranking: [Candidate],
  is_ahead: fn(Size, Size) -> Bool,
) {
  require is_sorted_by(ranking, is_ahead), is_drawn_from(candidates, ranking)

  claim is_strict_weak_order(candidates, (a, b) => is_ahead(a.index, b.index))
}

proof fn is_part_of(part: [Candidate], ranking: [Candidate], is_ahead: fn(Size, Size) -> Bool) {
  require is_sorted_by(ranking, is_ahead), is_sorted_by(part, is_ahead)
  require every candidate in part { ranking.has(candidate) }

  claim identical(only(ranking, part), part) and has_no_repeats(ranking)

  prove is_sorted_by(only(ranking, part), is_ahead)

  same_members_sorted(only(ranking, part), part, (a, b) => is_ahead(a.index, b.index))
}

proof fn runners_up_are_safe(
  pool: Pool,
  ranked: [Candidate],
  ranking: [Candidate],
  is_ahead: fn(Size, Size) -> Bool,
  caps: Caps,
) {
  require is_sorted_by(ranking, is_ahead),
    is_sorted_by(ranked, is_ahead),
    is_drawn_from(ranked, ranking)
  require pool.walk.knows_runners_up(ranked, caps)

  claim pool.turns_away_safely(ranking, is_ahead, caps)

  prove every category, runner_up in pool.walk.runners_up {
    every at in 0..ranked.size {
      every candidate in ranking {
        if ranked[at].index == runner_up.index
            and rules.is_sealed(caps, ranked[..at + 1], category)
            and is_in(candidate, category)
            and is_ahead(runner_up.index, candidate.index) {
          not is_needed(caps, ranking, candidate)
        }
      }
    }
  } by {
    behind_a_seal(ranked[..at + 1], candidate, category, ranking, is_ahead, caps)
  }
}

proof fn behind_a_seal(
  ahead: [Candidate],
  next: Candidate,
  category: [Text],
  ranking: [Candidate],
  is_ahead: fn(Size, Size) -> Bool,
  caps: Caps,
) {
  require is_sorted_by(ranking, is_ahead), is_sorted_by(ahead, is_ahead)
  require ranking.has(next), every candidate in ahead { ranking.has(candidate) }
  require ahead.size > 0, is_ahead(ahead[ahead.size - 1].index, next.index)
  require rules.is_sealed(caps, ahead, category), is_in(next, category)

  claim not is_needed(caps, ranking, next)

  is_part_of(ahead + [next], ranking, is_ahead)
  rules.sealed_shuts_out(caps, ahead, next, category)
  if is_needed(caps, ranking, next) { rules.stays_needed(caps, ranking, ahead + [next], next) }
}

proof fn walk_agrees(walk: Walk, ranked: [Candidate], ranking: [Candidate], caps: Caps) {
  require identical(only(ranking, ranked), ranked),
    has_no_repeats(ranking),
    has_all_needed(ranked, ranking, caps)
  require walk.agrees_with(ranked, caps), rules.follows_order(walk.waiting, ranking)

  claim walk.agrees_with(ranking, caps)

  if ranking.size > 0 { rules.needed_are_enough(caps, ranking, ranked, ranking[0]) }
  prove every candidate in ranked { ranking.has(candidate) }
  prove every candidate in ranking {
    walk.replacements.get(candidate.index)
      == rules.index_of(replacement_of(caps, ranking, candidate))
  } by {
    rules.needed_are_enough(caps, ranking, ranked, candidate)
  }
}
