// What a Pool keeps true, with any comparison. If that's consistent, the pool can also be compared
// with a ranking of all the items, even those still to come.

part of pool

// What holds between offers, when there are only a few candidates for each pick so far.
spec fn Pool.is_ready(
  self,
  offered: Size,
  path_of: fn(Size) -> List<Text>,
  caps: Caps,
  reserves: Reserves,
) -> Bool {
  has_room(caps, reserves)
    and @candidates.size <= pool_bound(@walk.picks.size, reserves)
    and @is_sound(caps)
    and @holds_items(offered, path_of)
    and @accounts_for(offered, path_of, caps)
}

// No item is held twice, and the latest walk's picks are all still held.
spec fn Pool.is_sound(self, caps: Caps) -> Bool {
  @walk.is_sound(caps)
    and has_no_repeats(@candidates)
    and has_no_repeats(@walk.picks)
    and every pick in @walk.picks { @candidates.has(pick) }
}

// The candidates, and all that the walk names, are items that have been offered.
spec fn Pool.holds_items(self, offered: Size, path_of: fn(Size) -> List<Text>) -> Bool {
  @walk.is_in_range(offered) and every candidate in @candidates {
    candidate.index < offered and candidate.path == path_of(candidate.index)
  }
}

// Each item so far is still held, or is in a category that's full.
spec fn Pool.accounts_for(
  self,
  offered: Size,
  path_of: fn(Size) -> List<Text>,
  caps: Caps,
) -> Bool {
  every index in 0..offered {
    @candidates.any(candidate => candidate.index == index)
      or is_blocked(caps, @walk.picks, path_of(index))
  }
}

// The pool has every item so far that will be needed in the end, and won't turn one away later.
spec fn Pool.misses_nothing(
  self,
  offered: Size,
  ranking: [Candidate],
  is_ahead: fn(Size, Size) -> Bool,
  caps: Caps,
  reserves: Reserves,
) -> Bool {
  is_drawn_from(@candidates, ranking)
    and @turns_away_safely(ranking, is_ahead, caps, reserves)
    and every candidate in ranking {
      candidate.index >= offered
        or @candidates.has(candidate)
        or not has_a_place(caps, reserves, ranking, candidate)
    }
}

spec fn Pool.turns_away_safely(
  self,
  ranking: [Candidate],
  is_ahead: fn(Size, Size) -> Bool,
  caps: Caps,
  reserves: Reserves,
) -> Bool {
  every category, runner_up in @walk.runners_up {
    every candidate in ranking {
      if reserve_rules.has_no_reserve_inside(reserves, candidate, category)
          and is_ahead(runner_up.index, candidate.index) {
        not has_a_place(caps, reserves, ranking, candidate)
      }
    }
  }
}

// A trim brings in nobody new. The proof that no comparison panics rests on this, so it's kept
// apart from the larger claims.
spec fn Pool.holds_only(self, before: [Candidate]) -> Bool {
  @walk.names_only(before)
    and every candidate in @candidates + @walk.picks { before.has(candidate) }
}

// With any comparison, a trim of a sound pool leaves few candidates, and frees no room.
spec fn Pool.is_sound_trim_of(self, before: Pool, caps: Caps, reserves: Reserves) -> Bool {
  @is_sound(caps)
    and @candidates.size <= 2 * @walk.picks.size + reserves.places.size
    and before.walk.picks.size <= @walk.picks.size
    and is_complete(caps, @walk.picks, before.candidates)
    and every path: List<Text> {
      if is_blocked(caps, before.walk.picks, path) { is_blocked(caps, @walk.picks, path) }
    }
}

// The pool has kept each of these candidates that will be needed in the end. And if no other item
// will be, its walk is the final one.
spec fn Pool.is_safe_trim_of(
  self,
  before: [Candidate],
  ranking: [Candidate],
  is_ahead: fn(Size, Size) -> Bool,
  caps: Caps,
  reserves: Reserves,
) -> Bool {
  if not has_room(caps, reserves) { return true }
  if not is_sorted_by(ranking, is_ahead) or not is_drawn_from(before, ranking) { return true }
  @turns_away_safely(ranking, is_ahead, caps, reserves)
    and (every candidate in before {
      @candidates.has(candidate) or not has_a_place(caps, reserves, ranking, candidate)
    })
    and (not has_all_needed(before, ranking, caps, reserves)
      or @walk.agrees_with(ranking, caps, reserves))
}

// The ranking has the item at this index, under its own path.
spec fn has_paths(ranking: [Candidate], index: Size, path_of: fn(Size) -> List<Text>) -> Bool {
  (any candidate in ranking { candidate.index == index })
    and every candidate in ranking { candidate.path == path_of(candidate.index) }
}

spec fn is_drawn_from(candidates: [Candidate], ranking: [Candidate]) -> Bool {
  has_no_repeats(candidates) and every candidate in candidates { ranking.has(candidate) }
}

spec fn has_all_needed(
  candidates: [Candidate],
  ranking: [Candidate],
  caps: Caps,
  reserves: Reserves,
) -> Bool {
  every candidate in ranking {
    candidates.has(candidate) or not has_a_place(caps, reserves, ranking, candidate)
  }
}

proof fn trim_loses_no_item(
  before: Pool,
  after: Pool,
  offered: Size,
  path_of: fn(Size) -> List<Text>,
  caps: Caps,
) {
  require before.holds_items(offered, path_of), before.accounts_for(offered, path_of, caps)
  require after.is_sound(caps), is_complete(caps, after.walk.picks, before.candidates)
  require every path: List<Text> {
    if is_blocked(caps, before.walk.picks, path) { is_blocked(caps, after.walk.picks, path) }
  }

  claim after.accounts_for(offered, path_of, caps)
}

proof fn few_are_kept(kept: [Candidate], walk: Walk, spares: [Size]) {
  require has_no_repeats(kept)
  require every candidate in kept {
    walk.waiting.has(candidate.index)
      or walk.picks.any(pick => pick.index == candidate.index)
      or spares.has(candidate.index)
  }

  claim kept.size <= walk.picks.size + walk.waiting.size + spares.size

  pigeonhole(kept, each => each.index, walk.picks.map(pick => pick.index) + walk.waiting + spares)
}

proof fn all_needed_are_kept(
  kept: [Candidate],
  walk: Walk,
  ranked: [Candidate],
  caps: Caps,
  reserves: Reserves,
) {
  require walk.agrees_with(ranked, caps, reserves), walk.knows_waiting()
  require every candidate in ranked {
    if walk.picks.has(candidate) or walk.waiting.has(candidate.index) { kept.has(candidate) }
  }

  claim has_all_needed(kept, ranked, caps, reserves)
}

// `ranked` is what the sort made of the candidates in `before`.
proof fn trim_is_safe(
  pool: Pool,
  before: [Candidate],
  ranked: [Candidate],
  ranking: [Candidate],
  is_ahead: fn(Size, Size) -> Bool,
  caps: Caps,
  reserves: Reserves,
) {
  require has_room(caps, reserves), is_sorted_by(ranking, is_ahead), is_drawn_from(ranked, ranking)
  require every candidate in before { ranked.has(candidate) }
  require ranked.sorted((a, b) => is_ahead(a.index, b.index))
  require pool.walk.agrees_with(ranked, caps, reserves), pool.walk.knows_runners_up(ranked, caps)
  require has_all_needed(pool.candidates, ranked, caps, reserves)

  claim pool.is_safe_trim_of(before, ranking, is_ahead, caps, reserves)

  is_part_of(ranked, ranking, is_ahead)
  runners_up_are_safe(pool, ranked, ranking, is_ahead, caps, reserves)
  prove every candidate in ranked {
    if has_a_place(caps, reserves, ranking, candidate) {
      has_a_place(caps, reserves, ranked, candidate)
    }
  } by {
    reserve_rules.keeps_its_place(caps, reserves, ranking, ranked, candidate)
  }

  if has_all_needed(before, ranking, caps, reserves) {
    walk_agrees(pool.walk, ranked, ranking, caps, reserves)
  }
}

proof fn can_be_sorted(
  candidates: [Candidate],
  ranking: [Candidate],
  is_ahead: fn(Size, Size) -> Bool,
) {
  require is_sorted_by(ranking, is_ahead), is_drawn_from(candidates, ranking)

  claim is_strict_weak_order(candidates, (a, b) => is_ahead(a.index, b.index))
}

proof fn is_part_of(part: [Candidate], ranking: [Candidate], is_ahead: fn(Size, Size) -> Bool) {
  require is_sorted_by(ranking, is_ahead), is_sorted_by(part, is_ahead)
  require every candidate in part { ranking.has(candidate) }

  claim identical(only(ranking, part), part) and has_no_repeats(ranking)

  prove is_sorted_by(only(ranking, part), is_ahead)

  same_members_sorted(only(ranking, part), part, (a, b) => is_ahead(a.index, b.index))
}

proof fn runners_up_are_safe(
  pool: Pool,
  ranked: [Candidate],
  ranking: [Candidate],
  is_ahead: fn(Size, Size) -> Bool,
  caps: Caps,
  reserves: Reserves,
) {
  require has_room(caps, reserves), is_sorted_by(ranking, is_ahead), has_no_repeats(ranking)
  require identical(only(ranking, ranked), ranked)
  require pool.walk.knows_runners_up(ranked, caps),
    pool.walk.picks == reserve_rules.picks_of(caps, reserves, ranked)

  claim pool.turns_away_safely(ranking, is_ahead, caps, reserves)

  prove every category, runner_up in pool.walk.runners_up {
    every candidate in ranking {
      if reserve_rules.has_no_reserve_inside(reserves, candidate, category)
          and is_ahead(runner_up.index, candidate.index) {
        not has_a_place(caps, reserves, ranking, candidate)
      }
    }
  } by {
    ahead = ranked[runner_up.rank]
    prove ranking.has(ahead) and reserve_rules.precedes(ranking, ahead, candidate)
    reserve_rules.is_outdone(caps, reserves, ranking, ranked, ahead, candidate, category)
  }
}

proof fn walk_agrees(
  walk: Walk,
  ranked: [Candidate],
  ranking: [Candidate],
  caps: Caps,
  reserves: Reserves,
) {
  require has_room(caps, reserves),
    identical(only(ranking, ranked), ranked),
    has_no_repeats(ranking),
    has_all_needed(ranked, ranking, caps, reserves)
  require walk.agrees_with(ranked, caps, reserves), rules.follows_order(walk.waiting, ranking)

  claim walk.agrees_with(ranking, caps, reserves)

  if ranking.size > 0 {
    reserve_rules.places_are_enough(caps, reserves, ranking, ranked, ranking[0])
  }

  prove every candidate in ranked { ranking.has(candidate) }
  prove every candidate in ranking {
    walk.replacements.get(candidate.index)
      == rules.index_of(replacement_of(caps, reserves, ranking, candidate))
  } by {
    reserve_rules.places_are_enough(caps, reserves, ranking, ranked, candidate)
  }
}
