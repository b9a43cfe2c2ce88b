// Why the runners-up lead to the replacements that the rules give.

part of walk

spec fn marks(is_picked: [Bool], ranked: [Candidate], picks: [Candidate]) -> Bool {
  is_picked.size == ranked.size
    and every rank, candidate in ranked { is_picked[rank] == picks.has(candidate) }
}

// The picks are some of the candidates, and `is_picked` says which.
spec fn Walk.has_marked(self, is_picked: [Bool], ranked: [Candidate]) -> Bool {
  @knows_members()
    and is_picked.size == ranked.size
    and (every pick in @picks { ranked.has(pick) })
    and (not has_no_repeats(ranked) or marks(is_picked, ranked, @picks))
}

// What `enter` has done to the categories on a path, up to this depth.
spec fn has_entered(
  before: Map<List<Text>, RunnerUp>,
  after: Map<List<Text>, RunnerUp>,
  entrant: RunnerUp,
  path: [Text],
  full: Int,
  depth: Int,
  reserves: Reserves,
) -> Bool {
  every category: List<Text> {
    after.get(category)
      == if not before.has(category)
          and category.is_prefix_of(path)
          and full <= category.size < depth
          and (category.size == full or reserve_of(reserves, category) > 0) {
            some(entrant)
          } else {
            before.get(category)
          }
  }
}

// Each category that the candidate at this rank contends for has a runner-up that's no worse.
spec fn is_covered(
  runners_up: Map<List<Text>, RunnerUp>,
  ranked: [Candidate],
  rank: Int,
  picks: [Candidate],
  caps: Caps,
  reserves: Reserves,
) -> Bool {
  other = ranked.get(rank) else return true
  limit = limit_of(caps, picks, other)
  not is_full(caps, picks, limit) or every category: List<Text> {
    if is_contender(caps, picks, other, category)
        and (category.size == limit.size or reserve_of(reserves, category) > 0) {
      runners_up.get(category) is some(runner_up) and runner_up.rank <= rank
    }
  }
}

// These take a pick and not its path, since a proof's list of names has no limit on their sizes and
// a Map's key does. An importer's proof can't always infer that limit.

// None of a pick's categories has a runner-up, from this depth inward.
spec fn Walk.has_no_runner_up(self, pick: Candidate, from: Int) -> Bool {
  every depth in 0..=pick.path.size { depth < from or not @runners_up.has(pick.path[..depth]) }
}

spec fn Walk.is_best_from(self, pick: Candidate, from: Int, best: RunnerUp) -> Bool {
  every depth in 0..=pick.path.size {
    if depth >= from and @runners_up.get(pick.path[..depth]) is some(other) {
      best.rank <= other.rank
    }
  }
}

// None of a pick's tight categories has a runner-up in it, from this depth inward.
spec fn Walk.passes_no_needy_category(
  self,
  pick: Candidate,
  from: Int,
  reserves: Reserves,
) -> Bool {
  every depth in 0..=pick.path.size {
    if depth >= from and is_tight(reserves, @picks, pick.path[..depth]) {
      @has_no_runner_up(pick, depth)
    }
  }
}

// The search went outward to this depth, and found this runner-up to be the best.
spec fn Walk.stops_at(
  self,
  pick: Candidate,
  stop: Int,
  best: RunnerUp,
  reserves: Reserves,
) -> Bool {
  0 <= stop <= pick.path.size
    and (stop == 0 or is_tight(reserves, @picks, pick.path[..stop]))
    and @passes_no_needy_category(pick, stop + 1, reserves)
    and @is_best_from(pick, stop, best)
    and any depth in stop..=pick.path.size { @runners_up.get(pick.path[..depth]) == best }
}

spec fn Walk.chooses(self, pick: Candidate, best: RunnerUp, reserves: Reserves) -> Bool {
  any stop in 0..=pick.path.size { @stops_at(pick, stop, best, reserves) }
}

spec fn Walk.has_paired(
  self,
  pairs: [(Size, RunnerUp)],
  picks: [Candidate],
  reserves: Reserves,
) -> Bool {
  (every pair in pairs {
    any pick in picks { pick.index == pair.0 and @chooses(pick, pair.1, reserves) }
  })
    and every pick in picks {
      @has_no_runner_up(pick, 0) or pairs.any(pair => pair.0 == pick.index)
    }
}

spec fn Walk.records(self, pairs: [(Size, RunnerUp)]) -> Bool {
  (every pair in pairs { @replacements.has(pair.0) }) and every pick, replacement in @replacements {
    pairs.any(pair => pair.0 == pick and pair.1.index == replacement)
  }
}

// The picks are the right ones, and so are the runners-up.
spec fn Walk.is_ready_to_pair(self, ranked: [Candidate], caps: Caps, reserves: Reserves) -> Bool {
  is_contest(caps, reserves, ranked)
    and identical(@picks, picks_of(caps, reserves, ranked))
    and @knows_runners_up(ranked, caps)
    and every rank in 0..ranked.size {
      is_covered(@runners_up, ranked, rank, @picks, caps, reserves)
    }
}

// Each pair has a pick and its replacement, and no other candidate has one.
spec fn are_true_pairs(
  pairs: [(Size, RunnerUp)],
  ranked: [Candidate],
  caps: Caps,
  reserves: Reserves,
) -> Bool {
  (every pair in pairs {
    any pick in ranked {
      pick.index == pair.0
        and rules.index_of(replacement_of(caps, reserves, ranked, pick)) == pair.1.index
    }
  })
    and every pick in ranked {
      replacement_of(caps, reserves, ranked, pick) is none
        or pairs.any(pair => pair.0 == pick.index)
    }
}

proof fn pairs_are_true(
  walk: Walk,
  pairs: [(Size, RunnerUp)],
  ranked: [Candidate],
  caps: Caps,
  reserves: Reserves,
) {
  require walk.is_ready_to_pair(ranked, caps, reserves),
    walk.has_paired(pairs, walk.picks, reserves)

  claim are_true_pairs(pairs, ranked, caps, reserves)

  prove every pair in pairs {
    every pick in walk.picks {
      every stop in 0..=pick.path.size {
        if walk.stops_at(pick, stop, pair.1, reserves) {
          rules.index_of(replacement_of(caps, reserves, ranked, pick)) == pair.1.index
        }
      }
    }
  } by {
    prove every source in stop..=pick.path.size {
      if walk.runners_up.get(pick.path[..source]) == pair.1 {
        rules.index_of(replacement_of(caps, reserves, ranked, pick)) == pair.1.index
      }
    } by {
      choice_is_true(walk, pick, stop, source, pair.1, ranked, caps, reserves)
    }
  }

  prove every pick in ranked {
    replacement_of(caps, reserves, ranked, pick) is none
      or (walk.picks.has(pick) and not walk.has_no_runner_up(pick, 0))
  } by {
    if replacement_of(caps, reserves, ranked, pick) is some(rival) {
      rival_is_covered(walk, pick, rival, ranked, caps, reserves)
    }
  }
}

// The depth of the category in which a rival contends for a pick's place.
spec fn contested_depth(
  picks: [Candidate],
  pick: Candidate,
  rival: Candidate,
  caps: Caps,
  reserves: Reserves,
) -> Int {
  max(limit_of(caps, picks, rival).size, reserve_rules.kinship(reserves, picks, rival, pick))
}

proof fn rival_is_covered(
  walk: Walk,
  pick: Candidate,
  rival: Candidate,
  ranked: [Candidate],
  caps: Caps,
  reserves: Reserves,
) {
  require walk.is_ready_to_pair(ranked, caps, reserves)
  require ranked.has(rival), reserve_rules.is_rival(caps, walk.picks, rival, pick)

  spec depth = contested_depth(walk.picks, pick, rival, caps, reserves)

  claim 0 <= depth <= pick.path.size
    and walk.runners_up.get(pick.path[..depth]) is some(runner_up)
    and runner_up.rank <= reserve_rules.rank_of(ranked, rival)

  reserve_rules.picks_are_fair(caps, reserves, ranked)
}

proof fn choice_is_true(
  walk: Walk,
  pick: Candidate,
  stop: Int,
  source: Int,
  best: RunnerUp,
  ranked: [Candidate],
  caps: Caps,
  reserves: Reserves,
) {
  require walk.is_ready_to_pair(ranked, caps, reserves), walk.picks.has(pick)
  require walk.stops_at(pick, stop, best, reserves), stop <= source <= pick.path.size
  require walk.runners_up.get(pick.path[..source]) == best

  claim rules.index_of(replacement_of(caps, reserves, ranked, pick)) == best.index

  picks = walk.picks
  category = pick.path[..source]
  prove has_true_rank(best, ranked)
  chosen = ranked[best.rank]
  prove is_contender(caps, picks, chosen, category)
  reserve_rules.ranks_are_positions(ranked)
  reserve_rules.nested(chosen, limit_of(caps, picks, chosen), category)
  reserve_rules.nested(pick, pick.path[..stop], category)

  // The first rival is no closer, or the search would have stopped sooner, and it's no better.
  first = replacement_of(caps, reserves, ranked, pick) else never
  shared = reserve_rules.shared_needy_category(reserves, picks, pick, first)
  rival_is_covered(walk, pick, first, ranked, caps, reserves)
  prove not walk.has_no_runner_up(pick, shared.size)

  // So the search found the first rival.
  prove shared.size == stop and first == chosen
}

proof fn pairs_are_recorded(
  walk: Walk,
  pairs: [(Size, RunnerUp)],
  line: [RunnerUp],
  ranked: [Candidate],
  caps: Caps,
  reserves: Reserves,
) {
  require has_no_repeats(ranked), are_true_pairs(pairs, ranked, caps, reserves), walk.records(pairs)
  require walk.waiting == line.map(each => each.index)
  require every pair in pairs { line.has(pair.1) }
  require every each in line { pairs.any(pair => pair.1 == each) }

  claim walk.knows_replacements(ranked, caps, reserves) and walk.knows_waiting()

  prove every pair in pairs {
    every pick in ranked {
      if pick.index == pair.0 {
        rules.index_of(replacement_of(caps, reserves, ranked, pick)) == pair.1.index
      }
    }
  }
}

proof fn line_is_in_order(line: [RunnerUp], ranked: [Candidate]) {
  require has_no_repeats(ranked), every each in line { has_true_rank(each, ranked) }
  require line.sorted((a, b) => a.rank < b.rank), every j in 1..line.size { line[j - 1] != line[j] }

  claim follows_order(line.map(each => each.index), ranked)
}

proof fn runners_up_are_blocked(walk: Walk, ranked: [Candidate], caps: Caps) {
  require walk.knows_runners_up(ranked, caps)

  claim walk.has_runners_up_only_where_blocked(caps)

  prove every category, runner_up in walk.runners_up {
    rules.is_blocked(caps, walk.picks, category)
  } by {
    limit = limit_of(caps, walk.picks, ranked[runner_up.rank])
    prove identical(category[..limit.size], limit)
  }
}
