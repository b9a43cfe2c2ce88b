// Each step of a Walk keeps its replacements and its runners-up in line with the rules.

part of walk

spec fn has_turned_away(before: Walk, after: Walk, index: Size, category: [Text]) -> Bool {
  is_first = not before.runners_up.has(category)
  identical(after.picks, before.picks)
    and identical(after.members, before.members)
    and (every other: List<Text> {
      after.runners_up.get(other)
        == if is_first and other == category { some(index) } else { before.runners_up.get(other) }
    })
    and every pick: Size {
      after.replacements.get(pick)
        == if is_first
            and before.picks_in(category).has(pick)
            and not before.replacements.has(pick) {
              some(index)
            } else {
              before.replacements.get(pick)
            }
    }
}

proof fn after_picking(before: Walk, after: Walk, done: [Candidate], next: Candidate, caps: Caps) {
  require has_no_repeats(done + [next]), rules.fits(caps, plain_picks(caps, done), next)
  require before.knows_replacements(done, caps), before.knows_runners_up(done, caps)
  require identical(after.replacements, before.replacements),
    identical(after.runners_up, before.runners_up)

  claim after.knows_replacements(done + [next], caps)
    and after.knows_runners_up(done + [next], caps)

  prove replacement_of(caps, done, next) is none
}

proof fn runners_up_last(walk: Walk, done: [Candidate], next: Candidate, caps: Caps) {
  require walk.knows_runners_up(done, caps)

  claim walk.knows_runners_up(done + [next], caps)
}

proof fn after_turning_away(
  before: Walk,
  after: Walk,
  done: [Candidate],
  next: Candidate,
  depth: Int,
  caps: Caps,
) {
  require 0 <= depth <= next.path.size, has_no_repeats(done + [next])
  require before.picks == plain_picks(caps, done), before.knows_members()
  require is_full(caps, before.picks, next.path[..depth])
  require every inner in depth + 1..=next.path.size {
    not is_full(caps, before.picks, next.path[..inner])
  }

  require before.knows_replacements(done, caps), before.knows_runners_up(done, caps)
  require has_turned_away(before, after, next.index, next.path[..depth])

  claim after.knows_replacements(done + [next], caps)
    and after.knows_runners_up(done + [next], caps)

  category = next.path[..depth]
  picks = plain_picks(caps, done)
  ranked = done + [next]
  prove every candidate in done { candidate.index != next.index }
  prove plain_picks(caps, ranked) == picks

  prove every candidate in ranked {
    replacement_of(caps, ranked, candidate)
      == if replacement_of(caps, done, candidate) is none
          and picks.has(candidate)
          and is_in(candidate, category) {
            some(next)
          } else {
            replacement_of(caps, done, candidate)
          }
  } by {
    rules.replacement_step(caps, done, next, candidate)
    rules.innermost_decides(caps, picks, next, depth, candidate)
  }

  prove if before.runners_up.has(category) { is_sealed(caps, done, category) } by {
    prove every at in 0..done.size {
      if is_sealed(caps, done[..at + 1], category) { is_sealed(caps, done, category) }
    } by {
      rules.stays_sealed(caps, done, at + 1, category)
    }
  }

  prove before.picks_in(category) == indexes_in(picks, category)
  prove every candidate in ranked {
    after.replacements.get(candidate.index)
      == rules.index_of(replacement_of(caps, ranked, candidate))
  } by {
    prove every pick in picks { pick.index != candidate.index or pick == candidate }
    prove indexes_in(picks, category).has(candidate.index)
      == (picks.has(candidate) and is_in(candidate, category))
  }

  prove after.knows_replacements(ranked, caps)

  prove is_sealed(caps, ranked, category)
  prove ranked[done.size] == next and identical(ranked[..done.size + 1], ranked)
  runners_up_last(before, done, next, caps)
}

proof fn waiting_stays_in_order(before: [Size], after: [Size], done: [Candidate], next: Candidate) {
  require has_no_repeats(done + [next]), follows_order(before, done)
  require after == before or after == before + [next.index]

  claim follows_order(after, done + [next])
}
