// Removing an item changes the indexes of the others, which makes no difference to a walk.

part of proved

spec fn renumber(candidate: Candidate, gone: Size) -> Candidate {
  Candidate { index: moved(candidate.index, gone), path: candidate.path }
}

spec fn renumbered(ranked: [Candidate], gone: Size) -> [Candidate] {
  ranked.map(candidate => renumber(candidate, gone))
}

proof fn walk_ignores_numbers(caps: Caps, ranked: [Candidate], gone: Size) {
  claim plain_picks(caps, renumbered(ranked, gone)) == renumbered(plain_picks(caps, ranked), gone)

  if ranked.last() is some(last) {
    rest = ranked[..ranked.size - 1]
    picks = plain_picks(caps, rest)
    walk_ignores_numbers(caps, rest, gone)
    counts_ignore_numbers(picks, gone)
    prove identical(renumbered(ranked, gone)[..rest.size], renumbered(rest, gone))
    prove rules.fits(caps, renumbered(picks, gone), renumber(last, gone))
      == rules.fits(caps, picks, last)
  }
}

proof fn counts_ignore_numbers(picks: [Candidate], gone: Size) {
  claim every category: List<Text> {
    count_in(renumbered(picks, gone), category) == count_in(picks, category)
  }
}

proof fn stays_sorted(
  ranking: [Candidate],
  items: [Item],
  rest: [Item],
  withdrawn: Candidate,
  ties: Ties,
) {
  require is_stable_sort(ranking, items, has_higher_score, path_of, ties), ranking.has(withdrawn)
  require withdrawn.index < items.size, rest == items.without(withdrawn.index)

  spec others = without(ranking, withdrawn)
  spec remaining = renumbered(others, withdrawn.index)

  claim is_stable_sort(remaining, rest, has_higher_score, path_of, ties)

  gone = withdrawn.index

  prove every index in 0..rest.size {
    any each in remaining { each.index == index }
  } by {
    original = if index >= gone { index + 1 } else { index }
    prove any candidate in ranking { candidate.index == original }
  }

  prove every j in 0..others.size {
    every i in 0..j {
      a = others[i].index
      b = others[j].index
      items[a].score > items[b].score
        or (items[a].score == items[b].score and if ties is :later_wins { a > b } else { a < b })
    }
  }
}

proof fn hands_over(
  before: Shortlist,
  after: Shortlist,
  ranking: [Candidate],
  items: [Item],
  withdrawn: Candidate,
  caps: Caps,
  ties: Ties,
) {
  require is_stable_sort(ranking, items, has_higher_score, path_of, ties), ranking.has(withdrawn)
  require before.has_plain_picks(ranking, caps), before.has_true_replacements(ranking, caps)
  require after.has_plain_picks(renumbered(without(ranking, withdrawn), withdrawn.index), caps)

  claim is_handed_over(before, after, withdrawn.index, items.size)

  gone = withdrawn.index
  others = without(ranking, withdrawn)
  walk_ignores_numbers(caps, others, gone)
  prove every other in others { other.index != gone }
  prove every other in ranking {
    before.picks.any(pick => pick.index == other.index) == plain_picks(caps, ranking).has(other)
  }

  prove every other in others {
    after.picks.any(pick => pick.index == moved(other.index, gone))
      == plain_picks(caps, others).has(other)
  }
}
