// Removing an item changes the indexes of the others, which makes no difference to a walk.

part of proved

spec fn renumber(candidate: Candidate, gone: Size) -> Candidate {
  Candidate { index: moved(candidate.index, gone), path: candidate.path }
}

spec fn renumbered(ranked: [Candidate], gone: Size) -> [Candidate] {
  ranked.map(candidate => renumber(candidate, gone))
}

spec fn lacks(ranked: [Candidate], gone: Size) -> Bool {
  every each in ranked { each.index != gone }
}

proof fn membership_ignores_numbers(picks: [Candidate], candidate: Candidate, gone: Size) {
  require lacks(picks, gone), candidate.index != gone

  claim renumbered(picks, gone).has(renumber(candidate, gone)) == picks.has(candidate)
}

proof fn round_ignores_numbers(
  caps: Caps,
  reserves: Reserves,
  before: [Candidate],
  ranked: [Candidate],
  depth: Int,
  gone: Size,
) {
  require lacks(before, gone), lacks(ranked, gone)

  spec after = after_round(caps, reserves, before, ranked, depth)

  claim lacks(after, gone)
  claim identical(
    after_round(caps, reserves, renumbered(before, gone), renumbered(ranked, gone), depth),
    renumbered(after, gone),
  )

  if ranked.last() is some(last) {
    rest = ranked[..ranked.size - 1]
    picks = after_round(caps, reserves, before, rest, depth)
    round_ignores_numbers(caps, reserves, before, rest, depth, gone)
    counts_ignore_numbers(picks, gone)
    membership_ignores_numbers(picks, last, gone)
    prove identical(renumbered(ranked, gone)[..rest.size], renumbered(rest, gone))
    prove rules.fits(caps, renumbered(picks, gone), renumber(last, gone))
      == rules.fits(caps, picks, last)
    prove reserve_rules.is_wanted(reserves, renumbered(picks, gone), renumber(last, gone), depth)
      == reserve_rules.is_wanted(reserves, picks, last, depth)
  }
}

proof fn rounds_ignore_numbers(
  caps: Caps,
  reserves: Reserves,
  ranked: [Candidate],
  depth: Int,
  gone: Size,
) {
  require lacks(ranked, gone), depth >= 0
  decreases max(reserves.deepest + 1 - depth, 0)

  spec after = after_rounds(caps, reserves, ranked, depth)

  claim lacks(after, gone)
  claim identical(
    after_rounds(caps, reserves, renumbered(ranked, gone), depth),
    renumbered(after, gone),
  )

  if depth <= reserves.deepest {
    rounds_ignore_numbers(caps, reserves, ranked, depth + 1, gone)
    round_ignores_numbers(
      caps,
      reserves,
      after_rounds(caps, reserves, ranked, depth + 1),
      ranked,
      depth,
      gone,
    )
  }
}

proof fn picks_ignore_numbers(caps: Caps, reserves: Reserves, ranked: [Candidate], gone: Size) {
  require lacks(ranked, gone)

  claim identical(
    picks_of(caps, reserves, renumbered(ranked, gone)),
    renumbered(picks_of(caps, reserves, ranked), gone),
  )

  rounds_ignore_numbers(caps, reserves, ranked, 0, gone)
  filter_ignores_numbers(ranked, after_rounds(caps, reserves, ranked, 0), gone)
}

proof fn filter_ignores_numbers(ranked: [Candidate], kept: [Candidate], gone: Size) {
  require lacks(ranked, gone), lacks(kept, gone)

  claim identical(
    rules.only(renumbered(ranked, gone), renumbered(kept, gone)),
    renumbered(rules.only(ranked, kept), gone),
  )

  if ranked.last() is some(last) {
    rest = ranked[..ranked.size - 1]
    filter_ignores_numbers(rest, kept, gone)
    membership_ignores_numbers(kept, last, gone)
    prove identical(renumbered(ranked, gone), renumbered(rest, gone) + [renumber(last, gone)])
  }
}

proof fn counts_ignore_numbers(picks: [Candidate], gone: Size) {
  claim every category: List<Text> {
    count_in(renumbered(picks, gone), category) == count_in(picks, category)
  }
}

// The same items are pinned, in the same order, but for the one that's gone.
spec fn are_renumbered(remaining: [Int], pins: [Int], gone: Int) -> Bool {
  (every pin in pins { pin == gone or remaining.has(moved(pin, gone)) })
    and (every pin in remaining {
      pins.has(if pin >= gone { pin + 1 } else { pin })
    })
    and every a in pins {
      every b in pins {
        if a != gone and b != gone and turn_in(pins, a) < turn_in(pins, b) {
          turn_in(remaining, moved(a, gone)) < turn_in(remaining, moved(b, gone))
        }
      }
    }
}

proof fn stays_pinned(
  ranking: [Candidate],
  items: [Item],
  rest: [Item],
  pins: [Int],
  remaining: [Int],
  withdrawn: Candidate,
  ties: Ties,
) {
  require is_pinned_sort(ranking, items, has_higher_score, path_of, pins, ties),
    ranking.has(withdrawn)
  require withdrawn.index < items.size, rest == items.without(withdrawn.index)
  require are_renumbered(remaining, pins, withdrawn.index)

  spec others = without(ranking, withdrawn)
  spec after = renumbered(others, withdrawn.index)

  claim is_pinned_sort(after, rest, has_higher_score, path_of, remaining, ties)
  claim rules.has_no_repeats(ranking)

  gone = withdrawn.index
  prove every other in others { other.index != gone }

  prove every index in 0..rest.size {
    any each in after { each.index == index }
  } by {
    original = if index >= gone { index + 1 } else { index }
    prove any candidate in ranking { candidate.index == original }
  }

  prove every j in 0..others.size {
    every i in 0..j {
      a = others[i].index
      b = others[j].index
      if pins.has(a) or pins.has(b) {
        turn_in(pins, a) < turn_in(pins, b)
      } else {
        items[a].score > items[b].score
          or (items[a].score == items[b].score and if ties is :later_wins { a > b } else { a < b })
      }
    }
  }

  prove every j in 0..others.size {
    every i in 0..j {
      a = others[i].index
      b = others[j].index
      if pins.has(a) or pins.has(b) {
        turn_in(remaining, moved(a, gone)) < turn_in(remaining, moved(b, gone))
      }
    }
  }
}

// No other pick loses its place, so each remaining pin is still picked.
proof fn pins_stay_usable(
  before: Shortlist,
  ranking: [Candidate],
  pins: [Int],
  remaining: [Int],
  withdrawn: Candidate,
  caps: Caps,
  reserves: Reserves,
) {
  require reserve_rules.is_contest(caps, reserves, ranking),
    ranking.size <= 1 << 48,
    ranking.has(withdrawn)
  require before.begins_with(pins), before.has_true_picks(ranking, caps, reserves)
  require are_renumbered(remaining, pins, withdrawn.index)

  spec others = without(ranking, withdrawn)
  spec after = renumbered(others, withdrawn.index)

  claim every index in remaining {
    not is_first_bad_pin(index, remaining, after, caps, reserves)
  } by {
    shortlist.picked_pins_are_usable(
      remaining,
      turn_in(remaining, index) + 1,
      after,
      caps,
      reserves,
    )
  }

  gone = withdrawn.index
  picks = picks_of(caps, reserves, ranking)
  prove every other in others { other.index != gone }
  rules.counts_shrink(ranking, withdrawn)
  prove rules.has_no_repeats(after) and after.size <= ranking.size
  reserve_rules.withdrawal(caps, reserves, ranking, withdrawn)
  picks_ignore_numbers(caps, reserves, others, gone)
  prove every pin in remaining {
    picks_of(caps, reserves, after).any(each => each.index == pin)
  } by {
    original = if pin >= gone { pin + 1 } else { pin }
    prove moved(original, gone) == pin and pins.has(original)
    pick = picks.first_where(each => each.index == original) else never
    prove picks_of(caps, reserves, others).has(pick)
  }
}

proof fn hands_over(
  before: Shortlist,
  after: Shortlist,
  ranking: [Candidate],
  items: [Item],
  withdrawn: Candidate,
  caps: Caps,
  reserves: Reserves,
) {
  require shortlist.lists_the_items(ranking, items, path_of), rules.has_no_repeats(ranking)
  require ranking.has(withdrawn)
  require before.has_true_picks(ranking, caps, reserves),
    before.has_true_replacements(ranking, caps, reserves)
  require after.has_true_picks(
    renumbered(without(ranking, withdrawn), withdrawn.index),
    caps,
    reserves,
  )

  claim is_handed_over(before, after, withdrawn.index, items.size)

  gone = withdrawn.index
  others = without(ranking, withdrawn)
  picks_ignore_numbers(caps, reserves, others, gone)
  prove after.picks.size == picks_of(caps, reserves, others).size
    and every place, pick in picks_of(caps, reserves, others) {
      after.picks[place].index == moved(pick.index, gone)
    }

  prove every other in ranking {
    before.picks.any(pick => pick.index == other.index)
      == picks_of(caps, reserves, ranking).has(other)
  }

  prove every other in others {
    after.picks.any(pick => pick.index == moved(other.index, gone))
      == picks_of(caps, reserves, others).has(other)
  }

  prove every pick in before.picks {
    every index in 0..items.size {
      if pick.index == gone and index != gone {
        after.picks.any(each => each.index == moved(index, gone))
          == (before.picks.any(each => each.index == index) or pick.replacement == index)
      }
    }
  } by {
    item = ranking.first_where(each => each.index == index) else never
    prove others.has(item) and item != withdrawn
    prove picks_of(caps, reserves, others).has(item)
      == (picks_of(caps, reserves, ranking).has(item) or pick.replacement == index)
  }
}
