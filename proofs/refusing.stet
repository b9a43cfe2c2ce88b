// Why two walks are enough to tell whether any tie decides a pick or a replacement.

part of shortlist

proof fn verdict_is_true<T>(
  deciding: Tie?,
  walk: Walk,
  other_way: Walk,
  items: [T],
  is_better: pure fn(T, T) -> Bool,
  categories: pure fn(T) -> List<Text>,
  caps: Caps,
  reserves: Reserves,
) {
  require has_room(caps, reserves)
  require if deciding is some(tie) {
    ties_module.is_contested(tie, items, is_better, categories, reserves, walk, other_way)
  } else {
    ties_module.is_uncontested(items, is_better, categories, reserves, walk, other_way)
  }

  require every last: List<Candidate> {
    if is_stable_sort(last, items, is_better, categories, :later_wins) {
      other_way.agrees_with(last, caps, reserves)
    }
  }

  claim every first: List<Candidate> {
    every last: List<Candidate> {
      if are_both_stable_sorts(first, last, items, is_better, categories)
          and walk.agrees_with(first, caps, reserves) {
        if deciding is some(tie) {
          is_deciding(tie, first, items, is_better, caps, reserves)
            and not have_same_outcome(caps, reserves, first, last)
        } else {
          no_tie_matters(first, items, is_better, categories, caps, reserves)
            and have_same_outcome(caps, reserves, first, last)
        }
      }
    }
  } by {
    if deciding is some(found) {
      refusal_is_true(
        found, walk, other_way, first, last, items, is_better, categories, caps, reserves,
      )
    } else {
      acceptance_is_true(walk, other_way, first, last, items, is_better, categories, caps, reserves)
    }
  }
}

proof fn refusal_is_true<T>(
  tie: Tie,
  walk: Walk,
  other_way: Walk,
  first: [Candidate],
  last: [Candidate],
  items: [T],
  is_better: pure fn(T, T) -> Bool,
  categories: pure fn(T) -> List<Text>,
  caps: Caps,
  reserves: Reserves,
) {
  require has_room(caps, reserves)
  require are_both_stable_sorts(first, last, items, is_better, categories)
  require walk.agrees_with(first, caps, reserves),
    other_way.knows_replacements(last, caps, reserves)
  require ties_module.is_contested(tie, items, is_better, categories, reserves, walk, other_way)

  claim is_deciding(tie, first, items, is_better, caps, reserves)
  claim not have_same_outcome(caps, reserves, first, last)

  stable_sorts_differ_in_ties(first, last, items, is_better, categories)
  reserve_rules.compare_orders(caps, reserves, first, last)
  picks = picks_of(caps, reserves, first)
  if walk.replacements.get(tie.earlier) == tie.later
      and not ties_module.has_clear_lead(
        tie.earlier, tie.later, items, is_better, categories, reserves, walk,
      ) {
    // A pick ties with its replacement, which would be ahead of it if the later item won.
    pick = with_index(first, tie.earlier)
    other = replacement_of(caps, reserves, first, pick) else never
    reserve_rules.picks_are_fair(caps, reserves, first)
    reserve_rules.unseating_is_closest(caps, reserves, picks, other, pick)
    prove pick == Candidate { index: tie.earlier, path: categories(items[tie.earlier]) }
    prove other.index == tie.later and reserve_rules.can_unseat(caps, reserves, picks, other, pick)
    prove precedes(first, pick, other)
    prove tie.earlier < tie.later and not is_above(tie.later, tie.earlier, items, is_better)
    prove last.has(other) and precedes(last, other, pick)
    prove not reserve_rules.passes_nobody(caps, reserves, last, picks)
    tie_is_deciding(tie, pick, pick, other, first, items, is_better, caps, reserves)
  } else {
    // The picks are the same, but each ranking has a different rival first.
    clear_leads_keep_picks(walk, first, last, items, is_better, categories, caps, reserves)
    gone = walk.replacements.keys().first_where(
      index => walk.replacements.get(index) == tie.earlier
        and other_way.replacements.get(index) == tie.later
    ) else never
    pick = with_index(first, gone)
    one = replacement_of(caps, reserves, first, pick) else never
    two = replacement_of(caps, reserves, last, pick) else never
    prove last.has(pick)
    prove one.index == tie.earlier and two.index == tie.later
    reserve_rules.compare_replacements(caps, reserves, first, last, pick)
    prove precedes(first, one, two) and precedes(last, two, one)
    prove tie.earlier < tie.later
      and not is_above(tie.later, tie.earlier, items, is_better)
      and not is_above(tie.earlier, tie.later, items, is_better)
    tie_is_deciding(tie, pick, one, two, first, items, is_better, caps, reserves)
  }
}

proof fn tie_is_deciding<T>(
  tie: Tie,
  pick: Candidate,
  holder: Candidate,
  rival: Candidate,
  ranking: [Candidate],
  items: [T],
  is_better: pure fn(T, T) -> Bool,
  caps: Caps,
  reserves: Reserves,
) {
  spec picks = picks_of(caps, reserves, ranking)

  require tie.earlier < tie.later < items.size
  require not is_above(tie.later, tie.earlier, items, is_better),
    not is_above(tie.earlier, tie.later, items, is_better)
  require ranking.has(pick), ranking.has(holder), ranking.has(rival)
  require holder.index == tie.earlier, rival.index == tie.later, is_rival(caps, picks, rival, pick)
  require holder == pick or replacement_of(caps, reserves, ranking, pick) == holder
  require kinship(reserves, picks, rival, pick) == kinship(reserves, picks, holder, pick)

  claim is_deciding(tie, ranking, items, is_better, caps, reserves)
}

spec fn with_index(ranking: [Candidate], index: Int) -> Candidate {
  require any candidate in ranking { candidate.index == index }

  claim ranking.has(result) and result.index == index

  ranking.first_where(candidate => candidate.index == index) else never
}

proof fn acceptance_is_true<T>(
  walk: Walk,
  other_way: Walk,
  first: [Candidate],
  last: [Candidate],
  items: [T],
  is_better: pure fn(T, T) -> Bool,
  categories: pure fn(T) -> List<Text>,
  caps: Caps,
  reserves: Reserves,
) {
  require has_room(caps, reserves)
  require are_both_stable_sorts(first, last, items, is_better, categories)
  require walk.agrees_with(first, caps, reserves),
    other_way.knows_replacements(last, caps, reserves)
  require ties_module.is_uncontested(items, is_better, categories, reserves, walk, other_way)

  claim no_tie_matters(first, items, is_better, categories, caps, reserves)
  claim have_same_outcome(caps, reserves, first, last)

  stable_sorts_differ_in_ties(first, last, items, is_better, categories)
  clear_leads_keep_picks(walk, first, last, items, is_better, categories, caps, reserves)
  reserve_rules.compare_orders(caps, reserves, first, last)
  prove every pick in first {
    replacement_of(caps, reserves, first, pick) == replacement_of(caps, reserves, last, pick)
  } by {
    reserve_rules.compare_replacements(caps, reserves, first, last, pick)
    prove last.has(pick)
  }

  prove every order: List<Candidate> {
    if is_any_sort(order, items, is_better, categories) {
      have_same_outcome(caps, reserves, first, order)
    }
  } by {
    any_sort_keeps_leads(first, order, items, is_better, categories)
    reserve_rules.orders_between_agree(caps, reserves, first, last, order)
  }
}

// A pick with a clear lead beats all who could unseat it, so no tie can cost it its place.
proof fn clear_leads_keep_picks<T>(
  walk: Walk,
  first: [Candidate],
  last: [Candidate],
  items: [T],
  is_better: pure fn(T, T) -> Bool,
  categories: pure fn(T) -> List<Text>,
  caps: Caps,
  reserves: Reserves,
) {
  require has_room(caps, reserves)
  require are_both_stable_sorts(first, last, items, is_better, categories)
  require walk.agrees_with(first, caps, reserves),
    ties_module.has_clear_leads(items, is_better, categories, reserves, walk)

  spec picks = picks_of(caps, reserves, first)

  claim reserve_rules.passes_nobody(caps, reserves, last, picks)

  stable_sorts_differ_in_ties(first, last, items, is_better, categories)
  prove every other in last {
    every pick in picks {
      if not picks.has(other) and reserve_rules.can_unseat(caps, reserves, picks, other, pick) {
        precedes(last, pick, other)
      }
    }
  } by {
    prove first.has(other) and is_rival(caps, picks, other, pick)
    best = replacement_of(caps, reserves, first, pick) else never
    reserve_rules.unseating_is_closest(caps, reserves, picks, other, pick)
    reserve_rules.unseating_is_closest(caps, reserves, picks, best, pick)
    prove is_in(best, needy_category(reserves, picks, pick)) and not precedes(first, other, best)
    prove pick == Candidate { index: pick.index, path: categories(items[pick.index]) }
    prove ties_module.has_clear_lead(
      pick.index, best.index, items, is_better, categories, reserves, walk,
    )
    prove is_above(pick.index, best.index, items, is_better)
    prove not is_above(other.index, best.index, items, is_better)
    prove is_above(pick.index, other.index, items, is_better)
  }
}

proof fn stable_sorts_differ_in_ties<T>(
  first: [Candidate],
  last: [Candidate],
  items: [T],
  is_better: pure fn(T, T) -> Bool,
  categories: pure fn(T) -> List<Text>,
) {
  require is_stable_sort(first, items, is_better, categories, :earlier_wins)
  require is_stable_sort(last, items, is_better, categories, :later_wins)

  claim rules.is_reordering(first, last)
  claim every a in first {
    every b in first {
      is_tied = not is_above(a.index, b.index, items, is_better)
        and not is_above(b.index, a.index, items, is_better)
      precedes(first, a, b)
          == (is_above(a.index, b.index, items, is_better) or (is_tied and a.index < b.index))
        and precedes(last, a, b)
          == (is_above(a.index, b.index, items, is_better) or (is_tied and a.index > b.index))
    }
  }
}

proof fn any_sort_keeps_leads<T>(
  first: [Candidate],
  order: [Candidate],
  items: [T],
  is_better: pure fn(T, T) -> Bool,
  categories: pure fn(T) -> List<Text>,
) {
  require is_stable_sort(first, items, is_better, categories, :earlier_wins)
  require is_any_sort(order, items, is_better, categories)

  claim rules.is_reordering(first, order)
  claim every a in first {
    every b in first {
      if is_above(a.index, b.index, items, is_better) { precedes(order, a, b) }
    }
  }
}
