// Why two walks are enough to tell whether any tie decides a pick or a replacement.

part of shortlist

proof fn verdict_is_true<T>(
  deciding: Tie?,
  walk: Walk,
  other_way: Walk,
  items: [T],
  is_better: pure fn(T, T) -> Bool,
  categories: pure fn(T) -> List<Text>,
  caps: Caps,
) {
  require if deciding is some(tie) {
    ties_module.is_contested(tie, items, is_better, walk, other_way)
  } else {
    ties_module.is_uncontested(items, is_better, walk, other_way)
  }

  require every last: List<Candidate> {
    if is_stable_sort(last, items, is_better, categories, :later_wins) {
      other_way.agrees_with(last, caps)
    }
  }

  claim every first: List<Candidate> {
    every last: List<Candidate> {
      if are_both_stable_sorts(first, last, items, is_better, categories)
          and walk.agrees_with(first, caps) {
        if deciding is some(tie) {
          is_deciding(tie, first, items, is_better, caps)
            and not have_same_outcome(caps, first, last)
        } else {
          no_tie_matters(first, items, is_better, categories, caps)
        }
      }
    }
  } by {
    if deciding is some(found) {
      refusal_is_true(found, walk, other_way, first, last, items, is_better, categories, caps)
    } else {
      acceptance_is_true(walk, other_way, first, last, items, is_better, categories, caps)
    }
  }
}

proof fn refusal_is_true<T>(
  tie: Tie,
  walk: Walk,
  other_way: Walk,
  first: [Candidate],
  last: [Candidate],
  items: [T],
  is_better: pure fn(T, T) -> Bool,
  categories: pure fn(T) -> List<Text>,
  caps: Caps,
) {
  require are_both_stable_sorts(first, last, items, is_better, categories)
  require walk.knows_replacements(first, caps), other_way.knows_replacements(last, caps)
  require ties_module.is_contested(tie, items, is_better, walk, other_way)

  claim is_deciding(tie, first, items, is_better, caps)
  claim not have_same_outcome(caps, first, last)

  stable_sorts_differ_in_ties(first, last, items, is_better, categories)
  rules.compare_orders(caps, first, last)
  if walk.replacements.get(tie.earlier) == tie.later
      and not is_above(tie.earlier, tie.later, items, is_better) {
    // A pick ties with its replacement, which would be ahead of it if the later item won.
    pick = with_index(first, tie.earlier)
    other = replacement_of(caps, first, pick) else never
    rules.replacement_is_first_rival(caps, first, pick, other)
    prove other.index == tie.later and precedes(first, pick, other)
    prove tie.earlier < tie.later and not is_above(tie.later, tie.earlier, items, is_better)
    prove not precedes(last, pick, other)
    prove is_deciding(tie, first, items, is_better, caps)
  } else {
    // The picks are the same, but each ranking has a different rival first.
    clear_leads_keep_picks(walk, first, last, items, is_better, categories, caps)
    gone = walk.replacements.keys().first_where(
      index => walk.replacements.get(index) == tie.earlier
        and other_way.replacements.get(index) == tie.later
    ) else never
    pick = with_index(first, gone)
    one = replacement_of(caps, first, pick) else never
    two = replacement_of(caps, last, pick) else never
    prove one.index == tie.earlier and two.index == tie.later
    rules.replacement_is_first_rival(caps, first, pick, one)
    rules.replacement_is_first_rival(caps, last, pick, two)
    prove is_rival(caps, first, two, pick) and is_rival(caps, last, one, pick)
    rules.replacement_is_first_rival(caps, first, pick, two)
    rules.replacement_is_first_rival(caps, last, pick, one)
    prove precedes(first, one, two) and precedes(last, two, one)
    prove tie.earlier < tie.later
      and not is_above(tie.later, tie.earlier, items, is_better)
      and not is_above(tie.earlier, tie.later, items, is_better)
    prove is_deciding(tie, first, items, is_better, caps)
  }
}

spec fn with_index(ranking: [Candidate], index: Int) -> Candidate {
  require any candidate in ranking { candidate.index == index }

  claim ranking.has(result) and result.index == index

  ranking.first_where(candidate => candidate.index == index) else never
}

proof fn acceptance_is_true<T>(
  walk: Walk,
  other_way: Walk,
  first: [Candidate],
  last: [Candidate],
  items: [T],
  is_better: pure fn(T, T) -> Bool,
  categories: pure fn(T) -> List<Text>,
  caps: Caps,
) {
  require are_both_stable_sorts(first, last, items, is_better, categories)
  require walk.knows_replacements(first, caps), other_way.knows_replacements(last, caps)
  require ties_module.is_uncontested(items, is_better, walk, other_way)

  claim no_tie_matters(first, items, is_better, categories, caps)

  stable_sorts_differ_in_ties(first, last, items, is_better, categories)
  clear_leads_keep_picks(walk, first, last, items, is_better, categories, caps)
  rules.compare_orders(caps, first, last)
  prove every pick in first {
    replacement_of(caps, first, pick) == replacement_of(caps, last, pick)
  } by {
    if replacement_of(caps, first, pick) is some(one) {
      rules.replacement_is_first_rival(caps, first, pick, one)
      rules.replacement_is_first_rival(caps, last, pick, one)
    }

    if replacement_of(caps, last, pick) is some(two) {
      rules.replacement_is_first_rival(caps, last, pick, two)
      rules.replacement_is_first_rival(caps, first, pick, two)
    }
  }

  prove every order: List<Candidate> {
    if is_any_sort(order, items, is_better, categories) { have_same_outcome(caps, first, order) }
  } by {
    any_sort_keeps_leads(first, order, items, is_better, categories)
    rules.orders_between_agree(caps, first, last, order)
  }
}

// A pick that beats its replacement beats all its rivals, so no tie can cost it its place.
proof fn clear_leads_keep_picks<T>(
  walk: Walk,
  first: [Candidate],
  last: [Candidate],
  items: [T],
  is_better: pure fn(T, T) -> Bool,
  categories: pure fn(T) -> List<Text>,
  caps: Caps,
) {
  require are_both_stable_sorts(first, last, items, is_better, categories)
  require walk.knows_replacements(first, caps), ties_module.has_clear_leads(items, is_better, walk)

  claim rules.keeps_picks_ahead(caps, first, last)

  stable_sorts_differ_in_ties(first, last, items, is_better, categories)
  prove every pick in first {
    every other in first {
      if is_rival(caps, first, other, pick) { precedes(last, pick, other) }
    }
  } by {
    rules.replacement_is_first_rival(caps, first, pick, other)
    if replacement_of(caps, first, pick) is some(best) {
      prove is_above(pick.index, best.index, items, is_better)
      prove not is_above(other.index, best.index, items, is_better)
    }

    prove is_above(pick.index, other.index, items, is_better)
  }
}

proof fn stable_sorts_differ_in_ties<T>(
  first: [Candidate],
  last: [Candidate],
  items: [T],
  is_better: pure fn(T, T) -> Bool,
  categories: pure fn(T) -> List<Text>,
) {
  require is_stable_sort(first, items, is_better, categories, :earlier_wins)
  require is_stable_sort(last, items, is_better, categories, :later_wins)

  claim rules.is_reordering(first, last)
  claim every a in first {
    every b in first {
      is_tied = not is_above(a.index, b.index, items, is_better)
        and not is_above(b.index, a.index, items, is_better)
      precedes(first, a, b)
          == (is_above(a.index, b.index, items, is_better) or (is_tied and a.index < b.index))
        and precedes(last, a, b)
          == (is_above(a.index, b.index, items, is_better) or (is_tied and a.index > b.index))
    }
  }

  prove rules.is_reordering(first, last)
}

proof fn any_sort_keeps_leads<T>(
  first: [Candidate],
  order: [Candidate],
  items: [T],
  is_better: pure fn(T, T) -> Bool,
  categories: pure fn(T) -> List<Text>,
) {
  require is_stable_sort(first, items, is_better, categories, :earlier_wins)
  require is_any_sort(order, items, is_better, categories)

  claim rules.is_reordering(first, order)
  claim every a in first {
    every b in first {
      if is_above(a.index, b.index, items, is_better) { precedes(order, a, b) }
    }
  }
}
