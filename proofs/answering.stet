// A Shortlist keeps its promises if it's made from a walk that agrees with the rules.

part of shortlist

spec fn Shortlist.reports(self, walk: Walk) -> Bool {
  @waiting == walk.waiting and @picks.size == walk.picks.size and every place, pick in walk.picks {
    @picks[place].index == pick.index
      and @picks[place].replacement == walk.replacements.get(pick.index)
  }
}

// The Map has just the categories that need these of the picks.
spec fn are_needy_categories(
  needy_categories: Map<Size, List<Text>>,
  done: [Candidate],
  picks: [Candidate],
  reserves: Reserves,
) -> Bool {
  (every index, _ in needy_categories { done.any(pick => pick.index == index) })
    and every pick in done {
      needy = needy_category(reserves, picks, pick)
      if needy_categories.get(pick.index) is some(category) {
        needy.size > 0 and category == needy
      } else {
        needy.size == 0
      }
    }
}

spec fn Shortlist.has_limits_of(self, walk: Walk, ranking: [Candidate], caps: Caps) -> Bool {
  every item in ranking {
    item.index < @item_count()
      and if @exclusions.limit_on(item.index) is some(limit) {
        not walk.picks.any(pick => pick.index == item.index)
          and exclusions.is_innermost(limit, item.path, walk, caps)
          and exclusions.describes(limit, walk)
      } else {
        walk.picks.any(pick => pick.index == item.index)
      }
  }
}

// The picks before this position are ahead of the item, and the rest are behind it.
spec fn is_split_by(item: Candidate, at: Int, picks: [Candidate], ranking: [Candidate]) -> Bool {
  0 <= at <= picks.size
    and every place, pick in picks { precedes(ranking, item, pick) == (place >= at) }
}

spec fn are_splits<T>(
  counts: [Size],
  limits: Exclusions,
  items: [T],
  is_better: pure fn(T, T) -> Bool,
  ties: Ties,
) -> Bool {
  every index, count in counts {
    if index < limits.item_count() and limits.limit_on(index) is some(limit) {
      ties.is_split_at(count, items, is_better, limit.filled_by, index)
    }
  }
}

proof fn limits_are_in_range(limits: Exclusions, walk: Walk, item_count: Size) {
  require walk.knows_members(), limits.item_count() == item_count
  require every pick in walk.picks { pick.index < item_count }
  require every index in 0..item_count {
    if limits.limit_on(index) is some(limit) { exclusions.describes(limit, walk) }
  }

  claim every index in 0..item_count {
    if limits.limit_on(index) is some(limit) {
      every pick in limit.filled_by { pick < item_count }
    }
  }
}

spec fn members_of(picks: [Candidate], category: [Text]) -> [Candidate] {
  picks.filter(pick => is_in(pick, category))
}

spec fn Shortlist.has_true_counts(self, picks: [Candidate], ranking: [Candidate]) -> Bool {
  every item in ranking {
    if item.index < @item_count() and @exclusions.limit_on(item.index) is some(limit) {
      at = @ahead_counts.get(item.index) else limit.filled_by.size
      is_split_by(item, at, members_of(picks, limit.category), ranking)
    }
  }
}

proof fn answer_fits_every_sort<T>(
  list: Shortlist,
  walk: Walk,
  items: [T],
  is_better: pure fn(T, T) -> Bool,
  categories: pure fn(T) -> List<Text>,
  caps: Caps,
  reserves: Reserves,
  ties: Ties,
) {
  require has_room(caps, reserves), walk.is_sound(caps), list.reports(walk)
  require every ranking: List<Candidate> {
    if is_stable_sort(ranking, items, is_better, categories, ties) {
      rules.has_no_repeats(ranking)
        and walk.agrees_with(ranking, caps, reserves)
        and list.has_limits_of(walk, ranking, caps)
    }
  }

  require list.item_count() == items.size, are_shortfalls(list.shortfalls, walk.picks, reserves)
  require are_needy_categories(list.needy_categories, walk.picks, walk.picks, reserves)
  require if reserves.is_empty() {
    list.ahead_counts.is_empty()
  } else {
    list.ahead_counts.size == items.size
      and are_splits(list.ahead_counts, list.exclusions, items, is_better, ties)
  }

  claim every ranking: List<Candidate> {
    if is_stable_sort(ranking, items, is_better, categories, ties) {
      list.is_true_to(ranking, caps, reserves)
        and (not reserves.is_empty()
          or (list.has_plain_picks(ranking, caps) and list.has_true_reasons(ranking, caps)))
    }
  } by {
    if not reserves.is_empty() {
      counts_are_true(list, walk, ranking, items, is_better, categories, caps, reserves, ties)
    }

    answer_is_true(list, walk, ranking, caps, reserves)
  }
}

proof fn answer_is_true(
  list: Shortlist,
  walk: Walk,
  ranking: [Candidate],
  caps: Caps,
  reserves: Reserves,
) {
  require reserve_rules.is_contest(caps, reserves, ranking), ranking.size <= 1 << 48
  require walk.is_sound(caps), walk.agrees_with(ranking, caps, reserves)
  require list.reports(walk), list.has_limits_of(walk, ranking, caps)
  require are_needy_categories(list.needy_categories, walk.picks, walk.picks, reserves),
    are_shortfalls(list.shortfalls, walk.picks, reserves)
  require if reserves.is_empty() {
    list.ahead_counts.is_empty()
  } else {
    list.has_true_counts(walk.picks, ranking)
  }

  claim list.is_true_to(ranking, caps, reserves)
  claim if reserves.is_empty() {
    list.has_plain_picks(ranking, caps) and list.has_true_reasons(ranking, caps)
  }

  reserve_rules.picks_follow_the_rules(caps, reserves, ranking)
  replacements_are_true(list, walk, ranking, caps, reserves)
  limits_are_true(list, walk, ranking, caps, reserves)
  if reserves.is_empty() {
    reserve_rules.picks_are_plain(caps, reserves, ranking)
    reasons_are_true(list, walk, ranking, caps)
  }
}

// A category's picks are listed in the ranking's order.
proof fn members_are_in_order(
  ranking: [Candidate],
  caps: Caps,
  reserves: Reserves,
  category: [Text],
) {
  require rules.has_no_repeats(ranking)

  spec members = members_of(picks_of(caps, reserves, ranking), category)

  claim every j in 0..members.size {
    every i in 0..j { precedes(ranking, members[i], members[j]) }
  }

  picks = picks_of(caps, reserves, ranking)
  reserve_rules.picks_are_in_order(caps, reserves, ranking)
}

proof fn counts_are_true<T>(
  list: Shortlist,
  walk: Walk,
  ranking: [Candidate],
  items: [T],
  is_better: pure fn(T, T) -> Bool,
  categories: pure fn(T) -> List<Text>,
  caps: Caps,
  reserves: Reserves,
  ties: Ties,
) {
  require is_stable_sort(ranking, items, is_better, categories, ties), rules.has_no_repeats(ranking)
  require walk.knows_members(),
    walk.picks == picks_of(caps, reserves, ranking),
    list.has_limits_of(walk, ranking, caps)
  require list.ahead_counts.size == list.item_count(), list.item_count() == items.size
  require are_splits(list.ahead_counts, list.exclusions, items, is_better, ties)

  claim list.has_true_counts(walk.picks, ranking)

  reserve_rules.ranks_are_positions(ranking)
  prove every a in ranking {
    every b in ranking {
      a == b or ties.ranks_above(items, is_better, a.index, b.index) == precedes(ranking, a, b)
    }
  }

  prove every item in ranking {
    if list.exclusions.limit_on(item.index) is some(limit) {
      is_split_by(
        item,
        list.ahead_counts[item.index],
        members_of(walk.picks, limit.category),
        ranking,
      )
    }
  } by {
    if list.exclusions.limit_on(item.index) is some(found) {
      members = members_of(walk.picks, found.category)
      at = list.ahead_counts[item.index]
      members_are_in_order(ranking, caps, reserves, found.category)
      prove found.filled_by == members.map(pick => pick.index) and at <= members.size
      prove every member in members { ranking.has(member) and member != item }
      prove at == 0 or precedes(ranking, members[at - 1], item)
      prove at == members.size or precedes(ranking, item, members[at])
    }
  }
}

proof fn limits_are_true(
  list: Shortlist,
  walk: Walk,
  ranking: [Candidate],
  caps: Caps,
  reserves: Reserves,
) {
  require reserve_rules.is_contest(caps, reserves, ranking)
  require walk.knows_members(),
    walk.picks == picks_of(caps, reserves, ranking),
    list.has_limits_of(walk, ranking, caps)
  require if reserves.is_empty() {
    list.ahead_counts.is_empty()
  } else {
    list.has_true_counts(walk.picks, ranking)
  }

  claim list.has_true_limits(ranking, caps, reserves)

  picks = walk.picks
  reserve_rules.picks_are_fair(caps, reserves, ranking)
  prove every item in ranking {
    picks.has(item) == picks.any(pick => pick.index == item.index)
  }

  prove every item in ranking {
    if list.exclusions.limit_on(item.index) is some(limit) {
      limit.category == limit_of(caps, picks, item)
        and limit.filled_by == list.filled_ahead_of(item.index) + list.filled_behind(item.index)
        and every pick in picks {
          is_behind = is_in(pick, limit.category) and precedes(ranking, item, pick)
          list.filled_behind(item.index).has(pick.index) == is_behind
            and (not is_behind or not is_in(item, needy_category(reserves, picks, pick)))
        }
    }
  } by {
    if list.exclusions.limit_on(item.index) is some(found) {
      innermost = limit_of(caps, picks, item)
      members = members_of(picks, found.category)
      at = list.ahead_counts.get(item.index) else found.filled_by.size
      prove identical(item.path[..innermost.size], innermost)
        and innermost.size == found.category.size
      prove found.filled_by == members.map(pick => pick.index)
      prove every pick in members {
        not precedes(ranking, item, pick) or not is_in(item, needy_category(reserves, picks, pick))
      }

      prove is_split_by(item, at, members, ranking)
      tail_is_behind(item, at, picks, found.category, ranking)
    }
  }
}

proof fn tail_is_behind(
  item: Candidate,
  at: Int,
  picks: [Candidate],
  category: [Text],
  ranking: [Candidate],
) {
  spec members = members_of(picks, category)

  require rules.has_no_repeats(picks), is_split_by(item, at, members, ranking)

  claim every pick in picks {
    members.map(each => each.index)[at..].has(pick.index)
      == (is_in(pick, category) and precedes(ranking, item, pick))
  }
}

proof fn caps_are_kept<T>(
  list: Shortlist,
  walk: Walk,
  items: [T],
  categories: pure fn(T) -> List<Text>,
  caps: Caps,
) {
  require list.reports(walk), walk.is_sound(caps)
  require every pick in walk.picks {
    pick.index < items.size and pick.path == categories(items[pick.index])
  }

  claim list.keeps_caps(items, categories, caps)
}

proof fn replacements_are_true(
  list: Shortlist,
  walk: Walk,
  ranking: [Candidate],
  caps: Caps,
  reserves: Reserves,
) {
  require list.reports(walk), walk.knows_waiting()
  require reserve_rules.is_contest(caps, reserves, ranking),
    walk.agrees_with(ranking, caps, reserves)

  claim list.has_true_replacements(ranking, caps, reserves)

  picks = picks_of(caps, reserves, ranking)

  prove every pick in list.picks {
    every gone in ranking {
      every other in ranking {
        gone.index != pick.index
          or picks_of(caps, reserves, without(ranking, gone)).has(other)
            == ((picks.has(other) and other != gone) or pick.replacement == other.index)
      }
    }
  } by {
    reserve_rules.withdrawal(caps, reserves, ranking, gone)
  }

  prove every gone, index in walk.replacements {
    (any pick in list.picks { pick.replacement == index })
      and any other in ranking { other.index == index and not picks.has(other) }
  } by {
    prove every candidate in ranking {
      if candidate.index == gone {
        (any pick in list.picks { pick.replacement == index })
          and any other in ranking { other.index == index and not picks.has(other) }
      }
    }
  }
}

proof fn reasons_are_true(list: Shortlist, walk: Walk, ranking: [Candidate], caps: Caps) {
  require walk.is_sound(caps),
    rules.has_no_repeats(ranking),
    walk.picks == plain_picks(caps, ranking)
  require list.has_limits_of(walk, ranking, caps)

  claim list.has_true_reasons(ranking, caps)

  prove every rank, item in ranking {
    if list.exclusions.limit_on(item.index) is some(limit) {
      cap_of(caps, limit.category) == limit.cap
        and limit.filled_by == indexes_in(plain_picks(caps, ranking[..rank]), limit.category)
    }
  } by {
    if list.exclusions.limit_on(item.index) is some(found) {
      rules.innermost_was_full(caps, ranking, rank, found.category.size)
    }
  }
}
