// What `select` and its two variants promise, in the terms of rules.stet and reserve_rules.stet.
// None of this is compiled.

part of shortlist

// Whether a ranking has every item, under its own categories, and nothing else.
internal spec fn lists_the_items<T>(
  ranking: [Candidate],
  items: [T],
  categories: pure fn(T) -> List<Text>,
) -> Bool {
  (every each in ranking {
    each.index < items.size and each.path == categories(items[each.index])
  })
    and (every index in 0..items.size {
      any each in ranking { each.index == index }
    })
}

// Whether a ranking has each item once. The pinned items are first, in the order of their turns.
// The others follow with the better ones first, and ties in the policy's order.
internal spec fn is_pinned_sort<T>(
  ranking: [Candidate],
  items: [T],
  is_better: pure fn(T, T) -> Bool,
  categories: pure fn(T) -> List<Text>,
  pins: [Int],
  ties: Ties,
) -> Bool {
  lists_the_items(ranking, items, categories) and every j in 0..ranking.size {
    every i in 0..j {
      first = ranking[i].index
      second = ranking[j].index
      if pins.has(first) or pins.has(second) {
        turn_in(pins, first) < turn_in(pins, second)
      } else if is_better(items[first], items[second]) != is_better(items[second], items[first]) {
        is_better(items[first], items[second])
      } else if ties is :later_wins {
        first > second
      } else {
        first < second
      }
    }
  }
}

internal spec fn is_stable_sort<T>(
  ranking: [Candidate],
  items: [T],
  is_better: pure fn(T, T) -> Bool,
  categories: pure fn(T) -> List<Text>,
  ties: Ties,
) -> Bool {
  is_pinned_sort(ranking, items, is_better, categories, [], ties)
}

// No category has more picks than its cap.
internal spec fn Shortlist.keeps_caps<T>(
  self,
  items: [T],
  categories: pure fn(T) -> List<Text>,
  caps: Caps,
) -> Bool {
  (every pick in @picks { pick.index < items.size }) and every category: List<Text> {
    if cap_of(caps, category) is some(cap) {
      @picks.count(
        pick => items.get(pick.index) is some(item) and category.is_prefix_of(categories(item))
      ) <= cap
    } else {
      true
    }
  }
}

// Each item is picked once, or else has a limit on a category that it's in, which picks have
// filled.
internal spec fn Shortlist.accounts_for<T>(
  self,
  items: [T],
  categories: pure fn(T) -> List<Text>,
  caps: Caps,
) -> Bool {
  @picks.all_distinct(pick => pick.index) and every index, item in items {
    index < @item_count()
      and if @excluded_by(index) is some(limit) {
        not @picks.any(pick => pick.index == index)
          and limit.category.is_prefix_of(categories(item))
          and cap_of(caps, limit.category) == limit.cap
          and limit.filled_by.size == limit.cap
      } else {
        @picks.any(pick => pick.index == index)
      }
  }
}

// The whole answer is the right one for this ranking.
internal spec fn Shortlist.is_true_to(
  self,
  ranking: [Candidate],
  caps: Caps,
  reserves: Reserves,
) -> Bool {
  picks = picks_of(caps, reserves, ranking)
  @has_true_picks(ranking, caps, reserves)
    and @has_true_replacements(ranking, caps, reserves)
    and @has_true_limits(ranking, caps, reserves)
    and @has_true_needed_by(ranking, picks, reserves)
    and are_shortfalls(@shortfalls, picks, reserves)
}

// The picks are those of the walk that leaves room for every due, in the same order. They give each
// category its due, and are as many as the plain walk's.
internal spec fn Shortlist.has_true_picks(
  self,
  ranking: [Candidate],
  caps: Caps,
  reserves: Reserves,
) -> Bool {
  picks = picks_of(caps, reserves, ranking)
  @picks.size == picks.size
    and (every place, pick in picks { @picks[place].index == pick.index })
    and reserve_rules.is_reserved_walk(caps, reserves, ranking, picks)
    and reserve_rules.gives_dues(caps, reserves, ranking, picks)
    and picks.size == plain_picks(caps, ranking).size
}

// An item that's left out is told of its innermost full category. The picks in there are split into
// those ahead of it and those behind it, and each of those is needed by a category that it isn't
// in.
internal spec fn Shortlist.has_true_limits(
  self,
  ranking: [Candidate],
  caps: Caps,
  reserves: Reserves,
) -> Bool {
  opaque

  picks = picks_of(caps, reserves, ranking)
  every item in ranking {
    item.index < @item_count()
      and if @excluded_by(item.index) is some(limit) {
        not picks.has(item)
          and limit.category == limit_of(caps, picks, item)
          and limit.filled_by == indexes_in(picks, limit.category)
          and limit.filled_by == @filled_ahead_of(item.index) + @filled_behind(item.index)
          and every pick in picks {
            is_behind = is_in(pick, limit.category) and precedes(ranking, item, pick)
            @filled_behind(item.index).has(pick.index) == is_behind
              and (not is_behind or not is_in(item, needy_category(reserves, picks, pick)))
          }
      } else {
        picks.has(item)
      }
  }
}

// A pick is needed by the innermost of its categories that has no more picks than its reserve.
internal spec fn Shortlist.has_true_needed_by(
  self,
  ranking: [Candidate],
  picks: [Candidate],
  reserves: Reserves,
) -> Bool {
  opaque

  every item in ranking {
    needy = needy_category(reserves, picks, item)
    item.index < @item_count()
      and if @needed_by(item.index) is some(category) {
        picks.has(item) and needy.size > 0 and category == needy
      } else {
        not picks.has(item) or needy.size == 0
      }
  }
}

// These are just the categories that have fewer picks than their reserves, with both numbers.
internal spec fn are_shortfalls(
  shortfalls: [Shortfall],
  picks: [Candidate],
  reserves: Reserves,
) -> Bool {
  (every each in shortfalls {
    each.reserved == reserve_of(reserves, each.category)
      and each.picked == count_in(picks, each.category)
      and each.picked < each.reserved
  })
    and every category, reserved in reserves.places {
      count_in(picks, category) >= reserved or shortfalls.any(each => each.category == category)
    }
}

// The picks are those of the plain walk, in the same order.
internal spec fn Shortlist.has_plain_picks(self, ranking: [Candidate], caps: Caps) -> Bool {
  picks = plain_picks(caps, ranking)
  @picks.size == picks.size and every place, pick in picks { @picks[place].index == pick.index }
}

// If a pick withdraws, a new walk takes the other picks and its replacement, and nothing else.
// A replacement isn't a pick already. The waiting list has just the replacements, best first, and
// each of them once.
internal spec fn Shortlist.has_true_replacements(
  self,
  ranking: [Candidate],
  caps: Caps,
  reserves: Reserves,
) -> Bool {
  picks = picks_of(caps, reserves, ranking)
  (every pick in @picks {
    every gone in ranking {
      every other in ranking {
        gone.index != pick.index
          or picks_of(caps, reserves, without(ranking, gone)).has(other)
            == ((picks.has(other) and other != gone) or pick.replacement == other.index)
      }
    }
  })
    and (every index: Size {
      @waiting.has(index) == any pick in @picks { pick.replacement == index }
    })
    and follows_order(@waiting, ranking)
    and every index in @waiting {
      any other in ranking { other.index == index and not picks.has(other) }
    }
}

// With no reserves, a pick has no limit. Any other item's is on a category that it's in, and lists
// the picks in there that rank above it, which are as many as the cap. None of its categories
// further in ever fills.
internal spec fn Shortlist.has_true_reasons(self, ranking: [Candidate], caps: Caps) -> Bool {
  every rank, item in ranking {
    item.index < @item_count()
      and if @excluded_by(item.index) is some(limit) {
        not plain_picks(caps, ranking).has(item)
          and is_in(item, limit.category)
          and cap_of(caps, limit.category) == limit.cap
          and limit.filled_by.size == limit.cap
          and limit.filled_by == indexes_in(plain_picks(caps, ranking[..rank]), limit.category)
          and every depth in limit.category.size + 1..=item.path.size {
            not is_full(caps, plain_picks(caps, ranking), item.path[..depth])
          }
      } else {
        plain_picks(caps, ranking).has(item)
      }
  }
}

// What `:refuse` promises of a call that fails with this Tie, or with none. A refusal names a tie
// that really changes the outcome. Otherwise no way of breaking ties would.
internal spec fn is_true_verdict<T>(
  refused: Tie?,
  items: [T],
  is_better: pure fn(T, T) -> Bool,
  categories: pure fn(T) -> List<Text>,
  caps: Caps,
  reserves: Reserves,
) -> Bool {
  every first: List<Candidate> {
    every last: List<Candidate> {
      if are_both_stable_sorts(first, last, items, is_better, categories) {
        if refused is some(tie) {
          is_deciding(tie, first, items, is_better, caps, reserves)
            and not have_same_outcome(caps, reserves, first, last)
        } else {
          no_tie_matters(first, items, is_better, categories, caps, reserves)
            and have_same_outcome(caps, reserves, first, last)
        }
      }
    }
  }
}

// Whether the comparison is consistent, and these are the pinned sorts in which the earlier and the
// later of two equal items win.
internal spec fn are_both_pinned_sorts<T>(
  first: [Candidate],
  last: [Candidate],
  items: [T],
  is_better: pure fn(T, T) -> Bool,
  categories: pure fn(T) -> List<Text>,
  pins: [Int],
) -> Bool {
  is_strict_weak_order(first, (a, b) => is_above(a.index, b.index, items, is_better))
    and is_pinned_sort(first, items, is_better, categories, pins, :earlier_wins)
    and is_pinned_sort(last, items, is_better, categories, pins, :later_wins)
}

internal spec fn are_both_stable_sorts<T>(
  first: [Candidate],
  last: [Candidate],
  items: [T],
  is_better: pure fn(T, T) -> Bool,
  categories: pure fn(T) -> List<Text>,
) -> Bool {
  are_both_pinned_sorts(first, last, items, is_better, categories, [])
}

// Whether an order has each item once, with better items first and ties in any order.
internal spec fn is_any_sort<T>(
  order: [Candidate],
  items: [T],
  is_better: pure fn(T, T) -> Bool,
  categories: pure fn(T) -> List<Text>,
) -> Bool {
  lists_the_items(order, items, categories)
    and rules.has_no_repeats(order)
    and every j in 0..order.size {
      every i in 0..j {
        not is_above(order[j].index, order[i].index, items, is_better)
      }
    }
}

// However its ties were broken, a ranking would lead to the same picks and replacements.
internal spec fn no_tie_matters<T>(
  ranking: [Candidate],
  items: [T],
  is_better: pure fn(T, T) -> Bool,
  categories: pure fn(T) -> List<Text>,
  caps: Caps,
  reserves: Reserves,
) -> Bool {
  opaque

  every order: List<Candidate> {
    if is_any_sort(order, items, is_better, categories) {
      have_same_outcome(caps, reserves, ranking, order)
    }
  }
}

// The two items are equal. The earlier is a pick or its replacement, and the later was left out
// but would fit in that pick's place, and do as much for the reserves that need the pick.
internal spec fn is_deciding<T>(
  tie: Tie,
  ranking: [Candidate],
  items: [T],
  is_better: pure fn(T, T) -> Bool,
  caps: Caps,
  reserves: Reserves,
) -> Bool {
  tie.earlier < tie.later < items.size
    and is_better(items[tie.earlier], items[tie.later])
      == is_better(items[tie.later], items[tie.earlier])
    and any pick in ranking {
      any holder in ranking {
        holder.index == tie.earlier
          and (holder == pick or replacement_of(caps, reserves, ranking, pick) == holder)
          and any rival in ranking {
            picks = picks_of(caps, reserves, ranking)
            rival.index == tie.later
              and is_rival(caps, picks, rival, pick)
              and kinship(reserves, picks, rival, pick) == kinship(reserves, picks, holder, pick)
          }
      }
    }
}

// Each pinned item is picked, and only those that were pinned before it are listed before it.
internal spec fn Shortlist.begins_with(self, pins: [Int]) -> Bool {
  every pin in pins {
    any place, pick in @picks {
      pick.index == pin
        and every earlier in 0..place { turn_in(pins, @picks[earlier].index) < turn_in(pins, pin) }
    }
  }
}

// Whether any choice of the candidates has all the pins before this turn, keeps the caps, and gives
// every category its due.
internal spec fn can_pin(
  pins: [Int],
  turn: Int,
  ranking: [Candidate],
  caps: Caps,
  reserves: Reserves,
) -> Bool {
  any way: List<Candidate> {
    reserve_rules.is_allowed(caps, ranking, way)
      and reserve_rules.gives_dues(caps, reserves, ranking, way)
      and every pin in pins {
        turn_in(pins, pin) >= turn or way.any(each => each.index == pin)
      }
  }
}

// The pins before this one could all be used, but not along with it.
internal spec fn is_first_bad_pin(
  index: Int,
  pins: [Int],
  ranking: [Candidate],
  caps: Caps,
  reserves: Reserves,
) -> Bool {
  pins.has(index)
    and can_pin(pins, turn_in(pins, index), ranking, caps, reserves)
    and not can_pin(pins, turn_in(pins, index) + 1, ranking, caps, reserves)
}
