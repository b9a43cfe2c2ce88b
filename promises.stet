// What `select` promises, in the terms of rules.stet. None of this is compiled.

part of shortlist

// Whether a ranking has each item once, with better items first and ties in the policy's order.
internal spec fn is_stable_sort<T>(
  ranking: [Candidate],
  items: [T],
  is_better: pure fn(T, T) -> Bool,
  categories: pure fn(T) -> List<Text>,
  ties: Ties,
) -> Bool {
  (every each in ranking {
    each.index < items.size and each.path == categories(items[each.index])
  })
    and (every index in 0..items.size {
      any each in ranking { each.index == index }
    })
    and every j in 0..ranking.size {
      every i in 0..j {
        first = ranking[i].index
        second = ranking[j].index
        if is_better(items[first], items[second]) != is_better(items[second], items[first]) {
          is_better(items[first], items[second])
        } else if ties is :later_wins {
          first > second
        } else {
          first < second
        }
      }
    }
}

// No category has more picks than its cap.
internal spec fn Shortlist.keeps_caps<T>(
  self,
  items: [T],
  categories: pure fn(T) -> List<Text>,
  caps: Caps,
) -> Bool {
  (every pick in @picks { pick.index < items.size }) and every category: List<Text> {
    if cap_of(caps, category) is some(cap) {
      @picks.count(
        pick => items.get(pick.index) is some(item) and category.is_prefix_of(categories(item))
      ) <= cap
    } else {
      true
    }
  }
}

// Each item is picked once, or else has a limit on a category that it's in, which picks have
// filled.
internal spec fn Shortlist.accounts_for<T>(
  self,
  items: [T],
  categories: pure fn(T) -> List<Text>,
  caps: Caps,
) -> Bool {
  @picks.all_distinct(pick => pick.index) and every index, item in items {
    index < @item_count()
      and if @excluded_by(index) is some(limit) {
        not @picks.any(pick => pick.index == index)
          and limit.category.is_prefix_of(categories(item))
          and cap_of(caps, limit.category) == limit.cap
          and limit.filled_by.size == limit.cap
      } else {
        @picks.any(pick => pick.index == index)
      }
  }
}

// The picks are those of the plain walk, in the same order.
internal spec fn Shortlist.has_plain_picks(self, ranking: [Candidate], caps: Caps) -> Bool {
  picks = plain_picks(caps, ranking)
  @picks.size == picks.size and every place, pick in picks { @picks[place].index == pick.index }
}

// If a pick withdraws, the plain walk takes the other picks and its replacement, and nothing else.
// A replacement isn't a pick already. The waiting list has just the replacements, best first, and
// each of them once.
internal spec fn Shortlist.has_true_replacements(self, ranking: [Candidate], caps: Caps) -> Bool {
  picks = plain_picks(caps, ranking)
  (every pick in @picks {
    every gone in ranking {
      every other in ranking {
        gone.index != pick.index
          or plain_picks(caps, without(ranking, gone)).has(other)
            == ((picks.has(other) and other != gone) or pick.replacement == other.index)
      }
    }
  })
    and (every index: Size {
      @waiting.has(index) == any pick in @picks { pick.replacement == index }
    })
    and follows_order(@waiting, ranking)
    and every index in @waiting {
      any other in ranking { other.index == index and not picks.has(other) }
    }
}

// A pick has no limit. Any other item's is on a category that it's in, and lists the picks in there
// that rank above it, which are as many as the cap. None of its categories further in ever fills.
internal spec fn Shortlist.has_true_reasons(self, ranking: [Candidate], caps: Caps) -> Bool {
  every turn, item in ranking {
    item.index < @item_count()
      and if @excluded_by(item.index) is some(limit) {
        not plain_picks(caps, ranking).has(item)
          and is_in(item, limit.category)
          and cap_of(caps, limit.category) == limit.cap
          and limit.filled_by.size == limit.cap
          and limit.filled_by == indexes_in(plain_picks(caps, ranking[..turn]), limit.category)
          and every depth in limit.category.size + 1..=item.path.size {
            not is_full(caps, plain_picks(caps, ranking), item.path[..depth])
          }
      } else {
        plain_picks(caps, ranking).has(item)
      }
  }
}
