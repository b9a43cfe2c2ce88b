// A Shortlist keeps its promises if it's made from a walk that agrees with the plain one.

part of shortlist

spec fn Shortlist.reports(self, walk: Walk) -> Bool {
  @waiting == walk.waiting and @picks.size == walk.picks.size and every place, pick in walk.picks {
    @picks[place].index == pick.index
      and @picks[place].replacement == walk.replacements.get(pick.index)
  }
}

proof fn caps_are_kept<T>(
  list: Shortlist,
  walk: Walk,
  items: [T],
  categories: pure fn(T) -> List<Text>,
  caps: Caps,
) {
  require list.reports(walk), walk.is_sound(caps)
  require every pick in walk.picks {
    pick.index < items.size and pick.path == categories(items[pick.index])
  }

  claim list.keeps_caps(items, categories, caps)
}

proof fn replacements_are_true(list: Shortlist, walk: Walk, ranking: [Candidate], caps: Caps) {
  require list.reports(walk), walk.knows_waiting()
  require rules.has_no_repeats(ranking), walk.agrees_with(ranking, caps)

  claim list.has_true_replacements(ranking, caps)

  picks = plain_picks(caps, ranking)

  prove every pick in list.picks {
    every gone in ranking {
      every other in ranking {
        gone.index != pick.index
          or plain_picks(caps, without(ranking, gone)).has(other)
            == ((picks.has(other) and other != gone) or pick.replacement == other.index)
      }
    }
  } by {
    rules.withdrawal(caps, ranking, gone)
  }

  prove every gone, index in walk.replacements {
    (any pick in list.picks { pick.replacement == index })
      and any other in ranking { other.index == index and not picks.has(other) }
  } by {
    prove every candidate in ranking {
      if candidate.index == gone {
        (any pick in list.picks { pick.replacement == index })
          and any other in ranking { other.index == index and not picks.has(other) }
      }
    } by {
      rules.replacement_is_new(caps, ranking, candidate)
    }
  }
}

proof fn reasons_are_true(list: Shortlist, walk: Walk, ranking: [Candidate], caps: Caps) {
  require walk.is_sound(caps), rules.has_no_repeats(ranking), walk.agrees_with(ranking, caps)
  require every item in ranking {
    item.index < list.item_count()
      and if list.exclusions.limit_on(item.index) is some(limit) {
        not walk.picks.any(pick => pick.index == item.index)
          and exclusions.is_innermost(limit, item.path, walk, caps)
          and exclusions.describes(limit, walk)
      } else {
        walk.picks.any(pick => pick.index == item.index)
      }
  }

  claim list.has_true_reasons(ranking, caps)

  prove every turn, item in ranking {
    if list.exclusions.limit_on(item.index) is some(limit) {
      cap_of(caps, limit.category) == limit.cap
        and limit.filled_by == indexes_in(plain_picks(caps, ranking[..turn]), limit.category)
    }
  } by {
    if list.exclusions.limit_on(item.index) is some(found) {
      rules.innermost_was_full(caps, ranking, turn, found.category.size)
    }
  }
}
