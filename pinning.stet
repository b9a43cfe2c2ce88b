// Selects with the pins ranked first, and then refuses the first of them that wasn't picked.

part of shortlist

fn select_pinned<T>(
  items: [T],
  is_better: pure fn(T, T) -> Bool,
  categories: pure fn(T) -> List<Text>,
  caps: Caps,
  pins: [Int],
  reserves: Reserves,
  ties: Ties,
) -> Shortlist fails BadPin | Tie {
  spec is_booked = has_room(caps, reserves)

  claim if ties is not :refuse { succeeds or fails BadPin }
  claim if is_booked and succeeds {
    result.begins_with(pins)
      and result.item_count() == items.size
      and result.keeps_caps(items, categories, caps)
      and result.accounts_for(items, categories, caps)
  }

  claim every ranking: List<Candidate> {
    if is_booked and is_pinned_sort(ranking, items, is_better, categories, pins, ties) {
      if fails BadPin { index, .. } {
        is_first_bad_pin(index, pins, ranking, caps, reserves)
      } else {
        fails
          or (can_pin(pins, pins.size, ranking, caps, reserves)
            and result.is_true_to(ranking, caps, reserves))
      }
    }
  }

  claim every first: List<Candidate> {
    every last: List<Candidate> {
      if is_booked
          and ties is :refuse
          and are_both_pinned_sorts(first, last, items, is_better, categories, pins) {
        (fails Tie) == not have_same_outcome(caps, reserves, first, last)
      }
    }
  }

  claim before Walk.over(held, _, _) {
    not has_room(caps, reserves) or held.size <= pool_bound(caps.total, reserves) + 1
  }

  pinned = Pins.of(pins)
  entries = pinned.entries_of(items)
  proof entries_rank_pins_first(entries, items, is_better, categories, pinned, pins)
  list = select_within(
    entries,
    (a, b) => outranks(a, b, is_better),
    entry => categories(entry.item),
    caps,
    pinned,
    reserves,
    ties,
  )

  proof if is_booked {
    entries_stand_for_items(list, entries, items, categories, caps, pinned)
    pins_are_judged(list, items, is_better, categories, caps, pinned, pins, reserves, ties)
  }

  refuse_bad_pin(list, pinned)
  list
}

// Fails unless the picks begin with the pinned items.
fn refuse_bad_pin(list: Shortlist, pins: Pins) fails BadPin {
  spec order = pins.indexes.keys()

  claim if fails BadPin { index, .. } {
    any place, pin in order {
      pin == index and list.leads_with(order, place) and not list.leads_with(order, place + 1)
    }
  } else {
    list.leads_with(order, order.size)
  }

  for place, index in pins.indexes.keys() {
    invariant list.leads_with(pins.indexes.keys(), place)

    if not (0 <= index < list.item_count()) { fail BadPin { index, reason: :no_such_item } }
    if list.picks.get(place)?.index != index {
      fail BadPin { index, reason: list.problem_with(index) }
    }
  }
}

// Only earlier pins are ahead of a pinned item, so any other picks in its limit are reserved.
fn Shortlist.problem_with(self, pin: Size) -> PinProblem {
  behind = @filled_behind(pin)
  if behind.is_empty() and @excluded_by(pin) is some(limit) { return :over_cap(limit) }
  :reserved_for(Set.of(behind.filter_map(pick => @needy_categories.get(pick))).keys())
}
