// A stable sort of the entries has the pins first, so a pin that isn't in its place can't be used.

part of shortlist

// The first picks are this many of the pins.
spec fn Shortlist.leads_with(self, order: [Int], count: Int) -> Bool {
  count <= order.size and count <= @picks.size and every place in 0..count {
    @picks[place].index == order[place] and order[place] < @item_count()
  }
}

proof fn turns_agree(pinned: Pins, pins: [Int]) {
  require pinned.follows(pins)

  spec order = pinned.indexes.keys()

  claim every place, pin in order { turn_in(order, pin) == place }
  claim every a: Int {
    every b: Int {
      (turn_in(order, a) < turn_in(order, b)) == (turn_in(pins, a) < turn_in(pins, b))
    }
  }
}

proof fn entries_rank_pins_first<T>(
  entries: [pins_module.Entry<T>],
  items: [T],
  is_better: pure fn(T, T) -> Bool,
  categories: pure fn(T) -> List<Text>,
  pinned: Pins,
  pins: [Int],
) {
  require pinned.follows(pins), pins_module.are_entries_of(entries, items, pinned)

  claim every ranking: List<Candidate> {
    every ties: Ties {
      if is_pinned_sort(ranking, items, is_better, categories, pins, ties) {
        is_stable_sort(
          ranking,
          entries,
          (a, b) => outranks(a, b, is_better),
          entry => categories(entry.item),
          ties,
        )
      }
    }
  }

  claim every ranking: List<Candidate> {
    if lists_the_items(ranking, items, categories)
        and is_strict_weak_order(ranking, (a, b) => is_above(a.index, b.index, items, is_better)) {
      is_strict_weak_order(
        ranking,
        (a, b) => is_above(a.index, b.index, entries, (x, y) => outranks(x, y, is_better)),
      )
    }
  }

  turns_agree(pinned, pins)
}

proof fn entries_stand_for_items<T>(
  list: Shortlist,
  entries: [pins_module.Entry<T>],
  items: [T],
  categories: pure fn(T) -> List<Text>,
  caps: Caps,
  pinned: Pins,
) {
  require pins_module.are_entries_of(entries, items, pinned)
  require list.keeps_caps(entries, entry => categories(entry.item), caps)
  require list.accounts_for(entries, entry => categories(entry.item), caps)

  claim list.keeps_caps(items, categories, caps) and list.accounts_for(items, categories, caps)
}

proof fn pins_are_judged<T>(
  list: Shortlist,
  items: [T],
  is_better: pure fn(T, T) -> Bool,
  categories: pure fn(T) -> List<Text>,
  caps: Caps,
  pinned: Pins,
  pins: [Int],
  reserves: Reserves,
  ties: Ties,
) {
  require has_room(caps, reserves), pinned.follows(pins), list.item_count() == items.size
  require every ranking: List<Candidate> {
    if is_pinned_sort(ranking, items, is_better, categories, pins, ties) {
      list.has_true_picks(ranking, caps, reserves)
    }
  }

  spec order = pinned.indexes.keys()

  claim if list.leads_with(order, order.size) { list.begins_with(pins) }
  claim every ranking: List<Candidate> {
    if is_pinned_sort(ranking, items, is_better, categories, pins, ties) {
      list.leads_where_it_can(ranking, caps, order, pins, reserves)
    }
  } by {
    leads_just_if_usable(list, ranking, caps, pinned, pins, reserves)
  }
}

spec fn Shortlist.leads_where_it_can(
  self,
  ranking: [Candidate],
  caps: Caps,
  order: [Int],
  pins: [Int],
  reserves: Reserves,
) -> Bool {
  (not @leads_with(order, order.size) or can_pin(pins, pins.size, ranking, caps, reserves))
    and every place, pin in order {
      if @leads_with(order, place) and not @leads_with(order, place + 1) {
        is_first_bad_pin(pin, pins, ranking, caps, reserves)
      }
    }
}

// Each pinned candidate is only preceded by those that were pinned before it.
spec fn has_pins_first(ranking: [Candidate], pins: [Int]) -> Bool {
  every j in 0..ranking.size {
    every i in 0..j {
      not pins.has(ranking[j].index)
        or turn_in(pins, ranking[i].index) < turn_in(pins, ranking[j].index)
    }
  }
}

proof fn leads_just_if_usable(
  list: Shortlist,
  ranking: [Candidate],
  caps: Caps,
  pinned: Pins,
  pins: [Int],
  reserves: Reserves,
) {
  require reserve_rules.is_contest(caps, reserves, ranking), ranking.size <= 1 << 48
  require pinned.follows(pins), has_pins_first(ranking, pins)
  require list.has_true_picks(ranking, caps, reserves),
    every each in ranking { each.index < list.item_count() }

  spec order = pinned.indexes.keys()

  claim list.leads_where_it_can(ranking, caps, order, pins, reserves)

  picks = picks_of(caps, reserves, ranking)
  prove if list.leads_with(order, order.size) {
    can_pin(pins, pins.size, ranking, caps, reserves)
  } by {
    picked_pins_are_usable(pins, pins.size, ranking, caps, reserves)
  }

  prove every place, pin in order {
    if list.leads_with(order, place) and not list.leads_with(order, place + 1) {
      is_first_bad_pin(pin, pins, ranking, caps, reserves)
    }
  } by {
    prove every earlier in pins {
      turn_in(pins, earlier) >= turn_in(pins, pin) or picks.any(each => each.index == earlier)
    } by {
      prove turn_in(pins, earlier) >= turn_in(pins, pin)
        or picks[turn_in(order, earlier)].index == earlier
    }

    picked_pin_is_in_place(place, ranking, caps, pinned, pins, reserves)
    unpicked_pin_is_unusable(pin, pins, ranking, caps, reserves)
  }
}

internal proof fn picked_pins_are_usable(
  pins: [Int],
  turn: Int,
  ranking: [Candidate],
  caps: Caps,
  reserves: Reserves,
) {
  spec picks = picks_of(caps, reserves, ranking)

  require reserve_rules.is_contest(caps, reserves, ranking), ranking.size <= 1 << 48
  require every pin in pins {
    turn_in(pins, pin) >= turn or picks.any(each => each.index == pin)
  }

  claim can_pin(pins, turn, ranking, caps, reserves)

  reserve_rules.picks_are_fair(caps, reserves, ranking)
  reserve_rules.picks_follow_the_rules(caps, reserves, ranking)
}

proof fn picked_pin_is_in_place(
  place: Int,
  ranking: [Candidate],
  caps: Caps,
  pinned: Pins,
  pins: [Int],
  reserves: Reserves,
) {
  spec order = pinned.indexes.keys()
  spec picks = picks_of(caps, reserves, ranking)

  require reserve_rules.is_contest(caps, reserves, ranking),
    pinned.follows(pins),
    has_pins_first(ranking, pins)
  require 0 <= place < order.size, place <= picks.size
  require every earlier in 0..place { picks[earlier].index == order[earlier] }

  claim every at, pick in picks { pick.index != order[place] or at == place }

  turns_agree(pinned, pins)
  reserve_rules.picks_are_fair(caps, reserves, ranking)
  prove every at, pick in picks { pick.index != order[place] or at <= place } by {
    if pick.index == order[place] and at > place {
      // Whatever has its place would be an earlier pin, and those are all in their own.
      prove precedes(ranking, picks[place], pick)
      prove turn_in(pins, picks[place].index) < turn_in(pins, pick.index)
      turn = turn_in(order, picks[place].index)
      prove turn < place and picks[turn].index == picks[place].index
    }
  }
}

// A way to use it would have the picks ahead of it too, since those are all earlier pins.
proof fn unpicked_pin_is_unusable(
  pin: Int,
  pins: [Int],
  ranking: [Candidate],
  caps: Caps,
  reserves: Reserves,
) {
  spec picks = picks_of(caps, reserves, ranking)

  require rules.has_no_repeats(ranking), has_pins_first(ranking, pins)
  require reserve_rules.is_reserved_walk(caps, reserves, ranking, picks)
  require pins.has(pin), not picks.any(each => each.index == pin)

  claim not can_pin(pins, turn_in(pins, pin) + 1, ranking, caps, reserves)

  prove every way: List<Candidate> {
    if reserve_rules.is_allowed(caps, ranking, way) and every each in pins {
      turn_in(pins, each) > turn_in(pins, pin) or way.any(one => one.index == each)
    } {
      not reserve_rules.gives_dues(caps, reserves, ranking, way)
    }
  } by {
    next = with_index(way, pin)
    prove ranking.has(next) and not picks.has(next)
    prove every pick in picks { way.has(pick) or not precedes(ranking, pick, next) }
  }
}
