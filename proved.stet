// A generic function is proved for the types and closures that it's given. Any consistent
// comparison ranks a list as some scores would, so the items here have any score and any path.

part proofs/renumbering

import ./reserve_rules { after_round, after_rounds, have_same_outcome, picks_of }
import ./reserves { Reserves }
import ./rules { count_in, turn_in, without }
import ./shortlist {
  BadPin, Caps, Overbooked, Shortlist, Tie, Ties, can_pin, is_first_bad_pin, is_pinned_sort,
  is_stable_sort,
}
import ./walk { Candidate }

pub data Item { score: Int, path: List<Text> }

fn has_higher_score(a: Item, b: Item) -> Bool { a.score > b.score }

fn is_better_than(a: Item, b: Item, or_equal: Bool) -> Bool {
  if or_equal { a.score >= b.score } else { a.score > b.score }
}

fn path_of(item: Item) -> List<Text> { item.path }

// The claims on `select` are about any ranking that's a stable sort. This shows that there always
// is one, by making it with the standard library's sort. The comparison may use > or >=.
pub fn select_by_score(items: [Item], caps: Caps, ties: Ties, or_equal: Bool) -> Shortlist {
  claim if ties is not :refuse { succeeds }
  claim if succeeds and sorted_by_score(items, ties) returns ranking {
    result.has_plain_picks(ranking, caps)
      and result.is_true_to(ranking, caps, Reserves.empty())
      and result.has_true_reasons(ranking, caps)
  }

  claim if ties is :refuse
      and sorted_by_score(items, :earlier_wins) returns first
      and sorted_by_score(items, :later_wins) returns last {
    fails == not have_same_outcome(caps, Reserves.empty(), first, last)
  }

  claim every ranking: List<Candidate> {
    if succeeds and is_stable_sort(ranking, items, has_higher_score, path_of, ties) {
      result.has_plain_picks(ranking, caps) and result.is_true_to(ranking, caps, Reserves.empty())
    }
  }

  shortlist.select(items, (x, y) => is_better_than(x, y, or_equal), path_of, caps, ties)
}

pub fn select_by_score_with_reserves(
  items: [Item],
  caps: Caps,
  reserves: Map<List<Text>, Size>,
  ties: Ties,
  or_equal: Bool,
) -> Shortlist {
  require (reserves.get([]) else 0) == 0

  claim if Reserves.within(caps, reserves) returns _ and ties is not :refuse { succeeds }
  claim if succeeds
      and Reserves.within(caps, reserves) returns checked
      and sorted_by_score(items, ties) returns ranking {
    result.is_true_to(ranking, caps, checked)
  }

  claim if ties is :refuse
      and Reserves.within(caps, reserves) returns checked
      and sorted_by_score(items, :earlier_wins) returns first
      and sorted_by_score(items, :later_wins) returns last {
    fails == not have_same_outcome(caps, checked, first, last)
  }

  claim if succeeds and Reserves.within(caps, reserves) returns checked {
    every ranking: List<Candidate> {
      if is_stable_sort(ranking, items, has_higher_score, path_of, ties) {
        result.is_true_to(ranking, caps, checked)
      }
    }
  }

  shortlist.select_with_reserves(
    items,
    (x, y) => is_better_than(x, y, or_equal),
    path_of,
    caps,
    reserves,
    ties,
  )
}

pub fn select_by_score_with_pins(
  items: [Item],
  caps: Caps,
  pins: [Int],
  reserves: Map<List<Text>, Size>,
  ties: Ties,
  or_equal: Bool,
) -> Shortlist {
  require (reserves.get([]) else 0) == 0

  claim if Reserves.within(caps, reserves) returns _ and ties is not :refuse {
    succeeds or fails BadPin
  }

  claim if succeeds { result.begins_with(pins) }
  claim if Reserves.within(caps, reserves) returns checked
      and sorted_with_pins(items, pins, ties) returns ranking {
    if fails BadPin { index, .. } {
      is_first_bad_pin(index, pins, ranking, caps, checked)
    } else {
      can_pin(pins, pins.size, ranking, caps, checked)
        and (fails or result.is_true_to(ranking, caps, checked))
    }
  }

  claim if ties is :refuse
      and not (fails BadPin)
      and Reserves.within(caps, reserves) returns checked
      and sorted_with_pins(items, pins, :earlier_wins) returns first
      and sorted_with_pins(items, pins, :later_wins) returns last {
    fails == not have_same_outcome(caps, checked, first, last)
  }

  claim if Reserves.within(caps, reserves) returns checked {
    every ranking: List<Candidate> {
      if is_pinned_sort(ranking, items, has_higher_score, path_of, pins, ties) {
        if fails BadPin { index, .. } {
          is_first_bad_pin(index, pins, ranking, caps, checked)
        } else {
          fails or result.is_true_to(ranking, caps, checked)
        }
      }
    }
  }

  shortlist.select_with_pins(
    items,
    (x, y) => is_better_than(x, y, or_equal),
    path_of,
    caps,
    pins,
    reserves,
    ties,
  )
}

// Makes a real second call after an item withdraws, in which the later items have moved down by
// one. If it was a pick, that call takes the other picks and its replacement, and nothing else.
pub fn select_twice(
  items: [Item],
  caps: Caps,
  ties: Ties,
  or_equal: Bool,
  gone: Size,
) -> (Shortlist, Shortlist) {
  require gone < items.size

  claim if ties is not :refuse { succeeds }
  claim if succeeds { is_handed_over(result.0, result.1, gone, items.size) }

  var rest = copy items
  rest.remove(gone)
  before = select_by_score(items, caps, ties, or_equal)
  after = select_by_score(rest, caps, ties, or_equal)

  ranking = sorted_by_score(items, ties)
  spec withdrawn = Candidate { index: gone, path: items[gone].path }
  proof stays_sorted(ranking, items, rest, withdrawn, ties)
  proof hands_over(before, after, ranking, items, withdrawn, caps, Reserves.empty())

  (before, after)
}

pub fn select_twice_with_reserves(
  items: [Item],
  caps: Caps,
  reserves: Map<List<Text>, Size>,
  ties: Ties,
  or_equal: Bool,
  gone: Size,
) -> (Shortlist, Shortlist) {
  require gone < items.size, (reserves.get([]) else 0) == 0

  claim if Reserves.within(caps, reserves) returns _ and ties is not :refuse { succeeds }
  claim if succeeds { is_handed_over(result.0, result.1, gone, items.size) }

  checked = Reserves.within(caps, reserves)
  var rest = copy items
  rest.remove(gone)
  before = select_by_score_with_reserves(items, caps, reserves, ties, or_equal)
  after = select_by_score_with_reserves(rest, caps, reserves, ties, or_equal)

  ranking = sorted_by_score(items, ties)
  spec withdrawn = Candidate { index: gone, path: items[gone].path }
  proof stays_sorted(ranking, items, rest, withdrawn, ties)
  proof hands_over(before, after, ranking, items, withdrawn, caps, checked)

  (before, after)
}

// Returns none if the first call refuses a pin. The second never does, whichever item withdraws.
pub fn select_twice_with_pins(
  items: [Item],
  caps: Caps,
  pins: [Int],
  reserves: Map<List<Text>, Size>,
  ties: Ties,
  or_equal: Bool,
  gone: Size,
) -> (Shortlist, Shortlist)? {
  require gone < items.size, (reserves.get([]) else 0) == 0

  claim succeeds or fails Overbooked or fails Tie
  claim if Reserves.within(caps, reserves) returns _ and ties is not :refuse { succeeds }
  claim if succeeds and result is some((before, after)) {
    is_handed_over(before, after, gone, items.size)
  }

  checked = Reserves.within(caps, reserves)
  before = select_by_score_with_pins(items, caps, pins, reserves, ties, or_equal) catch BadPin(_) {
    return none
  }

  var rest = copy items
  rest.remove(gone)
  remaining = pins_without(pins, gone)

  ranking = sorted_with_pins(items, pins, ties)
  spec withdrawn = Candidate { index: gone, path: items[gone].path }
  proof stays_pinned(ranking, items, rest, pins, remaining, withdrawn, ties)
  proof pins_stay_usable(before, ranking, pins, remaining, withdrawn, caps, checked)

  after = select_by_score_with_pins(rest, caps, remaining, reserves, ties, or_equal)
  proof hands_over(before, after, ranking, items, withdrawn, caps, checked)

  (before, after)
}

// The pins on the other items, after the one at `gone` has been removed.
fn pins_without(pins: [Int], gone: Size) -> List<Int> {
  claim are_renumbered(result, pins, gone)

  var remaining = List<Int>()
  for turn, pin in pins {
    invariant remaining.size <= turn and are_renumbered(remaining, pins[..turn], gone)

    if pin != gone {
      remaining.push(if pin > gone { pin - 1 } else { pin })
    }
  }

  remaining
}

spec fn is_handed_over(before: Shortlist, after: Shortlist, gone: Int, item_count: Int) -> Bool {
  every withdrawn in before.picks {
    every index in 0..item_count {
      if withdrawn.index == gone and index != gone {
        after.picks.any(pick => pick.index == moved(index, gone))
          == (before.picks.any(pick => pick.index == index) or withdrawn.replacement == index)
      }
    }
  }
}

// An item's index after the one at `gone` has been removed.
spec fn moved(index: Int, gone: Int) -> Int {
  if index > gone { index - 1 } else { index }
}

fn sorted_by_score(items: [Item], ties: Ties) -> List<Candidate> {
  claim is_stable_sort(result, items, has_higher_score, path_of, ties)

  var ranking = List.filled_by(items.size, position => {
    index = if ties is :later_wins { items.size - 1 - position } else { position }
    Candidate { index, path: items[index].path }
  })

  spec in_line = ranking
  prove every index in 0..items.size {
    in_line[if ties is :later_wins { items.size - 1 - index } else { index }].index == index
  }

  ranking.sort_with((a, b) => items[a.index].score > items[b.index].score)
  ranking
}

fn sorted_with_pins(items: [Item], pins: [Int], ties: Ties) -> List<Candidate> {
  claim is_pinned_sort(result, items, has_higher_score, path_of, pins, ties)

  var ranking = sorted_by_score(items, ties)
  ranking.sort_by_int(each => pins.find(each.index) else pins.size)
  ranking
}

// Listing whom each item beats can express any comparison at all, even one that goes in circles.
pub data Rival { id: Int, beats: List<Int>, path: List<Text> }

fn beats(a: Rival, b: Rival) -> Bool { a.beats.has(b.id) }
fn categories_of(rival: Rival) -> List<Text> { rival.path }

pub fn select_by_any_comparison(rivals: [Rival], caps: Caps, ties: Ties) -> Shortlist {
  claim never panics
  claim terminates
  claim if ties is not :refuse { succeeds }
  claim if succeeds {
    result.keeps_caps(rivals, categories_of, caps)
      and result.accounts_for(rivals, categories_of, caps)
  }

  shortlist.select(rivals, beats, categories_of, caps, ties)
}

// However large the reserves are, they're refused or used without a panic.
pub fn select_by_any_comparison_with_reserves(
  rivals: [Rival],
  caps: Caps,
  reserves: Map<List<Text>, Size>,
  ties: Ties,
) -> Shortlist {
  require (reserves.get([]) else 0) == 0

  claim never panics
  claim terminates
  claim if succeeds {
    result.keeps_caps(rivals, categories_of, caps)
      and result.accounts_for(rivals, categories_of, caps)
  }

  shortlist.select_with_reserves(rivals, beats, categories_of, caps, reserves, ties)
}

// Whatever numbers the pins are, they're refused or used without a panic.
pub fn select_by_any_comparison_with_pins(
  rivals: [Rival],
  caps: Caps,
  pins: [Int],
  reserves: Map<List<Text>, Size>,
  ties: Ties,
) -> Shortlist {
  require (reserves.get([]) else 0) == 0

  claim never panics
  claim terminates
  claim if succeeds {
    result.begins_with(pins)
      and result.keeps_caps(rivals, categories_of, caps)
      and result.accounts_for(rivals, categories_of, caps)
  }

  shortlist.select_with_pins(rivals, beats, categories_of, caps, pins, reserves, ties)
}

// Asking about any of the items is safe too.
pub fn is_excluded(list: Shortlist, index: Size) -> Bool {
  require index < list.item_count()

  claim never panics

  list.excluded_by(index) is not none
}

pub fn has_to_do_with_reserves(list: Shortlist, index: Size) -> Bool {
  require index < list.item_count()

  claim never panics

  list.needed_by(index) is not none or not list.filled_behind(index).is_empty()
}
