// Has the package proved for every caller. No program imports this file, and none of it is run.
//
// Stet proves a generic function only for the types and closures that it's given, and a claim only
// covers one call. So the functions here make real calls, with items that can stand for anyone's:
// - `select_by_score` has any consistent comparison, since that ranks a list as some scores would.
// - `select_twice` makes a second call after a withdrawal, to show that the replacement is chosen.
// - `select_by_any_comparison` has any comparison at all, to show that nothing panics or hangs.
// - `ask_about` shows that the answer's own methods don't panic either.

part proofs/renumbering

import ./reserve_rules { after_round, after_rounds, have_same_outcome, picks_of }
import ./reserves { Reserves }
import ./rules { count_in, turn_in, without }
import ./shortlist {
  BadPin, Caps, Overbooked, Shortlist, Tie, Ties, are_both_stable_sorts, can_pin, is_first_bad_pin,
  is_pinned_sort, is_stable_sort,
}
import ./walk { Candidate }

// Which of the three calls to make, with the arguments that only it takes.
pub type Call = plain | with_reserves(Reserved) | with_pins(List<Int>, Reserved)
pub type Reserved = Map<List<Text>, Size> where (it.get([]) else 0) == 0

fn Call.pins(self) -> [Int] {
  from self

  if self is :with_pins(pins, _) { pins } else { [] }
}

fn Call.checked_reserves(self, caps: Caps) -> Reserves {
  match self {
    :plain => Reserves.empty()
    :with_reserves(reserves) | :with_pins(_, reserves) => Reserves.within(caps, reserves)
  }
}

inline fn Call.make<T>(
  self,
  items: [T],
  is_better: pure fn(T, T) -> Bool,
  categories: pure fn(T) -> List<Text>,
  caps: Caps,
  ties: Ties,
) -> Shortlist {
  match self {
    :plain => shortlist.select(items, is_better, categories, caps, ties)
    :with_reserves(reserves) => {
      shortlist.select_with_reserves(items, is_better, categories, caps, reserves, ties)
    }
    :with_pins(pins, reserves) => {
      shortlist.select_with_pins(items, is_better, categories, caps, pins, reserves, ties)
    }
  }
}

pub data Item { score: Int, path: List<Text> }

fn has_higher_score(a: Item, b: Item) -> Bool { a.score > b.score }

fn is_better_than(a: Item, b: Item, or_equal: Bool) -> Bool {
  if or_equal { a.score >= b.score } else { a.score > b.score }
}

fn path_of(item: Item) -> List<Text> { item.path }

// The claims on the calls are about any ranking that's a stable sort. This shows that there always
// is one, by making it with the standard library's sort. The comparison may use > or >=.
pub fn select_by_score(
  call: Call,
  items: [Item],
  caps: Caps,
  ties: Ties,
  or_equal: Bool,
) -> Shortlist {
  spec pins = call.pins()

  claim if fails BadPin(_) { call is :with_pins(_, _) }
  claim if call.checked_reserves(caps) returns _ {
    succeeds or fails BadPin or (ties is :refuse and fails Tie)
  }

  claim if succeeds { result.begins_with(pins) }
  claim if call.checked_reserves(caps) returns checked
      and sorted_with_pins(items, pins, ties) returns ranking {
    if fails BadPin { index, .. } {
      is_first_bad_pin(index, pins, ranking, caps, checked)
    } else {
      (call is not :with_pins(_, _) or can_pin(pins, pins.size, ranking, caps, checked))
        and (fails or is_true_answer(result, call, ranking, caps, checked))
    }
  }

  claim if ties is :refuse
      and not (fails BadPin)
      and call.checked_reserves(caps) returns checked
      and sorted_with_pins(items, pins, :earlier_wins) returns first
      and sorted_with_pins(items, pins, :later_wins) returns last {
    fails == not have_same_outcome(caps, checked, first, last)
  }

  claim if call.checked_reserves(caps) returns checked {
    every ranking: List<Candidate> {
      if is_pinned_sort(ranking, items, has_higher_score, path_of, pins, ties) {
        if fails BadPin { index, .. } {
          is_first_bad_pin(index, pins, ranking, caps, checked)
        } else {
          fails or is_true_answer(result, call, ranking, caps, checked)
        }
      }
    }
  }

  prove if call is not :with_pins(_, _)
      and sorted_with_pins(items, pins, :earlier_wins) returns first
      and sorted_with_pins(items, pins, :later_wins) returns last {
    are_both_stable_sorts(first, last, items, (x, y) => is_better_than(x, y, or_equal), path_of)
  }

  call.make(items, (x, y) => is_better_than(x, y, or_equal), path_of, caps, ties)
}

spec fn is_true_answer(
  list: Shortlist,
  call: Call,
  ranking: [Candidate],
  caps: Caps,
  reserves: Reserves,
) -> Bool {
  list.is_true_to(ranking, caps, reserves)
    and if call is :plain {
      list.has_plain_picks(ranking, caps) and list.has_true_reasons(ranking, caps)
    }
}

// Makes a second call after an item withdraws, in which the later items have moved down by one. If
// it was a pick, that call takes the other picks and its replacement, and nothing else.
//
// Returns none if the first call refuses a pin. The second never does, whichever item withdraws.
pub fn select_twice(
  call: Call,
  items: [Item],
  caps: Caps,
  ties: Ties,
  or_equal: Bool,
  gone: Size,
) -> (Shortlist, Shortlist)? {
  require gone < items.size

  claim succeeds or fails Overbooked or fails Tie
  claim if call.checked_reserves(caps) returns _ and ties is not :refuse { succeeds }
  claim if succeeds {
    if result is some((before, after)) {
      is_handed_over(before, after, gone, items.size)
    } else {
      call is :with_pins(_, _)
    }
  }

  checked = call.checked_reserves(caps)
  before = select_by_score(call, items, caps, ties, or_equal) catch BadPin(_) { return none }

  var rest = copy items
  rest.remove(gone)
  again = call.without(gone)

  ranking = sorted_with_pins(items, call.pins(), ties)
  spec withdrawn = Candidate { index: gone, path: items[gone].path }
  proof stays_pinned(ranking, items, rest, call.pins(), again.pins(), withdrawn, ties)
  proof pins_stay_usable(before, ranking, call.pins(), again.pins(), withdrawn, caps, checked)

  after = select_by_score(again, rest, caps, ties, or_equal)
  proof hands_over(before, after, ranking, items, withdrawn, caps, checked)

  (before, after)
}

// The same call, after the item at `gone` has been removed.
fn Call.without(self, gone: Size) -> Call {
  if self is :with_pins(pins, reserves) {
    :with_pins(pins_without(pins, gone), reserves)
  } else {
    self
  }
}

// The pins on the other items, after the one at `gone` has been removed.
fn pins_without(pins: [Int], gone: Size) -> List<Int> {
  claim are_renumbered(result, pins, gone)

  var remaining = List<Int>()
  for turn, pin in pins {
    invariant remaining.size <= turn and are_renumbered(remaining, pins[..turn], gone)

    if pin != gone {
      remaining.push(if pin > gone { pin - 1 } else { pin })
    }
  }

  remaining
}

spec fn is_handed_over(before: Shortlist, after: Shortlist, gone: Int, item_count: Int) -> Bool {
  every withdrawn in before.picks {
    every index in 0..item_count {
      if withdrawn.index == gone and index != gone {
        after.picks.any(pick => pick.index == moved(index, gone))
          == (before.picks.any(pick => pick.index == index) or withdrawn.replacement == index)
      }
    }
  }
}

// An item's index after the one at `gone` has been removed.
spec fn moved(index: Int, gone: Int) -> Int {
  if index > gone { index - 1 } else { index }
}

fn sorted_by_score(items: [Item], ties: Ties) -> List<Candidate> {
  claim is_stable_sort(result, items, has_higher_score, path_of, ties)

  var ranking = List.filled_by(items.size, position => {
    index = if ties is :later_wins { items.size - 1 - position } else { position }
    Candidate { index, path: items[index].path }
  })

  spec in_line = ranking
  prove every index in 0..items.size {
    in_line[if ties is :later_wins { items.size - 1 - index } else { index }].index == index
  }

  ranking.sort_with((a, b) => items[a.index].score > items[b.index].score)
  ranking
}

fn sorted_with_pins(items: [Item], pins: [Int], ties: Ties) -> List<Candidate> {
  claim is_pinned_sort(result, items, has_higher_score, path_of, pins, ties)

  var ranking = sorted_by_score(items, ties)
  ranking.sort_by_int(each => pins.find(each.index) else pins.size)
  ranking
}

// Listing whom each item beats can express any comparison at all, even one that goes in circles.
pub data Rival { id: Int, beats: List<Int>, path: List<Text> }

fn beats(a: Rival, b: Rival) -> Bool { a.beats.has(b.id) }
fn categories_of(rival: Rival) -> List<Text> { rival.path }

// Whatever numbers the reserves and the pins are, they're refused or used without a panic.
pub fn select_by_any_comparison(call: Call, rivals: [Rival], caps: Caps, ties: Ties) -> Shortlist {
  claim never panics
  claim terminates
  claim if call is :plain and ties is not :refuse { succeeds }
  claim if succeeds {
    result.begins_with(call.pins())
      and result.keeps_caps(rivals, categories_of, caps)
      and result.accounts_for(rivals, categories_of, caps)
  }

  call.make(rivals, beats, categories_of, caps, ties)
}

// Asks an answer all that it can be asked about an item. Only the claim matters, so the replies are
// dropped.
pub fn ask_about(list: Shortlist, index: Size) {
  require index < list.item_count()

  claim never panics

  _ = list.excluded_by(index)
  _ = list.needed_by(index)
  _ = list.filled_ahead_of(index)
  _ = list.filled_behind(index)
}
