// Draws random contests, puts them to the package, and has the checks that several tests share.

import random
import shortlist { BadPin, Caps, Pick, Shortlist }
import ./model { Call, Contest, Item, Reserves, innermost_full, is_allowed, overbooked }

const contests_per_call: List<(Call, Int)> = [(:plain, 10), (:with_reserves, 5), (:with_pins, 8)]

// Some contests for each of the three calls, in which every pin can be used.
pub fn usable_contests(seed: u32, size_limit: Int = 50) -> List<Contest> {
  var rng = random.new(seed)
  var contests = List<Contest>()
  for (call, count) in contests_per_call {
    for _ in 0..count {
      var contest = random_contest(edit rng, call, size_limit)
      while contest.first_bad_pin() is some(bad) { contest.pins.retain(pin => pin != bad) }
      contests.push(contest)
    }
  }

  contests
}

// There are few names and scores, so that categories fill up and items tie. Paths differ in length.
// Half of the calls with pins have reserves too. Pins may be repeated, or be just outside the list.
pub fn random_contest(edit rng: random.Rng, call: Call, size_limit: Int = 50) -> Contest {
  names = 1 + rng.below(4)
  scores = 1 + rng.below(one_of(edit rng, [4, 60]))
  size = rng.below(one_of(edit rng, [8, size_limit]))
  items = List.filled_by(size, id => {
    Item { id, score: rng.below(scores), path: random_path(edit rng, names, rng.below(4)) }
  })

  caps = random_caps(edit rng, names)
  has_reserves = call is :with_reserves or (call is :with_pins and rng.below(2) == 0)
  reserves = if has_reserves { random_reserves(edit rng, items, caps) } else { Reserves() }
  pin_count = if call is :with_pins { rng.below(7) } else { 0 }
  pins = List.filled_by(pin_count, _ => rng.below(items.size + 2) - 1)
  Contest {
    call,
    items,
    caps,
    reserves,
    pins,
    ties: if rng.below(2) == 0 { :earlier_wins } else { :later_wins },
  }
}

fn random_caps(edit rng: random.Rng, names: Int) -> Caps {
  var per_level = List<Size?>(), exceptions = Map<List<Text>, Size>()
  for _ in 0..rng.below(4) {
    per_level.push(if rng.below(4) == 0 { none } else { 1 + rng.below(3) })
  }

  for _ in 0..rng.below(4) {
    depth = 1 + rng.below(3)
    exceptions[random_path(edit rng, names, depth)] = rng.below(4)
  }

  Caps { total: rng.below(9), per_level, exceptions }
}

// Reserves that aren't overbooked. Most are for categories that have items, and some are 0.
fn random_reserves(edit rng: random.Rng, items: [Item], caps: Caps) -> Reserves {
  var reserves = Reserves()
  for _ in 0..1 + rng.below(8) {
    with_more = with_random_reserve(edit rng, reserves, items)
    if overbooked(caps, with_more).is_empty() { reserves = with_more }
  }

  reserves
}

pub fn with_random_reserve(
  edit rng: random.Rng,
  take reserves: Reserves,
  items: [Item],
) -> Reserves {
  path = if items.is_empty() or rng.below(8) == 0 {
    random_path(edit rng, 4, 3)
  } else {
    copy items[rng.below(items.size)].path
  }

  if not path.is_empty() { reserves[path[..1 + rng.below(path.size)]] = rng.below(4) }
  reserves
}

fn one_of(edit rng: random.Rng, choices: [Int]) -> Int { choices[rng.below(choices.size)] }

fn random_path(edit rng: random.Rng, names: Int, depth: Int) -> List<Text> {
  List.filled_by(depth, _ => "c{rng.below(names)}")
}

pub fn select(contest: Contest) -> Shortlist { select_by(contest, (a, b) => a.score > b.score) }

pub fn select_by(contest: Contest, is_better: pure fn(Item, Item) -> Bool) -> Shortlist {
  Contest { call, items, caps, reserves, pins, ties } = contest
  match call {
    :plain => shortlist.select(items, is_better, path_of, caps, ties)
    :with_reserves => {
      shortlist.select_with_reserves(items, is_better, path_of, caps, reserves, ties)
    }
    :with_pins => {
      indexes = pins.map(pin => items.find_where(item => item.id == pin) else pin)
      shortlist.select_with_pins(items, is_better, path_of, caps, indexes, reserves, ties)
    }
  }
}

fn path_of(item: Item) -> List<Text> { item.path }

pub fn picked(contest: Contest, list: Shortlist) -> List<Item> {
  list.picks.map(pick => contest.items[pick.index])
}

// The picks that an answer promises if this one withdraws: the others, and its replacement.
pub fn promised_without(pick: Pick, contest: Contest, list: Shortlist) -> List<Item> {
  contest.without(pick.index).ranking().filter(item => {
    pick.replacement == item.id or list.picks.any(other => other.index == item.id)
  })
}

pub fn expect_same(list: Shortlist, expected: Shortlist) {
  expect list.picks == expected.picks
  expect list.waiting == expected.waiting
  expect list.shortfalls == expected.shortfalls
  for index in 0..expected.item_count() {
    expect list.excluded_by(index) == expected.excluded_by(index)
    expect list.filled_ahead_of(index) == expected.filled_ahead_of(index)
    expect list.needed_by(index) == expected.needed_by(index)
  }
}

pub fn expect_true_bad_pin(contest: Contest, bad: BadPin) {
  Contest { items, caps, reserves, pins, .. } = contest
  expect contest.first_bad_pin() == bad.index
  item = items.get(bad.index) else {
    expect bad.reason is :no_such_item
    return
  }

  earlier = contest.pinned(pins[..pins.find(bad.index) else panic("expected a pin")])
  if innermost_full(item, earlier, caps) is some(limit) {
    expect bad.reason == :over_cap(limit)
    return
  }

  :reserved_for(needy) = bad.reason else panic("expected a reserve to be the reason")
  expect not needy.is_empty() and Set.of(needy).size == needy.size
  expect needy.all(category => reserves[category] > 0 and not item.path.starts_with(category))

  // If those categories, and the ones around them, gave up their reserves, the pin could be used.
  rest = reserves.filter((category, _) => not needy.any(each => each.starts_with(category)))
  expect is_allowed(earlier + [item], caps, Contest { ..contest, reserves: rest }.dues())
}
