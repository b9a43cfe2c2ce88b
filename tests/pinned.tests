// Compares `select_with_pins` with a slow model that's written from the ticket's words.

import random
import shortlist { BadPin, Caps, Shortlist, Tie, Ties }
import ./contests { Contest, Item, random_contest, random_reserves }
import ./dues { Reserves, can_meet, count_in, dues_of, needing }
import ./model { exceeds_a_cap, expect_same, full_limits, model_picks, picked, ranking }

// The pins are ids, so they stay the same when an item withdraws.
data Page { items: List<Item>, caps: Caps, reserves: Reserves, pins: List<Int> }

// Half of these have reserves. Pins may be repeated, or be just outside the list.
fn random_page(edit rng: random.Rng, size_limit: Int = 50) -> Page {
  Contest { items, caps, .. } = random_contest(edit rng, size_limit)
  reserves = if rng.below(2) == 0 { random_reserves(edit rng, items, caps) } else { Reserves() }
  var pins = List<Int>()
  for _ in 0..rng.below(7) { pins.push(rng.below(items.size + 2) - 1) }
  Page { items, caps, reserves, pins }
}

fn usable_page(edit rng: random.Rng, size_limit: Int = 50) -> Page {
  var page = random_page(edit rng, size_limit)
  while page.first_bad_pin() is some(bad) { page.pins.retain(pin => pin != bad) }
  page
}

fn Page.without(self, gone: Size) -> Page {
  Page {
    ..self,
    items: @items.filter(item => item.id != gone),
    pins: @pins.filter(pin => pin != gone),
  }
}

fn Page.select(self, ties: Ties) -> Shortlist {
  shortlist.select_with_pins(
    @items,
    (a, b) => a.score > b.score,
    item => item.path,
    @caps,
    @pins.map(pin => @items.find_where(item => item.id == pin) else pin),
    @reserves,
    ties,
  )
}

fn Page.pinned(self, pins: [Int]) -> List<Item> {
  var pinned = List<Item>()
  for pin in pins {
    if @items.first_where(item => item.id == pin) is some(item) { pinned.push_unique(item) }
  }

  pinned
}

fn Page.first_bad_pin(self) -> Int? {
  dues = dues_of(@items, @caps, @reserves)
  for turn, pin in @pins {
    pinned = @pinned(@pins[..turn + 1])
    if not @items.any(item => item.id == pin) { return pin }
    if exceeds_a_cap(pinned, @caps) or not can_meet(dues, pinned, @caps) { return pin }
  }

  none
}

fn Page.unpinned(self, ties: Ties) -> List<Item> {
  ranking(@items, ties).filter(item => not @pins.has(item.id))
}

fn Page.picks(self, ties: Ties) -> List<Item> {
  dues = dues_of(@items, @caps, @reserves)
  var picks = @pinned(@pins)
  for item in @unpinned(ties) {
    if not exceeds_a_cap(picks + [item], @caps) and can_meet(dues, picks + [item], @caps) {
      picks.push(item)
    }
  }

  picks
}

const pages_per_seed = 4

test "the first pin that can't be used is refused, with a true reason" (seed: u32) {
  var rng = random.new(seed)
  for _ in 0..pages_per_seed {
    page = random_page(edit rng)
    for ties in Ties.all {
      _ = page.select(ties) catch failure {
        match failure {
          BadPin(bad) => expect_true_refusal(page, bad)
          else => expect ties is :refuse and page.first_bad_pin() is none
        }

        continue
      }

      expect page.first_bad_pin() is none
    }
  }
}

fn expect_true_refusal(page: Page, bad: BadPin) {
  expect page.first_bad_pin() == bad.index
  item = page.items.get(bad.index) else {
    expect bad.reason is :no_such_item
    return
  }

  earlier = page.pinned(page.pins[..page.pins.find(bad.index) else panic("expected a pin")])
  full = full_limits(item, earlier, page.caps)
  if full.last() is some(limit) {
    expect bad.reason == :over_cap(limit)
    return
  }

  :reserved_for(needy) = bad.reason else panic("expected a reserve to be the reason")
  expect not needy.is_empty() and Set.of(needy).size == needy.size
  expect needy.all(category => page.reserves[category] > 0 and not item.path.starts_with(category))

  // If those categories, and the ones around them, gave up their reserves, the pin could be used.
  rest = page.reserves.filter((category, _) => not needy.any(each => each.starts_with(category)))
  expect can_meet(dues_of(page.items, page.caps, rest), earlier + [item], page.caps)
}

test "a comparison that answers at random makes no difference to the pins" (seed: u32) {
  var rng = random.new(seed)
  var page = random_page(edit rng, size_limit: 150)
  if rng.below(2) == 0 { page.caps = Caps { total: 60 } }  // So that long lists are sorted too.
  Page { items, caps, reserves, pins } = page
  wins = items.map(_ => items.map(_ => rng.below(2) == 0))
  list = shortlist.select_with_pins(
    items,
    (a, b) => wins[a.id][b.id],
    item => item.path,
    caps,
    pins,
    reserves,
  ) catch BadPin(bad) {
    expect_true_refusal(page, bad)
    return
  }

  picks = picked(items, list)
  expect page.first_bad_pin() is none
  expect picks.starts_with(page.pinned(pins)) and not exceeds_a_cap(picks, caps)
}
