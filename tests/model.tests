// Compares the package with a slow model that's written from SPEC.md, and shares none of its code.

import random
import shortlist { Caps, Limit, Shortlist, Tie, Ties }
import ./contests { Contest, Item, random_contest }

pub fn cap_of(caps: Caps, category: [Text]) -> Size? {
  by_depth: List<Size?> = [some(caps.total)] + caps.per_level
  if caps.exceptions.has(category) { return caps.exceptions[category] }
  try by_depth.get(category.size)
}

pub fn exceeds_a_cap(items: [Item], caps: Caps) -> Bool {
  for item in items {
    for depth in 0..=item.path.size {
      category = item.path[..depth]
      cap = cap_of(caps, category) else continue
      if items.count(other => other.path.starts_with(category)) > cap { return true }
    }
  }

  false
}

pub fn ranking(items: [Item], ties: Ties) -> List<Item> {
  in_line = if ties is :later_wins { items.reversed() } else { copy items }
  in_line.sorted_by(item => -item.score)
}

pub fn model_picks(items: [Item], caps: Caps, ties: Ties) -> List<Item> {
  var picks = List<Item>()
  for item in ranking(items, ties) {
    if not exceeds_a_cap(picks + [item], caps) { picks.push(item) }
  }

  picks
}

// Returns the limits on an item that these picks have filled, outermost first.
pub fn full_limits(item: Item, picks: [Item], caps: Caps) -> List<Limit> {
  var limits = List<Limit>()
  for depth in 0..=item.path.size {
    category = item.path[..depth]
    filled_by = picks.filter(pick => pick.path.starts_with(category)).map(pick => pick.id)
    if cap_of(caps, category) is some(cap) and filled_by.size == cap {
      limits.push(Limit { category, cap, filled_by })
    }
  }

  limits
}

fn select(items: [Item], caps: Caps, ties: Ties) -> Shortlist {
  shortlist.select(items, (a, b) => a.score > b.score, item => item.path, caps, ties)
}

pub fn picked(items: [Item], list: Shortlist) -> List<Item> {
  list.picks.map(pick => items[pick.index])
}

const contests_per_seed = 10

fn select_with_at_least(items: [Item], caps: Caps, ties: Ties) -> Shortlist {
  shortlist.select(items, (a, b) => a.score >= b.score, item => item.path, caps, ties)
}

pub fn expect_same(list: Shortlist, expected: Shortlist) {
  expect list.picks == expected.picks
  expect list.waiting == expected.waiting
  expect list.shortfalls == expected.shortfalls
  for index in 0..expected.item_count() {
    expect list.excluded_by(index) == expected.excluded_by(index)
    expect list.filled_ahead_of(index) == expected.filled_ahead_of(index)
    expect list.needed_by(index) == expected.needed_by(index)
  }
}

test "a comparison that uses >= gives the same answer or refusal as one that uses >" (seed: u32) {
  var rng = random.new(seed)
  for _ in 0..contests_per_seed {
    Contest { items, caps, .. } = random_contest(edit rng)
    for ties in Ties.all {
      expected = select(items, caps, ties) catch Tie { earlier, later } {
        expect select_with_at_least(items, caps, ties) fails Tie { earlier, later }
        continue
      }

      expect_same(select_with_at_least(items, caps, ties), expected)
    }
  }
}

test "with a comparison that answers at random, the caps hold and every limit is full" (seed: u32) {
  var rng = random.new(seed)
  for _ in 0..contests_per_seed {
    Contest { items, caps, .. } = random_contest(edit rng)
    wins = items.map(_ => items.map(_ => rng.below(2) == 0))
    for ties in Ties.all {
      list = shortlist.select(
        items,
        (a, b) => wins[a.id][b.id],
        item => item.path,
        caps,
        ties,
      ) catch _ {
        expect ties is :refuse
        continue
      }

      picks = picked(items, list)
      expect not exceeds_a_cap(picks, caps)
      for item in items {
        expect picks.count(pick => pick == item) == Int(list.excluded_by(item.id) is none)
        if not picks.has(item) {
          expect list.excluded_by(item.id) == try full_limits(item, picks, caps).last()
        }
      }
    }
  }
}
