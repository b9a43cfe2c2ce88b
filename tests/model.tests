// Compares the package with a slow model that's written from SPEC.md, and shares none of its code.

import random
import shortlist { Caps, Limit, Shortlist }

// The id is the item's position before any withdrawal.
data Item { id: Size, score: Int, path: List<Text> }
data Contest { items: List<Item>, caps: Caps }

// There are few names and scores, so that categories fill up and items tie. Paths differ in length.
fn random_contest(edit rng: random.Rng) -> Contest {
  names = 1 + rng.below(4)
  scores = 1 + rng.below(one_of(edit rng, [4, 60]))
  size = rng.below(one_of(edit rng, [8, 50]))
  items = List.filled_by(size, id => {
    Item { id, score: rng.below(scores), path: random_path(edit rng, names, rng.below(4)) }
  })

  var per_level = List<Size?>(), exceptions = Map<List<Text>, Size>()
  for _ in 0..rng.below(4) {
    per_level.push(if rng.below(4) == 0 { none } else { 1 + rng.below(3) })
  }

  for _ in 0..rng.below(4) {
    depth = 1 + rng.below(3)
    exceptions[random_path(edit rng, names, depth)] = rng.below(4)
  }

  Contest { items, caps: Caps { total: rng.below(9), per_level, exceptions } }
}

fn one_of(edit rng: random.Rng, choices: [Int]) -> Int { choices[rng.below(choices.size)] }

fn random_path(edit rng: random.Rng, names: Int, depth: Int) -> List<Text> {
  List.filled_by(depth, _ => "c{rng.below(names)}")
}

fn cap_of(caps: Caps, category: [Text]) -> Size? {
  by_depth: List<Size?> = [some(caps.total)] + caps.per_level
  if caps.exceptions.has(category) { return caps.exceptions[category] }
  try by_depth.get(category.size)
}

fn exceeds_a_cap(items: [Item], caps: Caps) -> Bool {
  for item in items {
    for depth in 0..=item.path.size {
      category = item.path[..depth]
      cap = cap_of(caps, category) else continue
      if items.count(other => other.path.starts_with(category)) > cap { return true }
    }
  }

  false
}

fn ranking(items: [Item]) -> List<Item> { items.sorted_by(item => -item.score) }

fn model_picks(items: [Item], caps: Caps) -> List<Item> {
  var picks = List<Item>()
  for item in ranking(items) {
    if not exceeds_a_cap(picks + [item], caps) { picks.push(item) }
  }

  picks
}

// Returns the limits on an item that these picks have filled, outermost first.
fn full_limits(item: Item, picks: [Item], caps: Caps) -> List<Limit> {
  var limits = List<Limit>()
  for depth in 0..=item.path.size {
    category = item.path[..depth]
    filled_by = picks.filter(pick => pick.path.starts_with(category)).map(pick => pick.id)
    if cap_of(caps, category) is some(cap) and filled_by.size == cap {
      limits.push(Limit { category, cap, filled_by })
    }
  }

  limits
}

fn select(items: [Item], caps: Caps) -> Shortlist {
  shortlist.select(items, (a, b) => a.score > b.score, item => item.path, caps)
}

fn picked(items: [Item], list: Shortlist) -> List<Item> {
  list.picks.map(pick => items[pick.index])
}

const contests_per_seed = 10

test "the picks are those of a walk down a stable sort" (seed: u32) {
  var rng = random.new(seed)
  for _ in 0..contests_per_seed {
    Contest { items, caps } = random_contest(edit rng)
    picks = picked(items, select(items, caps))
    expect not exceeds_a_cap(picks, caps)
    expect picks == model_picks(items, caps)
  }
}

test "every other item names its innermost limit that picks ahead of it filled" (seed: u32) {
  var rng = random.new(seed)
  for _ in 0..contests_per_seed {
    Contest { items, caps } = random_contest(edit rng)
    list = select(items, caps)
    picks = model_picks(items, caps)
    var picks_ahead = List<Item>()
    for item in ranking(items) {
      if picks.has(item) {
        expect list.excluded_by(item.id) is none
        picks_ahead.push(item)
      } else {
        expect list.excluded_by(item.id) == try full_limits(item, picks_ahead, caps).last()
      }
    }
  }
}

test "when a pick withdraws, its replacement and nobody else steps in" (seed: u32) {
  var rng = random.new(seed)
  for _ in 0..contests_per_seed {
    Contest { items, caps } = random_contest(edit rng)
    list = select(items, caps)
    for pick in list.picks {
      rest = items.filter(item => item.id != pick.index)
      expected = ranking(rest).filter(item => {
        pick.replacement == item.id or list.picks.any(other => other.index == item.id)
      })

      expect model_picks(rest, caps) == expected
      expect picked(rest, select(rest, caps)) == expected
      expect expected.size == list.picks.size - Int(pick.replacement is none)
    }

    waiting = ranking(items).filter(item => list.picks.any(pick => pick.replacement == item.id))
    expect list.waiting == waiting.map(item => item.id)
  }
}
