// Random items and caps, for the tests to share.

import random
import shortlist { Caps, Ties }
import ./dues { overbooked }

// The id is the item's position before any withdrawal.
pub data Item { id: Size, score: Int, path: List<Text> }
pub data Contest { items: List<Item>, caps: Caps, ties: Ties }

// There are few names and scores, so that categories fill up and items tie. Paths differ in length.
pub fn random_contest(edit rng: random.Rng, size_limit: Int = 50) -> Contest {
  names = 1 + rng.below(4)
  scores = 1 + rng.below(one_of(edit rng, [4, 60]))
  size = rng.below(one_of(edit rng, [8, size_limit]))
  items = List.filled_by(size, id => {
    Item { id, score: rng.below(scores), path: random_path(edit rng, names, rng.below(4)) }
  })

  var per_level = List<Size?>(), exceptions = Map<List<Text>, Size>()
  for _ in 0..rng.below(4) {
    per_level.push(if rng.below(4) == 0 { none } else { 1 + rng.below(3) })
  }

  for _ in 0..rng.below(4) {
    depth = 1 + rng.below(3)
    exceptions[random_path(edit rng, names, depth)] = rng.below(4)
  }

  caps = Caps { total: rng.below(9), per_level, exceptions }
  Contest { items, caps, ties: if rng.below(2) == 0 { :earlier_wins } else { :later_wins } }
}

// Reserves that aren't overbooked. Most are for categories that have items, and some are 0.
pub fn random_reserves(edit rng: random.Rng, items: [Item], caps: Caps) -> Map<List<Text>, Size> {
  var reserves = Map<List<Text>, Size>()
  for _ in 0..1 + rng.below(8) {
    with_more = with_random_reserve(edit rng, reserves, items)
    if overbooked(caps, with_more).is_empty() { reserves = with_more }
  }

  reserves
}

pub fn with_random_reserve(
  edit rng: random.Rng,
  take reserves: Map<List<Text>, Size>,
  items: [Item],
) -> Map<List<Text>, Size> {
  path = if items.is_empty() or rng.below(8) == 0 {
    random_path(edit rng, 4, 3)
  } else {
    copy items[rng.below(items.size)].path
  }

  if not path.is_empty() { reserves[path[..1 + rng.below(path.size)]] = rng.below(4) }
  reserves
}

fn one_of(edit rng: random.Rng, choices: [Int]) -> Int { choices[rng.below(choices.size)] }

fn random_path(edit rng: random.Rng, names: Int, depth: Int) -> List<Text> {
  List.filled_by(depth, _ => "c{rng.below(names)}")
}
