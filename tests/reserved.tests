// Compares `select_with_reserves` with the model in dues.tests.

import random
import shortlist { Caps, Overbooked, Shortfall, Shortlist, Tie, Ties }
import ./contests { Contest, Item, random_contest, random_reserves, with_random_reserve }
import ./dues { Reserves, count_in, dues_of, needing, overbooked, reserved_picks }
import ./model { exceeds_a_cap, expect_same, full_limits, model_picks, picked, ranking }

fn select(items: [Item], caps: Caps, reserves: Reserves, ties: Ties) -> Shortlist {
  shortlist.select_with_reserves(
    items,
    (a, b) => a.score > b.score,
    item => item.path,
    caps,
    reserves,
    ties,
  )
}

const contests_per_seed = 5

test "reserves are refused just if they're overbooked, whatever the items" (seed: u32) {
  var rng = random.new(seed)
  for _ in 0..contests_per_seed {
    Contest { items, caps, ties } = random_contest(edit rng)
    var reserves = Reserves()
    for _ in 0..rng.below(6) { reserves = with_random_reserve(edit rng, reserves, items) }
    expected = overbooked(caps, reserves)
    for offered in [items, []] {
      _ = select(offered, caps, reserves, ties) catch Overbooked(named) {
        expect expected.filter(each => each.category.starts_with(named.category)) == [named]
        continue
      }

      expect expected.is_empty()
    }
  }
}

test "with a comparison that answers at random, the caps and the dues still hold" (seed: u32) {
  var rng = random.new(seed)
  for _ in 0..contests_per_seed {
    Contest { items, caps, ties } = random_contest(edit rng)
    reserves = random_reserves(edit rng, items, caps)
    wins = items.map(_ => items.map(_ => rng.below(2) == 0))
    list = shortlist.select_with_reserves(
      items,
      (a, b) => wins[a.id][b.id],
      item => item.path,
      caps,
      reserves,
      ties,
    )

    picks = picked(items, list)
    expect not exceeds_a_cap(picks, caps)
    expect picks.size == model_picks(items, caps, ties).size
    expect dues_of(items, caps, reserves).all((category, due) => count_in(picks, category) >= due)
    for item in items.filter(each => not picks.has(each)) {
      expect list.excluded_by(item.id) == try full_limits(item, picks, caps).last()
    }
  }
}
