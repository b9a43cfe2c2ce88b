// Compares `select_with_reserves` with the model in dues.tests.

import random
import shortlist { Caps, Overbooked, Shortfall, Shortlist, Tie, Ties }
import ./contests { Contest, Item, random_contest, random_reserves, with_random_reserve }
import ./dues { Reserves, count_in, dues_of, needing, overbooked, reserved_picks }
import ./model { exceeds_a_cap, expect_same, full_limits, model_picks, picked, ranking }

fn select(items: [Item], caps: Caps, reserves: Reserves, ties: Ties) -> Shortlist {
  shortlist.select_with_reserves(
    items,
    (a, b) => a.score > b.score,
    item => item.path,
    caps,
    reserves,
    ties,
  )
}

const contests_per_seed = 5

test "reserves are refused just if they're overbooked, whatever the items" (seed: u32) {
  var rng = random.new(seed)
  for _ in 0..contests_per_seed {
    Contest { items, caps, ties } = random_contest(edit rng)
    var reserves = Reserves()
    for _ in 0..rng.below(6) { reserves = with_random_reserve(edit rng, reserves, items) }
    expected = overbooked(caps, reserves)
    for offered in [items, []] {
      _ = select(offered, caps, reserves, ties) catch Overbooked(named) {
        expect expected.filter(each => each.category.starts_with(named.category)) == [named]
        continue
      }

      expect expected.is_empty()
    }
  }
}

// The picks, each with whoever a new call without it would add, in the order of their ids.
fn outcome(items: [Item], caps: Caps, reserves: Reserves, ties: Ties) -> List<(Size, Size?)> {
  picks = reserved_picks(items, caps, reserves, ties)
  picks.sorted_by(pick => pick.id).map(pick => {
    again = reserved_picks(items.filter(item => item != pick), caps, reserves, ties)
    (pick.id, again.first_where(item => not picks.has(item))?.id)
  })
}

test "with reserves, a refusal comes just when a tie decides a pick or a replacement" (seed: u32) {
  var rng = random.new(seed)
  for _ in 0..contests_per_seed {
    Contest { items, caps, .. } = random_contest(edit rng, size_limit: 20)
    reserves = random_reserves(edit rng, items, caps)
    expected = outcome(items, caps, reserves, :earlier_wins)
    list = select(items, caps, reserves, :refuse) catch Tie { earlier, later } {
      expect earlier < later and items[earlier].score == items[later].score
      expect outcome(items, caps, reserves, :later_wins) != expected

      // The earlier one has a place, which the later one would take if they changed positions.
      var swapped = copy items
      swapped.swap(earlier, later)
      expect expected.any(((pick, replacement)) => pick == earlier or replacement == earlier)
      expect outcome(swapped, caps, reserves, :earlier_wins) != expected
      continue
    }

    expect_same(list, select(items, caps, reserves, :earlier_wins))
    expect outcome(items, caps, reserves, :later_wins) == expected
    var shuffled = copy items
    rng.shuffle(edit shuffled)
    expect outcome(shuffled, caps, reserves, :earlier_wins) == expected
  }
}

test "with reserves, a refusal after a withdrawal is never over a pick" (seed: u32) {
  var rng = random.new(seed)
  for _ in 0..contests_per_seed {
    Contest { items, caps, .. } = random_contest(edit rng)
    reserves = random_reserves(edit rng, items, caps)
    list = select(items, caps, reserves, :refuse) catch Tie(_) { continue }
    for pick in list.picks {
      rest = items.filter(item => item.id != pick.index)
      expected = ranking(rest, :earlier_wins).filter(item => {
        pick.replacement == item.id or list.picks.any(other => other.index == item.id)
      })

      again = select(rest, caps, reserves, :refuse) catch Tie { earlier, later } {
        expect not expected.has(rest[earlier]) and not expected.has(rest[later])
        continue
      }

      expect picked(rest, again) == expected
    }
  }
}

test "with a comparison that answers at random, the caps and the dues still hold" (seed: u32) {
  var rng = random.new(seed)
  for _ in 0..contests_per_seed {
    Contest { items, caps, ties } = random_contest(edit rng)
    reserves = random_reserves(edit rng, items, caps)
    wins = items.map(_ => items.map(_ => rng.below(2) == 0))
    list = shortlist.select_with_reserves(
      items,
      (a, b) => wins[a.id][b.id],
      item => item.path,
      caps,
      reserves,
      ties,
    )

    picks = picked(items, list)
    expect not exceeds_a_cap(picks, caps)
    expect picks.size == model_picks(items, caps, ties).size
    expect dues_of(items, caps, reserves).all((category, due) => count_in(picks, category) >= due)
    for item in items.filter(each => not picks.has(each)) {
      expect list.excluded_by(item.id) == try full_limits(item, picks, caps).last()
    }
  }
}
