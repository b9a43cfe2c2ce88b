// Compares the refusals of reserves and of pins with the model.

import random
import shortlist { BadPin, Overbooked, Ties }
import ./helpers/contests { expect_true_bad_pin, random_contest, select, with_random_reserve }
import ./helpers/model { Contest, Reserves, overbooked }

test "reserves are refused just if they're overbooked, whatever the items" (seed: u32) {
  var rng = random.new(seed)
  for _ in 0..5 {
    drawn = random_contest(edit rng, :with_reserves)
    var reserves = Reserves()
    for _ in 0..rng.below(6) {
      reserves = with_random_reserve(edit rng, reserves, drawn.items)
    }

    expected = overbooked(drawn.caps, reserves)
    for items in [drawn.items, []] {
      _ = select(Contest { ..drawn, items, reserves }) catch Overbooked(named) {
        expect expected.filter(each => each.category.starts_with(named.category)) == [named]
        continue
      }

      expect expected.is_empty()
    }
  }
}

test "the first pin that can't be used is refused, with a true reason" (seed: u32) {
  var rng = random.new(seed)
  for _ in 0..4 {
    contest = random_contest(edit rng, :with_pins)
    for ties in Ties.all {
      _ = select(contest.under(ties)) catch failure {
        match failure {
          BadPin(bad) => expect_true_bad_pin(contest, bad)
          else => expect ties is :refuse and contest.first_bad_pin() is none
        }

        continue
      }

      expect contest.first_bad_pin() is none
    }
  }
}
