// Gives all three calls comparisons other than >.

import random
import shortlist { BadPin, Caps, Tie, Ties }
import ./helpers/contests {
  expect_same, expect_true_bad_pin, picked, random_contest, select, select_by, usable_contests,
}
import ./helpers/model { Contest, count_in, exceeds_a_cap, innermost_full }

test "a comparison that uses >= gives the same answer or refusal as one that uses >" (seed: u32) {
  for drawn in usable_contests(seed) {
    for ties in Ties.all {
      contest = drawn.under(ties)
      expected = select(contest) catch Tie { earlier, later } {
        expect select_by(contest, (a, b) => a.score >= b.score) fails Tie { earlier, later }
        continue
      }

      expect_same(select_by(contest, (a, b) => a.score >= b.score), expected)
    }
  }
}

test "a comparison that answers at random breaks no cap, due or pin" (seed: u32) {
  var rng = random.new(seed)
  for drawn in usable_contests(seed) {
    for ties in Ties.all {
      expect_to_survive_random_answers(edit rng, drawn.under(ties))
    }
  }

  // This one's pins may be bad, and its pool may be long enough for a sort to misplace them.
  var large = random_contest(edit rng, :with_pins, size_limit: 150)
  if rng.below(2) == 0 { large.caps = Caps { total: 60 } }
  expect_to_survive_random_answers(edit rng, large.under(:earlier_wins))
}

fn expect_to_survive_random_answers(edit rng: random.Rng, contest: Contest) {
  Contest { items, caps, pins, ties, .. } = contest
  wins = items.map(_ => items.map(_ => rng.below(2) == 0))
  list = select_by(contest, (a, b) => wins[a.id][b.id]) catch failure {
    match failure {
      BadPin(bad) => expect_true_bad_pin(contest, bad)
      else => expect ties is :refuse
    }

    return
  }

  picks = picked(contest, list)
  expect contest.first_bad_pin() is none and picks.starts_with(contest.pinned(pins))
  expect not exceeds_a_cap(picks, caps)
  expect picks.size == contest.plain_picks().size
  expect contest.dues().all((category, due) => count_in(picks, category) >= due)
  for item in items {
    expect picks.count(pick => pick == item) == Int(list.excluded_by(item.id) is none)
    if not picks.has(item) {
      expect list.excluded_by(item.id) == try innermost_full(item, picks, caps)
    }
  }
}
