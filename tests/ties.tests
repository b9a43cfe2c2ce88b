// Compares what all three calls do under `:refuse` with the model.

import random
import shortlist { Tie }
import ./helpers/contests { expect_same, picked, promised_without, select, usable_contests }

test "a refusal comes just when a tie decides a pick or a replacement" (seed: u32) {
  var rng = random.new(seed)
  for drawn in usable_contests(seed, size_limit: 20) {
    contest = drawn.under(:earlier_wins)
    expected = contest.outcome()
    list = select(contest.under(:refuse)) catch Tie { earlier, later } {
      expect earlier < later and contest.items[earlier].score == contest.items[later].score
      expect not contest.pins.has(earlier) and not contest.pins.has(later)
      expect contest.under(:later_wins).outcome() != expected

      // The earlier one has a place, which the later one would take if they changed positions.
      var swapped = copy contest
      swapped.items.swap(earlier, later)
      expect expected.any(((pick, replacement)) => pick == earlier or replacement == earlier)
      expect swapped.outcome() != expected
      continue
    }

    expect_same(list, select(contest))
    expect contest.under(:later_wins).outcome() == expected
    var shuffled = copy contest
    rng.shuffle(edit shuffled.items)
    expect shuffled.outcome() == expected
  }
}

test "with no reserves or pins, the tie that's named is between two that could swap" (seed: u32) {
  for drawn in usable_contests(seed).filter(each => each.call is :plain) {
    contest = drawn.under(:refuse)
    list = select(contest) catch Tie(tie) {
      expect contest.deciding_ties().has(tie)
      continue
    }

    expect contest.deciding_ties().is_empty()
    expect_same(list, select(contest.under(:earlier_wins)))
  }
}

test "after a withdrawal, :refuse takes the replacement or refuses over the next one" (seed: u32) {
  for drawn in usable_contests(seed) {
    contest = drawn.under(:refuse)
    list = select(contest) catch Tie(_) { continue }
    for pick in list.picks {
      rest = contest.without(pick.index)
      promised = promised_without(pick, contest, list)
      expect rest.picks() == promised
      again = select(rest) catch Tie(tie) {
        earlier = rest.items[tie.earlier]
        later = rest.items[tie.later]
        expect not promised.has(earlier) and not promised.has(later)
        if rest.call is :plain {
          expect rest.deciding_ties().has(Tie { earlier: earlier.id, later: later.id })
        }

        continue
      }

      expect picked(rest, again) == promised
    }
  }
}
