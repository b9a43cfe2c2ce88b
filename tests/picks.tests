// Compares the answers of all three calls with the model.

import random
import shortlist { Shortfall, Tie, Ties }
import ./helpers/contests {
  expect_same, picked, promised_without, random_contest, select, select_by, usable_contests,
}
import ./helpers/model { Contest, Item, count_in, exceeds_a_cap, innermost_full, needy_category }

test "the picks are the pins, and then what fits and leaves room for every due" (seed: u32) {
  for contest in usable_contests(seed) {
    picks = picked(contest, select(contest))
    expect picks == contest.picks()
    if contest.reserves.is_empty() { expect picks == contest.plain_picks() }
    expect not exceeds_a_cap(picks, contest.caps)
    expect picks.size == Contest { ..contest, pins: [] }.plain_picks().size
    expect contest.dues().all((category, due) => count_in(picks, category) >= due)
  }
}

test "a limit's picks are ahead of the item, or needed by a category that it isn't in" (seed: u32) {
  for contest in usable_contests(seed) {
    list = select(contest)
    picks = contest.picks()
    var picks_ahead = List<Item>()
    for item in contest.ranking() {
      ahead = list.filled_ahead_of(item.id)
      behind = list.filled_behind(item.id)
      if picks.has(item) {
        expect list.excluded_by(item.id) is none and ahead.is_empty() and behind.is_empty()
        picks_ahead.push(item)
        continue
      }

      limit = try innermost_full(item, picks, contest.caps)
      expect list.excluded_by(item.id) == limit
      expect ahead == limit.filled_by.filter(id => picks_ahead.any(pick => pick.id == id))
      expect behind == limit.filled_by.filter(id => not ahead.has(id))
      for pick in behind { expect not item.path.starts_with(try list.needed_by(pick)) }
      if contest.reserves.is_empty() {
        expect behind.is_empty() and innermost_full(item, picks_ahead, contest.caps) == limit
      }
    }
  }
}

test "the shortfalls and the needed picks follow from the picks" (seed: u32) {
  for contest in usable_contests(seed) {
    list = select(contest)
    picks = picked(contest, list)
    counts = contest.reserves.map((category, reserved) => {
      Shortfall { category, reserved, picked: count_in(picks, category) }
    })

    expect list.shortfalls == counts.filter(each => each.picked < each.reserved)
    for item in contest.items {
      needy = if picks.has(item) { needy_category(item, picks, contest.reserves) } else { none }
      expect list.needed_by(item.id).map(path => copy path) == needy
    }
  }
}

test "when a pick withdraws, pinned or not, its replacement and nobody else steps in" (seed: u32) {
  for contest in usable_contests(seed) {
    list = select(contest)
    for pick in list.picks {
      rest = contest.without(pick.index)
      promised = promised_without(pick, contest, list)
      expect rest.picks() == promised
      expect picked(rest, select(rest)) == promised
      expect promised.size == list.picks.size - Int(pick.replacement is none)
    }

    waiting = contest.ranking().filter(item => list.picks.any(pick => pick.replacement == item.id))
    expect list.waiting == waiting.map(item => item.id)
  }
}

test "reserves of 0 change nothing" (seed: u32) {
  var rng = random.new(seed)
  plain = random_contest(edit rng, :plain)
  reserves: model.Reserves = Map.of(plain.items, item => (item.path, 0))
  expect_same(select(Contest { ..plain, call: :with_reserves, reserves }), select(plain))
}

test "an empty list of pins changes nothing, even if the comparison uses >=" (seed: u32) {
  var rng = random.new(seed)
  drawn = random_contest(edit rng, :with_pins)
  for ties in Ties.all {
    contest = Contest { ..drawn, pins: [], ties }
    expected = select_by(
      Contest { ..contest, call: :with_reserves },
      (a, b) => a.score >= b.score,
    ) catch Tie { earlier, later } {
      expect select(contest) fails Tie { earlier, later }
      continue
    }

    expect_same(select(contest), expected)
  }
}
