import sim
import tasks

data Article { score: Int, section: Text, author: Text }

fn article(score: Int, section: Str, author: Str) -> Article { Article { score, section, author } }

fn best_of(offered: [Article], caps: Caps) -> Shortlist {
  select(offered, (a, b) => a.score > b.score, each => [each.section, each.author], caps)
}

fn Shortlist.indexes(self) -> List<Size> { @picks.map(pick => pick.index) }

const front_page = Caps { total: 4, per_level: [2, 1] }

// They're in order, so that an index is also a rank.
const articles: List<Article> = [
  article(99, "news", "Ann"),
  article(98, "news", "Ann"),
  article(97, "news", "Bo"),
  article(96, "news", "Cy"),
  article(95, "sport", "Ann"),
  article(94, "arts", "Di"),
  article(93, "arts", "Ed"),
  article(92, "arts", "Di"),
]

test "an author's cap applies within each section" {
  expect best_of(articles, front_page).indexes() == [0, 2, 4, 5]
}

test "the picks are listed best first" {
  expect best_of(articles.reversed(), front_page).indexes() == [7, 5, 3, 2]
}

test "an exception can raise a cap, or shut a category out" {
  caps = Caps { ..front_page, exceptions: Map.of_pairs([(["news", "Ann"], 2), (["sport"], 0)]) }
  expect best_of(articles, caps).indexes() == [0, 1, 5, 6]
}

test "the shortlist is short if too few items fit" {
  expect best_of(articles, Caps { total: 10, per_level: [1] }).indexes() == [0, 4, 5]
  expect best_of(articles, Caps { total: 0 }).picks.is_empty()
  expect best_of([], front_page).picks.is_empty()
}

test "each item that's left out is told which limit was full, and who filled it" {
  list = best_of(articles, front_page)
  expect list.item_count() == 8
  expect list.excluded_by(0) is none
  expect list.excluded_by(1) == Limit { category: ["news", "Ann"], cap: 1, filled_by: [0] }
  expect list.excluded_by(3) == Limit { category: ["news"], cap: 2, filled_by: [0, 2] }
  expect list.excluded_by(6) == Limit { category: [], cap: 4, filled_by: [0, 2, 4, 5] }
}

test "asking about an item that wasn't passed panics, and isn't answered as if it were a pick" {
  sim.allow_panics(1)
  expect tasks.isolated(
    () => best_of(articles, front_page).excluded_by(8) is none
  ) fails tasks.StopReport { reason: :panic, .. }
}

test "of several full limits, the innermost is named" {
  list = best_of(articles, front_page)
  expect list.excluded_by(7) == Limit { category: ["arts", "Di"], cap: 1, filled_by: [5] }
}

test "a cap of 0 is full from the start" {
  list = best_of(articles, Caps { total: 8, exceptions: Map.of_pairs([(["news"], 0)]) })
  expect list.excluded_by(0) == Limit { category: ["news"], cap: 0, filled_by: [] }
}

test "a pick's replacement is the best item that its withdrawal makes room for" {
  list = best_of(articles, front_page)
  expect list.picks == [
    Pick { index: 0, replacement: 1 },
    Pick { index: 2, replacement: 3 },
    Pick { index: 4, replacement: 6 },
    Pick { index: 5, replacement: 6 },
  ]

  expect list.waiting == [1, 3, 6]
}

test "a pick has no replacement if the rest are held back by other limits" {
  list = best_of(articles[..3], front_page)
  expect list.picks == [Pick { index: 0, replacement: 1 }, Pick { index: 2, replacement: none }]
  expect list.waiting == [1]
}

fn top(total: Size, scores: [Int], ties: Ties) -> Shortlist {
  select(scores, (a, b) => a > b, _ => [], Caps { total }, ties)
}

test "the tie policy says which of two equal items comes first" {
  expect top(2, [5, 5, 9, 5], :earlier_wins).indexes() == [2, 0]
  expect top(2, [5, 5, 9, 5], :earlier_wins).waiting == [1]
  expect top(2, [5, 5, 9, 5], :later_wins).indexes() == [2, 3]
  expect top(2, [5, 5, 9, 5], :later_wins).waiting == [1]
}

test "with no tie policy, equal items keep their order, as in a stable sort" {
  list = select([5, 5, 9, 5], (a, b) => a > b, _ => [], Caps { total: 2 })
  expect list.indexes() == [2, 0]
  expect list.waiting == [1]
}

test "a tie for the last place, or for the waiting list, can be refused" {
  expect top(2, [5, 9, 5], :refuse) fails Tie { earlier: 0, later: 2 }
  expect top(1, [5, 9, 5], :refuse) fails Tie { earlier: 0, later: 2 }
  expect "{Tie { earlier: 0, later: 2 }}" == "items 0 and 2 tie for one place"
}

test "a tie that decides nothing isn't refused" {
  expect top(2, [9, 1, 9, 5, 1], :refuse).indexes() == [0, 2]
}

test "an item doesn't beat its equal just because the comparison uses >=" {
  expect select([5, 9, 5], (a, b) => a >= b, _ => [], Caps { total: 2 }, :refuse) fails Tie {
    earlier: 0,
    later: 2,
  }
}

test "a withdrawal can bring up a tie that decided nothing before" {
  expect top(1, [9, 7, 5, 5], :refuse).picks == [Pick { index: 0, replacement: 1 }]
  expect top(1, [7, 5, 5], :refuse) fails Tie { earlier: 1, later: 2 }
}

test "the caps hold and every item gets a reason, even if the comparison makes no sense" (
  scores: List<u8>,
) {
  list = select(scores, (a, b) => (Int(a) + 1) % 3 == b % 3, score => ["{score % 2}"], Caps {
    total: 3,
    per_level: [2],
  })

  expect list.picks.size <= 3
  side = each(0, 1)
  expect list.picks.count(pick => scores[pick.index] % 2 == side) <= 2
  for index in 0..scores.size {
    expect (list.excluded_by(index) is none) == list.indexes().has(index)
  }
}

test "scores that are NaN can't move a pinned item, or get it refused" {
  gap = each(2..8)
  scores = List.filled_by(200, at => if at % gap == 0 { 0.0 / 0.0 } else { F64(at * 37 % 101) })
  list = select_with_pins(scores, (a, b) => a > b, _ => [], Caps { total: 40 }, [150, 7, 90])
  expect list.indexes().starts_with([150, 7, 90])
}
