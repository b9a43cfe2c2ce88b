// Worked cases. Each item is named by a letter, from A for the first.

import shortlist { BadPin, Caps, Limit, Overbooked, Shortfall, Shortlist, Tie, Ties }

// Items are written as "9 news/Ann, 8 sport, 7", and reserves as "2 sport".
fn parse(text: Str) -> List<(List<Text>, Size)> {
  if text.is_empty() { return [] }
  text.split_text(", ").map(entry => {
    (number, category) = entry.cut(' ')
    path = category.map(names => names.split('/').map(name => "{name}")) else List<Text>()
    (path, Size(number.to_int() else panic("expected a number")))
  })
}

fn select(items: Str, caps: Caps, reserves: Str = "", ties: Ties = :earlier_wins) -> Shortlist {
  shortlist.select_with_reserves(
    parse(items),
    (a, b) => a.1 > b.1,
    item => item.0,
    caps,
    Map.of_pairs(parse(reserves)),
    ties,
  )
}

fn letters(indexes: [Size]) -> Text { indexes.map(index => "ABCDEF"[index..index + 1]).join("") }

fn picks(list: Shortlist) -> Text { letters(list.picks.map(pick => pick.index)) }

// Each pick's replacement, or a dash if it has none.
fn replacements(list: Shortlist) -> Text {
  list.picks.map(pick => pick.replacement.map(index => letters([index])) else "-").join("")
}

// The category that needs each pick, or a dash if none does.
fn needs(list: Shortlist) -> Text {
  list.picks.map(pick => list.needed_by(pick.index).map(path => path.join("/")) else "-").join(" ")
}

// The limit that kept an item out, and then its picks, with the item in its place among them.
fn reason(list: Shortlist, letter: u8) -> Text {
  index = Size(letter - 'A')
  limit = list.excluded_by(index) else return "picked"
  name = if limit.category.is_empty() { "total" } else { limit.category.join("/") }
  ahead = letters(list.filled_ahead_of(index))
  "{name}: {ahead}({letters([index])}){letters(list.filled_behind(index))}"
}

test "an exception leaves the caps inside it in force" {
  caps = Caps { total: 5, per_level: [2, 1], exceptions: Map.of_pairs([(["news"], 3)]) }
  list = select("9 news/Ann, 8 news/Ann, 7 news/Bo, 6 news/Cy, 5 news/Di, 4 sport/Ed", caps)
  expect picks(list) == "ACDF"
  expect list.excluded_by(1) == Limit { category: ["news", "Ann"], cap: 1, filled_by: [0] }
  expect list.excluded_by(4) == Limit { category: ["news"], cap: 3, filled_by: [0, 2, 3] }
}

test "items may have different numbers of levels" {
  list = select("9, 8 news, 7 news, 6 news/Ann, 5", Caps { total: 3, per_level: [2, 1] })
  expect picks(list) == "ABC"
  expect replacements(list) == "EDD"
  expect letters(list.waiting) == "DE"
  expect reason(list, 'D') == "news: BC(D)"
  expect reason(list, 'E') == "total: ABC(E)"
}

test "the limit that's named needn't be the only one in the way" {
  items = "9 news/Ann, 8 news/Ann"
  caps = Caps { total: 1, per_level: [none, 1] }
  expect reason(select(items, caps), 'B') == "news/Ann: A(B)"

  lifted = Caps { ..caps, exceptions: Map.of_pairs([(["news", "Ann"], 2)]) }
  expect reason(select(items, lifted), 'B') == "total: A(B)"
}

test "a reserve gets a category onto the page" {
  list = select("9 news, 8 news, 7 news, 5 sport, 4 sport", Caps { total: 3 }, "1 sport")
  expect picks(list) == "ABD"
  expect replacements(list) == "CCE"
  expect letters(list.waiting) == "CE"
  expect needs(list) == "- - sport"
  expect list.shortfalls.is_empty()
  expect reason(list, 'C') == "total: AB(C)D"
  expect reason(list, 'E') == "total: ABD(E)"
}

test "a reserved place that can't be filled goes to someone else" {
  list = select("9 news, 8 news, 7 news, 5 sport", Caps { total: 3 }, "1 sport")
  expect picks(list) == "ABD"
  expect replacements(list) == "CCC"

  no_sport = select("9 news, 8 news, 7 news", Caps { total: 3 }, "1 sport")
  expect picks(no_sport) == "ABC"
  expect replacements(no_sport) == "---"
  expect no_sport.shortfalls == [Shortfall { category: ["sport"], reserved: 1, picked: 0 }]
}

test "picks that win on merit count toward the reserve" {
  list = select("9 sport, 8 sport, 7 news, 6 news, 5 sport", Caps { total: 3 }, "1 sport")
  expect picks(list) == "ABC"
  expect replacements(list) == "DDD"
  expect needs(list) == "- - -"
  expect reason(list, 'D') == "total: ABC(D)"
  expect reason(list, 'E') == "total: ABC(E)"
}

test "a category is only due what its items could fill within the caps" {
  list = select(
    "9 news/Ann, 8 news/Bo, 7 news/Cy, 6 news/Di, 5 sport/Ed, 4 sport/Ed",
    Caps { total: 4, per_level: [none, 1] },
    "2 sport",
  )

  expect picks(list) == "ABCE"
  expect replacements(list) == "DDDF"
  expect needs(list) == "- - - sport"
  expect list.shortfalls == [Shortfall { category: ["sport"], reserved: 2, picked: 1 }]
  expect reason(list, 'D') == "total: ABC(D)E"
  expect reason(list, 'F') == "sport/Ed: E(F)"
}

test "a pick counts toward the reserve of every category that it's in" {
  list = select(
    "9 sport, 8 sport, 7 news/world, 6 news/world, 2 news/local",
    Caps { total: 3, per_level: [2] },
    "2 news, 1 news/local",
  )

  expect picks(list) == "ACE"
  expect replacements(list) == "BDD"
  expect needs(list) == "- news news/local"
  expect reason(list, 'B') == "total: A(B)CE"
  expect reason(list, 'D') == "news: C(D)E"
}

test "shortfalls follow the order of the reserves" {
  items = "9 news, 5 sport"
  sport = Shortfall { category: ["sport"], reserved: 2, picked: 1 }
  arts = Shortfall { category: ["arts"], reserved: 1, picked: 0 }
  expect select(items, Caps { total: 5 }, "2 sport, 1 news, 1 arts").shortfalls == [sport, arts]
  expect select(items, Caps { total: 5 }, "1 arts, 1 news, 2 sport").shortfalls == [arts, sport]
}

test "the deepest overbooked category is named, even if it's in another section" {
  caps = Caps { total: 10, per_level: [2, 1] }
  reserves = each("3 news, 2 sport/Ann", "2 sport/Ann, 3 news")
  expect refusal("", caps, [], reserves) == "sport/Ann needs 2 and has a cap of 1"
  expect refusal("", caps, [], "3 news") == "news needs 3 and has a cap of 2"
}

test "under :refuse, a pick that ties with an item is ahead of it just if it's earlier" {
  caps = Caps { total: 2 }
  expect reason(select("9 news, 5 news, 5 sport", caps, "1 sport", :refuse), 'B') == "total: A(B)C"
  expect reason(select("9 news, 5 sport, 5 news", caps, "1 sport", :refuse), 'C') == "total: AB(C)"
}

test "a tie that a reserve settles isn't refused" {
  list = select("9 news, 5 news, 5 sport", Caps { total: 2 }, "1 sport", :refuse)
  expect picks(list) == "AC"
  expect replacements(list) == "BB"
  expect select("9 news, 5 news, 5 sport", Caps { total: 2 }, ties: :refuse) fails Tie {
    earlier: 1,
    later: 2,
  }
}

test "a tie for a reserved place is refused, or goes by the policy" {
  items = "9 news, 6 news, 5 sport, 5 sport"
  expect select(items, Caps { total: 2 }, "1 sport", :refuse) fails Tie { earlier: 2, later: 3 }

  list = select(items, Caps { total: 2 }, "1 sport", :later_wins)
  expect picks(list) == "AD"
  expect replacements(list) == "BC"
}

fn pin(
  items: Str,
  caps: Caps,
  pins: [Int],
  reserves: Str = "",
  ties: Ties = :earlier_wins,
) -> Shortlist {
  shortlist.select_with_pins(
    parse(items),
    (a, b) => a.1 > b.1,
    item => item.0,
    caps,
    pins,
    Map.of_pairs(parse(reserves)),
    ties,
  )
}

// What an editor would be told about these pins and reserves.
fn refusal(items: Str, caps: Caps, pins: [Int], reserves: Str = "") -> Text {
  _ = pin(items, caps, pins, reserves) catch failure { return "{failure}" }
  "accepted"
}

const all_news = "9 news, 8 news, 7 news, 6 news, 2 news"
const news_and_sport = "9 news, 8 news, 7 news, 5 sport, 4 sport"
const by_author = "9 news/Ann, 8 news/Bo, 7 sport/Cy, 6 sport/Di, 3 news/Ann"

test "a pinned item is picked whatever its score, and is ahead of all the others" {
  list = pin(all_news, Caps { total: 3 }, [4])
  expect picks(list) == "EAB"
  expect replacements(list) == "CCC"
  expect reason(list, 'C') == "total: EAB(C)"
  expect reason(list, 'D') == "total: EAB(D)"
}

test "pins keep their order, and one that's repeated changes nothing" {
  two = pin(all_news, Caps { total: 3 }, [3, 1])
  expect picks(two) == "DBA" and replacements(two) == "CCC"

  repeated = pin(all_news, Caps { total: 3 }, [4, 3, 4])
  expect picks(repeated) == "EDA" and replacements(repeated) == "BBB"
  expect picks(pin(all_news, Caps { total: 2 }, [4, 4, 4, 3, 4])) == "ED"

  unpinned = pin(all_news, Caps { total: 3 }, [])
  expect picks(unpinned) == "ABC" and replacements(unpinned) == "DDD"
}

test "a pinned item counts in its categories" {
  list = pin(by_author, Caps { total: 3, per_level: [none, 1] }, [4])
  expect picks(list) == "EBC"
  expect reason(list, 'A') == "news/Ann: E(A)"
  expect replacements(list) == "ADD"
  expect letters(list.waiting) == "AD"
}

test "a pinned item can fill a reserve, and leaves one that it isn't in to others" {
  inside = pin(news_and_sport, Caps { total: 3 }, [4], "1 sport")
  expect picks(inside) == "EAB"
  expect needs(inside) == "sport - -"
  expect replacements(inside) == "DCC"

  outside = pin(news_and_sport, Caps { total: 3 }, [2], "1 sport")
  expect picks(outside) == "CAD"
  expect replacements(outside) == "BBE"
  expect reason(outside, 'B') == "total: CA(B)D"
}

test "a tie that a pin settles isn't refused" {
  items = "9 news, 5 news, 5 news"
  expect pin(items, Caps { total: 2 }, [], ties: :refuse) fails Tie { earlier: 1, later: 2 }

  list = pin(items, Caps { total: 2 }, [2], ties: :refuse)
  expect picks(list) == "CA"
  expect replacements(list) == "BB"
}

test "a tie to replace a pinned item is refused, or goes by the policy" {
  items = "5 news, 5 news, 1 news"
  expect pin(items, Caps { total: 1 }, [2], ties: :refuse) fails Tie { earlier: 0, later: 1 }
  expect replacements(pin(items, Caps { total: 1 }, [2], ties: :later_wins)) == "B"
}

test "the first pin that isn't an index is refused" {
  caps = Caps { total: 3 }
  expect pin(all_news, caps, [1, 7, 5]) fails BadPin { index: 7, reason: :no_such_item }
  expect refusal(all_news, caps, [1, 7, 5]) == "pin 7 isn't in the list"

  typed = each(5, -1, Int.min_value(), Int.max_value())
  expect refusal(all_news, caps, [typed]) == "pin {typed} isn't in the list"
  expect shortlist.select_with_pins(List<Int>(), (a, b) => a > b, _ => [], caps, [0]) fails BadPin {
    index: 0,
    reason: :no_such_item,
  }
}

test "a pin that would exceed a cap is refused" {
  caps = Caps { total: 3, per_level: [none, 1] }
  expect pin(by_author, caps, [4, 2, 0]) fails BadPin {
    index: 0,
    reason: :over_cap(Limit { category: ["news", "Ann"], cap: 1, filled_by: [4] }),
  }

  expect refusal(by_author, caps, [3, 2, 1, 0])
    == "pin 0 is over the cap of 3 on the whole shortlist"
  shut_out = Caps { total: 3, exceptions: Map.of_pairs([(["sport"], 0)]) }
  expect refusal(by_author, shut_out, [2]) == "pin 2 is over the cap of 0 on sport"
}

test "a pin that would leave a category short of its due is refused" {
  caps = Caps { total: 2 }
  expect pin(news_and_sport, caps, [2, 1, 4], "1 sport") fails BadPin {
    index: 1,
    reason: :reserved_for([["sport"]]),
  }

  expect refusal(news_and_sport, caps, [2], "2 sport")
    == "pin 2 would take a place that's reserved for sport"
  expect refusal(by_author, caps, [1], "1 sport, 1 news/Ann")
    == "pin 1 would take a place that's reserved for news/Ann or sport"
}

test "a pin that breaks both a cap and a reserve is told of the cap" {
  items = "9 news, 8 news, 5 sport"
  expect refusal(items, Caps { total: 2, per_level: [1] }, [0, 1], "1 sport")
    == "pin 1 is over the cap of 1 on news"
  expect refusal(items, Caps { total: 2 }, [0, 1], "1 sport")
    == "pin 1 would take a place that's reserved for sport"
}

test "a pin can have a reserved place that its category can't fill" {
  list = pin(all_news, Caps { total: 2 }, [4, 3], "1 sport")
  expect picks(list) == "ED"
  expect list.shortfalls == [Shortfall { category: ["sport"], reserved: 1, picked: 0 }]
}

test "the first bad pin is named, whatever is wrong with the later ones" {
  expect pin(all_news, Caps { total: 1 }, [4, 3, 7]) fails BadPin { index: 3, .. }
  expect pin(all_news, Caps { total: 1 }, [4, 7, 3]) fails BadPin { index: 7, .. }
}

test "overbooked reserves are refused before a bad pin, and that before a tie" {
  items = "9 news, 5 news, 5 news, 5 news"
  caps = Caps { total: 1 }
  expect pin(items, caps, [7], "2 sport", :refuse) fails Overbooked { .. }
  expect pin(items, caps, [7], ties: :refuse) fails BadPin { index: 7, .. }

  caps_by_section = Caps { total: 2, per_level: [1] }
  tied = "9 news, 8 news, 5 sport, 5 sport"
  expect pin(tied, caps_by_section, [0], ties: :refuse) fails Tie { .. }
  expect pin(tied, caps_by_section, [0, 1], ties: :refuse) fails BadPin { index: 1, .. }
}

fn picks_without(shut_out: List<Text>) -> Text {
  caps = Caps { total: 1, exceptions: Map.of_pairs([(shut_out, 0)]) }
  picks(pin("9 opinion/Ann, 5 news/Bo", caps, []))
}

test "an exception that matches no item is ignored" {
  expect picks_without(["opinion"]) == "B"
  expect picks_without(["opinion", "Ann"]) == "B"
  expect picks_without(["Opinion"]) == "A"
  expect picks_without(["opinion/Ann"]) == "A"
}

test "a new item can get a pin refused, and dropping that pin mends it" {
  caps = Caps { total: 2 }
  expect picks(pin("9 news, 8 news", caps, [0, 1], "1 sport")) == "AB"

  with_sport = "9 news, 8 news, 0 sport"
  expect pin(with_sport, caps, [0, 1], "1 sport") fails BadPin {
    index: 1,
    reason: :reserved_for([["sport"]]),
  }

  expect picks(pin(with_sport, caps, [0], "1 sport")) == "AC"
}

test "of nested reserves, a refusal names only the innermost" {
  items = "9 news, 5 sport/golf"
  expect refusal(items, Caps { total: 1 }, [0], "1 sport, 1 sport/golf")
    == "pin 0 would take a place that's reserved for sport/golf"
  expect refusal(items, Caps { total: 1 }, [0], "1 sport")
    == "pin 0 would take a place that's reserved for sport"
}
