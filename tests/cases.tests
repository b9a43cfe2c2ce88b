// Worked cases with reserves. Each item is named by a letter, from A for the first.

import shortlist { Caps, Shortfall, Shortlist, Tie, Ties }

// Items are written as "9 news/Ann, 8 sport", and reserves as "2 sport".
fn parse(text: Str) -> List<(List<Text>, Size)> {
  text.split_text(", ").map(entry => {
    [number, path] = entry.words().list() else panic("expected a number and a category")
    (path.split('/').map(name => "{name}"), Size(number.to_int() else panic("expected a number")))
  })
}

fn select(items: Str, caps: Caps, reserves: Str, ties: Ties = :earlier_wins) -> Shortlist {
  shortlist.select_with_reserves(
    parse(items),
    (a, b) => a.1 > b.1,
    item => item.0,
    caps,
    Map.of_pairs(parse(reserves)),
    ties,
  )
}

fn letters(indexes: [Size]) -> Text { indexes.map(index => "ABCDEF"[index..index + 1]).join("") }

fn picks(list: Shortlist) -> Text { letters(list.picks.map(pick => pick.index)) }

// Each pick's replacement, or a dash if it has none.
fn replacements(list: Shortlist) -> Text {
  list.picks.map(pick => pick.replacement.map(index => letters([index])) else "-").join("")
}

// The category that needs each pick, or a dash if none does.
fn needs(list: Shortlist) -> Text {
  list.picks.map(pick => list.needed_by(pick.index).map(path => path.join("/")) else "-").join(" ")
}

// The limit that kept an item out, and then its picks, with the item in its place among them.
fn reason(list: Shortlist, letter: u8) -> Text {
  index = Size(letter - 'A')
  limit = list.excluded_by(index) else return "picked"
  name = if limit.category.is_empty() { "total" } else { limit.category.join("/") }
  ahead = letters(list.filled_ahead_of(index))
  "{name}: {ahead}({letters([index])}){letters(list.filled_behind(index))}"
}

test "a reserve gets a category onto the page" {
  list = select("9 news, 8 news, 7 news, 5 sport, 4 sport", Caps { total: 3 }, "1 sport")
  expect picks(list) == "ABD"
  expect replacements(list) == "CCE"
  expect letters(list.waiting) == "CE"
  expect needs(list) == "- - sport"
  expect list.shortfalls.is_empty()
  expect reason(list, 'C') == "total: AB(C)D"
  expect reason(list, 'E') == "total: ABD(E)"
}

test "a reserved place that can't be filled goes to someone else" {
  list = select("9 news, 8 news, 7 news, 5 sport", Caps { total: 3 }, "1 sport")
  expect picks(list) == "ABD"
  expect replacements(list) == "CCC"

  no_sport = select("9 news, 8 news, 7 news", Caps { total: 3 }, "1 sport")
  expect picks(no_sport) == "ABC"
  expect replacements(no_sport) == "---"
  expect no_sport.shortfalls == [Shortfall { category: ["sport"], reserved: 1, picked: 0 }]
}

test "picks that win on merit count toward the reserve" {
  list = select("9 sport, 8 sport, 7 news, 6 news, 5 sport", Caps { total: 3 }, "1 sport")
  expect picks(list) == "ABC"
  expect replacements(list) == "DDD"
  expect needs(list) == "- - -"
  expect reason(list, 'D') == "total: ABC(D)"
  expect reason(list, 'E') == "total: ABC(E)"
}

test "a category is only due what its items could fill within the caps" {
  list = select(
    "9 news/Ann, 8 news/Bo, 7 news/Cy, 6 news/Di, 5 sport/Ed, 4 sport/Ed",
    Caps { total: 4, per_level: [none, 1] },
    "2 sport",
  )

  expect picks(list) == "ABCE"
  expect replacements(list) == "DDDF"
  expect needs(list) == "- - - sport"
  expect list.shortfalls == [Shortfall { category: ["sport"], reserved: 2, picked: 1 }]
  expect reason(list, 'D') == "total: ABC(D)E"
  expect reason(list, 'F') == "sport/Ed: E(F)"
}

test "a pick counts toward the reserve of every category that it's in" {
  list = select(
    "9 sport, 8 sport, 7 news/world, 6 news/world, 2 news/local",
    Caps { total: 3, per_level: [2] },
    "2 news, 1 news/local",
  )

  expect picks(list) == "ACE"
  expect replacements(list) == "BDD"
  expect needs(list) == "- news news/local"
  expect reason(list, 'B') == "total: A(B)CE"
  expect reason(list, 'D') == "news: C(D)E"
}

test "a tie that a reserve settles isn't refused" {
  list = select("9 news, 5 news, 5 sport", Caps { total: 2 }, "1 sport", :refuse)
  expect picks(list) == "AC"
  expect replacements(list) == "BB"
  expect select("9 news, 5 news, 5 sport", Caps { total: 2 }, "0 sport", :refuse) fails Tie {
    earlier: 1,
    later: 2,
  }
}

test "a tie for a reserved place is refused, or goes by the policy" {
  items = "9 news, 6 news, 5 sport, 5 sport"
  expect select(items, Caps { total: 2 }, "1 sport", :refuse) fails Tie { earlier: 2, later: 3 }

  list = select(items, Caps { total: 2 }, "1 sport", :later_wins)
  expect picks(list) == "AD"
  expect replacements(list) == "BC"
}
