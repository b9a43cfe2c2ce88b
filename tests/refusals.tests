// The text of a refusal, as an editor reads it.

import shortlist { BadPin, Caps, Overbooked }

// The items are given by their categories, best first.
fn choose(items: [List<Text>], caps: Caps, pins: [Int], reserves: [(List<Text>, Size)] = []) {
  _ = shortlist.select_with_pins(
    List.filled_by(items.size, index => Size(index)),
    (a, b) => a < b,
    index => items[index],
    caps,
    pins,
    Map.of(reserves, pair => pair),
  )
}

fn refusal(
  items: [List<Text>],
  caps: Caps,
  pins: [Int],
  reserves: [(List<Text>, Size)] = [],
) -> Text {
  choose(items, caps, pins, reserves) catch failure { return "{failure}" }
  "accepted"
}

const one_per_section = Caps { total: 3, per_level: [1] }

test "an empty name is shown in quotes, at any level" {
  expect refusal([[""], [""]], one_per_section, [0, 1]) == `pin 1 is over the cap of 1 on ""`

  one_per_author = Caps { total: 3, per_level: [none, 1] }
  expect refusal([["news", ""], ["news", ""]], one_per_author, [0, 1])
    == `pin 1 is over the cap of 1 on news/""`
}

test "a line feed is written out in the text, and kept in the category" {
  expect refusal([], one_per_section, [], [(["a\nb"], 2)]) == `"a\nb" needs 2 and has a cap of 1`
  expect choose([], one_per_section, [], [(["a\nb"], 2)]) fails Overbooked {
    category: ["a\nb"],
    ..,
  }
}

test "a name that ends with a space is shown in quotes" {
  expect refusal([["news"], ["sport "]], Caps { total: 1 }, [0], [(["sport "], 1)])
    == `pin 0 would take a place that's reserved for "sport "`
}

test "a slash, an apostrophe or an accent needs no quotes" {
  reserves: List<(List<Text>, Size)> = [(["Film/TV", "Zoë O'Neil"], 2)]
  expect refusal([], one_per_section, [], reserves) == "Film/TV needs 2 and has a cap of 1"
  expect refusal([], Caps { total: 3, per_level: [none, 1] }, [], reserves)
    == "Film/TV/Zoë O'Neil needs 2 and has a cap of 1"
}

// Pins a news item, when each of these sections has one item and reserves one of the places.
fn crowd_out(sections: [List<Text>]) -> BadPin {
  reserves = sections.map(section => (section, Size(1)))
  choose([["news"]] + sections, Caps { total: sections.size }, [0], reserves) catch BadPin(bad) {
    return bad
  }

  panic("expected the pin to be refused")
}

fn numbered(count: Size) -> List<List<Text>> { List.filled_by(count, at => ["s{at + 1}"]) }

test "ten reserves are named and the rest are counted, though the reason lists them all" {
  ten = "pin 0 would take a place that's reserved for "
    + "s1 or s2 or s3 or s4 or s5 or s6 or s7 or s8 or s9 or s10"

  expect "{crowd_out(numbered(10))}" == ten
  expect "{crowd_out(numbered(11))}" == "{ten} or 1 more"
  expect "{crowd_out(numbered(12))}" == "{ten} or 2 more"
  expect crowd_out(numbered(12)).reason == :reserved_for(numbered(12))
}
