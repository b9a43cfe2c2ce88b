// The text of a refusal, as an editor reads it.

import shortlist { BadPin, Caps, Overbooked }

// The items are given by their categories, best first.
fn choose(items: [List<Text>], caps: Caps, pins: [Int], reserves: [(List<Text>, Size)] = []) {
  _ = shortlist.select_with_pins(
    List.filled_by(items.size, index => Size(index)),
    (a, b) => a < b,
    index => items[index],
    caps,
    pins,
    Map.of(reserves, pair => pair),
  )
}

fn refusal(
  items: [List<Text>],
  caps: Caps,
  pins: [Int],
  reserves: [(List<Text>, Size)] = [],
) -> Text {
  choose(items, caps, pins, reserves) catch failure { return "{failure}" }
  "accepted"
}

const one_per_section = Caps { total: 3, per_level: [1] }

test "an empty name is shown in quotes, at any level" {
  expect refusal([[""], [""]], one_per_section, [0, 1]) == `pin 1 is over the cap of 1 on ""`

  one_per_author = Caps { total: 3, per_level: [none, 1] }
  expect refusal([["news", ""], ["news", ""]], one_per_author, [0, 1])
    == `pin 1 is over the cap of 1 on news/""`
}

test "a line feed is written out in the text, and kept in the category" {
  expect refusal([], one_per_section, [], [(["a\nb"], 2)]) == `"a\nb" needs 2 and has a cap of 1`
  expect choose([], one_per_section, [], [(["a\nb"], 2)]) fails Overbooked {
    category: ["a\nb"],
    ..,
  }
}

test "a name that ends with a space is shown in quotes" {
  expect refusal([["news"], ["sport "]], Caps { total: 1 }, [0], [(["sport "], 1)])
    == `pin 0 would take a place that's reserved for "sport "`
}

test "a slash, an apostrophe or an accent needs no quotes" {
  reserves: List<(List<Text>, Size)> = [(["Film/TV", "Zoë O'Neil"], 2)]
  expect refusal([], one_per_section, [], reserves) == "Film/TV needs 2 and has a cap of 1"
  expect refusal([], Caps { total: 3, per_level: [none, 1] }, [], reserves)
    == "Film/TV/Zoë O'Neil needs 2 and has a cap of 1"
}

test "a no-break space doesn't get a name quoted, and a quote inside a name isn't escaped" {
  expect refusal([], one_per_section, [], [(["\u{a0}"], 2)]) == "\u{a0} needs 2 and has a cap of 1"
  expect refusal([], one_per_section, [], [([`a"b `], 2)]) == `"a"b " needs 2 and has a cap of 1`
}

// Pins a news item, when each of these sections has one item and reserves one of the places.
fn crowd_out(sections: [List<Text>]) -> BadPin {
  reserves = sections.map(section => (section, Size(1)))
  choose([["news"]] + sections, Caps { total: sections.size }, [0], reserves) catch BadPin(bad) {
    return bad
  }

  panic("expected the pin to be refused")
}

fn numbered(count: Size) -> List<List<Text>> { List.filled_by(count, at => ["s{at + 1}"]) }

test "ten reserves are named and the rest are counted, though the reason lists them all" {
  ten = "pin 0 would take a place that's reserved for "
    + "s1 or s2 or s3 or s4 or s5 or s6 or s7 or s8 or s9 or s10"

  expect "{crowd_out(numbered(10))}" == ten
  expect "{crowd_out(numbered(11))}" == "{ten} or 1 more"
  expect "{crowd_out(numbered(12))}" == "{ten} or 2 more"
  expect crowd_out(numbered(12)).reason == :reserved_for(numbered(12))
}

// What names are made of. Every character below U+0020 can be drawn.
type Piece = control(Control) | space | letter | accent | slash | quote | backslash
type Control = u8 where it < 32

fn spell(pieces: [Piece]) -> Text {
  pieces
    .map(piece => match piece {
      :control(code) => "{Char(code)}"
      :space => " "
      :letter => "n"
      :accent => "ë"
      :slash => "/"
      :quote => "\""
      :backslash => "\\"
    })
    .join("")
}

// Has a category refused in each of the three ways, and returns what each text calls it.
fn names_for(category: List<Text>) -> List<Text> {
  shut_out = Caps { total: 1, exceptions: Map.of_pairs([(category, 0)]) }
  overbooked = refusal([], shut_out, [], [(category, 1)])
  over_cap = refusal([category], shut_out, [0])
  reserved = "{crowd_out([category])}"
  [
    overbooked.strip_suffix(" needs 1 and has a cap of 0") else panic("{overbooked}"),
    over_cap.strip_prefix("pin 0 is over the cap of 0 on ") else panic("{over_cap}"),
    reserved.strip_prefix("pin 0 would take a place that's reserved for ") else panic("{reserved}"),
  ]
}

test "any name can be seen, on one line, and only an odd one is changed" (pieces: List<Piece>) {
  name = spell(pieces)
  is_odd = name == "" or name.trim() != name or pieces.any(piece => piece is :control(_))
  for shown in names_for([name]) {
    expect not shown.is_blank() and shown.trim() == shown
    expect not shown.bytes.any(byte => byte < 32)
    if is_odd {
      expect shown.starts_with("\"") and shown.ends_with("\"") and shown.size >= name.size + 2
      if not pieces.any(piece => piece is :control(_)) { expect shown == "\"{name}\"" }
    } else {
      expect shown == name
    }
  }
}

test "each level's name is treated by itself" (outer: List<Piece>, inner: List<List<Piece>>) {
  category = [spell(outer)] + inner.first_items(3).map(spell)
  expected = category.map(name => names_for([name])[0]).join("/")
  expect names_for(category) == [expected, expected, expected]
}

test "however many reserves are in a pin's way, at most ten are named" (more: u8) {
  sections = numbered(1 + Size(more))
  bad = crowd_out(sections)
  expect bad.reason == :reserved_for(sections)

  words = "{bad}".words().map(word => "{word}")
  named = sections.filter(section => words.has(section[0]))
  expect named == sections.first_items(10)
  expect if named == sections {
    not words.has("more")
  } else {
    "{bad}".ends_with(" or {sections.size - named.size} more")
  }
}

test "each character below U+0020 has its own visible form" {
  expect names_for([" é\n\r\t\u{0}\u{1b}\u{1f} "])[0] == `" é\n\r\t\x00\x1b\x1f "`
  expect Set.of(List.filled_by(32, code => names_for(["{Char(u8(code))}"])[0])).size == 32
}
