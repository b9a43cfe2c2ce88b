// The limits on a shortlist.
//
// A category is named by its path from the outermost level inward. So ["sport", "Ann"] is Ann
// within sport, which has nothing to do with ["news", "Ann"], and [] is the whole shortlist.

import ./rules

pub data Caps {
  // The most items that the whole shortlist may have.
  total: Size,

  // The cap on each category at each level, outermost first. A level has no cap if its entry is
  // none, or if it's past the end of this list.
  per_level: List<Size?> = [],

  // Categories that have a cap of their own, in place of their level's.
  exceptions: Map<List<Text>, Size> = Map(),
} where not exceptions.has([]), "the cap on the whole shortlist goes in total"

// Returns the most items that a category may have, or none if it has no cap.
pub fn Caps.cap_on(self, category: [Text]) -> Size? {
  claim result == rules.cap_of(self, category)

  if category.is_empty() { return @total }
  if @exceptions.get(category) is some(cap) { return cap }
  if category.size <= @per_level.size { @per_level[category.size - 1] } else { none }
}

// What a message calls a category.
pub fn name_of(category: [Text]) -> Text {
  claim is_one_line(result) and has_visible_ends(result)

  if category.is_empty() { "the whole shortlist" } else { category.map(readable).join("/") }
}

// Puts a name in quotes if it would otherwise be hard to see, or could break the line.
fn readable(name: Text) -> Text {
  claim is_one_line(result) and has_visible_ends(result)

  is_plain = not (name.is_empty() or name.starts_with(" ") or name.ends_with(" "))
  if is_plain and name.bytes.all(byte => byte >= ' ') { return name }

  var quoted = "\""
  for letter in name.chars {
    match letter {
      '\n' => quoted.add(`\n`)
      '\r' => quoted.add(`\r`)
      '\t' => quoted.add(`\t`)
      _ if letter < ' ' => quoted.add("\\x{Int(letter).hex(2)}")
      else => quoted.push_char(letter)
    }
  }

  quoted + "\""
}

// Whether a text has no line break, or any other character below U+0020.
pub spec fn is_one_line(text: Str) -> Bool {
  every byte in text.bytes { byte >= ' ' }
}

// Whether a text isn't empty, and has no space at either end.
spec fn has_visible_ends(text: Str) -> Bool {
  text.size > 0 and text[0] != ' ' and text[text.size - 1] != ' '
}
