// The three ways in which a call can be refused, and how each is worded for an editor.

import ./exclusions { Limit }

// A category needs more places than its cap allows. None of the categories inside it does.
pub data Overbooked {
  // Its path, outermost first, which is empty for the whole shortlist.
  category: List<Text>,

  // This is a sum of reserves, so it may be too large for an Int.
  needs: i128,
  cap: Size,
}

Overbooked is Shown {
  fn text(self) -> Text {
    claim is_one_line(result)

    "{name_of(@category)} needs {@needs} and has a cap of {@cap}"
  }
}

// A pin that can't be used, though all those before it can.
pub data BadPin { index: Int, reason: PinProblem }

pub type PinProblem =
  | no_such_item                    // It isn't an index in the list.
  | over_cap(Limit)                 // Earlier pins fill this limit, or its cap is 0.
  | reserved_for(List<List<Text>>)  // These categories need all the places that it could have.

BadPin is Shown {
  fn text(self) -> Text {
    claim is_one_line(result)

    match @reason {
      :no_such_item => "pin {@index} isn't in the list"
      :over_cap(limit) => "pin {@index} is over the cap of {limit.cap} on {name_of(limit.category)}"
      :reserved_for(needy) => {
        "pin {@index} would take a place that's reserved for {names_of(needy)}"
      }
    }
  }
}

// The indexes of two items that tie for one place, either as a pick or as a pick's replacement.
pub data Tie { earlier: Size, later: Size }

Tie is Shown {
  fn text(self) -> Text {
    claim is_one_line(result)

    "items {@earlier} and {@later} tie for one place"
  }
}

const most_named = 10  // A refusal only counts any categories beyond these.

// What a message calls a choice of categories, as in "news or sport".
fn names_of(categories: [List<Text>]) -> Text {
  claim is_one_line(result)

  named = categories.first_items(most_named).map(name_of).join(" or ")
  if categories.size > most_named {
    "{named} or {categories.size - most_named} more"
  } else {
    named
  }
}

// What a message calls a category.
fn name_of(category: [Text]) -> Text {
  claim is_one_line(result) and has_visible_ends(result)

  if category.is_empty() { "the whole shortlist" } else { category.map(readable).join("/") }
}

// Puts a name in quotes if it would otherwise be hard to see, or could break the line.
fn readable(name: Text) -> Text {
  claim is_one_line(result) and has_visible_ends(result)

  has_blank_end = name.is_empty() or name.starts_with(" ") or name.ends_with(" ")
  if not has_blank_end and name.bytes.all(byte => byte >= ' ') { return name }

  var quoted = "\""
  for letter in name.chars {
    match letter {
      '\n' => quoted.add(`\n`)
      '\r' => quoted.add(`\r`)
      '\t' => quoted.add(`\t`)
      _ if letter < ' ' => quoted.add("\\x{Int(letter).hex(2)}")
      else => quoted.push_char(letter)
    }
  }

  quoted + "\""
}

// Whether a text has no line break, or any other character below U+0020.
spec fn is_one_line(text: Str) -> Bool {
  every byte in text.bytes { byte >= ' ' }
}

// Whether a text isn't empty, and has no space at either end.
spec fn has_visible_ends(text: Str) -> Bool {
  text.size > 0 and text[0] != ' ' and text[text.size - 1] != ' '
}
