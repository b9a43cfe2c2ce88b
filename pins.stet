// Items that go to the top of the shortlist, whatever their scores.
//
// A pin only changes the ranking. So the picks, the replacements and the reasons are found as they
// always are, and a pin can be used just if its item is then picked.

import ./caps { name_of }
import ./exclusions { Limit }

// A pin that can't be used, though all those before it can.
pub data BadPin { index: Int, reason: PinProblem }

pub type PinProblem =
  | no_such_item                    // It isn't an index in the list.
  | over_cap(Limit)                 // Earlier pins fill this limit, or its cap is 0.
  | reserved_for(List<List<Text>>)  // These categories need all the places that it could have.

BadPin is Shown {
  fn text(self) -> Text {
    match @reason {
      :no_such_item => "pin {@index} isn't in the list"
      :over_cap(limit) => "pin {@index} is over the cap of {limit.cap} on {name_of(limit.category)}"
      :reserved_for(needy) => {
        "pin {@index} would take a place that's reserved for {needy.map(name_of).join(" or ")}"
      }
    }
  }
}

// An item, and the position of its first pin. All that aren't pinned share the turn after the last.
pub data Entry<T> { item: read T, turn: Size }

// Returns an entry for each item, in the same order. It passes over pins that aren't indexes.
pub fn entries_of<T>(items: [T], pins: [Int]) -> List<Entry<T>> {
  from items

  var entries = items.map(item => Entry { item, turn: pins.size })
  for turn, pin in reverse pins {
    if 0 <= pin < entries.size { entries[pin].turn = turn }
  }

  entries
}

// The caller's comparison only decides between items that aren't pinned.
pub fn outranks<T>(a: Entry<T>, b: Entry<T>, is_better: pure fn(T, T) -> Bool) -> Bool {
  if a.turn == b.turn { is_better(a.item, b.item) } else { a.turn < b.turn }
}
