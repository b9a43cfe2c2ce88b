// Items that go to the top of the shortlist, whatever their scores.
//
// A pin only changes the ranking. So the picks, the replacements and the reasons are found as they
// always are, and a pin can be used just if its item is then picked.
//
// The ranking is changed in two ways, and both are needed:
// - Each item is wrapped in an Entry, and compared by `outranks`. Every comparison then puts the
//   pins first, whether it's for a sort, to turn an item away, to find a tie or to split a limit.
// - The pool is given the Pins too, and moves them to the front if its sort hasn't. A sort doesn't
//   compare every pair, so if the caller's comparison is inconsistent, as it is with a NaN, a pin
//   can end up behind another item. It would then be refused, though it could be used.

import ./rules { has_no_repeats, turn_in }
import ./walk { Candidate }

// Each pin is here once, in the order in which it was first given. It may not be an item's index.
pub data Pins { indexes: Set<Int> = Set() }

pub fn Pins.of(given: [Int]) -> Pins {
  claim result.follows(given)

  Pins { indexes: Set.of(given) }
}

// An item's turn is its position among the pins. All that aren't pinned share the turn after those.
fn Pins.turn_of(self, index: Size) -> Size { @indexes.position(index) else @indexes.size }

// Whether a sort has left a pinned candidate behind one that it outranks.
// This is inline so that the proof that nothing panics can use what the pool knows of the indexes.
pub inline fn Pins.is_any_out_of_order(
  self,
  ranked: [Candidate],
  is_ahead: fn(Size, Size) -> Bool,
) -> Bool {
  if @indexes.is_empty() { return false }
  for rank in 1..ranked.size {
    index = ranked[rank].index
    if @indexes.has(index) and is_ahead(index, ranked[rank - 1].index) { return true }
  }

  false
}

// The candidates that aren't pinned keep their order.
pub fn Pins.move_to_front(self, edit ranked: [Candidate]) {
  claim ranked.size == (old ranked).size
  claim every each in ranked { (old ranked).has(each) }
  claim every each in old ranked { ranked.has(each) }
  claim if has_no_repeats(old ranked) { has_no_repeats(ranked) }

  ranked.sort_by_int(each => @turn_of(each.index))
}

// An item and its turn, since a comparison isn't told the items' indexes.
pub data Entry<T> { item: read T, turn: Size }

pub fn Pins.entries_of<T>(self, items: [T]) -> List<Entry<T>> {
  from items

  claim are_entries_of(result, items, self)

  List.filled_by(items.size, index => Entry { item: items[index], turn: @turn_of(index) })
}

// The caller's comparison only decides between items that aren't pinned.
pub fn outranks<T>(a: Entry<T>, b: Entry<T>, is_better: pure fn(T, T) -> Bool) -> Bool {
  if a.turn == b.turn { is_better(a.item, b.item) } else { a.turn < b.turn }
}

// The rest of this file defines the terms of the claims above, and isn't compiled.

// These are the pins that were given, each once, in the order of their first turns.
pub spec fn Pins.follows(self, given: [Int]) -> Bool {
  order = @indexes.keys()
  (every pin in given { order.has(pin) })
    and (every pin in order { given.has(pin) })
    and every j in 0..order.size {
      every i in 0..j { turn_in(given, order[i]) < turn_in(given, order[j]) }
    }
}

pub spec fn are_entries_of<T>(entries: [Entry<T>], items: [T], pins: Pins) -> Bool {
  entries.size == items.size and every index, entry in entries {
    identical(entry.item, items[index]) and entry.turn == turn_in(pins.indexes.keys(), index)
  }
}
