// Places that are set aside for categories, which are named as they are for caps.

import ./caps { Caps }

// A category needs more places than its cap allows. None of the categories inside it does.
pub data Overbooked {
  // Its path, outermost first, which is empty for the whole shortlist.
  category: List<Text>,

  // This is a sum of reserves, so it may be too large for an Int.
  needs: i128,
  cap: Size,
}

Overbooked is Shown {
  fn text(self) -> Text {
    name = if @category.is_empty() { "the whole shortlist" } else { @category.join("/") }
    "{name} needs {@needs} and has a cap of {@cap}"
  }
}

pub type Reserves {
  // The categories that have a reserve of 1 or more, in the caller's order.
  pub readonly places: Map<List<Text>, Size> = Map(),

  // No category with more levels than this has a reserve.
  pub readonly deepest: Size = 0,
}

pub fn Reserves.empty() -> Reserves { Reserves {} }

pub fn Reserves.is_empty(self) -> Bool { @deepest == 0 }

// Fails unless the caps have room for all of these reserves at once.
pub fn Reserves.within(caps: Caps, wanted: Map<List<Text>, Size>) -> Reserves fails Overbooked {
  require (wanted.get([]) else 0) == 0

  places = wanted.filter((_, reserve) => reserve > 0)

  var overbooked = List<Overbooked>()
  for category, needs in needs_of(places) {
    if caps.cap_on(category) is some(cap) and needs > cap {
      overbooked.push(Overbooked { category, needs, cap })
    }
  }

  if overbooked.max_by(each => each.category.size) is some(innermost) { fail innermost }

  var deepest: Size = 0
  for category, _ in places { deepest = max(deepest, category.size) }
  Reserves { places, deepest }
}

// A category needs the larger of its own reserve and the sum of what those directly inside it need.
fn needs_of(places: Map<List<Text>, Size>) -> Map<List<Text>, i128> {
  var innermost_first = places.entry_list()
  innermost_first.sort_by_int(entry => -entry.key.size)

  var needs = Map<List<Text>, i128>()
  for entry in innermost_first {
    // The categories inside this one have already added theirs, so it only adds what's missing.
    missing = i128(entry.value) - (needs.get(entry.key) else 0)
    if missing <= 0 { continue }
    for depth in 0..entry.key.size + 1 { needs.get_or_insert(entry.key[..depth], 0) += missing }
  }

  needs
}

// Returns how many places a category has reserved, which is 0 if it has no reserve.
pub fn Reserves.on(self, category: [Text]) -> Size {
  if category.size > @deepest { 0 } else { @places.get(category) else 0 }
}

// Returns the depth of the innermost category on a path that has a reserve, or 0 if none has.
pub fn Reserves.innermost(self, path: [Text]) -> Size {
  for depth in reverse 1..min(path.size, @deepest) + 1 {
    if @places.has(path[..depth]) { return depth }
  }

  0
}
