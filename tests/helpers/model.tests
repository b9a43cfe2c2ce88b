// A slow model of the rules in NOTES.md. It shares no code with the package.

import shortlist { Caps, Limit, Overbooked, Tie, Ties }

// The id is the item's position before any withdrawal.
pub data Item { id: Size, score: Int, path: List<Text> }

pub type Reserves = Map<List<Text>, Size>
pub type Call = plain | with_reserves | with_pins

// One of the three calls, and its arguments. The pins are ids, so a withdrawal doesn't change them.
pub data Contest {
  call: Call,
  items: List<Item>,
  caps: Caps,
  reserves: Reserves,
  pins: List<Int>,
  ties: Ties,
}

pub fn Contest.under(self, ties: Ties) -> Contest { Contest { ..self, ties } }

pub fn Contest.without(self, gone: Size) -> Contest {
  Contest {
    ..self,
    items: @items.filter(item => item.id != gone),
    pins: @pins.filter(pin => pin != gone),
  }
}

// The items that these pins are on, each once.
pub fn Contest.pinned(self, pins: [Int]) -> List<Item> {
  var pinned = List<Item>()
  for pin in pins {
    if @items.first_where(item => item.id == pin) is some(item) { pinned.push_unique(item) }
  }

  pinned
}

pub fn Contest.ranking(self) -> List<Item> {
  in_line = if @ties is :later_wins { @items.reversed() } else { copy @items }
  @pinned(@pins) + in_line.filter(item => not @pins.has(item.id)).sorted_by(item => -item.score)
}

// What the picks would be with no reserves.
pub fn Contest.plain_picks(self) -> List<Item> { whatever_fits(@ranking(), @caps) }

pub fn Contest.picks(self) -> List<Item> {
  dues = @dues()
  var picks = @pinned(@pins)
  for item in @ranking().filter(each => not @pins.has(each.id)) {
    if is_allowed(picks + [item], @caps, dues) { picks.push(item) }
  }

  picks
}

// The picks, each with whoever a new call without it would add, in the order of their ids.
pub fn Contest.outcome(self) -> List<(Size, Size?)> {
  picks = @picks()
  picks.sorted_by(pick => pick.id).map(pick => {
    (pick.id, @without(pick.id).picks().first_where(item => not picks.has(item))?.id)
  })
}

pub fn Contest.first_bad_pin(self) -> Int? {
  dues = @dues()
  for turn, pin in @pins {
    if not @items.any(item => item.id == pin) { return pin }
    if not is_allowed(@pinned(@pins[..turn + 1]), @caps, dues) { return pin }
  }

  none
}

// A category is due its reserve or, if that's fewer, the most places that its items could fill.
pub fn Contest.dues(self) -> Reserves {
  Map.of_pairs(@reserves.map((category, reserve) => {
    most = whatever_fits(@items.filter(item => item.path.starts_with(category)), @caps).size
    (copy category, Size(min(reserve, most)))
  }))
}

fn whatever_fits(items: [Item], caps: Caps) -> List<Item> {
  var taken = List<Item>()
  for item in items {
    if not exceeds_a_cap(taken + [item], caps) { taken.push(item) }
  }

  taken
}

// Whether these picks keep the caps, and more picks could give every category its due. Each pick is
// treated as a category of its own that's due one place, and then nothing may be overbooked.
pub fn is_allowed(picks: [Item], caps: Caps, dues: Reserves) -> Bool {
  if exceeds_a_cap(picks, caps) { return false }

  var promised = copy dues
  for pick in picks { promised[pick.path + ["pick {pick.id}"]] = 1 }
  overbooked(caps, promised).all(each => each.category.any(name => name.starts_with("pick")))
}

pub fn exceeds_a_cap(items: [Item], caps: Caps) -> Bool {
  for item in items {
    for depth in 0..=item.path.size {
      category = item.path[..depth]
      cap = cap_of(caps, category) else continue
      if count_in(items, category) > cap { return true }
    }
  }

  false
}

fn cap_of(caps: Caps, category: [Text]) -> Size? {
  by_depth: List<Size?> = [some(caps.total)] + caps.per_level
  if caps.exceptions.has(category) { return caps.exceptions[category] }
  try by_depth.get(category.size)
}

pub fn count_in(items: [Item], category: [Text]) -> Int {
  items.count(item => item.path.starts_with(category))
}

// The innermost of the limits on an item that these picks have filled.
pub fn innermost_full(item: Item, picks: [Item], caps: Caps) -> Limit? {
  for depth in reverse 0..item.path.size + 1 {
    category = item.path[..depth]
    filled_by = picks.filter(pick => pick.path.starts_with(category)).map(pick => pick.id)
    if cap_of(caps, category) is some(cap) and filled_by.size == cap {
      return Limit { category, cap, filled_by }
    }
  }

  none
}

// The innermost of a pick's categories that has no more picks than its reserve.
pub fn needy_category(pick: Item, picks: [Item], reserves: Reserves) -> List<Text>? {
  categories = List.filled_by(pick.path.size, depth => copy pick.path[..depth + 1])
  try categories.last_where(each => count_in(picks, each) <= (reserves.get(each) else 0))
}

// Every category, from this one inward, that needs more than its cap.
pub fn overbooked(caps: Caps, reserves: Reserves, category: [Text] = []) -> List<Overbooked> {
  var found =
    directly_inside(category, reserves.keys()).flat_map(each => overbooked(caps, reserves, each))
  needs = places_needed(category, reserves)
  if cap_of(caps, category) is some(cap) and needs > cap {
    found.push(Overbooked { category, needs, cap })
  }

  found
}

fn places_needed(category: [Text], reserves: Reserves) -> Int {
  inner = directly_inside(category, reserves.keys()).sum(each => places_needed(each, reserves))
  max(reserves.get(category) else 0, inner)
}

// The categories directly inside this one that lead to any of these paths.
fn directly_inside(category: [Text], paths: [List<Text>]) -> List<List<Text>> {
  var found = List<List<Text>>()
  for path in paths {
    if path.size > category.size and path.starts_with(category) {
      found.push_unique(copy path[..category.size + 1])
    }
  }

  found
}

// The pairs of items that tie for a pick's place, or for being its replacement, in a contest with
// no reserves or pins.
pub fn Contest.deciding_ties(self) -> List<Tie> {
  picks = @plain_picks()
  var found = picks.flat_map(pick => @ties_for(pick, picks))
  for pick in picks {
    rest = @without(pick.id)
    new_picks = rest.plain_picks()
    replacement = new_picks.first_where(item => not picks.has(item)) else continue
    found.append(rest.ties_for(replacement, new_picks))
  }

  found
}

// Pairs a pick with each item that's just as good, and could have had its place.
fn Contest.ties_for(self, pick: Item, picks: [Item]) -> List<Tie> {
  others = picks.filter(each => each != pick)
  rivals = @items.filter(item => {
    item.score == pick.score and not picks.has(item) and not exceeds_a_cap(others + [item], @caps)
  })

  rivals.map(rival => Tie { earlier: pick.id, later: rival.id })
}
