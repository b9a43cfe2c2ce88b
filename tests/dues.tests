// A slow model of reserves, written from the ticket's words. It shares no code with the package.

import shortlist { Caps, Overbooked, Ties }
import ./contests { Item }
import ./model { cap_of, exceeds_a_cap, ranking }

pub type Reserves = Map<List<Text>, Size>

pub fn count_in(items: [Item], category: [Text]) -> Int {
  items.count(item => item.path.starts_with(category))
}

// The categories directly inside this one that lead to any of these paths.
fn directly_inside(category: [Text], paths: [List<Text>]) -> List<List<Text>> {
  var found = List<List<Text>>()
  for path in paths {
    if path.size > category.size and path.starts_with(category) {
      found.push_unique(copy path[..category.size + 1])
    }
  }

  found
}

fn need(category: [Text], reserves: Reserves) -> Int {
  inner = directly_inside(category, reserves.keys()).sum(each => need(each, reserves))
  max(reserves.get(category) else 0, inner)
}

// Every category, from this one inward, that needs more than its cap.
pub fn overbooked(caps: Caps, reserves: Reserves, category: [Text] = []) -> List<Overbooked> {
  var found =
    directly_inside(category, reserves.keys()).flat_map(each => overbooked(caps, reserves, each))
  needs = need(category, reserves)
  if cap_of(caps, category) is some(cap) and needs > cap {
    found.push(Overbooked { category, needs, cap })
  }

  found
}

// The most places that a category's items could fill within the caps.
fn most_places(category: [Text], items: [Item], caps: Caps) -> Int {
  var taken = List<Item>()
  for item in items {
    if item.path.starts_with(category) and not exceeds_a_cap(taken + [item], caps) {
      taken.push(item)
    }
  }

  taken.size
}

pub fn dues_of(items: [Item], caps: Caps, reserves: Reserves) -> Reserves {
  Map.of_pairs(reserves.map((category, reserve) => {
    (copy category, Size(min(reserve, most_places(category, items, caps))))
  }))
}

// Whether more picks could give every category its due. Each pick that's made so far is treated as
// a category of its own that's due one place, and then nothing may need more than its cap.
pub fn can_meet(dues: Reserves, picks: [Item], caps: Caps) -> Bool {
  var promised = copy dues
  for pick in picks { promised[pick.path + ["pick {pick.id}"]] = 1 }
  overbooked(caps, promised).all(each => each.category.any(name => name.starts_with("pick")))
}

pub fn reserved_picks(items: [Item], caps: Caps, reserves: Reserves, ties: Ties) -> List<Item> {
  dues = dues_of(items, caps, reserves)
  var picks = List<Item>()
  for item in ranking(items, ties) {
    if not exceeds_a_cap(picks + [item], caps) and can_meet(dues, picks + [item], caps) {
      picks.push(item)
    }
  }

  picks
}

// The innermost of a pick's categories that has no more picks than its reserve.
pub fn needing(pick: Item, picks: [Item], reserves: Reserves) -> List<Text>? {
  categories = List.filled_by(pick.path.size, depth => copy pick.path[..depth + 1])
  try categories.last_where(each => count_in(picks, each) <= (reserves.get(each) else 0))
}
