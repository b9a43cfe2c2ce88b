// Places that are set aside for categories, which are named as they are for caps.

import ./caps { Caps }
import ./refusals { Overbooked }
import ./reserve_rules { has_room, reserve_of }
import ./rules { cap_of, count_in }
import ./walk { Candidate }

pub type Reserves {
  // The categories that have a reserve of 1 or more, in the caller's order.
  pub readonly places: Map<List<Text>, Size> = Map(),

  // No category with more levels than this has a reserve.
  pub readonly deepest: Size = 0,

  // Made-up picks, one for each place that's needed, which show that the caps have room.
  pub readonly stand_ins: ProofOnly<List<Candidate>> = proof_only([]),
}
  claim every category, reserve in @places { 1 <= category.size <= @deepest and reserve > 0 }
  claim if @places.is_empty() { @deepest == 0 }

pub fn Reserves.empty() -> Reserves {
  claim result.is_empty() and every caps: Caps { has_room(caps, result) }

  Reserves {}
}

pub fn Reserves.is_empty(self) -> Bool { @deepest == 0 }

// Fails unless the caps have room for all of these reserves at once.
pub fn Reserves.within(caps: Caps, wanted: Map<List<Text>, Size>) -> Reserves fails Overbooked {
  require (wanted.get([]) else 0) == 0

  claim if fails Overbooked { category, needs, cap } {
    cap_of(caps, category) == cap and needs > cap
  }

  claim if succeeds {
    has_room(caps, result) and every category: List<Text> {
      reserve_of(result, category) == (wanted.get(category) else 0)
    }
  }

  places = wanted.filter((_, reserve) => reserve > 0)
  (needed, stand_ins) = places_needed(places)

  var overbooked = List<Overbooked>()
  for category, needs in needed {
    invariant overbooked.size > 0
      or every done, total in needed { _rest.has(done) or total <= (cap_of(caps, done) else total) }

    if caps.cap_on(category) is some(cap) and needs > cap {
      overbooked.push(Overbooked { category, needs, cap })
    }
  }

  if overbooked.max_by(each => each.category.size) is some(innermost) { fail innermost }

  deepest = places.map((category, _) => Size(category.size)).max() else 0
  prove every category, reserve in places { 1 <= category.size <= deepest and reserve > 0 }
  prove every category: List<Text> {
    (places.get(category) else 0) == (wanted.get(category) else 0)
  }

  prove every category: List<Text> { rules.is_within_cap(caps, stand_ins, category) }
  Reserves { places, deepest, stand_ins }
}

// A category needs the larger of its own reserve and the sum of what those directly inside it need.
fn places_needed(
  places: Map<List<Text>, Size>,
) -> (Map<List<Text>, i128>, ProofOnly<List<Candidate>>) {
  claim every category: List<Text> {
    (result.0.get(category) else 0) == count_in(result.1, category)
  }

  claim every category, reserve in places { reserve <= count_in(result.1, category) }

  var innermost_first = places.entry_list()
  innermost_first.sort_by_int(entry => -entry.key.size)

  var needs = Map<List<Text>, i128>()
  spec var stand_ins = List<Candidate>()
  for done, entry in innermost_first {
    invariant every category: List<Text> {
      (needs.get(category) else 0) == count_in(stand_ins, category)
    }

    invariant every each in innermost_first[..done] { each.value <= count_in(stand_ins, each.key) }

    // So the sums can't overflow, which the proof that nothing panics needs.
    invariant stand_ins.size <= done * (1 << 56)

    // The categories inside this one have already added theirs, so it only adds what's missing.
    missing = i128(entry.value) - (needs.get(entry.key) else 0)
    if missing <= 0 { continue }
    for depth in 0..entry.key.size + 1 {
      invariant every category: List<Text> {
        (needs.get(category) else 0)
          == count_in(stand_ins, category)
            + if category.size < depth and category.is_prefix_of(entry.key) { missing } else { 0 }
      }

      needs.get_or_insert(entry.key[..depth], 0) += missing
    }

    spec stand_ins = with_copies(stand_ins, Candidate { index: 0, path: entry.key }, missing)
  }

  (needs, proof_only(stand_ins))
}

spec fn with_copies(list: [Candidate], added: Candidate, copies: Int) -> [Candidate] {
  require copies >= 0

  claim result.size == list.size + copies
  claim every category: List<Text> {
    count_in(result, category)
      == count_in(list, category) + if rules.is_in(added, category) { copies } else { 0 }
  }

  if copies == 0 { list } else { with_copies(list, added, copies - 1) + [added] }
}

// Returns how many places a category has reserved, which is 0 if it has no reserve.
pub fn Reserves.on(self, category: [Text]) -> Size {
  claim result == reserve_of(self, category)

  if category.size > @deepest { 0 } else { @places.get(category) else 0 }
}

// Returns the depth of the innermost category on a path that has a reserve, or 0 if none has.
pub fn Reserves.innermost(self, path: [Text]) -> Size {
  claim result <= path.size
  claim every depth in result + 1..=path.size { reserve_of(self, path[..depth]) == 0 }

  for depth in reverse 1..min(path.size, @deepest) + 1 {
    if @places.has(path[..depth]) { return depth }
  }

  0
}
