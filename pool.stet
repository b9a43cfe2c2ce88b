// Finds the picks and their replacements in one pass, without holding or sorting all the items.
//
// An item that's neither a pick nor a replacement among some of the items can't become one when
// more are added. So the pool is walked every so often, and only those two kinds are kept, along
// with a runner-up for each reserve.
//
// Items are known here by their indexes. `is_ahead(a, b)` says whether a ranks above b, with no
// ties, and `path_of` gives an item's categories.

part proofs/pooling

import ./caps { Caps }
import ./pins { Pins }
import ./reserve_rules { has_a_place, has_room, pool_bound, replacement_of }
import ./reserves { Reserves }
import ./rules { has_no_repeats, is_blocked, is_complete, is_in, is_ranking, is_sorted_by, only }
import ./walk { Candidate, Walk }

// The candidates are those that the latest walk kept, and then those that have come in since.
type Pool { candidates: List<Candidate> = [], walk: Walk = Walk.empty(), pins: Pins = Pins {} }

// Returns a walk that has the same picks and replacements as one over all the items. `is_ahead`
// has to put the pins first, and pins.stet says why they're passed as well.
pub fn walk_best(
  item_count: Size,
  is_ahead: fn(Size, Size) -> Bool,
  path_of: fn(Size) -> List<Text>,
  caps: Caps,
  reserves: Reserves,
  pins: Pins = Pins {},
) -> Walk {
  spec is_booked = has_room(caps, reserves)

  claim result.is_in_range(item_count)
  claim if is_booked {
    result.is_sound(caps)
      and has_no_repeats(result.picks)
      and result.explains(item_count, path_of, caps)
  }

  claim if is_booked {
    every pick in result.picks { pick.index < item_count and pick.path == path_of(pick.index) }
  }

  claim every ranking: List<Candidate> {
    if is_booked and is_ranking(ranking, item_count, is_ahead, path_of) {
      result.agrees_with(ranking, caps, reserves)
    }
  }

  // The pool only shrinks when it's walked, so the longest walk is the most that it ever holds.
  claim if is_booked {
    every Walk.over(held, _, _) returned _ {
      held.size <= pool_bound(result.picks.size, reserves) + 1
    }
  }

  claim before Walk.over(held, _, _) {
    not has_room(caps, reserves) or held.size <= pool_bound(caps.total, reserves) + 1
  }

  var pool = Pool { pins }
  for index in 0..item_count {
    // This follows from the next one, but the proof that no comparison panics needs it spelled out.
    invariant pool.walk.is_in_range(index) and every each in pool.candidates { each.index < index }
    invariant if has_room(caps, reserves) { pool.is_ready(index, path_of, caps, reserves) }
    invariant if has_room(caps, reserves) {
      every Walk.over(held, _, _) returned _ {
        held.size <= pool_bound(pool.walk.picks.size, reserves) + 1
      }
    }

    invariant every ranking: List<Candidate> {
      if has_room(caps, reserves) and is_ranking(ranking, item_count, is_ahead, path_of) {
        pool.misses_nothing(index, ranking, is_ahead, caps, reserves)
      }
    }

    pool.offer(index, is_ahead, path_of, caps, reserves)
  }

  pool.trim(is_ahead, caps, reserves)
  pool.walk
}

fn Pool.offer(
  edit self,
  index: Size,
  is_ahead: fn(Size, Size) -> Bool,
  path_of: fn(Size) -> List<Text>,
  caps: Caps,
  reserves: Reserves,
) {
  spec was_ready = (old self).is_ready(index, path_of, caps, reserves)

  claim if was_ready {
    @is_ready(index + 1, path_of, caps, reserves) and old @walk.picks.size <= @walk.picks.size
  }

  claim before Walk.over(held, _, _) { held.size <= old @candidates.size + 1 }
  claim every ranking: List<Candidate> {
    if was_ready
        and is_sorted_by(ranking, is_ahead)
        and has_paths(ranking, index, path_of)
        and (old self).misses_nothing(index, ranking, is_ahead, caps, reserves) {
      @misses_nothing(index + 1, ranking, is_ahead, caps, reserves)
    }
  }

  // With no reserves, most items stop here, before their categories have been worked out.
  if reserves.is_empty() and @is_behind_runner_up(index, [], is_ahead) { return }

  // A reserve may let the item pass the runners-up of the categories around it.
  path = path_of(index)
  outermost = if reserves.is_empty() { 1 } else { reserves.innermost(path) }
  for depth in outermost..path.size + 1 {
    if @is_behind_runner_up(index, path[..depth], is_ahead) { return }
  }

  @candidates.push(Candidate { index, path })
  if @candidates.size > capacity(@walk.picks.size, reserves) {
    spec untrimmed = self
    @trim(is_ahead, caps, reserves)
    proof if was_ready {
      trim_loses_no_item(untrimmed, self, index + 1, path_of, caps)
    }
  }
}

// A trim leaves at most two candidates for each pick, and one for each reserve. Waiting for a third
// for each pick spreads its cost over enough newcomers that each pays for only a few steps of the
// sort. A walk with reserves costs more, so it waits for longer.
fn capacity(pick_count: Size, reserves: Reserves) -> Int {
  claim result == pool_bound(pick_count, reserves)

  if reserves.is_empty() { 3 * pick_count } else { 10 * pick_count + reserves.places.size }
}

// If so, any place that the item could have would go to the runner-up first.
fn Pool.is_behind_runner_up(
  self,
  index: Size,
  category: [Text],
  is_ahead: fn(Size, Size) -> Bool,
) -> Bool {
  @walk.runners_up.get(category) is some(runner_up) and is_ahead(runner_up.index, index)
}

// Puts the candidates in order, and drops those that can't be needed.
fn Pool.trim(edit self, is_ahead: fn(Size, Size) -> Bool, caps: Caps, reserves: Reserves) {
  spec was_sound = has_room(caps, reserves) and (old self).is_sound(caps)

  claim if was_sound { @is_sound_trim_of(old self, caps, reserves) }
  claim before Walk.over(held, _, _) { held.size == old @candidates.size }
  claim @holds_only(old @candidates)
  claim every ranking: List<Candidate> {
    @is_safe_trim_of(old @candidates, ranking, is_ahead, caps, reserves)
  }

  @candidates.sort_with((a, b) => is_ahead(a.index, b.index))

  // So the comparisons in the next line can't panic.
  prove every each in @candidates { (old @candidates).has(each) }
  if @pins.is_any_out_of_order(@candidates, is_ahead) { @pins.move_to_front(edit @candidates) }

  spec ranked = @candidates
  prove every each in ranked { (old @candidates).has(each) }
  prove every each in old @candidates { ranked.has(each) }
  prove if has_no_repeats(old @candidates) { has_no_repeats(ranked) }
  @keep_needed(is_ahead, caps, reserves)

  prove every ranking: List<Candidate> {
    @is_safe_trim_of(old @candidates, ranking, is_ahead, caps, reserves)
  } by {
    if has_room(caps, reserves)
        and is_sorted_by(ranking, is_ahead)
        and is_drawn_from(old @candidates, ranking) {
      can_be_sorted(old @candidates, ranking, is_ahead)
      prove ranked.sorted((a, b) => is_ahead(a.index, b.index))
      prove @is_safe_trim_of(ranked, ranking, is_ahead, caps, reserves)
    }
  }
}

// Walks the candidates, and drops all but the picks, their replacements and the reserves'
// runners-up.
//
// Only its claims use `is_ahead`. The proof that nothing panics has to go through every function
// that calls that, and gives up if this code is in one of them.
fn Pool.keep_needed(edit self, is_ahead: fn(Size, Size) -> Bool, caps: Caps, reserves: Reserves) {
  spec was_sound = has_room(caps, reserves) and (old self).is_sound(caps)

  claim if was_sound { @is_sound_trim_of(old self, caps, reserves) }
  claim before Walk.over(held, _, _) { held.size == old @candidates.size }
  claim @holds_only(old @candidates)
  claim if (old @candidates).sorted((a, b) => is_ahead(a.index, b.index)) {
    every ranking: List<Candidate> {
      @is_safe_trim_of(old @candidates, ranking, is_ahead, caps, reserves)
    }
  }

  @walk = Walk.over(@candidates, caps, reserves)
  spec ranked = @candidates
  prove if was_sound { is_complete(caps, @walk.picks, old @candidates) }
  proof if was_sound { rules.no_room_is_freed(caps, old @walk.picks, @walk.picks) }

  // These are only kept for speed. Nothing else could turn a reserve's items away on arrival.
  spares = runners_up_of(reserves, @walk)
  needed = indexes_to_keep(@walk, spares)
  @candidates.retain(candidate => needed.has(candidate.index))

  proof if was_sound { few_are_kept(@candidates, @walk, spares) }
  proof if reserve_rules.is_contest(caps, reserves, ranked) {
    all_needed_are_kept(@candidates, @walk, ranked, caps, reserves)
  }

  prove every ranking: List<Candidate> {
    if ranked.sorted((a, b) => is_ahead(a.index, b.index)) {
      @is_safe_trim_of(ranked, ranking, is_ahead, caps, reserves)
    }
  } by {
    if has_room(caps, reserves)
        and is_sorted_by(ranking, is_ahead)
        and is_drawn_from(ranked, ranking) {
      trim_is_safe(self, ranked, ranked, ranking, is_ahead, caps, reserves)
    }
  }
}

fn runners_up_of(reserves: Reserves, walk: Walk) -> List<Size> {
  claim result.size <= reserves.places.size

  reserves.places.filter_map((category, _) => walk.runners_up.get(category)?.index)
}

fn indexes_to_keep(walk: Walk, spares: [Size]) -> Set<Size> {
  claim every index: Size {
    result.has(index)
      == (walk.waiting.has(index)
        or walk.picks.any(pick => pick.index == index)
        or spares.has(index))
  }

  var needed = Set.of(walk.waiting)
  needed.extend(spares)
  for pick in walk.picks { needed.add(pick.index) }

  needed
}
