// Finds the picks and their replacements in one pass, without holding or sorting all the items.
//
// An item that's neither a pick nor a replacement among some of the items can't become one when
// more are added. So the pool is walked every so often, and only those two kinds are kept.
//
// Items are known here by their indexes. `is_ahead(a, b)` says whether a ranks above b, with no
// ties, and `path_of` gives an item's categories.

import ./caps { Caps }
import ./walk { Candidate, Walk }

// The candidates are those that the latest walk kept, and then those that have come in since.
type Pool { candidates: List<Candidate> = [], walk: Walk = Walk.empty() }

// Returns a walk that has the same picks and replacements as one over all the items.
pub fn walk_best(
  item_count: Size,
  is_ahead: fn(Size, Size) -> Bool,
  path_of: fn(Size) -> List<Text>,
  caps: Caps,
) -> Walk {
  var pool = Pool {}
  for index in 0..item_count { pool.offer(index, is_ahead, path_of, caps) }
  pool.trim(is_ahead, caps)
  pool.walk
}

fn Pool.offer(
  edit self,
  index: Size,
  is_ahead: fn(Size, Size) -> Bool,
  path_of: fn(Size) -> List<Text>,
  caps: Caps,
) {
  // Most items stop here, before their categories have been worked out.
  if @is_behind_runner_up(index, [], is_ahead) { return }

  path = path_of(index)
  for depth in 1..path.size + 1 {
    if @is_behind_runner_up(index, path[..depth], is_ahead) { return }
  }

  // A trim leaves at most two candidates for each pick. Waiting for a third spreads its cost over
  // enough newcomers that each pays for only a few steps of the sort.
  @candidates.push(Candidate { index, path })
  if @candidates.size > 3 * @walk.picks.size { @trim(is_ahead, caps) }
}

// If so, the category would be full before the item's turn even after a withdrawal.
fn Pool.is_behind_runner_up(
  self,
  index: Size,
  category: [Text],
  is_ahead: fn(Size, Size) -> Bool,
) -> Bool {
  @walk.runners_up.get(category) is some(runner_up) and is_ahead(runner_up, index)
}

// Walks the candidates, and drops all but the picks and their replacements.
fn Pool.trim(edit self, is_ahead: fn(Size, Size) -> Bool, caps: Caps) {
  @candidates.sort_with((a, b) => is_ahead(a.index, b.index))
  @walk = Walk.over(@candidates, caps)

  var needed = Set.of(@walk.waiting)
  for pick in @walk.picks { needed.add(pick.index) }
  @candidates.retain(candidate => needed.has(candidate.index))
}
