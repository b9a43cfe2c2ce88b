// A generic function is proved for the types and closures that it's given. Any consistent
// comparison ranks a list as some scores would, so the items here have any score and any path.

import ./rules { have_same_outcome }
import ./shortlist { Caps, Shortlist, Ties, is_stable_sort }
import ./walk { Candidate }

pub data Item { score: Int, path: List<Text> }

fn has_higher_score(a: Item, b: Item) -> Bool { a.score > b.score }
fn path_of(item: Item) -> List<Text> { item.path }

// The claims on `select` are about any ranking that's a stable sort. This shows that there always
// is one, by making it with the standard library's sort.
pub fn select_by_score(items: [Item], caps: Caps, ties: Ties) -> Shortlist {
  claim if ties is not :refuse { succeeds }
  claim if succeeds and sorted_by_score(items, ties) returns ranking {
    result.has_plain_picks(ranking, caps)
      and result.has_true_replacements(ranking, caps)
      and result.has_true_reasons(ranking, caps)
  }

  claim if ties is :refuse
      and sorted_by_score(items, :earlier_wins) returns first
      and sorted_by_score(items, :later_wins) returns last {
    fails == not have_same_outcome(caps, first, last)
  }

  shortlist.select(items, has_higher_score, path_of, caps, ties)
}

fn sorted_by_score(items: [Item], ties: Ties) -> List<Candidate> {
  claim is_stable_sort(result, items, has_higher_score, path_of, ties)

  var ranking = List.filled_by(items.size, place => {
    index = if ties is :later_wins { items.size - 1 - place } else { place }
    Candidate { index, path: items[index].path }
  })

  spec in_line = ranking
  prove every index in 0..items.size {
    in_line[if ties is :later_wins { items.size - 1 - index } else { index }].index == index
  }

  ranking.sort_with((a, b) => items[a.index].score > items[b.index].score)
  ranking
}

// Listing whom each item beats can express any comparison at all, even one that goes in circles.
pub data Rival { id: Int, beats: List<Int>, path: List<Text> }

pub fn select_by_any_comparison(rivals: [Rival], caps: Caps, ties: Ties) -> Shortlist {
  claim if ties is not :refuse { succeeds }
  claim if succeeds {
    result.keeps_caps(rivals, rival => rival.path, caps)
      and result.accounts_for(rivals, rival => rival.path, caps)
  }

  shortlist.select(rivals, (a, b) => a.beats.has(b.id), rival => rival.path, caps, ties)
}
