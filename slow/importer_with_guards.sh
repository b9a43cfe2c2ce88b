#!/bin/sh
# A program under `must only panic explicitly` can index its list by a pick, and ask about any of
# its items. To show that, it proves this package's claims again for its own use, and that can fail
# where our own proof passed.
#
# This takes a few minutes. Run it from the package's folder, after a change to the proofs.
set -eu

package=$PWD
folder=$(mktemp -d)
trap 'rm -rf "$folder"' EXIT
cd "$folder"

stet new . tool empty
stet add "$package" editors/shortlist
rm -f src/main.tests
cat > src/main.stet <<'END'
must only panic explicitly

import editors/shortlist { Caps }

data Article { title: Text, score: Int }

fn main() {
  items = Env.args().map(arg => Article { title: "{arg}", score: arg.to_int() else 0 })
  pins = Env.args().filter_map(arg => arg.to_int())
  list = shortlist.select_with_pins(
    items,
    is_better: (a, b) => a.score > b.score,
    categories: article => [article.title],
    caps: Caps { total: 2 },
    pins,
    reserves: Map.of_pairs([(["sport"], 1)]),
    ties: :refuse,
  ) catch refusal {
    Console.print("{refusal}")
    return
  }

  for pick in list.picks { Console.print(items[pick.index].title) }
  for i in 0..items.size {
    if list.excluded_by(i) is some(limit) { Console.print("{limit.cap}") }
  }
}
END

stet prove --thorough
