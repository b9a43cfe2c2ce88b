#!/bin/sh
# A program under `must only panic explicitly` can index its list by a pick, and ask about any of
# its items, whichever call and tie policy it uses. To show that, it proves this package's claims
# again for its own use, and that can fail where our own proof passed.
#
# This takes a minute or two. Run it from the package's folder, after a change to the proofs.
set -eu

package=$PWD
folder=$(mktemp -d)
trap 'rm -rf "$folder"' EXIT
cd "$folder"

stet new . tool empty
stet add "$package" editors/shortlist
rm -f src/main.tests
cat > program <<'END'
must only panic explicitly

import editors/shortlist { Caps }

data Article { title: Text, score: Int }

fn main() {
  items = Env.args().map(arg => Article { title: "{arg}", score: arg.to_int() else 0 })
  pins = Env.args().filter_map(arg => arg.to_int())
  list = shortlist.select_with_pins(
    items,
    is_better: (a, b) => a.score > b.score,
    categories: article => [article.title],
    caps: Caps { total: 2 },
    pins,
    reserves: Map.of_pairs([(["sport"], 1)]),
    ties: :refuse,
  ) catch refusal {
    Console.print("{refusal}")
    return
  }

  for pick in list.picks { Console.print(items[pick.index].title) }
  for i in 0..items.size {
    if list.excluded_by(i) is some(limit) { Console.print("{limit.cap}") }
  }
}
END

status=0

# Proves the program with this call, and without the lines that the call has no use for.
prove_call() {
  for ties in :refuse :earlier_wins :later_wins; do
    sed "s/select_with_pins/$1/; s/:refuse/$ties/; $2" program > src/main.stet
    if stet prove --thorough > verdict 2>&1; then
      echo "$1 with $ties: passed"
    else
      cat verdict
      echo "$1 with $ties: FAILED"
      status=1
    fi
  done
}

prove_call select_with_pins ''
prove_call select_with_reserves '/^ *pins/d'
prove_call select '/^ *pins/d; /^ *reserves/d'
exit $status
