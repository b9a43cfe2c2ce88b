#!/bin/sh
# A program can prove a claim of its own about `select`, even if its comparison might overflow. A
# `proved require` anywhere in this package can take that away.
#
# This takes a few minutes. Run it from the package's folder, after a change to the proofs.
set -eu

package=$PWD
folder=$(mktemp -d)
trap 'rm -rf "$folder"' EXIT
cd "$folder"

stet new . tool empty
stet add "$package" editors/shortlist
rm -f src/main.tests
cat > src/main.stet <<'END'
import editors/shortlist { Caps, Shortlist }

data Article { section: Text, author: Text, likes: Int, shares: Int }

fn front_page(articles: [Article]) -> Shortlist {
  claim succeeds and result.item_count() == articles.size

  shortlist.select(
    articles,
    is_better: (a, b) => a.likes + a.shares > b.likes + b.shares,
    categories: article => [article.section, article.author],
    caps: Caps { total: 10, per_level: [3, 1] },
  )
}

fn main() {
  articles = Env.args().map(arg => Article { section: "art", author: "{arg}", likes: 1, shares: 2 })
  Console.print("{front_page(articles).picks.size}")
}
END

stet prove
