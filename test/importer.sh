#!/bin/sh
# Adds the package to a new program, and runs the README's examples there.
set -eu

package=$PWD
folder=$(mktemp -d)
trap 'rm -rf "$folder"' EXIT
cd "$folder"

stet new . tool empty
stet add "$package" editors/shortlist
rm -f src/main.tests

# Runs the example with this number, and expects it to print these lines.
run_example() {
  awk -v wanted="$1" '/^```/ { inside = $0 == "```stet" && ++seen == wanted; next } inside' \
    "$package/README.md" > src/main.stet
  stet run src/main.stet > printed
  printf "$2" | diff - printed

  # A program with no claims shouldn't have to prove ours. A `proved require` on any `pub fn` here,
  # even in a private module, would make it do so, which takes minutes and may fail.
  stet prove --time-limit 60 > verdict
  if grep '^Proved' verdict; then
    echo "the importer had to prove the package's claims" >&2
    exit 1
  fi
}

run_example 1 'Mayor resigns\nCup final\nnews/Ann has room for 1\n'
run_example 2 'Mayor resigns\nCup final\nneeded by sport\n'
run_example 3 'Election night\nMayor resigns\n'
