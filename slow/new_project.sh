#!/bin/sh
# Adds the package to an empty project, and proves and runs the README's examples there. A user's
# project gets none of proofs/, and has to prove again any `proved require` on a `pub` function, so
# it can fail even though the package's own proofs pass.
set -eu

package=$(pwd)
project=$(mktemp -d)
trap 'rm -rf "$project"' EXIT
cd "$project"

stet new . tool empty
stet add "$package" art/stars

# Prints one of the README's code blocks, given its kind and its number among those.
block() {
  awk -v fence='```'"$1" -v wanted="$2" '
    /^```/ { is_inside = $0 == fence && ++count == wanted; next }
    is_inside
  ' "$package/README.md"
}

for example in 1 2; do
  {
    printf 'must only panic explicitly\nmust terminate\n\n'
    block stet "$example"
  } > src/main.stet

  stet prove --thorough
  stet run > printed.txt
  [ -s printed.txt ]
  block text "$example" | diff - printed.txt
done
