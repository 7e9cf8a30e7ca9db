#!/bin/sh
# Adds the package to an empty project, and proves and runs the README's example there. A user's
# project gets none of proofs/, and has to prove again any `proved require` on a `pub` function, so
# it can fail even though the package's own proofs pass.
set -eu

package=$(pwd)
project=$(mktemp -d)
trap 'rm -rf "$project"' EXIT
cd "$project"

stet new . tool empty
stet add "$package" art/stars
{
  printf 'must only panic explicitly\nmust terminate\n\n'
  sed -n '/^```stet$/,/^```$/p' "$package/README.md" | grep -v '^```'
} > src/main.stet

stet prove --thorough
stet run src/main.stet > printed.txt
diff - printed.txt <<END
cut 60 with 8 corners
cut 204 with 6 corners
cut 63 with 16 corners
8 lines enclose 2 stars
END
