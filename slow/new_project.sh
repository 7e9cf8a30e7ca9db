#!/bin/sh
# Adds the package to an empty project, and proves and runs the README's example there. A user's
# project gets none of proofs/, and has to prove again any `proved require` on a `pub` function, so
# it can fail even though the package's own proofs pass.
set -eu

package=$(pwd)
project=$(mktemp -d)
trap 'rm -rf "$project"' EXIT
cd "$project"

stet new . tool empty
stet add "$package" art/stars
{
  printf 'must only panic explicitly\nmust terminate\n\n'
  sed -n '/^```stet$/,/^```$/p' "$package/README.md" | grep -v '^```'
} > src/main.stet

stet prove --thorough
stet run src/main.stet > printed.txt
diff - printed.txt <<END
cut 24 with 6 corners and area 1143.2
cut 14 with 3 corners and area 98.8
cut 12 with 5 corners and area 120.3
cut 4 with 5 corners and area 237.4
cut 60 with 8 corners and area 468.6
cut 204 with 6 corners and area 1248.5
cut 18 with 13 corners and area 2669.9
cut 16 with 5 corners and area 255.6
cut 45 with 16 corners and area 3862.7
8 lines enclose 2 stars
END
