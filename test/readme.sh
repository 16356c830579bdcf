#!/bin/sh
# Checks that README.md's first example shows the whole description, and all that's printed for it.
set -e
. "$(dirname "$0")/helpers.sh"

# Prints the example's lines, from one that begins with $1 to one that begins with $2.
shown() {
  sed -n '/^## An example/,/^## /p' "$project/README.md" |
    sed -n "/^    $1/,/^    $2/p" |
    sed 's/^    //'
}

shown '{' '}' | diff - "$examples/village.json"
expect_exit 0 "$PROGRAM" "$examples/village.json"
shown Section Recommended | diff - out
