#!/bin/sh
# Runs README.md's `sh` blocks in order. Together they have to print its `text` blocks.
set -eu

blocks() {
  awk -v fence="\`\`\`$1" '/^```/ { inside = $0 == fence; next } inside' "$(dirname "$0")/../README.md"
}

ln -s "$PROGRAM" fugue
blocks sh > examples.sh
blocks text > shown.txt
test -s shown.txt
sh -eu examples.sh > printed 2>&1
diff shown.txt printed
