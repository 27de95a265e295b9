#!/bin/sh
# A wrong --out is reported before a search that would take minutes.
set -eu

"$PROGRAM" generate --entries 3000 > long.txt
"$PROGRAM" generate > other.txt

expect_refused_at_once() {
  for command in "pack long.txt" "demo --entries 3000"; do
    code=0
    timeout 20 "$PROGRAM" $command --out "$1" > printed 2> err || code=$?
    test "$code" = 2
    test ! -s printed
    test "$(cat err)" = "fugue: $1: $2"
  done
}

expect_refused_at_once other.txt "it isn't a packed score, so it wasn't replaced"
expect_refused_at_once missing/long.fug "no such file or folder"
"$PROGRAM" generate | cmp - other.txt
