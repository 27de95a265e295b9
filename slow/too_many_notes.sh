#!/bin/sh
# One note more than the search is proved for is refused with a message. This takes gigabytes, so
# the gate doesn't run it. Run it in an empty folder, with PROGRAM set to the built program.
set -eu

code=0
seq -f '%.0f 60' 0 50000000 | "$PROGRAM" pack - --out long.fug 2> err || code=$?
test "$code" = 1
test ! -e long.fug
test "$(cat err)" = "fugue: standard input: it has more than 50,000,000 notes"
