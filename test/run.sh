#!/bin/sh
# Runs the built program, $PROGRAM, in an empty folder.
set -eu

"$PROGRAM" generate > score.txt
test "$(wc -l < score.txt)" -gt 400
"$PROGRAM" generate | cmp - score.txt
