#!/bin/sh
# Runs the built program, $PROGRAM, in an empty folder.
set -eu

"$PROGRAM" generate > score.txt
test "$(wc -l < score.txt)" -gt 400
"$PROGRAM" generate | cmp - score.txt

"$PROGRAM" pack score.txt -o score.fug > /dev/null
"$PROGRAM" unpack score.fug | cmp - score.txt

code=0
head -c 100 score.fug | "$PROGRAM" unpack - > out 2> err || code=$?
test "$code" = 1
test ! -s out
grep -q truncated err
