#!/bin/sh
# Runs the built program, $PROGRAM, in an empty folder.
set -eu
. "$(dirname "$0")/helpers.sh"

"$PROGRAM" generate > score.txt
test "$(wc -l < score.txt)" -gt 400
"$PROGRAM" generate | cmp - score.txt

"$PROGRAM" pack score.txt -o score.fug > /dev/null
"$PROGRAM" unpack score.fug | cmp - score.txt

head -c 100 score.fug | expect_failure 1 "$PROGRAM" unpack -
grep -q truncated err

# A score that's redirected to standard input is read, but never overwritten.
"$PROGRAM" pack - -o again.fug < score.txt > /dev/null
cmp again.fug score.fug
expect_failure 2 "$PROGRAM" pack - -o score.txt < score.txt
"$PROGRAM" generate | cmp - score.txt

# A packed file can go down a pipe.
"$PROGRAM" pack score.txt -o /dev/stdout | "$PROGRAM" unpack - | cmp - score.txt

# However standard output is named, it gets the packed file and nothing else.
for command in "pack score.txt" demo; do
  for name in /dev/stdout /dev/fd/1; do
    "$PROGRAM" $command -o "$name" | cmp - score.fug
  done

  for name in /dev/stdout /dev/fd/1 same.fug; do
    "$PROGRAM" $command -o "$name" > same.fug
    cmp same.fug score.fug
  done
done
