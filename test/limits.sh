#!/bin/sh
# Tries the limits on the notes of a score, and on those of a file's entries.
set -eu
. "$(dirname "$0")/helpers.sh"

# A score with one note too many is refused, and the output is neither made nor changed.
seq -f '%.0f C4' 0 2000000 > long.txt
echo "0 C4" | "$PROGRAM" pack - --out old.fug > /dev/null
cp old.fug kept.fug
for out in old.fug new.fug; do
  expect_failure 1 timeout 60 "$PROGRAM" pack - --out "$out" < long.txt
  test "$(cat err)" = "fugue: standard input: it has more than 2,000,000 notes"
done
cmp old.fug kept.fug
test ! -e new.fug

# A file with exactly 4,000,000 notes is accepted. printf repeats its format for each number.
{
  printf 'FUG1\000\000\047\025\246\025\304\314'  # the body's size and checksum
  printf '\001'                                  # one motif
  printf '\320\017\000\074'                      # 2,000 notes, from C4 at time 0
  printf '\001\000%.0s' $(seq 1999)              # each a sixteenth after the one before
  printf '\320\017\000\000'                      # 2,000 shifts, from (0, 0)
  printf '\320\017\000%.0s' $(seq 1999)          # each 2,000 sixteenths more
  printf '\000'                                  # no leftovers
} > full.fug

within_kilobytes 300000 "$PROGRAM" unpack full.fug > full.txt
seq -f '%.0f C4' 0 3999999 | cmp - full.txt
within_kilobytes 400000 "$PROGRAM" show full.fug > analysis.txt
grep -q '^4,000,000 notes in 10,017 bytes' analysis.txt

# Every note of it starts a placing that fits, in each of the six forms.
printf '0 C4\n2 C4\n4 C4\n' > theme.txt
within_kilobytes 2000000 "$PROGRAM" find full.fug --theme theme.txt > found.txt
test "$(head -n 1 found.txt)" = "Theme: 3 notes, 1,999,999 entries"

# A theme with too many notes for any score is refused as `pack` refuses it.
expect_failure 1 "$PROGRAM" find old.fug --theme long.txt
grep -q "it has more than 2,000,000 notes, and a theme needs 3 to 100 notes" err
