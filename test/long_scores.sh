#!/bin/sh
# Packs scores that are too long for the plain search in src/search.tests. The checksums are of
# what the search gave before it was tuned, when it tried every phrase afresh in each round.
set -eu

# Packs score.txt on several numbers of cores, and checks the packed file and the printed motifs.
expect_checksum() {
  for cores in 1 3 8; do
    STET_CORES=$cores timeout 60 "$PROGRAM" pack score.txt --out score.fug > motifs.txt
    test "$(cat score.fug motifs.txt | cksum)" = "$1"
  done
}

"$PROGRAM" generate --entries 100 > score.txt
expect_checksum "2558650837 24905"

# A book of eight fugues, each of which starts in the bar after the one before.
for seed in 1 2 3 4 5 6 7 8; do
  "$PROGRAM" generate --seed "$seed"
  echo end
done | awk '/end/ { start = 16 * (int(time / 16) + 1); next } { print time = start + $1, $2 }' \
  > score.txt
expect_checksum "111707311 23692"

# A fugue whose notes are far apart.
"$PROGRAM" generate --seed 2 --entries 40 | awk '{ print $1 "00000", $2 }' > score.txt
expect_checksum "3565609124 14302"

# Two fugues with a very long silence between them.
"$PROGRAM" generate --seed 3 --entries 20 > score.txt
"$PROGRAM" generate --seed 4 --entries 20 | awk '{ printf "4%09d %s\n", $1, $2 }' >> score.txt
expect_checksum "3291294346 13767"
