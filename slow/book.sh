#!/bin/sh
# Packs a book of 48 fugues, which the gate's quick build takes minutes to do. It needs four cores.
# After `stet build -o fugue`, run `PROGRAM=$PWD/fugue sh slow/book.sh`.
set -eu
. "$(dirname "$0")/../test/helpers.sh"
export STET_CORES=4
enter_empty_folder

# Packs score.txt within so many seconds and kilobytes, and checks the file and the printed motifs.
expect_packed() {
  within_kilobytes "$2" timeout "$1" "$PROGRAM" pack score.txt --out score.fug > motifs.txt
  test "$(cat score.fug motifs.txt | cksum)" = "$3"
}

for seed in $(seq 48); do
  "$PROGRAM" generate --seed "$seed" | awk -v seed="$seed" '{ print $1 + 1000 * seed, $2 }'
done > score.txt
expect_packed 19 390000 "3608494992 156859"
grep -q '^28,231 notes in 21,764 bytes .* 363 motifs, and 1,252 left over$' motifs.txt

# One long fugue doesn't need that much memory, and mustn't take it.
"$PROGRAM" generate --entries 1000 > score.txt
expect_packed 19 93000 "1849625703 171024"
