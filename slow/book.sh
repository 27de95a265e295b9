#!/bin/sh
# Packs a book of 48 fugues, which the gate's quick build takes minutes to do. It needs four cores.
# After `stet build -o fugue`, run `PROGRAM=$PWD/fugue sh slow/book.sh`.
set -eu
export STET_CORES=4

folder=$(mktemp -d)
trap 'rm -r "$folder"' EXIT
cd "$folder"

# Packs score.txt within so many seconds and kilobytes, and checks the file and the printed motifs.
expect_packed() {
  env time -f %M -o peak.txt timeout "$1" "$PROGRAM" pack score.txt --out score.fug > motifs.txt
  echo "$(cat peak.txt) KB: $(head -n 1 motifs.txt)" >&2
  test "$(cat peak.txt)" -le "$2"
  test "$(cat score.fug motifs.txt | cksum)" = "$3"
}

for seed in $(seq 48); do
  "$PROGRAM" generate --seed "$seed" | awk -v seed="$seed" '{ print $1 + 1000 * seed, $2 }'
done > score.txt
expect_packed 19 390000 "3608494992 156859"
grep -q '^28,231 notes in 21,764 bytes .* 363 motifs, and 1,252 left over$' motifs.txt

# One long fugue doesn't need that much memory, and mustn't take it.
"$PROGRAM" generate --entries 1000 > score.txt
expect_packed 19 93000 "1849625703 171024"
