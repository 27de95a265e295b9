#!/bin/sh
# A wrong --out is reported before a search that would take minutes.
set -eu
. "$(dirname "$0")/helpers.sh"

"$PROGRAM" generate --entries 3000 > long.txt
"$PROGRAM" generate > other.txt
awk '$1 < 32' long.txt > subject.txt
printf FUG > draft.txt
mkdir folder
ln -s folder link

expect_refused_at_once() {
  for command in "pack long.txt" "pack long.txt --theme subject.txt" "demo --entries 3000"; do
    expect_failure 2 timeout 20 "$PROGRAM" $command --out "$1"
    test "$(cat err)" = "fugue: $1: $2"
  done
}

expect_refused_at_once other.txt "it isn't a packed score, so it wasn't replaced"
expect_refused_at_once draft.txt "it isn't a packed score, so it wasn't replaced"
expect_refused_at_once missing/long.fug "no such file or folder"
expect_refused_at_once folder/missing/long.fug "no such file or folder"
expect_refused_at_once other.txt/long.fug "it isn't a folder"
expect_refused_at_once folder "it's a folder"
expect_refused_at_once link "it's a folder"
for out in . .. folder/ missing/; do
  expect_refused_at_once "$out" "the path or the operation is invalid"
done
"$PROGRAM" generate | cmp - other.txt
test "$(cat draft.txt)" = FUG

# A search that's interrupted leaves nothing behind.
expect_failure 124 env STET_CORES=1 timeout 2 "$PROGRAM" pack long.txt --out folder/long.fug
test -z "$(ls -A folder)"

# A document that appears during the search is left alone.
expect_failure 2 env STET_CORES=1 "$PROGRAM" demo --entries 200 --out late.txt &
sleep 0.1
echo "My notes" > late.txt
wait $!
test "$(cat late.txt)" = "My notes"
