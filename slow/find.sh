#!/bin/sh
# Runs test/find.sh on a fugue of 1,000 entries, which the gate's quick build takes minutes to pack.
# After `stet build -o fugue`, run `PROGRAM=$PWD/fugue sh slow/find.sh`.
set -eu
tests=$(cd "$(dirname "$0")/../test" && pwd)
. "$tests/helpers.sh"
enter_empty_folder
ENTRIES=1000 sh "$tests/find.sh"
