#!/bin/sh
# Finds themes in a generated fugue of 100 entries, or as many as ENTRIES says.
set -eu
entries=${ENTRIES:-100}

"$PROGRAM" generate --entries "$entries" > score.txt
"$PROGRAM" pack score.txt --out score.fug > /dev/null

# The subject has the first two bars to itself.
awk '$1 < 32' score.txt > subject.txt
timeout 10 "$PROGRAM" find score.fug --theme subject.txt > found.txt
"$PROGRAM" find - --theme subject.txt < score.fug | cmp - found.txt
"$PROGRAM" find score.fug --theme subject.txt --differences 0 > exact.txt
test "$(grep -c ', plain$' found.txt)" = "$entries"
cmp exact.txt found.txt

# The longest theme, with the most differences, and with even times so that it has all six forms.
awk '$1 % 2 == 0 && !seen[$1]++ && count++ < 100' score.txt > long.txt
timeout 30 "$PROGRAM" find score.fug --theme long.txt --differences 49 > found.txt
grep -q '^Theme: 100 notes' found.txt
test "$(sed -n 2p found.txt)" = "  1:1 on G2, plain"
