#!/bin/sh
# Packs generated fugues of 100 entries with their subjects as themes.
set -eu

for seed in 1 2 3; do
  "$PROGRAM" generate --seed "$seed" --entries 100 > score.txt

  # The subject has the first two bars to itself.
  awk '$1 < 32' score.txt > subject.txt
  timeout 10 "$PROGRAM" pack score.txt --out score.fug --theme subject.txt > motifs.txt
  grep -q "^Motif A: $(grep -c . subject.txt) notes, 100 entries$" motifs.txt
  "$PROGRAM" unpack score.fug | cmp - score.txt
done

# Either input may be a pipe, and so may the output.
cat subject.txt | "$PROGRAM" pack score.txt --out /dev/stdout --theme - | cmp - score.fug
cat score.txt | STET_CORES=1 "$PROGRAM" pack - --out again.fug --theme subject.txt | cmp - motifs.txt
cmp again.fug score.fug
