#!/bin/sh
# Packs generated fugues of 100 entries with their subjects as themes.
set -eu

for seed in 1 2 3; do
  "$PROGRAM" generate --seed "$seed" --entries 100 > score.txt

  # The subject has the first two bars to itself.
  awk '$1 < 32' score.txt > subject.txt
  timeout 10 "$PROGRAM" pack score.txt --out score.fug --theme subject.txt > motifs.txt
  grep -q "^Motif A: $(grep -c . subject.txt) notes, 100 entries$" motifs.txt
  "$PROGRAM" unpack score.fug | cmp - score.txt
done

# Either input may be a pipe, and so may the output.
cat subject.txt | "$PROGRAM" pack score.txt --out /dev/stdout --theme - | cmp - score.fug
cat score.txt | STET_CORES=1 "$PROGRAM" pack - --out again.fug --theme subject.txt | cmp - motifs.txt
cmp again.fug score.fug

# A subject with 1,200 tonal answers. They're counted even if no analysis is printed.
printf '0 C4\n4 G4\n8 E4\n12 D4\n' > subject.txt
seq 16 16 19200 | awk '{ print $1, "G4\n" $1 + 4, "C5\n" $1 + 8, "B4\n" $1 + 12, "A4" }' |
  cat subject.txt - > score.txt
for out in score.fug /dev/stdout; do
  "$PROGRAM" pack score.txt --out "$out" --theme subject.txt > printed 2> err
  test "$(cat err)" = 'fugue: motif A leaves out 1,200 varied entries, which `find` lists'
done
cmp printed score.fug

# That line never goes into the packed file.
"$PROGRAM" pack score.txt --out /dev/stdout --theme subject.txt 2>&1 | cmp - score.fug
"$PROGRAM" pack score.txt --out /dev/stderr --theme subject.txt > /dev/null 2> again.fug
cmp again.fug score.fug
