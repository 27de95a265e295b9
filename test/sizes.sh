#!/bin/sh
# Packs and unpacks large scores of every texture, each within a time limit.
set -eu

round_trip() {
  timeout 30 "$PROGRAM" pack "$1" --out packed.fug > analysis.txt
  "$PROGRAM" unpack packed.fug | cmp - "$1"
}

# Writes about 900 notes, drawn from the given numbers of times and pitches, as `unpack` would.
scatter() {
  awk -v times="$1" -v pitches="$2" 'BEGIN {
    split("C C# D Eb E F F# G Ab A Bb B", names, " ")
    srand(1)
    for (time = 0; time < times; time++)
      for (pitch = 0; pitch < pitches; pitch++)
        if (rand() * times * pitches < 900) print time, names[pitch % 12 + 1] (int(pitch / 12) - 1)
  }' > scatter.txt
  round_trip scatter.txt
}

scatter 900 1     # one repeated note
scatter 950 1     # the same with a few holes, which is about the slowest kind
scatter 30 30     # a solid block
scatter 25 40
scatter 45 40
scatter 900 40
scatter 9000 128  # next to nothing recurs

# A fugue of over 4,000 notes, whose first motif has all 50 entries.
"$PROGRAM" generate --entries 50 > long.txt
round_trip long.txt
grep -q '^Motif A: .* 50 entries$' analysis.txt
