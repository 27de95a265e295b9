#!/bin/sh
# Packs and unpacks large scores of every texture, each within a limit on time and memory.
set -eu
. "$(dirname "$0")/helpers.sh"

most_kilobytes=24000
export STET_CORES=4

round_trip() {
  within_kilobytes "$most_kilobytes" timeout 30 "$PROGRAM" pack "$1" --out packed.fug > analysis.txt
  "$PROGRAM" unpack packed.fug | cmp - "$1"
}

# Turns the number of each pitch into the name that `unpack` prints.
spell_pitches() {
  awk 'BEGIN { split("C C# D Eb E F F# G Ab A Bb B", names, " ") }
    { print $1, names[$2 % 12 + 1] (int($2 / 12) - 1) }'
}

# Writes about 900 notes, drawn from the given numbers of times and pitches.
scatter() {
  awk -v times="$1" -v pitches="$2" 'BEGIN {
    srand(1)
    for (time = 0; time < times; time++)
      for (pitch = 0; pitch < pitches; pitch++)
        if (rand() * times * pitches < 900) print time, pitch
  }' | spell_pitches > scatter.txt
  round_trip scatter.txt
}

scatter 900 1     # one repeated note
scatter 950 1     # the same with a few holes
scatter 30 30     # a solid block
scatter 25 40
scatter 45 40
scatter 900 40
scatter 9000 128  # next to nothing recurs

# Writes 1,100 notes with about one in thirty missing, and then one at the end of time. They go
# round the given pitches, with so many at each time.
nearly_regular() {
  awk -v at_once="$1" -v pitches="$2" 'BEGIN {
    count = split(pitches, cycle, " ")
    for (i = 0; i < 1100; i++) {
      draw = (draw * 75 + 74) % 65537
      pitch = cycle[i % count + 1]
      if (draw % 30 > 0) print int(i / at_once), pitch
    }
    print "4294967295 60"
  }' | spell_pitches > regular.txt
  round_trip regular.txt
}

nearly_regular 1 "60 62 64 65 67 69 71 72"  # a scale
nearly_regular 1 60                         # one note
nearly_regular 128 "$(seq -s ' ' 0 127)"    # the whole keyboard, which is about the slowest kind

# A fugue of over 4,000 notes, whose first motif has all 50 entries.
"$PROGRAM" generate --entries 50 > long.txt
round_trip long.txt
grep -q '^Motif A: .* 50 entries$' analysis.txt
