# Notes

## Rules that must always hold
1. Every file that `pack` or `demo` writes unpacks to exactly its notes, even where motifs overlap.
2. Wherever I'm told that a motif enters, every one of its notes is really there in my score.
3. A file that was cut short is refused, and never read as a shorter piece.
4. A damaged file or a mistyped score gets a message, and not a crash or wrong notes.
5. Several hundred notes take seconds at most, and little memory, whatever the notes are.
6. No command destroys a file that it reads, or leaves half a file behind. `pack` and `demo` replace
   only a file that's empty, or is a whole and undamaged packed score.
7. When `pack` refuses my score or my theme, the file at `--out` is just as it was, or is still not there.
8. A score with one byte-order mark in front gives the same file and printout as it does without it.
9. Wherever `find` tells me of an entry, the theme in that form, with just the listed differences, is
   really there in my score.
10. `find` leaves out no placing that fits, unless at least half of the notes that it uses are in
    listed entries.
11. When `pack --theme` succeeds, each `plain` entry that `find` lists by default is either in motif A or
    counted as left out.

## Other rules
These are the ones that neither SPEC.md nor README.md gives.

### Scores
- A note has no length and no voice, so one that's listed twice, or that two voices strike together, is
  one note.
- A time is from 0 to 4,294,967,295 sixteenths, and a pitch from 0 to 127, as in MIDI. Bars are in 4/4.
- A line ends with LF or CR LF. One that goes on after a CR is refused, even a comment.
- `C-01` is in octave -1. `B#-2` is refused for its sign, though `C-1` is the same pitch.
- A second byte-order mark, or one that isn't at the very start, is a mistake unless it's inside a
  comment. `unpack` never prints one.
- `unpack` doesn't keep a pitch's spelling: the black keys are always C#, Eb, F#, Ab and Bb.
- A generated fugue is in C major, F major or G minor, and has from 5 to 10,000 entries of its subject.
  It has real answers, and stays in one mode.

### Motifs
- A shift in pitch is counted in semitones, so a subject moved from major to minor isn't the same motif.
- A motif that the search finds has at least three notes, and where it's first found, each is at most
  32 notes of the score after the one before.
- An occurrence is stored as an entry only if more than half of its notes weren't covered yet, so one
  that lies mostly inside earlier entries isn't listed.
- The search keeps a motif only if it covers more new notes than its notes and shifts, plus one. Motifs
  are lettered in the order they were chosen.
- Of two motifs that are worth the same, the one found by the longer shift is chosen, then the one
  that was found earlier in the score, and then the longer one.
- The owner needs no proof that the search ends, or of which motifs it chooses. Tests are enough.

### Packed files and `--out`
- A packed file with no notes unpacks and shows. One with bytes after its end is refused.
- Toward the limit of 4,000,000, a note counts once for each entry that has it.
- A file at `--out` counts as whole and undamaged if it begins as a packed file does, and its length and
  checksum are right. It's replaced without asking, even if `unpack` would refuse what's inside.
- A full disk, a file that's read-only, and a pipe or a device that can't be written are found only
  after the search.
- With `--out /dev/stdout`, the packed file is printed, and the analysis isn't. If that's redirected to
  a file, rule 6 holds for the file.
- Of several mistakes, `pack` reports the first of these: the command line, the score, the theme, a theme
  that never enters, and a wrong `--out`, such as the theme's own file.

### Themes
- A theme is refused with exit code 1 for its size before its chords. An empty or overlong one gets the
  reason that a score would, and "3 to 100 notes" too.
- With `-` for both the theme and the other input, the exit code is 2.
- With `pack --theme`, motif A may have just one entry. It's stored and listed from its first entry, so
  the theme's own time and pitch make no difference. The search goes on as if it had chosen motif A.
- The line that counts the varied entries comes last, even with `--out /dev/stdout`. It's left out only
  if standard error is the packed file, as with `--out /dev/stdout 2>&1`, where it would break rule 1.

### `find`
- Rule 2 is about the analysis that `pack`, `show` and `demo` print. `find --motif` lists a motif's
  varied entries too, each with its differences, under rule 9.
- With `--motif`, the theme is the first entry's notes as `show` lists them, so a forged motif that has
  a note twice has a chord. The name has to be spelled as `show` spells it.
- The forms are, in order, `plain`, `inverted`, `augmented`, `inv. aug.`, `diminished` and `inv. dim.`,
  measured from note 1. A placing is a form at any time and pitch, even outside their ranges, and it fits
  if it has no more differences than are allowed.
- The default third of a theme's notes is rounded down. A `--differences` that's negative or too large
  gets exit code 2.
- Placings are taken by fewest differences, then form, then earliest, then lowest. Those last two go by
  the placing's note 1, even where that's changed or missing.
- Entries are listed by the time and then the pitch of the first note that they use, and then as they
  were taken. Their count has commas, as in "1,000 entries". With none, the exit code is still 0.
- Of several mistakes, `find` reports the first of these: the command line, the packed file, the theme,
  and a `--differences` that's too large for it.
