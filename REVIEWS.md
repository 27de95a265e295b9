# Reviews

## 2027-01-06: an independent review
What was tried:
- The motifs matched a separately written model's on 1,575 scores of up to 800 notes, on 1 to 3 cores.
- 2,358 more scores of 900 notes, many of them dense or regular, took at most 2.4 s and 6 MB on one
  core. A separately written decoder got the right notes from every file.
- In 4,000 generated fugues of 5 to 20 entries, one motif always had all of the subject's notes. In 94
  it wasn't the first.
- Links, pipes, devices, a full disk, closed streams, partly read input, odd text, forged files,
  extreme seeds and counts of cores, the guards that aren't proved, and `stet test --for 5m`.

Four bugs were found and fixed, and their commits say more. From the worst down:
1. `--out` replaced any file, so `head -1 tune | fugue pack - --out tune` destroyed the score.
2. `--out /dev/stdout` exited with 0, but the analysis was mixed in, so the file couldn't be unpacked.
3. A score that began with a comment, and whose lines ended in CR alone, was packed as no notes.
4. A forged file of 360 KB stood for 3,600,000,000 notes, and `unpack` ran out of memory.

## 2027-01-07: a review after `find` and `pack --theme`
What was tried:
- 4,000 scores with planted themes of 3 to 100 notes, at the edges of time and pitch, on 1 to 4 cores.
  `find`'s entries and motif A's matched a separately written model's, and so did the later motifs in
  the 2,031 that were small enough. Each refused theme left `--out` as it was.
- In 1,500 generated fugues of 5 to 100 entries, motif A had every entry of the subject, within 0.4 s.
- 1,000 dense or regular scores of up to 900 notes took at most 3 s and 4 MB with a theme, on one core.
- `pack --theme` with 2,000,000 notes and with one more, `find` in a fugue of 10,000 entries, a fugue
  played twice or in octaves, and 3,000 forged files through `show --roll` and `find`.
- The theme as `--out`, also through links and pipes, the program piped into itself, closed streams, a
  full disk, two packs to one file at once, and a score put at `--out` during a pack.

No wrong notes, lost data or panic were found. One small bug was, and it isn't fixed yet:
1. **A wrong `--out` is reported only after minutes of work, which are then thrown away.**
   - Input: `fugue generate --entries 3000 > long.txt`, `fugue generate > other.txt`, and then
     `fugue pack long.txt --out other.txt`.
   - Right answer: "it isn't a packed score, so it wasn't replaced" within seconds, since that's
     already so when the command starts.
   - What it did: gave that message, with exit code 2, after 4 min 24 s on four cores. With 1,500
     entries, `--out` in a folder that doesn't exist took 37 s to be refused.

For the owner to decide:
- **`pack --theme` drops a tonal answer without a word,** as the open question in NOTES.md says. Take
  C4 G4 E4 D4 and then G4 C5 B4 A4, a beat apart, with the first four as the theme. `find` lists two
  `plain` entries, but motif A has one, and the answer is left over. Should `pack` say that it skipped one?
- **A score that's cut inside its last line can gain a wrong note.** A pipe that breaks off in `16 66`
  can leave `16 6`, which is packed as F#-1 with exit code 0, and replaces the earlier file. README.md
  warns only of a shorter piece. Refusing a last line with no line end would catch it, but would also
  refuse what some editors save.

## 2027-01-07: a second review, of long scores, real tunes and the printouts
What was tried:
- 2,000 runs of `demo --roll`, and `show --roll` on 1,000 cut fugues that were moved, stretched or
  transposed to the edges. A separately written reader checked the words, the motifs' timeline and the
  piano roll against each file, and the subject's percentages in `demo`. Moving a score changed no motif.
- 93 collections of 2 to 10 fugues with wrong notes gave the same motifs on 1 to 16 cores, and with a
  stray note at the end of time.
- Times for scores of 2,500 to 88,000 notes: books of fugues, chorales, free counterpoint, Alberti
  basses, loops, MIDI ticks and uneven playing.
- Two of Bach's subjects with tonal, inverted and major entries, a round, and a stretto.
- 35 odd spellings and line ends. `--out` with hard, dangling and looping links, private files, long or
  non-UTF-8 names, and redirected streams. All ran as root, so no refusal for permissions was tried.

No wrong notes or panic were found. The bug in the review above is still open, and there's one more:
1. **A book of ordinary fugues takes minutes to pack, where one fugue of that size takes seconds.**
   - Input: these 37,748 notes, and then `fugue pack book.txt --out book.fug`.

         for s in $(seq 64); do
           fugue generate --seed $s | awk -v s=$s '{ print $1 + 1000 * s, $2 }'
         done > book.txt

   - Right answer: the same file, in seconds. One fugue of 37,591 notes takes 2.3 s, and README.md has
     eight fugues end to end at 0.1 s. The book isn't dense or regular, and closing its pauses doesn't
     help. A scratch copy that was allowed more memory wrote the same bytes in 26 s and 350 MB.
   - What it did: wrote the right file after 4 min 52 s on four cores, in 77 MB. 16 fugues took 0.7 s,
     32 took 16 s, and 48 took 87 s, so time grows with about the fourth power of the notes. 9,800 notes
     of random four-voice melody took 44 s. SPEC.md asks only for several hundred notes, which are fast.

For the owner to decide:
- **A document that begins with `FUG1` is replaced, with exit code 0.** Put "FUG1: my notes on the first
  fugue" in notes.txt, and `pack score.txt --out notes.txt` destroys it. NOTES.md allows that, but
  README.md says "never a score or any other document". Which should hold?
- **One mistyped time can turn seconds into minutes.** `generate --entries 1000` packs in 15 s. With the
  line `9999999 C4` added, it took 6 min 56 s to find the same motifs. README.md says only that a score
  with long silences "is slower". Is that warning enough?

## 2027-01-07: what became of those two reviews
Both bugs are fixed, and the commits say more. The owner decided that `--out` replaces only an empty
file or a whole packed one, and that `pack --theme` counts the varied entries that it leaves out. A cut
last line and a far-off time stay as they are, and README.md gives each limit.
