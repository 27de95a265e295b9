# Reviews

## 2027-01-06: an independent review
What was tried:
- The motifs matched a separately written model's on 1,575 scores of up to 800 notes, on 1 to 3 cores.
- 2,358 more scores of 900 notes, many of them dense or regular, took at most 2.4 s and 6 MB on one
  core. A separately written decoder got the right notes from every file.
- In 4,000 generated fugues of 5 to 20 entries, one motif always had all of the subject's notes. In 94
  it wasn't the first.
- Links, pipes, devices, a full disk, closed streams, partly read input, odd text, forged files,
  extreme seeds and counts of cores, the guards that aren't proved, and `stet test --for 5m`.

Four bugs were found and fixed, and their commits say more. From the worst down:
1. `--out` replaced any file, so `head -1 tune | fugue pack - --out tune` destroyed the score.
2. `--out /dev/stdout` exited with 0, but the analysis was mixed in, so the file couldn't be unpacked.
3. A score that began with a comment, and whose lines ended in CR alone, was packed as no notes.
4. A forged file of 360 KB stood for 3,600,000,000 notes, and `unpack` ran out of memory.

## 2027-01-07: a review after `find` and `pack --theme`
What was tried:
- 4,000 scores with planted themes of 3 to 100 notes, at the edges of time and pitch, on 1 to 4 cores.
  `find`'s entries and motif A's matched a separately written model's, and so did the later motifs in
  the 2,031 that were small enough. Each refused theme left `--out` as it was.
- In 1,500 generated fugues of 5 to 100 entries, motif A had every entry of the subject, within 0.4 s.
- 1,000 dense or regular scores of up to 900 notes took at most 3 s and 4 MB with a theme, on one core.
- `pack --theme` with 2,000,000 notes and with one more, `find` in a fugue of 10,000 entries, a fugue
  played twice or in octaves, and 3,000 forged files through `show --roll` and `find`.
- The theme as `--out`, also through links and pipes, the program piped into itself, closed streams, a
  full disk, two packs to one file at once, and a score put at `--out` during a pack.

No wrong notes, lost data or panic were found. One small bug was, and it isn't fixed yet:
1. **A wrong `--out` is reported only after minutes of work, which are then thrown away.**
   - Input: `fugue generate --entries 3000 > long.txt`, `fugue generate > other.txt`, and then
     `fugue pack long.txt --out other.txt`.
   - Right answer: "it isn't a packed score, so it wasn't replaced" within seconds, since that's
     already so when the command starts.
   - What it did: gave that message, with exit code 2, after 4 min 24 s on four cores. With 1,500
     entries, `--out` in a folder that doesn't exist took 37 s to be refused.

For the owner to decide:
- **`pack --theme` drops a tonal answer without a word,** as the open question in NOTES.md says. Take
  C4 G4 E4 D4 and then G4 C5 B4 A4, a beat apart, with the first four as the theme. `find` lists two
  `plain` entries, but motif A has one, and the answer is left over. Should `pack` say that it skipped one?
- **A score that's cut inside its last line can gain a wrong note.** A pipe that breaks off in `16 66`
  can leave `16 6`, which is packed as F#-1 with exit code 0, and replaces the earlier file. README.md
  warns only of a shorter piece. Refusing a last line with no line end would catch it, but would also
  refuse what some editors save.
