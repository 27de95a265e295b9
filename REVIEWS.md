# Reviews

## 2027-01-06: an independent review
What was tried:
- The motifs matched a separately written model's on 1,575 scores of up to 800 notes, on 1 to 3 cores.
- 2,358 more scores of 900 notes, many of them dense or regular, took at most 2.4 s and 6 MB on one
  core. A separately written decoder got the right notes from every file.
- In 4,000 generated fugues of 5 to 20 entries, one motif always had all of the subject's notes. In 94
  it wasn't the first.
- Links, pipes, devices, a full disk, closed streams, partly read input, odd text, forged files,
  extreme seeds and counts of cores, the guards that aren't proved, and `stet test --for 5m`.

Four bugs were found and fixed, and their commits say more. From the worst down:
1. `--out` replaced any file, so `head -1 tune | fugue pack - --out tune` destroyed the score.
2. `--out /dev/stdout` exited with 0, but the analysis was mixed in, so the file couldn't be unpacked.
3. A score that began with a comment, and whose lines ended in CR alone, was packed as no notes.
4. A forged file of 360 KB stood for 3,600,000,000 notes, and `unpack` ran out of memory.
