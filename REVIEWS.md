# Reviews

## For the owner to decide
1. **Is 50,000,000 notes too high a limit?** Any file within it has to unpack, so a forged one of 32 KB
   can make `show` take 3 GB. A limit of 1,000,000 would still admit the longest generated fugue, and
   would cut the worst case to a fiftieth.
2. **Do long, nearly regular scores matter?** Their time grows with the cube of the notes. A drum part
   of 8,200 notes takes 43 s, where a fugue of that size takes 0.1 s. The spec asks for several hundred
   notes. A limit on a motif's size should help, but would change which motifs are chosen.
3. **Should a motif be dropped if it saves no bytes?** 800 random pitches, one every 60 sixteenths, pack
   into 1,923 bytes, against 1,615 without motifs. Counting bytes would cure that, but the analysis
   would then depend on the tempo.
4. **Should `pack` refuse an empty score?** If `unpack` fails in `unpack a.fug | pack - --out b.fug`,
   b.fug is replaced by a file with no notes, and `pack` exits with 0.
5. **Should a score be allowed to begin with a byte-order mark,** as some Windows editors write? It's
   refused as a mistake in line 1, though that line looks right.
6. **Is the choice of motifs worth proving?** A slip in the fast search could give poorer motifs, but
   never wrong notes. The proof would be that it matches `plain_search` in src/search.tests.

## 2027-01-06: an independent review
What was tried:
- The motifs matched a separately written model's on 1,575 scores of up to 800 notes, on 1 to 3 cores.
- 2,358 more scores of 900 notes, many of them dense or regular, took at most 2.4 s and 6 MB on one
  core. A separately written decoder got the right notes from every file.
- In 4,000 generated fugues of 5 to 20 entries, one motif always had all of the subject's notes. In 94
  it wasn't the first.
- Links, pipes, devices, a full disk, closed streams, partly read input, odd text, forged files,
  extreme seeds and counts of cores, the guards that aren't proved, and `stet test --for 5m`.

Four bugs were found and fixed, and their commits say more. From the worst down:
1. `--out` replaced any file, so `head -1 tune | fugue pack - --out tune` destroyed the score.
2. `--out /dev/stdout` exited with 0, but the analysis was mixed in, so the file couldn't be unpacked.
3. A score that began with a comment, and whose lines ended in CR alone, was packed as no notes.
4. A forged file of 360 KB stood for 3,600,000,000 notes, and `unpack` ran out of memory.
