# Notes

## Open questions about the spec
- Does a note have a length? The spec makes it "a point in time and pitch", so here it has no length
  and no voice, and two voices that strike the same pitch together are one note.
- Is a shift in pitch counted in semitones or in steps of the scale? Here it's semitones, so a tonal
  answer, or a subject moved from major to minor, isn't the same motif. The generator writes real
  answers, and stays in one mode.

## Rules that must always hold
1. I get back exactly the notes that I packed, even where motifs overlap.
2. Wherever I'm told that a motif enters, every one of its notes is really there in my score.
3. A file that was cut short is refused, and never read as a shorter piece.
4. A damaged file or a mistyped score gets a message, and not a crash or wrong notes.
5. Several hundred notes take seconds at most, and little memory, whatever the notes are.
6. Packing or unpacking never destroys the file that it reads, or leaves half a file behind.
