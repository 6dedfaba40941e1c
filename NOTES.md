# Notes

## Open questions
- The brief names no instrument. The program assumes an ideal spectrograph: no distortion, a
  straight stripe along the rows, and the same number of nanometers on every pixel. Is that close
  enough to the real one?
- Does "most valuable" mean the largest sum of priorities? It's taken to, so a larger number is
  better, and two targets of 5 beat one of 9.
- When is a target "observed"? It's taken to be once it's on a ready plate, since the program never
  hears how the night went.

## Rules that must always hold
1. No two stripes share a detector row.
2. Each chosen target's required range of color lands on the detector.
3. A pinned slit is never dropped silently: it's cut, or the screen says why it can't be.
4. A plate is marked ready only when it has the required number of alignment stars, and all its pins.
5. No other choice of slits, with the same pins and enough stars, is worth more.
6. A target that isn't on a ready plate carries over to the next, and one that is isn't cut again
   unless it's pinned.
7. A saved plate is never lost or half written, and a cutting list exists only for a ready plate.
