# Notes

## Rules that must always hold
1. No two stripes share a detector row.
2. Each chosen target's required range of color lands on the detector.
3. A pinned slit is never dropped silently: it's cut, or the screen says why it can't be.
4. A plate is marked ready only when it has the required number of alignment stars, each pin has a slit
   within 1 arcsecond of that pin's coordinates, it's within the angle limit that's then in force, and
   the catalog and the settings on disk don't differ from those that it was designed with.
5. Pins come first, then as many of the required stars as can be reached, and then value. By that
   order, no other choice of slits is better.
6. A target counts as observed only if it lies inside a ready plate's slit. One that's observed isn't
   cut again unless it's pinned, and any other carries over to the next plate.
7. A saved plate is never lost or half written, and a cutting list exists only for a ready plate.
8. A ready plate and its list keep the lengths and rows that the screen showed when it was marked ready,
   whatever becomes of the instrument, the catalog or the angle limit. That goes for a folder that an
   earlier version saved too, which still opens.
9. A search never costs a held pin. No place that it's meant to try beats the one that it offers, and
   accepting gives exactly the plate that was offered.
10. Extra sky never costs a target, a star or a pin, and never makes a slit shorter.
11. Sliding, turning and pinning quickly give the same plate and pins as doing it slowly.

## Other rules
**Slits**
- A slit is centered on its source, and is never shortened, shifted or tilted to fit.
- A source that asks for no colors needs only the central one to land. That includes every star, whose
  priority, colors and slit length in the catalog are ignored.
- All slits take their extra sky together, a tenth of an arcsecond at a time, and each stops when it
  can't take another, spill included. If two want the same row at the same tenth, the higher priority
  gets it, and then the upper slit. Pins make no difference.

**Pins**
- A pin that isn't held stays pinned, even if its target leaves the catalog, and is held again as soon
  as it can be.
- Within 1 arcsecond, a pin's slit follows the catalog, but the pin keeps its coordinates. A pin whose
  source has moved farther is said to have moved, even if that source is also off the plate.
- A pin in an older record has no coordinates. It takes the first that a catalog gives its name, and
  those are saved.

**Plates**
- A new survey starts at angle 0, on the source nearest the middle of the field. Each later plate
  starts where the last one was, with no pins.
- Reopening a plate deletes its list, brings back its place and pins, keeps any newer pins on other
  names, and picks its slits afresh, even if that place is outside the present angle limit.
- An edit to the catalog or `instrument.json` during a run is given before any other reason why a plate
  can't be marked ready. If it refuses a `y`, the question closes.

**Searches**
- Ties go to the fewest steps of turning, then the nearest center, the northernmost, the westernmost,
  and last the counterclockwise turn. Centers are compared by their steps from the present one, even
  across a pole.
- From outside the angle limit, a search counts its turns from the limit's angle as it was typed, and
  not from the one a half turn away. It offers its best even if that's worth less.
- A search shows its progress from the start. Until it ends, keys other than Esc, `q`, Ctrl-C and Ctrl-Z
  are dropped, so a `y` that's typed ahead accepts nothing.

**The screen**
- It counts the pins that aren't held, and says why for the earliest. Each of the others says why when
  it's selected, or when its turn comes.
- A source is said to lose its rows only to slits that would have them with no extra sky.
- The sentences below the panels wrap, and show the first 64 columns of a name. The files have all of it.
- The chart draws a slit at the length that it will be cut, and marks a target as in the top quarter if
  less than a quarter of the targets have a higher priority.
- A typed angle is -360 to 360, taken round the circle, and a leeway is 0 to 90. Each has one decimal
  place at most, not counting zeros at its end. A line of only spaces is empty, and `g` refuses that.
  A bad line changes nothing, and stays open with what was typed and a sentence on what's wrong.

**Files**
- The catalog is read afresh at each start, and its names must differ. A comment needn't be UTF-8. Line
  numbers in errors count comments and blank lines.
- At each start, a list that differs from its plate in any way, or can't be read, is left alone, and
  the screen names the first such and counts the rest. The program won't start if the folder has a list
  for a plate that it doesn't know, or is open in another run.
- If saving fails, the screen says why and it keeps trying. If it still fails at the end, the record is
  printed and the exit code is 1.
