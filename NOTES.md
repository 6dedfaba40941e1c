# Notes

## Rules that must always hold
1. No two stripes share a detector row.
2. Each chosen target's required range of color lands on the detector.
3. A pinned slit is never dropped silently: it's cut, or the screen says why it can't be.
4. A plate is marked ready only when it has the required number of alignment stars, and each pin has
   a slit within 1 arcsecond of that pin's coordinates.
5. No other choice of slits, with the same pins and enough stars, is worth more.
6. A target counts as observed only if it lies inside a ready plate's slit. One that's observed isn't
   cut again unless it's pinned, and any other carries over to the next plate.
7. A saved plate is never lost or half written, and a cutting list exists only for a ready plate.
8. A folder that an earlier version saved still opens, with its plates and lists unchanged. It has no
   angle limit or extra sky unless she set them.
9. No plate is marked ready outside the angle limit that's then in force.
10. A search never costs a held pin. No place that it's meant to try beats the one that it offers, and
    accepting gives exactly the plate that was offered.
11. Extra sky never costs a target, a star or a pin, and never makes a slit shorter.
12. A ready plate's list has the lengths and rows that the screen showed when it was marked ready.
13. No plate is marked ready while the catalog or the settings on disk differ from those that it was
    designed with.
14. Sliding, turning and pinning quickly give the same plate and pins as doing it slowly.

## Other rules
- An alignment star's box makes a stripe too, and takes rows like any slit. Stars are used again on
  later plates, and a star's priority, colors and slit length in the catalog are ignored.
- Stars are aligned without the filter, so it never rules one out. A star needs its box on the plate,
  and its image on the detector.
- Pins come first, then the required stars, and then value. If too few stars can be reached, it takes
  as many as it can. It takes no spare ones unless they're pinned.
- Of two pins that want the same rows, the earlier is held. A pin that isn't held stays pinned, even
  if its target leaves the catalog, and is held again as soon as it can be.
- Within 1 arcsecond, a pin's slit follows the catalog, but the pin keeps its coordinates. A pin whose
  source has moved farther is said to have moved, even if that source is also off the plate.
- A pin in an older record has no coordinates. It takes the first that a catalog gives its name, and
  those are saved.
- The screen counts the pins that aren't held, and says why for the earliest. Each of the others says
  why when it's selected, or when its turn comes.
- The sentences below the panels wrap, and show the first 64 columns of a name. The files have all of it.
- A target is marked as in the top quarter if less than a quarter of the targets have a higher priority.
- A target with priority 0 is cut only if it's pinned.
- A source that asks for no colors needs only the central one to land.
- A slit is centered on its source, and is never shortened, shifted or tilted to fit.
- A slit's extra sky stops at the plate's edge, the detector's edge or another stripe, spill included.
  A source that has no slit never stops it, and is said to lose its rows only to slits that would have
  them with no extra sky.
- All slits grow together, a tenth of an arcsecond at a time, and each stops when it can't take another.
  If two want the same row at the same tenth, the higher priority gets it, and then the upper slit. Pins
  make no difference.
- The chart of the sky draws a slit at the length that it will be cut.
- The catalog is read afresh at each start, and its names must differ.
- An edit to the catalog or `instrument.json` during a run is given before any other reason why a plate
  can't be marked ready. If it refuses a `y`, the question closes.
- Whether a target lies inside a slit goes by its present coordinates, and by the slit as it was cut,
  at that plate's place, angle and sizes, with its extra sky.
- A comment needn't be UTF-8. Line numbers in errors count comments and blank lines.
- A new survey starts at angle 0, on the source nearest the middle of the field. Each later plate
  starts where the last one was, with no pins and the same angle limit.
- Reopening a plate deletes its list, brings back its place and pins, keeps any newer pins on other
  names, and picks its slits afresh. Its pins have the coordinates that their slits were cut for. The
  present angle limit stays, even if the plate is outside it.
- A change to the instrument, the catalog or the angle limit leaves ready plates as they were.
- Setting the angle limit never moves the plate. Any move may take the plate outside it.
- A typed angle is -360 to 360, taken round the circle, and a leeway is 0 to 90. Each has one decimal
  place at most, not counting zeros at its end. A line of only spaces is empty, and `g` refuses that.
- A bad line changes nothing, and stays open with what was typed and a sentence on what's wrong.
- A search's ties go to the fewest steps of turning, then the nearest center, the northernmost, the
  westernmost, and last the counterclockwise turn. Centers are compared by their steps from the present
  one, even across a pole.
- From outside the angle limit, a search counts its turns from the limit's angle as it was typed, and
  not from the one a half turn away. It offers its best even if that's worth less.
- A search shows its progress from the start. Until it ends, keys other than Esc and `q` are dropped,
  so a `y` that's typed ahead accepts nothing. Ctrl-C and Ctrl-Z work as ever.
- At each start, a list that's missing from the folder is written again. One that differs from its
  plate in any way, or can't be read, is left alone, and the screen names the first such and counts
  the rest. The program won't start if the folder has a list for a plate that it doesn't know, or is
  open in another run.
- While a key that slides or turns the plate is held, the screen changes at least once a second. It may
  skip places, but no press is lost. A pin that's pressed next is shown and saved within a second.
- A plate is saved at once, and a move, a pin or the angle limit within half a second, or before
  Ctrl-Z. If saving fails, the screen says why and it keeps trying. If it still fails at the end, the
  record is printed and the exit code is 1.
