# slitmask

slitmask helps an astronomer design the metal plates that let a telescope study many galaxies at once.
It's a full-screen terminal program. You give it a catalog of targets, each with a priority, and it
writes a *cutting list* for each plate, which tells the workshop where to cut the holes.

Each target needs a narrow hole, called a *slit*. The spectrograph behind the plate spreads a slit's
light by color into a long *stripe* across its detector, and two stripes that share a row of the
detector spoil each other. So only some of the targets fit on one plate. A plate also needs square holes
for a few *alignment stars*, to aim it by, and those make stripes too.

You slide and turn the plate over the sky, and at each step the program picks the slits that fit and
are worth most. If you must have a certain target or star, you *pin* it. A pin is *held* while it has its
slit, and the screen says why when it can't be. When you mark the plate *ready*, its cutting list is
saved, its targets count as *observed*, and the others carry over to the next plate.

## Make a first plate
Run these commands in the project's folder, in a terminal of at least 80 columns by 24 rows:

    stet build
    tmp/main demo/cluster.csv tmp/plates

The first argument is the catalog, and the second is a folder for the work, which is made if it's
missing. The screen shows the plate on the sky, the stripes on the detector, and the list of *sources*,
which are the targets and the stars. Below them it says `14 targets worth 93, and 3 of 3 stars.`

1. Press `f` to search for a better place. In a moment, it offers one with `18 targets worth 170`.
2. Press `y` to move the plate there.
3. Press Enter. It asks `Mark plate 1 ready?`
4. Press `y`. It says `Plate 1 is ready as plate-01.csv, and 92 targets carry over.`
5. Press `q` to quit.

The cutting list has a line for each of the 18 targets and the 3 stars. This shows how it starts:

    $ head -3 tmp/plates/plate-01.csv | cut -d, -f1-8
    name,kind,x_arcsec,y_arcsec,width_arcsec,length_arcsec,first_row,last_row
    gal-087,target,78.0173,189.2252,1.0000,10.0000,1943,1997
    gal-064,target,57.6810,178.0740,1.0000,10.0000,1887,1941

Everything is saved as you go, so running the program again carries on with plate 2. To start over,
remove `tmp/plates`. For real plates, write a [catalog](#the-catalog) of your own, and edit
[`instrument.json`](#the-folder) to match your spectrograph.

## The keys
| Key | What it does |
|-|-|
| arrows | slide the plate |
| `[` `]` | turn it |
| `s` | change the step: coarse, medium or fine |
| `j` `k` | select a target or a star. The line below the panels says why it has a slit, or hasn't |
| `c` | center the plate on the selection |
| `f` | find the best place nearby, and offer to move there |
| `g` | go to a typed place, such as `150.1 2.2` or `10:00:24 +02:12:00 35.5`. The angle may be left out |
| `a` | set the angle limit, such as `40 15`. An empty line removes it |
| Space | pin or unpin the selection |
| `u` | unpin the pin that's named as not held |
| `+` `-` | zoom the sky |
| Enter | mark the plate ready, and start the next |
| `b` | reopen the last ready plate |
| `?` `q` | show the keys and symbols, and quit |

The program picks no spare star, and no target of priority 0, unless you pin it. Stars are used again
on later plates. If two pins want the same rows, the earlier is held.

The angle limit keeps the slits near one direction, such as the parallactic angle. `40 15` allows 25°
to 55°, and also 205° to 235°, since a half turn leaves the slits lying the same way. You can turn the
plate outside the limit, but can't mark it ready there. The limit stays for later plates.

If you edit the catalog or `instrument.json` during a run, even by a space or a comment, no plate can
be marked ready until you undo that, or quit and start again. Everything else still works and is saved.
A file that's gone or unreadable doesn't stop you, and nor does one that came through a pipe.

## Finding a place
Pressing `f` tries the 169 centers up to 6 steps east or west and 6 north or south, and at each, every
angle up to 36 steps either way. It uses the present step, so search coarsely and then finely. A place
is ruled out if it's outside the angle limit, or would cost a pin that's held. Of the rest, the best
holds the most pins, then has the most of the required stars, and then is worth most. Esc stops a
search.

A search's time goes by how many sources are behind the plate, so crowded plates take longer. Many
pins or required stars add to it too. These times are for `stet build`'s program on one core of an
AMD EPYC server under Linux, at 80 by 24, with sources spread evenly, no pins and the coarse step:

| Catalog | Instrument | Behind the plate | Time |
|-|-|-|-|
| 100,000 over a square degree | the usual one | 740 | under 1 s |
| a million over a square degree | the usual one | 7,400 | 6 s |
| 100,000 over a square degree | a plate 1600" square, and 8192 by 8192 pixels | 20,000 | 16 s |
| 100,000 in a field 8.4' square | the usual one | 38,000 | 26 s |

## Extra sky
Set `extra_sky_arcsec` in `instrument.json` to have each target's slit grow by up to that much at each
end, for subtracting the night sky. It's 0 to 60, with one decimal place at most, and usually 0. An
older folder's file doesn't have the line, so add it.

The slits are picked first, just as with 0, and then grow into the room that's left. A slit stays
centered, so it stops when either end meets the plate's edge, the detector's edge or another stripe.
Neighbors share the rows between them. A star's box never grows. The screen and the cutting list have
the rows and the length as they'll be cut, and a ready plate keeps its own until you reopen it.

## The catalog
The catalog is a CSV file. It needs the columns `name`, `ra`, `dec` and `priority`, and may have four more:

    name,ra,dec,priority,kind,blue_nm,red_nm,slit_arcsec
    gal-1,150.1192,2.2058,10,target,500,700,14
    gal-2,10:00:31.5,+02:13:05,3,,,,
    star-1,150.1301,2.1904,,star,,,

Coordinates are degrees, or sexagesimal with `ra` in hours. A priority is a whole number, and more is
better. `blue_nm` and `red_nm` are the range of color that has to land on the detector, and
`slit_arcsec` replaces the usual slit length. Any other column has to have a name that starts with `#`.

A line of only spaces and tabs is passed over anywhere, and the first other line is always the heading.
After that, a line whose first character is `#` is skipped too. Neither is if it continues a quoted
cell. So a first cell that really starts with `#` needs quotes, as in `"#12"`.

A pin belongs to a name and to the coordinates that it was made at. While the catalog puts that name
more than 1 arcsecond from there, the pin isn't held, and the screen says that it has moved. To accept
the new place, unpin it and pin it again.

Exactly 1 arcsecond is within 1 arcsecond, and a slit's edge is inside it. Coordinates are rounded to
seven places of a degree, so both limits allow a thousandth of an arcsecond more.

## The folder
- `plate-01.csv`, and so on, has a ready plate's slits, with its center and its angle east of north.
  x and y are arcseconds from the center. Slits run along y, and red light is bent toward +x. At an
  angle of 0, y is north and x is west. Rows count from 0 at the bottom. A list that's missing is
  written again at the next start.
- `instrument.json` is written at the first start. Quit, and edit it to match your spectrograph: the
  sizes of the plate, the slits and the detector, the extra sky, the scales, the filter, and the number
  of alignment stars. `central_nm` is the color that lands on the middle column from the middle of the
  plate, and `spill_rows` is how far light spreads past each end of a slit.
- `survey.json` is the record of the ready plates, the next one's place and pins, and the angle limit.

## Limits
- The spectrograph is taken to be ideal: no distortion, straight stripes along the rows, and the same
  number of nanometers on every pixel.
- The plate's and the detector's edges have no allowance for rounding, so a slit that would end exactly
  on one may be ruled out.
- If you hold Space down on a very crowded plate, the screen can fall behind, since each press picks
  the slits afresh.
- The lists are in arcseconds of sky, so the shop has to apply the plate scale and any mirror flip.
- A plate's value is the sum of its priorities, so two targets of 5 beat one of 9.
- The program never hears how the night went. A target counts as observed once a ready plate has a
  slit of its name, within 1 arcsecond, that it lies inside. Pin it to observe it again. A target
  that's renamed is a new one, and one that a correction leaves in its slit's extra sky is observed.
- An observed target stays observed when its colors change.
- Two names at one place are two targets.
- Extra sky may cover a source that has no slit.
- Only the number of alignment stars counts, so three neighbors in a line will do. Pin better ones.
- A comment's `#` can't be indented, and a lone carriage return doesn't end a comment.
- A setting that's left out of `instrument.json` takes its usual value.
- Lost settings come back as the last ready plate had them. If `instrument.json` is missing, it's written
  again without a word, so any edits since that plate are undone.
- Nothing else may change the record or the lists during a run. They're read only at the start, so one
  that's put there later may be written over.
- `survey.json` isn't for editing by hand. Once this version has saved it, earlier ones may not
  read the folder. They refuse any plate or `instrument.json` that it writes, even with no extra sky.

## What's proved
`stet prove` proves each numbered entry below for any catalog, instrument, place and pins, from the
catalog as it was read to the plate that's marked ready. Where part of the job is left to tests, that
part follows on a line of its own, marked *Only tested*.

The proofs don't say that the program never panics. They don't cover the screen or the keys. They also
take as given the formulas for where a coordinate falls on the plate, and for whether two are within
1 arcsecond. The screen, the keys and those formulas are only tested.

### Slits
1. Every slit is for one of the catalog's sources, at the place where it falls. It has the instrument's
   width, and the instrument's length or its target's own, plus any extra sky at both ends.
2. No two stripes share a detector row, and a stripe's rows hold all of its slit's light, extra sky
   included.
3. Every slit is wholly on the plate, and every color that its target asks for gets through the filter
   and lands on the detector, from every part of the slit. The filter never rules out a star.
4. With the pins that are held, no other choice of slits has more of the required stars, or as many and
   a higher total priority. The choice is among all the sources that don't count as observed and haven't
   moved from their pins.

### Pins
1. A pin that could be cut is, unless its source has moved or an earlier pin has its rows. A pin that
   isn't cut is always listed as not held, with a reason that's true.
2. A source that has moved more than 1 arcsecond from its pin has no slit, and no plate is marked ready
   unless each pin has a slit within 1 arcsecond of that pin's coordinates.

### Growing the slits
1. Extra sky never costs a pin, a required star or any value.
   - *Only tested:* It doesn't change which of two equally good plates is picked.
2. Growing keeps every slit that was picked, in its place and no shorter, and adds none. A setting of 0
   changes nothing. No slit grows by more than the setting, and no star's box grows.
3. A target's slit stops short of the setting only if another tenth of an arcsecond would leave the plate
   or the detector, or meet another stripe.
   - *Only tested:* Neighbors share the rows between them.

### Ready plates
1. No plate is marked ready without first looking for edits to the catalog and `instrument.json`, and
   finding none.
   - *Only tested:* Looking finds every edit.
2. Apart from that, a plate can be marked ready exactly when it's within the angle limit and has the
   required stars, all its pins and a target. It then keeps the slits, extra sky, pins, place and
   instrument that it was designed with.
3. A target counts as observed only if its present coordinates lie inside a ready plate's slit, as that
   was cut, or within a thousandth of an arcsecond of its edges. It isn't cut again unless it's pinned.
   - *Only tested:* A target does count as observed once its slit is on a ready plate.
   - *Only tested:* A star never counts as observed, so later plates can use it too.
4. Moving, pinning and marking ready leave the earlier plates as they were. Reopening takes back just
   the last, and leaves every pinned name pinned. That plate's pins get the coordinates that their
   slits were cut for.
5. Setting the angle limit leaves the place, the pins and the ready plates as they were. Moving,
   pinning, marking ready and reopening leave the limit as it was.

### Searches
1. What a search offers is the plate that moving there gives. It's within the angle limit, and holds
   every pin that's held now. Accepting moves the plate there.
2. Of a search's 12,337 places, the best that isn't ruled out wins. It says that there's nothing better
   only if none beats the present plate, and that there's no place only if all are ruled out.
   - *Only tested:* Those places are where on the sky they should be.
   - *Only tested:* For speed, a search judges each place by the nearby sources alone, and that gives the
     same answer as the whole catalog would.

### Files
1. A cutting list has one line for each of its plate's slits, whose cells read back as that slit's
   name, place, width, length, rows and the rest.
   - *Only tested:* The columns have the right headings, and the lines go from the top of the plate down.
2. A save removes lists only before it writes the record. It writes lists only afterward, each from the
   record's plate of that number.
   - *Only tested:* The disk is then left with just the lists of the record's plates.

## What's checked as it runs
A plate that's read from `survey.json` is checked again for its rows, lengths, colors, pins and stars.
Its slits' places aren't checked against their coordinates. At each start, the lists in the folder are
compared with their plates, and the screen says if any differs.

## What else is only tested
`stet test --thorough --scripts` tests the exceptions above, and these things too:
- The catalog, the instrument and typed lines are read correctly, and the record reads back as it was saved.
- A folder from before extra sky, angle limits or pins' coordinates opens with its plates and lists
  unchanged, and with no limit or extra sky if it had none.
- A correction of exactly 1 arcsecond, or to a slit's very edge, is within the limit anywhere on the sky,
  and a hundredth of an arcsecond more isn't.
- A lost list or instrument is written again from the record.
- The screen shows what it should, and each key does its job. At 80 by 24, the reason why a pin isn't held
  shows whole, even with very long names.
- No spare star, and no target of priority 0, is cut unless it's pinned. Small surveys are compared with a
  plain model after every step, for that, for each source's status and for each slit's extra sky.
- A search agrees with moving a plate to each place by hand, on small fields, and offers the same place
  with extra sky as without.
- A plate is saved at once, and a move, a pin or a limit within half a second or before Ctrl-Z.
- Keys do the same in a burst as one at a time. While a key that slides or turns the plate is held, the
  screen may skip places, but it changes at least once a second and no press is lost. A pin that's pressed
  next is shown and saved within a second. That's timed on the built program, with a million sources.
- A crash, a power cut or a failing disk leaves no list without its plate, and loses no finished save.
  Those faults are simulated.
- The built program's plates for 100,000 sources, on four instruments, agree with separate geometry and a
  separate search.
- The built program searches 100,000 sources over a square degree in under half a minute, on the usual
  instrument and with a plate 1600" square. It shows its progress, and heeds Esc and `q` meanwhile.
  The wide plate is timed by `slow/wide_search.py`, which has to be run by hand. A slow or busy machine
  can miss that limit, or the one for held keys.
- The steps for a first plate, above, give just what they show.
