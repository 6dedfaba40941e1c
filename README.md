# slitmask

Designs slit masks for a multi-object spectrograph, on the terminal. You slide and turn a plate over
a field of targets. At each step the program picks the most valuable slits whose stripes of light
fit on the detector without sharing a row, around any that you pin. When you mark a plate ready, its
slit positions are saved, and the targets that it left out carry over to the next.

    stet build
    tmp/main demo/cluster.csv tmp/plates

The first argument is the catalog, and the second is a folder for the work. Everything is saved as
you go, and the same command carries on from there. The screen wants 80 by 24 or more.

| Key | What it does |
|-|-|
| arrows | slide the plate |
| `[` `]` | turn it |
| `s` | change the step: coarse, medium or fine |
| `j` `k` | select a target or a star. The line below the panels says why it has a slit, or hasn't |
| `c` | center the plate on the selection |
| `f` | find the best place nearby, and offer to move there |
| `g` | go to a typed place, such as `150.1 2.2` or `10:00:24 +02:12:00 35.5`. The angle may be left out |
| `a` | set the angle limit, such as `40 15`. An empty line removes it |
| Space | pin or unpin the selection |
| `u` | unpin the pin that's named as not held |
| `+` `-` | zoom the sky |
| Enter | mark the plate ready, and start the next |
| `b` | reopen the last ready plate |
| `?` `q` | show the keys and symbols, and quit |

If you edit the catalog or `instrument.json` during a run, even by a space or a comment, no plate can
be marked ready until you undo that, or quit and start again. Everything else still works and is saved.
A file that's gone or unreadable doesn't stop you, and nor does one that came through a pipe.

## Finding a place
`f` tries the 169 centers up to 6 steps east or west and 6 north or south, and at each, every angle up
to 36 steps either way. It uses the present step, so search coarsely and then finely. A place is ruled
out if it's outside the angle limit, or would cost a pin that's held. Of the rest, the best holds the
most pins, then has the most of the required stars, and then is worth most. Esc stops a search.

A search's time goes by how many sources are behind the plate, so crowded plates take longer. Many
pins or required stars add to it too. These times are for `stet build`'s program on one core of an
AMD EPYC server under Linux, at 80 by 24, with sources spread evenly, no pins and the coarse step:

| Catalog | Instrument | Behind the plate | Time |
|-|-|-|-|
| 100,000 over a square degree | the usual one | 740 | under 1 s |
| a million over a square degree | the usual one | 7,400 | 6 s |
| 100,000 over a square degree | a plate 1600" square, and 8192 by 8192 pixels | 20,000 | 16 s |
| 100,000 in a field 8.4' square | the usual one | 38,000 | 26 s |

The angle limit keeps the slits near one direction, such as the parallactic angle. `40 15` allows 25°
to 55°, and also 205° to 235°, since a half turn leaves the slits lying the same way. You can turn the
plate outside the limit, but can't mark it ready there. The limit stays for later plates.

## Extra sky
Set `extra_sky_arcsec` in `instrument.json` to have each target's slit grow by up to that much at each
end, for subtracting the night sky. It's 0 to 60, with one decimal place at most, and usually 0. An
older folder's file doesn't have the line, so add it.

The slits are picked first, just as with 0, and then grow into the room that's left. A slit stays
centered, so it stops when either end meets the plate's edge, the detector's edge or another stripe.
Neighbors share the rows between them. A star's box never grows. The screen and the cutting list have
the rows and the length as they'll be cut, and a ready plate keeps its own until you reopen it.

## The catalog
A CSV file, of which only `name`, `ra`, `dec` and `priority` are needed:

    name,ra,dec,priority,kind,blue_nm,red_nm,slit_arcsec
    gal-1,150.1192,2.2058,10,target,500,700,14
    gal-2,10:00:31.5,+02:13:05,3,,,,
    star-1,150.1301,2.1904,,star,,,

Coordinates are degrees, or sexagesimal with `ra` in hours. A priority is a whole number, and more is
better. `blue_nm` and `red_nm` are the range of color that has to land on the detector, and
`slit_arcsec` replaces the usual slit length. Any other column has to have a name that starts with `#`.

A line of only spaces and tabs is passed over anywhere, and the first other line is always the heading.
After that, a line whose first character is `#` is skipped too. Neither is if it continues a quoted
cell. So a first cell that really starts with `#` needs quotes, as in `"#12"`.

A pin belongs to a name and to the coordinates that it was made at. While the catalog puts that name
more than 1 arcsecond from there, the pin isn't held, and the screen says that it has moved. To accept
the new place, unpin it and pin it again.

Exactly 1 arcsecond is within 1 arcsecond, and a slit's edge is inside it. Coordinates are rounded to
seven places of a degree, so both limits allow a thousandth of an arcsecond more.

## The folder
- `plate-01.csv`, and so on, has a ready plate's slits, with its center and its angle east of north.
  x and y are arcseconds from the center. Slits run along y, and red light is bent toward +x. At an
  angle of 0, y is north and x is west. Rows count from 0 at the bottom.
- `instrument.json` is written at the first start. Quit, and edit it to match your spectrograph: the
  sizes of the plate, the slits and the detector, the extra sky, the scales, the filter, and the number
  of alignment stars. `central_nm` is the color that lands on the middle column from the middle of the
  plate, and `spill_rows` is how far light spreads past each end of a slit.
- `survey.json` is the record of the ready plates, the next one's place and pins, and the angle limit.

## Limits
- The spectrograph is taken to be ideal: no distortion, straight stripes along the rows, and the same
  number of nanometers on every pixel.
- The lists are in arcseconds of sky, so the shop has to apply the plate scale and any mirror flip.
- A plate's value is the sum of its priorities, so two targets of 5 beat one of 9.
- The program never hears how the night went. A target counts as observed once a ready plate has a
  slit of its name, within 1 arcsecond, that it lies inside. Pin it to observe it again. A target
  that's renamed is a new one, and one that a correction leaves in its slit's extra sky is observed.
- An observed target stays observed when its colors change.
- Two names at one place are two targets.
- Extra sky may cover a source that has no slit.
- Only the number of alignment stars counts, so three neighbors in a line will do. Pin better ones.
- A comment's `#` can't be indented, and a lone carriage return doesn't end a comment.
- A setting that's left out of `instrument.json` takes its usual value.
- Lost settings come back as the last ready plate had them. If `instrument.json` is missing, it's written
  again without a word, so any edits since that plate are undone.
- Nothing else may change the record or the lists during a run. They're read only at the start, so one
  that's put there later may be written over.
- `survey.json` isn't for editing by hand. Once this version has saved it, earlier ones may not
  read the folder. They refuse any plate or `instrument.json` that it writes, even with no extra sky.

## What's proved
These hold for any catalog, instrument, place and pins, from the catalog as it was read to the plate
that's marked ready. The proofs don't say that the program never panics, and they leave out:
- The screen and the keys. What's shown, and which key does what, is only tested.
- The formulas for where a coordinate falls on the plate, and for whether two are within 1 arcsecond.
  They're only tested, and the proofs take their answers as given.

**Slits**
- Every slit is for one of the catalog's sources, at the place where it falls. It has the instrument's
  width, and the instrument's length or its target's own, plus any extra sky at both ends.
- No two stripes share a detector row, and a stripe's rows hold all of its slit's light, extra sky
  included.
- Every slit is wholly on the plate, and every color that its target asks for gets through the filter
  and lands on the detector, from every part of the slit. The filter never rules out a star.
- With the pins that are held, no other choice of slits has more of the required stars, or as many and
  a higher total priority. The choice is among all the sources that don't count as observed and haven't
  moved from their pins.

**Pins**
- A pin that could be cut is, unless its source has moved or an earlier pin has its rows. A pin that
  isn't cut is always listed as not held, with a reason that's true.
- A source that has moved more than 1 arcsecond from its pin has no slit, and no plate is marked ready
  unless each pin has a slit within 1 arcsecond of that pin's coordinates.

**Extra sky**
- It never costs a pin, a required star or any value. That it doesn't change which of two equally good
  plates is picked is only tested.
- Growing keeps every slit that was picked, in its place and no shorter, and adds none. With 0 it
  changes nothing. No slit grows by more than the setting, and no star's box grows.
- A target's slit stops short of the setting only if another tenth of an arcsecond would leave the plate
  or the detector, or meet another stripe. How neighbors share the rows between them is only tested.

**Ready plates**
- A plate can be marked ready exactly when it's within the angle limit and has the required stars,
  all its pins and a target. It then keeps the slits, extra sky, pins, place and instrument that it was
  designed with.
- No plate is marked ready without first looking for edits to the catalog and `instrument.json`, and
  finding none. That looking finds every edit is only tested.
- A target counts as observed only if its present coordinates lie inside a ready plate's slit, as that
  was cut, or within a thousandth of an arcsecond of its edges. It isn't cut again unless it's pinned.
  Two things here are only tested: that a target does count once its slit is on a ready plate, and that
  a star never counts, so later plates can use it too.
- Moving, pinning and marking ready leave the earlier plates as they were. Reopening takes back just
  the last, and leaves every pinned name pinned. That plate's pins get the coordinates that their
  slits were cut for.
- Setting the angle limit leaves the place, the pins and the ready plates as they were. Moving,
  pinning, marking ready and reopening leave the limit as it was.

**Searches**
- What a search offers is the plate that moving there gives. It's within the angle limit, and holds
  every pin that's held now. Accepting moves the plate there.
- Of a search's 12,337 places, the best that isn't ruled out wins. It says that there's nothing better
  only if none beats the present plate, and that there's no place only if all are ruled out. Two things
  here are only tested: where on the sky those places are, and that it judges each the same by the
  nearby sources alone, as it does for speed, as by the whole catalog.

**Files**
- A cutting list has one line for each of its plate's slits, whose cells read back as that slit's
  name, place, width, length, rows and the rest. The columns' headings and the order of the lines
  are only tested.
- A save removes lists only before it writes the record. It writes lists only afterward, each from the
  record's plate of that number. What that leaves on the disk is only tested.

## What's checked as it runs
A plate that's read from `survey.json` is checked again for its rows, lengths, colors, pins and stars.
Its slits' places aren't checked against their coordinates. At each start, the lists in the folder are
compared with their plates, and the screen says if any differs.

## What's only tested
- Reading the catalog, the instrument and typed lines, and that the record reads back as it was saved.
- That a folder from before extra sky, angle limits or pins' coordinates opens with its plates and
  lists unchanged, and with no limit if it had none.
- That a correction of exactly 1 arcsecond, or to a slit's very edge, is within the limit anywhere on
  the sky, and that a hundredth of an arcsecond more isn't.
- That a lost list or instrument is written again from the record.
- The screen and its keys. At 80 by 24, the reason why a pin isn't held shows whole, even with very
  long names.
- That no spare star, and no target of priority 0, is cut unless it's pinned. Small surveys are
  compared with a plain model after every step, for that, for each source's status and for each slit's
  extra sky.
- That a search agrees with moving a plate to each place by hand, on small fields, and offers the same
  place with extra sky as without.
- That a plate is saved at once, and a move, a pin or a limit within half a second or before Ctrl-Z.
- That keys do the same in a burst as one at a time. With a million sources, the built program's screen
  changes at least once a second while a key slides or turns the plate, and a pin that's pressed next
  is shown and saved within a second.
- That a crash, a power cut or a failing disk leaves no list without its plate, and loses no finished
  save. That's simulated.
- The built program's plates for 100,000 sources, on four instruments, against separate geometry and
  a separate search.
- That the built program searches 100,000 sources over a square degree in under half a minute, on the
  usual instrument and with a plate 1600" square. It shows its progress, and heeds Esc and `q` meanwhile.
