# slitmask

Designs slit masks for a multi-object spectrograph, on the terminal. You slide and turn a plate over
a field of targets. At each step the program picks the most valuable slits whose stripes of light
fit on the detector without sharing a row, around any that you pin. When you mark a plate ready, its
slit positions are saved, and the targets that it left out carry over to the next.

    stet build
    tmp/main demo/cluster.csv tmp/plates

The first argument is the catalog, and the second is a folder for the work. Everything is saved as
you go, and the same command carries on from there. The screen wants 80 by 24 or more.

| Key | What it does |
|-|-|
| arrows | slide the plate |
| `[` `]` | turn it |
| `s` | change the step: coarse, medium or fine |
| `j` `k` | select a target or a star. The line below the panels says why it has a slit, or hasn't |
| `c` | center the plate on the selection |
| Space | pin or unpin the selection |
| `u` | unpin the pin that's named as not held |
| `+` `-` | zoom the sky |
| Enter | mark the plate ready, and start the next |
| `b` | reopen the last ready plate |
| `?` `q` | show the keys and symbols, and quit |

## The catalog
A CSV file, of which only `name`, `ra`, `dec` and `priority` are needed:

    name,ra,dec,priority,kind,blue_nm,red_nm,slit_arcsec
    gal-1,150.1192,2.2058,10,target,500,700,14
    gal-2,10:00:31.5,+02:13:05,3,,,,
    star-1,150.1301,2.1904,,star,,,

Coordinates are degrees, or sexagesimal with `ra` in hours. A priority is a whole number, and more is
better. `blue_nm` and `red_nm` are the range of color that has to land on the detector, and
`slit_arcsec` replaces the usual slit length. Any other column has to have a name that starts with `#`.

## The folder
- `plate-01.csv`, and so on, has a ready plate's slits, with its center and its angle east of north.
  x and y are arcseconds from the center. Slits run along y, and red light is bent toward +x. At an
  angle of 0, y is north and x is west. Rows count from 0 at the bottom.
- `instrument.json` is written at the first start. Quit, and edit it to match your spectrograph: the
  sizes of the plate, the slits and the detector, the scales, the filter, and the number of alignment
  stars. `central_nm` is the color that lands on the middle column from the middle of the plate, and
  `spill_rows` is how far light spreads past each end of a slit.
- `survey.json` is the record of the ready plates, and of the next one's place and pins.

## What's proved
These start from where each source falls on the plate. Working that out from its coordinates is
only tested, as is the choice of a slit's width and length from the catalog and the instrument.
- No two stripes share a detector row, and a stripe's rows hold all of its slit's light.
- Every slit is wholly on the plate, and every color that its target asks for gets through the filter
  and lands on the detector, from every part of the slit.
- Every pin is either cut or in the list of pins that aren't held. That a pin is held whenever it can
  be, and that the screen announces one that isn't, are only tested.
- No other set of slits that could go with the held pins has more of the required stars, or as many
  and a higher total priority.
- A plate can be marked ready exactly when it has the required stars, all its pins and a target.
- A target that a ready plate took isn't cut again unless it's pinned, and every other one is in the
  running for the next plate. Matching a saved slit with the catalog's target is only tested.

A plate that's read from `survey.json` is checked again for its rows, colors, pins and stars.

## What's only tested
- Reading the catalog, the screen and its keys, and the contents of the cutting lists.
- That a crash, a power cut or a failing disk leaves no list without its plate, and loses no finished
  save. That's simulated.
- The built program's plates for 100,000 sources, against separate geometry and a separate search.
