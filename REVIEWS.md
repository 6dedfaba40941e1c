# Reviews

## 2027-01-09, at 553d1ab
Two bugs: a slow search, and a small one in reading the catalog. I saw no wrong plate, lost work or panic.

### What I tried
All of it was with the built program, on a terminal.
- Extra sky: the ticket's cases 2, 3 and 6, and 120 random fields and instruments, each with the setting
  and with 0. The same sources were cut and the same places were offered. On the 104 plates that could
  be marked ready, the lengths and rows matched the screen and a separate model in exact fractions.
- Folders from three earlier builds, whose lists stayed the same and were written again the same.
- About 35 odd catalogs, 16 odd settings and 14 odd typed places, including the poles and 0 hours.
- A record that's cut short or edited, an edited list, links, two runs on one folder, a folder that goes
  away and comes back, and signals or a closed terminal with each kind of dialog open.
- Reopening and marking ready in one burst, about 6,000 random keys, screens from 1 by 1 to 300 by 100,
  300 plates in one folder, and a start and a turn with a million sources.

### Bugs
**1. A search takes minutes if many sources are behind the plate.** Save this as `field.py`:

    import random, sys
    r, side = random.Random(2), float(sys.argv[1])
    print("name,ra,dec,priority,kind")
    for i in range(100_000):
        ra, dec = 150 + side * (r.random() - 0.5), side * (r.random() - 0.5)
        print(f"s{i},{ra:.7f},{dec:.7f},{r.randrange(1, 100)},{'' if i % 50 else 'star'}")

`python3 field.py 1` prints 100,000 sources over a square degree. Start on them in a folder that has only
this `instrument.json`, for a wide-field spectrograph with a plate 27' square, and press `f`:

    {"plate_width_arcsec": 1600, "plate_height_arcsec": 1600, "rows": 8192, "columns": 8192}

- Right: under half a minute. The search's ticket (ed787a2) asks that for such a catalog, and README.md
  says about 2 seconds. Neither limits it to the usual instrument.
- Seen: 71 s and 73 s on an idle machine. The usual instrument took 2.7 s.
- A deep field is slower still. With `python3 field.py 0.14`, which is 8.4' square, the usual instrument
  took 166 s. No time is promised for that catalog.

The progress shows meanwhile, and Esc stops it.

**2. A blank line before the heading is refused if it has a space or a tab.** The catalog is
`" \nname,ra,dec,priority\na,150,0,5\n"`.
- Right: it opens with target `a`. NOTES.md says that blank lines before the heading are passed over.
- Seen: exit code 1, with "the first line has no column called name", though the first line that she can
  see has one. Without the space, it opens.
- Such a line after the heading is refused too, as a row with the wrong number of cells.

### For the owner to decide
Each of these follows the program's rules as they're written, but could hurt. I saw each one.
1. **Should extra sky stop short of another source?** With 20" of it, a target at 150, 0 gets a slit 50"
   long, right over a spare star at 150, 0.004. That star's light would be subtracted as sky, and the
   screen doesn't warn of it.
2. **Should alignment stars be spread out?** With three in a tight line and three far apart, all free, it
   took two that were 5.4" apart, and one other. Only their number counts.
3. **Should a target carry over when its colors change?** One that was cut for 500-550 nm stays observed
   when the catalog asks for 700-790 nm. Whether those landed isn't looked at.
4. **Should a target that's only in its slit's extra sky count as observed?** One with a 1" slit, corrected
   by 0.9" along it, carries over with 0 and is observed with 5. NOTES.md asks this too.
5. **Should a save notice that the folder has changed?** I replaced the folder with a copy during a run,
   and a second run marked plate 1 ready there. The first run then wrote its own plate 1 over that record
   and list, without a word. Syncing or restoring a folder could do this.
6. **Should the screen say when `instrument.json` is written again?** If it's lost, any edits since the
   last ready plate are undone without a word. My extra sky of 5 went back to 0.
7. **Should a saved slit's place be checked?** I changed a slit's x from 0 to 30 in `survey.json`, and
   removed its list. The new list had x = 30, with no warning.
8. **Should a renamed target stay observed?** With a new name and the same coordinates, it's cut again.
