# Reviews

## 2027-01-09, at 553d1ab
Two bugs: a slow search, and a small one in reading the catalog. I saw no wrong plate, lost work or panic.

### What I tried
All of it was with the built program, on a terminal.
- Extra sky: the ticket's cases 2, 3 and 6, and 120 random fields and instruments, each with the setting
  and with 0. The same sources were cut and the same places were offered. On the 104 plates that could
  be marked ready, the lengths and rows matched the screen and a separate model in exact fractions.
- Folders from three earlier builds, whose lists stayed the same and were written again the same.
- About 35 odd catalogs, 16 odd settings and 14 odd typed places, including the poles and 0 hours.
- A record that's cut short or edited, an edited list, links, two runs on one folder, a folder that goes
  away and comes back, and signals or a closed terminal with each kind of dialog open.
- Reopening and marking ready in one burst, about 6,000 random keys, screens from 1 by 1 to 300 by 100,
  300 plates in one folder, and a start and a turn with a million sources.

### Bugs
**1. A search takes minutes if many sources are behind the plate.** Save this as `field.py`:

    import random, sys
    r, side = random.Random(2), float(sys.argv[1])
    print("name,ra,dec,priority,kind")
    for i in range(100_000):
        ra, dec = 150 + side * (r.random() - 0.5), side * (r.random() - 0.5)
        print(f"s{i},{ra:.7f},{dec:.7f},{r.randrange(1, 100)},{'' if i % 50 else 'star'}")

`python3 field.py 1` prints 100,000 sources over a square degree. Start on them in a folder that has only
this `instrument.json`, for a wide-field spectrograph with a plate 27' square, and press `f`:

    {"plate_width_arcsec": 1600, "plate_height_arcsec": 1600, "rows": 8192, "columns": 8192}

- Right: under half a minute. The search's ticket (ed787a2) asks that for such a catalog, and README.md
  says about 2 seconds. Neither limits it to the usual instrument.
- Seen: 71 s and 73 s on an idle machine. The usual instrument took 2.7 s.
- A deep field is slower still. With `python3 field.py 0.14`, which is 8.4' square, the usual instrument
  took 166 s. No time is promised for that catalog.

The progress shows meanwhile, and Esc stops it.

**2. A blank line before the heading is refused if it has a space or a tab.** The catalog is
`" \nname,ra,dec,priority\na,150,0,5\n"`.
- Right: it opens with target `a`. NOTES.md says that blank lines before the heading are passed over.
- Seen: exit code 1, with "the first line has no column called name", though the first line that she can
  see has one. Without the space, it opens.
- Such a line after the heading is refused too, as a row with the wrong number of cells.

### For the owner to decide
Each of these follows the program's rules as they're written, but could hurt. I saw each one.
1. **Should extra sky stop short of another source?** With 20" of it, a target at 150, 0 gets a slit 50"
   long, right over a spare star at 150, 0.004. That star's light would be subtracted as sky, and the
   screen doesn't warn of it.
2. **Should alignment stars be spread out?** With three in a tight line and three far apart, all free, it
   took two that were 5.4" apart, and one other. Only their number counts.
3. **Should a target carry over when its colors change?** One that was cut for 500-550 nm stays observed
   when the catalog asks for 700-790 nm. Whether those landed isn't looked at.
4. **Should a target that's only in its slit's extra sky count as observed?** One with a 1" slit, corrected
   by 0.9" along it, carries over with 0 and is observed with 5. NOTES.md asks this too.
5. **Should a save notice that the folder has changed?** I replaced the folder with a copy during a run,
   and a second run marked plate 1 ready there. The first run then wrote its own plate 1 over that record
   and list, without a word. Syncing or restoring a folder could do this.
6. **Should the screen say when `instrument.json` is written again?** If it's lost, any edits since the
   last ready plate are undone without a word. My extra sky of 5 went back to 0.
7. **Should a saved slit's place be checked?** I changed a slit's x from 0 to 30 in `survey.json`, and
   removed its list. The new list had x = 30, with no warning.
8. **Should a renamed target stay observed?** With a new name and the same coordinates, it's cut again.

## 2027-01-09, second review, at e77864c
Three more bugs: two with a million sources, and a small one at the edge of the 1" rule. I saw no wrong
cutting list, lost plate or panic. The code hasn't changed, so the two bugs above are still open.

### What I tried
All of it was with the built program, on a terminal.
- The search, against a separate model of all 12,337 places, on 200 random small fields with pins, angle
  limits and each step, including at the poles and across 0 hours. Every outcome agreed.
- 150 runs killed while marking and reopening, and saves that failed at a file size limit. The folder
  always opened again, and the record that's printed on failure brought back all three unsaved plates.
- Reopening each of six plates, restarting and marking it ready again, which gave the same lists.
- Corrections of exactly 1" and to a slit's very edge, the largest and smallest instruments, 15 odd folder
  paths, pasted places, stray quotes and line endings, and names with control or wide characters.
- Ctrl-C with a dialog open, every warning at once at 80 by 24, held keys, and searches with 300 pins,
  100 required stars or a million sources.

### Bugs
For the first two, change `100_000` to `1_000_000` in `field.py` above, and run `python3 field.py 1`. Start
on that catalog with an empty folder, at 80 by 24.

**1. Holding a key freezes the screen, and holds up saving, with a million sources.** Hold `[` for 3
seconds, which is 90 presses, and then press Space.
- Right: the screen keeps up with the plate, and the pin is saved within half a second, as NOTES.md says.
  README.md offers catalogs of this size.
- Seen: the screen stood still for 10 s and then for 11 s more. The pin was shown and saved 20 s after it
  was pressed. With SIGHUP or SIGTERM a second after Space, the program ended with "the grace period after
  a signal ran out". The record then had no pin, and only the 6 turns that the screen had shown.
- With 100,000 sources, the usual instrument keeps up. The 27' plate above falls 3 s behind at 200 by 60.

**2. A search of a million sources takes two or three times as long as README.md says.** Press `f`.
- Right: half a minute, by README.md. No ticket asks for that, so it may be the sentence that's wrong.
- Seen: 57, 90, 92 and 100 s in four runs, with nothing else running. 100,000 sources took 2 to 4 s.
  Unlike the slow search above, this is with the usual instrument.

**3. A correction of exactly 1" usually counts as more than 1".** With no stars required, start on
`"name,ra,dec,priority\na,10:00:00,+02:12:00,5\n"`, pin `a` and quit. Change its dec to `+02:12:01`, and
start again. That's the smallest correction for a catalog in whole arcseconds.
- Right: the pin is held. README.md and the ticket (a2b79fb) say that it has moved only at "more than" 1".
- Seen: "Pin not held (u unpins): a has moved in the catalog.", and Enter is refused. The same step from
  `+02:12:02` to `+02:12:03` is held. Of the ten such steps from `00` to `10`, eight weren't.
- If the plate is marked ready instead, the same eight corrections make `a` carry over, and it gets a slit
  on plate 2. It's 1" along a 10" slit, so it should be "on plate 1".
- A slit's edge is as uneven, though NOTES.md says that it's inside. Put `a` at `+02:12:05`, go to
  `10:00:00 +02:12:00 90` and mark the plate ready. At `+02:12:05.5`, `a` carries over. From `04` to
  `04.5`, it's observed.

### For the owner to decide
Each of these follows the program's rules as they're written, but could hurt. I saw each one.
1. **Should Enter notice that the catalog or the instrument has been edited?** During a run I changed the
   slit width to 0.7, and in another I moved a target by 3.6". Each plate was then marked ready with the
   old numbers, without a word.
2. **Should one galaxy under two names be cut twice?** With `a` and `a-again` at the same coordinates, as
   in a merged catalog, plate 1 took one and plate 2 the other.
3. **Should a `#` after a space make a comment?** The line ` #c,150,0.011,9` is a target called `#c`, and
   it took the rows of a target that was wanted.
4. **Should a lone carriage return in a comment be refused, as it is in a row?** In a file with mixed line
   endings, `"# c\rb,150,0.01,1\r"` is all one comment, so `b` is left out without a word.

## 2027-01-09, after the ticket "Stale numbers, a lost pin and three smaller faults"
The five bugs above are fixed, and Enter now notices an edited catalog or instrument. The owner settled the
other questions as built.
