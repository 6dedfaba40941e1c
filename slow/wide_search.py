#!/usr/bin/env python3
"""Times the built program's search of 100,000 sources, with a fifth of them behind a wide plate.

It can take over a minute, so the gate leaves it out. After a change to picking or searching, run
`stet build && PROGRAM=$PWD/tmp/main slow/wide_search.py` on a machine that's otherwise idle.
"""
import os, sys, tempfile
from pathlib import Path

sys.path.append(str(Path(__file__).resolve().parent.parent / "test"))
from terminal import WIDE_PLATE, Run, make_folder, time_search, write_square_degree

PAGE_DOWN = "\x1b[6~"

scratch = tempfile.TemporaryDirectory()
os.chdir(scratch.name)
write_square_degree("field.csv", 100_000)
make_folder("wide", **WIDE_PLATE)
with Run("field.csv", "wide") as run:
    run.press("", "worth 13246,")
    time_search(run)
    assert "There: 10:00:05.27 +00:01:38.3  PA 335.0°" in run.screen() and "worth 13382," in run.screen(), run.screen()

# Later in a survey, each place has more to allow for: observed targets, pins and extra sky.
make_folder("later", **WIDE_PLATE, extra_sky_arcsec=5)
with Run("field.csv", "later") as run:
    run.press("", "q quit")
    run.press("\ry" * 3, "Plate 3 is ready")
    run.press((PAGE_DOWN * 150 + " ") * 10 + "ss", 'step 0.5"')
    time_search(run)
    assert run.screen().count("10 pins held") == 2, run.screen()
