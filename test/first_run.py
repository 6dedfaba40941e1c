#!/usr/bin/env python3
"""Starts the built program in a new folder, as a new user would. src/scenarios/ tests it in depth."""
from pathlib import Path
from terminal import Run

DEMO = Path(__file__).resolve().parent.parent / "demo/cluster.csv"

Path("field.csv").write_text("name,ra,dec,priority\ngal-1,150,2,5\n")
with Run("field.csv", "out") as run:
    run.press("", "gal-1", 10)
    run.quit()

# This is README.md's first plate, so change the two together.
with Run(DEMO, "tmp/plates") as run:
    run.press("", "14 targets worth 93, and 3 of 3 stars.")
    run.press("f", "18 targets worth 170")
    run.press("y\r", "Mark plate 1 ready?")
    run.press("y", "Plate 1 is ready as plate-01.csv, and 92 targets carry over.")
    run.quit()

lines = Path("tmp/plates/plate-01.csv").read_text().splitlines()
assert len(lines) == 1 + 18 + 3 and [",".join(line.split(",")[:8]) for line in lines[:3]] == [
    "name,kind,x_arcsec,y_arcsec,width_arcsec,length_arcsec,first_row,last_row",
    "gal-087,target,78.0173,189.2252,1.0000,10.0000,1943,1997",
    "gal-064,target,57.6810,178.0740,1.0000,10.0000,1887,1941",
], lines
