#!/usr/bin/env python3
"""Starts the built program in a new folder, as a new user would. src/scenarios/ tests it in depth."""
from pathlib import Path
from terminal import Run

Path("field.csv").write_text("name,ra,dec,priority\ngal-1,150,2,5\n")
with Run("field.csv", "out") as run:
    run.press("", "gal-1", 10)
    run.quit()
