#!/usr/bin/env python3
"""Changes the catalog under the built program, in ways that a simulated disk can't show."""
import os
from pathlib import Path
from terminal import Run, make_folder

CATALOG = "name,ra,dec,priority\na,150,0,5\n"
CORRECTED = CATALOG.replace("150", "150.001")
REFUSAL = "The catalog has changed. Quit and start again."


def save_as_an_editor_does(name, text):
    Path("draft").write_text(text)
    os.replace("draft", name)


# The program may read only the catalog that it was given, and that has to cover a new file of that name.
Path("field.csv").write_text(CATALOG)
os.symlink("field.csv", "link.csv")
for catalog, folder in [("field.csv", "replaced"), ("link.csv", "linked")]:
    make_folder(folder, required_stars=0)
    with Run(catalog, folder) as run:
        run.press("", "q quit")
        save_as_an_editor_does("field.csv", CORRECTED)
        run.press("\r", REFUSAL, 5)
        save_as_an_editor_does("field.csv", CATALOG)
        run.press("\ry", "Plate 1 is ready", 5)

# Reading a pipe again would wait for a writer that never comes.
os.mkfifo("pipe.csv")
make_folder("piped", required_stars=0)
with Run("pipe.csv", "piped") as run:
    Path("pipe.csv").write_text(CATALOG)
    run.press("", "q quit")
    run.press("\ry", "Plate 1 is ready", 5)

make_folder("now-piped", required_stars=0)
with Run("field.csv", "now-piped") as run:
    run.press("", "q quit")
    os.replace("pipe.csv", "field.csv")
    run.press("\ry", "Plate 1 is ready", 5)
