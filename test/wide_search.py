#!/usr/bin/env python3
"""Times the built program's search of 100,000 sources, with a fifth of them behind a wide plate."""
import time
from terminal import WIDE_PLATE, Run, make_folder, write_square_degree


def search(run):
    started = time.monotonic()
    run.press("f", "Move the plate?", 30)
    print(f"the search took {time.monotonic() - started:.1f} s")


write_square_degree("field.csv", 100_000)
make_folder("wide", **WIDE_PLATE)
with Run("field.csv", "wide") as run:
    run.press("", "worth 13246,")
    search(run)
    assert "There: 10:00:05.27 +00:01:38.3  PA 335.0°" in run.screen() and "worth 13382," in run.screen(), run.screen()
