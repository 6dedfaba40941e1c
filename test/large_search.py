#!/usr/bin/env python3
"""Searches 100,000 sources over a square degree with the built program.

A simulated clock stands still while the program computes, so only this shows that a search is quick
enough, and that it draws and reads keys as it goes. A wide plate has a fifth of the sources behind it.
"""
import time
from terminal import WIDE_PLATE, Run, make_folder, write_square_degree

ESCAPE, PAGE_DOWN = "\x1b", "\x1b[6~"


def search(run):
    started = time.monotonic()
    run.press("f", "Move the plate?", 30)
    print(f"the search took {time.monotonic() - started:.1f} s")


def get_under_way(run):
    run.press("f")
    run.wait_until(lambda: "% done" in run.screen() and " 0% done" not in run.screen(), 2)


def expect_escape_to_stop_a_search(run):
    """The keys before it are dropped, so the screen goes back to just what it was."""
    earlier = run.screen()
    get_under_way(run)
    run.press("[y " + ESCAPE)
    run.wait_until(lambda: run.screen() == earlier, 2)


def expect_q_to_quit_a_search(run):
    get_under_way(run)
    run.quit(2)


write_square_degree("field.csv", 100_000)
with Run("field.csv", "usual") as run:
    run.press("", "q quit", 10)
    expect_escape_to_stop_a_search(run)
    search(run)
    run.press("y")
    expect_q_to_quit_a_search(run)

make_folder("wide", **WIDE_PLATE)
with Run("field.csv", "wide") as run:
    run.press("", "worth 13246,")
    search(run)
    assert "There: 10:00:05.27 +00:01:38.3  PA 335.0°" in run.screen() and "worth 13382," in run.screen(), run.screen()

# Later in a survey, each place has more to allow for: observed targets, pins and extra sky.
make_folder("later", **WIDE_PLATE, extra_sky_arcsec=5)
with Run("field.csv", "later") as run:
    run.press("", "q quit")
    run.press("\ry" * 3, "Plate 3 is ready")
    run.press((PAGE_DOWN * 150 + " ") * 10 + "ss", 'step 0.5"')
    search(run)
    assert run.screen().count("10 pins held") == 2, run.screen()
