#!/usr/bin/env python3
"""Searches 100,000 sources over a square degree with the built program.

A simulated clock stands still while the program computes, so only this shows that a search is quick
enough, and that it draws and reads keys as it goes. slow/wide_search.py tries a wide plate.
"""
from terminal import Run, time_search, write_square_degree

ESCAPE = "\x1b"


def get_under_way(run):
    run.press("f")
    run.wait_until(lambda: "% done" in run.screen() and " 0% done" not in run.screen(), 2)


def expect_escape_to_stop_a_search(run):
    """The keys before it are dropped, so the screen goes back to just what it was."""
    earlier = run.screen()
    get_under_way(run)
    run.press("[y " + ESCAPE)
    run.wait_until(lambda: run.screen() == earlier, 2)


def expect_q_to_quit_a_search(run):
    get_under_way(run)
    run.quit(2)


write_square_degree("field.csv", 100_000)
with Run("field.csv", "usual") as run:
    run.press("", "q quit", 10)
    expect_escape_to_stop_a_search(run)
    time_search(run)
    run.press("y")
    expect_q_to_quit_a_search(run)
