#!/usr/bin/env python3
"""Holds keys down over a million sources, which only the built program on a real clock can show."""
import json, signal, time
from pathlib import Path
from terminal import WIDE_PLATE, Run, make_folder, write_square_degree

UP, DOWN, RIGHT, LEFT = (f"\x1b[{letter}" for letter in "ABCD")
TURNS = {"[": 1, ",": 1, "]": -1, ".": -1}
MOVES = {UP, DOWN, RIGHT, LEFT, *TURNS}


def hold(run, keys, presses_a_second):
    """Presses the keys at a steady beat, whether or not the program keeps up."""
    started = changed = time.monotonic()
    heading = run.rows[0]

    def is_due(count, key):
        nonlocal changed, heading
        if run.rows[0] != heading or key not in MOVES:
            changed, heading = time.monotonic(), run.rows[0]
        assert time.monotonic() - changed < 1, f"the screen stood still for a second, at press {count} of {key!r}"
        return time.monotonic() >= started + count / presses_a_second

    for count, key in enumerate(keys, 1):
        run.press(key)
        run.wait_until(lambda: is_due(count, key), 5)


def saved(folder):
    """Returns the record's angle and its number of pins."""
    record = Path(f"{folder}/survey.json")
    if record.exists():
        survey = json.loads(record.read_text())
        return survey["pose"]["angle"], len(survey["pins"])


def expect_prompt_pin(run, folder, angle):
    """Presses Space, and gives the pin and the plate's angle a second to be shown and saved."""
    pressed = time.monotonic()
    run.press(" ")
    run.wait_until(lambda: f"PA {angle}.0°" in run.rows[0] and " is pinned" in run.screen() and saved(folder) == (angle, 1), 1)
    print(f"a pin in {folder} was shown and saved in {time.monotonic() - pressed:.2f} s")


write_square_degree("field.csv", 1_000_000)
for stop in [signal.SIGHUP, signal.SIGTERM]:
    make_folder(stop.name)
    with Run("field.csv", stop.name) as run:
        run.press("", "q quit", 60)
        hold(run, "[" * 90, 30)
        expect_prompt_pin(run, stop.name, 90)
        run.child.send_signal(stop)
        run.wait_for_end(5)
        assert saved(stop.name) == (90, 1)


def hold_each(folder, runs_of_keys, presses_a_second, **size):
    """A turn follows each run of keys, so that the pin can't be mistaken for an earlier press of Space."""
    with Run("field.csv", folder, **size) as run:
        run.press("", "q quit", 60)
        angle = 0
        for keys in runs_of_keys:
            hold(run, keys, presses_a_second)
            run.press("[")
            angle = (angle + 5 * sum(TURNS.get(key, 0) for key in [*keys, "["])) % 360
            expect_prompt_pin(run, folder, angle)
            run.press(" ")
            run.wait_until(lambda: saved(folder) == (angle, 0), 1)


# The keys that repeat, on a faster keyboard, where a move and a picture cost the most.
make_folder("wide", **WIDE_PLATE)
moves = [[UP, RIGHT] * 30 + [DOWN, LEFT] * 30, "]" * 60 + "," * 30 + "." * 30]
hold_each("wide", moves + [key * 60 for key in "jkcs+-"], 60, columns=200, rows=60)

# Each press of Space picks the slits afresh, so that keeps up only on a plate with fewer sources behind it.
make_folder("usual")
hold_each("usual", [" " * 60], 30)
