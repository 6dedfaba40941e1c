#!/usr/bin/env python3
"""Holds keys down over a million sources, which only the built program on a real clock can show."""
import json, signal, time
from pathlib import Path
from terminal import Run, make_folder, write_square_degree

PRESSES_A_SECOND = 30


def hold(run, keys):
    """Presses the keys at a steady beat, whether or not the program keeps up."""
    started = changed = time.monotonic()
    heading = run.rows[0]

    def is_due(count):
        nonlocal changed, heading
        if run.rows[0] != heading:
            changed, heading = time.monotonic(), run.rows[0]
        assert time.monotonic() - changed < 1, f"the screen stood still for a second, at press {count}"
        return time.monotonic() >= started + count / PRESSES_A_SECOND

    for count, key in enumerate(keys, 1):
        run.press(key)
        run.wait_until(lambda: is_due(count), 5)


def saved(folder):
    """Returns the record's angle and its number of pins."""
    record = Path(f"{folder}/survey.json")
    if record.exists():
        survey = json.loads(record.read_text())
        return survey["pose"]["angle"], len(survey["pins"])


def is_pinned(run):
    return " is pinned" in run.screen()


write_square_degree("field.csv", 1_000_000)
for stop in [signal.SIGHUP, signal.SIGTERM]:
    make_folder(stop.name)
    with Run("field.csv", stop.name) as run:
        run.press("", "q quit", 60)
        hold(run, "[" * 90)
        pressed = time.monotonic()
        run.press(" ")
        run.wait_until(lambda: "PA 90.0°" in run.rows[0] and is_pinned(run) and saved(stop.name) == (90, 1), 1)
        print(f"the pin was shown and saved in {time.monotonic() - pressed:.2f} s")
        run.child.send_signal(stop)
        run.wait_until(lambda: run.child.poll() is not None, 5)
        assert saved(stop.name) == (90, 1)
