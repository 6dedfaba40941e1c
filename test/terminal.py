"""Runs the built program, PROGRAM, on a terminal of its own, for the scripts in test/ and slow/."""
import fcntl, json, os, pty, random, re, select, struct, subprocess, termios, time

FRAME_END = b"\x1b[?2026l"
WIDE_PLATE = dict(plate_width_arcsec=1600, plate_height_arcsec=1600, rows=8192, columns=8192)


def make_folder(folder, **settings):
    os.mkdir(folder)
    with open(f"{folder}/instrument.json", "w") as file:
        json.dump(settings, file)


def write_square_degree(name, count):
    """Writes a catalog of sources spread evenly over the square degree around 150, 0. One in 50 is a star."""
    draw = random.Random(2)
    with open(name, "w") as file:
        print("name,ra,dec,priority,kind", file=file)
        for index in range(count):
            ra, dec = 150 + (draw.random() - 0.5), draw.random() - 0.5
            print(f"s{index},{ra:.7f},{dec:.7f},{draw.randrange(1, 100)},{'' if index % 50 else 'star'}", file=file)


def time_search(run):
    """Presses f, and gives the search half a minute to make an offer."""
    started = time.monotonic()
    run.press("f", "Move the plate?", 30)
    print(f"the search took {time.monotonic() - started:.1f} s")


class Run:
    """A run, which is killed at the end of a `with` block if it hasn't ended."""

    def __init__(self, catalog, folder, columns=80, rows=24):
        self.terminal, self.child_side = pty.openpty()
        fcntl.ioctl(self.terminal, termios.TIOCSWINSZ, struct.pack("4H", rows, columns, 0, 0))
        command = [os.environ["PROGRAM"], catalog, folder]
        self.child = subprocess.Popen(command, stdin=self.child_side, stdout=self.child_side, stderr=self.child_side)
        self.rows, self.unread = [""] * rows, b""

    def __enter__(self):
        return self

    def __exit__(self, *_):
        self.child.kill()
        self.child.wait()
        os.close(self.terminal)
        os.close(self.child_side)

    def screen(self):
        return "\n".join(self.rows)

    def press(self, keys, expected="", limit=30):
        os.write(self.terminal, keys.encode())
        self.wait_until(lambda: expected in self.screen(), limit)

    def quit(self, limit=10):
        """Presses q, and gives the program so many seconds to end cleanly."""
        self.press("q")
        self.wait_for_end(limit)
        assert self.child.returncode == 0, f"it ended with {self.child.returncode}"

    def wait_for_end(self, limit):
        self.wait_until(lambda: self.child.poll() is not None, limit)

    def wait_until(self, condition, limit):
        deadline = time.monotonic() + limit
        while not condition():
            assert time.monotonic() < deadline, f"after {limit} s, it shows\n{self.screen()}"
            if select.select([self.terminal], [], [], 0.002)[0]:
                *frames, self.unread = (self.unread + os.read(self.terminal, 65536)).split(FRAME_END)
                for frame in frames:
                    self.draw(frame.decode())

    def draw(self, frame):
        """The program places each piece of text by its row and column, and styles don't matter here."""
        for row, column, styled in re.findall(r"\x1b\[(\d+);(\d+)H(.*?)(?=\x1b\[\d+;\d+H|$)", frame):
            row, column = int(row) - 1, int(column) - 1
            old = ("" if "\x1b[2K" in styled else self.rows[row]).ljust(column)
            text = re.sub(r"\x1b\[[^a-zA-Z]*[a-zA-Z]", "", styled)
            self.rows[row] = old[:column] + text + old[column + len(text):]
