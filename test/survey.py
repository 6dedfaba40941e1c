#!/usr/bin/env python3
"""Designs plates for a large, crowded field with the built program, on a real terminal.

The cutting lists are then checked against the brief, with spherical trigonometry and a search of
this script's own, so that a mistake in the program's geometry can't hide behind itself. That's
done for the usual instrument, for one that differs from it in every setting, for a red filter, and
for the most extra sky.
"""
import csv, math, os, random, sys, time
from types import SimpleNamespace
from terminal import Run, make_folder

COUNT = int(sys.argv[1]) if len(sys.argv) > 1 else 100_000
MOVES = ["", "[[[\x1b[A\x1b[D", "s]]]]]]]\x1b[C\x1b[B", "s[\x1b[B"]

USUAL = SimpleNamespace(
    plate_width_arcsec=240, plate_height_arcsec=400, slit_width_arcsec=1, slit_length_arcsec=10,
    extra_sky_arcsec=0, star_box_arcsec=4, required_stars=3, columns=2048, rows=2048, arcsec_per_pixel=0.2, spill_rows=2,
    nm_per_pixel=0.2, central_nm=630, filter_nm=dict(blue=450, red=800),
)

# No two settings are alike, so one that's used in place of another shows. Its plate is taller than its detector.
OTHER = SimpleNamespace(
    plate_width_arcsec=310, plate_height_arcsec=380, slit_width_arcsec=0.7, slit_length_arcsec=8.5,
    extra_sky_arcsec=0.3, star_box_arcsec=5, required_stars=4, columns=1900, rows=1401, arcsec_per_pixel=0.25, spill_rows=3,
    nm_per_pixel=0.16, central_nm=610, filter_nm=dict(blue=480, red=760),
)

# Its filter blocks the central color, which is the one that stars are aligned by.
RED = SimpleNamespace(**{**vars(USUAL), "filter_nm": dict(blue=690, red=800)})

# Its plate is so narrow that few targets are behind it, which leaves room between their slits.
ROOMY = SimpleNamespace(**{**vars(USUAL), "extra_sky_arcsec": 60, "plate_width_arcsec": 1.3, "required_stars": 0})


def write_catalog():
    """The field is far north and straddles 0 hours, where a flat sky would go wrong."""
    draw, sources = random.Random(1), {}
    for index in range(COUNT):
        blue = draw.randrange(450, 700)
        sources[f"s{index}"] = dict(
            name=f"s{index}",
            ra=round(draw.uniform(-0.3, 0.3) % 360, 7),
            dec=round(draw.uniform(74.92, 75.08), 7),
            kind="star" if index % (COUNT // 40) == 0 else "target",
            priority=draw.randrange(1, 1_000_000_000),
            blue_nm=blue,
            red_nm=draw.randrange(blue, 800),
            slit_arcsec=draw.choice([6, 10, 17, None]),
        )

    with open("field.csv", "w", newline="") as file:
        writer = csv.DictWriter(file, sources["s0"].keys())
        writer.writeheader()
        writer.writerows(sources.values())
    return sources


def design_plates(folder):
    with Run("field.csv", folder, columns=120, rows=40) as run:
        run.press("", "Targets", 60)
        for number, keys in enumerate(MOVES, 1):
            run.press(keys + "\ry")
            run.wait_until(lambda: os.path.exists(f"{folder}/plate-{number:02}.csv"), 60)
        run.quit(60)


def place_on_plate(source, plate):
    """Returns x and y, from the source's distance and bearing from the plate's center."""
    ra = math.radians(source["ra"] - float(plate["plate_ra"]))
    dec, center = math.radians(source["dec"]), math.radians(float(plate["plate_dec"]))
    haversine = math.sin((dec - center) / 2) ** 2 + math.cos(dec) * math.cos(center) * math.sin(ra / 2) ** 2
    radius = math.degrees(math.tan(2 * math.asin(math.sqrt(haversine)))) * 3600
    bearing = math.atan2(math.sin(ra), math.cos(center) * math.tan(dec) - math.sin(center) * math.cos(ra))
    turned = bearing - math.radians(float(plate["plate_angle"]))
    return round(-radius * math.sin(turned), 4), round(radius * math.cos(turned), 4)


def hole_size(device, source):
    if source["kind"] == "star":
        return device.star_box_arcsec, device.star_box_arcsec
    return device.slit_width_arcsec, source["slit_arcsec"] or device.slit_length_arcsec


def rows_for(device, source, x, y, extra=0):
    """Returns the stripe's rows, or None if the source can't have a slit there."""
    width, length = hole_size(device, source)
    length += 2 * extra
    if abs(x) + width / 2 > device.plate_width_arcsec / 2 or round(abs(y) + length / 2, 6) > device.plate_height_arcsec / 2:
        return None

    for color in [device.central_nm] if source["kind"] == "star" else [source["blue_nm"], source["red_nm"]]:
        if source["kind"] == "target" and not device.filter_nm["blue"] <= color <= device.filter_nm["red"]:
            return None
        for edge in (x - width / 2, x + width / 2):
            if abs(edge / device.arcsec_per_pixel + (color - device.central_nm) / device.nm_per_pixel) > device.columns / 2:
                return None

    low, high = (round(device.rows / 2 + end / device.arcsec_per_pixel, 6) for end in (y - length / 2, y + length / 2))
    rows = range(math.floor(low) - device.spill_rows, math.ceil(high) + device.spill_rows)
    return rows if 0 <= rows.start and rows.stop <= device.rows else None


def best_value(device, sources, plate):
    """Returns the most that a plate with the required stars can be worth, going up the detector by rows."""
    ending_at = {}
    for source in sources:
        if rows := rows_for(device, source, *place_on_plate(source, plate)):
            ending_at.setdefault(rows.stop, []).append((rows.start, source))

    best = [[0] + [-math.inf] * device.required_stars]  # by row, and then by the number of stars
    for row in range(1, device.rows + 1):
        best.append(list(best[-1]))
        for start, source in ending_at.get(row, []):
            stars, value = (1, 0) if source["kind"] == "star" else (0, source["priority"])
            for count in range(stars, device.required_stars + 1):
                best[row][count] = max(best[row][count], best[start][count - stars] + value)
    return best[-1][-1]


def check_plate(device, folder, number, waiting):
    with open(f"{folder}/plate-{number:02}.csv", newline="") as file:
        slits = list(csv.DictReader(file))

    lit, rows_to_grow = [], []
    for slit in slits:
        source = waiting[slit["name"]]
        x, y = place_on_plate(source, slit)
        assert math.dist((x, y), (float(slit["x_arcsec"]), float(slit["y_arcsec"]))) < 0.0002, slit
        width, length = hole_size(device, source)
        extra = round((float(slit["length_arcsec"]) - length) / 2, 6)
        most = device.extra_sky_arcsec if source["kind"] == "target" else 0
        assert float(slit["width_arcsec"]) == width and 0 <= extra <= most and extra == round(extra, 1), slit
        rows = range(int(slit["first_row"]), int(slit["last_row"]) + 1)
        assert rows == rows_for(device, source, x, y, extra), slit
        lit += rows
        if extra < most and (longer := rows_for(device, source, x, y, extra + 0.1)):
            rows_to_grow.append(set(longer) - set(rows))

    assert all(rows.intersection(lit) for rows in rows_to_grow), "a slit could have had more sky"

    targets = [slit["name"] for slit in slits if slit["kind"] == "target"]
    assert len(lit) == len(set(lit)) and len(slits) - len(targets) == device.required_stars
    assert sum(waiting[name]["priority"] for name in targets) == best_value(device, waiting.values(), slits[0])
    for name in targets:
        del waiting[name]


catalog = write_catalog()
for device, folder in [(OTHER, "other"), (RED, "red"), (ROOMY, "roomy")]:
    make_folder(folder, **vars(device))

for device, folder in [(USUAL, "usual"), (OTHER, "other"), (RED, "red"), (ROOMY, "roomy")]:
    started = time.monotonic()
    design_plates(folder)
    print(f"{len(MOVES)} plates from {COUNT} sources took {time.monotonic() - started:.1f} s")
    waiting = dict(catalog)
    for number in range(1, len(MOVES) + 1):
        check_plate(device, folder, number, waiting)
