"""Makes a small batch of scans with known faults: python3 make_batch.py FOLDER [SCALE]

A scan is 360 x 250 pixels times SCALE, so 10 is about a 35 mm frame at 2400 dpi.
"""
import math
import pathlib
import random
import sys
from statistics import NormalDist

WIDTH, HEIGHT, BORDER = 360, 250, 12

# Each fault is a rectangle and its gray: left, top, width, height, level.
DUST = (250, 40, 3, 3, 252)
STREAK = (100, 0, 1, HEIGHT, 25)
SCRATCH = (0, 200, WIDTH, 1, 215)
PINHOLE = (180, 60, 2, 2, 15)

# file, strip, frame, slot, session, faults, brightness
SCANS = [
    ("a1.pgm", "A", 1, 1, "2027-01-02", [SCRATCH], 0),
    ("a2.pgm", "A", 2, 2, "2027-01-02", [SCRATCH], 0),
    ("a3.pgm", "A", 3, 3, "2027-01-02", [SCRATCH, PINHOLE], 0),
    ("b1.pgm", "B", 1, 1, "2027-01-05", [DUST], 0),
    ("b2.pgm", "B", 2, 2, "2027-01-05", [], 0),
    ("b3.pgm", "B", 3, 3, "2027-01-05", [], 70),
    ("c1.pgm", "C", 1, 1, "2027-01-07", [DUST], 0),
    ("c2.pgm", "C", 2, 2, "2027-01-07", [STREAK], 0),
    ("d1.pgm", "D", 1, 1, "2027-01-07", [DUST], 0),
    ("d2.pgm", "D", 2, 2, "2027-01-07", [STREAK], 0),
    ("a3-again.pgm", "A", 3, 3, "2027-01-09", [SCRATCH, PINHOLE], 0),
    ("c2-again.pgm", "C", 2, 2, "2027-01-09", [], 0),
]

# For each level, a table that turns random bytes into that level with grain.
GRAIN = [round(NormalDist(0, 3).inv_cdf((at + 0.5) / 256)) for at in range(256)]
TABLES = {
    level: bytes(min(max(level + grain, 0), 255) for grain in GRAIN) for level in range(-100, 356)
}


def draw(file, negative, faults, brightness, scale):
    """Returns the rows of a scan of a hill and a house under a graded sky."""
    scene, noise = random.Random(negative), random.Random(file)
    hill_x, hill_top = scene.randrange(60, 300) * scale, scene.randrange(90, 120) * scale
    house_x = scene.randrange(130, 280) * scale
    border, width = BORDER * scale, WIDTH * scale
    rows = [bytearray(width) for _ in range(HEIGHT * scale)]

    def fill(y, left, right, level):
        left, right = max(left, border), min(right, width - border)
        rows[y][left:right] = noise.randbytes(right - left).translate(TABLES[level + brightness])

    for y in range(border, len(rows) - border):
        fill(y, 0, width, 150 + y // (2 * scale))
        if y >= hill_top:
            half = int(45 * math.sqrt((y - hill_top) * scale))
            fill(y, hill_x - half, hill_x + half, 150 - y // (3 * scale))
        if 125 * scale <= y < 175 * scale:
            half = min(y - 125 * scale, 22 * scale)
            fill(y, house_x - half, house_x + half, 55 if y < 147 * scale else 175)

    # Faults keep their thickness at any scale.
    for left, top, across, down, level in faults:
        across, down = (size * scale if size > 3 else size for size in (across, down))
        for row in rows[top * scale : top * scale + down]:
            row[left * scale : left * scale + across] = bytes([level]) * across
    return rows


def make_batch(folder, scale):
    folder.mkdir(parents=True, exist_ok=True)
    lines = ["file,strip,frame,slot,session\n"]
    for file, strip, frame, slot, session, faults, brightness in SCANS:
        rows = draw(file, f"{strip}{frame}", faults, brightness, scale)
        header = f"P5 {len(rows[0])} {len(rows)} 255\n".encode()
        (folder / file).write_bytes(header + b"".join(rows))
        lines.append(f"{file},{strip},{frame},{slot},{session}\n")
    (folder / "scans.csv").write_text("".join(lines))


if __name__ == "__main__":
    if len(sys.argv) not in (2, 3):
        sys.exit(__doc__)
    make_batch(pathlib.Path(sys.argv[1]), int(sys.argv[2]) if len(sys.argv) == 3 else 1)
