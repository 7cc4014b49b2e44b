#!/usr/bin/env python3
"""Measures how much dirt is found on speckled film whose crops differ: crops.py PROGRAM [BATCHES]

Each made-up batch is scanned with one crop, and again with each edge of each crop up to 4 pixels
out. It prints the table in LIMITS.md, and fails if the corners don't make up for the difference.
"""
import math
import multiprocessing
import pathlib
import random
import re
import subprocess
import sys
import tempfile

LEFT, TOP, WIDTH, HEIGHT, JITTER = 100, 200, 600, 400, 4
SPECKS, PIECES, LASTING = 40, 3, 4
GRAIN = bytes(126 + byte % 5 for byte in range(256))
WAYS = ["One crop", "Crops differ, no corners", "Crops differ, with corners"]
PIECE = re.compile(r"#(\d+) in slot .* at x (\d+), y (\d+)( on the glass)?")


def spot(rng, margin):
    """The middle of a speck on the glass, at most `margin` outside the usual crop."""
    return (
        rng.randrange(LEFT - margin, LEFT + WIDTH + margin),
        rng.randrange(TOP - margin, TOP + HEIGHT + margin),
    )


def draw(rng, crop, specks):
    left, top, right, bottom = crop
    width, height = right - left, bottom - top
    pixels = bytearray(rng.randbytes(width * height).translate(GRAIN))
    for x, y in specks:
        for row in range(max(y - 1 - top, 0), min(y + 2 - top, height)):
            for column in range(max(x - 1 - left, 0), min(x + 2 - left, width)):
                pixels[row * width + column] = 235
    return f"P5 {width} {height} 255\n".encode() + pixels


def judge(program, folder, crops, dirt, is_placed):
    """Returns how many dirty scans are listed for their dirt, and how many pieces are false."""
    rows = ["file,strip,frame,slot,session,glass_x,glass_y,dpi"]
    for at, (left, top, *_) in enumerate(crops):
        rows.append(f"{at},{at},1,1,1," + (f"{left},{top},2400" if is_placed else ",,"))
    (folder / "scans.csv").write_text("\n".join(rows))
    report = subprocess.run([program, folder], capture_output=True, text=True, check=True).stdout

    shown = {}
    for file, numbers in re.findall(r"\((\d+)\)\n    scanner dirt (.*)", report):
        for number in re.findall(r"#(\d+)", numbers):
            shown.setdefault(number, []).append(int(file))

    listed, false = set(), 0
    for number, x, y, on_glass in PIECE.findall(report):
        left, top = (0, 0) if on_glass else crops[min(shown[number])][:2]
        real = {
            (piece, at)
            for piece, (place, scans) in enumerate(dirt)
            for at in shown[number]
            if at in scans and max(abs(int(x) + left - place[0]), abs(int(y) + top - place[1])) <= 4
        }
        listed |= real
        false += not real
    return len(listed), false


def try_batch(job):
    program, strips, seed = job
    rng = random.Random(f"{strips} {seed}")
    film = [[spot(rng, JITTER) for _ in range(SPECKS)] for _ in range(strips)]

    # Dirt can be anywhere that the usual crop shows it, and shifts by a pixel from scan to scan.
    dirt = []
    for _ in range(PIECES):
        (x, y), start = spot(rng, -3), rng.randrange(strips - LASTING + 1)
        dirt.append(((x, y), range(start, start + LASTING)))
        for at in dirt[-1][1]:
            film[at].append((x + rng.randrange(2), y + rng.randrange(2)))

    usual = (LEFT, TOP, LEFT + WIDTH, TOP + HEIGHT)
    varied = [[edge + rng.randint(-JITTER, JITTER) for edge in usual] for _ in range(strips)]
    results = []
    with tempfile.TemporaryDirectory() as name:
        folder = pathlib.Path(name)
        for crops, placings in [([usual] * strips, [False]), (varied, [False, True])]:
            for at, crop in enumerate(crops):
                (folder / str(at)).write_bytes(draw(rng, crop, film[at]))
            results += [judge(program, folder, crops, dirt, placing) for placing in placings]
    return results


def main(program, batches=1000):
    batches = int(batches)
    print("| Strips | " + " | ".join(WAYS) + " |\n|-|-|-|-|")
    extra_false = []
    with multiprocessing.Pool() as pool:
        for strips in [20, 100, 320]:
            results = pool.map(try_batch, [(program, strips, seed) for seed in range(batches)])
            listed = [sum(each[way][0] for each in results) for way in range(len(WAYS))]
            false = [sum(each[way][1] for each in results) for way in range(len(WAYS))]
            dirty = batches * PIECES * LASTING
            cells = [f"{found / dirty:.0%}, {wrong} false" for found, wrong in zip(listed, false)]
            print(f"| {strips} | " + " | ".join(cells) + " |", flush=True)
            assert listed[2] >= 0.95 * listed[0], "the corners find too little"
            extra_false += [placed[1] - one_crop[1] for one_crop, _, placed in results]

    # Other crops see other coincidences, so either way can come out a little ahead by chance.
    noise = math.sqrt(sum(extra * extra for extra in extra_false))
    print(f"\nFalse pieces with corners, less those with one crop: {sum(extra_false)} ± {noise:.0f}")
    assert sum(extra_false) <= 2 * noise, "the corners find more false dirt"


if __name__ == "__main__":
    if len(sys.argv) not in (2, 3):
        sys.exit(__doc__)
    main(*sys.argv[1:])
