#!/usr/bin/env python3
"""Measures false and real dirt on scratched film: scratches.py PROGRAM [BATCHES]

It prints the table in LIMITS.md, and fails if ten strips with three or five scratches each get
false dirt in over one batch in four, or have a scanner's line found in under nine in ten.
"""
import multiprocessing
import pathlib
import random
import re
import subprocess
import sys
import tempfile

WIDTH, HEIGHT, STRIPS, MARGIN, APART, LASTING = 360, 240, 10, 12, 10, 4
GRAIN = bytes(126 + byte % 5 for byte in range(256))


def scratches(rng, count, clear_of):
    rows = []
    while len(rows) < count:
        y = rng.randrange(MARGIN, HEIGHT - MARGIN)
        if all(abs(y - other) >= APART for other in rows + clear_of):
            rows.append(y)
    return rows


def listed(program, rng, film):
    """The strips that are listed for each piece of dirt, and its row."""
    with tempfile.TemporaryDirectory() as name:
        folder, lines = pathlib.Path(name), ["file,strip,frame,slot,session"]
        for at, rows in enumerate(film):
            pixels = bytearray(rng.randbytes(WIDTH * HEIGHT).translate(GRAIN))
            for y in rows:
                pixels[y * WIDTH : (y + 1) * WIDTH] = bytes([180]) * WIDTH
            (folder / str(at)).write_bytes(f"P5 {WIDTH} {HEIGHT} 255\n".encode() + pixels)
            lines.append(f"{at},{at},1,1,1")
        (folder / "scans.csv").write_text("\n".join(lines))
        done = subprocess.run([program, folder], capture_output=True, text=True, check=True)
    pieces = re.findall(r"line at y (\d+), on strips (.*)", done.stdout)
    return [({int(strip) for strip in strips.split(", ")}, int(y)) for y, strips in pieces]


def try_batch(job):
    program, count, seed = job
    rng = random.Random(f"{count} {seed}")
    is_false = bool(listed(program, rng, [scratches(rng, count, []) for _ in range(STRIPS)]))

    # A scratch that's close to the line in one scan can hide it, so it's tried with and without.
    line, start = rng.randrange(MARGIN, HEIGHT - MARGIN), rng.randrange(STRIPS - LASTING + 1)
    dirty, results = set(range(start, start + LASTING)), [is_false]
    for clear_of in [[line], []]:
        film = [
            scratches(rng, count, clear_of) + [line] if at in dirty else scratches(rng, count, [])
            for at in range(STRIPS)
        ]
        near = [strips for strips, y in listed(program, rng, film) if abs(y - line) <= 3]
        piece = max(near, key=lambda strips: len(strips & dirty), default=set())
        results += [dirty <= piece, len(piece - dirty)] if clear_of else [len(piece & dirty) >= 2]
    return results


def main(program, batches=1000):
    batches = int(batches)
    print("| Scratches a strip | False dirt | Line found | Clean strips listed with it | Among scratches |")
    print("|-|-|-|-|-|")
    with multiprocessing.Pool() as pool:
        for count in range(1, 6):
            results = pool.map(try_batch, [(program, count, seed) for seed in range(batches)])
            false, found, extra, among = [sum(column) / batches for column in zip(*results)]
            print(f"| {count} | {false:.0%} | {found:.0%} | {extra:.1f} | {among:.0%} |", flush=True)
            assert count not in (3, 5) or (false <= 0.25 and found >= 0.9)


if __name__ == "__main__":
    if len(sys.argv) not in (2, 3):
        sys.exit(__doc__)
    main(*sys.argv[1:])
