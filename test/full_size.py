#!/usr/bin/env python3
"""Runs the example batch at 9 megapixels a scan, and counts the clipped pixels a second way."""
import os
import pathlib
import subprocess
import sys

sys.dont_write_bytecode = True
sys.path.insert(0, str(pathlib.Path(__file__).resolve().parent.parent / "example"))
from make_batch import BORDER, HEIGHT, SCANS, WIDTH, make_batch

SCALE = 10
width, height, border = WIDTH * SCALE, HEIGHT * SCALE, BORDER * SCALE
folder = pathlib.Path("batch")
make_batch(folder, SCALE)
command = [os.environ["PROGRAM"], folder, "--counts"]
report = subprocess.run(command, capture_output=True, text=True, check=True).stdout
lines = report.splitlines()

listed = [line.split("(")[1][:-1] for line in lines if line.startswith("  Strip") and "(" in line]
assert listed == ["b1.pgm", "b3.pgm", "c1.pgm", "d1.pgm", "d2.pgm"], report
assert "#1 in slot 1: a light speck of 3 x 3 pixels at x 2501, y 401, on strips B, C, D" in report
assert "#2 in slot 2: a dark vertical line at x 1000, on strips C, D" in report
assert "Strip A, frames 1, 2, 3: a light scratch near y 2000" in report

for (file, *_), line in zip(SCANS, lines[-len(SCANS) :]):
    pixels = (folder / file).read_bytes()[-width * height :]
    picture = b"".join(
        pixels[y * width + border : (y + 1) * width - border] for y in range(border, height - border)
    )
    expected = [f"{count:,}" for count in (len(picture), picture.count(0), picture.count(255))]
    assert line.split()[0] == file and line.split()[-3:] == expected, (line, expected)

saving = subprocess.run(command + ["--save", "todo.csv"], capture_output=True, text=True, check=True)
assert saving.stdout == report
assert [row.split(",")[3] for row in pathlib.Path("todo.csv").read_text().splitlines()[1:]] == listed

# The same scans, placed as far out on the glass as they can be.
header, *rows = (folder / "scans.csv").read_text().splitlines()
placed = [f"{header},glass_x,glass_y,dpi"] + [f"{row},1000000,1000000,100000" for row in rows]
(folder / "scans.csv").write_text("\n".join(placed))
report = subprocess.run(command, capture_output=True, text=True, check=True).stdout
assert "Strip B, frame 1 (b1.pgm)\n    scanner dirt #1 (x 2501, y 401)\n" in report
assert "at x 1002501, y 1000401 on the glass at 100000 dpi, on strips B, C, D" in report
assert "line at x 1001000 on the glass at 100000 dpi, on strips C, D" in report
assert "Strip C, frame 2: keep c2-again.pgm" in report
assert report.splitlines()[-len(SCANS) :] == lines[-len(SCANS) :]
