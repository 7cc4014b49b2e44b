# Reviews

Bugs 1, 5, 6 and 7 have been fixed since, and so has the gap in `--save`. README.md gives the rest as limits.

## 2027-01-09, of 0f8e954

**Tried,** all through the built program: `--save` by links, odd paths, devices and eight runs at once; odd names, sessions and separators in scans.csv; scans cut short or rewritten during a run; borders, the limit on clipping and the tolerance at their edges; rescans among first scans; grain and speckled film. About 50,000 random small batches gave no panic. 3,000 scans took at most 17 s, and one of 33 megapixels at most 10 s. I found no bug in saving, or in the counts for a given border.

### Bugs, worst first

Unless it says otherwise, a scan is 360 x 240, of gray 128 with fresh grain of deviation 2, and is frame 1 in slot 1, session 1. A *line* is one whole row of 180. A *speck* is 3 x 3 of 250, given by its top left corner.

**1. I'm told to keep a rescan that plainly shows the scanner's line.**
- Input: in session 1, strips S0 to S14 each have one scratch, a line at y 100 on S0, and at y 130 + 7n on each other Sn. S5 also has a patch of 255, 60 x 60 at (200, 20). In session 2, again.pgm is a rescan of S5, with its scratch, no patch and a new line at y 100. In session 3, strips X, Y and Z each have just that line.
- Right: S5 is worth rescanning, for dirt (rule 5). Its rescan has the very line that's blamed in the next three scans, with no gap between them. That's the answer if S0's scratch is at y 130.
- Got: "Strip S5, frame 1: keep again.pgm", the line "may be hidden by the picture in … again.pgm", and no row for S5 in the saved list.
- If S0 has lines at both y 100 and y 130, the date is wrong too (rule 6): "first appeared in session 3 (X.pgm), not seen in session 2 (again.pgm)". If S6 and S7 are then patched and rescanned like S5, the one line is two pieces of dirt: one "not seen after session 2", and one that's "not seen in" the rescan that shows the first.

**2. Four specks in a column are taken for a line, which hides dirt and invents scratches.**
- Input: strips A and B each have a speck at (100, 80). B has three more, at (100, 20), (100, 140) and (100, 200).
- Right: one piece of dirt, and "Rescan 2", as it says if B's three are at x 200. The four cover 12 rows of 240, and NOTES.md says that a line runs along two fifths of the picture.
- Got: "Nothing to rescan". If the three are in a rescan of A and not in B, it says to keep that rescan, which still has the dirt. If frames 1 and 2 of one strip each have the four specks, it reports a scratch.
- Specks that fall at random are enough. I made 300 scans of 50 strips in one slot, with no line anywhere, and the same piece of dirt in each, over 15 pixels from any other speck:

| Size | Specks a frame | Listed, of 300 | Scratches reported |
|-|-|-|-|
| 360 x 240 | 40 | 287 | 2 |
| 360 x 240 | 100 | 255 | 117 |
| 600 x 400 | 40 | 300 | 0 |
| 600 x 400 | 200 | 278 | 91 |
| 1200 x 800 | 200 | 300 | 0 |

**3. One line is blamed on the scanner, and also called damage that no scan will mend.**
- Input: strips A and B each have frames 1 and 2, in slots 1 and 2, all with a line at y 100. In session 2, A's two frames are rescanned 361 pixels wide (or in slots 3 and 4), and still have it.
- Right: no scratch. NOTES.md calls a scanner's line a scratch only "until another strip shows it", and B does. Its exception for other slots speaks only of one session, but no owner would want both verdicts on one line of one negative.
- Got: dirt #1 and #2 at y 100 "on strips A, B", and under "Damage on the negatives, which another scan won't mend", "Strip A, frames 1, 2: a light scratch near y 100". A's frames are rightly under "Check these by eye", but this tells me not to rescan them for what I'll see there.

**4. A light line hides a dark one.**
- Input: strips A and B each have a row of 90 at y 196. B also has a row of 170 at y 192, 191 or 190.
- Right: "Rescan 2", as it says with that row at y 193 or 189. NOTES.md says only that two lines "of one shade" hide each other.
- Got: "Nothing to rescan".

**5. A file that's listed twice isn't refused if its path is spelled two ways and it has no marks.**
- Input: a.pgm, of strip A, has a patch of 255, 90 x 90. Its clean rescan is listed as `a2.pgm` for strip A, and as `./a2.pgm` for strip B. (a.pgm is the only other scan.)
- Right: exit code 1, as for `a2.pgm` twice. NOTES.md: "A file that's listed twice is refused."
- Got: "keep a2.pgm", though its only check was against itself (rule 8).

### Gaps that could hurt, for the owner to decide

NOTES.md or README.md allows each of these, and I saw each. The report warns of none of the first five.
- **A sky that's cut off around a building is taken for border.** The picture is 255, with a block of 100 that's 180 x 190 at (90, 50), inside a black border of 12. The guess is `90,50,90,12`, with 0 white pixels and "Nothing to rescan". With `--border 12`, 55.85% is cut off. A portrait on white or black goes the same way. This is the very fault that the program is for, so should the report name a scan whose guess took a lot of pure pixels?
- **A border that isn't guessed gets good negatives listed.** That's so for a wide black one on one side or two adjoining sides, and for a pair of 0 and 3 with no grain. With a border of 60, each small sprocket hole was listed as scanner dirt.
- **"Keep" is said of a rescan that still has the dirt,** if the dirt has crept 4 pixels, has gained a second speck that touches it, lies on a pale patch, or is in the rows of a line in the picture that starts 90 pixels away.
- **Large dirt is never found:** a smudge of 12 x 12, or a line 5 pixels thick. A pure black scratch that's 6 thick, or 3 thick with a slope of 1 in 20, gets its negative listed for "shadows cut off".
- **16-bit scans whose white is 65280** (8 bits times 256) never have highlights cut off. A bare grid that's cut short at a row's end is read as a smaller scan.
- A camera's scratch on two strips is blamed on the scanner. So is the damage on a scan whose slightly brightened copy is listed under another strip. A corner that's 10 pixels out hides dirt.
- `--save` replaces a scan that's in the folder but not yet in scans.csv, with exit code 0. That's already an open question in NOTES.md. It's the only way that I found to lose a scan.

## 2027-01-09, again, of fab33b5

The code is the same as above, so those five bugs still stand.

**Tried,** all through the built program, where the first review didn't look: scratched film; dirt that wobbles, after many earlier strips; soft specks, soft lines and hairs, up to 3600 x 2400; lines near an edge; crops that take in the next frame; real frame numbers; scans.csv as spreadsheets write it; odd PGM headers and shapes. There was no panic, and nothing slow: 300 scans of 1800 x 1200 with 1,000 specks each took 4 s, or 16 s at the largest tolerance. I found no bug in reading. All the pictures were made up, and I didn't try `--save` again.

### Bugs, worst first

Scans, lines and specks are as above, unless it says otherwise.

**6. An old mark on the film gets a dirty scan left off the list, with no rescans involved.**
- Input: in session 1, strips S0 to S14 each have one scratch, a line at y 97 on S0, and at y 130 + 7n on each other Sn. In session 2, strips W, X, Y and Z have just the scanner's line, at y 100, 100, 100 and 101.
- Right: "Rescan 4", and "still there … so clean it before you rescan" (rule 5). Z's line is 1 pixel from the piece's first mark, and the tolerance is 3. That's the answer if S0's scratch is at y 150.
- Got: "Rescan 3", without Z, and "not seen after session 2 (Y.pgm)", so I'm not told to clean it either. S0's scratch is rightly in no piece of dirt.
- With the line at y 100, 101, 100 and 101, it's W that's left off, and the dirt is "not seen in session 2 (W.pgm)".
- Specks that fall at random are enough. Each of 60 batches had 100 strips of 600 x 400 with 40 specks each, and then 10 more that also had one piece of dirt. It was up to 1 pixel either way from (300, 200), and over 15 from their own specks. 32 of the 600 dirty scans were left off, in 18 batches. In 8 the dirt was two pieces, and in 4 it wasn't "still there". None of that happened if the first 100 strips' specks were also kept 15 pixels from that spot.

**7. On scratched film, most of the negatives can be listed for dirt that a clean scanner never had.**
- Input: each strip has a few scratches, which are lines at random rows, at least 10 apart and 12 from the edge. There's nothing else in any scan.
- Right: "Nothing to rescan" (rule 4), apart from a rare coincidence. NOTES.md puts a recurrence down to luck if luck would make one like it in one batch of twenty. It accepts false dirt "at the rate that README.md gives", which is at most one batch in four, measured on specks.
- Got, with one frame a strip:

| Size | Strips | Scratches a strip | Batches with false dirt | Negatives listed, on average |
|-|-|-|-|-|
| 360 x 240 | 10 | 3 | 64 of 100 | 3.1 |
| 360 x 240 | 10 | 5 | 99 of 100 | 7.0 |
| 1200 x 800 | 20 | 5 | 58 of 100 | 2.9 |
| 1200 x 800 | 20 | 10 | 83 of 100 | 7.2 |
| 3600 x 2400 | 20 | 10 | 7 of 10 | 3.0 |

- If the second row's scratches run through four frames, in slots 1 to 4, it lists 26 of the 40 negatives on average, for 12 false pieces. Those scratches are then missing from "Damage on the negatives".

**8. If a crop takes in a sliver of the next frame, the border is counted as cut-off shadows.**
- Input: a black border of 12 at the top, right and bottom. On the left, x 0 to 5 is the next frame, gray like the picture, and x 6 to 17 is the black film between the frames.
- Right: a border of `18,12,12,12`, no black pixels and "Nothing to rescan". SPEC.md says that the counts exclude the film border. This band is black, ends in a straight edge and has one opposite, and it's none of the wrong guesses that NOTES.md lists. With a sliver of 5 pixels, the guess is right.
- Got: `0,12,12,12`, and the negative is listed for "shadows cut off: 2,592 of 75,168 pixels (3.45%)".
- The same happens at 3900 x 2500, with a sliver of 61 and a gap of 190 (5.12%), and with slivers on both sides. A gray holder of 8 all around a black border of 12 gives `0,0,0,0` and 15.11%.

**9. A strong scanner line near an edge is taken for border, with all the picture outside it.**
- Input: strips A and B, at 3600 x 2400 with no border, each have two whole columns of 215 (or of 30), at x 50 and 51.
- Right: "Rescan 2", as it says if the line is a fainter 200, or starts at x 57. NOTES.md gives up on a line only within 14 pixels of this edge, and 50 columns of mid gray are no band of black or white.
- Got: "Nothing to rescan", with a border of `52,0,0,0` and no line under "Not judged". A black line 50 pixels inside a black border of 100 goes the same way.
- If the line is 255, it hides a blown sky too. With the top 590 to 610 rows at 255, in a wavy skyline, the guess is `52,610,0,0`, with 0 white pixels. With the line at x 60, it reports the dirt and 25.05% cut off.

### More gaps that could hurt, for the owner to decide

NOTES.md or README.md allows each of these, and I saw each.
- **Frames 00 and 0 are one negative,** since leading zeros are ignored, but 35 mm film can have both. With frame 00 cut off and frame 0 good, it says "Nothing to rescan" and "frame 00: keep a0.pgm", which is another picture. Strips 1.05 and 1.5 are one too.
- **`Box 1` is another strip if it's typed with two spaces, or a no-break space.** A rescan then counts as evidence, and the film's own speck is blamed on the scanner.
- **A crushed foreground is taken for part of a black border,** even with an uneven skyline. With a border of 12 and the bottom 75 to 81 rows at 0, the guess is `12,12,12,81`, with "Nothing to rescan". With `--border 12`, 30.54% is cut off.
- **Dirt seems to have gone if the last scan is too pale to show it.** After two strips with a speck, one of gray 240 that still has it turns "clean it before you rescan" into "not seen after", with no "may be hidden".
- **A hair on the glass is missed where part of it crosses a pale patch,** though the rest is plain. That scan isn't listed, and if it's the last, the hair is "not seen after" the one before.
- **Grain hides more in a large scan.** A soft speck about 24 pixels wide, 80 levels above grain of deviation 5, was found in 12 of 12 scans at 1200 x 800, and in none at 3600 x 2400.
- **"Keep" is said of a rescan in another slot that still has the scanner's line,** in the same row and session as the scan that it's blamed in, if that slot's other strip was scanned before the line came.
