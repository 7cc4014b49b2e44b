# Reviews

## 2027-01-09, of 0f8e954

**Tried,** all through the built program: `--save` by links, odd paths, devices and eight runs at once; odd names, sessions and separators in scans.csv; scans cut short or rewritten during a run; borders, the limit on clipping and the tolerance at their edges; rescans among first scans; grain and speckled film. About 50,000 random small batches gave no panic. 3,000 scans took at most 17 s, and one of 33 megapixels at most 10 s. I found no bug in saving, or in the counts for a given border.

### Bugs, worst first

Unless it says otherwise, a scan is 360 x 240, of gray 128 with fresh grain of deviation 2, and is frame 1 in slot 1, session 1. A *line* is one whole row of 180. A *speck* is 3 x 3 of 250, given by its top left corner.

**1. I'm told to keep a rescan that plainly shows the scanner's line.**
- Input: in session 1, strips S0 to S14 each have one scratch, a line at y 100 on S0, and at y 130 + 7n on each other Sn. S5 also has a patch of 255, 60 x 60 at (200, 20). In session 2, again.pgm is a rescan of S5, with its scratch, no patch and a new line at y 100. In session 3, strips X, Y and Z each have just that line.
- Right: S5 is worth rescanning, for dirt (rule 5). Its rescan has the very line that's blamed in the next three scans, with no gap between them. That's the answer if S0's scratch is at y 130.
- Got: "Strip S5, frame 1: keep again.pgm", the line "may be hidden by the picture in … again.pgm", and no row for S5 in the saved list.
- If S0 has lines at both y 100 and y 130, the date is wrong too (rule 6): "first appeared in session 3 (X.pgm), not seen in session 2 (again.pgm)". If S6 and S7 are then patched and rescanned like S5, the one line is two pieces of dirt: one "not seen after session 2", and one that's "not seen in" the rescan that shows the first.

**2. Four specks in a column are taken for a line, which hides dirt and invents scratches.**
- Input: strips A and B each have a speck at (100, 80). B has three more, at (100, 20), (100, 140) and (100, 200).
- Right: one piece of dirt, and "Rescan 2", as it says if B's three are at x 200. The four cover 12 rows of 240, and NOTES.md says that a line runs along two fifths of the picture.
- Got: "Nothing to rescan". If the three are in a rescan of A and not in B, it says to keep that rescan, which still has the dirt. If frames 1 and 2 of one strip each have the four specks, it reports a scratch.
- Specks that fall at random are enough. I made 300 scans of 50 strips in one slot, with no line anywhere, and the same piece of dirt in each, over 15 pixels from any other speck:

| Size | Specks a frame | Listed, of 300 | Scratches reported |
|-|-|-|-|
| 360 x 240 | 40 | 287 | 2 |
| 360 x 240 | 100 | 255 | 117 |
| 600 x 400 | 40 | 300 | 0 |
| 600 x 400 | 200 | 278 | 91 |
| 1200 x 800 | 200 | 300 | 0 |

**3. One line is blamed on the scanner, and also called damage that no scan will mend.**
- Input: strips A and B each have frames 1 and 2, in slots 1 and 2, all with a line at y 100. In session 2, A's two frames are rescanned 361 pixels wide (or in slots 3 and 4), and still have it.
- Right: no scratch. NOTES.md calls a scanner's line a scratch only "until another strip shows it", and B does. Its exception for other slots speaks only of one session, but no owner would want both verdicts on one line of one negative.
- Got: dirt #1 and #2 at y 100 "on strips A, B", and under "Damage on the negatives, which another scan won't mend", "Strip A, frames 1, 2: a light scratch near y 100". A's frames are rightly under "Check these by eye", but this tells me not to rescan them for what I'll see there.

**4. A light line hides a dark one.**
- Input: strips A and B each have a row of 90 at y 196. B also has a row of 170 at y 192, 191 or 190.
- Right: "Rescan 2", as it says with that row at y 193 or 189. NOTES.md says only that two lines "of one shade" hide each other.
- Got: "Nothing to rescan".

**5. A file that's listed twice isn't refused if its path is spelled two ways and it has no marks.**
- Input: a.pgm, of strip A, has a patch of 255, 90 x 90. Its clean rescan is listed as `a2.pgm` for strip A, and as `./a2.pgm` for strip B. (a.pgm is the only other scan.)
- Right: exit code 1, as for `a2.pgm` twice. NOTES.md: "A file that's listed twice is refused."
- Got: "keep a2.pgm", though its only check was against itself (rule 8).

### Gaps that could hurt, for the owner to decide

NOTES.md or README.md allows each of these, and I saw each. The report warns of none of the first five.
- **A sky that's cut off around a building is taken for border.** The picture is 255, with a block of 100 that's 180 x 190 at (90, 50), inside a black border of 12. The guess is `90,50,90,12`, with 0 white pixels and "Nothing to rescan". With `--border 12`, 55.85% is cut off. A portrait on white or black goes the same way. This is the very fault that the program is for, so should the report name a scan whose guess took a lot of pure pixels?
- **A border that isn't guessed gets good negatives listed.** That's so for a wide black one on one side or two adjoining sides, and for a pair of 0 and 3 with no grain. With a border of 60, each small sprocket hole was listed as scanner dirt.
- **"Keep" is said of a rescan that still has the dirt,** if the dirt has crept 4 pixels, has gained a second speck that touches it, lies on a pale patch, or is in the rows of a line in the picture that starts 90 pixels away.
- **Large dirt is never found:** a smudge of 12 x 12, or a line 5 pixels thick. A pure black scratch that's 6 thick, or 3 thick with a slope of 1 in 20, gets its negative listed for "shadows cut off".
- **16-bit scans whose white is 65280** (8 bits times 256) never have highlights cut off. A bare grid that's cut short at a row's end is read as a smaller scan.
- A camera's scratch on two strips is blamed on the scanner. So is the damage on a scan whose slightly brightened copy is listed under another strip. A corner that's 10 pixels out hides dirt.
- `--save` replaces a scan that's in the folder but not yet in scans.csv, with exit code 0. That's already an open question in NOTES.md. It's the only way that I found to lose a scan.
