# Known limits and measured rates

This page lists the ways that `rescan` is known to go wrong, and how often it does on made-up scans. It hasn't been tried on real ones. README.md says how to use it, and NOTES.md has the exact rules.

Unless an example says otherwise, its scans are 360 x 240 pixels of mid gray with a little grain, from one slot and one session. Grays run from 0 to 255.

## Known bugs

- **Four specks in a row or column can pass for a line,** which hides dirt and invents scratches. Say that strips A and B both have a speck at x 100, y 80, and B has three more at x 100. The report says "Nothing to rescan", where it should list both. If two frames of one strip have the four specks, it reports a scratch. Specks that fall at random are enough, as [measured below](#specks-that-pass-for-lines).
- **One line can be both blamed on the scanner and called a scratch,** if its strip is rescanned at another size or in other slots. Say that strips A and B have a line at y 100 in frames 1 and 2, and A's frames still have it when they're rescanned 361 pixels wide. The line is given as dirt, and also as damage that another scan won't mend.
- **A line can be hidden by another a few pixels away, even if one is light and the other dark.** If strips A and B both have a row of gray 90 at y 196, and B also has a row of gray 170 at y 190, 191 or 192, the report says "Nothing to rescan".
- **If a crop takes in a sliver of the next frame, the border behind it is counted as shadows cut off.** With a black border of 12 pixels, and 6 pixels of the next frame outside it on the left, the left border is guessed as 0 and the negative is listed. A gray holder all around a black border goes the same way.
- **A strong scanner line near an edge can be taken for border,** along with all of the picture outside it. At 3600 x 2400, two columns of gray 215 at x 50 and 51 give a left border of 52, and the line is missed. If the line is pure white, a sky that's cut off can be missed with it.

## Dirt that's missed

A scan that you're told to keep may still have dirt in it.

- Dirt is missed if it's large, such as a smudge of 12 x 12 pixels or a line 5 thick. So is a soft speck in a large, grainy scan.
- Dirt is missed in a scan where it has crept past the tolerance, touches another speck, lies even partly on a pale patch, or is in the rows of a line in the picture.
- Dirt seems to have gone if the last scan is too pale to show it.
- A rescan in another slot isn't checked against the first slot's dirt.
- A wrong corner in `scans.csv` hides dirt, even if it's only 10 pixels out.

## Marks on the film that are confused with dirt

- Specks or scratches on different strips can meet by luck, and pass for dirt. The [rates](#measured-rates) are below.
- A camera's scratch on two strips is blamed on the scanner.
- An old mark on the film can't be told from dirt that creeps if it's on the very strip before, or from dirt that lies exactly on it in the first or last scan to have that dirt. An old mark that matches the dirt closely can also be blamed with it, and give it too early a date.
- A later mark on the film can cost dirt a scan in two ways. It can tip the odds against dirt that was only just convincing, and it can change how marks are shared out where old ones or a second piece crowd the same spot. With a lone mark put within 6 pixels of dirt that had gone, each happened in at most 1 of 200 made-up batches. With just the dirt on clean film, it happened in none.
- An old scratch through several frames of a strip can stay in a piece of dirt, and the dirt's last scan be left off if it comes after a gap and is too far from that scratch.
- A tolerance that's wide enough for most specks to meet another gives mostly false dirt, and is slow. 300 scans of 1800 x 1200 with 1,000 specks each took 3 s at the default, and 15 to 26 s at 50 pixels or more, or several minutes with six frames a strip. Another such batch took 70 s at 50 pixels.

## Borders and clipping

The guessed border can be wrong, and the report doesn't warn of it. Check it with `--counts`, and give the right one.

- **The guess can take in part of the picture,** whose clipping is then missed. That happens to a dark backdrop, a white sky with snow opposite, a sky that's cut off all around a building or a portrait, and a black foreground that touches a black border.
- **The guess can leave out a border,** which is then counted as cut off, and whose sprocket holes can pass for dirt. That happens to a wide border on just one side or on two adjoining sides, one that shows inside the holder on two adjoining sides, one behind a holder of its own tone and a gap, one with no grain whose two sides differ slightly in tone, and one that slopes by over 1 in 30 (or 1 in 50, on a tiny blurred scan).
- Highlights that are cut off are missed in 16-bit scans whose white is 65280.
- A thick or steep black scratch counts as shadows cut off.

## Names and files

- Frames 00 and 0 are one negative, and strips 1.05 and 1.5 are one strip.
- A name with a doubled or no-break space is another strip, so a rescan that's listed that way gets the film's own marks blamed on the scanner.
- A brightened copy passes for another scan.
- A grid of numbers that's cut short at a row's end is read as a smaller scan.

## Measured rates

### Speckled film

On made-up speckled film, crops with corners found nearly as much real dirt as one crop, and the same amount of false dirt to within chance: 198 pieces against 195 in 3,000 batches, where chance moves the difference by about 5. Each cell has the share of the dirty scans that were listed for their dirt, and the false pieces in 1,000 batches:

| Strips | One crop | Crops differ, no corners | Crops differ, with corners |
|-|-|-|-|
| 20 | 100%, 22 false | 0%, 9 false | 98%, 22 false |
| 100 | 100%, 80 false | 0%, 167 false | 98%, 79 false |
| 320 | 100%, 93 false | 0%, 1484 false | 97%, 97 false |

The scans were 600 x 400 pixels, with 40 specks each, and each edge of a crop was up to 4 pixels out. A batch had three pieces of dirt that each lasted 4 scans. Dirt near an edge is missed more often, since a crop may cut it off, and a sighting with no room to spare counts for less. `slow/crops.py tmp/rescan` repeats this, in about 15 minutes.

### Scratched film

Scratches on different strips can share a row by luck, and that can't always be told from dirt. These rates are for made-up batches of ten strips with one frame each, 360 x 240 pixels, with scratches in random rows at least 10 apart. Each is from 1,000 batches:

| Scratches a strip | False dirt | Line found | Clean strips listed with it | Among scratches |
|-|-|-|-|-|
| 1 | 11% | 100% | 0.2 | 100% |
| 2 | 29% | 100% | 0.4 | 97% |
| 3 | 12% | 100% | 0.4 | 94% |
| 4 | 6% | 100% | 0.6 | 78% |
| 5 | 4% | 100% | 0.7 | 67% |

- **False dirt** is the share of batches that had any, with a clean scanner.
- **Line found** is the share in which a scanner's line, in one row of four strips running, was blamed on all four. It was at least 10 rows from those four strips' own scratches. The next column is how many other strips were listed with it, on average, for a scratch near that row.
- **Among scratches** is the share in which it was blamed on at least two of the four, when their scratches could lie right beside it and hide it.

`slow/scratches.py tmp/rescan` repeats this, in about a minute.

False dirt is commoner if a strip has several frames in one slot, each with scratches in rows of its own. With four such frames, 27 to 39% of 500 batches had some.

### Specks that pass for lines

Each batch had 300 scans of 50 strips in one slot, with no line anywhere. Every scan had the same piece of dirt, over 15 pixels from any other speck, so all 300 should have been listed:

| Size | Specks a frame | Listed, of 300 | Scratches reported |
|-|-|-|-|
| 360 x 240 | 40 | 287 | 2 |
| 360 x 240 | 100 | 255 | 117 |
| 600 x 400 | 40 | 300 | 0 |
| 600 x 400 | 200 | 278 | 91 |
| 1200 x 800 | 200 | 300 | 0 |
