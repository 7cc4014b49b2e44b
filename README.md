# Which Negatives to Rescan

When you scan old negatives, some of the specks and lines in the pictures come from dirt on the scanner, and some are damage to the film. `rescan` compares a folder of scans to tell them apart. A mark that turns up in the same place on different strips of film is the scanner's. It also spots shadows and highlights that the scanner's settings cut off.

It lists just the negatives that another scan could improve, and says when each piece of dirt first appeared. It never changes your scans.

## Try it

These commands build the program, make up a small batch of scans and check it. Run them from this folder.

    stet build -o tmp/rescan
    python3 example/make_batch.py tmp/batch
    tmp/rescan tmp/batch

The last one prints:

    Checked 12 scans of 10 negatives on 4 strips. Rescan 5.

    Worth rescanning
      Strip B, frame 1 (b1.pgm)
        scanner dirt #1
      Strip B, frame 3 (b3.pgm)
        highlights cut off: 12,214 of 75,936 pixels (16.08%)
      Strip C, frame 1 (c1.pgm)
        scanner dirt #1
      Strip D, frame 1 (d1.pgm)
        scanner dirt #1
      Strip D, frame 2 (d2.pgm)
        scanner dirt #2

    Already scanned well
      Strip C, frame 2: keep c2-again.pgm

    Dirt on the scanner
      #1 in slot 1: a light speck of 3 x 3 pixels at x 251, y 41, on strips B, C, D
        first appeared in session 2027-01-05 (b1.pgm), not seen in session 2027-01-02 (a1.pgm)
        still there in session 2027-01-07 (d1.pgm), so clean it before you rescan
      #2 in slot 2: a dark vertical line at x 100, on strips C, D
        first appeared in session 2027-01-07 (c2.pgm), not seen in session 2027-01-05 (b2.pgm)
        not seen after session 2027-01-07 (d2.pgm)

    Damage on the negatives, which another scan won't mend
      Strip A, frames 1, 2, 3: a light scratch near y 200

    Not judged
      2 marks can't be traced to the scanner, and may be on the film or part of a picture.

## Reading the report

A scan is *flawed* if it shows scanner dirt, or has too much pure black or pure white. Dirt can only be found by comparing a scan with one of another strip, from the same slot of the film holder. So a negative that has a flawed scan is under one of three headings:

- **Worth rescanning** means that all of its scans are flawed. The latest is named.
- **Check these by eye** means that it has scans with no flaw found, but none could be compared with another strip's, so dirt may still be in them. The latest of those is named.
- **Already scanned well** means that it has a scan that was compared, in which no flaw was found. The latest such scan is named.

Positions are in pixels, and count from 0 at the scan's top left corner. Finding marks is an estimate, and dirt that only one strip shows isn't found. [LIMITS.md](LIMITS.md) lists the known bugs and limits, and how often the program went wrong on made-up film.

## Checking your own scans

Put the scans in a folder as positives, either as gray PGM files (plain or binary, up to 16 bits) or as text with a row of numbers from 0 to 255 on each line. Scans are only compared for dirt if they have the same size and slot, so use the same resolution and crop every time.

Beside them, write a file called `scans.csv`, and then run `tmp/rescan FOLDER`.

    file,strip,frame,slot,session
    a1.pgm,A,1,1,2027-01-02
    b1.pgm,B,1,1,2027-01-05
    a1-again.pgm,A,1,2,2027-01-09

A strip and a frame name a negative, so a rescan has the same two. Sessions are all dates or all numbers. Within a session, list the scans in the order that you made them. List each scan once, since a second path or link to its file is refused, and so is a copy that has marks.

| Option | What it does |
|-|-|
| `--counts` | Also lists each scan's border, and its counts of pure black and pure white pixels. |
| `--border N`, or `LEFT,TOP,RIGHT,BOTTOM` | Gives the [film border](#giving-the-film-border) in pixels, in place of a guess. |
| `--clip-limit PERCENT` | Sets how much of a picture may be pure black, and how much pure white, apart from thin lines such as scratches. The default is 1. |
| `--tolerance PIXELS` | Sets how far a piece of dirt may move from where it was first seen. The default is 3. |
| `--save FILE` | Also [saves the negatives to rescan](#saving-the-list) in FILE, for a spreadsheet. |

The exit code is 0 after any report, 1 if the batch can't be read, 2 for a wrong option, and 3 if output was lost or the list can't be saved.

## What's proved

The compiler proves these for every run that finishes. The proofs start from the rows that were read from `scans.csv`, and from the border and marks that were found in each scan. A scan only "shows" dirt here if its mark was found and wasn't put down to chance. So a scan that you're told to keep may still have dirt, and dirt may be older than its date.

- **Whatever is blamed on the scanner does recur** on at least two different strips, in scans that can be compared. Rescans of one strip are never enough. Each mark has the shade of the dirt's first mark, is about its size, and is within the tolerance of it.
- **On clean film, a mark that recurs like that is always blamed,** in every scan where it was found. Clean means that no other mark of its shape is within twice the tolerance, and that every similar mark in the slot recurs just as plainly. The proof supposes that no mark was found twice in one scan.
- **A reported scratch is on one strip, in at least two frames.** Its lines have one direction and shade, and line up with gaps of at most a fiftieth of the scan. Every scan of those frames has a line there. None of its own lines is blamed on the scanner, though the same line in another scan may be.
- **The counts of pure black and white pixels are exact, and leave out the border.** A scan is examined with nothing but its own row, its pixels and `--border`.
- **No file is counted as two scans,** going by the identity that the system gives each file.
- **The scans are put in order of session,** with none lost, and with your order kept within a session.
- **A negative is listed for a rescan if, and only if, all of its scans are flawed.** Its entry names one of them, with just that scan's dirt, and its full counts where they're over the limit. In a scan with no line, every pure pixel counts toward the limit.
- **A negative with a flawed scan is under exactly one of the three headings,** and any other is under none. The scan to keep, or to check by eye, is the one that's described above.
- **Dirt is dated by a scan that shows it, and no earlier session does.** It's "not seen in" the last earlier scan that had room to show it, and is "still there" just when no scan after the last to show it had room to. It's never said to be hidden in a scan that had no room for it.
- **The report is made from your folder and your options,** and is the same with or without `--save`.
- **The saved list has a row for each negative to rescan, and no other,** in the report's order, with just the reasons that apply. A name is quoted if it has a comma, a quote or a line break, and is otherwise written as it is.
- **No file is saved but that list, and never over a scan or `scans.csv`.** A file is only replaced once it has been read and found not to be a scan, though another program could put one there in the moment after. The list is saved after the whole batch is read, and before the report is printed.

## What's only tested

- Reading `scans.csv` and the scans is only tested, and so are spotting copies, taking each file's identity from the system, and passing each scan's counts and marks on to the report unchanged.
- Guessing the border, finding specks and lines, and telling which pure pixels belong to a line are estimates. They have been tried only on made-up scans.
- When the film has similar marks of its own, or marks are crowded, what's blamed is a matter of odds. On made-up film with 40 specks a frame, at most one batch in ten had a false piece of dirt.
- Generated batches test that rescans don't tip those odds, that an old mark on the film doesn't hide dirt that later lands near it, and that a later mark doesn't get a dirty scan left off. LIMITS.md gives the exceptions to those last two. The batches also test that dirt is found whole or not at all, apart from early marks that luck could explain.
- Other generated batches test that one scan's border changes no other's counts, that moving all crops together changes only the positions on the glass, and that a crop with no room for some dirt doesn't sway the odds on it.
- That no scratch is missed is tested against a simpler program. It's also only tested that a scanner's line isn't called a scratch when another slot shows it on that strip in that session.
- The rest of the report is compared with a simpler program's on generated pictures. That includes its layout, order, totals, percentages and positions, the `--counts` table, the printing of all but the first date of each piece of dirt, and that the scan named for a rescan is the latest. So is the saved list, with the order of its reasons, and quoted names are read back by a CSV reader.
- That the saved list is never half written is tested with a simulated kill, power cut and disk error at each step, and with two runs at once. Saving over a scan by a link is tried on a real disk.

As it runs, the program is only allowed to read your folder and the file that `--save` names, and to write that file.

## Going further

### Giving the film border

The border is guessed in each scan. The guess may be wrong if the picture is black or white all along an edge, or has a wide border on just one side. If `--counts` shows a wrong one, give the right one in an optional column:

    file,strip,frame,slot,session,border
    a1.pgm,A,1,1,2027-01-02,"30,0,0,0"
    a2.pgm,A,2,2,2027-01-02,12
    a3.pgm,A,3,3,2027-01-02,

A cell is one number of pixels, or LEFT,TOP,RIGHT,BOTTOM in quotes. 0 means that there's no border. A scan with a blank cell gets `--border` if that's given, or else the guess.

### Saving the list

`tmp/rescan tmp/batch --save tmp/todo.csv` prints the same report, and saves this:

    strip,frame,slot,file,reasons
    B,1,1,b1.pgm,dirt
    B,3,3,b3.pgm,highlights
    C,1,1,c1.pgm,dirt
    D,1,1,d1.pgm,dirt
    D,2,2,d2.pgm,dirt

The reasons are those of `dirt`, `shadows` and `highlights` that apply, in that order, with spaces between. With nothing to rescan, there's only the first line.

**A file that's already there is replaced without asking,** along with any ticks that you saved in it. It isn't replaced if it's the batch's `scans.csv`, if it's any scan at all, or if it can't be read to tell. The path is relative to where you run the command, and its folder has to exist. If the list can't be saved, there's no report.

### Crops that differ

A scanner that crops each frame gives sizes a few pixels apart. To have those compared, say where each crop lay on the scanner's glass, in three optional columns:

    file,strip,frame,slot,session,glass_x,glass_y,dpi
    a1.pgm,A,1,1,2027-01-02,100,200,2400
    b1.pgm,B,1,1,2027-01-05,102,201,2400
    c1.pgm,C,1,1,2027-01-07,,,

`glass_x` and `glass_y` give the scan's top left corner in its own pixels, from 0 to 1000000, and `dpi` runs from 1 to 100000. A scan is *placed* if you fill in either half of its corner, and then it needs all three. Otherwise its `dpi` is ignored. **Corners are taken on trust,** so a wrong one can hide dirt, give it the wrong date, or have a scan pass for compared.

- Placed scans of one slot and dpi are compared by the glass, whatever their sizes. They're never compared with scans that aren't placed.
- Their dirt is given on the glass, as in `at x 121, y 213 on the glass at 2400 dpi`. "Worth rescanning" gives it in the scan's own pixels, as in `scanner dirt #2 (x 11, y 9)`. Scratches, borders and counts are always in the scan's own pixels.
- A placed scan has room for some dirt, or *covers* it, if the dirt's first mark is inside its picture with more than the tolerance to spare. A line needs room only on its two sides. A scan that neither shows nor covers the dirt is passed over in its dates.
- A placed scan counts as compared if nine tenths of its picture lies inside the picture of one scan of another strip. "Not judged" names those that don't.

## For programmers

NOTES.md has the program's exact rules, and src/rules/ has their tests. The search for dirt is told step by step at the top of src/dirt_search.stet. Run `stet prove` and `stet test --scripts` after a change.
