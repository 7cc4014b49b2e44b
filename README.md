# Which Negatives to Rescan

`rescan` compares a batch of film scans. It tells scanner dirt and bad settings from damage on the negatives, lists the frames that another scan could improve, and says when each piece of dirt first appeared. It only reads your files.

## Try it

    stet build -o tmp/rescan
    python3 example/make_batch.py tmp/batch
    tmp/rescan tmp/batch

That prints:

    Checked 12 scans of 10 negatives on 4 strips. Rescan 5.

    Worth rescanning
      Strip B, frame 1 (b1.pgm)
        scanner dirt #1
      Strip B, frame 3 (b3.pgm)
        highlights cut off: 12,214 of 75,936 pixels (16.08%)
      Strip C, frame 1 (c1.pgm)
        scanner dirt #1
      Strip D, frame 1 (d1.pgm)
        scanner dirt #1
      Strip D, frame 2 (d2.pgm)
        scanner dirt #2

    Already scanned well
      Strip C, frame 2: keep c2-again.pgm

    Dirt on the scanner
      #1 in slot 1: a light speck of 3 x 3 pixels at x 251, y 41, on strips B, C, D
        first appeared in session 2027-01-05 (b1.pgm), not seen in session 2027-01-02 (a1.pgm)
        still there in session 2027-01-07 (d1.pgm), so clean it before you rescan
      #2 in slot 2: a dark vertical line at x 100, on strips C, D
        first appeared in session 2027-01-07 (c2.pgm), not seen in session 2027-01-05 (b2.pgm)
        not seen after session 2027-01-07 (d2.pgm)

    Damage on the negatives, which another scan won't mend
      Strip A, frames 1, 2, 3: a light scratch near y 200

    Not judged
      2 marks can't be traced to the scanner, and may be on the film or part of a picture.

## Your own scans

Put them in a folder, as positives, in gray PGM files (plain or binary, up to 16 bits) or as text with a row of numbers from 0 to 255 on each line. Scan each slot with the same resolution and crop every time, since only scans of one size from one slot are compared for dirt. Beside them, write `scans.csv`:

    file,strip,frame,slot,session
    a1.pgm,A,1,1,2027-01-02
    b1.pgm,B,1,1,2027-01-05
    a1-again.pgm,A,1,2,2027-01-09

A strip and a frame name a negative, so a rescan has the same two. Sessions are all dates or all numbers. Within a session, list the scans in the order that you made them.

| Option | What it does |
|-|-|
| `--counts` | Also lists each scan's border, and its counts of pure black and pure white pixels. |
| `--border N`, or `LEFT,TOP,RIGHT,BOTTOM` | Gives the film border in pixels, for all scans. Otherwise it's found in each. Use this if `--counts` shows a wrong one, as it will if the scans include sprocket holes. |
| `--clip-limit PERCENT` | A scan is flawed if more than this much of its picture is pure black, or more than this much is pure white. The default is 1. |
| `--tolerance PIXELS` | How far a piece of dirt may move between scans. The default is 3. |

Positions count from 0 at the scan's top left corner. The exit code is 0 after a report, whatever it says, 1 if the batch can't be read, 2 for a wrong option and 3 if output was lost.

## What's proved

- Each piece of dirt is made of marks that were found in one slot, in scans of one size, within the tolerance of its first mark, and on at least two different strips. So rescans of a negative, or of its strip, are never enough. Its first mark is in the earliest of those scans, and the list is put in order of session.
- Each scratch is on one strip, and in at least two different frames.
- The counts of clipped pixels are exact for the picture's rectangle, and take in nothing outside it. With `--border`, that rectangle is exactly what the border leaves.
- A negative is chosen for a rescan if, and only if, each of its scans shows dirt that was found or is clipped beyond the limit. A scan that you're told to keep has neither fault.

## What's only tested

- Reading the files, finding the border, and finding specks and lines. The last two are estimates, and have been tried only on made-up scans.
- That marks which do recur are blamed or called scratches, that coincidences on speckled film mostly aren't, and that a scanner's line isn't called a scratch.
- The report's wording and the numbers that it prints.

The limits in package.stet, which are enforced as it runs, let it read the given folder and write no file. NOTES.md has the open questions, and the rules for what counts as a mark or a border.
