# Which Negatives to Rescan

`rescan` compares a batch of film scans. It tells scanner dirt and bad settings from damage on the negatives, lists the frames that another scan could improve, and says when each piece of dirt first appeared. It never changes your scans, and writes no file unless you ask it to [save the list](#saving-the-list).

## Try it

    stet build -o tmp/rescan
    python3 example/make_batch.py tmp/batch
    tmp/rescan tmp/batch

That prints:

    Checked 12 scans of 10 negatives on 4 strips. Rescan 5.

    Worth rescanning
      Strip B, frame 1 (b1.pgm)
        scanner dirt #1
      Strip B, frame 3 (b3.pgm)
        highlights cut off: 12,214 of 75,936 pixels (16.08%)
      Strip C, frame 1 (c1.pgm)
        scanner dirt #1
      Strip D, frame 1 (d1.pgm)
        scanner dirt #1
      Strip D, frame 2 (d2.pgm)
        scanner dirt #2

    Already scanned well
      Strip C, frame 2: keep c2-again.pgm

    Dirt on the scanner
      #1 in slot 1: a light speck of 3 x 3 pixels at x 251, y 41, on strips B, C, D
        first appeared in session 2027-01-05 (b1.pgm), not seen in session 2027-01-02 (a1.pgm)
        still there in session 2027-01-07 (d1.pgm), so clean it before you rescan
      #2 in slot 2: a dark vertical line at x 100, on strips C, D
        first appeared in session 2027-01-07 (c2.pgm), not seen in session 2027-01-05 (b2.pgm)
        not seen after session 2027-01-07 (d2.pgm)

    Damage on the negatives, which another scan won't mend
      Strip A, frames 1, 2, 3: a light scratch near y 200

    Not judged
      2 marks can't be traced to the scanner, and may be on the film or part of a picture.

A scan is *flawed* if it shows scanner dirt or is cut off. It's *checked* if another strip has a scan of the same size in the same slot, in any session. A scan that's [placed on the glass](#crops-that-differ) has to overlap the other's instead. A negative that has a flawed scan is under one of three headings:

| Heading | When | The scan that's named |
|-|-|-|
| Worth rescanning | All of its scans are flawed. | Its latest. |
| Check these by eye | It has scans with no flaw found, but none of those is checked, so dirt may still be in them. | The latest of those. |
| Already scanned well | It has a checked scan with no flaw found. | The latest such scan. |

Even in a checked scan, dirt that no other strip shows isn't found.

## Your own scans

Put them in a folder, as positives, in gray PGM files (plain or binary, up to 16 bits) or as text with a row of numbers from 0 to 255 on each line. Only scans of one size from one slot are compared for dirt, so scan each slot with the same resolution and crop every time, or else [say where each crop lay](#crops-that-differ). Beside them, write `scans.csv`:

    file,strip,frame,slot,session
    a1.pgm,A,1,1,2027-01-02
    b1.pgm,B,1,1,2027-01-05
    a1-again.pgm,A,1,2,2027-01-09

A strip and a frame name a negative, so a rescan has the same two. Sessions are all dates or all numbers. Within a session, list the scans in the order that you made them. List each scan once: a second path or link to its file is refused, and so is a copy that has marks, even at another depth.

The film border is guessed in each scan. The guess may be wrong if the picture is black or white all along an edge, or has a wide border on just one side. If `--counts` shows a wrong one, give the right one in an optional column, `border`:

    file,strip,frame,slot,session,border
    a1.pgm,A,1,1,2027-01-02,"30,0,0,0"
    a2.pgm,A,2,2,2027-01-02,12
    a3.pgm,A,3,3,2027-01-02,

A cell is one number of pixels, or LEFT,TOP,RIGHT,BOTTOM, which needs quotes where commas separate the columns. 0 means that there's no border. It outranks `--border`, and a scan with a blank cell has `--border` if that's given, or else the guess.

| Option | What it does |
|-|-|
| `--counts` | Also lists each scan's border, and its counts of pure black and pure white pixels. |
| `--border N`, or `LEFT,TOP,RIGHT,BOTTOM` | Gives the film border in pixels, in place of the guess, for all scans that have none in `scans.csv`. |
| `--clip-limit PERCENT` | A scan is flawed if more than this much of its picture is pure black, or more than this much is pure white, apart from thin lines such as scratches. The default is 1. |
| `--tolerance PIXELS` | How far a piece of dirt may move from where it was first seen. The default is 3. |
| `--save FILE` | Also [saves the negatives to rescan](#saving-the-list) in FILE, as CSV. |

Positions count from 0 at the scan's top left corner, unless they're said to be on the glass. The exit code is 0 after a report, whatever it says, 1 if the batch can't be read, 2 for a wrong option and 3 if output was lost or the list can't be saved.

## Saving the list

To tick off your rescans in a spreadsheet, run `tmp/rescan tmp/batch --save tmp/todo.csv`. It prints the same report, and the file holds:

    strip,frame,slot,file,reasons
    B,1,1,b1.pgm,dirt
    B,3,3,b3.pgm,highlights
    C,1,1,c1.pgm,dirt
    D,1,1,d1.pgm,dirt
    D,2,2,d2.pgm,dirt

There's a row for each negative under "Worth rescanning", in that order, for the scan that's named there. With nothing to rescan, there's only the first line. `reasons` has those of `dirt`, `shadows` and `highlights` that apply, in that order, with a space between. Names are spelled as in the report, except that a control character, such as a line break, is kept as it is. A cell is quoted only if it holds a comma, a quote or a line break, and its quotes are doubled. Every line ends in a line feed.

- FILE is relative to where you run the command, and may be beside the scans. No folder is created.
- **A file that's already there is replaced without asking,** along with any ticks that you saved in it. It's replaced all at once, so it's never left half written.
- The batch's `scans.csv` is never replaced, by any path or link. Nor is any file that would be read as a scan if it were listed, in whatever folder, or a file that can't be read to tell.
- If the list can't be saved, there's no report, the exit code is 3 and the message names FILE. If the batch can't be read, FILE stays as it was.

## Crops that differ

A scanner that crops each frame gives sizes a few pixels apart. To have those compared, say where each crop lay in three optional columns:

    file,strip,frame,slot,session,glass_x,glass_y,dpi
    a1.pgm,A,1,1,2027-01-02,100,200,2400
    b1.pgm,B,1,1,2027-01-05,102,201,2400
    c1.pgm,C,1,1,2027-01-07,,,

`glass_x` and `glass_y` give the scan's top left corner on the glass, in its own pixels, from 0 to 1000000. `dpi` runs from 1 to 100000. A scan is *placed* if either of its corner's cells is filled, and then all three have to be whole numbers in those ranges. An unplaced scan's `dpi` is ignored.

**Corners are taken on trust.** Nothing checks them against the pixels, so a wrong one can hide dirt, put it at the wrong date, or have a scan pass for checked.

- **Dirt.** Placed scans of one slot and dpi are compared by the glass, whatever their sizes. Unplaced scans are only compared with one another. Such dirt reads `at x 121, y 213 on the glass at 2400 dpi`, and "Worth rescanning" gives each mark in the scan's own pixels, as in `scanner dirt #1 (x 26), #2 (x 11, y 9)`.
- **Dates.** A placed scan *covers* a piece of dirt if it shows it, or if the piece's first mark is inside its picture (the crop less the border) with more than the tolerance to spare on every side. For a vertical line only left and right count, and for a horizontal one top and bottom. Other scans are passed over for "not seen in", "may be hidden" and "still there".
- **Checked.** A placed scan is checked if at least nine tenths of its picture lies inside the picture of one scan of another strip that it's compared with, from any session. The last line of "Not judged" names those that aren't.
- Scratches, borders and counts stay in each scan's own pixels.

## Limits

[LIMITS.md](LIMITS.md) has the known limits, and the rates that were measured on made-up film.

## What's proved

The proofs start from the rows that were read from `scans.csv`, and from the border and the marks that were found in each scan. They cover runs that finish. Two gaps apply to all of the rules on dirt:

- Finding marks is only tested. One that's plain to the eye can be missed, and a few specks in a row can pass for a line.
- Where the film has look-alike marks of its own, a mark that was found can be put down to chance, and left out of its piece of dirt.

Below, a scan *shows* dirt only if its mark was found and counted in that piece. So a scan that you're told to keep may still have dirt in it, and dirt may be older than its date. See [LIMITS.md](LIMITS.md).

- **What's blamed does recur.** Each piece of dirt is made of marks in one slot, on at least two different strips. So rescans of a negative, or of its strip, are never enough, however they're cropped. The scans are all placed at one dpi, or all unplaced and of one size. Each mark has the shade of the piece's first, is about its size, and is within the tolerance of it, on the glass if they're placed.
- **On clean film, a mark that recurs like that is always blamed,** in every scan where it was found. That holds if no other mark of its shape is within twice the tolerance, and every mark that looks like it in that slot recurs just as plainly. One stray look-alike is enough to make it a matter of odds. The proof supposes that no mark was found twice in one scan.
- **A scratch** is on one strip, and in at least two different frames. It's made of lines of one direction and shade, which line up with gaps of at most a fiftieth of the scan. Every scan of those frames has a line there. None of the scratch's own lines is blamed on the scanner, though the same line in another scan of the negative may be.
- **The counts of clipped pixels** are exact for what's inside the border, and take in nothing else. The border is the scan's own, or if it has none `--border`, or else the guess from its own pixels. A scan is examined with nothing but its own row, its pixels and `--border`. Passing its counts and marks on to the report unchanged is only tested.
- **No file is counted as two scans,** going by the device and number that the system gives each file. Taking those from the right file, and spotting copies, are only tested.
- **The scans are put in order of session.** That keeps every row that was read, and the listed order within a session.
- **A negative is listed for a rescan** if, and only if, each of its scans shows dirt or is clipped beyond the limit. In a scan with no line, every pure pixel counts toward the limit. How many are excused as a line's is only tested.
- **A negative's lines under "Worth rescanning"** name one of its scans, and give just the dirt that this scan shows, and its full counts where they're beyond the limit. That it's the latest scan is only tested.
- **A scan that you're told to keep** is the negative's latest that's checked and has no flaw found. One that you're told to check by eye is its latest with no flaw found, and none of those is checked.
- **A negative that has a flawed scan** is in exactly one of the three lists, and any other is in none.
- **A piece of dirt is dated** by a scan that shows it, and no scan from an earlier session does. That's the session and file on its "first appeared" line.
- **A scan that doesn't cover a piece of dirt** is never picked for "not seen in" or "may be hidden". The scan for "not seen in" is the last earlier one that does cover it. The dirt is "still there" just if no scan after its last sighting covers it. Printing those is only tested, and so is passing over such scans when luck is weighed.
- **The report** is made from the scans that were loaded from your folder and the options that you gave, and is the same with or without `--save`.
- **The saved list** has one row for each negative that's listed for a rescan, and no other, in the order of their lines in the report. A row has that scan's strip, frame, slot and file, and just the reasons that apply. A name is quoted if it has a comma, a quote or a line break, and is otherwise written as it is.
- **No file is saved** but the one that `--save` names, and that only with this list, after the whole batch has been loaded. It isn't saved if the system says that it's `scans.csv` or a listed scan. Nor is a file replaced until it has been read and found not to be a scan, though another program could put one there in the moment after. With `--save`, no report is printed until the list has been saved. Saving goes by way of a hidden file in the same folder, which a crash may leave behind.

The proofs stop at the report's separate lines. Joining them under their headings, and the numbers on its first line, are only tested.

## What's only tested

- Reading the list, with its borders and corners, and the scans, guessing the border, finding specks and lines, and telling which pure pixels are a line's. All but the reading are estimates, and have been tried only on made-up scans.
- Which recurrences are blamed when the film has look-alike marks of its own, or when marks are crowded, and which sightings are left out of a piece of dirt as chance. That's a matter of odds. On made-up film with 40 specks a frame, at most one batch in ten had a false piece of dirt, with 20 to 320 strips. LIMITS.md has the rates, for specks and for scratches.
- That an old mark on the film doesn't hide dirt that later lands near it. This is tried on generated batches with one or two old marks, and dirt on four scans or more that wobbles or is in rescans.
- That a lone mark after the dirt has gone takes none of its scans running out of it. This is tried on generated batches, placed and unplaced, with an old mark before the dirt, or with marks on the film that don't coincide.
- That a piece whose marks are all within the tolerance of one another is found whole or not at all. It may lack its earliest marks if the film has look-alikes that luck could have put there.
- That one scan's border changes no other's counts in the `--counts` table. This is tried on generated batches with any mix of borders, blank cells and `--border`.
- That rescans don't tip those odds. This is tried on generated batches in which the film shifts and the dirt moves.
- That moving every corner by the same amount changes only the positions on the glass, and that it makes no difference to a piece of dirt when the scans that don't cover it were made. Both are tried on generated batches of speckled film.
- That no scratch is missed, which is compared with a plain model, and that a scanner's line in a slot that held just one strip isn't called a scratch if another slot shows it on that strip in the same session, whether that goes by the glass or not.
- The rest of the report: its heading, order and percentages, where a mark is, its strips, the scans before, between and after its sightings as they're printed, the lines on scratches and on what's not judged, and the `--counts` table. The whole output is compared with a plain model's on generated batches of pictures, placed and unplaced.
- What's inside a quoted cell of the saved list, and the order of the reasons. Generated names are read back by a CSV reader, and the whole file is compared with that model's.
- That the saved file is never half written, which rests on the standard library's way of saving. It's tried with a simulated kill, power cut and disk error at each step, and with two runs at once. Links to the scans, listed or not, are tried on a real disk.

The limits in package.stet, which are enforced as it runs, let it read only the given folder and the file that `--save` names, and write only that file. NOTES.md has the rules for what counts as a mark or a border, and their limits.
