# Notes

## Open questions about the spec
- Does rule 19 reach to the odds? A lone mark near the dirt never counts against it directly. But a mark anywhere is evidence of how marked the film is, so it can get other recurrences put down to luck, and with them dirt that was only just convincing. That's left as it is, since the bounds on scratched film rest on that evidence.
- Does rule 19 reach to a spot where old marks or a second piece crowd the dirt? A lone mark can still change how those are shared out, and so move a scan to another piece, or out of both. README.md says how often.
- Are two frames of one strip "scans running"? They're taken to be. So an old scratch through several frames, if it's blamed with later dirt, stays in the piece though the dirt then has a lone last sighting that's too far from it.

## Rules that must always hold
1. A mark is blamed on the scanner only if it's at the same position on different strips of film.
2. Two scans of one negative never count as two pieces of evidence, for dirt or for a scratch.
3. The counts of clipped pixels are exact, and the film border is never in them. Where I give no border, that's the one that was guessed.
4. I'm told to rescan a negative only if another scan could improve it: never for damage on the film, and never if I already have a scan of it with no flaw found.
5. A negative that has scanner dirt or clipping found in every scan is never left off the list.
6. A piece of dirt is dated by the earliest session that shows it, however my list is sorted.
7. No scan is ever changed or replaced, listed or not, and nor is the batch's scans.csv, even if `--save` names one of them.
8. I'm never told to keep a scan that couldn't be compared with another strip's.
9. A negative that has a flawed scan is under exactly one of the three headings on negatives.
10. A scan's counts are exact for the border that I gave it, and that border changes no other scan's counts.
11. Placed marks are blamed on the scanner only if they recur at one spot of the glass on different strips. Recropped rescans of one strip are never enough.
12. A placed scan that doesn't cover a piece of dirt is never taken as a sign that it had gone, or hadn't come.
13. Moving every corner by the same amount changes only the printed glass positions. If no scan is placed, the columns `glass_x`, `glass_y` and `dpi` change nothing.
14. The saved list has exactly the negatives under "Worth rescanning", each once.
15. The file that `--save` names is never left half written.
16. The report is the same with `--save` as without, and without it no file is written.
17. One file is never counted as two scans.
18. An old film mark where dirt later lands never hides that dirt in a scan. Rule 19 comes first if the dirt shows there as a lone mark, and there are three exceptions:
    - A mark on the very strip before is taken for dirt that creeps, unless the dirt is steadier without it. So of lines at y 100, 103 and 106 on three strips running, the third isn't listed.
    - Dirt that lies exactly on a negative's own mark is taken for the film's, if that rescan is the first or the last scan to have it.
    - A scratch within 6 pixels of the scanner's line, in the same scan, can keep the line from being found there.
19. A lone film mark that comes after the dirt has gone never gets one of its unbroken run of scans left off, or makes its date later.

## Other rules
Levels are on a scale of 0 to 255, whatever the scan's depth.
- A negative is named by its strip and frame, since a strip can go back into other slots.
- The same scanner position is the same pixel, within the tolerance, in unplaced scans of one size from one slot. In placed scans of one dpi from one slot, it's the same pixel of the glass. Different slots are never compared, and nor is a placed scan with an unplaced one.
- `glass_x`, `glass_y` and `dpi` are plain digits, with no sign or point. For a placed scan, a column that's missing is as bad as a blank cell.
- Names of strips, frames and slots ignore case, spaces around them and a number's leading zeros.
- Spaces around a cell of scans.csv are ignored, inside its quotes or outside them. Every row needs all of its cells, even a blank border.
- If any scan can't be read, or is outside the folder, there's no report.
- A file that's listed twice, by any path or link, is refused. So are two files whose pixels are the same once they're rounded to the nearest level, unless neither has a mark. That includes made-up scans with no grain.
- A clipped pixel is exactly 0, or exactly the file's white value. Dirt that's pure white counts too. A line's pixels are in the counts, but not held against the limit, even if the line is part of the picture.
- All clipping above the limit is put down to the settings, since a scan can't show whether the negative holds more detail there.
- A scan's border is its `border` cell in scans.csv, or if that's blank `--border`, or else a guess. It holds for finding marks as well as for the counts. It doesn't change the scan's size, or which scans it's compared with.
- A `border` cell has the forms of `--border`, so it has no spaces inside. Any other is refused by its line's number, and one that leaves no picture by its scan's file.
- A guessed border is a band within a fifth of black or white, at most a third of the way across, that ends in a straight edge. It needs a band opposite, unless it starts at the scan's edge and takes at most a sixteenth. Once one is found, bands of its tone on other sides are border too.
- A border goes on past sprocket holes or lettering, if it shows on both sides of them and ends within a fifth of the way across.
- The picture is a rectangle, which is drawn in to clear a skewed edge or round corners. A thin wedge on just one side is left in it, since it may be a shadow.
- The guess can be wrong. A dark backdrop, or a flat white sky with snow opposite, is taken for border, so its clipping is missed. These borders are taken for picture, and counted: a wide one on just one side, one that shows inside the holder on two adjoining sides, one behind a holder of its own tone and a gap, and one that slopes by over 1 in 30 (or 1 in 50, on a tiny blurred scan).
- A speck is at least 20 levels lighter or darker than what's around it, and stands well clear of the grain or detail there. It's narrower than a fortieth of the picture, or than 11 pixels if that's more, so a wide smudge isn't found.
- A speck that touches the picture's edge, or lies along a line of its own shade, isn't counted.
- A line stands out by at least 3 levels along two fifths of the picture, and slopes by at most 1 in 50. It's at most 4 pixels thick, or a 300th of the picture if that's more. One within that thickness and 2 more pixels of the picture's edge isn't found, and two of one shade hide each other if they're from that thickness to 2 more pixels apart.
- Marks are one piece of dirt only if they have the same shade, and about the same size. Size and place are compared with the piece's first mark, so dirt that creeps past the tolerance starts a new piece, and seems to have gone until two strips show it there. Of two marks in a scan that could be one piece, the nearer is.
- A recurrence isn't blamed on the scanner if its strips' other marks would make one like it by luck in one batch of twenty, or of forty if it's on three strips, of eighty on four, and so on. So heavily speckled or scratched film can need three strips or more. Those other marks are the ones on a single strip, the ones that recur in under a quarter of the slot's first scans from their first sighting to their last, and the ones whose own recurrence is put down to luck. They count only if they're in over half as many of the strip's frames as the recurrence is. A strip with none is given the share of the slot's strips that have any.
- A placed scan that doesn't cover a recurrence doesn't count as lacking it: not in those odds, not in that quarter, and not in a gap. It only counts as the next rule says.
- A sighting in a placed scan that has no more than the tolerance to spare is weighed as the pick of all the strips whose pictures reach that spot, whenever they were scanned. So on speckled film, dirt at the very edge takes more strips to be found. If it's in under a quarter of the first scans that reach it, it counts among the film's own marks when other recurrences are weighed.
- Each recurrence is weighed by itself, so a speckled or scratched batch can still have a false piece of dirt. That's an accepted limit on rule 4, at the rate that README.md gives, since longer odds would miss more real dirt.
- A recurrence is split where four or more strips in a row lack it, if luck would bridge that gap one time in twenty. Each part is then weighed, and dated, by itself, and measured from its own first mark. It's also split at two marks running that are so far off that their strips would have one as near to half of all spots.
- Any mark can be the first of a piece of dirt. It's enough if the marks nearest to it are convincing, and the looser ones within the tolerance are then counted too, so a strip's own mark can be blamed along with the dirt.
- A mark on one of a piece's first three strips is left out if the rest reach more scans without it, and a scan after it lacks the mark. With no such gap, the rest must also be longer or steadier, and be on four scans, or on as many as before if the film has had look-alikes by then.
- Once a piece has shown in scans running, and a scan that covers it lacks it, a lone mark never takes one of those scans out of the piece, even if the first could be an old mark. It's blamed with the piece only if it's within the tolerance of the piece's first. If that's so of two pieces, the older may get it. A mark from before a gap isn't one of those scans, so it's still left out if the piece then reaches the lone mark, and the piece is dated by its scans running.
- Scans running are those of two negatives or more, with no scan between that covers the piece and lacks it. A later mark is lone unless it's in scans running on two strips, so a scratch through several frames of one strip is lone.
- If a recurrence is on two strips running, it's enough that it's convincing without the lone marks at its end. Those, and later marks on a single strip within twice the tolerance, aren't counted among its strips' other marks, or in the slot's share.
- A mark that's blamed in one scan of a negative is blamed in its later scans too, after any gap.
- The odds on a recurrence are first weighed on each negative's first scan in the slot, so a rescan can't take back what those show. Second scans are only added for a mark that it takes one of them to show, and so on. They aren't added if the first had a mark near that spot during the recurrence, or shortly before it. Nothing is put down to luck if every mark like it in the slot is on two strips, with no other of its shape within twice the tolerance.
- A scratch can move across the film by a fiftieth of the scan from frame to frame. It counts in a negative only if every scan of that negative shows it.
- A scratch along a whole roll, such as a camera makes, is at one position on several strips, so it's blamed on the scanner. If it's still there after cleaning, it's on the film.
- A line from the scanner that only one strip has met is called a scratch, until another strip shows it or a rescan lacks it.
- A line isn't called a scratch where its strip shows a scanner's line in that session, in any slot. That goes by the glass if both scans are placed at one dpi, and else by their own pixels. Scratches, borders and counts are otherwise always in a scan's own pixels.
- Dirt that can't be seen in a scan doesn't count against that scan.
- A speck that doesn't recur on another strip is never a reason to rescan, though it may be loose dust on the film.
- The saved list is UTF-8, with no byte-order mark. Nothing is added to a name that a spreadsheet would take for a formula, a number or a date.
- If `--save` names a symbolic link, the file that it leads to is replaced. A pipe or a device isn't read to see if it's a scan.
- For `--save`, even a file of one number is a scan, and a PGM file that's cut short isn't, since that's how they'd be read if they were listed.
- The list is saved before the report is printed, so it stays saved if the report is then lost.
