# Notes

## Rules that must always hold
1. **Blame.** A mark is blamed on the scanner only if it's at the same position on different strips of film. For placed scans that's one spot of the glass, so recropped rescans of one strip are never enough.
2. **Evidence.** Two scans of one negative never count as two pieces of evidence, for dirt or for a scratch, and one file is never counted as two scans.
3. **Counts.** A scan's counts of clipped pixels are exact, and its film border is never in them. That's the border that I gave it, or else the one that was guessed. One scan's border changes no other's counts.
4. **The list.** I'm told to rescan a negative only if another scan could improve it: never for damage on the film, and never if I already have a scan of it with no flaw found. A negative that has scanner dirt or clipping found in every scan is never left off. Marks that meet by luck can still pass for dirt, at the rates in LIMITS.md. That's accepted, since longer odds would miss more real dirt.
5. **Headings.** A negative that has a flawed scan is under exactly one of the three headings on negatives. I'm never told to keep a scan that couldn't be compared with another strip's.
6. **Dates.** A piece of dirt is dated by the earliest session that shows it, however my list is sorted. A placed scan that doesn't cover it is never taken as a sign that it had gone, or hadn't come.
7. **Corners.** Moving every corner by the same amount changes only the printed glass positions.
8. **My files.** No scan is ever changed or replaced, listed or not, and nor is the batch's scans.csv, even if `--save` names one of them. Without `--save`, no file is written.
9. **The saved list** has exactly the negatives under "Worth rescanning", each once, and is never left half written. Saving it doesn't change the report.
10. **Old marks.** An old film mark where dirt later lands never hides that dirt in a scan. The rule on lone marks comes first if the dirt shows there as a lone mark, and there are three exceptions:
    - A mark on the very strip before is taken for dirt that creeps, unless the dirt is steadier without it. So of lines at y 100, 103 and 106 on three strips running, the third isn't listed.
    - Dirt that lies exactly on a negative's own mark is taken for the film's, if that rescan is the first or the last scan to have it.
    - A scratch within 6 pixels of the scanner's line, in the same scan, can keep the line from being found there.
11. **Lone marks.** Once dirt has shown in scans running, and a scan that covers it lacks it, a lone mark never gets one of those scans left off or makes the dirt's date later, even if the dirt's first mark could be an old one.
    - *Scans running* are those of two negatives or more, with no scan between that covers the dirt and lacks it. Two frames of one strip do count.
    - A later mark is *lone* unless it's in scans running on two strips, so a scratch through several frames of one strip is lone.
    - A lone mark is blamed with the dirt only if it's within the tolerance of the dirt's first mark. If that's so of two pieces, the older may get it.
    - It's enough that dirt on two strips running is convincing without the lone marks at its end. Those, and later marks on a single strip within twice the tolerance, aren't counted among the film's own when that dirt is weighed.
    - There are two exceptions. A lone mark is still evidence of how marked the film is, so it can tip the odds against dirt that was only just convincing. And it can change how marks are shared out at a spot that old marks or a second piece crowd.

## Other rules
Levels are on a scale of 0 to 255, whatever the scan's depth. README.md says when a scan is *placed*, and when it *covers* a mark.

### Reading a batch
- Names of strips, frames and slots ignore case, spaces around them and a number's leading zeros.
- Spaces around a cell of scans.csv are ignored, inside its quotes or outside them. Every row needs all of its cells, even a blank border.
- `glass_x`, `glass_y` and `dpi` are plain digits, with no sign or point. For a placed scan, a column that's missing is as bad as a blank cell.
- A `border` cell has no spaces inside, and needs quotes only where commas separate the columns. One that's malformed is refused by its line's number, and one that leaves no picture by its scan's file.
- If any scan can't be read, or is outside the folder, there's no report.
- Two files are copies if their pixels are the same once they're rounded to the nearest level. That includes made-up scans with no grain. Copies are accepted only if neither has a mark.

### Borders and clipping
- A scan's border holds for finding marks as well as for the counts. A scan's size includes its border.
- A guessed border is a band within a fifth of black or white, at most a third of the way across, that ends in a straight edge. It needs a band opposite, unless it starts at the scan's edge and takes at most a sixteenth. Once one is found, bands of its tone on other sides are border too.
- A border goes on past sprocket holes or lettering, if it shows on both sides of them and ends within a fifth of the way across.
- The picture is a rectangle, which is drawn in to clear a skewed edge or round corners. A thin wedge on just one side is left in it, since it may be a shadow.
- A clipped pixel is exactly 0, or exactly the file's white value. Dirt that's pure white counts too. A line's pixels are in the counts, but not held against the limit, even if the line is part of the picture.
- All clipping above the limit is put down to the settings, since a scan can't show whether the negative holds more detail there.

### Marks
- A speck is at least 20 levels lighter or darker than what's around it, and stands well clear of the grain or detail there. It's narrower than a fortieth of the picture, or than 11 pixels if that's more, so a wide smudge isn't found.
- A speck that touches the picture's edge, or lies along a line of its own shade, isn't counted.
- A line stands out by at least 3 levels along two fifths of the picture, and slopes by at most 1 in 50. It's at most 4 pixels thick, or a 300th of the picture if that's more. One within that thickness and 2 more pixels of the picture's edge isn't found, and two of one shade hide each other if they're from that thickness to 2 more pixels apart.
- Dirt that can't be seen in a scan doesn't count against that scan.
- A speck that doesn't recur on another strip is never a reason to rescan, though it may be loose dust on the film.

### Dirt
These are in the order that the program applies them. A *run* is some marks that may be one piece of dirt.
- **One piece.** Marks are one piece of dirt only if they have the same shade, and about the same size. Size and place are compared with the piece's first mark, so dirt that creeps past the tolerance starts a new piece, and seems to have gone until two strips show it there. Of two marks in a scan that could be one piece, the nearer is.
- **Plain dirt.** Nothing is put down to luck if every mark like it in the slot is on two strips, with no other of its shape within twice the tolerance. Otherwise any mark can be the first of a run, and the rules below decide.

#### Following a run
- **Long gaps.** A run is split where four or more strips in a row lack it, if luck would bridge that gap one time in twenty. Each part is then weighed, and dated, by itself, and measured from its own first mark.
- **Loose marks.** It's also split at two marks running that are so far off that their strips would have one as near to half of all spots.

#### Weighing a run
- **Luck.** A run isn't blamed on the scanner if the film's own marks on its strips would make one like it by luck in one batch of twenty, or of forty if it's on three strips, of eighty on four, and so on. So heavily speckled or scratched film can need three strips or more. Each run is weighed by itself.
- **The film's own marks** are the ones on a single strip, the ones that recur in under a quarter of the slot's first scans from their first sighting to their last, and the ones whose own recurrence is put down to luck. They count only if they're in over half as many of the strip's frames as the run is. A strip with none is given the share of the slot's strips that have any.
- **The core.** It's enough if the marks nearest to a run's first are convincing. The looser ones within the tolerance are then counted too, so a strip's own mark can be blamed along with the dirt.
- **Rounds.** The odds are first weighed on each negative's first scan in the slot, so a rescan can't take back what those show. Second scans are only added for a mark that it takes one of them to show, and so on. They aren't added if the first had a mark near that spot during the run, or shortly before it.
- **Crops.** A placed scan that doesn't cover a run doesn't count as lacking it: not in the odds, not in that quarter, and not in a gap.
- **Edges.** A sighting in a placed scan that has no more than the tolerance to spare is weighed as the pick of all the strips whose pictures reach that spot, whenever they were scanned. So on speckled film, dirt at the very edge takes more strips to be found. If it's in under a quarter of the first scans that reach it, it counts among the film's own marks when other runs are weighed.

#### Where a run starts
- **False starts.** A mark on one of a run's first three strips is left out if the rest reach more scans without it, and a scan after it lacks the mark.
- **Creeping.** With no such gap, the mark stays if the scans that the rest would gain come after the run, and start a piece of their own. Otherwise the rest must be longer or steadier, and be on four scans, or on as many as before if the film has had look-alikes by then.
- **Early marks.** A mark from before a run's scans running is also left out if the run then keeps those scans and reaches another, even by a lone mark. The piece is then dated by its scans running.
- **Leftovers.** A mark that was left out can still start a piece of its own, with the marks that no other piece has.

#### Rescans
- A mark that's blamed in one scan of a negative is blamed in its later scans too, after any gap.

### Scratches
- A scratch can move across the film by a fiftieth of the scan from frame to frame. It counts in a negative only if every scan of that negative shows it.
- A scratch along a whole roll, such as a camera makes, is at one position on several strips, so it's blamed on the scanner. If it's still there after cleaning, it's on the film.
- A line from the scanner that only one strip has met is called a scratch, until another strip shows it or a rescan lacks it.
- A line isn't called a scratch where its strip shows a scanner's line in that session, in any slot. That goes by the glass if both scans are placed at one dpi, and else by their own pixels.

### The saved list
- Names are spelled as in the report, except that a control character, such as a line break, is kept as it is. A cell is quoted only if it holds a comma, a quote or a line break, and its quotes are doubled.
- It's UTF-8, with no byte-order mark, and every line ends in a line feed. Nothing is added to a name that a spreadsheet would take for a formula, a number or a date.
- If `--save` names a symbolic link, the file that it leads to is replaced. A pipe or a device isn't read to see if it's a scan.
- For `--save`, even a file of one number is a scan, and a PGM file that's cut short isn't, since that's how they'd be read if they were listed.
- The list stays saved if the report is then lost. If the batch can't be read, the file stays as it was.
- Saving goes by way of a hidden file in the same folder, which a crash may leave behind. If it fails, the message names the file.
