# Notes

## Open questions about the spec
- **What names a negative?** The spec gives a scan's strip, slot and session, but a strip can go back into other slots, so those can't say that two scans are of one negative. The list of scans also has to give a frame.
- **What is "the same scanner position"?** It's taken as the same pixel, within a tolerance, in scans of the same size from the same slot. Nothing says how the slots lie on the glass, so different slots are never compared.
- **A scratch along a whole roll,** such as a camera makes, is at the same position on several strips. By the spec's rule it's blamed on the scanner. If it's still there after cleaning, it's on the film.
- **A line from the scanner that only one strip has met** follows that strip, so it's called a scratch until another strip shows it, or a rescan lacks it.
- **Where does the border end** when a shadow that's cut off runs along the whole of a black border? The pixels can't say. The program makes a guess and shows it, and the user can give the border instead.

## Rules that must always hold
1. A mark is blamed on the scanner only if it's at the same position on different strips of film.
2. Two scans of one negative never count as two pieces of evidence, for dirt or for a scratch.
3. The counts of clipped pixels are exact, and the film border is never in them.
4. I'm told to rescan a negative only if another scan could improve it: never for damage on the film, and never if I already have a good scan of it.
5. A negative whose every scan has scanner dirt or clipping is never left off the list.
6. A piece of dirt is dated by the earliest session that shows it, however my list is sorted.
7. My scans are never changed.
