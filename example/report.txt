Checked 12 scans of 10 negatives on 4 strips. Rescan 5.

Worth rescanning
  Strip B, frame 1 (b1.pgm)
    scanner dirt #1
  Strip B, frame 3 (b3.pgm)
    highlights cut off: 12,214 of 75,936 pixels (16.08%)
  Strip C, frame 1 (c1.pgm)
    scanner dirt #1
  Strip D, frame 1 (d1.pgm)
    scanner dirt #1
  Strip D, frame 2 (d2.pgm)
    scanner dirt #2

Already scanned well
  Strip C, frame 2: keep c2-again.pgm

Dirt on the scanner
  #1 in slot 1: a light speck of 3 x 3 pixels at x 251, y 41, on strips B, C, D
    first appeared in session 2027-01-05 (b1.pgm), not seen in session 2027-01-02 (a1.pgm)
    still there in session 2027-01-07 (d1.pgm), so clean it before you rescan
  #2 in slot 2: a dark vertical line at x 100, on strips C, D
    first appeared in session 2027-01-07 (c2.pgm), not seen in session 2027-01-05 (b2.pgm)
    not seen after session 2027-01-07 (d2.pgm)

Damage on the negatives, which another scan won't mend
  Strip A, frames 1, 2, 3: a light scratch near y 200

Not judged
  2 marks can't be traced to the scanner, and may be on the film or part of a picture.
