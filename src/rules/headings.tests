// Which heading a negative is under, and which of its scans is named.
import server/scenarios { CommandResult, run_command }
import ../main { with_batch }
import ../photos { framed, glare, sized, small, small_dust, small_glare }

test "a rescan with a wider crop isn't called good, since the dirt may be in it" with scenarios {
  scans = [
    ("a.txt", small.photo(1, [small_dust])),
    ("b.txt", small.photo(2, [small_dust])),
    ("a2.txt", sized(41, 30).photo(3, [small_dust])),
  ]
  with_batch("a.txt,A,1,1,1\nb.txt,B,1,1,1\na2.txt,A,1,1,2\n", scans, () => {
    expect run_command("batch") == CommandResult {
      stdout: """
        Checked 3 scans of 2 negatives on 2 strips. Rescan 1. Check 1 by eye.

        Worth rescanning
          Strip B, frame 1 (b.txt)
            scanner dirt #1

        Check these by eye
          Strip A, frame 1: a2.txt couldn't be checked for dirt

        Dirt on the scanner
          #1 in slot 1: a light speck of 3 x 3 pixels at x 21, y 13, on strips A, B
            first appeared in session 1 (a.txt), the slot's first scan of that size
            still there in session 1 (b.txt), so clean it before you rescan

        Not judged
          1 mark can't be traced to the scanner, and may be on the film or part of a picture.
          Slot 1 has scans of 41 x 30 pixels from just one strip. Finding dirt there takes two.

        """,
    }
  })
}

test "a scan is checked by a strip that's scanned in a later session" with scenarios {
  scans = [
    ("a.txt", small.photo(1, [small_glare])),
    ("a2.txt", sized(41, 30).photo(2)),
    ("b.txt", sized(41, 30).photo(3)),
  ]
  with_batch("a.txt,A,1,1,1\na2.txt,A,1,1,2\nb.txt,B,1,1,3\n", scans, () => {
    expect run_command("batch") == CommandResult {
      stdout: """
        Checked 3 scans of 2 negatives on 2 strips. Nothing to rescan.

        Already scanned well
          Strip A, frame 1: keep a2.txt

        Not judged
          Slot 1 has scans of 40 x 30 pixels from just one strip. Finding dirt there takes two.

        """,
    }
  })
}

test "the scans to check by eye are the latest with no flaw, in film order" with scenarios {
  rows = "a10.txt,A,10,1,1\na2.txt,A,2,1,1\na10-again.txt,A,10,1,2\na2-again.txt,A,2,1,2\n"
    + "a10-third.txt,A,10,1,3\na3.txt,A,3,1,3\n"
  scans = [
    ("a10.txt", small.photo(1, [small_glare])),
    ("a2.txt", small.photo(2)),
    ("a10-again.txt", small.photo(3)),
    ("a2-again.txt", small.photo(4, [small_glare])),
    ("a10-third.txt", small.photo(5)),
    ("a3.txt", small.photo(6)),
  ]
  with_batch(rows, scans, () => {
    expect run_command("batch") == CommandResult {
      stdout: """
        Checked 6 scans of 3 negatives on 1 strip. Nothing to rescan. Check 2 by eye.

        Check these by eye
          Strip A, frame 2: a2.txt couldn't be checked for dirt
          Strip A, frame 10: a10-third.txt couldn't be checked for dirt

        Not judged
          Slot 1 has scans of 40 x 30 pixels from just one strip. Finding dirt there takes two.

        """,
    }
  })
}

test "a checked scan is kept, even if an unchecked one came after it" with scenarios {
  rows = "a.txt,A,1,1,1\nb.txt,B,1,1,1\nc.txt,C,1,1,1\n"
    + "a2.txt,A,1,1,2\na3.txt,A,1,2,3\nb2.txt,B,1,3,3\n"
  scans = [
    ("a.txt", small.photo(1, [small_glare])),
    ("b.txt", small.photo(2, [small_glare])),
    ("c.txt", small.photo(3, [small_glare])),
    ("a2.txt", small.photo(4)),
    ("a3.txt", small.photo(5)),
    ("b2.txt", small.photo(6)),
  ]
  with_batch(rows, scans, () => {
    expect run_command("batch") == CommandResult {
      stdout: """
        Checked 6 scans of 3 negatives on 3 strips. Rescan 1. Check 1 by eye.

        Worth rescanning
          Strip C, frame 1 (c.txt)
            highlights cut off: 168 of 1,200 pixels (14.00%)

        Check these by eye
          Strip B, frame 1: b2.txt couldn't be checked for dirt

        Already scanned well
          Strip A, frame 1: keep a2.txt

        Not judged
          Slot 2 has scans of 40 x 30 pixels from just one strip. Finding dirt there takes two.
          Slot 3 has scans of 40 x 30 pixels from just one strip. Finding dirt there takes two.

        """,
    }
  })
}

test "frames are listed by their numbers, however they're padded" with scenarios {
  scans = ["a", "b", "c"].map(name => (name, framed.photo(1, [glare])))
  with_batch("a,A,10,1,1\nb,A,2,1,1\nc,A,001,1,1", scans, () => {
    expect run_command("batch").stdout.lines().filter(line => line.starts_with("  Strip"))
      == ["  Strip A, frame 001 (c)", "  Strip A, frame 2 (b)", "  Strip A, frame 10 (a)"]
  })
}
