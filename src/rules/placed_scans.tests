// Scans that are placed on the glass: which are compared, and how the report gives their dirt.
import server/scenarios { CommandResult, run_command }
import ../dirt { blamed }
import ../drawing { area, column_line, cropped, examined, placed, row_line, speck }
import ../main { glass_header, with_list }
import ../photos { dark_column, dust_at, light_row, sized, small, small_pinhole }

test "placed scans of any size are compared by the glass, within the tolerance" {
  (x, y) = (each(145..156), each(245..256))
  (first, again, is_near) = each(
    (speck(150, 250), speck(x, y), 147 <= x <= 153 and 247 <= y <= 253),
    (row_line(250), row_line(y), 247 <= y <= 253),
    (column_line(150), column_line(x), 147 <= x <= 153),
  )
  scans = [
    cropped("A 1 left", area(100, 200, 600, 400), [first]),
    cropped("B 1 left", area(120, 170, 300, 500), [again]),
  ]
  expect scans[0].marks.size == 1 and blamed(scans).size == Int(is_near)
}

test "the same pixel of two crops isn't one spot of the glass" {
  (a, b) = (examined("A 1 left", [speck(50, 50)]), examined("B 1 left", [speck(50, 50)]))
  expect blamed([placed(a, 0, 0), each(placed(b, 4, 0), placed(b, 0, 4))]).is_empty()
}

test "recropped rescans, other slots, another dpi and unplaced scans are no evidence" {
  (marks, crop) = ([speck(50, 50), row_line(90)], area(7, 9, 590, 390))
  other = each(
    cropped("A 1 left", crop, marks),
    cropped("A 2 left", crop, marks),
    cropped("B 1 right", crop, marks),
    placed(examined("B 1 left", marks), 0, 0, dpi: 1200),
    examined("B 1 left", marks),
  )
  expect blamed([placed(examined("A 1 left", marks), 0, 0), other, other]).is_empty()
}

test "dirt in placed scans is given on the glass" with scenarios {
  rows = "a.txt,A,1,1,1,100,200,2400\nb.txt,B,1,1,2,108,204,2400\n"
  scans = [
    ("a.txt", small.photo(1, [dust_at(21, 13)])),
    ("b.txt", sized(39, 30).photo(2, [dust_at(13, 9)])),
  ]
  with_list(glass_header + rows, scans, () => {
    expect run_command("batch").stdout
      .contains("3 x 3 pixels at x 121, y 213 on the glass at 2400 dpi, on strips A, B\n")
  })
}

test "a placed scan to rescan gives each mark in its own pixels" with scenarios {
  rows = "a.txt,A,1,1,1,100,200,2400\nb.txt,B,1,1,2,102,202,2400\n"
  scans = [
    ("a.txt", small.photo(1, [dust_at(13, 11), light_row(22), dark_column(28)])),
    ("b.txt", small.photo(2, [dust_at(12, 9), light_row(20), dark_column(26)])),
  ]
  with_list(glass_header + rows, scans, () => {
    expect run_command("batch").stdout.contains("""
      Worth rescanning
        Strip A, frame 1 (a.txt)
          scanner dirt #1 (x 13, y 11), #2 (y 22), #3 (x 28)
        Strip B, frame 1 (b.txt)
          scanner dirt #1 (x 12, y 9), #2 (y 20), #3 (x 26)

      """)
  })
}

test "dirt is found across crops, and marks at one pixel of two crops aren't dirt" with scenarios {
  list = """
    file,strip,frame,slot,session,glass_x,glass_y,dpi
    a.txt,A,1,1,1,100,200,2400
    b.txt,B,1,1,2,102,201,2400
    c.txt,C,1,1,3,104,200,2400
    """
  scans = [
    ("a.txt", small.photo(1, [dust_at(21, 13), small_pinhole])),
    ("b.txt", sized(39, 30).photo(2, [dust_at(19, 12)])),
    ("c.txt", sized(38, 31).photo(3, [dust_at(20, 13), small_pinhole])),
  ]
  with_list(list, scans, () => {
    expect run_command("batch") == CommandResult {
      stdout: """
        Checked 3 scans of 3 negatives on 3 strips. Rescan 3.

        Worth rescanning
          Strip A, frame 1 (a.txt)
            scanner dirt #1 (x 21, y 13)
          Strip B, frame 1 (b.txt)
            scanner dirt #1 (x 19, y 12)
          Strip C, frame 1 (c.txt)
            scanner dirt #1 (x 20, y 13)

        Dirt on the scanner
          #1 in slot 1: a light speck of 3 x 3 pixels at x 121, y 213 on the glass at 2400 dpi, on strips A, B, C
            first appeared in session 1 (a.txt), the first scan that covers it
            still there in session 3 (c.txt), so clean it before you rescan

        Not judged
          2 marks can't be traced to the scanner, and may be on the film or part of a picture.

        """,
    }
  })
}

test "scans that don't cover the dirt are passed over in its dates" with scenarios {
  list = """
    file,strip,frame,slot,session,glass_x,glass_y,dpi,border
    a.txt,A,1,1,1,100,200,2400,
    b.txt,B,1,1,2,100,200,2400,
    c.txt,C,1,1,3,100,200,2400,
    d.txt,D,1,1,4,100,200,2400,
    e.txt,E,1,1,5,101,200,2400,
    f.txt,F,1,1,6,102,200,2400,
    g.txt,G,1,1,7,100,200,2400,"0,0,12,0"
    """
  scans = [
    ("a.txt", sized(37, 30).photo(1)),
    ("b.txt", sized(36, 30).photo(2)),
    ("c.txt", small.photo(3, [dust_at(31, 13)])),
    ("d.txt", sized(28, 30).photo(4)),
    ("e.txt", small.photo(5)),
    ("f.txt", small.photo(6, [dust_at(29, 13)])),
    ("g.txt", small.photo(7)),
  ]
  with_list(list, scans, () => {
    expect run_command("batch") == CommandResult {
      stdout: """
        Checked 7 scans of 7 negatives on 7 strips. Rescan 2.

        Worth rescanning
          Strip C, frame 1 (c.txt)
            scanner dirt #1 (x 31, y 13)
          Strip F, frame 1 (f.txt)
            scanner dirt #1 (x 29, y 13)

        Dirt on the scanner
          #1 in slot 1: a light speck of 3 x 3 pixels at x 131, y 213 on the glass at 2400 dpi, on strips C, F
            first appeared in session 3 (c.txt), not seen in session 1 (a.txt)
            may be hidden by the picture in e.txt
            still there in session 6 (f.txt), so clean it before you rescan

        """,
    }
  })
}

test "a rescan is checked if nine tenths of it lie in another strip's scan" with scenarios {
  list = """
    file,strip,frame,slot,session,glass_x,glass_y,dpi
    a.txt,A,1,1,1,100,200,2400
    b.txt,B,1,1,1,100,200,2400
    a2.txt,A,1,1,2,104,200,2400
    b2.txt,B,1,1,2,95,200,2400
    """
  scans = [
    ("a.txt", small.photo(1, [dust_at(21, 13)])),
    ("b.txt", small.photo(2, [dust_at(21, 13)])),
    ("a2.txt", small.photo(3)),
    ("b2.txt", small.photo(4)),
  ]
  with_list(list, scans, () => {
    expect run_command("batch") == CommandResult {
      stdout: """
        Checked 4 scans of 2 negatives on 2 strips. Nothing to rescan. Check 1 by eye.

        Check these by eye
          Strip B, frame 1: b2.txt couldn't be checked for dirt

        Already scanned well
          Strip A, frame 1: keep a2.txt

        Dirt on the scanner
          #1 in slot 1: a light speck of 3 x 3 pixels at x 121, y 213 on the glass at 2400 dpi, on strips A, B
            first appeared in session 1 (a.txt), the first scan that covers it
            not seen after session 1 (b.txt)

        Not judged
          No other strip's scan overlaps these enough to check them for dirt: b2.txt

        """,
    }
  })
}

test "placed scans that have nothing to be compared with are named" with scenarios {
  list = """
    file,strip,frame,slot,session,glass_x,glass_y,dpi
    a2.txt,A,1,1,2,2,1,2400
    a.txt,A,1,1,1,0,0,2400
    b.txt,B,1,1,1,0,0,1200
    c.txt,C,1,2,1,0,0,2400
    d.txt,D,1,1,1,,,high
    """
  scans = [
    ("a2.txt", sized(41, 30).photo(1, [dust_at(19, 12)])),
    ("a.txt", small.photo(2, [dust_at(21, 13)])),
    ("b.txt", small.photo(3, [dust_at(21, 13)])),
    ("c.txt", small.photo(4, [dust_at(21, 13)])),
    ("d.txt", small.photo(5, [dust_at(21, 13)])),
  ]
  with_list(list, scans, () => {
    expect run_command("batch") == CommandResult {
      stdout: """
        Checked 5 scans of 4 negatives on 4 strips. Nothing to rescan.

        Not judged
          5 marks can't be traced to the scanner, and may be on the film or part of a picture.
          Slot 1 has scans of 40 x 30 pixels from just one strip. Finding dirt there takes two.
          No other strip's scan overlaps these enough to check them for dirt: a.txt, b.txt, c.txt, a2.txt

        """,
    }
  })
}

test "placed and unplaced scans can share a slot, and are counted in their own pixels"
    with scenarios {
  list = """
    file,strip,frame,slot,session,glass_x,glass_y,dpi,border
    a.txt,A,1,1,1,,,,
    b.txt,B,1,1,2,,,2400,
    c.txt,C,1,1,3,1000000,1000000,100000,"2,2,2,2"
    d.txt,D,1,1,4,999998,1000000,100000,
    """
  scans = [
    ("a.txt", small.photo(1, [dust_at(21, 13)])),
    ("b.txt", small.photo(2, [dust_at(21, 13)])),
    ("c.txt", small.photo(3, [dust_at(21, 13)])),
    ("d.txt", sized(42, 30).photo(4, [dust_at(23, 13)])),
  ]
  with_list(list, scans, () => {
    expect run_command("batch --counts") == CommandResult {
      stdout: """
        Checked 4 scans of 4 negatives on 4 strips. Rescan 4.

        Worth rescanning
          Strip A, frame 1 (a.txt)
            scanner dirt #1
          Strip B, frame 1 (b.txt)
            scanner dirt #1
          Strip C, frame 1 (c.txt)
            scanner dirt #2 (x 21, y 13)
          Strip D, frame 1 (d.txt)
            scanner dirt #2 (x 23, y 13)

        Dirt on the scanner
          #1 in slot 1: a light speck of 3 x 3 pixels at x 21, y 13, on strips A, B
            first appeared in session 1 (a.txt), the slot's first scan of that size
            still there in session 2 (b.txt), so clean it before you rescan
          #2 in slot 1: a light speck of 3 x 3 pixels at x 1000021, y 1000013 on the glass at 100000 dpi, on strips C, D
            first appeared in session 3 (c.txt), the first scan that covers it
            still there in session 4 (d.txt), so clean it before you rescan

        Not judged
          No other strip's scan overlaps these enough to check them for dirt: d.txt

        File   Strip  Frame  Slot  Session  Border   Pixels  Black  White
        a.txt  A      1      1     1        0,0,0,0   1,200      0      0
        b.txt  B      1      1     2        0,0,0,0   1,200      0      0
        c.txt  C      1      1     3        2,2,2,2     936      0      0
        d.txt  D      1      1     4        0,0,0,0   1,260      0      0

        """,
    }
  })
}

test "the scanner's line is told from a scratch by the glass, in any slot" with scenarios {
  list = """
    file,strip,frame,slot,session,glass_x,glass_y,dpi
    a1.txt,A,1,1,1,100,200,2400
    a2.txt,A,2,2,1,106,300,2400
    a3.txt,A,3,3,1,106,400,2400
    b1.txt,B,1,1,2,102,200,2400
    b2.txt,B,2,4,2,100,500,2400
    c1.txt,C,1,1,3,101,201,2400
    """
  scans = [
    ("a1.txt", small.photo(1, [dark_column(28)])),
    ("a2.txt", small.photo(2, [dark_column(22)])),
    ("a3.txt", small.photo(3, [dark_column(22)])),
    ("b1.txt", small.photo(4, [dust_at(11, 9), light_row(20), dark_column(26)])),
    ("b2.txt", small.photo(5, [light_row(20)])),
    ("c1.txt", small.photo(6, [dust_at(12, 8), dark_column(27)])),
  ]
  with_list(list, scans, () => {
    expect run_command("batch") == CommandResult {
      stdout: """
        Checked 6 scans of 6 negatives on 3 strips. Rescan 3.

        Worth rescanning
          Strip A, frame 1 (a1.txt)
            scanner dirt #1 (x 28)
          Strip B, frame 1 (b1.txt)
            scanner dirt #1 (x 26), #2 (x 11, y 9)
          Strip C, frame 1 (c1.txt)
            scanner dirt #1 (x 27), #2 (x 12, y 8)

        Dirt on the scanner
          #1 in slot 1: a dark vertical line at x 128 on the glass at 2400 dpi, on strips A, B, C
            first appeared in session 1 (a1.txt), the first scan that covers it
            still there in session 3 (c1.txt), so clean it before you rescan
          #2 in slot 1: a light speck of 3 x 3 pixels at x 113, y 209 on the glass at 2400 dpi, on strips B, C
            first appeared in session 2 (b1.txt), not seen in session 1 (a1.txt)
            still there in session 3 (c1.txt), so clean it before you rescan

        Damage on the negatives, which another scan won't mend
          Strip B, frames 1, 2: a light scratch near y 20

        Not judged
          2 marks can't be traced to the scanner, and may be on the film or part of a picture.
          No other strip's scan overlaps these enough to check them for dirt: a2.txt, a3.txt, b2.txt

        """,
    }
  })
}
