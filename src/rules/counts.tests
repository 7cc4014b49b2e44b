// Counts of clipped pixels, and the borders that they leave out.
import server/scenarios { CommandResult, run_command, write_file }
import ../drawing { area, paint }
import ../grid { Grid }
import ../main { border_header, refusal, with_batch, with_list }
import ../model
import ../photos { Part, black_around, dust, framed, small, small_glare }

test "each scan's clipped pixels are counted inside its border" with scenarios {
  var harsh = framed.photo(1)
  paint(edit harsh, area(10, 10, 40, 30), 0)
  paint(edit harsh, area(60, 30, 25, 20), 255)
  with_batch("b,A,2,2,2\na,A,1,1,1", [("a", harsh), ("b", framed.photo(2))], () => {
    expect run_command("batch --counts").stdout.ends_with("""
      File  Strip  Frame  Slot  Session  Border       Pixels  Black  White
      a     A      1      1     1        10,10,10,10   6,000  1,200    500
      b     A      2      2     2        10,10,10,10   6,000      0      0

      """)
    expect run_command("batch --counts --border 9,10,10,20").stdout.ends_with("""
      a     A      1      1     1        9,10,10,20   5,050  1,250    500
      b     A      2      2     2        9,10,10,20   5,050     50      0

      """)
  })
}

test "a scan's own border puts a wrong guess right" with scenarios {
  rows = "a.txt,A,1,1,1,\"6,0,0,0\"\nb.txt,B,1,1,1,2\nc.txt,C,1,1,1,\n"
  scans = [
    ("a.txt", black_around(area(6, 0, 34, 30)).photo(1)),
    ("b.txt", black_around(area(2, 2, 36, 18)).photo(2)),
    ("c.txt", black_around(area(3, 3, 34, 24)).photo(3)),
  ]
  with_list(border_header + rows, scans, () => {
    expect run_command("batch --counts") == CommandResult {
      stdout: """
        Checked 3 scans of 3 negatives on 3 strips. Rescan 1.

        Worth rescanning
          Strip B, frame 1 (b.txt)
            shadows cut off: 288 of 936 pixels (30.77%)

        File   Strip  Frame  Slot  Session  Border   Pixels  Black  White
        a.txt  A      1      1     1        6,0,0,0   1,020      0      0
        b.txt  B      1      1     1        2,2,2,2     936    288      0
        c.txt  C      1      1     1        3,3,3,3     816      0      0

        """,
    }
  })
}

test "a scan's own border outranks --border, unless it's blank" with scenarios {
  list = "file;strip;frame;slot;session;border\n"
    + "a.txt;A;1;1;2;0\nb.txt;B;1;1;1; \nc.txt;C;1;1;1; 6,0,0,0 \n"
  scans = [
    ("a.txt", black_around(area(2, 2, 36, 26)).photo(1)),
    ("b.txt", black_around(area(2, 2, 36, 26)).photo(2)),
    ("c.txt", black_around(area(6, 0, 34, 30)).photo(3)),
  ]
  with_list(list, scans, () => {
    expect run_command("batch --border 4 --counts") == CommandResult {
      stdout: """
        Checked 3 scans of 3 negatives on 3 strips. Rescan 1.

        Worth rescanning
          Strip A, frame 1 (a.txt)
            shadows cut off: 264 of 1,200 pixels (22.00%)

        File   Strip  Frame  Slot  Session  Border   Pixels  Black  White
        b.txt  B      1      1     1        4,4,4,4     704      0      0
        c.txt  C      1      1     1        6,0,0,0   1,020      0      0
        a.txt  A      1      1     2        0,0,0,0   1,200    264      0

        """,
    }
  })
}

test "a border that's wrong, or leaves no picture, gives no report" with scenarios {
  scans = ["a.txt", "b.txt", "narrow.txt"].map(name => (name, small.photo(1)))
  with_list(border_header + "a.txt,A,1,1,1,2\nb.txt,B,1,1,1,\"2,2\"\n", scans, () => {
    expect run_command("batch")
      == refusal("scans.csv: line 3: a border is a number of pixels, or LEFT,TOP,RIGHT,BOTTOM")

    write_file("batch/scans.csv", border_header + "a.txt,A,1,1,1,14\nnarrow.txt,B,1,1,1,15\n")
    expect run_command(each("batch", "batch --border 2", "batch --border 15"))
      == refusal("narrow.txt: its border in scans.csv leaves no picture")

    write_file("batch/scans.csv", border_header + "a.txt,A,1,1,1,14\nb.txt,B,1,1,1,\n")
    expect run_command("batch --border 15") == refusal("b.txt: --border leaves no picture")
  })
}

test "dirt is found in one place whatever the borders, unless it's in one" with scenarios {
  scans = [
    ("a", framed.photo(1, [dust])),
    ("b", framed.photo(2, [dust])),
    ("c", framed.photo(3, [dust])),
  ]
  rows = "a,A,1,1,1,17\nb,B,1,1,1,\nc,C,1,1,1,\"50,10,10,10\"\n"
  with_list(border_header + rows, scans, () => {
    expect run_command("batch").stdout.contains("3 x 3 pixels at x 41, y 26, on strips A, B\n")
  })
}

type Side = Int where 0 <= it <= 14
type Sides = [Side; 4]

fn written(sides: Sides) -> Text { sides.map(side => "{side}").join(",") }

// The last four columns of --counts, for a scan of 40 x 30.
fn counted(grid: Grid, sides: Sides) -> Text {
  [left, top, right, bottom] = sides
  var inside = List<u16>()
  for y in top..30 - bottom {
    inside.extend(grid.values[40 * y + left..40 * y + 40 - right])
  }

  "{written(sides)} {inside.size.with_commas()}"
    + " {inside.count(value => value == 0)} {inside.count(value => value == 255)}"
}

test "each scan is counted inside its own border, whatever the others have" (
  cells: [Sides?; 3],
  option: Sides?,
) with scenarios {
  // The sessions run backward, so the scans aren't loaded as they're listed.
  var rows = "", scans = List<(Str, Grid)>(), expected = List<Text>()
  for at, name in ["a", "b", "c"] {
    var grid = black_around(area(3, 3, 34, 24)).photo(at)
    paint(edit grid, area(8, 8, 12 + at, 12), 255)
    rows += "{name},{name},1,1,{3 - at},\"{cells[at].map(sides => written(sides)) else ""}\"\n"
    sides = (cells[at] else option) else [3, 3, 3, 3]
    expected.insert(0, "{name} {name} 1 1 {3 - at} {counted(grid, sides)}")
    scans.push((name, grid))
  }

  flag = option.map(sides => " --border {written(sides)}") else ""
  with_list(border_header + rows, scans, () => {
    lines = run_command("batch --counts{flag}").stdout.lines()
    expect lines.last_items(3).map(line => line.words().list().join(" ")) == expected
  })
}

test "one pixel over the limit is too much, and the limit itself isn't" with scenarios {
  scans = [
    ("a.txt", small.photo(1, [small_glare])),
    ("b.txt", small.photo(2, [(area(8, 8, 13, 13), 255)])),
  ]
  with_batch("a.txt,A,1,1,1\nb.txt,B,1,1,1\n", scans, () => {
    expect run_command("batch --clip-limit 14") == CommandResult {
      stdout: """
        Checked 2 scans of 2 negatives on 2 strips. Rescan 1.

        Worth rescanning
          Strip B, frame 1 (b.txt)
            highlights cut off: 169 of 1,200 pixels (14.08%)

        """,
    }
  })
}

test "only a file's own white is cut off, however near another value is" with scenarios {
  with_batch("a.pgm,A,1,1,1\nb.pgm,B,1,1,1\n", [], () => {
    for seed, (name, brightest) in [("a.pgm", 1023), ("b.pgm", 1022)] {
      levels = small.photo(seed, [small_glare]).values
      values = levels.map(level => "{if level == 255 { brightest } else { 4 * Int(level) }}")
      write_file("batch/{name}", "P2 40 30 1023 " + values.join(" "))
    }

    expect run_command("batch --counts") == CommandResult {
      stdout: """
        Checked 2 scans of 2 negatives on 2 strips. Rescan 1.

        Worth rescanning
          Strip A, frame 1 (a.pgm)
            highlights cut off: 168 of 1,200 pixels (14.00%)

        File   Strip  Frame  Slot  Session  Border   Pixels  Black  White
        a.pgm  A      1      1     1        0,0,0,0   1,200      0    168
        b.pgm  B      1      1     1        0,0,0,0   1,200      0      0

        """,
    }
  })
}

test "a scratch that's pure black isn't a reason to rescan" with scenarios {
  gouge: Part = (area(10, 50, 100, 1), 0)
  scans = [("a", framed.photo(1, [gouge])), ("b", framed.photo(2, [gouge]))]
  with_batch("a,A,1,1,1\nb,A,2,2,1", scans, () => {
    text = run_command("batch --counts").stdout
    expect text.contains("Strip A, frames 1, 2: a dark scratch near y 50")
    expect text.ends_with(" 6,000    100      0\n")
    expect text.contains("Nothing to rescan.")
  })
}

test "a black scratch through one slot is counted, and is the film's" with scenarios {
  gouge: Part = (area(0, 15, 40, 1), 0)
  scans = [
    ("a1.txt", small.photo(1, [gouge])),
    ("a2.txt", small.photo(2, [gouge])),
    ("b1.txt", small.photo(3)),
  ]
  with_batch("a1.txt,A,1,1,1\na2.txt,A,2,1,1\nb1.txt,B,1,1,1\n", scans, () => {
    expect run_command("batch --counts") == CommandResult {
      stdout: """
        Checked 3 scans of 3 negatives on 2 strips. Nothing to rescan.

        Damage on the negatives, which another scan won't mend
          Strip A, frames 1, 2: a dark scratch near y 15

        File    Strip  Frame  Slot  Session  Border   Pixels  Black  White
        a1.txt  A      1      1     1        0,0,0,0   1,200     40      0
        a2.txt  A      2      1     1        0,0,0,0   1,200     40      0
        b1.txt  B      1      1     1        0,0,0,0   1,200      0      0

        """,
    }
  })
}

type Thickness = Int where 1 <= it <= 4

test "lines of any tone never change whether a scan is cut off, and are still counted" (
  across: Thickness?,
  down: Thickness?,
  width: model.Wide,
  is_white: Bool,
  is_apart: Bool,
) with scenarios {
  value: u16 = if is_white { 255 } else { 0 }
  var parts: List<Part> = [(area(20, 20, width, 12), value)]
  if across is some(rows) {
    parts.push((area(10, if is_apart { 50 } else { 32 }, 100, rows), value))
  }

  if down is some(columns) { parts.push((area(80, 10, columns, 60), value)) }
  (rows, columns) = (across else 0, down else 0)
  count = 12 * width + 100 * rows + 60 * columns - rows * columns
  with_batch("a,A,1,1,1", [("a", framed.photo(1, parts))], () => {
    expect run_command("batch --clip-limit 2.5").stdout.contains("cut off: {count} of 6,000 pixels")
    expect run_command("batch --clip-limit 5").stdout.contains("Nothing to rescan.")
  })
}
