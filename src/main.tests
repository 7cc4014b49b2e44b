// These tests run the real main on a simulated machine.
import file_details
import io
import server/scenarios { CommandResult, read_file, read_file_bytes, run_command, write_file }
import ./drawing { area, blank, paint, pgm, placed, row_line, speck }
import ./film { fifteen_strips, in_sessions, lined, named, one_line_each }
import ./grid { Grid }
import ./model { Crop, Placing, Planted, Row }
import ./photos {
  Backdrop, with_glare, Part, black_around, dark_column, dust, dust_at, framed, glare, light_row,
  pinhole, scratch, sized, small, small_dust, small_glare, small_pinhole, small_shadow, streak,
}
import ./scan { Scan }

const header = "file,strip,frame,slot,session\n"
const border_header = "file,strip,frame,slot,session,border\n"
const glass_header = "file,strip,frame,slot,session,glass_x,glass_y,dpi\n"

fn with_batch(rows: Str, scans: [(Str, Grid)], scene: fn()) {
  with_list(header + rows, scans, scene)
}

fn with_list(list: Str, scans: [(Str, Grid)], scene: fn()) {
  scenarios.run(main, autostart: false, files: [("batch/scans.csv", list)], () => {
    for (name, grid) in scans { write_file("batch/{name}", pgm(grid)) }
    scene()
  })
}

fn refusal(message: Str) -> CommandResult {
  CommandResult { exit_code: 1, stderr: "rescan: {message}\n" }
}

test "the whole report, however the sessions are listed" with scenarios {
  sessions = [
    "a1,A,1,1,2027-01-02\na2,A,2,2,2027-01-02\n",
    "b9,B,9,1,2027-01-05\nb10,B,10,2,2027-01-05\nc1,C,1,1,2027-01-05\nc2,C,2,2,2027-01-05\n",
    "c2-again,C,2,2,2027-01-09\nd1,D,1,3,2027-01-09\n",
  ]
  scans = [
    ("a1", framed.photo(1, [scratch])),
    ("a2", framed.photo(2, [scratch])),
    ("b9", framed.photo(3, [dust])),
    ("b10", framed.photo(4, [streak, glare])),
    ("c1", framed.photo(5, [dust])),
    ("c2", framed.photo(6, [streak, pinhole])),
    ("c2-again", framed.photo(7, [pinhole])),
    ("d1", framed.photo(8, [dust])),
  ]
  order = each([0, 1, 2], [2, 0, 1])
  with_batch(order.map(at => sessions[at]).join(""), scans, () => {
    expect run_command("batch") == CommandResult {
      stdout: """
        Checked 8 scans of 7 negatives on 4 strips. Rescan 3.

        Worth rescanning
          Strip B, frame 9 (b9)
            scanner dirt #1
          Strip B, frame 10 (b10)
            scanner dirt #2
            highlights cut off: 500 of 6,000 pixels (8.33%)
          Strip C, frame 1 (c1)
            scanner dirt #1

        Already scanned well
          Strip C, frame 2: keep c2-again

        Dirt on the scanner
          #1 in slot 1: a light speck of 3 x 3 pixels at x 41, y 26, on strips B, C
            first appeared in session 2027-01-05 (b9), not seen in session 2027-01-02 (a1)
            still there in session 2027-01-05 (c1), so clean it before you rescan
          #2 in slot 2: a dark vertical line at x 80, on strips B, C
            first appeared in session 2027-01-05 (b10), not seen in session 2027-01-02 (a2)
            not seen after session 2027-01-05 (c2)

        Damage on the negatives, which another scan won't mend
          Strip A, frames 1, 2: a light scratch near y 50

        Not judged
          3 marks can't be traced to the scanner, and may be on the film or part of a picture.
          Slot 3 has scans of 120 x 80 pixels from just one strip. Finding dirt there takes two.

        """,
    }
  })
}

test "a scan that hides the dirt is named, but isn't listed for a rescan" with scenarios {
  wall: Part = (area(30, 15, 30, 30), 245)
  scans = [
    ("a", framed.photo(1, [dust])),
    ("b", framed.photo(2, [wall, dust])),
    ("c", framed.photo(3, [dust])),
  ]
  with_batch("a,A,1,1,1\nb,B,1,1,1\nc,C,1,1,1", scans, () => {
    text = run_command("batch").stdout
    expect text.contains("    may be hidden by the picture in b\n") and not text.contains("Strip B")
  })
}

test "the tolerance and the limit on clipping can be changed" with scenarios {
  scans = [("a", framed.photo(1, [dust])), ("b", framed.photo(2, [(area(45, 25, 3, 3), 255)]))]
  with_batch("a,A,1,1,1\nb,B,1,1,1", scans, () => {
    expect run_command("batch").stdout.contains("Nothing to rescan.")
    expect run_command("batch --tolerance 5").stdout
      .contains("session 1 (a), the slot's first scan")
    expect run_command("batch --clip-limit 0.15").stdout.contains("Nothing to rescan.")
    expect run_command("batch --clip-limit 0.14").stdout.contains("9 of 6,000 pixels (0.15%)")
  })
}

test "each scan's clipped pixels are counted inside its border" with scenarios {
  var harsh = framed.photo(1)
  paint(edit harsh, area(10, 10, 40, 30), 0)
  paint(edit harsh, area(60, 30, 25, 20), 255)
  with_batch("b,A,2,2,2\na,A,1,1,1", [("a", harsh), ("b", framed.photo(2))], () => {
    expect run_command("batch --counts").stdout.ends_with("""
      File  Strip  Frame  Slot  Session  Border       Pixels  Black  White
      a     A      1      1     1        10,10,10,10   6,000  1,200    500
      b     A      2      2     2        10,10,10,10   6,000      0      0

      """)
    expect run_command("batch --counts --border 9,10,10,20").stdout.ends_with("""
      a     A      1      1     1        9,10,10,20   5,050  1,250    500
      b     A      2      2     2        9,10,10,20   5,050     50      0

      """)
  })
}

test "a batch that can't be read gives no report" with scenarios {
  with_batch("a,A,1,1,1", [], () => {
    expect run_command("other") == refusal("other/scans.csv: no such file or folder")
    expect run_command("batch") == refusal("a: no such file or folder")
    write_file("batch/a", "P2 2 2 255 1 2 3")
    expect run_command("batch")
      == refusal("a: it doesn't hold the 2 x 2 values that its header gives")
    write_file("batch/a", pgm(framed.photo(1)))
    expect run_command("batch --border 40") == refusal("a: --border leaves no picture")
    write_file("batch/scans.csv", header + "../a,A,1,1,1")
    expect run_command("batch") == refusal("../a: a scan has to be inside the folder")
    write_file("batch/scans.csv", header + "a,A,1,,1")
    expect run_command("batch") == refusal("scans.csv: line 2: the slot is blank")
  })
}

test "a copy of a scan can't pass for another strip" with scenarios {
  original = framed.photo(1, [dust])
  with_batch("a,A,1,1,1\nb,B,1,1,1", [("a", original)], () => {
    write_file("batch/b", "P2 120 80 255 " + original.values.map(value => "{value}").join(" "))
    expect run_command("batch")
      == refusal("b: it has the same pixels as a, so list only one of them")

    for name in ["a", "b"] { write_file("batch/{name}", pgm(blank(120, 80, 128))) }
    expect run_command("batch").stdout
      == "Checked 2 scans of 2 negatives on 2 strips. Nothing to rescan.\n"
  })
}

test "a copy is still refused if its border hides its marks" with scenarios {
  original = framed.photo(1, [dust])
  rows = each("a,A,1,1,1,\nb,B,1,1,1,30", "a,A,1,1,1,30\nb,B,1,1,1,")
  with_list(border_header + rows, [("a", original), ("b", original)], () => {
    expect run_command("batch")
      == refusal("b: it has the same pixels as a, so list only one of them")
  })
}

test "an unmarked scan can't be checked against itself by another path" with scenarios {
  scans = [("a.txt", small.photo(1, [small_glare])), ("a2.txt", small.photo(2))]
  with_batch("a.txt,A,1,1,1\na2.txt,A,1,1,2\n./a2.txt,B,1,1,2\n", scans, () => {
    expect run_command("batch")
      == refusal("./a2.txt: it's the same file as a2.txt, so list only one of them")
  })
}

test "a scan's 16-bit file can't pass for another strip" with scenarios {
  original = small.photo(1, [small_dust])
  with_batch("a.txt,A,1,1,1\ndeep.pgm,B,1,1,1\n", [("a.txt", original)], () => {
    values = original.values.map(value => "{257 * value + value % 200 - 100}")
    write_file("batch/deep.pgm", "P2 40 30 65535 " + values.join(" "))
    expect run_command("batch")
      == refusal("deep.pgm: it has the same pixels as a.txt, so list only one of them")
  })
}

// The ways to name the file batch/N. A path with .. in it is always refused.
table Route   | prefix: Str {
  direct      | ""
  dotted      | "./"
  doubled     | ".//"
  soft_link   | "sub/soft"
  hard_link   | "sub/hard"
  folder_link | "alias/hard"
}

data Listing { file: model.Few, route: Route }
type Listings = List<Listing> where 1 <= it.size <= 4

test "a batch is refused just if it lists a file twice, by any path or link" (
  listings: Listings,
  are_copies: Bool,
) with scenarios {
  names = listings.map(listing => "{listing.route.prefix}{listing.file}")
  rows = List.filled_by(names.size, at => "{names[at]},{at},1,1,1\n").join("")
  with_batch(rows, [], () => {
    io.make_folders("batch/sub")
    file_details.make_symlink("sub", "batch/alias")
    top = io.Folder.open_to_edit("batch")
    for file in 0..3 {
      write_file("batch/{file}", pgm(small.photo(if are_copies { 0 } else { file })))
      file_details.make_symlink_below(top, "sub/soft{file}", "../{file}")
      file_details.make_hard_link("batch/{file}", "batch/sub/hard{file}")
    }

    outcome = run_command("batch")
    repeats = names.filter(name => names.count(other => other.ends_with(name.last_bytes(1))) > 1)
    if repeats.is_empty() {
      expect outcome.exit_code == 0
    } else {
      expect outcome.exit_code == 1 and outcome.stdout == ""
      expect repeats.any(name => outcome.stderr.contains(" {name}"))
    }
  })
}

type White = Int where 255 <= it <= 65535

// The lowest value that's nearer to a level than to the one below, in a file with this white.
fn lowest_value(level: Int, white: White) -> Int { ((2 * level - 1) * white).ceil_div(510) }

test "files of any depths are copies just if all their pixels round to the same levels" (
  whites: [White; 2],
  odd_pixel: u16?,
) with scenarios {
  levels = small.photo(1, [small_dust]).values
  var low = levels.map(level => lowest_value(level, whites[0]))
  high = levels.map(level => lowest_value(level + 1, whites[1]) - 1)
  if odd_pixel is some(at) { low[at % low.size] -= 1 }
  with_batch("a,A,1,1,1\nb,B,1,1,1", [], () => {
    for (name, white, values) in [("a", whites[0], low), ("b", whites[1], high)] {
      write_file("batch/{name}", "P2 40 30 {white} " + values.map(value => "{value}").join(" "))
    }

    if odd_pixel is none {
      expect run_command("batch")
        == refusal("b: it has the same pixels as a, so list only one of them")
    } else {
      expect run_command("batch").exit_code == 0
    }
  })
}

test "a rescan that's listed with a leading zero isn't another strip" with scenarios {
  scans = [("a", framed.photo(1, [pinhole])), ("b", framed.photo(2, [pinhole]))]
  with_batch("a,Roll 7,3A,1,1\nb,Roll 07,03A,1,2", scans, () => {
    expect run_command("batch").stdout
      .starts_with("Checked 2 scans of 1 negative on 1 strip. Nothing to rescan.\n")
  })
}

test "frames are listed by their numbers, however they're padded" with scenarios {
  scans = ["a", "b", "c"].map(name => (name, framed.photo(1, [glare])))
  with_batch("a,A,10,1,1\nb,A,2,1,1\nc,A,001,1,1", scans, () => {
    expect run_command("batch").stdout.lines().filter(line => line.starts_with("  Strip"))
      == ["  Strip A, frame 001 (c)", "  Strip A, frame 2 (b)", "  Strip A, frame 10 (a)"]
  })
}

test "a scratch that's pure black isn't a reason to rescan" with scenarios {
  gouge: Part = (area(10, 50, 100, 1), 0)
  scans = [("a", framed.photo(1, [gouge])), ("b", framed.photo(2, [gouge]))]
  with_batch("a,A,1,1,1\nb,A,2,2,1", scans, () => {
    text = run_command("batch --counts").stdout
    expect text.contains("Strip A, frames 1, 2: a dark scratch near y 50")
    expect text.ends_with(" 6,000    100      0\n")
    expect text.contains("Nothing to rescan.")
  })
}

type Thickness = Int where 1 <= it <= 4

test "lines of any tone never change whether a scan is cut off, and are still counted" (
  across: Thickness?,
  down: Thickness?,
  width: model.Wide,
  is_white: Bool,
  is_apart: Bool,
) with scenarios {
  value: u16 = if is_white { 255 } else { 0 }
  var parts: List<Part> = [(area(20, 20, width, 12), value)]
  if across is some(rows) {
    parts.push((area(10, if is_apart { 50 } else { 32 }, 100, rows), value))
  }

  if down is some(columns) { parts.push((area(80, 10, columns, 60), value)) }
  (rows, columns) = (across else 0, down else 0)
  count = 12 * width + 100 * rows + 60 * columns - rows * columns
  with_batch("a,A,1,1,1", [("a", framed.photo(1, parts))], () => {
    expect run_command("batch --clip-limit 2.5").stdout.contains("cut off: {count} of 6,000 pixels")
    expect run_command("batch --clip-limit 5").stdout.contains("Nothing to rescan.")
  })
}

test "a slot's first scan at a new size isn't called its first scan" with scenarios {
  scans = [
    ("a", blank(60, 40, 128)),
    ("b", framed.photo(1, [dust])),
    ("c", framed.photo(2, [dust])),
  ]
  with_batch("a,A,1,1,1\nb,B,1,1,2\nc,C,1,1,2", scans, () => {
    expect run_command("batch").stdout
      .contains("first appeared in session 2 (b), the slot's first scan of that size\n")
  })
}

test "a rescan with a wider crop isn't called good, since the dirt may be in it" with scenarios {
  scans = [
    ("a.txt", small.photo(1, [small_dust])),
    ("b.txt", small.photo(2, [small_dust])),
    ("a2.txt", sized(41, 30).photo(3, [small_dust])),
  ]
  with_batch("a.txt,A,1,1,1\nb.txt,B,1,1,1\na2.txt,A,1,1,2\n", scans, () => {
    expect run_command("batch") == CommandResult {
      stdout: """
        Checked 3 scans of 2 negatives on 2 strips. Rescan 1. Check 1 by eye.

        Worth rescanning
          Strip B, frame 1 (b.txt)
            scanner dirt #1

        Check these by eye
          Strip A, frame 1: a2.txt couldn't be checked for dirt

        Dirt on the scanner
          #1 in slot 1: a light speck of 3 x 3 pixels at x 21, y 13, on strips A, B
            first appeared in session 1 (a.txt), the slot's first scan of that size
            still there in session 1 (b.txt), so clean it before you rescan

        Not judged
          1 mark can't be traced to the scanner, and may be on the film or part of a picture.
          Slot 1 has scans of 41 x 30 pixels from just one strip. Finding dirt there takes two.

        """,
    }
  })
}

test "a scan is checked by a strip that's scanned in a later session" with scenarios {
  scans = [
    ("a.txt", small.photo(1, [small_glare])),
    ("a2.txt", sized(41, 30).photo(2)),
    ("b.txt", sized(41, 30).photo(3)),
  ]
  with_batch("a.txt,A,1,1,1\na2.txt,A,1,1,2\nb.txt,B,1,1,3\n", scans, () => {
    expect run_command("batch") == CommandResult {
      stdout: """
        Checked 3 scans of 2 negatives on 2 strips. Nothing to rescan.

        Already scanned well
          Strip A, frame 1: keep a2.txt

        Not judged
          Slot 1 has scans of 40 x 30 pixels from just one strip. Finding dirt there takes two.

        """,
    }
  })
}

test "the scans to check by eye are the latest with no flaw, in film order" with scenarios {
  rows = "a10.txt,A,10,1,1\na2.txt,A,2,1,1\na10-again.txt,A,10,1,2\na2-again.txt,A,2,1,2\n"
    + "a10-third.txt,A,10,1,3\na3.txt,A,3,1,3\n"
  scans = [
    ("a10.txt", small.photo(1, [small_glare])),
    ("a2.txt", small.photo(2)),
    ("a10-again.txt", small.photo(3)),
    ("a2-again.txt", small.photo(4, [small_glare])),
    ("a10-third.txt", small.photo(5)),
    ("a3.txt", small.photo(6)),
  ]
  with_batch(rows, scans, () => {
    expect run_command("batch") == CommandResult {
      stdout: """
        Checked 6 scans of 3 negatives on 1 strip. Nothing to rescan. Check 2 by eye.

        Check these by eye
          Strip A, frame 2: a2.txt couldn't be checked for dirt
          Strip A, frame 10: a10-third.txt couldn't be checked for dirt

        Not judged
          Slot 1 has scans of 40 x 30 pixels from just one strip. Finding dirt there takes two.

        """,
    }
  })
}

test "a checked scan is kept, even if an unchecked one came after it" with scenarios {
  rows = "a.txt,A,1,1,1\nb.txt,B,1,1,1\nc.txt,C,1,1,1\n"
    + "a2.txt,A,1,1,2\na3.txt,A,1,2,3\nb2.txt,B,1,3,3\n"
  scans = [
    ("a.txt", small.photo(1, [small_glare])),
    ("b.txt", small.photo(2, [small_glare])),
    ("c.txt", small.photo(3, [small_glare])),
    ("a2.txt", small.photo(4)),
    ("a3.txt", small.photo(5)),
    ("b2.txt", small.photo(6)),
  ]
  with_batch(rows, scans, () => {
    expect run_command("batch") == CommandResult {
      stdout: """
        Checked 6 scans of 3 negatives on 3 strips. Rescan 1. Check 1 by eye.

        Worth rescanning
          Strip C, frame 1 (c.txt)
            highlights cut off: 168 of 1,200 pixels (14.00%)

        Check these by eye
          Strip B, frame 1: b2.txt couldn't be checked for dirt

        Already scanned well
          Strip A, frame 1: keep a2.txt

        Not judged
          Slot 2 has scans of 40 x 30 pixels from just one strip. Finding dirt there takes two.
          Slot 3 has scans of 40 x 30 pixels from just one strip. Finding dirt there takes two.

        """,
    }
  })
}

test "a scan's own border puts a wrong guess right" with scenarios {
  rows = "a.txt,A,1,1,1,\"6,0,0,0\"\nb.txt,B,1,1,1,2\nc.txt,C,1,1,1,\n"
  scans = [
    ("a.txt", black_around(area(6, 0, 34, 30)).photo(1)),
    ("b.txt", black_around(area(2, 2, 36, 18)).photo(2)),
    ("c.txt", black_around(area(3, 3, 34, 24)).photo(3)),
  ]
  with_list(border_header + rows, scans, () => {
    expect run_command("batch --counts") == CommandResult {
      stdout: """
        Checked 3 scans of 3 negatives on 3 strips. Rescan 1.

        Worth rescanning
          Strip B, frame 1 (b.txt)
            shadows cut off: 288 of 936 pixels (30.77%)

        File   Strip  Frame  Slot  Session  Border   Pixels  Black  White
        a.txt  A      1      1     1        6,0,0,0   1,020      0      0
        b.txt  B      1      1     1        2,2,2,2     936    288      0
        c.txt  C      1      1     1        3,3,3,3     816      0      0

        """,
    }
  })
}

test "a scan's own border outranks --border, unless it's blank" with scenarios {
  list = "file;strip;frame;slot;session;border\n"
    + "a.txt;A;1;1;2;0\nb.txt;B;1;1;1; \nc.txt;C;1;1;1; 6,0,0,0 \n"
  scans = [
    ("a.txt", black_around(area(2, 2, 36, 26)).photo(1)),
    ("b.txt", black_around(area(2, 2, 36, 26)).photo(2)),
    ("c.txt", black_around(area(6, 0, 34, 30)).photo(3)),
  ]
  with_list(list, scans, () => {
    expect run_command("batch --border 4 --counts") == CommandResult {
      stdout: """
        Checked 3 scans of 3 negatives on 3 strips. Rescan 1.

        Worth rescanning
          Strip A, frame 1 (a.txt)
            shadows cut off: 264 of 1,200 pixels (22.00%)

        File   Strip  Frame  Slot  Session  Border   Pixels  Black  White
        b.txt  B      1      1     1        4,4,4,4     704      0      0
        c.txt  C      1      1     1        6,0,0,0   1,020      0      0
        a.txt  A      1      1     2        0,0,0,0   1,200    264      0

        """,
    }
  })
}

test "a border that's wrong, or leaves no picture, gives no report" with scenarios {
  scans = ["a.txt", "b.txt", "narrow.txt"].map(name => (name, small.photo(1)))
  with_list(border_header + "a.txt,A,1,1,1,2\nb.txt,B,1,1,1,\"2,2\"\n", scans, () => {
    expect run_command("batch")
      == refusal("scans.csv: line 3: a border is a number of pixels, or LEFT,TOP,RIGHT,BOTTOM")

    write_file("batch/scans.csv", border_header + "a.txt,A,1,1,1,14\nnarrow.txt,B,1,1,1,15\n")
    expect run_command(each("batch", "batch --border 2", "batch --border 15"))
      == refusal("narrow.txt: its border in scans.csv leaves no picture")

    write_file("batch/scans.csv", border_header + "a.txt,A,1,1,1,14\nb.txt,B,1,1,1,\n")
    expect run_command("batch --border 15") == refusal("b.txt: --border leaves no picture")
  })
}

test "dirt is found in one place whatever the borders, unless it's in one" with scenarios {
  scans = [
    ("a", framed.photo(1, [dust])),
    ("b", framed.photo(2, [dust])),
    ("c", framed.photo(3, [dust])),
  ]
  rows = "a,A,1,1,1,17\nb,B,1,1,1,\nc,C,1,1,1,\"50,10,10,10\"\n"
  with_list(border_header + rows, scans, () => {
    expect run_command("batch").stdout.contains("3 x 3 pixels at x 41, y 26, on strips A, B\n")
  })
}

type Side = Int where 0 <= it <= 14
type Sides = [Side; 4]

fn written(sides: Sides) -> Text { sides.map(side => "{side}").join(",") }

// The last four columns of --counts, for a scan of 40 x 30.
fn counted(grid: Grid, sides: Sides) -> Text {
  [left, top, right, bottom] = sides
  var inside = List<u16>()
  for y in top..30 - bottom {
    inside.extend(grid.values[40 * y + left..40 * y + 40 - right])
  }

  "{written(sides)} {inside.size.with_commas()}"
    + " {inside.count(value => value == 0)} {inside.count(value => value == 255)}"
}

test "each scan is counted inside its own border, whatever the others have" (
  cells: [Sides?; 3],
  option: Sides?,
) with scenarios {
  // The sessions run backward, so the scans aren't loaded as they're listed.
  var rows = "", scans = List<(Str, Grid)>(), expected = List<Text>()
  for at, name in ["a", "b", "c"] {
    var grid = black_around(area(3, 3, 34, 24)).photo(at)
    paint(edit grid, area(8, 8, 12 + at, 12), 255)
    rows += "{name},{name},1,1,{3 - at},\"{cells[at].map(sides => written(sides)) else ""}\"\n"
    sides = (cells[at] else option) else [3, 3, 3, 3]
    expected.insert(0, "{name} {name} 1 1 {3 - at} {counted(grid, sides)}")
    scans.push((name, grid))
  }

  flag = option.map(sides => " --border {written(sides)}") else ""
  with_list(border_header + rows, scans, () => {
    lines = run_command("batch --counts{flag}").stdout.lines()
    expect lines.last_items(3).map(line => line.words().list().join(" ")) == expected
  })
}

test "dirt in placed scans is given on the glass" with scenarios {
  rows = "a.txt,A,1,1,1,100,200,2400\nb.txt,B,1,1,2,108,204,2400\n"
  scans = [
    ("a.txt", small.photo(1, [dust_at(21, 13)])),
    ("b.txt", sized(39, 30).photo(2, [dust_at(13, 9)])),
  ]
  with_list(glass_header + rows, scans, () => {
    expect run_command("batch").stdout
      .contains("3 x 3 pixels at x 121, y 213 on the glass at 2400 dpi, on strips A, B\n")
  })
}

test "a placed scan to rescan gives each mark in its own pixels" with scenarios {
  rows = "a.txt,A,1,1,1,100,200,2400\nb.txt,B,1,1,2,102,202,2400\n"
  scans = [
    ("a.txt", small.photo(1, [dust_at(13, 11), light_row(22), dark_column(28)])),
    ("b.txt", small.photo(2, [dust_at(12, 9), light_row(20), dark_column(26)])),
  ]
  with_list(glass_header + rows, scans, () => {
    expect run_command("batch").stdout.contains("""
      Worth rescanning
        Strip A, frame 1 (a.txt)
          scanner dirt #1 (x 13, y 11), #2 (y 22), #3 (x 28)
        Strip B, frame 1 (b.txt)
          scanner dirt #1 (x 12, y 9), #2 (y 20), #3 (x 26)

      """)
  })
}

test "dirt is found across crops, and marks at one pixel of two crops aren't dirt" with scenarios {
  list = """
    file,strip,frame,slot,session,glass_x,glass_y,dpi
    a.txt,A,1,1,1,100,200,2400
    b.txt,B,1,1,2,102,201,2400
    c.txt,C,1,1,3,104,200,2400
    """
  scans = [
    ("a.txt", small.photo(1, [dust_at(21, 13), small_pinhole])),
    ("b.txt", sized(39, 30).photo(2, [dust_at(19, 12)])),
    ("c.txt", sized(38, 31).photo(3, [dust_at(20, 13), small_pinhole])),
  ]
  with_list(list, scans, () => {
    expect run_command("batch") == CommandResult {
      stdout: """
        Checked 3 scans of 3 negatives on 3 strips. Rescan 3.

        Worth rescanning
          Strip A, frame 1 (a.txt)
            scanner dirt #1 (x 21, y 13)
          Strip B, frame 1 (b.txt)
            scanner dirt #1 (x 19, y 12)
          Strip C, frame 1 (c.txt)
            scanner dirt #1 (x 20, y 13)

        Dirt on the scanner
          #1 in slot 1: a light speck of 3 x 3 pixels at x 121, y 213 on the glass at 2400 dpi, on strips A, B, C
            first appeared in session 1 (a.txt), the first scan that covers it
            still there in session 3 (c.txt), so clean it before you rescan

        Not judged
          2 marks can't be traced to the scanner, and may be on the film or part of a picture.

        """,
    }
  })
}

test "scans that don't cover the dirt are passed over in its dates" with scenarios {
  list = """
    file,strip,frame,slot,session,glass_x,glass_y,dpi,border
    a.txt,A,1,1,1,100,200,2400,
    b.txt,B,1,1,2,100,200,2400,
    c.txt,C,1,1,3,100,200,2400,
    d.txt,D,1,1,4,100,200,2400,
    e.txt,E,1,1,5,101,200,2400,
    f.txt,F,1,1,6,102,200,2400,
    g.txt,G,1,1,7,100,200,2400,"0,0,12,0"
    """
  scans = [
    ("a.txt", sized(37, 30).photo(1)),
    ("b.txt", sized(36, 30).photo(2)),
    ("c.txt", small.photo(3, [dust_at(31, 13)])),
    ("d.txt", sized(28, 30).photo(4)),
    ("e.txt", small.photo(5)),
    ("f.txt", small.photo(6, [dust_at(29, 13)])),
    ("g.txt", small.photo(7)),
  ]
  with_list(list, scans, () => {
    expect run_command("batch") == CommandResult {
      stdout: """
        Checked 7 scans of 7 negatives on 7 strips. Rescan 2.

        Worth rescanning
          Strip C, frame 1 (c.txt)
            scanner dirt #1 (x 31, y 13)
          Strip F, frame 1 (f.txt)
            scanner dirt #1 (x 29, y 13)

        Dirt on the scanner
          #1 in slot 1: a light speck of 3 x 3 pixels at x 131, y 213 on the glass at 2400 dpi, on strips C, F
            first appeared in session 3 (c.txt), not seen in session 1 (a.txt)
            may be hidden by the picture in e.txt
            still there in session 6 (f.txt), so clean it before you rescan

        """,
    }
  })
}

test "a rescan is checked if nine tenths of it lie in another strip's scan" with scenarios {
  list = """
    file,strip,frame,slot,session,glass_x,glass_y,dpi
    a.txt,A,1,1,1,100,200,2400
    b.txt,B,1,1,1,100,200,2400
    a2.txt,A,1,1,2,104,200,2400
    b2.txt,B,1,1,2,95,200,2400
    """
  scans = [
    ("a.txt", small.photo(1, [dust_at(21, 13)])),
    ("b.txt", small.photo(2, [dust_at(21, 13)])),
    ("a2.txt", small.photo(3)),
    ("b2.txt", small.photo(4)),
  ]
  with_list(list, scans, () => {
    expect run_command("batch") == CommandResult {
      stdout: """
        Checked 4 scans of 2 negatives on 2 strips. Nothing to rescan. Check 1 by eye.

        Check these by eye
          Strip B, frame 1: b2.txt couldn't be checked for dirt

        Already scanned well
          Strip A, frame 1: keep a2.txt

        Dirt on the scanner
          #1 in slot 1: a light speck of 3 x 3 pixels at x 121, y 213 on the glass at 2400 dpi, on strips A, B
            first appeared in session 1 (a.txt), the first scan that covers it
            not seen after session 1 (b.txt)

        Not judged
          No other strip's scan overlaps these enough to check them for dirt: b2.txt

        """,
    }
  })
}

test "placed scans that have nothing to be compared with are named" with scenarios {
  list = """
    file,strip,frame,slot,session,glass_x,glass_y,dpi
    a2.txt,A,1,1,2,2,1,2400
    a.txt,A,1,1,1,0,0,2400
    b.txt,B,1,1,1,0,0,1200
    c.txt,C,1,2,1,0,0,2400
    d.txt,D,1,1,1,,,high
    """
  scans = [
    ("a2.txt", sized(41, 30).photo(1, [dust_at(19, 12)])),
    ("a.txt", small.photo(2, [dust_at(21, 13)])),
    ("b.txt", small.photo(3, [dust_at(21, 13)])),
    ("c.txt", small.photo(4, [dust_at(21, 13)])),
    ("d.txt", small.photo(5, [dust_at(21, 13)])),
  ]
  with_list(list, scans, () => {
    expect run_command("batch") == CommandResult {
      stdout: """
        Checked 5 scans of 4 negatives on 4 strips. Nothing to rescan.

        Not judged
          5 marks can't be traced to the scanner, and may be on the film or part of a picture.
          Slot 1 has scans of 40 x 30 pixels from just one strip. Finding dirt there takes two.
          No other strip's scan overlaps these enough to check them for dirt: a.txt, b.txt, c.txt, a2.txt

        """,
    }
  })
}

test "placed and unplaced scans can share a slot, and are counted in their own pixels"
    with scenarios {
  list = """
    file,strip,frame,slot,session,glass_x,glass_y,dpi,border
    a.txt,A,1,1,1,,,,
    b.txt,B,1,1,2,,,2400,
    c.txt,C,1,1,3,1000000,1000000,100000,"2,2,2,2"
    d.txt,D,1,1,4,999998,1000000,100000,
    """
  scans = [
    ("a.txt", small.photo(1, [dust_at(21, 13)])),
    ("b.txt", small.photo(2, [dust_at(21, 13)])),
    ("c.txt", small.photo(3, [dust_at(21, 13)])),
    ("d.txt", sized(42, 30).photo(4, [dust_at(23, 13)])),
  ]
  with_list(list, scans, () => {
    expect run_command("batch --counts") == CommandResult {
      stdout: """
        Checked 4 scans of 4 negatives on 4 strips. Rescan 4.

        Worth rescanning
          Strip A, frame 1 (a.txt)
            scanner dirt #1
          Strip B, frame 1 (b.txt)
            scanner dirt #1
          Strip C, frame 1 (c.txt)
            scanner dirt #2 (x 21, y 13)
          Strip D, frame 1 (d.txt)
            scanner dirt #2 (x 23, y 13)

        Dirt on the scanner
          #1 in slot 1: a light speck of 3 x 3 pixels at x 21, y 13, on strips A, B
            first appeared in session 1 (a.txt), the slot's first scan of that size
            still there in session 2 (b.txt), so clean it before you rescan
          #2 in slot 1: a light speck of 3 x 3 pixels at x 1000021, y 1000013 on the glass at 100000 dpi, on strips C, D
            first appeared in session 3 (c.txt), the first scan that covers it
            still there in session 4 (d.txt), so clean it before you rescan

        Not judged
          No other strip's scan overlaps these enough to check them for dirt: d.txt

        File   Strip  Frame  Slot  Session  Border   Pixels  Black  White
        a.txt  A      1      1     1        0,0,0,0   1,200      0      0
        b.txt  B      1      1     2        0,0,0,0   1,200      0      0
        c.txt  C      1      1     3        2,2,2,2     936      0      0
        d.txt  D      1      1     4        0,0,0,0   1,260      0      0

        """,
    }
  })
}

test "the scanner's line is told from a scratch by the glass, in any slot" with scenarios {
  list = """
    file,strip,frame,slot,session,glass_x,glass_y,dpi
    a1.txt,A,1,1,1,100,200,2400
    a2.txt,A,2,2,1,106,300,2400
    a3.txt,A,3,3,1,106,400,2400
    b1.txt,B,1,1,2,102,200,2400
    b2.txt,B,2,4,2,100,500,2400
    c1.txt,C,1,1,3,101,201,2400
    """
  scans = [
    ("a1.txt", small.photo(1, [dark_column(28)])),
    ("a2.txt", small.photo(2, [dark_column(22)])),
    ("a3.txt", small.photo(3, [dark_column(22)])),
    ("b1.txt", small.photo(4, [dust_at(11, 9), light_row(20), dark_column(26)])),
    ("b2.txt", small.photo(5, [light_row(20)])),
    ("c1.txt", small.photo(6, [dust_at(12, 8), dark_column(27)])),
  ]
  with_list(list, scans, () => {
    expect run_command("batch") == CommandResult {
      stdout: """
        Checked 6 scans of 6 negatives on 3 strips. Rescan 3.

        Worth rescanning
          Strip A, frame 1 (a1.txt)
            scanner dirt #1 (x 28)
          Strip B, frame 1 (b1.txt)
            scanner dirt #1 (x 26), #2 (x 11, y 9)
          Strip C, frame 1 (c1.txt)
            scanner dirt #1 (x 27), #2 (x 12, y 8)

        Dirt on the scanner
          #1 in slot 1: a dark vertical line at x 128 on the glass at 2400 dpi, on strips A, B, C
            first appeared in session 1 (a1.txt), the first scan that covers it
            still there in session 3 (c1.txt), so clean it before you rescan
          #2 in slot 1: a light speck of 3 x 3 pixels at x 113, y 209 on the glass at 2400 dpi, on strips B, C
            first appeared in session 2 (b1.txt), not seen in session 1 (a1.txt)
            still there in session 3 (c1.txt), so clean it before you rescan

        Damage on the negatives, which another scan won't mend
          Strip B, frames 1, 2: a light scratch near y 20

        Not judged
          2 marks can't be traced to the scanner, and may be on the film or part of a picture.
          No other strip's scan overlaps these enough to check them for dirt: a2.txt, a3.txt, b2.txt

        """,
    }
  })
}

test "a placed scan with a bad cell gives no report" with scenarios {
  (cells, need) = each(
    ("100,,2400", "a glass_y that's a whole number from 0 to 1000000"),
    ("100,200,0", "a dpi that's a whole number from 1 to 100000"),
  )
  scans = [("a.txt", small.photo(1)), ("b.txt", small.photo(2))]
  with_list(glass_header + "a.txt,A,1,1,1,100,200,2400\nb.txt,B,1,1,1,{cells}\n", scans, () => {
    expect run_command("batch") == refusal("scans.csv: line 3: a placed scan needs {need}")
  })
}

// Runs a scene on pictures of some examined scans, which are all put in slot 1.
fn with_pictures_of(scans: [Scan], backdrop: Backdrop = sized(40, 240), scene: fn()) {
  is_placed = scans.any(scan => scan.entry.placement is not none)
  var list: Text = if is_placed { glass_header } else { header }
  for scan in scans {
    entry = scan.entry
    corner = entry.placement.map(at => ",{at.x},{at.y},{at.dpi}") else ""
    list += "{entry.file},{entry.strip},{entry.frame},1,{entry.session}{corner}\n"
  }

  pictures =
    List.filled_by(scans.size, at => (scans[at].entry.file[..], backdrop.photo_of(scans[at], at)))
  with_list(list, pictures, scene)
}

test "an old scratch beside the scanner's line doesn't get a scan left off" with scenarios {
  (scratch_y, second_y) = (each(97, 150), each(100, 101))
  dirty = [("W", 100), ("X", second_y), ("Y", 100), ("Z", 101)]
  scans = fifteen_strips([scratch_y]) + dirty.map(((strip, y)) => lined(strip, [y], session: 2))
  with_pictures_of(scans, () => {
    expect run_command("batch") == CommandResult {
      stdout: """
        Checked 19 scans of 19 negatives on 19 strips. Rescan 4.

        Worth rescanning
          Strip W, frame 1 (w.pgm)
            scanner dirt #1
          Strip X, frame 1 (x.pgm)
            scanner dirt #1
          Strip Y, frame 1 (y.pgm)
            scanner dirt #1
          Strip Z, frame 1 (z.pgm)
            scanner dirt #1

        Dirt on the scanner
          #1 in slot 1: a light horizontal line at y 100, on strips W, X, Y, Z
            first appeared in session 2 (w.pgm), not seen in session 1 (s14.pgm)
            still there in session 2 (z.pgm), so clean it before you rescan

        Not judged
          15 marks can't be traced to the scanner, and may be on the film or part of a picture.

        """,
    }
  })
}

test "a rescan that's the first to show the dirt isn't kept, and dates it" with scenarios {
  var scans = fifteen_strips([100, 130])
  scans[5] = with_glare(scans[5])
  scans.push(named(lined("S5", [100, 165], session: 2), "again.pgm"))
  with_pictures_of(scans + ["X", "Y", "Z"].map(strip => lined(strip, [100], session: 3)), () => {
    expect run_command("batch") == CommandResult {
      stdout: """
        Checked 19 scans of 18 negatives on 18 strips. Rescan 4.

        Worth rescanning
          Strip S5, frame 1 (again.pgm)
            scanner dirt #1
          Strip X, frame 1 (x.pgm)
            scanner dirt #1
          Strip Y, frame 1 (y.pgm)
            scanner dirt #1
          Strip Z, frame 1 (z.pgm)
            scanner dirt #1

        Dirt on the scanner
          #1 in slot 1: a light horizontal line at y 100, on strips S5, X, Y, Z
            first appeared in session 2 (again.pgm), not seen in session 1 (s14.pgm)
            still there in session 3 (z.pgm), so clean it before you rescan

        Not judged
          17 marks can't be traced to the scanner, and may be on the film or part of a picture.

        """,
    }
  })
}

// The report's lines on the negatives to rescan, if each is a lettered strip with dirt #1.
fn listed(strips: Str) -> Text {
  strips.words()
    .map(strip => "  Strip {strip}, frame 1 ({strip.lower_ascii()}.pgm)\n    scanner dirt #1")
    .join("\n")
}

const one_not_judged = "Not judged\n  1 mark can't be traced to the scanner, and may be on the film or part of a picture."

test "a later scratch doesn't get the dirt's first scan left off" with scenarios {
  scans = one_line_each([100, 101, 102, 102, 102, 0, 0, 0, 105])
  with_pictures_of(in_sessions(scans, [1, 2, 2, 2, 2, 3, 3, 3, 4]), () => {
    expect run_command("batch") == CommandResult {
      stdout: """
        Checked 9 scans of 9 negatives on 9 strips. Rescan 5.

        Worth rescanning
        {listed("A B C D E")}

        Dirt on the scanner
          #1 in slot 1: a light horizontal line at y 100, on strips A, B, C, D, E
            first appeared in session 1 (a.pgm), the slot's first scan of that size
            not seen after session 2 (e.pgm)

        {one_not_judged}

        """,
    }
  })
}

test "a later scratch isn't listed in place of the dirt's first scan" with scenarios {
  scans = in_sessions(one_line_each([100, 102, 101, 102, 0, 104]), [1, 2, 2, 2, 3, 4])
  with_pictures_of(scans, () => {
    expect run_command("batch") == CommandResult {
      stdout: """
        Checked 6 scans of 6 negatives on 6 strips. Rescan 4.

        Worth rescanning
        {listed("A B C D")}

        Dirt on the scanner
          #1 in slot 1: a light horizontal line at y 100, on strips A, B, C, D
            first appeared in session 1 (a.pgm), the slot's first scan of that size
            not seen after session 2 (d.pgm)

        {one_not_judged}

        """,
    }
  })
}

test "a later scratch doesn't get a dirty rescan kept" with scenarios {
  cut_off = named(with_glare(lined("A", [])), "old.pgm")
  scans = in_sessions(one_line_each([100, 101, 102, 102, 102, 0, 105]), [2, 3, 3, 3, 3, 4, 5])
  with_pictures_of([cut_off] + scans, () => {
    expect run_command("batch") == CommandResult {
      stdout: """
        Checked 8 scans of 7 negatives on 7 strips. Rescan 5.

        Worth rescanning
        {listed("A B C D E")}

        Dirt on the scanner
          #1 in slot 1: a light horizontal line at y 100, on strips A, B, C, D, E
            first appeared in session 2 (a.pgm), not seen in session 1 (old.pgm)
            not seen after session 3 (e.pgm)

        {one_not_judged}

        """,
    }
  })
}

test "a later speck doesn't split the dirt in two" with scenarios {
  dirty = [(31, 19), (30, 19), (31, 21), (31, 21), (30, 21), (31, 21), (31, 21)]
  var scans = in_sessions(one_line_each([0; 10]), [1, 1, 2, 2, 2, 2, 2, 3, 3, 4])
  for at, (x, y) in dirty { scans[at].marks.push(speck(x - 1, y - 1)) }
  scans[9].marks.push(speck(30, 23))
  with_pictures_of(scans, sized(60, 40), () => {
    expect run_command("batch") == CommandResult {
      stdout: """
        Checked 10 scans of 10 negatives on 10 strips. Rescan 7.

        Worth rescanning
        {listed("A B C D E F G")}

        Dirt on the scanner
          #1 in slot 1: a light speck of 3 x 3 pixels at x 31, y 19, on strips A, B, C, D, E, F, G
            first appeared in session 1 (a.pgm), the slot's first scan of that size
            not seen after session 2 (g.pgm)

        {one_not_judged}

        """,
    }
  })
}

test "a later scratch takes no placed scan out of the dirt" with scenarios {
  var scans = in_sessions(one_line_each([100, 99, 103, 101, 0, 105]), [1, 2, 2, 2, 3, 4])
  for at, top in [200, 203, 198, 201, 200, 199] { scans[at] = placed(scans[at], 50, top) }
  with_pictures_of(scans, () => {
    expect run_command("batch") == CommandResult {
      stdout: """
        Checked 6 scans of 6 negatives on 6 strips. Rescan 4.

        Worth rescanning
        {listed("A")} (y 100)
        {listed("B")} (y 99)
        {listed("C")} (y 103)
        {listed("D")} (y 101)

        Dirt on the scanner
          #1 in slot 1: a light horizontal line at y 300 on the glass at 2400 dpi, on strips A, B, C, D
            first appeared in session 1 (a.pgm), the first scan that covers it
            not seen after session 2 (d.pgm)

        {one_not_judged}

        """,
    }
  })
}

test "a later scratch doesn't get the dirt put down to luck" with scenarios {
  scans = in_sessions(one_line_each([100, 130, 0, 140]), [1, 1, 2, 3])
  with_pictures_of(scans, () => {
    expect run_command("batch --tolerance 30").stdout
      .contains("Rescan 2.\n\nWorth rescanning\n{listed("A B")}")
  })
}

test "a scratch on the strip before is left out of dirt that's steadier without it" with scenarios {
  scans = in_sessions(one_line_each([97, 100, 100, 100, 101]), [1, 2, 2, 2, 2])
  with_pictures_of(scans, () => {
    expect run_command("batch") == CommandResult {
      stdout: """
        Checked 5 scans of 5 negatives on 5 strips. Rescan 4.

        Worth rescanning
        {listed("B C D E")}

        Dirt on the scanner
          #1 in slot 1: a light horizontal line at y 100, on strips B, C, D, E
            first appeared in session 2 (b.pgm), not seen in session 1 (a.pgm)
            still there in session 2 (e.pgm), so clean it before you rescan

        {one_not_judged}

        """,
    }
  })
}

test "an old scratch before a gap doesn't hide the dirt's last scan, after another" with scenarios {
  scans = in_sessions(one_line_each([97, 0, 100, 100, 100, 0, 101]), [1, 1, 2, 2, 2, 2, 3])
  with_pictures_of(scans, () => {
    expect run_command("batch") == CommandResult {
      stdout: """
        Checked 7 scans of 7 negatives on 7 strips. Rescan 4.

        Worth rescanning
        {listed("C D E G")}

        Dirt on the scanner
          #1 in slot 1: a light horizontal line at y 100, on strips C, D, E, G
            first appeared in session 2 (c.pgm), not seen in session 1 (b.pgm)
            may be hidden by the picture in f.pgm
            still there in session 3 (g.pgm), so clean it before you rescan

        {one_not_judged}

        """,
    }
  })
}

// Ten strips, on which many scratches are within the tolerance of another.
fn scratched_film() -> List<Scan> {
  [
    lined("A", [26, 104, 225]),
    lined("B", [46, 135, 186]),
    lined("C", [12, 186, 214]),
    lined("D", [27, 49, 154]),
    lined("E", [78, 146, 193]),
    lined("F", [37, 139, 154]),
    lined("G", [55, 79, 101], session: 2),
    lined("H", [93, 164, 193], session: 2),
    lined("I", [16, 108, 214], session: 2),
    lined("J", [132, 163, 179], session: 2),
  ]
}

test "scratched film isn't blamed on a clean scanner" with scenarios {
  with_pictures_of(scratched_film(), () => {
    expect run_command("batch") == CommandResult {
      stdout: """
        Checked 10 scans of 10 negatives on 10 strips. Nothing to rescan.

        Not judged
          30 marks can't be traced to the scanner, and may be on the film or part of a picture.

        """,
    }
  })
}

test "the scanner's line is all that's blamed on scratched film" with scenarios {
  var scans = scratched_film()
  for at in 6..10 { scans[at].marks.push(row_line(120)) }
  with_pictures_of(scans, () => {
    expect run_command("batch") == CommandResult {
      stdout: """
        Checked 10 scans of 10 negatives on 10 strips. Rescan 4.

        Worth rescanning
          Strip G, frame 1 (g.pgm)
            scanner dirt #1
          Strip H, frame 1 (h.pgm)
            scanner dirt #1
          Strip I, frame 1 (i.pgm)
            scanner dirt #1
          Strip J, frame 1 (j.pgm)
            scanner dirt #1

        Dirt on the scanner
          #1 in slot 1: a light horizontal line at y 120, on strips G, H, I, J
            first appeared in session 2 (g.pgm), not seen in session 1 (f.pgm)
            still there in session 2 (j.pgm), so clean it before you rescan

        Not judged
          30 marks can't be traced to the scanner, and may be on the film or part of a picture.

        """,
    }
  })
}

const saved_header = "strip,frame,slot,file,reasons\n"

const old_list =
  saved_header + "A,1,1,a.txt,highlights\nB,1,1,b.txt,highlights\nC,1,1,c.txt,shadows\n"

test "the saved list has the report's negatives, in its order" with scenarios {
  rows = "b1.txt,\"Box 1, B\",1,1,1\na10.txt,A,10,1,1\na2.txt,A,2,1,2\na2-again.txt,A,2,2,3\n"
  scans = [
    ("b1.txt", small.photo(1, [dust_at(19, 13)])),
    ("a10.txt", small.photo(2, [dust_at(19, 13), small_shadow, (area(34, 0, 6, 5), 255)])),
    ("a2.txt", small.photo(3, [small_glare])),
    ("a2-again.txt", small.photo(4, [small_shadow])),
  ]
  command = each("batch --border 0 --save todo.csv", "--save todo.csv --border 0 batch")
  with_batch(rows, scans, () => {
    expect run_command(command) == CommandResult {
      stdout: """
        Checked 4 scans of 3 negatives on 2 strips. Rescan 3.

        Worth rescanning
          Strip A, frame 2 (a2-again.txt)
            shadows cut off: 36 of 1,200 pixels (3.00%)
          Strip A, frame 10 (a10.txt)
            scanner dirt #1
            shadows cut off: 36 of 1,200 pixels (3.00%)
            highlights cut off: 30 of 1,200 pixels (2.50%)
          Strip Box 1, B, frame 1 (b1.txt)
            scanner dirt #1

        Dirt on the scanner
          #1 in slot 1: a light speck of 3 x 3 pixels at x 19, y 13, on strips A, Box 1, B
            first appeared in session 1 (b1.txt), the slot's first scan of that size
            not seen after session 1 (a10.txt)

        Not judged
          Slot 2 has scans of 40 x 30 pixels from just one strip. Finding dirt there takes two.

        """,
    }

    expect read_file("todo.csv") == """
      strip,frame,slot,file,reasons
      A,2,2,a2-again.txt,shadows
      A,10,1,a10.txt,dirt shadows highlights
      "Box 1, B",1,1,b1.txt,dirt

      """
  })
}

fn with_clean_batch(scene: fn()) {
  scans = [("a.txt", small.photo(1)), ("b.txt", small.photo(2))]
  with_batch("a.txt,A,1,1,1\nb.txt,B,1,1,1\n", scans, scene)
}

test "with nothing to rescan, the saved list has only its first line" with scenarios {
  with_clean_batch(() => {
    expect run_command("batch --save todo.csv") == CommandResult {
      stdout: "Checked 2 scans of 2 negatives on 2 strips. Nothing to rescan.\n",
    }

    expect read_file("todo.csv") == saved_header
  })
}

test "a list beside the scans is replaced, and takes nothing from other headings" with scenarios {
  rows = "a.txt,A,1,1,1\nb.txt,B,1,1,1\nc.txt,C,1,1,1\na2.txt,A,1,1,2\nb2.txt,B,1,2,2\n"
  scans = [
    ("a.txt", small.photo(1, [small_glare])),
    ("b.txt", small.photo(2, [small_glare])),
    ("c.txt", small.photo(3, [small_shadow])),
    ("a2.txt", small.photo(4)),
    ("b2.txt", small.photo(5)),
  ]
  with_batch(rows, scans, () => {
    write_file("batch/todo.csv", old_list)
    expect run_command("batch --border 0 --save batch/todo.csv") == CommandResult {
      stdout: """
        Checked 5 scans of 3 negatives on 3 strips. Rescan 1. Check 1 by eye.

        Worth rescanning
          Strip C, frame 1 (c.txt)
            shadows cut off: 36 of 1,200 pixels (3.00%)

        Check these by eye
          Strip B, frame 1: b2.txt couldn't be checked for dirt

        Already scanned well
          Strip A, frame 1: keep a2.txt

        Not judged
          Slot 2 has scans of 40 x 30 pixels from just one strip. Finding dirt there takes two.

        """,
    }

    expect read_file("batch/todo.csv") == saved_header + "C,1,1,c.txt,shadows\n"
  })
}

test "saved names have the report's spelling, and not their own row's" with scenarios {
  scans = ["a", "b"].map(name => (name, framed.photo(1, [glare])))
  with_batch("a,Roll 7,3A,Left,1\nb, roll 07 ,03a,LEFT,2", scans, () => {
    expect run_command("batch --save todo.csv").stdout.contains("Strip Roll 7, frame 3A (b)\n")
    expect read_file("todo.csv") == saved_header + "Roll 7,3A,Left,b,highlights\n"
  })
}

fn not_saved(message: Str) -> CommandResult {
  CommandResult { exit_code: 3, stderr: "rescan: can't save {message}\n" }
}

test "a list that can't be saved gives no report" with scenarios {
  with_clean_batch(() => {
    expect run_command("batch --save lists/todo.csv")
      == not_saved("lists/todo.csv: no such file or folder")
    expect run_command("batch --save batch") == not_saved("batch: it's a folder")
  })
}

test "the list is never saved over a scan, or over scans.csv" with scenarios {
  name = each("a.txt", "b.txt", "scans.csv")
  path = each("batch/", "./batch//", "batch/../batch/") + name
  with_clean_batch(() => {
    before = read_file_bytes("batch/{name}")
    expect run_command("batch --save {path}")
      == not_saved("{path}: it would replace the batch's {name}")
    expect read_file_bytes("batch/{name}") == before
  })
}

test "the list is never saved over a scan that isn't listed yet" with scenarios {
  with_clean_batch(() => {
    write_file("batch/new/scans.csv", header + "spare.pgm,C,1,1,2\nd.txt,D,1,1,2\n")
    write_file("batch/new/spare.pgm", pgm(small.photo(3)))
    write_file("batch/new/d.txt", pgm(small.photo(4)))
    expect run_command("batch --save batch/new/spare.pgm")
      == not_saved("batch/new/spare.pgm: it would replace a scan")
    expect run_command("batch/new") == CommandResult {
      stdout: "Checked 2 scans of 2 negatives on 2 strips. Nothing to rescan.\n",
    }
  })
}

type Format = bare | with_commas | plain | binary | deep

fn in_format(values: [u8; 6], format: Format) -> List<u8> {
  rows = values.chunks(3).map(row => row.map(value => "{value}").join(" ") + "\n").join("")
  match format {
    :bare => concat([rows])
    :with_commas => concat(["\u{feff}", rows.replace(" ", ",")])
    :plain => concat(["# scanner\nP2 3 2 255\n", rows])
    :binary => concat(["P5 3 2 255\n", values])
    :deep => concat(["P5 3 2 65535\n", values, values])
  }
}

test "a file is replaced only if it wouldn't be read as a scan, whatever its name" (
  values: [u8; 6],
  format: Format,
  cut_at: u8?,
  is_beside_scans: Bool,
) with scenarios {
  whole = in_format(values, format)
  contents = whole.first_items(cut_at else whole.size)
  path = if is_beside_scans { "batch/todo.csv" } else { "todo.csv" }
  with_clean_batch(() => {
    write_file("trial/scans.csv", header + "it,A,1,1,1")
    write_file("trial/it", contents)
    is_scan = run_command("trial").exit_code == 0

    write_file(path, contents)
    outcome = run_command("batch --save {path}")
    if is_scan {
      expect outcome == not_saved("{path}: it would replace a scan")
      expect read_file_bytes(path) == contents
    } else {
      expect outcome.exit_code == 0 and read_file(path) == saved_header
    }
  })
}

test "a file that can't be read isn't replaced, since it may be a scan" with scenarios {
  with_clean_batch(() => {
    write_file("todo.csv", old_list)
    file_details.chmod("todo.csv", 0o200)
    expect run_command("batch --save todo.csv") == not_saved("todo.csv: access is denied")
    expect read_file("todo.csv") == old_list
  })
}

test "a batch that can't be read leaves the saved list as it was" with scenarios {
  with_batch("a.txt,A,1,1,1\nb.txt,B,1,1,1\n", [("a.txt", small.photo(1))], () => {
    write_file("todo.csv", old_list)
    expect run_command("batch --save {each("todo.csv", "new.csv")}")
      == refusal("b.txt: no such file or folder")
    expect read_file("todo.csv") == old_list and read_file("new.csv") is none
  })
}

fn with_list_to_replace(scene: fn()) {
  scans = [("a.txt", small.photo(1, [small_glare])), ("b.txt", small.photo(2))]
  with_batch("a.txt,A,1,1,1\nb.txt,B,1,1,1\n", scans, () => {
    write_file("batch/todo.csv", old_list)
    scene()
  })
}

test "a full or failing disk leaves the old list, and gives no report" with scenarios {
  fault: scenarios.DiskFault = each(:full, :error)
  with_list_to_replace(() => {
    scenarios.set_disk_fault(fault)
    outcome = run_command("batch --save batch/todo.csv")
    expect outcome.exit_code == 3 and outcome.stdout == ""
    expect outcome.stderr.starts_with("rescan: can't save batch/todo.csv: ")
    expect read_file("batch/todo.csv") == old_list
  })
}

test "a kill, a power cut or a disk error never leaves half a list" with scenarios {
  with_list_to_replace(() => {
    scenarios.check_all_or_nothing("batch --save {each("batch/todo.csv", "new.csv")}")
  })
}

test "two runs that save at once leave one whole list" with scenarios {
  with_list_to_replace(() => {
    scenarios.check_concurrent(
      "batch --save batch/todo.csv",
      "batch --clip-limit 50 --save batch/todo.csv",
    )
  })
}

test "--save needs a file" with scenarios {
  with_clean_batch(() => {
    outcome = run_command(each("batch --save", "batch --save --counts", "batch --save="))
    expect outcome.exit_code == 2 and outcome.stdout == "" and outcome.stderr.contains("--save")
  })
}

test "a wrong option is refused" with scenarios {
  with_batch("a,A,1,1,1", [("a", framed.photo(1))], () => {
    expect run_command(
      each(
        "",
        "batch --border 1,2",
        "batch --border -1",
        "batch --clip-limit 101",
        "batch --tolerance -1",
      )
    ).exit_code == 2
  })
}

type Plan = List<Planted> where 1 <= it.size <= 7

fn draw(plan: Planted, seed: Int, is_scratched: Bool) -> Grid {
  var parts = List<Part>()
  if is_scratched { parts.push((area(10, 40 + 8 * plan.strip, 100, 1), 200)) }
  if plan.has_dirt[0] { parts.push((area(95 + plan.shift(), 20, 3, 3), 250)) }
  if plan.has_dirt[1] { parts.push((streak.0.shifted(plan.shift(), 0), streak.1)) }
  if plan.shadow is some(width) { parts.push((area(20, 16, width, 12), 0)) }
  if plan.glare is some(width) { parts.push((area(50, 16, width, 12), 255)) }
  framed.photo(seed, parts)
}

test "the report says just what was planted" (plan: Plan, scratched: [Bool; 3]) with scenarios {
  check_report(plan.map(each => Planted { ..each, placing: none }), scratched)
}

test "the report says just what was planted, if some scans are placed" (
  plan: Plan,
  scratched: [Bool; 3],
) with scenarios {
  check_report(plan, scratched)
}

test "the report says just what was planted, if all scans are placed in one slot" (
  plan: Plan,
  scratched: [Bool; 3],
) with scenarios {
  in_one_view = plan.map(each => {
    placing = Placing { crop: each.placing?.crop else Crop.far, is_fine: false }
    Planted { ..each, is_in_slot_2: false, placing }
  })

  check_report(in_one_view, scratched)
}

fn check_report(plan: [Planted], scratched: [Bool; 3]) {
  has_glass_columns = plan.any(each => each.placing is not none)
  var list: Text = if has_glass_columns { glass_header } else { header }
  var scans = List<(Text, Grid)>(), rows = List<Row>()
  for at, each in plan {
    list += "f{at},{each.strip},{each.frame},{each.slot()},{each.session + 9}"
    if has_glass_columns {
      list += each.dpi().map(dpi => ",{100 - each.shift()},200,{dpi}") else ",,,"
    }

    list += "\n"
    scans.push(("f{at}", draw(each, at, scratched[each.strip])))
  }

  for session in 0..3 {
    for at, planted in plan {
      if planted.session == session { rows.push(Row { file: "f{at}", at: rows.size, planted }) }
    }
  }

  with_list(list, scans.map(((name, grid)) => (name[..], grid)), () => {
    expected = CommandResult { stdout: model.expected_report(rows, scratched) }
    expect run_command("batch --clip-limit 3") == expected
    expect run_command("batch --clip-limit 3 --save todo.csv") == expected
    expect read_file("todo.csv") == model.expected_list(rows)
    table = run_command("batch --counts").stdout.lines().map(line => line.words().list().join(" "))
    expect table.last_items(rows.size) == rows.map(row => {
      Planted { strip, frame, session, .. } = row.planted
      "{row.file} {strip} {frame} {row.planted.slot()} {session + 9} 10,10,10,10 6,000"
        + " {12 * (row.planted.shadow else 0)} {12 * (row.planted.glare else 0)}"
    })
  })
}
