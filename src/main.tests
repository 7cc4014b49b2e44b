// These tests run the real main on a simulated machine. Those of single rules are in rules/, and
// use the helpers here.
import server/scenarios { CommandResult, read_file, run_command, write_file }
import ./drawing { area, blank, pgm }
import ./grid { Grid }
import ./model { Crop, Placing, Planted, Row }
import ./photos {
  Backdrop, Part, dust, dust_at, framed, glare, pinhole, scratch, sized, small, streak,
}
import ./scan { Scan }

pub const header = "file,strip,frame,slot,session\n"
pub const border_header = "file,strip,frame,slot,session,border\n"
pub const glass_header = "file,strip,frame,slot,session,glass_x,glass_y,dpi\n"

pub fn with_batch(rows: Str, scans: [(Str, Grid)], scene: fn()) {
  with_list(header + rows, scans, scene)
}

pub fn with_list(list: Str, scans: [(Str, Grid)], scene: fn()) {
  scenarios.run(main, autostart: false, files: [("batch/scans.csv", list)], () => {
    for (name, grid) in scans { write_file("batch/{name}", pgm(grid)) }
    scene()
  })
}

pub fn refusal(message: Str) -> CommandResult {
  CommandResult { exit_code: 1, stderr: "rescan: {message}\n" }
}

// Runs a scene on pictures of some examined scans, which are all put in slot 1.
pub fn with_pictures_of(scans: [Scan], backdrop: Backdrop = sized(40, 240), scene: fn()) {
  is_placed = scans.any(scan => scan.entry.placement is not none)
  var list: Text = if is_placed { glass_header } else { header }
  for scan in scans {
    entry = scan.entry
    corner = entry.placement.map(at => ",{at.x},{at.y},{at.dpi}") else ""
    list += "{entry.file},{entry.strip},{entry.frame},1,{entry.session}{corner}\n"
  }

  pictures =
    List.filled_by(scans.size, at => (scans[at].entry.file[..], backdrop.photo_of(scans[at], at)))
  with_list(list, pictures, scene)
}

// The report's lines on the negatives to rescan, if each is a lettered strip with dirt #1.
pub fn listed(strips: Str) -> Text {
  strips.words()
    .map(strip => "  Strip {strip}, frame 1 ({strip.lower_ascii()}.pgm)\n    scanner dirt #1")
    .join("\n")
}

pub const one_not_judged = "Not judged\n  1 mark can't be traced to the scanner, and may be on the film or part of a picture."

test "the whole report, however the sessions are listed" with scenarios {
  sessions = [
    "a1,A,1,1,2027-01-02\na2,A,2,2,2027-01-02\n",
    "b9,B,9,1,2027-01-05\nb10,B,10,2,2027-01-05\nc1,C,1,1,2027-01-05\nc2,C,2,2,2027-01-05\n",
    "c2-again,C,2,2,2027-01-09\nd1,D,1,3,2027-01-09\n",
  ]
  scans = [
    ("a1", framed.photo(1, [scratch])),
    ("a2", framed.photo(2, [scratch])),
    ("b9", framed.photo(3, [dust])),
    ("b10", framed.photo(4, [streak, glare])),
    ("c1", framed.photo(5, [dust])),
    ("c2", framed.photo(6, [streak, pinhole])),
    ("c2-again", framed.photo(7, [pinhole])),
    ("d1", framed.photo(8, [dust])),
  ]
  order = each([0, 1, 2], [2, 0, 1])
  with_batch(order.map(at => sessions[at]).join(""), scans, () => {
    expect run_command("batch") == CommandResult {
      stdout: """
        Checked 8 scans of 7 negatives on 4 strips. Rescan 3.

        Worth rescanning
          Strip B, frame 9 (b9)
            scanner dirt #1
          Strip B, frame 10 (b10)
            scanner dirt #2
            highlights cut off: 500 of 6,000 pixels (8.33%)
          Strip C, frame 1 (c1)
            scanner dirt #1

        Already scanned well
          Strip C, frame 2: keep c2-again

        Dirt on the scanner
          #1 in slot 1: a light speck of 3 x 3 pixels at x 41, y 26, on strips B, C
            first appeared in session 2027-01-05 (b9), not seen in session 2027-01-02 (a1)
            still there in session 2027-01-05 (c1), so clean it before you rescan
          #2 in slot 2: a dark vertical line at x 80, on strips B, C
            first appeared in session 2027-01-05 (b10), not seen in session 2027-01-02 (a2)
            not seen after session 2027-01-05 (c2)

        Damage on the negatives, which another scan won't mend
          Strip A, frames 1, 2: a light scratch near y 50

        Not judged
          3 marks can't be traced to the scanner, and may be on the film or part of a picture.
          Slot 3 has scans of 120 x 80 pixels from just one strip. Finding dirt there takes two.

        """,
    }
  })
}

test "a scan that hides the dirt is named, but isn't listed for a rescan" with scenarios {
  wall: Part = (area(30, 15, 30, 30), 245)
  scans = [
    ("a", framed.photo(1, [dust])),
    ("b", framed.photo(2, [wall, dust])),
    ("c", framed.photo(3, [dust])),
  ]
  with_batch("a,A,1,1,1\nb,B,1,1,1\nc,C,1,1,1", scans, () => {
    text = run_command("batch").stdout
    expect text.contains("    may be hidden by the picture in b\n") and not text.contains("Strip B")
  })
}

test "a slot's first scan at a new size isn't called its first scan" with scenarios {
  scans = [
    ("a", blank(60, 40, 128)),
    ("b", framed.photo(1, [dust])),
    ("c", framed.photo(2, [dust])),
  ]
  with_batch("a,A,1,1,1\nb,B,1,1,2\nc,C,1,1,2", scans, () => {
    expect run_command("batch").stdout
      .contains("first appeared in session 2 (b), the slot's first scan of that size\n")
  })
}

test "the tolerance and the limit on clipping can be changed" with scenarios {
  scans = [("a", framed.photo(1, [dust])), ("b", framed.photo(2, [(area(45, 25, 3, 3), 255)]))]
  with_batch("a,A,1,1,1\nb,B,1,1,1", scans, () => {
    expect run_command("batch").stdout.contains("Nothing to rescan.")
    expect run_command("batch --tolerance 5").stdout
      .contains("session 1 (a), the slot's first scan")
    expect run_command("batch --clip-limit 0.15").stdout.contains("Nothing to rescan.")
    expect run_command("batch --clip-limit 0.14").stdout.contains("9 of 6,000 pixels (0.15%)")
  })
}

test "dirt is dated by its session across a year's end, and may move" with scenarios {
  rows = "c.txt,C,1,1,2027-01-09\na.txt,A,1,1,2026-12-31\nb.txt,B,1,1,2027-01-02\n"
  scans = [
    ("a.txt", small.photo(1)),
    ("b.txt", small.photo(2, [dust_at(15, 13)])),
    ("c.txt", small.photo(3, [dust_at(20, 13)])),
  ]
  with_batch(rows, scans, () => {
    expect run_command("batch --tolerance 5") == CommandResult {
      stdout: """
        Checked 3 scans of 3 negatives on 3 strips. Rescan 2.

        Worth rescanning
          Strip B, frame 1 (b.txt)
            scanner dirt #1
          Strip C, frame 1 (c.txt)
            scanner dirt #1

        Dirt on the scanner
          #1 in slot 1: a light speck of 3 x 3 pixels at x 15, y 13, on strips B, C
            first appeared in session 2027-01-02 (b.txt), not seen in session 2026-12-31 (a.txt)
            still there in session 2027-01-09 (c.txt), so clean it before you rescan

        """,
    }
  })
}

test "a wrong option is refused" with scenarios {
  with_batch("a,A,1,1,1", [("a", framed.photo(1))], () => {
    expect run_command(
      each(
        "",
        "batch --border 1,2",
        "batch --border -1",
        "batch --clip-limit 101",
        "batch --tolerance -1",
      )
    ).exit_code == 2
  })
}

type Plan = List<Planted> where 1 <= it.size <= 7

fn draw(plan: Planted, seed: Int, is_scratched: Bool) -> Grid {
  var parts = List<Part>()
  if is_scratched { parts.push((area(10, 40 + 8 * plan.strip, 100, 1), 200)) }
  if plan.has_dirt[0] { parts.push((area(95 + plan.shift(), 20, 3, 3), 250)) }
  if plan.has_dirt[1] { parts.push((streak.0.shifted(plan.shift(), 0), streak.1)) }
  if plan.shadow is some(width) { parts.push((area(20, 16, width, 12), 0)) }
  if plan.glare is some(width) { parts.push((area(50, 16, width, 12), 255)) }
  framed.photo(seed, parts)
}

test "the report says just what was planted" (plan: Plan, scratched: [Bool; 3]) with scenarios {
  check_report(plan.map(each => Planted { ..each, placing: none }), scratched)
}

test "the report says just what was planted, if some scans are placed" (
  plan: Plan,
  scratched: [Bool; 3],
) with scenarios {
  check_report(plan, scratched)
}

test "the report says just what was planted, if all scans are placed in one slot" (
  plan: Plan,
  scratched: [Bool; 3],
) with scenarios {
  in_one_view = plan.map(each => {
    placing = Placing { crop: each.placing?.crop else Crop.far, is_fine: false }
    Planted { ..each, is_in_slot_2: false, placing }
  })

  check_report(in_one_view, scratched)
}

fn check_report(plan: [Planted], scratched: [Bool; 3]) {
  has_glass_columns = plan.any(each => each.placing is not none)
  var list: Text = if has_glass_columns { glass_header } else { header }
  var scans = List<(Text, Grid)>(), rows = List<Row>()
  for at, each in plan {
    list += "f{at},{each.strip},{each.frame},{each.slot()},{each.session + 9}"
    if has_glass_columns {
      list += each.dpi().map(dpi => ",{100 - each.shift()},200,{dpi}") else ",,,"
    }

    list += "\n"
    scans.push(("f{at}", draw(each, at, scratched[each.strip])))
  }

  for session in 0..3 {
    for at, planted in plan {
      if planted.session == session { rows.push(Row { file: "f{at}", at: rows.size, planted }) }
    }
  }

  with_list(list, scans.map(((name, grid)) => (name[..], grid)), () => {
    expected = CommandResult { stdout: model.expected_report(rows, scratched) }
    expect run_command("batch --clip-limit 3") == expected
    expect run_command("batch --clip-limit 3 --save todo.csv") == expected
    expect read_file("todo.csv") == model.expected_list(rows)
    table = run_command("batch --counts").stdout.lines().map(line => line.words().list().join(" "))
    expect table.last_items(rows.size) == rows.map(row => {
      Planted { strip, frame, session, .. } = row.planted
      "{row.file} {strip} {frame} {row.planted.slot()} {session + 9} 10,10,10,10 6,000"
        + " {12 * (row.planted.shadow else 0)} {12 * (row.planted.glare else 0)}"
    })
  })
}
