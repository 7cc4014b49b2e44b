// A lone mark that comes after the dirt has gone takes none of its scans running out of it.
import server/scenarios { CommandResult, run_command }
import ../dirt { blamed, blamed_rows, find }
import ../drawing { area, cropped, examined, placed, row_line, speck }
import ../film {
  Around, OldMark, in_sessions, lined, mark_at, named, one_line_each, spotless, with_mark,
}
import ../main { listed, one_not_judged, with_pictures_of }
import ../mark { Mark }
import ../photos { sized, with_glare }
import ../scan { Scan }

test "a lone mark takes no scan out of the dirt, even if the first could be an old mark" {
  expect blamed_rows([97, 100, 100, 100, 0, 101]) == [[0, 1, 2, 3]]
  expect blamed_rows([97, 100, 100, 100, 0, 101, 0, 106]) == [[0, 1, 2, 3]]
  expect blamed_rows([100, 100, 0, 102, 102, 102, 0, 105]) == [[0, 1, 3, 4, 5]]
  expect blamed_rows([100, 101, 102, 102, 102, 0, 105, 0, 102, 102]) == [[0, 1, 2, 3, 4, 8, 9]]
  expect blamed_rows([100, 0, 97, 100, 103, 0, 96]) == [[0, 2, 3, 4]]
}

test "a lone mark doesn't change whether dirt has crept, near it or far off" {
  y = each(95, 101, 107, 200)
  expect blamed_rows([100, 103, 104, 0, y])[0][..2] == [0, 1]
  expect blamed_rows([97, 100, 100, 100, 101, 0, y]).any(piece => piece.starts_with([1, 2, 3, 4]))
}

test "a lone mark takes no scan out of the dirt by matching the film's only look-alike" {
  expect blamed_rows([105, 0, 97, 100, 101, 0, each(0, 106)]).has([3, 4])
}

test "a lone mark takes no scan out of the earlier of two pieces" {
  expect blamed_rows([100, 102, 0, 104, 104, 0, 101]) == [[0, 1, 6], [3, 4]]
  expect blamed_rows([100, 102, 0, 102, 0, 105, 105]) == [[0, 1, 3], [5, 6]]
  expect blamed_rows([100, 99, 98, 0, 102, 102, 0, 97, 0, 105, 105, 105])[0][..3] == [0, 1, 2]
}

test "a lone mark doesn't get an old scratch blamed in place of the dirt" {
  scratched = List
    .filled_by(3, at => examined("old {at} left", [row_line(97)]))
    .map(scan => Scan { ..scan, height: 240 })
  scans = scratched + one_line_each([0, 101, 101, 101, 0, 100])
  expect blamed(scans) == [[4, 5, 6, 8]]
}

test "a lone mark doesn't start a piece of its own with the dirt's later scans" {
  expect blamed_rows([100, 100, 0, 104, 0, 102, 102]) == [[0, 1, 5, 6]]
}

test "a lone mark doesn't make one strip's frames a rival to the dirt" {
  rows = [103, 104, 104, 104]
  frames = List.filled_by(4, at => examined("B {at} left", [row_line(rows[at])]))
  (first, last) = (examined("A 1 left", [row_line(100)]), examined("D 1 left", [row_line(105)]))
  expect blamed([first] + frames + [examined("C 1 left", []), last])[0] == [0, 1]
}

test "a lone mark that's too late to join the dirt doesn't tip the odds against it" {
  scratched = List.filled_by(each(0..16), n => examined("old{n} 1 left", [row_line(40 + 10 * n)]))
  dirty = each(one_line_each([12, 13]), one_line_each([12, 14]), one_line_each([12, 14, 0, 14]))
  own = List.filled_by(dirty.size, at => with_mark(dirty[at], row_line(300 + 10 * at)))
  clean = List.filled_by(6, n => examined("clean{n} 1 left", []))
  scans = scratched + each(dirty, own).map(scan => Scan { ..scan, height: 400 }) + clean
  after = blamed(scans + [examined("last 1 left", [row_line(each(9, 15))])])
  expect blamed(scans + [examined("last 1 left", [])])
    .all(piece => after.any(kept => kept.starts_with(piece)))
}

// Placed strips with lines in these rows, one with none that begins at `top`, and one with `last`.
fn blamed_past_crop(rows: [Size], top: Size, last: Size) -> List<List<Size>> {
  var scans = one_line_each(rows + [last]).map(scan => placed(scan, 0, 0))
  scans.insert(rows.size, cropped("gap 1 left", area(0, top, 600, 200), []))
  blamed(scans)
}

test "a placed scan that doesn't cover the dirt doesn't make its next mark a lone one" {
  top = each(93..=99)
  expect blamed_past_crop([97, 100, 100, 100], top, 101)
    == if top == 93 { [[0, 1, 2, 3]] } else { [[1, 2, 3, 5]] }
}

test "a placed scan shows that the dirt has gone if it covers just its first mark" {
  expect blamed_past_crop([97, 100, 100, 100, 101], 96, 101) == [[1, 2, 3, 4, 6]]
  expect blamed_past_crop([103, 102, 103, 101, 103, 0, 102, 101, 99], 98, 102)
    == [[1, 2, 3, 4, 6, 7, 8, 10]]
  expect blamed_past_crop([100, 102, 100, 101, 102, 0, 104, 102, 100], 98, 99)
    == [[1, 2, 3, 4, 6, 7, 8, 10]]
}

// Within the tolerance of x 12, y 12, where the dirt is first seen.
type Close = Int where 9 <= it <= 15
data Spot { x: Close, y: Close }
type Spots = List<Spot> where 1 <= it.size <= 6
type Gap = Int where 1 <= it <= 6

// Dirt that shows in scans running, then some strips that lack it, and then a last strip.
data Visit {
  is_line: Bool,
  is_first_a_rescan: Bool,
  spots: Spots,          // where the dirt is after its first scan
  hidden_before: Gap?,   // a scan that lacks it may come before any of those but the first
  gap: Gap,              // how many strips lack it
  gap_top: Close?,       // the scans may be placed, and the gap's crops then begin near the dirt
  has_two_frames: Bool,  // whether the last strip has, so that a scratch can run through both
}

// Adds the dirt and the gap to some earlier scans. Returns the scans that show the dirt.
fn Visit.add_to(self, edit scans: List<Scan>) -> List<Size> {
  if @is_first_a_rescan { scans.insert(0, examined("first 1 left", [])) }
  var dirty: List<Size> = [scans.size]
  scans.push(examined("first 1 left", [mark_at(@is_line, 12, 12)]))
  for at, spot in @spots {
    if @hidden_before == at { scans.push(examined("hidden 1 left", [])) }
    dirty.push(scans.size)
    scans.push(examined("dirty{at} 1 left", [mark_at(@is_line, spot.x, spot.y)]))
  }

  scans = scans.map(scan => @on_glass(scan))
  for at in 0..@gap {
    // Of placed scans only the first covers the dirt, and it may have no room to spare.
    label = "gap{at} 1 left"
    scans.push(match @gap_top {
      some(top) => cropped(label, area(0, if at == 0 { top - 7 } else { top }, 600, 380), [])
      none => examined(label, [])
    })
  }

  dirty
}

fn Visit.on_glass(self, scan: Scan) -> Scan {
  if @gap_top is none { scan } else { placed(scan, 0, 0) }
}

fn Visit.last_strip(self, marks: [Mark]) -> List<Scan> {
  List.filled_by(1 + Int(@has_two_frames), frame => @on_glass(examined("last {frame} left", marks)))
}

// Expects each piece of dirt that has gone to keep its scans running, if the last strip has a mark.
fn Visit.check_lone_mark(self, scans: [Scan], mark: Mark) {
  after = blamed(scans + @last_strip([mark]))
  for dirt in find(scans + @last_strip([]), 3) {
    has_gone = scans[scans.size - @gap].covers(dirt.first, scans, 3)
    running =
      dirt.sightings().map(seen => seen.scan).filter(at => dirt.is_in(at - 1) or dirt.is_in(at + 1))
    expect not has_gone or after.any(piece => running.all(at => piece.has(at)))
  }
}

test "a lone mark after the dirt has gone joins it if it's near its first, and changes no more" (
  visit: Visit,
  x: Around,
) {
  var scans = List<Scan>()
  dirty = visit.add_to(edit scans)
  for y in 6..=18 {
    last = visit.last_strip([mark_at(visit.is_line, x, y)])
    is_near = 9 <= y <= 15 and (visit.is_line or 9 <= x <= 15)
    joined: List<Size> = List.filled_by(if is_near { last.size } else { 0 }, at => scans.size + at)
    expect blamed(scans + last) == [dirty + joined]
  }
}

test "a lone mark takes no scan out of dirt that has an old mark before it" (
  visit: Visit,
  old_mark: OldMark,
  x: Around,
) {
  var scans = spotless.strips(1 + old_mark.age % 3)
  scans[0].marks.push(mark_at(visit.is_line, old_mark.x, old_mark.y))
  _ = visit.add_to(edit scans)
  for y in 6..=18 { visit.check_lone_mark(scans, mark_at(visit.is_line, x, y)) }
}

// No two of the film's marks coincide here, so there's no other recurrence to weigh.
test "a lone mark doesn't tip the odds against the dirt, however marked the film was before" (
  visit: Visit,
  is_dirty_film_marked: Bool,
  x: Around,
  y: Around,
) {
  for strips in 0..=15 {
    var scans = spotless.strips(strips)
    dirty = visit.add_to(edit scans)
    for at in 0..scans.size - visit.gap {
      if is_dirty_film_marked or not dirty.has(at) {
        scans[at].marks.push(mark_at(visit.is_line, 50, 40 + 10 * at))
      }
    }

    visit.check_lone_mark(scans, mark_at(visit.is_line, x, y))
  }
}

test "a later scratch doesn't get the dirt's first scan left off" with scenarios {
  scans = one_line_each([100, 101, 102, 102, 102, 0, 0, 0, 105])
  with_pictures_of(in_sessions(scans, [1, 2, 2, 2, 2, 3, 3, 3, 4]), () => {
    expect run_command("batch") == CommandResult {
      stdout: """
        Checked 9 scans of 9 negatives on 9 strips. Rescan 5.

        Worth rescanning
        {listed("A B C D E")}

        Dirt on the scanner
          #1 in slot 1: a light horizontal line at y 100, on strips A, B, C, D, E
            first appeared in session 1 (a.pgm), the slot's first scan of that size
            not seen after session 2 (e.pgm)

        {one_not_judged}

        """,
    }
  })
}

test "a later scratch isn't listed in place of the dirt's first scan" with scenarios {
  scans = in_sessions(one_line_each([100, 102, 101, 102, 0, 104]), [1, 2, 2, 2, 3, 4])
  with_pictures_of(scans, () => {
    expect run_command("batch") == CommandResult {
      stdout: """
        Checked 6 scans of 6 negatives on 6 strips. Rescan 4.

        Worth rescanning
        {listed("A B C D")}

        Dirt on the scanner
          #1 in slot 1: a light horizontal line at y 100, on strips A, B, C, D
            first appeared in session 1 (a.pgm), the slot's first scan of that size
            not seen after session 2 (d.pgm)

        {one_not_judged}

        """,
    }
  })
}

test "a later scratch doesn't get a dirty rescan kept" with scenarios {
  cut_off = named(with_glare(lined("A", [])), "old.pgm")
  scans = in_sessions(one_line_each([100, 101, 102, 102, 102, 0, 105]), [2, 3, 3, 3, 3, 4, 5])
  with_pictures_of([cut_off] + scans, () => {
    expect run_command("batch") == CommandResult {
      stdout: """
        Checked 8 scans of 7 negatives on 7 strips. Rescan 5.

        Worth rescanning
        {listed("A B C D E")}

        Dirt on the scanner
          #1 in slot 1: a light horizontal line at y 100, on strips A, B, C, D, E
            first appeared in session 2 (a.pgm), not seen in session 1 (old.pgm)
            not seen after session 3 (e.pgm)

        {one_not_judged}

        """,
    }
  })
}

test "a later speck doesn't split the dirt in two" with scenarios {
  dirty = [(31, 19), (30, 19), (31, 21), (31, 21), (30, 21), (31, 21), (31, 21)]
  var scans = in_sessions(one_line_each([0; 10]), [1, 1, 2, 2, 2, 2, 2, 3, 3, 4])
  for at, (x, y) in dirty { scans[at].marks.push(speck(x - 1, y - 1)) }
  scans[9].marks.push(speck(30, 23))
  with_pictures_of(scans, sized(60, 40), () => {
    expect run_command("batch") == CommandResult {
      stdout: """
        Checked 10 scans of 10 negatives on 10 strips. Rescan 7.

        Worth rescanning
        {listed("A B C D E F G")}

        Dirt on the scanner
          #1 in slot 1: a light speck of 3 x 3 pixels at x 31, y 19, on strips A, B, C, D, E, F, G
            first appeared in session 1 (a.pgm), the slot's first scan of that size
            not seen after session 2 (g.pgm)

        {one_not_judged}

        """,
    }
  })
}

test "a later scratch takes no placed scan out of the dirt" with scenarios {
  var scans = in_sessions(one_line_each([100, 99, 103, 101, 0, 105]), [1, 2, 2, 2, 3, 4])
  for at, top in [200, 203, 198, 201, 200, 199] { scans[at] = placed(scans[at], 50, top) }
  with_pictures_of(scans, () => {
    expect run_command("batch") == CommandResult {
      stdout: """
        Checked 6 scans of 6 negatives on 6 strips. Rescan 4.

        Worth rescanning
        {listed("A")} (y 100)
        {listed("B")} (y 99)
        {listed("C")} (y 103)
        {listed("D")} (y 101)

        Dirt on the scanner
          #1 in slot 1: a light horizontal line at y 300 on the glass at 2400 dpi, on strips A, B, C, D
            first appeared in session 1 (a.pgm), the first scan that covers it
            not seen after session 2 (d.pgm)

        {one_not_judged}

        """,
    }
  })
}

test "a later scratch doesn't get the dirt put down to luck" with scenarios {
  scans = in_sessions(one_line_each([100, 130, 0, 140]), [1, 1, 2, 3])
  with_pictures_of(scans, () => {
    expect run_command("batch --tolerance 30").stdout
      .contains("Rescan 2.\n\nWorth rescanning\n{listed("A B")}")
  })
}

test "two frames of one strip are scans running, so a lone mark takes neither" with scenarios {
  var scans = in_sessions(one_line_each([100, 0, 102, 102, 102, 0, 105]), [1, 2, 2, 2, 2, 3, 4])
  var second_frame = named(scans[0], "a2.pgm")
  second_frame.entry.frame = "2"
  scans.insert(1, second_frame)
  with_pictures_of(scans, () => {
    expect run_command("batch") == CommandResult {
      stdout: """
        Checked 8 scans of 8 negatives on 7 strips. Rescan 5.

        Worth rescanning
        {listed("A")}
          Strip A, frame 2 (a2.pgm)
            scanner dirt #1
        {listed("C D E")}

        Dirt on the scanner
          #1 in slot 1: a light horizontal line at y 100, on strips A, C, D, E
            first appeared in session 1 (a.pgm), the slot's first scan of that size
            may be hidden by the picture in b.pgm
            not seen after session 2 (e.pgm)

        {one_not_judged}

        """,
    }
  })
}
