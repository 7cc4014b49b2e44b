// Marks on the film that meet by luck aren't blamed on the scanner, and real dirt among them is.
import random
import server/scenarios { CommandResult, run_command }
import ../dirt { blamed, find, groups_in, has_dirt_at_edge }
import ../drawing { area, examined, row_line, speck }
import ../film { Film, Nudge, lined, scattered, speckled, spotless, with_mark }
import ../main { with_pictures_of }
import ../mark { Mark }
import ../scan { Scan }

test "specks that coincide on speckled film aren't dirt" {
  scans = speckled.strips(20, seed: each(0..5))
  expect groups_in(scans).count(group => not group.later.is_empty()) > 30
  expect find(scans, 3).size <= 1
}

test "film doesn't seem clean when most of its specks coincide with another" {
  var scans = speckled.strips(320)
  for at in 300..304 { scans[at].marks.push(speck(5, 5 + at % 2)) }
  groups = groups_in(scans)
  expect 2 * groups.count(group => group.later.is_empty()) < groups.size

  found = blamed(scans)
  expect found.has([300, 301, 302, 303]) and found.size <= 3
}

test "speckled film needs more strips than clean film" {
  var scans = speckled.strips(20)
  for at in [10, 11] { scans[at].marks.push(speck(5, at - 5)) }
  expect blamed(scans).is_empty()
  scans[12].marks.push(speck(5, 5))
  expect blamed(scans) == [[10, 11, 12]]
}

test "an exact match is more convincing than a loose one" {
  (a, b) = (speckled.strips(20)[0], speckled.strips(20)[1])
  first = Scan { ..a, marks: a.marks + [speck(5, 5)] }
  expect blamed([first, Scan { ..b, marks: b.marks + [speck(5, 5)] }]) == [[0, 1]]
  expect blamed([first, Scan { ..b, marks: b.marks + [speck(5, 8)] }]).is_empty()
}

test "two strips are enough for a mark that's unlike the film's own specks" {
  var scans = speckled.strips(20)
  for at in [10, 11] {
    scans[at].marks.push(Mark { ..speck(0, 0), area: area(1, at, 12, 12) })
  }

  expect blamed(scans) == [[10, 11]]
}

test "clean strips don't make a coincidence on two speckled ones convincing" {
  var scans = spotless.strips(100)
  for at, film in speckled.strips(2) { scans[at].marks = film.marks + [speck(5, 5 + 3 * at)] }
  expect blamed(scans).is_empty()
}

type Many = Int where 0 <= it <= 300

test "a recurrence is as convincing as its own strips are clean, whatever the others hold" (
  others: [Many; 3],
  clean: Many,
  nudge: Nudge,
) {
  own = each(0, 200)
  var scans = spotless.strips(5 + clean)
  for at in 0..2 {
    scans[at].marks = scattered(own, at) + [speck(5, 5 + at * nudge)]
  }

  for at, count in others { scans[2 + at].marks = scattered(count, 2 + at) }
  expect has_dirt_at_edge(scans) == (own == 0)
}

test "dirt on every frame of two speckled strips is found" {
  scans = Film { frames: 6 }.strips(2).map(scan => with_mark(scan, speck(5, 5)))
  expect blamed(scans) == [List.filled_by(12, at => at)]
}

type Frames = Int where 2 <= it <= 6

test "dirt on several frames of each of two speckled strips is found in all that show it" (
  seed: u8,
  frames: Frames,
  moves: [Bool?; 12],
) {
  var scans = Film { frames }.strips(2, seed), shown = List<Size>()
  for at in 0..scans.size {
    if at % frames >= 2 and moves[at] is none { continue }
    scans[at].marks.push(speck(5, 5 + Int(moves[at] == true)))
    shown.push(at)
  }

  expect blamed(scans).has(shown)
}

test "marks that the film repeats in each frame are no more evidence for that" (frames: Frames) {
  is_scratched = each(true, false)
  scans = List.filled_by(2 * frames, at => {
    strip = at / frames
    marks = if is_scratched {
      [3 * strip, 100 + 20 * strip, 200 + 20 * strip].map(y => row_line(y))
    } else {
      scattered(40, strip) + [speck(5, 5 + 3 * strip)]
    }

    examined("{strip} {at % frames} left", marks)
  })

  expect blamed(scans).is_empty()
}

test "dirt stays one piece if a far speck stands in for it, at a wide tolerance" {
  var scans = List.filled_by(9, at => examined("{at} 1 left", scattered(40, at)
    .map(mark => Mark { ..mark, area: mark.area.shifted(100, 0) })))
  for at in 0..9 {
    scans[at].marks.push(speck(if at == 4 { 35 } else { 5 }, 5))
  }

  expect blamed(scans, 30).has(List.filled_by(9, at => at))
}

test "a line that the pictures mostly hide isn't evidence against itself" {
  var scans = spotless.strips(10)
  for (at, y) in [(0, 50), (4, 200), (9, 53)] { scans[at].marks.push(row_line(y)) }
  expect blamed(scans) == [[0, 9]]
}

test "lines coincide more easily the fewer places they have" {
  line = each(row_line(0), Mark { ..row_line(0), shape: :column_line, area: area(0, 0, 1, 400) })
  count = each(1..6)
  scans = [0, 1].map(strip => {
    offsets = [3 * strip] + List.filled_by(count, at => 20 + 40 * at + 20 * strip)
    examined("{strip} 1 left", offsets.map(at => Mark { ..line, area: line.area.shifted(at, at) }))
  })

  // Luck would match each of the other lines in 7 of 400 rows, or of 600 columns.
  expect blamed(scans).is_empty() == (count >= 2)
  expect blamed(scans.map(scan => Scan { ..scan, height: 4000 })).is_empty()
    == (count >= if line.shape is :row_line { 4 } else { 2 })
}

test "a picture of a fence doesn't hide the line that two other strips show" {
  var scans = spotless.strips(3)
  for at in 0..2 { scans[at].marks.push(row_line(24)) }
  scans[2].marks = List.filled_by(20, at => row_line(40 + 12 * at))
  expect blamed(scans) == [[0, 1]]
}

const scratched_once = Film { marks: 1, are_lines: true, corners: area(0, 0, 1, 200), height: 200 }

test "film doesn't seem clean when every scratch coincides with another" {
  scans = scratched_once.strips(800)
  expect groups_in(scans).all(group => not group.later.is_empty())
  expect find(scans, 3).size <= 2
}

test "the film's own marks get few negatives listed, however many strips there are" {
  tiny = Film { marks: 1, corners: area(0, 0, 30, 30), width: 33, height: 33 }
  strips = each(25, 100, 400, 800)
  scans = each(scratched_once, tiny).strips(strips, seed: strips)
  expect find(scans, 3).sum(dirt => dirt.sightings().size) <= 4 + strips / 50
}

// Ten strips with scratches at least 10 rows apart. The `dirty` ones also have a line at `y`.
fn ten_scratched_strips(seed: Int, scratches: Size, y: Size, dirty: [Int]) -> List<Scan> {
  var rng = random.new(seed), scans = List<Scan>()
  for strip in 0..10 {
    var rows: List<Size> = if dirty.has(strip) { [y] } else { [] }
    while rows.size < scratches + Int(dirty.has(strip)) {
      row = rng.between(12, 227)
      if rows.all(other => (other - row).abs() >= 10) { rows.push(row) }
    }

    scans.push(lined("{strip}", rows))
  }

  scans
}

test "scratched film has false dirt in at most one batch in four" {
  scratches = each(3, 4, 5)
  batches = List.filled_by(100, seed => ten_scratched_strips(seed, scratches, 0, []))
  expect batches.count(scans => not blamed(scans).is_empty()) <= 25
}

test "a line on four strips running is found in nine scratched batches of ten" {
  scratches = each(3, 4, 5)
  var found = 0
  for seed in 0..100 {
    (y, dirty) = (15 + 2 * seed, List.filled_by(4, at => seed % 7 + at))
    pieces = find(ten_scratched_strips(seed, scratches, y, dirty), 3)
    found += Int(pieces.any(piece => dirty.all(at => piece.mark_in(at) == row_line(y))))
  }

  expect found >= 90
}

// Ten strips, on which many scratches are within the tolerance of another.
fn scratched_film() -> List<Scan> {
  [
    lined("A", [26, 104, 225]),
    lined("B", [46, 135, 186]),
    lined("C", [12, 186, 214]),
    lined("D", [27, 49, 154]),
    lined("E", [78, 146, 193]),
    lined("F", [37, 139, 154]),
    lined("G", [55, 79, 101], session: 2),
    lined("H", [93, 164, 193], session: 2),
    lined("I", [16, 108, 214], session: 2),
    lined("J", [132, 163, 179], session: 2),
  ]
}

test "scratched film isn't blamed on a clean scanner" with scenarios {
  with_pictures_of(scratched_film(), () => {
    expect run_command("batch") == CommandResult {
      stdout: """
        Checked 10 scans of 10 negatives on 10 strips. Nothing to rescan.

        Not judged
          30 marks can't be traced to the scanner, and may be on the film or part of a picture.

        """,
    }
  })
}

test "the scanner's line is all that's blamed on scratched film" with scenarios {
  var scans = scratched_film()
  for at in 6..10 { scans[at].marks.push(row_line(120)) }
  with_pictures_of(scans, () => {
    expect run_command("batch") == CommandResult {
      stdout: """
        Checked 10 scans of 10 negatives on 10 strips. Rescan 4.

        Worth rescanning
          Strip G, frame 1 (g.pgm)
            scanner dirt #1
          Strip H, frame 1 (h.pgm)
            scanner dirt #1
          Strip I, frame 1 (i.pgm)
            scanner dirt #1
          Strip J, frame 1 (j.pgm)
            scanner dirt #1

        Dirt on the scanner
          #1 in slot 1: a light horizontal line at y 120, on strips G, H, I, J
            first appeared in session 2 (g.pgm), not seen in session 1 (f.pgm)
            still there in session 2 (j.pgm), so clean it before you rescan

        Not judged
          30 marks can't be traced to the scanner, and may be on the film or part of a picture.

        """,
    }
  })
}
