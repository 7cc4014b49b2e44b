import ./drawing { area, examined, placed, row_line, speck }
import ./model { Few }

// The scans that show each scratch.
fn scratched(scans: [Scan]) -> List<List<Size>> {
  find(scans, dirt.find(scans, 3), 3).map(scratch => scratch.sightings.map(seen => seen.scan))
}

test "a line through two frames of one strip is a scratch" {
  expect scratched([
    examined("A 1 left", [row_line(100)]),
    examined("A 2 middle", [row_line(300)]),
    examined("A 3 right", [row_line(105)]),
    examined("B 1 middle", [row_line(100)]),
  ]) == [[0, 2]]
}

test "two scans of one negative aren't a scratch" {
  rescan = examined(each("A 1 left", "A 1 right"), [row_line(100)])
  expect scratched([examined("A 1 left", [row_line(100)]), rescan]).is_empty()
}

test "only lines of one direction and shade make a scratch" {
  other = each(
    speck(100, 100),
    Mark { ..row_line(100), shade: :dark },
    Mark { shape: :column_line, shade: :light, area: area(150, 0, 1, 400) },
  )
  expect scratched([examined("A 1 left", [row_line(100)]), examined("A 2 right", [other])])
    .is_empty()
}

test "a scratch may drift, and be scanned in any order and at any size" {
  expect scratched([
    examined("A 1 left", [row_line(100)]),
    Scan { ..examined("A 3 right", [row_line(228)]), width: 1200, height: 800 },
    examined("A 2 middle", [row_line(107)]),
  ]) == [[0, 1, 2]]
}

test "the scanner's line isn't a scratch, even in slots that held just one strip" {
  scans =
    ["A 1 one", "A 2 two", "A 3 three", "B 1 one"].map(label => examined(label, [row_line(100)]))
  expect scratched(scans).is_empty()
}

test "the scanner's line is matched by the glass just if both scans are placed at one dpi" {
  (dirt_dpi, dpi, top) = (each(0, 2400), each(0, 1200, 2400), each(0, 20))
  y = each(80, 100, 120)

  // A dpi of 0 stands for a scan that isn't placed.
  scans = [
    ("A 1 one", 100, 0, dirt_dpi),
    ("B 1 one", 100, 0, dirt_dpi),
    ("A 2 two", y, top, dpi),
    ("A 3 three", y, top, dpi),
  ].map(((label, row, corner, resolution)) => {
    scan = examined(label, [row_line(row)])
    if resolution == 0 { scan } else { placed(scan, 0, corner, resolution) }
  })

  compared = if dpi == 2400 and dirt_dpi == 2400 { y + top } else { y }
  expect scratched(scans).size == Int(compared != 100)
}

test "a scratch lines up in the scans' own pixels, wherever they lay on the glass" {
  a = placed(examined("A 1 left", [row_line(100)]), 0, 50)
  expect scratched([a, placed(examined("A 2 right", [row_line(100)]), 700, 0)]) == [[0, 1]]
  expect scratched([a, placed(examined("A 2 right", [row_line(150)]), 700, 0)]).is_empty()
}

test "a line that a rescan lacks isn't a scratch" {
  expect scratched([
    examined("A 1 left", [row_line(100)]),
    examined("A 2 right", [row_line(100)]),
    examined("A 1 left", []),
  ]).is_empty()
}

test "a scratch may move by a fiftieth of the scan and no more, wherever it is" {
  (y, gap) = (each(100..120), each(8, 9))
  scans = [examined("A 1 left", [row_line(y)]), examined("A 2 right", [row_line(y + 1 + gap)])]
  expect scratched(scans).size == Int(gap == 8)
}

type Lane = Int where 0 <= it <= 4

// Lanes are 6 pixels apart, so a line lines up with those in its own lane and the next.
data Streak { is_upright: Bool, is_dark: Bool, lane: Lane }
type Streaks = List<Streak> where it.size <= 3
data Made { is_strip_a: Bool, frame: Few, is_doubled: Bool, streaks: Streaks }
type Batch = List<Made> where it.size <= 6

fn Streak.is_beside(self, other: Streak) -> Bool {
  @is_upright == other.is_upright and @is_dark == other.is_dark and (@lane - other.lane).abs() <= 1
}

fn Streak.mark(self, scale: Size) -> Mark {
  across = area(0, (100 + 6 * @lane) * scale, 400 * scale, scale)
  Mark {
    shape: if @is_upright { :column_line } else { :row_line },
    shade: if @is_dark { :dark } else { :light },
    area: if @is_upright { across.transposed() } else { across },
  }
}

fn Made.scale(self) -> Size { 1 + Int(@is_doubled) }

// A slow model: each line that all of its negative's scans show, with all that it leads to.
fn plain_scratches(batch: [Made]) -> List<Set<Sighting>> {
  var lines = List<(Size, Streak)>(), scratches = List<Set<Sighting>>()
  for at, made in batch {
    takes = batch.filter(other => other.is_strip_a == made.is_strip_a and other.frame == made.frame)
    for streak in made.streaks {
      if takes.all(other => other.streaks.any(each => each.is_beside(streak))) {
        lines.push((at, streak))
      }
    }
  }

  for line in lines {
    var reached: List<(Size, Streak)> = [line]
    for _ in lines {
      reached = lines.filter(((at, streak)) => {
        batch[at].is_strip_a == batch[line.0].is_strip_a
          and reached.any(each => each.1.is_beside(streak))
      })
    }

    if reached.all(((at, _)) => batch[at].frame == batch[line.0].frame) { continue }
    scratches.push_unique(Set.of(reached.map(((at, streak)) => {
      Sighting { scan: at, mark: streak.mark(batch[at].scale()) }
    })))
  }

  scratches
}

test "the scratches are those of a plain model" (batch: Batch) {
  scans = batch.map(made => {
    marks = made.streaks.map(streak => streak.mark(made.scale())) + [speck(100, 100)]
    side = 400 * made.scale()
    Scan { ..examined("{made.is_strip_a} {made.frame} left", marks), width: side, height: side }
  })

  found = find(scans, [], 3).map(scratch => Set.of(scratch.sightings))
  expected = plain_scratches(batch)
  expect found.size == expected.size and expected.all(scratch => found.has(scratch))
}
