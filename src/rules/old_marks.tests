// An old mark on the film doesn't hide the dirt that later lands there, or give it its date.
import random
import server/scenarios { CommandResult, run_command }
import ../dirt { blamed, blamed_rows, find }
import ../drawing { area, examined, placed, row_line, speck }
import ../film {
  Age, Film, Nudge, OldMark, fifteen_strips, in_sessions, lined, mark_at, named, one_line_each,
  scattered, speckled, with_mark,
}
import ../main { listed, one_not_judged, with_pictures_of }
import ../photos { with_glare }
import ../scan { Scan }

test "a mark on the strip just before the dirt gives way, if the dirt is steadier without it" {
  expect blamed_rows([97, 100, 100, 100, 101]) == [[1, 2, 3, 4]]
  expect blamed_rows([97, 100, 101, 100, 101]) == [[1, 2, 3, 4]]
  expect blamed_rows([97, 94, 100, 100, 100, 101]).has([2, 3, 4, 5])
  scans = fifteen_strips([130]) + one_line_each([97, 100, 100, 101])
  expect blamed(scans) == [[16, 17, 18]]
}

test "dirt that creeps is still measured from its first mark" {
  expect blamed_rows([100, 103, each(104, 106)]) == [[0, 1]]
  expect blamed_rows([100, 101, 102, 103, 104]) == [[0, 1, 2, 3]]
  expect blamed_rows([100, 102, 104, 104, 104]) == [[0, 1], [2, 3, 4]]
}

test "two strips running aren't a lone mark, so an old mark still gives way for them" {
  expect blamed_rows([97, 100, 100, 100, 0, 100, 101]) == [[1, 2, 3, 5, 6]]
  expect blamed_rows([97, 100, 100, 100, 101, 100]) == [[1, 2, 3, 4, 5]]
}

test "old marks that each have a gap after them are all left out for the dirt's last scans" {
  expect blamed_rows([97, 0, 98, 0, 100, 100, 100, 0, 101, 0, 102]).has([4, 5, 6, 8, 10])
}

test "on scratched film, a first mark that luck could have put there may be an old one" {
  (first, scratches) = (each(200, 202), [20, 100, 300].map(y => row_line(y)))
  scans = [
    with_mark(examined("A 1 left", scratches), row_line(first)),
    with_mark(examined("A 2 left", scratches), row_line(202)),
    examined("B 1 left", [row_line(203)]),
  ]
  expect blamed(scans) == if first == 200 { [[1, 2]] } else { [[0, 1, 2]] }
}

test "a scratch through many frames doesn't hide the dirt, even on its own strip" {
  rows = [97, 97, 97, 97, 97, 97, 100, 100, 100, 101]
  (frames, strip) = each((6, 1), (1, 0))
  scratched = List.filled_by(frames, at => examined("0 {at} left", [row_line(rows[at])]))
  dirty = List.filled_by(4, at => examined("{strip + at} 9 left", [row_line(rows[6 + at])]))
  scans = scratched + [examined("0 8 left", [])] + dirty
  expect blamed(scans) == [List.filled_by(4, at => frames + 1 + at)]
}

test "two old specks in one scan don't share out the dirt that lands between them" {
  var scans = Wear.light.film(are_lines: false).strips(10)
  scans[4].marks.extend([speck(5, 8), speck(12, 8)])
  for at in 6..10 { scans[at].marks.push(speck(8 + at % 2, 8)) }
  expect blamed(scans) == [[6, 7, 8, 9]]
}

test "a speck of the film's, long before, doesn't hide the dirt or give it its date" {
  last = each(32, 39)
  var scans = speckled.strips(40)
  scans[2].marks.push(speck(8, 5))
  for at in 30..=last { scans[at].marks.push(speck(5, 5)) }
  expect blamed(scans).has(List.filled_by(last - 29, at => 30 + at))
}

test "dirt that the pictures hide for long keeps its date, if luck is unlikely to match it" {
  (specks, nudge) = each((40, 0), (1, 3))
  var scans = List.filled_by(40, at => examined("{at} 1 left", scattered(specks, at)))
  scans[2].marks.push(speck(5 + nudge, 5))
  for at in 30..36 { scans[at].marks.push(speck(5, 5)) }
  expect blamed(scans).has([2, 30, 31, 32, 33, 34, 35])
}

test "dirt that only rescans show isn't dated by a speck in a first scan" {
  films = speckled.strips(40)
  var scans = films + films
  for at in [2, 42] { scans[at].marks.push(speck(8, 5)) }
  for at in 70..76 { scans[at].marks.push(speck(5, 5)) }
  expect blamed(scans).has([70, 71, 72, 73, 74, 75])
}

test "the specks of a hundred earlier strips don't get a dirty scan left off" {
  var rng = random.new(each(0..20))
  var scans = List.filled_by(110, at => examined("{at} 1 left", scattered(40, rng.below(1 << 30))))
  scans[rng.below(90)].marks.push(speck(rng.between(4, 12), rng.between(4, 12)))
  for at in 100..110 {
    scans[at].marks.push(speck(rng.between(7, 9), rng.between(7, 9)))
  }

  dirty = List.filled_by(10, at => 100 + at)
  expect blamed(scans).any(piece => piece.last_items(10) == dirty)
}

test "a line that rescans show first is one piece of dirt, whatever was there long before" {
  (films, count) = (each(fifteen_strips([100]), fifteen_strips([100, 130])), each(1, 3))
  rescans = films[5..5 + count].map(film => with_mark(film, row_line(100)))
  scans = films + rescans + one_line_each([100, 100, 100])
  expect blamed(scans) == [List.filled_by(count + 3, at => 15 + at)]
}

test "a negative's own scratch counts as the dirt only in a rescan that's amid the dirt" {
  (films, before) = (fifteen_strips([each(98, 100), 130]), each(0..=3))
  var scans = films + one_line_each([100, 100, 100])
  scans.insert(15 + before, films[0])
  all_four: List<Size> = [15, 16, 17, 18]
  expected = all_four.filter(at => at != 15 + before or 0 < before < 3)
  expect blamed(scans) == [expected]
}

type Lasting = Int where 4 <= it <= 8
type Early = Int where 0 <= it <= 9
type Aside = Int where 2 <= it <= 3
data Chance { is_later: Bool, strip: Early, right: Aside, down: Nudge }
type Chances = List<Chance> where it.size <= 2

test "dirt is listed just while it was there, whatever the film had there long before or after" (
  seed: u8,
  lasting: Lasting,
  chances: Chances,
  is_rescanned: Bool,
) {
  var scans = speckled.strips(80, seed)
  var shown: List<Size> = List.filled_by(lasting, at => 36 + at)
  for at in shown { scans[at].marks.push(speck(5, 5)) }
  for chance in chances {
    at = chance.strip + if chance.is_later { 70 } else { 0 }
    scans[at].marks.push_unique(speck(5 + chance.right, 5 + chance.down))
  }

  if is_rescanned {
    shown.push(scans.size)
    scans.push(scans[37])
  }

  at_edge = find(scans, 3).filter(dirt => dirt.sightings().any(seen => seen.mark == speck(5, 5)))
  expect at_edge.map(dirt => dirt.sightings().map(seen => seen.scan)) == [shown]
}

// How the film itself is marked, well away from x 12, y 12, where the dirt lands.
table Wear | specks: Size | lines: Size {
  clean    | 0            | 0
  light    | 1            | 1
  heavy    | 40           | 3
}

fn Wear.film(self, are_lines: Bool) -> Film {
  Film {
    marks: if are_lines { @lines } else { @specks },
    are_lines,
    corners: area(30, 30, 561, 361),
  }
}

// The pieces of dirt around x 12, y 12, each by the scans that show it.
fn blamed_in_corner(scans: [Scan]) -> List<List<Size>> {
  find(scans, 3)
    .filter(dirt => dirt.first.mark.area.top < 20)
    .map(dirt => dirt.sightings().map(seen => seen.scan))
}

type OldMarks = List<OldMark> where 1 <= it.size <= 2
type Wobbles = List<(Bool, Bool)> where 4 <= it.size <= 7

test "old marks on the film never hide dirt that lands near them, or split it" (
  seed: u8,
  wear: Wear,
  is_line: Bool,
  old_marks: OldMarks,
  wobbles: Wobbles,
  is_placed: Bool,
) {
  var scans = wear.film(is_line).strips(30 + wobbles.size, seed)
  for each in old_marks {
    scans[29 - each.age].marks.push_unique(mark_at(is_line, each.x, each.y))
  }

  for at, (right, down) in wobbles {
    scans[30 + at].marks.push(mark_at(is_line, 12 + Int(right), 12 + Int(down)))
  }

  pieces = blamed_in_corner(scans.map(scan => if is_placed { placed(scan, 70, 90) } else { scan }))
  dirty = List.filled_by(wobbles.size, at => 30 + at)
  expect dirty.all(at => pieces.any(piece => piece.has(at)))

  // It's only split if it may have crept from the very strip before, or if spotless film has two
  // marks that each match a part of it, so that nothing is in doubt.
  if old_marks.all(each => each.age > 0) and (wear != :clean or old_marks.size == 1) {
    expect pieces.any(piece => piece.last_items(dirty.size) == dirty)
  }
}

// Which negative each scan of the dirt is of: a new one, or the one from so many strips before.
type Takes = List<Age?> where 4 <= it.size <= 7

test "an old mark on the film never hides dirt in rescans, wherever those come" (
  seed: u8,
  wear: Wear,
  is_line: Bool,
  old_mark: OldMark,
  takes: Takes,
) {
  var scans = wear.film(is_line).strips(30 + takes.size, seed)
  var rescanned = Set.of([old_mark.age])
  scans[29 - old_mark.age].marks.push(mark_at(is_line, old_mark.x, old_mark.y))
  for at, age in takes {
    if age is some(known) and rescanned.add(known) { scans[30 + at] = scans[29 - known] }
    scans[30 + at].marks.push(mark_at(is_line, 12, 12))
  }

  dirty = List.filled_by(takes.size, at => 30 + at)
  expect blamed_in_corner(scans).any(piece => piece.last_items(dirty.size) == dirty)
}

test "an old scratch beside the scanner's line doesn't get a scan left off" with scenarios {
  (scratch_y, second_y) = (each(97, 150), each(100, 101))
  dirty = [("W", 100), ("X", second_y), ("Y", 100), ("Z", 101)]
  scans = fifteen_strips([scratch_y]) + dirty.map(((strip, y)) => lined(strip, [y], session: 2))
  with_pictures_of(scans, () => {
    expect run_command("batch") == CommandResult {
      stdout: """
        Checked 19 scans of 19 negatives on 19 strips. Rescan 4.

        Worth rescanning
          Strip W, frame 1 (w.pgm)
            scanner dirt #1
          Strip X, frame 1 (x.pgm)
            scanner dirt #1
          Strip Y, frame 1 (y.pgm)
            scanner dirt #1
          Strip Z, frame 1 (z.pgm)
            scanner dirt #1

        Dirt on the scanner
          #1 in slot 1: a light horizontal line at y 100, on strips W, X, Y, Z
            first appeared in session 2 (w.pgm), not seen in session 1 (s14.pgm)
            still there in session 2 (z.pgm), so clean it before you rescan

        Not judged
          15 marks can't be traced to the scanner, and may be on the film or part of a picture.

        """,
    }
  })
}

test "a rescan that's the first to show the dirt isn't kept, and dates it" with scenarios {
  var scans = fifteen_strips([100, 130])
  scans[5] = with_glare(scans[5])
  scans.push(named(lined("S5", [100, 165], session: 2), "again.pgm"))
  with_pictures_of(scans + ["X", "Y", "Z"].map(strip => lined(strip, [100], session: 3)), () => {
    expect run_command("batch") == CommandResult {
      stdout: """
        Checked 19 scans of 18 negatives on 18 strips. Rescan 4.

        Worth rescanning
          Strip S5, frame 1 (again.pgm)
            scanner dirt #1
          Strip X, frame 1 (x.pgm)
            scanner dirt #1
          Strip Y, frame 1 (y.pgm)
            scanner dirt #1
          Strip Z, frame 1 (z.pgm)
            scanner dirt #1

        Dirt on the scanner
          #1 in slot 1: a light horizontal line at y 100, on strips S5, X, Y, Z
            first appeared in session 2 (again.pgm), not seen in session 1 (s14.pgm)
            still there in session 3 (z.pgm), so clean it before you rescan

        Not judged
          17 marks can't be traced to the scanner, and may be on the film or part of a picture.

        """,
    }
  })
}

test "a scratch on the strip before is left out of dirt that's steadier without it" with scenarios {
  scans = in_sessions(one_line_each([97, 100, 100, 100, 101]), [1, 2, 2, 2, 2])
  with_pictures_of(scans, () => {
    expect run_command("batch") == CommandResult {
      stdout: """
        Checked 5 scans of 5 negatives on 5 strips. Rescan 4.

        Worth rescanning
        {listed("B C D E")}

        Dirt on the scanner
          #1 in slot 1: a light horizontal line at y 100, on strips B, C, D, E
            first appeared in session 2 (b.pgm), not seen in session 1 (a.pgm)
            still there in session 2 (e.pgm), so clean it before you rescan

        {one_not_judged}

        """,
    }
  })
}

test "dirt that creeps past the tolerance goes on as a second piece" with scenarios {
  scans = in_sessions(one_line_each([100, 102, 104, 104, 104]), [1, 1, 2, 2, 2])
  with_pictures_of(scans, () => {
    expect run_command("batch") == CommandResult {
      stdout: """
        Checked 5 scans of 5 negatives on 5 strips. Rescan 5.

        Worth rescanning
        {listed("A B")}
        {listed("C D E").replace("#1", "#2")}

        Dirt on the scanner
          #1 in slot 1: a light horizontal line at y 100, on strips A, B
            first appeared in session 1 (a.pgm), the slot's first scan of that size
            not seen after session 1 (b.pgm)
          #2 in slot 1: a light horizontal line at y 104, on strips C, D, E
            first appeared in session 2 (c.pgm), not seen in session 1 (b.pgm)
            still there in session 2 (e.pgm), so clean it before you rescan

        """,
    }
  })
}

test "an old scratch before a gap doesn't hide the dirt's last scan, after another" with scenarios {
  scans = in_sessions(one_line_each([97, 0, 100, 100, 100, 0, 101]), [1, 1, 2, 2, 2, 2, 3])
  with_pictures_of(scans, () => {
    expect run_command("batch") == CommandResult {
      stdout: """
        Checked 7 scans of 7 negatives on 7 strips. Rescan 4.

        Worth rescanning
        {listed("C D E G")}

        Dirt on the scanner
          #1 in slot 1: a light horizontal line at y 100, on strips C, D, E, G
            first appeared in session 2 (c.pgm), not seen in session 1 (b.pgm)
            may be hidden by the picture in f.pgm
            still there in session 3 (g.pgm), so clean it before you rescan

        {one_not_judged}

        """,
    }
  })
}
