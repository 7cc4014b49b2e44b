import random
import ./drawing { area, column_line, cropped, examined, placed, row_line, speck }
import ./film {
  Film, fifteen_strips, lined, mark_at, one_line_each, scattered, shifted, speckled, spotless,
  with_mark,
}
import ./grid { Area }
import ./model { Few }

// The scans that show each piece of dirt.
fn blamed(scans: [Scan], tolerance: u16 = 3) -> List<List<Size>> {
  find(scans, tolerance).map(dirt => dirt.sightings().map(seen => seen.scan))
}

fn is_blamed(a: Mark, b: Mark) -> Bool {
  not blamed([examined("A 1 left", [a]), examined("B 1 left", [b])]).is_empty()
}

test "a mark at one position on two strips is dirt, in every scan that shows it" {
  mark = each(speck(50, 50), row_line(50))
  expect blamed([
    examined("A 1 left", []),
    examined("B 1 left", [mark]),
    examined("B 2 right", [mark]),
    examined("B 1 left", [mark]),
    examined("C 1 left", [mark]),
  ]) == [[1, 3, 4]]
}

test "rescans, other frames of the strip, other slots and other sizes are no evidence" {
  marks = [speck(50, 50), row_line(90)]
  other = each(
    examined("A 1 left", marks),
    examined("A 2 left", marks),
    examined("B 1 right", marks),
    Scan { ..examined("B 1 left", marks), width: 1200 },
  )
  expect blamed([examined("A 1 left", marks), other, other]).is_empty()
}

test "a mark may move by the tolerance, and no more" {
  (x, y) = (each(45..56), each(45..56))
  expect is_blamed(speck(50, 50), speck(x, y)) == (47 <= x <= 53 and 47 <= y <= 53)
  expect is_blamed(row_line(50), Mark { ..row_line(y), area: area(x, y, 250, 1) })
    == (47 <= y <= 53)
}

test "the widest tolerance can be doubled" {
  scans = [examined("A 1 left", [speck(5, 5)]), examined("B 1 left", [speck(590, 390)])]
  expect blamed(scans, 65535) == [[0, 1]]
}

test "marks that don't look alike aren't one piece of dirt" {
  expect not is_blamed(speck(50, 50), Mark { ..speck(50, 50), shade: :dark })
  expect not is_blamed(speck(50, 50), Mark { ..speck(50, 50), area: area(47, 50, 9, 3) })
  expect not is_blamed(row_line(50), Mark { ..row_line(50), area: area(0, 45, 600, 11) })
}

test "two specks side by side are two pieces of dirt" {
  marks = [speck(50, 50), speck(53, 50)]
  expect blamed([examined("A 1 left", marks), examined("B 1 left", marks.reversed())])
    == [[0, 1], [0, 1]]
}

test "specks that coincide on speckled film aren't dirt" {
  scans = speckled.strips(20, seed: each(0..5))
  expect group_by_position(scans, 3).count(group => not group.later.is_empty()) > 30
  expect find(scans, 3).size <= 1
}

test "film doesn't seem clean when most of its specks coincide with another" {
  var scans = speckled.strips(320)
  for at in 300..304 { scans[at].marks.push(speck(5, 5 + at % 2)) }
  groups = group_by_position(scans, 3)
  expect 2 * groups.count(group => group.later.is_empty()) < groups.size

  found = blamed(scans)
  expect found.has([300, 301, 302, 303]) and found.size <= 3
}

test "a line that the pictures mostly hide isn't evidence against itself" {
  var scans = spotless.strips(10)
  for (at, y) in [(0, 50), (4, 200), (9, 53)] { scans[at].marks.push(row_line(y)) }
  expect blamed(scans) == [[0, 9]]
}

test "speckled film needs more strips than clean film" {
  var scans = speckled.strips(20)
  for at in [10, 11] { scans[at].marks.push(speck(5, at - 5)) }
  expect blamed(scans).is_empty()
  scans[12].marks.push(speck(5, 5))
  expect blamed(scans) == [[10, 11, 12]]
}

test "an exact match is more convincing than a loose one" {
  (a, b) = (speckled.strips(20)[0], speckled.strips(20)[1])
  first = Scan { ..a, marks: a.marks + [speck(5, 5)] }
  expect blamed([first, Scan { ..b, marks: b.marks + [speck(5, 5)] }]) == [[0, 1]]
  expect blamed([first, Scan { ..b, marks: b.marks + [speck(5, 8)] }]).is_empty()
}

test "two strips are enough for a mark that's unlike the film's own specks" {
  var scans = speckled.strips(20)
  for at in [10, 11] {
    scans[at].marks.push(Mark { ..speck(0, 0), area: area(1, at, 12, 12) })
  }

  expect blamed(scans) == [[10, 11]]
}

test "a rescan doesn't tip the odds" {
  var scans = speckled.strips(20)
  for at in [18, 19] { scans[at].marks.push(speck(5, at)) }
  rescan = scans[19]
  expect blamed(scans + [rescan, rescan]).is_empty()
}

test "rescans don't make the film seem more speckled, and so hide the dirt" {
  films = speckled.strips(20)[..2]
  scans = (films + films.map(film => shifted(film, 7, 5))).map(scan => with_mark(scan, speck(5, 5)))
  expect blamed(scans) == [[0, 1, 2, 3]]
}

test "dirt that has moved a little in a rescan is no less convincing" {
  films = speckled.strips(20)[..2]
  scans = films.map(film => with_mark(film, speck(5, 5)))
  expect blamed(scans + [with_mark(films[1], speck(5, 8))]) == [[0, 1, 2]]
}

test "a negative is one witness, even when it takes a rescan to show the dirt" {
  [a, b] = speckled.strips(2) else panic("there are two")
  scans = [with_mark(a, speck(5, 5)), b, with_mark(a, speck(5, 8)), with_mark(b, speck(5, 5))]
  expect blamed(scans) == [[0, 2, 3]]
}

test "a rescan that comes between two first scans doesn't weaken what they show" {
  films = speckled.strips(5)
  (a, b) = (with_mark(films[3], speck(5, 5)), with_mark(films[4], speck(5, 5)))
  expect blamed(films[..3] + [a, shifted(films[0], 7, 5), b]) == [[3, 5]]
  expect blamed(films[..2] + [a, films[2], b]).is_empty()
}

test "a rescan of a third strip can settle what two strips left in doubt" {
  [a, b, c] = speckled.strips(3) else panic("there are three")
  scans = [with_mark(a, speck(5, 5)), with_mark(b, speck(5, 6)), c]
  expect blamed(scans).is_empty()
  expect blamed(scans + [with_mark(shifted(c, 7, 5), speck(5, 5))]) == [[0, 1, 3]]
}

test "dirt that only rescans show is found, and outlasts more of them" {
  films = speckled.strips(20)[..3]
  var scans = copy films
  for round in 1..=each(1, 4) {
    scans.extend(films.map(film => with_mark(shifted(film, 7 * round, 0), speck(5, 5))))
  }

  expect blamed(scans) == [List.filled_by(scans.size - 3, at => at + 3)]
}

test "look-alikes raise no doubt once rescans have shown that they're all dirt" {
  lines = List.filled_by(5, at => row_line(50 * at))
  scans = [examined("A 1 left", lines), examined("B 1 left", [row_line(3)])]
  expect blamed(scans).is_empty()
  expect blamed(scans + [examined("B 1 left", lines[1..])])
    == [[0, 1], [0, 2], [0, 2], [0, 2], [0, 2]]
}

test "rescans give specks more chances to coincide, which is allowed for" {
  var added = 0
  for seed in 0..20 {
    films = speckled.strips(20, seed)
    rescans = films.map(film => shifted(film, 4 + seed % 5, 5))
    added += find(films + rescans, 3).size - find(films, 3).size
  }

  expect 0 <= added <= 2
}

type Strips = Int where 2 <= it <= 8
type Nudge = Int where 0 <= it <= 3
type Shift = Int where 0 <= it <= 9
data Rescan { strip: u8, right: Shift, down: Shift, dirt: Nudge? }
type Rescans = List<Rescan> where it.size <= 8

test "rescans of shifted film don't tip the odds either way" (
  seed: u8,
  strips: Strips,
  dirty: [Nudge?; 8],
  rescans: Rescans,
) {
  films = speckled.strips(20, seed)[..strips]
  scans = List.filled_by(strips, at => {
    nudge = dirty[at] else return films[at]
    with_mark(films[at], speck(5, 5 + nudge))
  })

  again = rescans.map(rescan => {
    scan = shifted(films[rescan.strip % strips], rescan.right, rescan.down)
    nudge = rescan.dirt else return scan
    with_mark(scan, speck(5, 5 + nudge))
  })

  all_scans = scans + again
  (before, after) = (find(scans, 3), find(all_scans, 3))
  expect before.all(
    dirt => after.any(kept => dirt.sightings().all(seen => kept.sightings().has(seen)))
  )

  // A rescan can only convince by showing the mark on a strip whose first scan didn't.
  for dirt in after {
    shown_on = dirt.sightings().map(seen => all_scans[seen.scan].entry.strip)
    expect before.any(known => known.first == dirt.first)
      or Set.of(shown_on).size > dirt.sightings().count(seen => seen.scan < strips)
  }
}

data Made { strip: Few, frame: Few, slot: Few, spots: [Bool; 3] }

test "on clean film, marks are blamed just when another strip has them in the same slot" (
  made: List<Made>,
) {
  scans = made.map(scan => {
    spots = [0, 1, 2].filter(spot => scan.spots[spot])
    examined("{scan.strip} {scan.frame} {scan.slot}", spots.map(spot => speck(20 * spot, 50)))
  })

  found = find(scans, 3).flat_map(dirt => dirt.sightings())
  for at, scan in made {
    for spot in 0..3 {
      is_shared = made.any(
        other => other.strip != scan.strip and other.slot == scan.slot and other.spots[spot]
      )
      times = found.count(seen => seen == Sighting { scan: at, mark: speck(20 * spot, 50) })
      expect times == Int(scan.spots[spot] and is_shared)
    }
  }
}

type Tolerance = u16 where it <= 20
type Step = Int where 0 <= it <= 20
type Origin = Int where 0 <= it <= 100

// How a piece of dirt shows in one scan.
data Showing { right: Step, down: Step, is_swollen: Bool }
data Piece { shape: mark.Shape, shade: mark.Shade }
data Pass { strip: Few, frame: Few, is_left: Bool, shown: [Showing?; 3] }
type Passes = List<Pass> where it.size <= 12

// Each spot is far from the others, and a line shows over a different stretch each time.
fn drawn(piece: Piece, spot: Size, origin: Origin, showing: Showing, tolerance: Tolerance) -> Mark {
  x = origin + 100 * spot + showing.right % (tolerance + 1)
  y = origin + 100 * spot + showing.down % (tolerance + 1)
  rim = Int(showing.is_swollen)
  Mark {
    shape: piece.shape,
    shade: piece.shade,
    area: match piece.shape {
      :speck => area(x + 1 - rim, y + 1 - rim, 3 + 2 * rim, 3 + 2 * rim)
      :row_line => area(10 * showing.right, y + 1 - rim, 300, 1 + 2 * rim)
      :column_line => area(x + 1 - rim, 10 * showing.down, 1 + 2 * rim, 200)
    },
  }
}

test "specks and lines that move and swell are found in every scan that shows them" (
  pieces: [Piece; 3],
  passes: Passes,
  origin: Origin,
  tolerance: Tolerance,
) {
  var scans = List<Scan>(), planted = Map<(Bool, Size), List<Sighting>>()
  for at, pass in passes {
    var marks = List<Mark>()
    for spot, piece in pieces {
      showing = pass.shown[spot] else continue
      mark = drawn(piece, spot, origin, showing, tolerance)
      marks.push(mark)
      planted.get_or_insert((pass.is_left, spot), []).push(Sighting { scan: at, mark })
    }

    scans.push(examined("{pass.strip} {pass.frame} {pass.is_left}", marks))
  }

  recurring = planted.filter((_, sightings) => {
    sightings.any(seen => passes[seen.scan].strip != passes[sightings[0].scan].strip)
  })

  found = find(scans, tolerance).map(dirt => dirt.sightings())
  expect found.all(piece => recurring.values().any(whole => whole.has(piece[0])))
  expect Set.of(found).size == found.size

  groups = group_by_position(scans, tolerance)
  (timeline, grouping) = (Timeline(scans), Grouping(groups))
  odds = Odds(scans, timeline, grouping, tolerance)
  for (is_left, spot), whole in recurring {
    // A look-alike on just one strip may be the film's own, and then luck could explain this.
    is_doubtful = planted.keys().any(other => {
      other.0 == is_left and pieces[other.1] == pieces[spot] and not recurring.has(other)
    })

    expect found.has(whole) or is_doubtful

    // It's found whole or not at all, unless its first mark may be one of those look-alikes: the
    // rest aren't all in its place, and luck could have put it as near to them as it is.
    may_start_with_old_mark = is_doubtful
      and whole.any(seen => seen.distance(whole[0], scans) > 0)
      and odds.could_explain(Run { first: whole[0], later: whole[1..] }, [])
    for piece in found.filter(each => whole.has(each[0])) {
      expect piece == whole or may_start_with_old_mark

      // Even then it lacks only its earliest marks, and those negatives' later ones.
      early = whole.filter(seen => seen.scan < piece[0].scan)
      expect piece.all(seen => whole.has(seen)) and whole.all(seen => {
        piece.has(seen) or early.any(each => scans[each.scan].is_same_negative(scans[seen.scan]))
      })
    }
  }
}

test "on scratched film, a first mark that luck could have put there may be an old one" {
  (first, scratches) = (each(200, 202), [20, 100, 300].map(y => row_line(y)))
  scans = [
    with_mark(examined("A 1 left", scratches), row_line(first)),
    with_mark(examined("A 2 left", scratches), row_line(202)),
    examined("B 1 left", [row_line(203)]),
  ]
  expect blamed(scans) == if first == 200 { [[1, 2]] } else { [[0, 1, 2]] }
}

test "lines coincide more easily the fewer places they have" {
  line = each(row_line(0), Mark { ..row_line(0), shape: :column_line, area: area(0, 0, 1, 400) })
  count = each(1..6)
  scans = [0, 1].map(strip => {
    offsets = [3 * strip] + List.filled_by(count, at => 20 + 40 * at + 20 * strip)
    examined("{strip} 1 left", offsets.map(at => Mark { ..line, area: line.area.shifted(at, at) }))
  })

  // Luck would match each of the other lines in 7 of 400 rows, or of 600 columns.
  expect blamed(scans).is_empty() == (count >= 2)
  expect blamed(scans.map(scan => Scan { ..scan, height: 4000 })).is_empty()
    == (count >= if line.shape is :row_line { 4 } else { 2 })
}

test "dirt that lands beside older dirt doesn't take its place, or its date" {
  (older, newer) = (speck(53, 50), speck(50, 50))
  both = each([newer, older], [older, newer])
  scans = [examined("A 1 left", [older]), examined("B 1 left", both), examined("C 1 left", both)]
  expect find(scans, 3).map(dirt => dirt.sightings().map(seen => (seen.scan, seen.mark)))
    == [[(0, older), (1, older), (2, older)], [(1, newer), (2, newer)]]
}

test "a picture of a fence doesn't hide the line that two other strips show" {
  var scans = spotless.strips(3)
  for at in 0..2 { scans[at].marks.push(row_line(24)) }
  scans[2].marks = List.filled_by(20, at => row_line(40 + 12 * at))
  expect blamed(scans) == [[0, 1]]
}

test "clean strips don't make a coincidence on two speckled ones convincing" {
  var scans = spotless.strips(100)
  for at, film in speckled.strips(2) { scans[at].marks = film.marks + [speck(5, 5 + 3 * at)] }
  expect blamed(scans).is_empty()
}

type Many = Int where 0 <= it <= 300

fn has_dirt_at_edge(scans: [Scan]) -> Bool {
  find(scans, 3).any(dirt => dirt.first.mark.area.left < 20)
}

test "a recurrence is as convincing as its own strips are clean, whatever the others hold" (
  others: [Many; 3],
  clean: Many,
  nudge: Nudge,
) {
  own = each(0, 200)
  var scans = spotless.strips(5 + clean)
  for at in 0..2 {
    scans[at].marks = scattered(own, at) + [speck(5, 5 + at * nudge)]
  }

  for at, count in others { scans[2 + at].marks = scattered(count, 2 + at) }
  expect has_dirt_at_edge(scans) == (own == 0)
}

test "dirt on every frame of two speckled strips is found" {
  scans = Film { frames: 6 }.strips(2).map(scan => with_mark(scan, speck(5, 5)))
  expect blamed(scans) == [List.filled_by(12, at => at)]
}

type Frames = Int where 2 <= it <= 6

test "dirt on several frames of each of two speckled strips is found in all that show it" (
  seed: u8,
  frames: Frames,
  moves: [Bool?; 12],
) {
  var scans = Film { frames }.strips(2, seed), shown = List<Size>()
  for at in 0..scans.size {
    if at % frames >= 2 and moves[at] is none { continue }
    scans[at].marks.push(speck(5, 5 + Int(moves[at] == true)))
    shown.push(at)
  }

  expect blamed(scans).has(shown)
}

test "marks that the film repeats in each frame are no more evidence for that" (frames: Frames) {
  is_scratched = each(true, false)
  scans = List.filled_by(2 * frames, at => {
    strip = at / frames
    marks = if is_scratched {
      [3 * strip, 100 + 20 * strip, 200 + 20 * strip].map(y => row_line(y))
    } else {
      scattered(40, strip) + [speck(5, 5 + 3 * strip)]
    }

    examined("{strip} {at % frames} left", marks)
  })

  expect blamed(scans).is_empty()
}

test "a speck of the film's, long before, doesn't hide the dirt or give it its date" {
  last = each(32, 39)
  var scans = speckled.strips(40)
  scans[2].marks.push(speck(8, 5))
  for at in 30..=last { scans[at].marks.push(speck(5, 5)) }
  expect blamed(scans).has(List.filled_by(last - 29, at => 30 + at))
}

type Lasting = Int where 4 <= it <= 8
type Early = Int where 0 <= it <= 9
type Aside = Int where 2 <= it <= 3
data Chance { is_later: Bool, strip: Early, right: Aside, down: Nudge }
type Chances = List<Chance> where it.size <= 2

test "dirt is listed just while it was there, whatever the film had there long before or after" (
  seed: u8,
  lasting: Lasting,
  chances: Chances,
  is_rescanned: Bool,
) {
  var scans = speckled.strips(80, seed)
  var shown: List<Size> = List.filled_by(lasting, at => 36 + at)
  for at in shown { scans[at].marks.push(speck(5, 5)) }
  for chance in chances {
    at = chance.strip + if chance.is_later { 70 } else { 0 }
    scans[at].marks.push_unique(speck(5 + chance.right, 5 + chance.down))
  }

  if is_rescanned {
    shown.push(scans.size)
    scans.push(scans[37])
  }

  at_edge = find(scans, 3).filter(dirt => dirt.sightings().any(seen => seen.mark == speck(5, 5)))
  expect at_edge.map(dirt => dirt.sightings().map(seen => seen.scan)) == [shown]
}

test "dirt that the pictures hide for long keeps its date, if luck is unlikely to match it" {
  (specks, nudge) = each((40, 0), (1, 3))
  var scans = List.filled_by(40, at => examined("{at} 1 left", scattered(specks, at)))
  scans[2].marks.push(speck(5 + nudge, 5))
  for at in 30..36 { scans[at].marks.push(speck(5, 5)) }
  expect blamed(scans).has([2, 30, 31, 32, 33, 34, 35])
}

test "dirt that only rescans show isn't dated by a speck in a first scan" {
  films = speckled.strips(40)
  var scans = films + films
  for at in [2, 42] { scans[at].marks.push(speck(8, 5)) }
  for at in 70..76 { scans[at].marks.push(speck(5, 5)) }
  expect blamed(scans).has([70, 71, 72, 73, 74, 75])
}

const scratched_once = Film { marks: 1, are_lines: true, corners: area(0, 0, 1, 200), height: 200 }

test "film doesn't seem clean when every scratch coincides with another" {
  scans = scratched_once.strips(800)
  expect group_by_position(scans, 3).all(group => not group.later.is_empty())
  expect find(scans, 3).size <= 2
}

test "the film's own marks get few negatives listed, however many strips there are" {
  tiny = Film { marks: 1, corners: area(0, 0, 30, 30), width: 33, height: 33 }
  strips = each(25, 100, 400, 800)
  scans = each(scratched_once, tiny).strips(strips, seed: strips)
  expect find(scans, 3).sum(dirt => dirt.sightings().size) <= 4 + strips / 50
}

test "placed scans of any size are compared by the glass, within the tolerance" {
  (x, y) = (each(145..156), each(245..256))
  (first, again, is_near) = each(
    (speck(150, 250), speck(x, y), 147 <= x <= 153 and 247 <= y <= 253),
    (row_line(250), row_line(y), 247 <= y <= 253),
    (column_line(150), column_line(x), 147 <= x <= 153),
  )
  scans = [
    cropped("A 1 left", area(100, 200, 600, 400), [first]),
    cropped("B 1 left", area(120, 170, 300, 500), [again]),
  ]
  expect scans[0].marks.size == 1 and blamed(scans).size == Int(is_near)
}

test "the same pixel of two crops isn't one spot of the glass" {
  (a, b) = (examined("A 1 left", [speck(50, 50)]), examined("B 1 left", [speck(50, 50)]))
  expect blamed([placed(a, 0, 0), each(placed(b, 4, 0), placed(b, 0, 4))]).is_empty()
}

test "recropped rescans, other slots, another dpi and unplaced scans are no evidence" {
  (marks, crop) = ([speck(50, 50), row_line(90)], area(7, 9, 590, 390))
  other = each(
    cropped("A 1 left", crop, marks),
    cropped("A 2 left", crop, marks),
    cropped("B 1 right", crop, marks),
    placed(examined("B 1 left", marks), 0, 0, dpi: 1200),
    examined("B 1 left", marks),
  )
  expect blamed([placed(examined("A 1 left", marks), 0, 0), other, other]).is_empty()
}

test "a crop that's far away on the glass doesn't make a coincidence convincing" {
  [a, b] = speckled.strips(2) else panic("there are two")
  scans = [with_mark(a, speck(5, 5)), with_mark(b, speck(5, 8))].map(scan => placed(scan, 0, 0))
  far = cropped("C 1 left", area(900_000, 900_000, 6000, 4000), [])
  expect blamed(each([far] + scans, scans + [far])).is_empty()
}

// Strips whose crops begin at `left`, each with forty specks of its own.
fn cropped_strips(name: Str, count: Size, left: Size) -> List<Scan> {
  List.filled_by(count, at => {
    cropped("{name}{at} 1 left", area(left, 0, 600 - left, 400), scattered(40, 1000 + at))
  })
}

// Placed strips with specks of their own, and dirt at x 10 to 12.
fn dirty_strips(count: Size) -> List<Scan> {
  speckled.strips(count).map(scan => placed(with_mark(scan, speck(10, 50)), 0, 0))
}

test "scans that don't cover the dirt don't make it less convincing" {
  [a, b] = dirty_strips(2) else panic("there are two")
  left = each(6, 7, 9, 11, 15)
  others = cropped_strips("x", each(2, 5, 30), left)
  expect has_dirt_at_edge([a] + others + [b]) == (left > 6)
}

test "scans that don't cover the dirt don't split it, or give it a later date" {
  var dirty = dirty_strips(8)
  for at in 4..8 { dirty[at].marks = scattered(40, at) + [speck(10, 53)] }
  left = each(6, 7, 15)
  scans = dirty[..4] + cropped_strips("x", 30, left) + dirty[4..]
  at_edge = find(scans, 3).filter(dirt => dirt.first.mark.area.left < 20)
  expect at_edge.map(dirt => dirt.first.scan) == if left == 6 { [0, 34] } else { [0] }
}

test "a gap counts only if its scans cover the marks on both sides of it" {
  (early, late) = each((10, 13), (13, 10))
  var dirty = dirty_strips(8)
  for at in 0..8 {
    dirty[at].marks = scattered(40, at) + [speck(if at < 4 { early } else { late }, 50)]
  }

  scans = dirty[..4] + cropped_strips("x", 30, 8) + dirty[4..]
  expect blamed(scans).has([0, 1, 2, 3, 34, 35, 36, 37])
}

test "lines that few scans cover don't make the film seem scratched" {
  left = each(0, 300)
  lines = List.filled_by(6, at => column_line(20 + 40 * at))
  moved = lines.map(line => Mark { ..line, area: line.area.shifted(3, 0) })
  whole = area(0, 0, 600, 400)
  between = List.filled_by(10, at => cropped("x{at} 1 left", area(left, 0, 600 - left, 400), []))
  var scans = [cropped("A 1 left", whole, lines)] + between + [cropped("B 1 left", whole, moved)]

  // One line that doesn't recur is enough for the odds to be weighed.
  scans.push(cropped("C 1 left", whole, [column_line(500)]))
  expect blamed(scans).size == if left == 0 { 0 } else { 6 }
}

// The same strips of speckled film, with each edge of each crop up to `play` pixels out.
fn recropped_strips(seed: Int, strips: Size, play: Size) -> List<Scan> {
  var scanner = random.new(seed + 1000)
  Film { corners: area(0, 0, 620, 420) }.strips(strips, seed).map(whole => {
    [left, top, right, bottom] = [10, 10, 610, 410].map(edge => edge + scanner.between(-play, play))
      else panic("there are four")
    cropped(whole.entry.file, Area { left, top, right, bottom }, whole.marks)
  })
}

test "specks that coincide along the edges of placed scans aren't dirt" {
  (seed, play) = (each(0..2), each(0, 4))
  expect find(recropped_strips(seed, 320, play), 3).size <= 1
}

test "small placed scans get no more false dirt than unplaced ones, though much of them is edge" {
  var unplaced = 0, on_glass = 0
  for seed in 0..40 {
    strips = Film { marks: 3, corners: area(0, 0, 38, 28) }.strips(100, seed)
    scans = strips.map(whole => cropped(whole.entry.file, area(0, 0, 40, 30), whole.marks))

    on_glass += find(scans, 3).size
    unplaced += find(
      scans.map(scan => Scan { ..scan, entry: examined(scan.entry.file, []).entry }),
      3,
    ).size
  }

  expect on_glass <= unplaced
}

test "dirt at the very edge of placed scans is found, whenever the others there were scanned" {
  dirty = speckled.strips(4).map(scan => placed(with_mark(scan, speck(2, 50)), 0, 0))
  (others, split) = (cropped_strips("x", 30, 0), each(0..=4))
  scans = dirty[..split] + others + dirty[split..]
  expect blamed(scans).has(List.filled_by(4, at => if at < split { at } else { at + 30 }))
}

type Inset = Int where 0 <= it <= 9
data Showed { left: Inset, down: Nudge }
type Showings = List<Showed> where 2 <= it.size <= 5

// A crop that begins too far right to cover dirt at x 10, and where it comes among those that do.
// It ends before the film's own specks, since its place does count for the marks that it covers.
type Miss = Int where 7 <= it <= 16
data Missing { left: Miss, after: u8 }

test "it makes no difference to dirt when the scans that don't cover it were made" (
  seed: u8,
  showings: Showings,
  others: [Missing; 20],
) {
  dirty = List.filled_by(showings.size, at => {
    Showed { left, down } = showings[at]
    marks = scattered(40, 100 * seed + at) + [speck(10, 50 + down)]
    cropped("{at} 1 left", area(left, 0, 600 - left, 400), marks)
  })

  var mixed = copy dirty, last = copy dirty
  for at, other in others {
    scan = cropped("x{at} 1 left", area(other.left, 0, 20 - other.left, 400), [])
    mixed.insert(other.after % (mixed.size + 1), scan)
    last.push(scan)
  }

  expect files_with_dirt_at_edge(mixed) == files_with_dirt_at_edge(last)
}

fn files_with_dirt_at_edge(scans: [Scan]) -> List<List<Text>> {
  find(scans, 3)
    .filter(dirt => dirt.first.position(scans).x == speck(10, 50).position().x)
    .map(dirt => dirt.sightings().map(seen => scans[seen.scan].entry.file))
}

test "a rescan with another crop doesn't take back what the first scans show" (
  seed: u8,
  showings: Showings,
  rescans: [Showed?; 5],
) {
  var scans = List<Scan>(), again = List<Scan>()
  for at, first in showings {
    film = scattered(40, 100 * seed + at)
    scans.push(
      cropped("{at} 1 left", area(first.left, 0, 590, 400), film + [speck(10, 50 + first.down)])
    )
    Showed { left, down } = rescans[at] else continue
    again.push(cropped("{at} 1 left", area(2 * left, 0, 580, 400), film + [speck(10, 50 + down)]))
  }

  after = find(scans + again, 3)
  expect find(scans, 3).all(dirt => after.any(kept => kept.first == dirt.first))
}

test "the specks of a hundred earlier strips don't get a dirty scan left off" {
  var rng = random.new(each(0..20))
  var scans = List.filled_by(110, at => examined("{at} 1 left", scattered(40, rng.below(1 << 30))))
  scans[rng.below(90)].marks.push(speck(rng.between(4, 12), rng.between(4, 12)))
  for at in 100..110 {
    scans[at].marks.push(speck(rng.between(7, 9), rng.between(7, 9)))
  }

  dirty = List.filled_by(10, at => 100 + at)
  expect blamed(scans).any(piece => piece.last_items(10) == dirty)
}

test "a line that rescans show first is one piece of dirt, whatever was there long before" {
  (films, count) = (each(fifteen_strips([100]), fifteen_strips([100, 130])), each(1, 3))
  rescans = films[5..5 + count].map(film => with_mark(film, row_line(100)))
  scans = films + rescans + one_line_each([100, 100, 100])
  expect blamed(scans) == [List.filled_by(count + 3, at => 15 + at)]
}

// How the film itself is marked, well away from x 12, y 12, where the dirt lands.
table Wear | specks: Size | lines: Size {
  clean    | 0            | 0
  light    | 1            | 1
  heavy    | 40           | 3
}

fn Wear.film(self, are_lines: Bool) -> Film {
  Film {
    marks: if are_lines { @lines } else { @specks },
    are_lines,
    corners: area(30, 30, 561, 361),
  }
}

// The pieces of dirt around x 12, y 12, each by the scans that show it.
fn blamed_in_corner(scans: [Scan]) -> List<List<Size>> {
  find(scans, 3)
    .filter(dirt => dirt.first.mark.area.top < 20)
    .map(dirt => dirt.sightings().map(seen => seen.scan))
}

type Around = Int where 6 <= it <= 18
type Age = Int where 0 <= it <= 29

// One of the film's marks, and how many strips came between it and the dirt.
data OldMark { x: Around, y: Around, age: Age }
type OldMarks = List<OldMark> where 1 <= it.size <= 2
type Wobbles = List<(Bool, Bool)> where 4 <= it.size <= 7

test "old marks on the film never hide dirt that lands near them, or split it" (
  seed: u8,
  wear: Wear,
  is_line: Bool,
  old_marks: OldMarks,
  wobbles: Wobbles,
  is_placed: Bool,
) {
  var scans = wear.film(is_line).strips(30 + wobbles.size, seed)
  for each in old_marks {
    scans[29 - each.age].marks.push_unique(mark_at(is_line, each.x, each.y))
  }

  for at, (right, down) in wobbles {
    scans[30 + at].marks.push(mark_at(is_line, 12 + Int(right), 12 + Int(down)))
  }

  pieces = blamed_in_corner(scans.map(scan => if is_placed { placed(scan, 70, 90) } else { scan }))
  dirty = List.filled_by(wobbles.size, at => 30 + at)
  expect dirty.all(at => pieces.any(piece => piece.has(at)))

  // It's only split if it may have crept from the very strip before, or if spotless film has two
  // marks that each match a part of it, so that nothing is in doubt.
  if old_marks.all(each => each.age > 0) and (wear != :clean or old_marks.size == 1) {
    expect pieces.any(piece => piece.last_items(dirty.size) == dirty)
  }
}

// Which negative each scan of the dirt is of: a new one, or the one from so many strips before.
type Takes = List<Age?> where 4 <= it.size <= 7

test "an old mark on the film never hides dirt in rescans, wherever those come" (
  seed: u8,
  wear: Wear,
  is_line: Bool,
  old_mark: OldMark,
  takes: Takes,
) {
  var scans = wear.film(is_line).strips(30 + takes.size, seed)
  var rescanned = Set.of([old_mark.age])
  scans[29 - old_mark.age].marks.push(mark_at(is_line, old_mark.x, old_mark.y))
  for at, age in takes {
    if age is some(known) and rescanned.add(known) { scans[30 + at] = scans[29 - known] }
    scans[30 + at].marks.push(mark_at(is_line, 12, 12))
  }

  dirty = List.filled_by(takes.size, at => 30 + at)
  expect blamed_in_corner(scans).any(piece => piece.last_items(dirty.size) == dirty)
}

test "a negative's own scratch counts as the dirt only in a rescan that's amid the dirt" {
  (films, before) = (fifteen_strips([each(98, 100), 130]), each(0..=3))
  var scans = films + one_line_each([100, 100, 100])
  scans.insert(15 + before, films[0])
  all_four: List<Size> = [15, 16, 17, 18]
  expected = all_four.filter(at => at != 15 + before or 0 < before < 3)
  expect blamed(scans) == [expected]
}

test "a rescan in a gap doesn't break what the first scans show" {
  films = fifteen_strips([130])
  (early, late) = (one_line_each([100, 100]), [lined("C", [100])])
  expect blamed(films + early + films[..6] + [with_mark(films[6], row_line(103))] + late)
    == [[15, 16, 23, 24]]
}

test "on speckled film, dirt that's been cleaned off doesn't take over the dirt beside it" {
  var scans = speckled.strips(10)
  for at in 0..6 { scans[at].marks.push(speck(8, 5)) }
  for at in 3..10 { scans[at].marks.push(speck(5, 5)) }
  expect blamed(scans) == [[0, 1, 2, 3, 4, 5], [3, 4, 5, 6, 7, 8, 9]]
}

test "dirt stays one piece if a far speck stands in for it, at a wide tolerance" {
  var scans = List.filled_by(9, at => examined("{at} 1 left", scattered(40, at)
    .map(mark => Mark { ..mark, area: mark.area.shifted(100, 0) })))
  for at in 0..9 {
    scans[at].marks.push(speck(if at == 4 { 35 } else { 5 }, 5))
  }

  expect blamed(scans, 30).has(List.filled_by(9, at => at))
}

test "a rescan gets no second chance at a match that its first scan was too far off for" {
  [a, b] = speckled.strips(2) else panic("there are two")
  scans = [with_mark(a, speck(5, 5)), with_mark(b, speck(5, 8))]
  expect blamed(scans + [with_mark(a, speck(5, 8))]).is_empty()
}

test "a speck that has shifted in a rescan doesn't break up what the first scans show" {
  films = speckled.strips(8, seed: 157)
  expect blamed(films + [shifted(films[6], 0, 3)])[0][..3] == blamed(films)[0]
}

// The pieces of dirt in strips that each have a line in one of these rows, or none if it's 0.
fn blamed_rows(rows: [Size]) -> List<List<Size>> { blamed(one_line_each(rows)) }

test "a mark on the strip just before the dirt gives way, if the dirt is steadier without it" {
  expect blamed_rows([97, 100, 100, 100, 101]) == [[1, 2, 3, 4]]
  expect blamed_rows([97, 100, 101, 100, 101]) == [[1, 2, 3, 4]]
  expect blamed_rows([97, 94, 100, 100, 100, 101]).has([2, 3, 4, 5])
  scans = fifteen_strips([130]) + one_line_each([97, 100, 100, 101])
  expect blamed(scans) == [[16, 17, 18]]
}

test "dirt that creeps is still measured from its first mark" {
  expect blamed_rows([100, 103, each(104, 106)]) == [[0, 1]]
  expect blamed_rows([100, 101, 102, 103, 104]) == [[0, 1, 2, 3]]
  expect blamed_rows([100, 102, 104, 104, 104]) == [[0, 1], [2, 3, 4]]
}

test "a scratch through many frames doesn't hide the dirt, even on its own strip" {
  rows = [97, 97, 97, 97, 97, 97, 100, 100, 100, 101]
  (frames, strip) = each((6, 1), (1, 0))
  scratched = List.filled_by(frames, at => examined("0 {at} left", [row_line(rows[at])]))
  dirty = List.filled_by(4, at => examined("{strip + at} 9 left", [row_line(rows[6 + at])]))
  scans = scratched + [examined("0 8 left", [])] + dirty
  expect blamed(scans) == [List.filled_by(4, at => frames + 1 + at)]
}

test "two old specks in one scan don't share out the dirt that lands between them" {
  var scans = Wear.light.film(are_lines: false).strips(10)
  scans[4].marks.extend([speck(5, 8), speck(12, 8)])
  for at in 6..10 { scans[at].marks.push(speck(8 + at % 2, 8)) }
  expect blamed(scans) == [[6, 7, 8, 9]]
}

// Ten strips with scratches at least 10 rows apart. The `dirty` ones also have a line at `y`.
fn ten_scratched_strips(seed: Int, scratches: Size, y: Size, dirty: [Int]) -> List<Scan> {
  var rng = random.new(seed), scans = List<Scan>()
  for strip in 0..10 {
    var rows: List<Size> = if dirty.has(strip) { [y] } else { [] }
    while rows.size < scratches + Int(dirty.has(strip)) {
      row = rng.between(12, 227)
      if rows.all(other => (other - row).abs() >= 10) { rows.push(row) }
    }

    scans.push(lined("{strip}", rows))
  }

  scans
}

test "scratched film has false dirt in at most one batch in four" {
  scratches = each(3, 4, 5)
  batches = List.filled_by(100, seed => ten_scratched_strips(seed, scratches, 0, []))
  expect batches.count(scans => not blamed(scans).is_empty()) <= 25
}

test "a line on four strips running is found in nine scratched batches of ten" {
  scratches = each(3, 4, 5)
  var found = 0
  for seed in 0..100 {
    (y, dirty) = (15 + 2 * seed, List.filled_by(4, at => seed % 7 + at))
    pieces = find(ten_scratched_strips(seed, scratches, y, dirty), 3)
    found += Int(pieces.any(piece => dirty.all(at => piece.mark_in(at) == row_line(y))))
  }

  expect found >= 90
}

// Within the tolerance of x 12, y 12, where the dirt is first seen.
type Close = Int where 9 <= it <= 15
data Spot { x: Close, y: Close }
type Spots = List<Spot> where 1 <= it.size <= 6
type Gap = Int where 1 <= it <= 6

// Dirt that shows in scans running, then some strips that lack it, and then a last strip.
data Visit {
  is_line: Bool,
  is_first_a_rescan: Bool,
  spots: Spots,          // where the dirt is after its first scan
  hidden_before: Gap?,   // a scan that lacks it may come before any of those but the first
  gap: Gap,              // how many strips lack it
  gap_top: Close?,       // the scans may be placed, and the gap's crops then begin near the dirt
  has_two_frames: Bool,  // whether the last strip has, so that a scratch can run through both
}

// Adds the dirt and the gap to some earlier scans. Returns the scans that show the dirt.
fn Visit.add_to(self, edit scans: List<Scan>) -> List<Size> {
  if @is_first_a_rescan { scans.insert(0, examined("first 1 left", [])) }
  var dirty: List<Size> = [scans.size]
  scans.push(examined("first 1 left", [mark_at(@is_line, 12, 12)]))
  for at, spot in @spots {
    if @hidden_before == at { scans.push(examined("hidden 1 left", [])) }
    dirty.push(scans.size)
    scans.push(examined("dirty{at} 1 left", [mark_at(@is_line, spot.x, spot.y)]))
  }

  scans = scans.map(scan => @on_glass(scan))
  for at in 0..@gap {
    // Of placed scans only the first covers the dirt, and it may have no room to spare.
    label = "gap{at} 1 left"
    scans.push(match @gap_top {
      some(top) => cropped(label, area(0, if at == 0 { top - 7 } else { top }, 600, 380), [])
      none => examined(label, [])
    })
  }

  dirty
}

fn Visit.on_glass(self, scan: Scan) -> Scan {
  if @gap_top is none { scan } else { placed(scan, 0, 0) }
}

fn Visit.last_strip(self, marks: [Mark]) -> List<Scan> {
  List.filled_by(1 + Int(@has_two_frames), frame => @on_glass(examined("last {frame} left", marks)))
}

test "a lone mark after the dirt has gone joins it if it's near its first, and changes no more" (
  visit: Visit,
  x: Around,
) {
  var scans = List<Scan>()
  dirty = visit.add_to(edit scans)
  for y in 6..=18 {
    last = visit.last_strip([mark_at(visit.is_line, x, y)])
    is_near = 9 <= y <= 15 and (visit.is_line or 9 <= x <= 15)
    joined: List<Size> = List.filled_by(if is_near { last.size } else { 0 }, at => scans.size + at)
    expect blamed(scans + last) == [dirty + joined]
  }
}

// Expects each piece of dirt that has gone to keep its scans running, if the last strip has a mark.
fn Visit.check_lone_mark(self, scans: [Scan], mark: Mark) {
  after = blamed(scans + @last_strip([mark]))
  for dirt in find(scans + @last_strip([]), 3) {
    has_gone = scans[scans.size - @gap].covers(dirt.first, scans, 3)
    running =
      dirt.sightings().map(seen => seen.scan).filter(at => dirt.is_in(at - 1) or dirt.is_in(at + 1))
    expect not has_gone or after.any(piece => running.all(at => piece.has(at)))
  }
}

test "a lone mark takes no scan out of dirt that has an old mark before it" (
  visit: Visit,
  old_mark: OldMark,
  x: Around,
) {
  var scans = spotless.strips(1 + old_mark.age % 3)
  scans[0].marks.push(mark_at(visit.is_line, old_mark.x, old_mark.y))
  _ = visit.add_to(edit scans)
  for y in 6..=18 { visit.check_lone_mark(scans, mark_at(visit.is_line, x, y)) }
}

test "a lone mark takes no scan out of the dirt, even if the first could be an old mark" {
  expect blamed_rows([97, 100, 100, 100, 0, 101]) == [[0, 1, 2, 3]]
  expect blamed_rows([97, 100, 100, 100, 0, 101, 0, 106]) == [[0, 1, 2, 3]]
  expect blamed_rows([100, 100, 0, 102, 102, 102, 0, 105]) == [[0, 1, 3, 4, 5]]
  expect blamed_rows([100, 101, 102, 102, 102, 0, 105, 0, 102, 102]) == [[0, 1, 2, 3, 4, 8, 9]]
  expect blamed_rows([100, 0, 97, 100, 103, 0, 96]) == [[0, 2, 3, 4]]
}

test "two strips running aren't a lone mark, so an old mark still gives way for them" {
  expect blamed_rows([97, 100, 100, 100, 0, 100, 101]) == [[1, 2, 3, 5, 6]]
  expect blamed_rows([97, 100, 100, 100, 101, 100]) == [[1, 2, 3, 4, 5]]
}

test "a lone mark doesn't change whether dirt has crept, near it or far off" {
  y = each(95, 101, 107, 200)
  expect blamed_rows([100, 103, 104, 0, y])[0][..2] == [0, 1]
  expect blamed_rows([97, 100, 100, 100, 101, 0, y]).any(piece => piece.starts_with([1, 2, 3, 4]))
}

test "a lone mark takes no scan out of the dirt by matching the film's only look-alike" {
  expect blamed_rows([105, 0, 97, 100, 101, 0, each(0, 106)]).has([3, 4])
}

test "a lone mark takes no scan out of the earlier of two pieces" {
  expect blamed_rows([100, 102, 0, 104, 104, 0, 101]) == [[0, 1, 6], [3, 4]]
  expect blamed_rows([100, 102, 0, 102, 0, 105, 105]) == [[0, 1, 3], [5, 6]]
  expect blamed_rows([100, 99, 98, 0, 102, 102, 0, 97, 0, 105, 105, 105])[0][..3] == [0, 1, 2]
}

test "a lone mark doesn't get an old scratch blamed in place of the dirt" {
  scratched = List
    .filled_by(3, at => examined("old {at} left", [row_line(97)]))
    .map(scan => Scan { ..scan, height: 240 })
  scans = scratched + one_line_each([0, 101, 101, 101, 0, 100])
  expect blamed(scans) == [[4, 5, 6, 8]]
}

test "a lone mark doesn't start a piece of its own with the dirt's later scans" {
  expect blamed_rows([100, 100, 0, 104, 0, 102, 102]) == [[0, 1, 5, 6]]
}

test "a lone mark doesn't make one strip's frames a rival to the dirt" {
  rows = [103, 104, 104, 104]
  frames = List.filled_by(4, at => examined("B {at} left", [row_line(rows[at])]))
  (first, last) = (examined("A 1 left", [row_line(100)]), examined("D 1 left", [row_line(105)]))
  expect blamed([first] + frames + [examined("C 1 left", []), last])[0] == [0, 1]
}

test "old marks that each have a gap after them are all left out for the dirt's last scans" {
  expect blamed_rows([97, 0, 98, 0, 100, 100, 100, 0, 101, 0, 102]).has([4, 5, 6, 8, 10])
}

// Placed strips with lines in these rows, one with none that begins at `top`, and one with `last`.
fn blamed_past_crop(rows: [Size], top: Size, last: Size) -> List<List<Size>> {
  var scans = one_line_each(rows + [last]).map(scan => placed(scan, 0, 0))
  scans.insert(rows.size, cropped("gap 1 left", area(0, top, 600, 200), []))
  blamed(scans)
}

test "a placed scan that doesn't cover the dirt doesn't make its next mark a lone one" {
  top = each(93..=99)
  expect blamed_past_crop([97, 100, 100, 100], top, 101)
    == if top == 93 { [[0, 1, 2, 3]] } else { [[1, 2, 3, 5]] }
}

test "a placed scan shows that the dirt has gone if it covers just its first mark" {
  expect blamed_past_crop([97, 100, 100, 100, 101], 96, 101) == [[1, 2, 3, 4, 6]]
  expect blamed_past_crop([103, 102, 103, 101, 103, 0, 102, 101, 99], 98, 102)
    == [[1, 2, 3, 4, 6, 7, 8, 10]]
  expect blamed_past_crop([100, 102, 100, 101, 102, 0, 104, 102, 100], 98, 99)
    == [[1, 2, 3, 4, 6, 7, 8, 10]]
}

// No two of the film's marks coincide here, so there's no other recurrence to weigh.
test "a lone mark doesn't tip the odds against the dirt, however marked the film was before" (
  visit: Visit,
  is_dirty_film_marked: Bool,
  x: Around,
  y: Around,
) {
  for strips in 0..=15 {
    var scans = spotless.strips(strips)
    dirty = visit.add_to(edit scans)
    for at in 0..scans.size - visit.gap {
      if is_dirty_film_marked or not dirty.has(at) {
        scans[at].marks.push(mark_at(visit.is_line, 50, 40 + 10 * at))
      }
    }

    visit.check_lone_mark(scans, mark_at(visit.is_line, x, y))
  }
}

test "a lone mark that's too late to join the dirt doesn't tip the odds against it" {
  scratched = List.filled_by(each(0..16), n => examined("old{n} 1 left", [row_line(40 + 10 * n)]))
  dirty = each(one_line_each([12, 13]), one_line_each([12, 14]), one_line_each([12, 14, 0, 14]))
  own = List.filled_by(dirty.size, at => with_mark(dirty[at], row_line(300 + 10 * at)))
  clean = List.filled_by(6, n => examined("clean{n} 1 left", []))
  scans = scratched + each(dirty, own).map(scan => Scan { ..scan, height: 400 }) + clean
  after = blamed(scans + [examined("last 1 left", [row_line(each(9, 15))])])
  expect blamed(scans + [examined("last 1 left", [])])
    .all(piece => after.any(kept => kept.starts_with(piece)))
}
