// Which marks are one piece of dirt. The tests of the search's rules are in rules/, and use the
// helpers here.
import ./drawing { area, examined, row_line, speck }
import ./film { one_line_each, speckled }
import ./model { Few }

// The scans that show each piece of dirt.
pub fn blamed(scans: [Scan], tolerance: u16 = 3) -> List<List<Size>> {
  find(scans, tolerance).map(dirt => dirt.sightings().map(seen => seen.scan))
}

// The pieces of dirt in strips that each have a line in one of these rows, or none if it's 0.
pub fn blamed_rows(rows: [Size]) -> List<List<Size>> { blamed(one_line_each(rows)) }

pub fn has_dirt_at_edge(scans: [Scan]) -> Bool {
  find(scans, 3).any(dirt => dirt.first.mark.area.left < 20)
}

pub fn groups_in(scans: [Scan]) -> List<Group> { group_by_position(scans, 3) }

fn is_blamed(a: Mark, b: Mark) -> Bool {
  not blamed([examined("A 1 left", [a]), examined("B 1 left", [b])]).is_empty()
}

test "a mark at one position on two strips is dirt, in every scan that shows it" {
  mark = each(speck(50, 50), row_line(50))
  expect blamed([
    examined("A 1 left", []),
    examined("B 1 left", [mark]),
    examined("B 2 right", [mark]),
    examined("B 1 left", [mark]),
    examined("C 1 left", [mark]),
  ]) == [[1, 3, 4]]
}

test "rescans, other frames of the strip, other slots and other sizes are no evidence" {
  marks = [speck(50, 50), row_line(90)]
  other = each(
    examined("A 1 left", marks),
    examined("A 2 left", marks),
    examined("B 1 right", marks),
    Scan { ..examined("B 1 left", marks), width: 1200 },
  )
  expect blamed([examined("A 1 left", marks), other, other]).is_empty()
}

test "a mark may move by the tolerance, and no more" {
  (x, y) = (each(45..56), each(45..56))
  expect is_blamed(speck(50, 50), speck(x, y)) == (47 <= x <= 53 and 47 <= y <= 53)
  expect is_blamed(row_line(50), Mark { ..row_line(y), area: area(x, y, 250, 1) })
    == (47 <= y <= 53)
}

test "the widest tolerance can be doubled" {
  scans = [examined("A 1 left", [speck(5, 5)]), examined("B 1 left", [speck(590, 390)])]
  expect blamed(scans, 65535) == [[0, 1]]
}

test "marks that don't look alike aren't one piece of dirt" {
  expect not is_blamed(speck(50, 50), Mark { ..speck(50, 50), shade: :dark })
  expect not is_blamed(speck(50, 50), Mark { ..speck(50, 50), area: area(47, 50, 9, 3) })
  expect not is_blamed(row_line(50), Mark { ..row_line(50), area: area(0, 45, 600, 11) })
}

test "two specks side by side are two pieces of dirt" {
  marks = [speck(50, 50), speck(53, 50)]
  expect blamed([examined("A 1 left", marks), examined("B 1 left", marks.reversed())])
    == [[0, 1], [0, 1]]
}

test "dirt that lands beside older dirt doesn't take its place, or its date" {
  (older, newer) = (speck(53, 50), speck(50, 50))
  both = each([newer, older], [older, newer])
  scans = [examined("A 1 left", [older]), examined("B 1 left", both), examined("C 1 left", both)]
  expect find(scans, 3).map(dirt => dirt.sightings().map(seen => (seen.scan, seen.mark)))
    == [[(0, older), (1, older), (2, older)], [(1, newer), (2, newer)]]
}

test "on speckled film, dirt that's been cleaned off doesn't take over the dirt beside it" {
  var scans = speckled.strips(10)
  for at in 0..6 { scans[at].marks.push(speck(8, 5)) }
  for at in 3..10 { scans[at].marks.push(speck(5, 5)) }
  expect blamed(scans) == [[0, 1, 2, 3, 4, 5], [3, 4, 5, 6, 7, 8, 9]]
}

data Made { strip: Few, frame: Few, slot: Few, spots: [Bool; 3] }

test "on clean film, marks are blamed just when another strip has them in the same slot" (
  made: List<Made>,
) {
  scans = made.map(scan => {
    spots = [0, 1, 2].filter(spot => scan.spots[spot])
    examined("{scan.strip} {scan.frame} {scan.slot}", spots.map(spot => speck(20 * spot, 50)))
  })

  found = find(scans, 3).flat_map(dirt => dirt.sightings())
  for at, scan in made {
    for spot in 0..3 {
      is_shared = made.any(
        other => other.strip != scan.strip and other.slot == scan.slot and other.spots[spot]
      )
      times = found.count(seen => seen == Sighting { scan: at, mark: speck(20 * spot, 50) })
      expect times == Int(scan.spots[spot] and is_shared)
    }
  }
}

type Tolerance = u16 where it <= 20
type Step = Int where 0 <= it <= 20
type Origin = Int where 0 <= it <= 100

// How a piece of dirt shows in one scan.
data Showing { right: Step, down: Step, is_swollen: Bool }
data Piece { shape: mark.Shape, shade: mark.Shade }
data Pass { strip: Few, frame: Few, is_left: Bool, shown: [Showing?; 3] }
type Passes = List<Pass> where it.size <= 12

// Each spot is far from the others, and a line shows over a different stretch each time.
fn drawn(piece: Piece, spot: Size, origin: Origin, showing: Showing, tolerance: Tolerance) -> Mark {
  x = origin + 100 * spot + showing.right % (tolerance + 1)
  y = origin + 100 * spot + showing.down % (tolerance + 1)
  rim = Int(showing.is_swollen)
  Mark {
    shape: piece.shape,
    shade: piece.shade,
    area: match piece.shape {
      :speck => area(x + 1 - rim, y + 1 - rim, 3 + 2 * rim, 3 + 2 * rim)
      :row_line => area(10 * showing.right, y + 1 - rim, 300, 1 + 2 * rim)
      :column_line => area(x + 1 - rim, 10 * showing.down, 1 + 2 * rim, 200)
    },
  }
}

test "specks and lines that move and swell are found in every scan that shows them" (
  pieces: [Piece; 3],
  passes: Passes,
  origin: Origin,
  tolerance: Tolerance,
) {
  var scans = List<Scan>(), planted = Map<(Bool, Size), List<Sighting>>()
  for at, pass in passes {
    var marks = List<Mark>()
    for spot, piece in pieces {
      showing = pass.shown[spot] else continue
      mark = drawn(piece, spot, origin, showing, tolerance)
      marks.push(mark)
      planted.get_or_insert((pass.is_left, spot), []).push(Sighting { scan: at, mark })
    }

    scans.push(examined("{pass.strip} {pass.frame} {pass.is_left}", marks))
  }

  recurring = planted.filter((_, sightings) => {
    sightings.any(seen => passes[seen.scan].strip != passes[sightings[0].scan].strip)
  })

  found = find(scans, tolerance).map(dirt => dirt.sightings())
  expect found.all(piece => recurring.values().any(whole => whole.has(piece[0])))
  expect Set.of(found).size == found.size

  groups = group_by_position(scans, tolerance)
  (timeline, grouping) = (Timeline(scans), Grouping(groups))
  odds = Odds(scans, timeline, grouping, tolerance)
  for (is_left, spot), whole in recurring {
    // A look-alike on just one strip may be the film's own, and then luck could explain this.
    is_doubtful = planted.keys().any(other => {
      other.0 == is_left and pieces[other.1] == pieces[spot] and not recurring.has(other)
    })

    expect found.has(whole) or is_doubtful

    // It's found whole or not at all, unless its first mark may be one of those look-alikes: the
    // rest aren't all in its place, and luck could have put it as near to them as it is.
    may_start_with_old_mark = is_doubtful
      and whole.any(seen => seen.distance(whole[0], scans) > 0)
      and odds.could_explain(Run { first: whole[0], later: whole[1..] }, [])
    for piece in found.filter(each => whole.has(each[0])) {
      expect piece == whole or may_start_with_old_mark

      // Even then it lacks only its earliest marks, and those negatives' later ones.
      early = whole.filter(seen => seen.scan < piece[0].scan)
      expect piece.all(seen => whole.has(seen)) and whole.all(seen => {
        piece.has(seen) or early.any(each => scans[each.scan].is_same_negative(scans[seen.scan]))
      })
    }
  }
}
