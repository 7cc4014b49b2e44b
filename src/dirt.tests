import random
import ./drawing { area, examined, row_line, speck }

// The scans that show each piece of dirt.
fn blamed(scans: [Scan], tolerance: u16 = 3) -> List<List<Size>> {
  find(scans, tolerance).map(dirt => dirt.sightings().map(seen => seen.scan))
}

fn is_blamed(a: Mark, b: Mark) -> Bool {
  not blamed([examined("A 1 left", [a]), examined("B 1 left", [b])]).is_empty()
}

test "a mark at one position on two strips is dirt, in every scan that shows it" {
  mark = each(speck(50, 50), row_line(50))
  expect blamed([
    examined("A 1 left", []),
    examined("B 1 left", [mark]),
    examined("B 2 right", [mark]),
    examined("B 1 left", [mark]),
    examined("C 1 left", [mark]),
  ]) == [[1, 3, 4]]
}

test "rescans, other frames of the strip, other slots and other sizes are no evidence" {
  marks = [speck(50, 50), row_line(90)]
  other = each(
    examined("A 1 left", marks),
    examined("A 2 left", marks),
    examined("B 1 right", marks),
    Scan { ..examined("B 1 left", marks), width: 1200 },
  )
  expect blamed([examined("A 1 left", marks), other, other]).is_empty()
}

test "a mark may move by the tolerance, and no more" {
  (x, y) = (each(45..56), each(45..56))
  expect is_blamed(speck(50, 50), speck(x, y)) == (47 <= x <= 53 and 47 <= y <= 53)
  expect is_blamed(row_line(50), Mark { ..row_line(y), area: area(x, y, 250, 1) })
    == (47 <= y <= 53)
}

test "marks that don't look alike aren't one piece of dirt" {
  expect not is_blamed(speck(50, 50), Mark { ..speck(50, 50), shade: :dark })
  expect not is_blamed(speck(50, 50), Mark { ..speck(50, 50), area: area(47, 50, 9, 3) })
  expect not is_blamed(row_line(50), Mark { ..row_line(50), area: area(0, 45, 600, 11) })
}

test "two specks side by side are two pieces of dirt" {
  marks = [speck(50, 50), speck(53, 50)]
  expect blamed([examined("A 1 left", marks), examined("B 1 left", marks.reversed())])
    == [[0, 1], [0, 1]]
}

// Twenty strips in one slot, each with forty specks of its own.
fn speckled_strips(seed: Int) -> List<Scan> {
  var rng = random.new(seed), scans = List<Scan>()
  for strip in 0..20 {
    marks = List.filled_by(40, _ => speck(rng.between(20, 590), rng.below(390)))
    scans.push(examined("{strip} 1 left", marks))
  }

  scans
}

test "specks that coincide on speckled film aren't dirt" {
  scans = speckled_strips(each(0..5))
  expect group_by_position(scans, 3).count(group => not group.later.is_empty()) > 30
  expect find(scans, 3).size <= 1
}

test "speckled film needs more strips than clean film" {
  var scans = speckled_strips(1)
  for at in [10, 11] { scans[at].marks.push(speck(5, at - 5)) }
  expect blamed(scans).is_empty()
  scans[12].marks.push(speck(5, 5))
  expect blamed(scans) == [[10, 11, 12]]
}

test "an exact match is more convincing than a loose one" {
  (a, b) = (speckled_strips(1)[0], speckled_strips(1)[1])
  first = Scan { ..a, marks: a.marks + [speck(5, 5)] }
  expect blamed([first, Scan { ..b, marks: b.marks + [speck(5, 5)] }]) == [[0, 1]]
  expect blamed([first, Scan { ..b, marks: b.marks + [speck(5, 8)] }]).is_empty()
}

test "two strips are enough for a mark that's unlike the film's own specks" {
  var scans = speckled_strips(1)
  for at in [10, 11] {
    scans[at].marks.push(Mark { ..speck(0, 0), area: area(1, at, 12, 12) })
  }

  expect blamed(scans) == [[10, 11]]
}

test "a rescan doesn't tip the odds" {
  var scans = speckled_strips(1)
  for at in [18, 19] { scans[at].marks.push(speck(5, at)) }
  rescan = scans[19]
  expect blamed(scans + [rescan, rescan]).is_empty()
}

type Few = Int where 0 <= it <= 2
data Made { strip: Few, frame: Few, slot: Few, spots: [Bool; 3] }

test "on clean film, marks are blamed just when another strip has them in the same slot" (
  made: List<Made>,
) {
  scans = made.map(scan => {
    spots = [0, 1, 2].filter(spot => scan.spots[spot])
    examined("{scan.strip} {scan.frame} {scan.slot}", spots.map(spot => speck(20 * spot, 50)))
  })

  found = find(scans, 3).flat_map(dirt => dirt.sightings())
  for at, scan in made {
    for spot in 0..3 {
      is_shared = made.any(
        other => other.strip != scan.strip and other.slot == scan.slot and other.spots[spot]
      )
      times = found.count(seen => seen == Sighting { scan: at, mark: speck(20 * spot, 50) })
      expect times == Int(scan.spots[spot] and is_shared)
    }
  }
}
