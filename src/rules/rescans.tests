// Two scans of one negative are never two pieces of evidence, and a rescan takes none back.
import ../dirt { blamed, find }
import ../drawing { examined, row_line, speck }
import ../film { Nudge, fifteen_strips, lined, one_line_each, shifted, speckled, with_mark }

test "a rescan doesn't tip the odds" {
  var scans = speckled.strips(20)
  for at in [18, 19] { scans[at].marks.push(speck(5, at)) }
  rescan = scans[19]
  expect blamed(scans + [rescan, rescan]).is_empty()
}

test "rescans don't make the film seem more speckled, and so hide the dirt" {
  films = speckled.strips(20)[..2]
  scans = (films + films.map(film => shifted(film, 7, 5))).map(scan => with_mark(scan, speck(5, 5)))
  expect blamed(scans) == [[0, 1, 2, 3]]
}

test "dirt that has moved a little in a rescan is no less convincing" {
  films = speckled.strips(20)[..2]
  scans = films.map(film => with_mark(film, speck(5, 5)))
  expect blamed(scans + [with_mark(films[1], speck(5, 8))]) == [[0, 1, 2]]
}

test "a negative is one witness, even when it takes a rescan to show the dirt" {
  [a, b] = speckled.strips(2) else panic("there are two")
  scans = [with_mark(a, speck(5, 5)), b, with_mark(a, speck(5, 8)), with_mark(b, speck(5, 5))]
  expect blamed(scans) == [[0, 2, 3]]
}

test "a rescan that comes between two first scans doesn't weaken what they show" {
  films = speckled.strips(5)
  (a, b) = (with_mark(films[3], speck(5, 5)), with_mark(films[4], speck(5, 5)))
  expect blamed(films[..3] + [a, shifted(films[0], 7, 5), b]) == [[3, 5]]
  expect blamed(films[..2] + [a, films[2], b]).is_empty()
}

test "a rescan of a third strip can settle what two strips left in doubt" {
  [a, b, c] = speckled.strips(3) else panic("there are three")
  scans = [with_mark(a, speck(5, 5)), with_mark(b, speck(5, 6)), c]
  expect blamed(scans).is_empty()
  expect blamed(scans + [with_mark(shifted(c, 7, 5), speck(5, 5))]) == [[0, 1, 3]]
}

test "dirt that only rescans show is found, and outlasts more of them" {
  films = speckled.strips(20)[..3]
  var scans = copy films
  for round in 1..=each(1, 4) {
    scans.extend(films.map(film => with_mark(shifted(film, 7 * round, 0), speck(5, 5))))
  }

  expect blamed(scans) == [List.filled_by(scans.size - 3, at => at + 3)]
}

test "look-alikes raise no doubt once rescans have shown that they're all dirt" {
  lines = List.filled_by(5, at => row_line(50 * at))
  scans = [examined("A 1 left", lines), examined("B 1 left", [row_line(3)])]
  expect blamed(scans).is_empty()
  expect blamed(scans + [examined("B 1 left", lines[1..])])
    == [[0, 1], [0, 2], [0, 2], [0, 2], [0, 2]]
}

test "rescans give specks more chances to coincide, which is allowed for" {
  var added = 0
  for seed in 0..20 {
    films = speckled.strips(20, seed)
    rescans = films.map(film => shifted(film, 4 + seed % 5, 5))
    added += find(films + rescans, 3).size - find(films, 3).size
  }

  expect 0 <= added <= 2
}

test "a rescan gets no second chance at a match that its first scan was too far off for" {
  [a, b] = speckled.strips(2) else panic("there are two")
  scans = [with_mark(a, speck(5, 5)), with_mark(b, speck(5, 8))]
  expect blamed(scans + [with_mark(a, speck(5, 8))]).is_empty()
}

test "a rescan in a gap doesn't break what the first scans show" {
  films = fifteen_strips([130])
  (early, late) = (one_line_each([100, 100]), [lined("C", [100])])
  expect blamed(films + early + films[..6] + [with_mark(films[6], row_line(103))] + late)
    == [[15, 16, 23, 24]]
}

test "a speck that has shifted in a rescan doesn't break up what the first scans show" {
  films = speckled.strips(8, seed: 157)
  expect blamed(films + [shifted(films[6], 0, 3)])[0][..3] == blamed(films)[0]
}

type Strips = Int where 2 <= it <= 8
type Shift = Int where 0 <= it <= 9
data Rescan { strip: u8, right: Shift, down: Shift, dirt: Nudge? }
type Rescans = List<Rescan> where it.size <= 8

test "rescans of shifted film don't tip the odds either way" (
  seed: u8,
  strips: Strips,
  dirty: [Nudge?; 8],
  rescans: Rescans,
) {
  films = speckled.strips(20, seed)[..strips]
  scans = List.filled_by(strips, at => {
    nudge = dirty[at] else return films[at]
    with_mark(films[at], speck(5, 5 + nudge))
  })

  again = rescans.map(rescan => {
    scan = shifted(films[rescan.strip % strips], rescan.right, rescan.down)
    nudge = rescan.dirt else return scan
    with_mark(scan, speck(5, 5 + nudge))
  })

  all_scans = scans + again
  (before, after) = (find(scans, 3), find(all_scans, 3))
  expect before.all(
    dirt => after.any(kept => dirt.sightings().all(seen => kept.sightings().has(seen)))
  )

  // A rescan can only convince by showing the mark on a strip whose first scan didn't.
  for dirt in after {
    shown_on = dirt.sightings().map(seen => all_scans[seen.scan].entry.strip)
    expect before.any(known => known.first == dirt.first)
      or Set.of(shown_on).size > dirt.sightings().count(seen => seen.scan < strips)
  }
}
