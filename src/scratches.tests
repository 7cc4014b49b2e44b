import ./drawing { area, examined, row_line, speck }

// The scans that show each scratch.
fn scratched(scans: [Scan]) -> List<List<Size>> {
  find(scans, dirt.find(scans, 3), 3).map(scratch => scratch.sightings.map(seen => seen.scan))
}

test "a line through two frames of one strip is a scratch" {
  expect scratched([
    examined("A 1 left", [row_line(100)]),
    examined("A 2 middle", [row_line(300)]),
    examined("A 3 right", [row_line(105)]),
    examined("B 1 middle", [row_line(100)]),
  ]) == [[0, 2]]
}

test "two scans of one negative aren't a scratch" {
  rescan = examined(each("A 1 left", "A 1 right"), [row_line(100)])
  expect scratched([examined("A 1 left", [row_line(100)]), rescan]).is_empty()
}

test "only lines of one direction and shade make a scratch" {
  other = each(
    speck(100, 100),
    Mark { ..row_line(100), shade: :dark },
    Mark { shape: :column_line, shade: :light, area: area(150, 0, 1, 400) },
  )
  expect scratched([examined("A 1 left", [row_line(100)]), examined("A 2 right", [other])])
    .is_empty()
}

test "a scratch may drift, and be scanned in any order and at any size" {
  expect scratched([
    examined("A 1 left", [row_line(100)]),
    Scan { ..examined("A 3 right", [row_line(228)]), width: 1200, height: 800 },
    examined("A 2 middle", [row_line(107)]),
  ]) == [[0, 1, 2]]
}

test "the scanner's line isn't a scratch, even in slots that held just one strip" {
  scans =
    ["A 1 one", "A 2 two", "A 3 three", "B 1 one"].map(label => examined(label, [row_line(100)]))
  expect scratched(scans).is_empty()
}

test "a line that a rescan lacks isn't a scratch" {
  expect scratched([
    examined("A 1 left", [row_line(100)]),
    examined("A 2 right", [row_line(100)]),
    examined("A 1 left", []),
  ]).is_empty()
}
