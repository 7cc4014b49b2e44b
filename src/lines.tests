import ./drawing { add_grain, area, blank, paint }
import ./grid { Grid }

fn lines_in(scan: Grid) -> List<Area> { find(Plane.of(scan, scan.whole())) }

type Row = Int where 8 <= it <= 28

test "a line is found by its middle row" (y: Row, seed: u8) {
  thickness = each(1..5)
  var scan = blank(80, 40, 100)
  paint(edit scan, area(0, y, 80, thickness), 160)
  add_grain(edit scan, 6, seed)
  expect lines_in(scan) == [area(0, y + (thickness - 1) / 2, 80, 1)]
}

test "a ridge of grain beside a line doesn't move it" {
  var scan = blank(80, 40, 100)
  paint(edit scan, area(0, 26, 80, 1), 160)
  paint(edit scan, area(0, 24, 10, 1), 106)
  expect lines_in(scan) == [area(0, 26, 80, 1)]
}

test "a line that's fainter than the grain is found" {
  var scan = blank(640, 60, 100)
  paint(edit scan, area(0, 30, 640, 1), 107)
  add_grain(edit scan, 10, each(0..5))
  expect lines_in(scan).map(line => line.top) == [30]
}

test "grain has no lines" (seed: u8) {
  var scan = blank(each(3, 30, 96), 40, 128)
  add_grain(edit scan, each(0, 12, 100), seed)
  expect lines_in(scan).is_empty()
}

test "a line that slants, or is partly hidden, is one line" {
  var slanted = blank(640, 60, 100)
  for x in 0..640 { paint(edit slanted, area(x, 20 + x / 64, 1, 1), 160) }
  expect lines_in(slanted) == [area(0, 20, 640, 10)]

  var hidden = blank(640, 60, 100)
  paint(edit hidden, area(0, 30, 640, 1), 160)
  paint(edit hidden, area(128, 0, 320, 60), 255)
  expect lines_in(hidden) == [area(0, 30, 640, 1)]
}

test "a very long, thin picture takes little time" {
  expect lines_in(blank(500_000, 1, 128)).is_empty()
}

test "two lines are told apart" {
  var scan = blank(80, 40, 100)
  for y in [12, 20] { paint(edit scan, area(0, y, 80, 1), 160) }
  expect lines_in(scan).map(line => line.top) == [12, 20]
}

test "a horizon, a wide band, a dash or a dark line isn't a light line" {
  var scan = blank(160, 60, 100)
  (part, value) = each(
    (area(0, 30, 160, 30), 200),
    (area(0, 20, 160, 12), 200),
    (area(40, 30, 30, 1), 200),
    (area(0, 30, 160, 1), 10),
  )
  paint(edit scan, part, u16(value))
  expect lines_in(scan).is_empty()
}
