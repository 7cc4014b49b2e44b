import ./drawing { add_grain, area, blank, paint }
import ./grid { Grid }

fn specks_in(scan: Grid) -> List<Area> { find(Plane.of(scan, scan.whole())) }

type Place = Int where 1 <= it <= 30
type Side = Int where 1 <= it <= 9

test "a speck is found to the pixel" (x: Place, y: Place, width: Side, height: Side, seed: u8) {
  var scan = blank(48, 40, 100)
  paint(edit scan, area(x, y, width, height), 200)
  add_grain(edit scan, 6, seed)
  expect specks_in(scan) == [area(x, y, width, height)]
}

test "grain has no specks" (seed: u8) {
  var scan = blank(60, 40, 128)
  add_grain(edit scan, each(0, 12, 40, 120), seed)
  expect specks_in(scan).is_empty()
}

test "slopes, edges and large things aren't specks, and don't hide one" {
  var scan = blank(100, 60, 0)
  for x in 0..100 { paint(edit scan, area(x, 0, 1, 60), u16(20 + x)) }
  paint(edit scan, area(50, 20, 30, 25), 220)
  expect specks_in(scan).is_empty()
  paint(edit scan, area(45, 30, 2, 2), 160)
  expect specks_in(scan) == [area(45, 30, 2, 2)]
}

test "the tips of a large thing aren't specks" {
  var scan = blank(100, 60, 60)
  for row in 0..22 {
    paint(edit scan, area(50 - row, 15 + row, 2 * row + 1, 1), 200)
  }

  expect specks_in(scan).is_empty()
}

test "a blurred speck is one speck" {
  var scan = blank(60, 40, 60)
  paint(edit scan, area(19, 19, 6, 6), 110)
  paint(edit scan, area(20, 20, 4, 4), 180)
  paint(edit scan, area(21, 21, 2, 2), 250)
  expect specks_in(scan) == [area(20, 20, 4, 4)]
}

test "a hair is one speck" {
  var scan = blank(100, 60, 60)
  for step in 0..30 {
    paint(edit scan, area(20 + step, 20 + step * step / 60, 1, 2), 200)
  }

  expect specks_in(scan) == [area(20, 20, 30, 16)]

  // It's still found if its end touches something light.
  paint(edit scan, area(50, 25, 30, 25), 200)
  expect specks_in(scan) == [area(20, 20, 30, 16)]
}

test "the gap between two dark specks isn't a light one" {
  var scan = blank(60, 40, 150)
  for x in [20, 28] { paint(edit scan, area(x, 20, 3, 3), 10) }
  expect specks_in(scan).is_empty()
}

test "a faint spot, or one on the picture's edge, is no speck" {
  var scan = blank(60, 40, 100)
  paint(edit scan, area(20, 20, 3, 3), 119)
  paint(edit scan, area(0, 0, 3, 3), 250)
  expect specks_in(scan).is_empty()
}
