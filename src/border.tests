import ./clipping
import ./drawing { add_grain, area, blank, paint }

const inner = area(10, 6, 180, 104)

fn framed(tone: u16) -> Grid {
  var grid = blank(200, 120, tone)
  paint(edit grid, inner, 128)
  grid
}

type Margin = Int where 1 <= it <= 12

test "a border is found to the pixel" (margins: [Margin; 4], seed: u8) {
  picture = area(margins[0], margins[1], 50, 40)
  var grid = blank(picture.right + margins[2], picture.bottom + margins[3], each(0, 14, 240, 255))
  paint(edit grid, picture, 128)
  add_grain(edit grid, each(0, 4), seed)
  expect find_picture(grid) == picture
}

test "a scan with no border is all picture" {
  grid = blank(each(1, 2, 60), each(1, 40), each(0, 128, 255))
  expect find_picture(grid) == grid.whole()
}

test "a border needn't go all the way around" {
  var grid = blank(200, 120, 0)
  picture = each(area(0, 20, 200, 80), area(8, 0, 192, 120), area(0, 0, 195, 116))
  paint(edit grid, picture, 128)
  expect find_picture(grid) == picture
}

test "the holder outside the film is border too" {
  var grid = framed(0)
  paint(edit grid, area(0, 0, 4, 120), 255)
  if each(true, false) { paint(edit grid, area(0, 0, 200, 2), 255) }
  expect find_picture(grid) == inner
}

test "a sky that's cut off isn't border" {
  var grid = framed(0)
  paint(edit grid, area(10, 6, 180, each(3, 20, 70)), 255)
  expect find_picture(grid) == inner

  var bare = blank(200, 120, 128)
  paint(edit bare, area(0, 0, 200, each(20, 70)), 255)
  expect find_picture(bare) == bare.whole()
}

test "shadows that touch a black border stay in the picture" {
  var grid = framed(0)
  paint(
    edit grid,
    each(
      area(10, 6, 1, 1),
      area(10, 6, 60, 1),
      area(10, 6, 60, 2),
      area(10, 30, 40, 80),
      area(30, 80, 140, 30),
    ),
    0,
  )
  expect find_picture(grid) == inner
}

test "a dark picture is told from its border" {
  var dark = framed(0)
  paint(edit dark, inner, 6)
  expect find_picture(dark) == inner

  var crushed = framed(10)
  paint(edit crushed, area(10, 90, 180, 20), 0)
  add_grain(edit crushed, 5, 1)
  expect find_picture(crushed) == inner
}

test "a border that's lost in shadow is taken to match the one opposite" {
  var grid = framed(0)
  paint(edit grid, area(10, 6, 180, 60), 0)
  expect find_picture(grid) == Area { ..inner, top: 10 }
}

test "dust and lines in the border don't end it" {
  var grid = framed(0)
  paint(edit grid, area(0, each(0, 2), 200, 1), 200)
  paint(edit grid, area(3, 50, 3, 3), 255)
  expect find_picture(grid) == inner
}

test "the wedge beside film that lies askew is border" {
  var grid = framed(0)
  for step in 0..4 { paint(edit grid, area(10, 6 + step, 150 - 40 * step, 1), 0) }
  expect find_picture(grid) == Area { ..inner, top: 10 }
}

test "no border is left in the picture of a skewed frame with round corners" {
  (skew, radius) = (each(0.0, 0.006, -0.02), each(0.0, 12.0))
  var grid = blank(640, 480, 0)
  for at in 0..grid.values.size {
    (x, y) = (F64(at % 640 - 320), F64(at / 640 - 240))
    across = max((x + skew * y).abs() - (290.0 - radius), 0.0)
    down = max((y - skew * x).abs() - (210.0 - radius), 0.0)
    if across * across + down * down <= radius * radius { grid.values[at] = 128 }
  }

  picture = find_picture(grid)
  for y in picture.top..picture.bottom {
    expect not grid.values[y * 640 + picture.left..y * 640 + picture.right].has(0)
  }

  expect picture.width() >= 560 and picture.height() >= 400
}

// A frame of 320 x 210 that's turned a little, and is off center by less than a pixel.
fn turned(skew: F64, right: F64, down: F64) -> Grid {
  var grid = blank(360, 250, 0)
  for at in 0..grid.values.size {
    (x, y) = (F64(at % 360 - 180) - right, F64(at / 360 - 125) - down)
    if (x + skew * y).abs() <= 160.0 and (y - skew * x).abs() <= 105.0 { grid.values[at] = 128 }
  }

  grid
}

test "a frame that's barely askew has no border in its count" {
  grid = turned(0.006, 0.3, 0.3)
  expect clipping.measure(grid, find_picture(grid)).shadows == 0
}

test "at any slight skew, no border is counted and little picture is lost" {
  (thousandths, tenths) = (each(5, 6, 7, 8, 10, 13, 20, 30), each(1, 3, 5, 8))
  grid = turned(F64(thousandths * each(1, -1)) / 1000.0, F64(tenths) / 10.0, F64(tenths % 4) / 4.0)
  picture = find_picture(grid)
  expect clipping.measure(grid, picture).shadows == 0
  expect picture.width() >= 318 - 210 * thousandths / 1000
  expect picture.height() >= 208 - 320 * thousandths / 1000
}

test "the lettering on the film's edge doesn't end the border" {
  var grid = blank(360, 280, 0)
  paint(edit grid, area(20, 20, 320, 240), 128)
  for x in 60..200 by 8 { paint(edit grid, area(x, 5, 4, 9), 200) }
  expect find_picture(grid) == area(20, 20, 320, 240)
}

type Pitch = Int where 12 <= it <= 24
type Outside = Int where 1 <= it <= 8

test "a border is found to the pixel behind a row of holes" (
  pitch: Pitch,
  outside: Outside,
  seed: u8,
) {
  (film, hole) = each((0, 255), (14, 0), (240, 255))
  picture = area(6, 24, 168, 100)
  var grid = blank(180, 148, u16(film))
  paint(edit grid, picture, 128)
  for x in seed % 8..170 by pitch {
    for y in [outside, 136 - outside] { paint(edit grid, area(x, y, pitch * 2 / 5, 12), u16(hole)) }
  }

  add_grain(edit grid, 2, seed)
  expect find_picture(grid) == picture
}

test "railings over a shadow aren't a row of holes" {
  var grid = framed(0)
  paint(edit grid, area(10, 84, 180, 26), 0)
  for x in 10..190 by 10 { paint(edit grid, area(x, 100, 4, 10), 128) }
  paint(edit grid, each(area(10, 84, 180, 16), area(10, 84, 20, 16)), 128)
  expect find_picture(grid).bottom == inner.bottom
}

test "a shadow that's nearly as wide as the picture isn't a row of holes" {
  var grid = framed(0)
  paint(edit grid, area(10, 6, 156, 10), 0)
  paint(edit grid, area(10, 16, 180, 4), 0)
  expect find_picture(grid) == inner
}

test "any grid has a picture" (values: [u8; 36]) {
  width = each(1, 3, 6, 36)
  grid = Grid { width, height: 36 / width, white: 255, values: values.map(value => u16(value)) }
  expect grid.holds(find_picture(grid))
}
