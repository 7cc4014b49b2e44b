import ./drawing { add_grain, area, blank, paint }

test "marks of each shape and shade are placed by the whole scan, and the border has none" {
  picture = area(10, 8, 96, 64)
  var scan = blank(120, 80, 0)
  paint(edit scan, picture, 120)
  paint(edit scan, area(3, 40, 3, 3), 255)
  paint(edit scan, area(30, 20, 3, 2), 250)
  paint(edit scan, area(50, 30, 2, 2), 10)
  paint(edit scan, area(0, 50, 120, 1), 200)
  paint(edit scan, area(80, 0, 1, 80), 40)
  add_grain(edit scan, 4, each(0..5))
  expect find_all(scan, picture) == [
    Mark { shape: :speck, shade: :light, area: area(30, 20, 3, 2) },
    Mark { shape: :row_line, shade: :light, area: area(10, 50, 96, 1) },
    Mark { shape: :speck, shade: :dark, area: area(50, 30, 2, 2) },
    Mark { shape: :column_line, shade: :dark, area: area(80, 8, 1, 64) },
  ]
}

test "any grid can be searched" (values: [u8; 36], white: u8) {
  width = each(1, 2, 6, 36)
  top = u16(white) + 1
  grid = Grid {
    width,
    height: 36 / width,
    white: top,
    values: values.map(value => min(u16(value), top)),
  }

  expect find_all(grid, grid.whole()).all(mark => grid.holds(mark.area))
}
