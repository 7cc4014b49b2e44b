table Gray   | value: u16 {
  black      | 0
  near_black | 1
  near_white | 4094
  white      | 4095
}

test "the counts are those of the picture, whatever the border holds" (
  picture: [Gray; 6],
  border: [Gray; 20],
) {
  var values = List.filled_by(20, at => border[at].value)
  for at, gray in picture { values[(1 + at / 3) * 5 + 2 + at % 3] = gray.value }
  grid = Grid { width: 5, height: 4, white: 4095, values }
  expect measure(grid, Area { left: 2, top: 1, right: 5, bottom: 3 }) == Clipping {
    shadows: picture.count(gray => gray is :black),
    highlights: picture.count(gray => gray is :white),
  }
}

test "clipping is too much only above the limit" {
  picture = Area { left: 5, top: 5, right: 105, bottom: 15 }
  expect not is_over(1, 10, picture) and is_over(1, 11, picture)
  expect not is_over(0, 0, picture) and is_over(0, 1, picture)
  expect not is_over(100, 1000, picture)
}
