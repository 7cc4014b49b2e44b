fn plain_relief(plane: Plane, window: Size, x: Size, y: Size) -> u8 {
  var floor: u8 = 0
  for top in 0..=plane.height - window {
    for left in 0..=plane.width - window {
      if not (left <= x < left + window and top <= y < top + window) { continue }
      var darkest: u8 = 255
      for at in 0..window * window {
        darkest = min(darkest, plane.at(left + at % window, top + at / window))
      }

      floor = max(floor, darkest)
    }
  }

  plane.at(x, y) - floor
}

test "relief agrees with trying every window" (levels: [u8; 42]) {
  width = each(6, 7)
  window = each(1..7)
  plane = Plane { width, height: 42 / width, levels: levels.map(level => level) }
  expect plane.relief(window).levels
    == List.filled_by(42, at => plain_relief(plane, window, at % width, at / width))
}

test "a plane holds the picture alone, on a scale of 255" {
  grid = Grid { width: 3, height: 2, white: 1000, values: [7, 7, 7, 7, 500, 1000] }
  expect Plane.of(grid, Area { left: 1, top: 1, right: 3, bottom: 2 }).levels == [128, 255]
}
