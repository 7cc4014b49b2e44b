// Counts the shadows and highlights that the scanner's settings cut off.
import ./grid { Area, Grid }

pub type Percent = Decimal(2)
pub type Limit = Percent where 0 <= it <= 100, "has to be a percentage from 0 to 100"

// How many of the picture's pixels are pure black, and how many pure white.
pub data Clipping { shadows: Size, highlights: Size }

// How many pixels of the whole grid are inside the picture and have this value.
spec fn pixels_at(grid: Grid, picture: Area, value: u16) -> Int {
  range_list(picture.top, picture.bottom).sum(y => {
    range_list(picture.left, picture.right).count(x => grid.values.get(y * grid.width + x) == value)
  })
}

pub fn measure(grid: Grid, picture: Area) -> Clipping {
  require grid.holds(picture)
  claim result.shadows == pixels_at(grid, picture, 0)
  claim result.highlights == pixels_at(grid, picture, grid.white)

  Clipping { shadows: count(grid, picture, 0), highlights: count(grid, picture, grid.white) }
}

fn count(grid: Grid, picture: Area, value: u16) -> Size {
  require grid.holds(picture)
  claim result == pixels_at(grid, picture, value)

  var total = 0
  for y in picture.top..picture.bottom {
    for x in picture.left..picture.right {
      if grid.values[y * grid.width + x] == value { total += 1 }
    }
  }

  total
}

pub fn is_over(limit: Limit, clipped: Size, picture: Area) -> Bool {
  claim result == (clipped * 10_000 > limit.units * picture.pixels())

  clipped > limit.units * picture.pixels() / 10_000
}
