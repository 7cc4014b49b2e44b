// Counts the shadows and highlights that the scanner's settings cut off.
import ./grid { Area, Grid }
import ./lines
import ./mark { Mark }

pub type Percent = Decimal(2)
pub type Limit = Percent where 0 <= it <= 100, "has to be a percentage from 0 to 100"

// How many of the picture's pixels are pure black, and how many pure white.
pub data Clipping { shadows: Size, highlights: Size }

// How many pixels of the whole grid are inside the picture and have this value.
spec fn pixels_at(grid: Grid, picture: Area, value: u16) -> Int {
  range_list(picture.top, picture.bottom).sum(y => {
    range_list(picture.left, picture.right).count(x => grid.values.get(y * grid.width + x) == value)
  })
}

pub fn measure(grid: Grid, picture: Area) -> Clipping {
  require grid.holds(picture)
  claim result.shadows == pixels_at(grid, picture, 0)
  claim result.highlights == pixels_at(grid, picture, grid.white)

  Clipping { shadows: count(grid, picture, 0), highlights: count(grid, picture, grid.white) }
}

fn count(grid: Grid, picture: Area, value: u16) -> Size {
  require grid.holds(picture)
  claim result == pixels_at(grid, picture, value)

  var total = 0
  for y in picture.top..picture.bottom {
    for x in picture.left..picture.right {
      if grid.values[y * grid.width + x] == value { total += 1 }
    }
  }

  total
}

// The clipped pixels that belong to lines. A deep scratch is pure black whatever the settings.
pub fn on_lines(grid: Grid, picture: Area, marks: [Mark]) -> Clipping {
  claim if marks.all(mark => mark.shape is :speck) {
    result == Clipping { shadows: 0, highlights: 0 }
  }

  var black = Set<Int>(), white = Set<Int>()
  for line in marks {
    if not line.is_line() { continue }
    match line.shade {
      :dark => black.extend(thin_pixels(grid, picture, line, 0))
      :light => white.extend(thin_pixels(grid, picture, line, grid.white))
    }
  }

  Clipping { shadows: black.size, highlights: white.size }
}

// The pixels along a line that have this value, except where it runs through a patch of it.
fn thin_pixels(grid: Grid, picture: Area, line: Mark, value: u16) -> List<Int> {
  (area, band, along, across) = if line.shape is :row_line {
    (picture, line.area, 1, grid.width)
  } else {
    (picture.transposed(), line.area.transposed(), grid.width, 1)
  }

  reach = lines.max_thickness(area.height())
  var pixels = List<Int>()
  for y in max(band.top - reach, area.top + reach)..min(band.bottom + reach, area.bottom - reach) {
    for x in area.left..area.right {
      at = y * across + x * along
      if grid.values[at] == value
          and grid.values[at - reach * across] != value
          and grid.values[at + reach * across] != value {
        pixels.push(at)
      }
    }
  }

  pixels
}

pub fn is_over(limit: Limit, clipped: Int, picture: Area) -> Bool {
  claim result == (clipped * 10_000 > limit.units * picture.pixels())

  clipped > limit.units * picture.pixels() / 10_000
}
