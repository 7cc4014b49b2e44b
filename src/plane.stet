// A picture without its border, in levels from 0 to 255. Marks are looked for in these.
import ./grid { Area, Grid }

pub data Plane { width: Size, height: Size, levels: List<u8> }
  where width > 0, height > 0, levels.size == width * height

pub fn Plane.of(grid: Grid, picture: Area) -> Plane {
  require grid.holds(picture)

  level_of = List.filled_by(Int(grid.white) + 1, value => grid.level(u16(value)))
  var levels = List<u8>()
  levels.reserve(picture.pixels())
  for y in picture.top..picture.bottom {
    start = y * grid.width
    for value in grid.values[start + picture.left..start + picture.right] {
      levels.push(level_of[value])
    }
  }

  Plane { width: picture.width(), height: picture.height(), levels }
}

pub fn Plane.at(self, x: Size, y: Size) -> u8 { @levels[y * @width + x] }

pub fn Plane.inverted(self) -> Plane {
  Plane { width: @width, height: @height, levels: @levels.map(level => 255 - level) }
}

pub fn Plane.transposed(self) -> Plane {
  var levels = List.filled(@levels.size, u8(0))

  // Going a strip of columns at a time keeps the rows that are being written in the cache.
  for first in 0..@width by 32 {
    for y in 0..@height {
      for x in first..min(first + 32, @width) { levels[x * @height + y] = @at(x, y) }
    }
  }

  Plane { width: @height, height: @width, levels }
}

// How far each pixel rises above the light things that are at least `window` pixels across. Slopes
// and edges rise by 0. In image processing, this is the white top-hat transform.
pub fn Plane.relief(self, window: Size) -> Plane {
  require 0 < window <= min(@width, @height)

  // First each pixel gets the darkest level of the window that starts there.
  var levels = copy @levels, spare = List.filled(@levels.size, u8(0))
  for stride in [1, @width] {
    for step in doubling_steps(window) {
      darken(levels, step * stride, edit spare)
      swap(edit levels, edit spare)
    }
  }

  // Windows that hang over an edge don't count. This also keeps rows apart in the next part.
  for y in 0..@height {
    fitting = if y + window <= @height { @width - window + 1 } else { 0 }
    levels[y * @width + fitting..(y + 1) * @width].fill(0)
  }

  // Then it gets the lightest of those, among the windows that cover it.
  for stride in [1, @width] {
    for step in doubling_steps(window) {
      lighten(levels, step * stride, edit spare)
      swap(edit levels, edit spare)
    }
  }

  for at, level in @levels { levels[at] = level - levels[at] }
  Plane { width: @width, height: @height, levels }
}

// The shifts that widen a run of one pixel to `window` pixels, doubling it each time.
fn doubling_steps(window: Size) -> List<Size> {
  var steps = List<Size>(), covered = 1
  while covered < window {
    step = min(covered, window - covered)
    steps.push(step)
    covered += step
  }

  steps
}

simd fn darken(levels: [u8], shift: Size, edit out: [u8]) {
  require out.size == levels.size, shift <= levels.size

  end = levels.size - shift
  for at in 0..end { out[at] = min(levels[at], levels[at + shift]) }
  out[end..].copy_from(levels[end..])
}

simd fn lighten(levels: [u8], shift: Size, edit out: [u8]) {
  require out.size == levels.size, shift <= levels.size

  out[..shift].copy_from(levels[..shift])
  for at in shift..levels.size { out[at] = max(levels[at], levels[at - shift]) }
}
