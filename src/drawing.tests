// Makes scans for the tests.
import random
import ./clipping { Clipping }
import ./grid { Area, Grid }
import ./mark { Mark }
import ./scan { Scan }
import ./scan_list { Dpi, Entry, Offset, Placement }

pub fn area(left: Size, top: Size, width: Size, height: Size) -> Area {
  Area { left, top, right: left + width, bottom: top + height }
}

pub fn blank(width: Size, height: Size, value: u16) -> Grid {
  Grid { width, height, white: 255, values: List.filled(width * height, value) }
}

pub fn paint(edit grid: Grid, part: Area, value: u16) {
  for y in part.top..part.bottom {
    for x in part.left..part.right { grid.values[y * grid.width + x] = value }
  }
}

// Moves each value that isn't clipped by up to `amount`, without clipping it.
pub fn add_grain(edit grid: Grid, amount: Int, seed: Int) {
  var rng = random.new(seed)
  for at in 0..grid.values.size {
    value = Int(grid.values[at])
    if 0 < value < grid.white {
      grid.values[at] = u16((value + rng.between(-amount, amount)).clamp(1, grid.white - 1))
    }
  }
}

pub fn pgm(grid: Grid) -> List<u8> {
  concat(["P5 {grid.width} {grid.height} 255\n", grid.values.map(value => u8(value))])
}

pub fn speck(x: Size, y: Size) -> Mark {
  Mark { shape: :speck, shade: :light, area: area(x, y, 3, 3) }
}

pub fn column_line(x: Size) -> Mark {
  Mark { shape: :column_line, shade: :light, area: area(x, 0, 1, 400) }
}

pub fn row_line(y: Size) -> Mark {
  Mark { shape: :row_line, shade: :light, area: area(0, y, 600, 1) }
}

// A scan that's been examined, from a label such as "A 2 left": its strip, frame and slot.
pub fn examined(label: Str, marks: [Mark]) -> Scan {
  [strip, frame, slot] = label.words().list() else panic("a label has three words")
  Scan {
    entry: Entry { file: label, strip, frame, slot, session: :numbered(1) },
    width: 600,
    height: 400,
    picture: area(0, 0, 600, 400),
    clipped: Clipping { shadows: 0, highlights: 0 },
    on_lines: Clipping { shadows: 0, highlights: 0 },
    marks,
  }
}

// The scan with its top left corner at this spot of the glass. Its marks stay in its own pixels.
pub fn placed(scan: Scan, x: Offset, y: Offset, dpi: Dpi = 2400) -> Scan {
  Scan { ..scan, entry: Entry { ..scan.entry, placement: Placement { x, y, dpi } } }
}

// A placed scan of this part of the glass. The marks are given on the glass. It has the specks that
// are clear of its edges, and its stretch of each line that is.
pub fn cropped(label: Str, crop: Area, on_glass: [Mark]) -> Scan {
  marks = on_glass.filter_map(mark => {
    part = mark.area
    (left, right) = if mark.shape is :row_line {
      (crop.left, crop.right)
    } else {
      if part.left <= crop.left or part.right >= crop.right { return none }
      (part.left, part.right)
    }

    (top, bottom) = if mark.shape is :column_line {
      (crop.top, crop.bottom)
    } else {
      if part.top <= crop.top or part.bottom >= crop.bottom { return none }
      (part.top, part.bottom)
    }

    Mark { ..mark, area: area(left - crop.left, top - crop.top, right - left, bottom - top) }
  })

  (width, height) = (crop.width(), crop.height())
  whole = Scan { ..examined(label, marks), width, height, picture: area(0, 0, width, height) }
  placed(whole, crop.left, crop.top)
}
