// Draws the pictures that the tests of the whole command give it.
import ./drawing { add_grain, area, blank, paint }
import ./grid { Area, Grid }
import ./scan { Scan }

// A rectangle, and the gray that it's painted in.
pub type Part = (Area, u16)

// A plain gray picture with grain. The scan is pure black outside `picture`, if that's given.
pub data Backdrop {
  width: Size,
  height: Size,
  picture: Area? = none,
  gray: u16 = 130,
  grain: Int = 2,
}

// Each seed gives other grain.
pub fn Backdrop.photo(self, seed: Int, parts: [Part] = []) -> Grid {
  var grid = blank(@width, @height, 0)
  paint(edit grid, @picture else grid.whole(), @gray)
  add_grain(edit grid, @grain, seed)
  for (part, value) in parts { paint(edit grid, part, value) }
  grid
}

// A photo with a scan's light marks, and a patch of white if it has highlights cut off.
pub fn Backdrop.photo_of(self, scan: Scan, seed: Int) -> Grid {
  var parts: List<Part> = scan.marks.map(mark => {
    (Area { ..mark.area, right: min(mark.area.right, @width) }, u16(235))
  })

  if scan.clipped.highlights > 0 { parts.push((white_patch, 255)) }
  @photo(seed, parts)
}

const white_patch = area(12, 20, 16, 20)

pub fn with_glare(take scan: Scan) -> Scan {
  scan.clipped.highlights = white_patch.pixels()
  scan
}

pub fn sized(width: Size, height: Size) -> Backdrop { Backdrop { width, height } }

// A picture of 100 x 60 inside a black border, and some faults to put in it.
pub const framed = Backdrop {
  width: 120,
  height: 80,
  picture: area(10, 10, 100, 60),
  gray: 120,
  grain: 4,
}

pub const dust: Part = (area(40, 25, 3, 3), 250)
pub const streak: Part = (area(80, 0, 1, 80), 60)
pub const scratch: Part = (area(10, 50, 100, 1), 200)
pub const pinhole: Part = (area(60, 30, 2, 2), 20)
pub const glare: Part = (area(20, 20, 25, 20), 255)

// A scan with no border, and some faults to put in it.
pub const small = Backdrop { width: 40, height: 30 }

pub const small_dust: Part = (area(20, 12, 3, 3), 235)
pub const small_pinhole: Part = (area(7, 20, 3, 3), 25)
pub const small_glare: Part = (area(8, 8, 14, 12), 255)
pub const small_shadow: Part = (area(0, 24, 6, 6), 0)  // In a corner, so it isn't a speck.

// A light speck of 3 x 3 pixels, by its middle.
pub fn dust_at(x: Size, y: Size) -> Part { (area(x - 1, y - 1, 3, 3), 235) }

pub fn dark_column(x: Size) -> Part { (area(x, 0, 1, 30), 25) }

pub fn light_row(y: Size) -> Part { (area(0, y, 40, 1), 235) }

pub fn black_around(picture: Area) -> Backdrop { Backdrop { ..small, picture } }
