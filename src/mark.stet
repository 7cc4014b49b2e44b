import ./grid { Area, Grid }
import ./lines
import ./plane { Plane }
import ./specks

// A speck is any small mark, including a hair. A line crosses much of the picture.
pub table Shape | noun: Str {
  speck         | "speck"
  row_line      | "horizontal line"
  column_line   | "vertical line"
}

// Whether a mark is lighter or darker than what's around it.
pub type Shade = light | dark

// Something that stands out in one scan, whatever its cause.
pub data Mark { shape: Shape, shade: Shade, area: Area }

pub fn Mark.is_line(self) -> Bool { @shape is not :speck }

// A mark's middle can fall between two pixels, so positions and distances are in half pixels.
type HalfPixels = Int where 0 <= it <= 1 << 58
pub data Position { x: HalfPixels, y: HalfPixels }

pub fn half_pixels(pixels: Size) -> Int { 2 * pixels }

// A mark's middle, if its scan's corner is at `left` and `top`. How much of a line shows depends on
// the picture, so its place along itself is left at 0.
pub fn Mark.position(self, left: Size = 0, top: Size = 0) -> Position {
  x = if @shape is :row_line { 0 } else { @area.left + @area.right + half_pixels(left) }
  y = if @shape is :column_line { 0 } else { @area.top + @area.bottom + half_pixels(top) }
  Position { x, y }
}

// How far apart two positions are, in half pixels, across or down.
pub fn Position.distance(self, other: Position) -> Int {
  max((@x - other.x).abs(), (@y - other.y).abs())
}

pub fn Position.is_within(self, pixels: Size, other: Position) -> Bool {
  @distance(other) <= half_pixels(pixels)
}

// What a mark looks like, wherever it is. A line's length is left at 0, like its place along
// itself.
pub data Look { shape: Shape, shade: Shade, width: Size, height: Size }

pub fn Mark.look(self) -> Look {
  width = if @shape is :row_line { 0 } else { @area.width() }
  height = if @shape is :column_line { 0 } else { @area.height() }
  Look { shape: @shape, shade: @shade, width, height }
}

pub fn Look.is_like(self, other: Look) -> Bool {
  @shape == other.shape
    and @shade == other.shade
    and is_about(@width, other.width)
    and is_about(@height, other.height)
}

fn is_about(a: Size, b: Size) -> Bool { max(a, b) <= min(a, b) * 3 / 2 + 2 }

// Returns the marks inside the picture, placed by the pixels of the whole scan.
pub fn find_all(grid: Grid, picture: Area) -> List<Mark> {
  plane = Plane.of(grid, picture)
  marks = find_in(plane, :light) + find_in(plane.inverted(), :dark)
  marks.map(mark => Mark { ..mark, area: mark.area.shifted(picture.left, picture.top) })
}

// The marks that are light in this plane, and so have `shade` in the scan.
fn find_in(plane: Plane, shade: Shade) -> List<Mark> {
  turned = plane.transposed()
  rows = lines.find(plane)
  columns = lines.find(turned)
  lone_specks = specks.find(plane).filter(speck => {
    not is_on_a_line(speck, rows, plane) and not is_on_a_line(speck.transposed(), columns, turned)
  })

  lone_specks.map(area => Mark { shape: :speck, shade, area })
    + rows.map(area => Mark { shape: :row_line, shade, area })
    + columns.map(area => Mark { shape: :column_line, shade, area: area.transposed() })
}

// The brighter parts of a line look like specks.
fn is_on_a_line(speck: Area, rows: [Area], plane: Plane) -> Bool {
  reach = lines.max_thickness(plane.height)
  rows.any(line => line.top - reach <= speck.top and speck.bottom <= line.bottom + reach)
}
