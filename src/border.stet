// Finds the picture inside the film's border.
//
// A border is a band of one tone, near black or near white, that ends in a straight edge. The edge
// is what tells it from a sky that was cut off. There can be several, as when the holder shows
// outside the film, so they're peeled off in rounds.
import ./grid { Area, Grid }

const rounds = 3
const darkest_middle_tone = 52
const lightest_middle_tone = 203
const max_grain = 24

// The edge of the film, with its holes and lettering, takes at most one part in this many.
const film_edge_parts = 5

// Skewed film is taken to slope by at most 1 pixel in this many.
const min_wedge_step = 30

// A wedge that's deeper than this is found along with its band.
const max_thin_wedge = 3

// How many pixels the border takes on each side.
pub data Margins { left: Size, top: Size, right: Size, bottom: Size }

pub Margins is Shown {
  fn text(self) -> Text { "{@left},{@top},{@right},{@bottom}" }
}

pub Margins is FromText {
  misfit = "must be a number of pixels, or four of them as LEFT,TOP,RIGHT,BOTTOM"

  fn read(text: Str) -> Margins? {
    var sizes = List<Size>()
    for part in text.split(',') { sizes.push(try Size.of(try part.parse_digits(10))) }
    match sizes {
      [all] => Margins { left: all, top: all, right: all, bottom: all }
      [left, top, right, bottom] => Margins { left, top, right, bottom }
      else => none
    }
  }
}

// Returns none if the margins leave no picture.
pub fn Margins.inside(self, area: Area) -> Area? {
  claim (result is none) == (@left + @right >= area.width() or @top + @bottom >= area.height())
  claim if result is some(picture) {
    picture.left == area.left + @left
      and picture.right == area.right - @right
      and picture.top == area.top + @top
      and picture.bottom == area.bottom - @bottom
  }

  if @left + @right >= area.width() or @top + @bottom >= area.height() { return none }
  Area {
    left: area.left + @left,
    top: area.top + @top,
    right: area.right - @right,
    bottom: area.bottom - @bottom,
  }
}

pub fn find_picture(grid: Grid) -> Area {
  var picture = grid.whole(), peeled = List<Band>()
  for _ in 0..rounds {
    var bands = Side.all
      .filter_map(side => find_band(Edge { grid, area: picture, side }))
      .filter(band => not peeled.any(gone => gone.side == band.side and gone.is_like(band)))

    // A ragged band may have run into another's holes, so it waits until those are gone.
    if bands.any(band => band.is_pierced) { bands.retain(band => band.ending is not :ragged) }

    known = copy bands + copy peeled
    sure = bands.filter(band => is_surely_border(band, known))
    margins = Margins {
      left: margin(:left, bands, sure),
      top: margin(:top, bands, sure),
      right: margin(:right, bands, sure),
      bottom: margin(:bottom, bands, sure),
    }

    picture = margins.inside(picture) else panic("a margin takes at most a third")
    peeled.append(bands.filter(band => margin(band.side, bands, sure) > 0))
  }

  innermost = peeled.last() else return picture
  picture = without_corners(grid, picture, innermost.tone)
  without_thin_wedges(grid, picture, innermost.tone, peeled.any(band => band.is_askew))
}

type Side = left | top | right | bottom

table opposite(side: Side) -> Side {
  :left   => :right
  :top    => :bottom
  :right  => :left
  :bottom => :top
}

// An endless band runs on past a third of the way across, so most of it must be picture.
type Ending = straight | ragged | endless

data Band {
  side: Side,
  tone: Tone,
  depth: Size,
  ending: Ending,
  is_sliver: Bool,
  is_askew: Bool,
  is_pierced: Bool,
}

// A band on just one side could be the sky over a flat horizon, unless it's a sliver.
fn is_surely_border(band: Band, bands: [Band]) -> Bool {
  is_paired = bands.any(other => other.side == opposite(band.side) and other.is_like(band))
  band.ending is :straight and (is_paired or band.is_sliver)
}

// A band with no clear end is border too, if it has the tone of one that surely is. It has run into
// the picture's shadows or highlights.
fn margin(side: Side, bands: [Band], sure: [Band]) -> Size {
  band = bands.first_where(each => each.side == side) else return 0
  alike = sure.filter(other => other.is_like(band))
  widest = alike.max_by(other => other.depth) else return 0
  if band.ending is not :endless { return band.depth }
  guide = alike.first_where(other => other.side == opposite(side)) else widest
  min(guide.depth, band.depth)
}

fn Band.is_like(self, other: Band) -> Bool { @tone.has(other.tone.level) }

fn find_band(edge: Edge) -> Band? {
  // A few odd lines, such as a scratch along the border, neither hide it nor end it.
  odd_lines = edge.extent() / 64
  tones = List.filled_by(odd_lines + 1, at => Tone.of(edge.line(at)))
  tone = try tones.first_where(each => each.could_be_border())

  // Nor do sprocket holes or lettering, if it goes on behind them and then ends in a straight edge.
  reach = edge.extent() / 3
  plain = filled_depth(edge, tone, odd_lines, reach, _ => false)
  pierced = filled_depth(edge, tone, odd_lines, reach, line => tone.is_pierced(line))
  is_pierced = plain < pierced <= edge.extent() / film_edge_parts
    and straight_end(edge, tone, pierced, reach) is not none
  depth = if is_pierced { pierced } else { plain }

  if depth == 0 { return none }
  band = Band {
    side: edge.side,
    tone,
    depth: min(depth, reach),
    ending: :endless,
    is_sliver: false,
    is_askew: false,
    is_pierced,
  }

  if depth > reach { return band }
  end = straight_end(edge, tone, depth, reach) else return Band { ..band, ending: :ragged }
  Band {
    ..band,
    depth: end,
    ending: :straight,
    is_sliver: edge.is_outermost() and end * 16 <= edge.extent(),
    is_askew: end - depth >= 2,
  }
}

// How many lines there are up to the last that the tone fills, before more than `odd_lines` in a
// row that it doesn't. The search goes on through any line that `may_skip` accepts.
fn filled_depth(
  edge: Edge,
  tone: Tone,
  odd_lines: Size,
  reach: Size,
  may_skip: fn([u8]) -> Bool,
) -> Size {
  var depth = 0
  for at in 0..=reach {
    line = edge.line(at)
    if tone.fills(line) {
      depth = at + 1
    } else if at - depth >= odd_lines and not may_skip(line) {
      break
    }
  }

  depth
}

// Returns where the border ends, if that's on a straight edge at `depth` or just past it. A blurred
// edge takes a few more lines. So does film that lies a little askew, which leaves a wedge of
// border that gets much shorter with each line. A shadow that touches the border seldom does that.
fn straight_end(edge: Edge, tone: Tone, depth: Size, reach: Size) -> Size? {
  length = edge.line(depth).size
  last = min(depth + length / min_wedge_step + 3, reach)
  shares = List.filled_by(last - depth + 1, at => tone.count_in(edge.line(depth + at)))
  blur = try shares.find_where(share => share * 10 < length * 9)
  var end = blur
  while end + 1 < shares.size and shares[end] - shares[end + 1] >= min_wedge_step { end += 1 }
  if end - blur < 2 {
    end = blur
  } else if end + 1 < shares.size and shares[end] > shares[end + 1] {
    end += 1  // This line has the wedge's tip.
  }

  if shares[end] * 3 < length * 2 { depth + end } else { none }
}

// A camera's frame has rounded corners, so the picture is drawn in until it's clear of them.
fn without_corners(grid: Grid, picture: Area, tone: Tone) -> Area {
  limit = min(picture.width(), picture.height()) / 50
  var inset = 0
  for (x, step_x) in [(picture.left, 1), (picture.right - 1, -1)] {
    for (y, step_y) in [(picture.top, 1), (picture.bottom - 1, -1)] {
      diagonal = run_length(grid, tone, (x, y), (step_x, step_y), limit) else continue

      // A round corner runs further along both edges than along the diagonal.
      across = run_length(grid, tone, (x, y), (step_x, 0), diagonal + 1)
      down = run_length(grid, tone, (x, y), (0, step_y), diagonal + 1)
      if across is none and down is none { inset = max(inset, diagonal) }
    }
  }

  margins = Margins { left: inset, top: inset, right: inset, bottom: inset }
  margins.inside(picture) else panic("an inset is at most a fiftieth")
}

// Film that's barely askew leaves wedges too thin to tell from shadows, one at a time. But they all
// start at the same end of their sides, going around the picture.
fn without_thin_wedges(grid: Grid, picture: Area, tone: Tone, is_askew: Bool) -> Area {
  if min(picture.width(), picture.height()) <= 4 * max_thin_wedge { return picture }

  (left, top, right, bottom) = (picture.left, picture.top, picture.right - 1, picture.bottom - 1)
  clockwise = Margins {
    left: wedge_depth(grid, tone, (left, bottom), (0, -1), (1, 0)),
    top: wedge_depth(grid, tone, (left, top), (1, 0), (0, 1)),
    right: wedge_depth(grid, tone, (right, top), (0, 1), (-1, 0)),
    bottom: wedge_depth(grid, tone, (right, bottom), (-1, 0), (0, -1)),
  }

  counterclockwise = Margins {
    left: wedge_depth(grid, tone, (left, top), (0, 1), (1, 0)),
    top: wedge_depth(grid, tone, (right, top), (-1, 0), (0, 1)),
    right: wedge_depth(grid, tone, (right, bottom), (0, -1), (-1, 0)),
    bottom: wedge_depth(grid, tone, (left, bottom), (1, 0), (0, -1)),
  }

  wedges = if clockwise.sides() >= counterclockwise.sides() { clockwise } else { counterclockwise }
  if wedges.sides() < 2 and not is_askew { return picture }
  wedges.inside(picture) else panic("a wedge takes under a quarter")
}

// How many sides have a margin.
fn Margins.sides(self) -> Size { [@left, @top, @right, @bottom].count(size => size > 0) }

// How deep the thin wedge is that starts at a corner and runs along one side, or 0 if there's none.
fn wedge_depth(
  grid: Grid,
  tone: Tone,
  corner: (Int, Int),
  along: (Int, Int),
  inward: (Int, Int),
) -> Size {
  depth = run_length(grid, tone, corner, inward, max_thin_wedge + 1) else return 0
  if run_length(grid, tone, corner, along, 4 * depth) is none { depth } else { 0 }
}

// How many pixels in a straight run have this tone, or none if `limit` or more do.
fn run_length(grid: Grid, tone: Tone, start: (Int, Int), step: (Int, Int), limit: Size) -> Size? {
  for at in 0..limit {
    if not tone.has(grid.level_at(start.0 + at * step.0, start.1 + at * step.1)) { return at }
  }

  none
}

// A border's gray level, and how far its grain spreads.
data Tone { level: Int, grain: Int }

fn Tone.of(line: [u8]) -> Tone {
  levels = line.sorted()
  tenth = levels.size / 10
  Tone { level: levels[levels.size / 2], grain: levels[levels.size - 1 - tenth] - levels[tenth] }
}

fn Tone.could_be_border(self) -> Bool {
  not (darkest_middle_tone <= @level <= lightest_middle_tone) and @grain <= max_grain
}

fn Tone.has(self, level: Int) -> Bool { (level - @level).abs() <= @grain + 2 }

fn Tone.count_in(self, line: [u8]) -> Size { line.count(level => @has(level)) }

fn Tone.fills(self, line: [u8]) -> Bool {
  @count_in(line) * 10 >= line.size * 9 and @is_middle_of(line)
}

fn Tone.is_middle_of(self, line: [u8]) -> Bool {
  (Tone.of(line).level - @level).abs() <= @grain / 2 + 2
}

// Whether at least half of a line has this tone, with no gap that's over a sixteenth of it.
fn Tone.is_pierced(self, line: [u8]) -> Bool {
  @count_in(line) * 2 >= line.size
    and @is_middle_of(line)
    and line.split_where(level => @has(level)).all(gap => gap.size * 16 <= line.size)
}

// One side of an area, from which its lines are counted inward.
type Edge { grid: read Grid, area: Area, side: Side }

fn Edge.extent(self) -> Size {
  if @side is :left | :right { @area.width() } else { @area.height() }
}

fn Edge.is_outermost(self) -> Bool {
  match @side {
    :left => @area.left == 0
    :top => @area.top == 0
    :right => @area.right == @grid.width
    :bottom => @area.bottom == @grid.height
  }
}

fn Edge.line(self, depth: Size) -> List<u8> {
  match @side {
    :left => @column(@area.left + depth)
    :top => @row(@area.top + depth)
    :right => @column(@area.right - 1 - depth)
    :bottom => @row(@area.bottom - 1 - depth)
  }
}

fn Edge.row(self, y: Size) -> List<u8> {
  List.filled_by(@area.width(), x => @grid.level_at(@area.left + x, y))
}

fn Edge.column(self, x: Size) -> List<u8> {
  List.filled_by(@area.height(), y => @grid.level_at(x, @area.top + y))
}
