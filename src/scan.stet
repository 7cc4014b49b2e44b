// What's kept of a scan once its pixels have been examined.
import ./border
import ./clipping { Clipping, Limit }
import ./grid { Area, Grid }
import ./mark { Mark, Position }
import ./scan_list { Dpi, Entry, Offset }

pub data Scan {
  entry: Entry,
  width: Size,
  height: Size,
  picture: Area,
  clipped: Clipping,
  on_lines: Clipping,  // the part of `clipped` that the settings aren't to blame for
  marks: List<Mark>,
}

// Only scans with the same view are compared for dirt. Unless scans are placed, another size may
// mean another resolution or crop, and so that their pixels are over other spots of the scanner.
pub data View { slot: Text, crop: Crop }
pub type Crop = unplaced(width: Size, height: Size) | placed(Dpi)

// A mark in one scan, which is given by its place in the order of scanning.
pub data Sighting { scan: Size, mark: Mark }

// How many of a picture's pixels are clipped at one end of the scale.
pub data Share { clipped: Size, pixels: Size }

// A scan's clipping at each end of the scale, where that's too much.
pub data Excess { shadows: Share?, highlights: Share? }

pub spec fn are_in_session_order(scans: [Scan]) -> Bool {
  every later in 0..scans.size {
    every at in 0..later {
      scan_list.is_no_later(scans[at].entry.session, scans[later].entry.session)
    }
  }
}

// Whether two scans are from one slot, and are either placed at one dpi or unplaced and of one
// size.
pub spec fn are_compared(a: Scan, b: Scan) -> Bool {
  a.entry.slot == b.entry.slot
    and a.entry.placement?.dpi == b.entry.placement?.dpi
    and (a.entry.placement is not none or (a.width == b.width and a.height == b.height))
}

// What's added to a scan's own x and y to compare them with another's.
pub spec fn Scan.glass_x(self) -> Int { @entry.placement?.x else 0 }

pub spec fn Scan.glass_y(self) -> Int { @entry.placement?.y else 0 }

// Whether nine tenths of a scan's picture lie inside another's, on the glass.
spec fn is_mostly_inside(scan: Scan, other: Scan) -> Bool {
  (a, b) = (scan.picture, other.picture)
  (x, y) = (other.glass_x() - scan.glass_x(), other.glass_y() - scan.glass_y())
  across = min(a.right, b.right + x) - max(a.left, b.left + x)
  down = min(a.bottom, b.bottom + y) - max(a.top, b.top + y)
  across > 0 and down > 0 and 10 * (across * down) >= 9 * ((a.right - a.left) * (a.bottom - a.top))
}

// Dirt can only be found in a scan that's compared with one of another strip, where they overlap.
pub spec fn is_checked(scan: Scan, scans: [Scan]) -> Bool {
  any other in scans {
    other.entry.strip != scan.entry.strip
      and are_compared(scan, other)
      and (scan.entry.placement is none or is_mostly_inside(scan, other))
  }
}

// Whether the picture is exactly what the scan's own border leaves, or else what the batch's does.
pub spec fn Scan.has_border(self, margins: border.Margins?) -> Bool {
  given = (@entry.border else margins) else return true
  @picture.left == given.left
    and @picture.top == given.top
    and @picture.right == @width - given.right
    and @picture.bottom == @height - given.bottom
}

pub spec fn is_share(given: Share?, clipped: Int, on_lines: Int, scan: Scan, limit: Limit) -> Bool {
  pixels = (scan.picture.right - scan.picture.left) * (scan.picture.bottom - scan.picture.top)
  is_too_much = (clipped - on_lines) * 10_000 > limit.units * pixels
  share = given else return not is_too_much
  is_too_much and share.clipped == clipped and share.pixels == pixels
}

// The entry's border outranks the margins, and with neither the border is guessed. Returns none if
// the one that applies leaves no picture.
pub fn examine(entry: Entry, grid: Grid, margins: border.Margins?) -> Scan? {
  claim if result is some(scan) { scan.clipped == clipping.measure(grid, scan.picture) }
  claim if result is some(scan) {
    scan.entry == entry and scan.width == grid.width and scan.height == grid.height
  }

  claim if result is some(scan) and scan.marks.all(each => each.shape is :speck) {
    scan.on_lines == Clipping { shadows: 0, highlights: 0 }
  }

  claim if (entry.border else margins) is some(given) {
    result?.picture
      == given.inside(Area { left: 0, top: 0, right: grid.width, bottom: grid.height })
  }

  claim if entry.border is none and margins is none { result?.picture == border.find_picture(grid) }

  picture = if (entry.border else margins) is some(given) {
    try given.inside(grid.whole())
  } else {
    border.find_picture(grid)
  }

  marks = mark.find_all(grid, picture)
  Scan {
    entry,
    width: grid.width,
    height: grid.height,
    picture,
    clipped: clipping.measure(grid, picture),
    on_lines: clipping.on_lines(grid, picture, marks),
    marks,
  }
}

pub fn Scan.margins(self) -> border.Margins {
  border.Margins {
    left: @picture.left,
    top: @picture.top,
    right: @width - @picture.right,
    bottom: @height - @picture.bottom,
  }
}

pub fn Scan.excess(self, limit: Limit) -> Excess {
  Excess {
    shadows: @share_over(limit, @clipped.shadows, @on_lines.shadows),
    highlights: @share_over(limit, @clipped.highlights, @on_lines.highlights),
  }
}

// A line's pixels aren't held against the limit, but they're in the share.
fn Scan.share_over(self, limit: Limit, clipped: Size, on_lines: Size) -> Share? {
  claim is_share(result, clipped, on_lines, self, limit)

  if not clipping.is_over(limit, clipped - on_lines, @picture) { return none }
  Share { clipped, pixels: @picture.pixels() }
}

fn Scan.crop(self) -> Crop {
  at = @entry.placement else return :unplaced(@width, @height)
  :placed(at.dpi)
}

pub fn Scan.view(self) -> View { View { slot: @entry.slot, crop: @crop() } }

pub fn Scan.shares_view(self, other: Scan) -> Bool {
  @crop() == other.crop() and @entry.slot == other.entry.slot
}

// Where the scan begins in its view. An unplaced scan's view goes by its own pixels.
fn Scan.corner(self) -> (Offset, Offset) {
  at = @entry.placement else return (0, 0)
  (at.x, at.y)
}

// What turns another scan's x and y into this one's.
fn Scan.shift_from(self, other: Scan) -> (Int, Int) {
  ((x, y), (other_x, other_y)) = (@corner(), other.corner())
  (other_x - x, other_y - y)
}

// How far another scan's mark is inside this one's picture, on its closest side. It's negative if
// the mark isn't all inside. A line has no sides along itself.
pub fn Scan.room_around(self, seen: Sighting, scans: [Scan]) -> Int {
  ((x, y), area) = (@shift_from(scans[seen.scan]), seen.mark.area)
  across = min(area.left + x - @picture.left, @picture.right - (area.right + x))
  down = min(area.top + y - @picture.top, @picture.bottom - (area.bottom + y))
  match seen.mark.shape {
    :speck => min(across, down)
    :row_line => down
    :column_line => across
  }
}

// Whether this scan had room to show a mark from its view, wherever that had moved within the
// tolerance. Only then does lacking it mean anything. An unplaced scan is taken to cover its view.
// The caller tests the view, since the search asks this in its inner loops and knows it already.
pub fn Scan.covers(self, seen: Sighting, scans: [Scan], tolerance: u16) -> Bool {
  @entry.placement is none or @room_around(seen, scans) > tolerance
}

// Where a mark is in its view, which for a placed scan is on the glass.
pub fn Sighting.position(self, scans: [Scan]) -> Position {
  (left, top) = scans[@scan].corner()
  @mark.position(left, top)
}

// How far apart two marks are there, in half pixels, across or down.
pub fn Sighting.distance(self, other: Sighting, scans: [Scan]) -> Int {
  @position(scans).distance(other.position(scans))
}

pub fn Sighting.is_within(self, pixels: Size, other: Sighting, scans: [Scan]) -> Bool {
  @position(scans).is_within(pixels, other.position(scans))
}

// How many of these sightings each strip has, in the order of the first on each.
pub fn count_by_strip(sightings: [Sighting], scans: [Scan]) -> Map<Text, Int> {
  var counts = Map<Text, Int>()
  for seen in sightings { counts.increment(scans[seen.scan].entry.strip) }
  counts
}

pub fn Scan.is_same_negative(self, other: Scan) -> Bool {
  @entry.strip == other.entry.strip and @entry.frame == other.entry.frame
}

// Whether each scan could be checked for dirt.
pub fn checked(scans: [Scan]) -> List<Bool> {
  claim result.size == scans.size
    and every at, scan in scans { result[at] == is_checked(scan, scans) }

  views = shared_views(scans)
  scans.map(scan => {
    views.has(scan.view())
      and (scan.entry.placement is none or scans.any(other => {
        scan.lies_mostly_in(other)
          and other.entry.strip != scan.entry.strip
          and other.shares_view(scan)
      }))
  })
}

fn Scan.lies_mostly_in(self, other: Scan) -> Bool {
  claim result == is_mostly_inside(self, other)

  ((x, y), theirs) = (@shift_from(other), other.picture)
  across = min(@picture.right, theirs.right + x) - max(@picture.left, theirs.left + x)
  down = min(@picture.bottom, theirs.bottom + y) - max(@picture.top, theirs.top + y)
  across > 0 and down > 0 and is_nine_tenths(across, down, @picture)
}

fn is_nine_tenths(across: Size, down: Size, whole: Area) -> Bool {
  10 * (i128(across) * down) >= 9 * (i128(whole.width()) * whole.height())
}

// The views that have held two strips or more, which are the only ones where dirt can be found.
fn shared_views(scans: [Scan]) -> Set<View> {
  claim every scan in scans {
    result.has(scan.view()) == any other in scans {
      other.entry.strip != scan.entry.strip and are_compared(scan, other)
    }
  }

  var first_strips = Map<View, Text>(), views = Set<View>()
  for done, scan in scans {
    invariant every view, strip in first_strips {
      any each in scans[..done] { each.view() == view and each.entry.strip == strip }
    }

    invariant every each in scans[..done] {
      first_strips.get(each.view()) is some(strip)
        and (strip == each.entry.strip or views.has(each.view()))
    }

    invariant every view in views {
      first_strips.get(view) is some(strip)
        and any each in scans[..done] { each.view() == view and each.entry.strip != strip }
    }

    if first_strips.get_or_insert(scan.view(), scan.entry.strip) != scan.entry.strip {
      views.add(scan.view())
    }
  }

  views
}
