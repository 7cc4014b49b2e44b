// What's kept of a scan once its pixels have been examined.
import ./border
import ./clipping { Clipping }
import ./grid { Area, Grid }
import ./mark { Mark }
import ./scan_list { Entry }

pub data Scan {
  entry: Entry,
  width: Size,
  height: Size,
  picture: Area,
  clipped: Clipping,
  on_lines: Clipping,  // the part of `clipped` that the settings aren't to blame for
  marks: List<Mark>,
}

// A pixel is over the same spot of the scanner only in scans with the same view. Another size means
// another resolution or crop.
pub data View { slot: Text, width: Size, height: Size }

// A mark in one scan, which is given by its place in the order of scanning.
pub data Sighting { scan: Size, mark: Mark }

pub spec fn are_in_session_order(scans: [Scan]) -> Bool {
  every later in 0..scans.size {
    every at in 0..later {
      scan_list.is_no_later(scans[at].entry.session, scans[later].entry.session)
    }
  }
}

// Dirt can only be found in a scan if another strip has one of the same size in the same slot.
pub spec fn is_checked(scan: Scan, scans: [Scan]) -> Bool {
  any other in scans {
    other.entry.strip != scan.entry.strip
      and other.entry.slot == scan.entry.slot
      and other.width == scan.width
      and other.height == scan.height
  }
}

// Whether the picture is exactly what the scan's own border leaves, or else what the batch's does.
pub spec fn Scan.has_border(self, margins: border.Margins?) -> Bool {
  given = (@entry.border else margins) else return true
  @picture.left == given.left
    and @picture.top == given.top
    and @picture.right == @width - given.right
    and @picture.bottom == @height - given.bottom
}

// The entry's border outranks the margins, and with neither the border is guessed. Returns none if
// the one that applies leaves no picture.
pub fn examine(entry: Entry, grid: Grid, margins: border.Margins?) -> Scan? {
  claim if result is some(scan) { scan.clipped == clipping.measure(grid, scan.picture) }
  claim if result is some(scan) {
    scan.entry == entry and scan.width == grid.width and scan.height == grid.height
  }

  claim if result is some(scan) and scan.marks.all(each => each.shape is :speck) {
    scan.on_lines == Clipping { shadows: 0, highlights: 0 }
  }

  claim if (entry.border else margins) is some(given) {
    result?.picture
      == given.inside(Area { left: 0, top: 0, right: grid.width, bottom: grid.height })
  }

  claim if entry.border is none and margins is none { result?.picture == border.find_picture(grid) }

  picture = if (entry.border else margins) is some(given) {
    try given.inside(grid.whole())
  } else {
    border.find_picture(grid)
  }

  marks = mark.find_all(grid, picture)
  Scan {
    entry,
    width: grid.width,
    height: grid.height,
    picture,
    clipped: clipping.measure(grid, picture),
    on_lines: clipping.on_lines(grid, picture, marks),
    marks,
  }
}

pub fn Scan.margins(self) -> border.Margins {
  border.Margins {
    left: @picture.left,
    top: @picture.top,
    right: @width - @picture.right,
    bottom: @height - @picture.bottom,
  }
}

pub fn Scan.view(self) -> View { View { slot: @entry.slot, width: @width, height: @height } }

pub fn Scan.is_same_negative(self, other: Scan) -> Bool {
  @entry.strip == other.entry.strip and @entry.frame == other.entry.frame
}

// The views that have held two strips or more, which are the only ones where dirt can be found.
pub fn checked_views(scans: [Scan]) -> Set<View> {
  claim every scan in scans { result.has(scan.view()) == is_checked(scan, scans) }

  var first_strips = Map<View, Text>(), views = Set<View>()
  for done, scan in scans {
    invariant every view, strip in first_strips {
      any each in scans[..done] { each.view() == view and each.entry.strip == strip }
    }

    invariant every each in scans[..done] {
      first_strips.get(each.view()) is some(strip)
        and (strip == each.entry.strip or views.has(each.view()))
    }

    invariant every view in views {
      first_strips.get(view) is some(strip)
        and any each in scans[..done] { each.view() == view and each.entry.strip != strip }
    }

    if first_strips.get_or_insert(scan.view(), scan.entry.strip) != scan.entry.strip {
      views.add(scan.view())
    }
  }

  views
}
