// The terms that the claims on dirt are stated in. They share no helper with the code.
part of dirt

// Whether the middles of two marks are at most `tolerance` pixels apart, across and down, once
// each has its scan's corner added. A line has no position along itself. The sum of two edges is
// twice the middle, so the corners and the tolerance are doubled too.
spec fn is_near(a: Sighting, b: Sighting, scans: [Scan], tolerance: Int) -> Bool {
  across = (a.mark.area.left + a.mark.area.right + 2 * scans[a.scan].glass_x())
    - (b.mark.area.left + b.mark.area.right + 2 * scans[b.scan].glass_x())
  down = (a.mark.area.top + a.mark.area.bottom + 2 * scans[a.scan].glass_y())
    - (b.mark.area.top + b.mark.area.bottom + 2 * scans[b.scan].glass_y())
  (a.mark.shape is :row_line or -2 * tolerance <= across <= 2 * tolerance)
    and (a.mark.shape is :column_line or -2 * tolerance <= down <= 2 * tolerance)
}

spec fn is_real(seen: Sighting, scans: [Scan]) -> Bool {
  seen.scan < scans.size and scans[seen.scan].marks.has(seen.mark)
}

// Neither length is more than half as long again as the other, give or take 2 pixels.
spec fn is_about(a: Int, b: Int) -> Bool { 2 * a <= 3 * b + 4 and 2 * b <= 3 * a + 4 }

spec fn is_alike(a: Mark, b: Mark) -> Bool {
  a.shape == b.shape
    and a.shade == b.shade
    and (a.shape is :row_line or is_about(a.area.right - a.area.left, b.area.right - b.area.left))
    and (a.shape is :column_line
      or is_about(a.area.bottom - a.area.top, b.area.bottom - b.area.top))
}

// Whether two marks were found in scans that are compared for dirt.
spec fn share_a_view(a: Sighting, b: Sighting, scans: [Scan]) -> Bool {
  is_real(a, scans) and is_real(b, scans) and scan.are_compared(scans[a.scan], scans[b.scan])
}

spec fn recurs(first: Sighting, again: Sighting, scans: [Scan], tolerance: Int) -> Bool {
  share_a_view(first, again, scans)
    and first.scan < again.scan
    and is_alike(first.mark, again.mark)
    and is_near(first, again, scans, tolerance)
}

spec fn is_at_one_position(trail: Trail, scans: [Scan], tolerance: Int) -> Bool {
  is_real(trail.first, scans)
    and (every again in trail.later { recurs(trail.first, again, scans, tolerance) })
    and every again in trail.later { again.scan <= trail.later[trail.later.size - 1].scan }
}

spec fn spans_strips(trail: Trail, scans: [Scan]) -> Bool {
  trail.first.scan < scans.size and any again in trail.later {
    again.scan < scans.size and scans[again.scan].entry.strip != scans[trail.first.scan].entry.strip
  }
}

spec fn is_member(seen: Sighting, group: Group) -> Bool {
  group.first == seen or group.later.has(seen)
}

// Whether no scan lists the very same mark twice.
spec fn has_no_twins(scans: [Scan]) -> Bool {
  every scan in scans { scan.marks.all_distinct(mark => mark) }
}

// A mark that recurs only starts a group of its own if another mark in its scan took its place.
spec fn are_kept_apart(groups: [Group], scans: [Scan], tolerance: Int) -> Bool {
  groups.all_distinct(group => group.first) and every a in groups {
    every b in groups {
      if recurs(a.first, b.first, scans, tolerance) {
        any rival in a.later { rival.scan == b.first.scan and rival != b.first }
      }
    }
  }
}

// A mark that turns up again on another strip, with nothing around it that could be taken for it.
spec fn is_plain_dirt(first: Sighting, scans: [Scan], tolerance: Int) -> Bool {
  (any again: Sighting {
    recurs(first, again, scans, tolerance)
      and scans[again.scan].entry.strip != scans[first.scan].entry.strip
  })
    and (every other: Sighting {
      if share_a_view(first, other, scans)
          and other.mark.shape == first.mark.shape
          and is_near(first, other, scans, 2 * tolerance) {
        other == first or recurs(first, other, scans, tolerance)
      }
    })
    and every a: Sighting {
      every b: Sighting {
        if recurs(first, a, scans, tolerance)
            and recurs(first, b, scans, tolerance)
            and a.scan == b.scan {
          a == b
        }
      }
    }
}

// Whether all the marks in the view that look like this one belong to plain dirt.
spec fn is_on_clean_film(seen: Sighting, scans: [Scan], tolerance: Int) -> Bool {
  every other: Sighting {
    if share_a_view(seen, other, scans) and is_alike(seen.mark, other.mark) {
      any first: Sighting {
        is_plain_dirt(first, scans, tolerance)
          and (other == first or recurs(first, other, scans, tolerance))
      }
    }
  }
}

spec fn is_whole(trail: Trail, first: Sighting, scans: [Scan], tolerance: Int) -> Bool {
  trail.first == first and every again: Sighting {
    if recurs(first, again, scans, tolerance) { trail.later.has(again) }
  }
}
