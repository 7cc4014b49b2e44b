// Decides which negatives another scan could improve.
import ./clipping { Limit }
import ./dirt { Dirt }
import ./scan { Scan }

// Scans are given by their place in the order of scanning. A good scan is checked, and has no flaw.
// A negative with no flawed scan is in none of these lists.
pub data Advice {
  rescan: List<Size>,  // the latest scan of each negative that has only flawed ones
  by_eye: List<Size>,  // the latest scan with no flaw, if none of those is checked
  keep: List<Size>,    // the latest good scan
}

pub spec fn is_flawed(at: Int, scans: [Scan], all_dirt: [Dirt], limit: Limit) -> Bool {
  scan = scans[at]
  pixels = (scan.picture.right - scan.picture.left) * (scan.picture.bottom - scan.picture.top)
  (scan.clipped.shadows - scan.on_lines.shadows) * 10_000 > limit.units * pixels
    or (scan.clipped.highlights - scan.on_lines.highlights) * 10_000 > limit.units * pixels
    or any piece in all_dirt {
      piece.first.scan == at or any seen in piece.later { seen.scan == at }
    }
}

pub spec fn is_one_negative(a: Scan, b: Scan) -> Bool {
  a.entry.strip == b.entry.strip and a.entry.frame == b.entry.frame
}

// Dirt can only be found in a scan if another strip has one of the same size in the same slot.
pub spec fn is_checked(scan: Scan, scans: [Scan]) -> Bool {
  any other in scans {
    other.entry.strip != scan.entry.strip
      and other.entry.slot == scan.entry.slot
      and other.width == scan.width
      and other.height == scan.height
  }
}

pub fn advise(scans: [Scan], all_dirt: [Dirt], limit: Limit) -> Advice {
  // Nobody rescans a negative that they already have a scan of with no flaw.
  claim every listed in result.rescan {
    listed < scans.size and every at in 0..scans.size {
      if is_one_negative(scans[at], scans[listed]) { is_flawed(at, scans, all_dirt, limit) }
    }
  }

  // Every negative is listed, by its latest scan, unless it has a scan with no flaw.
  claim every latest in 0..scans.size {
    result.rescan.has(latest) or any at in 0..scans.size {
      is_one_negative(scans[at], scans[latest])
        and (at > latest or not is_flawed(at, scans, all_dirt, limit))
    }
  }

  claim every scan in scans {
    (any listed in result.rescan { is_one_negative(scans[listed], scan) })
      or any at, other in scans {
        is_one_negative(other, scan) and not is_flawed(at, scans, all_dirt, limit)
      }
  } by {
    has_a_latest_scan(scan, scans)
  }

  claim every kept in result.keep {
    kept < scans.size and not is_flawed(kept, scans, all_dirt, limit)
  }

  // Nobody is told to keep a scan that couldn't be compared with another strip's.
  claim every kept in result.keep { is_checked(scans[kept], scans) }

  // No negative is listed twice, so the list's length is the number to rescan.
  claim result.rescan.all_distinct(listed => listed)
  claim every listed in result.rescan {
    every at in listed + 1..scans.size { not is_one_negative(scans[at], scans[listed]) }
  }

  flawed = List.filled_by(scans.size, at => has_flaw(at, scans, all_dirt, limit))
  views = scan.checked_views(scans)
  checked = scans.map(scan => views.has(scan.view()))
  places: List<Size> = List.filled_by(scans.size, at => at)
  var advice = Advice { rescan: [], by_eye: [], keep: [] }
  for at, scan in scans {
    invariant advice.rescan.all_distinct(listed => listed)
      and every listed in advice.rescan { listed < at }

    takes = places.filter(other => scans[other].is_same_negative(scan))
    if takes.all(other => flawed[other] and other <= at) { advice.rescan.push(at) }
    if flawed[at] or not takes.any(other => flawed[other]) { continue }

    latest_good = takes.last_where(other => checked[other] and not flawed[other])
    if latest_good == at { advice.keep.push(at) }
    if latest_good is none and takes.all(other => flawed[other] or other <= at) {
      advice.by_eye.push(at)
    }
  }

  advice
}

fn has_flaw(at: Size, scans: [Scan], all_dirt: [Dirt], limit: Limit) -> Bool {
  require at < scans.size
  claim result == is_flawed(at, scans, all_dirt, limit)

  scan = scans[at]
  clipping.is_over(limit, scan.clipped.shadows - scan.on_lines.shadows, scan.picture)
    or clipping.is_over(limit, scan.clipped.highlights - scan.on_lines.highlights, scan.picture)
    or all_dirt.any(piece => piece.is_in(at))
}

proof fn has_a_latest_scan(scan: Scan, scans: [Scan]) {
  require scans.has(scan)
  claim any latest in 0..scans.size {
    is_one_negative(scans[latest], scan)
      and every at in latest + 1..scans.size { not is_one_negative(scans[at], scan) }
  }
}
