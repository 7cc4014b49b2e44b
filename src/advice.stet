// Decides which negatives another scan could improve.
part proofs/advice

import ./clipping { Limit }
import ./dirt { Dirt }
import ./scan { Scan, is_checked }

// Scans are given by their place in the order of scanning. A good scan is checked, and has no flaw.
// A negative with no flawed scan is in none of these lists.
pub data Advice {
  rescan: List<Size>,  // the latest scan of each negative that has only flawed ones
  by_eye: List<Size>,  // the latest scan with no flaw, if none of those is checked
  keep: List<Size>,    // the latest good scan
}

pub spec fn is_flawed(at: Int, scans: [Scan], all_dirt: [Dirt], limit: Limit) -> Bool {
  scan = scans[at]
  pixels = (scan.picture.right - scan.picture.left) * (scan.picture.bottom - scan.picture.top)
  (scan.clipped.shadows - scan.on_lines.shadows) * 10_000 > limit.units * pixels
    or (scan.clipped.highlights - scan.on_lines.highlights) * 10_000 > limit.units * pixels
    or any piece in all_dirt {
      piece.first.scan == at or any seen in piece.later { seen.scan == at }
    }
}

pub spec fn is_one_negative(a: Scan, b: Scan) -> Bool {
  a.entry.strip == b.entry.strip and a.entry.frame == b.entry.frame
}

pub spec fn has_a_flawed_scan(scan: Scan, scans: [Scan], all_dirt: [Dirt], limit: Limit) -> Bool {
  any at, other in scans {
    is_one_negative(other, scan) and is_flawed(at, scans, all_dirt, limit)
  }
}

// Whether it's the latest checked scan with no flaw, of a negative that also has a flawed one.
pub spec fn is_to_keep(kept: Int, scans: [Scan], all_dirt: [Dirt], limit: Limit) -> Bool {
  0 <= kept < scans.size
    and not is_flawed(kept, scans, all_dirt, limit)
    and is_checked(scans[kept], scans)
    and has_a_flawed_scan(scans[kept], scans, all_dirt, limit)
    and every at, other in scans {
      if is_one_negative(other, scans[kept]) and not is_flawed(at, scans, all_dirt, limit) {
        at <= kept or not is_checked(other, scans)
      }
    }
}

// Whether it's the latest scan with no flaw of such a negative, and none of those is checked.
pub spec fn is_to_check(named: Int, scans: [Scan], all_dirt: [Dirt], limit: Limit) -> Bool {
  0 <= named < scans.size
    and not is_flawed(named, scans, all_dirt, limit)
    and has_a_flawed_scan(scans[named], scans, all_dirt, limit)
    and every at, other in scans {
      if is_one_negative(other, scans[named]) and not is_flawed(at, scans, all_dirt, limit) {
        at <= named and not is_checked(other, scans)
      }
    }
}

pub fn advise(scans: [Scan], all_dirt: [Dirt], limit: Limit) -> Advice {
  // Nobody rescans a negative that they already have a scan of with no flaw.
  claim every listed in result.rescan {
    listed < scans.size and every at in 0..scans.size {
      if is_one_negative(scans[at], scans[listed]) { is_flawed(at, scans, all_dirt, limit) }
    }
  }

  // Every negative is listed, by its latest scan, unless it has a scan with no flaw.
  claim every latest in 0..scans.size {
    result.rescan.has(latest) or any at in 0..scans.size {
      is_one_negative(scans[at], scans[latest])
        and (at > latest or not is_flawed(at, scans, all_dirt, limit))
    }
  }

  claim every scan in scans {
    (any listed in result.rescan { is_one_negative(scans[listed], scan) })
      or any at, other in scans {
        is_one_negative(other, scan) and not is_flawed(at, scans, all_dirt, limit)
      }
  } by {
    has_a_latest_scan(scan, scans)
  }

  // The scans to keep, and those to check by eye, are just the ones that the rules name. So nobody
  // is told to keep a flawed scan, or one that couldn't be compared with another strip's.
  claim every kept in result.keep { is_to_keep(kept, scans, all_dirt, limit) }
  claim every named in result.by_eye { is_to_check(named, scans, all_dirt, limit) }
  claim every at in 0..scans.size {
    (if is_to_keep(at, scans, all_dirt, limit) { result.keep.has(at) })
      and if is_to_check(at, scans, all_dirt, limit) { result.by_eye.has(at) }
  }

  // A flawed scan's negative that's left off the list to rescan is always on one of the others.
  claim every clean, scan in scans {
    if not is_flawed(clean, scans, all_dirt, limit)
        and has_a_flawed_scan(scan, scans, all_dirt, limit) {
      (any kept in result.keep { is_one_negative(scans[kept], scan) })
        or any named in result.by_eye { is_one_negative(scans[named], scan) }
    }
  } by {
    if not is_flawed(clean, scans, all_dirt, limit)
        and has_a_flawed_scan(scan, scans, all_dirt, limit) {
      has_a_scan_to_name(clean, scans, all_dirt, limit)
    }
  }

  claim result.keep.all_distinct(kept => kept) and result.by_eye.all_distinct(named => named)

  // No negative is listed twice, so the list's length is the number to rescan.
  claim result.rescan.all_distinct(listed => listed)
  claim every listed in result.rescan {
    every at in listed + 1..scans.size { not is_one_negative(scans[at], scans[listed]) }
  }

  flawed = List.filled_by(scans.size, at => has_flaw(at, scans, all_dirt, limit))
  checked = scan.checked(scans)
  places: List<Size> = List.filled_by(scans.size, at => at)
  var advice = Advice { rescan: [], by_eye: [], keep: [] }
  for at, scan in scans {
    invariant advice.rescan.all_distinct(listed => listed)
      and every listed in advice.rescan { listed < at }
    invariant advice.keep.all_distinct(kept => kept)
      and every kept in advice.keep { kept < at and is_to_keep(kept, scans, all_dirt, limit) }
    invariant advice.by_eye.all_distinct(named => named)
      and every named in advice.by_eye { named < at and is_to_check(named, scans, all_dirt, limit) }

    takes = places.filter(other => scans[other].is_same_negative(scan))
    prove every other in 0..scans.size {
      takes.has(places[other]) == is_one_negative(scans[other], scan)
    }

    if takes.all(other => flawed[other] and other <= at) { advice.rescan.push(at) }

    could_be_named = not flawed[at] and takes.any(other => flawed[other])
    is_kept = could_be_named
      and checked[at]
      and takes.all(other => flawed[other] or other <= at or not checked[other])
    is_unsure =
      could_be_named and takes.all(other => flawed[other] or (other <= at and not checked[other]))
    prove is_kept == is_to_keep(at, scans, all_dirt, limit)
    prove is_unsure == is_to_check(at, scans, all_dirt, limit)
    if is_kept { advice.keep.push(at) }
    if is_unsure { advice.by_eye.push(at) }
  }

  advice
}

fn has_flaw(at: Size, scans: [Scan], all_dirt: [Dirt], limit: Limit) -> Bool {
  require at < scans.size
  claim result == is_flawed(at, scans, all_dirt, limit)

  excess = scans[at].excess(limit)
  excess.shadows is not none
    or excess.highlights is not none
    or all_dirt.any(piece => piece.is_in(at))
}
