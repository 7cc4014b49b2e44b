// Gathers the files, numbers and sessions that the report gives, so that claims can cover them.
import ./advice { has_a_flawed_scan, is_flawed, is_one_negative, is_to_check, is_to_keep }
import ./clipping { Limit }
import ./dirt { Dirt }
import ./mark { Mark }
import ./scan { Excess, Scan, Share, are_compared, is_share }
import ./scan_list { Entry, is_no_later }

// A piece of dirt, and its mark in one scan's own pixels.
pub data Spot { number: Size, mark: Mark }

// A negative's latest scan, and what's wrong with it. Clipping is given only if it's too much.
pub data Rescan { entry: Entry, spots: List<Spot>, shadows: Share?, highlights: Share? }

// When a piece of dirt came and went. All of these scans cover it.
pub data History {
  mark: Mark,  // its first, in that scan's own pixels
  strips: List<Text>,
  before: Entry?,  // the last scan before the first that shows it
  first: Entry,
  hidden_in: List<Text>,  // the files between the first and the last that don't show it
  last: Entry,
  is_still_there: Bool,
}

// Dirt is numbered from 1, by its place in `histories`.
pub data Findings {
  rescans: List<Rescan>,
  by_eye: List<Entry>,
  keep: List<Entry>,
  histories: List<History>,
}

spec fn shows(at: Int, piece: Dirt) -> Bool {
  piece.first.scan == at or any seen in piece.later { seen.scan == at }
}

spec fn is_spot(spot: Spot, at: Int, all_dirt: [Dirt]) -> Bool {
  if not (1 <= spot.number <= all_dirt.size) { return false }
  piece = all_dirt[spot.number - 1]
  (piece.first.scan == at and piece.first.mark == spot.mark)
    or any seen in piece.later { seen.scan == at and seen.mark == spot.mark }
}

spec fn describes(rescan: Rescan, at: Int, scans: [Scan], all_dirt: [Dirt], limit: Limit) -> Bool {
  0 <= at < scans.size
    and rescan.entry == scans[at].entry
    and is_share(
      rescan.shadows,
      scans[at].clipped.shadows,
      scans[at].on_lines.shadows,
      scans[at],
      limit,
    )
    and is_share(
      rescan.highlights,
      scans[at].clipped.highlights,
      scans[at].on_lines.highlights,
      scans[at],
      limit,
    )
    and (every spot in rescan.spots { is_spot(spot, at, all_dirt) })
    and every index, piece in all_dirt {
      (any spot in rescan.spots { spot.number == index + 1 }) == shows(at, piece)
    }
}

// Whether a piece's first mark is inside a scan's picture, with more than the tolerance to spare.
spec fn has_room(scan: Scan, mark: Mark, home: Scan, tolerance: Int) -> Bool {
  (x, y) = (home.glass_x() - scan.glass_x(), home.glass_y() - scan.glass_y())
  (mark.shape is :row_line
      or (mark.area.left + x - scan.picture.left > tolerance
        and scan.picture.right - (mark.area.right + x) > tolerance))
    and (mark.shape is :column_line
      or (mark.area.top + y - scan.picture.top > tolerance
        and scan.picture.bottom - (mark.area.bottom + y) > tolerance))
}

// An unplaced scan covers all the dirt in the scans that it's compared with.
spec fn covers(at: Int, piece: Dirt, scans: [Scan], tolerance: Int) -> Bool {
  (scan, home) = (scans[at], scans[piece.first.scan])
  shows(at, piece)
    or (are_compared(scan, home)
      and (scan.entry.placement is none or has_room(scan, piece.first.mark, home, tolerance)))
}

// The history begins with a scan that shows the dirt, and no session before that one does.
spec fn is_dated(history: History, piece: Dirt, scans: [Scan]) -> Bool {
  piece.first.scan < scans.size
    and history.mark == piece.first.mark
    and history.first == scans[piece.first.scan].entry
    and every at, scan in scans {
      if shows(at, piece) { is_no_later(history.first.session, scan.entry.session) }
    }
}

// The history ends with the last scan that shows the dirt, and says if any after it covers it.
spec fn is_closed(history: History, piece: Dirt, scans: [Scan], tolerance: Int) -> Bool {
  piece.first.scan < scans.size and any end, last in scans {
    shows(end, piece)
      and history.last == last.entry
      and (every at in end + 1..scans.size { not shows(at, piece) })
      and history.is_still_there
        == every at in end + 1..scans.size { not covers(at, piece, scans, tolerance) }
  }
}

// The scan that's said to lack the dirt is the last one before it that covers it, and there's none
// only if no earlier scan does.
spec fn is_opened(history: History, piece: Dirt, scans: [Scan], tolerance: Int) -> Bool {
  start = piece.first.scan
  if start >= scans.size { return false }
  before = history.before
    else return every at in 0..start { not covers(at, piece, scans, tolerance) }
  any last in 0..start {
    scans[last].entry == before
      and covers(last, piece, scans, tolerance)
      and not shows(last, piece)
      and every at in last + 1..start { not covers(at, piece, scans, tolerance) }
  }
}

// A scan is only said to hide the dirt if it covers it, and doesn't show it.
spec fn is_hidden_in(file: Text, piece: Dirt, scans: [Scan], tolerance: Int) -> Bool {
  piece.first.scan < scans.size and any at, scan in scans {
    scan.entry.file == file and covers(at, piece, scans, tolerance) and not shows(at, piece)
  }
}

pub spec fn tells(history: History, piece: Dirt, scans: [Scan], tolerance: Int) -> Bool {
  is_dated(history, piece, scans)
    and is_opened(history, piece, scans, tolerance)
    and is_closed(history, piece, scans, tolerance)
    and every file in history.hidden_in { is_hidden_in(file, piece, scans, tolerance) }
}

spec fn names(entries: [Entry], scan: Scan) -> Bool {
  any entry in entries {
    entry.strip == scan.entry.strip and entry.frame == scan.entry.frame
  }
}

pub fn gather(scans: [Scan], all_dirt: [Dirt], tolerance: u16, limit: Limit) -> Findings {
  proved require scan.are_in_session_order(scans)
  proved require every piece in all_dirt { piece.is_in_order(scans) }

  // A negative is listed just when all of its scans are flawed, and then once.
  claim every scan in scans {
    (any rescan in result.rescans {
      rescan.entry.strip == scan.entry.strip and rescan.entry.frame == scan.entry.frame
    })
      == every at, other in scans {
        if is_one_negative(other, scan) { is_flawed(at, scans, all_dirt, limit) }
      }
  }

  claim result.rescans.all_distinct(rescan => (rescan.entry.strip, rescan.entry.frame))
  claim every rescan in result.rescans {
    any at in 0..scans.size { describes(rescan, at, scans, all_dirt, limit) }
  }

  claim every kept in result.keep {
    any at, scan in scans {
      scan.entry == kept and is_to_keep(at, scans, all_dirt, limit)
    }
  }

  claim every named in result.by_eye {
    any at, scan in scans {
      scan.entry == named and is_to_check(at, scans, all_dirt, limit)
    }
  }

  // A negative with a flawed scan is in exactly one of the three lists, and any other is in none.
  claim every scan in scans {
    Int(names(result.rescans.map(rescan => rescan.entry), scan))
        + Int(names(result.by_eye, scan))
        + Int(names(result.keep, scan))
      == Int(has_a_flawed_scan(scan, scans, all_dirt, limit))
  }

  claim result.by_eye.all_distinct(entry => (entry.strip, entry.frame))
  claim result.keep.all_distinct(entry => (entry.strip, entry.frame))

  claim result.histories.size == all_dirt.size and every index, history in result.histories {
    tells(history, all_dirt[index], scans, tolerance)
  }

  chosen = advice.advise(scans, all_dirt, limit)
  var found = Findings {
    rescans: [],
    by_eye: chosen.by_eye.map(at => scans[at].entry),
    keep: chosen.keep.map(at => scans[at].entry),
    histories: [],
  }

  for done, at in chosen.rescan {
    invariant found.rescans.size == done and every index, rescan in found.rescans {
      describes(rescan, chosen.rescan[index], scans, all_dirt, limit)
    }

    found.rescans.push(rescan_of(at, scans, all_dirt, limit))
  }

  for piece in all_dirt { found.histories.push(history_of(piece, scans, tolerance)) }

  prove every index, at in chosen.rescan { found.rescans[index].entry == scans[at].entry }
  prove every index, at in chosen.keep { found.keep[index] == scans[at].entry }
  prove every scan in scans {
    names(found.keep, scan) == any at in chosen.keep { is_one_negative(scans[at], scan) }
  }

  prove every scan in scans {
    names(found.by_eye, scan) == any at in chosen.by_eye { is_one_negative(scans[at], scan) }
  }

  prove every scan in scans {
    names(found.rescans.map(rescan => rescan.entry), scan)
      == any at in chosen.rescan { is_one_negative(scans[at], scan) }
  }

  prove every a in chosen.keep {
    every b in chosen.keep {
      if is_one_negative(scans[a], scans[b]) { a == b }
    }
  }

  prove every a in chosen.by_eye {
    every b in chosen.by_eye {
      if is_one_negative(scans[a], scans[b]) { a == b }
    }
  }

  found
}

fn rescan_of(at: Size, scans: [Scan], all_dirt: [Dirt], limit: Limit) -> Rescan {
  claim describes(result, at, scans, all_dirt, limit)

  scan = scans[at]
  var spots = List<Spot>()
  for index, piece in all_dirt {
    if piece.mark_in(at) is some(mark) { spots.push(Spot { number: index + 1, mark }) }
  }

  Excess { shadows, highlights } = scan.excess(limit)
  Rescan { entry: scan.entry, spots, shadows, highlights }
}

fn history_of(piece: Dirt, scans: [Scan], tolerance: u16) -> History {
  proved require scan.are_in_session_order(scans), piece.is_in_order(scans)
  claim is_dated(result, piece, scans)
  claim is_opened(result, piece, scans, tolerance)
  claim is_closed(result, piece, scans, tolerance)
  claim every file in result.hidden_in { is_hidden_in(file, piece, scans, tolerance) }

  (first, start, end) = (piece.first, piece.first.scan, piece.last().scan)
  home = scans[start]
  var hidden_in = List<Text>()
  for at in start..end {
    scan = scans[at]
    if scan.shares_view(home) and scan.covers(first, scans, tolerance) and not piece.is_in(at) {
      hidden_in.push(scan.entry.file)
    }
  }

  before = scans[..start].last_where(
    scan => scan.shares_view(home) and scan.covers(first, scans, tolerance)
  )
  has_gone =
    scans[end + 1..].any(scan => scan.shares_view(home) and scan.covers(first, scans, tolerance))
  History {
    mark: first.mark,
    strips: piece.sightings().map(seen => scans[seen.scan].entry.strip),
    before: before?.entry,
    first: home.entry,
    hidden_in,
    last: scans[end].entry,
    is_still_there: not has_gone,
  }
}
