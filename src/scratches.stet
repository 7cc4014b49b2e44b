// Finds the scratches that run along a strip of film from frame to frame.
part proofs/scratches

import ./dirt { Dirt }
import ./mark { Mark }
import ./scan { Scan, Sighting }

// Film sits loosely in its holder, so a scratch may move by one part in this many of a scan.
const play = 50

pub data Scratch { sightings: List<Sighting> }

// Whether two lines have one direction and shade, and a gap of at most a fiftieth between them.
spec fn is_in_line(a: Mark, in_a: Scan, b: Mark, in_b: Scan) -> Bool {
  a.shape == b.shape
    and a.shade == b.shade
    and if a.shape is :row_line {
      50 * (b.area.top * in_a.height - a.area.bottom * in_b.height) <= in_a.height * in_b.height
        and 50 * (a.area.top * in_b.height - b.area.bottom * in_a.height)
          <= in_a.height * in_b.height
    } else {
      50 * (b.area.left * in_a.width - a.area.right * in_b.width) <= in_a.width * in_b.width
        and 50 * (a.area.left * in_b.width - b.area.right * in_a.width) <= in_a.width * in_b.width
    }
}

spec fn is_link(a: Sighting, b: Sighting, scans: [Scan]) -> Bool {
  a.scan < scans.size
    and b.scan < scans.size
    and is_in_line(a.mark, scans[a.scan], b.mark, scans[b.scan])
}

// However the lines are split in two, a line on one side lines up with one on the other.
spec fn is_unbroken(lines: [Sighting], scans: [Scan]) -> Bool {
  every side: List<Sighting> { holds_across(lines, side, scans) }
}

spec fn holds_across(lines: [Sighting], side: [Sighting], scans: [Scan]) -> Bool {
  (every a in lines { side.has(a) }) or (every a in lines { not side.has(a) }) or any a in lines {
    any b in lines { side.has(a) and not side.has(b) and is_link(a, b, scans) }
  }
}

// A line that was found, that every scan of its negative shows, and that isn't the scanner's.
spec fn is_on_the_film(line: Sighting, scans: [Scan], all_dirt: [Dirt]) -> Bool {
  line.scan < scans.size
    and scans[line.scan].marks.has(line.mark)
    and line.mark.shape is not :speck
    and (every other in scans {
      if other.entry.strip == scans[line.scan].entry.strip
          and other.entry.frame == scans[line.scan].entry.frame {
        any mark in other.marks { is_in_line(line.mark, scans[line.scan], mark, other) }
      }
    })
    and every piece in all_dirt { piece.first != line and not piece.later.has(line) }
}

pub fn find(scans: [Scan], all_dirt: [Dirt], tolerance: u16) -> List<Scratch> {
  claim every scratch in result {
    every a in scratch.sightings {
      every b in scratch.sightings { scans[a.scan].entry.strip == scans[b.scan].entry.strip }
    }
  }

  claim every scratch in result {
    any seen in scratch.sightings {
      scans[seen.scan].entry.frame != scans[scratch.sightings[0].scan].entry.frame
    }
  }

  claim every scratch in result {
    every line in scratch.sightings { is_on_the_film(line, scans, all_dirt) }
  }

  claim every scratch in result { is_unbroken(scratch.sightings, scans) }

  scanner_lines = all_dirt.flat_map(each => each.sightings()).filter(seen => seen.mark.is_line())
  var chains = List<Scratch>()
  prove every piece in all_dirt {
    (piece.first.mark.shape is :speck or scanner_lines.has(piece.first))
      and every seen in piece.later { seen.mark.shape is :speck or scanner_lines.has(seen) }
  }

  for at, scan in scans {
    invariant every chain in chains {
      is_unbroken(chain.sightings, scans)
        and every line in chain.sightings { is_on_the_film(line, scans, all_dirt) }
    }

    for mark in scan.marks {
      invariant every chain in chains {
        is_unbroken(chain.sightings, scans)
          and every line in chain.sightings { is_on_the_film(line, scans, all_dirt) }
      }

      line = Sighting { scan: at, mark }
      if mark.is_line()
          and not scanner_lines.any(known => may_be_one_line(line, known, scans, tolerance))
          and is_in_every_scan(line, scans) {
        prove is_on_the_film(line, scans, all_dirt)
        link(edit chains, line, scans)
      }
    }
  }

  chains.filter(chain => follows_one_strip(chain, scans))
}

// A scanner's line can run through several slots. In one that has held no other strip, it can't be
// blamed on the scanner, but it mustn't be called a scratch either.
fn may_be_one_line(line: Sighting, known: Sighting, scans: [Scan], tolerance: u16) -> Bool {
  (here, there) = (scans[line.scan].entry, scans[known.scan].entry)
  here.strip == there.strip
    and here.session == there.session
    and line.mark.shape == known.mark.shape
    and line.mark.shade == known.mark.shade
    and are_within(tolerance, line, known, scans)
}

// Unless both scans are placed at one dpi, their own pixels are all there is to go by.
fn are_within(pixels: Size, a: Sighting, b: Sighting, scans: [Scan]) -> Bool {
  (here, there) = (scans[a.scan].entry.placement, scans[b.scan].entry.placement)
  if here is not none and here?.dpi == there?.dpi { return a.is_within(pixels, b, scans) }
  a.mark.position().is_within(pixels, b.mark.position())
}

// A line that another scan of the negative lacks isn't on the film.
fn is_in_every_scan(line: Sighting, scans: [Scan]) -> Bool {
  scan = scans[line.scan]
  scans.all(other => {
    not other.is_same_negative(scan)
      or other.marks.any(mark => lines_up(line.mark, scan, mark, other))
  })
}

// Joins a line and all the chains that it lines up with into one, so that a scratch can drift
// across the strip, and its frames can be scanned in any order.
fn link(edit chains: List<Scratch>, line: Sighting, scans: [Scan]) {
  proved require every chain in chains { is_unbroken(chain.sightings, scans) }
  claim every chain in chains { is_unbroken(chain.sightings, scans) }
  claim every chain in chains {
    every seen in chain.sightings {
      seen == line or any known in old chains { known.sightings.has(seen) }
    }
  }

  var sightings: List<Sighting> = [line]
  for at in reverse 0..chains.size {
    invariant every chain in chains { (old chains).has(chain) }
    invariant every seen in sightings {
      seen == line or any known in old chains { known.sightings.has(seen) }
    }

    if chains[at].sightings.any(seen => continues(seen, line, scans)) {
      proof joining_leaves_unbroken(sightings, chains[at].sightings, line, scans)
      sightings.append(chains.remove(at).sightings)
    }
  }

  spec joined = sightings
  sightings.sort_by(seen => seen.scan)
  proof sorting_leaves_unbroken(joined, sightings, scans)
  chains.push(Scratch { sightings })
}

fn continues(a: Sighting, b: Sighting, scans: [Scan]) -> Bool {
  scans[a.scan].entry.strip == scans[b.scan].entry.strip
    and lines_up(a.mark, scans[a.scan], b.mark, scans[b.scan])
}

fn lines_up(a: Mark, in_a: Scan, b: Mark, in_b: Scan) -> Bool {
  claim result == is_in_line(a, in_a, b, in_b)

  if a.shape != b.shape or a.shade != b.shade { return false }
  (first, second) = (edges(a, in_a), edges(b, in_b))
  is_within_play(first, second) and is_within_play(second, first)
}

// Where a line's two edges are, out of the `size` pixels across the film.
data Edges { start: Size, end: Size, size: Size }

fn edges(line: Mark, scan: Scan) -> Edges {
  if line.shape is :row_line {
    Edges { start: line.area.top, end: line.area.bottom, size: scan.height }
  } else {
    Edges { start: line.area.left, end: line.area.right, size: scan.width }
  }
}

// Edges are compared as shares of the way across, so that scans can have any resolution. The shares
// are multiplied out, since rounding would move the limit.
fn is_within_play(a: Edges, b: Edges) -> Bool {
  play * (b.start * a.size - a.end * b.size) <= a.size * b.size
}

// One frame isn't enough, however often it's scanned, since a line there may be part of the
// picture.
fn follows_one_strip(chain: Scratch, scans: [Scan]) -> Bool {
  first = scans[chain.sightings[0].scan].entry
  chain.sightings.all(seen => scans[seen.scan].entry.strip == first.strip)
    and chain.sightings.any(seen => scans[seen.scan].entry.frame != first.frame)
}
