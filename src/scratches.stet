// Finds the scratches that run along a strip of film from frame to frame.
import ./dirt { Dirt }
import ./mark { Mark }
import ./scan { Scan, Sighting }

// Film sits loosely in its holder, so a scratch may move by one part in this many of a scan.
const play = 50

pub data Scratch { sightings: List<Sighting> }

pub fn find(scans: [Scan], all_dirt: [Dirt], tolerance: u16) -> List<Scratch> {
  claim every scratch in result {
    every a in scratch.sightings {
      every b in scratch.sightings { scans[a.scan].entry.strip == scans[b.scan].entry.strip }
    }
  }

  claim every scratch in result {
    any seen in scratch.sightings {
      scans[seen.scan].entry.frame != scans[scratch.sightings[0].scan].entry.frame
    }
  }

  scanner_lines = all_dirt.flat_map(each => each.sightings()).filter(seen => seen.mark.is_line())
  var chains = List<Scratch>()
  for at, scan in scans {
    for mark in scan.marks {
      line = Sighting { scan: at, mark }
      if mark.is_line()
          and not scanner_lines.any(known => may_be_one_line(line, known, scans, tolerance))
          and is_in_every_scan(line, scans) {
        link(edit chains, line, scans)
      }
    }
  }

  chains.filter(chain => follows_one_strip(chain, scans))
}

// A scanner's line can run through several slots. In one that has held no other strip, it can't be
// blamed on the scanner, but it mustn't be called a scratch either.
fn may_be_one_line(line: Sighting, known: Sighting, scans: [Scan], tolerance: u16) -> Bool {
  (here, there) = (scans[line.scan].entry, scans[known.scan].entry)
  here.strip == there.strip
    and here.session == there.session
    and line.mark.shape == known.mark.shape
    and line.mark.shade == known.mark.shade
    and line.mark.distance(known.mark) <= 2 * Int(tolerance)
}

// A line that another scan of the negative lacks isn't on the film.
fn is_in_every_scan(line: Sighting, scans: [Scan]) -> Bool {
  scan = scans[line.scan]
  scans.all(other => {
    not other.is_same_negative(scan)
      or other.marks.any(mark => lines_up(line.mark, scan, mark, other))
  })
}

// Joins a line and all the chains that it lines up with into one, so that a scratch can drift
// across the strip, and its frames can be scanned in any order.
fn link(edit chains: List<Scratch>, line: Sighting, scans: [Scan]) {
  var sightings: List<Sighting> = [line]
  for at in reverse 0..chains.size {
    if chains[at].sightings.any(seen => continues(seen, line, scans)) {
      sightings.append(chains.remove(at).sightings)
    }
  }

  chains.push(Scratch { sightings: sightings.sorted_by(seen => seen.scan) })
}

fn continues(a: Sighting, b: Sighting, scans: [Scan]) -> Bool {
  scans[a.scan].entry.strip == scans[b.scan].entry.strip
    and lines_up(a.mark, scans[a.scan], b.mark, scans[b.scan])
}

fn lines_up(a: Mark, in_a: Scan, b: Mark, in_b: Scan) -> Bool {
  if a.shape != b.shape or a.shade != b.shade { return false }
  (first, second) = (edges(a, in_a), edges(b, in_b))
  is_within_play(first, second) and is_within_play(second, first)
}

// Where a line's two edges are, out of the `size` pixels across the film.
data Edges { start: Size, end: Size, size: Size }

fn edges(line: Mark, scan: Scan) -> Edges {
  if line.shape is :row_line {
    Edges { start: line.area.top, end: line.area.bottom, size: scan.height }
  } else {
    Edges { start: line.area.left, end: line.area.right, size: scan.width }
  }
}

// Edges are compared as shares of the way across, so that scans can have any resolution. The shares
// are multiplied out, since rounding would move the limit.
fn is_within_play(a: Edges, b: Edges) -> Bool {
  play * (b.start * a.size - a.end * b.size) <= a.size * b.size
}

// One frame isn't enough, however often it's scanned, since a line there may be part of the
// picture.
fn follows_one_strip(chain: Scratch, scans: [Scan]) -> Bool {
  first = scans[chain.sightings[0].scan].entry
  chain.sightings.all(seen => scans[seen.scan].entry.strip == first.strip)
    and chain.sightings.any(seen => scans[seen.scan].entry.frame != first.frame)
}
