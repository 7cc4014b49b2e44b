// Marks at one position of the scanner, and the names that they go by on the way to being dirt.
import ./mark { Mark }
import ./scan { Scan, Sighting }

// The marks are in the order of scanning, with at most one in each scan.
pub data Trail { first: Sighting, later: List<Sighting> }

// A mark, and the later ones that match it better than any other. Every mark is in just one group,
// whether it's the film's or the scanner's.
pub type Group = Trail

// Marks that are tried as one piece of dirt. Runs can overlap, and cut across groups.
pub type Run = Trail

// A part of a run that has no gap in it.
pub type Stretch = Trail

pub spec fn Trail.is_in_order(self, scans: [Scan]) -> Bool {
  @first.scan < scans.size and every again in @later {
    @first.scan < again.scan <= @later[@later.size - 1].scan < scans.size
  }
}

pub fn Trail.sightings(self) -> List<Sighting> { [@first] + @later }

pub fn Trail.size(self) -> Size { @later.size + 1 }

pub fn Trail.last(self) -> Sighting { @later.last() else @first }

pub fn Trail.is_in(self, scan: Int) -> Bool {
  @first.scan == scan or @later.any(seen => seen.scan == scan)
}

pub fn Trail.mark_in(self, scan: Int) -> Mark? {
  if @first.scan == scan { return @first.mark }
  @later.first_where(seen => seen.scan == scan)?.mark
}

pub fn Trail.is_on_several_strips(self, scans: [Scan]) -> Bool {
  @later.any(again => scans[again.scan].entry.strip != scans[@first.scan].entry.strip)
}

// This trail's first mark in a scan that another trail lacks.
pub fn Trail.first_beyond(self, other: Trail) -> Sighting? {
  if not other.is_in(@first.scan) { return @first }
  @later.first_where(seen => not other.is_in(seen.scan))
}

// A trail keeps its first mark in any case.
pub fn Trail.without(self, marks: [Sighting]) -> Trail {
  Trail { first: @first, later: @later.filter(seen => not marks.has(seen)) }
}
