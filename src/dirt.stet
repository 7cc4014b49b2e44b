// Decides which marks are the scanner's.
import ./chance
import ./mark { Mark }
import ./scan { Scan, Sighting, View }

// The marks at one position of the scanner, in the order of scanning.
pub data Dirt { first: Sighting, later: List<Sighting> }

pub fn Dirt.sightings(self) -> List<Sighting> { [@first] + @later }

pub fn Dirt.last(self) -> Sighting { @later.last() else @first }

pub fn Dirt.is_in(self, scan: Int) -> Bool {
  @first.scan == scan or @later.any(seen => seen.scan == scan)
}

// Whether the middles of two marks are at most `tolerance` pixels apart, across and down. A line
// has no position along itself.
spec fn is_near(a: Mark, b: Mark, tolerance: Int) -> Bool {
  across = (a.area.left + a.area.right) - (b.area.left + b.area.right)
  down = (a.area.top + a.area.bottom) - (b.area.top + b.area.bottom)
  (a.shape is :row_line or -2 * tolerance <= across <= 2 * tolerance)
    and (a.shape is :column_line or -2 * tolerance <= down <= 2 * tolerance)
}

spec fn is_real(seen: Sighting, scans: [Scan]) -> Bool {
  seen.scan < scans.size and scans[seen.scan].marks.has(seen.mark)
}

spec fn recurs(first: Sighting, again: Sighting, scans: [Scan], tolerance: Int) -> Bool {
  is_real(again, scans)
    and first.scan < again.scan
    and scans[again.scan].entry.slot == scans[first.scan].entry.slot
    and scans[again.scan].width == scans[first.scan].width
    and scans[again.scan].height == scans[first.scan].height
    and again.mark.shape == first.mark.shape
    and is_near(first.mark, again.mark, tolerance)
}

spec fn is_at_one_position(dirt: Dirt, scans: [Scan], tolerance: Int) -> Bool {
  is_real(dirt.first, scans)
    and every again in dirt.later { recurs(dirt.first, again, scans, tolerance) }
}

// Returns the scanner's dirt, in the order that it appeared.
pub fn find(scans: [Scan], tolerance: u16) -> List<Dirt> {
  claim every dirt in result { is_at_one_position(dirt, scans, tolerance) }
  claim every dirt in result {
    any again in dirt.later {
      scans[again.scan].entry.strip != scans[dirt.first.scan].entry.strip
    }
  }

  groups = group_by_position(scans, tolerance)
  odds = chance.Odds.new(scans, groups)
  groups.filter(
    group => is_on_several_strips(group, scans) and not odds.could_explain(scans, group)
  )
}

fn is_on_several_strips(group: Dirt, scans: [Scan]) -> Bool {
  group.later.any(again => scans[again.scan].entry.strip != scans[group.first.scan].entry.strip)
}

// Puts each mark with the nearest earlier one that it matches, or else in a group of its own.
fn group_by_position(scans: [Scan], tolerance: u16) -> List<Dirt> {
  claim every group in result { is_at_one_position(group, scans, tolerance) }

  var groups = List<Dirt>(), index = Index { cell_size: 2 * Int(tolerance) + 1 }
  for at, scan in scans {
    // The closest matches go first, so that a mark that's beside some dirt can't take its place.
    marks = scan.marks.sorted_by(mark => {
      id = nearest(Sighting { scan: at, mark }, groups, index, scans, tolerance)
        else return Int.max_value()
      mark.distance(groups[id].first.mark)
    })

    for mark in marks {
      seen = Sighting { scan: at, mark }
      if nearest(seen, groups, index, scans, tolerance) is some(id) {
        groups[id].later.push(seen)
      } else {
        index.add(scan.view(), mark, groups.size)
        groups.push(Dirt { first: seen, later: [] })
      }
    }
  }

  groups
}

// The nearest group that a mark can join.
fn nearest(seen: Sighting, groups: [Dirt], index: Index, scans: [Scan], tolerance: u16) -> Size? {
  index.near(scans[seen.scan].view(), seen.mark)
    .filter(id => can_join(groups[id], seen, scans, tolerance))
    .min_by(id => seen.mark.distance(groups[id].first.mark))
}

// A piece of dirt makes just one mark in each scan.
fn can_join(group: Dirt, seen: Sighting, scans: [Scan], tolerance: u16) -> Bool {
  group.first.scan <= group.last().scan < seen.scan
    and scans[group.first.scan].view() == scans[seen.scan].view()
    and seen.mark.look().is_like(group.first.mark.look())
    and seen.mark.distance(group.first.mark) <= 2 * Int(tolerance)
}

// The groups in each cell of a coarse grid, so that a mark is compared with few of them.
type Index { cell_size: Int, views: Map<View, Map<(Int, Int), List<Size>>> = Map() }

fn Index.cell(self, mark: Mark) -> (Int, Int) {
  (x, y) = mark.position()
  (x / @cell_size, y / @cell_size)
}

fn Index.add(edit self, view: View, mark: Mark, id: Size) {
  cell = @cell(mark)
  @views.get_or_insert(view, Map()).get_or_insert(cell, []).push(id)
}

fn Index.near(self, view: View, mark: Mark) -> List<Size> {
  cells = @views.get(view) else return []
  (column, row) = @cell(mark)
  var ids = List<Size>()
  for x in column - 1..=column + 1 {
    for y in row - 1..=row + 1 {
      if cells.get((x, y)) is some(found) { ids.extend(found) }
    }
  }

  ids.sorted()
}
