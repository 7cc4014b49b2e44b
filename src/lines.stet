// Finds thin light lines that run across a picture, level or nearly so.
//
// A line can be fainter than the grain, so each row is summed over short stretches. A row that
// stands out in one stretch is a ridge, and a line is enough ridges in a straight row. It needn't
// show in every stretch, since busy parts of the picture hide it.
import ./grid { Area }
import ./plane { Plane }

const min_contrast = 3
const min_stretches = 4
const flank_rows = 3

// A line rises or falls by at most 1 pixel in this many.
const steepest = 50

// The most rows that a line takes, in a picture of this height.
pub fn max_thickness(height: Size) -> Size { max(4, height / 300) }

data Ridge { stretch: Size, y: Size }

// A straight path, which starts at row `y` and has gone down by `fall` at the last stretch.
data Path { y: Int, fall: Int, ridges_near: Size, ridges_on: Size }

pub fn find(plane: Plane) -> List<Area> {
  length = (plane.width / 8).clamp(1, 32)
  stretches = plane.width / length
  needed = max(min_stretches, (stretches * 2).ceil_div(5))
  if stretches < needed { return [] }

  var ridges = List<Ridge>()
  for stretch in 0..stretches {
    sums = List.filled_by(plane.height, y => {
      start = y * plane.width + stretch * length
      plane.levels[start..start + length].sum(level => Int(level))
    })

    for y in ridge_rows(sums, max_thickness(plane.height), min_contrast * length) {
      ridges.push(Ridge { stretch, y })
    }
  }

  // The best paths go first and use up their ridges, so each line is found once.
  wander = max_thickness(plane.height) / 4
  var lines = List<Area>(), at_stretch = List.filled(stretches, Set<Int>())
  for ridge in ridges { at_stretch[ridge.stretch].add(ridge.y) }
  for path in likely_paths(plane, ridges, stretches, wander, needed) {
    found = ridges_along(path, at_stretch, wander)
    if found.size < needed { continue }
    var area = grid.pixel(found[0].stretch * length, found[0].y)
    for ridge in found {
      area = area.including((ridge.stretch + 1) * length - 1, ridge.y)
      _ = at_stretch[ridge.stretch].swap_remove(ridge.y)
    }

    lines.push(area)
  }

  lines.sorted_by(area => area.top)
}

// The middle row of each peak in `sums` that's well above the smooth flanks on both its sides.
fn ridge_rows(sums: [Int], thickness: Size, contrast: Int) -> List<Size> {
  var rows = List<Size>()
  reach = thickness + flank_rows - 1
  for y in reach..sums.size - reach {
    if sums[y] <= sums[y - 1] or sums[y] < sums[y + 1] { continue }
    above = sums[y - reach..y - thickness + 1]
    below = sums[y + thickness..y + reach + 1]
    rise = sums[y] - max(highest(above), highest(below))
    if rise < contrast or rise < 2 * max(spread(above), spread(below)) { continue }

    // Grain that's beside a line mustn't take the line's place.
    if sums[y - thickness + 1..y + thickness].any(sum => sum > sums[y]) { continue }

    var first = y, last = y
    while 2 * (sums[y] - sums[first - 1]) < rise { first -= 1 }
    while 2 * (sums[y] - sums[last + 1]) < rise { last += 1 }
    middle = (first + last) / 2
    if rows.last() is some(previous) and middle - previous < thickness { continue }
    rows.push(middle)
  }

  rows
}

fn highest(flank: [Int]) -> Int { flank.max() else panic("a flank has rows") }

fn spread(flank: [Int]) -> Int {
  highest(flank) - (flank.min() else panic("a flank has rows"))
}

fn drop_at(stretch: Size, stretches: Size, fall: Int) -> Int { fall * stretch / (stretches - 1) }

// Every path that passes within `wander` rows of enough ridges, with the best first.
fn likely_paths(
  plane: Plane,
  ridges: [Ridge],
  stretches: Size,
  wander: Size,
  needed: Size,
) -> List<Path> {
  max_fall = min(plane.width / steepest, plane.height)
  margin = max_fall + wander
  var paths = List<Path>(), votes = List.filled(plane.height + 2 * margin, 0)
  for fall in -max_fall..=max_fall {
    votes.fill(0)
    for ridge in ridges {
      votes[margin + ridge.y - drop_at(ridge.stretch, stretches, fall)] += 1
    }

    for at in wander..votes.size - wander {
      ridges_near = votes[at - wander..at + wander + 1].sum()
      if ridges_near >= needed {
        paths.push(Path { y: at - margin, fall, ridges_near, ridges_on: votes[at] })
      }
    }
  }

  paths.sorted_by(path => (-path.ridges_near, -path.ridges_on, path.fall.abs()))
}

fn ridges_along(path: Path, at_stretch: [Set<Int>], wander: Size) -> List<Ridge> {
  var found = List<Ridge>()
  for stretch, rows in at_stretch {
    middle = path.y + drop_at(stretch, at_stretch.size, path.fall)
    for y in middle - wander..=middle + wander {
      if rows.has(y) { found.push(Ridge { stretch, y }) }
    }
  }

  found
}
