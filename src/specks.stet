// Finds small light marks that stand alone. Grain and foliage have plenty of light points too, but
// those have others like them all around.
import ./grid { Area }
import ./plane { Plane }

const min_contrast = 20.0
const min_times_roughness = 4.0

// A speck's surroundings are a ring this wide, which starts just outside its blurred rim.
const rim = 1
const ring_width = 5

// A speck is narrower than this, though a hair may be longer.
fn window(plane: Plane) -> Size {
  side = min(plane.width, plane.height)
  min(max(11, side / 40), side / 2 + 1)
}

type State = free | flooding | taken

pub fn find(plane: Plane) -> List<Area> {
  relief = plane.relief(window(plane))
  var states = List.filled(plane.levels.size, State.free), specks = List<Area>()
  for peaks in reverse peaks_by_height(relief) {
    for peak in peaks {
      if states[peak] is not :free { continue }
      area = flood(plane, relief, peak, edit states) else continue
      if stands_alone(plane, relief, peak, area) { specks.push(area) }
    }
  }

  specks.sorted_by(area => (area.top, area.left))
}

// For each height of relief, the pixels that have it and are no lower than those on either side.
fn peaks_by_height(relief: Plane) -> List<List<Size>> {
  var peaks = List.filled(256, List<Size>())
  heights = relief.levels
  for at in 1..heights.size - 1 {
    height = heights[at]
    if F64(height) >= min_contrast and height >= heights[at - 1] and height >= heights[at + 1] {
      peaks[height].push(at)
    }
  }

  peaks
}

// Takes the pixels joined to a peak that are at least half as high, and returns their area. Cutting
// at half gives a blurred speck the same size on any background. Returns none if they're only part
// of something: the shoulder of a higher peak, or the tip of a large thing that's as light, and
// that joins them along much of their outline.
fn flood(plane: Plane, relief: Plane, peak: Size, edit states: [State]) -> Area? {
  as_light = plane.levels[peak] - relief.levels[peak] / 4
  floor = (Int(relief.levels[peak]) + 1) / 2
  var area = grid.pixel(peak % relief.width, peak / relief.width), is_shoulder = false
  var pixels: List<Size> = [peak], done = 0, outline = 0, joined = 0
  states[peak] = :flooding
  while done < pixels.size {
    (x, y) = (pixels[done] % relief.width, pixels[done] / relief.width)
    area = area.including(x, y)
    done += 1
    for near_y in max(y - 1, 0)..min(y + 2, relief.height) {
      for near_x in max(x - 1, 0)..min(x + 2, relief.width) {
        near = near_y * relief.width + near_x
        if relief.levels[near] < floor {
          outline += 1
          if plane.levels[near] >= as_light { joined += 1 }
        } else if states[near] is :taken {
          is_shoulder = true
        } else if states[near] is :free {
          states[near] = :flooding
          pixels.push(near)
        }
      }
    }
  }

  for at in pixels { states[at] = :taken }
  if is_shoulder or joined * 6 > outline { none } else { area }
}

fn stands_alone(plane: Plane, relief: Plane, peak: Size, area: Area) -> Bool {
  // What touches the edge may be a scrap of border, which would recur on every strip.
  if area.left == 0 or area.top == 0 or area.right == plane.width or area.bottom == plane.height {
    return false
  }

  roughness = mean_around(relief, area) else return false
  background = mean_around(plane, area) else return false
  height = F64(relief.levels[peak])

  // The gap between two dark specks has relief too, but it's no lighter than its background.
  height >= min_times_roughness * roughness
    and height - roughness >= min_contrast
    and F64(plane.levels[peak]) - background >= min_contrast
}

// The mean level of the ring around an area, or none if the picture has no room for any of it.
fn mean_around(plane: Plane, area: Area) -> F64? {
  reach = rim + ring_width
  (left, right) = (max(area.left - reach, 0), min(area.right + reach, plane.width))
  var total = 0, count = 0
  for y in max(area.top - reach, 0)..min(area.bottom + reach, plane.height) {
    row = plane.levels[y * plane.width..(y + 1) * plane.width]
    is_beside = area.top - rim <= y < area.bottom + rim
    gap_left = if is_beside { max(area.left - rim, 0) } else { right }
    gap_right = if is_beside { min(area.right + rim, plane.width) } else { right }
    for part in [row[left..gap_left], row[gap_right..right]] {
      total += part.sum(level => Int(level))
      count += part.size
    }
  }

  if count == 0 { none } else { F64(total) / F64(count) }
}
