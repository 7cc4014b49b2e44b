// How luck is weighed when a placed scan doesn't cover a mark, or has it at the very edge.
import random
import ../dirt { blamed, find, has_dirt_at_edge }
import ../drawing { area, column_line, cropped, examined, placed, speck }
import ../film { Film, Nudge, scattered, speckled, with_mark }
import ../grid { Area }
import ../mark { Mark }
import ../scan { Scan }

// Strips whose crops begin at `left`, each with forty specks of its own.
fn cropped_strips(name: Str, count: Size, left: Size) -> List<Scan> {
  List.filled_by(count, at => {
    cropped("{name}{at} 1 left", area(left, 0, 600 - left, 400), scattered(40, 1000 + at))
  })
}

// Placed strips with specks of their own, and dirt at x 10 to 12.
fn dirty_strips(count: Size) -> List<Scan> {
  speckled.strips(count).map(scan => placed(with_mark(scan, speck(10, 50)), 0, 0))
}

test "a crop that's far away on the glass doesn't make a coincidence convincing" {
  [a, b] = speckled.strips(2) else panic("there are two")
  scans = [with_mark(a, speck(5, 5)), with_mark(b, speck(5, 8))].map(scan => placed(scan, 0, 0))
  far = cropped("C 1 left", area(900_000, 900_000, 6000, 4000), [])
  expect blamed(each([far] + scans, scans + [far])).is_empty()
}

test "scans that don't cover the dirt don't make it less convincing" {
  [a, b] = dirty_strips(2) else panic("there are two")
  left = each(6, 7, 9, 11, 15)
  others = cropped_strips("x", each(2, 5, 30), left)
  expect has_dirt_at_edge([a] + others + [b]) == (left > 6)
}

test "scans that don't cover the dirt don't split it, or give it a later date" {
  var dirty = dirty_strips(8)
  for at in 4..8 { dirty[at].marks = scattered(40, at) + [speck(10, 53)] }
  left = each(6, 7, 15)
  scans = dirty[..4] + cropped_strips("x", 30, left) + dirty[4..]
  at_edge = find(scans, 3).filter(dirt => dirt.first.mark.area.left < 20)
  expect at_edge.map(dirt => dirt.first.scan) == if left == 6 { [0, 34] } else { [0] }
}

test "a gap counts only if its scans cover the marks on both sides of it" {
  (early, late) = each((10, 13), (13, 10))
  var dirty = dirty_strips(8)
  for at in 0..8 {
    dirty[at].marks = scattered(40, at) + [speck(if at < 4 { early } else { late }, 50)]
  }

  scans = dirty[..4] + cropped_strips("x", 30, 8) + dirty[4..]
  expect blamed(scans).has([0, 1, 2, 3, 34, 35, 36, 37])
}

test "lines that few scans cover don't make the film seem scratched" {
  left = each(0, 300)
  lines = List.filled_by(6, at => column_line(20 + 40 * at))
  moved = lines.map(line => Mark { ..line, area: line.area.shifted(3, 0) })
  whole = area(0, 0, 600, 400)
  between = List.filled_by(10, at => cropped("x{at} 1 left", area(left, 0, 600 - left, 400), []))
  var scans = [cropped("A 1 left", whole, lines)] + between + [cropped("B 1 left", whole, moved)]

  // One line that doesn't recur is enough for the odds to be weighed.
  scans.push(cropped("C 1 left", whole, [column_line(500)]))
  expect blamed(scans).size == if left == 0 { 0 } else { 6 }
}

// The same strips of speckled film, with each edge of each crop up to `play` pixels out.
fn recropped_strips(seed: Int, strips: Size, play: Size) -> List<Scan> {
  var scanner = random.new(seed + 1000)
  Film { corners: area(0, 0, 620, 420) }.strips(strips, seed).map(whole => {
    [left, top, right, bottom] = [10, 10, 610, 410].map(edge => edge + scanner.between(-play, play))
      else panic("there are four")
    cropped(whole.entry.file, Area { left, top, right, bottom }, whole.marks)
  })
}

test "specks that coincide along the edges of placed scans aren't dirt" {
  (seed, play) = (each(0..2), each(0, 4))
  expect find(recropped_strips(seed, 320, play), 3).size <= 1
}

test "small placed scans get no more false dirt than unplaced ones, though much of them is edge" {
  var unplaced = 0, on_glass = 0
  for seed in 0..40 {
    strips = Film { marks: 3, corners: area(0, 0, 38, 28) }.strips(100, seed)
    scans = strips.map(whole => cropped(whole.entry.file, area(0, 0, 40, 30), whole.marks))

    on_glass += find(scans, 3).size
    unplaced += find(
      scans.map(scan => Scan { ..scan, entry: examined(scan.entry.file, []).entry }),
      3,
    ).size
  }

  expect on_glass <= unplaced
}

test "dirt at the very edge of placed scans is found, whenever the others there were scanned" {
  dirty = speckled.strips(4).map(scan => placed(with_mark(scan, speck(2, 50)), 0, 0))
  (others, split) = (cropped_strips("x", 30, 0), each(0..=4))
  scans = dirty[..split] + others + dirty[split..]
  expect blamed(scans).has(List.filled_by(4, at => if at < split { at } else { at + 30 }))
}

type Inset = Int where 0 <= it <= 9
data Showed { left: Inset, down: Nudge }
type Showings = List<Showed> where 2 <= it.size <= 5

// A crop that begins too far right to cover dirt at x 10, and where it comes among those that do.
// It ends before the film's own specks, since its place does count for the marks that it covers.
type Miss = Int where 7 <= it <= 16
data Missing { left: Miss, after: u8 }

fn files_with_dirt_at_edge(scans: [Scan]) -> List<List<Text>> {
  find(scans, 3)
    .filter(dirt => dirt.first.position(scans).x == speck(10, 50).position().x)
    .map(dirt => dirt.sightings().map(seen => scans[seen.scan].entry.file))
}

test "it makes no difference to dirt when the scans that don't cover it were made" (
  seed: u8,
  showings: Showings,
  others: [Missing; 20],
) {
  dirty = List.filled_by(showings.size, at => {
    Showed { left, down } = showings[at]
    marks = scattered(40, 100 * seed + at) + [speck(10, 50 + down)]
    cropped("{at} 1 left", area(left, 0, 600 - left, 400), marks)
  })

  var mixed = copy dirty, last = copy dirty
  for at, other in others {
    scan = cropped("x{at} 1 left", area(other.left, 0, 20 - other.left, 400), [])
    mixed.insert(other.after % (mixed.size + 1), scan)
    last.push(scan)
  }

  expect files_with_dirt_at_edge(mixed) == files_with_dirt_at_edge(last)
}

test "a rescan with another crop doesn't take back what the first scans show" (
  seed: u8,
  showings: Showings,
  rescans: [Showed?; 5],
) {
  var scans = List<Scan>(), again = List<Scan>()
  for at, first in showings {
    film = scattered(40, 100 * seed + at)
    scans.push(
      cropped("{at} 1 left", area(first.left, 0, 590, 400), film + [speck(10, 50 + first.down)])
    )
    Showed { left, down } = rescans[at] else continue
    again.push(cropped("{at} 1 left", area(2 * left, 0, 580, 400), film + [speck(10, 50 + down)]))
  }

  after = find(scans + again, 3)
  expect find(scans, 3).all(dirt => after.any(kept => kept.first == dirt.first))
}
