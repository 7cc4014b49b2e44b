import ./drawing { area, cropped }

test "one scan of another strip has to hold nine tenths of the picture" {
  scan = cropped("A 1 left", area(100, 100, 100, 100), [])
  halves = [area(0, 0, 150, 300), area(150, 0, 150, 300)].map(crop => cropped("B 1 left", crop, []))
  expect checked([scan] + halves) == [false, false, false]
  expect checked([scan, cropped("B 1 left", area(110, 0, 300, 300), [])]) == [true, false]
  expect checked([scan, cropped("B 1 left", area(111, 0, 300, 300), [])]) == [false, false]

  // These miss each other both across and down.
  expect checked([scan, cropped("B 1 left", area(300, 300, 100, 100), [])]) == [false, false]
}

type Start = Int where 0 <= it <= 2
type Length = Int where 18 <= it <= 21
data Made { is_strip_a: Bool, corner: [Start; 2], size: [Length; 2], has_border: Bool }
type Batch = List<Made> where it.size <= 5

// The pixels of the glass that are in its picture.
fn Made.pixels(self) -> Set<(Int, Int)> {
  var pixels = Set<(Int, Int)>()
  for x in Int(@has_border)..@size[0] {
    for y in 0..@size[1] - Int(@has_border) { pixels.add((@corner[0] + x, @corner[1] + y)) }
  }

  pixels
}

test "a placed scan is checked just when a count of its pixels says so" (batch: Batch) {
  scans = batch.map(made => {
    ([x, y], [width, height], border) = (made.corner, made.size, Int(made.has_border))
    whole = cropped("{made.is_strip_a} 1 left", area(x, y, width, height), [])
    Scan { ..whole, picture: area(border, 0, width - border, height - border) }
  })

  expect checked(scans) == batch.map(made => {
    own = made.pixels()
    batch.any(other => {
      other.is_strip_a != made.is_strip_a
        and 10 * own.intersection(other.pixels()).size >= 9 * own.size
    })
  })
}
