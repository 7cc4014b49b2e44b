import random
import ./drawing { area, column_line, cropped, examined, row_line, speck }
import ./model { Few }

type Crop = usual | wider | taller

// A scan in a batch of few negatives, so that most have rescans.
data Take { strip: Few, is_frame_10: Bool, is_in_slot_2: Bool, crop: Crop, fault: Fault? }
type Fault = dust | glare
type Takes = List<Take> where 2 <= it.size <= 10

fn Take.frame(self) -> Int {
  if @is_frame_10 { 10 } else { 9 }
}

fn Take.scan(self, at: Size) -> Scan {
  marks: List<Mark> = if @fault == :dust { [speck(50, 50)] } else { [] }
  var made = examined("{@strip} {@frame()} {1 + Int(@is_in_slot_2)}", marks)
  made.entry.file = "f{at}"
  made.width += Int(@crop is :wider)
  made.height += Int(@crop is :taller)
  if @fault == :glare { made.clipped.highlights = 9000 }
  made
}

fn Take.is_compared_with(self, other: Take) -> Bool {
  @strip != other.strip and @is_in_slot_2 == other.is_in_slot_2 and @crop == other.crop
}

// Dust is only found if another strip shows it too.
fn Take.has_no_flaw(self, takes: [Take]) -> Bool {
  fault = @fault else return true
  fault is :dust and not takes.any(other => @is_compared_with(other) and other.fault == :dust)
}

fn negatives_under(title: Str, text: Str) -> List<Text> {
  part = text.split_text("\n\n").first_where(each => each.starts_with("{title}\n")) else return []
  part.lines().filter(line => line.starts_with("  Strip")).map(line => "{line.trim()}")
}

test "a negative with a flawed scan is under the one heading that its scans call for" (
  takes: Takes,
) {
  var rescan = List<Text>(), by_eye = List<Text>(), keep = List<Text>()
  for strip in 0..3 {
    for frame in [9, 10] {
      own = List
        .filled_by(takes.size, at => at)
        .filter(at => takes[at].strip == strip and takes[at].frame() == frame)
      flawless = own.filter(at => takes[at].has_no_flaw(takes))
      checked = flawless.filter(at => takes.any(other => takes[at].is_compared_with(other)))
      if flawless.size == own.size { continue }
      name = "Strip {strip}, frame {frame}"
      if checked.last() is some(at) {
        keep.push("{name}: keep f{at}")
      } else if flawless.last() is some(at) {
        by_eye.push("{name}: f{at} couldn't be checked for dirt")
      } else {
        rescan.push("{name} (f{own[own.size - 1]})")
      }
    }
  }

  Report { text, rescans } = write(List.filled_by(takes.size, at => takes[at].scan(at)), 3, 1)
  expect negatives_under("Already scanned well", text) == keep
  expect negatives_under("Check these by eye", text) == by_eye
  expect negatives_under("Worth rescanning", text) == rescan
  expect rescans.map(each => "{negative(each.entry)} ({each.entry.file})") == rescan

  verdict = if rescan.is_empty() { "Nothing to rescan." } else { "Rescan {rescan.size}." }
  reminder = if by_eye.is_empty() { "" } else { " Check {by_eye.size} by eye." }
  expect text.lines()[0].ends_with(verdict + reminder)
}

test "a scan covers dirt just when it has more than the tolerance to spare on each side that counts" {
  mark = each(speck(200, 200), row_line(200), column_line(200))
  (side, spare, tolerance) = (each(0..4), each(-1..7), each(0, 3))
  var margins = [50; 4]
  margins[side] = spare
  thickness = if mark.is_line() { 1 } else { 3 }
  [left, top, right, bottom] = margins
  picture = area(200 - left, 200 - top, left + thickness + right, top + thickness + bottom)

  // Either the crop ends there, or the border begins.
  glass = area(0, 0, 600, 400)
  lacking = each(cropped("X 1 1", picture, []), Scan { ..cropped("X 1 1", glass, []), picture })
  [a, b] =
    ["A 1 1", "B 1 1"].map(label => cropped(label, glass, [mark])) else panic("there are two")
  text = write([lacking, a, lacking, b, lacking], u16(tolerance), 1).text

  is_along_it = mark.shape == if side % 2 == 0 { :row_line } else { :column_line }
  expect text.contains(
    if is_along_it or spare > tolerance {
      "(A 1 1), not seen in session 1 (X 1 1)\n    may be hidden by the picture in X 1 1\n"
        + "    not seen after session 1 (B 1 1)\n"
    } else {
      "(A 1 1), the first scan that covers it\n    still there in session 1 (B 1 1), so clean"
    }
  )
}

type Edge = Int where 0 <= it <= 8

// One of a few strips, with each edge of its crop a few pixels in.
data Cut { strip: Few, frame: Few, is_in_slot_2: Bool, edges: [Edge; 4], is_dirty: Bool }
type Cuts = List<Cut> where 2 <= it.size <= 12
type Move = Int where 0 <= it <= 999_000

// The film has specks and a scratch of its own, and some of the dirt is near the edges.
fn Cut.scan(self, at: Size, x: Move, y: Move) -> Scan {
  var rng = random.new(3 * @strip + @frame)
  var marks = List.filled_by(4, _ => speck(rng.below(120), rng.below(80)))
  marks.push(row_line(20 + 15 * @strip))
  if @is_dirty {
    marks.extend([speck(7, 40), speck(60 + at % 2, 30), column_line(113)])
  }

  [left, top, right, bottom] = @edges
  var made = cropped(
    "{@strip} {@frame} {@is_in_slot_2}",
    area(x + left, y + top, 120 - left - right, 80 - top - bottom),
    marks.map(mark => Mark { ..mark, area: mark.area.shifted(x, y) }),
  )
  made.entry.file = "f{at}"
  made
}

// Takes a move back off the positions on a line that gives them on the glass.
fn moved_back(line: Str, x: Move, y: Move) -> Text {
  if not line.contains("on the glass") { return line }
  var words = line.split(' ').map(word => copy word)
  for at in 2..words.size {
    if words[at - 1] is not "x" | "y" or words[at + 1] == "pixels" { continue }
    digits = copy words[at].trim_suffix(",")
    number = digits.to_int() else panic("a position is a number")
    words[at] = words[at].replace(digits, "{number - if words[at - 1] == "x" { x } else { y }}")
  }

  words.join(" ")
}

test "moving every corner changes only the positions on the glass" (cuts: Cuts, x: Move, y: Move) {
  here = write(List.filled_by(cuts.size, at => cuts[at].scan(at, 0, 0)), 3, 1).text
  there = write(List.filled_by(cuts.size, at => cuts[at].scan(at, x, y)), 3, 1).text
  expect there.lines().map(line => moved_back(line, x, y)) == here.lines().map(line => copy line)
}

test "recropped scans of one strip never show dirt" (cuts: Cuts) {
  scans = List.filled_by(cuts.size, at => Cut { ..cuts[at], strip: 0 }.scan(at, 0, 0))
  expect not write(scans, 3, 1).text.contains("scanner dirt")
}
