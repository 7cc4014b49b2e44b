// Makes strips of film that have marks of their own, as scans that have been examined.
import random
import ./drawing { area, examined, row_line, speck }
import ./grid { Area }
import ./mark { Mark }
import ./scan { Scan }

// How some film is marked. By default its specks keep clear of the left edge, where the tests put
// their dirt.
pub data Film {
  marks: Size = 40,  // in each frame
  are_lines: Bool = false,
  corners: Area = area(20, 0, 571, 390),  // where a mark's top left corner may be
  frames: Size = 1,                       // on each strip
  width: Size = 600,
  height: Size = 400,
}

pub const speckled = Film {}
pub const spotless = Film { marks: 0 }

// Strips that go through one slot, a frame at a time.
pub fn Film.strips(self, count: Size, seed: Int = 1) -> List<Scan> {
  var rng = random.new(seed)
  List.filled_by(count * @frames, at => {
    scan = examined("{at / @frames} {1 + at % @frames} left", @draw(edit rng))
    Scan { ..scan, width: @width, height: @height }
  })
}

// The specks of one frame.
pub fn scattered(count: Size, seed: Int) -> List<Mark> {
  Film { marks: count }.strips(1, seed)[0].marks
}

fn Film.draw(self, edit rng: random.Rng) -> List<Mark> {
  List.filled_by(@marks, _ => {
    x = if @are_lines { 0 } else { rng.between(@corners.left, @corners.right - 1) }
    mark_at(@are_lines, x, rng.between(@corners.top, @corners.bottom - 1))
  })
}

pub fn mark_at(is_line: Bool, x: Size, y: Size) -> Mark {
  if is_line { row_line(y) } else { speck(x, y) }
}

pub fn with_mark(scan: Scan, mark: Mark) -> Scan { Scan { ..scan, marks: scan.marks + [mark] } }

// Another scan of a negative. The film's own marks have moved with it, and the dirt hasn't.
pub fn shifted(film: Scan, right: Size, down: Size) -> Scan {
  Scan {
    ..film,
    marks: film.marks.map(mark => Mark { ..mark, area: mark.area.shifted(right, down) }),
  }
}

// A scan of 240 rows, with light lines in some. It's of its strip's frame 1.
pub fn lined(strip: Str, rows: [Size], session: Int = 1) -> Scan {
  var scan = Scan { ..examined("{strip} 1 left", rows.map(y => row_line(y))), height: 240 }
  scan.entry.file = "{strip.lower_ascii()}.pgm"
  scan.entry.session = :numbered(session)
  scan
}

// Strips A, B, C and so on, each with a line in one of these rows, or none if it's 0.
pub fn one_line_each(rows: [Size]) -> List<Scan> {
  List.filled_by(rows.size, at => lined("{Char(u8('A' + at))}", [rows[at]].filter(y => y > 0)))
}

// S0 has scratches in these rows, and S1 to S14 have one each, further down.
pub fn fifteen_strips(first: [Size]) -> List<Scan> {
  List.filled_by(15, n => lined("S{n}", if n == 0 { copy first } else { [130 + 7 * n] }))
}

pub fn named(take scan: Scan, file: Str) -> Scan {
  scan.entry.file = file
  scan
}

pub fn in_sessions(take scans: List<Scan>, sessions: [Int]) -> List<Scan> {
  require sessions.size == scans.size

  for at, session in sessions { scans[at].entry.session = :numbered(session) }
  scans
}

// How far dirt may move, at the usual tolerance.
pub type Nudge = Int where 0 <= it <= 3

// Within twice the usual tolerance of x 12, y 12.
pub type Around = Int where 6 <= it <= 18

pub type Age = Int where 0 <= it <= 29

// One of the film's marks, and how many strips came between it and the dirt.
pub data OldMark { x: Around, y: Around, age: Age }
