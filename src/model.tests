// A plain model of the report, which shares no code with the program.

// So few values that generated strips, frames and slots often coincide.
pub type Few = Int where 0 <= it <= 2

pub type Wide = Int where 14 <= it <= 17

// How far left of x 100 a placed scan begins on the glass. Its picture is 100 pixels wide. The last
// leaves the speck just 1 pixel to spare, and has under nine tenths in common with the first.
pub table Crop | shift: Size {
  usual        | 0
  near         | 6
  far          | 11
}

pub data Placing { crop: Crop, is_fine: Bool }

// A row of the list, and what's planted in its scan. A patch is 12 pixels high, so with a
// limit of 3% it's too much if it's over 15 wide.
pub data Planted {
  strip: Few,
  frame: Few,
  is_in_slot_2: Bool,
  session: Few,
  has_dirt: [Bool; 2],
  shadow: Wide?,
  glare: Wide?,
  placing: Placing?,
}

pub data Row { file: Text, at: Size, planted: Planted }

pub fn Planted.slot(self) -> Int { 1 + Int(@is_in_slot_2) }

pub fn Planted.shift(self) -> Size { @placing?.crop.shift else 0 }

pub fn Planted.dpi(self) -> Int? {
  @placing.map(each => if each.is_fine { 4800 } else { 2400 })
}

fn Planted.is_compared_with(self, other: Planted) -> Bool {
  @slot() == other.slot() and @dpi() == other.dpi()
}

fn Planted.covers(self, kind: Size) -> Bool { @has_dirt[kind] or kind == 1 or @shift() < 11 }

fn Planted.dirt_name(self, kind: Size) -> Text {
  name = ["a light speck of 3 x 3 pixels", "a dark vertical line"][kind]
  dpi = @dpi() else return "{name} at {["x 96, y 21", "x 80"][kind]}"
  "{name} at {["x 196, y 221", "x 180"][kind]} on the glass at {dpi} dpi"
}

fn Planted.own_place(self, kind: Size) -> Text {
  if @placing is none { return "" }
  if kind == 0 { " (x {96 + @shift()}, y 21)" } else { " (x {80 + @shift()})" }
}

fn Planted.negative(self) -> Text { "Strip {@strip}, frame {@frame}" }

fn Row.when(self) -> Text { "session {@planted.session + 9} ({@file})" }

fn listed(numbers: [Int]) -> Text { Set.of(numbers).keys().sorted().map(n => "{n}").join(", ") }

// The kind of each piece of dirt that two strips show, and the rows that show it.
fn planted_dirt(rows: [Row]) -> List<(Size, List<Row>)> {
  var pieces = List<(Size, List<Row>)>()
  for row in rows {
    for kind in 0..2 {
      shown = rows.filter(
        each => each.planted.is_compared_with(row.planted) and each.planted.has_dirt[kind]
      )
      if shown.first() == row and shown.any(each => each.planted.strip != row.planted.strip) {
        pieces.push((kind, shown))
      }
    }
  }

  pieces
}

fn expected_faults(row: Row, rows: [Row]) -> Text {
  var text = "", numbers = List<Text>()
  for at, (kind, shown) in planted_dirt(rows) {
    if shown.has(row) { numbers.push("#{at + 1}{row.planted.own_place(kind)}") }
  }

  if not numbers.is_empty() { text += "    scanner dirt {numbers.join(", ")}\n" }
  for (tones, width) in [("shadows", row.planted.shadow), ("highlights", row.planted.glare)] {
    if width == 16 { text += "    {tones} cut off: 192 of 6,000 pixels (3.20%)\n" }
    if width == 17 { text += "    {tones} cut off: 204 of 6,000 pixels (3.40%)\n" }
  }

  text
}

fn expected_history(number: Size, kind: Size, shown: [Row], rows: [Row]) -> Text {
  (first, last) = (shown[0], shown[shown.size - 1])
  covering =
    rows.filter(row => row.planted.is_compared_with(first.planted) and row.planted.covers(kind))
  opening = if first.planted.placing is none {
    "the slot's first scan of that size"
  } else {
    "the first scan that covers it"
  }

  before = covering.last_where(row => row.at < first.at).map(row => "not seen in {row.when()}")
  hidden = covering.filter(row => first.at < row.at < last.at and not shown.has(row))
  var text = "  #{number} in slot {first.planted.slot()}: {first.planted.dirt_name(kind)}"
    + ", on strips {listed(shown.map(row => row.planted.strip))}\n"
    + "    first appeared in {first.when()}, {before else opening}\n"
  if not hidden.is_empty() {
    text += "    may be hidden by the picture in {hidden.map(row => row.file).join(", ")}\n"
  }

  if covering.last() != last { return text + "    not seen after {last.when()}\n" }
  text + "    still there in {last.when()}, so clean it before you rescan\n"
}

// The scanner's line does so if all of a negative's scans show it in one column of their own, and
// it wasn't blamed on the scanner in that session of that strip. It's always at one spot of the
// glass.
fn passes_for_a_scratch(row: Row, rows: [Row]) -> Bool {
  own = row.planted
  blamed = planted_dirt(rows).filter(piece => piece.0 == 1).flat_map(piece => piece.1)
  takes = rows.map(each => each.planted).filter(each => each.negative() == own.negative())
  takes.all(each => each.has_dirt[1] and each.shift() == own.shift())
    and not blamed.map(each => each.planted).any(each => {
      goes_by_glass = own.placing is not none and each.dpi() == own.dpi()
      each.strip == own.strip
        and each.session == own.session
        and (goes_by_glass or each.shift() == own.shift())
    })
}

// All the scans have one size, so it takes just another strip that's compared, and not too far off.
fn is_checked(row: Row, rows: [Row]) -> Bool {
  rows.any(each => {
    each.planted.is_compared_with(row.planted)
      and each.planted.strip != row.planted.strip
      and (each.planted.shift() - row.planted.shift()).abs() <= 10
  })
}

// Works out the report from what was planted. The rows are in the order of scanning.
pub fn expected_report(rows: [Row], scratched: [Bool; 3]) -> Text {
  var rescan = "", by_eye = "", keep = "", history = "", damage = "", unjudged = ""
  var negatives = 0, strips = 0, to_rescan = 0, to_check = 0
  var strays = rows.sum(row => row.planted.has_dirt.count(has => has))
  for strip in 0..3 {
    on_strip = rows.filter(row => row.planted.strip == strip)
    strips += Int(not on_strip.is_empty())
    for frame in 0..3 {
      takes = on_strip.filter(row => row.planted.frame == frame)
      latest = takes.last() else continue
      negatives += 1
      good = takes.filter(row => expected_faults(row, rows).is_empty())
      if good.is_empty() {
        to_rescan += 1
        rescan += "  {latest.planted.negative()} ({latest.file})\n" + expected_faults(latest, rows)
      } else if good.size < takes.size {
        if good.last_where(row => is_checked(row, rows)) is some(kept) {
          keep += "  {latest.planted.negative()}: keep {kept.file}\n"
        } else {
          to_check += 1
          by_eye += "  {latest.planted.negative()}: {good[good.size - 1].file}"
            + " couldn't be checked for dirt\n"
        }
      }
    }
  }

  for at, (kind, shown) in planted_dirt(rows) {
    history += expected_history(at + 1, kind, shown, rows)
    strays -= shown.size
  }

  // A scratch is listed when its last line is found.
  strays += rows.count(row => scratched[row.planted.strip])
  for row in rows {
    strip = row.planted.strip
    on_strip = rows.filter(each => each.planted.strip == strip)
    shift = row.planted.shift()
    in_line = on_strip.filter(each => each.planted.shift() == shift)
    for (name, shown) in [
      ("a light scratch near y {40 + 8 * strip}", on_strip.filter(_ => scratched[strip])),
      (
        "a dark scratch near x {80 + shift}",
        in_line.filter(each => passes_for_a_scratch(each, rows)),
      ),
    ] {
      frames = shown.map(each => each.planted.frame)
      if shown.last() == row and frames.any(frame => frame != frames[0]) {
        damage += "  Strip {strip}, frames {listed(frames)}: {name}\n"
        strays -= shown.size
      }
    }
  }

  if strays > 0 {
    unjudged += "  {strays.with_noun("mark", "marks")} can't be traced to the scanner,"
      + " and may be on the film or part of a picture.\n"
  }

  unplaced = rows.map(row => row.planted).filter(each => each.placing is none)
  for slot in Set.of(unplaced.map(each => each.slot())) {
    if Set.of(unplaced.filter(each => each.slot() == slot).map(each => each.strip)).size == 1 {
      unjudged += "  Slot {slot} has scans of 120 x 80 pixels from just one strip."
        + " Finding dirt there takes two.\n"
    }
  }

  unchecked = rows.filter(row => row.planted.placing is not none and not is_checked(row, rows))
  if not unchecked.is_empty() {
    unjudged += "  No other strip's scan overlaps these enough to check them for dirt:"
      + " {unchecked.map(row => row.file).join(", ")}\n"
  }

  var text = "Checked {rows.size.with_noun("scan", "scans")}"
    + " of {negatives.with_noun("negative", "negatives")} on {strips.with_noun("strip", "strips")}."
    + if to_rescan == 0 { " Nothing to rescan." } else { " Rescan {to_rescan}." }
  text += if to_check == 0 { "\n" } else { " Check {to_check} by eye.\n" }
  for (title, lines) in [
    ("Worth rescanning", rescan),
    ("Check these by eye", by_eye),
    ("Already scanned well", keep),
    ("Dirt on the scanner", history),
    ("Damage on the negatives, which another scan won't mend", damage),
    ("Not judged", unjudged),
  ] {
    if not lines.is_empty() { text += "\n{title}\n{lines}" }
  }

  text
}

// Works out the saved list from what was planted. No name here needs quotes.
pub fn expected_list(rows: [Row]) -> Text {
  var text = "strip,frame,slot,file,reasons\n"
  for strip in 0..3 {
    for frame in 0..3 {
      takes = rows.filter(row => row.planted.strip == strip and row.planted.frame == frame)
      latest = takes.last() else continue
      if takes.any(row => expected_faults(row, rows).is_empty()) { continue }
      faults = expected_faults(latest, rows)
      reasons = ["dirt", "shadows", "highlights"].filter(word => faults.contains(word))
      text += "{strip},{frame},{latest.planted.slot()},{latest.file},{reasons.join(" ")}\n"
    }
  }

  text
}
