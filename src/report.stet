// Words the findings for the person who does the scanning.
import printf
import unicode
import ./clipping { Limit, Percent }
import ./dirt { Dirt }
import ./findings { History, Rescan, Spot }
import ./mark { Mark }
import ./scan { Scan, Share }
import ./scan_list { Entry }
import ./scratches { Scratch }

// `rescans` has the negatives that the text gives under "Worth rescanning", in that order.
pub data Report { text: Text, rescans: List<Rescan> }

// The lines of each part of the report.
data Parts {
  rescans: List<Rescan>,  // what the lines in `rescan` are about
  heading: Text,
  rescan: List<Text>,
  by_eye: List<Text>,
  keep: List<Text>,
  dirt: List<Text>,
  damage: List<Text>,
  not_judged: List<Text>,
}

pub fn write(scans: [Scan], tolerance: u16, limit: Limit) -> Report {
  proved require scan.are_in_session_order(scans)
  claim compose(scans: scans, tolerance: tolerance, limit: limit) called
  claim result.rescans == compose(scans, tolerance, limit).rescans

  parts = compose(scans, tolerance, limit)
  text = parts.heading
    + section("Worth rescanning", parts.rescan)
    + section("Check these by eye", parts.by_eye)
    + section("Already scanned well", parts.keep)
    + section("Dirt on the scanner", parts.dirt)
    + section("Damage on the negatives, which another scan won't mend", parts.damage)
    + section("Not judged", parts.not_judged)
  Report { text, rescans: parts.rescans }
}

fn compose(scans: [Scan], tolerance: u16, limit: Limit) -> Parts {
  proved require scan.are_in_session_order(scans)
  spec facts = findings.gather(scans, dirt.find(scans, tolerance), tolerance, limit)
  claim is_permutation(result.rescans, facts.rescans)
  claim result.rescans == in_film_order(facts.rescans)
  claim result.rescans.all_distinct(rescan => (rescan.entry.strip, rescan.entry.frame))
  claim result.rescan == rescan_list(result.rescans)
  claim every line in result.keep {
    any entry in facts.keep { line == keep_line(entry) }
  }

  claim every line in result.by_eye {
    any entry in facts.by_eye { line == by_eye_line(entry) }
  }

  claim every entry in facts.keep { result.keep.has(keep_line(entry)) }
  claim every entry in facts.by_eye { result.by_eye.has(by_eye_line(entry)) }
  claim result.keep.size == facts.keep.size and result.by_eye.size == facts.by_eye.size

  claim result.dirt == dirt_lines(facts.histories)

  all_dirt = dirt.find(scans, tolerance)
  all_scratches = scratches.find(scans, all_dirt, tolerance)
  found = findings.gather(scans, all_dirt, tolerance, limit)
  rescans = in_film_order(found.rescans)
  Parts {
    rescans,
    heading: heading(scans, found.rescans.size, found.by_eye.size),
    rescan: rescan_list(rescans),
    by_eye: found.by_eye.sorted_by(entry => film_order(entry)).map(entry => by_eye_line(entry)),
    keep: found.keep.sorted_by(entry => film_order(entry)).map(entry => keep_line(entry)),
    dirt: dirt_lines(found.histories),
    damage: all_scratches.map(scratch => scratch_line(scratch, scans)),
    not_judged: stray_lines(scans, all_dirt, all_scratches) + unchecked_lines(scans),
  }
}

fn section(title: Str, lines: [Text]) -> Text {
  if lines.is_empty() { return "" }
  "\n{title}\n" + lines.map(line => "  {printf.replace_control_chars(line)}\n").join("")
}

fn heading(scans: [Scan], to_rescan: Size, to_check: Size) -> Text {
  negatives = Set.of(scans.map(scan => (scan.entry.strip, scan.entry.frame))).size
  strips = Set.of(scans.map(scan => scan.entry.strip)).size
  verdict = if to_rescan == 0 { "Nothing to rescan" } else { "Rescan {to_rescan}" }
  reminder = if to_check == 0 { "" } else { " Check {to_check} by eye." }
  "Checked {scans.size.with_noun("scan", "scans")}"
    + " of {negatives.with_noun("negative", "negatives")}"
    + " on {strips.with_noun("strip", "strips")}. {verdict}.{reminder}\n"
}

fn negative(entry: Entry) -> Text { "Strip {entry.strip}, frame {entry.frame}" }

fn film_order(entry: Entry) -> ((Text, Int, Text), (Text, Int, Text)) {
  (name_order(entry.strip), name_order(entry.frame))
}

// Puts "9" before "10", and "12A" before "13".
fn name_order(name: Str) -> (Text, Int, Text) {
  key = scan_list.name_key(name)
  start = key.bytes.find_where(byte => byte.is_digit()) else key.size
  digits = key.bytes[start..].find_where(byte => not byte.is_digit()) else key.size - start
  (key[..start], digits, key[start..])
}

fn in_film_order(rescans: [Rescan]) -> List<Rescan> {
  rescans.sorted_by(rescan => film_order(rescan.entry))
}

fn rescan_list(rescans: [Rescan]) -> List<Text> {
  claim result == rescans.flat_map(rescan => rescan_lines(rescan))

  var lines = List<Text>()
  for rescan in rescans { lines.append(rescan_lines(rescan)) }

  lines
}

fn rescan_lines(rescan: Rescan) -> List<Text> {
  claim result.size
    == 1
      + Int(not rescan.spots.is_empty())
      + Int(rescan.shadows is not none)
      + Int(rescan.highlights is not none)
  claim result[0] == "Strip {rescan.entry.strip}, frame {rescan.entry.frame} ({rescan.entry.file})"
  claim if not rescan.spots.is_empty() {
    result[1]
      == "  scanner dirt " + rescan.spots.map(spot => spot_name(spot, rescan.entry)).join(", ")
  }

  claim if rescan.shadows is some(share) { result.has("  shadows cut off: {amount(share)}") }
  claim if rescan.highlights is some(share) { result.has("  highlights cut off: {amount(share)}") }

  var lines: List<Text> = ["{negative(rescan.entry)} ({rescan.entry.file})"]
  names = rescan.spots.map(spot => spot_name(spot, rescan.entry))
  if not names.is_empty() { lines.push("  scanner dirt {names.join(", ")}") }
  if rescan.shadows is some(share) { lines.push("  shadows cut off: {amount(share)}") }
  if rescan.highlights is some(share) { lines.push("  highlights cut off: {amount(share)}") }
  lines
}

// A position on the glass is no help in finding the mark in a placed scan.
fn spot_name(spot: Spot, entry: Entry) -> Text {
  claim if entry.placement is none { result == "#{spot.number}" }
  claim if entry.placement is not none { result == "#{spot.number} ({place(spot.mark)})" }

  if entry.placement is none { "#{spot.number}" } else { "#{spot.number} ({place(spot.mark)})" }
}

fn amount(share: Share) -> Text {
  claim result.starts_with("{share.clipped.with_commas()} of {share.pixels.with_commas()} pixels")

  Share { clipped, pixels } = share
  percent = Percent.from_ratio(100 * clipped, pixels, :half_up) else panic("it's at most 100%")
  "{clipped.with_commas()} of {pixels.with_commas()} pixels ({percent}%)"
}

fn by_eye_line(entry: Entry) -> Text {
  claim result
    == "Strip {entry.strip}, frame {entry.frame}: {entry.file} couldn't be checked for dirt"

  "{negative(entry)}: {entry.file} couldn't be checked for dirt"
}

fn keep_line(entry: Entry) -> Text {
  claim result == "Strip {entry.strip}, frame {entry.frame}: keep {entry.file}"

  "{negative(entry)}: keep {entry.file}"
}

fn dirt_lines(histories: [History]) -> List<Text> {
  claim every index, history in histories {
    every line in history_lines(index + 1, history) { result.has(line) }
  }

  var lines = List<Text>()
  for index, history in histories { lines.append(history_lines(index + 1, history)) }
  lines
}

fn history_lines(number: Size, history: History) -> List<Text> {
  claim result.size >= 2 and result[0].starts_with("#{number} in slot {history.first.slot}:")
  claim result[1].starts_with(
    "  first appeared in session {history.first.session} ({history.first.file})"
  )

  (slot, strips) = (history.first.slot, name_list(history.strips))
  var lines: List<Text> = [
    "#{number} in slot {slot}: {describe(history)}, on strips {strips}",
    "  {arrival(history)}",
  ]
  hidden = history.hidden_in
  if not hidden.is_empty() {
    lines.push("  may be hidden by the picture in {hidden.join(", ")}")
  }

  lines.push("  {departure(history)}")
  lines
}

fn name_list(names: [Text]) -> Text {
  Set.of(names).keys().sorted_by(name => name_order(name)).join(", ")
}

fn arrival(history: History) -> Text {
  ending = if history.before is some(earlier) {
    "not seen in {when(earlier)}"
  } else if history.first.placement is none {
    "the slot's first scan of that size"
  } else {
    "the first scan that covers it"
  }

  "first appeared in {when(history.first)}, {ending}"
}

fn departure(history: History) -> Text {
  if not history.is_still_there { return "not seen after {when(history.last)}" }
  "still there in {when(history.last)}, so clean it before you rescan"
}

fn when(entry: Entry) -> Text { "session {entry.session} ({entry.file})" }

fn describe(history: History) -> Text {
  mark = history.mark
  size = if mark.is_line() { "" } else { " of {mark.area.width()} x {mark.area.height()} pixels" }
  "a {mark.shade.name} {mark.shape.noun}{size} at {place_on_scanner(mark, history.first)}"
}

fn place_on_scanner(mark: Mark, entry: Entry) -> Text {
  corner = entry.placement else return place(mark)
  on_glass = Mark { ..mark, area: mark.area.shifted(corner.x, corner.y) }
  "{place(on_glass)} on the glass at {corner.dpi} dpi"
}

fn place(mark: Mark) -> Text {
  x = "x {(mark.area.left + mark.area.right - 1) / 2}"
  y = "y {(mark.area.top + mark.area.bottom - 1) / 2}"
  match mark.shape {
    :speck => "{x}, {y}"
    :row_line => y
    :column_line => x
  }
}

fn scratch_line(scratch: Scratch, scans: [Scan]) -> Text {
  first = scratch.sightings[0]
  frames = name_list(scratch.sightings.map(seen => scans[seen.scan].entry.frame))
  "Strip {scans[first.scan].entry.strip}, frames {frames}:"
    + " a {first.mark.shade.name} scratch near {place(first.mark)}"
}

fn stray_lines(scans: [Scan], all_dirt: [Dirt], all_scratches: [Scratch]) -> List<Text> {
  strays = scans.sum(scan => scan.marks.size)
    - all_dirt.sum(piece => piece.sightings().size)
    - all_scratches.sum(scratch => scratch.sightings.size)
  if strays == 0 { return [] }
  marks = strays.with_noun("mark", "marks")
  ["{marks} can't be traced to the scanner, and may be on the film or part of a picture."]
}

fn unchecked_lines(scans: [Scan]) -> List<Text> {
  var lone_views = Set<Text>(), placed_files = List<Text>()
  for at, is_checked in scan.checked(scans) {
    if is_checked { continue }
    view = scans[at].view()
    match view.crop {
      :placed(_) => placed_files.push(scans[at].entry.file)
      :unplaced(width, height) => lone_views.add(
        "Slot {view.slot} has scans of {width} x {height} pixels from just one strip."
          + " Finding dirt there takes two."
      )
    }
  }

  if placed_files.is_empty() { return lone_views.keys() }
  files = placed_files.join(", ")
  lone_views.keys()
    + ["No other strip's scan overlaps these enough to check them for dirt: {files}"]
}

pub fn scan_table(scans: [Scan]) -> Text {
  var rows: List<List<Text>> = [
    ["File", "Strip", "Frame", "Slot", "Session", "Border", "Pixels", "Black", "White"],
  ]
  for scan in scans {
    entry = scan.entry
    rows.push([
      entry.file,
      entry.strip,
      entry.frame,
      entry.slot,
      "{entry.session}",
      "{scan.margins()}",
      scan.picture.pixels().with_commas(),
      scan.clipped.shadows.with_commas(),
      scan.clipped.highlights.with_commas(),
    ])
  }

  unicode.format_table(rows, [:left, :left, :left, :left, :left, :left, :right, :right, :right])
}
