// Words the findings for the person who does the scanning.
import printf
import unicode
import ./advice
import ./clipping { Limit, Percent }
import ./dirt { Dirt }
import ./mark { Mark }
import ./scan { Scan, View }
import ./scratches { Scratch }

pub fn write(scans: [Scan], tolerance: u16, limit: Limit) -> Text {
  all_dirt = dirt.find(scans, tolerance)
  all_scratches = scratches.find(scans, all_dirt, tolerance)
  chosen = advice.advise(scans, all_dirt, limit)
  to_rescan = in_film_order(chosen.rescan, scans)
  to_keep = in_film_order(chosen.keep, scans)
  rescans = to_rescan.flat_map(at => rescan_lines(at, scans, all_dirt, limit))
  damage = all_scratches.map(scratch => scratch_line(scratch, scans))
  heading(scans, to_rescan.size)
    + section("Worth rescanning", rescans)
    + section("Already scanned well", to_keep.map(at => keep_line(scans[at])))
    + section("Dirt on the scanner", dirt_lines(all_dirt, scans))
    + section("Damage on the negatives, which another scan won't mend", damage)
    + section("Not judged", stray_lines(scans, all_dirt, all_scratches) + lone_view_lines(scans))
}

fn section(title: Str, lines: [Text]) -> Text {
  if lines.is_empty() { return "" }
  "\n{title}\n" + lines.map(line => "  {printf.replace_control_chars(line)}\n").join("")
}

fn heading(scans: [Scan], to_rescan: Size) -> Text {
  negatives = Set.of(scans.map(scan => (scan.entry.strip, scan.entry.frame))).size
  strips = Set.of(scans.map(scan => scan.entry.strip)).size
  verdict = if to_rescan == 0 { "Nothing to rescan" } else { "Rescan {to_rescan}" }
  "Checked {scans.size.with_noun("scan", "scans")}"
    + " of {negatives.with_noun("negative", "negatives")}"
    + " on {strips.with_noun("strip", "strips")}. {verdict}.\n"
}

fn negative(scan: Scan) -> Text { "Strip {scan.entry.strip}, frame {scan.entry.frame}" }

fn in_film_order(places: [Size], scans: [Scan]) -> List<Size> {
  places.sorted_by(at => (name_order(scans[at].entry.strip), name_order(scans[at].entry.frame)))
}

// Puts "9" before "10", and "12A" before "13".
fn name_order(name: Str) -> (Text, Int, Text) {
  start = name.bytes.find_where(byte => byte.is_digit()) else name.size
  digits = name.bytes[start..].find_where(byte => not byte.is_digit()) else name.size - start
  (unicode.lower(name[..start]), digits, name[start..])
}

fn rescan_lines(at: Size, scans: [Scan], all_dirt: [Dirt], limit: Limit) -> List<Text> {
  scan = scans[at]
  var lines: List<Text> = ["{negative(scan)} ({scan.entry.file})"], numbers = List<Text>()
  for index, piece in all_dirt {
    if piece.is_in(at) { numbers.push("#{index + 1}") }
  }

  if not numbers.is_empty() { lines.push("  scanner dirt {numbers.join(", ")}") }
  if clipping.is_over(limit, scan.clipped.shadows, scan.picture) {
    lines.push("  shadows cut off: {share(scan.clipped.shadows, scan.picture.pixels())}")
  }

  if clipping.is_over(limit, scan.clipped.highlights, scan.picture) {
    lines.push("  highlights cut off: {share(scan.clipped.highlights, scan.picture.pixels())}")
  }

  lines
}

fn share(clipped: Size, pixels: Size) -> Text {
  percent = Percent.from_ratio(100 * clipped, pixels, :half_up) else panic("it's at most 100%")
  "{clipped.with_commas()} of {pixels.with_commas()} pixels ({percent}%)"
}

fn keep_line(scan: Scan) -> Text { "{negative(scan)}: keep {scan.entry.file}" }

fn dirt_lines(all_dirt: [Dirt], scans: [Scan]) -> List<Text> {
  var lines = List<Text>()
  for index, piece in all_dirt {
    slot = scans[piece.first.scan].entry.slot
    strips = name_list(piece.sightings().map(seen => scans[seen.scan].entry.strip))
    lines.push("#{index + 1} in slot {slot}: {describe(piece.first.mark)}, on strips {strips}")
    lines.push("  {arrival(piece.first.scan, scans)}")
    missed = missed_between(piece, scans)
    if not missed.is_empty() {
      lines.push("  may be hidden by the picture in {missed.join(", ")}")
    }

    lines.push("  {departure(piece.last().scan, scans)}")
  }

  lines
}

fn name_list(names: [Text]) -> Text {
  Set.of(names).keys().sorted_by(name => name_order(name)).join(", ")
}

fn arrival(at: Size, scans: [Scan]) -> Text {
  first = scans[at]
  earlier = scans[..at].last_where(scan => scan.view() == first.view())
    else return "first appeared in {when(first)}, the slot's first scan"
  "first appeared in {when(first)}, not seen in {when(earlier)}"
}

// The files that were scanned while the dirt was there, but don't show it.
fn missed_between(piece: Dirt, scans: [Scan]) -> List<Text> {
  view = scans[piece.first.scan].view()
  var files = List<Text>()
  for at in piece.first.scan..piece.last().scan {
    if scans[at].view() == view and not piece.is_in(at) { files.push(scans[at].entry.file) }
  }

  files
}

fn departure(at: Size, scans: [Scan]) -> Text {
  last = scans[at]
  if scans[at + 1..].any(scan => scan.view() == last.view()) {
    return "not seen after {when(last)}"
  }

  "still there in {when(last)}, so clean it before you rescan"
}

fn when(scan: Scan) -> Text { "session {scan.entry.session} ({scan.entry.file})" }

fn describe(mark: Mark) -> Text {
  size = if mark.is_line() { "" } else { " of {mark.area.width()} x {mark.area.height()} pixels" }
  "a {mark.shade.name} {mark.shape.noun}{size} at {place(mark)}"
}

fn place(mark: Mark) -> Text {
  x = "x {(mark.area.left + mark.area.right - 1) / 2}"
  y = "y {(mark.area.top + mark.area.bottom - 1) / 2}"
  match mark.shape {
    :speck => "{x}, {y}"
    :row_line => y
    :column_line => x
  }
}

fn scratch_line(scratch: Scratch, scans: [Scan]) -> Text {
  first = scratch.sightings[0]
  frames = name_list(scratch.sightings.map(seen => scans[seen.scan].entry.frame))
  "Strip {scans[first.scan].entry.strip}, frames {frames}:"
    + " a {first.mark.shade.name} scratch near {place(first.mark)}"
}

fn stray_lines(scans: [Scan], all_dirt: [Dirt], all_scratches: [Scratch]) -> List<Text> {
  strays = scans.sum(scan => scan.marks.size)
    - all_dirt.sum(piece => piece.sightings().size)
    - all_scratches.sum(scratch => scratch.sightings.size)
  if strays == 0 { return [] }
  marks = strays.with_noun("mark", "marks")
  ["{marks} can't be traced to the scanner, and may be on the film or part of a picture."]
}

fn lone_view_lines(scans: [Scan]) -> List<Text> {
  var strips = Map<View, Set<Text>>()
  for scan in scans {
    strips.get_or_insert(scan.view(), Set()).add(scan.entry.strip)
  }

  strips.filter_map((view, names) => {
    if names.size > 1 { return none }
    "Slot {view.slot} has scans of {view.width} x {view.height} pixels from just one strip."
      + " Finding dirt there takes two."
  })
}

pub fn scan_table(scans: [Scan]) -> Text {
  var rows: List<List<Text>> = [
    ["File", "Strip", "Frame", "Slot", "Session", "Border", "Pixels", "Black", "White"],
  ]
  for scan in scans {
    entry = scan.entry
    rows.push([
      entry.file,
      entry.strip,
      entry.frame,
      entry.slot,
      "{entry.session}",
      "{scan.margins()}",
      scan.picture.pixels().with_commas(),
      scan.clipped.shadows.with_commas(),
      scan.clipped.highlights.with_commas(),
    ])
  }

  unicode.format_table(rows, [:left, :left, :left, :left, :left, :left, :right, :right, :right])
}
