// Words the findings for the person who does the scanning.
import unicode
import ./scan { Scan }

pub fn scan_table(scans: [Scan]) -> Text {
  var rows: List<List<Text>> = [
    ["File", "Strip", "Frame", "Slot", "Session", "Border", "Pixels", "Black", "White"],
  ]
  for scan in scans {
    entry = scan.entry
    rows.push([
      entry.file,
      entry.strip,
      entry.frame,
      entry.slot,
      "{entry.session}",
      "{scan.margins()}",
      scan.picture.pixels().with_commas(),
      scan.clipped.shadows.with_commas(),
      scan.clipped.highlights.with_commas(),
    ])
  }

  unicode.format_table(rows, [:left, :left, :left, :left, :left, :left, :right, :right, :right])
}
