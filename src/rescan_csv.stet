// Writes the negatives that are worth rescanning as CSV, for a spreadsheet.
import ./findings { Rescan }

pub fn write(rescans: [Rescan]) -> Text {
  // After the first line, each negative has one row, in the order given.
  claim result == "strip,frame,slot,file,reasons\n" + rescans.map(rescan => row(rescan)).join("")

  "strip,frame,slot,file,reasons\n" + rescans.map(rescan => row(rescan)).join("")
}

fn row(rescan: Rescan) -> Text {
  spec entry = rescan.entry
  claim result
    == "{cell(entry.strip)},{cell(entry.frame)},{cell(entry.slot)},{cell(entry.file)},"
      + "{reasons(rescan).join(" ")}\n"

  names = [rescan.entry.strip, rescan.entry.frame, rescan.entry.slot, rescan.entry.file]
  "{names.map(name => cell(name)).join(",")},{reasons(rescan).join(" ")}\n"
}

fn reasons(rescan: Rescan) -> List<Text> {
  claim result.has("dirt") == not rescan.spots.is_empty()
  claim result.has("shadows") == (rescan.shadows is not none)
  claim result.has("highlights") == (rescan.highlights is not none)
  claim result.size
    == Int(result.has("dirt")) + Int(result.has("shadows")) + Int(result.has("highlights"))

  var words = List<Text>()
  if not rescan.spots.is_empty() { words.push("dirt") }
  if rescan.shadows is not none { words.push("shadows") }
  if rescan.highlights is not none { words.push("highlights") }
  words
}

// The csv library would also quote a name that starts with a byte-order mark.
fn cell(name: Str) -> Text {
  // Nothing that would end a cell or a row is left outside quotes, and a plain name is untouched.
  claim if every byte in name.bytes { not ",\"\r\n".bytes.has(byte) } {
    result == name
  } else {
    result.starts_with("\"") and result.ends_with("\"")
  }

  if not name.bytes.any(byte => byte is ',' | '"' | '\r' | '\n') { return name }
  "\"{name.replace("\"", "\"\"")}\""
}
