import csv
import ./drawing { speck }
import ./findings { Spot }
import ./scan { Share }
import ./scan_list { Entry }

const first_line = "strip,frame,slot,file,reasons\n"

// The faults are dirt, shadows and highlights.
fn rescan(names: [Text], faults: [Bool; 3]) -> Rescan {
  [strip, frame, slot, file] = names else panic("a row has four names")
  share = Share { clipped: 36, pixels: 1200 }
  Rescan {
    entry: Entry { file, strip, frame, slot, session: :numbered(1) },
    spots: if faults[0] { [1, 2].map(number => Spot { number, mark: speck(5, 5) }) } else { [] },
    shadows: if faults[1] { share } else { none },
    highlights: if faults[2] { share } else { none },
  }
}

expect write([]) == first_line

test "the reasons are those that apply, in a fixed order" {
  (faults, words) = each(
    ([true, false, false], "dirt"),
    ([false, true, false], "shadows"),
    ([false, false, true], "highlights"),
    ([true, true, false], "dirt shadows"),
    ([true, false, true], "dirt highlights"),
    ([false, true, true], "shadows highlights"),
    ([true, true, true], "dirt shadows highlights"),
  )
  expect write([rescan(["A", "2", "3", "a"], faults)]) == "{first_line}A,2,3,a,{words}\n"
}

test "a cell is quoted only for a comma, a quote or a line break" {
  (name, written) = each(
    ("Box 1, B", `"Box 1, B"`),
    (`6" "x"`, `"6"" ""x"""`),
    ("a\nb", "\"a\nb\""),
    ("a\rb", "\"a\rb\""),
    ("Zoë's; a\tb", "Zoë's; a\tb"),
    ("\u{feff}A", "\u{feff}A"),
    ("-01", "-01"),
    ("=A1", "=A1"),
  )
  expect write([rescan([name, name, name, name], [true, false, false])])
    == "{first_line}{written},{written},{written},{written},dirt\n"
}

table Piece       | spelling: Str {
  letter          | "é"
  space           | " "
  comma           | ","
  quote           | "\""
  line_feed       | "\n"
  carriage_return | "\r"
}

test "no name can add a row, lose one or spill into another cell" (rows: List<[List<Piece>; 4]>) {
  names = rows.map(cells => cells.map(pieces => pieces.map(each => each.spelling).join("")))
  saved = write(names.map(cells => rescan(cells, [false, true, false])))
  expect csv.rows(saved, ',')[1..] == names.map(cells => cells + ["shadows"])
}
