const header = "file,strip,frame,slot,session\n"

fn files_in(rows: Str) -> Text { parse(header + rows).map(entry => entry.file).join(" ") }

test "columns are found by name, as a spreadsheet may write them" {
  text = each(
    "\u{feff}Session, Slot,Frame,Strip,File,Note\r\n3, 2 ,12A,Aunt May,a.pgm,torn\r\n,,,,,\r\n",
    "file;strip;frame;slot;session\na.pgm;Aunt May;12A;2;3",
  )
  expect parse(text)
    == [Entry { file: "a.pgm", strip: "Aunt May", frame: "12A", slot: "2", session: :numbered(3) }]
}

test "scans are ordered by session, and then as they're listed" {
  expect files_in("d,A,1,1,10\nc,A,2,1,9\na,A,3,1,2\nb,A,4,1,9") == "a c b d"
  expect files_in("c,A,1,1,9999-01-01\nb,A,2,1,2027-01-02\na,A,3,1,2026-12-31") == "a b c"
}

test "two spellings of a name are one name" {
  entries = parse(header + "a,Été,7,left,1\nb, éTÉ ,07,LEFT,1")
  expect entries[1] == Entry { ..entries[0], file: "b" }
}

type Zeros = Int where 0 <= it <= 2
data Spelling { is_upper: Bool, zeros: [Zeros; 2] }

fn Spelling.write(self, form: Str, roll: Int, strip: Int) -> Text {
  name = form
    .replace("#", "0".repeat(@zeros[0]) + "{roll}")
    .replace("%", "0".repeat(@zeros[1]) + "{strip}")
  if @is_upper { name.upper_ascii() } else { name }
}

test "names are one just when their words and numbers are" (a: Spelling, b: Spelling) {
  form = each("#-%", "roll #/%a")
  (roll, strip) = (each(0, 1, 10, 100), each(0, 11, 101))
  (first, second) = (a.write(form, 10, 101), b.write(form, roll, strip))
  [one, other] = parse(header + "a,{first},{first},{first},1\nb,{second},{second},{second},1")
    else panic("there are two rows")
  name = if roll == 10 and strip == 101 { first } else { second }
  expect one.strip == first and other.strip == name and other.frame == name and other.slot == name
}

test "a list with a mistake is refused" {
  expect parse(each("", header)) fails :no_scans
  expect parse("file,strip,slot,session\na,A,1,1") fails :missing_column("frame")
  expect files_in("a,A,1,1") fails :not_csv(_)
  expect files_in("a, ,1,1,1") fails :blank_cell(2, "strip")
  expect files_in("a,A,1,1," + each("monday", "-1", "2027-02-30")) fails :bad_session(2)
  expect files_in("a,A,1,1,1\nb,A,2,1,2027-01-09") fails :mixed_sessions(3)
  expect files_in("a,A,1,1,1\na,B,1,1,2") fails :repeated_file(3, "a")
}

const border_header = "file,strip,frame,slot,session,border\n"

fn border_in(cell: Str) -> Text {
  entries = parse(border_header + "a,A,1,1,1,9\nb,B,1,1,1,{cell}\n")
  entries[1].border.map(margins => "{margins}") else "blank"
}

test "a border is one number or four, or is left blank" {
  expect border_in(each("2", " 2\t", "02", `"2"`)) == "2,2,2,2"
  expect border_in(each(`"1,2,3,4"`, `" 1,2,3,4 "`, ` "1,2,3,4" `)) == "1,2,3,4"
  expect border_in("0") == "0,0,0,0"
  expect border_in(each("", "  ", `""`, ` "" `)) == "blank"
}

test "any other border is refused" {
  cell = each(
    "wide",
    "-1",
    "+1",
    "1.5",
    "1 2",
    "2,2",
    "1,2,3",
    "1,2,3,",
    "1,2,3,4,5",
    "1, 2, 3, 4",
    ",",
    "99999999999999999999",
  )
  expect border_in("\"{cell}\"") fails :bad_border(3)
}

test "a border that spoils its row is refused by its line, too" {
  cell = each("1,2,3,4", "2,2", `"1,2,3,4`, `2"`, `"2"2`)
  message = border_in(cell) catch e { e.message() }
  expect message.starts_with("line 3: ") and message.contains("border")
}

test "a blank cell beside a quoted border is still a cell" {
  text = "file;strip;frame;slot;session;note;border;other\na;A;1;1;1;; \"1,2,3,4\" ;\n"
  entries = parse(text.replace(";", each(",", ";", "\t", "|")))
  expect entries[0].border == Margins { left: 1, top: 2, right: 3, bottom: 4 }
}

test "a border needs no quotes between other separators" {
  text = " Border;file;strip;frame;slot;session\n1,2,3,4;a;A;1;1;1\n1,2,3,4;b;B;1;1;1\n"
  entries = parse(text.replace(";", each(";", "\t", "|")))
  expect entries.map(entry => entry.border == Margins { left: 1, top: 2, right: 3, bottom: 4 })
    == [true, true]
}

const glass_header = "file,strip,frame,slot,session,glass_x,glass_y,dpi\n"

fn placement_in(cells: Str) -> Placement? {
  parse(glass_header + "a,A,1,1,1,1,2,3\nb,B,1,1,1,{cells}\n")[1].placement
}

test "a corner and a dpi place a scan" (x: Offset, y: Offset, dpi: Dpi) {
  expect placement_in(each("{x},{y},{dpi}", " {x} , \"{y}\",0{dpi}")) == Placement { x, y, dpi }
}

test "a scan can be placed at either end of each range" {
  (x, y, dpi) = (each(0, 1_000_000), each(0, 1_000_000), each(1, 100_000))
  expect placement_in("{x},{y},{dpi}") == Placement { x, y, dpi }
}

test "a scan with no corner isn't placed, whatever its dpi" {
  dpi = each("", "2400", "0", "high")
  expect placement_in(each(",,", " , ,") + dpi) is none
  expect parse("file,strip,frame,slot,session,dpi\na,A,1,1,1,{dpi}")[0].placement is none
}

test "a placed scan is refused for the first of its three cells that's bad" {
  bad = each("", "left", "-1", "+1", "1.0", "1 0", "1000001", "99999999999999999999")
  expect placement_in("{bad},5,{each("300", "0")}") fails :bad_corner(3, "glass_x")
  expect placement_in("{bad},low,300") fails :bad_corner(3, "glass_x")
  expect placement_in("5,{bad},{each("300", "0")}") fails :bad_corner(3, "glass_y")
  expect placement_in("0,0,{each(bad, "0", "100001")}") fails :bad_dpi(3)
}

test "a placed scan needs all three columns" {
  (start, row) = ("file,strip,frame,slot,session", "a,A,1,1,1,5,5")
  expect parse("{start},glass_y,dpi\n{row}") fails :bad_corner(2, "glass_x")
  expect parse("{start},dpi,glass_x\n{row}") fails :bad_corner(2, "glass_y")
  expect parse("{start},Glass_Y,Glass_X\n{row}") fails :bad_dpi(2)
}

type Day = Int where 0 <= it <= 3
data Listed { day: Day, is_after_a_gap: Bool }

test "every row is kept, by session and then as it's listed" (first: Listed, rest: List<Listed>) {
  sessions = each(["2", "9", "10", "100"], ["0999-12-31", "2026-12-31", "2027-01-30", "2027-02-01"])
  rows = [first] + rest
  var text: Text = header, expected = List<Text>()
  for at, row in rows {
    if row.is_after_a_gap { text += "\n , ,,,\n" }
    text += "f{at},s{at % 2},n{at % 3},p{at % 5},{sessions[row.day]}\n"
  }

  for day, session in sessions {
    for at, row in rows {
      if row.day == day {
        expected.push("f{at} s{at % 2} n{at % 3} p{at % 5} {session}")
      }
    }
  }

  expect parse(text).map(e => "{e.file} {e.strip} {e.frame} {e.slot} {e.session}") == expected
}
