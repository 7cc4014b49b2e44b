// Reads scans.csv, which says what each scan is of, and where and when it was made.
import csv
import time
import unicode
import ./border { Margins }

pub type Session = numbered(Int) | dated(time.Date)

pub Session is Shown {
  fn text(self) -> Text {
    match self {
      :numbered(number) => "{number}"
      :dated(date) => "{date}"
    }
  }
}

pub type Offset = Int where 0 <= it <= 1_000_000
pub type Dpi = Int where 1 <= it <= 100_000

// Where a scan's top left corner lay on the glass, in its own pixels. It's taken on trust.
pub data Placement { x: Offset, y: Offset, dpi: Dpi }

// A name is spelled the same way in every entry of a list, so names can be compared with `==`.
pub data Entry {
  file: Text,
  strip: Text,
  frame: Text,
  slot: Text,
  session: Session,
  border: Margins? = none,
  placement: Placement? = none,
}

pub type BadList =
  | not_csv(csv.ParseError)
  | missing_column(Text)
  | blank_cell(line: Int, column: Text)
  | bad_session(line: Int)
  | mixed_sessions(line: Int)
  | bad_border(line: Int)
  | bad_row_with_border(csv.ParseError)
  | bad_corner(line: Int, column: Text)
  | bad_dpi(line: Int)
  | repeated_file(line: Int, file: Text)
  | no_scans

pub fn BadList.message(self) -> Text {
  match self {
    :not_csv(error) => "{error}"
    :missing_column(name) => "the first line has no column called {name}"
    :blank_cell(line, column) => "line {line}: the {column} is blank"
    :bad_session(line) => "line {line}: a session is a number, or a date such as 2027-01-09"
    :mixed_sessions(line) => "line {line}: the sessions have to be all numbers or all dates"
    :bad_border(line) => "line {line}: a border is a number of pixels, or LEFT,TOP,RIGHT,BOTTOM"
    :bad_row_with_border(error) => "line {error.line}: {error.kind.message()}"
      + " (each row needs a border cell, in quotes if its commas would split it)"
    :bad_corner(line, column) =>
      "line {line}: a placed scan needs a {column} that's a whole number from 0 to 1000000"
    :bad_dpi(line) =>
      "line {line}: a placed scan needs a dpi that's a whole number from 1 to 100000"
    :repeated_file(line, file) => "line {line}: {file} is listed twice"
    :no_scans => "it lists no scans"
  }
}

// This is false for a number and a date, which can't be compared.
pub spec fn is_no_later(a: Session, b: Session) -> Bool {
  match (a, b) {
    (:numbered(first), :numbered(second)) => first <= second
    (:dated(first), :dated(second)) => first <= second
    else => false
  }
}

// Returns the entries in the order of scanning: by session, and within one as they're listed.
pub fn parse(text: Str) -> List<Entry> {
  claim if succeeds {
    every later in 0..result.size {
      every at in 0..later { is_no_later(result[at].session, result[later].session) }
    }
  }

  // Each session keeps all of its rows, in their order, and a list that could be read is accepted.
  claim if parse_rows(text) returns rows and not rows.is_empty() {
    succeeds and is_permutation(result, rows) and every later in 0..result.size {
      every at in 0..later {
        if result[at].session == result[later].session {
          appears_before(rows, result[at], result[later])
        }
      }
    }
  }

  entries = parse_rows(text) catch csv.ParseError(error) { fail BadList.not_csv(error) }
  if entries.is_empty() { fail BadList.no_scans }
  entries.sorted_by(entry => entry.session.rank())
}

fn parse_rows(text: Str) -> List<Entry> {
  claim if succeeds {
    every entry in result {
      (entry.session is :dated(_)) == (result[0].session is :dated(_))
    }
  }

  if text.is_blank() { return [] }
  separator = csv.guess_separator(text)
  strict = csv.repair(text, separator, csv.Leniency { trim_around_quotes: true })
  var reader = csv.named_reader(strict, separator)
  reader.rename_columns(name => name.trim().lower_ascii())

  var entries = List<Entry>(), files = Set<Text>()
  var strips = Names {}, frames = Names {}, slots = Names {}
  while next_row(edit reader) {
    if reader.row.all(cell => cell.is_blank()) { continue }
    entry = Entry {
      file: filled_cell(reader, "file"),
      strip: strips.first_spelling(filled_cell(reader, "strip")),
      frame: frames.first_spelling(filled_cell(reader, "frame")),
      slot: slots.first_spelling(filled_cell(reader, "slot")),
      session: parse_session(filled_cell(reader, "session"))
        else fail BadList.bad_session(reader.line),
      border: border_cell(reader),
      placement: placement_cells(reader),
    }

    // A name that's repeated as it stands is a slip in the list, so it's refused by its line before
    // any scan is read. Other paths to one file take the disk to spot, and batch.stet does that.
    if not files.add(entry.file) { fail BadList.repeated_file(reader.line, entry.file) }
    if entries.first() is some(first)
        and (first.session is :dated(_)) != (entry.session is :dated(_)) {
      fail BadList.mixed_sessions(reader.line)
    }

    entries.push(entry)
  }

  entries
}

// A border that lacks its quotes spoils the whole row, so it never gets as far as being a cell.
fn next_row(edit reader: csv.Reader) -> Bool {
  reader.next() catch error {
    if reader.names.has("border") { fail BadList.bad_row_with_border(error) }
    fail error
  }
}

fn filled_cell(reader: csv.Reader, column: Str) -> Text {
  cell = unicode.trim(reader.get(column) else fail BadList.missing_column(column))
  if cell.is_empty() { fail BadList.blank_cell(reader.line, column) }
  cell
}

// Returns none if the cell is blank, or the list has no such column.
fn border_cell(reader: csv.Reader) -> Margins? {
  cell = unicode.trim(try reader.get("border"))
  if cell.is_empty() { return none }
  margins = Margins.read(cell) else fail BadList.bad_border(reader.line)
  margins
}

// Returns none if neither of the corner's cells is filled, whatever the dpi.
fn placement_cells(reader: csv.Reader) -> Placement? {
  if ["glass_x", "glass_y"].all(column => unicode.trim(reader.get(column) else "").is_empty()) {
    return none
  }

  Placement {
    x: corner_cell(reader, "glass_x"),
    y: corner_cell(reader, "glass_y"),
    dpi: dpi_cell(reader),
  }
}

fn corner_cell(reader: csv.Reader, column: Str) -> Offset {
  number = number_cell(reader, column) else fail BadList.bad_corner(reader.line, column)
  Offset.of(number) else fail BadList.bad_corner(reader.line, column)
}

fn dpi_cell(reader: csv.Reader) -> Dpi {
  number = number_cell(reader, "dpi") else fail BadList.bad_dpi(reader.line)
  Dpi.of(number) else fail BadList.bad_dpi(reader.line)
}

fn number_cell(reader: csv.Reader, column: Str) -> Int? {
  unicode.trim(try reader.get(column)).parse_digits(10)
}

fn parse_session(cell: Str) -> Session? {
  if time.Date.read(cell) is some(date) { return :dated(date) }
  :numbered(try Int.of(try cell.parse_digits(10)))
}

// A number that's higher for a later session of the same kind.
fn Session.rank(self) -> Int {
  match self {
    :numbered(number) => number
    :dated(date) => (date.year * 100 + date.month) * 100 + date.day
  }
}

// If "A" and "a", or "7" and "07", were two strips, a rescan would count as new evidence.
type Names { spellings: Map<Text, Text> = Map() }

fn Names.first_spelling(edit self, name: Str) -> Text {
  @spellings.get_or_insert(name_key(name), name)
}

// A name in lower case, with no leading zeros on any of its numbers.
pub fn name_key(name: Str) -> Text {
  runs = unicode.name_key(name).bytes.chunks_by(byte => byte.is_digit()).map(run => {
    zeros = run.find_where(byte => byte != '0') else run.size - 1
    copy run[zeros..]
  })

  runs.join([]).into_text() else panic("only zeros were left out")
}
