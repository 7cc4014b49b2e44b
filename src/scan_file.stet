// Reads a scan from a PGM file, plain or binary, or from bare rows of numbers.
import ./grid { Grid }

const bare_white: u16 = 255
const separators = ascii_set(" \t,")
const line_ends = ascii_set("\r\n")
const byte_order_mark = "\u{feff}"

pub type BadScan =
  | unknown_format
  | bad_header
  | wrong_size(width: Int, height: Int)
  | bad_value(x: Int, y: Int, white: u16)
  | uneven_row(y: Int)

pub fn BadScan.message(self) -> Text {
  match self {
    :unknown_format => "it isn't a gray PGM file or a grid of numbers"
    :bad_header => "its header needs a width, a height and a white value from 1 to 65535"
    :wrong_size(width, height) =>
      "it doesn't hold the {width} x {height} values that its header gives"
    :bad_value(x, y, white) => "the value at x {x}, y {y} isn't a whole number from 0 to {white}"
    :uneven_row(y) => "the row at y {y} isn't as long as the first"
  }
}

pub fn parse(bytes: [u8]) -> Grid {
  var words = Words { rest: bytes }
  first = words.next_word() else fail BadScan.unknown_format
  if first == "P2".bytes { return parse_plain(edit words) }
  if first == "P5".bytes { return parse_binary(edit words) }
  parse_bare(bytes.strip_prefix(byte_order_mark) else bytes)
}

// The words of a PGM file, in which a # starts a comment.
type Words { rest: [u8] }

fn Words.skip_comment(edit self) {
  if @rest.starts_with("#") { @rest = @rest[(@rest.find_in(line_ends) else @rest.size)..] }
}

fn Words.next_word(edit self) -> [u8]? {
  @rest = @rest.trim_start()
  while @rest.starts_with("#") {
    @skip_comment()
    @rest = @rest.trim_start()
  }

  if @rest.is_empty() { return none }
  end = @rest.find_where(byte => byte.is_space() or byte == '#') else @rest.size
  word = @rest[..end]
  @rest = @rest[end..]
  word
}

data Header { width: Size, height: Size, white: u16, pixels: Size }

fn parse_header(edit words: Words) -> Header? {
  width = try next_positive(edit words)
  height = try next_positive(edit words)
  white = try u16.of(try next_positive(edit words))
  Header { width, height, white, pixels: try Size.of(try width.checked_mul(height)) }
}

fn next_positive(edit words: Words) -> Size? {
  word = try words.next_word()
  number = try Size.of(try word.parse_digits(10))
  if number == 0 { none } else { number }
}

fn parse_value(word: [u8], white: u16) -> u16? {
  value = try u16.of(try word.parse_digits(10))
  if value > white { none } else { value }
}

fn parse_plain(edit words: Words) -> Grid {
  Header { width, height, white, pixels } = parse_header(edit words) else fail BadScan.bad_header
  var values = List<u16>()
  while words.next_word() is some(word) {
    if values.size == pixels { fail BadScan.wrong_size(width, height) }
    value = parse_value(word, white)
      else fail BadScan.bad_value(values.size % width, values.size / width, white)
    values.push(value)
  }

  if values.size != pixels { fail BadScan.wrong_size(width, height) }
  Grid { width, height, white, values }
}

fn parse_binary(edit words: Words) -> Grid {
  Header { width, height, white, pixels } = parse_header(edit words) else fail BadScan.bad_header
  words.skip_comment()

  // Just one space ends the header, since a pixel's byte may look like another.
  is_wide = white > 255
  if words.rest.size != 1 + pixels * if is_wide { 2 } else { 1 } {
    fail BadScan.wrong_size(width, height)
  }

  raster = words.rest[1..]
  values = if is_wide {
    List.filled_by(pixels, at => raster.load_be16(2 * at))
  } else {
    raster.map(byte => u16(byte))
  }

  if values.find_where(value => value > white) is some(at) {
    fail BadScan.bad_value(at % width, at / width, white)
  }

  Grid { width, height, white, values }
}

fn parse_bare(bytes: [u8]) -> Grid {
  text = bytes.trim_start().utf8() else fail BadScan.unknown_format
  if not (text.get(0) is some(first) and first.is_digit()) { fail BadScan.unknown_format }

  var values = List<u16>(), width = 0, height = 0
  for line in text.split_in(line_ends) {
    if line.is_blank() { continue }
    var x = 0
    for word in line.split_in(separators) {
      if word.is_empty() { continue }
      values.push(parse_value(word, bare_white) else fail BadScan.bad_value(x, height, bare_white))
      x += 1
    }

    if height == 0 { width = x }
    if x != width { fail BadScan.uneven_row(height) }
    height += 1
  }

  Grid { width, height, white: bare_white, values }
}
