const two_rows = Grid { width: 3, height: 2, white: 255, values: [10, 32, 255, 0, 35, 9] }

test "each format gives the same grid" {
  expect parse("P2\n# scanner\n3 2# size\n255\n10 32 255\n0 35 9\n") == two_rows
  expect parse(concat(["P5 3 2 255\n", [10, 32, 255, 0, 35, 9]])) == two_rows
  expect parse("10 32 255\n0 35 9") == two_rows
  expect parse("\u{feff}10, 32, 255\r\n\r\n0,35,9\r\n") == two_rows
}

test "a carriage return ends a row" { expect parse("10,32,255\r0,35,9\r") == two_rows }

test "a grid reads back in each format, however its lines end" (values: [u8; 12]) {
  (width, end) = (each(1, 3, 12), each("\n", "\r\n", "\r"))
  height = 12 / width
  rows = values.chunks(width).map(row => row.map(value => "{value}").join(" ") + end).join("")
  header = "{end}# scanner{end}{width} {height}{end}255"
  file = each(concat([rows]), concat(["P2{header}{end}", rows]), concat(["P5{header}\n", values]))
  expect parse(file) == Grid { width, height, white: 255, values: values.map(value => u16(value)) }
}

test "a file that can't be trusted is refused" {
  expect parse(each("", " \n", "P6 1 1 255\nabc", "II*")) fails :unknown_format
  expect parse(each("P2", "P2 0 1 255", "P2 1 1 0 0", "P5 1 1 65536\nab")) fails :bad_header
  expect parse("P5 99999999999 99999999999 255\na") fails :bad_header
  expect parse("P5 100000 100000 255\na") fails :wrong_size(100_000, 100_000)
  expect parse(each("P2 2 1 9 1", "P2 2 1 9 1 2 3", "P5 2 1 255\nabc")) fails :wrong_size(2, 1)
  expect parse(each("P2 2 1 99 1 100", "P2 2 1 99 1 -1", "P5 2 1 99\nad")) fails :bad_value(
    1,
    0,
    99,
  )
  expect parse("1 2\n256 4") fails :bad_value(0, 1, 255)
  expect parse("1 2\n3") fails :uneven_row(1)
}

test "sixteen-bit values read back" (first: u16, rest: List<u16>) {
  values = [first] + rest
  expected = Grid { width: values.size, height: 1, white: 65535, values }
  var binary = concat(["P5 {values.size} 1 65535\n"])
  for value in values { binary.put_be16(value) }
  expect parse(binary) == expected
  expect parse("P2 {values.size} 1 65535 " + values.map(value => "{value}").join(" ")) == expected
}

test "a damaged file is read or refused, without a panic" (position: u8, new_byte: u8?) {
  var bytes = concat([each("P2 #c\n2 2 9\n1 2\n3 4\n", "P5 2 1 999\n\u{1}a\u{2}b", "1 2\n3,4\n")])
  at = Int(position) % bytes.size
  if new_byte is some(byte) { bytes[at] = byte } else { bytes.truncate(at) }
  grid = parse(bytes) catch _ { return }
  expect grid.values.all(value => value <= grid.white)
}
