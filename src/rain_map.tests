const sample_lines: List<Text> = [
  "rain-map 1",
  "origin_km -10 20.5",
  "cell_km 0.25",
  "dimensions 3 2",
  "time 2027-01-07T13:05:00+01:00",
  "0 1.5 NA",
  "4e1 0.01 125",
]

fn sample() -> Text { sample_lines.join("\n") + "\n" }

fn with_line(line: Int, text: Str) -> Text {
  var lines = copy sample_lines
  lines[line - 1] = text
  lines.join("\n") + "\n"
}

test "a map's header and rates are read" {
  map = parse(sample())
  expect map.grid
    == Grid { origin: Point { x: -10.0, y: 20.5 }, cell_km: 0.25, columns: 3, rows: 2 }
  expect "{map.time}" == "2027-01-07T12:05:00.000Z"
  expect map.rate(Cell { column: 1, row: 0 }) == 1.5
  expect map.rate(Cell { column: 2, row: 0 }) is none
  expect map.rate(Cell { column: 0, row: 1 }) == 40.0
  expect map.missing_cells() == 1
}

test "line endings, spacing and blank lines at the end make no difference" {
  text = each(sample().replace("\n", "\r\n"), sample().replace(" ", " \t "), sample() + "\n \n")
  expect parse(text) == parse(sample())
}

test "a bad line is refused, with its number" {
  (line, text, expected) = each(
    (1, "rain-map 2", Expected.format_line),
    (1, "", :format_line),
    (2, "origin_km 0", :origin),
    (2, "origin_km 0 1000001", :origin),
    (2, "cell_km 0 0", :origin),
    (3, "cell_km 0", :cell_size),
    (3, "cell_km 0.0000009", :cell_size),
    (3, "cell_km -1", :cell_size),
    (3, "cell_km nan", :cell_size),
    (4, "dimensions 0 2", :dimensions),
    (4, "dimensions 3 2.5", :dimensions),
    (5, "time 2027-02-30T00:00:00Z", :timestamp),
    (5, "time 2027-01-07T12:05:00", :timestamp),
    (6, "0 1.5", :full_row),
    (6, "0 1.5 2 3", :full_row),
    (6, "", :full_row),
    (7, "0 -9999 0", :rain_rate),
    (7, "0 1e999 0", :rain_rate),
    (7, "0 nan 0", :rain_rate),
    (7, "0 1,5 0", :rain_rate),
  )

  expect parse(with_line(line, text)) fails BadLine { line, expected }
}

test "the rows have to match the dimensions" {
  expect parse(with_line(4, "dimensions 2 3")) fails BadLine { line: 6, expected: :full_row }
  expect parse(with_line(4, "dimensions 3 1")) fails BadLine { line: 7, expected: :end_of_file }
  huge = with_line(4, "dimensions 3 {Int.max_value()}")
  expect parse(huge) fails BadLine { line: 8, expected: :full_row }
}

test "a file that's cut off anywhere is refused" {
  text = sample()
  for size in 0..text.size { expect parse(text.bytes[..size]) fails BadLine { .. } }
}

test "any rates are read back as they were written" (
  rows: List<[RainRate?; 2]>,
  last: [RainRate?; 2],
) {
  all_rows = rows + [last]
  var text =
    "rain-map 1\norigin_km 0 0\ncell_km 1\ndimensions 2 {all_rows.size}\n{sample_lines[4]}\n"
  for rates in all_rows {
    text.add(rates.map(rate => rate.map(it => "{it}") else "NA").join(" ") + "\n")
  }

  map = parse(text)
  expect map.missing_cells() == text.count("NA")
  for row, rates in all_rows {
    for column, rate in rates { expect map.rate(Cell { column, row }) == rate }
  }
}

test "any number in any cell is read if it's possible rain, and refused if it isn't" (
  any_float: F64,
  thousandths: i32,
) {
  number = each(any_float, F64(thousandths) / 1000.0, 3000.0 + F64(thousandths) / 1000.0)
  cell = Cell { column: each(0..3), row: each(0..2) }
  words = List.filled_by(3, column => if column == cell.column { "{number}" } else { "1" })
  line = 6 + cell.row
  text = with_line(line, words.join(" "))

  if 0.0 <= number <= 3000.0 {
    expect parse(text).rate(cell) == number
  } else {
    expect parse(text) fails BadLine { line, expected: :rain_rate }
  }
}

type Metres = Int where -1_000_000_000 <= it <= 1_000_000_000
type Side = Int where 1 <= it <= 9

test "any header is read back as it was written" (
  metres: (Metres, Metres),
  cell_km: CellSize,
  sides: (Side, Side),
  seconds: i32,
) {
  origin = Point { x: F64(metres.0) / 1000.0, y: F64(metres.1) / 1000.0 }
  taken_at = Moment.from_seconds(seconds)
  text = "rain-map 1\norigin_km {origin.x} {origin.y}\ncell_km {cell_km}\n"
    + "dimensions {sides.0} {sides.1}\ntime {taken_at}\n"
    + ("0 ".repeat(sides.0) + "\n").repeat(sides.1)

  map = parse(text)
  expect map.grid == Grid { origin, cell_km, columns: sides.0, rows: sides.1 }
  expect map.time == taken_at
}
