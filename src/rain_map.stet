// Reads the map format, which README.md describes.

import time

import ./grid { Cell, CellCount, CellSize, Grid, Point }
import ./timeline

// Millimetres of rain an hour. A number outside this range is likely to be another format's mark
// for a missing cell, such as -999 or 65535.
pub type RainRate = F64 where 0.0 <= it <= 3000.0

// `rates` holds the rows one after another, with none for a missing cell.
pub type RainMap { pub readonly time: Moment, pub readonly grid: Grid, rates: List<RainRate?> }
  where rates.size == i128(grid.columns) * i128(grid.rows)
  // A timestamp's year has four digits, which leaves plenty of room to add a hold.
  claim timeline.has_room_for_hold(@time)

// What a map should have had, at the line where reading it stopped.
pub table Expected | description: Str {
  format_line      | "`rain-map 1`"
  origin           | "`origin_km X Y`, each within 1,000,000 of zero"
  cell_size        | "`cell_km SIZE`, from 0.000001 to 1,000,000"
  dimensions       | "`dimensions COLUMNS ROWS`, each 1 or more"
  timestamp        | "`time` and an RFC 3339 timestamp"
  rain_rate        | "a rain rate from 0 to 3,000 mm/h, or NA"
  full_row         | "a row with one rain rate for each column"
  end_of_file      | "nothing after the last row"
  final_newline    | "a line break at the end of the file"
}

// Lines are counted from 1.
pub data BadLine { line: Int, expected: Expected }

const header_lines = 5

pub fn parse(contents: [u8]) -> RainMap fails BadLine {
  // No file, however damaged, makes this panic or hang.
  claim never panics
  claim terminates

  // Each cell's rate is the word at its row and column, so it's missing exactly where that's NA.
  claim if succeeds {
    every row in 0..result.grid.rows {
      every column in 0..result.grid.columns {
        is_written_at(contents.parts('\n'), row, column, result.rate(Cell { column, row }))
      }
    }
  }

  lines = contents.split('\n').list()
  ["1"] = header(lines, 1, "rain-map") else fail BadLine { line: 1, expected: :format_line }
  origin = parse_origin(header(lines, 2, "origin_km"))
    else fail BadLine { line: 2, expected: :origin }
  cell_km = parse_cell_size(header(lines, 3, "cell_km"))
    else fail BadLine { line: 3, expected: :cell_size }
  (columns, rows) = parse_dimensions(header(lines, 4, "dimensions"))
    else fail BadLine { line: 4, expected: :dimensions }
  taken_at = parse_time(header(lines, 5, "time"))
    else fail BadLine { line: 5, expected: :timestamp }

  // The list grows as rates are read, so a header can't make it larger than the file warrants.
  var rates = List<RainRate?>()
  for row in 0..rows {
    invariant rates.size == row * columns
    invariant every done in 0..row { has_row(lines, done, columns, rates) }

    index = header_lines + row
    text = lines.get(index) else fail BadLine { line: index + 1, expected: :full_row }
    parse_row(text, index + 1, columns, edit rates)
  }

  for index in header_lines + rows..lines.size {
    if not lines[index].trim().is_empty() {
      fail BadLine { line: index + 1, expected: :end_of_file }
    }
  }

  // Otherwise a file that was cut off in its last number, as 125 to 12, would pass for a whole one.
  if lines.size == header_lines + rows {
    fail BadLine { line: lines.size, expected: :final_newline }
  }

  RainMap { time: taken_at, grid: Grid { origin, cell_km, columns, rows }, rates }
}

spec fn is_written_at(lines: [[u8]], row: Int, column: Int, rate: RainRate?) -> Bool {
  lines.get(5 + row) is some(line)
    and line.word_list().get(column) is some(word)
    and spells(word, rate)
}

spec fn spells(word: [u8], rate: RainRate?) -> Bool {
  if rate is some(number) {
    word.size <= 1 << 48 and word.to_float() is some(written) and written == number
  } else {
    word == "NA"
  }
}

spec fn has_row(lines: [[u8]], row: Int, columns: Int, rates: [RainRate?]) -> Bool {
  0 <= row * columns and row * columns + columns <= rates.size and every column in 0..columns {
    is_written_at(lines, row, column, rates[row * columns + column])
  }
}

// Returns none if the cell is missing.
pub fn RainMap.rate(self, cell: Cell) -> RainRate? {
  require 0 <= cell.column < @grid.columns, 0 <= cell.row < @grid.rows

  @rates[cell.row * @grid.columns + cell.column]
}

pub fn RainMap.missing_cells(self) -> Size { @rates.count(rate => rate is none) }

// Returns the words after a header line's name, or no words if it has another name.
fn header(lines: [[u8]], line: Int, name: Str) -> List<Text> {
  text = lines.get(line - 1) else return []
  words = text.words().map(word => word.utf8_lossy())
  if words.first() is some(first) and first == name { copy words[1..] } else { [] }
}

fn parse_origin(words: [Text]) -> Point? {
  [x, y] = words else return none
  origin = Point { x: try x.to_float(), y: try y.to_float() }
  if origin.is_in_range() { origin } else { none }
}

fn parse_cell_size(words: [Text]) -> CellSize? {
  [size] = words else return none
  CellSize.of(try size.to_float())
}

fn parse_dimensions(words: [Text]) -> (CellCount, CellCount)? {
  [columns, rows] = words else return none
  (try CellCount.of(try columns.to_int()), try CellCount.of(try rows.to_int()))
}

fn parse_time(words: [Text]) -> Moment? {
  [timestamp] = words else return none
  time.parse(timestamp)
}

fn parse_row(text: [u8], line: Int, columns: CellCount, edit rates: List<RainRate?>) fails BadLine {
  spec words = text.word_list()

  claim if succeeds {
    words.size == columns
      and rates.size == old rates.size + columns
      and (every i in 0..old rates.size { identical(rates[i], (old rates)[i]) })
      and every i, word in words { spells(word, rates[old rates.size + i]) }
  }

  size_before = rates.size
  for word in text.words() {
    invariant size_before <= rates.size <= size_before + words.size
      and _rest.remaining() == words[rates.size - size_before..]

    if word == "NA" {
      rates.push(none)
    } else {
      rate = parse_rate(word) else fail BadLine { line, expected: :rain_rate }
      rates.push(rate)
    }
  }

  if rates.size - size_before != columns { fail BadLine { line, expected: :full_row } }
}

fn parse_rate(word: [u8]) -> RainRate? { RainRate.of(try word.to_float()) }
