fn at(x: F64, y: F64) -> Point { Point { x, y } }

const small = Grid { origin: Point { x: 0.0, y: 0.0 }, cell_km: 1.0, columns: 4, rows: 3 }

fn crossings(grid: Grid, from: Point, to: Point) -> List<Crossing> {
  trace_path(grid, from, to) else panic("the path is on the grid")
}

fn cells_of(path: [Crossing]) -> List<(Int, Int)> {
  path.map(crossing => (crossing.cell.column, crossing.cell.row))
}

test "each cell gets the length that's inside it" {
  path = crossings(small, at(0.5, 1.5), at(2.5, 1.5))
  expect cells_of(path) == [(0, 1), (1, 1), (2, 1)]
  expect path.map(crossing => crossing.length_km) == [0.5, 1.0, 0.5]
  expect path[1].entry == at(1.0, 1.5) and path[1].exit == at(2.0, 1.5)
}

test "a corner is found though no float can name it" {
  grid = Grid { origin: at(-523.4, 4658.7), cell_km: 0.1, columns: 9, rows: 9 }
  path = crossings(grid, at(-523.3, 4658.8), at(-523.1, 4659.3))
  expect cells_of(path) == [(1, 1), (1, 2), (1, 3), (2, 3), (2, 4), (2, 5)]
  expect cells_of(crossings(grid, at(-523.35, 4658.75), at(-523.15, 4658.95)))
    == [(0, 0), (1, 1), (2, 2)]
}

test "a path that misses a corner by 3 micrometres crosses the cell beside it" {
  path = crossings(small, at(0.5, 0.5), at(1.5, 1.499999994))
  expect cells_of(path) == [(0, 0), (1, 0), (1, 1)]
  expect 4e-9 < path[1].length_km < 5e-9
}

test "a path whose ends coincide crosses one cell, with no length" {
  place = at(each(0.0, 1.0, 2.5, 4.0), each(0.0, 0.3, 3.0))
  expect crossings(small, place, place).map(crossing => crossing.length_km) == [0.0]
}

test "a path that leaves the grid by a micrometre isn't traced" {
  outside = each(at(-1e-9, 1.0), at(1.0, -1e-9), at(4.000000001, 1.0), at(1.0, 3.000000001))
  expect trace_path(small, at(1.0, 1.0), outside) is none
  expect trace_path(small, outside, at(1.0, 1.0)) is none
  expect trace_path(small, outside, outside) is none
}

test "an end is rounded to the nearest micrometre" {
  expect trace_path(small, at(-0.4e-9, 1.0), at(4.0000000004, 1.0)) is not none
  expect trace_path(small, at(-0.6e-9, 1.0), at(4.0, 1.0)) is none
  expect trace_path(small, at(0.0, 1.0), at(4.0000000006, 1.0)) is none
}

test "the longest path's lengths add up" {
  grid = Grid { origin: at(-max_km, -max_km), cell_km: 70.3, columns: 30_000, rows: 30_000 }
  (from, to) = (at(-max_km, max_km), at(max_km, 0.1 - max_km))
  total = crossings(grid, from, to).sum(crossing => crossing.length_km)
  expect total.is_near(2e6.hypot(2e6 - 0.1), 1e-6)
}

// Kahan's sum, whose own error doesn't grow with the number of lengths.
fn careful_total_km(path: [Crossing]) -> F64 {
  var total = 0.0, excess = 0.0
  for crossing in path {
    term = crossing.length_km - excess
    next = total + term
    excess = next - total - term
    total = next
  }

  total
}

// A plain sum of these lengths is off by 2 cm, from its own rounding.
test "the lengths add up beyond where a plain sum is proved to" {
  grid = Grid { origin: at(-max_km, 0.0), cell_km: 3.3, columns: 1_000_000, rows: 1 }
  expect careful_total_km(crossings(grid, at(-max_km, 0.0), at(max_km, 0.0))).is_near(2e6, 1e-6)
}

type Wide = i128 where 0 <= it <= 1 << 106

// The claims convert in halves too, so only this compares that with a plain conversion.
test "converting in halves gives the nearest float" (n: Wide, shift: u8) {
  expect to_float(n >> (shift % 107)) == F64(n >> (shift % 107))
}

// The model clips the path to each cell of the grid in turn, and knows nothing of stepping. Its
// places are whole quarters of a cell, so its divisions tie exactly at a corner.
type Quarters = Int where 0 <= it <= 20

const model_cells = 5

// The range of the path, from 0 to 1, that lies in one column or row.
fn clip(from: Quarters, to: Quarters, cell: Int) -> (F64, F64) {
  if from == to {
    return if cell == min(from / 4, model_cells - 1) { (0.0, 1.0) } else { (1.0, 0.0) }
  }

  a = F64(4 * cell - from) / F64(to - from)
  b = F64(4 * cell + 4 - from) / F64(to - from)
  (max(min(a, b), 0.0), min(max(a, b), 1.0))
}

data Clipped { cell: (Int, Int), enter: F64, leave: F64 }

fn model(from: (Quarters, Quarters), to: (Quarters, Quarters)) -> List<Clipped> {
  var parts = List<Clipped>()
  for column in 0..model_cells {
    for row in 0..model_cells {
      (x, y) = (clip(from.0, to.0, column), clip(from.1, to.1, row))
      part = Clipped { cell: (column, row), enter: max(x.0, y.0), leave: min(x.1, y.1) }
      if part.enter < part.leave { parts.push(part) }
    }
  }

  parts.sorted_by(part => part.enter)
}

fn expect_as_model(grid: Grid, from: (Quarters, Quarters), to: (Quarters, Quarters)) {
  start = grid.origin + at(F64(from.0), F64(from.1)) * (grid.cell_km / 4.0)
  end = grid.origin + at(F64(to.0), F64(to.1)) * (grid.cell_km / 4.0)
  length_km = (end.x - start.x).hypot(end.y - start.y)
  path = crossings(grid, start, end)
  parts = model(from, to)

  expect cells_of(path) == parts.map(part => part.cell)
  expect path.sum(crossing => crossing.length_km).is_near(length_km, 1e-12)
  for i, part in parts {
    expect path[i].length_km.is_near(length_km * (part.leave - part.enter), 1e-12)
    expect (path[i].entry - (start + (end - start) * part.enter)).length() < 1e-9
    expect (path[i].exit - (start + (end - start) * part.leave)).length() < 1e-9
  }
}

test "every path between half cells agrees with clipping" {
  grid = Grid { origin: at(-0.7, 0.2), cell_km: 0.3, columns: model_cells, rows: model_cells }
  for from in 0..121 {
    for to in 0..121 {
      expect_as_model(grid, (from % 11 * 2, from / 11 * 2), (to % 11 * 2, to / 11 * 2))
    }
  }
}

test "a path on any grid agrees with clipping" (
  metres: (i16, i16),
  cell_metres: u16,
  from: (Quarters, Quarters),
  to: (Quarters, Quarters),
) {
  origin = at(F64(metres.0), F64(metres.1)) / 1000.0
  cell_km = (F64(cell_metres) + 1.0) / 1000.0
  expect_as_model(Grid { origin, cell_km, columns: model_cells, rows: model_cells }, from, to)
}

// Few of these grids have an origin or a cell size that's whole micrometres.
fn uneven_grid(place: (i32, i32), size: u16, cells: CellCount) -> Grid {
  origin = at(F64(place.0), F64(place.1)) / 7000.0
  Grid { origin, cell_km: (F64(size) + 1.0) / 777.0, columns: cells, rows: cells }
}

type Line = Int where 1 <= it <= 2000
type Degrees = Int where 1 <= it <= 89

// The path reaches from a tenth of a cell to nearly three cells on each side of the corner.
test "a path that's aimed through a corner steps diagonally there" (
  place: (i32, i32),
  size: u16,
  lines: (Line, Line),
  degrees: Degrees,
  is_rising: Bool,
  is_eastward: Bool,
  reach: (u8, u8),
) {
  grid = uneven_grid(place, size, 3000)
  (column, row) = (lines.0 + 2, lines.1 + 2)
  corner = grid.origin + at(F64(column), F64(row)) * grid.cell_km

  angle = F64(degrees).to_radians()
  heading = at(
    if is_eastward { angle.cos() } else { -angle.cos() },
    if is_rising { angle.sin() } else { -angle.sin() },
  )

  from = corner - heading * (grid.cell_km * (0.1 + F64(reach.0) / 100.0))
  to = corner + heading * (grid.cell_km * (0.1 + F64(reach.1) / 100.0))

  columns = if is_eastward { (column - 1, column) } else { (column, column - 1) }
  rows = if is_rising { (row - 1, row) } else { (row, row - 1) }
  around = cells_of(crossings(grid, from, to))
    .filter(cell => column - 1 <= cell.0 <= column and row - 1 <= cell.1 <= row)
  expect around == [(columns.0, rows.0), (columns.1, rows.1)]
}

test "a path along any grid line runs from border to border in the right cells" (
  place: (i32, i32),
  size: u16,
  cells: Line,
  drawn: Line,
) {
  grid = uneven_grid(place, size, cells)
  line = each(0, drawn % cells, cells)
  (across, width) = (F64(line) * grid.cell_km, F64(cells) * grid.cell_km)
  beside = min(line, cells - 1)

  row = crossings(grid, grid.origin + at(0.0, across), grid.origin + at(width, across))
  expect cells_of(row) == List.filled_by(cells, i => (i, beside))
  column = crossings(grid, grid.origin + at(across, 0.0), grid.origin + at(across, width))
  expect cells_of(column) == List.filled_by(cells, i => (beside, i))
}

test "grid lines stay in place when a cell isn't whole micrometres" {
  thirds = Grid { origin: at(0.0, 0.0), cell_km: 1.0 / 3.0, columns: 900, rows: 900 }
  expect crossings(thirds, at(0.0, 0.5), at(300.0, 0.5)).size == 900
  expect crossings(thirds, at(0.0, 100.0), at(100.0, 0.0)).size == 300

  two_thirds = Grid { ..thirds, cell_km: 2.0 / 3.0 }
  expect cells_of(crossings(two_thirds, at(0.0, 2.0), at(1.0, 2.0))) == [(0, 3), (1, 3)]
}
