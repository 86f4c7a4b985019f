// A grid's geometry in kilometres, and the length of a path inside each of its cells.

import ./walk { Axis, Distance }

// Places are rounded to whole micrometres before a path is traced. That undoes the error in a
// float such as 0.1, so a path that's written as passing through a corner really does.
const micrometres_per_km = 1e9

// The largest coordinate or cell size. Beyond it, a float is too coarse to name each micrometre.
export const max_km: F64 = 1e6

// A path's lengths add up to its own length to within this, which is a millimetre.
export const length_tolerance_km: F64 = 1e-6

// A place, or a step from one place to another, in kilometres.
pub data Point { x: F64, y: F64 }

pub Point is vector

pub fn Point.length(self) -> F64 { (@x * @x + @y * @y).sqrt() }

pub fn Point.is_in_range(self) -> Bool { @x.abs() <= max_km and @y.abs() <= max_km }

pub type CellSize = F64 where 1e-9 <= it <= max_km
pub type CellCount = Int where it >= 1

// A grid of square cells. `origin` is its corner with the lowest x and y.
pub data Grid { origin: Point, cell_km: CellSize, columns: CellCount, rows: CellCount }
  where origin.is_in_range(), "the origin must be within 1,000,000 km of zero"

// Columns are counted along x and rows along y, both from 0 at the grid's origin.
pub data Cell { column: Int, row: Int }

// The part of a path that's inside one cell, from where it enters to where it leaves.
pub data Crossing { cell: Cell, entry: Point, exit: Point, length_km: F64 }

// Returns the cells that the straight path between two places crosses, in order, or none if any of
// it is off the grid. The grid's border counts as on it.
export fn trace_path(grid: Grid, from: Point, to: Point) -> List<Crossing>? {
  require from.is_in_range() and to.is_in_range(),
    "a path's ends must be within 1,000,000 km of zero"

  // The grid is convex, so a path is on it if both of its ends are.
  x = try axis(from.x, to.x, grid.origin.x, grid.cell_km, grid.columns)
  y = try axis(from.y, to.y, grid.origin.y, grid.cell_km, grid.rows)
  direction = to - from
  length_km = direction.length()
  full = F64(walk.full_progress(x, y))

  walk.walk(x, y).map(stretch => Crossing {
    cell: Cell { column: stretch.column, row: stretch.row },
    entry: from + direction * (F64(stretch.enter) / full),
    exit: from + direction * (F64(stretch.leave) / full),
    length_km: length_km * (F64(stretch.leave - stretch.enter) / full),
  })
}

// Returns none if either end is off the grid along this axis.
fn axis(from_km: F64, to_km: F64, origin_km: F64, cell_km: CellSize, cells: CellCount) -> Axis? {
  start = try Distance.of(micrometres(from_km) - micrometres(origin_km))
  end = try Distance.of(micrometres(to_km) - micrometres(origin_km))
  cell_size = micrometres(cell_km)
  if max(start, end) > i128(cells) * i128(cell_size) { return none }
  Axis { start, end, cell_size, cells }
}

fn micrometres(km: F64) -> Int {
  require km.abs() <= max_km

  (km * micrometres_per_km).round().to_int() else panic("a coordinate in range fits in an Int")
}
