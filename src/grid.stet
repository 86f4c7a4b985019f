// A grid's geometry in kilometres, and the length of a path inside each of its cells.

part grid_spec, grid_proof, place_proof

import ./walk { Axis, Distance, Stretch }

// A path is traced in whole ticks from the grid's origin. A tick is a micrometre, stretched just
// enough for a cell to be a whole number of them, so every grid line stays where it is. Rounding to
// one undoes the error in a float such as 0.1, so an end that's put on a grid line really is on it.
const micrometres_per_km = 1e9

// The largest coordinate or cell size. Beyond it, a float is too coarse to name each micrometre.
export const max_km: F64 = 1e6

// A path's lengths add up to its own length to within this, which is a millimetre.
export const length_tolerance_km: F64 = 1e-6

claim length_tolerance_km == 1e-6

// A place, or a step from one place to another, in kilometres.
pub data Point { x: F64, y: F64 }

pub Point is vector

pub fn Point.length(self) -> F64 { (@x * @x + @y * @y).sqrt() }

pub fn Point.is_in_range(self) -> Bool { @x.abs() <= max_km and @y.abs() <= max_km }

// A cell is at least a millimetre, which keeps it far larger than the rounding. The upper limit is
// `max_km`, which is written out because the Rust crate's docs give a float constant's bits.
pub type CellSize = F64 where 1e-6 <= it <= 1e6, "must be from a millimetre to 1,000,000 km"
pub type CellCount = Int where it >= 1

// A grid of square cells. `origin` is its corner with the lowest x and y.
pub data Grid { origin: Point, cell_km: CellSize, columns: CellCount, rows: CellCount }
  where origin.is_in_range(), "the origin must be within 1,000,000 km of zero"

// Columns are counted along x and rows along y, both from 0 at the grid's origin.
pub data Cell { column: Int, row: Int }

// The part of a path that's inside one cell, from where it enters to where it leaves.
pub data Crossing { cell: Cell, entry: Point, exit: Point, length_km: F64 }

// Returns the cells that the straight path between two places crosses, in order, or none if any of
// it is off the grid. The grid's border counts as on it.
export fn trace_path(grid: Grid, from: Point, to: Point) -> List<Crossing>? {
  require from.is_in_range() and to.is_in_range(),
    "a path's ends must be within 1,000,000 km of zero"

  claim (result is not none) == (grid.covers(from) and grid.covers(to))

  // Rounding only decides that for an end that's right by the border.
  claim if result is not none { grid.nearly_covers(from) and grid.nearly_covers(to) }
  claim if grid.clearly_covers(from) and grid.clearly_covers(to) { result is not none }

  claim if result is some(path) {
    path.size >= 1 and every crossing in path { grid.has(crossing.cell) }
  }

  claim if result is some(path) {
    every i in 0..path.size {
      every j in 0..i { path[j].cell != path[i].cell }
    }
  }

  claim if result is some(path) {
    every i in 1..path.size { path[i - 1].cell.touches(path[i].cell) }
  }

  // The cells are those that the caller's path really runs through, in order.
  claim if result is some(path) { grid.shares_out(path, from, to) }

  claim if result is some(path) {
    every crossing in path { crossing.length_km >= 0.0 }
  }

  claim if result is some(path) {
    every crossing in path { grid.measures(crossing, from, to) }
  }

  // Each crossing begins and ends on the path, and inside its cell as the caller would draw it.
  claim if result is some(path) {
    every crossing in path { grid.locates(crossing, from, to) }
  }

  claim if result is some(path) {
    every crossing in path {
      grid.nearly_holds(crossing.cell, crossing.entry)
        and grid.nearly_holds(crossing.cell, crossing.exit)
    }
  }

  // The lengths add up to within a millimetre, even in a plain sum of floats. Such a sum rounds at
  // each cell, so this is for up to 100,000 cells on a path of 1,000 km, or the like.
  claim if result is some(path) and F64(path.size) * distance_km(from, to) <= 1e8 {
    (total_km(path) - distance_km(from, to)).abs() <= 1e-6
  }

  claim if result is some(path) and from == to { path.size == 1 and path[0].length_km == 0.0 }

  proof covers_closely(grid, from)
  proof covers_closely(grid, to)
  proof rounds_alike(from.x, to.x, grid.origin.x, grid.cell_km)
  proof rounds_alike(from.y, to.y, grid.origin.y, grid.cell_km)

  // The grid is convex, so a path is on it if both of its ends are.
  x = try axis(from.x, to.x, grid.origin.x, grid.cell_km, grid.columns)
  y = try axis(from.y, to.y, grid.origin.y, grid.cell_km, grid.rows)
  full = walk.full_progress(x, y)
  stretches = walk.walk(x, y)
  prove is_course_of(grid.x_course(from, to), x) and is_course_of(grid.y_course(from, to), y)
  prove every stretch in stretches {
    is_share_of(
      grid.share_of(Cell { column: stretch.column, row: stretch.row }, from, to),
      stretch,
      full,
    )
  } by {
    stretch_is_share(stretch, x, y, grid.x_course(from, to), grid.y_course(from, to))
  }

  path = stretches.map(stretch => measure(stretch, full, from, to))
  prove every crossing in path {
    grid.has(crossing.cell)
      and grid.locates(crossing, from, to)
      and grid.share_of(crossing.cell, from, to).enter
        < grid.share_of(crossing.cell, from, to).leave
  }

  prove every crossing in path {
    grid.nearly_holds(crossing.cell, crossing.entry)
      and grid.nearly_holds(crossing.cell, crossing.exit)
  } by {
    crossing_is_in_cell(grid, crossing, from, to)
  }

  proof lengths_add_up(path, stretches, full, distance_km(from, to))
  path
}

fn measure(stretch: Stretch, full: i128, from: Point, to: Point) -> Crossing {
  require from.is_in_range(), to.is_in_range()
  require 0 <= stretch.enter < stretch.leave <= full, full <= 1 << 106

  claim result.cell.column == stretch.column and result.cell.row == stretch.row
  claim result.length_km >= 0.0
  claim is_share_of_length(
    result.length_km,
    distance_km(from, to),
    fraction(stretch.leave - stretch.enter, full),
  )
  claim if from == to { result.length_km == 0.0 }
  claim is_along(result.entry, from, to, fraction(stretch.enter, full))
  claim is_along(result.exit, from, to, fraction(stretch.leave, full))

  direction = to - from
  Crossing {
    cell: Cell { column: stretch.column, row: stretch.row },
    entry: from + direction * ratio(stretch.enter, full),
    exit: from + direction * ratio(stretch.leave, full),
    length_km: direction.length() * ratio(stretch.leave - stretch.enter, full),
  }
}

fn ratio(part: i128, whole: i128) -> F64 {
  require 0 <= part <= whole, 1 <= whole <= 1 << 106

  claim identical(result, fraction(part, whole))
  claim 0.0 <= result <= 1.001

  to_float(part) / to_float(whole)
}

// This equals `F64(n)`, which proofs know nothing about for an i128. Both halves convert exactly.
fn to_float(n: i128) -> F64 {
  require 0 <= n <= 1 << 106

  claim identical(result, halves_to_float(n))
  claim 0.0 <= result <= 1e33
  claim if n >= 1 { result >= 0.5 }

  F64(Int(n / (1 << 53))) * F64(1 << 53) + F64(Int(n % (1 << 53)))
}

// Returns none if either end is off the grid along this axis.
fn axis(from_km: F64, to_km: F64, origin_km: F64, cell_km: CellSize, cells: CellCount) -> Axis? {
  require from_km.abs() <= max_km, to_km.abs() <= max_km, origin_km.abs() <= max_km

  spec course = Course {
    start: ticks_to(from_km, origin_km, cell_km),
    end: ticks_to(to_km, origin_km, cell_km),
    cell_size: cell_ticks(cell_km),
    cells,
  }

  claim (result is not none)
    == (0 <= min(course.start, course.end)
      and max(course.start, course.end) <= cells * course.cell_size)
  claim if result is some(found) { is_course_of(course, found) }

  proof offset_rounds_closely(from_km, origin_km, cell_km)
  proof offset_rounds_closely(to_km, origin_km, cell_km)

  cell_size = whole_ticks(cell_km * micrometres_per_km)
  ticks_per_km = F64(cell_size) / cell_km
  start = try Distance.of(whole_ticks((from_km - origin_km) * ticks_per_km))
  end = try Distance.of(whole_ticks((to_km - origin_km) * ticks_per_km))
  if max(start, end) > i128(cells) * i128(cell_size) { return none }
  Axis { start, end, cell_size, cells }
}

fn whole_ticks(ticks: F64) -> Int {
  ticks.round().to_int() else panic("a distance between places in range fits in an Int")
}
