// Walks a straight path through a grid, in whole numbers. Nothing here is rounded, but the
// path's ends have been, so a path that all but meets a corner is taken to go through it.

part walk_proof

// Whole units, measured from the grid's origin.
pub type Distance = Int where 0 <= it <= 1 << 53

// Rounding a path's ends can move it this many units from a corner that it really goes through.
const corner_reach = 2

// A path as it's seen along one axis of a grid, whose `cells` cells are each `cell_size` long. Both
// of its ends are on the grid, which includes the border.
pub data Axis { start: Distance, end: Distance, cell_size: Distance, cells: Int }
  where cell_size >= 1, cells >= 1, max(start, end) <= i128(cells) * i128(cell_size)

// The part of a path that's inside one cell. `enter` and `leave` say how far along the path it
// begins and ends, on a scale from 0 to `full_progress`.
pub data Stretch { column: Int, row: Int, enter: i128, leave: i128 }

// The progress at the end of the path. On this scale, the path meets every grid line at a whole
// number.
pub fn full_progress(x: Axis, y: Axis) -> i128 { i128(x.span()) * i128(y.span()) }

// Returns the stretches of the path, from its start to its end.
pub fn walk(x: Axis, y: Axis) -> List<Stretch> {
  claim terminates
  claim result.size >= 1

  // The stretches cover the path in order, with no gap or overlap, and none of them is empty.
  claim result[0].enter == 0 and result[result.size - 1].leave == full_progress(x, y)
  claim every i in 1..result.size { result[i - 1].leave == result[i].enter }
  claim every stretch in result { 0 <= stretch.enter < stretch.leave <= full_progress(x, y) }

  // Each cell is on the grid, appears once, and touches the one before it.
  claim every stretch in result { 0 <= stretch.column < x.cells and 0 <= stretch.row < y.cells }
  claim every i in 0..result.size {
    every j in 0..i { not is_same_cell(result[j], result[i]) }
  }

  claim every i in 1..result.size { touches(result[i - 1], result[i]) }

  // No cell is credited with path that's more than 2 units outside it.
  claim every stretch in result { is_inside_its_cell(stretch, x, y) }

  // Each stretch has all of the path that's in its cell, apart from a step through a corner.
  claim every stretch in result { fills_its_cell(stretch, x, y) }

  // A path that doesn't move has one cell.
  claim if x.start == x.end and y.start == y.end { result.size == 1 }

  full = full_progress(x, y)
  var stretches = List<Stretch>(), column = x.first_cell(), row = y.first_cell(), enter: i128 = 0
  loop {
    invariant x.is_on_the_way(column) and y.is_on_the_way(row)
    invariant has_entered(column, row, enter, x, y)
    invariant every stretch in stretches { is_behind(stretch, column, row, x, y) }

    // What's claimed of each stretch holds from when it's pushed.
    invariant every stretch in stretches {
      is_inside_its_cell(stretch, x, y) and fills_its_cell(stretch, x, y)
    }

    decreases full - enter

    leave_column = i128(x.exit_from(column)) * i128(y.span())
    leave_row = i128(y.exit_from(row)) * i128(x.span())
    is_at_corner =
      max(leave_column, leave_row) < full and meet_at_corner(leave_column, leave_row, x, y)

    // At a corner, it's the line that the path crosses more squarely that says where it steps.
    leave = if not is_at_corner {
      min(leave_column, leave_row)
    } else if x.span() >= y.span() {
      leave_column
    } else {
      leave_row
    }

    proof goes_through_cell(Stretch { column, row, enter, leave }, x, y)
    stretches.push(Stretch { column, row, enter, leave })
    if leave == full { return stretches }

    if is_at_corner or leave == leave_column { column += x.step() }
    if is_at_corner or leave == leave_row { row += y.step() }
    enter = leave
  }
}

// Whether a path that crosses a column's line and a row's line at these two points of its progress
// is within reach of the corner where they meet. Where it runs almost along a line it's within
// reach of many, so only one that's less than half a cell away counts.
fn meet_at_corner(at_column: i128, at_row: i128, x: Axis, y: Axis) -> Bool {
  gap = (at_column - at_row).abs()
  gap <= corner_reach * i128(max(x.span(), y.span()))
    and 2 * gap < i128(x.cell_size) * i128(y.span())
    and 2 * gap < i128(y.cell_size) * i128(x.span())
}

spec fn is_same_cell(a: Stretch, b: Stretch) -> Bool { a.column == b.column and a.row == b.row }

spec fn touches(a: Stretch, b: Stretch) -> Bool {
  (a.column - b.column).abs() <= 1 and (a.row - b.row).abs() <= 1
}

// A cell is convex, so it holds a stretch if it holds both ends of it.
spec fn is_inside_its_cell(stretch: Stretch, x: Axis, y: Axis) -> Bool {
  full = full_progress(x, y)
  x.holds(stretch.column, stretch.enter, full)
    and x.holds(stretch.column, stretch.leave, full)
    and y.holds(stretch.row, stretch.enter, full)
    and y.holds(stretch.row, stretch.leave, full)
}

// Whether the point that's `progress / full` of the way along the path is in this cell, or within 2
// units of it. Every term is multiplied by `full`, to keep it whole.
spec fn Axis.holds(self, cell: Int, progress: Int, full: Int) -> Bool {
  position = @start * full + (@end - @start) * progress
  (cell * @cell_size - 2) * full <= position <= ((cell + 1) * @cell_size + 2) * full
}

fn Axis.step(self) -> Int { (@end - @start).sign() }

// How far the path goes along this axis. If it doesn't move, this is 1 so that it can still scale
// the other axis.
fn Axis.span(self) -> Int { max((@end - @start).abs(), 1) }

// A path that starts on a grid line begins in the cell that it's heading into. One that stays on
// the line belongs to the higher cell, unless the line is the grid's far border.
fn Axis.first_cell(self) -> Int {
  if @end < @start { (@start - 1) / @cell_size } else { min(@start / @cell_size, @cells - 1) }
}

// How much of the span is behind the path when it leaves this cell, or ends in it.
fn Axis.exit_from(self, cell: Int) -> Int {
  if @end > @start {
    min((cell + 1) * @cell_size, @end) - @start
  } else if @end < @start {
    @start - max(cell * @cell_size, @end)
  } else {
    @span()
  }
}
