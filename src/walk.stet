// Walks a straight path through a grid, in whole numbers. Nothing here is rounded, so a path that
// meets a corner is never mistaken for one that just misses it.

part walk_proof

// Whole units, measured from the grid's origin.
pub type Distance = Int where 0 <= it <= 1 << 53

// A path as it's seen along one axis of a grid, whose `cells` cells are each `cell_size` long. Both
// of its ends are on the grid, which includes the border.
pub data Axis { start: Distance, end: Distance, cell_size: Distance, cells: Int }
  where cell_size >= 1, cells >= 1, max(start, end) <= i128(cells) * i128(cell_size)

// The part of a path that's inside one cell. `enter` and `leave` say how far along the path it
// begins and ends, on a scale from 0 to `full_progress`.
pub data Stretch { column: Int, row: Int, enter: i128, leave: i128 }

// The progress at the end of the path. On this scale, the path meets every grid line at a whole
// number.
pub fn full_progress(x: Axis, y: Axis) -> i128 { i128(x.span()) * i128(y.span()) }

// Returns the stretches of the path, from its start to its end.
pub fn walk(x: Axis, y: Axis) -> List<Stretch> {
  claim terminates
  claim result.size >= 1

  // The stretches cover the path in order, with no gap or overlap, and none of them is empty.
  claim result[0].enter == 0 and result[result.size - 1].leave == full_progress(x, y)
  claim every i in 1..result.size { result[i - 1].leave == result[i].enter }
  claim every stretch in result { 0 <= stretch.enter < stretch.leave <= full_progress(x, y) }

  // Each cell is on the grid, appears once, and touches the one before it.
  claim every stretch in result { 0 <= stretch.column < x.cells and 0 <= stretch.row < y.cells }
  claim every i in 0..result.size {
    every j in 0..i { not is_same_cell(result[j], result[i]) }
  }

  claim every i in 1..result.size { touches(result[i - 1], result[i]) }

  // No cell is credited with path that's outside it. As no stretch is empty, this leaves out the
  // cells that the path only touches at a corner.
  claim every stretch in result { is_inside_its_cell(stretch, x, y) }

  // Each stretch has all of the path that's in its cell.
  claim every stretch in result { fills_its_cell(stretch, x, y) }

  // A path that doesn't move has one cell.
  claim if x.start == x.end and y.start == y.end { result.size == 1 }

  full = full_progress(x, y)
  var stretches = List<Stretch>(), column = x.first_cell(), row = y.first_cell(), enter: i128 = 0
  loop {
    invariant x.is_on_the_way(column) and y.is_on_the_way(row)
    invariant x.entry_to(column) * y.span() <= enter < x.exit_from(column) * y.span()
    invariant y.entry_to(row) * x.span() <= enter < y.exit_from(row) * x.span()
    invariant every stretch in stretches { is_behind(stretch, column, row, x, y) }
    invariant enter
      == max(max(x.entry_to(column), 0) * y.span(), max(y.entry_to(row), 0) * x.span())

    // What's claimed of each stretch holds from when it's pushed.
    invariant every stretch in stretches {
      is_inside_its_cell(stretch, x, y) and fills_its_cell(stretch, x, y)
    }

    decreases full - enter

    leave_column = i128(x.exit_from(column)) * i128(y.span())
    leave_row = i128(y.exit_from(row)) * i128(x.span())
    leave = min(leave_column, leave_row)
    proof stays_in_cell(x, column, y.span(), enter)
    proof stays_in_cell(x, column, y.span(), leave)
    proof stays_in_cell(y, row, x.span(), enter)
    proof stays_in_cell(y, row, x.span(), leave)
    stretches.push(Stretch { column, row, enter, leave })
    if leave == full { return stretches }

    // At a corner both of these are true, which makes the step diagonal.
    if leave == leave_column { column += x.step() }
    if leave == leave_row { row += y.step() }
    enter = leave
  }
}

spec fn is_same_cell(a: Stretch, b: Stretch) -> Bool { a.column == b.column and a.row == b.row }

spec fn touches(a: Stretch, b: Stretch) -> Bool {
  (a.column - b.column).abs() <= 1 and (a.row - b.row).abs() <= 1
}

// A cell is convex, so it holds a stretch if it holds both ends of it.
spec fn is_inside_its_cell(stretch: Stretch, x: Axis, y: Axis) -> Bool {
  full = full_progress(x, y)
  x.holds(stretch.column, stretch.enter, full)
    and x.holds(stretch.column, stretch.leave, full)
    and y.holds(stretch.row, stretch.enter, full)
    and y.holds(stretch.row, stretch.leave, full)
}

// Whether the point that's `progress / full` of the way along the path is in this cell, or on its
// border. Every term is multiplied by `full`, to keep it whole.
spec fn Axis.holds(self, cell: Int, progress: Int, full: Int) -> Bool {
  position = @start * full + (@end - @start) * progress
  cell * @cell_size * full <= position <= (cell + 1) * @cell_size * full
}

fn Axis.step(self) -> Int { (@end - @start).sign() }

// How far the path goes along this axis. If it doesn't move, this is 1 so that it can still scale
// the other axis.
fn Axis.span(self) -> Int { max((@end - @start).abs(), 1) }

// A path that starts on a grid line begins in the cell that it's heading into. One that stays on
// the line belongs to the higher cell, unless the line is the grid's far border.
fn Axis.first_cell(self) -> Int {
  if @end < @start { (@start - 1) / @cell_size } else { min(@start / @cell_size, @cells - 1) }
}

// How much of the span is behind the path when it leaves this cell, or ends in it.
fn Axis.exit_from(self, cell: Int) -> Int {
  if @end > @start {
    min((cell + 1) * @cell_size, @end) - @start
  } else if @end < @start {
    @start - max(cell * @cell_size, @end)
  } else {
    @span()
  }
}
