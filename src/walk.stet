// Walks a straight path through a grid, in whole numbers. Nothing here is rounded, so a path that
// meets a corner is never mistaken for one that just misses it.

// Whole units, measured from the grid's origin.
pub type Distance = Int where 0 <= it <= 1 << 53

// A path as it's seen along one axis of a grid, whose `cells` cells are each `cell_size` long. Both
// of its ends are on the grid, which includes the border.
pub data Axis { start: Distance, end: Distance, cell_size: Distance, cells: Int }
  where cell_size >= 1, cells >= 1, max(start, end) <= i128(cells) * i128(cell_size)

// The part of a path that's inside one cell. `enter` and `leave` say how far along the path it
// begins and ends, on a scale from 0 to `full_progress`.
pub data Stretch { column: Int, row: Int, enter: i128, leave: i128 }

// The progress at the end of the path. On this scale, the path meets every grid line at a whole
// number.
pub fn full_progress(x: Axis, y: Axis) -> i128 { i128(x.span()) * i128(y.span()) }

// Returns the stretches of the path, from its start to its end.
pub fn walk(x: Axis, y: Axis) -> List<Stretch> {
  full = full_progress(x, y)
  var stretches = List<Stretch>(), column = x.first_cell(), row = y.first_cell(), enter: i128 = 0
  loop {
    leave_column = i128(x.exit_from(column)) * i128(y.span())
    leave_row = i128(y.exit_from(row)) * i128(x.span())
    leave = min(leave_column, leave_row)
    stretches.push(Stretch { column, row, enter, leave })
    if leave == full { return stretches }

    // At a corner both of these are true, which makes the step diagonal.
    if leave == leave_column { column += x.step() }
    if leave == leave_row { row += y.step() }
    enter = leave
  }
}

fn Axis.step(self) -> Int { (@end - @start).sign() }

// How far the path goes along this axis. If it doesn't move, this is 1 so that it can still scale
// the other axis.
fn Axis.span(self) -> Int { max((@end - @start).abs(), 1) }

// A path that starts on a grid line begins in the cell that it's heading into. One that stays on
// the line belongs to the higher cell, unless the line is the grid's far border.
fn Axis.first_cell(self) -> Int {
  if @end < @start { (@start - 1) / @cell_size } else { min(@start / @cell_size, @cells - 1) }
}

// How much of the span is behind the path when it leaves this cell, or ends in it.
fn Axis.exit_from(self, cell: Int) -> Int {
  if @end > @start {
    min((cell + 1) * @cell_size, @end) - @start
  } else if @end < @start {
    @start - max(cell * @cell_size, @end)
  } else {
    @span()
  }
}
