// The terms of the walk's loop invariants, and lemmas for them.

part of walk

// Whether the path crosses this cell, as far as this axis can tell.
spec fn Axis.is_on_the_way(self, cell: Int) -> Bool {
  low = cell * @cell_size
  high = low + @cell_size
  0 <= cell < @cells
    and if @end > @start {
      low < @end and @start < high
    } else if @end < @start {
      low < @start and @end < high
    } else {
      low <= @start < high or (@start == high and cell == @cells - 1)
    }
}

// How much of the span is behind the path when it enters this cell. It may be negative for the
// first.
spec fn Axis.entry_to(self, cell: Int) -> Int {
  if @end > @start {
    cell * @cell_size - @start
  } else if @end < @start {
    @start - (cell + 1) * @cell_size
  } else {
    0
  }
}

// Whether the path crosses a column's line and a row's line so close together that it's at a
// corner.
spec fn is_corner(at_column: Int, at_row: Int, x: Axis, y: Axis) -> Bool {
  gap = (at_column - at_row).abs()
  0 < min(at_column, at_row)
    and max(at_column, at_row) < x.span() * y.span()
    and gap <= 2 * max(x.span(), y.span())
    and 2 * gap < x.cell_size * y.span()
    and 2 * gap < y.cell_size * x.span()
}

// Where the path steps, if those two lines make a corner.
spec fn corner_or(otherwise: Int, at_column: Int, at_row: Int, x: Axis, y: Axis) -> Int {
  if not is_corner(at_column, at_row, x, y) {
    otherwise
  } else if x.span() >= y.span() {
    at_column
  } else {
    at_row
  }
}

// The progress at which the path enters a column or a row, or starts, and at which it leaves or
// ends.
spec fn Axis.enters(self, cell: Int, other: Axis) -> Int { max(@entry_to(cell), 0) * other.span() }
spec fn Axis.leaves(self, cell: Int, other: Axis) -> Int { @exit_from(cell) * other.span() }

// Whether the path runs through this cell, and its stretch there begins at `enter`.
spec fn has_entered(column: Int, row: Int, enter: Int, x: Axis, y: Axis) -> Bool {
  x.is_on_the_way(column)
    and y.is_on_the_way(row)
    and max(x.enters(column, y), y.enters(row, x)) < min(x.leaves(column, y), y.leaves(row, x))
    and enter == corner_or(
      max(x.enters(column, y), y.enters(row, x)),
      x.enters(column, y),
      y.enters(row, x),
      x,
      y,
    )
    and not is_corner(x.enters(column, y), y.leaves(row, x), x, y)
    and not is_corner(x.leaves(column, y), y.enters(row, x), x, y)
}

// Whether a stretch runs from where the path enters its cell, or starts, to where it leaves or
// ends.
pub spec fn fills_its_cell(stretch: Stretch, x: Axis, y: Axis) -> Bool {
  (column, row) = (stretch.column, stretch.row)
  has_entered(column, row, stretch.enter, x, y)
    and stretch.leave == corner_or(
      min(x.leaves(column, y), y.leaves(row, x)),
      x.leaves(column, y),
      y.leaves(row, x),
      x,
      y,
    )
}

// Numbers the cells so that each step goes up, which is why no cell comes twice.
spec fn Axis.rank(self, cell: Int) -> Int {
  if @end < @start { -cell } else { cell }
}

spec fn is_behind(stretch: Stretch, column: Int, row: Int, x: Axis, y: Axis) -> Bool {
  x.rank(stretch.column) + y.rank(stretch.row) < x.rank(column) + y.rank(row)
}

// A stretch is inside its cell, and the next begins where it ends.
proof fn goes_through_cell(stretch: Stretch, x: Axis, y: Axis) {
  spec column = stretch.column
  spec row = stretch.row
  spec is_at_corner = is_corner(x.leaves(column, y), y.leaves(row, x), x, y)

  require fills_its_cell(stretch, x, y)

  claim 0 <= stretch.enter < stretch.leave <= x.span() * y.span()
  claim is_inside_its_cell(stretch, x, y)
  claim if stretch.leave < x.span() * y.span() {
    has_entered(
      if is_at_corner or stretch.leave == x.leaves(column, y) { column + x.step() } else { column },
      if is_at_corner or stretch.leave == y.leaves(row, x) { row + y.step() } else { row },
      stretch.leave,
      x,
      y,
    )
  }

  next_cell_follows(x, column, y)
  next_cell_follows(y, row, x)
  stays_in_cell(x, column, y.span(), stretch.enter)
  stays_in_cell(x, column, y.span(), stretch.leave)
  stays_in_cell(y, row, x.span(), stretch.enter)
  stays_in_cell(y, row, x.span(), stretch.leave)
}

// Unless the path ends in this cell, it goes on to the next, for a whole cell or until it ends.
proof fn next_cell_follows(axis: Axis, cell: Int, other: Axis) {
  spec full = axis.span() * other.span()
  spec next = cell + axis.step()

  require axis.is_on_the_way(cell)

  claim axis.entry_to(cell) * other.span() <= axis.enters(cell, other)
  claim 0 <= axis.enters(cell, other) < axis.leaves(cell, other) <= full
  claim if axis.leaves(cell, other) < full {
    axis.is_on_the_way(next)
      and axis.enters(next, other) == axis.leaves(cell, other)
      and axis.leaves(next, other)
        == min(axis.leaves(cell, other) + axis.cell_size * other.span(), full)
  }

  if axis.leaves(cell, other) < full {
    min_scales(
      axis.exit_from(cell),
      axis.cell_size,
      axis.span(),
      axis.exit_from(next),
      other.span(),
    )
  }
}

proof fn min_scales(a: Int, b: Int, most: Int, least: Int, scale: Int) {
  require scale >= 1, least == min(a + b, most)

  claim least * scale == min(a * scale + b * scale, most * scale)
}

// The path is by a cell from just before it enters until just after it leaves. `scale` is the other
// axis's span.
proof fn stays_in_cell(axis: Axis, cell: Int, scale: Int, progress: Int) {
  require scale >= 1, axis.is_on_the_way(cell)
  require (axis.entry_to(cell) - 2) * scale <= progress <= (axis.exit_from(cell) + 2) * scale
  claim axis.holds(cell, progress, axis.span() * scale)

  mul_monotonic((axis.entry_to(cell) - 2) * scale, progress, axis.span())
  mul_monotonic(progress, (axis.exit_from(cell) + 2) * scale, axis.span())
}
