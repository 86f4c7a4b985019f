// The terms of the walk's loop invariants, and a lemma for them.

part of walk

// Whether the path crosses this cell, as far as this axis can tell.
spec fn Axis.is_on_the_way(self, cell: Int) -> Bool {
  low = cell * @cell_size
  high = low + @cell_size
  0 <= cell < @cells
    and if @end > @start {
      low < @end and @start < high
    } else if @end < @start {
      low < @start and @end < high
    } else {
      low <= @start < high or (@start == high and cell == @cells - 1)
    }
}

// How much of the span is behind the path when it enters this cell. It may be negative for the
// first.
spec fn Axis.entry_to(self, cell: Int) -> Int {
  if @end > @start {
    cell * @cell_size - @start
  } else if @end < @start {
    @start - (cell + 1) * @cell_size
  } else {
    0
  }
}

// Whether a stretch runs from where the path enters its cell, or starts, to where it leaves or
// ends.
pub spec fn fills_its_cell(stretch: Stretch, x: Axis, y: Axis) -> Bool {
  (column, row) = (stretch.column, stretch.row)
  x.is_on_the_way(column)
    and y.is_on_the_way(row)
    and stretch.enter
      == max(max(x.entry_to(column), 0) * y.span(), max(y.entry_to(row), 0) * x.span())
    and stretch.leave == min(x.exit_from(column) * y.span(), y.exit_from(row) * x.span())
}

// Numbers the cells so that each step goes up, which is why no cell comes twice.
spec fn Axis.rank(self, cell: Int) -> Int {
  if @end < @start { -cell } else { cell }
}

spec fn is_behind(stretch: Stretch, column: Int, row: Int, x: Axis, y: Axis) -> Bool {
  x.rank(stretch.column) + y.rank(stretch.row) < x.rank(column) + y.rank(row)
}

// The path is in a cell from when it enters until it leaves. `scale` is the other axis's span.
proof fn stays_in_cell(axis: Axis, cell: Int, scale: Int, progress: Int) {
  require scale >= 1, axis.is_on_the_way(cell)
  require axis.entry_to(cell) * scale <= progress <= axis.exit_from(cell) * scale
  claim axis.holds(cell, progress, axis.span() * scale)

  mul_monotonic(axis.entry_to(cell) * scale, progress, axis.span())
  mul_monotonic(progress, axis.exit_from(cell) * scale, axis.span())
}
