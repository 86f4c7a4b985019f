// The geometry that `trace_path` is held to, in terms of the caller's own grid and places. It calls
// none of the code that it judges, so that one slip can't change both.

part of grid

pub spec fn Grid.has(self, cell: Cell) -> Bool {
  0 <= cell.column < @columns and 0 <= cell.row < @rows
}

spec fn Cell.touches(self, other: Cell) -> Bool {
  (@column - other.column).abs() <= 1 and (@row - other.row).abs() <= 1
}

spec fn rounded(ticks: F64) -> Int { ticks.round().to_int() else 0 }

// A cell has as many ticks as the nearest whole number of micrometres.
spec fn cell_ticks(cell_km: F64) -> Int { rounded(cell_km * 1e9) }

spec fn tick_scale(cell_km: F64) -> F64 { F64(cell_ticks(cell_km)) / cell_km }

// The nearest whole number of ticks from the grid's origin.
spec fn ticks_to(km: F64, origin_km: F64, cell_km: F64) -> Int {
  rounded((km - origin_km) * tick_scale(cell_km))
}

pub spec fn Grid.covers(self, place: Point) -> Bool {
  0 <= ticks_to(place.x, @origin.x, @cell_km) <= @columns * cell_ticks(@cell_km)
    and 0 <= ticks_to(place.y, @origin.y, @cell_km) <= @rows * cell_ticks(@cell_km)
}

// Where a grid line really is, with nothing rounded, as a distance from the grid's origin.
spec fn line_km(line: Int, cell_km: F64) -> F64 { F64(line) * cell_km }

// The most that rounding may move a place against any grid line, which is 50 micrometres.
spec fn slack_km() -> F64 { 5e-8 }

// Whether a distance from the origin is between two grid lines, or within the slack.
spec fn is_about_between(km: F64, low: Int, high: Int, cell_km: F64) -> Bool {
  line_km(low, cell_km) - slack_km() <= km <= line_km(high, cell_km) + slack_km()
}

// Whether it's between them by more than the slack.
spec fn is_well_between(km: F64, low: Int, high: Int, cell_km: F64) -> Bool {
  line_km(low, cell_km) + slack_km() <= km <= line_km(high, cell_km) - slack_km()
}

spec fn Grid.nearly_covers(self, place: Point) -> Bool {
  is_about_between(place.x - @origin.x, 0, @columns, @cell_km)
    and is_about_between(place.y - @origin.y, 0, @rows, @cell_km)
}

spec fn Grid.clearly_covers(self, place: Point) -> Bool {
  is_well_between(place.x - @origin.x, 0, @columns, @cell_km)
    and is_well_between(place.y - @origin.y, 0, @rows, @cell_km)
}

// The path along one axis, in whole ticks from the grid's origin.
spec data Course { start: Int, end: Int, cell_size: Int, cells: Int }

spec fn Grid.x_course(self, from: Point, to: Point) -> Course {
  Course {
    start: ticks_to(from.x, @origin.x, @cell_km),
    end: ticks_to(to.x, @origin.x, @cell_km),
    cell_size: cell_ticks(@cell_km),
    cells: @columns,
  }
}

spec fn Grid.y_course(self, from: Point, to: Point) -> Course {
  Course {
    start: ticks_to(from.y, @origin.y, @cell_km),
    end: ticks_to(to.y, @origin.y, @cell_km),
    cell_size: cell_ticks(@cell_km),
    cells: @rows,
  }
}

// The part of a path from `enter / full` of the way along it to `leave / full`. It's empty unless
// `enter < leave`.
spec data Share { enter: Int, leave: Int, full: Int }

// The part of the path that's in one column, or one row. A path that stays on a grid line belongs
// to the higher cell, unless the line is the grid's far border.
spec fn Course.share_of(self, cell: Int) -> Share {
  low = cell * @cell_size
  high = low + @cell_size
  if @start < @end {
    Share { enter: max(low, @start) - @start, leave: min(high, @end) - @start, full: @end - @start }
  } else if @end < @start {
    Share { enter: @start - min(high, @start), leave: @start - max(low, @end), full: @start - @end }
  } else {
    is_inside = low <= @start < high or (@start == high and cell == @cells - 1)
    Share { enter: 0, leave: if is_inside { 1 } else { 0 }, full: 1 }
  }
}

// The part of the path that's in a cell is where it's in both the cell's column and its row.
spec fn Grid.share_of(self, cell: Cell, from: Point, to: Point) -> Share {
  overlap(
    @x_course(from, to).share_of(cell.column),
    @y_course(from, to).share_of(cell.row),
    cell_ticks(@cell_km),
  )
}

// An end of it that's by a corner is moved to that corner.
spec fn overlap(a: Share, b: Share, cell_size: Int) -> Share {
  (enter_a, enter_b) = (a.enter * b.full, b.enter * a.full)
  (leave_a, leave_b) = (a.leave * b.full, b.leave * a.full)
  exact = Share {
    enter: max(enter_a, enter_b),
    leave: min(leave_a, leave_b),
    full: a.full * b.full,
  }

  if exact.enter >= exact.leave { return exact }

  Share {
    enter: corner(enter_a, enter_b, a.full, b.full, cell_size) else exact.enter,
    leave: corner(leave_a, leave_b, a.full, b.full, cell_size) else exact.leave,
    full: exact.full,
  }
}

// A path goes through a corner if, where it crosses one of the corner's lines more squarely, it's
// within 2 ticks of the other, and crosses that less than half a cell away. It crosses them
// at `a` and `b`, on a scale up to the product of how far it goes along the two axes.
spec fn corner(a: Int, b: Int, span_a: Int, span_b: Int, cell_size: Int) -> Int? {
  is_by_corner = 0 < min(a, b)
    and max(a, b) < span_a * span_b
    and (a - b).abs() <= 2 * max(span_a, span_b)
    and 2 * (a - b).abs() < cell_size * span_b
    and 2 * (a - b).abs() < cell_size * span_a

  if not is_by_corner { none } else if span_a >= span_b { a } else { b }
}

// Whether these cells' shares make up the whole path, in order, with no gap or overlap. None is
// empty, which leaves out a cell that the path only touches.
spec fn Grid.shares_out(self, path: [Crossing], from: Point, to: Point) -> Bool {
  path.size >= 1 and every i, crossing in path {
    share = @share_of(crossing.cell, from, to)
    share.enter < share.leave
      and share.enter == (if i == 0 { 0 } else { @share_of(path[i - 1].cell, from, to).leave })
      and (i < path.size - 1 or share.leave == share.full)
  }
}

spec fn distance_km(from: Point, to: Point) -> F64 {
  ((to.x - from.x) * (to.x - from.x) + (to.y - from.y) * (to.y - from.y)).sqrt()
}

// `part / whole` as a float, for numbers up to 2^106. They're converted in two halves, as proofs
// know nothing about converting more than 64 bits.
spec fn fraction(part: Int, whole: Int) -> F64 { halves_to_float(part) / halves_to_float(whole) }

spec fn halves_to_float(n: Int) -> F64 {
  if 0 <= n <= 1 << 106 { F64(n / (1 << 53)) * F64(1 << 53) + F64(n % (1 << 53)) } else { 0.0 }
}

// Whether a cell's length is its share of the path's, to 15 digits.
spec fn Grid.measures(self, crossing: Crossing, from: Point, to: Point) -> Bool {
  share = @share_of(crossing.cell, from, to)
  is_share_of_length(
    crossing.length_km,
    distance_km(from, to),
    fraction(share.leave - share.enter, share.full),
  )
}

spec fn is_share_of_length(km: F64, whole_km: F64, part: F64) -> Bool {
  km >= 0.0 and (km - whole_km * part).abs() <= 1e-15 * (whole_km * part) + 1e-30
}

spec fn total_km(path: [Crossing]) -> F64 { path.sum(crossing => crossing.length_km) }

// The place that's this part of the way along the path.
spec fn is_along(place: Point, from: Point, to: Point, part: F64) -> Bool {
  place.x == from.x + (to.x - from.x) * part and place.y == from.y + (to.y - from.y) * part
}

// Whether a crossing's entry and exit are the ends of its cell's share of the path.
spec fn Grid.locates(self, crossing: Crossing, from: Point, to: Point) -> Bool {
  share = @share_of(crossing.cell, from, to)
  is_along(crossing.entry, from, to, fraction(share.enter, share.full))
    and is_along(crossing.exit, from, to, fraction(share.leave, share.full))
}

spec fn Grid.nearly_holds(self, cell: Cell, place: Point) -> Bool {
  @has(cell)
    and is_about_between(place.x - @origin.x, cell.column, cell.column + 1, @cell_km)
    and is_about_between(place.y - @origin.y, cell.row, cell.row + 1, @cell_km)
}
