// The geometry that `trace_path` is held to, in terms of the caller's own grid and places. It calls
// none of the code that it judges, so that one slip can't change both.

part of grid

pub spec fn Grid.has(self, cell: Cell) -> Bool {
  0 <= cell.column < @columns and 0 <= cell.row < @rows
}

spec fn Cell.touches(self, other: Cell) -> Bool {
  (@column - other.column).abs() <= 1 and (@row - other.row).abs() <= 1
}

// The nearest whole number of micrometres.
spec fn rounded(km: F64) -> Int { (km * 1e9).round().to_int() else 0 }

pub spec fn Grid.covers(self, place: Point) -> Bool {
  0 <= rounded(place.x) - rounded(@origin.x) <= @columns * rounded(@cell_km)
    and 0 <= rounded(place.y) - rounded(@origin.y) <= @rows * rounded(@cell_km)
}

// Where a grid line really is, with nothing rounded, as a distance from the grid's origin.
spec fn line_km(line: Int, cell_km: F64) -> F64 { F64(line) * cell_km }

// The most that rounding may move a place against a grid line: 10 micrometres, and 2 more for each
// cell before that line, since the cells' size is rounded too.
spec fn slack_km(line: Int) -> F64 { 1e-8 + F64(line) * 2e-9 }

// Whether a distance from the origin is between two grid lines, or within their slack.
spec fn is_about_between(km: F64, low: Int, high: Int, cell_km: F64) -> Bool {
  line_km(low, cell_km) - slack_km(low) <= km <= line_km(high, cell_km) + slack_km(high)
}

// Whether it's between them by more than their slack.
spec fn is_well_between(km: F64, low: Int, high: Int, cell_km: F64) -> Bool {
  line_km(low, cell_km) + slack_km(low) <= km <= line_km(high, cell_km) - slack_km(high)
}

spec fn Grid.nearly_covers(self, place: Point) -> Bool {
  is_about_between(place.x - @origin.x, 0, @columns, @cell_km)
    and is_about_between(place.y - @origin.y, 0, @rows, @cell_km)
}

spec fn Grid.clearly_covers(self, place: Point) -> Bool {
  is_well_between(place.x - @origin.x, 0, @columns, @cell_km)
    and is_well_between(place.y - @origin.y, 0, @rows, @cell_km)
}
