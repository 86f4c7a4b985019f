// Lemmas about how far rounding can move a place or a length.

part of grid

// This needs saying because 0.0 and -0.0 are equal, but aren't the same float.
proof fn rounds_alike(a: F64, b: F64) {
  require a.abs() <= 1e6, b.abs() <= 1e6

  claim if a == b { rounded(a) == rounded(b) }
}

proof fn rounds_closely(km: F64) {
  require km.abs() <= 1e6

  claim (F64(rounded(km)) - km * 1e9).abs() <= 1.0
  claim rounded(km).abs() <= 1 << 50
}

// A place's distance from the origin.
proof fn offset_rounds_closely(km: F64, origin_km: F64) {
  require km.abs() <= 1e6, origin_km.abs() <= 1e6

  spec offset = rounded(km) - rounded(origin_km)

  claim offset.abs() <= 1 << 51
  claim (F64(offset) - (km - origin_km) * 1e9).abs() <= 4.0

  rounds_closely(km)
  rounds_closely(origin_km)
}

// A grid line's distance from the origin. One that's farther than this is beyond every place.
proof fn line_rounds_closely(line: Int, cell_km: CellSize) {
  require 0 <= line <= Int.max_value()

  spec offset = line * rounded(cell_km)

  claim if offset <= 1 << 52 {
    (F64(offset) - line_km(line, cell_km) * 1e9).abs() <= 3.0 + F64(line) * 1.1
  }

  claim if offset > 1 << 52 { line_km(line, cell_km) + slack_km(line) >= 4e6 }

  rounds_closely(cell_km)
  prove rounded(cell_km) >= 1
  if offset > 1 << 52 { is_far(line, rounded(cell_km), cell_km) }
}

proof fn is_far(line: Int, size: Int, cell_km: CellSize) {
  require 0 <= line <= Int.max_value(), 1 <= size <= 1 << 50, line * size > 1 << 52
  require (F64(size) - cell_km * 1e9).abs() <= 1.0

  claim line_km(line, cell_km) + slack_km(line) >= 4e6

  // The first line that's this far has a product that's small enough for a float.
  first = (1 << 52) / size + 1
  prove first <= line and 1 << 52 < first * size <= 1 << 53
  prove F64(first * size) >= 4.5e15
  prove F64(first) * F64(size) >= 4.45e15
  prove F64(first) <= F64(line) * 1.001
  prove F64(line) * F64(size) >= 4.4e15
  prove F64(line) * (cell_km + 2e-9) >= 4.3e6
}

proof fn covers_closely(grid: Grid, place: Point) {
  require place.is_in_range()

  claim if grid.covers(place) { grid.nearly_covers(place) }
  claim if grid.clearly_covers(place) { grid.covers(place) }

  spans_closely(place.x, grid.origin.x, grid.cell_km, grid.columns)
  spans_closely(place.y, grid.origin.y, grid.cell_km, grid.rows)
}

proof fn spans_closely(km: F64, origin_km: F64, cell_km: CellSize, cells: CellCount) {
  require km.abs() <= 1e6, origin_km.abs() <= 1e6

  spec is_on = 0 <= rounded(km) - rounded(origin_km) <= cells * rounded(cell_km)

  claim if is_on { is_about_between(km - origin_km, 0, cells, cell_km) }
  claim if is_well_between(km - origin_km, 0, cells, cell_km) { is_on }

  offset_rounds_closely(km, origin_km)
  line_rounds_closely(cells, cell_km)
  if is_well_between(km - origin_km, 0, cells, cell_km) {
    prove km - origin_km >= 9e-9
    prove rounded(km) - rounded(origin_km) >= 0
    if cells * rounded(cell_km) <= 1 << 52 {
      is_before_line(
        km - origin_km,
        rounded(km) - rounded(origin_km),
        line_km(cells, cell_km),
        cells * rounded(cell_km),
        cells,
      )
    }
  }
}

proof fn is_before_line(km: F64, offset: Int, line_at_km: F64, line_offset: Int, line: Int) {
  require km.abs() <= 2.1e6,
    offset.abs() <= 1 << 51,
    0 <= line <= line_offset <= 1 << 52,
    0.0 <= line_at_km <= 1e26
  require (F64(offset) - km * 1e9).abs() <= 4.0
  require (F64(line_offset) - line_at_km * 1e9).abs() <= 3.0 + F64(line) * 1.1
  require km <= line_at_km - slack_km(line)

  claim offset <= line_offset

  prove line_at_km <= 1e7
  prove F64(offset) <= F64(line_offset)
}

spec fn is_course_of(course: Course, axis: Axis) -> Bool {
  course.start == axis.start
    and course.end == axis.end
    and course.cell_size == axis.cell_size
    and course.cells == axis.cells
}

spec fn is_share_of(share: Share, stretch: Stretch, full: Int) -> Bool {
  share.enter == stretch.enter and share.leave == stretch.leave and share.full == full
}

proof fn stretch_is_share(stretch: Stretch, x: Axis, y: Axis, across: Course, up: Course) {
  require is_course_of(across, x), is_course_of(up, y), walk.fills_its_cell(stretch, x, y)

  claim is_share_of(
    overlap(across.share_of(stretch.column), up.share_of(stretch.row)),
    stretch,
    walk.full_progress(x, y),
  )
}
