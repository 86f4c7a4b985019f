// Lemmas about how far rounding can move a place or a length.

part of grid

// This needs saying because 0.0 and -0.0 are equal, but aren't the same float.
proof fn rounds_alike(a: F64, b: F64, origin_km: F64, cell_km: CellSize) {
  require a.abs() <= 1e6, b.abs() <= 1e6, origin_km.abs() <= 1e6

  claim if a == b {
    ticks_to(a, origin_km, cell_km) == ticks_to(b, origin_km, cell_km)
  }

  tick_is_about_a_micrometre(cell_km)
  if a == b {
    scales_alike(a - origin_km, b - origin_km, tick_scale(cell_km))
  }
}

proof fn scales_alike(a: F64, b: F64, scale: F64) {
  require a.abs() <= 2.01e6, a == b, is_tick_scale(scale)

  claim rounded(a * scale) == rounded(b * scale)
}

spec fn is_tick_scale(scale: F64) -> Bool { 0.99e9 <= scale <= 1.01e9 }

proof fn tick_is_about_a_micrometre(cell_km: CellSize) {
  claim 1 <= cell_ticks(cell_km) <= 1 << 50
  claim (F64(cell_ticks(cell_km)) - cell_km * 1e9).abs() <= 1.0
  claim is_tick_scale(tick_scale(cell_km))
}

proof fn rounds_closely(ticks: F64) {
  require ticks.abs() <= 2.1e15

  claim (F64(rounded(ticks)) - ticks).abs() <= 1.0
  claim rounded(ticks).abs() <= 1 << 51
}

// A place's distance from the origin.
proof fn offset_rounds_closely(km: F64, origin_km: F64, cell_km: CellSize) {
  require km.abs() <= 1e6, origin_km.abs() <= 1e6

  spec offset = ticks_to(km, origin_km, cell_km)

  claim offset.abs() <= 1 << 51
  claim (F64(offset) - (km - origin_km) * tick_scale(cell_km)).abs() <= 1.0

  tick_is_about_a_micrometre(cell_km)
  rounds_closely((km - origin_km) * tick_scale(cell_km))
}

// A grid line's distance from the origin. One that's farther than this is beyond every place.
proof fn line_rounds_closely(line: Int, cell_km: CellSize) {
  require 0 <= line <= Int.max_value()

  spec offset = line * cell_ticks(cell_km)

  claim if offset <= 1 << 52 {
    (F64(offset) - line_km(line, cell_km) * tick_scale(cell_km)).abs() <= 6.0
  }

  claim if offset > 1 << 52 { line_km(line, cell_km) >= 4e6 }

  tick_is_about_a_micrometre(cell_km)
  if offset > 1 << 52 {
    is_far(line, cell_ticks(cell_km), cell_km)
  } else {
    is_near(line, cell_ticks(cell_km), cell_km)
  }
}

proof fn is_near(line: Int, size: Int, cell_km: CellSize) {
  require 0 <= line, 1 <= size <= 1 << 50, line * size <= 1 << 52

  claim (F64(line * size) - line_km(line, cell_km) * (F64(size) / cell_km)).abs() <= 6.0
}

proof fn is_far(line: Int, size: Int, cell_km: CellSize) {
  require 0 <= line <= Int.max_value(), 1 <= size <= 1 << 50, line * size > 1 << 52
  require (F64(size) - cell_km * 1e9).abs() <= 1.0

  claim line_km(line, cell_km) >= 4e6

  // The first line that's this far has a product that's small enough for a float.
  first = (1 << 52) / size + 1
  prove first <= line and 1 << 52 < first * size <= 1 << 53
}

proof fn covers_closely(grid: Grid, place: Point) {
  require place.is_in_range()

  claim if grid.covers(place) { grid.nearly_covers(place) }
  claim if grid.clearly_covers(place) { grid.covers(place) }

  spans_closely(place.x, grid.origin.x, grid.cell_km, grid.columns)
  spans_closely(place.y, grid.origin.y, grid.cell_km, grid.rows)
}

proof fn spans_closely(km: F64, origin_km: F64, cell_km: CellSize, cells: CellCount) {
  require km.abs() <= 1e6, origin_km.abs() <= 1e6

  spec offset = ticks_to(km, origin_km, cell_km)
  spec width = cells * cell_ticks(cell_km)

  claim if 0 <= offset <= width { is_about_between(km - origin_km, 0, cells, cell_km) }
  claim if is_well_between(km - origin_km, 0, cells, cell_km) { 0 <= offset <= width }

  tick_is_about_a_micrometre(cell_km)
  offset_rounds_closely(km, origin_km, cell_km)
  line_rounds_closely(cells, cell_km)
  keeps_its_side(km - origin_km, offset, line_km(0, cell_km), 0, tick_scale(cell_km))
  if width <= 1 << 52 {
    keeps_its_side(km - origin_km, offset, line_km(cells, cell_km), width, tick_scale(cell_km))
  }
}

// Rounding only moves a place across a line that it's within the slack of.
proof fn keeps_its_side(km: F64, offset: Int, line_at_km: F64, line_offset: Int, scale: F64) {
  require km.abs() <= 2.1e6, offset.abs() <= 1 << 51, is_tick_scale(scale)
  require 0 <= line_offset <= 1 << 52, 0.0 <= line_at_km <= 1e26
  require (F64(offset) - km * scale).abs() <= 1.0
  require (F64(line_offset) - line_at_km * scale).abs() <= 6.0

  claim if km <= line_at_km - slack_km() { offset <= line_offset }
  claim if km >= line_at_km + slack_km() { offset >= line_offset }
  claim if offset <= line_offset { km <= line_at_km + slack_km() }
  claim if offset >= line_offset { km >= line_at_km - slack_km() }
}

spec fn is_course_of(course: Course, axis: Axis) -> Bool {
  course.start == axis.start
    and course.end == axis.end
    and course.cell_size == axis.cell_size
    and course.cells == axis.cells
}

spec fn is_share_of(share: Share, stretch: Stretch, full: Int) -> Bool {
  share.enter == stretch.enter and share.leave == stretch.leave and share.full == full
}

proof fn stretch_is_share(stretch: Stretch, x: Axis, y: Axis, across: Course, up: Course) {
  require is_course_of(across, x), is_course_of(up, y), x.cell_size == y.cell_size
  require walk.fills_its_cell(stretch, x, y)

  claim is_share_of(
    overlap(across.share_of(stretch.column), up.share_of(stretch.row), x.cell_size),
    stretch,
    walk.full_progress(x, y),
  )
}

proof fn fractions_add(enter: Int, leave: Int, full: Int) {
  require 0 <= enter <= leave <= full, 1 <= full <= 1 << 106

  claim 0.0 <= fraction(enter, full) <= 1.001
  claim 0.0 <= fraction(leave, full) <= 1.001
  claim 0.0 <= fraction(leave - enter, full) <= 1.001
  claim (fraction(enter, full) + fraction(leave - enter, full) - fraction(leave, full)).abs()
    <= 4e-15
}

spec fn is_divided(path: [Crossing], stretches: [Stretch], full: Int, whole_km: F64) -> Bool {
  path.size == stretches.size and every i, stretch in stretches {
    0 <= stretch.enter < stretch.leave <= full
      and stretch.enter == (if i == 0 { 0 } else { stretches[i - 1].leave })
      and is_share_of_length(
        path[i].length_km,
        whole_km,
        fraction(stretch.leave - stretch.enter, full),
      )
  }
}

proof fn lengths_add_up(path: [Crossing], stretches: [Stretch], full: Int, whole_km: F64) {
  require 1 <= full <= 1 << 106, 0.0 <= whole_km <= 3e6, 1 <= path.size <= 1 << 48
  require is_divided(path, stretches, full, whole_km), stretches[stretches.size - 1].leave == full

  claim if F64(path.size) * whole_km <= 1e8 { (total_km(path) - whole_km).abs() <= 1e-6 }

  lengths_so_far(path, stretches, full, whole_km, path.size)
  prove path[..path.size].size == path.size and identical(path[..path.size], path)
  prove (fraction(full, full) - 1.0).abs() <= 1e-15
  within_tolerance(total_km(path), path.size, whole_km, fraction(full, full))
}

proof fn within_tolerance(total: F64, count: Int, whole_km: F64, reached: F64) {
  require 1 <= count <= 1 << 48, 0.0 <= whole_km <= 3e6, (reached - 1.0).abs() <= 1e-15
  require is_running_total(total, count, whole_km, reached)

  claim if F64(count) * whole_km <= 1e8 { (total - whole_km).abs() <= 1e-6 }
}

// How far a sum of `count` lengths may be from the distance that they reach along the path.
spec fn is_running_total(km: F64, count: Int, whole_km: F64, reached: F64) -> Bool {
  km >= 0.0 and (km - whole_km * reached).abs() <= F64(count) * (whole_km * 9e-15 + 1e-25)
}

proof fn lengths_so_far(
  path: [Crossing],
  stretches: [Stretch],
  full: Int,
  whole_km: F64,
  count: Int,
) {
  require 1 <= full <= 1 << 106, 0.0 <= whole_km <= 3e6, 0 <= count <= path.size <= 1 << 48
  require is_divided(path, stretches, full, whole_km)

  claim is_running_total(
    total_km(path[..count]),
    count,
    whole_km,
    fraction(if count == 0 { 0 } else { stretches[count - 1].leave }, full),
  )
  decreases count

  if count > 0 {
    last = stretches[count - 1]
    lengths_so_far(path, stretches, full, whole_km, count - 1)
    fractions_add(last.enter, last.leave, full)
    one_more_length(
      total_km(path[..count - 1]),
      path[count - 1].length_km,
      count - 1,
      whole_km,
      fraction(last.enter, full),
      fraction(last.leave - last.enter, full),
      fraction(last.leave, full),
    )
    prove identical(
      total_km(path[..count]),
      total_km(path[..count - 1]) + path[count - 1].length_km,
    )
  }
}

proof fn one_more_length(
  total: F64,
  km: F64,
  count: Int,
  whole_km: F64,
  before: F64,
  part: F64,
  reached: F64,
) {
  require 0 <= count < 1 << 48, 0.0 <= whole_km <= 3e6
  require 0.0 <= before <= 1.001, 0.0 <= part <= 1.001, 0.0 <= reached <= 1.001
  require (before + part - reached).abs() <= 4e-15
  require is_running_total(total, count, whole_km, before), is_share_of_length(km, whole_km, part)

  claim is_running_total(total + km, count + 1, whole_km, reached)
}
