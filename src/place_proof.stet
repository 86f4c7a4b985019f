// Shows that a crossing's entry and exit, which are worked out in floats, are inside its cell. The
// bounds are in ticks, unless they're on a number whose name ends in km.

part of grid

proof fn crossing_is_in_cell(grid: Grid, crossing: Crossing, from: Point, to: Point) {
  require from.is_in_range(), to.is_in_range()
  require grid.has(crossing.cell), grid.locates(crossing, from, to)
  require grid.share_of(crossing.cell, from, to).enter
    < grid.share_of(crossing.cell, from, to).leave

  claim grid.nearly_holds(crossing.cell, crossing.entry)
  claim grid.nearly_holds(crossing.cell, crossing.exit)

  share = grid.share_of(crossing.cell, from, to)
  place_is_in_cell(grid, crossing.cell, from, to, crossing.entry, share.enter)
  place_is_in_cell(grid, crossing.cell, from, to, crossing.exit, share.leave)
}

proof fn place_is_in_cell(
  grid: Grid,
  cell: Cell,
  from: Point,
  to: Point,
  place: Point,
  progress: Int,
) {
  spec share = grid.share_of(cell, from, to)

  require from.is_in_range(), to.is_in_range(), grid.has(cell)
  require share.enter <= progress <= share.leave, share.enter < share.leave
  require is_along(place, from, to, fraction(progress, share.full))

  claim grid.nearly_holds(cell, place)

  (across, up) = (grid.x_course(from, to), grid.y_course(from, to))
  (x, y) = (across.share_of(cell.column), up.share_of(cell.row))
  span_fits(from.x, to.x, grid.origin.x, grid.cell_km)
  span_fits(from.y, to.y, grid.origin.y, grid.cell_km)
  overlap_is_by_both(x, y, cell_ticks(grid.cell_km))
  fraction_is_by(x.enter, x.leave, x.full, y.full, progress, share.full)
  fraction_is_by(y.enter, y.leave, y.full, x.full, progress, share.full)
  part = fraction(progress, share.full)
  is_in_band(across, cell.column, from.x, to.x, grid.origin.x, grid.cell_km, part, place.x)
  is_in_band(up, cell.row, from.y, to.y, grid.origin.y, grid.cell_km, part, place.y)
}

// A step through a corner takes a cell's share at most 2 beyond its column's or its row's.
proof fn overlap_is_by_both(a: Share, b: Share, cell_size: Int) {
  spec both = overlap(a, b, cell_size)

  require 0 <= a.enter, a.leave <= a.full, 1 <= a.full, 0 <= b.enter, b.leave <= b.full, 1 <= b.full
  require both.enter < both.leave

  claim a.enter < a.leave and b.enter < b.leave and both.full == a.full * b.full
  claim max(a.enter - 2, 0) * b.full <= both.enter
    and both.leave <= min(a.leave + 2, a.full) * b.full
  claim max(b.enter - 2, 0) * a.full <= both.enter
    and both.leave <= min(b.leave + 2, b.full) * a.full
}

// `scale` is the other axis's span.
proof fn fraction_is_by(low: Int, high: Int, span: Int, scale: Int, progress: Int, full: Int) {
  spec wider = (max(low - 2, 0), min(high + 2, span))

  require 0 <= low <= high <= span, 1 <= span <= 1 << 51, 1 <= scale <= 1 << 51
  require wider.0 * scale <= progress <= wider.1 * scale, full == span * scale

  claim 0.0 <= fraction(progress, full) <= 1.001
  claim F64(low) - 15.0 <= F64(span) * fraction(progress, full) <= F64(high) + 15.0

  fraction_is_between(wider.0, wider.1, span, scale, progress, full)
  widens(low, high, wider.0, wider.1, F64(span) * fraction(progress, full))
}

proof fn widens(low: Int, high: Int, lower: Int, higher: Int, at: F64) {
  require 0 <= low <= 1 << 51,
    0 <= high <= 1 << 51,
    low - 2 <= lower <= low,
    high <= higher <= high + 2
  require F64(lower) - 12.0 <= at <= F64(higher) + 12.0

  claim F64(low) - 15.0 <= at <= F64(high) + 15.0
}

proof fn fraction_is_between(low: Int, high: Int, span: Int, scale: Int, progress: Int, full: Int) {
  require 0 <= low <= high <= span, 1 <= span <= 1 << 51, 1 <= scale <= 1 << 51
  require low * scale <= progress <= high * scale, full == span * scale

  claim 0.0 <= fraction(progress, full) <= 1.001
  claim F64(low) - 12.0 <= F64(span) * fraction(progress, full) <= F64(high) + 12.0

  prove 0 <= low * scale and high * scale <= full and 1 <= full <= 1 << 102

  fractions_add(progress, progress, full)
  fractions_rise(low * scale, progress, full)
  fractions_rise(progress, high * scale, full)
  fraction_cancels(low, span, scale)
  fraction_cancels(high, span, scale)
}

proof fn fractions_rise(a: Int, b: Int, full: Int) {
  require 0 <= a <= b <= full, 1 <= full <= 1 << 106

  claim 0.0 <= fraction(a, full) <= fraction(b, full) + 1e-15
  claim fraction(b, full) <= 1.001
}

proof fn fraction_cancels(part: Int, span: Int, scale: Int) {
  require 0 <= part <= span, 1 <= span <= 1 << 51, 1 <= scale <= 1 << 51

  claim (F64(span) * fraction(part * scale, span * scale) - F64(part)).abs() <= 7.0

  converts_product(part, scale)
  converts_product(span, scale)
  quotient_cancels(
    F64(part),
    F64(span),
    F64(scale),
    halves_to_float(part * scale),
    halves_to_float(span * scale),
  )
}

proof fn quotient_cancels(part: F64, span: F64, scale: F64, above: F64, below: F64) {
  require part == 0.0 or 0.9 <= part <= 2.3e15, 0.9 <= span <= 2.3e15, 0.9 <= scale <= 2.3e15
  require 0.0 <= above <= 1e33, (above - part * scale).abs() <= 7e-16 * (part * scale)
  require 0.5 <= below <= 1e33, (below - span * scale).abs() <= 7e-16 * (span * scale)

  claim (span * (above / below) - part).abs() <= 7.0

  if part != 0.0 { divides_out(part, span, scale, above, below) }
}

proof fn divides_out(part: F64, span: F64, scale: F64, above: F64, below: F64) {
  require 0.9 <= part <= 2.3e15, 0.9 <= span <= 2.3e15, 0.9 <= scale <= 2.3e15
  require 0.5 <= above <= 1e33, (above - part * scale).abs() <= 7e-16 * (part * scale)
  require 0.5 <= below <= 1e33, (below - span * scale).abs() <= 7e-16 * (span * scale)

  claim (span * (above / below) - part).abs() <= 7.0

  prove (above / scale - part).abs() <= 1e-15 * part
  prove (below / scale - span).abs() <= 1e-15 * span
  prove (span * ((above / scale) / (below / scale)) - part).abs() <= 3e-15 * part
  prove (above / below - (above / scale) / (below / scale)).abs() <= 6e-16 * (above / below)
}

proof fn converts_product(a: Int, b: Int) {
  require 0 <= a <= 1 << 51, 0 <= b <= 1 << 51

  claim (halves_to_float(a * b) - F64(a) * F64(b)).abs() <= 7e-16 * (F64(a) * F64(b))
}

// The same for one axis, where a band is a column or a row.
proof fn is_in_band(
  course: Course,
  cell: Int,
  from_km: F64,
  to_km: F64,
  origin_km: F64,
  cell_km: CellSize,
  part: F64,
  km: F64,
) {
  spec share = course.share_of(cell)

  require from_km.abs() <= 1e6,
    to_km.abs() <= 1e6,
    origin_km.abs() <= 1e6,
    0 <= cell < Int.max_value()
  require course.start == ticks_to(from_km, origin_km, cell_km)
  require course.end == ticks_to(to_km, origin_km, cell_km)
  require course.cell_size == cell_ticks(cell_km)
  require 0 <= share.enter < share.leave <= share.full <= 1 << 51, 0.0 <= part <= 1.001
  require F64(share.enter) - 15.0 <= F64(share.full) * part <= F64(share.leave) + 15.0
  require km == from_km + (to_km - from_km) * part

  claim is_about_between(km - origin_km, cell, cell + 1, cell_km)

  scale = tick_scale(cell_km)
  offset_rounds_closely(from_km, origin_km, cell_km)
  offset_rounds_closely(to_km, origin_km, cell_km)
  tick_is_about_a_micrometre(cell_km)
  offset_fits_a_float(course.start)
  (low, high) = (cell * course.cell_size, (cell + 1) * course.cell_size)
  prove 0 <= low <= 1 << 51 and low <= high <= 1 << 52
  line_rounds_closely(cell, cell_km)
  line_rounds_closely(cell + 1, cell_km)
  at = F64(course.start) + F64(course.end - course.start) * part
  step_rounds_closely(from_km, to_km, origin_km, course.start, course.end, scale)
  offset_fits_a_float(course.end - course.start)
  interpolates_closely(
    from_km,
    to_km,
    origin_km,
    F64(course.start),
    F64(course.end - course.start),
    part,
    km,
    scale,
  )
  stays_in_band(course.start, course.end, low, high, share.enter, share.leave, part)
  is_past_line(km - origin_km, at, low, line_km(cell, cell_km), scale)
  is_short_of_line(km - origin_km, at, high, line_km(cell + 1, cell_km), scale)
}

proof fn stays_in_band(
  start: Int,
  end: Int,
  low: Int,
  high: Int,
  enter: Int,
  leave: Int,
  part: F64,
) {
  spec span = max((end - start).abs(), 1)

  require start.abs() <= 1 << 51, span <= 1 << 51, 0 <= low <= high <= 1 << 52, 0.0 <= part <= 1.001
  require 0 <= enter <= leave <= span, F64(enter) - 15.0 <= F64(span) * part <= F64(leave) + 15.0
  require if start < end { low <= start + enter and start + leave <= high }
  require if end < start { low <= start - leave and start - enter <= high }
  require if start == end { low <= start <= high }

  claim F64(low) - 21.0 <= F64(start) + F64(end - start) * part <= F64(high) + 21.0

  moved = F64(end - start) * part

  // The path goes up this axis, or down it, or stays where it is.
  if start < end {
    prove F64(enter) - 15.0 <= moved <= F64(leave) + 15.0
  } else if end < start {
    prove (moved + F64(span) * part).abs() <= 1.5
    prove F64(enter) - 18.0 <= -moved <= F64(leave) + 18.0
  } else {
    prove moved == 0.0
  }
}

proof fn is_past_line(km: F64, at: F64, line_offset: Int, line_at_km: F64, scale: F64) {
  require km.abs() <= 5e6,
    at.abs() <= 5e15,
    0 <= line_offset <= 1 << 52,
    is_tick_scale(scale),
    0.0 <= line_at_km <= 1e26
  require (km * scale - at).abs() <= 15.0, F64(line_offset) - 21.0 <= at
  require (F64(line_offset) - line_at_km * scale).abs() <= 6.0

  claim line_at_km - slack_km() <= km
}

proof fn is_short_of_line(km: F64, at: F64, line_offset: Int, line_at_km: F64, scale: F64) {
  require km.abs() <= 5e6,
    at.abs() <= 5e15,
    0 <= line_offset <= 1 << 52,
    is_tick_scale(scale),
    0.0 <= line_at_km <= 1e26
  require (km * scale - at).abs() <= 15.0, at <= F64(line_offset) + 21.0
  require (F64(line_offset) - line_at_km * scale).abs() <= 6.0

  claim km <= line_at_km + slack_km()
}

proof fn span_fits(from_km: F64, to_km: F64, origin_km: F64, cell_km: CellSize) {
  spec start = ticks_to(from_km, origin_km, cell_km)
  spec end = ticks_to(to_km, origin_km, cell_km)

  require from_km.abs() <= 1e6, to_km.abs() <= 1e6, origin_km.abs() <= 1e6

  claim (end - start).abs() <= 1 << 51

  tick_is_about_a_micrometre(cell_km)
  offset_rounds_closely(from_km, origin_km, cell_km)
  offset_rounds_closely(to_km, origin_km, cell_km)
  step_rounds_closely(from_km, to_km, origin_km, start, end, tick_scale(cell_km))
}

proof fn step_rounds_closely(
  from_km: F64,
  to_km: F64,
  origin_km: F64,
  start: Int,
  end: Int,
  scale: F64,
) {
  require from_km.abs() <= 1e6, to_km.abs() <= 1e6, origin_km.abs() <= 1e6, is_tick_scale(scale)
  require start.abs() <= 1 << 51, (F64(start) - (from_km - origin_km) * scale).abs() <= 1.0
  require end.abs() <= 1 << 51, (F64(end) - (to_km - origin_km) * scale).abs() <= 1.0

  claim (F64(end - start) - (to_km - from_km) * scale).abs() <= 6.0
  claim (end - start).abs() <= 1 << 51
}

proof fn interpolates_closely(
  from_km: F64,
  to_km: F64,
  origin_km: F64,
  start: F64,
  step: F64,
  part: F64,
  km: F64,
  scale: F64,
) {
  require from_km.abs() <= 1e6, to_km.abs() <= 1e6, origin_km.abs() <= 1e6, 0.0 <= part <= 1.001
  require is_tick_scale(scale)
  require start.abs() <= 2.3e15, (start - (from_km - origin_km) * scale).abs() <= 1.0
  require step.abs() <= 2.3e15, (step - (to_km - from_km) * scale).abs() <= 6.0
  require km == from_km + (to_km - from_km) * part

  claim (km - origin_km).abs() <= 5e6
  claim (start + step * part).abs() <= 5e15
  claim ((km - origin_km) * scale - (start + step * part)).abs() <= 15.0

  prove (step * part - (to_km - from_km) * part * scale).abs() <= 7.5
}

proof fn offset_fits_a_float(offset: Int) {
  require offset.abs() <= 1 << 51

  claim F64(offset).abs() <= 2.3e15
}
