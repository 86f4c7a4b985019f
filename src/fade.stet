// Adds up one link's attenuation on one map.

part fade_proof

import ./grid { Cell, Crossing, Point }
import ./rain_map { RainMap, RainRate }

pub type Positive = F64 where 0.0 < it <= F64.max_value(), "must be finite and more than 0"
pub type WetLoss = F64 where 0.0 <= it <= F64.max_value(), "must be finite and 0 or more"

// A microwave link. In rain of R mm/h, it loses `k * R^alpha` decibels a kilometre. The
// coefficients already account for the frequency, which only describes the link. It has an antenna
// at each end, and loses `wet_loss_db` more for each one that's wet.
pub data Link {
  name: Text,
  from: Point,
  to: Point,
  frequency_ghz: Positive,
  k: Positive,
  alpha: Positive,
  wet_loss_db: WetLoss,
} where from.is_in_range() and to.is_in_range(), "a link's ends must be within 1,000,000 km of zero"

// What one cell added to a link's attenuation.
pub data Contribution { cell: Cell, rain_mm_per_hour: F64, length_km: F64, attenuation_db: F64 }

// `attenuation_db` is the whole loss, and `antennas_db` is the part of it that wet antennas added.
// `top_cells` has the cells that added the most, largest first. It leaves out those that added
// nothing, and ties are in the order of the path.
pub data Fade { attenuation_db: F64, antennas_db: F64, top_cells: List<Contribution> }

// A link's attenuation on one map, or the reason that it can't be known.
pub type Reading =
  | measured(Fade)
  // Some of the link is outside the map's grid.
  | off_grid
  // The link crosses these missing cells, which are in the order of the path.
  | missing_cells(List<Cell>)
  // The attenuation is too large for a float, so a coefficient or the wet loss must be wrong.
  | overflow

pub fn reading(link: Link, map: RainMap, top_cells: Size) -> Reading {
  spec is_on_grid = map.grid.covers(link.from) and map.grid.covers(link.to)
  spec traced = grid.trace_path(map.grid, link.from, link.to)

  // A link is flagged exactly when it leaves the grid, or has some length in a missing cell.
  claim (result is :off_grid) == not is_on_grid
  claim if traced is some(path) {
    (result is :missing_cells(_)) == any crossing in path { is_in_missing_cell(crossing, map) }
  }

  claim if traced is some(path) and result is :missing_cells(cells) {
    cells == missing_cells_on(path, map)
  }

  // The attenuation is the sum over all of the path and the wet antennas, and it's only withheld if
  // that isn't finite.
  claim if traced is some(path) {
    match result {
      :measured(fade) => fade.attenuation_db == whole_loss_db(link, path, map)
      :overflow => not whole_loss_db(link, path, map).is_finite()
      :off_grid | :missing_cells(_) => true
    }
  }

  claim if traced is some(path) and result is :measured(fade) {
    fade.antennas_db == wet_antennas_db(link, path, map)
  }

  // That's the same sum that outages go by.
  claim if traced is some(path) {
    (if result is :measured(fade) { fade.attenuation_db == known_loss_db(link, path, map) })
      and if result is :overflow { not known_loss_db(link, path, map).is_finite() }
  }

  // No term of that sum is worked out from rain that can't have fallen.
  claim if traced is some(path) {
    every crossing in path { 0.0 <= rate_in(crossing, map) <= 3000.0 }
  }

  claim if traced is some(path) and result is :measured(fade) {
    are_largest(fade.top_cells, losses(link, path, map), top_cells)
  }

  claim if result is :measured(fade) { fade.attenuation_db.is_finite() }
  claim if is_on_grid and link.from == link.to {
    result is :measured(fade) and fade.attenuation_db == 0.0
  }

  loss = add_up(link, map) else return :off_grid
  if not loss.missing.is_empty() { return :missing_cells(loss.missing) }
  spec path = traced else []
  spec cells_db = total_db(losses(link, path, map))
  proof all_is_known(link, path, map)
  proof adds_at_most_twice(cells_db, link.wet_loss_db, wet_antennas(path, map))
  proof zero_adds_nothing(cells_db, loss.antennas_db)
  prove if link.from == link.to { wet_antennas(path, map) == 0 and cells_db == 0.0 }
  if not loss.known_db.is_finite() { return :overflow }
  :measured(Fade {
    attenuation_db: loss.known_db,
    antennas_db: loss.antennas_db,
    top_cells: largest(loss.contributions, top_cells),
  })
}

// What one map shows of a link's loss. `known_db` is the sum of the `contributions`, which are from
// the cells that have a rate, and of `antennas_db`. If any cells are `missing`, it's only the least
// that the link can have lost, so it's never reported.
pub data Loss {
  known_db: F64,
  antennas_db: F64,
  contributions: List<Contribution>,
  missing: List<Cell>,
}

// Traces the link and adds up its loss, or returns none if it leaves the grid.
pub fn add_up(link: Link, map: RainMap) -> Loss? {
  spec traced = grid.trace_path(map.grid, link.from, link.to)

  claim (result is none) == (traced is none)
  claim (result is none) == not (map.grid.covers(link.from) and map.grid.covers(link.to))
  claim if traced is some(path) and result is some(loss) {
    identical(loss.known_db, known_loss_db(link, path, map))
      and identical(loss.antennas_db, wet_antennas_db(link, path, map))
      and identical(loss.contributions, losses(link, known_part(path, map), map))
      and loss.missing == missing_cells_on(path, map)
      and loss.missing.is_empty() == not any crossing in path { is_in_missing_cell(crossing, map) }
  }

  crossings = try grid.trace_path(map.grid, link.from, link.to)

  var contributions = List<Contribution>(), missing = List<Cell>()
  for i, crossing in crossings {
    invariant missing == missing_cells_on(crossings[..i], map)
    invariant identical(contributions, losses(link, known_part(crossings[..i], map), map))

    // With no length there's no attenuation, even if the rain is unknown.
    if crossing.length_km == 0.0 { continue }
    if map.rate(crossing.cell) is some(rate) {
      contributions.push(contribution(link, crossing, rate))
    } else {
      missing.push(crossing.cell)
    }
  }

  cells_db = contributions.sum(each => each.attenuation_db)
  prove identical(contributions, losses(link, known_part(crossings, map), map))
  prove identical(cells_db, total_db(contributions))
  antennas_db = antenna_loss(link, crossings, map)
  Loss { known_db: cells_db + antennas_db, antennas_db, contributions, missing }
}

pub spec fn known_loss_db(link: Link, path: [Crossing], map: RainMap) -> F64 {
  total_db(losses(link, known_part(path, map), map)) + wet_antennas_db(link, path, map)
}

spec fn whole_loss_db(link: Link, path: [Crossing], map: RainMap) -> F64 {
  total_db(losses(link, path, map)) + wet_antennas_db(link, path, map)
}

spec fn wet_antennas_db(link: Link, path: [Crossing], map: RainMap) -> F64 {
  link.wet_loss_db * F64(wet_antennas(path, map))
}

// An antenna is wet if rain falls on the stretch of path that's next to it.
spec fn wet_antennas(path: [Crossing], map: RainMap) -> Int {
  claim 0 <= result <= 2

  at_start = if has_rain_on(path.first(), map) { 1 } else { 0 }
  at_end = if has_rain_on(path.last(), map) { 1 } else { 0 }
  at_start + at_end
}

spec fn has_rain_on(stretch: Crossing?, map: RainMap) -> Bool {
  stretch is some(crossing) and crossing.length_km > 0.0 and rate_in(crossing, map) > 0.0
}

spec fn known_part(path: [Crossing], map: RainMap) -> [Crossing] {
  path.filter(crossing => not is_in_missing_cell(crossing, map))
}

spec fn missing_cells_on(path: [Crossing], map: RainMap) -> [Cell] {
  path.filter(crossing => is_in_missing_cell(crossing, map)).map(crossing => crossing.cell)
}

// On a path that has no missing cell, the known loss is all of it.
proof fn all_is_known(link: Link, path: [Crossing], map: RainMap) {
  require not any crossing in path { is_in_missing_cell(crossing, map) }
  claim identical(losses(link, known_part(path, map), map), losses(link, path, map))
  claim identical(known_loss_db(link, path, map), whole_loss_db(link, path, map))
}

pub spec fn is_in_missing_cell(crossing: Crossing, map: RainMap) -> Bool {
  map.grid.has(crossing.cell) and crossing.length_km > 0.0 and map.rate(crossing.cell) is none
}

spec fn total_db(terms: [Contribution]) -> F64 { terms.sum(each => each.attenuation_db) }

// The spec's terms: each cell's specific attenuation, times the length of path that's inside it.
spec fn losses(link: Link, path: [Crossing], map: RainMap) -> [Contribution] {
  path.filter(crossing => crossing.length_km > 0.0).map(crossing => Contribution {
    cell: crossing.cell,
    rain_mm_per_hour: rate_in(crossing, map),
    length_km: crossing.length_km,
    attenuation_db: link.k * rate_in(crossing, map).pow(link.alpha) * crossing.length_km,
  })
}

// A missing cell counts as 0, so it wets no antenna. It's never a term of a sum.
spec fn rate_in(crossing: Crossing, map: RainMap) -> F64 {
  if map.grid.has(crossing.cell) and map.rate(crossing.cell) is some(rate) { rate } else { 0.0 }
}

// Whether `top` has as many as it may of those that added something, largest first, and leaves out
// none that's larger than one that it has.
spec fn are_largest(top: [Contribution], all: [Contribution], count: Int) -> Bool {
  top.size == min(count, all.count(each => each.attenuation_db > 0.0))
    and (every kept in top {
      kept.attenuation_db > 0.0 and top.count_of(kept) <= all.count_of(kept)
    })
    and (every i in 1..top.size { top[i - 1].attenuation_db >= top[i].attenuation_db })
    and every each in all {
      top.count_of(each) > 0
        or every kept in top { not (each.attenuation_db > kept.attenuation_db) }
    }
}

fn contribution(link: Link, crossing: Crossing, rate: RainRate) -> Contribution {
  db_per_km = link.k * rate.pow(link.alpha)
  Contribution {
    cell: crossing.cell,
    rain_mm_per_hour: rate,
    length_km: crossing.length_km,
    attenuation_db: db_per_km * crossing.length_km,
  }
}

// The stretches next to the two antennas are the path's first and last, which may be the same one.
fn antenna_loss(link: Link, path: [Crossing], map: RainMap) -> F64 {
  claim identical(result, wet_antennas_db(link, path, map))

  ends = [path[0], path[path.size - 1]]
  link.wet_loss_db * F64(ends.count(end => is_rained_on(end, map)))
}

// This goes by the rate, since what a light rain adds to the path's loss can round to 0.
fn is_rained_on(crossing: Crossing, map: RainMap) -> Bool {
  crossing.length_km > 0.0 and map.rate(crossing.cell) is some(rate) and rate > 0.0
}

fn largest(contributions: [Contribution], count: Size) -> List<Contribution> {
  claim are_largest(result, contributions, count)

  var ranked = contributions.filter(each => each.attenuation_db > 0.0)
  ranked.sort_by(each => -each.attenuation_db)

  // Any that's left out either added nothing, or is sorted after all of those that are kept.
  prove every each in ranked { each.attenuation_db > 0.0 }
  prove every i in 0..ranked.size {
    every j in 0..i { ranked[j].attenuation_db >= ranked[i].attenuation_db }
  }

  prove every each in contributions {
    if each.attenuation_db > 0.0 {
      any other in ranked { identical(other, each) }
    }
  }

  spec top = ranked.first_items(count)
  prove every each in ranked {
    top.count_of(each) > 0 or every kept in top { not (each.attenuation_db > kept.attenuation_db) }
  }

  // Copying the few that are kept lets the long list be freed.
  copy ranked.first_items(count)
}
