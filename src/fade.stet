// Adds up one link's attenuation on one map.

import ./grid { Cell, Crossing, Point }
import ./rain_map { RainMap, RainRate }

pub type Positive = F64 where 0.0 < it <= F64.max_value(), "must be finite and more than 0"

// A microwave link. In rain of R mm/h, it loses `k * R^alpha` decibels a kilometre. The
// coefficients already account for the frequency, which only describes the link.
pub data Link {
  name: Text,
  from: Point,
  to: Point,
  frequency_ghz: Positive,
  k: Positive,
  alpha: Positive,
} where from.is_in_range() and to.is_in_range(), "a link's ends must be within 1,000,000 km of zero"

// What one cell added to a link's attenuation.
pub data Contribution { cell: Cell, rain_mm_per_hour: F64, length_km: F64, attenuation_db: F64 }

// `top_cells` has the cells that added the most, largest first. It leaves out those that added
// nothing, and ties are in the order of the path.
pub data Fade { attenuation_db: F64, top_cells: List<Contribution> }

// A link's attenuation on one map, or the reason that it can't be known.
pub type Reading =
  | measured(Fade)
  // Some of the link is outside the map's grid.
  | off_grid
  // The link crosses these missing cells, which are in the order of the path.
  | missing_cells(List<Cell>)
  // The attenuation is too large for a float, so a rain rate or a coefficient must be wrong.
  | overflow

pub fn reading(link: Link, map: RainMap, top_cells: Size) -> Reading {
  spec is_on_grid = map.grid.covers(link.from) and map.grid.covers(link.to)

  // A link is flagged exactly when it leaves the grid, or has some length in a missing cell.
  claim (result is :off_grid) == not is_on_grid
  claim if grid.trace_path(map.grid, link.from, link.to) is some(path) {
    (result is :missing_cells(_)) == any crossing in path { lacks_rain(crossing, map) }
  }

  claim if grid.trace_path(map.grid, link.from, link.to) is some(path)
      and result is :missing_cells(cells) {
    cells == path.filter(crossing => lacks_rain(crossing, map)).map(crossing => crossing.cell)
  }

  // The attenuation is the sum over all of the path, and it's only withheld if that isn't finite.
  claim if grid.trace_path(map.grid, link.from, link.to) is some(path) {
    match result {
      :measured(fade) => fade.attenuation_db == total_loss_db(link, path, map)
      :overflow => not total_loss_db(link, path, map).is_finite()
      :off_grid | :missing_cells(_) => true
    }
  }

  claim if result is :measured(fade) { fade.attenuation_db.is_finite() }
  claim if is_on_grid and link.from == link.to {
    result is :measured(fade) and fade.attenuation_db == 0.0
  }

  crossings = grid.trace_path(map.grid, link.from, link.to) else return :off_grid

  var contributions = List<Contribution>(), missing = List<Cell>()
  for i, crossing in crossings {
    invariant (missing.size > 0) == any done in crossings[..i] { lacks_rain(done, map) }
    invariant missing == crossings[..i].filter(done => lacks_rain(done, map)).map(done => done.cell)
    invariant if missing.size == 0 {
      identical(
        contributions.sum(each => each.attenuation_db),
        total_loss_db(link, crossings[..i], map),
      )
    }

    // With no length there's no attenuation, even if the rain is unknown.
    if crossing.length_km == 0.0 { continue }
    if map.rate(crossing.cell) is some(rate) {
      contributions.push(contribution(link, crossing, rate))
    } else {
      missing.push(crossing.cell)
    }
  }

  if not missing.is_empty() { return :missing_cells(missing) }
  attenuation_db = contributions.sum(each => each.attenuation_db)
  if not attenuation_db.is_finite() { return :overflow }
  :measured(Fade { attenuation_db, top_cells: largest(contributions, top_cells) })
}

spec fn lacks_rain(crossing: Crossing, map: RainMap) -> Bool {
  map.grid.has(crossing.cell) and crossing.length_km > 0.0 and map.rate(crossing.cell) is none
}

// The spec's sum: each cell's specific attenuation, times the length of path that's inside it.
spec fn total_loss_db(link: Link, path: [Crossing], map: RainMap) -> F64 {
  path.filter(crossing => crossing.length_km > 0.0).sum(crossing => loss_db(link, crossing, map))
}

spec fn loss_db(link: Link, crossing: Crossing, map: RainMap) -> F64 {
  if map.grid.has(crossing.cell) and map.rate(crossing.cell) is some(rate) {
    link.k * rate.pow(link.alpha) * crossing.length_km
  } else {
    0.0
  }
}

fn contribution(link: Link, crossing: Crossing, rate: RainRate) -> Contribution {
  db_per_km = link.k * rate.pow(link.alpha)
  Contribution {
    cell: crossing.cell,
    rain_mm_per_hour: rate,
    length_km: crossing.length_km,
    attenuation_db: db_per_km * crossing.length_km,
  }
}

fn largest(contributions: [Contribution], count: Size) -> List<Contribution> {
  var wet = contributions.filter(each => each.attenuation_db > 0.0)
  wet.sort_by(each => -each.attenuation_db)

  // Copying the few that are kept lets the long list be freed.
  copy wet.first_items(count)
}
