// What a wet loss can and can't do to a reading.

part of fade

// Compares a link's reading with the one that it has when its wet loss is 0.
pub proof fn wet_loss_only_adds(link: Link, map: RainMap, top_cells: Size) {
  // A reading begins with this call, so this leaves out no reading that returns.
  require grid.trace_path(map.grid, link.from, link.to) returns _

  spec plain = Link { ..link, wet_loss_db: 0.0 }
  spec dry = reading(plain, map, top_cells)
  spec wet = reading(link, map, top_cells)

  // It changes no flag, though it can cause an overflow.
  claim match dry {
    :measured(_) => wet is :measured(_) | :overflow
    :off_grid => wet is :off_grid
    :missing_cells(cells) => wet is :missing_cells(same) and same == cells
    :overflow => wet is :overflow
  }

  // It never lowers the attenuation, or raises it by more than twice itself.
  claim if dry is :measured(before) and wet is :measured(after) {
    before.attenuation_db <= after.attenuation_db <= before.attenuation_db + 2.0 * link.wet_loss_db
  }

  path = grid.trace_path(map.grid, link.from, link.to) else return
  cells_db = total_db(losses(link, path, map))
  adds_at_most_twice(cells_db, link.wet_loss_db, wet_antennas(path, map))
  adds_at_most_twice(cells_db, 0.0, wet_antennas(path, map))
  zero_adds_nothing(cells_db, wet_antennas_db(plain, path, map))
  :measured(before) = dry else return
  :measured(after) = wet else return
  equals_add_alike(before.attenuation_db, cells_db, 2.0 * link.wet_loss_db)
}

// With a wet loss of 0, the sums that readings and outages go by are those of the cells alone.
pub proof fn no_wet_loss_adds_nothing(link: Link, path: [Crossing], map: RainMap) {
  require link.wet_loss_db == 0.0

  claim wet_antennas_db(link, path, map) == 0.0
  claim is_same_figure(whole_loss_db(link, path, map), total_db(losses(link, path, map)))
  claim is_same_figure(
    known_loss_db(link, path, map),
    total_db(losses(link, known_part(path, map), map)),
  )

  all_db = total_db(losses(link, path, map))
  known_cells_db = total_db(losses(link, known_part(path, map), map))
  zero_adds_nothing(all_db, wet_antennas_db(link, path, map))
  zero_adds_nothing(known_cells_db, wet_antennas_db(link, path, map))
}

// A sum that isn't finite is never reported, so any two of those are alike.
spec fn is_same_figure(a: F64, b: F64) -> Bool { a == b or not (a.is_finite() or b.is_finite()) }

proof fn adds_at_most_twice(cells_db: F64, wet_loss_db: WetLoss, count: Int) {
  require 0 <= count <= 2

  spec antennas_db = wet_loss_db * F64(count)

  claim if wet_loss_db == 0.0 or count == 0 { antennas_db == 0.0 }
  claim 0.0 <= antennas_db <= 2.0 * wet_loss_db
  claim if (cells_db + antennas_db).is_finite() {
    cells_db.is_finite() and cells_db <= cells_db + antennas_db <= cells_db + 2.0 * wet_loss_db
  }
}

proof fn zero_adds_nothing(cells_db: F64, antennas_db: F64) {
  claim if antennas_db == 0.0 and cells_db.is_finite() {
    (cells_db + antennas_db).is_finite() and cells_db + antennas_db == cells_db
  }
}

// This needs saying because 0.0 and -0.0 are equal, but aren't the same float.
proof fn equals_add_alike(a: F64, b: F64, added: F64) {
  require a == b, a.is_finite(), added >= 0.0
  claim a + added == b + added
}
