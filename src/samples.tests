// Maps and links for tests.

import ./fade { Link, WetLoss }
import ./grid { Point }

// A map file with cells of 1 km, whose origin is at zero unless it's given.
pub fn map_file(rows: [Str], time: Str = "2027-01-07T12:00:00Z", origin: Str = "0 0") -> Text {
  """
    rain-map 1
    origin_km {origin}
    cell_km 1
    dimensions {rows[0].words().count()} {rows.size}
    time {time}
    {rows.join("\n")}

    """
}

// A link that loses 1 dB a kilometre for each mm/h, so that sums are easy to follow.
pub fn link(from: (F64, F64), to: (F64, F64), wet_loss_db: WetLoss = 0.0) -> Link {
  Link {
    name: "test",
    from: Point { x: from.0, y: from.1 },
    to: Point { x: to.0, y: to.1 },
    frequency_ghz: 23.0,
    k: 1.0,
    alpha: 1.0,
    wet_loss_db,
  }
}
