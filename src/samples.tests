// Maps and links for tests.

import system { FakeDisk }

import ./fade { Link, WetLoss }
import ./grid { Point }
import ./margin { LinkMargin }

// The helpers that save maps are for tests that have a fake disk.
with Fs, Disk, FileInfo, FileControl = FakeDisk.new()

// A map file with cells of 1 km, whose origin is at zero unless it's given.
pub fn map_file(rows: [Str], time: Str = "2027-01-07T12:00:00Z", origin: Str = "0 0") -> Text {
  """
    rain-map 1
    origin_km {origin}
    cell_km 1
    dimensions {rows[0].words().count()} {rows.size}
    time {time}
    {rows.join("\n")}

    """
}

// The same, for a time of day on 2027-01-07, such as "12:05:00Z".
pub fn map_at(clock: Str, rows: [Str], origin: Str = "0 0") -> Text {
  map_file(rows, "2027-01-07T{clock}", origin)
}

pub fn save_map(file: Str, map: Str) { Fs.write_file("maps/{file}", map) }

// Saves the maps under names that sort against their order.
pub fn save_maps(maps: [Text], folder: Str = "maps") {
  for i, map in maps { Fs.write_file("{folder}/{9 - i}.rain", map) }
}

// A link that loses 1 dB a kilometre for each mm/h, so that sums are easy to follow.
pub fn link(from: (F64, F64), to: (F64, F64), wet_loss_db: WetLoss = 0.0) -> Link {
  Link {
    name: "test",
    from: Point { x: from.0, y: from.1 },
    to: Point { x: to.0, y: to.1 },
    frequency_ghz: 23.0,
    k: 1.0,
    alpha: 1.0,
    wet_loss_db,
  }
}

// A link that's 2 km long, in the first two cells of the first row.
pub fn short_link() -> Link { link((0.0, 0.5), (2.0, 0.5)) }

pub fn with_margin(take plain: Link = short_link()) -> LinkMargin {
  LinkMargin { link: plain, margin_db: 10.0 }
}
