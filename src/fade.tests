import ./samples { link, map_file }

fn read(subject: Link, rows: [Str], top_cells: Size = 3) -> Reading {
  reading(subject, rain_map.parse(map_file(rows)), top_cells)
}

fn fade_of(subject: Link, rows: [Str], top_cells: Size = 3) -> Fade {
  :measured(fade) = read(subject, rows, top_cells) else panic("the link was flagged")
  fade
}

fn top_columns(rows: [Str], top_cells: Size) -> List<Int> {
  fade_of(link((0.0, 0.5), (4.0, 0.5)), rows, top_cells).top_cells.map(each => each.cell.column)
}

test "each cell adds its specific attenuation times its length" {
  fade = fade_of(Link { ..link((0.5, 0.5), (2.25, 0.5)), k: 0.5, alpha: 2.0 }, ["2 3 10"])
  expect fade.attenuation_db == 0.5 * 4.0 * 0.5 + 0.5 * 9.0 * 1.0 + 0.5 * 100.0 * 0.25
  expect fade.top_cells[0] == Contribution {
    cell: Cell { column: 2, row: 0 },
    rain_mm_per_hour: 10.0,
    length_km: 0.25,
    attenuation_db: 12.5,
  }
}

type Tenths = Int where 0 <= it <= 30

test "in even rain, a link fades by its whole length" (
  from: (Tenths, Tenths),
  to: (Tenths, Tenths),
) {
  plain = link((F64(from.0) / 10.0, F64(from.1) / 10.0), (F64(to.0) / 10.0, F64(to.1) / 10.0))
  fade = fade_of(Link { ..plain, k: 0.1286, alpha: 1.0214 }, ["25 25 25", "25 25 25", "25 25 25"])
  length_km = F64(to.0 - from.0).hypot(F64(to.1 - from.1)) / 10.0
  expect fade.attenuation_db.is_near(0.1286 * 25.0.pow(1.0214) * length_km, 1e-12)
}

test "the top cells are the largest, with ties in path order and no dry ones" {
  expect top_columns(["5 9 0 5"], 9) == [1, 0, 3]
  expect top_columns(["5 9 0 5"], 2) == [1, 0]
  expect top_columns(["5 9 0 5"], 0) == []
  expect top_columns(["0 0 0 -0"], 9) == []
}

type Drops = Int where 0 <= it <= 3

test "ties among the top cells are in path order, whichever way the link runs" (
  first: Drops,
  rest: List<Drops>,
  count: u8,
  is_reversed: Bool,
) {
  rates = [first] + rest
  west = (0.0, 0.5)
  east = (F64(rates.size), 0.5)
  subject = if is_reversed { link(east, west) } else { link(west, east) }
  top = fade_of(subject, [rates.map(rate => "{rate}").join(" ")], count).top_cells

  var along = List.filled_by(rates.size, column => column)
  if is_reversed { along.reverse() }
  wettest_first = [3, 2, 1].flat_map(rate => along.filter(column => rates[column] == rate))
  expect top.map(each => each.cell.column) == wettest_first.first_items(count)
}

test "the total counts the cells that aren't listed" {
  expect fade_of(link((0.0, 0.5), (4.0, 0.5)), ["5 9 0 5"], 1).attenuation_db == 19.0
}

test "a cell counts however little of the path it has" {
  sliver_km = each(1e-3, 1e-6, 1e-9)
  subject = link((0.5, 0.5), (1.0 + sliver_km, 0.5))
  expect (fade_of(subject, ["0 8"]).attenuation_db / sliver_km).is_near(8.0, 1e-6)
  expect read(subject, ["0 NA"]) == :missing_cells([Cell { column: 1, row: 0 }])
}

test "a long link counts the drizzle in each of its cells" {
  fade = fade_of(link((0.0, 0.5), (2000.0, 0.5)), ["0.0001 ".repeat(2000)])
  expect fade.attenuation_db.is_near(0.2, 1e-12)
}

test "cells that are only touched at a corner add nothing, and may be missing" {
  fade = fade_of(link((0.0, 0.0), (2.0, 2.0)), ["1 NA", "900 2"])
  expect fade.attenuation_db.is_near(3.0 * 2.0.sqrt(), 1e-12)
}

test "a corner is found though the link's ends aren't whole micrometres" {
  // Floats hold these ends exactly, and the link runs exactly through the corner at (2, 1).
  subject = link((0.0, 0.0), (2.001953125, 1.0009765625))
  expect fade_of(subject, ["1 1 NA", "NA NA 1"]).top_cells.size == 3
}

test "a link that crosses missing cells is flagged with them" {
  expect read(link((2.5, 0.5), (0.5, 0.5)), ["NA 1 NA NA"])
    == :missing_cells([Cell { column: 2, row: 0 }, Cell { column: 0, row: 0 }])
}

test "the known cells of a link add up without the missing ones" {
  map = rain_map.parse(map_file(["0 2.5 10 0", "0 12 40 NA", "0 0 5 1"]))
  valley = Link { ..link((0.2, 1.5), (3.8, 1.2)), k: 0.4001, alpha: 0.8816 }
  expect add_up(valley, map) is some(loss) and loss.known_db.to_fixed(2) == "13.97"
  expect add_up(link((2.0, 2.0), (7.0, 2.5)), map) is none
}

test "a link that leaves the grid is flagged" {
  expect read(link((0.5, 0.5), (2.5, 0.5)), ["NA 1"]) == :off_grid
  expect read(link((2.5, 0.5), (2.5, 0.5)), ["1 1"]) == :off_grid
}

test "a link whose ends coincide has no attenuation, whatever its cell holds" {
  point = Link { ..link((0.5, 0.5), (0.5, 0.5), each(0.0, 1.5)), alpha: 100.0 }
  expect fade_of(point, [each("0", "50", "3000", "NA")])
    == Fade { attenuation_db: 0.0, antennas_db: 0.0, top_cells: [] }
}

test "an attenuation that's too large for a float is flagged" {
  expect read(Link { ..link((0.0, 0.5), (2.0, 0.5)), k: 1e308 }, ["1 1"]) == :overflow
  expect read(Link { ..link((0.0, 0.5), (2.0, 0.5)), alpha: 100.0 }, ["3000 3000"]) == :overflow
  expect read(Link { ..link((0.0, 0.5), (2.0, 0.5)), alpha: 999.0 }, ["0 50"]) == :overflow
}

// Wet antennas.

// A link between the middles of the first and third cells.
fn wet_link(wet_loss_db: WetLoss = 1.5) -> Link { link((0.5, 0.5), (2.5, 0.5), wet_loss_db) }

// The whole attenuation, and the part of it that the antennas added.
fn split_loss(subject: Link, rows: [Str]) -> (F64, F64) {
  fade = fade_of(subject, rows)
  (fade.attenuation_db, fade.antennas_db)
}

test "wet antennas add to the attenuation, and not to the top cells" {
  expect split_loss(wet_link(), ["2 4 6"]) == (11.0, 3.0)
  expect split_loss(wet_link(0.0), ["2 4 6"]) == (8.0, 0.0)

  top = fade_of(wet_link(each(1.5, 0.0)), ["2 4 6"]).top_cells
  expect top.map(each => (each.cell.column, each.attenuation_db)) == [(1, 4.0), (2, 3.0), (0, 1.0)]
}

test "an antenna is only wet if it rains at its own end" {
  subject = each(wet_link(), link((2.5, 0.5), (0.5, 0.5), 1.5))
  expect split_loss(subject, ["0 4 6"]) == (8.5, 1.5)
  expect split_loss(subject, ["0 4 0"]) == (4.0, 0.0)
  expect split_loss(subject, [each("0 0 0", "-0 0 -0")]) == (0.0, 0.0)
}

test "any rain wets an antenna, even if the path's own loss rounds to 0" {
  expect split_loss(wet_link(), ["0.01 0 0"]) == (1.505, 1.5)
  expect fade_of(Link { ..wet_link(), alpha: 2.0 }, ["1e-200 0 0"])
    == Fade { attenuation_db: 1.5, antennas_db: 1.5, top_cells: [] }
}

test "an antenna on a grid line goes by the cell that the path is in" {
  subject = each(link((1.0, 0.5), (2.0, 0.5), 1.5), link((2.0, 0.5), (1.0, 0.5), 1.5))
  expect split_loss(subject, ["9 0 9"]) == (0.0, 0.0)
  expect split_loss(subject, [each("0 4 0", "NA 4 NA")]) == (7.0, 3.0)
}

test "an antenna at a corner isn't wetted by the cells that only touch it" {
  subject = link((1.0, 1.0), (2.0, 2.0), 1.5)
  expect split_loss(subject, ["9 9 9", "9 0 9", "9 9 9"]) == (0.0, 0.0)
  expect fade_of(subject, ["0 0 0", "0 9 0", "0 0 0"]).antennas_db == 3.0
}

test "the shortest stretch of path decides whether its antenna is wet" {
  subject = link((0.5, 0.5), (1.0 + 1e-9, 0.5), 1.5)
  expect fade_of(subject, ["0 8"]).antennas_db == 1.5
  expect fade_of(subject, ["8 0"]).antennas_db == 1.5
}

test "a link with a wet loss is flagged as any other is" {
  expect read(wet_link(), ["2 NA 6"]) == :missing_cells([Cell { column: 1, row: 0 }])
  expect read(link((0.5, 0.5), (3.5, 0.5), 1.5), ["2 4 6"]) == :off_grid
}

test "a huge wet loss is only an overflow if the total isn't finite" {
  expect read(wet_link(1e308), ["2 4 6"]) == :overflow
  expect read(Link { ..wet_link(1e308), k: 1e308 }, ["2 0 0"]) == :overflow
  expect split_loss(wet_link(1e308), ["0 4 6"]) == (1e308, 1e308)
  expect split_loss(wet_link(1e308), ["0 4 0"]) == (4.0, 0.0)
}

type Halves = Int where 0 <= it <= 6

// The slow model traces nothing. It looks at the rain a hundredth of the way to the other end,
// which is too near to be past a grid line.
fn is_wet_at(end: (Halves, Halves), other: (Halves, Halves), rates: [Drops; 9]) -> Bool {
  column = min((99 * end.0 + other.0) / 200, 2)
  row = min((99 * end.1 + other.1) / 200, 2)
  end != other and rates[3 * row + column] > 0
}

test "the antennas add what the slow model says, and nothing else changes" (
  from: (Halves, Halves),
  to: (Halves, Halves),
  rates: [Drops; 9],
  quarters: u8,
) {
  rows = [0, 3, 6].map(at => "{rates[at]} {rates[at + 1]} {rates[at + 2]}")
  plain = link((F64(from.0) / 2.0, F64(from.1) / 2.0), (F64(to.0) / 2.0, F64(to.1) / 2.0))
  dry = fade_of(plain, rows.map(row => row[..]))

  wet_loss_db = F64(quarters) / 4.0
  var antennas_db = 0.0
  if is_wet_at(from, to, rates) { antennas_db += wet_loss_db }
  if is_wet_at(to, from, rates) { antennas_db += wet_loss_db }

  expect fade_of(Link { ..plain, wet_loss_db }, rows.map(row => row[..]))
    == Fade { ..dry, attenuation_db: dry.attenuation_db + antennas_db, antennas_db }
}
