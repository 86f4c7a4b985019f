import ./fade { WetLoss }
import ./samples { link, map_file }

// Judges a link that runs the whole length of a map's one row.
fn across(
  row: Str,
  margin_db: Positive = 10.0,
  alpha: Positive = 1.0,
  wet_loss_db: WetLoss = 0.0,
) -> Finding {
  plain = link((0.0, 0.5), (F64(row.words().count()), 0.5), wet_loss_db)
  finding(LinkMargin { link: Link { ..plain, alpha }, margin_db }, rain_map.parse(map_file([row])))
}

test "a measured link is down only if it loses more than its margin" {
  expect across(each("0 0", "4 5", "4 6")) == :up
  expect across("4 6.5") == :down(10.5)
  expect across("4 6.000001") is :down(some(_))
}

test "a link that crosses missing cells is down without a number, or else unknown" {
  expect across(each("11 NA", "NA 50", "6 NA 6")) == :down(none)
  expect across(each("10 NA", "0 NA", "NA NA", "5 NA 5")) == :unknown
}

test "an overflow is unknown, with or without missing cells" {
  expect across(each("3000 3000", "3000 NA"), alpha: 100.0) == :unknown
}

test "wet antennas count against the margin" {
  expect across("3 4", wet_loss_db: 1.5) == :up
  expect across("3 4.5", wet_loss_db: 1.5) == :down(10.5)
  expect across(each("4 NA 4", "9 NA 0", "NA 0 9"), wet_loss_db: 1.5) == :down(none)
}

test "an antenna in a missing cell isn't wetted by the next cell that has a rate" {
  expect across(each("NA 9 NA", "NA 4 4", "4 4 NA"), wet_loss_db: 1.5) == :unknown
}

test "a wet loss that overflows is unknown, with or without missing cells" {
  expect across(each("1 1 1", "1 NA 1"), wet_loss_db: 1e308) == :unknown
  expect across("1 NA 0", wet_loss_db: 1e308) == :down(none)
}

test "a link that leaves the grid is unknown, however heavy the rain on it" {
  subject = LinkMargin { link: link((0.0, 0.5), (2.5, 0.5)), margin_db: 10.0 }
  expect finding(subject, rain_map.parse(map_file([each("50 50", "50 NA", "0 0")]))) == :unknown
}

test "a link whose ends coincide is up, whatever its cell holds" {
  subject = LinkMargin { link: link((0.5, 0.5), (0.5, 0.5), each(0.0, 1.5)), margin_db: 1e-300 }
  expect finding(subject, rain_map.parse(map_file([each("3000", "NA")]))) == :up
}

type Rate = Int where 0 <= it <= 9

test "missing cells never make a link up, or down if it was up" (
  first: Rate,
  rest: List<(Rate, Bool)>,
  margin: u8,
) {
  cells = [(first, true)] + rest
  margin_db = F64(margin) + 0.5
  whole = across(cells.map(cell => "{cell.0}").join(" "), margin_db)
  holed = across(cells.map(cell => if cell.1 { "NA" } else { "{cell.0}" }).join(" "), margin_db)

  known = cells.sum(cell => if cell.1 { 0 } else { cell.0 })
  expect holed == if known > margin { :down(none) } else { :unknown }
  if whole is :up { expect holed == :unknown }
}

test "a link with missing cells is down just if it would be with no rain in them" (
  before: List<Rate?>,
  after: List<Rate?>,
  wet_loss: u8,
  margin: u8,
) {
  cells = before + [none] + after
  row = cells.map(cell => if cell is some(rate) { "{rate}" } else { "NA" }).join(" ")
  margin_db = F64(margin) + 0.5
  holed = across(row, margin_db, wet_loss_db: F64(wet_loss))
  dried = across(row.replace("NA", "0"), margin_db, wet_loss_db: F64(wet_loss))
  expect holed == if dried is :down(_) { :down(none) } else { :unknown }
}
