// Walks a grid of 4 by 3 cells, each 10 units wide.
fn cells_between(from: (Distance, Distance), to: (Distance, Distance)) -> List<(Int, Int)> {
  x = Axis { start: from.0, end: to.0, cell_size: 10, cells: 4 }
  y = Axis { start: from.1, end: to.1, cell_size: 10, cells: 3 }
  walk(x, y).map(stretch => (stretch.column, stretch.row))
}

test "a path through corners steps diagonally, whichever way it goes" {
  expect cells_between((5, 5), (25, 25)) == [(0, 0), (1, 1), (2, 2)]
  expect cells_between((25, 25), (5, 5)) == [(2, 2), (1, 1), (0, 0)]
  expect cells_between((5, 25), (25, 5)) == [(0, 2), (1, 1), (2, 0)]
  expect cells_between((25, 5), (5, 25)) == [(2, 0), (1, 1), (0, 2)]
  expect cells_between((0, 0), (40, 20)) == [(0, 0), (1, 0), (2, 1), (3, 1)]
}

test "a path within 2 units of a corner goes through it" {
  expect cells_between((5, 5), (15, 11)) == [(0, 0), (1, 1)]
  expect cells_between((5, 5), (11, 15)) == [(0, 0), (1, 1)]
}

test "a path that just misses a corner crosses the cell beside it" {
  expect cells_between((5, 5), (19, 13)) == [(0, 0), (1, 0), (1, 1)]
  expect cells_between((5, 5), (13, 19)) == [(0, 0), (0, 1), (1, 1)]
}

test "a path that runs almost along a line steps at the nearest corner" {
  expect cells_between((0, 9), (40, 11)) == [(0, 0), (1, 0), (2, 1), (3, 1)]
  expect cells_between((0, 9), (37, 11)) == [(0, 0), (1, 0), (2, 1), (3, 1)]
}

test "a cell that only touches an end of the path is left out" {
  expect cells_between((10, 10), (20, 20)) == [(1, 1)]
  expect cells_between((20, 20), (10, 10)) == [(1, 1)]
  expect cells_between((20, 15), (10, 15)) == [(1, 1)]
}

test "a path along a grid line takes the higher cell, except on the far border" {
  expect cells_between((5, 10), (15, 10)) == [(0, 1), (1, 1)]
  expect cells_between((0, 15), (0, 5)) == [(0, 1), (0, 0)]
  expect cells_between((40, 5), (40, 15)) == [(3, 0), (3, 1)]
}

test "a path that doesn't move has one cell" {
  expect cells_between((15, 5), (15, 5)) == [(1, 0)]
  expect cells_between((10, 10), (10, 10)) == [(1, 1)]
  expect cells_between((40, 30), (40, 30)) == [(3, 2)]
}

test "the longest distances don't overflow" {
  axis = Axis { start: 0, end: 1 << 53, cell_size: 1 << 52, cells: Int.max_value() }
  expect walk(axis, axis).map(stretch => stretch.leave) == [i128(1) << 105, i128(1) << 106]
}
