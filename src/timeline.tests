fn at(second: Int) -> Moment { Moment.from_seconds(second) }

fn slot(start: Int, end: Int, first: Size, past: Size) -> Slot {
  Slot { start: at(start), end: at(end), first, past }
}

test "a map stands until the next one, or for the hold if that ends sooner" {
  times = [at(0), at(120), at(1200)]
  expect slots(times, 300)
    == [slot(0, 120, 0, 1), slot(120, 420, 1, 2), slot(420, 1200, 2, 2), slot(1200, 1500, 2, 3)]
  expect gaps(times, 300) == [Gap { start: at(420), end: at(1200) }]
}

test "maps that share a time stand together until the next later one" {
  expect slots([at(0), at(0), at(0), at(60), at(60)], 300)
    == [slot(0, 60, 0, 3), slot(60, 360, 3, 5)]
}

test "there's no gap if a map comes just as the hold ends, and one if it's a microsecond late" {
  expect gaps([at(0), at(300)], 300) == []
  expect gaps([at(0), at(300) + 1us], 300) == [Gap { start: at(300), end: at(300) + 1us }]
}

test "with no maps there's no period" { expect slots([], 300) == [] }

type Second = Int where -20 <= it <= 20
type ShortHold = Int where 1 <= it <= 6

test "a second is in a gap exactly when no map came within the hold before it" (
  seconds: List<Second>,
  hold: ShortHold,
) {
  found = gaps(seconds.sorted().map(second => at(second)), hold)
  for now in -30..30 {
    is_lost = seconds.any(second => second > now)
      and seconds.any(second => second <= now)
      and not seconds.any(second => second <= now < second + hold)
    expect found.count(gap => gap.start <= at(now) < gap.end) == if is_lost { 1 } else { 0 }
  }

  for i in 1..found.size { expect found[i - 1].end < found[i].start }
}
