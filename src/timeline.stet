// Shares out a storm's period among its maps.

// The longest that a map stands for, in seconds.
pub type Hold = Int where 1 <= it <= 86_400, "the hold must be from 1 to 86,400 seconds"

// A part of the period that no map stands for.
pub data Gap { start: Moment, end: Moment }

// A part of the period that the maps in `first..past` stand for. They all have its start as their
// time, and a gap has none.
pub data Slot { start: Moment, end: Moment, first: Size, past: Size }

// Returns the whole period in order, given the maps' times in order.
pub fn slots(times: [Moment], hold: Hold) -> List<Slot> {
  var found = List<Slot>(), first: Size = 0
  for i, start in times {
    past = i + 1
    expiry = start + hold * 1s
    next = if past < times.size { times[past] } else { expiry }
    if next == start { continue }

    found.push(Slot { start, end: min(next, expiry), first, past })
    if expiry < next {
      found.push(Slot { start: expiry, end: next, first: past, past })
    }

    first = past
  }

  found
}

pub fn gaps(period: [Slot]) -> List<Gap> {
  period
    .filter(slot => slot.first == slot.past)
    .map(slot => Gap { start: slot.start, end: slot.end })
}
