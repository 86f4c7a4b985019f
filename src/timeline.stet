// Shares out a storm's period among its maps.

part timeline_proof

// The longest that a map stands for, in seconds.
pub type Hold = Int where 1 <= it <= 86_400, "the hold must be from 1 to 86,400 seconds"

// A part of the period that no map stands for.
pub data Gap { start: Moment, end: Moment }

// A part of the period that the maps in `first..past` stand for. They all have its start as their
// time, and a gap has none.
pub data Slot { start: Moment, end: Moment, first: Size, past: Size }

// Whether a map with this time stands for the moment `now`.
pub spec fn stands(time: Moment, now: Moment, times: [Moment], hold: Hold) -> Bool {
  time <= now < time + hold * 1s and every other in times { not (time < other <= now) }
}

pub spec fn is_in_period(now: Moment, times: [Moment], hold: Hold) -> Bool {
  times.size > 0 and times[0] <= now < times[times.size - 1] + hold * 1s
}

// A Moment's sums are clamped some 18,000 years after 1970. This bound is about half as late, so
// adding a hold to such a time is exact.
pub spec fn has_room_for_hold(time: Moment) -> Bool { time.ms() < 1 << 48 }

pub spec fn are_orderly(times: [Moment]) -> Bool {
  (every i in 0..times.size {
    every j in 0..i { times[j] <= times[i] }
  }) and every time in times { has_room_for_hold(time) }
}

// Whether the slots follow one another from the first map's time to the last one's plus the hold.
pub spec fn cover_period(period: [Slot], times: [Moment], hold: Hold) -> Bool {
  (period.size == 0) == (times.size == 0)
    and (every i in 1..period.size { period[i - 1].end == period[i].start })
    and if times.size > 0 {
      period[0].start == times[0]
        and period[period.size - 1].end == times[times.size - 1] + hold * 1s
    }
}

// Whether the slot isn't empty, and has just the maps whose times are in it.
pub spec fn Slot.holds_its_maps(self, times: [Moment]) -> Bool {
  @start < @end and @first <= @past <= times.size and every j, time in times {
    (j < @first) == (time < @start) and (j < @past) == (time < @end)
  }
}

// Whether the slot's maps stand for all of it, and no others for any of it.
pub spec fn Slot.is_stood_for(self, times: [Moment], hold: Hold) -> Bool {
  every now: Moment {
    if @start <= now < @end {
      every j, time in times { stands(time, now, times, hold) == (@first <= j < @past) }
    }
  }
}

// Returns the whole period in order, given the maps' times in order.
pub fn slots(times: [Moment], hold: Hold) -> List<Slot> {
  proved require are_orderly(times)
  claim cover_period(result, times, hold)
  claim every slot in result {
    slot.holds_its_maps(times) and slot.is_stood_for(times, hold)
  }

  // A gap comes between two maps, so no two gaps touch.
  claim every i in 1..result.size { result[i - 1].first < result[i].past }

  var found = List<Slot>(), first: Size = 0
  for i, start in times {
    invariant first <= i and (first == 0) == (found.size == 0)
    invariant if i == times.size { first == i }
    invariant if i < times.size {
      times[first] == times[i] and every j in 0..first { times[j] < times[i] }
    }

    invariant if found.size > 0 {
      found[0].start == times[0]
        and found[found.size - 1].first <= first
        and found[found.size - 1].end
          == if first < times.size { times[first] } else { times[first - 1] + hold * 1s }
    }

    invariant every slot in found { slot.holds_its_maps(times) }

    past = i + 1
    expiry = start + hold * 1s
    next = if past < times.size { times[past] } else { expiry }
    if next == start { continue }

    found.push(Slot { start, end: min(next, expiry), first, past })
    if expiry < next {
      found.push(Slot { start: expiry, end: next, first: past, past })
    }

    first = past
  }

  found
}

// Whether `found` has just the parts of the period that no map stands for, whole and in order.
pub spec fn are_gaps_of(found: [Gap], times: [Moment], hold: Hold) -> Bool {
  (every gap in found { gap.start < gap.end })
    and (every i in 1..found.size { found[i - 1].end < found[i].start })
    and every now: Moment {
      (any gap in found { gap.start <= now < gap.end }) == is_lost(now, times, hold)
    }
}

spec fn is_lost(now: Moment, times: [Moment], hold: Hold) -> Bool {
  is_in_period(now, times, hold) and not any time in times { stands(time, now, times, hold) }
}

pub fn gaps(times: [Moment], hold: Hold) -> List<Gap> {
  proved require are_orderly(times)
  claim are_gaps_of(result, times, hold)

  period = slots(times, hold)
  found = period
    .filter(slot => slot.first == slot.past)
    .map(slot => Gap { start: slot.start, end: slot.end })
  proof slots_are_in_order(period)
  prove every i in 0..period.size {
    every j in 0..i {
      if period[j].first == period[j].past and period[i].first == period[i].past {
        period[j].end < period[i].start
      }
    }
  }

  prove every now: Moment {
    (any gap in found { gap.start <= now < gap.end }) == is_in_empty_slot(now, period)
  }

  prove every now: Moment { is_in_empty_slot(now, period) == is_lost(now, times, hold) } by {
    empty_slots_are_lost(period, times, hold, now)
  }

  found
}
