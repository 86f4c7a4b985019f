// Lemmas for the claims about gaps.

part of timeline

spec fn is_in_empty_slot(now: Moment, period: [Slot]) -> Bool {
  any slot in period { slot.first == slot.past and slot.start <= now < slot.end }
}

proof fn empty_slots_are_lost(period: [Slot], times: [Moment], hold: Hold, now: Moment) {
  require cover_period(period, times, hold)
  require every slot in period {
    slot.holds_its_maps(times) and slot.is_stood_for(times, hold)
  }

  claim is_in_empty_slot(now, period) == is_lost(now, times, hold)

  slots_are_in_order(period)
  some_slot_has(period, now)
  prove every slot in period {
    if slot.start <= now < slot.end {
      is_in_period(now, times, hold) and (slot.first == slot.past) == is_lost(now, times, hold)
    }
  } by {
    if slot.first < slot.past { prove stands(times[slot.first], now, times, hold) }
  }
}

proof fn slots_are_in_order(period: [Slot]) {
  require every slot in period { slot.start < slot.end }
  require every i in 1..period.size { period[i - 1].end == period[i].start }
  claim every i in 0..period.size {
    every j in 0..i { period[j].end <= period[i].start }
  }

  if period.size > 0 { slots_are_in_order(period[..period.size - 1]) }
}

proof fn some_slot_has(period: [Slot], now: Moment) {
  require every i in 1..period.size { period[i - 1].end == period[i].start }
  claim if period.size > 0 and period[0].start <= now < period[period.size - 1].end {
    any slot in period { slot.start <= now < slot.end }
  }

  if period.size > 0 { some_slot_has(period[..period.size - 1], now) }
}
