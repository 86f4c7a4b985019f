// Lemmas for the claims about gaps.

part of timeline

spec fn is_in_empty_slot(now: Moment, period: [Slot]) -> Bool {
  any slot in period { slot.first == slot.past and slot.start <= now < slot.end }
}

proof fn empty_slots_are_lost(period: [Slot], times: [Moment], hold: Hold, now: Moment) {
  require cover_period(period, times, hold)
  require every slot in period {
    slot.holds_its_maps(times) and slot.is_stood_for(times, hold)
  }

  claim is_in_empty_slot(now, period) == is_lost(now, times, hold)

  slots_are_in_order(period)
  prove every slot in period {
    if slot.start <= now < slot.end {
      is_in_period(now, times, hold) and (slot.first == slot.past) == is_lost(now, times, hold)
    }
  }
}

proof fn slots_are_in_order(period: [Slot]) {
  require every slot in period { slot.start < slot.end }
  require every i in 1..period.size { period[i - 1].end == period[i].start }
  claim every i in 0..period.size {
    every j in 0..i { period[j].end <= period[i].start }
  }

  if period.size > 0 { slots_are_in_order(period[..period.size - 1]) }
}
