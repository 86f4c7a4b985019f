// Lemmas for the claims about a link's history.

part of spell

spec fn are_joined(found: [Run]) -> Bool {
  every i in 1..found.size {
    found[i - 1].slot.end == found[i].slot.start and found[i - 1].state != found[i].state
  }
}

spec fn Run.is_right(self, seen: [Observation], hold: Hold) -> Bool {
  @slot.holds_its_maps(times_of(seen))
    and has_state_throughout(@state, @slot.start, @slot.end, seen, hold)
}

spec fn is_peak_of(found: Peak?, maps: [Observation]) -> Bool {
  if found is some(highest) {
    (any map in maps { highest.is_from(map) }) and every map in maps { highest.outranks(map) }
  } else {
    every map in maps { map.finding is not :down(some(_)) }
  }
}

spec fn are_in_a_row(spells: [Spell]) -> Bool {
  (every each in spells { each.start < each.end })
    and every i in 1..spells.size { spells[i - 1].end == spells[i].start }
}

// What a slot's own maps agree on is the link's state at each of its moments.
proof fn slot_has_state(slot: Slot, state: State, seen: [Observation], hold: Hold) {
  spec times = times_of(seen)

  require slot.holds_its_maps(times) and slot.is_stood_for(times, hold)
  require (state is :up) == (has_up(seen, slot) and not has_down(seen, slot))
  require (state is :down) == (has_down(seen, slot) and not has_up(seen, slot))

  claim has_state_throughout(state, slot.start, slot.end, seen, hold)
}

spec fn has_up(seen: [Observation], slot: Slot) -> Bool {
  any j, map in seen { slot.first <= j < slot.past and map.finding is :up }
}

spec fn has_down(seen: [Observation], slot: Slot) -> Bool {
  any j, map in seen { slot.first <= j < slot.past and map.finding is :down(_) }
}

proof fn joined_is_right(run: Run, next: Run, seen: [Observation], hold: Hold) {
  require run.is_right(seen, hold), next.is_right(seen, hold)
  require run.state == next.state, run.slot.end == next.slot.start
  claim run.joined(next).is_right(seen, hold)

  // Otherwise some map would be both before the run and after it.
  if next.slot.past < run.slot.first { prove times_of(seen)[next.slot.past] < run.slot.start }
}

proof fn spells_add_up(spells: [Spell]) {
  require are_in_a_row(spells)
  claim micros_in(spells, :down) + micros_in(spells, :up) + micros_in(spells, :unknown)
    == if spells.size == 0 {
      0
    } else {
      spells[spells.size - 1].end.micros() - spells[0].start.micros()
    }

  if spells.size > 0 { spells_add_up(spells[..spells.size - 1]) }
}
