// The terms of the claims about a link's history.

part of spell

pub spec fn times_of(seen: [Observation]) -> [Moment] { seen.map(map => map.time) }

// Whether the spells cover the period exactly, none is empty, and neighbors differ in state.
pub spec fn History.covers_period(self, times: [Moment], hold: Hold) -> Bool {
  (@spells.size == 0) == (times.size == 0)
    and (every each in @spells { each.start < each.end })
    and (every i in 1..@spells.size {
      @spells[i - 1].end == @spells[i].start and @spells[i - 1].state != @spells[i].state
    })
    and if times.size > 0 {
      @spells[0].start == times[0]
        and @spells[@spells.size - 1].end == times[times.size - 1] + hold * 1s
    }
}

// Whether each total is that of its state's spells, and the three add up to the period.
pub spec fn History.adds_up(self, times: [Moment], hold: Hold) -> Bool {
  @down.micros() == micros_in(@spells, :down)
    and @up.micros() == micros_in(@spells, :up)
    and @unknown.micros() == micros_in(@spells, :unknown)
    and @down.micros() + @up.micros() + @unknown.micros()
      == if times.size == 0 {
        0
      } else {
        times[times.size - 1].micros() - times[0].micros() + hold * 1_000_000
      }
}

spec fn micros_in(spells: [Spell], state: State) -> Int {
  spells.sum(each => if each.state == state { each.end.micros() - each.start.micros() } else { 0 })
}

// Whether each spell has the right state at every moment, and the right peak.
pub spec fn History.follows(self, seen: [Observation], hold: Hold) -> Bool {
  every each in @spells {
    has_state_throughout(each.state, each.start, each.end, seen, hold) and each.has_its_peak(seen)
  }
}

spec fn has_state_throughout(
  state: State,
  start: Moment,
  end: Moment,
  seen: [Observation],
  hold: Hold,
) -> Bool {
  every now: Moment {
    if start <= now < end { is_state_at(state, now, seen, hold) }
  }
}

// A link is up or down when a map that stands says so, and none that stands says the opposite.
spec fn is_state_at(state: State, now: Moment, seen: [Observation], hold: Hold) -> Bool {
  shown_up = any map in seen {
    map.finding is :up and timeline.stands(map.time, now, times_of(seen), hold)
  }

  shown_down = any map in seen {
    map.finding is :down(_) and timeline.stands(map.time, now, times_of(seen), hold)
  }

  (state is :up) == (shown_up and not shown_down)
    and (state is :down) == (shown_down and not shown_up)
}

spec fn Spell.has_its_peak(self, seen: [Observation]) -> Bool {
  @is_partial == (@state is :down and any map in seen { @has(map) and map.finding is :down(none) })
    and (@peak is not none)
      == (@state is :down and any map in seen { @has(map) and map.finding is :down(some(_)) })
    and if @peak is some(highest) {
      (any map in seen { @has(map) and highest.is_from(map) }) and every map in seen {
        if @has(map) { highest.outranks(map) }
      }
    }
}

spec fn Spell.has(self, map: Observation) -> Bool { @start <= map.time < @end }

spec fn Peak.is_from(self, map: Observation) -> Bool {
  map.time == @time and map.finding is :down(some(db)) and db == @attenuation_db
}

// Whether the map measured nothing higher, nor the same at an earlier time.
spec fn Peak.outranks(self, map: Observation) -> Bool {
  if map.finding is :down(some(db)) {
    db < @attenuation_db or (db == @attenuation_db and @time <= map.time)
  }
}
