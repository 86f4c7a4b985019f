// Turns what each map shows of one link into its spells up, down and unknown.

part spell_spec, spell_proof

import ./fade { Link, Positive }
import ./margin { Finding, LinkMargin }
import ./timeline { Hold, Slot }

pub type State = up | down | unknown

// The highest attenuation that was measured in a spell, and the time of the first map that has it.
pub data Peak { attenuation_db: F64, time: Moment }

// A link's state from `start` until just before `end`. Only a down spell can have a peak, or be
// partial, which means that the link was down without a number on at least one of its maps.
pub data Spell { state: State, start: Moment, end: Moment, peak: Peak?, is_partial: Bool }

// One link's total time in each state, and its spells in time order.
pub data History {
  link: Link,
  margin_db: Positive,
  down: Duration,
  up: Duration,
  unknown: Duration,
  spells: List<Spell>,
}

// A map's time, and what that map shows of the link.
pub data Observation { time: Moment, finding: Finding }

// Neighboring slots that have the same state, joined into one.
data Run { state: State, slot: Slot }

// `seen` has an observation for each map, in time order.
pub fn history(subject: LinkMargin, seen: [Observation], hold: Hold) -> History {
  proved require timeline.are_orderly(times_of(seen))
  claim identical(result.link, subject.link) and result.margin_db == subject.margin_db
  claim result.covers_period(times_of(seen), hold)
  claim result.adds_up(times_of(seen), hold)
  claim result.follows(seen, hold)

  spells = runs(seen, hold).map(run => spell(run, seen))
  proof spells_add_up(spells)
  History {
    link: subject.link,
    margin_db: subject.margin_db,
    down: time_spent(spells, :down),
    up: time_spent(spells, :up),
    unknown: time_spent(spells, :unknown),
    spells,
  }
}

fn runs(seen: [Observation], hold: Hold) -> List<Run> {
  proved require timeline.are_orderly(times_of(seen))
  claim (result.size == 0) == (seen.size == 0)
  claim if seen.size > 0 {
    result[0].slot.start == seen[0].time
      and result[result.size - 1].slot.end == seen[seen.size - 1].time + hold * 1s
  }

  claim are_joined(result)
  claim every run in result { run.is_right(seen, hold) }

  period = timeline.slots(seen.map(map => map.time), hold)

  var found = List<Run>()
  for i, slot in period {
    invariant if i > 0 {
      found[0].slot.start == period[0].start and found[found.size - 1].slot.end == period[i - 1].end
    }

    invariant every run in found { run.is_right(seen, hold) }

    state = agreed_state(seen[slot.first..slot.past])
    proof slot_has_state(slot, state, seen, hold)
    run = Run { state, slot }
    last = found.size - 1
    if last >= 0 and found[last].state == state {
      proof joined_is_right(found[last], run, seen, hold)
      found[last] = found[last].joined(run)
    } else {
      found.push(run)
    }
  }

  found
}

fn Run.joined(self, next: Run) -> Run {
  Run { state: @state, slot: Slot { ..@slot, end: next.slot.end, past: next.slot.past } }
}

// The maps on which the link is unknown are passed over.
fn agreed_state(maps: [Observation]) -> State {
  is_up = maps.any(map => map.finding is :up)
  is_down = maps.any(map => map.finding is :down(_))
  if is_up == is_down { :unknown } else if is_up { :up } else { :down }
}

fn spell(run: Run, seen: [Observation]) -> Spell {
  proved require timeline.are_orderly(times_of(seen)) and run.slot.holds_its_maps(times_of(seen))
  claim result.state == run.state and result.start == run.slot.start and result.end == run.slot.end
  claim result.has_its_peak(seen)

  maps = seen[run.slot.first..run.slot.past]
  is_down = run.state is :down
  Spell {
    state: run.state,
    start: run.slot.start,
    end: run.slot.end,
    peak: if is_down { peak(maps) } else { none },
    is_partial: is_down and maps.any(map => map.finding is :down(none)),
  }
}

fn peak(maps: [Observation]) -> Peak? {
  proved require every i in 0..maps.size {
    every j in 0..i { maps[j].time <= maps[i].time }
  }

  claim is_peak_of(result, maps)

  var highest: Peak? = none
  for map in maps {
    :down(some(attenuation_db)) = map.finding else continue
    if highest is some(earlier) and earlier.attenuation_db >= attenuation_db { continue }
    highest = Peak { attenuation_db, time: map.time }
  }

  highest
}

fn time_spent(spells: [Spell], state: State) -> Duration {
  proved require are_in_a_row(spells)
  claim result.micros() == micros_in(spells, state)

  var total = 0s
  for i, each in spells {
    invariant 0s <= total <= if i == 0 { 0s } else { spells[i - 1].end - spells[0].start }

    if each.state == state { total += each.end - each.start }
  }

  total
}
