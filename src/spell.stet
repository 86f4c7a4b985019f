// Turns what each map shows of one link into its spells up, down and unknown.

import ./fade { Link, Positive }
import ./margin { Finding, LinkMargin }
import ./timeline { Hold, Slot }

pub type State = up | down | unknown

// The highest attenuation that was measured in a spell, and the time of the first map that has it.
pub data Peak { attenuation_db: F64, time: Moment }

// A link's state from `start` until just before `end`. Only a down spell can have a peak, or be
// partial, which means that the link was down without a number on at least one of its maps.
pub data Spell { state: State, start: Moment, end: Moment, peak: Peak?, is_partial: Bool }

// One link's total time in each state, and its spells in time order.
pub data History {
  link: Link,
  margin_db: Positive,
  down: Duration,
  up: Duration,
  unknown: Duration,
  spells: List<Spell>,
}

// A map's time, and what that map shows of the link.
pub data Observation { time: Moment, finding: Finding }

// Neighboring slots that have the same state, joined into one.
data Run { state: State, slot: Slot }

// `seen` has an observation for each map, in time order.
pub fn history(subject: LinkMargin, seen: [Observation], hold: Hold) -> History {
  spells = runs(seen, timeline.slots(seen.map(map => map.time), hold)).map(run => spell(run, seen))
  History {
    link: subject.link,
    margin_db: subject.margin_db,
    down: time_spent(spells, :down),
    up: time_spent(spells, :up),
    unknown: time_spent(spells, :unknown),
    spells,
  }
}

fn runs(seen: [Observation], period: [Slot]) -> List<Run> {
  var found = List<Run>()
  for slot in period {
    state = agreed_state(seen[slot.first..slot.past])
    if found.size > 0 and found[found.size - 1].state == state {
      edit joined = found[found.size - 1].slot
      joined.end = slot.end
      joined.past = slot.past
    } else {
      found.push(Run { state, slot })
    }
  }

  found
}

// The maps on which the link is unknown are passed over.
fn agreed_state(maps: [Observation]) -> State {
  is_up = maps.any(map => map.finding is :up)
  is_down = maps.any(map => map.finding is :down(_))
  if is_up == is_down { :unknown } else if is_up { :up } else { :down }
}

fn spell(run: Run, seen: [Observation]) -> Spell {
  maps = seen[run.slot.first..run.slot.past]
  is_down = run.state is :down
  Spell {
    state: run.state,
    start: run.slot.start,
    end: run.slot.end,
    peak: if is_down { peak(maps) } else { none },
    is_partial: is_down and maps.any(map => map.finding is :down(none)),
  }
}

fn peak(maps: [Observation]) -> Peak? {
  var highest: Peak? = none
  for map in maps {
    :down(some(attenuation_db)) = map.finding else continue
    if highest is some(earlier) and earlier.attenuation_db >= attenuation_db { continue }
    highest = Peak { attenuation_db, time: map.time }
  }

  highest
}

fn time_spent(spells: [Spell], state: State) -> Duration {
  var total = 0s
  for each in spells {
    if each.state == state { total += each.end - each.start }
  }

  total
}
