import ./samples { link }

fn at(second: Int) -> Moment { Moment.from_seconds(second) }

fn history_of(maps: [(Int, Finding)], hold: Hold) -> History {
  subject = LinkMargin { link: link((0.0, 0.5), (2.0, 0.5)), margin_db: 0.5 }
  history(subject, maps.map(map => Observation { time: at(map.0), finding: map.1 }), hold)
}

test "maps that disagree leave a spell with no peak, which isn't partial" {
  expect history_of([(0, :down(9.0)), (0, :down(none)), (0, :up)], 5).spells
    == [Spell { state: :unknown, start: at(0), end: at(5), peak: none, is_partial: false }]
}

test "a map without a number makes a spell partial, even beside one that has a number" {
  peak = Peak { attenuation_db: 9.0, time: at(0) }
  expect history_of([(0, :down(9.0)), (0, :down(none))], 5).spells
    == [Spell { state: :down, start: at(0), end: at(5), peak, is_partial: true }]
}

// The slow model, which follows the rules one second at a time.

fn standing(maps: [(Int, Finding)], hold: Hold, now: Int) -> List<(Int, Finding)> {
  maps.filter(map => map.0 <= now < map.0 + hold and not maps.any(next => map.0 < next.0 <= now))
}

fn state_shown(maps: [(Int, Finding)]) -> State {
  states = maps.filter_map(map => match map.1 {
    :up => some(State.up)
    :down(_) => some(State.down)
    :unknown => none
  })

  first = states.first() else return :unknown
  if states.all(state => state == first) { first } else { :unknown }
}

fn slow_spells(maps: [(Int, Finding)], hold: Hold) -> List<Spell> {
  first = maps.map(map => map.0).min() else return []
  last = maps.map(map => map.0).max() else return []
  seconds = List.filled_by(last + hold - first, i => first + i)

  seconds.chunks_by(now => state_shown(standing(maps, hold, now))).map(run => {
    state = state_shown(standing(maps, hold, run[0]))
    own = run.flat_map(now => standing(maps, hold, now)).filter(_ => state is :down)
    peaks = own.filter_map(map => if map.1 is :down(some(attenuation_db)) {
      Peak { attenuation_db, time: at(map.0) }
    } else {
      none
    })

    Spell {
      state,
      start: at(run[0]),
      end: at(run[0] + run.size),
      peak: peaks.sorted_by(each => (-each.attenuation_db, each.time)).first(),
      is_partial: own.any(map => map.1 == :down(none)),
    }
  })
}

type Second = Int where -15 <= it <= 15
type ShortHold = Int where 1 <= it <= 6
type Pick = Int where 0 <= it <= 5

test "the spells and totals are those of the slow model" (
  picks: List<(Second, Pick)>,
  hold: ShortHold,
) {
  findings: List<Finding> = [:up, :unknown, :down(none), :down(1.0), :down(2.0), :down(3.0)]
  maps = picks.map(pick => (Int(pick.0), findings[pick.1]))
  found = history_of(maps.sorted_by(map => map.0), hold)
  expected = slow_spells(maps, hold)
  expect found.spells == expected

  expect [found.up, found.down, found.unknown] == [State.up, :down, :unknown].map(state => {
    1s * expected.filter(each => each.state == state).sum(each => (each.end - each.start) / 1s)
  })
}
