// Gathers each map's findings into the gaps, and a history for each link.

import ./map_folder { TracedMap, is_map_of }
import ./map_summary { MapSummary, RepeatedTime, are_in_time_order, lists_repeats, times_of }
import ./margin { Finding, LinkMargin }
import ./rain_map { RainMap }
import ./spell { History, Observation }
import ./timeline { Gap, Hold, has_room_for_hold }

// The maps and the repeated times are those of a `Storm`. The gaps are in time order, and the
// histories are in the order that the links were given.
pub data Outages {
  maps: List<MapSummary>,
  repeated_times: List<RepeatedTime>,
  gaps: List<Gap>,
  histories: List<History>,
}

// `traced` is in time order, and each of its maps has a finding for each link.
pub fn outages_of(traced: [TracedMap<List<Finding>>], links: [LinkMargin], hold: Hold) -> Outages {
  proved require are_in_time_order(traced.map(map => map.summary))
  proved require every map in traced {
    has_room_for_hold(map.summary.time) and map.results.size == links.size
  }

  claim identical(result.maps, traced.map(map => map.summary))
  claim lists_repeats(result.repeated_times, result.maps)
  claim timeline.are_gaps_of(result.gaps, times_of(result.maps), hold)
  claim result.accounts_for_period(links, hold)
  claim every i in 0..links.size { result.histories[i].follows(seen_by(traced, i), hold) }

  maps = traced.map(map => map.summary)
  prove timeline.are_orderly(times_of(maps))
  prove every i in 0..links.size { spell.times_of(seen_by(traced, i)) == times_of(maps) }
  Outages {
    maps,
    repeated_times: map_summary.repeated_times(maps),
    gaps: timeline.gaps(maps.map(map => map.time), hold),
    histories: List.filled_by(links.size, i => spell.history(links[i], seen_by(traced, i), hold)),
  }
}

pub fn seen_by(traced: [TracedMap<List<Finding>>], link: Size) -> List<Observation> {
  proved require every map in traced { link < map.results.size }

  traced.map(map => Observation { time: map.summary.time, finding: map.results[link] })
}

// Whether each link has a history, whose spells and totals account for the whole period.
pub spec fn Outages.accounts_for_period(self, links: [LinkMargin], hold: Hold) -> Bool {
  @histories.size == links.size and every i, history in @histories {
    identical(history.link, links[i].link)
      and history.margin_db == links[i].margin_db
      and history.covers_period(times_of(@maps), hold)
      and history.adds_up(times_of(@maps), hold)
  }
}

// Whether `seen` has each map's time, and the link's state on what that map's own file held.
pub spec fn is_seen_in_files(seen: [Observation], subject: LinkMargin, maps: [MapSummary]) -> Bool {
  seen.size == maps.size and every j, summary in maps {
    seen[j].time == summary.time and any map: RainMap {
      is_map_of(summary, map) and is_finding_of(seen[j].finding, subject, map)
    }
  }
}

spec fn is_finding_of(finding: Finding, subject: LinkMargin, map: RainMap) -> Bool {
  identical(finding, margin.finding(subject, map))
}
