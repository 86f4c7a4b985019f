// Works out how much microwave links faded during a storm, and when that took them down, from a
// folder of rain maps.

import grants
import io

import ./src/fade { Link, Reading }
import ./src/map_folder {
  TracedMap, had_cause_to_fail, has_every_listed_map, is_grant_for, names_a_map, was_changed,
  was_read, was_replaced,
}
import ./src/map_summary {
  MapSummary, RepeatedTime, are_in_time_order, are_repeats_of, names_shared_once, repeated_times,
  times_of,
}
import ./src/margin { Finding, LinkMargin }
import ./src/problem { Problem }
import ./src/rain_map { RainMap }
import ./src/spell { History, Observation }
import ./src/timeline { Gap, Hold }

// How many cells to list with each attenuation. This isn't a `Size`, since the Rust crate would
// then word the rejection itself, and quote the largest numbers as negative.
pub type TopCells = u64 where it <= 1 << 56, "must be from 0 to 72057594037927936"

pub data Sample { time: Moment, reading: Reading }

// One link's attenuation over time. It has a sample for each of the storm's maps, in their order.
pub data Series { link: Link, samples: List<Sample> }

// The maps and the repeated times are in time order, and the series are in the order that the links
// were given.
pub data Storm { maps: List<MapSummary>, series: List<Series>, repeated_times: List<RepeatedTime> }

// The maps and the repeated times are those of a `Storm`. The gaps are in time order, and the
// histories are in the order that the links were given.
pub data Outages {
  maps: List<MapSummary>,
  repeated_times: List<RepeatedTime>,
  gaps: List<Gap>,
  histories: List<History>,
}

// Whether each link has a history, whose spells and totals account for the whole period.
spec fn Outages.accounts_for_period(self, links: [LinkMargin], hold: Hold) -> Bool {
  @histories.size == links.size and every i, history in @histories {
    identical(history.link, links[i].link)
      and history.margin_db == links[i].margin_db
      and history.covers_period(times_of(@maps), hold)
      and history.adds_up(times_of(@maps), hold)
  }
}

spec fn Storm.has_every_sample(self, links: [Link]) -> Bool {
  @series.size == links.size and every i, series in @series {
    identical(series.link, links[i])
      and series.samples.size == @maps.size
      and every j, sample in series.samples { sample.time == @maps[j].time }
  }
}

// Whether each map's summary, and each link's sample for it, come from what its own file held.
spec fn Storm.is_true_to_files(self, top_cells: Size) -> Bool {
  every j, summary in @maps {
    any rain_map.parse(contents) returned map {
      was_read(summary.file, contents) and summary.describes(map) and every series in @series {
        j < series.samples.size
          and is_reading_of(series.samples[j].reading, series.link, map, top_cells)
      }
    }
  }
}

// Whether `seen` has each map's time, and the link's state on what that map's own file held.
spec fn is_seen_in_files(seen: [Observation], subject: LinkMargin, maps: [MapSummary]) -> Bool {
  seen.size == maps.size and every j, summary in maps {
    any rain_map.parse(contents) returned map {
      was_read(summary.file, contents)
        and summary.describes(map)
        and seen[j].time == summary.time
        and is_finding_of(seen[j].finding, subject, map)
    }
  }
}

spec fn is_finding_of(finding: Finding, subject: LinkMargin, map: RainMap) -> Bool {
  identical(finding, margin.finding(subject, map))
}

spec fn is_reading_of(reading: Reading, link: Link, map: RainMap, top_cells: Size) -> Bool {
  fade.reading(link, map, top_cells) returns _
    and identical(reading, fade.reading(link, map, top_cells))
}

// Traces each link through each `.rain` file in `folder`, and lists up to `top_cells` cells with
// each attenuation. Nothing outside that folder is read. It fails if any map can't be read, since
// a gap in the series could hide the worst of the storm.
export fn analyze_storm(folder: Str, links: [Link], top_cells: TopCells) waits -> Storm
    fails Problem {
  // Files are only looked at, listed and read, and only through a grant.
  claim never uses files except [
    grants.Readable.stat,
    grants.Readable.list_names,
    grants.Readable.open,
    io.File.stat,
    grants.Readable.read,
  ]

  // That grant is for the caller's folder, and only its maps are opened.
  claim before grants.Readable.stat(grant, place) { is_grant_for(grant, folder) and place == "." }
  claim before grants.Readable.list_names(grant, _) { is_grant_for(grant, folder) }
  claim before grants.Readable.open(grant, file) {
    is_grant_for(grant, folder) and names_a_map(file)
  }

  claim before grants.Readable.read(grant, file) {
    is_grant_for(grant, folder) and names_a_map(file)
  }

  // A grant looks its path up again for each use. So it has to lead to one and the same folder from
  // before the listing until after the last read.
  claim before grants.Readable.list_names(_, _) { grants.Readable.stat returned some(_) }
  claim before grants.Readable.read(_, _) {
    not was_replaced() and grants.Readable.stat.calls.size > grants.Readable.read.calls.size + 1
  }

  claim if succeeds {
    not was_replaced()
      and after grants.Readable.read(_, _) returned _ { grants.Readable.stat returned some(_) }
  }

  claim if succeeds {
    are_in_time_order(result.maps) and result.has_every_sample(links)
  }

  // No shared time goes unreported. No map is named wrongly or twice either, so long as the folder
  // lists no name twice, which the prover doesn't know of a disk.
  claim if succeeds { are_repeats_of(result.repeated_times, result.maps) }
  claim if succeeds and result.maps.all_distinct(map => map.file) {
    names_shared_once(result.repeated_times, result.maps)
  }

  // Every map that any listing had is reported.
  claim if succeeds { has_every_listed_map(result.maps) }
  claim if succeeds { result.is_true_to_files(Int(top_cells)) }

  // It looks for a cancel before each map, and fails if it sees one. It never fails without a
  // cause.
  claim before grants.Readable.read(_, _) {
    map_folder.must_stop.calls.size > grants.Readable.read.calls.size
  }

  claim (fails :canceled) == (map_folder.must_stop returned true)
  claim (fails :folder_replaced) == was_replaced()
  claim if fails :maps_changed { was_changed() }
  claim fails == had_cause_to_fail()

  traced =
    map_folder.read_maps(folder, map => links.map(link => fade.reading(link, map, Int(top_cells))))
  maps = traced.map(map => map.summary)
  Storm {
    maps,
    series: List.filled_by(links.size, i => Series {
      link: links[i],
      samples: traced.map(map => Sample { time: map.summary.time, reading: map.results[i] }),
    }),
    repeated_times: repeated_times(maps),
  }
}

// Says when each link was down, up or unknown. A map stands from its time until the next later
// map's, or for `hold_seconds` if that ends sooner. It reads `folder` as `analyze_storm` does, and
// fails in the same ways.
export fn analyze_outages(folder: Str, links: [LinkMargin], hold_seconds: Hold) waits -> Outages
    fails Problem {
  // These are the claims that `analyze_storm` makes about the folder, which are explained there.
  claim never uses files except [
    grants.Readable.stat,
    grants.Readable.list_names,
    grants.Readable.open,
    io.File.stat,
    grants.Readable.read,
  ]

  claim before grants.Readable.stat(grant, place) { is_grant_for(grant, folder) and place == "." }
  claim before grants.Readable.list_names(grant, _) {
    is_grant_for(grant, folder) and grants.Readable.stat returned some(_)
  }

  claim before grants.Readable.open(grant, file) {
    is_grant_for(grant, folder) and names_a_map(file)
  }

  claim before grants.Readable.read(grant, file) {
    is_grant_for(grant, folder)
      and names_a_map(file)
      and not was_replaced()
      and grants.Readable.stat.calls.size > grants.Readable.read.calls.size + 1
      and map_folder.must_stop.calls.size > grants.Readable.read.calls.size
  }

  claim if succeeds {
    not was_replaced()
      and after grants.Readable.read(_, _) returned _ { grants.Readable.stat returned some(_) }
  }

  claim (fails :canceled) == (map_folder.must_stop returned true)
  claim (fails :folder_replaced) == was_replaced()
  claim if fails :maps_changed { was_changed() }
  claim fails == had_cause_to_fail()
  claim if succeeds {
    are_in_time_order(result.maps) and has_every_listed_map(result.maps)
  }

  claim if succeeds { are_repeats_of(result.repeated_times, result.maps) }
  claim if succeeds and result.maps.all_distinct(map => map.file) {
    names_shared_once(result.repeated_times, result.maps)
  }

  claim if succeeds {
    every summary in result.maps {
      any rain_map.parse(contents) returned map {
        was_read(summary.file, contents) and summary.describes(map)
      }
    }
  }

  // The gaps, and each link's spells and totals, account for the period.
  claim if succeeds {
    timeline.are_gaps_of(result.gaps, times_of(result.maps), hold_seconds)
  }

  claim if succeeds { result.accounts_for_period(links, hold_seconds) }

  // Each link's states and peaks come from what the files held.
  claim if succeeds {
    every i, subject in links {
      any seen: List<Observation> {
        is_seen_in_files(seen, subject, result.maps)
          and i < result.histories.size
          and result.histories[i].follows(seen, hold_seconds)
      }
    }
  }

  traced = map_folder.read_maps(folder, map => links.map(link => margin.finding(link, map)))
  prove every each in traced {
    any rain_map.parse(contents) returned map {
      was_read(each.summary.file, contents)
        and each.summary.describes(map)
        and every i, subject in links {
          i < each.results.size and is_finding_of(each.results[i], subject, map)
        }
    }
  }

  outages = outages_of(traced, links, hold_seconds)
  prove every i, subject in links { is_seen_in_files(seen_by(traced, i), subject, outages.maps) }
  outages
}

fn outages_of(traced: [TracedMap<List<Finding>>], links: [LinkMargin], hold: Hold) -> Outages {
  proved require are_in_time_order(traced.map(map => map.summary))
  proved require every map in traced {
    map.summary.time.ms() < 1 << 48 and map.results.size == links.size
  }

  claim identical(result.maps, traced.map(map => map.summary))
  claim are_repeats_of(result.repeated_times, result.maps)
  claim if result.maps.all_distinct(map => map.file) {
    names_shared_once(result.repeated_times, result.maps)
  }

  claim timeline.are_gaps_of(result.gaps, times_of(result.maps), hold)
  claim result.accounts_for_period(links, hold)
  claim every i in 0..links.size { result.histories[i].follows(seen_by(traced, i), hold) }

  maps = traced.map(map => map.summary)
  prove timeline.are_orderly(times_of(maps))
  prove every i in 0..links.size { spell.times_of(seen_by(traced, i)) == times_of(maps) }
  Outages {
    maps,
    repeated_times: repeated_times(maps),
    gaps: timeline.gaps(maps.map(map => map.time), hold),
    histories: List.filled_by(links.size, i => spell.history(links[i], seen_by(traced, i), hold)),
  }
}

fn seen_by(traced: [TracedMap<List<Finding>>], link: Size) -> List<Observation> {
  proved require every map in traced { link < map.results.size }

  traced.map(map => Observation { time: map.summary.time, finding: map.results[link] })
}
