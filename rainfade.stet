// Works out how much microwave links faded during a storm, and when that took them down, from a
// folder of rain maps.

import grants
import io

import ./src/fade { Link }
import ./src/map_folder {
  had_cause_to_fail, has_every_listed_map, is_map_of, is_grant_for, names_a_map, was_changed,
  was_replaced,
}
import ./src/map_summary { are_in_time_order, are_repeats_of, names_shared_once, times_of }
import ./src/margin { LinkMargin }
import ./src/outages { Outages, is_seen_in_files, outages_of, seen_by }
import ./src/problem { Problem }
import ./src/rain_map { RainMap }
import ./src/spell { Observation }
import ./src/storm { Storm, storm_of }
import ./src/timeline { Hold }
import ./src/tracing { trace_folder }

// How many cells to list with each attenuation. This isn't a `Size`, since the Rust crate would
// then word the rejection itself, and quote the largest numbers as negative.
pub type TopCells = u64 where it <= 1 << 56, "must be from 0 to 72057594037927936"

// Traces each link through each `.rain` file in `folder`, and lists up to `top_cells` cells with
// each attenuation. Nothing outside that folder is read. It fails if any map can't be read, since
// a gap in the series could hide the worst of the storm.
export fn analyze_storm(folder: Str, links: [Link], top_cells: TopCells) waits -> Storm
    fails Problem {
  // Files are only looked at, listed and read, and only through a grant.
  claim never uses files except [
    grants.Readable.stat,
    grants.Readable.list_names,
    grants.Readable.open,
    io.File.stat,
    grants.Readable.read,
  ]

  // That grant is for the caller's folder, and only its maps are opened.
  claim before grants.Readable.stat(grant, place) { is_grant_for(grant, folder) and place == "." }
  claim before grants.Readable.list_names(grant, _) { is_grant_for(grant, folder) }
  claim before grants.Readable.open(grant, file) {
    is_grant_for(grant, folder) and names_a_map(file)
  }

  claim before grants.Readable.read(grant, file) {
    is_grant_for(grant, folder) and names_a_map(file)
  }

  // A grant looks its path up again for each use. So it has to lead to one and the same folder from
  // before the listing until after the last read.
  claim before grants.Readable.list_names(_, _) { grants.Readable.stat returned some(_) }
  claim before grants.Readable.read(_, _) {
    not was_replaced() and grants.Readable.stat.calls.size > grants.Readable.read.calls.size + 1
  }

  claim if succeeds {
    not was_replaced()
      and after grants.Readable.read(_, _) returned _ { grants.Readable.stat returned some(_) }
  }

  claim if succeeds {
    are_in_time_order(result.maps) and result.has_every_sample(links)
  }

  // No shared time goes unreported. No map is named wrongly or twice either, so long as the folder
  // lists no name twice, which the prover doesn't know of a disk.
  claim if succeeds { are_repeats_of(result.repeated_times, result.maps) }
  claim if succeeds and result.maps.all_distinct(map => map.file) {
    names_shared_once(result.repeated_times, result.maps)
  }

  // Every map that any listing had is reported.
  claim if succeeds { has_every_listed_map(result.maps) }
  claim if succeeds { result.is_true_to_files(Int(top_cells)) }

  // It looks for a cancel before each map, and fails if it sees one. It never fails without a
  // cause.
  claim before grants.Readable.read(_, _) {
    map_folder.must_stop.calls.size > grants.Readable.read.calls.size
  }

  claim (fails :canceled) == (map_folder.must_stop returned true)
  claim (fails :folder_replaced) == was_replaced()
  claim if fails :maps_changed { was_changed() }
  claim fails == had_cause_to_fail()

  traced = trace_folder(folder, links, (link, map) => fade.reading(link, map, Int(top_cells)))
  storm_of(traced, links)
}

// Says when each link was down, up or unknown. A map stands from its time until the next later
// map's, or for `hold_seconds` if that ends sooner. It reads `folder` as `analyze_storm` does, and
// fails in the same ways.
export fn analyze_outages(folder: Str, links: [LinkMargin], hold_seconds: Hold) waits -> Outages
    fails Problem {
  // These are the claims that `analyze_storm` makes about the folder, which are explained there.
  claim never uses files except [
    grants.Readable.stat,
    grants.Readable.list_names,
    grants.Readable.open,
    io.File.stat,
    grants.Readable.read,
  ]

  claim before grants.Readable.stat(grant, place) { is_grant_for(grant, folder) and place == "." }
  claim before grants.Readable.list_names(grant, _) {
    is_grant_for(grant, folder) and grants.Readable.stat returned some(_)
  }

  claim before grants.Readable.open(grant, file) {
    is_grant_for(grant, folder) and names_a_map(file)
  }

  claim before grants.Readable.read(grant, file) {
    is_grant_for(grant, folder)
      and names_a_map(file)
      and not was_replaced()
      and grants.Readable.stat.calls.size > grants.Readable.read.calls.size + 1
      and map_folder.must_stop.calls.size > grants.Readable.read.calls.size
  }

  claim if succeeds {
    not was_replaced()
      and after grants.Readable.read(_, _) returned _ { grants.Readable.stat returned some(_) }
  }

  claim (fails :canceled) == (map_folder.must_stop returned true)
  claim (fails :folder_replaced) == was_replaced()
  claim if fails :maps_changed { was_changed() }
  claim fails == had_cause_to_fail()
  claim if succeeds {
    are_in_time_order(result.maps) and has_every_listed_map(result.maps)
  }

  claim if succeeds { are_repeats_of(result.repeated_times, result.maps) }
  claim if succeeds and result.maps.all_distinct(map => map.file) {
    names_shared_once(result.repeated_times, result.maps)
  }

  claim if succeeds {
    every summary in result.maps {
      any map: RainMap { is_map_of(summary, map) }
    }
  }

  // The gaps, and each link's spells and totals, account for the period.
  claim if succeeds {
    timeline.are_gaps_of(result.gaps, times_of(result.maps), hold_seconds)
  }

  claim if succeeds { result.accounts_for_period(links, hold_seconds) }

  // Each link's states and peaks come from what the files held.
  claim if succeeds {
    every i, subject in links {
      any seen: List<Observation> {
        is_seen_in_files(seen, subject, result.maps)
          and i < result.histories.size
          and result.histories[i].follows(seen, hold_seconds)
      }
    }
  }

  traced = trace_folder(folder, links, (link, map) => margin.finding(link, map))
  outages = outages_of(traced, links, hold_seconds)
  prove every i, subject in links { is_seen_in_files(seen_by(traced, i), subject, outages.maps) }
  outages
}
