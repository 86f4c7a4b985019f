// Works out how much microwave links faded during a storm, and when that took them down, from a
// folder of rain maps.

import grants
import io

import ./src/fade { Link }
import ./src/map_folder {
  are_maps_of_folder, had_cause_to_fail, may_list, may_look, may_open, may_read,
  stayed_in_one_folder, was_canceled, was_changed, was_replaced,
}
import ./src/map_summary { lists_repeats, times_of }
import ./src/margin { LinkMargin }
import ./src/outages { Outages, is_seen_in_files, outages_of, seen_by }
import ./src/problem { Problem }
import ./src/spell { Observation }
import ./src/storm { Storm, storm_of }
import ./src/timeline { Hold }
import ./src/tracing { trace_folder }

// How many cells to list with each attenuation. This isn't a `Size`, since the Rust crate would
// then word the rejection itself, and quote the largest numbers as negative.
pub type TopCells = u64 where it <= 1 << 56, "must be from 0 to 72057594037927936"

// Traces each link through each `.rain` file in `folder`, and lists up to `top_cells` cells with
// each attenuation. Nothing outside that folder is read. It fails if any map can't be read, since
// a gap in the series could hide the worst of the storm.
export fn analyze_storm(folder: Str, links: [Link], top_cells: TopCells) waits -> Storm
    fails Problem {
  // Both exports begin with these claims about the folder and its maps, word for word.
  claim never uses files except [
    grants.Readable.stat,
    grants.Readable.list_names,
    grants.Readable.open,
    io.File.stat,
    grants.Readable.read,
  ]

  claim before grants.Readable.stat(grant, place) { may_look(grant, folder, place) }
  claim before grants.Readable.list_names(grant, _) { may_list(grant, folder) }
  claim before grants.Readable.open(grant, file) { may_open(grant, folder, file) }
  claim before grants.Readable.read(grant, file) { may_read(grant, folder, file) }
  claim (fails :canceled) == was_canceled()
  claim (fails :folder_replaced) == was_replaced()
  claim if fails :maps_changed { was_changed() }
  claim fails == had_cause_to_fail()
  claim if succeeds { stayed_in_one_folder() }
  claim if succeeds { are_maps_of_folder(result.maps) }
  claim if succeeds { lists_repeats(result.repeated_times, result.maps) }

  // Each link has a sample for each map, which comes from what that map's file held.
  claim if succeeds { result.has_every_sample(links) }
  claim if succeeds { result.is_true_to_files(Int(top_cells)) }

  traced = trace_folder(folder, links, (link, map) => fade.reading(link, map, Int(top_cells)))
  storm_of(traced, links)
}

// Says when each link was down, up or unknown. A map stands from its time until the next later
// map's, or for `hold_seconds` if that ends sooner. It reads `folder` as `analyze_storm` does, and
// fails in the same ways.
export fn analyze_outages(folder: Str, links: [LinkMargin], hold_seconds: Hold) waits -> Outages
    fails Problem {
  // Both exports begin with these claims about the folder and its maps, word for word.
  claim never uses files except [
    grants.Readable.stat,
    grants.Readable.list_names,
    grants.Readable.open,
    io.File.stat,
    grants.Readable.read,
  ]

  claim before grants.Readable.stat(grant, place) { may_look(grant, folder, place) }
  claim before grants.Readable.list_names(grant, _) { may_list(grant, folder) }
  claim before grants.Readable.open(grant, file) { may_open(grant, folder, file) }
  claim before grants.Readable.read(grant, file) { may_read(grant, folder, file) }
  claim (fails :canceled) == was_canceled()
  claim (fails :folder_replaced) == was_replaced()
  claim if fails :maps_changed { was_changed() }
  claim fails == had_cause_to_fail()
  claim if succeeds { stayed_in_one_folder() }
  claim if succeeds { are_maps_of_folder(result.maps) }
  claim if succeeds { lists_repeats(result.repeated_times, result.maps) }

  // The gaps, and each link's spells and totals, account for the period.
  claim if succeeds {
    timeline.are_gaps_of(result.gaps, times_of(result.maps), hold_seconds)
  }

  claim if succeeds { result.accounts_for_period(links, hold_seconds) }

  // Each link's states and peaks come from what the files held.
  claim if succeeds {
    every i, subject in links {
      any seen: List<Observation> {
        is_seen_in_files(seen, subject, result.maps)
          and i < result.histories.size
          and result.histories[i].follows(seen, hold_seconds)
      }
    }
  }

  traced = trace_folder(folder, links, (link, map) => margin.finding(link, map))
  outages = outages_of(traced, links, hold_seconds)
  prove every i, subject in links { is_seen_in_files(seen_by(traced, i), subject, outages.maps) }
  outages
}
