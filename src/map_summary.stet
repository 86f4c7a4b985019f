// What both analyses say of the maps themselves: a summary of each, and the times that they share.

part map_summary_proof

import ./grid { Grid }
import ./rain_map { RainMap }

// A map that was read. It's flagged as incomplete if `missing_cells` isn't 0.
pub data MapSummary { file: Text, time: Moment, grid: Grid, missing_cells: Size }

// A time that two or more maps have, and the files of all those maps in the storm's order.
pub data RepeatedTime { time: Moment, files: List<Text> }

pub fn summarize(file: Str, map: RainMap) -> MapSummary {
  MapSummary { file, time: map.time, grid: map.grid, missing_cells: map.missing_cells() }
}

pub fn repeated_times(maps: [MapSummary]) -> List<RepeatedTime> {
  // Being in time order makes neighbors of the maps that have the same time.
  proved require are_in_time_order(maps)
  claim are_repeats_of(result, maps)
  claim if maps.all_distinct(map => map.file) { names_shared_once(result, maps) } by {
    repeats_name_once(result, maps)
  }

  proof runs_gather_times(maps)
  maps
    .chunks_by(map => map.time)
    .filter(run => run.size > 1)
    .map(run => RepeatedTime { time: run[0].time, files: run.map(map => map.file) })
}

pub spec fn MapSummary.describes(self, map: RainMap) -> Bool {
  @time == map.time and identical(@grid, map.grid) and @missing_cells == map.missing_cells()
}

pub spec fn are_in_time_order(maps: [MapSummary]) -> Bool {
  every i in 1..maps.size { maps[i - 1].time <= maps[i].time }
}

pub spec fn times_of(maps: [MapSummary]) -> [Moment] { maps.map(map => map.time) }

// Whether no shared time goes unreported. No map is named wrongly or twice either, so long as the
// folder lists no name twice, which the prover doesn't know of a disk.
pub spec fn lists_repeats(repeats: [RepeatedTime], maps: [MapSummary]) -> Bool {
  are_repeats_of(repeats, maps)
    and if maps.all_distinct(map => map.file) { names_shared_once(repeats, maps) }
}

// Whether `repeats` has just the times that several maps have, once each, earliest first, and with
// the files of all those maps.
spec fn are_repeats_of(repeats: [RepeatedTime], maps: [MapSummary]) -> Bool {
  (every i in 0..repeats.size {
    every j in 0..i { repeats[j].time < repeats[i].time }
  })
    and (every repeat in repeats {
      repeat.files.size >= 2 and repeat.files == files_at(repeat.time, maps)
    })
    and every map in maps {
      if files_at(map.time, maps).size >= 2 {
        any repeat in repeats { repeat.time == map.time }
      }
    }
}

spec fn files_at(time: Moment, maps: [MapSummary]) -> [Text] {
  maps.filter(map => map.time == time).map(map => map.file)
}

// Whether a map is named exactly when another has its time, and no file is named twice.
spec fn names_shared_once(repeats: [RepeatedTime], maps: [MapSummary]) -> Bool {
  (every i, map in maps {
    (any repeat in repeats { repeat.files.has(map.file) })
      == any j, other in maps { j != i and other.time == map.time }
  })
    and every i, repeat in repeats {
      repeat.files.all_distinct(file => file) and every earlier in repeats[..i] {
        every file in repeat.files { not earlier.files.has(file) }
      }
    }
}
