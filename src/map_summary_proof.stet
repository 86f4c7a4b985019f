// Lemmas for the claims about repeated times.

part of map_summary

spec fn runs_of(maps: [MapSummary]) -> List<List<MapSummary>> { maps.chunks_by(map => map.time) }

// In time order, each run has all of the maps with its time, and is later than those before it.
proof fn runs_gather_times(maps: [MapSummary]) {
  spec runs = runs_of(maps)

  require every i in 0..maps.size {
    every j in 0..i { maps[j].time <= maps[i].time }
  }

  decreases maps.size

  claim every run in runs {
    run.size > 0 and identical(run, maps.filter(map => map.time == run[0].time))
  }

  claim every i in 0..runs.size {
    every j in 0..i { runs[j][0].time < runs[i][0].time }
  }

  claim every map in maps {
    any run in runs { run[0].time == map.time }
  }

  if maps.size == 0 { return }
  first = runs[0]
  rest = maps[first.size..]
  prove identical(maps, first + rest)
  prove identical(runs, [first] + runs_of(rest))
  prove every map in first { map.time == maps[0].time }
  prove every map in rest { map.time > maps[0].time }
  runs_gather_times(rest)
  prove every run in runs_of(rest) { run[0].time > maps[0].time }
  filter_join(first, rest, map => map.time == maps[0].time)
  filter_all(first, map => map.time == maps[0].time)
  filter_none(rest, map => map.time == maps[0].time)
  prove identical(first, maps.filter(map => map.time == maps[0].time))
  prove every run in runs_of(rest) {
    identical(run, maps.filter(map => map.time == run[0].time))
  } by {
    filter_join(first, rest, map => map.time == run[0].time)
    filter_none(first, map => map.time == run[0].time)
  }
}

// A file's name stands for one map, and so for one time, which is listed once.
proof fn repeats_name_once(repeats: [RepeatedTime], maps: [MapSummary]) {
  require are_repeats_of(repeats, maps), maps.all_distinct(map => map.file)
  claim names_shared_once(repeats, maps)

  prove every repeat in repeats { repeat.files.all_distinct(file => file) }

  prove every repeat in repeats {
    every map in maps { repeat.files.has(map.file) == (map.time == repeat.time) }
  } by {
    files_at_has(repeat.time, maps)
  }

  prove every repeat in repeats {
    every file in repeat.files {
      any map in maps { map.file == file }
    }
  }

  prove every i, map in maps {
    (files_at(map.time, maps).size >= 2)
      == any j, other in maps { j != i and other.time == map.time }
  } by {
    is_shared(maps, i)
  }
}

proof fn files_at_has(time: Moment, maps: [MapSummary]) {
  require maps.all_distinct(map => map.file)
  claim every map in maps { files_at(time, maps).has(map.file) == (map.time == time) }
}

proof fn is_shared(maps: [MapSummary], i: Int) {
  require 0 <= i < maps.size
  claim (files_at(maps[i].time, maps).size >= 2)
    == any j, other in maps { j != i and other.time == maps[i].time }
}
