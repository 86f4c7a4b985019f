// The terms of the claims about reading a folder.

part of map_folder

// When a file call may be made.

pub spec fn may_look(grant: grants.Readable, folder: Str, place: Str) -> Bool {
  is_grant_for(grant, folder) and place == "."
}

// A grant looks its path up again for each use. So it has to lead to one and the same folder from
// before the listing until after the last read.
pub spec fn may_list(grant: grants.Readable, folder: Str) -> Bool {
  is_grant_for(grant, folder) and grants.Readable.stat returned some(_)
}

pub spec fn may_open(grant: grants.Readable, folder: Str, file: Str) -> Bool {
  is_grant_for(grant, folder) and names_a_map(file)
}

// Each read needs a look at the folder of its own, and a look for a cancel.
pub spec fn may_read(grant: grants.Readable, folder: Str, file: Str) -> Bool {
  may_open(grant, folder, file)
    and not was_replaced()
    and grants.Readable.stat.calls.size > grants.Readable.read.calls.size + 1
    and must_stop.calls.size > grants.Readable.read.calls.size
}

spec fn is_grant_for(grant: grants.Readable, folder: Str) -> Bool {
  identical(grant, grants.readable(system.any_path(folder)))
}

spec fn names_a_map(name: Str) -> Bool {
  name.lower_ascii().ends_with(".rain") and not name.starts_with(".")
}

// What a call that succeeds has read.

// Whether the grant only led to one folder, and still did after the last read.
pub spec fn stayed_in_one_folder() -> Bool {
  not was_replaced()
    and after grants.Readable.read(_, _) returned _ { grants.Readable.stat returned some(_) }
}

// Whether `maps` has every listed map in time order, and each is true to its own file.
pub spec fn are_maps_of_folder(maps: [MapSummary]) -> Bool {
  are_in_time_order(maps) and has_every_listed_map(maps) and every summary in maps {
    any map: RainMap { is_map_of(summary, map) }
  }
}

// Whether `maps` has each map of one listing exactly once, and no others, and lacks none that any
// other listing had.
spec fn has_every_listed_map(maps: [MapSummary]) -> Bool {
  has_every_listed_name(maps.map(map => map.file))
    and any grants.Readable.list_names(_, place) returned names {
      place == "." and is_permutation(maps.map(map => map.file), names.filter(names_a_map))
    }
}

spec fn has_every_listed_name(files: [Text]) -> Bool {
  every grants.Readable.list_names(_, _) returned names {
    every name in names {
      if names_a_map(name) { files.has(name) }
    }
  }
}

// Whether `map` was parsed from the file that the summary names, and the summary describes it.
pub spec fn is_map_of(summary: MapSummary, map: RainMap) -> Bool {
  summary.describes(map) and any rain_map.parse(contents) returned parsed {
    was_read(summary.file, contents) and identical(parsed, map)
  }
}

spec fn was_read(file: Str, contents: [u8]) -> Bool {
  any grants.Readable.read(_, name) returned bytes { name == file and bytes == contents }
}

spec fn were_read_again(files: [Text]) -> Bool {
  after rain_map.parse(_) returned _ {
    every file in files {
      any grants.Readable.read(_, name) returned _ { name == file }
    }
  }
}

spec fn TracedMap.is_trace_of(self, map: RainMap, trace: fn(RainMap) -> T) -> Bool {
  identical(@results, trace(map))
}

// Why a call fails.

pub spec fn had_cause_to_fail() -> Bool {
  was_canceled()
    or grants.Readable.stat failed _
    or grants.Readable.stat returned none
    or was_replaced()
    or was_changed()
    or grants.Readable.list_names failed _
    or stamp_of returned :unreadable(_)
    or grants.Readable.read failed _
    or rain_map.parse failed _
}

pub spec fn was_canceled() -> Bool { must_stop returned true }

// Whether the grant has been seen to lead to two different folders.
pub spec fn was_replaced() -> Bool {
  any grants.Readable.stat(_, _) returned some(first) { was_other_seen(first) }
}

// Whether the grant has been seen to lead to any folder but this one.
spec fn was_other_seen(folder: io.Stat) -> Bool {
  any grants.Readable.stat(_, _) returned some(other) {
    (other.device, other.inode) != (folder.device, folder.inode)
  }
}

// Whether a map has been seen to go, or to have two different stamps or checksums. A map that's
// new, and a file that isn't a map, have no part in this.
pub spec fn was_changed() -> Bool { was_name_lost() or was_restamped() or was_rewritten() }

spec fn was_name_lost() -> Bool {
  not after grants.Readable.list_names(_, _) returned earlier {
    every grants.Readable.list_names(_, _) returned later {
      every name in earlier {
        if names_a_map(name) { later.has(name) }
      }
    }
  }
}

spec fn was_restamped() -> Bool {
  any stamp_of(_, file) returned first {
    any stamp_of(_, other) returned second { file == other and first != second }
  }
}

spec fn was_rewritten() -> Bool {
  any grants.Readable.read(_, file) returned first {
    any grants.Readable.read(_, other) returned second {
      file == other and xxh.xxh64(first) != xxh.xxh64(second)
    }
  }
}

// What the loops keep true.

// Whether every look has found a folder, and it was this one.
spec fn Folder.is_only_one_seen(self) -> Bool {
  grants.Readable.stat never returned none and not was_other_seen(@granted)
}

spec fn is_a_listing(files: [Text]) -> Bool {
  any grants.Readable.list_names(_, place) returned names {
    place == "." and files == names.filter(names_a_map)
  }
}

spec fn are_all_stamps(stamps: Map<Text, Stamp>) -> Bool {
  (every stamp_of(_, file) returned stamp { stamps.get(file) == stamp })
    and every file, _ in stamps {
      any stamp_of(_, name) returned _ { name == file }
    }
}

// Whether the checksums are those of the reads so far, and every read had its file's.
spec fn are_all_checksums(checksums: Map<Text, u64>) -> Bool {
  (every grants.Readable.read(_, file) returned bytes { checksums.get(file) == xxh.xxh64(bytes) })
    and every file, _ in checksums {
      any grants.Readable.read(_, name) returned _ { name == file }
    }
}
