// Reads a folder of maps that may be changing, and gives what it held at one moment or else fails.

part map_folder_spec

import grants
import io
import system { FsError }
import tasks
import xxh

import ./map_summary { MapSummary, are_in_time_order }
import ./problem { Problem }
import ./rain_map { RainMap }
import ./timeline { has_room_for_hold }

// What's kept of a map once it has been traced.
pub data TracedMap<T: Owned> { summary: MapSummary, results: T }

// The caller's path, and the folder that it led to when the call began.
data Folder { path: Str, granted: io.Stat }

// The identity, size and modification time of the file that a name leads to.
type Stamp = found(io.Stat) | missing | unreadable(FsError)

data ListedMap { file: Text, stamp: Stamp }

// Calls `trace` on each of the folder's maps, and returns the results in the maps' time order. Only
// one map is in memory at a time. A file's name says nothing about its time, so it's the results
// that are sorted.
pub fn read_maps<T: Owned>(path: Str, trace: fn(RainMap) -> T) -> List<TracedMap<T>> fails Problem {
  claim (fails :canceled) == was_canceled()
  claim (fails :folder_replaced) == was_replaced()
  claim if fails :maps_changed { was_changed() }
  claim fails == had_cause_to_fail()
  claim if succeeds { stayed_in_one_folder() }
  claim if succeeds { are_maps_of_folder(result.map(map => map.summary)) }
  claim if succeeds {
    every map in result { has_room_for_hold(map.summary.time) }
  }

  // No change is seen unless it's looked for. So each map is stamped before it's read and again
  // before it's parsed, and it's read once more after the last map has been parsed.
  claim before grants.Readable.list_names(_, _) { grants.Readable.read never called }
  claim before grants.Readable.read(_, file) {
    any stamp_of(_, stamped) returned _ { stamped == file }
  }

  claim before rain_map.parse(_) {
    after grants.Readable.read(_, file) returned _ {
      any stamp_of(_, stamped) returned _ { stamped == file }
    }
  }

  claim if succeeds { were_read_again(result.map(map => map.summary.file)) }
  claim if succeeds {
    every each in result {
      any map: RainMap {
        is_map_of(each.summary, map) and each.is_trace_of(map, trace)
      }
    }
  }

  folder = Folder { path, granted: look_up(path) }
  listed = folder.list_maps()

  var traced = List<TracedMap<T>>(), checksums = Map<Text, u64>()
  for i, each in listed {
    invariant traced.map(map => map.summary.file) == listed[..i].map(map => map.file)
    invariant every done in traced {
      any map: RainMap {
        is_map_of(done.summary, map) and done.is_trace_of(map, trace)
      }
    }

    invariant every done in traced { has_room_for_hold(done.summary.time) }
    invariant must_stop.calls.size >= grants.Readable.read.calls.size
    invariant grants.Readable.stat.calls.size > grants.Readable.read.calls.size
    invariant folder.is_only_one_seen() and are_all_checksums(checksums)
    invariant not was_restamped()
    invariant every stamp_of(_, file) returned stamp {
      if stamp is :unreadable(_) {
        any j in i..listed.size { listed[j].file == file }
      }
    }

    contents = folder.read(each)
    folder.check_contents(each, contents, edit checksums)
    folder.check_stamp(each)
    map = rain_map.parse(contents) catch e { fail Problem.bad_map(each.file, e.line, e.expected) }
    traced.push(TracedMap { summary: map_summary.summarize(each.file, map), results: trace(map) })
  }

  // If every file still holds what it did, they all held it at one moment, which is now. Stamps
  // can't show that, since a new map may have the old one's.
  for i, each in listed {
    invariant must_stop.calls.size >= grants.Readable.read.calls.size
    invariant grants.Readable.stat.calls.size > grants.Readable.read.calls.size
    invariant folder.is_only_one_seen() and are_all_checksums(checksums)
    invariant were_read_again(listed[..i].map(map => map.file))

    folder.check_contents(each, folder.read(each), edit checksums)
  }

  folder.check_identity()
  in_time_order(traced)
}

// The sort is stable, so maps with the same time stay in the order of their names.
fn in_time_order<T: Owned>(take traced: List<TracedMap<T>>) -> List<TracedMap<T>> {
  claim are_in_time_order(result.map(map => map.summary))
  claim is_permutation(result, old traced)
  claim is_permutation(
    result.map(map => map.summary).map(summary => summary.file),
    (old traced).map(map => map.summary.file),
  )

  traced.sort_by(map => map.summary.time)
  traced
}

// A folder that's changing all the time is listed this often. Each listing has about an even chance
// of seeing a map that's renamed without a pause.
const most_listings = 30

// Returns the maps in the order of their names.
//
// A listing may miss a map that's renamed meanwhile, and a name may pass to another map before it's
// stamped. Either would later look like a map that had been added. So this lists the folder until
// nothing has changed since the stamps were taken. It can't insist on that, since adding a file
// mustn't fail a call.
fn Folder.list_maps(self) -> List<ListedMap> fails Problem {
  claim (fails :canceled) == was_canceled()
  claim (fails :folder_replaced) == was_other_seen(@granted)
  claim if fails :maps_changed { was_name_lost() }
  claim fails
    == (was_canceled()
      or grants.Readable.stat failed _
      or not @is_only_one_seen()
      or grants.Readable.list_names failed _
      or was_name_lost())
  claim not was_restamped()
  claim if succeeds { is_a_listing(result.map(map => map.file)) }
  claim if succeeds { has_every_listed_name(result.map(map => map.file)) }
  claim if succeeds {
    every map in result {
      any stamp_of(_, file) returned stamp { file == map.file and stamp == map.stamp }
    }
  }

  claim if succeeds {
    every stamp_of(_, file) returned _ {
      any map in result { map.file == file }
    }
  }

  var files = List<Text>(), stamps = Map<Text, Stamp>()
  for round in 0..most_listings {
    invariant @is_only_one_seen() and are_all_stamps(stamps) and not was_name_lost()
    invariant has_every_listed_name(files)
    invariant if round == 0 { files.is_empty() } else { is_a_listing(files) }
    invariant every file in files { stamps.has(file) }
    invariant every file, _ in stamps { files.has(file) }

    before = @checked_stat()
    earlier = replace(edit files, map_names(@path))
    if not Set.of(files).has_all(Set.of(earlier)) { @fail_as_changed() }
    if files == earlier and @checked_stat() == before { break }

    for i, file in files {
      invariant are_all_stamps(stamps)
      invariant every done in files[..i] { stamps.has(done) }
      invariant every name, _ in stamps { files.has(name) }

      if must_stop() { fail Problem.canceled }
      if not stamps.has(file) { stamps[file] = stamp_of(@path, file) }
    }
  }

  files.map(file => ListedMap { file, stamp: stamps[file] })
}

fn Folder.read(self, map: ListedMap) -> List<u8> fails Problem {
  claim if succeeds { was_read(map.file, result) }

  if must_stop() { fail Problem.canceled }
  @check_identity()
  grant_for(@path).read(map.file) catch e {
    @check_stamp(map)
    fail unless_canceled(:unreadable_map(map.file, e.reason))
  }
}

// Notes the checksum of a map's first read, and fails if a later read has another.
fn Folder.check_contents(self, map: ListedMap, contents: [u8], edit checksums: Map<Text, u64>)
    fails Problem {
  checksum = xxh.xxh64(contents)
  if checksums.get_or_insert(map.file, checksum) != checksum { @fail_as_changed() }
}

// Fails unless the map's name leads to the file that was listed, and that hasn't been written
// since.
fn Folder.check_stamp(self, map: ListedMap) fails Problem {
  match (map.stamp, stamp_of(@path, map.file)) {
    (:unreadable(reason), _) | (_, :unreadable(reason)) => {
      fail unless_canceled(:unreadable_map(map.file, reason))
    }
    (then, now) => if now != then { @fail_as_changed() }
  }
}

// Fails unless the path still leads to the folder that it did at first.
fn Folder.check_identity(self) fails Problem { _ = @checked_stat() }

// Returns the folder as it is now, so long as it's the same one.
fn Folder.checked_stat(self) -> io.Stat fails Problem {
  found = look_up(@path)
  if not found.is_same_file(@granted) { fail Problem.folder_replaced }
  found
}

// Another folder's maps look changed too, but then it's the folder that's reported.
fn Folder.fail_as_changed(self) -> never fails Problem {
  @check_identity()
  fail Problem.maps_changed
}

fn grant_for(path: Str) -> grants.Readable { grants.readable(system.any_path(path)) }

// Returns the folder that the path leads to now.
fn look_up(path: Str) -> io.Stat fails Problem {
  found = grant_for(path).stat(".") catch e { fail unless_canceled(:unreadable_folder(e.reason)) }
  found else fail Problem.unreadable_folder(:missing)
}

fn map_names(path: Str) -> List<Text> fails Problem {
  names = grant_for(path).list_names(".") catch e {
    fail unless_canceled(:unreadable_folder(e.reason))
  }

  names.filter(name => is_map_name(name))
}

// Hidden files are passed over, such as the `._x.rain` that a Mac leaves beside `x.rain`.
fn is_map_name(name: Str) -> Bool {
  name.lower_ascii().ends_with(".rain") and not name.starts_with(".")
}

// The file is opened because a grant's `stat` doesn't follow a symbolic link. A failure waits for
// the map's turn, so that the first bad map by name is the one that's reported.
fn stamp_of(path: Str, file: Str) -> Stamp {
  var grant = grant_for(path)
  Stamp.found(grant.open(file).stat()) catch e {
    if e.reason is :missing { :missing } else { :unreadable(e.reason) }
  }
}

// Lets other tasks run, and returns true if this one has been canceled.
fn must_stop() -> Bool { not tasks.yield_now() }

// A cancel also makes the file call that it interrupts fail, which is no fault of the file's.
fn unless_canceled(take problem: Problem) -> Problem {
  if must_stop() { :canceled } else { problem }
}
