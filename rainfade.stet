// Works out how much microwave links faded during a storm, and when that took them down, from a
// folder of rain maps.

import grants
import io
import system { FsError }
import tasks
import xxh

import ./src/fade { Link, Reading }
import ./src/map_summary {
  MapSummary, RepeatedTime, are_in_time_order, are_repeats_of, names_shared_once, repeated_times,
  times_of,
}
import ./src/margin { Finding, LinkMargin }
import ./src/problem { Problem }
import ./src/rain_map { RainMap }
import ./src/spell { History, Observation }
import ./src/timeline { Gap, Hold }

// How many cells to list with each attenuation. This isn't a `Size`, since the Rust crate would
// then word the rejection itself, and quote the largest numbers as negative.
pub type TopCells = u64 where it <= 1 << 56, "must be from 0 to 72057594037927936"

pub data Sample { time: Moment, reading: Reading }

// One link's attenuation over time. It has a sample for each of the storm's maps, in their order.
pub data Series { link: Link, samples: List<Sample> }

// The maps and the repeated times are in time order, and the series are in the order that the links
// were given.
pub data Storm { maps: List<MapSummary>, series: List<Series>, repeated_times: List<RepeatedTime> }

// The maps and the repeated times are those of a `Storm`. The gaps are in time order, and the
// histories are in the order that the links were given.
pub data Outages {
  maps: List<MapSummary>,
  repeated_times: List<RepeatedTime>,
  gaps: List<Gap>,
  histories: List<History>,
}

// Whether each link has a history, whose spells and totals account for the whole period.
spec fn Outages.accounts_for_period(self, links: [LinkMargin], hold: Hold) -> Bool {
  @histories.size == links.size and every i, history in @histories {
    identical(history.link, links[i].link)
      and history.margin_db == links[i].margin_db
      and history.covers_period(times_of(@maps), hold)
      and history.adds_up(times_of(@maps), hold)
  }
}

spec fn Storm.has_every_sample(self, links: [Link]) -> Bool {
  @series.size == links.size and every i, series in @series {
    identical(series.link, links[i])
      and series.samples.size == @maps.size
      and every j, sample in series.samples { sample.time == @maps[j].time }
  }
}

// Whether `maps` has each map of one listing exactly once, and no others, and lacks none that any
// other listing had.
spec fn has_every_listed_map(maps: [MapSummary]) -> Bool {
  has_every_listed_name(maps.map(map => map.file))
    and any grants.Readable.list_names(_, place) returned names {
      place == "." and is_permutation(maps.map(map => map.file), names.filter(names_a_map))
    }
}

spec fn has_every_listed_name(files: [Text]) -> Bool {
  every grants.Readable.list_names(_, _) returned names {
    every name in names {
      if names_a_map(name) { files.has(name) }
    }
  }
}

spec fn names_a_map(name: Str) -> Bool {
  name.lower_ascii().ends_with(".rain") and not name.starts_with(".")
}

// Whether each map's summary, and each link's sample for it, come from what its own file held.
spec fn Storm.is_true_to_files(self, top_cells: Size) -> Bool {
  every j, summary in @maps {
    any rain_map.parse(contents) returned map {
      was_read(summary.file, contents) and summary.describes(map) and every series in @series {
        j < series.samples.size
          and is_reading_of(series.samples[j].reading, series.link, map, top_cells)
      }
    }
  }
}

// Whether `seen` has each map's time, and the link's state on what that map's own file held.
spec fn is_seen_in_files(seen: [Observation], subject: LinkMargin, maps: [MapSummary]) -> Bool {
  seen.size == maps.size and every j, summary in maps {
    any rain_map.parse(contents) returned map {
      was_read(summary.file, contents)
        and summary.describes(map)
        and seen[j].time == summary.time
        and is_finding_of(seen[j].finding, subject, map)
    }
  }
}

spec fn is_finding_of(finding: Finding, subject: LinkMargin, map: RainMap) -> Bool {
  identical(finding, margin.finding(subject, map))
}

spec fn was_read(file: Str, contents: [u8]) -> Bool {
  any grants.Readable.read(_, name) returned bytes { name == file and bytes == contents }
}

spec fn is_reading_of(reading: Reading, link: Link, map: RainMap, top_cells: Size) -> Bool {
  fade.reading(link, map, top_cells) returns _
    and identical(reading, fade.reading(link, map, top_cells))
}

spec fn is_grant_for(grant: grants.Readable, folder: Str) -> Bool {
  identical(grant, grants.readable(system.any_path(folder)))
}

// Whether the grant has been seen to lead to two different folders.
spec fn was_replaced() -> Bool {
  any grants.Readable.stat(_, _) returned first {
    any grants.Readable.stat(_, _) returned second {
      first is some(a) and second is some(b) and (a.device, a.inode) != (b.device, b.inode)
    }
  }
}

// Whether a map has been seen to go, or to have two different stamps or checksums. A map that's
// new, and a file that isn't a map, have no part in this.
spec fn was_changed() -> Bool { was_name_lost() or was_restamped() or was_rewritten() }

spec fn was_name_lost() -> Bool {
  not after grants.Readable.list_names(_, _) returned earlier {
    every grants.Readable.list_names(_, _) returned later {
      every name in earlier {
        if names_a_map(name) { later.has(name) }
      }
    }
  }
}

spec fn was_restamped() -> Bool {
  any stamp_of(_, file) returned first {
    any stamp_of(_, other) returned second { file == other and first != second }
  }
}

spec fn was_rewritten() -> Bool {
  any grants.Readable.read(_, file) returned first {
    any grants.Readable.read(_, other) returned second {
      file == other and xxh.xxh64(first) != xxh.xxh64(second)
    }
  }
}

spec fn were_read_again(files: [Text]) -> Bool {
  after rain_map.parse(_) returned _ {
    every file in files {
      any grants.Readable.read(_, name) returned _ { name == file }
    }
  }
}

spec fn had_cause_to_fail() -> Bool {
  must_stop returned true
    or grants.Readable.stat failed _
    or grants.Readable.stat returned none
    or was_replaced()
    or was_changed()
    or grants.Readable.list_names failed _
    or stamp_of returned :unreadable(_)
    or grants.Readable.read failed _
    or rain_map.parse failed _
}

// What's kept of a map once it has been traced: a result for each link.
data TracedMap<T: Owned> { summary: MapSummary, results: List<T> }

spec fn is_traced_on<L, T: Owned>(
  traced: TracedMap<T>,
  map: RainMap,
  links: [L],
  trace_link: fn(L, RainMap) -> T,
) -> Bool {
  traced.summary.describes(map)
    and traced.results.size == links.size
    and every i, link in links { identical(traced.results[i], trace_link(link, map)) }
}

// Traces each link through each `.rain` file in `folder`, and lists up to `top_cells` cells with
// each attenuation. Nothing outside that folder is read. It fails if any map can't be read, since
// a gap in the series could hide the worst of the storm.
export fn analyze_storm(folder: Str, links: [Link], top_cells: TopCells) waits -> Storm
    fails Problem {
  // Files are only looked at, listed and read, and only through a grant.
  claim never uses files except [
    grants.Readable.stat,
    grants.Readable.list_names,
    grants.Readable.open,
    io.File.stat,
    grants.Readable.read,
  ]

  // That grant is for the caller's folder, and only its maps are opened.
  claim before grants.Readable.stat(grant, place) { is_grant_for(grant, folder) and place == "." }
  claim before grants.Readable.list_names(grant, _) { is_grant_for(grant, folder) }
  claim before grants.Readable.open(grant, file) {
    is_grant_for(grant, folder) and names_a_map(file)
  }

  claim before grants.Readable.read(grant, file) {
    is_grant_for(grant, folder) and names_a_map(file)
  }

  // A grant looks its path up again for each use. So it has to lead to one and the same folder from
  // before the listing until after the last read.
  claim before grants.Readable.list_names(_, _) { grants.Readable.stat returned some(_) }
  claim before grants.Readable.read(_, _) {
    not was_replaced() and grants.Readable.stat.calls.size > grants.Readable.read.calls.size + 1
  }

  claim if succeeds {
    not was_replaced()
      and after grants.Readable.read(_, _) returned _ { grants.Readable.stat returned some(_) }
  }

  claim if succeeds {
    are_in_time_order(result.maps) and result.has_every_sample(links)
  }

  // No shared time goes unreported. No map is named wrongly or twice either, so long as the folder
  // lists no name twice, which the prover doesn't know of a disk.
  claim if succeeds { are_repeats_of(result.repeated_times, result.maps) }
  claim if succeeds and result.maps.all_distinct(map => map.file) {
    names_shared_once(result.repeated_times, result.maps)
  }

  // Every map that any listing had is reported.
  claim if succeeds { has_every_listed_map(result.maps) }
  claim if succeeds { result.is_true_to_files(Int(top_cells)) }

  // It looks for a cancel before each map, and fails if it sees one. It never fails without a
  // cause.
  claim before grants.Readable.read(_, _) { must_stop.calls.size > grants.Readable.read.calls.size }
  claim (fails :canceled) == (must_stop returned true)
  claim (fails :folder_replaced) == was_replaced()
  claim if fails :maps_changed { was_changed() }
  claim fails == had_cause_to_fail()

  traced = trace_folder(folder, links, (link, map) => fade.reading(link, map, Int(top_cells)))
  maps = traced.map(map => map.summary)
  Storm {
    maps,
    series: List.filled_by(links.size, i => Series {
      link: links[i],
      samples: traced.map(map => Sample { time: map.summary.time, reading: map.results[i] }),
    }),
    repeated_times: repeated_times(maps),
  }
}

// Says when each link was down, up or unknown. A map stands from its time until the next later
// map's, or for `hold_seconds` if that ends sooner. It reads `folder` as `analyze_storm` does, and
// fails in the same ways.
export fn analyze_outages(folder: Str, links: [LinkMargin], hold_seconds: Hold) waits -> Outages
    fails Problem {
  // These are the claims that `analyze_storm` makes about the folder, which are explained there.
  claim never uses files except [
    grants.Readable.stat,
    grants.Readable.list_names,
    grants.Readable.open,
    io.File.stat,
    grants.Readable.read,
  ]

  claim before grants.Readable.stat(grant, place) { is_grant_for(grant, folder) and place == "." }
  claim before grants.Readable.list_names(grant, _) {
    is_grant_for(grant, folder) and grants.Readable.stat returned some(_)
  }

  claim before grants.Readable.open(grant, file) {
    is_grant_for(grant, folder) and names_a_map(file)
  }

  claim before grants.Readable.read(grant, file) {
    is_grant_for(grant, folder)
      and names_a_map(file)
      and not was_replaced()
      and grants.Readable.stat.calls.size > grants.Readable.read.calls.size + 1
      and must_stop.calls.size > grants.Readable.read.calls.size
  }

  claim if succeeds {
    not was_replaced()
      and after grants.Readable.read(_, _) returned _ { grants.Readable.stat returned some(_) }
  }

  claim (fails :canceled) == (must_stop returned true)
  claim (fails :folder_replaced) == was_replaced()
  claim if fails :maps_changed { was_changed() }
  claim fails == had_cause_to_fail()
  claim if succeeds {
    are_in_time_order(result.maps) and has_every_listed_map(result.maps)
  }

  claim if succeeds { are_repeats_of(result.repeated_times, result.maps) }
  claim if succeeds and result.maps.all_distinct(map => map.file) {
    names_shared_once(result.repeated_times, result.maps)
  }

  claim if succeeds {
    every summary in result.maps {
      any rain_map.parse(contents) returned map {
        was_read(summary.file, contents) and summary.describes(map)
      }
    }
  }

  // The gaps, and each link's spells and totals, account for the period.
  claim if succeeds {
    timeline.are_gaps_of(result.gaps, times_of(result.maps), hold_seconds)
  }

  claim if succeeds { result.accounts_for_period(links, hold_seconds) }

  // Each link's states and peaks come from what the files held.
  claim if succeeds {
    every i, subject in links {
      any seen: List<Observation> {
        is_seen_in_files(seen, subject, result.maps)
          and i < result.histories.size
          and result.histories[i].follows(seen, hold_seconds)
      }
    }
  }

  traced = trace_folder(folder, links, (link, map) => margin.finding(link, map))
  prove every each in traced {
    any rain_map.parse(contents) returned map {
      was_read(each.summary.file, contents)
        and each.summary.describes(map)
        and every i, subject in links {
          i < each.results.size and is_finding_of(each.results[i], subject, map)
        }
    }
  }

  outages = outages_of(traced, links, hold_seconds)
  prove every i, subject in links { is_seen_in_files(seen_by(traced, i), subject, outages.maps) }
  outages
}

fn outages_of(traced: [TracedMap<Finding>], links: [LinkMargin], hold: Hold) -> Outages {
  proved require are_in_time_order(traced.map(map => map.summary))
  proved require every map in traced {
    map.summary.time.ms() < 1 << 48 and map.results.size == links.size
  }

  claim identical(result.maps, traced.map(map => map.summary))
  claim are_repeats_of(result.repeated_times, result.maps)
  claim if result.maps.all_distinct(map => map.file) {
    names_shared_once(result.repeated_times, result.maps)
  }

  claim timeline.are_gaps_of(result.gaps, times_of(result.maps), hold)
  claim result.accounts_for_period(links, hold)
  claim every i in 0..links.size { result.histories[i].follows(seen_by(traced, i), hold) }

  maps = traced.map(map => map.summary)
  prove timeline.are_orderly(times_of(maps))
  prove every i in 0..links.size { spell.times_of(seen_by(traced, i)) == times_of(maps) }
  Outages {
    maps,
    repeated_times: repeated_times(maps),
    gaps: timeline.gaps(maps.map(map => map.time), hold),
    histories: List.filled_by(links.size, i => spell.history(links[i], seen_by(traced, i), hold)),
  }
}

fn seen_by(traced: [TracedMap<Finding>], link: Size) -> List<Observation> {
  proved require every map in traced { link < map.results.size }

  traced.map(map => Observation { time: map.summary.time, finding: map.results[link] })
}

// Calls `trace_link` for each link on each of the folder's maps, and returns the maps in time
// order. Only one map is in memory at a time. A file's name says nothing about its time, so it's
// the results that are sorted.
fn trace_folder<L, T: Owned>(
  path: Str,
  links: [L],
  trace_link: fn(L, RainMap) -> T,
) -> List<TracedMap<T>> fails Problem {
  claim (fails :canceled) == (must_stop returned true)
  claim (fails :folder_replaced) == was_replaced()
  claim if fails :maps_changed { was_changed() }
  claim fails == had_cause_to_fail()
  claim if succeeds { are_in_time_order(result.map(map => map.summary)) }
  claim if succeeds { has_every_listed_map(result.map(map => map.summary)) }
  claim if succeeds {
    every map in result {
      map.summary.time.ms() < 1 << 48 and map.results.size == links.size
    }
  }

  // No change is seen unless it's looked for. So each map is stamped before it's read and again
  // before it's parsed, and it's read once more after the last map has been parsed.
  claim before grants.Readable.list_names(_, _) { grants.Readable.read never called }
  claim before grants.Readable.read(_, file) {
    any stamp_of(_, stamped) returned _ { stamped == file }
  }

  claim before rain_map.parse(_) {
    after grants.Readable.read(_, file) returned _ {
      any stamp_of(_, stamped) returned _ { stamped == file }
    }
  }

  claim if succeeds { were_read_again(result.map(map => map.summary.file)) }
  claim if succeeds {
    every each in result {
      any rain_map.parse(contents) returned map {
        was_read(each.summary.file, contents) and is_traced_on(each, map, links, trace_link)
      }
    }
  }

  folder = Folder { path, granted: look_up(path) }
  listed = folder.list_maps()

  var traced = List<TracedMap<T>>(), checksums = Map<Text, u64>()
  for i, each in listed {
    invariant traced.map(map => map.summary.file) == listed[..i].map(map => map.file)
    invariant every done in traced {
      any rain_map.parse(contents) returned map {
        was_read(done.summary.file, contents) and is_traced_on(done, map, links, trace_link)
      }
    }

    invariant every done in traced {
      done.summary.time.ms() < 1 << 48 and done.results.size == links.size
    }

    invariant must_stop.calls.size >= grants.Readable.read.calls.size
    invariant grants.Readable.stat.calls.size > grants.Readable.read.calls.size
    invariant folder.is_only_one_seen() and are_all_checksums(checksums)
    invariant not was_restamped()
    invariant every stamp_of(_, file) returned stamp {
      if stamp is :unreadable(_) {
        any j in i..listed.size { listed[j].file == file }
      }
    }

    contents = folder.read_map(each, edit checksums)
    folder.check_stamp(each)
    map = rain_map.parse(contents) catch e { fail Problem.bad_map(each.file, e.line, e.expected) }
    traced.push(trace_map(each.file, map, links, trace_link))
  }

  // If every file still holds what it did, they all held it at one moment, which is now. Stamps
  // can't show that, since a new map may have the old one's.
  for i, each in listed {
    invariant must_stop.calls.size >= grants.Readable.read.calls.size
    invariant grants.Readable.stat.calls.size > grants.Readable.read.calls.size
    invariant folder.is_only_one_seen() and are_all_checksums(checksums)
    invariant were_read_again(listed[..i].map(map => map.file))

    _ = folder.read_map(each, edit checksums)
  }

  _ = folder.check_identity()
  in_time_order(traced)
}

// The caller's path, and the folder that it led to when the call began.
data Folder { path: Str, granted: io.Stat }

// The identity, size and modification time of the file that a name leads to.
type Stamp = found(io.Stat) | missing | unreadable(FsError)

data ListedMap { file: Text, stamp: Stamp }

spec fn Folder.is_only_one_seen(self) -> Bool {
  every grants.Readable.stat(_, _) returned found {
    found is some(stat) and (stat.device, stat.inode) == (@granted.device, @granted.inode)
  }
}

// Whether the checksums are those of the reads so far, and every read had its file's.
spec fn are_all_checksums(checksums: Map<Text, u64>) -> Bool {
  (every grants.Readable.read(_, file) returned bytes { checksums.get(file) == xxh.xxh64(bytes) })
    and every file, _ in checksums {
      any grants.Readable.read(_, name) returned _ { name == file }
    }
}

spec fn are_all_stamps(stamps: Map<Text, Stamp>) -> Bool {
  (every stamp_of(_, file) returned stamp { stamps.get(file) == stamp })
    and every file, _ in stamps {
      any stamp_of(_, name) returned _ { name == file }
    }
}

spec fn is_a_listing(files: [Text]) -> Bool {
  any grants.Readable.list_names(_, place) returned names {
    place == "." and files == names.filter(names_a_map)
  }
}

// A folder that's changing all the time is listed this often. Each listing has about an even chance
// of seeing a map that's renamed without a pause.
const most_listings = 30

// Returns the maps in the order of their names.
//
// A listing may miss a map that's renamed meanwhile, and a name may pass to another map before it's
// stamped. Either would later look like a map that had been added. So this lists the folder until
// nothing has changed since the stamps were taken. It can't insist on that, since adding a file
// mustn't fail a call.
fn Folder.list_maps(self) -> List<ListedMap> fails Problem {
  claim (fails :canceled) == (must_stop returned true)
  claim (fails :folder_replaced) == not every grants.Readable.stat(_, _) returned found {
    if found is some(stat) {
      (stat.device, stat.inode) == (@granted.device, @granted.inode)
    }
  }

  claim if fails :maps_changed { was_name_lost() }
  claim fails
    == (must_stop returned true
      or grants.Readable.stat failed _
      or not @is_only_one_seen()
      or grants.Readable.list_names failed _
      or was_name_lost())
  claim not was_restamped()
  claim if succeeds { is_a_listing(result.map(map => map.file)) }
  claim if succeeds { has_every_listed_name(result.map(map => map.file)) }
  claim if succeeds {
    every map in result {
      any stamp_of(_, file) returned stamp { file == map.file and stamp == map.stamp }
    }
  }

  claim if succeeds {
    every stamp_of(_, file) returned _ {
      any map in result { map.file == file }
    }
  }

  var files = List<Text>(), stamps = Map<Text, Stamp>()
  for round in 0..most_listings {
    invariant @is_only_one_seen() and are_all_stamps(stamps) and not was_name_lost()
    invariant has_every_listed_name(files)
    invariant if round == 0 { files.is_empty() } else { is_a_listing(files) }
    invariant every file in files { stamps.has(file) }
    invariant every file, _ in stamps { files.has(file) }

    before = @check_identity()
    earlier = replace(edit files, map_names(@path))
    if not Set.of(files).has_all(Set.of(earlier)) { @fail_as_changed() }
    if files == earlier and @check_identity() == before { break }

    for i, file in files {
      invariant are_all_stamps(stamps)
      invariant every done in files[..i] { stamps.has(done) }
      invariant every name, _ in stamps { files.has(name) }

      if must_stop() { fail Problem.canceled }
      if not stamps.has(file) { stamps[file] = stamp_of(@path, file) }
    }
  }

  files.map(file => ListedMap { file, stamp: stamps[file] })
}

// Returns what the map's file holds, so long as that's what it held at any earlier read.
fn Folder.read_map(self, map: ListedMap, edit checksums: Map<Text, u64>) -> List<u8> fails Problem {
  claim if succeeds { was_read(map.file, result) }

  if must_stop() { fail Problem.canceled }
  _ = @check_identity()
  contents = grant_for(@path).read(map.file) catch e {
    @check_stamp(map)
    fail unless_canceled(:unreadable_map(map.file, e.reason))
  }

  checksum = xxh.xxh64(contents)
  if checksums.get_or_insert(map.file, checksum) != checksum { @fail_as_changed() }
  contents
}

// Fails unless the map's name leads to the file that was listed, and that hasn't been written
// since.
fn Folder.check_stamp(self, map: ListedMap) fails Problem {
  match (map.stamp, stamp_of(@path, map.file)) {
    (:unreadable(reason), _) | (_, :unreadable(reason)) => {
      fail unless_canceled(:unreadable_map(map.file, reason))
    }
    (then, now) => if now != then { @fail_as_changed() }
  }
}

// Returns the folder as it is now, so long as it's the same one.
fn Folder.check_identity(self) -> io.Stat fails Problem {
  found = look_up(@path)
  if not found.is_same_file(@granted) { fail Problem.folder_replaced }
  found
}

// Another folder's maps look changed too, but then it's the folder that's reported.
fn Folder.fail_as_changed(self) -> never fails Problem {
  _ = @check_identity()
  fail Problem.maps_changed
}

fn grant_for(path: Str) -> grants.Readable { grants.readable(system.any_path(path)) }

// Returns the folder that the path leads to now.
fn look_up(path: Str) -> io.Stat fails Problem {
  found = grant_for(path).stat(".") catch e { fail unless_canceled(:unreadable_folder(e.reason)) }
  found else fail Problem.unreadable_folder(:missing)
}

fn map_names(path: Str) -> List<Text> fails Problem {
  names = grant_for(path).list_names(".") catch e {
    fail unless_canceled(:unreadable_folder(e.reason))
  }

  names.filter(name => is_map_name(name))
}

// Hidden files are passed over, such as the `._x.rain` that a Mac leaves beside `x.rain`.
fn is_map_name(name: Str) -> Bool {
  name.lower_ascii().ends_with(".rain") and not name.starts_with(".")
}

// The file is opened because a grant's `stat` doesn't follow a symbolic link. A failure waits for
// the map's turn, so that the first bad map by name is the one that's reported.
fn stamp_of(path: Str, file: Str) -> Stamp {
  var grant = grant_for(path)
  Stamp.found(grant.open(file).stat()) catch e {
    if e.reason is :missing { :missing } else { :unreadable(e.reason) }
  }
}

// Lets other tasks run, and returns true if this one has been canceled.
fn must_stop() -> Bool { not tasks.yield_now() }

// A cancel also makes the file call that it interrupts fail, which is no fault of the file's.
fn unless_canceled(take problem: Problem) -> Problem {
  if must_stop() { :canceled } else { problem }
}

fn trace_map<L, T: Owned>(
  file: Str,
  map: RainMap,
  links: [L],
  trace_link: fn(L, RainMap) -> T,
) -> TracedMap<T> {
  claim result.summary.file == file and is_traced_on(result, map, links, trace_link)

  TracedMap {
    summary: map_summary.summarize(file, map),
    results: links.map(link => trace_link(link, map)),
  }
}

// The sort is stable, so maps with the same time stay in the order of their names.
fn in_time_order<T: Owned>(take traced: List<TracedMap<T>>) -> List<TracedMap<T>> {
  claim are_in_time_order(result.map(map => map.summary))
  claim is_permutation(result, old traced)
  claim is_permutation(
    result.map(map => map.summary).map(summary => summary.file),
    (old traced).map(map => map.summary.file),
  )

  traced.sort_by(map => map.summary.time)
  traced
}
