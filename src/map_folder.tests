// Tests how both analyses read a folder, on disks that fail, are slow or change during the call.

import file_details
import sim
import system { FakeDisk }

import ../rainfade { analyze_outages, analyze_storm }
import ./outlines { outline, spells_of }
import ./samples { link, map_at, save_map, save_maps, short_link, with_margin }

with Fs, Disk, FileInfo, FileControl = FakeDisk.new()

// Three maps a minute apart, on which `short_link` loses this many dB.
fn three_maps(losses: [Int; 3] = [1, 2, 3]) -> List<Text> {
  List.filled_by(3, i => map_at("12:0{i + 1}:00Z", ["{losses[i]} 0"]))
}

// The first fake disk, which is slow.

// Lists a folder at once, and then takes a second to say so.
type SlowListing {}

SlowListing is Fs {
  forward begin,
    read,
    write,
    list_with_stat,
    stat_path,
    prefetch,
    mkdir,
    mkdir_above,
    rename,
    remove

  fn list(self, at: system.At) -> Fs.list {
    names = Fs.list(at)
    _ = tasks.sleep(1s)
    names
  }
}

// The second fake disk, which changes the folder during a call.

// A change to the files in maps/.
type Change =
  | rewrite(file: Text, map: Text)
  | replace(file: Text, map: Text)
  // This rewrites a map and then puts its modification time back, as `cp -p` can.
  | disguise(file: Text, map: Text)
  // This is a rewrite that has only got as far as emptying the file.
  | empty(file: Text)
  | rename(from: Text, to: Text)
  | remove(file: Text)
  | remake_folder
  | if_there(file: Text, changes: List<Change>)

fn make(change: Change) {
  match change {
    :rewrite(file, map) => expect Fs.write("maps/{file}", map) is :done
    :replace(file, map) => io.save("maps/{file}", map)
    :disguise(file, map) => {
      old_file = io.stat("maps/{file}") else return
      make(:rewrite(file, map))
      file_details.set_times("maps/{file}", old_file.modified, old_file.modified)
    }
    :empty(file) => expect Fs.write("maps/{file}", "") is :done
    :rename(from, to) => io.rename("maps/{from}", "maps/{to}")
    :remove(file) => io.remove("maps/{file}")
    :remake_folder => {
      io.remove_tree("maps")
      io.make_folders("maps")
    }
    :if_there(file, changes) => {
      if io.exists("maps/{file}") {
        for part in changes { make(part) }
      }
    }
  }
}

type Phase = during_listing | after_listing | before_read | after_read

// A change, and when in a call it's made. The call's listings and reads are each counted from 0.
type TimedChange { phase: Phase, count: Int, change: Change }

// Makes each change at its time in a call, and keeps the whole answer from after each one.
type Meddler {
  plan: List<TimedChange>,
  is_outages: Bool,
  listings: Int = 0,
  reads: Int = 0,
  whole_answers: List<List<Text>> = [],
}

Meddler is Fs {
  forward begin, write, list_with_stat, stat_path, prefetch, mkdir, mkdir_above, rename, remove

  // A long listing may miss any name that comes or goes meanwhile, and this one misses them all.
  fn list(edit self, at: system.At) -> Fs.list {
    earlier = Fs.list(at)
    @meddle(:during_listing, @listings)
    later = Fs.list(at)
    @meddle(:after_listing, @listings)
    @listings += 1
    if earlier is :ok(names) and later is :ok(kept) {
      return :ok(names.filter(name => kept.has(name)))
    }

    later
  }

  fn read(edit self, at: system.At, max_bytes: Int) -> Fs.read {
    @meddle(:before_read, @reads)
    contents = Fs.read(at, max_bytes)
    @meddle(:after_read, @reads)
    @reads += 1
    contents
  }
}

fn Meddler.meddle(edit self, phase: Phase, count: Int) {
  for timed in @plan {
    if timed.phase != phase or timed.count != count { continue }
    make(timed.change) catch e { panic("couldn't change the folder: {e}") }
    @whole_answers.push(answer(@is_outages) catch e { ["{e}"] })
  }
}

// What either analysis says of a link that loses as many dB as the rate.
fn answer(is_outages: Bool) -> List<Text> {
  subject = with_margin(link((0.0, 0.5), (1.0, 0.5)))
  if is_outages {
    return spells_of(analyze_outages("maps", [subject], 150).histories[0])
  }

  outline(analyze_storm("maps", [subject.link], 0).series[0])
}

// Returns the answer of a call that meets these changes, by default after its first map, or none if
// it fails and says that something changed.
fn answer_during(changes: [Change], is_outages: Bool, phase: Phase = :after_read) -> List<Text>? {
  plan = changes.map(change => TimedChange { phase, count: 0, change })
  with Fs = Meddler { plan, is_outages } {
    answer(is_outages) catch problem {
      expect "{problem}".contains("changed")
      return none
    }
  }
}

// Which files are read.

test "only maps that are directly in the folder are read" {
  save_map("A.RAIN", map_at("12:00:00Z", ["1 2"]))
  for other in ["notes.txt", "._a.rain", "a.rain.part", "older/b.rain"] {
    Fs.write_file("maps/{other}", "not a map")
  }

  expect analyze_storm("maps", [], 3).maps.map(map => map.file) == ["A.RAIN"]
}

test "a folder or a map that can't be read fails the call" {
  expect analyze_storm("maps", [], 3) fails :unreadable_folder(:missing)
  Fs.write_file("maps/folder.rain/inside", "")
  expect analyze_storm("maps", [], 3) fails :unreadable_map("folder.rain", :is_folder)
}

test "a missing folder or a bad map fails the outage analysis too" {
  expect analyze_outages("maps", [with_margin()], 300) fails :unreadable_folder(:missing)
  save_map("a.rain", map_at("12:00:00Z", ["0 9999"]))
  expect analyze_outages("maps", [with_margin()], 300) fails :bad_map("a.rain", 6, :rain_rate)
}

// Faults and cancels.

test "whatever the disk does, the series is whole or the call fails" {
  save_maps(three_maps())
  simulate(() => {
    storm = analyze_storm("maps", [short_link()], 3) catch problem {
      expect problem is :unreadable_folder(_) | :unreadable_map(_, _)
      return
    }

    expect outline(storm.series[0]) == ["1 dB", "2 dB", "3 dB"]
  })
}

test "whatever the disk does, the spells are whole or the call fails" {
  save_maps(three_maps())
  simulate(() => {
    outages = analyze_outages("maps", [with_margin()], 60) catch problem {
      expect problem is :unreadable_folder(_) | :unreadable_map(_, _)
      return
    }

    expect spells_of(outages.histories[0]) == ["up 12:01-12:04"]
  })
}

test "an analysis that's canceled before it begins fails as canceled" {
  save_maps(three_maps())
  _ = tasks.within(0s, () => { expect analyze_storm("maps", [], 3) fails :canceled })
}

test "an analysis that's canceled once the folder is listed fails as canceled" {
  save_maps(three_maps())
  with Fs = SlowListing {} {
    _ = tasks.within(1ms, () => { expect analyze_storm("maps", [], 3) fails :canceled })
  }
}

test "whenever a cancel comes, the series is whole or the call fails as canceled" {
  save_maps(three_maps())
  simulate(only: [:slow], () => {
    storm = tasks.limit_waits(
      1ms * Sim.below(100),
      () => analyze_storm("maps", [short_link()], 3),
    ) catch problem {
      expect problem is :canceled
      return
    }

    expect outline(storm.series[0]) == ["1 dB", "2 dB", "3 dB"]
  })
}

// A folder that's replaced.

fn point_latest_at(folder: Path) {
  file_details.make_symlink(folder, "next")
  io.rename("next", "latest")
}

test "a folder that's replaced once it's listed fails the call" {
  save_maps(three_maps())
  save_maps(three_maps([50, 50, 50]), folder: "other")
  point_latest_at("maps")

  with Fs = SlowListing {} {
    _ = tasks.all(
      () => {
        expect analyze_storm("latest", [short_link()], 3) fails :folder_replaced
      },
      () => {
        _ = tasks.sleep(1ms)
        point_latest_at("other")
      },
    )
  }
}

test "whenever and however the folder is replaced, a series is from one storm" {
  save_maps(three_maps())
  save_maps(three_maps([50, 50, 50]), folder: "other")
  point_latest_at("maps")
  is_link_moved = each(true, false)

  simulate(only: [:slow], () => {
    _ = tasks.all(
      () => {
        storm = analyze_storm("latest", [short_link()], 3) catch problem {
          expect problem is :folder_replaced
          return
        }

        expect outline(storm.series[0]) is ["1 dB", "2 dB", "3 dB"] | ["50 dB", "50 dB", "50 dB"]
      },
      () => {
        _ = tasks.sleep(1ms * Sim.below(100))
        if is_link_moved { point_latest_at("other") } else { _ = io.swap("maps", "other") }
      },
    )
  })
}

test "an outage analysis fails if it's canceled, or its folder is replaced" {
  save_maps(three_maps())
  save_maps(three_maps([50, 50, 50]), folder: "other")
  point_latest_at("maps")

  with Fs = SlowListing {} {
    _ = tasks.within(1ms, () => { expect analyze_outages("latest", [], 60) fails :canceled })
    _ = tasks.all(
      () => {
        expect analyze_outages("latest", [with_margin()], 60) fails :folder_replaced
      },
      () => {
        _ = tasks.sleep(1ms)
        point_latest_at("other")
      },
    )
  }
}

// Maps that change.

// Writes a map of one cell for each minute from 12:10 to 12:49, in place or else by replacing it.
fn forty_maps(rate: Int, is_replacing: Bool = false) -> List<Change> {
  List.filled_by(40, i => {
    file = "12{10 + i}.rain"
    map = map_at("12:{10 + i}:00Z", ["{rate}"])
    if is_replacing { Change.replace(file, map) } else { Change.rewrite(file, map) }
  })
}

fn begin_with(changes: [Change]) {
  io.make_folders("maps")
  for change in changes { make(change) }
}

test "a storm that takes another's place during a call isn't mixed with it" {
  is_outages = each(false, true)
  begin_with(forty_maps(1))
  before = answer(is_outages)

  // Like ext4, the fake disk gives a new folder the identity of one that was just removed.
  changes = each(
    [Change.remake_folder] + forty_maps(50),
    forty_maps(50, is_replacing: true),
    forty_maps(50),
  )
  during = answer_during(changes, is_outages)
  expect during is none or during == before or during == answer(is_outages)
}

test "a map that's renamed, and has another put in its place, isn't left out" {
  is_outages = each(false, true)
  begin_with(
    forty_maps(1) + [
      Change.rewrite("latest.rain", map_at("12:50:00Z", ["50"])),
      :rewrite(".next", map_at("12:51:00Z", ["1"])),
    ]
  )
  before = answer(is_outages)

  changes = [Change.rename("latest.rain", "1250.rain"), :rename(".next", "latest.rain")]
  during = answer_during(changes, is_outages, each(Phase.all))
  after = answer(is_outages)
  expect during is none or during == before or during == after

  expect after
    == if is_outages {
      ["up 12:10-12:50", "down 12:50-12:51, 50 dB at 12:50", "up 12:51-12:53:30"]
    } else {
      List<Text>.filled(40, "1 dB") + ["50 dB", "1 dB"]
    }
}

test "a map that's renamed while the folder is listed isn't left out" {
  is_outages = each(false, true)
  begin_with(forty_maps(1) + [Change.rewrite("a.rain", map_at("12:50:00Z", ["50"]))])
  whole = answer(is_outages)

  during = answer_during([:rename("a.rain", "b.rain")], is_outages, :during_listing)
  expect during is none or during == whole
}

test "a map that's removed or half rewritten before its turn is reported as a change" {
  begin_with(forty_maps(1))
  change = each(Change.remove("1230.rain"), Change.empty("1230.rain"))
  expect answer_during([change], each(false, true)) is none
}

test "adding a map, or changing a file that isn't one, doesn't fail a call" {
  is_outages = each(false, true)
  begin_with(forty_maps(1))
  Fs.write_file("maps/notes.txt", "")
  before = answer(is_outages)

  changes = [
    Change.rewrite(".1250.rain", map_at("12:50:00Z", ["50"])),
    :rename(".1250.rain", "1250.rain"),
    :remove("notes.txt"),
  ]
  during = answer_during(changes, is_outages, each(Phase.all))
  expect during == before or during == answer(is_outages)
}

test "a call ends, with every map that it began with, though maps and other files keep coming" {
  begin_with(forty_maps(1))
  plan = List.filled_by(200, count => TimedChange {
    phase: :during_listing,
    count: count / 2,
    change: :replace(
      if count % 2 == 0 { "new{count}.rain" } else { "notes.txt" },
      map_at("12:50:00Z", ["2"]),
    ),
  })

  with Fs = Meddler { plan, is_outages: false } {
    expect answer(false).filter(sample => sample != "2 dB") == List<Text>.filled(40, "1 dB")
    expect Fs.listings < 100
  }
}

// Changes that are drawn at random.

// The folder begins with the first three of the files 0.rain to 4.rain.
type FileNumber = Int where 0 <= it <= 4
type CallCount = Int where 0 <= it <= 5

// A `TimedChange` in small numbers, which a test can draw. To rotate a map is to rename it and put
// a new one in its place.
type DrawnChange { phase: Phase, count: CallCount, kind: DrawnKind, number: FileNumber }
type DrawnKind = rewrite | replace | disguise | remove | rename(FileNumber) | rotate(FileNumber)

// Each change writes a rate of its own, with the same number of digits.
fn plan_of(drawn: [DrawnChange]) -> List<TimedChange> {
  List.filled_by(drawn.size, i => {
    DrawnChange { phase, count, kind, number } = drawn[i]
    file = "{number}.rain"
    same_time = map_at("12:0{number}:00Z", ["{20 + i}"])
    later = map_at("12:{10 + i}:00Z", ["{20 + i}"])
    changes: List<Change> = match kind {
      :rewrite => [:rewrite(file, same_time)]
      :replace => [:replace(file, same_time)]
      :disguise => [:disguise(file, same_time)]
      :remove => [:remove(file)]
      :rename(to) => [:rename(file, "{to}.rain")]
      :rotate(to) => [:rename(file, "{to}.rain"), :replace(file, later)]
    }

    TimedChange { phase, count, change: :if_there(file, changes) }
  })
}

test "however its maps change, a call has the answer of one moment or says that they changed" (
  drawn: List<DrawnChange>,
  is_outages: Bool,
) {
  maps = List.filled_by(3, i => map_at("12:0{i}:00Z", ["{10 + i}"]))
  begin_with(List.filled_by(3, i => Change.rewrite("{i}.rain", maps[i])))

  // With many changes, nearly every call would fail.
  plan = plan_of(drawn.first_items(4))
  var meddler = Meddler { plan, is_outages, whole_answers: [answer(is_outages)] }
  with Fs = edit meddler {
    during = answer(is_outages) catch problem {
      expect "{problem}".contains("changed") and Fs.whole_answers.size > 1
      return
    }

    expect Fs.whole_answers.has(during)
  }
}
