import file_details
import io
import sim
import system { FakeDisk }
import tasks
import time

import ./src/map_summary { RepeatedTime }
import ./src/samples { link, map_file }
import ./src/spell { History }
import ./src/storm { Series }

with Fs, Disk, FileInfo, FileControl = FakeDisk.new()

fn save_map(file: Str, time: Str, rows: [Str], origin: Str = "0 0") {
  Fs.write_file("maps/{file}", map_file(rows, "2027-01-07T{time}", origin))
}

// A link that's 2 km long, in the first two cells of the first row.
fn short_link() -> Link { link((0.0, 0.5), (2.0, 0.5)) }

fn outline(series: Series) -> List<Text> {
  series.samples.map(sample => match sample.reading {
    :measured(fade) => "{fade.attenuation_db} dB"
    :off_grid => "off grid"
    :missing_cells(cells) => "{cells.size} missing"
    :overflow => "overflow"
  })
}

test "maps are in the order of their times, and then of their names" {
  save_map("a.rain", "12:10:00Z", ["4 0"])
  save_map("c.rain", "12:05:00Z", ["3 0"])
  save_map("b.rain", "12:05:00Z", ["2 0"])
  save_map("d.rain", "13:00:00+01:00", ["1 0"])

  storm = analyze_storm("maps", [short_link()], 3)
  expect storm.maps.map(map => map.file) == ["d.rain", "b.rain", "c.rain", "a.rain"]
  expect outline(storm.series[0]) == ["1 dB", "2 dB", "3 dB", "4 dB"]
  expect storm.series[0].samples.map(sample => sample.time) == storm.maps.map(map => map.time)
}

test "every map of a whole day is reported once" {
  // The names sort in another order than the times, as 10 comes before 2.
  for step in 0..288 {
    time = "{(step / 12).zero_pad(2)}:{(step % 12 * 5).zero_pad(2)}:00Z"
    save_map("{step}.rain", time, ["{step} 0"])
  }

  storm = analyze_storm("maps", [short_link()], 3)
  expect storm.maps.map(map => map.file) == List.filled_by(288, step => "{step}.rain")
  expect outline(storm.series[0]) == List.filled_by(288, step => "{step} dB")
}

test "each link is traced on each map's own grid, and flagged only where it's affected" {
  save_map("1.rain", "12:00:00Z", ["1 2", "10 NA"])
  save_map("2.rain", "12:05:00Z", ["100 3 4"], origin: "-1 0")
  links = [short_link(), link((0.0, 1.5), (2.0, 1.5))]

  storm = analyze_storm("maps", links, 3)
  expect storm.maps.map(map => map.missing_cells) == [1, 0]
  expect storm.series.map(series => series.link) == links
  expect storm.series.map(outline) == [["3 dB", "7 dB"], ["1 missing", "off grid"]]
}

type Minute = Int where 0 <= it <= 5

test "each reading stays with its own map and link, whatever the order" (minutes: List<Minute>) {
  Fs.write_file("maps/notes.txt", "")
  for i, minute in minutes {
    save_map("{i.zero_pad(6)}.rain", "12:0{minute}:00Z", ["{i} 1000"])
  }

  order = List.filled_by(minutes.size, i => i).sorted_by(i => (minutes[i], i))

  storm = analyze_storm("maps", [link((0.0, 0.5), (1.0, 0.5)), short_link()], 3)
  expect storm.maps.map(map => map.file) == order.map(i => "{i.zero_pad(6)}.rain")
  expect storm.series.map(outline) == [order.map(i => "{i} dB"), order.map(i => "{i + 1000} dB")]
}

fn repeated(clock: Str, take files: List<Text>) -> RepeatedTime {
  RepeatedTime { time: time.parse("2027-01-07T{clock}") else panic("not a time"), files }
}

test "each repeated time is listed once, earliest first, however it's written" {
  save_map("a.rain", "12:05:00Z", ["1 0"])
  save_map("b.rain", "12:00:00Z", ["2 0"])
  save_map("c.rain", "13:05:00+01:00", ["3 0"])
  save_map("d.rain", "12:00:00Z", ["4 0"])
  save_map("e.rain", "12:05:00Z", ["5 0"])
  save_map("f.rain", "12:10:00Z", ["6 0"])

  storm = analyze_storm("maps", [short_link()], 3)
  expect storm.maps.map(map => map.file)
    == ["b.rain", "d.rain", "a.rain", "c.rain", "e.rain", "f.rain"]
  expect outline(storm.series[0]) == ["2 dB", "4 dB", "1 dB", "3 dB", "5 dB", "6 dB"]
  expect storm.repeated_times == [
    repeated("12:00:00Z", ["b.rain", "d.rain"]),
    repeated("12:05:00Z", ["a.rain", "c.rain", "e.rain"]),
  ]
  expect analyze_storm("maps", [], 3).repeated_times == storm.repeated_times
}

test "a link to another map repeats its time, and both keep their samples" {
  save_map("1200.rain", "12:00:00Z", ["1 0"])
  save_map("1205.rain", "12:05:00Z", ["2 0"])
  expect analyze_storm("maps", [short_link()], 3).repeated_times == []

  file_details.make_symlink("1205.rain", "maps/latest.rain")
  storm = analyze_storm("maps", [short_link()], 3)
  expect outline(storm.series[0]) == ["1 dB", "2 dB", "2 dB"]
  expect storm.repeated_times == [repeated("12:05:00Z", ["1205.rain", "latest.rain"])]
}

test "times that are only close aren't repeated" {
  save_map("a.rain", "12:00:00Z", ["1 2"])
  save_map("b.rain", each("12:00:00.001Z", "12:00:00.000001Z", "12:00:00+01:00"), ["1 2"])
  expect analyze_storm("maps", [short_link()], 3).repeated_times == []
}

test "a time is repeated whatever the grids, and whatever its digits below a microsecond" {
  save_map("a.rain", "12:00:00Z", ["1 2"])
  save_map("b.rain", each("12:00:00Z", "12:00:00.0000009Z"), ["1 2"], origin: "100 100")
  expect analyze_storm("maps", [short_link()], 3).repeated_times
    == [repeated("12:00:00Z", ["a.rain", "b.rain"])]
}

type Zone = Int where 0 <= it <= 2

test "the repeated times are those that several maps have, in any folder" (
  stamps: List<(Minute, Zone)>,
) {
  Fs.write_file("maps/notes.txt", "")
  var files_at = List.filled(6, List<Text>())
  for i, stamp in stamps {
    (minute, zone) = stamp
    file = "{i.zero_pad(6)}.rain"
    save_map(file, "{12 + zone}:0{minute}:00+0{zone}:00", ["{zone} 0"])
    files_at[minute].push(file)
  }

  every_minute = List.filled_by(6, minute => repeated("12:0{minute}:00Z", files_at[minute]))
  expect analyze_storm("maps", [], 3).repeated_times
    == every_minute.filter(each => each.files.size >= 2)
}

test "only maps that are directly in the folder are read" {
  save_map("A.RAIN", "12:00:00Z", ["1 2"])
  for other in ["notes.txt", "._a.rain", "a.rain.part", "older/b.rain"] {
    Fs.write_file("maps/{other}", "not a map")
  }

  expect analyze_storm("maps", [], 3).maps.map(map => map.file) == ["A.RAIN"]
}

test "a folder with no maps gives each link an empty series" {
  Fs.write_file("maps/notes.txt", "dry all day")
  expect analyze_storm("maps", [short_link()], 3)
    == Storm { maps: [], series: [Series { link: short_link(), samples: [] }], repeated_times: [] }
}

test "a bad map fails the call, and is named" {
  save_map("good.rain", "12:00:00Z", ["1 2"])
  save_map("negative.rain", "12:05:00Z", ["1 2", "3 -1"])

  problem = Problem.bad_map("negative.rain", 7, :rain_rate)
  expect analyze_storm("maps", [short_link()], 3) fails problem
  expect "{problem}" == "negative.rain, line 7: expected a rain rate from 0 to 3,000 mm/h, or NA"
}

test "a radar's mark for no data isn't measured as rain" {
  save_map("1200.rain", "12:00:00Z", ["0 2.5 10 0", "0 12 40 65535", "0 0 5 1"])
  valley = Link { ..link((0.2, 1.5), (3.8, 1.2)), k: 0.4001, alpha: 0.8816 }
  expect analyze_storm("maps", [valley], 3) fails :bad_map("1200.rain", 7, :rain_rate)
}

test "a rate of 3,000 mm/h is measured" {
  save_map("a.rain", "12:00:00Z", [each("3000 0.5", "3e3 0.5")])
  expect outline(analyze_storm("maps", [short_link()], 3).series[0]) == ["3000.5 dB"]
}

test "a higher rate fails the call" {
  save_map("a.rain", "12:00:00Z", [each("3000.001 0.5", "0 9999", "1e308 0")])
  expect analyze_storm("maps", [short_link()], 3) fails :bad_map("a.rain", 6, :rain_rate)
}

test "a higher rate fails the call even where no link crosses it" {
  save_map("a.rain", "12:00:00Z", ["1 2", "3 9999"])
  expect analyze_storm("maps", [short_link()], 3) fails :bad_map("a.rain", 7, :rain_rate)
  expect analyze_storm("maps", [], 3) fails :bad_map("a.rain", 7, :rain_rate)
}

test "a folder or a map that can't be read fails the call" {
  expect analyze_storm("maps", [], 3) fails :unreadable_folder(:missing)
  Fs.write_file("maps/folder.rain/inside", "")
  expect analyze_storm("maps", [], 3) fails :unreadable_map("folder.rain", :is_folder)
}

fn save_three_maps() {
  for minute in 1..=3 {
    save_map("{4 - minute}.rain", "12:0{minute}:00Z", ["{minute} 0"])
  }
}

test "whatever the disk does, the series is whole or the call fails" {
  save_three_maps()
  simulate(() => {
    storm = analyze_storm("maps", [short_link()], 3) catch problem {
      expect problem is :unreadable_folder(_) | :unreadable_map(_, _)
      return
    }

    expect outline(storm.series[0]) == ["1 dB", "2 dB", "3 dB"]
  })
}

// Lists a folder at once, and then takes a second to say so.
type SlowListing {}

SlowListing is Fs {
  forward begin,
    read,
    write,
    list_with_stat,
    stat_path,
    prefetch,
    mkdir,
    mkdir_above,
    rename,
    remove

  fn list(self, at: system.At) -> Fs.list {
    names = Fs.list(at)
    _ = tasks.sleep(1s)
    names
  }
}

test "an analysis that's canceled before it begins fails as canceled" {
  save_three_maps()
  _ = tasks.within(0s, () => { expect analyze_storm("maps", [], 3) fails :canceled })
}

test "an analysis that's canceled once the folder is listed fails as canceled" {
  save_three_maps()
  with Fs = SlowListing {} {
    _ = tasks.within(1ms, () => { expect analyze_storm("maps", [], 3) fails :canceled })
  }
}

test "whenever a cancel comes, the series is whole or the call fails as canceled" {
  save_three_maps()
  simulate(only: [:slow], () => {
    storm = tasks.limit_waits(
      1ms * Sim.below(100),
      () => analyze_storm("maps", [short_link()], 3),
    ) catch problem {
      expect problem is :canceled
      return
    }

    expect outline(storm.series[0]) == ["1 dB", "2 dB", "3 dB"]
  })
}

// Another storm, whose files have the same names and times as those of `save_three_maps`.
fn save_other_storm() {
  for minute in 1..=3 {
    Fs.write_file("other/{4 - minute}.rain", map_file(["50 0"], "2027-01-07T12:0{minute}:00Z"))
  }
}

fn point_latest_at(folder: Path) {
  file_details.make_symlink(folder, "next")
  io.rename("next", "latest")
}

test "a folder that's replaced once it's listed fails the call" {
  save_three_maps()
  save_other_storm()
  point_latest_at("maps")

  with Fs = SlowListing {} {
    _ = tasks.all(
      () => {
        expect analyze_storm("latest", [short_link()], 3) fails :folder_replaced
      },
      () => {
        _ = tasks.sleep(1ms)
        point_latest_at("other")
      },
    )
  }
}

test "whenever and however the folder is replaced, a series is from one storm" {
  save_three_maps()
  save_other_storm()
  point_latest_at("maps")
  is_link_moved = each(true, false)

  simulate(only: [:slow], () => {
    _ = tasks.all(
      () => {
        storm = analyze_storm("latest", [short_link()], 3) catch problem {
          expect problem is :folder_replaced
          return
        }

        expect outline(storm.series[0]) is ["1 dB", "2 dB", "3 dB"] | ["50 dB", "50 dB", "50 dB"]
      },
      () => {
        _ = tasks.sleep(1ms * Sim.below(100))
        if is_link_moved { point_latest_at("other") } else { _ = io.swap("maps", "other") }
      },
    )
  })
}

// Outages.

fn with_margin(take plain: Link = short_link()) -> LinkMargin {
  LinkMargin { link: plain, margin_db: 10.0 }
}

// Saves a map for each time and row, with names that sort against their order.
fn save_maps(maps: [(Str, Str)]) {
  for i, map in maps { save_map("{9 - i}.rain", "{map.0}:00Z", [map.1]) }
}

fn clock(moment: Moment) -> Text {
  "{moment}".trim_prefix("2027-01-07T").trim_suffix(".000Z").trim_suffix(":00")
}

fn spells_of(history: History) -> List<Text> {
  history.spells.map(each => {
    var text = "{each.state.name} {clock(each.start)}-{clock(each.end)}"
    if each.peak is some(peak) { text.add(", {peak.attenuation_db} dB at {clock(peak.time)}") }
    if each.is_partial { text.add(", partial") }
    text
  })
}

fn gaps_of(outages: Outages) -> List<Text> {
  outages.gaps.map(gap => "{clock(gap.start)}-{clock(gap.end)}")
}

fn totals(history: History) -> (Duration, Duration, Duration) {
  (history.down, history.up, history.unknown)
}

test "a link is down while it loses more than its margin, and peaks at the first of a tie" {
  save_maps([
    ("12:00", "4 6"),
    ("12:05", "6 6"),
    ("12:10", "9 6"),
    ("12:15", "6 9"),
    ("12:20", "0 0"),
  ])

  outages = analyze_outages("maps", [with_margin()], 300)
  expect spells_of(outages.histories[0])
    == ["up 12:00-12:05", "down 12:05-12:20, 15 dB at 12:10", "up 12:20-12:25"]
  expect totals(outages.histories[0]) == (15m, 10m, 0m)
  expect outages.gaps == []
}

test "a lost map leaves a gap, unless the hold covers it" {
  save_maps([("12:00", "6 6"), ("12:02", "7 6"), ("12:20", "8 6")])

  outages = analyze_outages("maps", [with_margin()], 300)
  expect gaps_of(outages) == ["12:07-12:20"]
  expect spells_of(outages.histories[0]) == [
    "down 12:00-12:07, 13 dB at 12:02",
    "unknown 12:07-12:20",
    "down 12:20-12:25, 14 dB at 12:20",
  ]
  expect analyze_outages("maps", [], 300).gaps == outages.gaps

  held = analyze_outages("maps", [with_margin()], 1080)
  expect held.gaps == []
  expect spells_of(held.histories[0]) == ["down 12:00-12:38, 14 dB at 12:20"]
}

test "missing cells leave a link unknown, unless its other cells take it down" {
  save_maps([
    ("12:00", "10 NA"),
    ("12:05", "11 NA"),
    ("12:10", "NA NA"),
    ("12:15", "6 6"),
    ("12:20", "NA 50"),
    ("12:25", "0 NA"),
  ])

  point = LinkMargin { link: link((0.5, 0.5), (0.5, 0.5)), margin_db: 3.0 }
  histories = analyze_outages("maps", [with_margin(), point], 300).histories
  expect histories.map(each => (each.link, each.margin_db))
    == [(short_link(), 10.0), (point.link, 3.0)]
  expect spells_of(histories[0]) == [
    "unknown 12:00-12:05",
    "down 12:05-12:10, partial",
    "unknown 12:10-12:15",
    "down 12:15-12:25, 12 dB at 12:15, partial",
    "unknown 12:25-12:30",
  ]
  expect spells_of(histories[1]) == ["up 12:00-12:30"]
}

test "outages and their peaks count the wet antennas" {
  save_maps([("12:00", "2 4 6"), ("12:05", "0 4 9"), ("12:10", "8 NA 8"), ("12:15", "NA 4 8")])

  links = [1.5, 0.0].map(wet_loss_db => with_margin(link((0.5, 0.5), (2.5, 0.5), wet_loss_db)))
  histories = analyze_outages("maps", links, 300).histories
  expect spells_of(histories[0]) == [
    "down 12:00-12:05, 11 dB at 12:00",
    "up 12:05-12:10",
    "down 12:10-12:15, partial",
    "unknown 12:15-12:20",
  ]
  expect spells_of(histories[1]) == ["up 12:00-12:10", "unknown 12:10-12:20"]
}

test "maps that share a time have to agree, apart from those that show nothing" {
  save_maps([
    ("12:00", "6 6"),
    ("12:00", "7 7"),
    ("12:05", "6 6"),
    ("12:05", "1 1"),
    ("12:10", "1 1"),
    ("12:10", "1 NA"),
    ("12:15", "6 6"),
  ])
  save_map(each("0.rain", "z.rain"), "12:15:00Z", ["0 0"], origin: "100 100")

  outages = analyze_outages("maps", [with_margin()], 300)
  expect spells_of(outages.histories[0]) == [
    "down 12:00-12:05, 14 dB at 12:00",
    "unknown 12:05-12:10",
    "up 12:10-12:15",
    "down 12:15-12:20, 12 dB at 12:15",
  ]
  expect totals(outages.histories[0]) == (10m, 5m, 5m)

  storm = analyze_storm("maps", [], 3)
  expect (outages.maps, outages.repeated_times) == (storm.maps, storm.repeated_times)
}

test "overflows and the gap after them make one unknown spell" {
  save_maps([("12:00", "3000 3000"), ("12:05", "3000 NA"), ("12:15", "0 0")])

  outages = analyze_outages("maps", [with_margin(Link { ..short_link(), alpha: 100.0 })], 300)
  expect gaps_of(outages) == ["12:10-12:15"]
  expect spells_of(outages.histories[0]) == ["unknown 12:00-12:15", "up 12:15-12:20"]
}

test "a folder with no maps gives no gaps, no spells and totals of zero" {
  Fs.write_file("maps/notes.txt", "dry all day")
  outages = analyze_outages("maps", [with_margin()], 86_400)
  expect outages.maps == [] and outages.gaps == [] and outages.histories[0].spells == []
  expect totals(outages.histories[0]) == (0s, 0s, 0s)
}

test "a missing folder or a bad map fails the outage analysis too" {
  expect analyze_outages("maps", [with_margin()], 300) fails :unreadable_folder(:missing)
  save_map("a.rain", "12:00:00Z", ["0 9999"])
  expect analyze_outages("maps", [with_margin()], 300) fails :bad_map("a.rain", 6, :rain_rate)
}

test "whatever the disk does, the spells are whole or the call fails" {
  save_three_maps()
  simulate(() => {
    outages = analyze_outages("maps", [with_margin()], 60) catch problem {
      expect problem is :unreadable_folder(_) | :unreadable_map(_, _)
      return
    }

    expect spells_of(outages.histories[0]) == ["up 12:01-12:04"]
  })
}

test "an outage analysis fails if it's canceled, or its folder is replaced" {
  save_three_maps()
  save_other_storm()
  point_latest_at("maps")

  with Fs = SlowListing {} {
    _ = tasks.within(1ms, () => { expect analyze_outages("latest", [], 60) fails :canceled })
    _ = tasks.all(
      () => {
        expect analyze_outages("latest", [with_margin()], 60) fails :folder_replaced
      },
      () => {
        _ = tasks.sleep(1ms)
        point_latest_at("other")
      },
    )
  }
}

// Changes to the folder during a call.

// A change to the files in maps/. A map is given by its minute past 12:00 and its one rain rate.
type Change =
  | rewrite(file: Text, minute: Int, rate: Int)
  | replace(file: Text, minute: Int, rate: Int)
  // This rewrites a map and then puts its modification time back, as `cp -p` can.
  | disguise(file: Text, minute: Int, rate: Int)
  // This is a rewrite that has only got as far as emptying the file.
  | empty(file: Text)
  | rename(from: Text, to: Text)
  | remove(file: Text)
  | remake_folder
  | if_there(file: Text, changes: List<Change>)

fn even_map(minute: Int, rate: Int) -> Text {
  map_file(["{rate}"], "2027-01-07T12:{minute.zero_pad(2)}:00Z")
}

fn make(change: Change) {
  match change {
    :rewrite(file, minute, rate) => expect Fs.write("maps/{file}", even_map(minute, rate)) is :done
    :replace(file, minute, rate) => io.save("maps/{file}", even_map(minute, rate))
    :disguise(file, minute, rate) => {
      old_file = io.stat("maps/{file}") else return
      make(:rewrite(file, minute, rate))
      file_details.set_times("maps/{file}", old_file.modified, old_file.modified)
    }
    :empty(file) => expect Fs.write("maps/{file}", "") is :done
    :rename(from, to) => io.rename("maps/{from}", "maps/{to}")
    :remove(file) => io.remove("maps/{file}")
    :remake_folder => {
      io.remove_tree("maps")
      io.make_folders("maps")
    }
    :if_there(file, changes) => {
      if io.exists("maps/{file}") {
        for part in changes { make(part) }
      }
    }
  }
}

// Where in a call a change is made. Its listings and its reads are each counted from 0.
type Point = during_listing | after_listing | before_read | after_read
type Step { point: Point, count: Int, change: Change }

// Makes each change at its point in a call, and keeps the whole answer from after each one.
type Meddler {
  plan: List<Step>,
  is_outages: Bool,
  listings: Int = 0,
  reads: Int = 0,
  whole_answers: List<List<Text>> = [],
}

Meddler is Fs {
  forward begin, write, list_with_stat, stat_path, prefetch, mkdir, mkdir_above, rename, remove

  // A long listing may miss any name that comes or goes meanwhile, and this one misses them all.
  fn list(edit self, at: system.At) -> Fs.list {
    earlier = Fs.list(at)
    @meddle(:during_listing, @listings)
    later = Fs.list(at)
    @meddle(:after_listing, @listings)
    @listings += 1
    if earlier is :ok(names) and later is :ok(kept) {
      return :ok(names.filter(name => kept.has(name)))
    }

    later
  }

  fn read(edit self, at: system.At, max_bytes: Int) -> Fs.read {
    @meddle(:before_read, @reads)
    contents = Fs.read(at, max_bytes)
    @meddle(:after_read, @reads)
    @reads += 1
    contents
  }
}

fn Meddler.meddle(edit self, point: Point, count: Int) {
  for step in @plan {
    if step.point != point or step.count != count { continue }
    make(step.change) catch e { panic("couldn't change the folder: {e}") }
    @whole_answers.push(answer(@is_outages) catch e { ["{e}"] })
  }
}

// What either analysis says of a link that loses as many dB as the rate.
fn answer(is_outages: Bool) -> List<Text> {
  subject = with_margin(link((0.0, 0.5), (1.0, 0.5)))
  if is_outages {
    return spells_of(analyze_outages("maps", [subject], 150).histories[0])
  }

  outline(analyze_storm("maps", [subject.link], 0).series[0])
}

// Returns the answer of a call that meets these changes, by default after its first map, or none if
// it fails and says that something changed.
fn answer_during(changes: [Change], is_outages: Bool, point: Point = :after_read) -> List<Text>? {
  plan = changes.map(change => Step { point, count: 0, change })
  with Fs = Meddler { plan, is_outages } {
    answer(is_outages) catch problem {
      expect "{problem}".contains("changed")
      return none
    }
  }
}

fn forty_maps(rate: Int) -> List<Change> {
  List.filled_by(40, i => Change.rewrite("12{10 + i}.rain", 10 + i, rate))
}

fn begin_with(changes: [Change]) {
  io.make_folders("maps")
  for change in changes { make(change) }
}

test "a storm that takes another's place during a call isn't mixed with it" {
  is_outages = each(false, true)
  begin_with(forty_maps(1))
  before = answer(is_outages)

  // Like ext4, the fake disk gives a new folder the identity of one that was just removed.
  changes = each(
    [Change.remake_folder] + forty_maps(50),
    List.filled_by(40, i => Change.replace("12{10 + i}.rain", 10 + i, 50)),
    forty_maps(50),
  )
  during = answer_during(changes, is_outages)
  expect during is none or during == before or during == answer(is_outages)
}

test "a map that's renamed, and has another put in its place, isn't left out" {
  is_outages = each(false, true)
  begin_with(forty_maps(1) + [Change.rewrite("latest.rain", 50, 50), :rewrite(".next", 51, 1)])
  before = answer(is_outages)

  changes = [Change.rename("latest.rain", "1250.rain"), :rename(".next", "latest.rain")]
  during = answer_during(changes, is_outages, each(Point.all))
  after = answer(is_outages)
  expect during is none or during == before or during == after

  expect after
    == if is_outages {
      ["up 12:10-12:50", "down 12:50-12:51, 50 dB at 12:50", "up 12:51-12:53:30"]
    } else {
      List<Text>.filled(40, "1 dB") + ["50 dB", "1 dB"]
    }
}

test "a map that's renamed while the folder is listed isn't left out" {
  is_outages = each(false, true)
  begin_with(forty_maps(1) + [Change.rewrite("a.rain", 50, 50)])
  whole = answer(is_outages)

  during = answer_during([:rename("a.rain", "b.rain")], is_outages, :during_listing)
  expect during is none or during == whole
}

test "a map that's removed or half rewritten before its turn is reported as a change" {
  begin_with(forty_maps(1))
  change = each(Change.remove("1230.rain"), Change.empty("1230.rain"))
  expect answer_during([change], each(false, true)) is none
}

test "adding a map, or changing a file that isn't one, doesn't fail a call" {
  is_outages = each(false, true)
  begin_with(forty_maps(1))
  Fs.write_file("maps/notes.txt", "")
  before = answer(is_outages)

  changes = [
    Change.rewrite(".1250.rain", 50, 50),
    :rename(".1250.rain", "1250.rain"),
    :remove("notes.txt"),
  ]
  during = answer_during(changes, is_outages, each(Point.all))
  expect during == before or during == answer(is_outages)
}

test "a call ends, with every map that it began with, though maps and other files keep coming" {
  begin_with(forty_maps(1))
  plan = List.filled_by(200, count => Step {
    point: :during_listing,
    count: count / 2,
    change: :replace(if count % 2 == 0 { "new{count}.rain" } else { "notes.txt" }, 50, 2),
  })

  with Fs = Meddler { plan, is_outages: false } {
    expect answer(false).filter(sample => sample != "2 dB") == List<Text>.filled(40, "1 dB")
    expect Fs.listings < 100
  }
}

// The folder begins with maps in the first three slots.
type Slot = Int where 0 <= it <= 4
type Count = Int where 0 <= it <= 5
type Way = rewrite | replace | disguise | remove | rename(Slot) | rotate(Slot)
type Move { point: Point, count: Count, way: Way, slot: Slot }

// Each move writes a rate of its own, with the same number of digits.
fn plan_of(moves: [Move]) -> List<Step> {
  List.filled_by(moves.size, i => {
    Move { point, count, way, slot } = moves[i]
    file = "{slot}.rain"
    changes: List<Change> = match way {
      :rewrite => [:rewrite(file, slot, 20 + i)]
      :replace => [:replace(file, slot, 20 + i)]
      :disguise => [:disguise(file, slot, 20 + i)]
      :remove => [:remove(file)]
      :rename(to) => [:rename(file, "{to}.rain")]
      :rotate(to) => [:rename(file, "{to}.rain"), :replace(file, 10 + i, 20 + i)]
    }

    Step { point, count, change: :if_there(file, changes) }
  })
}

test "however its maps change, a call has the answer of one moment or says that they changed" (
  moves: List<Move>,
  is_outages: Bool,
) {
  begin_with(List.filled_by(3, slot => Change.rewrite("{slot}.rain", slot, 10 + slot)))

  // With many moves, nearly every call would fail.
  plan = plan_of(moves.first_items(4))
  var meddler = Meddler { plan, is_outages, whole_answers: [answer(is_outages)] }
  with Fs = edit meddler {
    during = answer(is_outages) catch problem {
      expect "{problem}".contains("changed") and Fs.whole_answers.size > 1
      return
    }

    expect Fs.whole_answers.has(during)
  }
}
