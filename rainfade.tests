// Tests the answers of both analyses. How they read a folder is tested in src/map_folder.tests.

import file_details
import system { FakeDisk }
import time

import ./src/map_summary { RepeatedTime }
import ./src/outlines { gaps_of, outline, spells_of }
import ./src/samples { link, map_at, save_map, save_maps, short_link, with_margin }
import ./src/spell { History }
import ./src/storm { Series }

with Fs, Disk, FileInfo, FileControl = FakeDisk.new()

type Minute = Int where 0 <= it <= 5

// Series.

test "maps are in the order of their times, and then of their names" {
  save_map("a.rain", map_at("12:10:00Z", ["4 0"]))
  save_map("c.rain", map_at("12:05:00Z", ["3 0"]))
  save_map("b.rain", map_at("12:05:00Z", ["2 0"]))
  save_map("d.rain", map_at("13:00:00+01:00", ["1 0"]))

  storm = analyze_storm("maps", [short_link()], 3)
  expect storm.maps.map(map => map.file) == ["d.rain", "b.rain", "c.rain", "a.rain"]
  expect outline(storm.series[0]) == ["1 dB", "2 dB", "3 dB", "4 dB"]
  expect storm.series[0].samples.map(sample => sample.time) == storm.maps.map(map => map.time)
}

test "every map of a whole day is reported once" {
  // The names sort in another order than the times, as 10 comes before 2.
  for step in 0..288 {
    time = "{(step / 12).zero_pad(2)}:{(step % 12 * 5).zero_pad(2)}:00Z"
    save_map("{step}.rain", map_at(time, ["{step} 0"]))
  }

  storm = analyze_storm("maps", [short_link()], 3)
  expect storm.maps.map(map => map.file) == List.filled_by(288, step => "{step}.rain")
  expect outline(storm.series[0]) == List.filled_by(288, step => "{step} dB")
}

test "each link is traced on each map's own grid, and flagged only where it's affected" {
  save_map("1.rain", map_at("12:00:00Z", ["1 2", "10 NA"]))
  save_map("2.rain", map_at("12:05:00Z", ["100 3 4"], origin: "-1 0"))
  links = [short_link(), link((0.0, 1.5), (2.0, 1.5))]

  storm = analyze_storm("maps", links, 3)
  expect storm.maps.map(map => map.missing_cells) == [1, 0]
  expect storm.series.map(series => series.link) == links
  expect storm.series.map(outline) == [["3 dB", "7 dB"], ["1 missing", "off grid"]]
}

test "each reading stays with its own map and link, whatever the order" (minutes: List<Minute>) {
  Fs.write_file("maps/notes.txt", "")
  for i, minute in minutes {
    save_map("{i.zero_pad(6)}.rain", map_at("12:0{minute}:00Z", ["{i} 1000"]))
  }

  order = List.filled_by(minutes.size, i => i).sorted_by(i => (minutes[i], i))

  storm = analyze_storm("maps", [link((0.0, 0.5), (1.0, 0.5)), short_link()], 3)
  expect storm.maps.map(map => map.file) == order.map(i => "{i.zero_pad(6)}.rain")
  expect storm.series.map(outline) == [order.map(i => "{i} dB"), order.map(i => "{i + 1000} dB")]
}

test "a folder with no maps gives each link an empty series" {
  Fs.write_file("maps/notes.txt", "dry all day")
  expect analyze_storm("maps", [short_link()], 3)
    == Storm { maps: [], series: [Series { link: short_link(), samples: [] }], repeated_times: [] }
}

// Repeated times.

fn repeated(clock: Str, take files: List<Text>) -> RepeatedTime {
  RepeatedTime { time: time.parse("2027-01-07T{clock}") else panic("not a time"), files }
}

test "each repeated time is listed once, earliest first, however it's written" {
  save_map("a.rain", map_at("12:05:00Z", ["1 0"]))
  save_map("b.rain", map_at("12:00:00Z", ["2 0"]))
  save_map("c.rain", map_at("13:05:00+01:00", ["3 0"]))
  save_map("d.rain", map_at("12:00:00Z", ["4 0"]))
  save_map("e.rain", map_at("12:05:00Z", ["5 0"]))
  save_map("f.rain", map_at("12:10:00Z", ["6 0"]))

  storm = analyze_storm("maps", [short_link()], 3)
  expect storm.maps.map(map => map.file)
    == ["b.rain", "d.rain", "a.rain", "c.rain", "e.rain", "f.rain"]
  expect outline(storm.series[0]) == ["2 dB", "4 dB", "1 dB", "3 dB", "5 dB", "6 dB"]
  expect storm.repeated_times == [
    repeated("12:00:00Z", ["b.rain", "d.rain"]),
    repeated("12:05:00Z", ["a.rain", "c.rain", "e.rain"]),
  ]
  expect analyze_storm("maps", [], 3).repeated_times == storm.repeated_times
}

test "a link to another map repeats its time, and both keep their samples" {
  save_map("1200.rain", map_at("12:00:00Z", ["1 0"]))
  save_map("1205.rain", map_at("12:05:00Z", ["2 0"]))
  expect analyze_storm("maps", [short_link()], 3).repeated_times == []

  file_details.make_symlink("1205.rain", "maps/latest.rain")
  storm = analyze_storm("maps", [short_link()], 3)
  expect outline(storm.series[0]) == ["1 dB", "2 dB", "2 dB"]
  expect storm.repeated_times == [repeated("12:05:00Z", ["1205.rain", "latest.rain"])]
}

test "times that are only close aren't repeated" {
  save_map("a.rain", map_at("12:00:00Z", ["1 2"]))
  save_map("b.rain", map_at(each("12:00:00.001Z", "12:00:00.000001Z", "12:00:00+01:00"), ["1 2"]))
  expect analyze_storm("maps", [short_link()], 3).repeated_times == []
}

test "a time is repeated whatever the grids, and whatever its digits below a microsecond" {
  save_map("a.rain", map_at("12:00:00Z", ["1 2"]))
  save_map("b.rain", map_at(each("12:00:00Z", "12:00:00.0000009Z"), ["1 2"], origin: "100 100"))
  expect analyze_storm("maps", [short_link()], 3).repeated_times
    == [repeated("12:00:00Z", ["a.rain", "b.rain"])]
}

type Zone = Int where 0 <= it <= 2

test "the repeated times are those that several maps have, in any folder" (
  stamps: List<(Minute, Zone)>,
) {
  Fs.write_file("maps/notes.txt", "")
  var files_at = List.filled(6, List<Text>())
  for i, stamp in stamps {
    (minute, zone) = stamp
    file = "{i.zero_pad(6)}.rain"
    save_map(file, map_at("{12 + zone}:0{minute}:00+0{zone}:00", ["{zone} 0"]))
    files_at[minute].push(file)
  }

  every_minute = List.filled_by(6, minute => repeated("12:0{minute}:00Z", files_at[minute]))
  expect analyze_storm("maps", [], 3).repeated_times
    == every_minute.filter(each => each.files.size >= 2)
}

// Bad maps.

test "a bad map fails the call, and is named" {
  save_map("good.rain", map_at("12:00:00Z", ["1 2"]))
  save_map("negative.rain", map_at("12:05:00Z", ["1 2", "3 -1"]))

  problem = Problem.bad_map("negative.rain", 7, :rain_rate)
  expect analyze_storm("maps", [short_link()], 3) fails problem
  expect "{problem}" == "negative.rain, line 7: expected a rain rate from 0 to 3,000 mm/h, or NA"
}

test "a radar's mark for no data isn't measured as rain" {
  save_map("1200.rain", map_at("12:00:00Z", ["0 2.5 10 0", "0 12 40 65535", "0 0 5 1"]))
  valley = Link { ..link((0.2, 1.5), (3.8, 1.2)), k: 0.4001, alpha: 0.8816 }
  expect analyze_storm("maps", [valley], 3) fails :bad_map("1200.rain", 7, :rain_rate)
}

test "a rate of 3,000 mm/h is measured" {
  save_map("a.rain", map_at("12:00:00Z", [each("3000 0.5", "3e3 0.5")]))
  expect outline(analyze_storm("maps", [short_link()], 3).series[0]) == ["3000.5 dB"]
}

test "a higher rate fails the call" {
  save_map("a.rain", map_at("12:00:00Z", [each("3000.001 0.5", "0 9999", "1e308 0")]))
  expect analyze_storm("maps", [short_link()], 3) fails :bad_map("a.rain", 6, :rain_rate)
}

test "a higher rate fails the call even where no link crosses it" {
  save_map("a.rain", map_at("12:00:00Z", ["1 2", "3 9999"]))
  expect analyze_storm("maps", [short_link()], 3) fails :bad_map("a.rain", 7, :rain_rate)
  expect analyze_storm("maps", [], 3) fails :bad_map("a.rain", 7, :rain_rate)
}

// Outages.

fn totals(history: History) -> (Duration, Duration, Duration) {
  (history.down, history.up, history.unknown)
}

test "a link is down while it loses more than its margin, and peaks at the first of a tie" {
  save_maps([
    map_at("12:00:00Z", ["4 6"]),
    map_at("12:05:00Z", ["6 6"]),
    map_at("12:10:00Z", ["9 6"]),
    map_at("12:15:00Z", ["6 9"]),
    map_at("12:20:00Z", ["0 0"]),
  ])

  outages = analyze_outages("maps", [with_margin()], 300)
  expect spells_of(outages.histories[0])
    == ["up 12:00-12:05", "down 12:05-12:20, 15 dB at 12:10", "up 12:20-12:25"]
  expect totals(outages.histories[0]) == (15m, 10m, 0m)
  expect outages.gaps == []
}

test "a lost map leaves a gap, unless the hold covers it" {
  save_maps([
    map_at("12:00:00Z", ["6 6"]),
    map_at("12:02:00Z", ["7 6"]),
    map_at("12:20:00Z", ["8 6"]),
  ])

  outages = analyze_outages("maps", [with_margin()], 300)
  expect gaps_of(outages) == ["12:07-12:20"]
  expect spells_of(outages.histories[0]) == [
    "down 12:00-12:07, 13 dB at 12:02",
    "unknown 12:07-12:20",
    "down 12:20-12:25, 14 dB at 12:20",
  ]
  expect analyze_outages("maps", [], 300).gaps == outages.gaps

  held = analyze_outages("maps", [with_margin()], 1080)
  expect held.gaps == []
  expect spells_of(held.histories[0]) == ["down 12:00-12:38, 14 dB at 12:20"]
}

test "missing cells leave a link unknown, unless its other cells take it down" {
  save_maps([
    map_at("12:00:00Z", ["10 NA"]),
    map_at("12:05:00Z", ["11 NA"]),
    map_at("12:10:00Z", ["NA NA"]),
    map_at("12:15:00Z", ["6 6"]),
    map_at("12:20:00Z", ["NA 50"]),
    map_at("12:25:00Z", ["0 NA"]),
  ])

  point = LinkMargin { link: link((0.5, 0.5), (0.5, 0.5)), margin_db: 3.0 }
  histories = analyze_outages("maps", [with_margin(), point], 300).histories
  expect histories.map(each => (each.link, each.margin_db))
    == [(short_link(), 10.0), (point.link, 3.0)]
  expect spells_of(histories[0]) == [
    "unknown 12:00-12:05",
    "down 12:05-12:10, partial",
    "unknown 12:10-12:15",
    "down 12:15-12:25, 12 dB at 12:15, partial",
    "unknown 12:25-12:30",
  ]
  expect spells_of(histories[1]) == ["up 12:00-12:30"]
}

test "outages and their peaks count the wet antennas" {
  save_maps([
    map_at("12:00:00Z", ["2 4 6"]),
    map_at("12:05:00Z", ["0 4 9"]),
    map_at("12:10:00Z", ["8 NA 8"]),
    map_at("12:15:00Z", ["NA 4 8"]),
  ])

  links = [1.5, 0.0].map(wet_loss_db => with_margin(link((0.5, 0.5), (2.5, 0.5), wet_loss_db)))
  histories = analyze_outages("maps", links, 300).histories
  expect spells_of(histories[0]) == [
    "down 12:00-12:05, 11 dB at 12:00",
    "up 12:05-12:10",
    "down 12:10-12:15, partial",
    "unknown 12:15-12:20",
  ]
  expect spells_of(histories[1]) == ["up 12:00-12:10", "unknown 12:10-12:20"]
}

test "maps that share a time have to agree, apart from those that show nothing" {
  save_maps([
    map_at("12:00:00Z", ["6 6"]),
    map_at("12:00:00Z", ["7 7"]),
    map_at("12:05:00Z", ["6 6"]),
    map_at("12:05:00Z", ["1 1"]),
    map_at("12:10:00Z", ["1 1"]),
    map_at("12:10:00Z", ["1 NA"]),
    map_at("12:15:00Z", ["6 6"]),
  ])
  save_map(each("0.rain", "z.rain"), map_at("12:15:00Z", ["0 0"], origin: "100 100"))

  outages = analyze_outages("maps", [with_margin()], 300)
  expect spells_of(outages.histories[0]) == [
    "down 12:00-12:05, 14 dB at 12:00",
    "unknown 12:05-12:10",
    "up 12:10-12:15",
    "down 12:15-12:20, 12 dB at 12:15",
  ]
  expect totals(outages.histories[0]) == (10m, 5m, 5m)

  storm = analyze_storm("maps", [], 3)
  expect (outages.maps, outages.repeated_times) == (storm.maps, storm.repeated_times)
}

test "overflows and the gap after them make one unknown spell" {
  save_maps([
    map_at("12:00:00Z", ["3000 3000"]),
    map_at("12:05:00Z", ["3000 NA"]),
    map_at("12:15:00Z", ["0 0"]),
  ])

  outages = analyze_outages("maps", [with_margin(Link { ..short_link(), alpha: 100.0 })], 300)
  expect gaps_of(outages) == ["12:10-12:15"]
  expect spells_of(outages.histories[0]) == ["unknown 12:00-12:15", "up 12:15-12:20"]
}

test "a folder with no maps gives no gaps, no spells and totals of zero" {
  Fs.write_file("maps/notes.txt", "dry all day")
  outages = analyze_outages("maps", [with_margin()], 86_400)
  expect outages.maps == [] and outages.gaps == [] and outages.histories[0].spells == []
  expect totals(outages.histories[0]) == (0s, 0s, 0s)
}
