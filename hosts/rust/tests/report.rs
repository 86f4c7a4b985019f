//! Runs the built command.

mod common;

use common::{map_text, new_folder};
use std::ffi::OsStr;
use std::fs;
use std::os::unix::ffi::OsStrExt;
use std::os::unix::fs::symlink;
use std::path::{Path, PathBuf};
use std::process::{Command, Output};

const LINKS: &str = "examples/links.txt";
const EXAMPLE_LINKS: &str = include_str!("../../../examples/links.txt");
const DIAGONAL: &str = "diagonal 0.5 0.5 2.5 2.5 23 0.1286 1.0214";
const NOON: &str = "2027-01-07T12:00:00Z";

/// A link across one cell, which loses as many dB as the rate and has a margin of 10.
const UNIT_LINK: &str = "a 0 0.5 1 0.5 23 1 1 10";

const PLAIN_FORM: &str = "NAME X1 Y1 X2 Y2 GHZ K ALPHA";
const OUTAGE_FORM: &str = "NAME X1 Y1 X2 Y2 GHZ K ALPHA MARGIN";

fn report(args: &[impl AsRef<OsStr>]) -> Output {
    let project = concat!(env!("CARGO_MANIFEST_DIR"), "/../..");
    let mut command = Command::new(env!("CARGO_BIN_EXE_storm-report"));
    command.args(args).current_dir(project).output().unwrap()
}

/// Returns the report of a run that has to succeed.
fn printed(args: &[impl AsRef<OsStr>]) -> String {
    let output = report(args);
    assert!(output.status.success(), "{output:?}");
    String::from_utf8(output.stdout).unwrap()
}

/// An exit code, and what was written to standard error.
type Refusal = (Option<i32>, String);

/// Returns how a run ends that has to print no report.
fn refusal(args: &[impl AsRef<OsStr>]) -> Refusal {
    let output = report(args);
    assert!(output.stdout.is_empty());
    (output.status.code(), String::from_utf8(output.stderr).unwrap())
}

fn refusals_of_both(folder: &str, links: &str) -> [Refusal; 2] {
    [refusal(&[folder, links]), refusal(&["--outages", "300", folder, links])]
}

fn failure(message: &str) -> Refusal {
    (Some(1), format!("storm-report: {message}\n"))
}

fn bad_line(links: &str, line: usize, form: &str) -> Refusal {
    failure(&format!("{links}: line {line}: expected {form}"))
}

/// Writes a links file of this test's own, and returns its path.
fn links_file(test: &str, text: &str) -> String {
    let file = format!("{}/{test}.txt", env!("CARGO_TARGET_TMPDIR"));
    fs::write(&file, text).unwrap();
    file
}

/// Returns a folder of this test's own, with a file for each name and text.
fn folder_with(test: &str, files: &[(&str, String)]) -> String {
    let folder = new_folder(test);
    for (name, text) in files {
        fs::write(folder.join(name), text).unwrap();
    }
    folder.to_str().unwrap().to_string()
}

/// Returns a folder with one map, of one cell of 1 km with a rate of 2.
fn one_cell(test: &str) -> String {
    folder_with(test, &[("a.rain", map_text(NOON, "0 0", &["2"]))])
}

/// Returns a folder of this test's own, with a copy of the example storm.
fn copy_example(test: &str) -> PathBuf {
    let folder = new_folder(test);
    for map in fs::read_dir(concat!(env!("CARGO_MANIFEST_DIR"), "/../../examples/storm")).unwrap() {
        let map = map.unwrap();
        fs::copy(map.path(), folder.join(map.file_name())).unwrap();
    }
    folder
}

// The plain report.

#[test]
fn the_example_storm_is_reported() {
    assert_eq!(printed(&["examples/storm", LINKS]), include_str!("example_report.txt"));
}

#[test]
fn each_repeated_time_is_reported_before_the_links() {
    let folder = copy_example("repeated");
    let text = || printed(&[&folder, Path::new(LINKS)]);

    symlink("1205.rain", folder.join("latest.rain")).unwrap();
    assert_eq!(text(), include_str!("repeated_report.txt"));

    fs::copy(folder.join("1155.rain"), folder.join("resent.rain")).unwrap();
    assert_eq!(
        text().lines().take(4).collect::<Vec<_>>(),
        [
            "1200.rain is incomplete (missing cells: 1)",
            "maps with the same time: 1155.rain, resent.rain",
            "maps with the same time: 1205.rain, latest.rain",
            "diagonal, 23 GHz",
        ]
    );
}

#[test]
fn a_mark_for_no_data_is_refused_with_the_allowed_range() {
    let folder = copy_example("marked");
    let map = include_str!("../../../examples/storm/1200.rain");
    let message = "1200.rain, line 7: expected a rain rate from 0 to 3,000 mm/h, or NA";
    for mark in ["65535", "-999"] {
        fs::write(folder.join("1200.rain"), map.replace("NA", mark)).unwrap();
        assert_eq!(refusal(&[folder.to_str().unwrap(), LINKS]), failure(message));
    }
}

#[test]
fn a_map_cannot_have_a_byte_order_mark_or_bare_crs() {
    let map = map_text(NOON, "0 0", &["2"]);
    let malformed = failure("a.rain, line 1: expected `rain-map 1`");
    for text in [format!("\u{feff}{map}"), map.replace('\n', "\r")] {
        let folder = folder_with("map_forms", &[("a.rain", text)]);
        assert_eq!(refusals_of_both(&folder, LINKS), [malformed.clone(), malformed.clone()]);
    }
}

#[test]
fn mistakes_are_explained() {
    let usage = "usage: storm-report [--outages HOLD] MAP_FOLDER LINKS_FILE\n";
    for args in [&[][..], &["--outages", "300"], &["--outages", "examples/storm", LINKS]] {
        assert_eq!(refusal(args), (Some(2), usage.into()));
    }
    assert_eq!(
        refusal(&["nowhere", LINKS]),
        failure("can't list the folder of maps: no such file or folder")
    );
    assert_eq!(refusal(&["examples", LINKS]), failure("there are no .rain files in examples"));
    assert_eq!(
        refusal(&["examples/storm", "examples/storm/1200.rain"]),
        bad_line("examples/storm/1200.rain", 1, PLAIN_FORM)
    );
}

#[test]
fn a_path_that_is_not_utf8_is_read_or_explained() {
    let links = Path::new(env!("CARGO_TARGET_TMPDIR")).join(OsStr::from_bytes(b"z\xfcrich.txt"));
    fs::write(&links, EXAMPLE_LINKS).unwrap();
    assert_eq!(printed(&[Path::new("examples/storm"), &links]), include_str!("example_report.txt"));

    // The library takes its folder as text, so this one can only be refused.
    assert_eq!(
        refusal(&[OsStr::from_bytes(b"z\xfcrich"), links.as_os_str()]),
        failure("z\u{fffd}rich: the path isn't UTF-8")
    );
}

// The outage report.

/// Reports the outages of a link with a margin of 10 dB, given each map's time and its two cells.
fn outages_on(test: &str, hold: &str, maps: &[(&str, &str)]) -> String {
    let folder = new_folder(test);
    for (i, (time, row)) in maps.iter().enumerate() {
        fs::write(folder.join(format!("{i}.rain")), map_text(time, "0 0", &[row])).unwrap();
    }
    let links = links_file(test, "short 0 0.5 2 0.5 23 1 1 10\n");
    printed(&["--outages", hold, folder.to_str().unwrap(), &links])
}

/// Reports the outages of `UNIT_LINK` on these files.
fn unit_outages(test: &str, hold: &str, files: &[(&str, String)]) -> String {
    printed(&["--outages", hold, &folder_with(test, files), &links_file(test, UNIT_LINK)])
}

#[test]
fn the_example_outages_are_reported() {
    let text = printed(&["--outages", "300", "examples/storm", LINKS]);
    assert_eq!(text, include_str!("outage_report.txt"));

    let links = links_file("wider", "valley 0.2 1.5 3.8 1.2 38 0.4001 0.8816 15\n");
    assert_eq!(
        printed(&["--outages", "300", "examples/storm", &links]).lines().collect::<Vec<_>>(),
        [
            "1200.rain is incomplete (missing cells: 1)",
            "valley, 38 GHz, margin 15 dB: down 0.0 min, up 10.0 min, unknown 5.0 min",
            "  unknown 2027-01-07T12:00:00Z to 2027-01-07T12:05:00Z",
        ]
    );
}

#[test]
fn gaps_come_after_the_lines_on_maps_and_a_peak_may_not_be_known() {
    let maps = [
        ("2027-01-07T12:00:00Z", "6 6"),
        ("2027-01-07T12:02:00Z", "7 6"),
        ("2027-01-07T12:20:00Z", "11 NA"),
        ("2027-01-07T13:20:00+01:00", "NA NA"),
    ];
    assert_eq!(
        outages_on("gap", "300", &maps).lines().collect::<Vec<_>>(),
        [
            "2.rain is incomplete (missing cells: 1)",
            "3.rain is incomplete (missing cells: 2)",
            "maps with the same time: 2.rain, 3.rain",
            "no map from 2027-01-07T12:07:00Z to 2027-01-07T12:20:00Z",
            "short, 23 GHz, margin 10 dB: down 12.0 min, up 0.0 min, unknown 13.0 min",
            "  down 2027-01-07T12:00:00Z to 2027-01-07T12:07:00Z, peak 13.00 dB at 2027-01-07T12:02:00Z",
            "  unknown 2027-01-07T12:07:00Z to 2027-01-07T12:20:00Z",
            "  down 2027-01-07T12:20:00Z to 2027-01-07T12:25:00Z, peak not known",
        ]
    );
}

#[test]
fn any_time_is_printed_in_utc_with_six_decimals_or_none() {
    for (time, start, end) in [
        ("2027-01-07T12:00:00.25Z", "2027-01-07T12:00:00.250000Z", "2027-01-07T12:00:01.250000Z"),
        ("2028-03-01T00:59:59+01:00", "2028-02-29T23:59:59Z", "2028-03-01T00:00:00Z"),
        (
            "1969-12-31T23:59:59.000001Z",
            "1969-12-31T23:59:59.000001Z",
            "1970-01-01T00:00:00.000001Z",
        ),
        ("0000-01-01T00:00:00Z", "0000-01-01T00:00:00Z", "0000-01-01T00:00:01Z"),
        ("9999-12-31T23:59:59Z", "9999-12-31T23:59:59Z", "10000-01-01T00:00:00Z"),
    ] {
        assert_eq!(
            outages_on("times", "1", &[(time, "6 6")]).lines().nth(1).unwrap(),
            format!("  down {start} to {end}, peak 12.00 dB at {start}")
        );
    }
}

#[test]
fn a_leap_second_is_the_same_time_as_the_second_after_it() {
    let files = [
        ("a.rain", map_text("2016-12-31T23:59:60Z", "0 0", &["20"])),
        ("b.rain", map_text("2017-01-01T00:00:00Z", "0 0", &["30"])),
    ];
    assert_eq!(
        unit_outages("leap", "60", &files).lines().collect::<Vec<_>>(),
        [
            "maps with the same time: a.rain, b.rain",
            "a, 23 GHz, margin 10 dB: down 1.0 min, up 0.0 min, unknown 0.0 min",
            "  down 2017-01-01T00:00:00Z to 2017-01-01T00:01:00Z, peak 30.00 dB at 2017-01-01T00:00:00Z",
        ]
    );
}

#[test]
fn a_tile_that_is_a_second_late_ends_the_hold_of_another() {
    let files = [
        ("west.rain", map_text(NOON, "0 0", &["40"])),
        ("east.rain", map_text("2027-01-07T12:00:01Z", "1 0", &["0"])),
    ];
    assert_eq!(
        unit_outages("tiles", "300", &files).lines().collect::<Vec<_>>(),
        [
            "a, 23 GHz, margin 10 dB: down 0.0 min, up 0.0 min, unknown 5.0 min",
            "  down 2027-01-07T12:00:00Z to 2027-01-07T12:00:01Z, peak 40.00 dB at 2027-01-07T12:00:00Z",
            "  unknown 2027-01-07T12:00:01Z to 2027-01-07T12:05:01Z",
        ]
    );
}

#[test]
fn a_compressed_map_is_passed_over_and_leaves_a_gap() {
    let files = [
        ("1200.rain", map_text(NOON, "0 0", &["1"])),
        ("1205.rain.gz", "anything".into()),
        ("1210.rain", map_text("2027-01-07T12:10:00Z", "0 0", &["1"])),
    ];
    assert_eq!(
        unit_outages("compressed", "300", &files).lines().collect::<Vec<_>>(),
        [
            "no map from 2027-01-07T12:05:00Z to 2027-01-07T12:10:00Z",
            "a, 23 GHz, margin 10 dB: down 0.0 min, up 10.0 min, unknown 5.0 min",
            "  unknown 2027-01-07T12:05:00Z to 2027-01-07T12:10:00Z",
        ]
    );
}

#[test]
fn mistakes_in_asking_for_outages_are_explained() {
    for hold in ["0", "86401", "-5", "1.5", "5m", "", "99999999999999999999"] {
        assert_eq!(
            refusal(&["--outages", hold, "examples/storm", LINKS]),
            failure("the hold must be a whole number of seconds from 1 to 86,400")
        );
    }
    assert_eq!(
        refusal(&["--outages", "86400", "examples", LINKS]),
        failure("there are no .rain files in examples")
    );
    let links = links_file("bad_margin", "short 0 0.5 2 0.5 23 1 1 -3\n");
    let (code, message) = refusal(&["--outages", "300", "examples/storm", &links]);
    assert_eq!(code, Some(1));
    assert!(message.ends_with("links[0].margin_db: must be finite and more than 0\n"));
    for ending in ["", "wide", "10 10"] {
        let links = links_file("no_margin", &format!("\nshort 0 0.5 2 0.5 23 1 1 {ending}\n"));
        assert_eq!(
            refusal(&["--outages", "300", "examples/storm", &links]),
            bad_line(&links, 2, OUTAGE_FORM)
        );
    }
}

#[test]
fn of_several_mistakes_the_hold_comes_first_and_then_the_links_file() {
    let ask = |hold, links| refusal(&["--outages", hold, "nowhere", links]);
    let links = links_file("several", "c\n");
    assert_eq!(
        ask("0", &links),
        failure("the hold must be a whole number of seconds from 1 to 86,400")
    );
    assert_eq!(ask("300", &links), bad_line(&links, 1, OUTAGE_FORM));
    assert_eq!(ask("300", LINKS), failure("can't list the folder of maps: no such file or folder"));
}

// Wet antennas.

#[test]
fn the_plain_report_says_what_wet_antennas_added() {
    for ending in ["2 wet=1.5", "wet=1.5"] {
        let links = links_file("wet", &format!("{DIAGONAL} {ending}\n"));
        assert_eq!(
            printed(&["examples/storm", &links]).lines().collect::<Vec<_>>(),
            [
                "1200.rain is incomplete (missing cells: 1)",
                "diagonal, 23 GHz",
                "    0.0 min    3.39 dB  (1,1) 1.13  (0,0) 0.76  wet 1.50",
                "    5.0 min    4.27 dB  (1,1) 2.30  (2,2) 0.47  wet 1.50",
                "   10.0 min    1.54 dB  (2,2) 0.04  wet 1.50",
            ]
        );
    }
}

#[test]
fn only_a_sample_with_a_wet_antenna_says_so_however_little_it_added() {
    // The first word is always the name.
    let links = links_file("damp", "wet=9 0.25 0.5 0.75 0.5 23 1 1 wet=0.001\n");
    assert_eq!(
        printed(&["examples/storm", &links]).lines().skip(1).collect::<Vec<_>>(),
        [
            "wet=9, 23 GHz",
            "    0.0 min    4.00 dB  (0,0) 4.00  wet 0.00",
            "    5.0 min    0.00 dB",
            "   10.0 min    0.00 dB",
        ]
    );
}

#[test]
fn the_outage_report_counts_wet_antennas() {
    let links = links_file("wet_outages", &format!("{DIAGONAL} 2 wet=1.5\n"));
    assert_eq!(
        printed(&["--outages", "300", "examples/storm", &links]).lines().collect::<Vec<_>>(),
        [
            "1200.rain is incomplete (missing cells: 1)",
            "diagonal, 23 GHz, margin 2 dB: down 10.0 min, up 5.0 min, unknown 0.0 min",
            "  down 2027-01-07T11:55:00Z to 2027-01-07T12:05:00Z, peak 4.27 dB at 2027-01-07T12:00:00Z",
        ]
    );
}

#[test]
fn a_wet_loss_of_0_changes_neither_report() {
    for ending in [" wet=0\n", " wet=-0\n"] {
        let text = EXAMPLE_LINKS.replace('\n', ending);
        let links = links_file("dry", &text);
        assert_eq!(printed(&["examples/storm", &links]), include_str!("example_report.txt"));
        assert_eq!(
            printed(&["--outages", "300", "examples/storm", &links]),
            include_str!("outage_report.txt")
        );
    }
}

#[test]
fn a_wet_loss_that_overflows_fails_neither_report() {
    let folder = one_cell("huge_wet");
    let links = links_file("huge_wet", &format!("{UNIT_LINK} wet=1e308\n"));
    assert_eq!(printed(&[&folder, &links]), "a, 23 GHz\n    0.0 min  too large to compute\n");
    assert_eq!(
        printed(&["--outages", "300", &folder, &links]).lines().collect::<Vec<_>>(),
        [
            "a, 23 GHz, margin 10 dB: down 0.0 min, up 0.0 min, unknown 5.0 min",
            "  unknown 2027-01-07T12:00:00Z to 2027-01-07T12:05:00Z",
        ]
    );
}

#[test]
fn mistakes_in_a_wet_loss_are_explained() {
    let file = |ending: &str| links_file("bad_wet", &format!("\n{DIAGONAL} {ending}\n"));
    let plain = |links: &str| refusal(&["examples/storm", links]);
    let outages = |links: &str| refusal(&["--outages", "300", "examples/storm", links]);

    for ending in ["wet=", "2 wet=", "2 wet=x", "2 wet= 1.5", "wet=1.5 2", "2 wet=1 wet=1"] {
        let links = file(ending);
        assert_eq!(plain(&links), bad_line(&links, 2, PLAIN_FORM));
        assert_eq!(outages(&links), bad_line(&links, 2, OUTAGE_FORM));
    }

    let links = file("wet=1.5");
    assert_eq!(outages(&links), bad_line(&links, 2, OUTAGE_FORM));

    for ending in ["2 wet=-1", "2 wet=inf", "2 wet=NaN"] {
        let links = file(ending);
        for (code, message) in [plain(&links), outages(&links)] {
            assert_eq!(code, Some(1));
            assert!(message.ends_with(".wet_loss_db: must be finite and 0 or more\n"), "{message}");
        }
    }
}

// The links file.

fn above_the_limit(links: &str, line: usize) -> Refusal {
    let advice = "Check that no number is missing, and note that a name can't have spaces";
    failure(&format!("{links}: line {line}: K and ALPHA can't be above 3. {advice}"))
}

/// Returns each way in which an editor might save these lines.
fn every_form_of(lines: &[&str]) -> Vec<String> {
    let mut forms = Vec::new();
    for mark in ["", "\u{feff}"] {
        for endings in [["\n"; 2], ["\r\n"; 2], ["\r"; 2], ["\r", "\r\n"]] {
            let ended = lines.iter().zip(endings.iter().cycle());
            let text: String = ended.flat_map(|(line, ending)| [*line, *ending]).collect();
            forms.extend([format!("{mark}{text}"), format!("{mark}{}", text.trim_end())]);
        }
    }
    forms
}

#[test]
fn the_plain_report_ignores_a_ninth_number_or_its_absence() {
    for margin in ["", "15", "-3"] {
        let lines = EXAMPLE_LINKS.lines();
        let text: String =
            lines.map(|line| format!("{} {margin}\n", line.rsplit_once(' ').unwrap().0)).collect();
        let links = links_file("ignored", &text);
        assert_eq!(printed(&["examples/storm", &links]), include_str!("example_report.txt"));
    }
}

#[test]
fn a_line_whose_numbers_have_shifted_is_refused() {
    for line in ["Link 2 0.5 2.5 2.5 0.5 23 0.1286 1.0214", "a 0.5 2.5 2.5 0.5 0.1286 1.0214 20"] {
        let links = links_file("shifted", &format!("{DIAGONAL} 2\n{line}\n"));
        assert_eq!(
            refusals_of_both("examples/storm", &links),
            [2, 2].map(|line| above_the_limit(&links, line))
        );
    }

    let links = links_file("shifted", "Link2 0.5 2.5 2.5 0.5 23 0.1286 1.0214\n");
    let text = printed(&["examples/storm", &links]);
    let losses = text.lines().skip(2).map(|line| line.split_whitespace().nth(2).unwrap());
    assert_eq!(losses.collect::<Vec<_>>(), ["1.51", "3.26", "0.09"]);
}

#[test]
fn k_and_alpha_may_be_3_and_no_more() {
    let folder = one_cell("limit");
    let links = links_file("limit", "a 0 0.5 1 0.5 23 3 3\n");
    assert_eq!(printed(&[&folder, &links]), "a, 23 GHz\n    0.0 min   24.00 dB  (0,0) 24.00\n");

    for ending in ["3.01 3", "3 3.01", "3.01 3 10", "3 3.01 10 wet=1", "inf 1 10"] {
        let links = links_file("limit", &format!("a 0 0.5 1 0.5 23 {ending}\n"));
        assert_eq!(
            refusals_of_both(&folder, &links),
            [1, 1].map(|line| above_the_limit(&links, line))
        );
    }
}

#[test]
fn no_example_link_is_misread_for_a_word_too_many_or_too_few() {
    for line in EXAMPLE_LINKS.lines().skip(1) {
        // Each is given a margin of 10, since one of 3 or less would pass for an alpha.
        let words: Vec<&str> = line.split_whitespace().take(8).chain(["10"]).collect();
        let without = |i: usize| [&words[..i], &words[i + 1..]].concat();
        let mut slips: Vec<Vec<&str>> = (0..8).map(without).collect();
        for numbers in [&words[1..8], &words[1..]] {
            slips.extend(["1", "2", "East"].map(|part| [&[words[0], part], numbers].concat()));
        }

        for slip in slips {
            let text = slip.join(" ");
            let links = links_file("slip", &text);
            for (code, message) in refusals_of_both("examples/storm", &links) {
                assert_eq!(code, Some(1), "{text}");
                assert!(message.contains("line 1: "), "{text}: {message}");
            }
        }
    }
}

#[test]
fn a_link_that_is_commented_out_stays_so_whatever_the_editor() {
    let folder = one_cell("editors");
    for (mark, ending) in [("\u{feff}", "\n"), ("", "\r")] {
        let text = format!("{mark}#a 0 0.5 1 0.5 23 1 1{ending}b 0 0.5 1 0.5 23 1 1{ending}");
        let links = links_file("editors", &text);
        assert_eq!(printed(&[&folder, &links]), "b, 23 GHz\n    0.0 min    2.00 dB  (0,0) 2.00\n");
    }
}

#[test]
fn lines_may_be_indented_and_links_may_share_a_name() {
    let text = "  # a comment\n\ta\t0\t0.5\t1\t0.5\t23\t1\t1\na 0 0.5 0.5 0.5 38 1 1\n";
    assert_eq!(
        printed(&[&one_cell("indented"), &links_file("indented", text)])
            .lines()
            .collect::<Vec<_>>(),
        [
            "a, 23 GHz",
            "    0.0 min    2.00 dB  (0,0) 2.00",
            "a, 38 GHz",
            "    0.0 min    1.00 dB  (0,0) 1.00",
        ]
    );
}

#[test]
fn a_comment_has_to_be_a_line_of_its_own() {
    let links = links_file("comment", &format!("{UNIT_LINK} # mast\n"));
    assert_eq!(
        refusals_of_both(&one_cell("comment"), &links),
        [PLAIN_FORM, OUTAGE_FORM].map(|form| bad_line(&links, 1, form))
    );
}

#[test]
fn a_links_file_with_no_links_is_refused() {
    for text in ["", "# name x1 y1\n", "\u{feff}", " \r\n\r"] {
        let links = links_file("no_links", text);
        let no_links = failure(&format!("there are no links in {links}"));
        assert_eq!(refusals_of_both("examples/storm", &links), [no_links.clone(), no_links]);
    }
}

#[test]
fn every_form_of_a_links_file_has_the_same_links_and_line_numbers() {
    let folder = one_cell("forms");
    let (comment, b) = ("#a 0 0.5 1 0.5 23 1 1", "b 0 0.5 1 0.5 23 1 1");
    for text in [&[comment, b][..], &[b, comment], &["", "", b]].into_iter().flat_map(every_form_of)
    {
        let report = printed(&[&folder, &links_file("forms", &text)]);
        assert_eq!(report, "b, 23 GHz\n    0.0 min    2.00 dB  (0,0) 2.00\n", "{text:?}");
    }

    for text in [[comment, b, "c"], ["", "", "c"]].iter().flat_map(|lines| every_form_of(lines)) {
        let links = links_file("forms", &text);
        assert_eq!(refusal(&[&folder, &links]), bad_line(&links, 3, PLAIN_FORM), "{text:?}");
    }

    let example: Vec<&str> = EXAMPLE_LINKS.lines().collect();
    for text in every_form_of(&example) {
        let report = printed(&["--outages", "300", "examples/storm", &links_file("forms", &text)]);
        assert_eq!(report, include_str!("outage_report.txt"), "{text:?}");
    }
}
