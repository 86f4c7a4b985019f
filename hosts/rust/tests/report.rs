//! Runs the built command.

use std::ffi::OsStr;
use std::fs;
use std::os::unix::ffi::OsStrExt;
use std::os::unix::fs::symlink;
use std::path::{Path, PathBuf};
use std::process::{Command, Output};

fn report(args: &[impl AsRef<OsStr>]) -> Output {
    let project = concat!(env!("CARGO_MANIFEST_DIR"), "/../..");
    let mut command = Command::new(env!("CARGO_BIN_EXE_storm-report"));
    command.args(args).current_dir(project).output().unwrap()
}

fn refusal(args: &[&str]) -> (Option<i32>, String) {
    let output = report(args);
    assert!(output.stdout.is_empty());
    (output.status.code(), String::from_utf8(output.stderr).unwrap())
}

#[test]
fn the_example_storm_is_reported() {
    let output = report(&["examples/storm", "examples/links.txt"]);
    assert!(output.status.success());
    assert_eq!(String::from_utf8(output.stdout).unwrap(), include_str!("example_report.txt"));
}

/// Returns a folder of this test's own, with a copy of the example storm.
fn copy_example(test: &str) -> PathBuf {
    let folder = Path::new(env!("CARGO_TARGET_TMPDIR")).join(test);
    if folder.exists() {
        fs::remove_dir_all(&folder).unwrap();
    }
    fs::create_dir_all(&folder).unwrap();
    for map in fs::read_dir(concat!(env!("CARGO_MANIFEST_DIR"), "/../../examples/storm")).unwrap() {
        let map = map.unwrap();
        fs::copy(map.path(), folder.join(map.file_name())).unwrap();
    }
    folder
}

#[test]
fn each_repeated_time_is_reported_before_the_links() {
    let folder = copy_example("repeated");
    let text = || String::from_utf8(report(&[&folder, Path::new("examples/links.txt")]).stdout);

    symlink("1205.rain", folder.join("latest.rain")).unwrap();
    assert_eq!(text().unwrap(), include_str!("repeated_report.txt"));

    fs::copy(folder.join("1155.rain"), folder.join("resent.rain")).unwrap();
    assert_eq!(
        text().unwrap().lines().take(4).collect::<Vec<_>>(),
        [
            "1200.rain is incomplete (missing cells: 1)",
            "maps with the same time: 1155.rain, resent.rain",
            "maps with the same time: 1205.rain, latest.rain",
            "diagonal, 23 GHz",
        ]
    );
}

#[test]
fn a_mark_for_no_data_is_refused_with_the_allowed_range() {
    let folder = copy_example("marked");
    let map = include_str!("../../../examples/storm/1200.rain");
    let message = "1200.rain, line 7: expected a rain rate from 0 to 3,000 mm/h, or NA";
    for mark in ["65535", "-999"] {
        fs::write(folder.join("1200.rain"), map.replace("NA", mark)).unwrap();
        assert_eq!(
            refusal(&[folder.to_str().unwrap(), "examples/links.txt"]),
            (Some(1), format!("storm-report: {message}\n"))
        );
    }
}

#[test]
fn mistakes_are_explained() {
    let failure = |message: &str| (Some(1), format!("storm-report: {message}\n"));
    assert_eq!(refusal(&[]), (Some(2), "usage: storm-report MAP_FOLDER LINKS_FILE\n".into()));
    assert_eq!(
        refusal(&["nowhere", "examples/links.txt"]),
        failure("can't list the folder of maps: no such file or folder")
    );
    assert_eq!(
        refusal(&["examples", "examples/links.txt"]),
        failure("there are no .rain files in examples")
    );
    assert_eq!(
        refusal(&["examples/storm", "examples/storm/1200.rain"]),
        failure("examples/storm/1200.rain: line 1: expected NAME X1 Y1 X2 Y2 GHZ K ALPHA")
    );
}

#[test]
fn a_path_that_is_not_utf8_is_read_or_explained() {
    let links = Path::new(env!("CARGO_TARGET_TMPDIR")).join(OsStr::from_bytes(b"z\xfcrich.txt"));
    fs::write(&links, include_str!("../../../examples/links.txt")).unwrap();
    let output = report(&[Path::new("examples/storm"), &links]);
    assert_eq!(String::from_utf8(output.stdout).unwrap(), include_str!("example_report.txt"));

    // The library takes its folder as text, so this one can only be refused.
    let output = report(&[OsStr::from_bytes(b"z\xfcrich"), links.as_os_str()]);
    assert_eq!(output.status.code(), Some(1));
    assert_eq!(output.stderr, "storm-report: z\u{fffd}rich: the path isn't UTF-8\n".as_bytes());
}
