//! Runs the built command.

use std::process::{Command, Output};

fn report(args: &[&str]) -> Output {
    let project = concat!(env!("CARGO_MANIFEST_DIR"), "/../..");
    let mut command = Command::new(env!("CARGO_BIN_EXE_storm-report"));
    command.args(args).current_dir(project).output().unwrap()
}

fn refusal(args: &[&str]) -> (Option<i32>, String) {
    let output = report(args);
    assert!(output.stdout.is_empty());
    (output.status.code(), String::from_utf8(output.stderr).unwrap())
}

#[test]
fn the_example_storm_is_reported() {
    let output = report(&["examples/storm", "examples/links.txt"]);
    assert!(output.status.success());
    assert_eq!(String::from_utf8(output.stdout).unwrap(), include_str!("example_report.txt"));
}

#[test]
fn mistakes_are_explained() {
    let failure = |message: &str| (Some(1), format!("storm-report: {message}\n"));
    assert_eq!(refusal(&[]), (Some(2), "usage: storm-report MAP_FOLDER LINKS_FILE\n".into()));
    assert_eq!(
        refusal(&["nowhere", "examples/links.txt"]),
        failure("can't list the folder of maps: no such file or folder")
    );
    assert_eq!(
        refusal(&["examples", "examples/links.txt"]),
        failure("there are no .rain files in examples")
    );
    assert_eq!(
        refusal(&["examples/storm", "examples/storm/1200.rain"]),
        failure("examples/storm/1200.rain: line 1: expected NAME X1 Y1 X2 Y2 GHZ K ALPHA")
    );
}
