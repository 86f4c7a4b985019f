//! Calls the library on a real disk, for what the fake one can't show.

mod common;

use common::{map_text, new_folder};
use std::ffi::OsStr;
use std::fmt::Debug;
use std::future::Future;
use std::os::unix::ffi::OsStrExt;
use std::os::unix::fs::{symlink, PermissionsExt};
use std::path::{Path, PathBuf};
use std::pin::Pin;
use std::sync::atomic::{AtomicBool, Ordering};
use std::sync::Arc;
use std::task::{Context, Wake};
use std::{fs, process, thread};
use stet_rainfade::stet::{block_on, CallError, Error, ErrorKind, Micros};
use stet_rainfade::*;

/// Writes a square map of even rain, whose time is so many minutes into the day.
fn write_map(file: PathBuf, minute: usize, side: usize, rate: f64) {
    let time = format!("2027-01-07T{:02}:{:02}:00Z", minute / 60, minute % 60);
    let row = format!("{rate} ").repeat(side);
    fs::write(file, map_text(&time, "0 0", &vec![row.as_str(); side])).unwrap();
}

fn link(from: (f64, f64), to: (f64, f64)) -> Link {
    let (from, to) = (Point { x: from.0, y: from.1 }, Point { x: to.0, y: to.1 });
    Link {
        name: "test".into(),
        from,
        to,
        frequency_ghz: 23.0,
        k: 1.0,
        alpha: 1.0,
        wet_loss_db: 0.0,
    }
}

fn unit_link() -> Link {
    link((0.0, 0.5), (1.0, 0.5))
}

fn analyze(folder: &Path, links: &[Link]) -> Result<Storm, Error<Problem>> {
    block_on(analyze_storm(folder.to_str().unwrap(), links, 3))
}

fn outages(
    folder: &Path,
    link: Link,
    margin_db: f64,
    hold: i64,
) -> Result<Outages, Error<Problem>> {
    block_on(analyze_outages(folder.to_str().unwrap(), &[LinkMargin { link, margin_db }], hold))
}

fn decibels(series: &Series) -> Vec<f64> {
    let total = |sample: &Sample| match &sample.reading {
        Reading::Measured(fade) => fade.attenuation_db,
        flag => panic!("flagged as {flag:?}"),
    };
    series.samples.iter().map(total).collect()
}

// Which files are read.

fn unreadable(folder: &Path) -> (String, SystemFsError) {
    match analyze(folder, &[unit_link()]) {
        Err(Error::Failed(Problem::UnreadableMap { file, reason })) => (file, reason),
        other => panic!("expected an unreadable map, and got {other:?}"),
    }
}

#[test]
fn a_symbolic_link_cannot_lead_out_of_the_folder() {
    let folder = new_folder("escape");
    let outside = folder.with_file_name("private.rain");
    write_map(outside.clone(), 0, 1, 7.0);
    symlink("..", folder.join("up")).unwrap();

    for target in [&outside, Path::new("../private.rain"), Path::new("up/private.rain")] {
        symlink(target, folder.join("a.rain")).unwrap();
        assert_eq!(unreadable(&folder), ("a.rain".into(), SystemFsError::Denied));
        assert!(matches!(
            outages(&folder, unit_link(), 10.0, 300),
            Err(Error::Failed(Problem::UnreadableMap { reason: SystemFsError::Denied, .. }))
        ));
        fs::remove_file(folder.join("a.rain")).unwrap();
    }
}

#[test]
fn symbolic_links_to_the_folder_and_within_it_are_followed() {
    let folder = new_folder("within");
    write_map(folder.join("original.txt"), 0, 1, 7.0);
    symlink("original.txt", folder.join("a.rain")).unwrap();
    symlink(&folder, folder.with_file_name("latest")).unwrap();

    let storm = analyze(&folder.with_file_name("latest"), &[unit_link()]).unwrap();
    assert_eq!(decibels(&storm.series[0]), [7.0]);
}

#[test]
fn of_several_bad_maps_the_first_by_name_is_reported() {
    let folder = new_folder("several_bad");
    symlink("nowhere", folder.join("b.rain")).unwrap();
    symlink("c.rain", folder.join("c.rain")).unwrap();
    assert_eq!(unreadable(&folder), ("b.rain".into(), SystemFsError::Missing));

    fs::write(folder.join("a.rain"), "").unwrap();
    assert!(matches!(analyze(&folder, &[]), Err(Error::Failed(Problem::BadMap { .. }))));
}

#[test]
fn a_pipe_is_refused_and_not_waited_for() {
    let folder = new_folder("pipe");
    assert!(process::Command::new("mkfifo").arg(folder.join("a.rain")).status().unwrap().success());
    assert_eq!(unreadable(&folder), ("a.rain".into(), SystemFsError::NotFile));
}

#[test]
fn a_map_whose_name_is_not_utf8_is_not_passed_over() {
    let folder = new_folder("latin1");
    write_map(folder.join("a.rain"), 0, 1, 7.0);
    write_map(folder.join(OsStr::from_bytes(b"z\xfcrich.rain")), 5, 1, 9.0);
    assert_eq!(decibels(&analyze(&folder, &[unit_link()]).unwrap().series[0]), [7.0, 9.0]);
}

#[test]
fn maps_whose_names_are_not_utf8_are_told_apart_among_the_repeated_times() {
    let folder = new_folder("latin1_twice");
    write_map(folder.join(OsStr::from_bytes(b"z\xfc.rain")), 5, 1, 7.0);
    write_map(folder.join(OsStr::from_bytes(b"z\xfd.rain")), 5, 1, 9.0);

    let storm = analyze(&folder, &[]).unwrap();
    let files: Vec<String> = storm.maps.iter().map(|map| map.file.clone()).collect();
    assert_ne!(files[0], files[1]);
    assert_eq!(storm.repeated_times, [RepeatedTime { time: storm.maps[0].time, files }]);
}

// Arguments that are rejected.

/// Returns what a rejection says of the argument that broke a rule.
fn rule_of(error: CallError) -> String {
    assert_eq!(error.kind, ErrorKind::InvalidArgument);
    error
        .to_string()
        .strip_prefix("an argument is outside what the function takes: ")
        .unwrap()
        .into()
}

/// Returns the same of an analysis, which has to have been rejected.
fn broken_rule(outcome: Result<impl Debug, Error<Problem>>) -> String {
    match outcome {
        Err(Error::Call(error)) => rule_of(error),
        other => panic!("expected a rejection, and got {other:?}"),
    }
}

fn unit_grid() -> Grid {
    Grid { origin: Point { x: 0.0, y: 0.0 }, cell_km: 1.0, columns: 1, rows: 1 }
}

#[test]
fn an_impossible_link_is_rejected() {
    let folder = new_folder("rejected");
    for bad in [
        link((f64::NAN, 0.0), (1.0, 1.0)),
        link((0.0, 0.0), (1.0, 2.0 * MAX_KM)),
        Link { frequency_ghz: 0.0, ..unit_link() },
        Link { k: -1.0, ..unit_link() },
        Link { alpha: f64::INFINITY, ..unit_link() },
    ] {
        assert!(broken_rule(analyze(&folder, &[unit_link(), bad])).starts_with("links[1]"));
    }
}

#[test]
fn the_library_has_no_limit_of_3_on_a_coefficient() {
    let folder = new_folder("large_k");
    write_map(folder.join("a.rain"), 0, 1, 2.0);
    let storm = analyze(&folder, &[Link { k: 23.0, ..unit_link() }]).unwrap();
    assert_eq!(decibels(&storm.series[0]), [46.0]);
}

#[test]
fn an_impossible_hold_or_margin_is_rejected() {
    let folder = new_folder("rejected_outages");
    write_map(folder.join("a.rain"), 0, 1, 12.0);
    let bad_margins = [0.0, -3.0, f64::INFINITY, f64::NAN].map(|margin_db| (margin_db, 300));
    for (margin_db, hold_seconds) in [(10.0, 0), (10.0, 86_401)].into_iter().chain(bad_margins) {
        let argument = if hold_seconds == 300 { "links[0].margin_db" } else { "hold_seconds" };
        let rule = broken_rule(outages(&folder, unit_link(), margin_db, hold_seconds));
        assert!(rule.starts_with(argument), "{rule}");
    }

    for hold_seconds in [1, 86_400] {
        let history = &outages(&folder, unit_link(), 10.0, hold_seconds).unwrap().histories[0];
        assert_eq!(history.down, Micros::from_secs(hold_seconds));
    }
}

#[test]
fn both_analyses_reject_an_impossible_wet_loss() {
    let folder = new_folder("rejected_wet_loss");
    write_map(folder.join("a.rain"), 0, 1, 12.0);
    let with_loss = |wet_loss_db| Link { wet_loss_db, ..unit_link() };

    for bad in [-1.0, -f64::MIN_POSITIVE, f64::INFINITY, f64::NAN] {
        assert!(broken_rule(analyze(&folder, &[with_loss(bad)])).contains("wet_loss_db"));
        assert!(broken_rule(outages(&folder, with_loss(bad), 10.0, 300)).contains("wet_loss_db"));
    }
    for good in [0.0, -0.0, 1.5, f64::MAX] {
        assert!(analyze(&folder, &[with_loss(good)]).is_ok());
        assert!(outages(&folder, with_loss(good), 10.0, 300).is_ok());
    }
}

#[test]
fn an_impossible_cell_size_is_rejected_with_the_true_range() {
    let trace = |cell_km| {
        let grid = Grid { cell_km, ..unit_grid() };
        trace_path(&grid, &grid.origin, &grid.origin)
    };
    for bad in [0.0, 0.000_000_9, 2e6, f64::NAN] {
        let rule = rule_of(trace(bad).unwrap_err());
        assert_eq!(rule, "grid.cell_km: must be from a millimetre to 1,000,000 km");
    }
    assert!(trace(1e-6).is_ok() && trace(1e6).is_ok());
}

#[test]
fn too_many_top_cells_are_rejected_with_the_true_range() {
    let (folder, links) = (new_folder("top_cells"), [unit_link()]);
    write_map(folder.join("a.rain"), 0, 1, 2.0);
    let call = |top_cells| block_on(analyze_storm(folder.to_str().unwrap(), &links, top_cells));
    for bad in [18_446_744_073_709_551_615, 1 << 63, 72_057_594_037_927_937] {
        assert_eq!(broken_rule(call(bad)), "top_cells: must be from 0 to 72057594037927936");
    }
    for good in [0, 72_057_594_037_927_936] {
        assert_eq!(decibels(&call(good).unwrap().series[0]), [2.0]);
    }
}

#[test]
fn every_rejection_has_no_numbers_but_those_of_its_true_range() {
    let mut rules = Vec::new();
    let (grid, zero) = (unit_grid(), Point { x: 0.0, y: 0.0 });
    let mut trace = |grid: Grid, to: Point, range: &[&'static str]| {
        rules.push((rule_of(trace_path(&grid, &zero, &to).unwrap_err()), range.to_vec()));
    };
    for x in [-2e6, f64::MAX, f64::NAN] {
        trace(Grid { cell_km: x, ..grid }, zero, &["1,000,000"]);
        trace(Grid { origin: Point { x, y: 0.0 }, ..grid }, zero, &["1,000,000"]);
        trace(grid, Point { x, y: 0.0 }, &["1,000,000"]);
    }
    // These two also quote the value, and quote it rightly.
    trace(Grid { columns: -7, ..grid }, zero, &["-7", "1"]);
    trace(Grid { rows: i64::MIN, ..grid }, zero, &["-9223372036854775808", "1"]);

    let mut storm = |link: Link, top_cells, range: &[&'static str]| {
        let outcome = block_on(analyze_storm(".", &[link], top_cells));
        rules.push((broken_rule(outcome), range.to_vec()));
    };
    storm(unit_link(), !0, &["0", "72057594037927936"]);
    for bad in [-2e6, f64::INFINITY, f64::NAN] {
        storm(link((bad, 0.0), (0.0, 0.0)), 3, &["1,000,000"]);
        storm(Link { frequency_ghz: bad, ..unit_link() }, 3, &["0"]);
        storm(Link { k: bad, ..unit_link() }, 3, &["0"]);
        storm(Link { alpha: bad, ..unit_link() }, 3, &["0"]);
        storm(Link { wet_loss_db: bad, ..unit_link() }, 3, &["0"]);
    }

    for (margin_db, hold, range) in [(-1.0, 1, vec!["0"]), (1.0, i64::MAX, vec!["1", "86,400"])] {
        rules.push((broken_rule(outages(Path::new("."), unit_link(), margin_db, hold)), range));
    }

    for (rule, range) in rules {
        let words = rule.split(' ').map(|word| word.trim_end_matches([',', ')']));
        let is_number = |word: &&str| word.replace(',', "").parse::<f64>().is_ok();
        assert_eq!(words.filter(is_number).collect::<Vec<_>>(), range, "{rule}");
    }
}

// What happens during a call.

/// Returns a folder whose five maps are large enough for a call to yield between them.
fn slow_folder(test: &str, rate: f64) -> PathBuf {
    let folder = new_folder(test);
    for minute in 0..5 {
        write_map(folder.join(format!("{minute}.rain")), minute, 1000, rate);
    }
    folder
}

/// Runs a call until it first yields.
fn begin<F: Future>(call: F) -> Pin<Box<F>> {
    struct Idle;
    impl Wake for Idle {
        fn wake(self: Arc<Self>) {}
    }

    let mut call = Box::pin(call);
    assert!(call.as_mut().poll(&mut Context::from_waker(&Arc::new(Idle).into())).is_pending());
    call
}

/// Returns the link's losses from a call that meets `change` part of the way through, or none if
/// the call fails and says that something changed.
fn losses_during(folder: &Path, change: impl FnOnce()) -> Option<Vec<f64>> {
    let links = [unit_link()];
    let call = begin(analyze_storm(folder.to_str().unwrap(), &links, 3));
    change();
    match block_on(call) {
        Ok(storm) => Some(decibels(&storm.series[0])),
        Err(error) => {
            assert!(error.to_string().contains("changed"), "{error}");
            None
        }
    }
}

/// Calls the library again and again while another thread keeps calling `change`. The folder has
/// too many maps for the system to list in one go. Returns how many of them each call reported.
fn counts_during(test: &str, change: fn(&Path, usize)) -> Vec<Result<usize, String>> {
    let folder = new_folder(test);
    for i in 0..1000 {
        write_map(folder.join(format!("{i:060}.rain")), i, 1, 1.0);
    }
    fs::rename(folder.join(format!("{:060}.rain", 0)), folder.join("0.rain")).unwrap();

    let is_done = AtomicBool::new(false);
    thread::scope(|scope| {
        scope.spawn(|| {
            (0..).take_while(|_| !is_done.load(Ordering::Relaxed)).for_each(|i| change(&folder, i))
        });
        let call = |_| analyze(&folder, &[unit_link()]).map_err(|error| error.to_string());
        let storms: Vec<_> = (0..20).map(call).collect();
        is_done.store(true, Ordering::Relaxed);

        let count =
            |storm: Storm| decibels(&storm.series[0]).iter().filter(|&&db| db == 1.0).count();
        storms.into_iter().map(|storm| storm.map(count)).collect()
    })
}

#[test]
fn calls_at_the_same_time_each_read_their_own_folder() {
    thread::scope(|scope| {
        for rate in 1..=4 {
            scope.spawn(move || {
                let folder = new_folder(&format!("thread{rate}"));
                for minute in 0..20 {
                    write_map(folder.join(format!("{minute}.rain")), minute, 100, rate.into());
                }
                let storm = analyze(&folder, &[unit_link()]).unwrap();
                assert_eq!(decibels(&storm.series[0]), [f64::from(rate); 20]);
            });
        }
    });
}

#[test]
fn a_call_yields_between_maps_and_can_be_dropped_there() {
    let (folder, links) = (slow_folder("dropped", 2.5), [unit_link()]);
    drop(begin(analyze_storm(folder.to_str().unwrap(), &links, 3)));

    assert_eq!(decibels(&analyze(&folder, &links).unwrap().series[0]), [2.5; 5]);
}

#[test]
fn a_call_fails_if_the_link_to_its_folder_is_moved() {
    let (folder, links) = (slow_folder("moved", 1.0), [unit_link()]);
    let latest = folder.with_file_name("latest");
    symlink(&folder, &latest).unwrap();

    let call = begin(analyze_storm(latest.to_str().unwrap(), &links, 3));
    fs::remove_file(&latest).unwrap();
    symlink(slow_folder("moved_to", 50.0), &latest).unwrap();
    assert!(matches!(block_on(call), Err(Error::Failed(Problem::FolderReplaced))));
}

#[test]
fn a_folder_that_is_deleted_and_made_again_is_not_mixed_with_the_old_one() {
    let folder = slow_folder("remade", 1.0);
    let losses = losses_during(&folder, || drop(slow_folder("remade", 50.0)));
    assert!(losses.iter().all(|all| all == &[1.0; 5] || all == &[50.0; 5]), "{losses:?}");
}

#[test]
fn maps_that_are_rewritten_with_their_old_sizes_and_dates_are_not_mixed() {
    let folder = slow_folder("rewritten", 1.0);
    let losses = losses_during(&folder, || {
        for minute in 0..5 {
            let file = folder.join(format!("{minute}.rain"));
            let modified = file.metadata().unwrap().modified().unwrap();
            write_map(file.clone(), minute, 1000, 5.0);
            fs::File::open(file).unwrap().set_modified(modified).unwrap();
        }
    });
    assert!(losses.iter().all(|all| all == &[1.0; 5] || all == &[5.0; 5]), "{losses:?}");
}

#[test]
fn a_map_that_is_renamed_is_not_left_out_even_if_it_was_behind_a_link() {
    for name in ["latest.rain", "current.txt"] {
        let folder = slow_folder("renamed", 1.0);
        write_map(folder.join(name), 5, 1, 50.0);
        write_map(folder.join(".next"), 6, 1, 1.0);
        if name != "latest.rain" {
            symlink(name, folder.join("latest.rain")).unwrap();
        }

        let losses = losses_during(&folder, || {
            fs::rename(folder.join(name), folder.join("5.rain")).unwrap();
            fs::rename(folder.join(".next"), folder.join(name)).unwrap();
        });
        assert!(losses.iter().all(|all| all.get(5) == Some(&50.0)), "{losses:?}");
    }
}

#[test]
fn a_new_hard_link_or_mode_is_no_change_to_a_map() {
    let folder = slow_folder("backed_up", 1.0);
    let losses = losses_during(&folder, || {
        fs::hard_link(folder.join("4.rain"), folder.join("4.backup")).unwrap();
        fs::set_permissions(folder.join("3.rain"), fs::Permissions::from_mode(0o400)).unwrap();
    });
    assert_eq!(losses, Some(vec![1.0; 5]));
}

#[test]
fn a_map_that_keeps_being_renamed_is_reported_once_or_the_call_says_so() {
    let counts = counts_during("restless", |folder, i| {
        let name = |i| folder.join(format!("{i}.rain"));
        fs::rename(name(i), name(i + 1)).unwrap();
    });
    let changed = Err(Problem::MapsChanged.to_string());
    assert!(counts.iter().all(|count| count == &Ok(1000) || count == &changed), "{counts:?}");
}

#[test]
fn maps_and_other_files_that_keep_coming_never_fail_a_call() {
    let counts = counts_during("busy", |folder, i| {
        write_map(folder.join(".next"), 1000, 1, 2.0);
        let is_map = i % 10 == 0 && i < 5000;
        let name = if is_map { format!("new{i}.rain") } else { "notes.txt".into() };
        fs::rename(folder.join(".next"), folder.join(name)).unwrap();
    });
    assert_eq!(counts, vec![Ok(1000); 20]);
}

// Large inputs.

#[test]
fn a_million_cells_add_up_to_the_length_of_their_path() {
    let grid =
        Grid { origin: Point { x: 0.0, y: 0.0 }, cell_km: 0.001, columns: 600_000, rows: 600_000 };
    let path = trace_path(&grid, &grid.origin, &Point { x: 600.0, y: 599.999 }).unwrap().unwrap();
    let total: f64 = path.iter().map(|crossing| crossing.length_km).sum();

    // The two spans have no common factor, so the path meets no corner on the way. But it passes
    // the first and the last within 2 micrometres, and steps diagonally there.
    assert_eq!(path.len(), 600_000 + 599_999 - 1 - 2);
    assert!((total - f64::hypot(600.0, 599.999)).abs() <= 1e-6);
    assert_eq!(LENGTH_TOLERANCE_KM, 1e-6);
}

#[test]
fn an_hour_of_national_maps_is_traced_for_thousands_of_links() {
    let folder = new_folder("national");
    for step in 0..12 {
        write_map(folder.join(format!("{step}.rain")), 5 * step, 900, step as f64);
    }
    let starts = (0..4000).map(|i| (f64::from(i % 80) * 11.1, f64::from(i / 80) * 17.3));
    let links: Vec<Link> = starts.map(|(x, y)| link((x, y), (x + 9.0, y + 12.0))).collect();

    let storm = analyze(&folder, &links).unwrap();
    assert_eq!((storm.maps.len(), storm.series.len()), (12, 4000));
    for series in &storm.series {
        for (step, total) in decibels(series).into_iter().enumerate() {
            assert!((total - 15.0 * step as f64).abs() < 1e-9);
        }
    }

    // Each link loses 15 dB more on each map, so it goes down on the eighth.
    let links: Vec<_> =
        links.into_iter().map(|link| LinkMargin { link, margin_db: 100.0 }).collect();
    let outages = block_on(analyze_outages(folder.to_str().unwrap(), &links, 300)).unwrap();
    assert_eq!(outages.histories.len(), 4000);
    for history in &outages.histories {
        assert_eq!((history.up, history.down), (Micros::from_secs(2100), Micros::from_secs(1500)));
        assert_eq!(history.spells[1].peak.as_ref().unwrap().time, storm.maps[11].time);
    }
}
