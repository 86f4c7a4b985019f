//! Prints how much each link faded during a storm, or with `--outages`, when each was down.

mod links_file;
mod outage_report;
mod plain_report;

use std::env;
use std::error::Error;
use std::ffi::{OsStr, OsString};
use std::io::{self, BufWriter, Write};
use std::path::Path;
use std::process::ExitCode;
use stet_rainfade::{analyze_outages, analyze_storm, stet, MapSummary, RepeatedTime};

const TOP_CELLS: u64 = 3;

fn main() -> ExitCode {
    let args: Vec<OsString> = env::args_os().skip(1).collect();
    let outcome = match args.as_slice() {
        [option, hold, folder, links_file] if option == "--outages" => {
            report_outages(hold, folder.as_ref(), links_file.as_ref())
        }
        [folder, links_file] if folder != "--outages" => {
            report_fades(folder.as_ref(), links_file.as_ref())
        }
        _ => {
            eprintln!("usage: storm-report [--outages HOLD] MAP_FOLDER LINKS_FILE");
            return ExitCode::from(2);
        }
    };
    match outcome {
        Ok(()) => ExitCode::SUCCESS,
        Err(error) => {
            eprintln!("storm-report: {error}");
            ExitCode::FAILURE
        }
    }
}

fn report_fades(folder: &Path, links_file: &Path) -> Result<(), Box<dyn Error>> {
    let folder = as_text(folder)?;
    let links = links_file::read_links(links_file)?;

    // A program that has an executor would `.await` this instead.
    let storm = stet::block_on(analyze_storm(folder, &links, TOP_CELLS))?;

    let mut out = begin_report(folder, &storm.maps, &storm.repeated_times)?;
    plain_report::write(&mut out, &storm)?;
    Ok(out.flush()?)
}

fn report_outages(hold: &OsStr, folder: &Path, links_file: &Path) -> Result<(), Box<dyn Error>> {
    let hold_seconds = parse_hold(hold)?;
    let folder = as_text(folder)?;
    let links = links_file::read_links_with_margins(links_file)?;

    let outages = stet::block_on(analyze_outages(folder, &links, hold_seconds))?;

    let mut out = begin_report(folder, &outages.maps, &outages.repeated_times)?;
    outage_report::write(&mut out, &outages)?;
    Ok(out.flush()?)
}

fn parse_hold(hold: &OsStr) -> Result<i64, &'static str> {
    (hold.to_str().and_then(|hold| hold.parse().ok()))
        .filter(|seconds| (1..=86_400).contains(seconds))
        .ok_or("the hold must be a whole number of seconds from 1 to 86,400")
}

fn as_text(folder: &Path) -> Result<&str, String> {
    folder.to_str().ok_or_else(|| format!("{}: the path isn't UTF-8", folder.display()))
}

/// Writes the lines that both reports begin with, and returns where to write the rest.
fn begin_report(
    folder: &str,
    maps: &[MapSummary],
    repeated_times: &[RepeatedTime],
) -> Result<impl Write, Box<dyn Error>> {
    if maps.is_empty() {
        return Err(format!("there are no .rain files in {folder}").into());
    }

    let mut out = BufWriter::new(io::stdout().lock());
    for map in maps.iter().filter(|map| map.missing_cells > 0) {
        writeln!(out, "{} is incomplete (missing cells: {})", map.file, map.missing_cells)?;
    }
    for repeated in repeated_times {
        writeln!(out, "maps with the same time: {}", repeated.files.join(", "))?;
    }
    Ok(out)
}
