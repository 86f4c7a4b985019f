//! Prints how much each link faded during a storm, or with `--outages`, when each was down.

mod outage_report;

use std::error::Error;
use std::ffi::{OsStr, OsString};
use std::io::{self, BufWriter, Write};
use std::path::Path;
use std::process::ExitCode;
use std::{env, fs};
use stet_rainfade::{analyze_outages, analyze_storm, stet};
use stet_rainfade::{Cell, Link, LinkMargin, MapSummary, Point, Reading, RepeatedTime, Storm};

const TOP_CELLS: u64 = 3;

/// Real values of k and alpha are below 2, so one above this is some other number of the line.
const MAX_COEFFICIENT: f64 = 3.0;

fn main() -> ExitCode {
    let args: Vec<OsString> = env::args_os().skip(1).collect();
    let outcome = match args.as_slice() {
        [option, hold, folder, links_file] if option == "--outages" => {
            report_outages(hold, folder.as_ref(), links_file.as_ref())
        }
        [folder, links_file] if folder != "--outages" => {
            report_fades(folder.as_ref(), links_file.as_ref())
        }
        _ => {
            eprintln!("usage: storm-report [--outages HOLD] MAP_FOLDER LINKS_FILE");
            return ExitCode::from(2);
        }
    };
    match outcome {
        Ok(()) => ExitCode::SUCCESS,
        Err(error) => {
            eprintln!("storm-report: {error}");
            ExitCode::FAILURE
        }
    }
}

fn report_fades(folder: &Path, links_file: &Path) -> Result<(), Box<dyn Error>> {
    let folder = as_text(folder)?;
    let links = read_links(links_file, "NAME X1 Y1 X2 Y2 GHZ K ALPHA", |link, _| Some(link))?;

    // A program that has an executor would `.await` this instead.
    let storm = stet::block_on(analyze_storm(folder, &links, TOP_CELLS))?;

    let mut out = begin_report(folder, &storm.maps, &storm.repeated_times)?;
    write_series(&mut out, &storm)?;
    Ok(out.flush()?)
}

fn report_outages(hold: &OsStr, folder: &Path, links_file: &Path) -> Result<(), Box<dyn Error>> {
    let hold_seconds = (hold.to_str().and_then(|hold| hold.parse().ok()))
        .filter(|seconds| (1..=86_400).contains(seconds))
        .ok_or("the hold must be a whole number of seconds from 1 to 86,400")?;
    let folder = as_text(folder)?;
    let links =
        read_links(links_file, "NAME X1 Y1 X2 Y2 GHZ K ALPHA MARGIN", |link, margin_db| {
            Some(LinkMargin { link, margin_db: margin_db? })
        })?;

    let outages = stet::block_on(analyze_outages(folder, &links, hold_seconds))?;

    let mut out = begin_report(folder, &outages.maps, &outages.repeated_times)?;
    outage_report::write(&mut out, &outages)?;
    Ok(out.flush()?)
}

fn as_text(folder: &Path) -> Result<&str, String> {
    folder.to_str().ok_or_else(|| format!("{}: the path isn't UTF-8", folder.display()))
}

/// Reads a link from each line that isn't blank or a `#` comment. `make` is given the link and its
/// margin, and returns none if the line lacks something that `form` has.
fn read_links<T>(
    file: &Path,
    form: &str,
    make: fn(Link, Option<f64>) -> Option<T>,
) -> Result<Vec<T>, String> {
    let text = fs::read_to_string(file).map_err(|error| format!("{}: {error}", file.display()))?;

    // Some editors begin with a byte order mark, and some end lines with CR LF or a bare CR.
    let text = text.strip_prefix('\u{feff}').unwrap_or(&text).replace("\r\n", "\n");
    let mut links = Vec::new();
    for (index, line) in text.split(['\n', '\r']).enumerate() {
        if line.trim().is_empty() || line.trim_start().starts_with('#') {
            continue;
        }
        let bad_line = |why: String| format!("{}: line {}: {why}", file.display(), index + 1);
        let expected = || bad_line(format!("expected {form}"));
        let (link, margin_db) = parse_link(line).ok_or_else(expected)?;
        if link.k > MAX_COEFFICIENT || link.alpha > MAX_COEFFICIENT {
            return Err(bad_line(format!(
                "K and ALPHA can't be above {MAX_COEFFICIENT}. \
                 Check that no number is missing, and note that a name can't have spaces"
            )));
        }
        links.push(make(link, margin_db).ok_or_else(expected)?);
    }
    if links.is_empty() {
        return Err(format!("there are no links in {}", file.display()));
    }
    Ok(links)
}

/// Returns the link, and its margin if the line has one. A last word such as `wet=1.5` gives the
/// link's wet loss.
fn parse_link(line: &str) -> Option<(Link, Option<f64>)> {
    let mut words = line.split_whitespace();
    let name = words.next()?.to_string();
    let mut wet_loss_db = 0.0;
    if let Some(number) = words.clone().next_back().and_then(|last| last.strip_prefix("wet=")) {
        wet_loss_db = number.parse().ok()?;
        words.next_back();
    }
    let mut numbers: Vec<f64> = words.map(|word| word.parse().ok()).collect::<Option<_>>()?;
    let margin_db = if numbers.len() == 8 { numbers.pop() } else { None };
    let [x1, y1, x2, y2, frequency_ghz, k, alpha] = numbers.try_into().ok()?;
    let (from, to) = (Point { x: x1, y: y1 }, Point { x: x2, y: y2 });
    Some((Link { name, from, to, frequency_ghz, k, alpha, wet_loss_db }, margin_db))
}

/// Writes the lines that both reports begin with, and returns where to write the rest.
fn begin_report(
    folder: &str,
    maps: &[MapSummary],
    repeated_times: &[RepeatedTime],
) -> Result<impl Write, Box<dyn Error>> {
    if maps.is_empty() {
        return Err(format!("there are no .rain files in {folder}").into());
    }

    let mut out = BufWriter::new(io::stdout().lock());
    for map in maps.iter().filter(|map| map.missing_cells > 0) {
        writeln!(out, "{} is incomplete (missing cells: {})", map.file, map.missing_cells)?;
    }
    for repeated in repeated_times {
        writeln!(out, "maps with the same time: {}", repeated.files.join(", "))?;
    }
    Ok(out)
}

fn write_series(out: &mut impl Write, storm: &Storm) -> Result<(), Box<dyn Error>> {
    for series in &storm.series {
        writeln!(out, "{}, {} GHz", series.link.name, series.link.frequency_ghz)?;
        for sample in &series.samples {
            let minutes = sample.time.duration_since(storm.maps[0].time)?.as_secs_f64() / 60.0;
            writeln!(out, "{minutes:7.1} min  {}", describe(&sample.reading))?;
        }
    }
    Ok(())
}

fn describe(reading: &Reading) -> String {
    match reading {
        Reading::Measured(fade) => {
            let mut text = format!("{:6.2} dB", fade.attenuation_db);
            for top in &fade.top_cells {
                text += &format!("  {} {:.2}", cell_name(&top.cell), top.attenuation_db);
            }
            if fade.antennas_db > 0.0 {
                text += &format!("  wet {:.2}", fade.antennas_db);
            }
            text
        }
        Reading::OffGrid => "leaves the grid".to_string(),
        Reading::MissingCells(cells) => {
            format!("no data for {}", cells.iter().map(cell_name).collect::<Vec<_>>().join(" "))
        }
        Reading::Overflow => "too large to compute".to_string(),
    }
}

fn cell_name(cell: &Cell) -> String {
    format!("({},{})", cell.column, cell.row)
}
