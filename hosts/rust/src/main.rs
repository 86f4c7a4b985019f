//! Prints how much each link faded during a storm: `storm-report MAP_FOLDER LINKS_FILE`.

use std::error::Error;
use std::io::{self, BufWriter, Write};
use std::path::{Path, PathBuf};
use std::process::ExitCode;
use std::{env, fs};
use stet_rainfade::{analyze_storm, stet, Cell, Link, Point, Reading, Storm};

const TOP_CELLS: usize = 3;

fn main() -> ExitCode {
    let args: Vec<PathBuf> = env::args_os().skip(1).map(PathBuf::from).collect();
    let [folder, links_file] = args.as_slice() else {
        eprintln!("usage: storm-report MAP_FOLDER LINKS_FILE");
        return ExitCode::from(2);
    };
    match run(folder, links_file) {
        Ok(()) => ExitCode::SUCCESS,
        Err(error) => {
            eprintln!("storm-report: {error}");
            ExitCode::FAILURE
        }
    }
}

fn run(folder: &Path, links_file: &Path) -> Result<(), Box<dyn Error>> {
    let folder =
        folder.to_str().ok_or_else(|| format!("{}: the path isn't UTF-8", folder.display()))?;
    let links =
        read_links(links_file).map_err(|error| format!("{}: {error}", links_file.display()))?;

    // A program that has an executor would `.await` this instead.
    let storm = stet::block_on(analyze_storm(folder, &links, TOP_CELLS))?;
    if storm.maps.is_empty() {
        return Err(format!("there are no .rain files in {folder}").into());
    }

    let mut out = BufWriter::new(io::stdout().lock());
    write_report(&mut out, &storm)?;
    Ok(out.flush()?)
}

/// Reads a link from each line that isn't blank or a `#` comment.
fn read_links(file: &Path) -> Result<Vec<Link>, Box<dyn Error>> {
    let mut links = Vec::new();
    for (index, line) in fs::read_to_string(file)?.lines().enumerate() {
        if line.trim().is_empty() || line.trim_start().starts_with('#') {
            continue;
        }
        let expected = || format!("line {}: expected NAME X1 Y1 X2 Y2 GHZ K ALPHA", index + 1);
        links.push(parse_link(line).ok_or_else(expected)?);
    }
    Ok(links)
}

fn parse_link(line: &str) -> Option<Link> {
    let mut words = line.split_whitespace();
    let name = words.next()?.to_string();
    let numbers: Vec<f64> = words.map(|word| word.parse().ok()).collect::<Option<_>>()?;
    let [x1, y1, x2, y2, frequency_ghz, k, alpha] = numbers.try_into().ok()?;
    let (from, to) = (Point { x: x1, y: y1 }, Point { x: x2, y: y2 });
    Some(Link { name, from, to, frequency_ghz, k, alpha })
}

fn write_report(out: &mut impl Write, storm: &Storm) -> Result<(), Box<dyn Error>> {
    for map in storm.maps.iter().filter(|map| map.missing_cells > 0) {
        writeln!(out, "{} is incomplete (missing cells: {})", map.file, map.missing_cells)?;
    }
    for repeated in &storm.repeated_times {
        writeln!(out, "maps with the same time: {}", repeated.files.join(", "))?;
    }
    for series in &storm.series {
        writeln!(out, "{}, {} GHz", series.link.name, series.link.frequency_ghz)?;
        for sample in &series.samples {
            let minutes = sample.time.duration_since(storm.maps[0].time)?.as_secs_f64() / 60.0;
            writeln!(out, "{minutes:7.1} min  {}", describe(&sample.reading))?;
        }
    }
    Ok(())
}

fn describe(reading: &Reading) -> String {
    match reading {
        Reading::Measured(fade) => {
            let mut text = format!("{:6.2} dB", fade.attenuation_db);
            for top in &fade.top_cells {
                text += &format!("  {} {:.2}", cell_name(&top.cell), top.attenuation_db);
            }
            text
        }
        Reading::OffGrid => "leaves the grid".to_string(),
        Reading::MissingCells(cells) => {
            format!("no data for {}", cells.iter().map(cell_name).collect::<Vec<_>>().join(" "))
        }
        Reading::Overflow => "too large to compute".to_string(),
    }
}

fn cell_name(cell: &Cell) -> String {
    format!("({},{})", cell.column, cell.row)
}
