//! The lines that the plain report prints for the links.

use std::error::Error;
use std::io::Write;
use stet_rainfade::{Cell, Reading, Storm};

pub fn write(out: &mut impl Write, storm: &Storm) -> Result<(), Box<dyn Error>> {
    for series in &storm.series {
        writeln!(out, "{}, {} GHz", series.link.name, series.link.frequency_ghz)?;
        for sample in &series.samples {
            let minutes = sample.time.duration_since(storm.maps[0].time)?.as_secs_f64() / 60.0;
            writeln!(out, "{minutes:7.1} min  {}", describe(&sample.reading))?;
        }
    }
    Ok(())
}

fn describe(reading: &Reading) -> String {
    match reading {
        Reading::Measured(fade) => {
            let mut text = format!("{:6.2} dB", fade.attenuation_db);
            for top in &fade.top_cells {
                text += &format!("  {} {:.2}", cell_name(&top.cell), top.attenuation_db);
            }
            if fade.antennas_db > 0.0 {
                text += &format!("  wet {:.2}", fade.antennas_db);
            }
            text
        }
        Reading::OffGrid => "leaves the grid".to_string(),
        Reading::MissingCells(cells) => {
            format!("no data for {}", cells.iter().map(cell_name).collect::<Vec<_>>().join(" "))
        }
        Reading::Overflow => "too large to compute".to_string(),
    }
}

fn cell_name(cell: &Cell) -> String {
    format!("({},{})", cell.column, cell.row)
}
