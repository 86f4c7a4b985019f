//! The lines that `--outages` prints for the gaps and the links.

use std::io::{self, Write};
use std::time::{SystemTime, UNIX_EPOCH};
use stet_rainfade::{stet::Micros, Outages, Spell, State};

pub fn write(out: &mut impl Write, outages: &Outages) -> io::Result<()> {
    for gap in &outages.gaps {
        writeln!(out, "no map from {} to {}", utc(gap.start), utc(gap.end))?;
    }
    for history in &outages.histories {
        writeln!(
            out,
            "{}, {} GHz, margin {} dB: down {:.1} min, up {:.1} min, unknown {:.1} min",
            history.link.name,
            history.link.frequency_ghz,
            history.margin_db,
            minutes(history.down),
            minutes(history.up),
            minutes(history.unknown),
        )?;
        for spell in &history.spells {
            let span = || format!("{} to {}", utc(spell.start), utc(spell.end));
            match spell.state {
                State::Up => {}
                State::Down => writeln!(out, "  down {}, {}", span(), describe_peak(spell))?,
                State::Unknown => writeln!(out, "  unknown {}", span())?,
            }
        }
    }
    Ok(())
}

fn minutes(duration: Micros) -> f64 {
    duration.0 as f64 / 60e6
}

fn describe_peak(spell: &Spell) -> String {
    let Some(peak) = &spell.peak else { return "peak not known".to_string() };
    let more = if spell.is_partial { ", or more" } else { "" };
    format!("peak {:.2} dB at {}{more}", peak.attenuation_db, utc(peak.time))
}

/// Writes a time as RFC 3339 does, with six decimals if it has a fraction of a second.
fn utc(time: SystemTime) -> String {
    let micros = match time.duration_since(UNIX_EPOCH) {
        Ok(after) => after.as_micros() as i64,
        Err(before) => -(before.duration().as_micros() as i64),
    };
    let (seconds, fraction) = (micros.div_euclid(1_000_000), micros.rem_euclid(1_000_000));
    let (year, month, day) = date(seconds.div_euclid(86_400));
    let of_day = seconds.rem_euclid(86_400);
    let (hour, minute, second) = (of_day / 3600, of_day / 60 % 60, of_day % 60);
    let decimals = if fraction == 0 { String::new() } else { format!(".{fraction:06}") };
    format!("{year:04}-{month:02}-{day:02}T{hour:02}:{minute:02}:{second:02}{decimals}Z")
}

/// Returns the year, month and day that's `days` after the start of 1970.
fn date(days: i64) -> (i64, i64, i64) {
    // The calendar repeats every 400 years. Years here begin in March, which puts leap days last.
    let since_year_0 = days + 719_468;
    let (era, of_era) = (since_year_0.div_euclid(146_097), since_year_0.rem_euclid(146_097));
    let year_of_era = (of_era - of_era / 1460 + of_era / 36_524 - of_era / 146_096) / 365;
    let of_year = of_era - (365 * year_of_era + year_of_era / 4 - year_of_era / 100);
    let since_march = (5 * of_year + 2) / 153;
    let day = of_year - (153 * since_march + 2) / 5 + 1;
    let month = (since_march + 2) % 12 + 1;
    (400 * era + year_of_era + i64::from(month <= 2), month, day)
}

#[test]
fn every_date_that_a_map_can_have_is_right() {
    let mut days = -719_528;
    for year in 0..=10_000 {
        let is_leap = year % 4 == 0 && (year % 100 != 0 || year % 400 == 0);
        let lengths = [31, 28 + i64::from(is_leap), 31, 30, 31, 30, 31, 31, 30, 31, 30, 31];
        for (month, length) in (1..).zip(lengths) {
            for day in 1..=length {
                assert_eq!(date(days), (year, month, day));
                days += 1;
            }
        }
    }
}
