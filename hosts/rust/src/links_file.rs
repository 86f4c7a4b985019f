//! Reads the links file, which README.md describes.

use std::fs;
use std::path::Path;
use stet_rainfade::{Link, LinkMargin, Point};

/// Real values of k and alpha are below 2, so one above this is some other number of the line.
const MAX_COEFFICIENT: f64 = 3.0;

#[derive(Clone, Copy, PartialEq)]
enum Margin {
    Optional,
    Required,
}

struct Line {
    link: Link,
    margin_db: Option<f64>,
}

/// Returns the file's links, and ignores any margins.
pub fn read_links(file: &Path) -> Result<Vec<Link>, String> {
    Ok(read_lines(file, Margin::Optional)?.into_iter().map(|line| line.link).collect())
}

pub fn read_links_with_margins(file: &Path) -> Result<Vec<LinkMargin>, String> {
    let with_margin = |line: Line| LinkMargin {
        link: line.link,
        margin_db: line.margin_db.expect("a line that lacks a required margin is refused"),
    };
    Ok(read_lines(file, Margin::Required)?.into_iter().map(with_margin).collect())
}

/// Returns each line that isn't blank or a `#` comment, or the error of the first bad one.
fn read_lines(file: &Path, margin: Margin) -> Result<Vec<Line>, String> {
    let text = fs::read_to_string(file).map_err(|error| format!("{}: {error}", file.display()))?;

    // Some editors begin with a byte order mark, and some end lines with CR LF or a bare CR.
    let text = text.strip_prefix('\u{feff}').unwrap_or(&text).replace("\r\n", "\n");
    let mut lines = Vec::new();
    for (index, line) in text.split(['\n', '\r']).enumerate() {
        if line.trim().is_empty() || line.trim_start().starts_with('#') {
            continue;
        }
        let bad_line = |why| format!("{}: line {}: {why}", file.display(), index + 1);
        lines.push(parse_line(line, margin).map_err(bad_line)?);
    }
    if lines.is_empty() {
        return Err(format!("there are no links in {}", file.display()));
    }
    Ok(lines)
}

/// Applies the three rules of a line, which gets the error of the first that it breaks.
fn parse_line(text: &str, margin: Margin) -> Result<Line, String> {
    let expected = match margin {
        Margin::Optional => "expected NAME X1 Y1 X2 Y2 GHZ K ALPHA",
        Margin::Required => "expected NAME X1 Y1 X2 Y2 GHZ K ALPHA MARGIN",
    };

    let line = parse_words(text).ok_or(expected)?;
    if line.link.k > MAX_COEFFICIENT || line.link.alpha > MAX_COEFFICIENT {
        return Err(format!(
            "K and ALPHA can't be above {MAX_COEFFICIENT}. \
             Check that no number is missing, and note that a name can't have spaces"
        ));
    }
    if margin == Margin::Required && line.margin_db.is_none() {
        return Err(expected.into());
    }
    Ok(line)
}

/// Returns none unless the words are `NAME X1 Y1 X2 Y2 GHZ K ALPHA [MARGIN] [wet=LOSS]`.
fn parse_words(text: &str) -> Option<Line> {
    let mut words = text.split_whitespace();
    let name = words.next()?.to_string();
    let mut wet_loss_db = 0.0;
    if let Some(number) = words.clone().next_back().and_then(|last| last.strip_prefix("wet=")) {
        wet_loss_db = number.parse().ok()?;
        words.next_back();
    }
    let mut numbers: Vec<f64> = words.map(|word| word.parse().ok()).collect::<Option<_>>()?;
    let margin_db = if numbers.len() == 8 { numbers.pop() } else { None };
    let [x1, y1, x2, y2, frequency_ghz, k, alpha] = numbers.try_into().ok()?;
    let (from, to) = (Point { x: x1, y: y1 }, Point { x: x2, y: y2 });
    Some(Line { link: Link { name, from, to, frequency_ghz, k, alpha, wet_loss_db }, margin_db })
}
