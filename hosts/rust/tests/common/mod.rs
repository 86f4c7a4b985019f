//! Folders and maps for the tests of both the library and the command.

use std::fs;
use std::path::{Path, PathBuf};

/// Returns an empty folder, whose parent also belongs to this test.
pub fn new_folder(test: &str) -> PathBuf {
    let parent = Path::new(env!("CARGO_TARGET_TMPDIR")).join(test);
    if parent.exists() {
        fs::remove_dir_all(&parent).unwrap();
    }
    fs::create_dir_all(parent.join("maps")).unwrap();
    parent.join("maps")
}

/// Returns what the file of a map with cells of 1 km holds.
pub fn map_text(time: &str, origin: &str, rows: &[&str]) -> String {
    let columns = rows[0].split_whitespace().count();
    format!(
        "rain-map 1\norigin_km {origin}\ncell_km 1\ndimensions {columns} {}\ntime {time}\n{}\n",
        rows.len(),
        rows.join("\n")
    )
}
