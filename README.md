# rainfade

Works out how much point-to-point microwave links faded during a storm, from a folder of radar rain maps. For each link and map, it adds up `k * R^alpha` decibels a kilometre over the exact length of path inside each cell, where R is that cell's rain rate. It's a library written in Stet, for a Rust program to call.

## Try it
This builds the crate, and runs the small caller in hosts/rust on the storm in examples/.

    stet build --lib rust rainfade.stet -o dist/rust
    cargo run --manifest-path hosts/rust/Cargo.toml -- examples/storm examples/links.txt

Each line has the time since the first map, the attenuation, and the cells that added the most. The report begins:

    1200.rain is incomplete (missing cells: 1)
    diagonal, 23 GHz
        0.0 min    1.89 dB  (1,1) 1.13  (0,0) 0.76
        5.0 min    2.77 dB  (1,1) 2.30  (2,2) 0.47
       10.0 min    0.04 dB  (2,2) 0.04
    valley, 38 GHz
        0.0 min    8.39 dB  (0,1) 6.44  (1,1) 1.95
        5.0 min  no data for (3,1)
       10.0 min    7.69 dB  (3,1) 4.90  (2,1) 2.79
    to-coast, 18 GHz

## Call it from Rust
Add `stet_rainfade = { path = "dist/rust" }` to your dependencies.

```rust
use stet_rainfade::{analyze_storm, Link, Point, Reading};

async fn print_fades() -> Result<(), Box<dyn std::error::Error>> {
    let link = Link {
        name: "valley".into(),
        from: Point { x: 0.2, y: 1.5 },
        to: Point { x: 3.8, y: 1.2 },
        frequency_ghz: 38.0,
        k: 0.4001,
        alpha: 0.8816,
    };
    let storm = analyze_storm("examples/storm", &[link], 3).await?;
    for sample in &storm.series[0].samples {
        match &sample.reading {
            Reading::Measured(fade) => println!("{:.2} dB", fade.attenuation_db),
            flag => println!("{flag:?}"),
        }
    }
    Ok(())
}
```

- `analyze_storm(folder, links, top_cells)` returns a summary of each map, in time order, and a series for each link. It runs on any executor, or on `stet::block_on`. It holds its thread while it works on a map, and yields between maps.
- A reading is `Measured`, with up to `top_cells` cells, or it's a flag: `OffGrid`, `MissingCells` with those cells, or `Overflow` if the sum is too large for a float. A map's summary also counts its missing cells.
- A map that's unreadable or malformed fails the whole call, with a `Problem` that names the file, and the line if it's malformed.
- `trace_path(grid, from, to)` returns the cells of one path and its length in each, without reading any file.
- Places are in kilometres, on the same plane as the maps' origins. They're rounded to a micrometre for tracing, so a path that's written in decimals as passing through a corner really does. For that they have to be within 1,000,000 km of zero. A link's frequency, `k` and `alpha` have to be finite and more than 0. A call that breaks those rules is rejected.

One map is in memory at a time, along with all the results. A day of 288 maps of 900 by 900 cells, with 4,000 links, took the example caller 10 seconds and 570 MB.

## The map format
A map is a text file whose name ends in `.rain`.

    rain-map 1
    origin_km 0 0
    cell_km 1
    dimensions 4 3
    time 2027-01-07T12:00:00Z
    0 2.5 10 0
    0 12 40 NA
    0 0 5 1

- The five header lines come in that order. The origin is the grid's corner with the lowest x and y, cells are square, the dimensions are columns and then rows, and the time is in RFC 3339.
- Each line after them is a row, starting with row 0, which has the lowest y. It has a rain rate in mm/h for each column, or `NA` for a missing cell. A negative rate is refused.
- The file ends with a line break, which shows that its last number wasn't cut off.

## What's proved, and what's tested
**Proved,** for every call that returns:
- A path is traced exactly when both of its ends are on the grid once they're rounded, and a link is flagged as off the grid exactly when they aren't.
- A traced path has at least one cell. Each of its cells is on the grid, appears once, and shares an edge or a corner with the one before it. No length is negative.
- In whole micrometres, the cells' shares cover the path in order with no gap or overlap, and each share is more than nothing and lies inside its cell. So a cell that's only touched at a corner isn't listed. Converting the path to micrometres, and its shares back to kilometres, is only tested.
- A link on the grid whose ends coincide crosses one cell, with zero length and zero attenuation.
- A link on the grid is flagged for missing cells exactly when it has some length in one. Looking a cell up in the map is only tested.
- An attenuation that's reported is finite.
- The maps come back in time order, and each link has one sample for each of them, with that map's time.

**Checked by the compiler:** the library only lists and reads files, and only through a grant.

**Checked at run time:** the grant refuses a file outside the folder, even by way of a symbolic link. That's tested on a real disk too. Indexes and integer sums that aren't proved safe are checked as they run, and a bad one would abort the call.

**Only tested:**
- That the lengths add up to the link's length, to within `LENGTH_TOLERANCE_KM`, which is a millimetre. Each length is also compared with a slow model that clips the path to every cell.
- The attenuation's value, the top cells, which missing cells are listed, and that each reading lands in the right sample.
- Reading the map format, and that no map is left out, even when the disk fails.
- The Rust caller.
