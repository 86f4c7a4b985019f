# rainfade

This library works out how much point-to-point microwave links faded during a storm, from a folder of radar rain maps. If you give it each link's fade margin, it also says when the link was down, and for how long. It's written in Stet for a Rust program to call, and it comes with a small caller that prints both kinds of report.

For each link and map, it adds up `k * R^alpha` decibels a kilometre over the exact length of path inside each cell, where R is that cell's rain rate. It then adds a loss for each wet antenna. A link that leaves the map, or crosses a cell with no data, is flagged and not guessed.

## Try it
You need Stet and Cargo. Run these two commands in this folder. The first builds the library as a Rust crate, and the second reports on the example storm.

    stet build --lib rust rainfade.stet -o dist/rust
    cargo run --quiet --manifest-path hosts/rust/Cargo.toml -- examples/storm examples/links.txt

The second command prints:

    1200.rain is incomplete (missing cells: 1)
    diagonal, 23 GHz
        0.0 min    1.89 dB  (1,1) 1.13  (0,0) 0.76
        5.0 min    2.77 dB  (1,1) 2.30  (2,2) 0.47
       10.0 min    0.04 dB  (2,2) 0.04
    valley, 38 GHz
        0.0 min    8.39 dB  (0,1) 6.44  (1,1) 1.95
        5.0 min  no data for (3,1)
       10.0 min    7.69 dB  (3,1) 4.90  (2,1) 2.79
    to-coast, 18 GHz
        0.0 min  leaves the grid
        5.0 min  leaves the grid
       10.0 min  leaves the grid

The report first names any maps that are incomplete, and any that have the same time. Under each link, there's a line for each map. It has the time since the first map, the attenuation, and the three cells that added the most, each as its column and row and then its decibels.

To report on a storm of your own, give the caller your folder of maps and your links file, in the two formats below.

## The map format
A map is a text file whose name ends in `.rain` and doesn't start with a dot. **Compressed maps, such as `1205.rain.gz`, are passed over** with no warning, like any other file.

    rain-map 1
    origin_km 0 0
    cell_km 1
    dimensions 4 3
    time 2027-01-07T12:00:00Z
    0 2.5 10 0
    0 12 40 NA
    0 0 5 1

- The five header lines come in that order. The origin is the grid's corner with the lowest x and y, cells are square and at least a millimetre wide, the dimensions are columns and then rows, and the time is in RFC 3339.
- Each line after them is a row, starting with row 0, which has the lowest y. It has a rain rate in mm/h for each column, or `NA` for a missing cell.
- A rain rate is from 0 to 3,000 mm/h, both included. A map with any other number in any cell is malformed, so a radar's own mark for no data, such as -999 or 65535, is refused. No limit can tell a lower mark, such as 255 or 999, from real rain, so such marks have to be written as `NA`.
- The file ends with a line break, which shows that its last number wasn't cut off.

## The links file
Each line is a link, as `NAME X1 Y1 X2 Y2 GHZ K ALPHA`, or else it's blank or a comment that starts with `#`. A link's line may go on with a margin and a wet loss, which are explained below, but not with a comment.

    # name      x1   y1   x2   y2   GHz  k       alpha   margin
    diagonal    0.5  0.5  2.5  2.5  23   0.1286  1.0214  2

A name can't have spaces. The two ends are in kilometres, on the same plane as the maps' origins, so a link stays where it is when the grid changes between maps. A line ends with LF, CR LF or a bare CR, though the last needs none, and a byte order mark at the start is ignored. A file with no links is an error.

Real values of k and alpha are below 2, so in both reports a line is refused if either is above 3. That catches most lines whose numbers have shifted, because the name has a space or a number is missing. **It can't catch every slip.** If a number is missing and the margin is 3 dB or less, the plain report takes that margin for alpha. A wrong number that's within the limit passes too. The library itself has no such limit.

## When each link was down
Put `--outages HOLD` before the two arguments. Each line of the links file then needs a ninth word, the link's fade margin in dB, which the plain report ignores.

    cargo run --quiet --manifest-path hosts/rust/Cargo.toml -- --outages 300 examples/storm examples/links.txt

That prints:

    1200.rain is incomplete (missing cells: 1)
    diagonal, 23 GHz, margin 2 dB: down 5.0 min, up 10.0 min, unknown 0.0 min
      down 2027-01-07T12:00:00Z to 2027-01-07T12:05:00Z, peak 2.77 dB at 2027-01-07T12:00:00Z
    valley, 38 GHz, margin 8 dB: down 10.0 min, up 5.0 min, unknown 0.0 min
      down 2027-01-07T11:55:00Z to 2027-01-07T12:05:00Z, peak 8.39 dB at 2027-01-07T11:55:00Z, or more
    to-coast, 18 GHz, margin 20 dB: down 0.0 min, up 0.0 min, unknown 15.0 min
      unknown 2027-01-07T11:55:00Z to 2027-01-07T12:10:00Z

- A map stands from its time until the next later map's, or for the hold if that ends sooner. The hold is from 1 to 86,400 whole seconds. **Choose one a little longer than the radar's interval,** such as 330 for a map every five minutes. Stamps drift, and otherwise each map that's a little late leaves a gap.
- The period runs from the first map's time to the last one's plus the hold. Each part of it that no map stands for is a gap, and gets a line, `no map from START to END`, before the links.
- A link is down while its attenuation is more than its margin, and otherwise up. If it crosses missing cells, it's down if its other cells, with the antennas that they wet, take it above its margin, and otherwise unknown. It's also unknown off the grid, on an overflow and in a gap.
- Where maps share a time, those on which the link is unknown are passed over. If the rest disagree, or none is left, it's unknown.
- **Tiles of one scan need the same time.** A tile that's even a second later ends the others' hold, and a link that it doesn't cover is then unknown.
- Up spells aren't printed. A down spell has the highest attenuation that was measured in it. That's followed by `or more` if the link was down without a number on one of its maps, and it's `peak not known` if that was so on all of them.
- Of maps that tie for a peak, the earliest is given. **Two figures tie only if they're equal as worked out,** so rounding can part two that are equal on paper. That goes for top cells too, whose ties are in the order of the path.
- Times are in UTC, with six decimals if they have a fraction of a second.

## Wet antennas
Water on an antenna's cover costs a decibel or two however light the rain, which on a short link can be more than the whole path loses. So each link has a wet loss, in dB for each of its two antennas. To give one, end the link's line with a word such as `wet=1.5`, after the margin if it has one. Without that word, the wet loss is 0.

    mkdir -p tmp
    echo 'diagonal 0.5 0.5 2.5 2.5 23 0.1286 1.0214 2 wet=1.5' > tmp/wet.txt
    cargo run --quiet --manifest-path hosts/rust/Cargo.toml -- examples/storm tmp/wet.txt

That prints:

    1200.rain is incomplete (missing cells: 1)
    diagonal, 23 GHz
        0.0 min    3.39 dB  (1,1) 1.13  (0,0) 0.76  wet 1.50
        5.0 min    4.27 dB  (1,1) 2.30  (2,2) 0.47  wet 1.50
       10.0 min    1.54 dB  (2,2) 0.04  wet 1.50

- An antenna is wet on a map if rain falls, at any rate above 0, on the stretch of path that's right next to it. For an end on a grid line, that's the cell which the path runs through, and not one that it only touches. A link whose ends coincide has no such stretch, and still loses nothing.
- Each wet antenna adds the wet loss to the attenuation. If they added anything, the sample ends with `wet` and that amount. The cells' own figures don't include it.
- Outages and their peaks go by the whole attenuation. An antenna whose stretch is in a missing cell isn't counted as wet.

## Call it from Rust
Add `stet_rainfade = { path = "dist/rust" }` to your dependencies, with the path from your own package. This program prints one link's fades, if you run it in this folder.

```rust
use stet_rainfade::{analyze_storm, stet, Link, Point, Reading};

fn main() -> Result<(), Box<dyn std::error::Error>> {
    let link = Link {
        name: "valley".into(),
        from: Point { x: 0.2, y: 1.5 },
        to: Point { x: 3.8, y: 1.2 },
        frequency_ghz: 38.0,
        k: 0.4001,
        alpha: 0.8816,
        wet_loss_db: 1.5,
    };
    let storm = stet::block_on(analyze_storm("examples/storm", &[link], 3))?;
    for sample in &storm.series[0].samples {
        match &sample.reading {
            Reading::Measured(fade) => println!("{:.2} dB", fade.attenuation_db),
            flag => println!("{flag:?}"),
        }
    }
    Ok(())
}
```

- `analyze_storm(folder, links, top_cells)` returns a summary of each map, in time order, a series for each link, and the repeated times. You can `.await` it on any executor, or pass it to `stet::block_on`. It holds its thread while it works on a map, and yields between maps.
- A reading is `Measured`, with up to `top_cells` cells, largest first, or it's a flag: `OffGrid`, `MissingCells` with those cells, or `Overflow` if the sum is too large for a float. A map's summary also counts its missing cells.
- A measured `attenuation_db` includes the wet antennas, and `antennas_db` is how much they added. To leave them out, give the link a `wet_loss_db` of 0.
- Maps that have the same time are all kept, so each link has several samples for that moment. `repeated_times` lists each such time once, earliest first, with the `files` of all its maps in the storm's order. Times are compared as instants, to the microsecond.
- To list every cell, pass a large `top_cells`, such as `1 << 56`. It's a `u64`, and anything larger, like `u64::MAX`, is rejected.
- A map that's unreadable or malformed fails the whole call, with a `Problem` that names the file, and the line if it's malformed. A canceled call fails with `Canceled`, or returns the whole storm if the cancel came too late.
- If maps are renamed, removed, replaced or rewritten during the call, it may fail with `MapsChanged`. If the path comes to lead to another folder, as when a `latest` link is moved, it fails with `FolderReplaced`. After either, call it again.
- `analyze_outages(folder, links, hold_seconds)` takes each link as a `LinkMargin { link, margin_db }`. It reads the folder, fails and can be canceled as `analyze_storm` does, and returns the same `maps` and `repeated_times`. It also has the `gaps` in order, and `histories`, with one for each link in the order given.
- A `History` has the link's total time `down`, `up` and `unknown`, and its `spells` in time order. A `Spell` has a `state`, and lasts from its `start` until just before its `end`. Only a down spell can have a `peak`, or be marked `is_partial`. A folder with no maps gives no gaps, no spells and totals of zero.
- `trace_path(grid, from, to)` returns the cells of one path and its length in each, without reading any file.

## Limits
- Places have to be within 1,000,000 km of zero. A link's frequency, `k`, `alpha` and margin have to be finite and more than 0, its wet loss finite and 0 or more, and a hold from 1 to 86,400 seconds. A call that breaks those rules is rejected.
- Places are rounded to about a micrometre for tracing. A path that crosses a grid line within 2 micrometres of a corner goes through that corner, so rounding doesn't make it miss. Rounding never puts a cell's `entry` or `exit` more than 50 micrometres outside it, and only decides whether a path is on the grid if an end is that close to the border.
- A plain sum of a path's lengths is within `LENGTH_TOLERANCE_KM`, a millimetre, of its whole length, so long as that length in kilometres times the number of cells is at most 100 million. That allows 100,000 cells on a path of 1,000 km. Far beyond that, use a compensated sum.
- One map is in memory at a time, along with all the results, so **memory grows with links times maps.** A day of 288 maps of 900 by 900 cells, with 4,000 links, took the example caller 10 seconds and 600 MB. The outages of such a day took about as long, and 100 MB. Three weeks of such maps took `analyze_storm` 13 GB, so split a long period into several calls.

## Changing a folder that's in use
One bad map fails the whole storm, even one that's only half written. So to add a map, write it under a name that starts with a dot, such as `.1210.rain`, and then rename it. Adding a map under a new name in that way never fails a call, though the call may not include it. Nor does a change to a file that isn't a map.

If maps are renamed, removed, replaced or rewritten during a call, it gives the whole answer from before the change or from after it, or else it fails. Unless a map or the folder couldn't be read, the failure says that the folder or its maps changed. To notice that, a call lists the folder until it has held still, notes each map's identity, size and modification time, and at the end reads every map a second time to compare checksums. That adds a few percent for maps of 900 by 900 cells, or more if they have to come from a slow disk twice.

Some changes can't be noticed:
- **One that was already under way when the call first looked.** A folder that's being filled looks like one that's having maps added. If a writer stays paused with half of the maps replaced, or one half written, that's what the folder holds.
- **One that's undone in step with the call,** such as a `latest` link that flips to and fro so that each map is the same every time it's looked at.
- **A map that all the listings miss.** A listing can miss a map that's renamed meanwhile. A folder that never holds still is listed 30 times, so a map is lost only if it's renamed during every one, and missed each time. A folder counts as still if two listings agree and its modification time stays the same. So on a disk with coarse or cached times, such as FAT or a network share, two misses can be enough.
- **A map that's rewritten before its first read, with the same size and modification time.** The call has the new contents, which is an answer from after the change, but it may lack a copy of the old ones that was saved under a new name.

## What's proved, and what's tested
Stet's compiler proves these for every input, of any call that returns:
- **Paths.** A link's cells are the ones that it runs through, in order and once each, and each gets the stretch that's inside it. Their lengths are never negative, and add up to the link's. All that is within the bounds under Limits.
- **Fades.** An attenuation is the sum described above, from the rates in that map's own file, and the top cells are its largest terms. A link is flagged exactly when it leaves the grid, crosses a missing cell or overflows. No rate above 3,000 mm/h is ever used.
- **Storms.** Every map that the call finds in the folder is reported once, in time order, and so is every time that maps share. A call with valid arguments fails exactly when it notices a cancel or a change, can't read the folder or a map, or finds a map malformed.
- **Outages.** The gaps, spells, totals and peaks follow the rules above, and account for every moment of the period.
- **Files.** The library changes no file, and only opens maps, by a permission to read just your folder. No file makes its parser crash or hang.

That permission is enforced as the call runs, even against symbolic links. Indexes and integer sums that aren't proved safe are checked as they run too, and a bad one would abort the call. Nothing rules out running out of memory.

These are only tested:
- A call notices a cancel or a change, so that its answer is from a single moment, and adding a map doesn't fail it.
- Every well-formed map is accepted, its header is read and its missing cells are counted rightly, and one that's cut off is refused.
- Rounding stays small in `R^alpha` and in each cell's share of a path, and never takes a path off a corner, a grid line or the border that it's exactly on.
- Top cells that tie, and maps with the same time, come in the right order.
- Bad arguments are rejected, and each error says the right thing.
- The Rust caller reads the links file and prints the reports as shown here.

To check all of this, run `stet prove --thorough` and then `stet test --thorough --scripts`.
