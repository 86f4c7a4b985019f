# Notes

## Open questions about the spec
- `analyze_storm`'s `top_cells` is a `u64` in Rust, since the crate quotes a `usize` of 2^63 or more as negative when it rejects one. A caller that has a `usize` needs `as u64`. Is that acceptable?

## Rules that must always hold
1. A link's cells are listed in order along its path. Each appears once, and shares an edge or a corner with the one before it.
2. No length is negative, and a link's lengths add up to its own length, to within a millimetre. That's their true sum, before any rounding by whoever adds them.
3. A cell is only credited with path that lies inside it, or by a corner within 2 micrometres of it. A path through a corner steps diagonally, and the two cells that it only touches get nothing.
4. A link whose endpoints coincide crosses one cell, with zero length and zero attenuation, whatever its wet loss.
5. A link that leaves the grid, or crosses a missing cell, is flagged and never given a number.
6. Every map that's in the folder all through a call is reported once, in time order, even if it's renamed, or else the call fails. A canceled call never returns part of a storm.
7. No file is read outside the folder that the caller granted. One answer never mixes the maps of two folders, or maps from before a replacement with maps from after it.
8. No attenuation is ever worked out from a rate above 3,000 mm/h. A map that has one is malformed, whether or not a link crosses that cell.
9. A map is named among the repeated times exactly when another map of the storm has its time, and then only once.
10. Neither the limit on rain nor a repeated time changes the maps or the series of a folder that has no rate above the limit.
11. A link's spells cover the period exactly, with no hole or overlap. None is empty, neighbors differ in state, and the three totals add up to the period.
12. A link is only up while a map that stands for that moment measures it within its margin, and only down while such a map's known rain, with the antennas that it wets, takes it above.
13. The outage analysis reads a folder by the same rules as the storm analysis, and returns the same map summaries and repeated times.
14. With a wet loss of 0, every answer is what the cells alone give.
15. A wet loss never lowers an attenuation, and never raises it by more than twice that loss, apart from rounding.
16. If maps are renamed, removed, replaced or rewritten during a call, it gives the whole answer from before or from after, or else it fails. Unless a map or the folder couldn't be read, the failure says that something changed.
17. Adding a map under a new name, or changing a file that isn't a map, never fails a call.

## Other rules
- Coordinates are kilometres on the plane that a map's origin and cell size are given in, and not column and row numbers. So a link stays where it is when the grid changes between maps.
- The frequency doesn't enter the sum, since the link brings its own coefficients. It's checked, and returned with the link.
- A missing cell flags its map, which has a count of them. Only the links that cross one lose their number.
- A path that crosses a grid line within 2 micrometres of a corner, measured along that line, goes through the corner. A cell is at least a millimetre wide.
- One bad map fails the whole storm, even if it's only still being written, or is a subfolder named like a map.
- A map that's only touched, or replaced by an exact copy, may count as changed. A new owner, mode or hard link doesn't. A map that's a symbolic link changes when the file that it leads to does.
- The grid's border counts as on the grid. A link that's partly off it gets no partial figure, and is flagged as off the grid even if it also crosses a missing cell or has no length.
- A path that runs along a grid line belongs to the cells on the side of higher x or y, or on the far border to the last column or row. So does a link with no length that sits on a line.
- A path that runs almost along a grid line is within 2 micrometres of several corners. It steps at the one that's nearest to where it crosses the line, or at none if that's midway between two.
- A cell that only touches an end of the path isn't listed.
- A missing cell doesn't flag a link that has no length in it, such as one whose ends coincide.
- A grid's lines aren't rounded, whatever its origin and cell size. A size is taken as it's written, so three cells of 0.333333 km end a millimetre short of 1 km.
- The top cells are listed for each sample, largest first. Ties are in the order of the path, and cells that added nothing are left out.
- The maps are the files directly in the folder whose names end in `.rain`, in either case, and don't start with a dot. A folder with none gives empty series.
- Time order comes from the headers, and not from the names. Maps with the same time are all kept, in the order of their names. Files are read in the order of their names, so of several bad maps, the first by name is the one reported.
- A storm lists each time that two or more of its maps have, once, earliest first, with the names of all those maps in the storm's order. Their grids and rates don't matter.
- Times are the same when they're the same instant, however they're written. A time is kept to the microsecond, and finer digits are dropped. A leap second counts as the second after it.
- A map may have CR LF line endings, extra spaces or tabs, and blank lines at its end.
- A wet loss is in dB for each antenna, and is finite and 0 or more. Other values are rejected.
- An antenna is wet if the rate is above 0 in the cell that has the stretch of path next to it, however short that is. A cell that only touches the end doesn't count. A link with no length has no such stretch, so its antennas are never wet.
- Each wet antenna adds the wet loss to the attenuation, even if both are in one cell, and a total that isn't finite is an overflow. A measured reading says how much they added, and none of that is in the top cells' figures.
- A margin is finite and more than 0 dB, and a hold is from 1 to 86,400 whole seconds. Other values are rejected.
- A map stands from its time until the next later map's time, or for the hold if that ends sooner. The period runs from the first map's time to the last one's plus the hold, and any part of it that no map stands for is a gap.
- A link that's measured is down if its attenuation is more than its margin, and otherwise up. The two are compared before any rounding, so the report can show a peak that looks equal to the margin.
- A link that crosses missing cells is down if its other cells, with the antennas that they wet, add up to a finite figure above its margin, and otherwise unknown. An antenna whose own stretch is in a missing cell adds nothing. A link is also unknown off the grid, on an overflow and in a gap.
- Where maps share a time, those on which a link is unknown are passed over. If the rest disagree, or none is left, it's unknown.
- A down spell's peak is the highest attenuation that was measured on its maps, at the earliest time if several tie. It's partial if at least one of its maps had the link down without a number. A map that was passed over doesn't make it partial.
- A line of the caller's links file whose k or alpha is above 3 gets that error even if it also lacks its margin. Only a byte order mark at the very start is ignored.
- The caller's plain report ignores a link's ninth number, even one that couldn't be a margin.
- A line of the caller's links file may end with a word such as `wet=1.5`, after any margin, and otherwise its wet loss is 0. That word is a bad line if it has no number or isn't last. Both reports refuse a number that can't be a wet loss.
- In the plain report, a sample ends with what its antennas added if that's more than 0 before rounding, so it can show `wet 0.00`.
