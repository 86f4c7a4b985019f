# Notes

## Open questions about the spec
- **What are "grid coordinates"?** They're taken to be kilometres on the plane that a map's origin and cell size are given in, and not column and row numbers. So a link stays where it is when the grid changes between maps.
- **What is the frequency for?** The link brings its own coefficients, so the frequency doesn't enter the sum. It's checked, and returned with the link.
- **Does one missing cell spoil the whole map?** It's taken not to. The map is flagged with its count of missing cells, and only the links that cross one lose their number.
- **How near is "exactly" through a corner?** Floats can seldom put a path exactly on one, so it's taken to be within 2 micrometres, measured along a grid line. With no allowance, rounding would send such links through a cell that they only touch, and flag them if it's missing.
- **Should one bad map fail the whole storm?** It's taken to, even if it's only still being written, or is a subfolder named like a map. The other way is to flag it and report the rest.
- **Are two maps with the same time a mistake?** They're taken not to be. So a copy, or a `latest.rain` that links to another map, gives each link that sample twice, with no flag.

## Rules that must always hold
1. A link's cells are listed in order along its path. Each appears once, and shares an edge or a corner with the one before it.
2. No length is negative, and a link's lengths add up to its own length, to within a millimetre. That's their true sum, before any rounding by whoever adds them.
3. A cell is only credited with path that lies inside it, or by a corner within 2 micrometres of it. A path through a corner steps diagonally, and the two cells that it only touches get nothing.
4. A link whose endpoints coincide crosses one cell, with zero length and zero attenuation.
5. A link that leaves the grid, or crosses a missing cell, is flagged and never given a number.
6. Every map in the folder is reported once, in time order, or else the call fails. A canceled call never returns part of a storm.
7. No file is read outside the folder that the caller granted. A series never mixes the maps of two folders.
8. No attenuation is ever worked out from a rate above 3,000 mm/h. A map that has one is malformed, whether or not a link crosses that cell.

## Other rules
- The grid's border counts as on the grid. A link that's partly off it gets no partial figure, and is flagged as off the grid even if it also crosses a missing cell or has no length.
- A path that runs along a grid line belongs to the cells on the side of higher x or y, or on the far border to the last column or row. So does a link with no length that sits on a line.
- A path that runs almost along a grid line is within 2 micrometres of several corners. It steps at the one that's nearest to where it crosses the line, or at none if that's midway between two.
- A cell that only touches an end of the path isn't listed.
- A missing cell doesn't flag a link that has no length in it, such as one whose ends coincide.
- A grid's lines aren't rounded, whatever its origin and cell size. A size is taken as it's written, so three cells of 0.333333 km end a millimetre short of 1 km.
- The top cells are listed for each sample, largest first. Ties are in the order of the path, and cells that added nothing are left out.
- The maps are the files directly in the folder whose names end in `.rain`, in either case, and don't start with a dot. A folder with none gives empty series.
- Time order comes from the headers, and not from the names. Maps with the same time are all kept, in the order of their names. Files are opened in the order of their names, so of several bad maps, the first by name is the one reported.
- A map may have CR LF line endings, extra spaces or tabs, and blank lines at its end.
