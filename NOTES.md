# Notes

## Rules that must always hold
1. A link's cells are listed in order along its path. Each appears once, and shares an edge or a corner with the one before it.
2. No length is negative, and a link's lengths add up to its own length, to within a millimetre. That's their true sum, before any rounding by whoever adds them.
3. A cell is only credited with path that lies inside it, or by a corner within 2 micrometres of it. A path through a corner steps diagonally, and the two cells that it only touches get nothing.
4. A link whose endpoints coincide crosses one cell, with zero length and zero attenuation, whatever its wet loss.
5. A link that leaves the grid, or crosses a missing cell, is flagged and never given a number.
6. No attenuation is ever worked out from a rate above 3,000 mm/h. A map that has one is malformed, whether or not a link crosses that cell.
7. A wet loss never lowers an attenuation, and never raises it by more than twice that loss, apart from rounding. With a wet loss of 0, every answer is what the cells alone give.
8. No file is read outside the folder that the caller granted.
9. Every map that's in the folder all through a call is reported once, in time order, or else the call fails. If the folder is replaced, or maps are renamed, removed, replaced or rewritten, an answer is wholly from before or wholly from after, and a canceled call never returns part of a storm. A failure that a change causes says that something changed, unless a map or the folder couldn't be read.
10. Adding a map under a new name, or changing a file that isn't a map, never fails a call.
11. A map is named among the repeated times exactly when another map of the storm has its time, and then only once.
12. The outage analysis reads a folder by the same rules as the storm analysis, and returns the same map summaries and repeated times.
13. A link's spells cover the period exactly, with no hole or overlap. None is empty, neighbors differ in state, and the three totals add up to the period.
14. A link is only up while a map that stands for that moment measures it within its margin, and only down while such a map's known rain, with the antennas that it wets, takes it above.

## Other rules
These are the rules that neither SPEC.md nor README.md gives.

### Paths
- The grid's border counts as on the grid. A link that's partly off it is flagged as off the grid, even if it also crosses a missing cell or has no length.
- A grid's lines aren't rounded. A size is taken as it's written, so three cells of 0.333333 km end a millimetre short of 1 km.
- A path that runs along a grid line belongs to the cells on the side of higher x or y, or on the far border to the last column or row. So does a link with no length that sits on a line.
- The 2 micrometres from a corner are measured along the grid line that the path crosses. A path that runs almost along a line is that near to several corners. It steps at the one that's nearest to where it crosses, or at none if that's midway between two.
- A cell that only touches an end of the path isn't listed.

### Attenuation and outages
- The frequency doesn't enter the sum, since the link brings its own coefficients.
- A missing cell doesn't flag a link that has no length in it, such as one whose ends coincide.
- The top cells leave out those that added nothing.
- However short an antenna's stretch of path is, rain on it wets that antenna. Two antennas in one cell each add the wet loss.
- An attenuation is compared with its margin before any rounding, so the report can show a peak that looks equal to the margin.
- If a link crosses missing cells and the rest of its loss is too large for a float, it's unknown.

### Maps
- Only names directly in the folder count as maps, and `.rain` may be in either case. A subfolder that's named like a map fails the call.
- Time order comes from the headers. Maps with the same time are in the order of their names, and of several bad maps, the first by name is reported.
- A time's digits below a microsecond are dropped. A leap second counts as the second after it.
- A map may have CR LF line endings, extra spaces or tabs, and blank lines at its end. It may not have a byte order mark or end its lines with bare CRs.
- A map that's only touched, or replaced by an exact copy, may count as changed. A new owner, mode or hard link doesn't. A map that's a symbolic link changes when the file that it leads to does.
- A folder with no maps gives empty series, and both of the caller's reports refuse it.

### The caller
- Of several mistakes, one in the hold is reported first, then one in the links file, and then one in the folder's maps.
- In the links file, words are parted by any spaces or tabs, a comment may be indented, and links may share a name. Only a byte order mark at the very start is ignored.
- A line whose k or alpha is above 3 gets that error even if it also lacks its margin.
- The plain report ignores a link's ninth number, even one that couldn't be a margin.
- A `wet=` word makes a bad line if it has no number or isn't last. Both reports refuse a number that can't be a wet loss.
- In the plain report, a sample ends with what its antennas added if that's more than 0 before rounding, so it can show `wet 0.00`.
