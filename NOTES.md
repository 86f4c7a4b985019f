# Notes

## Open questions about the spec
- **What are "grid coordinates"?** They're taken to be kilometres on the plane that a map's origin and cell size are given in, and not column and row numbers. So a link stays where it is when the grid changes between maps.
- **What is the frequency for?** The link brings its own coefficients, so the frequency doesn't enter the sum. It's checked, and returned with the link.
- **Does one missing cell spoil the whole map?** It's taken not to. The map is flagged with its count of missing cells, and only the links that cross one lose their number.

## Rules that must always hold
1. A link's cells are listed in order along its path. Each appears once, and shares an edge or a corner with the one before it.
2. No length is negative, and a link's lengths add up to its own length, to within a millimetre.
3. A cell is only credited with path that lies inside it. So a path through a corner steps diagonally, and the two cells that it only touches get nothing.
4. A link whose endpoints coincide crosses one cell, with zero length and zero attenuation.
5. A link that leaves the grid, or crosses a missing cell, is flagged and never given a number.
6. Every map in the folder is reported once, in time order, or else the call fails.
7. No file is read outside the folder that the caller granted.
