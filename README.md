# rainfade

Works out how much point-to-point microwave links faded during a storm, from a folder of radar rain maps. It's a library written in Stet, for a Rust program to call.

## The map format
A map is a text file whose name ends in `.rain`.

    rain-map 1
    origin_km 0 0
    cell_km 1
    dimensions 4 3
    time 2027-01-07T12:00:00Z
    0 2.5 10 0
    0 12 40 NA
    0 0 5 1

- The five header lines come in that order. The origin is the grid's corner with the lowest x and y, cells are square, the dimensions are columns and then rows, and the time is in RFC 3339.
- Each line after them is a row, starting with row 0, which has the lowest y. It has a rain rate in mm/h for each column, or `NA` for a missing cell. A negative rate is refused.
- The file ends with a line break, which shows that its last number wasn't cut off.
