# rainfade

Works out how much point-to-point microwave links faded during a storm, from a folder of radar rain maps. It's a library written in Stet, for a Rust program to call.
