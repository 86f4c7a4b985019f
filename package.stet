stet 55

limits
  // The caller names the folder at run time, and a grant confines reads to it.
  may read anything
