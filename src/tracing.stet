// Traces every link on every map of a folder.

import ./map_folder { TracedMap, is_map_of }
import ./problem { Problem }
import ./rain_map { RainMap }

// Calls `trace_link` for each link on each of the folder's maps, and returns the maps in time
// order.
pub fn trace_folder<L, T: Owned>(
  path: Str,
  links: [L],
  trace_link: fn(L, RainMap) -> T,
) -> List<TracedMap<List<T>>> fails Problem {
  claim if succeeds {
    every each in result { each.results.size == links.size }
  }

  claim if succeeds {
    every each in result {
      any map: RainMap {
        is_map_of(each.summary, map) and is_traced_on(each.results, map, links, trace_link)
      }
    }
  }

  map_folder.read_maps(path, map => links.map(link => trace_link(link, map)))
}

spec fn is_traced_on<L, T: Owned>(
  results: [T],
  map: RainMap,
  links: [L],
  trace_link: fn(L, RainMap) -> T,
) -> Bool {
  results.size == links.size
    and every i, link in links { identical(results[i], trace_link(link, map)) }
}
