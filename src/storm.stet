// Gathers each map's readings into a series for each link.

import ./fade { Link, Reading }
import ./map_folder { TracedMap, is_map_of }
import ./map_summary { MapSummary, RepeatedTime, are_in_time_order, lists_repeats }
import ./rain_map { RainMap }

pub data Sample { time: Moment, reading: Reading }

// One link's attenuation over time. It has a sample for each of the storm's maps, in their order.
pub data Series { link: Link, samples: List<Sample> }

// The maps and the repeated times are in time order, and the series are in the order that the links
// were given.
pub data Storm { maps: List<MapSummary>, series: List<Series>, repeated_times: List<RepeatedTime> }

// `traced` is in time order, and each of its maps has a reading for each link.
pub fn storm_of(traced: [TracedMap<List<Reading>>], links: [Link]) -> Storm {
  proved require are_in_time_order(traced.map(map => map.summary))
  proved require every map in traced { map.results.size == links.size }
  claim identical(result.maps, traced.map(map => map.summary))
  claim lists_repeats(result.repeated_times, result.maps)
  claim result.has_every_sample(links)
  claim every i, series in result.series {
    every j, sample in series.samples { identical(sample.reading, traced[j].results[i]) }
  }

  maps = traced.map(map => map.summary)
  Storm {
    maps,
    series: List.filled_by(links.size, i => Series {
      link: links[i],
      samples: traced.map(map => Sample { time: map.summary.time, reading: map.results[i] }),
    }),
    repeated_times: map_summary.repeated_times(maps),
  }
}

pub spec fn Storm.has_every_sample(self, links: [Link]) -> Bool {
  @series.size == links.size and every i, series in @series {
    identical(series.link, links[i])
      and series.samples.size == @maps.size
      and every j, sample in series.samples { sample.time == @maps[j].time }
  }
}

// Whether each map's summary, and each link's sample for it, come from what its own file held.
pub spec fn Storm.is_true_to_files(self, top_cells: Size) -> Bool {
  every j, summary in @maps {
    any map: RainMap {
      is_map_of(summary, map) and every series in @series {
        j < series.samples.size
          and is_reading_of(series.samples[j].reading, series.link, map, top_cells)
      }
    }
  }
}

spec fn is_reading_of(reading: Reading, link: Link, map: RainMap, top_cells: Size) -> Bool {
  fade.reading(link, map, top_cells) returns _
    and identical(reading, fade.reading(link, map, top_cells))
}
