// Carries packets of swell from distant storms across a depth map, bending them around headlands,
// and reports what arrives at each surf spot. Lengths are in meters.

pub module

import ./src/conditions { Conditions }
import ./src/depth_map { DepthMap }
import ./src/edges
import ./src/fleet { Fleet }
import ./src/problem { check }
import ./src/pulse { Source }
import ./src/report
import ./src/spots { Spots }
import ./src/survey

pub type Census = fleet.Census
pub type Contribution = report.Contribution
pub type Edges = edges.Edges
pub type Grid = depth_map.Grid
pub type Problem = problem.Problem
pub type Pulse = pulse.Pulse
pub type Quantity = problem.Quantity
pub type Report = report.Report
pub type Spot = spots.Spot

pub data Settings {
  // Waves break when their height passes this fraction of the depth, tide included.
  breaking_fraction: F64 = 0.78,
  // A packet whose waves fall below this height has faded, unless that's only because the bottom
  // has spread them out.
  fade_height: F64 = 0.01,
  // The distance in which swell loses half of its height, quite apart from spreading out.
  halving_distance: F64 = 10_000_000.0,
  // The packets that each pulse sends in each of its hours. More of them take longer, and give
  // steadier heights.
  packets_per_hour: Int = 2000,
  // The edges of the map that face the open sea.
  open_edges: Edges = Edges {},
}

spec fn Settings.is_sound(self) -> Bool {
  0.01 <= @breaking_fraction <= 10.0
    and 1e-6 <= @fade_height <= 100.0
    and 1.0 <= @halving_distance <= 1e12
    and 1 <= @packets_per_hour <= 10_000_000
}

export fn default_settings() -> Settings { Settings {} }

// A stretch of sea, and the swell that's on its way across it.
pub type Sea {
  map: DepthMap,
  spots: Spots,
  settings: Settings,
  hour: Int = 0,
  pulses_added: Int = 0,
  sources: List<Source> = [],
  fleet: Fleet = Fleet.new(),
}
  claim @settings.is_sound()

// Makes a calm sea, at the start of hour 0. It keeps its own copy of the depths and the spots.
export fn Sea.new(grid: Grid, surf_spots: [Spot], settings: Settings) -> Sea fails Problem {
  // **Bad numbers.** The ranges are written out, so that a slip in their table can't go unnoticed.
  claim succeeds
    == (settings.is_sound()
      and grid.is_sound()
      and every spot in surf_spots { spot.is_sound(grid.columns, grid.rows, grid.cell_size) })

  claim if succeeds { identical(result.spots.all, surf_spots) }

  check(:breaking_fraction, settings.breaking_fraction)
  check(:fade_height, settings.fade_height)
  check(:halving_distance, settings.halving_distance)
  check(:packets_per_hour, F64(settings.packets_per_hour))
  map = DepthMap.new(grid)
  Sea { spots: Spots.new(surf_spots, map), map, settings }
}

// The hour that `advance` will run next.
export fn Sea.hour(self) -> Int { @hour }

// Adds a pulse, which may start in the next hour to be run or in any later one.
export fn Sea.add_pulse(edit self, new_pulse: Pulse) fails Problem {
  claim if fails { identical(self, old self) }
  claim identical(@fleet, old @fleet)
  claim succeeds == (new_pulse.is_sound() and new_pulse.start_hour >= @hour)

  source = Source.new(new_pulse, @map, @pulses_added)
  if new_pulse.start_hour < @hour { fail :hour_is_past }
  @sources.push(source)
  @pulses_added += 1
}

// Runs one hour, and returns a report for each spot, in the order that they were given. The tide is
// that hour's mean level, which is added to every depth.
export fn Sea.advance(edit self, tide: F64) -> List<Report> fails Problem {
  claim if fails { identical(self, old self) }
  claim succeeds == (-50.0 <= tide <= 50.0)
  claim if succeeds { @hour == old @hour + 1 and result.size == @spots.all.size }

  // **Counting.** Each pulse launches its packets in its own hours, and no packet is taken back.
  claim if succeeds {
    @fleet.launched
      == old @fleet.launched
        + @settings.packets_per_hour * (old @sources).count(source => source.is_active(old @hour))
  }

  claim @census().follows((old self).census())

  // **Breaking.** No spot is forecast a wave that's too high for its depth.
  claim if succeeds {
    every index, found in result {
      spots.is_limited(@spots.all[index], found, @map, tide, @settings.breaking_fraction)
    }
  }

  claim if succeeds {
    last Spots.reports returned found and identical(result, found)
  }

  check(:tide, tide)
  Settings { breaking_fraction, fade_height, halving_distance, packets_per_hour, open_edges } =
    @settings
  var conditions = Conditions { tide, breaking_fraction, fade_height, halving_distance, open_edges }
  active = @sources.filter(source => source.is_active(@hour))
  moving = survey.Swell { packets: @fleet.packets, sources: active, count: packets_per_hour }
  conditions.surf = survey.find_surf(moving, @map, conditions)

  var gauges = @spots.new_gauges(@map, tide)
  @fleet.travel(@map, conditions, (moved, leg) => @spots.record(edit gauges, @map, moved, leg))
  for done, source in active {
    invariant @fleet.launched == old @fleet.launched + packets_per_hour * done
    invariant @fleet.broken() >= (old @fleet).broken()
    invariant @fleet.faded() >= (old @fleet).faded() and @fleet.off_map() >= (old @fleet).off_map()

    @fleet.launch(
      source,
      packets_per_hour,
      @map,
      conditions,
      (moved, leg) => @spots.record(edit gauges, @map, moved, leg),
    )
  }

  @hour += 1
  @sources.retain(source => source.end_hour > @hour)
  @spots.reports(gauges, @map, conditions)
}

// Counts every packet that has been launched.
export fn Sea.census(self) -> Census {
  claim result.launched == result.traveling + result.broken + result.faded + result.off_map
  claim result.launched == @fleet.launched
  claim result.traveling == @fleet.packets.count(moving => not moving.has_broken)
  claim result.broken == @fleet.broken()
  claim result.faded == @fleet.faded() and result.off_map == @fleet.off_map()

  @fleet.census()
}

// Says what's wrong, in a sentence for a log.
export fn describe(refusal: Problem) -> Text { "{refusal}" }
