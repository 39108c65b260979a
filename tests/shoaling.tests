// Swells that shoal, turn and break together on a reef, against the textbook's formulas. The spot
// is in the lagoon, where its own limit is too high to hide a fault.

import swell { Pulse, Report, Settings, Spot }
import ./helpers { Chart, aimed_at, sea_over, settled }
import ./textbook { Swell }

const offshore = 300.0

fn total(swells: [Swell]) -> F64 { swells.sum(one => one.height * one.height).sqrt() }

// The floor rises for 1,200 m to a flat reef, and then falls to a lagoon that's three times as
// deep.
fn depth_at(ahead: F64, reef: F64) -> F64 {
  if ahead < 1200.0 { return reef * (offshore / reef).pow(1.0 - ahead / 1200.0) }
  reef * (1.0 + (ahead - 1400.0) / 100.0).clamp(1.0, 3.0)
}

// The depths include the tide. The swell comes from the west, and is turned with the map.
fn forecast(swells: [Swell], reef: F64, tide: F64, fraction: F64, chart: Chart) -> (Report, Int) {
  spot = Spot { x: 2050.0, y: 1200.0, radius: 250.0 }
  settings = Settings { breaking_fraction: fraction, packets_per_hour: 90 }
  var sea = sea_over(chart, settings, [spot], (x, _) => depth_at(x, reef) - tide)

  // Each front only meets the map's seaward edge. Swell that came in by a side wouldn't be turned,
  // and would cross the rest.
  pulses = swells.map(one => chart.pulse(Pulse {
    ..aimed_at(600.0, 1200.0, one.direction(), 2000.0),
    storm: one.storm,
    width: 1500.0,
    height: one.height,
    period: one.period,
    hours: 3,
  }))

  // Swell only fills part of hour 0, so it's cut less then, and some of that is left in hour 1.
  found = settled(edit sea, pulses, tide, hour: 2)[0]
  (found, sea.census().broken)
}

data Drawn { storm: u8, height: u8, period: u8, angle: i8 }
type Others = List<Drawn> where it.size <= 4

test "behind a sloping reef, each storm has shoaled and turned, and has lost the same share" (
  first: Drawn,
  others: Others,
  depth: u8,
  level: i8,
  steepness: u8,
  quarters: u8,
) {
  set_time_limit(120s)
  swells = ([first] + others).map(one => Swell {
    storm: one.storm % 3,
    height: 0.8 + F64(one.height) / 100.0,
    period: 7.0 + F64(one.period) / 25.0,
    angle: (F64(one.angle) / 5.0).to_radians(),
  })

  reef = 2.0 + F64(depth) / 64.0
  fraction = 0.5 + F64(steepness) / 512.0
  chart = Chart { columns: 48, rows: 48, cell_size: 50.0, quarters: quarters % 4 }
  (found, broken) = forecast(swells, reef, F64(level) / 32.0, fraction, chart)

  room = fraction * reef / total(swells.map(one => one.at(reef, offshore)))
  if room > 1.03 { expect broken == 0 }
  if room < 0.97 { expect found.is_breaking }

  behind = swells.map(one => one.at(3.0 * reef, offshore))
  expect (found.height / total(behind) / min(room, 1.0)).is_near(1.0, 0.015)
  expect found.storms.map(part => part.storm).sorted()
    == Set.of(swells.map(one => one.storm)).keys().sorted()
  for part in found.storms {
    own = behind.filter(one => one.storm == part.storm)
    expect (part.height / total(own) / min(room, 1.0)).is_near(1.0, 0.015)

    // The directions that are mixed are close, so their mean is nearly that of their headings.
    angle = own.sum(one => one.angle * one.height * one.height) / total(own).powi(2)
    from = chart.direction(270.0 - angle.to_degrees())
    expect (part.direction - from + 180.0).floor_mod(360.0).is_near(180.0, 0.5)
  }
}
