// Banded pulses in deep water.

import swell { Grid, Pulse, Sea, Settings, Spot }

const lossless = Settings { halving_distance: 1e12, packets_per_hour: 2000 }

// A map 10 km square, with a spot at its middle.
fn ocean(pulse: Pulse, settings: Settings = lossless) -> Sea {
  grid = Grid { columns: 2, rows: 2, cell_size: 5000.0, depths: [4000.0; 4] }
  var sea = Sea.new(grid, [Spot { x: 5000.0, y: 5000.0, radius: 4000.0 }], settings)
  sea.add_pulse(pulse)
  sea
}

// Its front is four times as wide by the time that it reaches the spot.
const distant = Pulse {
  storm: 1,
  x: -595_000.0,
  y: 5000.0,
  width: 400_000.0,
  direction: 270.0,
  spread: 45.0,
  height: 4.0,
  period: 16.0,
  start_hour: 0,
  hours: 3,
}

// The hours that swell takes to go a distance.
fn hours_for(distance: F64, period: F64) -> F64 { distance / (2809.3983 * period) }

test "a band brings the same swell in all as one period does, between its fastest and slowest" (
  below: u8,
  above: u8,
) {
  pulse = Pulse { ..distant, period_below: F64(below) / 32.0, period_above: F64(above) / 8.0 }
  var sea = ocean(pulse, Settings { ..lossless, packets_per_hour: 300 })
  first = hours_for(596_000.0, pulse.period + pulse.period_above)
  last = 3.0 + hours_for(604_100.0, pulse.period - pulse.period_below)
  var total = 0.0
  for hour in 0..32 {
    found = sea.advance(0.0)[0]
    if F64(hour + 1) < first or F64(hour) > last { expect found.storms.is_empty() }
    total += found.height * found.height
  }

  expect total.is_near(3.0 * 16.0 / 4.0, 0.03)
  expect sea.census().launched == 900 and sea.census().off_map == 900
}

test "a band's periods draw apart, and the longest come first" {
  var sea = ocean(Pulse { ..distant, period_below: 6.0, period_above: 6.0 })
  for _ in 0..10 { _ = sea.advance(0.0) }
  var longest = 22.0
  for _ in 10..24 {
    found = sea.advance(0.0)[0]
    expect found.height < 1.6 and found.storms.size == 1 and found.storms[0].period < longest
    longest = found.storms[0].period
  }

  expect longest < 10.5
}

test "a band fades by its whole height, however far its periods have drawn apart" {
  (fade_height, faded) = each((1.95, 0), (2.05, 6000))
  pulse = Pulse { ..distant, period_below: 6.0, period_above: 6.0 }
  var sea = ocean(pulse, Settings { ..lossless, fade_height })
  for _ in 0..26 { _ = sea.advance(0.0) }
  expect sea.census().faded == faded
}
