// Swell over an uneven floor. Each bump parts neighboring rays a little more, until their strips
// are vast and low. But the strips then overlap, and the sea is as high as it was.

import random
import swell { Grid, Pulse, Sea, Settings, Spot }
import ./helpers { Chart, sea_over, settled, westerly }

// The shelf is 80 cells of 50 m across and 12 m deep, and each cell is off that by up to `bumps`.
data Shelf { seed: u64, bumps: F64 }

// The depths of the columns beyond the shelf are given, and a spot fills the last ten of those.
fn Shelf.sea(self, beyond: [F64], settings: Settings) -> Sea {
  chart = Chart { columns: 80 + beyond.size, rows: 60, cell_size: 50.0 }
  spot = Spot { x: F64(chart.columns - 5) * 50.0, y: 1500.0, radius: 250.0 }
  var rng = random.new(@seed)
  sea_over(chart, settings, [spot], (x, _) => {
    beyond.get((x / 50.0).to_int_clamped() - 80) else (12.0 + @bumps * (2.0 * rng.float() - 1.0))
  })
}

fn toward_shelf(height: F64) -> Pulse { Pulse { ..westerly, x: -100.0, y: 1500.0, height } }

test "swell gets across a bumpy shelf" {
  settings = Settings { fade_height: 0.1, packets_per_hour: 300 }
  var sea = Shelf { seed: 1, bumps: 2.0 }.sea([12.0; 10], settings)
  expect settled(edit sea, [toward_shelf(0.5)])[0].height > 0.35
  expect sea.census().faded == 0
}

test "no floor makes swell fade" (seed: u64, bumps: u8, period: u8, angle: i8) {
  settings = Settings { fade_height: 0.45, packets_per_hour: 10 }
  var sea = Shelf { seed, bumps: F64(bumps) / 50.0 }.sea([], settings)
  direction = 270.0 + F64(angle) / 2.0
  _ = settled(edit sea, [
    Pulse { ..toward_shelf(0.5), period: 6.0 + F64(period) / 16.0, direction },
  ])
  expect sea.census().faded == 0
}

// A reef that's 3 m deep, and a lagoon. Swell that's at the reef's limit of 2.34 m is 1.72 m high
// in the lagoon.
const reef = [9.0, 6.0, 4.0, 3.0, 3.0, 3.0, 4.0, 6.0, 9.0] + List.filled(10, 12.0)

test "swell that has crossed a bumpy shelf breaks on the reef behind it" {
  var sea = Shelf { seed: 1, bumps: 1.0 }.sea(reef, Settings { packets_per_hour: 600 })
  expect settled(edit sea, [toward_shelf(4.0)])[0].height.is_near(1.72, 0.17)
}

// The swell is far over the limit, so even the thin places that the bumps leave in it are cut. It
// has ten packets across each cell, which is what the README asks for over an uneven floor.
test "whatever floor it has crossed, the swell behind a reef is what the reef allows" (
  seed: u64,
  bumps: u8,
  is_divided: Bool,
) {
  set_time_limit(120s)
  var sea = Shelf { seed, bumps: F64(bumps) / 200.0 }.sea(reef, Settings { packets_per_hour: 600 })
  pulses = if is_divided {
    [toward_shelf(3.0), toward_shelf(4.0)]
  } else {
    List.filled(1, toward_shelf(5.0))
  }

  expect 1.4 < settled(edit sea, pulses)[0].height < 2.0
}

// A northerly of 3 m runs down a straight channel that's one cell wide, between shallower banks.
// Rays part there faster than on any bumpy shelf, but the middle one never leaves the channel. The
// tide rises, so that each hour's packet gains on the one before. Returns the height at the far
// end.
fn down_channel(rows: Int, cell_size: F64, banks: F64, channel: F64) -> F64 {
  depths = List.filled_by(3 * rows, index => if index % 3 == 1 { channel } else { banks })
  spot = Spot { x: 1.5 * cell_size, y: 5.0 * cell_size, radius: cell_size }
  grid = Grid { columns: 3, rows, cell_size, depths }
  var sea = Sea.new(grid, [spot], Settings { packets_per_hour: 1 })
  y = F64(rows) * cell_size
  sea.add_pulse(Pulse {
    ..westerly,
    x: spot.x,
    y,
    width: cell_size,
    direction: 0.0,
    height: 3.0,
    hours: 9,
  })

  for hour in 0..4 { _ = sea.advance(F64(hour) / 4.0) }
  sea.advance(1.0)[0].height
}

test "swell gets to the end of a long channel" { expect down_channel(3000, 8.0, 2.0, 12.0) > 2.0 }
