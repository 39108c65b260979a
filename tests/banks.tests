// Shallows that have deep water all round them. Their rims turn swell back, and can hold it.

import swell { Census, Pulse, Sea, Settings, Spot }
import ./helpers { Chart, aimed_at, degrees_of, sea_over }

// A square map of 100 m cells, with a spot that takes in all of it. The depth is given from the
// map's middle.
fn watched_sea(cells: Int, depth: fn(F64, F64) -> F64) -> Sea {
  half = F64(cells) * 50.0
  sea_over(
    Chart { columns: cells, rows: cells, cell_size: 100.0 },
    Settings { packets_per_hour: 100, halving_distance: 1e12 },
    [Spot { x: 50.0, y: 50.0, radius: 3.0 * half }],
    (x, y) => depth(x - half, y - half),
  )
}

// An hour of swell, whose front is this far before the middle of that map.
fn storm(cells: Int, direction: F64, distance: F64) -> Pulse {
  half = F64(cells) * 50.0
  Pulse {
    ..aimed_at(half, half, direction, distance),
    width: 2400.0,
    height: 1.0,
    period: 15.0,
    hours: 1,
  }
}

// It has two heads, which may be in one place, and each is round or oval.
data Bank { top: u8, radius: u8, apart: u8, stretch: u8, has_island: Bool }

fn Bank.depth(self, x: F64, y: F64) -> F64 {
  from_head = (x.abs() - 2.0 * F64(@apart)).hypot(y * (1.0 + F64(@stretch) / 256.0))
  if @has_island and from_head < 150.0 { return -3.0 }
  min(200.0, 3.0 + F64(@top) / 16.0 + max(0.0, from_head - 300.0 - F64(@radius)) / 5.0)
}

// Swell crosses such a bank in ten minutes. The spot would see any whitewater that stayed, which
// isn't counted as traveling.
test "two hours after a storm, the sea is flat over any bank" (
  bank: Bank,
  margin: u8,
  bearing: u8,
  distance: u8,
  height: u8,
  tides: [i8; 4],
  is_banded: Bool,
) {
  set_time_limit(120s)
  cells = 30 + Int(margin % 32)
  var sea = watched_sea(cells, (x, y) => bank.depth(x, y))
  var pulse = storm(cells, degrees_of(bearing), F64(distance) * 10.0)
  pulse.height = 0.5 + F64(height) / 64.0
  if is_banded {
    (pulse.period_below, pulse.period_above, pulse.scatter) = (4.0, 3.0, 25.0)
  }

  sea.add_pulse(pulse)

  reports = tides.map(tide => sea.advance(F64(tide) / 128.0)[0])
  expect reports[0].height > 0.0 and reports[3].storms.is_empty()
  Census { traveling, broken, faded, off_map, .. } = sea.census()
  expect traveling == 0 and broken + faded + off_map == 100
}

// Each of these turns swell a long way, or often, but lets it go on.
fn passable(shape: Int, x: F64, y: F64) -> F64 {
  island = (x.hypot(y) - 400.0) / 20.0
  headland = (min(x, 0.0).hypot(y) - 200.0) / 20.0
  winding_ridge = 10.0 + max(0.0, (y - 150.0 * (x / 500.0).sin()).abs() - 200.0) / 20.0
  [island, headland, winding_ridge][shape]
}

test "swell that bends round an island or a headland, or follows a ridge, doesn't fade" (
  bearing: u8,
) {
  set_time_limit(120s)
  shape = each(0..3)
  var sea = watched_sea(40, (x, y) => passable(shape, x, y))
  sea.add_pulse(storm(40, degrees_of(bearing), 3000.0))
  for _ in 0..3 { _ = sea.advance(0.0) }
  expect sea.census().traveling == 0 and sea.census().faded == 0
}
