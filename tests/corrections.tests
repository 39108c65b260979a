// Spots that are corrected. To be quick, these send few packets.

import swell { Contribution, Pulse, Report, Sea, Settings, Spot }
import ./helpers { Chart, aimed_at, sea_over, settled }

const middle = Spot { x: 5000.0, y: 5000.0, radius: 2000.0 }

const chart = Chart { columns: 10, rows: 10, cell_size: 1000.0 }
const few = Settings { halving_distance: 1e12, packets_per_hour: 50 }

fn ocean(spots: [Spot]) -> Sea { sea_over(chart, few, spots, (_, _) => 4000.0) }

// Its front is 20 km from the map's middle.
fn swell_from(direction: F64, height: F64, storm: Int = 1) -> Pulse {
  Pulse { ..aimed_at(5000.0, 5000.0, direction, 20_000.0), storm, height, period: 15.0, hours: 9 }
}

test "a correction that's out of range is refused, with its spot's index" {
  correction = each(80.000001, 80.5, 99.0, F64.infinity(), F64.nan()) * each(1.0, -1.0)
  expect ocean([middle, Spot { ..middle, correction }, middle]) fails :bad_correction(1)
}

test "a correction at either end of its range is accepted" {
  expect ocean([middle, Spot { ..middle, correction: each(80.0, -80.0) }]) succeeds
}

test "each spot is corrected by its own percentage" {
  spots = [0.0, 25.0, -20.0].map(correction => Spot { ..middle, correction })
  var sea = ocean(spots), alone = ocean([middle])
  found = settled(edit sea, [swell_from(270.0, 2.0)], hour: 3)
  for index, height in [2.0, 2.5, 1.6] { expect found[index].height.is_near(height, 0.02 * height) }
  expect found[0] == settled(edit alone, [swell_from(270.0, 2.0)], hour: 3)[0]
}

// The spot is in 3 m of water, with a limit of 2.34 m. The map gives it 2.00 m, of two storms.
test "a correction stops at the breaking limit, tide included, and the storms share that" {
  (depth, tide) = each((3.0, 0.0), (5.0, -2.0), (1.0, 2.0))
  (correction, height, is_breaking) =
    each((0.0, 2.0, false), (10.0, 2.2, false), (25.0, 2.34, true), (80.0, 2.34, true))

  // Coming from deep water to 3 m makes swell of 15 s higher by this much.
  shoaling = 1.498
  pulses = [swell_from(270.0, 1.6 / shoaling), swell_from(270.0, 1.2 / shoaling, 2)]
  var sea = sea_over(chart, few, [Spot { ..middle, correction }], (_, _) => depth)
  found = settled(edit sea, pulses, tide, hour: 3)[0]
  expect found.height.is_near(height, 0.02 * height) and found.height <= 0.78 * 3.0
  expect found.is_breaking == is_breaking
  expect found.storms[0].height.is_near(0.8 * found.height, 1e-9)
  expect found.storms[1].height.is_near(0.6 * found.height, 1e-9)
}

// The circle takes in deeper cells, whose swell is far over the limit of the spot's own.
test "a spot that's held to its limit is lowered from there, and is still breaking" {
  spots = [0.0, -20.0].map(correction => Spot { ..middle, correction })
  var sea =
    sea_over(chart, few, spots, (x, y) => if x == 5500.0 and y == 5500.0 { 1.0 } else { 4000.0 })
  found = settled(edit sea, [swell_from(270.0, 4.0)], hour: 3)
  expect found[0].height == 0.78 and found[1].height.is_near(0.8 * 0.78, 1e-12)
  expect found[0].is_breaking and found[1].is_breaking
}

// What the rules make of a report that has no correction.
fn expect_corrected(found: Report, plain: Report, correction: F64) {
  if correction == 0.0 or plain.storms.is_empty() {
    expect found == plain
    return
  }

  wanted = plain.height + plain.height * correction / 100.0
  limit = 0.78 * plain.depth
  expect found.height.is_near(min(wanted, limit), 1e-12) and found.height <= limit
  expect found.is_breaking == (plain.is_breaking or wanted > limit)
  expect found.direction == plain.direction and found.period == plain.period
  expect found.depth == plain.depth and found.storms.size == plain.storms.size
  for index, part in found.storms {
    before = plain.storms[index]
    expect part.height.is_near(before.height * found.height / plain.height, 1e-12)
    expect part.height <= found.height and part == Contribution { ..before, height: part.height }
  }
}

data Place { x: u8, y: u8, correction: i8 }
data Storm { bearing: u8, height: u8, is_banded: Bool }

test "over any floor, a correction changes its own spot's heights and nothing else" (
  floor: [u8; 100],
  places: [Place; 4],
  storms: [Storm; 3],
  tides: [i8; 3],
) {
  depths = floor.map(kind => [12.0, 3.0, 300.0, 1.5, 5.0, 30.0, -0.5][kind % 7])
  spots = places.map(place => Spot {
    x: F64(place.x) * 10_000.0 / 255.0,
    y: F64(place.y) * 10_000.0 / 255.0,
    radius: 2000.0,
    correction: F64(place.correction % 81),
  })

  var corrected = sea_over(chart, few, spots, (x, y) => depths[chart.index_at(x, y)])
  uncorrected = spots.map(spot => Spot { ..spot, correction: 0.0 })
  var plain = sea_over(chart, few, uncorrected, (x, y) => depths[chart.index_at(x, y)])
  for index, storm in storms {
    var pulse =
      swell_from(F64(storm.bearing) * 360.0 / 255.0, 0.5 + F64(storm.height) / 64.0, index)
    if storm.is_banded { pulse = Pulse { ..pulse, period_below: 5.0, scatter: 30.0 } }
    corrected.add_pulse(pulse)
    plain.add_pulse(pulse)
  }

  for level in tides {
    tide = F64(level) / 64.0
    (found, before) = (corrected.advance(tide), plain.advance(tide))
    for index, spot in spots {
      expect_corrected(found[index], before[index], spot.correction)
    }

    expect corrected.census() == plain.census()
  }
}
