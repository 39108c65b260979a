// Banded pulses in deep water.

import swell { Grid, Pulse, Sea, Settings, Spot }
import ./helpers { degrees_of, westerly }

const lossless = Settings { halving_distance: 1e12, packets_per_hour: 2000 }

// A map 10 km square, with a spot at its middle.
fn ocean(pulse: Pulse, settings: Settings = lossless) -> Sea {
  grid = Grid { columns: 2, rows: 2, cell_size: 5000.0, depths: [4000.0; 4] }
  var sea = Sea.new(grid, [Spot { x: 5000.0, y: 5000.0, radius: 4000.0 }], settings)
  sea.add_pulse(pulse)
  sea
}

// Its front is four times as wide by the time that it reaches the spot.
const distant = Pulse {
  ..westerly,
  x: -595_000.0,
  y: 5000.0,
  width: 400_000.0,
  spread: 45.0,
  height: 4.0,
  period: 16.0,
  hours: 3,
}

// The hours that swell takes to go a distance.
fn hours_for(distance: F64, period: F64) -> F64 { distance / (2809.3983 * period) }

test "a band brings the same swell in all as one period does, between its fastest and slowest" (
  below: u8,
  above: u8,
) {
  pulse = Pulse { ..distant, period_below: F64(below) / 32.0, period_above: F64(above) / 8.0 }
  var sea = ocean(pulse, Settings { ..lossless, packets_per_hour: 300 })
  first = hours_for(596_000.0, pulse.period + pulse.period_above)
  last = 3.0 + hours_for(604_100.0, pulse.period - pulse.period_below)
  var total = 0.0
  for hour in 0..32 {
    found = sea.advance(0.0)[0]
    if F64(hour + 1) < first or F64(hour) > last { expect found.storms.is_empty() }
    total += found.height * found.height
  }

  expect total.is_near(3.0 * 16.0 / 4.0, 0.03)
  expect sea.census().launched == 900 and sea.census().off_map == 900
}

test "a band's periods draw apart, and the longest come first" {
  var sea = ocean(Pulse { ..distant, period_below: 6.0, period_above: 6.0 })
  for _ in 0..10 { _ = sea.advance(0.0) }
  var longest = 22.0
  for _ in 10..24 {
    found = sea.advance(0.0)[0]
    expect found.height < 1.6 and found.storms.size == 1 and found.storms[0].period < longest
    longest = found.storms[0].period
  }

  expect longest < 10.5
}

test "a band fades by its whole height, however far its periods have drawn apart" {
  (fade_height, faded) = each((1.95, 0), (2.05, 6000))
  pulse = Pulse { ..distant, period_below: 6.0, period_above: 6.0, scatter: each(0.0, 1.0) }
  var sea = ocean(pulse, Settings { ..lossless, fade_height })
  for _ in 0..26 { _ = sea.advance(0.0) }
  expect sea.census().faded == faded
}

// What a pulse brings to the spot once all of it has arrived, by the rule's own words: the height's
// square, and the direction that it comes from. This looks back along each direction from four
// points that stand for the circle, where the library goes forward from each place on the front.
fn slow_model(pulse: Pulse) -> (F64, F64) {
  facing = pulse.direction.to_radians()
  var square = 0.0, sine = 0.0, cosine = 0.0
  for (x, y) in [(3000.0, 3000.0), (3000.0, 7000.0), (7000.0, 3000.0), (7000.0, 7000.0)] {
    behind = (pulse.x - x) * facing.sin() + (pulse.y - y) * facing.cos()
    aside = (pulse.x - x) * facing.cos() - (pulse.y - y) * facing.sin()
    for step in 0..3200 {
      degrees = (F64(step) + 0.5) / 20.0 - 80.0
      place = (behind * degrees.to_radians().tan() - aside) / (pulse.width / 2.0)
      if place.abs() > 1.0 { continue }

      // The end of the front that's clockwise from here fans outward, and so away from here.
      favorite = -(place * pulse.spread.to_radians().tan()).atan().to_degrees()
      density = max(1.0 - (degrees - favorite).abs() / pulse.scatter, 0.0) / pulse.scatter
      part = pulse.height * pulse.height * density / 20.0 / 4.0
      square += part
      sine += part * degrees.to_radians().sin()
      cosine += part * degrees.to_radians().cos()
    }
  }

  (square, pulse.direction + sine.atan2(cosine).to_degrees())
}

data Storm { bearing: u8, aside: i8, width: u8, spread: u8, scatter: u8, below: u8, above: u8 }

// The storm is 100 km away, and may be well to one side of the map.
fn Storm.pulse(self) -> Pulse {
  direction = degrees_of(@bearing)
  (sine, cosine) = (direction.to_radians().sin(), direction.to_radians().cos())
  spread = @spread % 71
  Pulse {
    ..distant,
    x: 5000.0 + 100e3 * sine + F64(@aside) * 700.0 * cosine,
    y: 5000.0 + 100e3 * cosine - F64(@aside) * 700.0 * sine,
    width: 40e3 + F64(@width) * 2000.0,
    direction,
    spread: F64(spread),
    hours: 30,
    period_below: F64(@below) / 64.0,
    period_above: F64(@above) / 16.0,
    scatter: F64(10 + @scatter % (71 - spread)),
  }
}

test "a scatter brings what its triangle says, from any front, with the band's mean period" (
  storm: Storm,
) {
  set_time_limit(120s)
  pulse = storm.pulse()
  var sea = ocean(pulse, Settings { ..lossless, packets_per_hour: 1000 })
  for _ in 0..14 { _ = sea.advance(0.0) }
  found = sea.advance(0.0)[0]
  (square, direction) = slow_model(pulse)
  expect (found.height * found.height).is_near(square, 0.05 * square + 0.03)
  if square > 1.0 {
    [part] = found.storms else panic("the storm is listed once")
    expect (part.direction - direction + 180.0).floor_mod(360.0).is_near(180.0, 1.0)
    expect part.period.is_near(16.0 + (pulse.period_above - pulse.period_below) / 3.0, 0.2)
  }
}

test "just ahead of a front that lies across the map, any scatter has the whole height" {
  scatter = each(1.0, 30.0, 80.0)
  direction = each(270.0, 200.0)
  grid = Grid { columns: 2, rows: 2, cell_size: 5000.0, depths: [4000.0; 4] }
  spots = [1.0, -1.0].map(side => Spot {
    x: 5000.0 - side * 2000.0 * direction.to_radians().sin(),
    y: 5000.0 - side * 2000.0 * direction.to_radians().cos(),
    radius: 1900.0,
  })

  var sea = Sea.new(grid, spots, Settings { ..lossless, packets_per_hour: 10_000 })
  sea.add_pulse(Pulse { ..distant, x: 5000.0, spread: 0.0, direction, scatter })
  _ = sea.advance(0.0)
  found = sea.advance(0.0)
  expect found[0].height.is_near(4.0, 0.04) and found[1].storms.is_empty()
}

test "a scatter that thins swell to under the fade height doesn't fade it" {
  pulse = Pulse { ..distant, width: 10_000.0, spread: 0.0, scatter: 60.0 }
  var sea = ocean(pulse, Settings { ..lossless, fade_height: 3.9 })
  for _ in 0..14 { _ = sea.advance(0.0) }
  expect sea.advance(0.0)[0].height.is_near(0.504, 0.01) and sea.census().faded == 0
}
