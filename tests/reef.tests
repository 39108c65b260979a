// Swells that break together. To be quick, these send far fewer packets than the default.

import swell { Grid, Pulse, Sea, Settings, Spot }
import ./helpers { Chart, degrees_of, run_to, sea_over, westerly }

const on_reef = Spot { x: 3300.0, y: 1000.0, radius: 100.0 }
const behind_reef = Spot { x: 4500.0, y: 1000.0, radius: 100.0 }

// A slope up to a reef that's 3 m deep, with 10 m of water behind it.
fn reef(pulses: [Pulse], spots: [Spot] = [on_reef, behind_reef], packets: Int = 80) -> Sea {
  chart = Chart { columns: 120, rows: 40, cell_size: 50.0 }
  var sea = sea_over(chart, Settings { packets_per_hour: packets }, spots, (x, _) => {
    if x < 3000.0 { 3.0 + (3000.0 - x) / 10.0 } else if x < 3600.0 { 3.0 } else { 10.0 }
  })

  for pulse in pulses { sea.add_pulse(pulse) }
  sea
}

fn toward_reef(height: F64, storm: Int = 1) -> Pulse {
  Pulse { ..westerly, storm, x: -5000.0, y: 1000.0, height, hours: 8 }
}

// The same swell as one pulse, given as several.
fn divided(pulse: Pulse, count: Int) -> List<Pulse> {
  List.filled(count, Pulse { ..pulse, height: pulse.height / F64(count).sqrt() })
}

fn is_about(height: F64, expected: F64) -> Bool { height.is_near(expected, 0.02 * expected) }

test "a swell breaks on a reef, however many pulses it's given as" {
  set_time_limit(120s)
  var sea = reef(divided(toward_reef(4.0), each(1, 4, 16)))
  for hour in 0..=11 {
    found = sea.advance(0.0)
    expect found[1].height <= 1.9
    if hour == 2 {
      expect is_about(found[0].height, 2.34) and is_about(found[1].height, 1.8)
      expect sea.census().broken * 10 > sea.census().launched * 9
    }
  }
}

test "swells break on a reef that has no spot" {
  var sea = reef(divided(toward_reef(4.0), 4), [behind_reef])
  expect is_about(run_to(edit sea, 2)[0].height, 1.8)
}

test "storms that break together lose the same share, in whichever order they're added" {
  pulses = [toward_reef(1.2, 1), toward_reef(1.6, 2)]
  first = each(0, 1)
  var sea = reef([pulses[first], pulses[1 - first]])
  found = run_to(edit sea, 2)[1]
  expect is_about(found.height, 1.8) and found.storms.map(part => part.storm) == [2, 1]
  expect is_about(found.storms[0].height, 1.44) and is_about(found.storms[1].height, 1.08)
}

test "a storm's periods break together" {
  var sea = reef([12.0, 14.0, 16.0, 18.0].map(period => Pulse { ..toward_reef(2.0), period }))
  expect is_about(run_to(edit sea, 2)[1].height, 1.79)
}

test "swells that a high tide lifts over a reef break when it falls" {
  set_time_limit(120s)

  // What was past the reef when the tide fell is a small part of the hour, which takes more
  // packets.
  var sea = reef(divided(toward_reef(4.0), each(1, 16)), packets: 400)
  found = run_to(edit sea, 2, 5.0)
  expect is_about(found[0].height, 4.63) and is_about(found[1].height, 4.1)
  expect sea.census().broken == 0
  expect is_about(sea.advance(0.0)[1].height, 1.9)
}

test "storms that stay under the limit together don't break" {
  var sea = reef([toward_reef(0.6, 1), toward_reef(0.8, 2)])
  found = run_to(edit sea, 2)
  expect is_about(found[0].height, 1.44) and is_about(found[1].height, 1.11)
  expect sea.census().broken == 0
}

test "storms that pass at different hours don't break each other" {
  var sea = reef([
    Pulse { ..toward_reef(1.5, 1), hours: 3 },
    Pulse { ..toward_reef(1.5, 2), start_hour: 5, hours: 3 },
  ])

  for hour in [2, 7] { expect is_about(run_to(edit sea, hour)[1].height, 1.66) }
  expect sea.census().broken == 0
}

// With this fraction, waves break in water that's too deep to turn or shoal them. So the heights
// that should arrive can be worked out by hand.
const touchy = Settings { breaking_fraction: 0.01, packets_per_hour: 150 }
const small = Chart { columns: 24, rows: 24, cell_size: 50.0 }
const middle = Spot { x: 600.0, y: 600.0, radius: 100.0 }

// Swell that heads for the middle, at an angle counterclockwise from east.
fn aimed(storm: Int, height: F64, period: F64, angle: F64) -> Pulse {
  Pulse {
    ..toward_reef(height, storm),
    x: middle.x - 1000.0 * angle.to_radians().cos(),
    y: middle.y - 1000.0 * angle.to_radians().sin(),
    direction: (270.0 - angle).floor_mod(360.0),
    period,
  }
}

// A straight bar, which swell at this angle crosses squarely on its way to the middle.
fn bar(facing: F64, thickness: F64, limit: F64, settings: Settings = touchy) -> Sea {
  sea_over(small, settings, [middle], (x, y) => {
    ahead = (middle.x - x) * facing.to_radians().cos() + (middle.y - y) * facing.to_radians().sin()
    if 150.0 <= ahead < 150.0 + thickness { limit * 100.0 } else { 5000.0 }
  })
}

data Swell { storm: u8, height: u8, period: u8, angle: i8 }
type Swells = List<Swell> where it.size <= 8

test "behind any bar, the swell is what the bar's depth allows, and each storm has its share" (
  swells: Swells,
  bearing: u8,
  thickness: u8,
  depth: u8,
) {
  facing = degrees_of(bearing)
  limit = 1.0 + F64(depth) / 128.0
  var sea = bar(facing, 50.0 + F64(thickness) / 2.0, limit)
  var sent = [0.0; 3]
  for swell in swells {
    height = 0.3 + F64(swell.height) / 100.0
    period = 5.0 + F64(swell.period) / 100.0
    sea.add_pulse(aimed(swell.storm % 3, height, period, facing + F64(swell.angle) / 4.0))
    sent[swell.storm % 3] += height * height
  }

  total = sent.sum(square => square).sqrt()
  found = run_to(edit sea, 2)[0]
  expect found.height <= 1.02 * min(total, limit)
  if total < 0.98 * limit { expect sea.census().broken == 0 }

  // A slanting bar has steps. Swell that heads into another quadrant than the bar does can cross
  // one step, reach deep water, and rightly lose again at the next.
  quadrant = (facing / 90.0).floor()
  meets_bar_once = facing.floor_mod(90.0) == 0.0
    or swells.all(swell => ((facing + F64(swell.angle) / 4.0) / 90.0).floor() == quadrant)
  if not meets_bar_once and total > limit {
    expect found.height > 0.85 * limit
    return
  }

  expect is_about(found.height, min(total, limit))
  for part in found.storms {
    expect is_about(part.height, sent[part.storm].sqrt() * min(limit / total, 1.0))
  }
}

test "swell that meets two steps of a bar is only a little under its limit" {
  var sea = bar(174.375, 102.0, 1.0)
  sea.add_pulse(aimed(0, 0.52, 5.0, 174.375))
  sea.add_pulse(aimed(0, 1.88, 5.0, 201.625))
  expect 0.97 < run_to(edit sea, 2)[0].height < 1.0
}

test "swells that meet head on over a wide bar share its limit" {
  west = Spot { ..middle, x: 150.0 }
  east = Spot { ..middle, x: 1050.0 }
  var sea = sea_over(small, touchy, [west, east], (x, _) => {
    if 300.0 < x < 600.0 { 150.0 } else if 600.0 < x < 900.0 { 100.0 } else { 5000.0 }
  })

  sea.add_pulse(aimed(1, 1.0, 6.0, 0.0))
  sea.add_pulse(aimed(2, 0.9, 6.0, 180.0))

  // At each spot, the lesser storm is the one that has crossed the bar.
  crossed = run_to(edit sea, 1).map(found => found.storms[1])
  expect crossed.map(part => part.storm) == [2, 1]
  expect is_about(crossed[0].height.hypot(crossed[1].height), 1.0)
}

test "a storm that has broken before loses the same share at the next bar as one that hasn't" {
  lagoon = each(200.0, 5000.0)
  spot = Spot { ..middle, x: 1050.0 }
  var sea = sea_over(small, touchy, [spot], (x, _) => {
    if 100.0 < x < 200.0 { 120.0 } else if 800.0 < x < 900.0 { 100.0 } else { lagoon }
  })

  // The first bar leaves 1.2 m of storm 1, and storm 2 starts behind it.
  for pulse in divided(aimed(1, 4.0, 6.0, 0.0), each(1, 4)) { sea.add_pulse(pulse) }
  sea.add_pulse(Pulse { ..aimed(2, 0.9, 6.0, 0.0), x: 400.0 })
  found = run_to(edit sea, 1)[0]
  expect found.storms.map(part => part.storm) == [1, 2]
  expect is_about(found.storms[0].height, 0.8) and is_about(found.storms[1].height, 0.6)
}

test "swells that cross a reef side by side don't break each other" {
  south = Pulse { ..toward_reef(1.5, 1), y: 500.0, width: 1000.0 }
  var sea = reef([south, Pulse { ..south, storm: 2, y: 1500.0 }])
  expect is_about(run_to(edit sea, 2)[1].height, 1.66) and sea.census().broken == 0
}

test "swell that's just under the limit isn't broken, however few packets it has" (
  packets: u8,
  bearing: u8,
) {
  settings = Settings { ..touchy, packets_per_hour: Int(packets) / 2 + 1 }
  var sea = sea_over(small, settings, [], (_, _) => 100.0)
  for storm in 0..2 {
    sea.add_pulse(aimed(storm, 0.7, 6.0, degrees_of(bearing) + 30.0 * F64(storm)))
  }

  _ = run_to(edit sea, 2)
  expect sea.census().broken == 0
}

// The map's diagonal is 34 cells, and the README asks for ten times that. The front's distance sets
// when in the hour each pulse takes over from the last.
test "hourly pulses that veer don't break at 85% of the limit" (
  bearing: u8,
  veer: i8,
  distance: u8,
) {
  set_time_limit(120s)
  var sea = sea_over(small, Settings { ..touchy, packets_per_hour: 340 }, [middle], (_, _) => 100.0)
  reach = 1000.0 + F64(distance) * 65.0
  for hour in 0..4 {
    angle = degrees_of(bearing) + F64(hour) * F64(veer) / 25.0
    sea.add_pulse(Pulse {
      ..aimed(1, 0.85, 6.0, angle),
      x: middle.x - reach * angle.to_radians().cos(),
      y: middle.y - reach * angle.to_radians().sin(),
      start_hour: hour,
      hours: 1,
    })
  }

  expect is_about(run_to(edit sea, 3)[0].height, 0.85) and sea.census().broken == 0
}

test "swell that stays in one cell from hour to hour is only cut once" {
  grid = Grid { columns: 3, rows: 1, cell_size: 20_000.0, depths: [100.0; 3] }
  var sea = Sea.new(grid, [Spot { x: 50_000.0, y: 10_000.0, radius: 5000.0 }], touchy)
  for pulse in divided(Pulse { ..toward_reef(2.0), period: 6.0 }, each(1, 9)) {
    sea.add_pulse(pulse)
  }

  expect is_about(run_to(edit sea, 6)[0].height, 1.0)
}

fn banded(pulse: Pulse) -> Pulse { Pulse { ..pulse, period_below: 4.0, period_above: 4.0 } }

test "a band breaks on a reef, however many pulses it's given as" {
  set_time_limit(120s)
  var sea = reef(divided(banded(toward_reef(4.0)), each(1, 4)), packets: 800)
  found = run_to(edit sea, 2)
  expect is_about(found[0].height, 2.34) and is_about(found[1].height, 1.8)
}

test "a band and plain swell break together, and lose the same share" {
  var sea = reef([banded(toward_reef(1.2, 1)), toward_reef(1.6, 2)], packets: 800)
  found = run_to(edit sea, 2)[1]
  expect is_about(found.height, 1.8) and found.storms.map(part => part.storm) == [2, 1]
  expect is_about(found.storms[0].height, 1.44) and is_about(found.storms[1].height, 1.08)
}

// With no band, it would be 3.3 m high on the reef. Hour 203 brings a 58th of the band.
test "a big storm whose periods have drawn apart is small swell, and doesn't break" {
  set_time_limit(120s)
  pulse = Pulse { ..banded(toward_reef(4.0)), x: -8e6, hours: 1 }
  var sea = reef([pulse], [Spot { ..on_reef, radius: 300.0 }], 4000)
  expect run_to(edit sea, 203)[0].height.is_near(0.43, 0.05)
  _ = run_to(edit sea, 290)
  expect sea.census().off_map == 4000
}

test "behind any bar, a band is what the bar's depth allows, and unbroken if it's well under" (
  bearing: u8,
  height: u8,
) {
  set_time_limit(120s)
  facing = degrees_of(bearing)
  pulse = Pulse { ..aimed(1, 0.5 + F64(height) / 100.0, 6.0, facing), period_below: 3.0 }
  var sea = bar(facing, 100.0, 1.0, Settings { ..touchy, packets_per_hour: 600 })
  sea.add_pulse(pulse)
  expect (run_to(edit sea, 1)[0].height / min(pulse.height, 1.0)).is_near(1.0, 0.05)
  if pulse.height < 0.9 { expect sea.census().broken == 0 }
}

test "a band with only a few packets doesn't count as higher than it was sent" (bearing: u8) {
  settings = Settings { ..touchy, packets_per_hour: each(1..8) }
  var sea = sea_over(small, settings, [], (_, _) => 100.0)
  sea.add_pulse(Pulse { ..aimed(1, 0.99, 6.0, degrees_of(bearing)), period_below: 3.0 })
  _ = run_to(edit sea, 2)
  expect sea.census().broken == 0
}

test "a band that stays in one cell from hour to hour is only cut once" {
  grid = Grid { columns: 3, rows: 1, cell_size: 20_000.0, depths: [100.0; 3] }
  var sea = Sea.new(grid, [Spot { x: 50_000.0, y: 10_000.0, radius: 5000.0 }], touchy)
  sea.add_pulse(Pulse { ..toward_reef(2.0), period: 6.0, period_above: 2.0 })
  expect is_about(run_to(edit sea, 6)[0].height, 1.0)
}

test "a scatter that's well under the limit isn't broken, even where its front lies on the map" {
  (x, width) = each((-20_000.0, 100e3), (0.0, 100e3), (600.0, 100e3), (600.0, 20.0))
  var sea = sea_over(small, Settings { ..touchy, packets_per_hour: 1000 }, [], (_, _) => 100.0)
  sea.add_pulse(Pulse { ..aimed(1, 0.8, 6.0, 0.0), x, width, scatter: each(2.0, 30.0, 80.0) })
  _ = run_to(edit sea, 1)
  expect sea.census().broken == 0
}

// With no scatter, it would break on the reef.
test "a big swell that a scatter has thinned is small swell, and doesn't break" {
  pulse = Pulse { ..toward_reef(4.0), x: -97_000.0, width: 4000.0, scatter: 40.0 }
  var sea = reef([pulse], [Spot { ..on_reef, radius: 300.0 }], 800)
  expect is_about(run_to(edit sea, 4)[0].height, 1.36) and sea.census().broken == 0
}
