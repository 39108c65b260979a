import ./src/vector
import ./tests/helpers { Chart, sea_over, settled, westerly }

// A map 10 km square, with this many cells along each edge.
fn square(cells: Int) -> Chart {
  Chart { columns: cells, rows: cells, cell_size: 10_000.0 / F64(cells) }
}

const few = Settings { packets_per_hour: 50 }

fn ocean(settings: Settings = few) -> Sea { sea_over(square(10), settings, [], (_, _) => 4000.0) }

// It faces west, with a slope of 1 in 50 and its shore at x = 8 km.
fn beach() -> Sea { sea_over(square(50), few, [], (x, _) => (8000.0 - x) / 50.0) }

const nearby = Pulse { ..westerly, y: 5000.0, width: 2000.0, period: 12.0 }

fn Sea.run(edit self, hours: Int, tide: F64 = 0.0) {
  for _ in 0..hours { _ = @advance(tide) }
}

const nothing_left = Census { launched: 100, traveling: 0, broken: 0, faded: 0, off_map: 0 }

test "packets travel for as long as the storm's distance takes, and then leave the map" {
  var sea = ocean()
  sea.add_pulse(Pulse { ..nearby, x: -200_000.0, start_hour: 1 })
  sea.run(1)
  expect sea.census().launched == 0
  sea.run(6)
  expect sea.hour() == 7 and sea.census() == Census { ..nothing_left, traveling: 100 }
  sea.run(3)
  expect sea.census() == Census { ..nothing_left, off_map: 100 }
}

test "packets that reach a beach are broken" {
  var sea = beach()
  sea.add_pulse(nearby)
  sea.run(3)
  expect sea.census() == Census { ..nothing_left, broken: 100 }
}

test "packets that are too low have faded" {
  var sea = ocean(Settings { ..few, halving_distance: 500.0 })
  sea.add_pulse(nearby)
  sea.run(3)
  expect sea.census() == Census { ..nothing_left, faded: 100 }
}

test "a pulse that's aimed away from the map is counted as off it" {
  var sea = ocean()
  sea.add_pulse(Pulse { ..nearby, x: -200_000.0, direction: 90.0 })
  sea.run(2)
  expect sea.census() == Census { ..nothing_left, off_map: 100 }
}

test "packets that break on a shelf are broken from then on, unless the tide lifts them over" {
  (tide, broken) = each((0.0, 100), (3.0, 0))
  var sea = sea_over(square(10), few, [], (_, _) => 2.0)
  sea.add_pulse(Pulse { ..nearby, x: 1.0 })
  sea.run(2, tide)
  expect sea.census().broken == broken and sea.fleet.packets.size > 0
  sea.run(1, tide)
  expect sea.census() == Census { ..nothing_left, broken, off_map: 100 - broken }
}

test "whitewater that fades is still counted as broken" {
  var sea = sea_over(square(10), Settings { ..few, halving_distance: 1000.0 }, [], (_, _) => 2.0)
  sea.add_pulse(Pulse { ..nearby, x: 1.0, height: 4.0 })
  sea.run(3)
  expect sea.census() == Census { ..nothing_left, broken: 100 } and sea.fleet.packets.is_empty()
}

test "packets that the ebb strands are broken" {
  var sea = sea_over(square(10), few, [], (_, _) => -1.0)
  sea.add_pulse(Pulse { ..nearby, height: 0.2, hours: 1 })
  sea.run(1, 2.0)
  before = sea.census()
  expect before.traveling > 0 and before.broken == 0
  sea.run(1, 0.0)
  expect sea.census() == Census { ..before, traveling: 0, broken: before.traveling }
}

test "a refused call changes nothing" {
  var sea = beach()
  sea.add_pulse(nearby)
  sea.run(1)
  before = sea
  expect sea.advance(each(F64.nan(), -9999.0)) fails :out_of_range(:tide)
  expect sea.add_pulse(nearby) fails :hour_is_past
  expect sea.add_pulse(Pulse { ..nearby, start_hour: 5, period: 0.0 }) fails :out_of_range(:period)
  expect sea == before
}

test "a feed's marks for a missing value are refused, and change nothing" {
  mark = each(99.0, 99.9, 99.99, 999.0, 9999.0) * each(1.0, -1.0)
  var sea = beach()
  sea.add_pulse(nearby)
  before = sea
  expect sea.advance(mark) fails :out_of_range(:tide)
  expect sea.add_pulse(Pulse { ..nearby, height: mark }) fails :out_of_range(:height)
  expect sea.add_pulse(Pulse { ..nearby, period: mark }) fails :out_of_range(:period)
  expect sea.add_pulse(Pulse { ..nearby, spread: mark }) fails :out_of_range(:spread)
  expect sea == before
}

test "a map with a missing depth is refused" {
  mark = each(-9999.0, -9999.9, -32767.0, 32767.0, 99_999.0, 9.97e36)
  expect sea_over(square(2), few, [], (x, y) => if x < y { mark } else { 20.0 }) fails :bad_depth(2)
}

test "the highest mountain, the deepest trench and the greatest tides and swells are accepted" {
  var sea = sea_over(square(2), few, [], (x, _) => if x < 5000.0 { 10_935.0 } else { -8849.0 })
  expect sea.add_pulse(Pulse { ..nearby, height: 20.0, period: 30.0 }) succeeds
  expect sea.advance(each(-17.0, 17.0)) succeeds
}

test "bad settings are refused by name" {
  bad = each(0.0, -1.0, F64.nan(), F64.infinity())
  expect ocean(Settings { breaking_fraction: bad }) fails :out_of_range(:breaking_fraction)
  expect ocean(Settings { fade_height: bad }) fails :out_of_range(:fade_height)
  expect ocean(Settings { halving_distance: bad }) fails :out_of_range(:halving_distance)
  expect ocean(Settings { packets_per_hour: 0 }) fails :out_of_range(:packets_per_hour)
}

expect describe(:out_of_range(:tide)) == "tide must be from -50 to 50"
expect describe(:band_too_short) == "a pulse's band can't go under 1 s"
expect describe(:band_too_long) == "a pulse's band can't go over 50 s"
expect describe(:bad_correction(1)) == "spot 1 must have a correction from -80 to 80"

expect describe(:scatter_too_wide)
  == "a pulse's scatter and spread can't add up to more than 80 degrees"

const enough = Settings { packets_per_hour: 200 }
const steady = Pulse { ..nearby, hours: 9 }
const middle = Spot { x: 5000.0, y: 5000.0, radius: 300.0 }

test "in deep water, a spot gets the swell that was sent, and one beside it gets none" {
  direction = each(0.0, 45.0, 180.0, 300.0)
  start = vector.heading_from(direction).times(-9000.0)
  var sea = sea_over(square(10), enough, [middle, Spot { ..middle, x: 9000.0 }], (_, _) => 4000.0)
  found =
    settled(edit sea, [Pulse { ..steady, x: 5000.0 + start.x, y: 5000.0 + start.y, direction }])
  expect found[0].height.is_near(2.0, 0.01) and not found[0].is_breaking
  expect found[0].direction is some(from)
    and ((from - direction + 1.0).floor_mod(360.0)).is_near(1.0, 1e-6)
  expect found[0].period is some(period) and period.is_near(12.0, 1e-9)
  expect found[1] == Report {
    height: 0.0,
    direction: none,
    period: none,
    depth: 4000.0,
    is_breaking: false,
    storms: [],
  }
}

test "a spot that straddles blocks of cells misses no packet" (x: u8, y: u8) {
  spot = Spot { x: 3500.0 + F64(x) * 4.0, y: 3500.0 + F64(y) * 4.0, radius: 400.0 }
  var sea = sea_over(square(20), Settings { packets_per_hour: 40 }, [spot], (_, _) => 4000.0)
  expect settled(edit sea, [Pulse { ..steady, y: 4000.0 }])[0].height.is_near(2.0, 0.02)
}

test "storms add by their energy, and the largest gives the direction" {
  var sea = sea_over(square(10), enough, [middle], (_, _) => 4000.0)
  southerly = Pulse { ..steady, storm: -5, x: 5000.0, y: 0.0, direction: 180.0 }
  [found] = settled(edit sea, [
    Pulse { ..steady, height: 3.0 },
    Pulse { ..southerly, height: 8.0.sqrt(), period: 10.0 },
    Pulse { ..southerly, height: 8.0.sqrt(), period: 16.0 },
    Pulse { ..steady, storm: 3, y: 9000.0 },
    Pulse { ..steady, storm: 4, height: 0.0 },
  ]) else panic("there's one spot")

  expect found.height.is_near(5.0, 0.02) and found.storms.map(part => part.storm) == [-5, 1]
  expect found.storms[0].height.is_near(4.0, 0.02) and found.storms[1].height.is_near(3.0, 0.02)
  expect found.storms[0].period.is_near(13.0, 0.05)
    and found.storms[1].direction.is_near(270.0, 1e-6)
  expect found.direction is some(from) and from.is_near(180.0, 1e-6)
}

test "a distant storm's long swell arrives before its short swell" {
  var sea = sea_over(square(10), few, [middle], (_, _) => 4000.0)
  sea.add_pulse(Pulse { ..nearby, storm: 10, x: -1e6, period: 10.0 })
  sea.add_pulse(Pulse { ..nearby, storm: 20, x: -1e6, period: 20.0 })
  var first_hours = Map<Int, Int>()
  for hour in 0..40 {
    for part in sea.advance(0.0)[0].storms { _ = first_hours.get_or_insert(part.storm, hour) }
  }

  // 1,005 km takes 17.9 hours at 15.6 m/s, and 35.8 at 7.8 m/s.
  expect first_hours == Map.of_pairs([(20, 17), (10, 35)])
}

test "swells that wouldn't break alone are held to the limit together, whatever the tide" {
  (tide, is_breaking) = each((0.0, true), (2.0, false))
  var sea = sea_over(square(10), enough, [middle], (_, _) => 4.0)
  found = settled(edit sea, [steady, Pulse { ..steady, storm: 2 }], tide)[0]
  expect sea.census().broken == if is_breaking { 800 } else { 0 }
  expect found.is_breaking == is_breaking and found.depth == 4.0 + tide
  expect (found.height == 0.78 * found.depth) == is_breaking
  expect found.storms[0].height.hypot(found.storms[1].height).is_near(found.height, 1e-9)
}

test "a spot in the surf gets whitewater, and nothing once the tide leaves it dry" {
  inside = Spot { x: 7900.0, y: 5000.0, radius: 80.0 }
  var sea = sea_over(square(50), enough, [inside], (x, _) => (8000.0 - x) / 50.0)
  found = settled(edit sea, [Pulse { ..steady, height: 5.0 }])[0]
  expect found.is_breaking and found.height.is_near(0.78 * 2.0, 0.05)

  dry = sea.advance(-2.5)[0]
  expect dry.height == 0.0 and dry.depth == 0.0 and dry.storms.is_empty()
}

test "a lagoon that's walled off by land stays flat" {
  lagoon = Spot { x: 8000.0, y: 8000.0, radius: 900.0 }
  var sea = sea_over(square(20), few, [middle, lagoon], (x, y) => if x + y == 13_000.0 {
    -3.0
  } else {
    25.0
  })

  found = settled(edit sea, [Pulse { ..steady, x: 0.0, y: 0.0, width: 20_000.0, direction: 225.0 }])
  expect found[0].height > 1.0 and found[1].height == 0.0
}

test "a harbor gets none of the waves outside its breakwater, though its circle reaches them" {
  harbor = Spot { x: 5500.0, y: 5000.0, radius: 900.0 }
  var sea = sea_over(
    square(50),
    few,
    [harbor, Spot { ..harbor, x: 4900.0 }],
    (x, _) => if x == 5100.0 { -3.0 } else { 25.0 },
  )

  found = settled(edit sea, [steady])
  expect found[0].height == 0.0 and found[0].storms.is_empty() and found[1].height > 1.5
}

type Level = least | usual | most

fn Level.share_of(self, room: F64) -> F64 { room * [0.0, 0.125, 1.0][Int(self)] }

fn Level.pick(self, quantity: Quantity, usual: F64) -> F64 {
  match self {
    :least => quantity.low
    :usual => usual
    :most => quantity.high
  }
}

data OddPulse {
  distance: Level,
  width: Level,
  spread: Level,
  height: Level,
  period: Level,
  // Each of these is none, a little, or as much as the period or the spread leaves room for.
  below: Level,
  above: Level,
  scatter: Level,
  bearing: u8,
}

data OddSettings {
  fraction: Level,
  fade: Level,
  halving: Level,
  cell: Level,
  radius: Level,
  correction: Level,
}

fn odd_sea(floor: [u8; 9], odd: OddSettings, open_edges: Edges) -> Sea {
  cell_size = odd.cell.pick(:cell_size, 200.0)
  depths = floor.map(kind => [12.0, 0.01, 1.5, -0.5, 300.0, 20000.0, -9000.0][kind % 7])
  spot = Spot {
    x: 1.5 * cell_size,
    y: 1.5 * cell_size,
    radius: odd.radius.pick(:radius, 150.0),
    correction: odd.correction.pick(:correction, 0.0),
  }

  settings = Settings {
    breaking_fraction: odd.fraction.pick(:breaking_fraction, 0.78),
    fade_height: odd.fade.pick(:fade_height, 0.01),
    halving_distance: odd.halving.pick(:halving_distance, 1e7),
    packets_per_hour: 3,
    open_edges,
  }

  Sea.new(Grid { columns: 3, rows: 3, cell_size, depths }, [spot], settings)
}

test "any numbers that are accepted give a sound report and census" (
  floor: [u8; 9],
  odd: OddSettings,
  pulses: [OddPulse; 3],
  tides: [Level; 3],
  marked: Edges,
) {
  var sea = odd_sea(floor, odd, each(Edges {}, Edges { west: true }, marked))
  banding = each(0.0, 1.0)
  for storm, one in pulses {
    direction = F64(one.bearing) * 360.0 / 255.0
    start = vector.heading_from(direction).times(-[0.0, 1000.0, 9e7][Int(one.distance)])
    (spread, period) = (one.spread.pick(:spread, 15.0), one.period.pick(:period, 14.0))
    sea.add_pulse(Pulse {
      ..westerly,
      storm,
      x: start.x + 1.5 * sea.map.cell_size,
      y: start.y + 1.5 * sea.map.cell_size,
      width: one.width.pick(:width, 500.0),
      direction,
      spread,
      height: one.height.pick(:height, 2.0),
      period,
      hours: 3,
      period_below: banding * one.below.share_of(period - 1.0),
      period_above: banding * one.above.share_of(50.0 - period),
      scatter: banding * one.scatter.share_of(80.0 - spread),
    })
  }

  for hour, level in tides {
    tide = level.pick(:tide, 0.0)
    before = sea.census()
    found = sea.advance(tide)[0]
    expect 0.0
      <= found.height
      <= sea.settings.breaking_fraction * max(sea.map.depths[4] + tide, 0.0)
    expect found.storms.sum(part => part.height * part.height).sqrt().is_near(found.height, 1e-9)
    expect found.storms.all(part => 0.0 <= part.direction < 360.0 and 0.99 < part.period < 50.01)
    expect sea.fleet.packets.all(
      one => one.height.is_finite() and one.heading.length().is_near(1.0, 1e-6)
    )

    census = sea.census()
    expect census.traveling + census.broken + census.faded + census.off_map == 9 * (hour + 1)
    expect census.broken >= before.broken and census.faded >= before.faded
    expect census.off_map >= before.off_map
  }
}
