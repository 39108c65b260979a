// Swell that comes in over the edges of a map whose depths stop short of deep water.

import swell { Edges, Pulse, Report, Sea, Settings, Spot }
import ./helpers { Chart, degrees_of, run_to, sea_over, settled, westerly }
import ./textbook { Swell }

const ocean = 10_000.0

// A map of 100 m cells. It's described with the open sea to the west, and then turned clockwise by
// `quarters`. The tide is included in the depths that it's given. There are twenty or more packets
// across a spot, as the README asks, since two edges' strips can overlap by half of one at a
// corner.
data Coast { columns: Int, rows: Int, quarters: Int = 0, tide: F64 = 0.0, packets: Int = 400 }

fn Coast.chart(self) -> Chart {
  Chart { columns: @columns, rows: @rows, cell_size: 100.0, quarters: @quarters }
}

// `marked` has the west, north, east and south edges. Each spot has a radius of 150 m.
fn Coast.sea(self, marked: [Bool; 4], spots: [(F64, F64)], depth: fn(F64, F64) -> F64) -> Sea {
  open_edges = Edges { west: marked[0], north: marked[1], east: marked[2], south: marked[3] }
  sea_over(
    @chart(),
    Settings { packets_per_hour: @packets, halving_distance: 1e12, open_edges },
    spots.map(((x, y)) => Spot { x, y, radius: 150.0 }),
    (x, y) => depth(x, y) - @tide,
  )
}

// The reports for the second hour of swell that covers the map from 3 km before its middle.
fn Coast.forecast(self, edit sea: Sea, swell: Swell, pulses: Int = 1) -> List<Report> {
  pulse = @chart().pulse(Pulse {
    ..westerly,
    storm: swell.storm,
    x: F64(@columns) * 50.0 - 3000.0 * swell.angle.cos(),
    y: F64(@rows) * 50.0 - 3000.0 * swell.angle.sin(),
    width: 20_000.0,
    direction: swell.direction(),
    height: swell.height,
    period: swell.period,
  })

  settled(edit sea, List.filled(pulses, pulse), @tide)
}

fn Coast.agrees(self, found: Report, expected: Swell) -> Bool {
  (found.height / expected.height).is_near(1.0, 0.02)
    and found.direction is some(from)
    and (from - @chart().direction(expected.direction()) + 180.0).floor_mod(360.0)
      .is_near(180.0, 0.5)
}

data Drawn { depth: u8, period: u8, angle: i8, tide: i8, quarters: u8 }

fn Drawn.coast(self, columns: Int, rows: Int) -> Coast {
  Coast { columns, rows, quarters: @quarters % 4, tide: F64(@tide) / 32.0 }
}

// It's up to 64 degrees off straight at the shore.
fn Drawn.swell(self, height: F64) -> Swell {
  Swell {
    storm: 1,
    height,
    period: 6.0 + F64(@period) / 16.0,
    angle: (F64(@angle) / 2.0).to_radians(),
  }
}

// This is from 3 m to 460 m.
fn Drawn.water(self) -> F64 { 3.0 * 1.02.powi(@depth) }

// The northern and southern rows of 20 are land, so that no swell comes in there to cross the rest.
fn walled(y: F64, depth: F64) -> F64 {
  if 100.0 < y < 1900.0 { depth } else { -10.0 }
}

test "over a marked edge, swell has come up from deep water as the textbook says" (
  drawn: Drawn,
  others: [Bool; 3],
) {
  (coast, swell) = (drawn.coast(4, 20), drawn.swell(0.5))
  marked = [true, others[0], others[1], others[2]]
  var sea = coast.sea(marked, [(200.0, 1000.0)], (_, y) => walled(y, drawn.water()))
  expect coast.agrees(coast.forecast(edit sea, swell)[0], swell.at(drawn.water(), ocean))
}

test "unless just one edge is marked, an unmarked one doesn't turn swell" {
  marked = each(
    [false, false, false, false],
    [false, true, false, true],
    [false, true, true, false],
    [false, true, true, true],
  )

  coast = Coast { columns: 4, rows: 20, quarters: each(0..4) }
  swell = Swell { storm: 1, height: 1.0, period: 15.0, angle: 0.8 }
  var sea = coast.sea(marked, [(200.0, 1000.0)], (_, y) => walled(y, 8.0))
  shoaled = Swell { ..swell, angle: 0.0 }.at(8.0, ocean)
  expect coast.agrees(coast.forecast(edit sea, swell)[0], Swell { ..shoaled, angle: swell.angle })
}

test "a front that lies on the map isn't turned" {
  coast = Coast { columns: 80, rows: 80, packets: 10 }
  var sea = coast.sea([true; 4], [(4000.0, 4000.0)], (_, _) => 8.0)
  sea.add_pulse(Pulse {
    ..westerly,
    x: 3500.0,
    y: 3500.0,
    width: 400.0,
    direction: 225.0,
    height: 1.0,
    period: 15.0,
    hours: 1,
  })

  expect sea.advance(0.0)[0].direction is some(from) and from.is_near(225.0, 1e-6)
}

const west = [true, false, false, false]

// The whole coast is 2.4 km wide, and shelves toward its spot. The map leaves out up to 1.5 km of
// its seaward part, and has one side from 200 m to 900 m away from the spot.
test "a spot on a straight coast reads as the textbook says, wherever the map is cut off" (
  drawn: Drawn,
  steepness: u8,
  seaward_cut: u8,
  side_cut: u8,
) {
  set_time_limit(120s)
  (cut, beside) = (Int(seaward_cut % 16), 2 + Int(side_cut % 8))
  (coast, swell) = (drawn.coast(24 - cut, 11), drawn.swell(0.5))
  (x, depth) = (2000.0 - F64(cut) * 100.0, drawn.water() + 2.0)
  var sea = coast.sea(
    west,
    [(x, F64(beside) * 100.0)],
    (east, _) => depth * ((x - east) * F64(steepness) / 200_000.0).exp(),
  )

  expect coast.agrees(coast.forecast(edit sea, swell)[0], swell.at(depth, ocean))
}

// The same coast. Its spot is 2 km from the whole map's marked edge, so by the README's rule all
// of its swell leaves the front between `right` and `left` of the straight line to it.
test "wherever the map is cut off, a spot's swell comes from the part of the front that's advised" (
  drawn: Drawn,
  steepness: u8,
  seaward_cut: u8,
  side_cut: u8,
) {
  set_time_limit(120s)
  (cut, beside) = (Int(seaward_cut % 16), 2 + Int(side_cut % 8))
  (coast, swell) = (Coast { ..drawn.coast(24 - cut, 11), packets: 100 }, drawn.swell(0.5))
  (x, y, depth) = (2000.0 - F64(cut) * 100.0, F64(beside) * 100.0, drawn.water() + 2.0)
  var sea =
    coast.sea(west, [(x, y)], (east, _) => depth * ((x - east) * F64(steepness) / 200_000.0).exp())

  (cosine, sine) = (swell.angle.cos(), swell.angle.sin())
  (right, left) = (min(2000.0 * sine, 0.0) - 150.0, max(2000.0 * sine, 0.0) + 150.0)

  // Storm 1 is that part of the front, and the others carry it on to either hand.
  for storm, (from, to) in [(right - 3000.0, right), (right, left), (left, left + 3000.0)] {
    aside = (from + to) / 2.0
    sea.add_pulse(coast.chart().pulse(Pulse {
      ..westerly,
      storm,
      x: x - 3000.0 * cosine - aside * sine,
      y: y - 3000.0 * sine + aside * cosine,
      width: to - from,
      direction: swell.direction(),
      height: swell.height,
      period: swell.period,
    }))
  }

  found = run_to(edit sea, 1, coast.tide)[0]
  expect found.storms.map(part => part.storm) == [1] and coast.agrees(found, swell.at(depth, ocean))
}

// The flats get swell from the marked edge and from a side. Swell that has broken on them is
// measured behind, in deeper water where the spot's own limit can't hide a fault.
test "swell breaks by its height after turning, whether it's one pulse or four" (
  drawn: Drawn,
  is_split: Bool,
  is_over: Bool,
) {
  set_time_limit(120s)
  coast = drawn.coast(12, 14)
  depth = 2.0 + F64(drawn.depth) / 64.0
  fitting = 0.78 * depth / drawn.swell(1.0).at(depth, ocean).height
  count = if is_split { 4 } else { 1 }
  swell = drawn.swell(fitting * (if is_over { 1.3 } else { 0.9 }) / F64(count).sqrt())
  var sea =
    coast.sea(west, [(1000.0, 700.0)], (x, _) => if x < 700.0 { depth } else { 1.5 * depth })
  found = coast.forecast(edit sea, swell, count)[0]
  expect (sea.census().broken > 0) == is_over
  behind = drawn.swell(fitting * if is_over { 1.0 } else { 0.9 }).at(1.5 * depth, ocean)
  expect coast.agrees(found, behind)
}

// Half the wavelength of 10 s swell is 78.04 m. The coast's own bearings don't round to the grid's.
test "along the coast or out to sea, an edge lets swell in just where the water is deep enough" {
  (depth, is_let_in) = each((78.1, true), (78.0, false))
  coast = Coast { columns: 12, rows: 4, quarters: each(0..4), tide: each(-3.0, 3.0), packets: 100 }
  angle = each(90.0, -90.0, 105.0, -120.0, 180.0, 165.0).to_radians()
  swell = Swell { storm: 1, height: 1.0, period: 10.0, angle }
  var sea = coast.sea(west, [(500.0, 200.0)], (_, _) => depth)
  found = coast.forecast(edit sea, swell)[0]
  if is_let_in {
    expect coast.agrees(found, Swell { ..swell, height: 0.99 })
  } else {
    expect found.height == 0.0 and found.storms.is_empty()
  }

  _ = sea.advance(coast.tide)
  census = sea.census()
  expect census.off_map == 200 and census.launched == 200
}

test "swell from due north runs along the coast, whether that's given as 0 or as 360" {
  coast = Coast { columns: 4, rows: 4, quarters: each(0, 2), packets: 20 }
  var sea = coast.sea(west, [(200.0, 200.0)], (_, _) => 10.0)
  sea.add_pulse(Pulse { ..northerly, direction: each(0.0, 360.0) })
  expect sea.advance(0.0)[0].storms.is_empty()
  _ = sea.advance(0.0)
  expect sea.census().off_map == 20
}

const northerly = Pulse {
  ..westerly,
  x: 200.0,
  y: 1000.0,
  width: 400.0,
  direction: 0.0,
  height: 1.0,
  period: 10.0,
  hours: 1,
}

test "swell that meets land at the landward edge is off the map, and not broken" {
  coast = Coast { columns: 4, rows: 4, quarters: each(0..4), packets: 20 }
  var sea = coast.sea(west, [], (_, _) => -5.0)
  _ = coast.forecast(edit sea, Swell {
    storm: 1,
    height: 1.0,
    period: 10.0,
    angle: 180.0.to_radians(),
  })

  _ = sea.advance(0.0)
  expect sea.census().off_map == 40
}

test "swell that meets land at a side is only broken if it's heading shoreward" {
  (direction, broken) = each((350.0, 20), (0.0, 0), (10.0, 0))
  var sea = Coast { columns: 4, rows: 4, packets: 20 }.sea(west, [], (_, _) => -5.0)
  sea.add_pulse(Pulse { ..northerly, width: 100.0, direction })
  for _ in 0..2 { _ = sea.advance(0.0) }
  expect sea.census().broken == broken and sea.census().off_map == 20 - broken
}

// The swell takes 2 hours to reach the map.
test "a side or the landward edge judges swell at the tide of the hour when it gets there" {
  (early, late) = each((-1.0, 1.0), (1.0, -1.0))
  var sea = Coast { columns: 4, rows: 4, packets: 20 }.sea(west, [(200.0, 200.0)], (_, _) => 78.0)
  (x, y, direction) = each((200.0, 57_000.0, 0.0), (57_000.0, 200.0, 90.0))
  sea.add_pulse(Pulse { ..northerly, x, y, direction })
  for _ in 0..2 { _ = sea.advance(early) }
  expect sea.census().traveling == 20
  expect sea.advance(late)[0].storms.is_empty() == (late < 0.0)
}

// The barrier is dry at a tide of 0, and has 4 m over it at a tide of 5 m.
test "no swell comes in over a side behind a barrier island, until the tide covers that" (
  drawn: Drawn,
  is_covered: Bool,
) {
  coast = Coast { ..drawn.coast(8, 4), tide: if is_covered { 5.0 } else { 0.0 }, packets: 40 }
  var sea = coast.sea(
    west,
    [(100.0, 200.0), (600.0, 200.0)],
    (x, _) => coast.tide + if x == 250.0 { -1.0 } else { 6.0 },
  )

  found = coast.forecast(edit sea, drawn.swell(0.5))
  expect found[0].height > 0.0 and found[1].storms.is_empty() == not is_covered
}

// The lagoon is from 3 m to 54 m deep, and half the wavelength of 10 s swell is 78 m.
test "no swell gets into a lagoon, from any direction" (drawn: Drawn, bearing: u8) {
  coast = Coast { ..drawn.coast(8, 4), packets: 40 }
  depth = 3.0 + F64(drawn.depth) / 5.0
  var sea = coast.sea(west, [(600.0, 200.0)], (x, _) => if x == 250.0 { -1.0 } else { depth })
  swell = Swell {
    storm: 1,
    height: 1.0,
    period: 10.0 + F64(drawn.period) / 16.0,
    angle: degrees_of(bearing).to_radians(),
  }

  expect coast.forecast(edit sea, swell)[0].storms.is_empty()
}
