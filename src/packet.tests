import ./coasts { angled, at, beach, ocean, sounded }
import /tests/helpers { degrees_of }

const calm = Conditions {
  tide: 0.0,
  breaking_fraction: 0.78,
  fade_height: 1e-6,
  halving_distance: 1e12,
}

fn swell(period: Period, position: Vector, degrees: F64, height: F64 = 1.0) -> Packet {
  Packet.new(Launch {
    storm: 1,
    pulse: 0,
    period,
    position,
    heading: angled(degrees),
    height,
    area: 1.0,
    widening: 0.0,
  })
}

fn Packet.run(edit self, map: DepthMap, seconds: F64, conditions: Conditions = calm) -> Ending? {
  @travel(map, conditions, seconds, (_, _) => {})
}

test "in deep water a packet goes straight, and a longer period goes further" {
  var short = swell(8.0, at(100.0, 700.0), 0.0), long = swell(16.0, at(100.0, 700.0), 0.0)
  expect short.run(ocean(), 600.0) is none and long.run(ocean(), 600.0) is none
  expect short.position.x.is_near(3845.9, 0.1) and short.position.y == 700.0
  expect long.position.x.is_near(7591.7, 0.1) and long.position.y == 700.0
}

// The floor is uneven, but deep for any of these periods. A packet may start on the map or off it.
test "in an hour of deep water, a packet goes 2,809 m for each second of its period" (
  floor: [u8; 16],
  period: u8,
  bearing: u8,
  distance: u8,
) {
  map = sounded(
    40,
    40,
    10_000.0,
    (x, y) => 4000.0 + 20.0 * F64(floor[(x * 3.0 + y * 7.0).to_int_clamped() / 10_000 % 16]),
  )
  degrees = degrees_of(bearing)
  start = at(200_000.0, 200_000.0).minus(angled(degrees).times(F64(distance) * 1500.0))
  var packet = swell(1.0 + F64(period) * 49.0 / 255.0, start, degrees)
  expect packet.run(map, 3600.0) is none
  expected = start.plus(angled(degrees).times(2809.3983 * packet.period))
  expect packet.position.minus(expected).length() < 0.01
}

test "a packet leaves by any edge" {
  var packet = swell(12.0, at(5000.0, 5000.0), each(0.0, 45.0, 90.0, 180.0, 270.0))
  expect packet.run(ocean(), 3600.0) == :off_map
}

test "a packet turns toward a straight beach as Snell's law says" {
  degrees = each(-40.0, 10.0, 45.0)
  var packet =
    swell(each(7.0, 14.0), at(100.0, if degrees < 0.0 { 9000.0 } else { 500.0 }), degrees)
  constant = packet.heading.y / waves.shoaling(packet.period, 158.0).crest_ratio
  ending = packet.travel(beach(), calm, 3600.0, (now, _) => {
    depth = (8000.0 - now.position.x) / 50.0
    if depth > 1.5 {
      expect now.heading.y.is_near(constant * waves.shoaling(now.period, depth).crest_ratio, 0.002)
    }
  })

  expect ending == :ashore
  expect packet.heading.x > 0.98
}

test "a higher tide lets a packet further up the beach" {
  tide = each(-2.0, 0.0, 3.0)
  var packet = swell(12.0, at(6000.0, 5000.0), 0.0)
  expect packet.run(beach(), 3600.0, Conditions { ..calm, tide }) == :ashore
  expect 7975.0 + tide * 50.0 <= packet.position.x <= 8000.0 + tide * 50.0
}

test "nothing slips through a diagonal wall that's one cell thick" {
  map = sounded(12, 12, 100.0, (x, y) => if x + y == 1200.0 { -5.0 } else { 4000.0 })
  for degrees in 0..=90 {
    var packet = swell(6.0, at(300.0, 300.0), F64(degrees))
    expect packet.run(map, 3600.0) == :ashore
    expect packet.position.x + packet.position.y < 1200.0
  }
}

table Ground | depth: F64 {
  cliff      | -300.0
  flats      | -0.5
  film       | 0.01
  reef       | 2.0
  shelf      | 30.0
  abyss      | 20000.0
}

fn rugged(ground: [Ground; 16]) -> DepthMap {
  sounded(
    4,
    4,
    100.0,
    (x, y) => ground[(y / 100.0).to_int_clamped() * 4 + (x / 100.0).to_int_clamped()].depth,
  )
}

test "no point of a path is on land, and no energy is made" (
  ground: [Ground; 16],
  x: u8,
  y: u8,
  bearing: u8,
) {
  tide = each(0.0, 1.0)
  var packet = swell(15.0, at(F64(x) * 1.5, F64(y) * 1.5), degrees_of(bearing))
  _ = packet.travel(rugged(ground), Conditions { ..calm, tide }, 600.0, (now, leg) => {
    expect now.height.is_finite() and 0.0 <= now.energy <= 1.0
    for step in 0..=16 {
      point = leg.from.plus(leg.to.minus(leg.from).times(F64(step) / 16.0))
      expect point.x.is_finite() and point.y.is_finite()
      if (point.x / 100.0).floor().to_int(0, 3) is some(column)
          and (point.y / 100.0).floor().to_int(0, 3) is some(row) {
        expect ground[row * 4 + column].depth + tide > 0.0
      }
    }
  })
}

test "breaking doesn't change a packet's hour, or any cell that it crosses" (
  ground: [Ground; 16],
  cuts: [u8; 16],
  x: u8,
  y: u8,
  bearing: u8,
) {
  map = rugged(ground)
  var breaking = Conditions { ..calm, fade_height: 0.0, surf: surf.calm(4) }
  for index, cut in cuts {
    share = 1.0 - F64(cut) / 256.0
    breaking.surf.put(Cell { column: index % 4, row: index / 4 }, Cut { most: share, kept: share })
  }

  unbreaking = Conditions { ..calm, fade_height: 0.0, breaking_fraction: F64.infinity() }
  seconds = each(20.0, 3600.0)
  packet = swell(15.0, at(F64(x) * 2.0 - 50.0, F64(y) * 1.5), degrees_of(bearing), 5.0)
  var real = copy packet, scout = copy packet
  var real_ends = List<Vector>(), scout_ends = List<Vector>()
  ending = real.travel(map, breaking, seconds, (_, leg) => real_ends.push(leg.to))
  expect ending == scout.travel(map, unbreaking, seconds, (_, leg) => scout_ends.push(leg.to))
  expect real.ray() == scout.ray() and real.width == scout.width and not scout.has_broken

  // A leg is shown in two parts where it breaks, so the real packet has more of them.
  expect scout_ends.all(end => real_ends.has(end))
}

// How far a straight line goes before it's inside a square of side 1, if it ever is.
fn distance_to_square(start: Vector, heading: Vector, corner: Vector) -> F64? {
  xs = [corner.x, corner.x + 1.0].map(x => (x - start.x) / heading.x).sorted_by(x => x)
  ys = [corner.y, corner.y + 1.0].map(y => (y - start.y) / heading.y).sorted_by(y => y)
  enters = max(max(xs[0], ys[0]), 0.0)
  if enters < min(xs[1], ys[1]) { enters } else { none }
}

// The water is so deep that the path is straight. The rim of the map is land, or a film of water
// that takes nearly all of a swell's energy, and so are some of the cells inside it.
test "swell crosses all the deep water ahead of it at its full height, and no more" (
  is_shore: [Bool; 9],
  x: u8,
  y: u8,
  bearing: u8,
) {
  size = each(0.1, 500.0, 1e6)
  shore = each(Ground.cliff, :film)
  inner = [0, 1, 2, 3, 4, 5, 6, 7, 8].filter(index => index == 4 or not is_shore[index])
  deep = inner.map(index => at(F64(index % 3 + 1), F64(index / 3 + 1)))
  map = sounded(5, 5, size, (east, north) => {
    if deep.has(at((east / size).floor(), (north / size).floor())) { 20000.0 } else { shore.depth }
  })

  start = at(2.0 + (F64(x) + 0.3) / 256.0, 2.0 + (F64(y) + 0.6) / 256.0)
  var packet = swell(8.0, start.times(size), F64(bearing) * 1.41 + 0.1)
  corners = List.filled_by(25, index => at(F64(index % 5), F64(index / 5)))
  ahead = corners
    .filter(corner => not deep.has(corner))
    .filter_map(corner => distance_to_square(start, packet.heading, corner))

  var crossed = 0.0
  _ = packet.travel(map, calm, size, (now, leg) => {
    if now.energy > 0.99 { crossed += leg.to.minus(leg.from).length() / size }
  })

  expect ahead.min_by(distance => distance) is some(nearest) and crossed.is_near(nearest, 1e-4)
}

// The water is so deep that the path is straight, up to the first reef.
test "a packet breaks just if its path meets a reef, and its legs end at the map's edge" (
  is_reef: [Bool; 16],
  x: u8,
  y: u8,
  bearing: u8,
) {
  var ground = [Ground.abyss; 16]
  for index, is_one in is_reef {
    if is_one { ground[index] = :reef }
  }

  start = at((F64(x) + 0.3) / 64.0, (F64(y) + 0.6) / 64.0)
  var packet = swell(3.0, start.times(100.0), F64(bearing) * 1.41 + 0.1, 3.0)
  heading = packet.heading
  var end = packet.position, seconds = 0.0
  _ = packet.travel(rugged(ground), calm, 3600.0, (_, leg) => {
    end = leg.to
    seconds += leg.seconds
  })

  var meets_reef = false
  for index, is_one in is_reef {
    corner = at(F64(index % 4), F64(index / 4))
    if is_one and distance_to_square(start, heading, corner) is not none { meets_reef = true }
  }

  expect packet.has_broken == meets_reef
  if not meets_reef {
    expect max((end.x - 200.0).abs(), (end.y - 200.0).abs()).is_near(200.0, 1e-6)
    expect end.minus(start.times(100.0)).length().is_near(seconds * waves.deep_speed(3.0), 1e-6)
  }
}

// Rounding can put such a packet in one row, and just beyond that row's edge. A heading that's
// worked out from a compass point isn't quite along the row, either.
test "swell that runs along the edge of a row goes right up to the land, and never backward" {
  size = each(0.1, 30.87, 92.6, 463.3)
  is_eastward = each(true, false)
  map = sounded(9, 60, size, (x, _) => if 4.0 < x / size < 5.0 { -5.0 } else { 4000.0 })
  for row in 1..60 {
    for nudge in [1.0 - F64.epsilon() / 2.0, 1.0, 1.0 + F64.epsilon()] {
      start = at(size * if is_eastward { 3.3 } else { 5.7 }, F64(row) * size * nudge)
      for drift in [-2e-16, 0.0, 2e-16] {
        var packet = swell(8.0, start, 0.0)
        packet.heading = at(if is_eastward { 1.0 } else { -1.0 }, drift)
        ending = packet.travel(map, calm, 3600.0, (_, leg) => { expect leg.seconds >= 0.0 })
        expect ending == :ashore
        expect (packet.position.x / size).is_near(if is_eastward { 4.0 } else { 5.0 }, 1e-6)
      }
    }
  }
}

test "on a straight beach, the height follows the textbook's shoaling and refraction" {
  degrees = each(0.0, 45.0)
  var packet = swell(10.0, at(100.0, 500.0), degrees, 0.5)
  _ = packet.travel(beach(), calm, 3600.0, (now, leg) => {
    depth = (8000.0 - (leg.from.x + leg.to.x) / 2.0) / 50.0
    if depth > 2.0 {
      shoaling = 1.0 / waves.shoaling(10.0, depth).energy_ratio.sqrt()
      refraction = (angled(degrees).x / now.heading.x).sqrt()
      expect now.height.is_near(0.5 * shoaling * refraction, 0.003)
    }
  })
}

test "a strip widens as the rays beside it part" {
  shoal = sounded(
    100,
    100,
    50.0,
    (x, y) => 60.0 - 45.0 * (-(at(x, y).minus(at(2000.0, 2500.0)).length() / 700.0).powi(2)).exp(),
  )
  y = each(3200.0, 3400.0)
  var middle = swell(14.0, at(10.0, y), 0.0)
  var left = swell(14.0, at(10.0, y + 5.0), 0.0), right = swell(14.0, at(10.0, y - 5.0), 0.0)
  _ = (middle.run(shoal, 300.0), left.run(shoal, 300.0), right.run(shoal, 300.0))

  width = left.position.minus(right.position).dot(middle.heading.left()) / 10.0
  expect width > 1.3
  expect middle.height.is_near(1.0 / (width * middle.energy_ratio).sqrt(), 0.01)
}

test "a packet that sets out along the crest of a narrow reef breaks on it" {
  map = sounded(4, 4, 100.0, (x, y) => if (x < 100.0 and y > 200.0) or (x < 200.0 and y > 300.0) {
    2.0
  } else {
    20000.0
  })

  var packet = swell(3.0, at(0.47, 346.25), 91.75, 3.0)
  _ = packet.run(map, 3600.0)
  expect packet.has_broken
}

// The ridge is two cells wide. Its sides only turn swell back to the crest, so no strip gets wider.
test "along the crest of any ridge, a packet keeps its height" (crest: u8, sides: u8, period: u8) {
  depth = 2.0 + F64(crest) / 10.0
  map = sounded(20, 4, 100.0, (_, y) => if 100.0 < y < 300.0 {
    depth
  } else {
    depth * 1.025.powi(sides)
  })

  var packet = swell(6.0 + F64(period) / 16.0, at(0.0, 200.0), 0.0, 0.5)
  expect packet.run(map, 3600.0) == :off_map
  expect packet.height.is_near(0.5 / waves.shoaling(packet.period, depth).energy_ratio.sqrt(), 0.01)
}

// The floor is the same on both sides of the packet, so it goes straight however its strip widens.
test "a packet has a height and an area, however long the floor that widens it" (
  floor: [(u8, u8); 4],
  period: u8,
) {
  map = sounded(3000, 3, 8.0, (x, y) => {
    (middle, sides) = floor[(x / 8.0).to_int_clamped() % 4]
    2.0 + F64(if y == 12.0 { middle } else { sides }) / 10.0
  })

  var packet = swell(6.0 + F64(period) / 16.0, at(0.0, 12.0), 0.0)
  expect packet.run(map, 36_000.0) == :off_map
  expect packet.height > 0.0 and packet.area().is_finite()
}

// Returns where a packet first breaks on its way straight up the beach.
fn break_point(height: F64, conditions: Conditions) -> F64 {
  var packet = swell(12.0, at(100.0, 5000.0), 0.0, height), place = F64.infinity()
  _ = packet.travel(beach(), conditions, 3600.0, (now, _) => {
    if now.has_broken { place = min(place, now.position.x) }
  })

  place
}

test "waves break at the chosen fraction of the depth, tide included" {
  // A 2 m swell of 12 s has shoaled to 2.7 m by a depth of 3.4 m, which is 170 m from the shore.
  place = break_point(2.0, calm)
  expect place.is_near(7830.0, 40.0)
  expect break_point(2.0, Conditions { ..calm, tide: 2.0 }).is_near(place + 100.0, 25.0)
  expect break_point(2.0, Conditions { ..calm, breaking_fraction: 0.4 }) < place - 75.0
  expect break_point(4.0, calm) < place - 75.0
}

test "a wave that only reaches the limit doesn't break" {
  var packet = swell(10.0, at(0.0, 0.0), 0.0, 2.0)
  packet.limit_height(4.0, Conditions { ..calm, breaking_fraction: 0.5 })
  expect not packet.has_broken
  packet.limit_height(2.0, Conditions { ..calm, breaking_fraction: 0.5 })
  expect packet.has_broken and packet.height == 1.0 and packet.energy == 1.0
}

test "an outer reef takes the top off a swell for good" {
  reef = sounded(60, 4, 50.0, (x, _) => if 1000.0 < x < 1300.0 { 2.0 } else { 20.0 })
  var packet = swell(12.0, at(10.0, 100.0), 0.0, 3.0)
  expect packet.run(reef, 3600.0) == :off_map
  expect packet.has_broken and 0.8 < packet.height < 1.56
}

test "a diagonal reef that's one cell thick breaks a packet that only cuts its corner" {
  map = sounded(12, 12, 100.0, (x, y) => if x + y == 1200.0 { 1.0 } else { 4000.0 })
  for degrees in 0..=90 {
    var packet = swell(6.0, at(310.0, 300.0), F64(degrees), 2.0)
    expect packet.run(map, 3600.0) == :off_map and packet.height.is_near(0.78, 1e-6)
  }
}

test "a packet halves with distance, until it fades" {
  conditions = Conditions { ..calm, halving_distance: 2000.0, fade_height: 0.2 }
  var packet = swell(10.0, at(0.0, 700.0), 0.0)
  expect packet.run(ocean(), 4000.0 / waves.deep_speed(10.0), conditions) is none
  expect packet.height.is_near(0.25, 1e-9) and packet.energy.is_near(0.0625, 1e-9)
  expect packet.run(ocean(), 3600.0, conditions) == :faded
  expect 4640.0 < packet.position.x < 4900.0
}

test "a packet crosses the open ocean at its deep-water speed, and goes on over the map" {
  var packet = swell(16.0, at(-50_000.0, 700.0), 0.0)
  expect packet.run(ocean(), 3600.0) is none and packet.position.x.is_near(-5049.7, 0.1)
  expect packet.run(ocean(), 600.0) is none and packet.position.x.is_near(2442.1, 0.1)
}

test "a packet that will never meet the map is off it at once" {
  (position, degrees) =
    each((at(-9e5, 700.0), 180.0), (at(-9e5, 700.0), 5.0), (at(-9e5, -1.0), 0.0))
  var packet = swell(16.0, position, degrees)
  expect packet.run(ocean(), 1.0) == :off_map
}

test "land at the map's edge stops a packet that comes from outside" {
  var packet = swell(16.0, at(20_000.0, 5000.0), 180.0)
  expect packet.run(beach(), 3600.0) == :ashore and packet.position.x == 8500.0
}

test "a packet can fade before it reaches the map" {
  var packet = swell(16.0, at(-9e5, 700.0), 0.0)
  expect packet.run(ocean(), 3600.0, Conditions { ..calm, halving_distance: 1000.0 }) == :faded
}

const open_west = Conditions { ..calm, open_edges: Edges { west: true } }

test "a marked edge changes no arrival time" {
  map = sounded(20, 20, 500.0, (_, _) => 5.0)
  var marked = swell(16.0, at(-3000.0, 700.0), 40.0), plain = swell(16.0, at(-3000.0, 700.0), 40.0)
  var marked_seconds = 0.0, plain_seconds = 0.0
  _ = marked.travel(map, open_west, 600.0, (_, leg) => { marked_seconds += leg.seconds })
  _ = plain.travel(map, calm, 600.0, (_, leg) => { plain_seconds += leg.seconds })
  expect marked.heading.x > plain.heading.x and plain_seconds > 200.0
  expect marked_seconds.is_near(plain_seconds, 1e-9)
}

test "a packet that reaches a marked edge just as its time is up has turned" {
  var packet = swell(16.0, at(-3000.0, 700.0), 40.0)
  map = sounded(20, 20, 500.0, (_, _) => 5.0)
  entry = map.entry(packet.position, packet.heading) else panic("it's aimed at the map")
  seconds = entry.minus(packet.position).length() / waves.deep_speed(16.0)
  expect packet.run(map, seconds * each(1.0 - 2e-16, 1.0, 1.0 + 2e-16), open_west) is none
  expect packet.run(map, 10.0, open_west) is none and packet.heading.x > 0.98
}

test "a packet that has faded on its way isn't brought back by the slope" {
  var packet = swell(16.0, at(-3000.0, 700.0), 0.0, 0.19)
  conditions = Conditions { ..open_west, fade_height: 0.2 }
  expect packet.run(sounded(20, 20, 500.0, (_, _) => 2.0), 3600.0, conditions) == :faded
}

// One of a fan of rays that meet at a point 3 km before `entry`, after it has had 250 s on the map.
fn fanned(map: DepthMap, entry: Vector, degrees: F64, nudge: F64) -> Packet {
  focus = entry.minus(angled(degrees).times(3000.0))
  var packet = swell(14.0, focus.plus(angled(degrees + nudge).times(1000.0)), degrees + nudge, 0.5)
  (packet.widening, packet.fanning) = (1.0 / 1000.0, 1.0 / 1000.0)
  expect packet.run(map, 2000.0 / waves.deep_speed(14.0) + 250.0, open_west) is none
  packet
}

// The strip of the middle one of three such rays, and the gap between the other two, as it was at
// the start and is at the end. A strip is only as wide as its widest, so the floor mustn't focus.
fn strip_and_gap(map: DepthMap, entry: Vector, degrees: F64) -> (F64, F64) {
  middle = fanned(map, entry, degrees, 0.0)
  gap = fanned(map, entry, degrees, 0.05).position
    .minus(fanned(map, entry, degrees, -0.05).position)
  (
    middle.area() * middle.width / middle.energy_ratio,
    gap.dot(middle.heading.left()) / (1000.0 * 0.1.to_radians()),
  )
}

test "behind a marked edge whose depth varies, a strip is as wide as the rays beside it are apart" {
  tilt = each(-0.004, 0.0, 0.004)
  map = sounded(100, 160, 50.0, (_, y) => 25.0 + (y - 4000.0) * tilt)
  (strip, gap) = strip_and_gap(map, at(0.0, 4000.0), each(-50.0, 0.0, 30.0))
  expect (strip / gap).is_near(1.0, 0.01)
}

test "behind a side, a strip is as wide as the rays beside it are apart" {
  slope = each(0.0, 0.003)
  map = sounded(160, 100, 50.0, (x, _) => 25.0 - x * slope)
  (y, degrees) = each((0.0, 20.0), (0.0, 70.0), (5000.0, -45.0))
  (strip, gap) = strip_and_gap(map, at(3000.0, y), degrees)
  expect (strip / gap).is_near(1.0, 0.01)
}

test "swell that comes in over a side is no nearer to fading, and goes on fanning out" {
  map = sounded(160, 100, 50.0, (_, _) => 4.0)
  packet = fanned(map, at(3000.0, 0.0), 70.0, 0.0)
  distance = 3000.0 + 250.0 * packet.speed()
  expect packet.deep_height().is_near(0.5 * (1000.0 / distance).sqrt(), 1e-6)
}

// Two mounds that run into each other, with their tops this far to the east and west of the middle.
fn mounds(apart: F64, top: F64) -> DepthMap {
  sounded(
    40,
    30,
    100.0,
    (x, y) => min(top + (((x - 2000.0).abs() - apart).hypot(y - 1500.0) / 400.0).powi(6), 400.0),
  )
}

// The map is 14 km round.
test "wherever a packet sets out on a bank, it ends before it could have gone twice round the map" (
  apart: u8,
  top: u8,
  x: i8,
  y: i8,
  bearing: u8,
) {
  start = at(2000.0 + F64(x) * 6.0, 1500.0 + F64(y) * 4.0)
  var packet = swell(15.0, start, degrees_of(bearing)), distance = 0.0
  ending = packet.travel(
    mounds(F64(apart) * 3.0, 2.0 + F64(top) / 32.0),
    calm,
    36_000.0,
    (_, leg) => { distance += leg.to.minus(leg.from).length() },
  )

  expect ending is not none and distance < 28_000.0
}

// Its loops go to the left and to the right in turn, so they never add up to a circle.
test "a packet that follows a reef round a figure of eight ends" {
  crest = List.filled_by(200, index => {
    at(2000.0 + 1700.0 * angled(F64(index) * 1.8).x, 1500.0 + 850.0 * angled(F64(index) * 3.6).y)
  })

  map = sounded(40, 30, 100.0, (x, y) => {
    distances = crest.map(point => point.minus(at(x, y)).length()).sorted_by(distance => distance)
    3.0 + (distances[0] / 40.0).powi(2)
  })

  var packet = swell(15.0, at(2000.0, 1500.0), each(40.0, 45.0, 50.0))
  expect packet.run(map, 3600.0) is not none
}
