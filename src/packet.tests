import ./coasts { angled, at, beach, ocean, sounded }

const calm = Conditions { tide: 0.0 }

fn swell(period: Period, position: Vector, degrees: F64) -> Packet {
  Packet.new(period, position, angled(degrees))
}

fn Packet.run(edit self, map: DepthMap, seconds: F64, conditions: Conditions = calm) -> Ending? {
  @travel(map, conditions, seconds, (_, _) => {})
}

test "in deep water a packet goes straight, and a longer period goes further" {
  var short = swell(8.0, at(100.0, 700.0), 0.0), long = swell(16.0, at(100.0, 700.0), 0.0)
  expect short.run(ocean(), 600.0) is none and long.run(ocean(), 600.0) is none
  expect short.position.x.is_near(3845.9, 0.1) and short.position.y == 700.0
  expect long.position.x.is_near(7591.7, 0.1) and long.position.y == 700.0
}

test "a packet leaves by any edge" {
  var packet = swell(12.0, at(5000.0, 5000.0), each(0.0, 45.0, 90.0, 180.0, 270.0))
  expect packet.run(ocean(), 3600.0) == :off_map
}

test "a packet turns toward a straight beach as Snell's law says" {
  degrees = each(-40.0, 10.0, 45.0)
  var packet =
    swell(each(7.0, 14.0), at(100.0, if degrees < 0.0 { 9000.0 } else { 500.0 }), degrees)
  constant = packet.heading.y / waves.shoaling(packet.period, 158.0).crest_ratio
  ending = packet.travel(beach(), calm, 3600.0, (now, _) => {
    depth = (8000.0 - now.position.x) / 50.0
    if depth > 1.5 {
      expect now.heading.y.is_near(constant * waves.shoaling(now.period, depth).crest_ratio, 0.002)
    }
  })

  expect ending == :ashore
  expect packet.heading.x > 0.98
}

test "a higher tide lets a packet further up the beach" {
  tide = each(-2.0, 0.0, 3.0)
  var packet = swell(12.0, at(6000.0, 5000.0), 0.0)
  expect packet.run(beach(), 3600.0, Conditions { ..calm, tide }) == :ashore
  expect 7975.0 + tide * 50.0 <= packet.position.x <= 8000.0 + tide * 50.0
}

test "nothing slips through a diagonal wall that's one cell thick" {
  map = sounded(12, 12, 100.0, (x, y) => if x + y == 1200.0 { -5.0 } else { 4000.0 })
  for degrees in 0..=90 {
    var packet = swell(6.0, at(300.0, 300.0), F64(degrees))
    expect packet.run(map, 3600.0) == :ashore
    expect packet.position.x + packet.position.y < 1200.0
  }
}

table Ground | depth: F64 {
  cliff      | -300.0
  flats      | -0.5
  film       | 0.01
  reef       | 2.0
  shelf      | 30.0
  abyss      | 20000.0
}

fn rugged(ground: [Ground; 16]) -> DepthMap {
  sounded(
    4,
    4,
    100.0,
    (x, y) => ground[(y / 100.0).to_int_clamped() * 4 + (x / 100.0).to_int_clamped()].depth,
  )
}

test "no point of a path is on land" (ground: [Ground; 16], x: u8, y: u8, bearing: u8) {
  tide = each(0.0, 1.0)
  var packet = swell(15.0, at(F64(x) * 1.5, F64(y) * 1.5), F64(bearing) * 1.40625)
  _ = packet.travel(rugged(ground), Conditions { ..calm, tide }, 600.0, (_, leg) => {
    for step in 0..=16 {
      point = leg.from.plus(leg.to.minus(leg.from).times(F64(step) / 16.0))
      expect point.x.is_finite() and point.y.is_finite()
      if (point.x / 100.0).floor().to_int(0, 3) is some(column)
          and (point.y / 100.0).floor().to_int(0, 3) is some(row) {
        expect ground[row * 4 + column].depth + tide > 0.0
      }
    }
  })
}
