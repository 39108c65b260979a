import ./coasts { sounded }
import ./fleet { Fleet }
import ./leg { Leg }
import ./pulse { Pulse }
import /tests/helpers { aimed_at, degrees_of }

const side = 20

// Adds a leg's energy × seconds to the cells that it's in. This shares nothing with the survey's
// way of measuring.
fn add_exposure(edit totals: [F64], packet: Packet, leg: Leg) {
  for part in 0..8 {
    point = leg.from.plus(leg.to.minus(leg.from).times((F64(part) + 0.5) / 8.0))
    if (point.x / 50.0).floor().to_int(0, side - 1) is some(column)
        and (point.y / 50.0).floor().to_int(0, side - 1) is some(row) {
      totals[row * side + column] += packet.energy * leg.seconds / 8.0
    }
  }
}

data Drawn { height: u8, period: u8, angle: i8 }

// The highest that the swell is in any cell of a round shoal, as a share of that cell's
// limit. The water is a meter deeper than `top` at `breadth` from the middle.
fn worst_cell(
  swells: [Drawn],
  bearing: F64,
  middle: F64,
  top: F64,
  breadth: F64,
  band: F64 = 0.0,
) -> F64 {
  map = sounded(
    side,
    side,
    50.0,
    (x, y) => min(top + ((x - middle).hypot(y - middle) / breadth).powi(2), 40.0),
  )

  var sources = List<Source>()
  for number, swell in swells {
    direction = (bearing + F64(swell.angle) / 4.0).floor_mod(360.0)
    sources.push(
      Source.new(
        Pulse {
          ..aimed_at(500.0, 500.0, direction, 800.0),
          storm: number,
          width: 800.0,
          height: 1.0 + F64(swell.height) / 128.0,
          period: 8.0 + F64(swell.period) / 25.0,
          period_below: band,
          period_above: band,
          scatter: 5.0 * band,
        },
        map,
        number,
      )
    )
  }

  var moving = Fleet.new(), totals = List<F64>()
  for _ in 0..2 {
    var conditions = Conditions {
      tide: 0.0,
      breaking_fraction: 0.78,
      fade_height: 0.01,
      halving_distance: 1e7,
    }

    totals = List.filled(side * side, 0.0)
    conditions.surf =
      find_surf(Swell { packets: moving.packets, sources, count: 200 }, map, conditions)
    moving.travel(map, conditions, (packet, leg) => add_exposure(edit totals, packet, leg))
    for source in sources {
      moving.launch(
        source,
        200,
        map,
        conditions,
        (packet, leg) => add_exposure(edit totals, packet, leg),
      )
    }
  }

  var worst = 0.0
  for index, total in totals {
    worst = max(worst, (total / (2500.0 * 3600.0)).sqrt() / (0.78 * map.depths[index]))
  }

  worst
}

// A report is held to its own limit whatever the packets carry, so this looks at the packets.
test "over a shoal that focuses swell, no cell's swell is much over its limit" (
  swells: [Drawn; 3],
  bearing: u8,
  shift: u8,
  top: u8,
  breadth: u8,
) {
  set_time_limit(120s)
  middle = 500.0 + F64(shift) / 5.0
  worst = worst_cell(
    swells,
    degrees_of(bearing),
    middle,
    2.0 + F64(top) / 100.0,
    50.0 + 3.0 * F64(breadth),
  )
  expect 0.4 < worst < 1.1
}

test "over a shoal that focuses banded swell, no cell's swell is much over its limit" {
  set_time_limit(120s)
  swells = [
    Drawn { height: 250, period: 200, angle: 0 },
    Drawn { height: 100, period: 50, angle: 90 },
  ]
  worst =
    worst_cell(swells, each(0.0, 110.0, 225.0), 520.0, 2.5, each(100.0, 500.0), each(0.01, 4.0))
  expect worst.is_near(1.0, 0.02)
}
