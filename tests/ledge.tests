// Swell that comes aslant over a straight drop-off, such as the edge of an atoll on a coarse map.
// Whatever the slope's shape, the textbook gives the swell behind it from the two depths alone.

import swell { Grid, Pulse, Report, Sea, Settings, Spot }
import ./helpers { westerly }
import ./textbook { Swell }

// The floor rises from `deep` to `shallow` across this many cells of 100 m, and is level after.
data Ledge { deep: F64, shallow: F64, cells: Int }

// The report from 2 km behind a ledge that faces west, and the number of packets that broke. The
// swell has ten packets across each cell, which is what the README asks for over an uneven floor.
fn behind(ledge: Ledge, swell: Swell) -> (Report, Int) {
  depths = List.filled_by(36 * 80, index => {
    share = (F64(index % 36 - 2) / F64(ledge.cells)).clamp(0.0, 1.0)
    ledge.deep + (ledge.shallow - ledge.deep) * share
  })

  // The front only meets the map's deep edge, and its middle ray passes the spot.
  turned = swell.at(ledge.shallow, ledge.deep).angle
  spot = Spot { x: 3200.0, y: 4000.0 + 2800.0 * turned.tan(), radius: 300.0 }
  grid = Grid { columns: 36, rows: 80, cell_size: 100.0, depths }
  var sea = Sea.new(grid, [spot], Settings { packets_per_hour: 320 })
  sea.add_pulse(Pulse {
    ..westerly,
    storm: swell.storm,
    x: -2000.0 * swell.angle.cos(),
    y: 4000.0 - 2000.0 * swell.angle.sin(),
    width: 2000.0,
    direction: swell.direction(),
    height: swell.height,
    period: swell.period,
  })

  _ = sea.advance(0.0)
  (sea.advance(0.0)[0], sea.census().broken)
}

test "swell turns where the deep ocean meets a shelf" {
  swell = Swell { storm: 1, height: 1.0, period: 14.0, angle: 45.0.to_radians() }
  (found, _) = behind(Ledge { deep: 4000.0, shallow: 5.0, cells: 1 }, swell)
  expect found.direction is some(from) and from.is_near(257.1, 0.5)
  expect found.height.is_near(1.09, 0.02)
}

data Drawn { deep: u8, shallow: u8, cells: u8, period: u8, angle: i8 }

// The deep side is from 15 m to 10 km down, and the slope is from one cell to eight across.
fn Drawn.ledge(self) -> Ledge {
  Ledge {
    deep: 15.0 * 1.026.powi(@deep),
    shallow: 2.0 + F64(@shallow) / 20.0,
    cells: 1 + @cells % 8,
  }
}

// The map's edge may be shallow, and swell isn't turned there. So its angle is the one at the edge.
fn Drawn.swell(self, height: F64) -> Swell {
  angle = (F64(@angle) * 0.4).to_radians()
  Swell { storm: 1, height, period: 6.0 + F64(@period) / 20.0, angle }
}

test "behind any ledge, swell has turned as Snell's law says" (drawn: Drawn) {
  (ledge, swell) = (drawn.ledge(), drawn.swell(0.1))
  expected = swell.at(ledge.shallow, ledge.deep).direction()
  expect behind(ledge, swell).0.direction is some(from) and from.is_near(expected, 0.5)
}

test "swell that's well under the limit behind a ledge doesn't break" {
  ledge = Ledge { deep: 1000.0, shallow: 5.0, cells: 1 }
  (found, broken) =
    behind(ledge, Swell { storm: 1, height: 3.5, period: 8.0, angle: 45.0.to_radians() })
  expect found.height.is_near(3.12, 0.05) and broken == 0
}

test "behind any ledge, swell that's under the limit is whole" (drawn: Drawn, share: u8) {
  ledge = drawn.ledge()

  // Swell is shoaled as it comes over the map's edge, though it isn't turned.
  at_edge = Swell { ..drawn.swell(1.0), angle: 0.0 }.at(ledge.deep, 10_000.0).height
  growth = drawn.swell(at_edge).at(ledge.shallow, ledge.deep).height

  // It gets to the first shallow cell before it has turned and spread, so it has to fit both ways.
  height = 0.78 * ledge.shallow * (0.5 + F64(share) / 640.0) / max(max(at_edge, 1.0), growth)
  (found, broken) = behind(ledge, drawn.swell(height))
  expect broken == 0 and (found.height / height / growth).is_near(1.0, 0.02)
}

// The height behind a slope that lies at an angle to the grid, whose corners focus the swell. The
// swell is a westerly, which is given as this many pulses.
fn behind_slanting(ledge: Ledge, slant: F64, height: F64, period: F64, pulses: Int) -> F64 {
  depths = List.filled_by(30 * 30, index => {
    ahead = F64(index % 30 - 15) * slant.cos() + F64(index / 30 - 15) * slant.sin()
    share = (1.0 + ahead / F64(ledge.cells)).clamp(0.0, 1.0)
    ledge.deep + (ledge.shallow - ledge.deep) * share
  })

  grid = Grid { columns: 30, rows: 30, cell_size: 20.0, depths }
  spot = Spot { x: 500.0, y: 300.0, radius: 100.0 }
  var sea = Sea.new(grid, [spot], Settings { packets_per_hour: 160 })
  for _ in 0..pulses {
    sea.add_pulse(Pulse {
      ..westerly,
      x: -10.0,
      y: 300.0,
      width: 320.0,
      height: height / F64(pulses).sqrt(),
      period,
    })
  }

  _ = sea.advance(0.0)
  sea.advance(0.0)[0].height
}

test "behind a slanting ledge, a swell is as high in one pulse as in four" (
  drawn: Drawn,
  share: u8,
) {
  ledge = drawn.ledge()
  Swell { angle, period, .. } = drawn.swell(1.0)
  height = 0.78 * ledge.shallow * (0.4 + F64(share) / 256.0)
  one = behind_slanting(ledge, angle / 2.0, height, period, 1)
  four = behind_slanting(ledge, angle / 2.0, height, period, 4)
  expect (one / four).is_near(1.0, 0.02)
}
