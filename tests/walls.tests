// Swell that runs along a wall. The bottom is taken to slope up to any land, so the swell that's
// next to a wall turns ashore.

import swell { Grid, Pulse, Sea, Settings, Spot }
import ./helpers { degrees_of, westerly }

// The height 1 km up a straight channel, as a share of that in open water of the same depth. The
// channel is this many cells wide, at an angle counterclockwise from east. The spot is one cell
// wide, and on its middle line.
fn share_up_channel(cells: F64, degrees: F64, depth: F64, period: F64) -> F64 {
  (east, north) = (degrees.to_radians().cos(), degrees.to_radians().sin())
  heights = [cells * 50.0, F64.infinity()].map(half_width => {
    depths = List.filled_by(25 * 25, index => {
      (x, y) = (F64(index % 25 - 12) * 100.0, F64(index / 25 - 12) * 100.0)
      if (y * east - x * north).abs() < half_width { depth } else { -5.0 }
    })

    var sea = Sea.new(
      Grid { columns: 25, rows: 25, cell_size: 100.0, depths },
      [Spot { x: 1250.0 + 1000.0 * east, y: 1250.0 + 1000.0 * north, radius: 50.0 }],
      Settings { packets_per_hour: 120 },
    )

    sea.add_pulse(Pulse {
      ..westerly,
      x: 1250.0 - 2000.0 * east,
      y: 1250.0 - 2000.0 * north,
      width: 600.0,
      direction: (270.0 - degrees).floor_mod(360.0),
      height: 1.0,
      period,
    })

    _ = sea.advance(0.0)
    sea.advance(0.0)[0].height
  })

  heights[0] / heights[1]
}

test "swell next to a wall turns ashore, so little gets up a channel that's one cell wide" {
  expect share_up_channel(1.0, each(0.0, 90.0), 20.0, 15.0) < 0.5
}

test "along the grid, one cell between a spot and each wall is enough" {
  degrees = each(0.0, 90.0, 180.0, 270.0)
  expect share_up_channel(3.0, degrees, each(4.0, 20.0), 15.0).is_near(1.0, 0.01)
}

test "at any bearing, two cells between a spot and each wall are enough" (
  bearing: u8,
  depth: u8,
  period: u8,
) {
  set_time_limit(120s)
  share =
    share_up_channel(5.0, degrees_of(bearing), 3.0 + F64(depth) / 4.0, 6.0 + F64(period) / 16.0)
  expect share.is_near(1.0, 0.01)
}
