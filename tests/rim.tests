// The ends of a packet's path: where it's launched, and where it enters and leaves the map.

import swell { Grid, Pulse, Sea, Settings, Spot }
import ./helpers { settled, westerly }

// A map of 20 by 10 cells of 500 m. It's deep, apart from a reef that allows waves of 0.78 m.
fn sea_with(spots: [Spot], is_reef: fn(Int, Int) -> Bool) -> Sea {
  depths = List.filled_by(200, index => if is_reef(index % 20, index / 20) { 1.0 } else { 4000.0 })
  grid = Grid { columns: 20, rows: 10, cell_size: 500.0, depths }
  Sea.new(grid, spots, Settings { packets_per_hour: 200 })
}

const nearby = Pulse { ..westerly, x: -1000.0, y: 2500.0, width: 2000.0 }

test "swell breaks on the reef that it's launched on, however little of that is ahead" {
  var sea = sea_with([Spot { x: 5000.0, y: 2500.0, radius: 500.0 }], (column, _) => column == 4)
  count = each(1, 16)
  pulse = Pulse { ..nearby, x: each(2100.0, 2400.0, 2490.0), height: 2.0 / F64(count).sqrt() }
  expect settled(edit sea, List.filled(count, pulse))[0].height.is_near(0.78, 0.02)
}

test "swell that leaves the map just short of a reef isn't broken" {
  var sea = sea_with([], (column, row) => column == 4 and row == 9)
  _ = settled(edit sea, [
    Pulse { ..nearby, x: 1300.0, y: 4350.0, width: 40.0, direction: 225.0, period: 5.0 },
  ])
  expect sea.census().broken == 0 and sea.census().off_map > 300
}

test "a spot at the edge where swell leaves the map reads the swell that was sent" {
  var sea = sea_with([Spot { x: 9990.0, y: 2500.0, radius: 100.0 }], (_, _) => false)
  expect settled(edit sea, [Pulse { ..nearby, x: 130.0 }])[0].height.is_near(2.0, 0.05)
}
