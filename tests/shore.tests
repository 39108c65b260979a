// Spots that are close to a steep shore.

import swell { Grid, Pulse, Report, Sea, Settings, Spot }
import ./helpers { Chart, sea_over, settled, westerly }

fn chart(quarters: Int) -> Chart { Chart { columns: 20, rows: 10, cell_size: 500.0, quarters } }

// The reports of hour 2 for a westerly of 2 m, which is turned with the map. Each spot is an x and
// a radius, and the depth only depends on the column.
fn steep_shore(spots: [(F64, F64)], quarters: Int, depth: fn(Int) -> F64) -> List<Report> {
  var sea = sea_over(
    chart(quarters),
    Settings {},
    spots.map(((x, radius)) => Spot { x, y: 2500.0, radius }),
    (x, _) => depth((x / 500.0).to_int_clamped()),
  )

  pulse = chart(quarters).pulse(Pulse { ..westerly, x: -10_000.0, y: 2500.0, hours: 8 })
  settled(edit sea, [pulse], hour: 2)
}

test "a spot beside a shore with 20 m of water gets the whole swell" {
  spots = [(7950.0, 50.0), (7975.0, 25.0)]
  for found in steep_shore(spots, 0, column => if column < 16 { 20.0 } else { -5.0 }) {
    expect 1.9 <= found.height <= 2.3
  }
}

test "a spot under a cliff gets the whole swell, whichever way the cliff faces" {
  quarters = each(0..4)
  spots = [(7900.0, 100.0), (7975.0, 25.0)]
  for found in steep_shore(spots, quarters, column => if column < 16 { 400.0 } else { -5.0 }) {
    expect found.height.is_near(2.0, 0.02) and found.storms.map(part => part.storm) == [1]
    expect found.direction is some(from)
      and (from - 90.0 * F64(quarters)).floor_mod(360.0).is_near(270.0, 1e-6)
  }
}

test "swell reaches the front of a wall, and the water behind it is flat" {
  spots = [(7900.0, 100.0), (7975.0, 25.0), (8525.0, 25.0)]
  found = steep_shore(spots, 0, column => if column == 16 { -5.0 } else { 400.0 })
  expect found[0].height.is_near(2.0, 0.02) and found[1].height.is_near(2.0, 0.02)
  expect found[2].height == 0.0 and found[2].storms.is_empty()
}

test "a spot in deep water doesn't read the whitewater of the ledge behind it" {
  found = steep_shore([(7975.0, 25.0)], 0, column => if column < 16 { 400.0 } else { 0.3 })[0]
  expect found.height.is_near(2.0, 0.1) and not found.is_breaking
}

test "a spot on a channel that's much narrower than its circle reads the swell in the channel" {
  depths = List.filled_by(100 * 100, index => if index / 100 == 50 { 4000.0 } else { -5.0 })
  grid = Grid { columns: 100, rows: 100, cell_size: 20.0, depths }
  spot = Spot { x: 1000.0, y: 1010.0, radius: 900.0 }
  var sea = Sea.new(grid, [spot], Settings { packets_per_hour: 20 })
  sea.add_pulse(Pulse { ..westerly, x: -1000.0, y: 1010.0, width: 40.0 })

  _ = sea.advance(0.0)
  expect sea.advance(0.0)[0].height.is_near(2.0, 0.01)
}
