// Whole forecasts on drawn coasts, against a flood fill that says where swell could get to.

import swell { Edges, Grid, Pulse, Sea, Settings, Spot }
import ./helpers { aimed_at }

table Ground | depth: F64 {
  cliff      | -300.0
  flats      | -0.5
  reef       | 2.0
  deep       | 400.0
}

const side = 6

// The cells that water joins to the western column, through their sides.
fn flooded(depths: [F64], tide: F64) -> List<Bool> {
  var is_flooded = List.filled_by(side * side, index => index % side == 0)
  for _ in 0..side * side {
    for index, depth in depths {
      (column, row) = (index % side, index / side)
      is_beside = (column > 0 and is_flooded[index - 1])
        or (column < side - 1 and is_flooded[index + 1])
        or (row > 0 and is_flooded[index - side])
        or (row < side - 1 and is_flooded[index + side])
      if is_beside and depth + tide > 0.0 { is_flooded[index] = true }
    }
  }

  is_flooded
}

// The western column is open sea, and the rest of the rim is a cliff, so that swell from outside
// the map has one way in. Each cell has a spot, whose circle takes in its neighbors.
test "no swell is reported in water that land cuts off from the sea" (
  ground: [Ground; 16],
  angle: i8,
  radius: u8,
  marked: Edges,
) {
  open_edges = each(Edges {}, marked)
  (band, packets_per_hour) = each((0.0, 30), (6.0, 150))
  depths = List.filled_by(side * side, index => {
    (column, row) = (index % side, index / side)
    is_rim = column == side - 1 or row == 0 or row == side - 1
    if column == 0 {
      400.0
    } else if is_rim {
      -300.0
    } else {
      ground[(row - 1) * 4 + column - 1].depth
    }
  })

  spots = List.filled_by(side * side, index => Spot {
    x: F64(index % side) * 100.0 + 50.0,
    y: F64(index / side) * 100.0 + 50.0,
    radius: 50.0 + F64(radius),
  })

  grid = Grid { columns: side, rows: side, cell_size: 100.0, depths }
  var sea = Sea.new(grid, spots, Settings { packets_per_hour, open_edges })
  sea.add_pulse(Pulse {
    ..aimed_at(0.0, 0.0, 270.0 + F64(angle) / 2.0, 2000.0),
    width: 10_000.0,
    period: 12.0,
    period_below: band,
    period_above: band,
    scatter: 5.0 * band,
  })

  // The tide only rises, since an ebb could shut swell in.
  for tide in [0.0, 1.0] {
    is_flooded = flooded(depths, tide)
    found = sea.advance(tide)
    for index, report in found {
      if not is_flooded[index] { expect report.height == 0.0 and report.storms.is_empty() }
      if index % side == 0 { expect report.height > 0.0 }
    }

    census = sea.census()
    expect census.traveling + census.broken + census.faded + census.off_map
      == packets_per_hour * sea.hour()
  }
}
