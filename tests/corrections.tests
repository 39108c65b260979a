// Spots that are corrected. To be quick, these send few packets.

import swell { Grid, Sea, Settings, Spot }

const middle = Spot { x: 5000.0, y: 5000.0, radius: 2000.0 }

// A map of 10 by 10 cells of 1,000 m.
fn sea_over(depths: [F64], spots: [Spot]) -> Sea {
  settings = Settings { halving_distance: 1e12, packets_per_hour: 50 }
  Sea.new(Grid { columns: 10, rows: 10, cell_size: 1000.0, depths }, spots, settings)
}

fn ocean(spots: [Spot]) -> Sea { sea_over(List.filled(100, 4000.0), spots) }

test "a correction that's out of range is refused, with its spot's index" {
  correction = each(80.000001, 80.5, 99.0, F64.infinity(), F64.nan()) * each(1.0, -1.0)
  expect ocean([middle, Spot { ..middle, correction }, middle]) fails :bad_correction(1)
}

test "a correction at either end of its range is accepted" {
  expect ocean([middle, Spot { ..middle, correction: each(80.0, -80.0) }]) succeeds
}
