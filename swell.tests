// A map 10 km square, with its depth sampled at the middle of each cell.
fn sea_over(cells: Int, settings: Settings, depth: fn(F64, F64) -> F64) -> Sea {
  cell_size = 10_000.0 / F64(cells)
  depths = List.filled_by(
    cells * cells,
    index => depth((F64(index % cells) + 0.5) * cell_size, (F64(index / cells) + 0.5) * cell_size),
  )

  Sea.new(Grid { columns: cells, rows: cells, cell_size, depths }, settings)
}

const few = Settings { packets_per_hour: 50 }

fn ocean(settings: Settings = few) -> Sea { sea_over(10, settings, (_, _) => 4000.0) }

// It faces west, with a slope of 1 in 50 and its shore at x = 8 km.
fn beach() -> Sea { sea_over(50, few, (x, _) => (8000.0 - x) / 50.0) }

const westerly = Pulse {
  storm: 1,
  x: 0.0,
  y: 5000.0,
  width: 2000.0,
  direction: 270.0,
  spread: 0.0,
  height: 2.0,
  period: 12.0,
  start_hour: 0,
  hours: 2,
}

fn Sea.run(edit self, hours: Int, tide: F64 = 0.0) {
  for _ in 0..hours { @advance(tide) }
}

const nothing_left = Census { launched: 100, traveling: 0, broken: 0, faded: 0, off_map: 0 }

test "packets travel for as long as the storm's distance takes, and then leave the map" {
  var sea = ocean()
  sea.add_pulse(Pulse { ..westerly, x: -200_000.0, start_hour: 1 })
  sea.run(1)
  expect sea.census().launched == 0
  sea.run(6)
  expect sea.hour() == 7 and sea.census() == Census { ..nothing_left, traveling: 100 }
  sea.run(3)
  expect sea.census() == Census { ..nothing_left, off_map: 100 }
}

test "packets that reach a beach are broken" {
  var sea = beach()
  sea.add_pulse(westerly)
  sea.run(3)
  expect sea.census() == Census { ..nothing_left, broken: 100 }
}

test "packets that are too low have faded" {
  var sea = ocean(Settings { ..few, halving_distance: 500.0 })
  sea.add_pulse(westerly)
  sea.run(3)
  expect sea.census() == Census { ..nothing_left, faded: 100 }
}

test "a pulse that's aimed away from the map is counted as off it" {
  var sea = ocean()
  sea.add_pulse(Pulse { ..westerly, x: -200_000.0, direction: 90.0 })
  sea.run(2)
  expect sea.census() == Census { ..nothing_left, off_map: 100 }
}

test "packets that break on a shelf are broken from then on, unless the tide lifts them over" {
  (tide, broken) = each((0.0, 100), (3.0, 0))
  var sea = sea_over(10, few, (_, _) => 2.0)
  sea.add_pulse(Pulse { ..westerly, x: 1.0 })
  sea.run(2, tide)
  expect sea.census().broken == broken and sea.fleet.packets.size > 0
  sea.run(1, tide)
  expect sea.census() == Census { ..nothing_left, broken, off_map: 100 - broken }
}

test "packets that the ebb strands are broken" {
  var sea = sea_over(10, few, (_, _) => -1.0)
  sea.add_pulse(Pulse { ..westerly, height: 0.2, hours: 1 })
  sea.run(1, 2.0)
  before = sea.census()
  expect before.traveling > 0 and before.broken == 0
  sea.run(1, 0.0)
  expect sea.census() == Census { ..before, traveling: 0, broken: before.traveling }
}

test "a refused call changes nothing" {
  var sea = beach()
  sea.add_pulse(westerly)
  sea.run(1)
  before = sea
  expect sea.advance(each(F64.nan(), -9999.0)) fails :out_of_range(:tide)
  expect sea.add_pulse(westerly) fails :hour_is_past
  expect sea.add_pulse(Pulse { ..westerly, start_hour: 5, period: 0.0 }) fails :out_of_range(
    :period
  )
  expect sea == before
}

test "bad settings are refused by name" {
  bad = each(0.0, -1.0, F64.nan(), F64.infinity())
  expect ocean(Settings { breaking_fraction: bad }) fails :out_of_range(:breaking_fraction)
  expect ocean(Settings { fade_height: bad }) fails :out_of_range(:fade_height)
  expect ocean(Settings { halving_distance: bad }) fails :out_of_range(:halving_distance)
  expect ocean(Settings { packets_per_hour: 0 }) fails :out_of_range(:packets_per_hour)
}

expect describe(:out_of_range(:tide)) == "tide must be from -100 to 100"
