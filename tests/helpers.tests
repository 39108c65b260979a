// The pulses and seas that tests share.

import swell { Edges, Grid, Pulse, Report, Sea, Settings, Spot }

// Spreads the 256 values of a drawn byte evenly round the compass, with its four points among them.
pub fn degrees_of(bearing: u8) -> F64 { F64(bearing) * (360.0 / 256.0) }

// A test starts from this, and changes what matters to it.
pub const westerly = Pulse {
  storm: 1,
  x: 0.0,
  y: 0.0,
  width: 100_000.0,
  direction: 270.0,
  spread: 0.0,
  height: 2.0,
  period: 14.0,
  start_hour: 0,
  hours: 2,
}

// The same swell from another direction, whose front is this far before a point.
pub fn aimed_at(x: F64, y: F64, direction: F64, distance: F64) -> Pulse {
  Pulse {
    ..westerly,
    x: x + distance * direction.to_radians().sin(),
    y: y + distance * direction.to_radians().cos(),
    direction,
  }
}

// A map's size. A test describes what's on it as it lies at first, and it's then turned clockwise
// by this many quarters of a turn.
pub data Chart { columns: Int, rows: Int, cell_size: F64, quarters: Int = 0 }

// Where a point is once the map has been turned.
fn Chart.place(self, x: F64, y: F64) -> (F64, F64) {
  (width, height) = (F64(@columns) * @cell_size, F64(@rows) * @cell_size)
  [(x, y), (y, width - x), (width - x, height - y), (height - y, x)][@quarters]
}

// The same for a compass direction.
pub fn Chart.direction(self, degrees: F64) -> F64 {
  (degrees + 90.0 * F64(@quarters)).floor_mod(360.0)
}

pub fn Chart.pulse(self, pulse: Pulse) -> Pulse {
  (x, y) = @place(pulse.x, pulse.y)
  Pulse { ..pulse, x, y, direction: @direction(pulse.direction) }
}

// Where the cell that has a point is in a grid's depths.
pub fn Chart.index_at(self, x: F64, y: F64) -> Int {
  (y / @cell_size).to_int_clamped() * @columns + (x / @cell_size).to_int_clamped()
}

// Samples a depth at the middle of each cell, a row at a time from the south.
pub fn Chart.depths(self, depth: fn(F64, F64) -> F64) -> List<F64> {
  turned = @turned()
  var depths = List.filled(@columns * @rows, 0.0)
  for index in 0..depths.size {
    (x, y) =
      ((F64(index % @columns) + 0.5) * @cell_size, (F64(index / @columns) + 0.5) * @cell_size)
    (east, north) = @place(x, y)
    depths[turned.index_at(east, north)] = depth(x, y)
  }

  depths
}

fn Chart.turned(self) -> Chart {
  (columns, rows) = if @quarters % 2 == 0 { (@columns, @rows) } else { (@rows, @columns) }
  Chart { columns, rows, cell_size: @cell_size }
}

// The floor, the spots and the marked edges are all turned with the chart.
pub fn sea_over(
  chart: Chart,
  settings: Settings,
  spots: [Spot],
  depth: fn(F64, F64) -> F64,
) -> Sea {
  Edges { west, north, east, south } = settings.open_edges
  marked = List.filled_by(4, edge => [west, north, east, south][(edge + 4 - chart.quarters) % 4])
  open_edges = Edges { west: marked[0], north: marked[1], east: marked[2], south: marked[3] }
  placed = spots.map(spot => {
    (x, y) = chart.place(spot.x, spot.y)
    Spot { ..spot, x, y }
  })

  Chart { columns, rows, cell_size, .. } = chart.turned()
  depths = chart.depths(depth)
  Sea.new(Grid { columns, rows, cell_size, depths }, placed, Settings { ..settings, open_edges })
}

// Runs up to the end of an hour, and returns its reports.
pub fn run_to(edit sea: Sea, hour: Int, tide: F64 = 0.0) -> List<Report> {
  while sea.hour() < hour { _ = sea.advance(tide) }
  sea.advance(tide)
}

// Adds pulses, and returns the reports for an hour by which they've filled the map. That's hour 1,
// for a front that's nearby.
pub fn settled(edit sea: Sea, pulses: [Pulse], tide: F64 = 0.0, hour: Int = 1) -> List<Report> {
  for pulse in pulses { sea.add_pulse(pulse) }
  run_to(edit sea, hour, tide)
}
