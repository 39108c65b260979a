// The pulses and seas that tests share.

import swell { Pulse }

// Spreads the 256 values of a drawn byte evenly round the compass, with its four points among them.
pub fn degrees_of(bearing: u8) -> F64 { F64(bearing) * (360.0 / 256.0) }

// A test starts from this, and changes what matters to it.
pub const westerly = Pulse {
  storm: 1,
  x: 0.0,
  y: 0.0,
  width: 100_000.0,
  direction: 270.0,
  spread: 0.0,
  height: 2.0,
  period: 14.0,
  start_hour: 0,
  hours: 2,
}

// The same swell from another direction, whose front is this far before a point.
pub fn aimed_at(x: F64, y: F64, direction: F64, distance: F64) -> Pulse {
  Pulse {
    ..westerly,
    x: x + distance * direction.to_radians().sin(),
    y: y + distance * direction.to_radians().cos(),
    direction,
  }
}
