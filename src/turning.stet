// How often the bottom has turned a packet back, which shows when a bank has trapped it.
//
// A bank's rim turns swell inward. Real swell leaks off, but a ray can go round for ever. It isn't
// enough to add up the turns, since those of a figure of eight cancel. But every loop has headings
// that are opposite, whatever its shape or size, and a path that only weaves has none.

import math { pi }

pub type Turning {
  // The radians by which the heading is to the left of the furthest right that it has been since it
  // last turned back, and to the right of the furthest left.
  leftward: F64 = 0.0,
  rightward: F64 = 0.0,
  pub readonly turns_back: Size = 0,
}

pub fn Turning.new() -> Turning { Turning {} }

// Adds a turn, in radians counterclockwise.
pub fn Turning.after(self, angle: F64) -> Turning {
  leftward = max(@leftward + angle, 0.0)
  rightward = max(@rightward - angle, 0.0)
  if leftward >= pi or rightward >= pi { return Turning { turns_back: @turns_back + 1 } }
  Turning { ..self, leftward, rightward }
}

// This is a circle and a half. Swell that wanders over a bumpy shelf or winds along a ridge can
// turn back twice and still get through, and each turn more adds to the height on a bank's rim.
const max_turns_back = 3

pub fn Turning.is_trapped(self) -> Bool { @turns_back >= max_turns_back }
