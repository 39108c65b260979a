// The textbook's formulas for swell that crosses straight contours.

import math { tau }

// The speeds of the crests and of the energy, from ω² = g k tanh kh by bisection.
fn speeds(period: F64, depth: F64) -> (F64, F64) {
  frequency = tau / period
  var low = 0.0, high = 10.0
  for _ in 0..50 {
    middle = (low + high) / 2.0
    if 9.80665 * middle * (middle * depth).tanh() < frequency * frequency {
      low = middle
    } else {
      high = middle
    }
  }

  crests = frequency / low
  (crests, crests * (0.5 + low * depth / (2.0 * low * depth).sinh()))
}

// The angle is in radians, counterclockwise from straight at the shallows.
pub data Swell { storm: Int, height: F64, period: F64, angle: F64 }

// Where it comes from, if the shallows are to the east.
pub fn Swell.direction(self) -> F64 { 270.0 - @angle.to_degrees() }

// What swell from a depth of `offshore` is at another depth if it doesn't break, by Snell's law and
// its flow of energy.
pub fn Swell.at(self, depth: F64, offshore: F64) -> Swell {
  (deep_crests, deep_energy) = speeds(@period, offshore)
  (crests, energy) = speeds(@period, depth)
  angle = (@angle.sin() * crests / deep_crests).asin()
  Swell {
    ..self,
    angle,
    height: @height * (deep_energy * @angle.cos() / (energy * angle.cos())).sqrt(),
  }
}
