// How fast waves travel, by linear wave theory. Lengths are in meters, and times in seconds.

import math { tau }

const gravity = 9.80665

// The time between crests. The range takes in everything from wind chop to surf beat.
pub type Period = F64 where 1.0 <= it <= 300.0

// A height, an energy or a share of one. No comparison is true of a NaN, so one would slip under
// every limit. It stops the program instead.
pub type Amount = F64 where it >= 0.0

// How the bottom changes a wave, compared with the same wave in deep water.
pub data Shoaling {
  // The crests' speed, as a share of their speed in deep water.
  crest_ratio: F64,
  // The same for the energy, which is what a packet travels with.
  energy_ratio: F64,
  // For a crest speed c and a depth h, these are c' h / c and c'' h² / c. Refraction needs them.
  first_derivative: F64,
  second_derivative: F64,
}

const unshoaled = Shoaling {
  crest_ratio: 1.0,
  energy_ratio: 1.0,
  first_derivative: 0.0,
  second_derivative: 0.0,
}

// The speed of a wave's energy in deep water, which is half that of its crests.
pub fn deep_speed(period: Period) -> F64 { period * (gravity / (2.0 * tau)) }

pub fn deep_wavelength(period: Period) -> F64 { period * period * (gravity / tau) }

// The speed of a wave's energy, in water that shoals it by this much.
pub fn speed(period: Period, shoaling: Shoaling) -> F64 {
  deep_speed(period) * shoaling.energy_ratio
}

// Water counts as deep from one wavelength down, where the bottom changes the speed by under 0.01%.
pub fn shoaling(period: Period, depth: F64) -> Shoaling {
  require depth > 0.0

  wavelength = deep_wavelength(period)
  if depth >= wavelength { return unshoaled }

  place = (depth / wavelength).sqrt() * F64(table_steps)
  index = place.to_int_clamped(0, table_steps - 1)
  blend(shoaling_table[index], shoaling_table[index + 1], place - F64(index))
}

// Every step of every packet needs a Shoaling, so they're looked up. The table goes by the square
// root of the depth in wavelengths, which makes it nearly straight in shallow water.
const table_steps = 512

const shoaling_table: List<Shoaling> =
  List.filled_by(table_steps + 1, index => solve((F64(index) / F64(table_steps)).powi(2)))

// Solves the dispersion relation, kh tanh kh = 2π × depth / deep wavelength, by Newton's method.
fn solve(depth_in_wavelengths: F64) -> Shoaling {
  if depth_in_wavelengths == 0.0 {
    return Shoaling {
      crest_ratio: 0.0,
      energy_ratio: 0.0,
      first_derivative: 0.5,
      second_derivative: -0.25,
    }
  }

  target = tau * depth_in_wavelengths
  var kh = target / target.tanh().sqrt()
  for _ in 0..5 {
    tanh = kh.tanh()
    kh -= (kh * tanh - target) / (tanh + kh * (1.0 - tanh * tanh))
  }

  // This runs from 1 at the shore to 0 in deep water.
  shallowness = 2.0 * kh / (2.0 * kh).sinh()
  first = shallowness / (1.0 + shallowness)
  change = shallowness * (1.0 - 2.0 * kh / (2.0 * kh).tanh()) / (1.0 + shallowness).powi(3)
  Shoaling {
    crest_ratio: kh.tanh(),
    energy_ratio: kh.tanh() * (1.0 + shallowness),
    first_derivative: first,
    second_derivative: first * first - first + change,
  }
}

fn blend(a: Shoaling, b: Shoaling, share: F64) -> Shoaling {
  Shoaling {
    crest_ratio: between(a.crest_ratio, b.crest_ratio, share),
    energy_ratio: between(a.energy_ratio, b.energy_ratio, share),
    first_derivative: between(a.first_derivative, b.first_derivative, share),
    second_derivative: between(a.second_derivative, b.second_derivative, share),
  }
}

fn between(a: F64, b: F64, share: F64) -> F64 { a + (b - a) * share }

// **Periods.** This is a law, so nothing calls it. It guards the rule that longer-period swell
// outruns shorter on the map, as `longer_period_gets_further` does off it. Where the water is deep
// for both, swell whose period is longer by a millisecond or more is faster.
pub proof fn longer_period_is_faster(shorter: Period, longer: Period, depth: F64) {
  require longer - shorter >= 0.001, depth >= 1.57 * longer * longer

  claim speed(longer, shoaling(longer, depth)) > speed(shorter, shoaling(shorter, depth))
}

// A lemma for `Ray.stride`.
pub proof fn deep_water_keeps_speed(period: Period, depth: F64) {
  claim if depth >= 1.57 * period * period { identical(shoaling(period, depth), unshoaled) }
  claim speed(period, unshoaled) == deep_speed(period)

  prove deep_wavelength(period) <= 1.57 * period * period
}
