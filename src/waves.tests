// Finds a wave's number by bisection, from the textbook's ω² = g k tanh kh.
fn plain_wave_number(frequency: F64, depth: F64) -> F64 {
  var low = 0.0, high = 1000.0
  for _ in 0..80 {
    middle = (low + high) / 2.0
    if 9.80665 * middle * (middle * depth).tanh() < frequency * frequency {
      low = middle
    } else {
      high = middle
    }
  }

  low
}

fn plain_crest_speed(period: F64, depth: F64) -> F64 {
  tau / period / plain_wave_number(tau / period, depth)
}

// Energy travels at dω/dk.
fn plain_speed(period: F64, depth: F64) -> F64 {
  frequency = tau / period
  change = frequency * 1e-5
  above = plain_wave_number(frequency + change, depth)
  2.0 * change / (above - plain_wave_number(frequency - change, depth))
}

test "speeds agree with the dispersion relation at every depth" {
  period = each(1.0, 6.0, 14.0, 25.0, 300.0)
  for step in 0..60 {
    depth = 0.01 * 1.27.powi(step)
    found = shoaling(period, depth)
    crest_speed = found.crest_ratio * 2.0 * deep_speed(period)
    expect (crest_speed / plain_crest_speed(period, depth)).is_near(1.0, 1e-4)
    expect (speed(period, found) / plain_speed(period, depth)).is_near(1.0, 1e-4)
  }
}

test "the derivatives are those of the crests' speed" {
  depth = each(0.5, 4.0, 20.0, 70.0, 200.0)
  here = plain_crest_speed(14.0, depth)
  deeper = plain_crest_speed(14.0, depth * 1.001)
  shallower = plain_crest_speed(14.0, depth * 0.999)
  found = shoaling(14.0, depth)
  expect found.first_derivative.is_near((deeper - shallower) / 0.002 / here, 1e-4)
  expect found.second_derivative.is_near((deeper - 2.0 * here + shallower) / 1e-6 / here, 1e-4)
}

// A forecaster's rules of thumb: 0.78 m/s for each second of period, and √(gh) in the shallows.
expect deep_speed(10.0).is_near(7.8, 0.01)
expect speed(20.0, shoaling(20.0, 0.5)).is_near(2.21, 0.01)
