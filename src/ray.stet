// Plans a packet's next step from the sea floor ahead of it: how far it goes, how long that takes
// and how much it turns.

import ./depth_map { Bottom, DepthMap }
import ./vector { Vector }
import ./waves { Period, Shoaling }

// All that decides a packet's path. Steps are planned from this alone, so they can't depend on how
// much of the packet has broken.
pub data Ray { period: Period, position: Vector, heading: Vector }

// One step, and the water halfway along it.
pub data Stride {
  length: F64,
  seconds: F64,
  bottom: Bottom,
  shoaling: Shoaling,
  // How the crests' speed changes in each meter, as a share of that speed.
  gradient: Vector,
  // The angle by which the packet turns in each half of the step.
  half_turn: F64,
}

// In deep water, a step covers 0.7804 m in each of its seconds, for each second of the period. No
// step is longer than the largest cell, or than an hour.
pub spec fn Stride.keeps_pace(self, period: Period) -> Bool {
  if @bottom.depth >= 1.57 * period * period
      and 0.0 <= @length <= 1e6
      and 0.0 <= @seconds <= 3600.0 {
    (@length - 0.78038841133607 * period * @seconds).abs() <= 1e-6
  }
}

// How the crests' speed curves across a course, as a share of that speed.
pub inline fn Stride.lens(self, course: Vector) -> F64 {
  across = course.left()
  tilt = @bottom.slope.dot(across) / @bottom.depth
  bend = @bottom.bend_along(across) / @bottom.depth
  @shoaling.first_derivative * bend + @shoaling.second_derivative * tilt * tilt
}

// Steps are measured in cells. One is halved while the crests' speed changes too much along it,
// curves too much across it, or differs from what its middle suggests. That only goes so far, so
// that no sea floor can bring the forecast to a standstill.
const longest_step = 0.5
const shortest_step = 1.0 / 256.0
const max_speed_change = 0.1
const max_speed_curve = 0.25
const max_speed_error = 0.005

pub fn Ray.plan(self, map: DepthMap, tide: F64, max_seconds: F64) -> Stride {
  claim result.keeps_pace(@period)

  var length = map.cell_size * longest_step
  loop {
    stride = @stride(map, tide, length, max_seconds)
    steepness = stride.gradient.dot(stride.gradient)
    is_gentle = steepness * length * length <= max_speed_change * max_speed_change
      and stride.lens(@heading).abs() * length * length <= max_speed_curve
    if is_gentle and @speed_error(map, tide, stride, length) <= max_speed_error { return stride }
    if length <= map.cell_size * shortest_step { return stride }

    length *= 0.5
  }
}

// A step is turned by the water at its middle, which may be level or deep with a drop-off close by.
// This is how far the crests' speeds at its ends are from those that the middle leads one to
// expect, as a share of the speed there.
inline fn Ray.speed_error(self, map: DepthMap, tide: F64, stride: Stride, length: F64) -> F64 {
  first = waves.shoaling(@period, map.depth_at(@position, tide)).crest_ratio
  last =
    waves.shoaling(@period, map.depth_at(@position.plus(@heading.times(length)), tide)).crest_ratio
  middle = stride.shoaling.crest_ratio
  change = middle * stride.gradient.dot(@heading) * length * 0.5
  ((first - middle + change).abs() + (last - middle - change).abs()) / middle
}

// A step of this length, or as much of it as there's time for.
pub inline fn Ray.stride(self, map: DepthMap, tide: F64, length: F64, max_seconds: F64) -> Stride {
  claim result.keeps_pace(@period)

  bottom = map.bottom_at(@position.plus(@heading.times(length * 0.5)), tide)
  shoaling = waves.shoaling(@period, bottom.depth)
  gradient = bottom.slope.times(shoaling.first_derivative / bottom.depth)
  speed = waves.speed(@period, shoaling)
  seconds = min(length / speed, max_seconds)
  proof waves.deep_water_keeps_speed(@period, bottom.depth)
  proof deep_pace(@period, speed, length, length / speed)
  proof deep_pace(@period, speed, seconds * speed, seconds)

  // Over a level or deep bottom, this lets the next step start before this one's speed is known.
  if gradient.x == 0.0 and gradient.y == 0.0 and seconds < max_seconds {
    return Stride { length, seconds, bottom, shoaling, gradient, half_turn: 0.0 }
  }

  // The side of a crest that's in deeper water runs ahead, which turns it toward the shallows. The
  // turn is estimated twice, so that it's the one for the heading halfway along the step.
  half = seconds * speed * 0.5
  estimate = @heading.turned(-gradient.dot(@heading.left()) * half)
  half_turn = -gradient.dot(estimate.left()) * half
  Stride { length: seconds * speed, seconds, bottom, shoaling, gradient, half_turn }
}

// The arithmetic behind `keeps_pace`, for a step that's cut short by time and for one that isn't.
proof fn deep_pace(period: Period, speed: F64, length: F64, seconds: F64) {
  claim if speed == waves.deep_speed(period)
      and 0.0 <= length <= 1e6
      and 0.0 <= seconds <= 3600.0
      and (seconds == length / speed or length == seconds * speed) {
    (length - 0.78038841133607 * period * seconds).abs() <= 1e-6
  }

  if speed == waves.deep_speed(period) and 0.0 <= length <= 1e6 and 0.0 <= seconds <= 3600.0 {
    prove 0.7 <= speed <= 240.0 and (speed - 0.78038841133607 * period).abs() <= 1e-11
    if seconds == length / speed { prove (length - seconds * speed).abs() <= 1e-8 }
    prove (seconds * speed - 0.78038841133607 * period * seconds).abs() <= 1e-7
  }
}
