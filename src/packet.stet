// A packet of wave energy, which follows a ray across the map.

import ./depth_map { Bottom, DepthMap }
import ./vector { Vector }
import ./waves { Period, Shoaling }

// What a packet meets during one hour.
pub data Conditions { tide: F64 }

pub type Packet {
  pub readonly period: Period,
  pub readonly position: Vector,
  // The direction that it's going in, whose length is 1.
  pub readonly heading: Vector,
}

// Why a packet goes no further.
pub type Ending = ashore | off_map

// A straight part of a packet's path.
pub data Leg { from: Vector, to: Vector, seconds: F64 }

pub fn Packet.new(period: Period, position: Vector, heading: Vector) -> Packet {
  Packet { period, position, heading }
}

// Moves the packet on for a time, or until it ends, and shows each leg to `watch`.
pub fn Packet.travel(
  edit self,
  map: DepthMap,
  conditions: Conditions,
  seconds: F64,
  watch: fn(Packet, Leg),
) -> Ending? {
  var remaining = seconds
  while remaining > 0.0 {
    from = @position
    stride = @plan(map, conditions.tide, remaining)
    if not @advance(map, conditions.tide, stride) { return :ashore }
    watch(self, Leg { from, to: @position, seconds: stride.seconds })
    if not map.contains(@position) { return :off_map }
    remaining -= stride.seconds
  }

  none
}

// One step, and the water halfway along it.
data Stride {
  length: F64,
  seconds: F64,
  bottom: Bottom,
  shoaling: Shoaling,
  // How the crests' speed changes in each meter, as a share of that speed.
  gradient: Vector,
}

// Steps are measured in cells. One is halved while the crests' speed changes too much along it, but
// only so far, so that no sea floor can bring the forecast to a standstill.
const longest_step = 0.5
const shortest_step = 1.0 / 64.0
const max_speed_change = 0.1

fn Packet.plan(self, map: DepthMap, tide: F64, max_seconds: F64) -> Stride {
  var length = map.cell_size * longest_step
  loop {
    bottom = map.bottom_at(@position.plus(@heading.times(length * 0.5)), tide)
    shoaling = waves.shoaling(@period, bottom.depth)
    gradient = bottom.slope.times(shoaling.first_derivative / bottom.depth)
    is_gentle = gradient.dot(gradient) * length * length <= max_speed_change * max_speed_change
    if is_gentle or length <= map.cell_size * shortest_step {
      speed = waves.speed(@period, shoaling)
      seconds = min(length / speed, max_seconds)
      return Stride { length: seconds * speed, seconds, bottom, shoaling, gradient }
    }

    length *= 0.5
  }
}

// Takes a step, unless land is in the way.
fn Packet.advance(edit self, map: DepthMap, tide: F64, stride: Stride) -> Bool {
  // The side of a crest that's in deeper water runs ahead, which turns it toward the shallows. The
  // turn is estimated twice, so that it's the one for the heading halfway along the step.
  half = stride.length * 0.5
  estimate = @heading.turned(-stride.gradient.dot(@heading.left()) * half)
  half_turn = -stride.gradient.dot(estimate.left()) * half
  course = @heading.turned(half_turn)
  target = @position.plus(course.times(stride.length))
  if not map.is_clear(@position, target, tide) { return false }

  @position = target
  @heading = course.turned(half_turn)
  true
}
