// A storm's pulse of swell, and how it's divided into packets.

import math { pi }
import ./depth_map { DepthMap }
import ./packet { Launch, Packet }
import ./problem { Problem, Quantity, check }
import ./triangle { Triangle }
import ./vector { Vector, heading_from }
import ./waves

// Swell that leaves a storm across a straight front for some hours.
pub data Pulse {
  // Your own number for the storm, by which reports name it. Several pulses may share one.
  storm: Int,
  // The middle of the front, in meters east and north of the map's southwest corner. It may be far
  // off the map.
  x: F64,
  y: F64,
  // The front's length in meters. It lies at right angles to the direction.
  width: F64,
  // Where the swell comes from, in degrees clockwise from north.
  direction: F64,
  // The degrees by which each end of the front fans outward. At 0, the crests are straight.
  spread: F64,
  // The significant height of all the swell at the front, in meters, as it would be in deep water.
  height: F64,
  // The seconds between crests. In a band, it's the period that has the most swell.
  period: F64,
  // The first hour in which swell leaves the front, and the number of hours for which it does.
  start_hour: Int,
  hours: Int,
  // The seconds by which a band of periods reaches below `period`, and above it. They share the
  // height's square as a triangle, which falls to nothing at each end.
  period_below: F64 = 0.0,
  period_above: F64 = 0.0,
  // The degrees by which each part of the front sends swell to either hand of its own direction.
  // The directions share the height's square as a triangle too, for every period alike.
  scatter: F64 = 0.0,
}

fn Pulse.is_banded(self) -> Bool { @period_below > 0.0 or @period_above > 0.0 or @scatter > 0.0 }

pub spec fn Pulse.is_sound(self) -> Bool {
  -1e8 <= @x <= 1e8
    and -1e8 <= @y <= 1e8
    and 1.0 <= @width <= 1e8
    and 0.0 <= @direction <= 360.0
    and 0.0 <= @spread <= 80.0
    and 0.0 <= @height <= 50.0
    and 1.0 <= @period <= 50.0
    and 0.0 <= @period_below <= 49.0
    and 0.0 <= @period_above <= 49.0
    and @period - @period_below >= 1.0
    and @period + @period_above <= 50.0
    and 0.0 <= @scatter <= 80.0
    and @spread + @scatter <= 80.0
    and @hours >= 1
    and @start_hour + @hours <= Int.max_value()
}

// A pulse that has been checked, and aimed at a map. A place on its front runs from -1 at the right
// end to 1 at the left.
pub type Source {
  pulse: Pulse,
  number: Int,
  periods: Triangle,
  pub readonly end_hour: Int,
  front: Front,
  scatter: Scatter?,
  // Packets only leave from between these places. A map is a tiny target for a distant storm, and
  // would get hardly any if they were spread over the whole front.
  first_place: F64,
  last_place: F64,
}

data Front { middle: Vector, forward: Vector, half_width: F64, fan: F64 }

// The angles are in radians, counterclockwise from the ray that a place sends most swell along.
// Only those that meet the map are given packets, so this has the map's northeast corner.
data Scatter { angles: Triangle, far_corner: Vector }

// The number tells its packets from those of the sea's other pulses.
pub fn Source.new(pulse: Pulse, map: DepthMap, number: Int = 0) -> Source fails Problem {
  claim succeeds == pulse.is_sound()

  check(:coordinate, pulse.x)
  check(:coordinate, pulse.y)
  check(:width, pulse.width)
  check(:direction, pulse.direction)
  check(:spread, pulse.spread)
  check(:height, pulse.height)
  check(:period, pulse.period)
  check(:period_below, pulse.period_below)
  check(:period_above, pulse.period_above)
  periods = Triangle {
    low: pulse.period - pulse.period_below,
    peak: pulse.period,
    high: pulse.period + pulse.period_above,
  }

  if not Quantity.period.allows(periods.low) { fail :band_too_short }
  if not Quantity.period.allows(periods.high) { fail :band_too_long }
  check(:scatter, pulse.scatter)
  if not Quantity.scatter.allows(pulse.spread + pulse.scatter) { fail :scatter_too_wide }
  if pulse.hours < 1 { fail :bad_duration }
  end_hour = pulse.start_hour.checked_add(pulse.hours) else fail :bad_duration

  front = Front {
    middle: Vector { x: pulse.x, y: pulse.y },
    forward: heading_from(pulse.direction),
    half_width: pulse.width / 2.0,
    fan: pulse.spread.to_radians().tan(),
  }

  widest = pulse.scatter.to_radians()
  angles = Triangle { low: -widest, peak: 0.0, high: widest }
  scatter = if widest > 0.0 { Scatter { angles, far_corner: map.far_corner() } } else { none }
  places = match scatter {
    some(scattered) => scattered.places_facing(front)
    none => front.places_facing(map)
  }

  // A pulse that misses is still launched, so that its packets are counted as off the map.
  (first_place, last_place) = places else (-1.0, 1.0)
  Source { pulse, number, periods, end_hour, front, scatter, first_place, last_place }
}

fn Front.point_at(self, place: F64) -> Vector {
  @middle.plus(@forward.left().times(place * @half_width))
}

fn corners_of(far: Vector) -> [Vector; 4] {
  [Vector { x: 0.0, y: 0.0 }, Vector { ..far, x: 0.0 }, Vector { ..far, y: 0.0 }, far]
}

// A part of the front that has all the rays that meet the map, or none if no ray can.
fn Front.places_facing(self, map: DepthMap) -> (F64, F64)? {
  corners = corners_of(map.far_corner())
  (nearest, furthest) = @extent(corners, @forward)
  (right, left) = @extent(corners, @forward.left())
  if furthest < 0.0 { return none }

  // The ray from place p is p × (half_width + fan × d) to the left, by the time it's d ahead.
  near_reach = @half_width + @fan * max(nearest, 0.0)
  far_reach = @half_width + @fan * furthest
  first = max(min(right / near_reach, right / far_reach), -1.0)
  last = min(max(left / near_reach, left / far_reach), 1.0)
  if first < last { (first, last) } else { none }
}

// The least and the most that these points are from the front's middle, in a direction.
fn Front.extent(self, points: [Vector], direction: Vector) -> (F64, F64) {
  var least = F64.infinity(), most = -F64.infinity()
  for point in points {
    distance = point.minus(@middle).dot(direction)
    (least, most) = (min(least, distance), max(most, distance))
  }

  (least, most)
}

// The least and the greatest angle at which a ray from a place would meet the map.
fn Scatter.view(self, front: Front, place: F64) -> (F64, F64) {
  from = front.point_at(place)
  nearest = Vector { x: from.x.clamp(0.0, @far_corner.x), y: from.y.clamp(0.0, @far_corner.y) }
  if nearest == from { return (-pi, pi) }

  // All of the map is within a quarter turn of its nearest point, so these angles can't wrap.
  toward = nearest.minus(from)
  var right = 0.0, left = 0.0
  for corner in corners_of(@far_corner) {
    angle = toward.angle_to(corner.minus(from))
    (right, left) = (min(right, angle), max(left, angle))
  }

  bearing = front.forward.angle_to(toward) - (place * front.fan).atan()
  (bearing + right, bearing + left)
}

// The part of the front that scatters swell onto the map, or none if no part does. Before it, the
// map is to the left of every ray, and after it, to the right.
fn Scatter.places_facing(self, front: Front) -> (F64, F64)? {
  first = first_place_where(place => @view(front, place).0 < @angles.high)
  last = first_place_where(place => @view(front, place).1 <= @angles.low)
  if first < last { (first, last) } else { none }
}

// Bisects a front for the place from which something holds. It's the left end if it never does.
fn first_place_where(holds: fn(F64) -> Bool) -> F64 {
  var low = -1.0, high = 1.0
  for _ in 0..60 {
    middle = (low + high) / 2.0
    if holds(middle) { high = middle } else { low = middle }
  }

  high
}

// The shares of a place's swell that go to the right of the map, and onto it.
fn Scatter.shares(self, front: Front, place: F64) -> (F64, F64) {
  (right, left) = @view(front, place)
  missed = @angles.share_below(right)
  (missed, @angles.share_below(left) - missed)
}

pub fn Source.is_active(self, hour: Int) -> Bool { @pulse.start_hour <= hour < @end_hour }

pub const seconds_per_hour = 3600.0

// One of the `count` packets that leave in an hour. Each has an equal part of the front, and
// one period and one direction, which are handed out in proportion to their shares.
pub fn Source.packet(self, index: Int, count: Int) -> Packet {
  share = (@last_place - @first_place) / F64(count)
  place = @first_place + (F64(index) + 0.5) * share
  ray = @front.forward.plus(@front.forward.left().times(place * @front.fan))
  cosine = 1.0 / ray.length()
  var heading = ray.times(cosine), strip_width = share * @front.half_width * cosine
  if @scatter is some(scatter) {
    // The packet carries only the swell that's bound for the map. If none is, any ray will miss.
    (missed, aimed) = scatter.shares(@front, place)
    if aimed > 0.0 {
      angle = scatter.angles.value_at(missed + aimed * stepped(index, direction_step))
      heading = heading.rotated(angle)
      strip_width = share * @front.half_width * heading.dot(@front.forward) * aimed
    }
  }

  period = @periods.value_at(stepped(index, period_step))
  Packet.new(Launch {
    storm: @pulse.storm,
    pulse: @number,
    period,
    position: @front.point_at(place),
    heading,
    height: @pulse.height,
    area: strip_width * waves.deep_speed(period) * seconds_per_hour,
    widening: @front.fan * cosine / @front.half_width,
    is_banded: @pulse.is_banded(),
  })
}

// The seconds into its hour at which a packet leaves.
pub fn departure(index: Int) -> F64 { stepped(index, departure_step) * seconds_per_hour }

// A share from 0 to 1 for each packet. Stepping by an irrational number spreads any run of
// neighbors evenly, without the noise of random shares.
fn stepped(index: Int, step: F64) -> F64 { ((F64(index) + 0.5) * step).floor_mod(1.0) }

// The first is the golden ratio. No fraction comes close to any step, and a search found these to
// mix evenly with each other. Most other choices leave stripes in the swell.
const departure_step = 0.6180339887498949
const direction_step = 26.0.sqrt() / 4.0
const period_step = (3.0 + 3.0.sqrt()) / 6.0
