// A storm's pulse of swell, and how it's divided into packets.

part scatter

import math { pi }
import ./combs { Tooth }
import ./depth_map { DepthMap }
import ./packet { Launch, Packet }
import ./problem { Problem, Quantity, check }
import ./triangle { Triangle }
import ./vector { Vector, heading_from, partway }
import ./waves { Period }

// Swell that leaves a storm across a straight front for some hours.
pub data Pulse {
  // Your own number for the storm, by which reports name it. Several pulses may share one.
  storm: Int,
  // The middle of the front, in meters east and north of the map's southwest corner. It may be far
  // off the map.
  x: F64,
  y: F64,
  // The front's length in meters. It lies at right angles to the direction.
  width: F64,
  // Where the swell comes from, in degrees clockwise from north.
  direction: F64,
  // The degrees by which each end of the front fans outward. At 0, the crests are straight.
  spread: F64,
  // The significant height of all the swell at the front, in meters, as it would be in deep water.
  height: F64,
  // The seconds between crests. In a band, it's the period that has the most swell.
  period: F64,
  // The first hour in which swell leaves the front, and the number of hours for which it does.
  start_hour: Int,
  hours: Int,
  // The seconds by which a band of periods reaches below `period`, and above it. They share the
  // height's square as a triangle, which falls to nothing at each end.
  period_below: F64 = 0.0,
  period_above: F64 = 0.0,
  // The degrees by which each part of the front sends swell to either hand of its own direction.
  // The directions share the height's square as a triangle too, for every period alike.
  scatter: F64 = 0.0,
}

fn Pulse.is_banded(self) -> Bool { @period_below > 0.0 or @period_above > 0.0 or @scatter > 0.0 }

pub spec fn Pulse.is_sound(self) -> Bool {
  -1e8 <= @x <= 1e8
    and -1e8 <= @y <= 1e8
    and 1.0 <= @width <= 1e8
    and 0.0 <= @direction <= 360.0
    and 0.0 <= @spread <= 80.0
    and 0.0 <= @height <= 50.0
    and 1.0 <= @period <= 50.0
    and 0.0 <= @period_below <= 49.0
    and 0.0 <= @period_above <= 49.0
    and @period - @period_below >= 1.0
    and @period + @period_above <= 50.0
    and 0.0 <= @scatter <= 80.0
    and @spread + @scatter <= 80.0
    and @hours >= 1
    and @start_hour + @hours <= Int.max_value()
}

// A pulse that has been checked, and aimed at a map. A place on its front runs from -1 at the right
// end to 1 at the left.
pub type Source {
  pulse: Pulse,
  number: Int,
  periods: Triangle,
  pub readonly end_hour: Int,
  front: Front,
  // Packets only leave from between these places. A map is a tiny target for a distant storm, and
  // would get hardly any if they were spread over the whole front.
  first_place: F64,
  last_place: F64,
  // Only a pulse with a scatter has one.
  aim: Aim?,
}
  claim @pulse.is_sound()
  claim @periods.low == @pulse.period - @pulse.period_below
    and @periods.peak == @pulse.period
    and @periods.high == @pulse.period + @pulse.period_above

data Front { middle: Vector, forward: Vector, half_width: F64, fan: F64 }

// The number tells its packets from those of the sea's other pulses.
pub fn Source.new(pulse: Pulse, map: DepthMap, number: Int = 0) -> Source fails Problem {
  claim succeeds == pulse.is_sound()
  claim if succeeds { identical(result.pulse, pulse) }

  check(:coordinate, pulse.x)
  check(:coordinate, pulse.y)
  check(:width, pulse.width)
  check(:direction, pulse.direction)
  check(:spread, pulse.spread)
  check(:height, pulse.height)
  check(:period, pulse.period)
  check(:period_below, pulse.period_below)
  check(:period_above, pulse.period_above)
  periods = Triangle {
    low: pulse.period - pulse.period_below,
    peak: pulse.period,
    high: pulse.period + pulse.period_above,
  }

  if not Quantity.period.allows(periods.low) { fail :band_too_short }
  if not Quantity.period.allows(periods.high) { fail :band_too_long }
  check(:scatter, pulse.scatter)
  if not Quantity.scatter.allows(pulse.spread + pulse.scatter) { fail :scatter_too_wide }
  if pulse.hours < 1 { fail :bad_duration }
  end_hour = pulse.start_hour.checked_add(pulse.hours) else fail :bad_duration

  front = Front {
    middle: Vector { x: pulse.x, y: pulse.y },
    forward: heading_from(pulse.direction),
    half_width: pulse.width / 2.0,
    fan: pulse.spread.to_radians().tan(),
  }

  widest = pulse.scatter.to_radians()
  angles = Triangle { low: -widest, peak: 0.0, high: widest }
  scatter = if widest > 0.0 { Scatter { angles, far_corner: map.far_corner() } } else { none }
  places = match scatter {
    some(scattered) => scattered.places_facing(front)
    none => front.places_facing(map)
  }

  // A pulse that misses is still launched, so that its packets are counted as off the map.
  (first_place, last_place) = places else (-1.0, 1.0)
  aim = scatter.map(scattered => Aim.new(scattered, front, first_place, last_place))
  Source { pulse, number, periods, end_hour, front, first_place, last_place, aim }
}

fn Front.point_at(self, place: F64) -> Vector {
  @middle.plus(@forward.left().times(place * @half_width))
}

fn corners_of(far: Vector) -> [Vector; 4] {
  [Vector { x: 0.0, y: 0.0 }, Vector { ..far, x: 0.0 }, Vector { ..far, y: 0.0 }, far]
}

// A part of the front that has all the rays that meet the map, or none if no ray can.
fn Front.places_facing(self, map: DepthMap) -> (F64, F64)? {
  corners = corners_of(map.far_corner())
  (nearest, furthest) = @extent(corners, @forward)
  (right, left) = @extent(corners, @forward.left())
  if furthest < 0.0 { return none }

  // The ray from place p is p × (half_width + fan × d) to the left, by the time it's d ahead.
  near_reach = @half_width + @fan * max(nearest, 0.0)
  far_reach = @half_width + @fan * furthest
  first = max(min(right / near_reach, right / far_reach), -1.0)
  last = min(max(left / near_reach, left / far_reach), 1.0)
  if first < last { (first, last) } else { none }
}

// The least and the most that these points are from the front's middle, in a direction.
fn Front.extent(self, points: [Vector], direction: Vector) -> (F64, F64) {
  var least = F64.infinity(), most = -F64.infinity()
  for point in points {
    distance = point.minus(@middle).dot(direction)
    (least, most) = (min(least, distance), max(most, distance))
  }

  (least, most)
}

pub fn Source.is_active(self, hour: Int) -> Bool { @pulse.start_hour <= hour < @end_hour }

pub const seconds_per_hour = 3600.0

// A packet as it leaves the front, and the time for which it moves in the hour when it does.
pub data Departure { packet: Packet, seconds_left: F64 }

// One of the `count` packets that leave in an hour. With no scatter, each has an equal part of the
// front. Periods and directions are dealt out in proportion to their shares of the swell.
pub inline fn Source.departure(self, index: Int, count: Int) -> Departure {
  // **Bands.** No packet is faster than the band's longest period, or slower than its shortest.
  claim @periods.low <= result.packet.period <= @periods.high

  // **Bands.** It's no nearer to fading for its band, and only a band spares it from breaking
  // alone.
  claim result.packet.height == @pulse.height
  claim result.packet.is_banded
    == (@pulse.period_below != 0.0 or @pulse.period_above != 0.0 or @pulse.scatter != 0.0)

  prove @periods.low <= @periods.peak <= @periods.high
  (strip, period, hour_gone) = if @aim is some(aim) {
    tooth = combs.tooth(index, count)
    (@scattered_strip(aim, tooth, count), @periods.value_at(tooth.period), tooth.departure)
  } else {
    share = (@last_place - @first_place) / F64(count)
    (
      @front.strip(@first_place + (F64(index) + 0.5) * share, share),
      if @pulse.is_banded() { @periods.value_at(combs.plain_period(index)) } else { @pulse.period },
      combs.plain_departure(index),
    )
  }

  Departure {
    packet: @launch(strip, period),
    seconds_left: seconds_per_hour - hour_gone * seconds_per_hour,
  }
}

// The crests that a packet stands for, as they leave the front.
data Strip { position: Vector, heading: Vector, width: F64, widening: F64 }

// The strip that leaves a place along its own ray, and takes in `share` of the front's places.
inline fn Front.strip(self, place: F64, share: F64) -> Strip {
  ray = @forward.plus(@forward.left().times(place * @fan))
  cosine = 1.0 / ray.length()
  Strip {
    position: @point_at(place),
    heading: ray.times(cosine),
    width: share * @half_width * cosine,
    widening: @fan * cosine / @half_width,
  }
}

// A band's share is in the strip's area. Its height is the whole pulse's, which is what fades.
inline fn Source.launch(self, strip: Strip, period: Period) -> Packet {
  Packet.new(Launch {
    storm: @pulse.storm,
    pulse: @number,
    period,
    position: strip.position,
    heading: strip.heading,
    height: @pulse.height,
    area: strip.width * waves.deep_speed(period) * seconds_per_hour,
    widening: strip.widening,
    is_banded: @pulse.is_banded(),
  })
}
