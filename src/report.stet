// Adds up the energy that passes a spot in an hour, and turns it into a report.

import ./packet { Packet }
import ./vector { Vector }
import ./waves { Amount }

// The waves at one spot, averaged over one hour.
pub data Report {
  // The significant height, with the spot's correction. It's never more than the breaking fraction
  // of `depth`.
  height: F64,
  // Those of the first storm in `storms`, or none if there isn't one. An average over several
  // storms could be a direction from which nothing comes.
  direction: F64?,
  period: F64?,
  // The water in the spot's own cell, tide included. It's 0 while that's dry.
  depth: F64,
  // Whether the depth is what limits the height, or most of the energy has already broken.
  is_breaking: Bool,
  // Each storm whose swell arrived, with the largest first.
  storms: List<Contribution>,
}

// One storm's part of a report. The squares of the storms' heights add up to the square of the
// spot's.
pub data Contribution {
  storm: Int,
  height: F64,
  // Where its swell comes from at the spot, in degrees clockwise from north.
  direction: F64,
  // The seconds between its crests. This and the direction are averages, weighted by energy.
  period: F64,
}

// Each amount is a sum over packets of energy × seconds spent at the spot.
pub type Tally {
  storms: Map<Int, Arrival> = Map(),
  pub readonly total: Amount = 0.0,
  broken: F64 = 0.0,
}
  claim @storms.is_empty() == (@total == 0.0)

pub spec fn Tally.has(self, storm: Int) -> Bool { @storms.has(storm) }

// The heading and the period are weighted by the amount.
data Arrival { amount: F64 = 0.0, heading: Vector = Vector { x: 0.0, y: 0.0 }, period: F64 = 0.0 }

pub fn Tally.new() -> Tally { Tally {} }

pub fn Tally.add(edit self, packet: Packet, heading: Vector, seconds: F64) {
  claim @total == old @total + packet.energy * seconds
  claim every storm: Int {
    @has(storm)
      == ((old self).has(storm) or (storm == packet.storm and packet.energy * seconds > 0.0))
  }

  amount: Amount = packet.energy * seconds
  if amount == 0.0 { return }

  edit arrival = @storms.get_or_insert(packet.storm, Arrival {})
  arrival.amount += amount
  arrival.heading = arrival.heading.plus(heading.times(amount))
  arrival.period += packet.period * amount
  @total += amount
  if packet.has_broken { @broken += amount }
}

// The height of the waves that were counted, or the limit if that's lower.
pub spec fn Tally.height(self, exposure: F64, limit: F64) -> F64 {
  if limit == 0.0 { 0.0 } else { min((@total / exposure).sqrt(), limit) }
}

// `exposure` is the area of water that was watched, times the seconds for which it was.
pub fn Tally.report(self, exposure: F64, depth: F64, breaking_fraction: F64) -> Report {
  require depth >= 0.0, breaking_fraction > 0.0, breaking_fraction.is_finite()
  require depth == 0.0 or (exposure > 0.0 and exposure.is_finite())

  claim 0.0 <= result.height <= breaking_fraction * depth
  claim result.height == @height(exposure, breaking_fraction * depth)
  claim result.depth == depth

  // **Storms.** It lists each storm that was counted and no other, and has no height without one.
  claim every part in result.storms { @has(part.storm) }
  claim every storm: Int {
    if depth > 0.0 and @has(storm) { result.storms.any(part => part.storm == storm) }
  }

  claim result.storms.size == if depth > 0.0 { @storms.size } else { 0 }
  claim if result.storms.is_empty() { result.height == 0.0 }

  if @storms.is_empty() or depth == 0.0 {
    return Report {
      height: 0.0,
      direction: none,
      period: none,
      depth,
      is_breaking: false,
      storms: [],
    }
  }

  // The swell has been held to each cell's limit, but the circle may take in deeper cells than
  // this.
  combined = (@total / exposure).sqrt()
  limit = breaking_fraction * depth
  height = if combined > limit { limit } else { combined }

  var storms = @storms.map((storm, arrival) => Contribution {
    storm,
    height: height * (arrival.amount / @total).sqrt(),
    direction: arrival.heading.compass_origin(),
    period: arrival.period / arrival.amount,
  })

  storms.sort_by(each => (-each.height, each.storm))
  Report {
    height,
    direction: storms[0].direction,
    period: storms[0].period,
    depth,
    is_breaking: combined > limit or @broken > @total / 2.0,
    storms,
  }
}

// Makes the swell higher by a percentage, but no higher than the depth allows. The storms aren't
// sorted again, since rounding could tie two of them.
pub fn Report.corrected(self, correction: F64, breaking_fraction: F64) -> Report {
  require -80.0 <= correction <= 80.0, 0.0 <= @height <= breaking_fraction * @depth

  claim result.height == min(@height * (1.0 + correction / 100.0), breaking_fraction * @depth)
  claim result.depth == @depth
  claim identical(result.direction, @direction) and identical(result.period, @period)
  claim result.storms.size == @storms.size
  claim every index, part in result.storms {
    identical(part, Contribution { ..@storms[index], height: part.height })
  }

  // **Corrections.** None makes a wave that's too high for the depth, or makes one from nothing, or
  // hides that a spot is breaking. One of 0 changes nothing.
  claim 0.0 <= result.height <= breaking_fraction * @depth
  claim if @height == 0.0 { result.height == 0.0 }
  claim if @is_breaking { result.is_breaking }
  claim if correction == 0.0 { identical(result, self) }

  factor = 1.0 + correction / 100.0
  prove 0.1 <= factor <= 2.0
  prove every height: F64 {
    if correction == 0.0 { identical(height * factor, height) }
  } by {
    times_one(height)
  }

  limit = breaking_fraction * @depth
  is_held = @height * factor > limit
  storms = @storms.map(part => Contribution {
    ..part,
    height: if is_held { limit * (part.height / @height) } else { part.height * factor },
  })

  Report {
    ..self,
    height: if is_held { limit } else { @height * factor },
    is_breaking: @is_breaking or is_held,
    storms,
  }
}

proof fn times_one(value: F64) { claim identical(value * 1.0, value) }
