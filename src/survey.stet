// Finds an hour's surf before the hour is run. Breaking doesn't change a packet's path, so copies
// of the packets are sent ahead, without breaking, to measure the swell in each shallow cell.

import ./conditions { Conditions }
import ./crowds
import ./depth_map { Cell, DepthMap }
import ./measures { BandMeasure, Measure, Overwide, PlainMeasure }
import ./packet { Packet }
import ./pulse { Departure, Source, seconds_per_hour }
import ./routes { Routes, Traffic, Trail }
import ./surf { Surf }
import ./vector { Vector }
import ./waves { Period }

// The packets that move in an hour: those that are on their way, and `count` from each source.
pub data Swell { packets: [Packet], sources: [Source], count: Size }

pub fn find_surf(swell: Swell, map: DepthMap, conditions: Conditions) -> Surf {
  survey = Survey {
    map,
    conditions,
    unbreaking: Conditions { ..conditions, breaking_fraction: F64.infinity(), surf: surf.calm() },
    depth: swell.safe_depth(map, conditions),
  }

  var found = Findings {}, steps = 0
  swell.each_nearby(map, (packet, seconds, is_new) => {
    steps += if packet.is_banded {
      survey.follow(packet, seconds, is_new, BandMeasure.new(), edit found)
    } else {
      survey.follow(packet, seconds, is_new, PlainMeasure.new(packet.pulse), edit found)
    }
  })

  crowds.settle(found.routes.passes, steps, map, conditions)
}

// Visits the packets that may be on the map in this hour, with the time for which each will move,
// and whether it's yet to be launched.
fn Swell.each_nearby(self, map: DepthMap, visit: fn(Packet, F64, Bool)) {
  for packet in @packets {
    if is_nearby(packet, map) { visit(packet, seconds_per_hour, false) }
  }

  for source in @sources {
    for index in 0..@count {
      Departure { packet, seconds_left } = source.departure(index, @count)
      if is_nearby(packet, map) { visit(packet, seconds_left, true) }
    }
  }
}

fn is_nearby(packet: Packet, map: DepthMap) -> Bool {
  reach = waves.deep_speed(packet.period) * seconds_per_hour
  corner = map.far_corner()
  -reach <= packet.position.x <= corner.x + reach
    and -reach <= packet.position.y <= corner.y + reach
}

const max_focusing = 4.0

// Measuring every cell of a large map would take gigabytes. So water is left out from the depth
// that could hold all the pulses at once, shoaled and then focused to `max_focusing` times their
// height.
fn Swell.safe_depth(self, map: DepthMap, conditions: Conditions) -> F64 {
  var heights = Map<Int, F64>(), longest: Period = 1.0
  @each_nearby(map, (packet, _, _) => {
    edit height = heights.get_or_insert(packet.pulse, 0.0)
    height = max(height, packet.deep_height())
    longest = max(longest, packet.period)
  })

  total = heights.values().sum(height => height * height).sqrt()
  unshoaled = max_focusing * total / conditions.breaking_fraction
  var depth = max(unshoaled, depth_map.min_water)
  while depth * waves.shoaling(longest, depth).energy_ratio.sqrt() < unshoaled { depth *= 1.1 }
  depth
}

// Only cells with less water than `depth` are measured.
type Survey { map: read DepthMap, conditions: read Conditions, unbreaking: Conditions, depth: F64 }

type Findings { routes: Routes = Routes.new(), overwide: Overwide = Set() }

// What's known of one packet, as its copy goes from cell to cell.
type Scout<M: Plain + Measure> {
  // Each visit's measure starts as this.
  blank: M,
  trail: Trail,
  // The share of its energy that it would have left, if it only broke by its own height.
  left: F64 = 1.0,
  visit: Visit<M>? = none,
}

// A packet's time in one cell.
type Visit<M: Plain + Measure> {
  cell: Cell,
  water: F64,
  // A packet adds to a cell's height in the hour in which it enters, so that it only does so once.
  has_entered: Bool,
  // How close a step has ended to abreast of the cell's middle.
  distance: F64 = F64.infinity(),
  measure: M,
}

// Adds a packet's route to those found, and returns the number of steps that it took. `blank` is
// the measure for its kind of swell.
fn Survey.follow<M: Plain + Measure>(
  self,
  packet: Packet,
  seconds: F64,
  is_new: Bool,
  blank: M,
  edit found: Findings,
) -> Int {
  var scout = Scout { blank, trail: Trail { last: none, kept: packet.kept } }
  if not is_new and @map.contains(packet.position) {
    @begin(@map.cell_at(packet.position), false, edit scout)
  }

  var ahead = packet, steps = 0
  _ = ahead.travel(@map, @unbreaking, seconds, (now, leg) => {
    steps += 1
    leg.each_cell(@map, cell => @note(now, cell, edit scout, edit found))
  })

  @finish(edit scout, edit found)
  steps
}

fn Survey.begin<M: Plain + Measure>(self, cell: Cell, has_entered: Bool, edit scout: Scout<M>) {
  water = @map.water(cell, @conditions.tide)
  scout.visit = Visit { cell, water, has_entered, measure: scout.blank }
}

// Notes a step that was in a cell for some of its length.
inline fn Survey.note<M: Plain + Measure>(
  self,
  packet: Packet,
  cell: Cell,
  edit scout: Scout<M>,
  edit found: Findings,
) {
  if scout.visit?.cell != cell {
    @finish(edit scout, edit found)
    @begin(cell, true, edit scout)
  }

  if edit scout.visit is some(visit) and visit.water < @depth and packet.energy > 0.0 {
    visit.measure.note_step(packet, @map.cell_size)
    middle = Vector { x: F64(cell.column) + 0.5, y: F64(cell.row) + 0.5 }.times(@map.cell_size)
    offset = middle.minus(packet.position)
    distance = offset.dot(packet.heading).abs()
    if visit.has_entered and distance < visit.distance {
      visit.measure.note_passing(packet, offset.dot(packet.heading.left()), @map.cell_size)
      visit.distance = distance
    }
  }
}

// A packet that only skirts a cell is still cut there, so its route needs a load to take shares of.
const min_load = 1e-30

fn Survey.finish<M: Plain + Measure>(self, edit scout: Scout<M>, edit found: Findings) {
  visit = scout.visit else return
  if visit.water >= @depth {
    scout.trail.kept = 1.0
    return
  }

  load = max(visit.measure.load(visit.cell, edit found.overwide), min_load)
  entering = load * scout.left
  limit = @conditions.breaking_fraction * visit.water
  scout.left = min(scout.left, visit.measure.share_under(limit))

  traffic = Traffic { load, entering, leaving: load * scout.left }
  scout.trail = found.routes.extend(scout.trail, visit.cell, traffic)
}
