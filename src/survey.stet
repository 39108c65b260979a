// Finds an hour's surf before the hour is run. Breaking doesn't change a packet's path, so copies
// of the packets are sent ahead, without breaking, to measure the swell in each shallow cell.

import ./conditions { Conditions }
import ./crowds
import ./depth_map { Cell, DepthMap }
import ./packet { Packet }
import ./pulse { Source, seconds_per_hour }
import ./routes { Routes, Traffic, Trail }
import ./surf { Surf }
import ./vector { Vector }
import ./waves { Period }

// The packets that move in an hour: those that are on their way, and `count` from each source.
pub data Swell { packets: [Packet], sources: [Source], count: Size }

pub fn find_surf(swell: Swell, map: DepthMap, conditions: Conditions) -> Surf {
  survey = Survey {
    map,
    conditions,
    unbreaking: Conditions { ..conditions, breaking_fraction: F64.infinity(), surf: surf.calm() },
    depth: swell.safe_depth(map, conditions),
  }

  var found = Findings {}, steps = 0
  swell.each_nearby(map, (packet, seconds, is_new) => {
    steps += survey.follow(packet, seconds, is_new, edit found)
  })

  crowds.settle(found.routes.passes, steps, map, conditions)
}

// Visits the packets that may be on the map in this hour, with the time for which each will move,
// and whether it's yet to be launched.
fn Swell.each_nearby(self, map: DepthMap, visit: fn(Packet, F64, Bool)) {
  for packet in @packets {
    if is_nearby(packet, map) { visit(packet, seconds_per_hour, false) }
  }

  for source in @sources {
    for index in 0..@count {
      packet = source.packet(index, @count)
      if is_nearby(packet, map) {
        visit(packet, seconds_per_hour - source.departure(index, @count), true)
      }
    }
  }
}

fn is_nearby(packet: Packet, map: DepthMap) -> Bool {
  reach = waves.deep_speed(packet.period) * seconds_per_hour
  corner = map.far_corner()
  -reach <= packet.position.x <= corner.x + reach
    and -reach <= packet.position.y <= corner.y + reach
}

const max_focusing = 4.0

// Measuring every cell of a large map would take gigabytes. So water is left out from the depth
// that could hold all the pulses at once, shoaled and then focused to `max_focusing` times their
// height.
fn Swell.safe_depth(self, map: DepthMap, conditions: Conditions) -> F64 {
  var heights = Map<Int, F64>(), longest: Period = 1.0
  @each_nearby(map, (packet, _, _) => {
    edit height = heights.get_or_insert(packet.pulse, 0.0)
    height = max(height, packet.deep_height())
    longest = max(longest, packet.period)
  })

  total = heights.values().sum(height => height * height).sqrt()
  unshoaled = max_focusing * total / conditions.breaking_fraction
  var depth = max(unshoaled, depth_map.min_water)
  while depth * waves.shoaling(longest, depth).energy_ratio.sqrt() < unshoaled { depth *= 1.1 }
  depth
}

// Only cells with less water than `depth` are measured.
type Survey { map: read DepthMap, conditions: read Conditions, unbreaking: Conditions, depth: F64 }

type Findings {
  routes: Routes = Routes.new(),
  // Each pulse's number, with each cell that one of its scattered strips has crossed.
  scattered: Set<(Int, Cell)> = Set(),
}

// What's known of one packet, as its copy goes from cell to cell.
type Scout {
  pulse: Int,
  is_banded: Bool,
  trail: Trail,
  // The share of its energy that it would have left, if it only broke by its own height.
  left: F64 = 1.0,
  visit: Visit? = none,
}

// A packet's time in one cell.
type Visit {
  cell: Cell,
  water: F64,
  // A packet adds to a cell's height in the hour in which it enters, so that it only does so once.
  has_entered: Bool,
  // Its greatest height there, since that's what it would break by. For a banded packet, it's the
  // height that its energy would make in a strip that's one cell wide.
  height: F64 = 0.0,
  // The share of the cell that it covers, as of the step that ended closest to abreast of the
  // middle, and how far from abreast that was.
  coverage: F64 = 0.0,
  distance: F64 = F64.infinity(),
  // If the strip is scattered, the coverage that would put all of its energy in this cell.
  gathered: F64? = none,
}

// Adds a packet's route to those found, and returns the number of steps that it took.
fn Survey.follow(self, packet: Packet, seconds: F64, is_new: Bool, edit found: Findings) -> Int {
  var scout = Scout {
    pulse: packet.pulse,
    is_banded: packet.is_banded,
    trail: Trail { last: none, kept: packet.kept },
  }

  if not is_new and @map.contains(packet.position) {
    scout.visit = @begin(@map.cell_at(packet.position), false)
  }

  var ahead = packet, steps = 0
  _ = ahead.travel(@map, @unbreaking, seconds, (now, leg) => {
    steps += 1
    (first, last) = (@map.cell_at(leg.from), @map.cell_at(leg.to))
    if first != last { @note(now, first, edit scout, edit found) }
    if @map.cut_corner(leg.from, leg.to) is some(corner) {
      @note(now, corner, edit scout, edit found)
    }

    @note(now, last, edit scout, edit found)
  })

  @finish(edit scout, edit found)
  steps
}

fn Survey.begin(self, cell: Cell, has_entered: Bool) -> Visit {
  Visit { cell, water: @map.water(cell, @conditions.tide), has_entered }
}

// Notes a step that was in a cell for some of its length.
inline fn Survey.note(self, packet: Packet, cell: Cell, edit scout: Scout, edit found: Findings) {
  if scout.visit?.cell != cell {
    @finish(edit scout, edit found)
    scout.visit = @begin(cell, true)
  }

  if edit scout.visit is some(visit) and visit.water < @depth and packet.energy > 0.0 {
    height = if packet.is_banded { banded_height(packet, @map.cell_size) } else { packet.height }
    visit.height = max(visit.height, height)
    middle = Vector { x: F64(cell.column) + 0.5, y: F64(cell.row) + 0.5 }.times(@map.cell_size)
    offset = middle.minus(packet.position)
    distance = offset.dot(packet.heading).abs()
    if visit.has_entered and distance < visit.distance {
      aside = offset.dot(packet.heading.left())
      if packet.is_banded {
        visit.coverage = banded_coverage(packet, aside, @map.cell_size)
      } else {
        width = packet.area() / (packet.speed() * seconds_per_hour)
        visit.coverage = coverage(aside, width, @map.cell_size)
        visit.gathered = gathered(packet, width, @map.cell_size)
      }

      visit.distance = distance
    }
  }
}

// A packet that only skirts a cell is still cut there, so its route needs a load to take shares of.
const min_load = 1e-30

fn Survey.finish(self, edit scout: Scout, edit found: Findings) {
  visit = scout.visit else return
  if visit.water >= @depth {
    scout.trail.kept = 1.0
    return
  }

  // One scattered strip may be part of an even fan, which its own height describes. But strips that
  // wide can't share a cell side by side, so any more from that pulse overlap it, and they stand
  // for all those that cover the cell without passing through it.
  var covered = visit.coverage
  if visit.gathered is some(whole) and not found.scattered.add((scout.pulse, visit.cell)) {
    covered = whole
  }

  load = max(visit.height * visit.height * covered, min_load)
  entering = load * scout.left
  limit = @conditions.breaking_fraction * visit.water
  if visit.height > limit and not scout.is_banded {
    scout.left = min(scout.left, (limit / visit.height).powi(2))
  }

  traffic = Traffic { load, entering, leaving: load * scout.left }
  scout.trail = found.routes.extend(scout.trail, visit.cell, traffic)
}

// The share of a gate in the middle of a cell that a strip covers, if it passes this far from
// there.
//
// A count of packets would read high in some cells and break swell that's under the limit, but
// strips that lie side by side cover a gate just once. It's narrower than the cell by a strip's
// width, so that each strip that touches it is in the cell. A narrower one than a quarter of the
// cell would catch the seams between strips, whose widths aren't exact.
fn coverage(offset: F64, width: F64, cell_size: F64) -> F64 {
  gate = max(cell_size - width, cell_size / 4.0)
  overlap = min(offset + width / 2.0, gate / 2.0) - max(offset - width / 2.0, -gate / 2.0)
  max(overlap, 0.0) / gate
}

// Widths aren't exact, so a strip has to be this many times as wide as a cell to be scattered.
const scatter_margin = 1.1

// How many times a strip would cover a cell if it were gathered into it, or none unless it's
// scattered: wider than the cell, and than it would be in open ocean. It's never gathered to less
// than that width, or a pulse with few packets would count as higher than it was sent.
fn gathered(packet: Packet, width: F64, cell_size: F64) -> F64? {
  cell_width = cell_size * (packet.heading.x.abs() + packet.heading.y.abs())
  room = max(cell_width, open_width(packet))
  if width > room * scatter_margin { width / room } else { none }
}

fn open_width(packet: Packet) -> F64 {
  packet.open_area / (waves.deep_speed(packet.period) * seconds_per_hour)
}

// A band's strips don't lie side by side, so its height can only be had from the energy that gets
// to a cell. This is what a packet's would make in a strip that's one cell wide.
fn banded_height(packet: Packet, cell_size: F64) -> F64 {
  (packet.energy / (cell_size * packet.speed() * seconds_per_hour)).sqrt()
}

// The length of a banded packet's path through a cell, in cells, if it passes this far from the
// middle. But like a gathered strip, it never counts as higher than it was sent.
fn banded_coverage(packet: Packet, offset: F64, cell_size: F64) -> F64 {
  (x, y) = (packet.heading.x.abs(), packet.heading.y.abs())
  from_corner = (x + y) / 2.0 - offset.abs() / cell_size
  if from_corner <= 0.0 { return 0.0 }

  length = if from_corner < min(x, y) { from_corner / (x * y) } else { 1.0 / max(x, y) }
  min(length, cell_size / open_width(packet))
}
