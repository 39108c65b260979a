// The surf spots, and the time that a packet spends at each.

import ./conditions { Conditions }
import ./depth_map { Cell, DepthMap }
import ./leg { Leg }
import ./packet { Packet }
import ./pool { Pool }
import ./problem { Problem, Quantity }
import ./pulse { seconds_per_hour }
import ./report { Report, Tally }
import ./vector { Vector }

// A circle of sea whose waves are reported. Its middle has to be on the map.
pub data Spot {
  // Meters east and north of the map's southwest corner.
  x: F64,
  y: F64,
  // The report is an average over the water within this many meters, apart from any that land cuts
  // off from the middle.
  radius: F64,
  // The percentage by which the swell here is really higher than the map makes it, from -80 to 80.
  // It only changes this spot's reports, and never lifts one over the breaking limit.
  correction: F64 = 0.0,
}

pub spec fn Spot.is_sound(self, columns: Int, rows: Int, cell_size: F64) -> Bool {
  0.0 <= @x <= F64(columns) * cell_size
    and 0.0 <= @y <= F64(rows) * cell_size
    and 1.0 <= @radius <= 1e6
    and -80.0 <= @correction <= 80.0
}

pub type Spots {
  pub readonly all: List<Spot>,
  // For each square block of cells, the spots that a leg which starts there could touch.
  nearby: List<List<Size>>,
}

const cells_per_block = 8

pub fn Spots.new(spots: [Spot], map: DepthMap) -> Spots fails Problem {
  claim succeeds == every spot in spots { spot.is_sound(map.columns, map.rows, map.cell_size) }
  claim if succeeds { identical(result.all, spots) }

  var nearby = List.filled(blocks(map.columns) * blocks(map.rows), List<Size>())
  for index, spot in spots {
    if not map.contains(spot.middle()) or not Quantity.radius.allows(spot.radius) {
      fail :bad_spot(index)
    }

    if not Quantity.correction.allows(spot.correction) { fail :bad_correction(index) }

    // No leg is as long as a cell.
    reach = Vector { x: 1.0, y: 1.0 }.times(spot.radius + map.cell_size)
    low = map.cell_at(spot.middle().minus(reach))
    high = map.cell_at(spot.middle().plus(reach))
    for row in low.row / cells_per_block..=high.row / cells_per_block {
      for column in low.column / cells_per_block..=high.column / cells_per_block {
        nearby[row * blocks(map.columns) + column].push(index)
      }
    }
  }

  Spots { all: spots, nearby }
}

fn blocks(cells: Size) -> Int { cells.ceil_div(cells_per_block) }

// What's measured at one spot during one hour.
pub type Gauge { pool: Pool, tally: Tally = Tally.new() }

pub fn Spots.new_gauges(self, map: DepthMap, tide: F64) -> List<Gauge> {
  claim result.size == @all.size
  claim every index, gauge in result {
    gauge.pool.is_joined_to(map.cell_at(@all[index].middle()), map, tide)
  }

  @all.map(spot => Gauge { pool: Pool.new(map, spot.middle(), spot.radius, tide) })
}

// Adds a leg of a packet's path to the tally of each spot that it passes through.
pub fn Spots.record(self, edit gauges: [Gauge], map: DepthMap, packet: Packet, leg: Leg) {
  claim gauges.size == (old gauges).size
  claim every index, gauge in gauges { gauge.follows((old gauges)[index], leg, map) }

  Cell { column, row } = map.cell_at(leg.from)
  for index in @nearby[row / cells_per_block * blocks(map.columns) + column / cells_per_block] {
    (enters, leaves) = @all[index].part_of(leg) else continue
    edit gauge = gauges[index]
    point = leg.point_at((enters + leaves) / 2.0)
    if not gauge.pool.contains(map, point) { continue }

    // The packet's own heading is the one at the leg's end, which has turned further.
    gauge.tally.add(packet, leg.heading(), leg.seconds * (leaves - enters))
  }
}

// A leg leaves a gauge as it was, unless it has a point in that gauge's water.
spec fn Gauge.follows(self, before: Gauge, leg: Leg, map: DepthMap) -> Bool {
  identical(@pool, before.pool)
    and (identical(@tally, before.tally) or any point: Vector { touches(leg, point, @pool, map) })
}

spec fn touches(leg: Leg, point: Vector, pool: Pool, map: DepthMap) -> Bool {
  vector.is_between(point.x, leg.from.x, leg.to.x)
    and vector.is_between(point.y, leg.from.y, leg.to.y)
    and pool.has(map.cell_at(point))
}

// **Land.** This is a law, so nothing calls it. A leg adds nothing to a spot that no water joins to
// where its packet started.
pub fn Spots.land_shelters(
  self,
  edit gauges: [Gauge],
  map: DepthMap,
  tide: F64,
  start: Cell,
  packet: Packet,
  leg: Leg,
  index: Size,
) {
  proved require index < gauges.size and index < @all.size
  proved require gauges[index].pool.is_joined_to(map.cell_at(@all[index].middle()), map, tide)
  proved require leg.is_reached_from(start, map, tide)

  spec home = map.cell_at(@all[index].middle())

  claim map.joins(start, home, tide) or identical(gauges[index], (old gauges)[index])

  @record(edit gauges, map, packet, leg)
  prove every point: Vector {
    if touches(leg, point, gauges[index].pool, map) { map.joins(start, home, tide) }
  } by {
    if touches(leg, point, gauges[index].pool, map) {
      depth_map.between_is_open(map, leg.from, leg.to, point, tide)
    }
  }
}

pub fn Spots.reports(self, gauges: [Gauge], map: DepthMap, conditions: Conditions) -> List<Report> {
  claim result.size == @all.size
  claim every index, found in result {
    is_limited(@all[index], found, map, conditions.tide, conditions.breaking_fraction)
  }

  // Each report is the one for its own spot's gauge, with its own spot's correction.
  claim every index, found in result { @is_report_for(index, found, gauges, map, conditions) }

  var reports = List<Report>()
  for index, spot in @all {
    invariant reports.size == index
    invariant every done, found in reports { @is_report_for(done, found, gauges, map, conditions) }

    exposure = spot.wet_area(map, gauges[index].pool) * seconds_per_hour
    depth = map.water(map.cell_at(spot.middle()), conditions.tide)
    measured = gauges[index].tally.report(exposure, depth, conditions.breaking_fraction)
    reports.push(measured.corrected(spot.correction, conditions.breaking_fraction))
  }

  reports
}

// What `reports` has to give for one spot. It's written apart from that code, so that it can catch
// a slip there.
spec fn Spots.is_report_for(
  self,
  index: Int,
  found: Report,
  gauges: [Gauge],
  map: DepthMap,
  conditions: Conditions,
) -> Bool {
  @all.get(index) is some(spot)
    and gauges.get(index) is some(gauge)
    and identical(
      found,
      gauge.tally.report(
        spot.wet_area(map, gauge.pool) * seconds_per_hour,
        map.water(map.cell_at(spot.middle()), conditions.tide),
        conditions.breaking_fraction,
      ).corrected(spot.correction, conditions.breaking_fraction),
    )
}

// A report has no waves, or none above the fraction of the depth in its spot's cell, tide included.
pub spec fn is_limited(spot: Spot, found: Report, map: DepthMap, tide: F64, fraction: F64) -> Bool {
  Cell { column, row } = map.cell_at(spot.middle())
  map.depths.get(row * map.columns + column) is some(depth)
    and (found.height == 0.0
      or (depth + tide > 0.0 and 0.0 < found.height <= fraction * (depth + tide)))
}

fn Spot.middle(self) -> Vector { Vector { x: @x, y: @y } }

// The shares of a leg at which the part that's inside the circle begins and ends.
fn Spot.part_of(self, leg: Leg) -> (F64, F64)? {
  step = leg.to.minus(leg.from)
  offset = @middle().minus(leg.from)
  length_squared = step.dot(step)
  along = offset.dot(step)
  across = offset.dot(step.left())
  discriminant = @radius * @radius * length_squared - across * across
  if discriminant <= 0.0 { return none }

  enters = max((along - discriminant.sqrt()) / length_squared, 0.0)
  leaves = min((along + discriminant.sqrt()) / length_squared, 1.0)
  if enters < leaves { (enters, leaves) } else { none }
}

// The area of the circle that's the spot's water. Land would otherwise count as flat sea, and lower
// the height.
fn Spot.wet_area(self, map: DepthMap, pool: Pool) -> F64 {
  pool.area_within(@middle(), @radius, map.cell_size)
}
