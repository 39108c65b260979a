import ./depth_map { Cell, DepthMap }
import ./vector { Vector }

// A straight part of a packet's path.
pub data Leg { from: Vector, to: Vector, seconds: F64 }

pub fn Leg.point_at(self, share: F64) -> Vector {
  claim vector.is_between(result.x, @from.x, @to.x) and vector.is_between(result.y, @from.y, @to.y)

  Vector { x: vector.partway(@from.x, @to.x, share), y: vector.partway(@from.y, @to.y, share) }
}

pub inline fn Leg.up_to(self, share: F64) -> Leg {
  Leg { ..self, to: @point_at(share), seconds: @seconds * share }
}

// Whether the leg spans no land, and water joins it to a cell.
pub spec fn Leg.is_reached_from(self, start: Cell, map: DepthMap, tide: F64) -> Bool {
  map.has_no_land(map.cell_at(@from), map.cell_at(@to), tide)
    and map.joins(start, map.cell_at(@from), tide)
}

pub fn Leg.heading(self) -> Vector {
  step = @to.minus(@from)
  step.times(1.0 / step.length())
}

// Visits the cells that the leg is in, in order. No leg is as long as a cell, so there are at most
// three. The survey measures a packet in these, and the packet then breaks in the same ones.
pub inline fn Leg.each_cell(self, map: DepthMap, visit: fn(Cell)) {
  (first, last) = (map.cell_at(@from), map.cell_at(@to))
  if first != last { visit(first) }
  if map.cut_corner(@from, @to) is some(corner) { visit(corner) }
  visit(last)
}

// The part of a leg that's on the map. Beyond the edge there's no cell to break in, and no spot has
// water.
pub fn Leg.on(self, map: DepthMap, tide: ProofOnly<F64>) -> Leg {
  proved require map.has_no_land(map.cell_at(@from), map.cell_at(@to), tide)

  claim identical(result.from, @from)
  claim if map.contains(@to) { identical(result, self) }
  claim map.has_no_land(map.cell_at(@from), map.cell_at(result.to), tide)

  if map.contains(@to) { return self }

  inside = @up_to(map.share_inside(@from, @to))
  proof depth_map.between_is_open(map, @from, @to, inside.to, tide)
  inside
}
