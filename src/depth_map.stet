// The sea floor: where there's water at a given tide, how much, and which way the bottom slopes.

part water

import ./problem { Problem, Quantity, check }
import ./vector { Vector }

// A map of square cells, whose southwest corner is at x = 0, y = 0. Lengths are in meters.
pub data Grid {
  columns: Int,
  rows: Int,
  cell_size: F64,
  // Each cell's depth at a tide of 0, which is negative for ground above that level. The southern
  // row comes first, and each row runs from west to east.
  depths: [F64],
}

pub spec fn Grid.is_sound(self) -> Bool {
  0.1 <= @cell_size <= 1e6
    and @columns >= 1
    and @rows >= 1
    and @depths.size == @columns * @rows
    and every depth in @depths { -9000.0 <= depth <= 20000.0 }
}

// A cell with less water than this is land.
pub const min_water = 0.01

pub data Cell { column: Int, row: Int }

pub type DepthMap {
  pub readonly columns: Size,
  pub readonly rows: Size,
  pub readonly cell_size: F64,
  pub readonly depths: List<F64>,
} where columns > 0 and rows > 0 and depths.size == columns * rows
  claim 0.1 <= @cell_size <= 1e6

pub fn DepthMap.new(grid: Grid) -> DepthMap fails Problem {
  claim succeeds == grid.is_sound()
  claim if succeeds {
    result.columns == grid.columns
      and result.rows == grid.rows
      and identical(result.cell_size, grid.cell_size)
      and identical(result.depths[..], grid.depths)
  }

  check(:cell_size, grid.cell_size)
  if grid.columns < 1 or grid.rows < 1 or grid.columns.checked_mul(grid.rows) != grid.depths.size {
    fail :wrong_map_size
  }

  if grid.depths.find_where(depth => not Quantity.depth.allows(depth)) is some(index) {
    fail :bad_depth(index)
  }

  DepthMap {
    columns: grid.columns,
    rows: grid.rows,
    cell_size: grid.cell_size,
    depths: grid.depths,
  }
}

// The northeast corner.
pub fn DepthMap.far_corner(self) -> Vector {
  Vector { x: F64(@columns) * @cell_size, y: F64(@rows) * @cell_size }
}

// The map includes its edges.
pub fn DepthMap.contains(self, point: Vector) -> Bool {
  corner = @far_corner()
  0.0 <= point.x <= corner.x and 0.0 <= point.y <= corner.y
}

// Where a straight line from a point first meets the map, if it ever does.
pub fn DepthMap.entry(self, point: Vector, heading: Vector) -> Vector? {
  corner = @far_corner()
  (x_in, x_out) = try crossing(point.x, heading.x, corner.x)
  (y_in, y_out) = try crossing(point.y, heading.y, corner.y)
  distance = max(max(x_in, y_in), 0.0)
  if distance > min(x_out, y_out) { return none }

  // Rounding could leave the point just outside the edge.
  entry = point.plus(heading.times(distance))
  Vector { x: entry.x.clamp(0.0, corner.x), y: entry.y.clamp(0.0, corner.y) }
}

pub table Edge | inward_x: F64 | inward_y: F64 {
  west         | 1.0           | 0.0
  north        | 0.0           | -1.0
  east         | -1.0          | 0.0
  south        | 0.0           | 1.0
}

// The direction that leads straight onto the map.
pub fn Edge.inward(self) -> Vector { Vector { x: @inward_x, y: @inward_y } }

// Where a line from a point straight out over the edge ends.
pub fn Edge.horizon(self, point: Vector) -> Vector {
  match self {
    :west => Vector { ..point, x: -F64.infinity() }
    :north => Vector { ..point, y: F64.infinity() }
    :east => Vector { ..point, x: F64.infinity() }
    :south => Vector { ..point, y: -F64.infinity() }
  }
}

// The edge that a line from outside the map comes in over.
pub fn DepthMap.entry_edge(self, point: Vector, heading: Vector) -> Edge {
  corner = @far_corner()
  (x_in, _) = crossing(point.x, heading.x, corner.x) else panic("the line meets the map")
  (y_in, _) = crossing(point.y, heading.y, corner.y) else panic("the line meets the map")
  if x_in > y_in {
    if heading.x > 0.0 { :west } else { :east }
  } else {
    if heading.y > 0.0 { :south } else { :north }
  }
}

// The share of a step that comes before it leaves the map.
pub fn DepthMap.share_inside(self, from: Vector, to: Vector) -> F64 {
  corner = @far_corner()
  (_, x_out) = crossing(from.x, to.x - from.x, corner.x) else panic("a step starts on the map")
  (_, y_out) = crossing(from.y, to.y - from.y, corner.y) else panic("a step starts on the map")
  min(x_out, y_out).clamp(0.0, 1.0)
}

// The distances along a line between which one of its coordinates is from 0 to `end`.
fn crossing(start: F64, rate: F64, end: F64) -> (F64, F64)? {
  if rate == 0.0 {
    return if 0.0 <= start <= end { (0.0, F64.infinity()) } else { none }
  }

  a = -start / rate
  b = (end - start) / rate
  (min(a, b), max(a, b))
}

// The cell that a point is in, or the nearest one if it's off the map.
pub fn DepthMap.cell_at(self, point: Vector) -> Cell {
  claim 0 <= result.column < @columns and 0 <= result.row < @rows

  Cell {
    column: (point.x / @cell_size).to_int_clamped(0, @columns - 1),
    row: (point.y / @cell_size).to_int_clamped(0, @rows - 1),
  }
}

// **Land.** This is a law, so nothing calls it. The claims that no swell gets through land are
// about the cells that `cell_at` gives, and would still hold if it gave the wrong ones. This rules
// that out.
pub proof fn point_is_in_its_cell(map: DepthMap, point: Vector) {
  claim is_place_of(map.cell_at(point).column, point.x / map.cell_size, map.columns)
  claim is_place_of(map.cell_at(point).row, point.y / map.cell_size, map.rows)
}

// Whether a coordinate, counted in cells, is in this column or row. The outer ones go on for ever.
spec fn is_place_of(place: Int, coordinate: F64, count: Int) -> Bool {
  coordinate.is_nan()
    or ((place == 0 or F64(place) <= coordinate)
      and (place == count - 1 or coordinate < F64(place + 1)))
}

// The depth of the water in a cell, tide included. It's 0 on land.
pub fn DepthMap.water(self, cell: Cell, tide: F64) -> F64 {
  depth = @depths[cell.row * @columns + cell.column] + tide
  if depth >= min_water { depth } else { 0.0 }
}

pub fn DepthMap.is_wet(self, cell: Cell, tide: F64) -> Bool { @water(cell, tide) > 0.0 }

// Whether there's water in each cell of the rectangle that two points span. A straight line between
// them stays inside that, so it can't cut a corner of land or slip between two.
pub fn DepthMap.is_clear(self, from: Vector, to: Vector, tide: F64) -> Bool {
  claim result == @has_no_land(@cell_at(from), @cell_at(to), tide)

  a = @cell_at(from)
  b = @cell_at(to)
  west = min(a.column, b.column)
  east = max(a.column, b.column)
  for row in min(a.row, b.row)..max(a.row, b.row) + 1 {
    for column in west..east + 1 {
      if not @is_wet(Cell { column, row }, tide) { return false }
    }
  }

  true
}

pub spec fn DepthMap.has_no_land(self, a: Cell, b: Cell, tide: F64) -> Bool {
  opaque

  every row in min(a.row, b.row)..=max(a.row, b.row) {
    every column in min(a.column, b.column)..=max(a.column, b.column) {
      @is_under_water(column, row, tide)
    }
  }
}

pub spec fn DepthMap.is_under_water(self, column: Int, row: Int, tide: F64) -> Bool {
  @depths.get(row * @columns + column) is some(depth) and depth + tide >= min_water
}

// The distances along a line between which it's in a cell's column, and in the cell's row.
fn DepthMap.crossings(self, cell: Cell, from: Vector, heading: Vector) -> ((F64, F64), (F64, F64)) {
  // A line that runs along a column or a row is only asked about its own.
  always = (0.0, F64.infinity())
  x = crossing(from.x - F64(cell.column) * @cell_size, heading.x, @cell_size) else always
  y = crossing(from.y - F64(cell.row) * @cell_size, heading.y, @cell_size) else always
  (x, y)
}

// The share of a step that comes before one of the cells that it's in.
pub fn DepthMap.share_before(self, cell: Cell, from: Vector, to: Vector) -> F64 {
  ((x_in, _), (y_in, _)) = @crossings(cell, from, to.minus(from))
  max(x_in, y_in).clamp(0.0, 1.0)
}

// The cell whose corner a step cuts, if it changes both its column and its row.
pub fn DepthMap.cut_corner(self, from: Vector, to: Vector) -> Cell? {
  a = @cell_at(from)
  b = @cell_at(to)
  if a.column == b.column or a.row == b.row { return none }

  ((_, x_out), (_, y_out)) = @crossings(a, from, to.minus(from))
  if x_out < y_out { Cell { ..a, column: b.column } } else { Cell { ..a, row: b.row } }
}

// How far a step can go, and whether land is there.
pub data Clearance { length: F64, is_shore: Bool }

// The share of a cell by which a step stops short of land, so that rounding can't put it there.
const shore_margin = 1e-8

// The clear part of a step that isn't clear as a whole. That's up to the land if it's in the next
// cell, and otherwise into that cell, from where the line may yet pass the land by.
pub fn DepthMap.clearance(
  self,
  from: Vector,
  heading: Vector,
  length: F64,
  tide: F64,
) -> Clearance {
  claim if length >= 0.0 { not result.length < 0.0 }

  // Rounding can leave a point just past its cell's edge. A line that nearly follows that edge
  // then seems to have crossed it a long way back.
  ((_, x_out), (_, y_out)) = @crossings(@cell_at(from), from, heading)
  (near, far) = (max(min(x_out, y_out), 0.0), max(x_out, y_out))
  beyond = min((near + far) / 2.0, length)
  margin = @cell_size * shore_margin
  if far - near > margin and @is_clear(from, from.plus(heading.times(beyond)), tide) {
    return Clearance { length: beyond, is_shore: false }
  }

  Clearance { length: max(near - margin, 0.0), is_shore: true }
}

// The shape of the bottom around a point. Each derivative is of the depth.
pub data Bottom { depth: F64, slope: Vector, bend_xx: F64, bend_xy: F64, bend_yy: F64 }

// The second derivative of the depth in a direction.
pub fn Bottom.bend_along(self, direction: Vector) -> F64 {
  Vector { x, y } = direction
  @bend_xx * x * x + 2.0 * @bend_xy * x * y + @bend_yy * y * y
}

// Fits a quadratic B-spline to the nine nearest cells, since the steps between flat cells would
// only turn swell along the grid. Land counts as the least water, so that a cliff's height doesn't
// matter, and the cells at the edge go on beyond it.
pub inline fn DepthMap.bottom_at(self, point: Vector, tide: F64) -> Bottom {
  cell = @cell_at(point)
  scale = 1.0 / @cell_size
  x = (point.x * scale - F64(cell.column) - 0.5).clamp(-0.5, 0.5)
  y = (point.y * scale - F64(cell.row) - 0.5).clamp(-0.5, 0.5)

  south = @fit_row(max(cell.row - 1, 0), cell.column, x, tide)
  middle = @fit_row(cell.row, cell.column, x, tide)
  north = @fit_row(min(cell.row + 1, @rows - 1), cell.column, x, tide)
  depth = fit(south.value, middle.value, north.value, y)
  eastward = fit(south.slope, middle.slope, north.slope, y)
  Bottom {
    depth: depth.value,
    slope: Vector { x: eastward.value, y: depth.slope }.times(scale),
    bend_xx: fit(south.bend, middle.bend, north.bend, y).value * scale * scale,
    bend_xy: eastward.slope * scale * scale,
    bend_yy: depth.bend * scale * scale,
  }
}

// The same, without the work of finding its shape.
pub fn DepthMap.depth_at(self, point: Vector, tide: F64) -> F64 { @bottom_at(point, tide).depth }

data Curve { value: F64, slope: F64, bend: F64 }

inline fn DepthMap.fit_row(self, row: Int, column: Int, offset: F64, tide: F64) -> Curve {
  start = row * @columns
  west = max(@depths[start + max(column - 1, 0)] + tide, min_water)
  middle = max(@depths[start + column] + tide, min_water)
  east = max(@depths[start + min(column + 1, @columns - 1)] + tide, min_water)
  fit(west, middle, east, offset)
}

// The spline through three evenly spaced values, at an offset from the middle one.
fn fit(before: F64, middle: F64, after: F64, offset: F64) -> Curve {
  slope = (after - before) * 0.5
  bend = before - 2.0 * middle + after
  Curve {
    value: middle + slope * offset + bend * (0.125 + 0.5 * offset * offset),
    slope: slope + bend * offset,
    bend,
  }
}
