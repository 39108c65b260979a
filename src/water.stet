// What it means for water to join two cells, and the lemmas about that.

part of depth_map

// Whether there's a way from one cell to the other by water, through the sides of cells and never
// their corners. That's so when no shore parts them.
pub spec fn DepthMap.joins(self, a: Cell, b: Cell, tide: F64) -> Bool {
  opaque

  every region: Set<Cell> {
    if @is_cut_off(region, tide) { region.has(a) == region.has(b) }
  }
}

// No water in the region shares a side with any water outside it.
spec fn DepthMap.is_cut_off(self, region: Set<Cell>, tide: F64) -> Bool {
  every a: Cell {
    every b: Cell {
      if @is_water(a, tide) and @is_water(b, tide) and are_neighbors(a, b) {
        region.has(a) == region.has(b)
      }
    }
  }
}

pub spec fn DepthMap.is_water(self, cell: Cell, tide: F64) -> Bool {
  @has(cell) and @is_under_water(cell.column, cell.row, tide)
}

pub spec fn DepthMap.has(self, cell: Cell) -> Bool {
  0 <= cell.column < @columns and 0 <= cell.row < @rows
}

pub spec fn are_neighbors(a: Cell, b: Cell) -> Bool {
  (a.column - b.column).abs() + (a.row - b.row).abs() == 1
}

pub proof fn joins_itself(map: DepthMap, cell: Cell, tide: F64) {
  claim map.joins(cell, cell, tide)
}

pub proof fn joins_on(map: DepthMap, a: Cell, b: Cell, c: Cell, tide: F64) {
  claim if map.joins(a, b, tide) and map.joins(b, c, tide) { map.joins(a, c, tide) }
}

pub proof fn neighbors_join(map: DepthMap, a: Cell, b: Cell, tide: F64) {
  claim if map.is_water(a, tide) and map.is_water(b, tide) and are_neighbors(a, b) {
    map.joins(a, b, tide)
  }
}

pub proof fn ends_have_water(map: DepthMap, a: Cell, b: Cell, tide: F64) {
  require map.has(a), map.has(b), map.has_no_land(a, b, tide)

  claim map.is_under_water(a.column, a.row, tide) and map.is_under_water(b.column, b.row, tide)
}

// Walks across the rectangle, a cell at a time.
pub proof fn open_water_joins(map: DepthMap, a: Cell, b: Cell, tide: F64) {
  require map.has(a), map.has(b), map.has_no_land(a, b, tide)

  claim map.joins(a, b, tide)
  decreases (a.column - b.column).abs() + (a.row - b.row).abs()

  if a == b {
    // The walk has arrived.
    joins_itself(map, a, tide)
    return
  }

  next = if a.column != b.column {
    Cell { ..a, column: if a.column < b.column { a.column + 1 } else { a.column - 1 } }
  } else {
    Cell { ..a, row: if a.row < b.row { a.row + 1 } else { a.row - 1 } }
  }

  // The first cell joins the next, which joins the last.
  neighbors_join(map, a, next, tide)
  open_water_joins(map, next, b, tide)
  joins_on(map, a, next, b, tide)  // So the two ways make one.
}

// Each end of a line that's clear of land has a clear line to any point between them.
pub proof fn between_is_open(map: DepthMap, from: Vector, to: Vector, point: Vector, tide: F64) {
  require map.has_no_land(map.cell_at(from), map.cell_at(to), tide)
  require vector.is_between(point.x, from.x, to.x), vector.is_between(point.y, from.y, to.y)

  claim map.has_no_land(map.cell_at(from), map.cell_at(point), tide)
  claim map.has_no_land(map.cell_at(point), map.cell_at(to), tide)
  claim map.joins(map.cell_at(from), map.cell_at(point), tide)

  places_keep_order(point.x, from.x, to.x, map.cell_size, map.columns)
  places_keep_order(point.y, from.y, to.y, map.cell_size, map.rows)
  open_water_joins(map, map.cell_at(from), map.cell_at(point), tide)
}

proof fn places_keep_order(value: F64, a: F64, b: F64, cell_size: F64, count: Size) {
  require vector.is_between(value, a, b), 0.1 <= cell_size <= 1e6, count > 0

  spec first = (a / cell_size).to_int_clamped(0, count - 1)
  spec last = (b / cell_size).to_int_clamped(0, count - 1)

  claim min(first, last) <= (value / cell_size).to_int_clamped(0, count - 1) <= max(first, last)

  prove if a <= value <= b { a / cell_size <= value / cell_size <= b / cell_size }
  prove if b <= value <= a { b / cell_size <= value / cell_size <= a / cell_size }
}
