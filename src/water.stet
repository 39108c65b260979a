// What it means for water to join two cells, and the lemmas about that.

part of depth_map

// Whether there's a way from one cell to the other by water, through the sides of cells and never
// their corners. That's so when no shore parts them.
pub spec fn DepthMap.joins(self, a: Cell, b: Cell, tide: F64) -> Bool {
  opaque

  every region: Set<Cell> {
    if @is_cut_off(region, tide) { region.has(a) == region.has(b) }
  }
}

// No water in the region shares a side with any water outside it.
spec fn DepthMap.is_cut_off(self, region: Set<Cell>, tide: F64) -> Bool {
  every a: Cell {
    every b: Cell {
      if @is_water(a, tide) and @is_water(b, tide) and are_neighbors(a, b) {
        region.has(a) == region.has(b)
      }
    }
  }
}

pub spec fn DepthMap.is_water(self, cell: Cell, tide: F64) -> Bool {
  @has(cell) and @is_under_water(cell.column, cell.row, tide)
}

pub spec fn DepthMap.has(self, cell: Cell) -> Bool {
  0 <= cell.column < @columns and 0 <= cell.row < @rows
}

pub spec fn are_neighbors(a: Cell, b: Cell) -> Bool {
  (a.column - b.column).abs() + (a.row - b.row).abs() == 1
}

pub proof fn joins_itself(map: DepthMap, cell: Cell, tide: F64) {
  claim map.joins(cell, cell, tide)
}

pub proof fn joins_on(map: DepthMap, a: Cell, b: Cell, c: Cell, tide: F64) {
  claim if map.joins(a, b, tide) and map.joins(b, c, tide) { map.joins(a, c, tide) }
}

pub proof fn joins_back(map: DepthMap, a: Cell, b: Cell, tide: F64) {
  claim map.joins(a, b, tide) == map.joins(b, a, tide)
}

pub proof fn neighbors_join(map: DepthMap, a: Cell, b: Cell, tide: F64) {
  claim if map.is_water(a, tide) and map.is_water(b, tide) and are_neighbors(a, b) {
    map.joins(a, b, tide)
  }
}

// Walks across the rectangle, a cell at a time.
pub proof fn open_water_joins(map: DepthMap, a: Cell, b: Cell, tide: F64) {
  require map.has(a), map.has(b), map.has_no_land(a, b, tide)

  claim map.joins(a, b, tide)
  decreases (a.column - b.column).abs() + (a.row - b.row).abs()

  if a == b {
    joins_itself(map, a, tide)
    return
  }

  next = if a.column != b.column {
    Cell { ..a, column: if a.column < b.column { a.column + 1 } else { a.column - 1 } }
  } else {
    Cell { ..a, row: if a.row < b.row { a.row + 1 } else { a.row - 1 } }
  }

  neighbors_join(map, a, next, tide)
  open_water_joins(map, next, b, tide)
  joins_on(map, a, next, b, tide)
}
