// The water that belongs to a spot. Its circle may reach across a spit or a breakwater, and the
// waves on the other side mustn't count as its own.

import ./depth_map { Cell, DepthMap }
import ./vector { Vector }

// Some of the cells in the rectangle from `low` to `high`.
pub type Pool { low: Cell, high: Cell, members: List<Bool> }

// The cells that water joins to a circle's middle, by way of cells that touch the circle. There are
// none if the middle is dry.
pub fn Pool.new(map: DepthMap, middle: Vector, radius: F64, tide: F64) -> Pool {
  claim result.is_joined_to(map.cell_at(middle), map, tide)

  spec start = map.cell_at(middle)
  low = map.cell_at(middle.minus(Vector { x: radius, y: radius }))
  high = map.cell_at(middle.plus(Vector { x: radius, y: radius }))
  size = (high.column - low.column + 1) * (high.row - low.row + 1)
  var pool = Pool { low, high, members: List.filled(size, false) }
  var pending: List<Cell> = [map.cell_at(middle)]
  while pending.pop() is some(cell) {
    invariant every next in pending {
      if map.is_water(next, tide) { map.joins(start, next, tide) }
    }

    index = pool.index_of(cell) else continue
    if pool.members[index] or not map.is_wet(cell, tide) { continue }
    if distance(middle, cell, map.cell_size) > radius { continue }

    pool.add(cell)
    for (east, north) in [(1, 0), (-1, 0), (0, 1), (0, -1)] {
      neighbor = Cell { column: cell.column + east, row: cell.row + north }
      proof depth_map.neighbors_join(map, cell, neighbor, tide)
      pending.push(neighbor)
    }
  }

  pool
}

pub spec fn Pool.is_joined_to(self, start: Cell, map: DepthMap, tide: F64) -> Bool {
  every cell: Cell {
    if @has(cell) { map.joins(start, cell, tide) }
  }
}

pub spec fn Pool.has(self, cell: Cell) -> Bool {
  opaque

  @low.column <= cell.column <= @high.column
    and @low.row <= cell.row <= @high.row
    and @members.get(@place_of(cell)) == true
}

spec fn Pool.place_of(self, cell: Cell) -> Int {
  (cell.row - @low.row) * (@high.column - @low.column + 1) + cell.column - @low.column
}

fn Pool.add(edit self, cell: Cell) {
  claim @low == old @low and @high == old @high
  claim every other: Cell {
    if @has(other) { other == cell or (old self).has(other) }
  }

  index = @index_of(cell) else panic("a pool's cells are in its rectangle")
  @members[index] = true
}

pub fn Pool.contains(self, map: DepthMap, point: Vector) -> Bool {
  claim if result { @has(map.cell_at(point)) }

  map.contains(point) and @index_of(map.cell_at(point)) is some(index) and @members[index]
}

// The area of its cells that's inside a circle.
pub fn Pool.area_within(self, middle: Vector, radius: F64, cell_size: F64) -> F64 {
  var area = 0.0
  for row in @low.row..=@high.row {
    for column in @low.column..=@high.column {
      if @index_of(Cell { column, row }) is some(index) and @members[index] {
        Vector { x, y } = Vector { x: F64(column), y: F64(row) }.times(cell_size).minus(middle)
        area += overlap(x + cell_size, y + cell_size, radius)
          - overlap(x, y + cell_size, radius)
          - overlap(x + cell_size, y, radius)
          + overlap(x, y, radius)
      }
    }
  }

  area
}

// The area that a circle shares with the rectangle from its middle to an offset. It has the sign of
// x times y, so that those for a cell's corners add up to the cell's own.
fn overlap(x: F64, y: F64, radius: F64) -> F64 {
  (width, height) = (min(x.abs(), radius), min(y.abs(), radius))
  if width * width + height * height <= radius * radius { return (width * height).copysign(x * y) }

  // The circle cuts off the far corner, which leaves two triangles with a sector between them.
  side = (radius * radius - width * width).sqrt()
  top = (radius * radius - height * height).sqrt()
  sector = radius * radius * (height.atan2(top) - side.atan2(width))
  ((width * side + height * top + sector) / 2.0).copysign(x * y)
}

fn Pool.index_of(self, cell: Cell) -> Int? {
  if not @low.column <= cell.column <= @high.column { return none }
  if not @low.row <= cell.row <= @high.row { return none }
  (cell.row - @low.row) * (@high.column - @low.column + 1) + cell.column - @low.column
}

// The distance from a point to the nearest part of a cell.
fn distance(point: Vector, cell: Cell, cell_size: F64) -> F64 {
  corner = Vector { x: F64(cell.column), y: F64(cell.row) }.times(cell_size)
  nearest = Vector {
    x: point.x.clamp(corner.x, corner.x + cell_size),
    y: point.y.clamp(corner.y, corner.y + cell_size),
  }

  nearest.minus(point).length()
}
