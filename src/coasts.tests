// Sea floors for the tests.

import ./depth_map { DepthMap, Grid }
import ./vector { Vector }

pub fn at(x: F64, y: F64) -> Vector { Vector { x, y } }

// Samples a depth at the middle of each cell.
pub fn sounded(columns: Int, rows: Int, cell_size: F64, depth: fn(F64, F64) -> F64) -> DepthMap {
  depths = List.filled_by(
    columns * rows,
    index => depth(
      (F64(index % columns) + 0.5) * cell_size,
      (F64(index / columns) + 0.5) * cell_size,
    ),
  )

  DepthMap.new(Grid { columns, rows, cell_size, depths })
}
