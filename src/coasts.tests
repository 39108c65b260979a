// Sea floors for the tests.

import ./depth_map { DepthMap, Grid }
import ./vector { Vector }
import /tests/helpers { Chart }

pub fn at(x: F64, y: F64) -> Vector { Vector { x, y } }

// Samples a depth at the middle of each cell.
pub fn sounded(columns: Int, rows: Int, cell_size: F64, depth: fn(F64, F64) -> F64) -> DepthMap {
  depths = Chart { columns, rows, cell_size }.depths(depth)
  DepthMap.new(Grid { columns, rows, cell_size, depths })
}

// A direction that's this many degrees counterclockwise from east.
pub fn angled(degrees: F64) -> Vector { at(degrees.to_radians().cos(), degrees.to_radians().sin()) }

// A square 10 km across, which is deep everywhere.
pub fn ocean() -> DepthMap { sounded(20, 20, 500.0, (_, _) => 4000.0) }

// A straight beach that faces west, with a slope of 1 in 50 and its shore at x = 8 km.
pub fn beach() -> DepthMap { sounded(170, 200, 50.0, (x, _) => (8000.0 - x) / 50.0) }
