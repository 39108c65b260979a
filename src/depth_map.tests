import ./coasts { at, sounded }

fn square(depths: [F64]) -> DepthMap {
  DepthMap.new(Grid { columns: 2, rows: 2, cell_size: 10.0, depths })
}

test "a map needs one depth for each cell" {
  (columns, rows) = each((0, 0), (3, 1), (-2, -2), (1 << 62, 4))
  grid = Grid { columns, rows, cell_size: 10.0, depths: [5.0; 4] }
  expect DepthMap.new(grid) fails :wrong_map_size
}

test "a feed's fill values are refused" {
  bad = each(F64.nan(), F64.infinity(), -9999.0, -32768.0, 1e20)
  expect square([5.0, 5.0, bad, 5.0]) fails :bad_depth(2)
  grid = Grid { columns: 1, rows: 1, cell_size: bad, depths: [5.0] }
  expect DepthMap.new(grid) fails :out_of_range(:cell_size)
}

expect "{Problem.bad_depth(2)}" == "depth 2 must be from -9000 to 20000"

test "rows run from the south, and each from the west" {
  map = square([1.0, 2.0, 3.0, 4.0])
  expect map.water(map.cell_at(at(10.0, 9.9)), 0.0) == 2.0
  expect map.water(map.cell_at(at(0.0, 20.0)), 0.5) == 3.5
  expect map.contains(at(20.0, 0.0)) and not map.contains(at(20.1, 0.0))
}

test "land that touches at a corner is a wall, until the tide covers it" {
  map = square([5.0, -1.0, -1.0, 5.0])
  expect map.is_clear(at(1.0, 1.0), at(9.0, 9.0), 0.0)
  expect not map.is_clear(at(9.0, 9.0), at(11.0, 11.0), 0.0)
  expect not map.is_clear(at(9.0, 9.0), at(11.0, 11.0), 1.0)
  expect map.is_clear(at(9.0, 9.0), at(11.0, 11.0), 1.5)
}

test "the bottom has the shape that was sounded" {
  map = sounded(9, 9, 10.0, (x, y) => 50.0 + 0.2 * x - 0.1 * y + 0.003 * x * y + 0.001 * y * y)
  x = each(31.0, 40.0, 47.0)
  bottom = map.bottom_at(at(x, 52.0), 2.0)
  expect bottom.depth.is_near(52.0 + 0.2 * x - 5.2 + 0.156 * x + 2.704, 0.03)
  expect bottom.slope.x.is_near(0.356, 1e-9)
  expect bottom.slope.y.is_near(0.004 + 0.003 * x, 1e-9)
  expect bottom.bend_along(at(0.6, 0.8)).is_near(0.96 * 0.003 + 0.64 * 0.002, 1e-9)
}

test "a cliff's height doesn't change the bottom beside it" {
  low = square([5.0, -1.0, 5.0, -1.0]).bottom_at(at(9.0, 5.0), 0.0)
  expect low == square([5.0, -900.0, 5.0, -900.0]).bottom_at(at(9.0, 5.0), 0.0)
  expect low.depth > 0.0
}
