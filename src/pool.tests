import ./coasts { at, sounded }

test "a breakwater divides a circle, unless the tide covers it or the circle takes in its end" {
  map = sounded(20, 20, 10.0, (x, y) => if x == 105.0 and y < 160.0 { -1.0 } else { 5.0 })
  (radius, tide, is_joined) = each((50.0, 0.0, false), (50.0, 2.0, true), (80.0, 0.0, true))
  pool = Pool.new(map, at(90.0, 100.0), radius, tide)
  expect pool.contains(map, at(60.0, 120.0))
  expect pool.contains(map, at(125.0, 100.0)) == is_joined
}

test "a dry spot has no water" {
  map = sounded(3, 3, 10.0, (x, y) => if x == 15.0 and y == 15.0 { -1.0 } else { 5.0 })
  expect not Pool.new(map, at(15.0, 15.0), 20.0, 0.0).members.has(true)
}
