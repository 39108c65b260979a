fn Routes.follow(edit self, cells: [(Int, Int)]) {
  var trail = Trail { last: none, kept: 1.0 }
  for (column, row) in cells {
    trail = @extend(trail, Cell { column, row }, Traffic { load: 1.0 })
  }
}

test "packets share passes until their routes part, and not when they meet again" {
  var found = Routes.new()
  for _ in 0..3 {
    found.follow([(0, 0), (1, 0), (1, 1)])
    found.follow([(0, 0), (0, 1), (1, 1)])
  }

  expect found.passes.map(pass => pass.traffic.load) == [6.0, 3.0, 3.0, 3.0, 3.0]
  expect found.passes.map(pass => pass.from.last) == [none, 0, 1, 0, 3]
}
