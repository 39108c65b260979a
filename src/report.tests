// A report of storms with these heights, whose numbers count down.
fn listing(heights: [F64], depth: F64) -> Report {
  Report {
    height: heights.sum(height => height * height).sqrt(),
    direction: 270.0,
    period: 15.0,
    depth,
    is_breaking: false,
    storms: List.filled_by(heights.size, index => Contribution {
      storm: -index,
      height: heights[index],
      direction: 270.0,
      period: 15.0,
    }),
  }
}

test "storms keep their order though a correction rounds them to one height" {
  found = listing([F64.from_bits(1.75.bits() + 2), F64.from_bits(1.75.bits() + 1)], 100.0)
    .corrected(25.0, 0.78)
  expect found.storms[0].height == found.storms[1].height
  expect found.storms.map(part => part.storm) == [0, -1]
}

test "a storm that's too slight to have a height is still 0 when it's corrected" {
  slight = listing([0.0], 0.01)
  expect slight.corrected(each(80.0, -80.0), 0.01) == slight
}
