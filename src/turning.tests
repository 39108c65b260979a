fn turned(degrees: [Int]) -> Turning {
  var turning = Turning.new()
  for angle in degrees { turning = turning.after(F64(angle).to_radians()) }
  turning
}

test "a circle and a half is a trap, to either hand" {
  angle = each(1, -1)
  expect not turned(List.filled(535, angle)).is_trapped()
  expect turned(List.filled(545, angle)).is_trapped()
}

test "a path that weaves never turns back, however long it is" {
  expect turned([89] + List.filled(1000, [-178, 178]).flat_map(pair => pair)).turns_back == 0
}

// Each turn is a multiple of 7 degrees, so that no two headings are exactly opposite.
test "a path turns back whenever two of its headings since the last time are half a turn apart" (
  turns: List<i8>,
) {
  angles = turns.map(turn => Int(turn) / 8 * 7)
  var headings: List<Int> = [0], heading = 0, expected = 0
  for angle in angles {
    heading += angle
    if headings.any(earlier => (heading - earlier).abs() > 180) {
      expected += 1
      headings.clear()
    }

    headings.push(heading)
  }

  expect turned(angles).turns_back == expected
}
