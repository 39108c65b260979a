test "an hour's packets cover each share evenly, however many there are" (extra: u16) {
  count = 1000 + Int(extra) % 4000
  teeth = List.filled_by(count, index => tooth(index, count))
  expect teeth.all(
    one => [one.along, one.across, one.period, one.departure].all(x => 0.0 <= x < 1.0)
  )
  for cut in [0.1, 0.5, 0.8] {
    expect (F64(teeth.count(one => one.across < cut)) / F64(count)).is_near(cut, 0.03)
    expect (F64(teeth.count(one => one.period < cut)) / F64(count)).is_near(cut, 0.005)

    // No time in the hour, and no part of a comb, has periods of its own.
    early = teeth.count(one => one.period < cut and one.departure < 0.5)
    near = teeth.count(one => one.period < cut and one.along < 0.5)
    expect (F64(early) / F64(count)).is_near(cut / 2.0, 0.015)
    expect (F64(near) / F64(count)).is_near(cut / 2.0, 0.015)
  }
}
