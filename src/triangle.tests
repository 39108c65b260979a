const lopsided = Triangle { low: 10.0, peak: 12.0, high: 18.0 }

test "half of a side's width holds a quarter of its share" {
  (share, value) =
    each((0.0, 10.0), (0.0625, 11.0), (0.25, 12.0), (1.0 - 0.1875, 15.0), (1.0, 18.0))
  expect lopsided.value_at(share).is_near(value, 1e-12)
  expect lopsided.share_below(value).is_near(share, 1e-12)
}

expect lopsided.share_below(9.0) == 0.0 and lopsided.share_below(19.0) == 1.0

test "either side may be 0 wide, or both" {
  share = each(0.0, 0.25, 1.0)
  expect Triangle { low: 0.0, peak: 1.0, high: 1.0 }.value_at(share) == share.sqrt()
  expect Triangle { low: 0.0, peak: 0.0, high: 1.0 }.value_at(1.0 - share) == 1.0 - share.sqrt()
  expect Triangle { low: 7.0, peak: 7.0, high: 7.0 }.value_at(share) == 7.0
}
