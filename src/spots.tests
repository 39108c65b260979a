import ./coasts { at, beach, ocean }

test "a leg counts for the part of it that's in the circle" {
  spot = Spot { x: 0.0, y: 0.0, radius: 5.0 }
  (from, to, share) = each(
    (at(-8.0, 3.0), at(8.0, 3.0), 0.5),
    (at(0.0, 0.0), at(0.0, -20.0), 0.25),
    (at(1.0, 1.0), at(2.0, 2.0), 1.0),
    (at(-8.0, 5.0), at(8.0, 5.0), 0.0),
    (at(6.0, 0.0), at(9.0, 0.0), 0.0),
    (at(1.0, 1.0), at(1.0, 1.0), 0.0),
  )

  found = spot.part_of(Leg { from, to, seconds: 1.0 }).map(part => part.1 - part.0)
  expect (found else 0.0).is_near(share, 1e-12)
}

test "a spot's area leaves out land, and what's off the map" {
  (x, y, tide, share) = each(
    (4000.0, 5000.0, 0.0, 1.0),
    (7999.0, 5000.0, 0.0, 0.5),
    (8000.0, 5000.0, 0.0, 0.0),
    (8000.0, 5000.0, 9.0, 1.0),
    (0.0, 0.0, 0.0, 0.25),
  )

  area = Spot { x, y, radius: 200.0 }.wet_area(beach(), Pool.new(beach(), at(x, y), 200.0, tide))
  expect (area / (pi * 40_000.0)).is_near(share, 0.025)
}

test "a spot has to be on the map, and have a radius" {
  good = Spot { x: 10.0, y: 10.0, radius: 100.0 }
  bad = each(Spot { ..good, x: -1.0 }, Spot { ..good, y: F64.nan() }, Spot { ..good, radius: 0.0 })
  expect Spots.new([good, bad], ocean()) fails :bad_spot(1)
}
