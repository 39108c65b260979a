import math { pi }
import ./coasts { at, beach, ocean, sounded }

test "a leg counts for the part of it that's in the circle" {
  spot = Spot { x: 0.0, y: 0.0, radius: 5.0 }
  (from, to, share) = each(
    (at(-8.0, 3.0), at(8.0, 3.0), 0.5),
    (at(0.0, 0.0), at(0.0, -20.0), 0.25),
    (at(1.0, 1.0), at(2.0, 2.0), 1.0),
    (at(-8.0, 5.0), at(8.0, 5.0), 0.0),
    (at(6.0, 0.0), at(9.0, 0.0), 0.0),
    (at(1.0, 1.0), at(1.0, 1.0), 0.0),
  )

  found = spot.part_of(Leg { from, to, seconds: 1.0 }).map(part => part.1 - part.0)
  expect (found else 0.0).is_near(share, 1e-12)
}

test "a spot's area leaves out land, and what's off the map" {
  (x, y, tide, share) = each(
    (4000.0, 5000.0, 0.0, 1.0),
    (7999.0, 5000.0, 0.0, 0.5),
    (8000.0, 5000.0, 0.0, 0.0),
    (8000.0, 5000.0, 9.0, 1.0),
    (0.0, 0.0, 0.0, 0.25),
  )

  area = Spot { x, y, radius: 200.0 }.wet_area(beach(), Pool.new(beach(), at(x, y), 200.0, tide))
  expect (area / (pi * 40_000.0)).is_near(share, 0.004)
}

test "a spot has to be on the map, and have a radius" {
  good = Spot { x: 10.0, y: 10.0, radius: 100.0 }
  bad = each(Spot { ..good, x: -1.0 }, Spot { ..good, y: F64.nan() }, Spot { ..good, radius: 0.0 })
  expect Spots.new([good, bad], ocean()) fails :bad_spot(1)
}

// The model adds up the circle's chords, along 2,000 lines in each row of cells.
test "a spot's area is that of the water in its circle, whatever shape that has" (
  is_land: [Bool; 36],
  x: u8,
  y: u8,
  radius: u8,
) {
  map = sounded(6, 6, 100.0, (east, north) => {
    if is_land[(north / 100.0).to_int_clamped() * 6 + (east / 100.0).to_int_clamped()] {
      -1.0
    } else {
      5.0
    }
  })

  spot = Spot {
    x: F64(x) * 600.0 / 255.0,
    y: F64(y) * 600.0 / 255.0,
    radius: 20.0 * 1.02.powi(radius),
  }

  pool = Pool.new(map, spot.middle(), spot.radius, 0.0)
  var expected = 0.0
  for line in 0..12_000 {
    north = (F64(line) + 0.5) / 20.0
    half = max(spot.radius.powi(2) - (north - spot.y).powi(2), 0.0).sqrt()
    for west in [0.0, 100.0, 200.0, 300.0, 400.0, 500.0] {
      chord = min(spot.x + half, west + 100.0) - max(spot.x - half, west)
      if chord > 0.0 and pool.contains(map, at(west + 50.0, north)) { expected += chord / 20.0 }
    }
  }

  expect spot.wet_area(map, pool).is_near(expected, expected * 0.001)
}
