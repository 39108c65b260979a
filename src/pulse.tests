import ./coasts { at, ocean }
import ./conditions { Conditions }
import /tests/helpers { westerly }

const at_edge = Pulse {
  ..westerly,
  storm: 7,
  y: 5000.0,
  width: 4000.0,
  period: 10.0,
  start_hour: 3,
}

fn packets(pulse: Pulse, count: Int) -> List<Packet> {
  source = Source.new(pulse, ocean())
  List.filled_by(count, index => source.departure(index, count).packet)
}

test "a pulse is active for its own hours" {
  source = Source.new(at_edge, ocean())
  expect [2, 3, 4, 5].map(hour => source.is_active(hour)) == [false, true, true, false]
}

test "an hour's packets share the energy that crosses the front" {
  all = packets(at_edge, each(1, 7, 100))
  expect all.all(one => one.heading.x.is_near(1.0, 1e-12) and 3000.0 < one.position.y < 7000.0)
  expect (all.sum(one => one.energy) / (4.0 * 4000.0 * 7.80388 * 3600.0)).is_near(1.0, 1e-5)
}

test "a distant storm's packets all head for the map, and spread on the way" {
  var all = packets(Pulse { ..at_edge, x: -300_000.0, width: 200_000.0, spread: 45.0 }, 20)
  conditions = Conditions {
    tide: 0.0,
    breaking_fraction: 0.78,
    fade_height: 0.01,
    halving_distance: 1e12,
  }

  for edit one in all {
    expect ocean().entry(one.position, one.heading) is not none
    _ = one.travel(ocean(), conditions, 38_000.0, (_, _) => {})
    expect one.height.is_near(1.0, 0.01)  // The front is four times as wide by now.
    expect one.deep_height().is_near(1.0, 0.01)
  }
}

test "aiming leaves out no ray that meets the map" (x: i8, y: i8, bearing: u8, spread: u8) {
  map = ocean()
  pulse = Pulse {
    ..at_edge,
    x: F64(x) * 300.0,
    y: F64(y) * 300.0,
    width: 30_000.0,
    direction: F64(bearing) * 1.4,
    spread: F64(spread % 81),
  }

  aimed = Source.new(pulse, map)
  whole = Source { ..aimed, first_place: -1.0, last_place: 1.0 }
  for index in 0..100 {
    ray = whole.departure(index, 100).packet
    if map.entry(ray.position, ray.heading) is not none {
      expect aimed.first_place - 1e-9 <= (F64(index) + 0.5) / 50.0 - 1.0 <= aimed.last_place + 1e-9
    }
  }
}

test "neighbors leave at times all through the hour" {
  first = each(0, 500, 999_990)
  source = Source.new(at_edge, ocean())
  times =
    List.filled_by(10, index => 3600.0 - source.departure(first + index, 1_000_000).seconds_left)
  for quarter in 0..4 {
    expect times.count(time => F64(quarter) <= time / 900.0 < F64(quarter + 1)) >= 2
  }
}

test "a pulse's bad numbers are refused by name" {
  bad = each(F64.nan(), F64.infinity(), -1e9)
  map = ocean()
  expect Source.new(Pulse { ..at_edge, x: bad }, map) fails :out_of_range(:coordinate)
  expect Source.new(Pulse { ..at_edge, y: bad }, map) fails :out_of_range(:coordinate)
  expect Source.new(Pulse { ..at_edge, width: bad }, map) fails :out_of_range(:width)
  expect Source.new(Pulse { ..at_edge, direction: bad }, map) fails :out_of_range(:direction)
  expect Source.new(Pulse { ..at_edge, spread: bad }, map) fails :out_of_range(:spread)
  expect Source.new(Pulse { ..at_edge, height: bad }, map) fails :out_of_range(:height)
  expect Source.new(Pulse { ..at_edge, period: bad }, map) fails :out_of_range(:period)
}

expect Source.new(
  Pulse { ..at_edge, hours: each(0, -1, Int.max_value()) },
  ocean(),
) fails :bad_duration

test "a band's packets share out the height's square as a triangle, all along the front" {
  all = packets(Pulse { ..at_edge, period_below: 2.0, period_above: 6.0 }, 4000)
  quarter = each(0..4)
  part = all.filter(one => F64(quarter) <= (one.position.y - 3000.0) / 1000.0 < F64(quarter + 1))
  for (period, share) in [(8.0, 0.0), (9.0, 0.0625), (10.0, 0.25), (13.0, 0.8125), (16.0, 1.0)] {
    square = part
      .filter(one => one.period <= period)
      .sum(one => one.energy / (1000.0 * one.speed() * 3600.0))
    expect square.is_near(4.0 * share, 0.015)
  }
}

test "a band's bad numbers are refused by name" {
  bad = each(-1.0, -1e-300, 99.0, F64.nan(), F64.infinity())
  map = ocean()
  expect Source.new(Pulse { ..at_edge, period_below: bad }, map) fails :out_of_range(:period_below)
  expect Source.new(Pulse { ..at_edge, period_above: bad }, map) fails :out_of_range(:period_above)
  expect Source.new(Pulse { ..at_edge, scatter: bad }, map) fails :out_of_range(:scatter)
}

test "a band may reach from 1 s to 50 s, and no further" {
  widest = Pulse { ..at_edge, period: 15.0, period_below: 14.0, period_above: 35.0 }
  expect packets(widest, 1000).all(one => 1.0 <= one.period <= 50.0)
  expect Source.new(Pulse { ..widest, period_below: 14.5 }, ocean()) fails :band_too_short
  expect Source.new(
    Pulse { ..widest, period: 45.0, period_above: 5.5 },
    ocean(),
  ) fails :band_too_long
}

test "scatter and spread may add up to 80 degrees, and no more" {
  widest = Pulse { ..at_edge, spread: 60.0, scatter: 20.0 }
  expect packets(widest, 1000).all(one => one.heading.x >= 80.0.to_radians().cos())
  expect Source.new(Pulse { ..widest, scatter: 21.0 }, ocean()) fails :scatter_too_wide
}

test "however slight a scatter is, it sends the swell that none does" {
  pulse = Pulse { ..at_edge, x: -1e6, width: 300_000.0, spread: each(0.0, 20.0) }
  slight = Pulse { ..pulse, scatter: each(5e-324, 1e-310, 1e-100, 1e-15, 1e-9, 1e-3) }
  sent = packets(slight, 1000).sum(one => one.energy)
  expect (sent / packets(pulse, 1000).sum(one => one.energy)).is_near(1.0, 0.002)
}

// The front may be beside the map, across it, or facing away from it.
test "a scatter's packets all head for the map, unless none can" (
  x: i8,
  y: i8,
  bearing: u8,
  spread: u8,
  scatter: u8,
) {
  pulse = Pulse {
    ..at_edge,
    x: F64(x) * 300.0,
    y: F64(y) * 300.0,
    width: 30_000.0,
    direction: F64(bearing) * 1.4,
    spread: F64(spread % 80),
    scatter: F64(1 + scatter % (80 - spread % 80)),
  }

  map = ocean()
  hits = packets(pulse, 50).count(one => map.entry(one.position, one.heading) is not none)
  expect hits is 0 | 50
}

test "near a wide front, a wide scatter's packets carry about the same energy" {
  pulse = Pulse { ..at_edge, x: -15_000.0, width: 400_000.0, scatter: 60.0 }
  energies = packets(pulse, 1000).map(one => one.energy)
  mean = energies.sum() / 1000.0
  expect energies.count(energy => energy.is_near(mean, 0.3 * mean)) > 900
}
