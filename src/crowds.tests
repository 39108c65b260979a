import ./coasts { sounded }
import ./routes { Routes }

// A packet's time in one of four cells. Its load is anything from a skirting one's to 100 times
// what the cell can hold.
data Stop { column: u8, load: u8 }

test "however swells cross and come back, each cell's cut leaves them a share" (
  paths: [[Stop; 6]; 3],
) {
  var found = Routes.new()
  for path in paths {
    var trail = Trail { last: none, kept: 1.0 }
    for stop in path {
      load = 100.0 * 0.9.powi(stop.load)
      traffic = Traffic { load, entering: load, leaving: load }
      trail = found.extend(trail, Cell { column: stop.column % 4, row: 0 }, traffic)
    }
  }

  conditions = Conditions {
    tide: 0.0,
    breaking_fraction: 1.0,
    fade_height: 0.01,
    halving_distance: 1e7,
  }

  cuts = settle(found.passes, 20_000, sounded(4, 1, 100.0, (_, _) => 1.0), conditions)
  for column in 0..4 {
    cut = cuts.get(Cell { column, row: 0 })
    expect 0.0 < cut.kept <= cut.most * (1.0 + 1e-9)
  }
}
