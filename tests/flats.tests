// Flats with a film of water, among deep pools. Swell wanders through the same cells from all
// sides.

import swell { Grid, Pulse, Sea, Settings }

// Each o is a pool, and the southern row comes first.
const pools = """
  ....o.......................oo..
  .oooo..............oo.o....o...o
  o..oo.o.....oo...o.........oo...
  ...o..o....o.....o..oo.....o...o
  o....o.............o...oo..ooo.o
  o........o....o.o.o.oo..oo.ooo.o
  .o.o.o...o....ooo...o..o..o.o..o
  .o.o..o..o..o...........o......o
  .........o......o.....o.........
  ..o..o..o....oo....o..oo.o....o.
  .o......o...o.....oo..oo....o...
  ..oo......o..o.o...o..ooo.ooo..o
  oo...o.....o...o...o...o......o.
  ..oo.o..o.........o.o.....o.o.oo
  ....oo...o.o....oo....ooo.o.oo..
  ..o..o.ooooo..o..o..o.oo........
  .o..oo.o...o....o...o..o.o...o..
  .oo..ooo..o...o....o.oo....o....
  ..o..o...oo..o.o......o....o.o..
  .o....o..o...oo....o.........oo.
  o.o.......oo.....o..o...o...o.o.
  .o.o.....o.o..oo..oo...ooo..o.oo
  ........o....o..o..o.o....o.....
  o.....o.oo.oo.......o...o......o
  .o..ooo...oo...oo.o......ooo.oo.
  ..o...o...o...oo.....o......oo..
  o....o.oo..........o.....o.o...o
  o......o.o.oo..o...ooo........o.
  .............o...o...oo....o....
  ..oo.o...o......oo.o.oo..o.o...o
  ......o......o.....o......o.....
  .......o.oo....o..oo..o.........
  .o...o.o..........oo...o...o.oo.
  ..o.....o.oo..o.....o....o......
  .o.....o.o..o....o......o..o...o
  ..o.......o..oo......o..o.o..o..
  .....o......oooo.o......o......o
  .o.o......o..o...........o......
  oo...oo....o..o.o.......o.o.o.o.
  .o....o.o.....o...............o.
  """

test "swells that go round and round on flats are all counted" {
  depths =
    pools.replace("\n", "").bytes.map(mark => if mark == 'o' { 62.273938163878526 } else { 0.01 })
  grid = Grid { columns: 32, rows: 40, cell_size: 514.0695050049563, depths }
  var sea = Sea.new(grid, [], Settings { packets_per_hour: 100, fade_height: 1e-6 })
  sea.add_pulse(Pulse {
    storm: 1,
    x: 12470.78783638392,
    y: 17746.23966856713,
    width: 95.91801837107457,
    direction: 90.0,
    spread: 80.0,
    height: 2.4260034114389977,
    period: 14.784632755572341,
    start_hour: 0,
    hours: 3,
  })

  sea.add_pulse(Pulse {
    storm: 1,
    x: 11844.753477070344,
    y: 15382.730843383823,
    width: 411.1147631437746,
    direction: 45.0,
    spread: 0.0,
    height: 0.6322962047323127,
    period: 8.612222247782482,
    start_hour: 0,
    hours: 3,
  })

  for tide in [-0.9278222863741528, 1.1261102077682086, 0.0, 0.0] { _ = sea.advance(tide) }
  expect sea.census().launched == 600
}
