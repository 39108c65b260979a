// How an hour's packets are dealt out among places, directions, periods and times.
//
// A spot or a cell only meets the few packets that cross a thin slice of the sea. If each had a
// direction and a period of its own, their number would be nearly as noisy as a random one. So a
// scatter's packets are dealt into combs. A comb's teeth are evenly spaced across the map, and have
// nearly the same period, so each comb gives a steady height by itself, as a plain pulse does.

// One packet's lot. Each is a share from 0 to 1, which an hour's packets cover evenly.
pub data Tooth {
  // Where it is along its comb, and where its comb is among the others.
  along: F64,
  across: F64,
  period: F64,
  departure: F64,
}

// The packets of a pulse with no scatter make one comb.
pub inline fn plain_period(index: Int) -> F64 { stepped(index, period_step) }
pub inline fn plain_departure(index: Int) -> F64 { stepped(index, departure_step) }

pub fn tooth(index: Int, count: Int) -> Tooth {
  // There are about as many combs as each has teeth. Striding through a Fibonacci number of them by
  // the one before gives each its own part of the band, far from its neighbors' parts.
  var combs = 1, stride = 1
  while (combs + stride) * (combs + stride) <= count { (combs, stride) = (combs + stride, combs) }

  comb = index % combs
  serial = comb * count.ceil_div(combs) + index / combs
  Tooth {
    along: (F64(index) + 0.5) / F64(count),
    across: (F64(comb) + 0.5) / F64(combs),
    period: (F64(comb * stride % combs) + plain_period(serial)) / F64(combs),
    departure: plain_departure(serial),
  }
}

// Stepping by an irrational number spreads any run of neighbors evenly, without the noise of random
// shares.
fn stepped(index: Int, step: F64) -> F64 {
  // This is exact, and much quicker than `floor_mod(1.0)`.
  turns = (F64(index) + 0.5) * step
  turns - turns.floor()
}

// The first is the golden ratio. No fraction comes close to the second either, and the two mix
// evenly. Most other choices leave stripes in the swell.
const departure_step = 0.6180339887498949
const period_step = (3.0 + 3.0.sqrt()) / 6.0
