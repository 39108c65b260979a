// The cells where all the swell together is too high for the depth in one hour, and what a packet
// loses in each.
//
// A cell can't simply take a share from every packet. Swell that crosses a reef at a slant enters a
// cell partly from the open sea and partly from the next cell of the reef, and the second part has
// already lost its share. So each packet carries the share that it has kept so far, and a cell cuts
// those that have kept more than it allows.

import ./cell_table { CellTable }
import ./waves { Amount }

pub type Surf = CellTable<Cut>

// No cell makes a cut.
pub fn calm(columns: Size = 0) -> Surf { CellTable.new(columns, Cut { most: 1.0, kept: 1.0 }) }

// Each share is of the energy that the swell had before it came into the surf.
pub data Cut {
  // The most that a packet may keep.
  most: Amount,
  // What the cell's swell has kept as a whole. Packets carry this on, so that swells which have run
  // together lose the same share from then on, whatever each lost before.
  kept: Amount,
}

// Where routes lead in a circle, cells can lower each other's shares for ever. Shares are divided
// by, so they stop at this.
pub const min_share = 1e-100

fn floored(most: F64, kept: F64) -> Cut {
  Cut { most: max(most, min_share), kept: max(kept, min_share) }
}

// The share of its present energy that's left to swell which has kept this much so far.
pub fn Cut.leaves(self, kept: F64) -> F64 {
  if kept > @most { @most / kept } else { 1.0 }
}

// Swell that enters a cell. A load is what it adds to the square of the height there.
pub data Inflow {
  // Its load if the cell makes no cut, though each packet still breaks by its own height.
  load: F64,
  // Its load if it had lost nothing in this surf.
  whole: F64,
}

// The least cut that brings the loads down to a capacity, which is the square of the highest wave.
pub fn Cut.new(inflows: [Inflow], capacity: F64) -> Cut {
  load = inflows.sum(inflow => inflow.load)
  whole = inflows.sum(inflow => inflow.whole)
  if load <= capacity { return floored(1.0, load / whole) }

  // Start with an equal share for all. Swell that has less than that leaves more for the rest.
  var most = capacity / whole
  loop {
    var spared = 0.0, rest = 0.0
    for inflow in inflows {
      if inflow.load < inflow.whole * most { spared += inflow.load } else { rest += inflow.whole }
    }

    raised = (capacity - spared) / rest
    if rest == 0.0 or raised <= most { return floored(most, capacity / whole) }
    most = raised
  }
}
